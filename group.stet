// One source's suggestions, and which of its answers are still worth taking.

must only panic explicitly

// The id identifies an option within its group, from one batch to the next. The text is what the
// field shows for it.
pub data Suggestion<T: Owned> { id: Text, text: Text, value: T }

// The answer to one Request.
pub data Batch<T: Owned> { suggestions: List<Suggestion<T>> }

// Asks the caller to look up a query in one group's source. It comes back with the answer.
pub type Request {
  pub readonly group: Size,
  pub readonly query: Text,
  // A later query has a higher number, even if its text is the same as an earlier one's.
  pub readonly query_number: Size,
}

pub Request is Equal

// Names an option wherever it is in the list, since late results can move it to another row.
pub data OptionKey { group: Size, id: Text }

// How far the group has got with the current query.
internal type Status = wanted | waiting | answered | failed

internal data Group<T: Owned> {
  title: Text,
  status: Status = :wanted,
  // The query that the suggestions are for, which may be older than the current one.
  query_number: Size = 0,
  has_answer: Bool = false,
  suggestions: List<Suggestion<T>> = [],
}

// Returns the request for the current query, unless it has been sent already.
internal fn Group.ask(edit self, group: Size, query: Str, query_number: Size) -> Request? {
  if @status != :wanted { return none }
  @status = :waiting
  Request { group, query, query_number }
}

// An answer to an outdated query is still better than an even older one, or someone who types
// faster than the source responds would see nothing new until they stopped.
internal fn Group.expects(self, request: Request) -> Bool {
  request.query_number > @query_number
    or (request.query_number == @query_number and not @has_answer)
}

internal fn Group.store(edit self, request: Request, take batch: Batch<T>) {
  @query_number = request.query_number
  @has_answer = true
  @suggestions = without_repeats(take batch.suggestions)
}

// Empties the group, and shuts out the answers to all queries before this one.
internal fn Group.clear(edit self, query_number: Size) {
  @query_number = query_number
  @has_answer = false
  @suggestions.clear()
}

internal fn Group.find(self, id: Str) -> Size? {
  @suggestions.find_where(suggestion => suggestion.id == id)
}

// Two rows with one id would both be highlighted, so only the first is kept.
fn without_repeats<T: Owned>(take suggestions: List<Suggestion<T>>) -> List<Suggestion<T>> {
  var seen = Set<Text>(), kept = take suggestions
  kept.retain(suggestion => seen.add(suggestion.id))
  kept
}
