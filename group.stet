// One source's suggestions, and which of its answers are still worth taking.

must only panic explicitly

// The id identifies an option within its group, from one batch to the next. The text is what the
// field shows for it.
pub data Suggestion<T: Owned> { id: Text, text: Text, value: T }

// The answer to one Request. If the source has more, `next_page` is its cursor or offset for them.
pub data Batch<T: Owned> { suggestions: List<Suggestion<T>>, next_page: Text? = none }

// Asks the caller to look up a query in one group's source. It comes back with the answer.
pub type Request {
  pub readonly group: Size,
  pub readonly query: Text,
  // The last batch's `next_page`, or none to ask for the first.
  pub readonly page: Text?,
  // A later query has a higher number, even if its text is the same as an earlier one's.
  pub readonly query_number: Size,
  pub readonly page_index: Size,
  // Counts the group's requests, so a second try isn't equal to the first.
  pub readonly number: Size,
}

pub Request is Equal

// Names an option wherever it is in the list, since late results can move it to another row.
pub data OptionKey { group: Size, id: Text }

// How far the group has got with the current query, or with the page of it that was last wanted.
internal type Status = wanted | waiting | answered | failed

internal data Group<T: Owned> {
  title: Text,
  status: Status = :wanted,
  request_count: Size = 0,
  // The query that the suggestions are for, which may be older than the current one.
  query_number: Size = 0,
  page_count: Size = 0,
  next_page: Text? = none,
  suggestions: List<Suggestion<T>> = [],
}

// Returns the request for the current query, unless it has been sent already.
internal fn Group.ask(edit self, group: Size, query: Str, query_number: Size) -> Request? {
  if @status != :wanted { return none }
  @status = :waiting
  @request_count += 1
  number = @request_count
  if @query_number == query_number {
    Request { group, query, query_number, page: @next_page, page_index: @page_count, number }
  } else {
    Request { group, query, query_number, page: none, page_index: 0, number }
  }
}

internal fn Group.want_next_page(edit self) {
  if @status == :answered and @next_page is not none { @status = :wanted }
}

internal fn Group.retry(edit self) {
  if @status == :failed { @status = :wanted }
}

// Whether the options for this query go on past those that are listed, and can be fetched.
internal fn Group.goes_on(self, query_number: Size) -> Bool {
  @query_number == query_number and @next_page is not none and @status != :failed
}

// An answer to an outdated query is still better than an even older one, or someone who types
// faster than the source responds would see nothing new until they stopped.
internal fn Group.expects(self, request: Request) -> Bool {
  if request.query_number == @query_number { return request.page_index == @page_count }
  request.query_number > @query_number and request.page_index == 0
}

internal fn Group.store(edit self, request: Request, take batch: Batch<T>) {
  if request.query_number != @query_number { @clear(request.query_number) }
  @page_count += 1
  @next_page = batch.next_page
  @suggestions.append(take batch.suggestions)
  drop_repeats(edit @suggestions)
}

// Empties the group, and shuts out the answers to all queries before this one.
internal fn Group.clear(edit self, query_number: Size) {
  @query_number = query_number
  @page_count = 0
  @next_page = none
  @suggestions.clear()
}

internal fn Group.find(self, id: Str) -> Size? {
  @suggestions.find_where(suggestion => suggestion.id == id)
}

// Pages can overlap, and two rows with one id would both be highlighted, so only the first is kept.
fn drop_repeats<T: Owned>(edit suggestions: List<Suggestion<T>>) {
  claim identical(suggestions, without_repeats(old suggestions))

  var seen = Set<Text>()
  spec all = suggestions
  spec var done: Size = 0
  suggestions.retain(suggestion => {
    invariant done <= all.size and every id: Text { seen.has(id) == has_id(all[..done], id) }

    // `retain` offers the suggestions in order, so this is the next one.
    prove identical(suggestion, all[done])
    spec done += 1
    seen.add(suggestion.id)
  })
}

internal spec fn Group.is_valid(self) -> Bool {
  has_distinct_ids(@suggestions) and if @page_count == 0 { @suggestions.size == 0 }
}

// Whether the group ends in a `more` row.
internal spec fn Group.offers_more(self) -> Bool { @status == :answered and @next_page is not none }

internal spec fn Group.differs_only_in_requests(self, earlier: Group<T>) -> Bool {
  identical(self, Group { ..earlier, status: @status, request_count: @request_count })
}

internal spec fn Group.counts_on_from(self, earlier: Group<T>) -> Bool {
  @request_count >= earlier.request_count
    and if @status == :waiting and earlier.status != :waiting {
      @request_count > earlier.request_count
    }
}

// The suggestions in order, apart from any whose id has come before.
internal spec fn without_repeats<T: Owned>(suggestions: [Suggestion<T>]) -> [Suggestion<T>] {
  // Nothing is made up, no id is lost, and none is repeated.
  claim every kept in result { is_among(kept, suggestions) }
  claim every offered in suggestions { has_id(result, offered.id) }
  claim has_distinct_ids(result)

  last = suggestions.last() else return []
  earlier = suggestions[..suggestions.size - 1]
  without_repeats(earlier) + if has_id(earlier, last.id) { [] } else { [last] }
}

spec fn has_id<T: Owned>(suggestions: [Suggestion<T>], id: Str) -> Bool {
  any suggestion in suggestions { suggestion.id == id }
}

internal spec fn is_among<T: Owned>(sought: Suggestion<T>, suggestions: [Suggestion<T>]) -> Bool {
  any suggestion in suggestions { identical(suggestion, sought) }
}

spec fn has_distinct_ids<T: Owned>(suggestions: [Suggestion<T>]) -> Bool {
  every i, a in suggestions {
    every j, b in suggestions { i == j or a.id != b.id }
  }
}
