// Takes the sources' answers, in whatever order they come, and looks up what's listed.

part of combobox

// Takes the answer to one of this box's requests, however late it is. Returns false, and changes
// nothing, if the group has something newer or this request was answered already. It may end a
// check, so look at `accepted` and `rejection` afterward.
pub fn ComboBox.receive(edit self, request: Request, take batch: Batch<T>) -> Bool {
  require @could_have_sent(request)

  spec before = old @groups[request.group]

  // Results for an older query never replace newer ones, and a newer query's are always taken.
  claim if request.query_number < before.query_number { not result }
  claim if request.query_number > before.query_number and request.page_index == 0 { result }
  claim if (old self).is_awaited(request) { result }
  claim if request.query_number == before.query_number and request.page_index == before.page_count {
    result
  }

  // A later page is only taken in its turn, and an answer that's refused changes nothing.
  claim if result and request.page_index > 0 {
    request.query_number == before.query_number and request.page_index == before.page_count
  }

  claim if not result { identical(self, old self) }

  // Late results never move the highlight off an option that is still listed.
  claim if (old self).is_valid() and old @highlight is some(key) and @is_listed(key) {
    @highlight == key
  }

  // Where that leaves them a choice, they complete with a match if there is one.
  claim if (old self).is_valid()
      and result
      and @completer != :stopped
      and lists_match(@typed.text, @groups) {
    (old @highlight is some(key) and @is_listed(key)) or @completes_with_match()
  }

  // Outside a preview, they only highlight another option by completing with it.
  claim if (old self).is_valid() and @showing == :typed and @highlight is not none {
    @highlight == old @highlight
  }

  // They never change a preview, though one that was a completion can't become one again.
  claim if (old self).is_valid() and old @showing == :preview {
    @field == old @field and @showing == :preview and if result { @is_done_completing() }
  }

  // The other rules have one exception: a check that accepts starts the box over, as a click does.
  claim if @passed_check(old self) {
    if (old self).is_valid() { @has_accepted_current_match(old self, request, old batch) }
  } else {
    (if result { @has_stored(old self, request, old batch) })
      and @leaves_other_groups(old self, request.group)
      and @keeps_what_user_did(old self)
      and if (old self).is_valid() and old @is_checking { @shows_verdict() }
  }

  edit group = @groups[request.group]
  if not group.expects(request) { return false }
  group.store(request, batch)
  if request.query_number == @query_number { group.status = :answered }
  @follow_highlight()
  prove if (old self).is_valid() { @is_consistent() }
  @advance_check()
  true
}

// Brings the highlight and the completion into line with a list that has changed.
fn ComboBox.follow_highlight(edit self) {
  if @previewed is some(key) {
    @highlight = if @find(key) is none { none } else { key }

    // If this preview was a completion, the new list may not bear that out, so there's no way back.
    @completer.stop()
    return
  }

  if @showing == :completion {
    @field = @typed
    @showing = :typed
  }

  // Not even a match takes the highlight from a listed option, which the user may be accepting.
  if @highlight is some(key) and @find(key) is not none {
    @complete_with(key)
  } else {
    @highlight = none
    @complete_with_best(none)
  }
}

// Returns the option itself, if it's still listed.
pub fn ComboBox.find(self, key: OptionKey) -> read Suggestion<T>? {
  claim (result is not none) == @is_listed(key)
  claim if result is some(found) {
    found.id == key.id and any listed in @groups[key.group].suggestions { identical(listed, found) }
  }

  group = try @groups.get(key.group)
  group.suggestions[try group.find(key.id)]
}

// A first page is all that the group then lists. A later one is added to its own query's.
spec fn ComboBox.has_stored(self, earlier: ComboBox<T>, request: Request, batch: Batch<T>) -> Bool {
  if not @lists_results_for(request) or request.group >= earlier.groups.size { return false }
  listed = @groups[request.group].suggestions
  earlier_pages = earlier.groups[request.group].suggestions
  if request.page_index > 0 {
    identical(listed, without_repeats(earlier_pages + batch.suggestions))
  } else {
    not earlier.is_valid() or identical(listed, without_repeats(batch.suggestions))
  }
}

// Results can change a completion, but nothing that the user did. Once completion has stopped, as
// it does after a deletion, they can't touch the field at all.
spec fn ComboBox.keeps_what_user_did(self, earlier: ComboBox<T>) -> Bool {
  @keeps_text_and_value(earlier)
    and @is_open == earlier.is_open
    and if earlier.is_valid() and earlier.is_done_completing() {
      @field == earlier.field and @showing == earlier.showing
    }
}

pub spec fn ComboBox.is_listed(self, key: OptionKey) -> Bool {
  key.group < @groups.size
    and any suggestion in @groups[key.group].suggestions { suggestion.id == key.id }
}

pub spec fn ComboBox.lists(self, group: Size, suggestion: Suggestion<T>) -> Bool {
  group < @groups.size and is_among(suggestion, @groups[group].suggestions)
}

spec fn ComboBox.lists_as_current(self, option: Suggestion<T>) -> Bool {
  any group in @groups {
    group.query_number == @query_number and is_among(option, group.suggestions)
  }
}

// Whether the request's group lists its options as those of the request's query.
pub spec fn ComboBox.lists_results_for(self, request: Request) -> Bool {
  request.group < @groups.size and @groups[request.group].query_number == request.query_number
}

// Whether the request's group lists the options for its query, or for a later one.
pub spec fn ComboBox.lists_nothing_older_than(self, request: Request) -> Bool {
  request.group < @groups.size and @groups[request.group].query_number >= request.query_number
}

spec fn ComboBox.leaves_other_groups(self, earlier: ComboBox<T>, changed: Size) -> Bool {
  @groups.size == earlier.groups.size and every index, group in earlier.groups {
    index == changed or identical(@groups[index], group)
  }
}
