// Up and Down, which move the highlight, preview its option and reach further pages.

part of combobox

fn ComboBox.press_arrow(edit self, is_down: Bool) -> Outcome {
  @is_checking = false
  @open()
  if not @is_open { return :ignored }
  @page_empty_groups()
  @move_highlight(is_down)
  :handled
}

// The typed text lies between the last option and the first.
fn ComboBox.move_highlight(edit self, is_down: Bool) {
  @completer.stop()
  place = if is_down {
    navigation.next(@groups, @highlight) else @place_to_wait_at()
  } else {
    navigation.previous(@groups, @highlight)
  }

  (group, index) = place else {
    @show_typed()
    return
  }

  suggestion = @groups[group].suggestions[index]
  @highlight = OptionKey { group, id: suggestion.id }
  @field = Field.with_caret_at_end(suggestion.text)
  @showing = :preview
  @previewed = @highlight
  if index == @groups[group].suggestions.size - 1 { @groups[group].want_next_page() }
}

// Down stops at the last option if there's another page, or holding the key would skip that page.
fn ComboBox.place_to_wait_at(self) -> (Size, Size)? {
  (group, index) = try navigation.place_of(@groups, @highlight)
  if @groups[group].goes_on(@query_number) { (group, index) } else { none }
}

// A group with no options has no last one for the highlight to reach, so any arrow pages it.
fn ComboBox.page_empty_groups(edit self) {
  claim @has_paged_empty_groups(old self)

  for edit group in @groups {
    if group.suggestions.is_empty() { group.want_next_page() }
  }
}

spec fn ComboBox.previews(self, key: OptionKey) -> Bool {
  @showing == :preview
    and @field.anchor == @field.caret == @field.text.size
    and key.group < @groups.size
    and any option in @groups[key.group].suggestions {
      option.id == key.id and option.text == @field.text
    }
}

pub spec fn ComboBox.is_previewing(self, key: OptionKey) -> Bool { @previewed == key }

pub spec fn ComboBox.highlights_if_listed(self, key: OptionKey) -> Bool {
  if @is_listed(key) { @highlight == key } else { @highlight is none }
}

// Each group that had a `more` row and no options now wants its next page.
spec fn ComboBox.has_paged_empty_groups(self, earlier: ComboBox<T>) -> Bool {
  @groups.size == earlier.groups.size and every index, group in earlier.groups {
    if group.offers_more() and group.suggestions.is_empty() { @groups[index].status == :wanted }
  }
}
