// How a value comes to be accepted: by a click, a key, leaving the field or the program.

part of combobox

// The user either chose an option, or entered text of their own.
pub type Accepted<T: Owned> = option(Suggestion<T>) | free_text(Text)

pub fn Accepted.text(self) -> Str {
  match self {
    :option(suggestion) => suggestion.text
    :free_text(text) => text
  }
}

// Accepts an option, as a click on its row does. Returns false, and changes nothing, if late
// results have dropped it since the row was drawn.
pub fn ComboBox.choose(edit self, key: OptionKey) -> Bool {
  claim result == (old self).is_listed(key)
  claim if result { @is_valid() and @has_started_over(old self) }
  claim if result { @has_accepted((old self).find(key)) } else { identical(self, old self) }

  (group, index) = navigation.place_of(@groups, key) else return false
  @accept(:option(@groups[group].suggestions.remove(index)))
  true
}

// Call this when the focus leaves the field. It accepts a previewed option that's highlighted, and
// otherwise restores what was typed and closes the popup. A strict box then judges that text.
pub fn ComboBox.leave(edit self) {
  claim @field == @typed and not @is_open
  claim if (old self).is_valid() {
    if old @showing == :preview and old @highlight is some(shown) {
      @has_accepted((old self).find(shown))
    } else if @is_strict() {
      // Unlike Tab, leaving judges it even from a dropped preview, as the user won't try again.
      @has_judged_typed_text(old self)
    } else {
      @keeps_text_and_value(old self) and identical(@groups, old @groups)
    }
  }

  if @previewed is some(key) and @choose(key) { return }
  @dismiss()
  if @options.is_strict { _ = @judge_typed_text(is_enter: false) }
}

// Fills in a value as though the user had accepted it, such as one that a form was saved with.
pub fn ComboBox.accept(edit self, take value: Accepted<T>) {
  claim identical(@accepted, some(old value)) and @field == @typed and not @is_open
  claim not @is_checking and @rejection is none

  @reset(value.text())
  @accepted = value
}

// Replaces the text, closes the popup, and forgets the options and what was accepted or rejected.
pub fn ComboBox.reset(edit self, text: Str = "") {
  claim @typed.text == text and @field == @typed and @accepted is none and not @is_open
  claim not @is_checking and @rejection is none
  claim every group in @groups {
    group.suggestions.is_empty() and group.query_number > old @query_number
  }

  @typed = Field.with_caret_at_end(text)
  @accepted = none
  @rejection = none
  @dismiss()
  @start_query(keeps_rows: false)
}

// Enter and Tab accept the highlighted option. With none, it depends on whether the box is strict.
fn ComboBox.press_to_accept(edit self, is_enter: Bool) -> Outcome {
  if @highlight is some(key) and @choose(key) { return :accepted }
  if @options.is_strict { @insist_on_option(is_enter) } else { @accept_free_text(is_enter) }
}

fn ComboBox.accept_free_text(edit self, is_enter: Bool) -> Outcome {
  // Tab only accepts a preview, and a second Enter mustn't turn an accepted option into free text.
  if @showing == :typed and (not is_enter or @accepted is not none) {
    @dismiss()
    return :ignored
  }

  @accept(:free_text(@field.text))
  :accepted
}

spec fn ComboBox.has_accepted(self, expected: Suggestion<T>?) -> Bool {
  @accepted is some(:option(option)) and identical(some(option), expected)
}

spec fn ComboBox.keeps_text_and_value(self, earlier: ComboBox<T>) -> Bool {
  @typed == earlier.typed and identical(@accepted, earlier.accepted)
}

// The popup is closed, and there's a new query that no group has options for or has been asked.
spec fn ComboBox.has_started_over(self, earlier: ComboBox<T>) -> Bool {
  not @is_open
    and @query_number > earlier.query_number
    and @groups.size == earlier.groups.size
    and every index, group in @groups {
      group.status == :wanted
        and group.query_number == @query_number
        and group.suggestions.size == 0
        and group.request_count == earlier.groups[index].request_count
    }
}
