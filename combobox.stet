// The state of a combo box whose suggestions arrive while its user keeps typing.
//
// It does no input or output and reads no clock. Its caller passes in edits, keys, the time and
// results, sends the requests that `poll` returns, and draws `field` and `rows()`.

pub module

must only panic explicitly

part box/editing
part box/completing
part box/strict
part box/popup
part box/requests
part box/results

import unicode
import ./completion { is_match, lists_match, names_match }
import ./field as fields
import ./group as groups { Group, is_among, without_repeats }
import ./navigation
import ./verdict { is_trimmed_match, is_verdict }

pub type Field = fields.Field
pub type Edit = fields.Edit
pub type Cause = fields.Cause
pub type Suggestion<T: Owned> = groups.Suggestion<T>
pub type Batch<T: Owned> = groups.Batch<T>
pub type Request = groups.Request
pub type OptionKey = groups.OptionKey
pub type Rejection = verdict.Rejection

pub data Options {
  // A title for each source of suggestions, in the popup's order. An empty one gets no heading.
  groups: List<Text> = [""],
  // The shortest text that's looked up, in characters as a person sees them.
  min_length: Size = 1,
  // How long the user has to pause before a query is sent.
  delay: Duration = 150ms,
  // The longest that a query is put off while the user keeps typing.
  max_delay: Duration = 600ms,
  // Whether typed text is completed in the field from a suggestion that begins with it.
  completes_inline: Bool = true,
  // Whether the user can only accept an option. Text of their own is checked against the results.
  is_strict: Bool = false,
}

pub type Key = up | down | enter | tab | escape | left | right | home | end

// What a key did. One that's ignored is the caller's to use, as Escape may be to close a dialog.
pub type Outcome = ignored | handled | accepted

// The user either chose an option, or entered text of their own.
pub type Accepted<T: Owned> = option(Suggestion<T>) | free_text(Text)

pub fn Accepted.text(self) -> Str {
  match self {
    :option(suggestion) => suggestion.text
    :free_text(text) => text
  }
}

// Where the field's text came from.
pub type Showing = typed | completion | preview

pub type ComboBox<T: Owned> {
  options: Options,
  groups: List<Group<T>>,
  // What the text widget should show.
  pub readonly field: Field,
  // The field as the user left it. This is the query, and what Escape restores.
  pub readonly typed: Field,
  pub readonly showing: Showing = :typed,
  pub readonly highlight: OptionKey? = none,
  pub readonly is_open: Bool = false,
  // This is cleared when the typed text changes, so it never disagrees with it.
  pub readonly accepted: Accepted<T>? = none,
  // Whether a strict box is waiting for results, to accept or reject the typed text.
  pub readonly is_checking: Bool = false,
  // Why a strict box rejected the typed text.
  pub readonly rejection: Rejection? = none,
  // The option that the preview is of. Unlike the highlight, it's kept while it isn't listed.
  previewed: OptionKey? = none,
  // Whether the user's last action was to type at the end of the text. Moving the caret in a
  // completion can be undone, so it only counts as an action once an answer has been taken.
  may_complete: Bool = false,
  // Whether a match has completed the text since the last edit.
  has_matched: Bool = false,
  query_number: Size = 0,
  burst: Burst? = none,
}
  claim every pub method {
    if (old self).is_valid() { @is_valid() }
  }

  // No group ever goes back to an older query.
  claim every pub method {
    if (old self).is_valid() {
      @query_number >= old @query_number and @moved_on_from(old self)
    }
  }

  // Other text is always a newer query.
  claim every pub method {
    if (old self).is_valid() and @typed.text != old @typed.text {
      @query_number > old @query_number
    }
  }

  // Only results put options in a group, or say that its options are for another query.
  claim every pub method except [receive] {
    if (old self).is_valid() { @keeps_or_forgets_options(old self) }
  }

  // Only an edit, a choice or a check changes the typed text or the accepted value.
  claim every pub method except [apply, press, leave, choose, accept, reset, receive] {
    if (old self).is_valid() {
      @typed.text == old @typed.text and identical(@accepted, old @accepted)
    }
  }

  // However the popup opens, it doesn't show a failure from before, and asks for that again.
  claim every pub method {
    if (old self).is_valid() and @is_open and not old @is_open {
      every index, group in old @groups {
        if group.status == :failed { @groups[index].status == :wanted }
      }
    }
  }

  // No page is fetched unasked. Other calls only want a new query, or a retry as the popup opens.
  claim every pub method except [press, leave, load_more] {
    if (old self).is_valid() and @query_number == old @query_number {
      every index, group in old @groups {
        if @groups[index].status == :wanted and group.status != :wanted {
          group.status == :failed and @is_open and not old @is_open
        }
      }
    }
  }

  // A group only starts to wait for a request with a new number.
  claim every pub method {
    if (old self).is_valid() {
      every index, group in old @groups { @groups[index].counts_on_from(group) }
    }
  }

  // Once completion has stopped, only an edit can allow it again.
  claim every pub method except [apply] {
    if (old self).is_valid() and not old @may_complete { @is_done_completing() }
  }

  // Only an edit makes the box forget that a match has won.
  claim every pub method except [apply] {
    if old @has_matched { @has_matched }
  }

  // A strict box stays strict, and only the program can give it free text.
  claim every pub method { @is_strict() == (old self).is_strict() }
  claim every pub method except [accept] {
    if (old self).is_valid() and @is_strict() and @accepted is some(:free_text(_)) {
      identical(@accepted, old @accepted)
    }
  }

  // Only a key or leaving starts a check.
  claim every pub method except [press, leave] {
    if @is_checking { old @is_checking }
  }

  // The calls that can end a rejection each say when they do.
  claim every pub method except [apply, press, leave, choose, accept, reset] {
    if not old @is_checking { @rejection == old @rejection }
  }

pub fn ComboBox.new(take options: Options = Options {}) -> ComboBox<T> {
  claim result.is_valid() and result.is_strict() == old options.is_strict

  ComboBox {
    groups: options.groups.map(title => Group<T> { title }),
    options,
    field: Field.with_caret_at_end(""),
    typed: Field.with_caret_at_end(""),
  }
}

pub fn ComboBox.press(edit self, key: Key) -> Outcome {
  spec is_strict_key = key is :enter | :tab and (old self).is_strict()
  spec may_check = is_strict_key and (old self).has_text_to_check()

  // A preview doesn't touch what was typed, and Escape restores it.
  claim if key is :up | :down | :escape { @typed == old @typed }
  claim if result != :accepted and old @showing != :typed { @typed == old @typed }
  claim if result != :accepted and (old self).is_valid() { @typed.text == old @typed.text }
  claim if key == :escape and (old self).is_valid() { @field == old @typed and not @is_open }

  // The arrows show the highlighted option's own text, or else what was typed.
  claim if key is :up | :down and (old self).is_valid() {
    if @highlight is some(shown) { @previews(shown) } else { @field == @typed }
  }

  // Their preview never becomes a completion.
  claim if key is :up | :down and (old self).is_valid() { @is_done_completing() }

  // They reach the pages of a group that has no option for them to land on.
  claim if key is :up | :down and @is_open { @has_paged_empty_groups(old self) }

  // No key asks a group that's loading or has no more. Only opening or a check retries a failure.
  claim if result != :accepted {
    every index, group in old @groups {
      @groups[index].status == group.status
        or (key is :up | :down and group.offers_more())
        or (group.status == :failed and (may_check or (@is_open and not old @is_open)))
    }
  }

  claim if key is :left | :right | :home | :end {
    @field.text == old @field.text
      and @highlight == old @highlight
      and @is_checking == old @is_checking
  }

  // The option that's accepted is the one that was highlighted.
  claim if key is :enter | :tab and (old self).is_valid() and old @highlight is some(shown) {
    result == :accepted and @has_accepted((old self).find(shown))
  }

  // With none highlighted it's the field's text, unless the box is strict.
  claim if result == :accepted and old @highlight is none and not @is_strict() {
    @accepted is some(:free_text(text)) and text == old @field.text
  }

  // No other key accepts or replaces a value.
  claim if result == :accepted { key is :enter | :tab } else { identical(@accepted, old @accepted) }

  claim if (old self).is_valid() and is_strict_key and old @highlight is none {
    @has_insisted(old self)
  }

  claim if not is_strict_key and result != :accepted { @rejection == old @rejection }
  claim if key is :up | :down | :escape { not @is_checking }
  claim if key == :escape and old @is_checking { result == :handled }

  match key {
    :up | :down => {
      @is_checking = false
      @open()
      if not @is_open { return :ignored }
      @page_empty_groups()
      @move_highlight(is_down: key == :down)
    }
    :enter | :tab => {
      if @highlight is some(highlighted) and @choose(highlighted) { return :accepted }
      if @options.is_strict { return @insist_on_option(is_enter: key == :enter) }

      // A second Enter mustn't turn the option that the first accepted into plain text.
      if @showing == :typed and (key == :tab or @accepted is not none) {
        @dismiss()
        return :ignored
      }

      @accept(:free_text(@field.text))
      return :accepted
    }
    :escape => {
      if not @is_open and not @is_checking { return :ignored }
      @dismiss()
    }
    :left => @move_caret(@field.moved(:left))
    :right => @move_caret(@field.moved(:right))
    :home => @move_caret(@field.moved(:home))
    :end => @move_caret(@field.moved(:end))
  }

  :handled
}

// Accepts an option, as a click on its row does. Returns false, and changes nothing, if late
// results have dropped it since the row was drawn.
pub fn ComboBox.choose(edit self, key: OptionKey) -> Bool {
  claim result == (old self).is_listed(key)
  claim if result { @is_valid() and @has_started_over(old self) }
  claim if result { @has_accepted((old self).find(key)) } else { identical(self, old self) }

  (group, index) = navigation.place_of(@groups, key) else return false
  @accept(:option(@groups[group].suggestions.remove(index)))
  true
}

// Fills in a value as though the user had accepted it, such as one that a form was saved with.
pub fn ComboBox.accept(edit self, take value: Accepted<T>) {
  claim identical(@accepted, some(old value)) and @field == @typed and not @is_open
  claim not @is_checking and @rejection is none

  @reset(value.text())
  @accepted = value
}

// Replaces the text, closes the popup, and forgets the options and what was accepted or rejected.
pub fn ComboBox.reset(edit self, text: Str = "") {
  claim @typed.text == text and @field == @typed and @accepted is none and not @is_open
  claim not @is_checking and @rejection is none
  claim every group in @groups {
    group.suggestions.is_empty() and group.query_number > old @query_number
  }

  @typed = Field.with_caret_at_end(text)
  @accepted = none
  @rejection = none
  @dismiss()
  @start_query(keeps_rows: false)
}

// Call this when the focus leaves the field. It accepts a previewed option that's highlighted, and
// otherwise restores what was typed and closes the popup. A strict box then acts as on Tab.
pub fn ComboBox.leave(edit self) {
  claim @field == @typed and not @is_open
  claim if (old self).is_valid() {
    if old @showing == :preview and old @highlight is some(shown) {
      @has_accepted((old self).find(shown))
    } else if @is_strict() {
      @has_insisted(ComboBox { ..old self, showing: :typed })
    } else {
      @keeps_text_and_value(old self) and identical(@groups, old @groups)
    }
  }

  if @previewed is some(key) and @choose(key) { return }
  @dismiss()
  if @options.is_strict { _ = @insist_on_option(is_enter: false) }
}

fn ComboBox.show_typed(edit self) {
  @field = @typed
  @showing = :typed
  @highlight = none
  @previewed = none
}

// The typed text lies between the last option and the first.
fn ComboBox.move_highlight(edit self, is_down: Bool) {
  @may_complete = false
  place = if is_down {
    navigation.next(@groups, @highlight) else @place_to_wait_at()
  } else {
    navigation.previous(@groups, @highlight)
  }

  (group, index) = place else {
    @show_typed()
    return
  }

  suggestion = @groups[group].suggestions[index]
  @highlight = OptionKey { group, id: suggestion.id }
  @field = Field.with_caret_at_end(suggestion.text)
  @showing = :preview
  @previewed = @highlight
  if index == @groups[group].suggestions.size - 1 { @groups[group].want_next_page() }
}

// A group with no options has no last one for the highlight to reach, so any arrow pages it.
fn ComboBox.page_empty_groups(edit self) {
  claim @has_paged_empty_groups(old self)

  for edit group in @groups {
    if group.suggestions.is_empty() { group.want_next_page() }
  }
}

// Down stops at the last option if there's another page, or holding the key would skip that page.
fn ComboBox.place_to_wait_at(self) -> (Size, Size)? {
  (group, index) = try navigation.place_of(@groups, @highlight)
  if @groups[group].goes_on(@query_number) { (group, index) } else { none }
}

// The claims above are written in terms of these definitions, which are never compiled.

// This holds of a new box, and every public method keeps it.
pub spec fn ComboBox.is_valid(self) -> Bool {
  @is_consistent() and if @is_checking { is_verdict(:wait, @typed.text, @groups) }
}

// This much also holds while a check has yet to look at what has just changed.
spec fn ComboBox.is_consistent(self) -> Bool {
  (every group in @groups { group.query_number <= @query_number and group.is_valid() })
    and (every group in @groups {
      if group.status == :answered { group.query_number == @query_number }
    })
    and (if @is_checking {
      @is_strict()
        and @rejection is none
        and @accepted is none
        and @showing == :typed
        and @highlight is none
        and not @may_complete
    })
    and (if @rejection is not none { @is_strict() and @accepted is none })
    and (if @highlight is some(key) { @is_listed(key) })
    and (if not @is_open {
      @showing == :typed and @highlight is none and not @may_complete
    })
    and (if @accepted is some(:option(option)) { option.text == @typed.text })
    and (if @accepted is some(:free_text(text)) { text == @typed.text })
    and (if @showing != :preview { @previewed is none })
    and match @showing {
      :typed => @field == @typed
      :completion => @may_complete and @has_completed_text() and @selects_only_added_text()
      :preview => @previewed is some(key)
        and @highlights_if_listed(key)
        and if @may_complete { @has_completed_text() }
    }
}

spec fn ComboBox.previews(self, key: OptionKey) -> Bool {
  @showing == :preview
    and @field.anchor == @field.caret == @field.text.size
    and key.group < @groups.size
    and any option in @groups[key.group].suggestions {
      option.id == key.id and option.text == @field.text
    }
}

spec fn ComboBox.has_accepted(self, expected: Suggestion<T>?) -> Bool {
  @accepted is some(:option(option)) and identical(some(option), expected)
}

spec fn ComboBox.keeps_text_and_value(self, earlier: ComboBox<T>) -> Bool {
  @typed == earlier.typed and identical(@accepted, earlier.accepted)
}

pub spec fn ComboBox.is_previewing(self, key: OptionKey) -> Bool { @previewed == key }

pub spec fn ComboBox.highlights_if_listed(self, key: OptionKey) -> Bool {
  if @is_listed(key) { @highlight == key } else { @highlight is none }
}

// The popup is closed, and there's a new query that no group has options for or has been asked.
spec fn ComboBox.has_started_over(self, earlier: ComboBox<T>) -> Bool {
  not @is_open
    and @query_number > earlier.query_number
    and @groups.size == earlier.groups.size
    and every index, group in @groups {
      group.status == :wanted
        and group.query_number == @query_number
        and group.suggestions.size == 0
        and group.request_count == earlier.groups[index].request_count
    }
}

// Each group that had a `more` row and no options now wants its next page.
spec fn ComboBox.has_paged_empty_groups(self, earlier: ComboBox<T>) -> Bool {
  @groups.size == earlier.groups.size and every index, group in earlier.groups {
    if group.offers_more() and group.suggestions.is_empty() { @groups[index].status == :wanted }
  }
}
