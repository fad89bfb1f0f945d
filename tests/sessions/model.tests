// What a box should show after each call, written from README.md and NOTES.md. It shares no code
// with the box, and takes nothing from it but the requests that it made.
import unicode
import ../../combobox {
  Accepted, Batch, Edit, Field, Key, OptionKey, Options, Outcome, Rejection, Showing, Suggestion,
}
import ./ledger { Ledger, Listed, Sent }

pub data Model {
  ledger: Ledger,
  field: Field = Field { text: "", anchor: 0, caret: 0 },
  typed: Field = Field { text: "", anchor: 0, caret: 0 },
  showing: Showing = :typed,
  highlight: OptionKey? = none,
  // The option that results took away during this preview.
  dropped: OptionKey? = none,
  // The completion that this preview was before the caret moved, until an answer is taken.
  moved_from: Field? = none,
  is_open: Bool = false,
  accepted: Accepted<Text>? = none,
  was_typing: Bool = false,
  // Each completion that has been shown since the last edit.
  completions: List<Field> = [],
  is_checking: Bool = false,
  rejection: Rejection? = none,
}

pub fn Model.new(options: Options) -> Model { Model { ledger: Ledger(options) } }

fn characters(text: Str) -> List<Text> { unicode.graphemes(text).map(character => "{character}") }

fn caret_between(head: Str, tail: Str) -> Field {
  Field { text: head + tail, anchor: head.size, caret: head.size }
}

// Splits a field into the text before its selection, the selection, and the text after it.
fn parts(field: Field) -> (Text, Text, Text) {
  start = min(field.anchor, field.caret)
  end = max(field.anchor, field.caret)
  (field.text[..start], field.text[start..end], field.text[end..])
}

// Returns the characters on each side of the caret, without any that it's in or next to.
fn away_from_caret(field: Field) -> (Text, Text) {
  var head = "", tail = "", at = 0
  for character in characters(field.text) {
    if at + character.size < field.caret { head += character }
    if at > field.caret { tail += character }
    at += character.size
  }

  (head, tail)
}

pub fn after_edit(field: Field, change: Edit) -> Field {
  (head, selected, tail) = parts(field)
  (far_head, far_tail) = away_from_caret(field)
  match change {
    :insert(text) | :paste(text) => caret_between(head + text, tail)
    :backspace => caret_between(if selected.is_empty() { far_head } else { head }, tail)
    :delete => caret_between(head, if selected.is_empty() { far_tail } else { tail })
    :native(reported, _) => reported
  }
}

pub fn Model.option(self, key: OptionKey?) -> Suggestion<Text>? {
  listed = @ledger.listed()
  listed[try listed.find_where(option => option.key == key)].suggestion
}

fn Model.is_long_enough(self) -> Bool { characters(@typed.text).size >= @ledger.options.min_length }

fn Model.show_typed(edit self) {
  @field = @typed
  @showing = :typed
  @highlight = none
  @dropped = none
  @moved_from = none
}

pub fn Model.apply(edit self, change: Edit, now: MonotonicTime) {
  edited = after_edit(@field, change)
  if parts(edited) == parts(@field) { return }
  (head, selected, tail) = parts(@field)
  is_retyped = not selected.is_empty()
    and edited == caret_between(head + selected, tail)
    and change is not :native(_, :deleting | :other)

  if edited.text == @field.text and not is_retyped {
    @move_caret(edited)
    return
  }

  adds_at_end = tail.is_empty()
    and edited.text.strip_prefix(head) is some(added)
    and not added.is_empty()
    and edited == caret_between(edited.text, "")
    and not (change is :native(_, _) and could_be_left_by_deleting(added, selected))

  is_new_text = edited.text != @typed.text
  @typed = edited
  @completions.clear()
  @is_checking = false
  if @is_long_enough() { @open() } else { @is_open = false }
  @was_typing = change is :insert(_) | :native(_, :typing) and adds_at_end and @is_open
  if is_new_text {
    @accepted = none
    @rejection = none
    if @is_open { @ledger.revise(now) } else { @ledger.forget() }
  }

  followed = @highlight
  @show_typed()
  @complete_with_best(followed)
}

// One character is taken to be typed, or nobody could type on through a completion.
fn could_be_left_by_deleting(added: Str, selected: Str) -> Bool {
  characters(added).size > 1 and selected.starts_with(added) and added != selected
}

fn plain(characters: [Text]) -> List<Text> {
  characters.map(each => unicode.nfc(unicode.lower(each)))
}

// Returns whether this option could complete the typed text.
fn Model.complete(edit self, key: OptionKey?) -> Bool {
  if not @was_typing or not @ledger.options.completes_inline { return false }
  offered = characters((@option(key) else return false).text)
  typed = characters(@typed.text)
  if plain(offered.first_items(typed.size)) != plain(typed) { return false }
  text = @typed.text + offered[typed.size..].join("")
  @field = Field { text, anchor: @typed.text.size, caret: text.size }
  @completions.push(@field)
  @showing = :completion
  @highlight = key
  true
}

fn Model.matches(self) -> List<Listed> {
  typed = plain(characters(@typed.text))
  @ledger.listed().filter(option => plain(characters(option.suggestion.text)) == typed)
}

// Only matches are tried if there are any, or if one has completed the text since the last edit.
fn Model.complete_with_best(edit self, followed: OptionKey?) {
  matches = @matches()
  has_matched = @completions.any(shown => shown.text == @typed.text)
  candidates = if matches.is_empty() and not has_matched { @ledger.listed() } else { matches }
  if candidates.any(option => option.key == followed) and @complete(followed) { return }
  for option in candidates {
    if @complete(option.key) { return }
  }
}

pub fn Model.receive(edit self, sent: Sent, batch: Batch<Text>) -> Bool {
  if not @ledger.deliver(sent, batch) { return false }
  @moved_from = none
  followed = @highlight else @dropped
  kept = if @option(followed) is none { none } else { followed }
  if @showing != :preview { @show_typed() } else if kept is none { @dropped = followed }
  @highlight = kept
  if kept is none { @complete_with_best(none) } else { _ = @complete(kept) }
  @judge()
  true
}

pub fn Model.time_out(edit self, sent: Sent) {
  @ledger.time_out(sent)
  @judge()
}

pub fn Model.press(edit self, key: Key) -> Outcome {
  (head, selected, tail) = parts(@field)
  (far_head, far_tail) = away_from_caret(@field)
  has_selection = not selected.is_empty()
  caret = match key {
    :up | :down => return @press_arrow(key)
    :enter | :tab => return @press_to_accept(key)
    :escape => {
      had_effect = @is_open or @is_checking
      @is_checking = false
      @close()
      return if had_effect { :handled } else { :ignored }
    }
    :left => if has_selection { head.size } else { far_head.size }
    :right => @field.text.size - if has_selection { tail.size } else { far_tail.size }
    :home => 0
    :end => @field.text.size
  }

  @move_caret(Field { text: @field.text, anchor: caret, caret })
  :handled
}

pub fn Model.select(edit self, anchor: Int, caret: Int) -> Bool {
  if not @field.text.is_boundary(anchor) or not @field.text.is_boundary(caret) { return false }
  @move_caret(Field { text: @field.text, anchor, caret })
  true
}

fn Model.move_caret(edit self, moved: Field) {
  if moved == @field or (@showing == :completion and parts(moved) == parts(@field)) { return }
  if @moved_from is some(completed) and parts(moved) == parts(completed) {
    @field = completed
    @showing = :completion
    @was_typing = true
    @moved_from = none
    return
  }

  if @showing == :completion { @moved_from = @field }
  if @showing == :typed { @typed = moved } else { @showing = :preview }
  @field = moved
  @was_typing = false
}

fn Model.press_arrow(edit self, key: Key) -> Outcome {
  @is_checking = false
  @open()
  if not @is_open { return :ignored }
  @was_typing = false
  var ring: List<OptionKey?> = [none]
  for option in @ledger.listed() { ring.push(option.key) }
  for group in @ledger.groups() {
    if not ring.any(listed => listed?.group == group) { @ledger.want(group, ["more"]) }
  }

  var at = ring.find(@highlight) else panic("the highlighted option wasn't listed")
  waits_for_page = key == :down
    and at == ring.size - 1
    and @highlight is some(last)
    and @ledger.next_page(last.group) is not none
    and not @ledger.has_failed(last.group)

  if not waits_for_page {
    at = (at + if key == :down { 1 } else { -1 }).floor_mod(ring.size)
  }

  @show_typed()
  if ring[at] is some(reached) and @option(reached) is some(option) {
    @field = caret_between(option.text, "")
    @showing = :preview
    @highlight = reached
    if ring[(at + 1) % ring.size]?.group != reached.group { @ledger.want(reached.group, ["more"]) }
  }

  :handled
}

fn Model.press_to_accept(edit self, key: Key) -> Outcome {
  if @choose(@highlight) { return :accepted }
  if @ledger.options.is_strict { return @press_strictly(key) }
  if @showing == :preview or (key == :enter and @accepted is none) {
    @accept(:free_text(@field.text))
    return :accepted
  }

  @close()
  :ignored
}

fn Model.press_strictly(edit self, key: Key) -> Outcome {
  if @showing == :preview { return @press(:escape) }
  if @accepted is not none or @typed.text == "" {
    @close()
    return :ignored
  }

  if @is_long_enough() {
    if key == :enter { @open() } else { @close() }
    @ledger.reopen()
    @ledger.edit_times.clear()
    @was_typing = false
    @rejection = none
    @is_checking = true
    @judge()
    if @accepted is not none { return :accepted }
  } else {
    @rejection = :too_short
  }

  if key == :enter { :handled } else { :ignored }
}

// How a check reads a text.
fn name_in(text: Str) -> List<Text> {
  plain(characters(unicode.trim_where(text, char => char.is_space())))
}

// Goes through the groups for a check that's waiting.
fn Model.judge(edit self) {
  if not @is_checking { return }
  name = name_in(@typed.text)
  matches = @ledger.listed().filter(option => name_in(option.suggestion.text) == name)
  for group in @ledger.groups() {
    if @ledger.footer(group) == "loading" { return }
    if @ledger.has_failed(group) { return @end_check(:lookup_failed) }
    match matches.filter(option => option.key.group == group) {
      [] => continue
      [only] => _ = @choose(only.key)
      else => @end_check(:ambiguous)
    }

    return
  }

  @end_check(:no_match)
}

fn Model.end_check(edit self, rejection: Rejection) {
  @is_checking = false
  @rejection = rejection
}

pub fn Model.choose(edit self, key: OptionKey?) -> Bool {
  @accept(:option(@option(key) else return false))
  true
}

pub fn Model.accept(edit self, value: Accepted<Text>) {
  match value {
    :option(option) => @reset(option.text)
    :free_text(text) => @reset(text)
  }

  @accepted = value
}

pub fn Model.reset(edit self, text: Str) {
  @typed = caret_between(text, "")
  @accepted = none
  @rejection = none
  @is_checking = false
  @show_typed()
  @close()
  @ledger.forget()
}

pub fn Model.open(edit self) {
  if @is_open or not @is_long_enough() { return }
  @is_open = true
  @ledger.reopen()
}

pub fn Model.close(edit self) {
  if not @is_open { return }
  @show_typed()
  @is_open = false
  @is_checking = false
  @was_typing = false
  @ledger.edit_times.clear()
}

pub fn Model.leave(edit self) {
  if @showing == :preview and @choose(@highlight) { return }
  @close()
  if @ledger.options.is_strict { _ = @press(:tab) }
}

pub fn Model.due_in(self, now: MonotonicTime) -> Duration? {
  if @is_open or @is_checking { @ledger.due_in(now) } else { none }
}

pub fn Model.rows(self) -> List<Text> {
  var rows = List<Text>()
  if not @is_open { return rows }
  listed = @ledger.listed()
  for group, title in @ledger.options.groups {
    is_stale = @ledger.is_stale(group)
    var lines: List<Text> = listed.filter(option => option.key.group == group).map(option => {
      "{(option.key, option.suggestion.text, option.suggestion.value, @highlight == option.key, is_stale)}"
    })

    if @ledger.footer(group) is some(footer) { lines.push("{footer} {group}") }
    if not lines.is_empty() and not title.is_empty() { rows.push(title) }
    rows += lines
  }

  rows
}
