// Edits to the text and moves of the caret, whether the box or a text widget makes them.

part of combobox

// Takes an edit that the user made to the field as it was shown. What's left of a preview or a
// completion then counts as typed, unless a widget has only moved the caret in it.
pub fn ComboBox.apply(edit self, change: Edit, now: MonotonicTime) {
  // A change is exactly one of an echo, a move of the caret and an edit.
  spec expected = (old @field).edited(change)
  spec is_echoed = is_echo(old @field, expected)
  spec is_move = not is_echoed and is_caret_move(old @field, change)
  spec is_edit = not is_echoed and not is_move

  claim if is_echoed { identical(self, old self) }

  // A move shows the new selection, cancels no check, and stops any completion that's yet to come.
  claim if is_move {
    @is_checking == old @is_checking
      and if (old self).holds_completion() {
        if @showing == :completion { is_echo(expected, @field) } else { @field == expected }
      } else {
        @field == expected and @is_done_completing()
      }
  }

  // Text that the user didn't enter never counts as typed, and doesn't open the popup.
  claim if is_move and (old self).is_valid() {
    @typed.text == old @typed.text
      and @is_open == old @is_open
      and @highlight == old @highlight
      and if old @showing != :typed { @typed == old @typed }
  }

  // A move only ends a preview by restoring a completion.
  claim if is_move and (old self).is_valid() and old @previewed is some(key) {
    @is_previewing(key) or ((old self).holds_completion() and @showing == :completion)
  }

  // An edit counts as typed, ends a preview and cancels a check.
  claim if is_edit {
    @typed == expected and @showing != :preview and not @is_checking
  }

  // Deleting text never triggers completion, whatever the edit calls itself.
  claim if is_edit and is_deletion(old @field, change) {
    @field == expected and @is_done_completing()
  }

  // If the edit leaves a listed option's whole name, no longer option adds to it.
  claim if is_edit and (old self).is_valid() and lists_match(expected.text, old @groups) {
    @field.text == expected.text and if @completer != :stopped { @completes_with_match() }
  }

  // Of several matches, the one that was highlighted stays.
  claim if is_edit and (old self).is_valid() and old @highlight is some(key) {
    if @completer != :stopped and names_match(expected.text, old @groups, key) { @highlight == key }
  }

  // Whatever the change, a value or a rejection counts for exactly as long as the text is the same.
  claim if @typed.text == old @typed.text { identical(@accepted, old @accepted) }
  claim if (old self).is_valid() {
    if @typed.text == old @typed.text {
      @rejection == old @rejection
    } else {
      @accepted is none and @rejection is none
    }
  }

  edited = @field.edited(change)

  // Text widgets also report the changes that their program made, which the user didn't type.
  if edited.looks_like(@field) { return }
  if @field.is_only_reselected_by(change) {
    @move_caret(edited)
    return
  }

  @is_checking = false
  is_long_enough = @is_long_enough(edited.text)
  if edited.text != @typed.text {
    @accepted = none
    @rejection = none
    @start_query(keeps_rows: is_long_enough)
    @burst = if is_long_enough { Burst { first: @burst?.first else now, last: now } } else { none }
  }

  @completer = Completer.after_edit(
    @options.completes_inline and is_long_enough and completion.is_invited(@field, change, edited)
  )

  was_highlighted = @highlight
  @typed = edited
  @show_typed()
  if is_long_enough { @open() } else { @is_open = false }
  prove if (old self).is_valid() { @is_valid() }
  @complete_with_best(was_highlighted)
}

// Takes a selection that the user made with a pointer or in a text widget. Returns false, and
// changes nothing, if an offset is outside the field's text or inside a code point.
pub fn ComboBox.select(edit self, anchor: Int, caret: Int) -> Bool {
  claim if old @showing != :typed { @typed == old @typed }
  claim result == ((old @field.text).is_boundary(anchor) and (old @field.text).is_boundary(caret))
  claim @field.text == old @field.text and @highlight == old @highlight
  claim @is_checking == old @is_checking
  claim if result {
    @field.start() == min(anchor, caret) and @field.end() == max(anchor, caret)
  } else {
    identical(self, old self)
  }

  @move_caret(Field.of(@field.text, anchor, caret) else return false)
  true
}

fn ComboBox.move_caret(edit self, take moved: Field) {
  if moved == @field { return }
  @field = moved
  if @showing == :typed { @typed = @field }
  if @showing == :completion or @completer is :paused(_) {
    @pause_or_resume_completion()
  } else {
    @completer.stop()
  }
}

// The same text is there and the same part is selected, so nothing was typed or deleted.
pub spec fn is_echo(before: Field, after: Field) -> Bool {
  after == before
    or after == Field { text: before.text, anchor: before.caret, caret: before.anchor }
}

// A widget reports the text that it had already, and hasn't entered any of it over the selection.
pub spec fn is_caret_move(before: Field, change: Edit) -> Bool {
  change is :native(after, cause)
    and after.text == before.text
    and (cause is :deleting | :other
      or before.anchor == before.caret
      or after.anchor != after.caret
      or after.caret != max(before.anchor, before.caret))
}

// The edit says that it deletes, leaves no more than the text that wasn't selected, or cuts off the
// end of the text.
pub spec fn is_deletion(before: Field, change: Edit) -> Bool {
  match change {
    :backspace | :delete | :native(_, :deleting) => true
    :insert(text) | :paste(text) => text.size == 0
    :native(after, _) => after.text.size <= before.text.size - (before.anchor - before.caret).abs()
      or is_cut_short(before, after.text)
  }
}

// If just one character of the selection is left, the user may have typed that character.
spec fn is_cut_short(before: Field, text: Str) -> Bool {
  start = min(before.anchor, before.caret)
  text.size < before.text.size
    and before.text.starts_with(text)
    and (text.size <= start or unicode.grapheme_count(text[start..]) != 1)
}

// Apart from requests, all that differs is the selection, and whether that pauses the completion.
pub spec fn ComboBox.differs_only_in_selection(self, earlier: ComboBox<T>) -> Bool {
  @field.text == earlier.field.text
    and @completer.candidates() == earlier.completer.candidates()
    and @differs_only_in_requests(ComboBox {
      ..earlier,
      field: @field,
      showing: @showing,
      previewed: @previewed,
      completer: @completer,
    })
}
