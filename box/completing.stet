// Completes the typed text in the field. completion.stet decides when, and with which option.

part of combobox

fn ComboBox.complete_with_best(edit self, was_highlighted: OptionKey?) {
  :active(candidates) = @completer else return
  key = completion.pick(@typed.text, @groups, was_highlighted, candidates) else return
  @complete_with(key)
}

// Changes nothing if this option can't complete the typed text now. It needn't be a candidate, so a
// match that's renamed goes on completing the text.
fn ComboBox.complete_with(edit self, key: OptionKey) {
  if @completer is not :active(_) { return }
  suggestion = @find(key) else return
  match completion.fit(@typed.text, suggestion.text) {
    :unrelated => return
    :longer(rest) => @field = completion.completed(@typed.text, rest)
    :exact => {
      @field = Field.with_caret_at_end(@typed.text)
      @completer.keep_to_matches()
    }
  }

  @showing = :completion
  @highlight = key
}

// Moving the caret isn't typing, so it turns a completion into a preview that Escape can undo.
// Putting the selection back makes it that completion again.
fn ComboBox.pause_or_resume_completion(edit self) {
  if @field.start() == @typed.text.size and @field.end() == @field.text.size {
    // Text widgets may echo a selection in several steps, and may lose its direction.
    @field = Field { text: @field.text, anchor: @field.start(), caret: @field.end() }
    @showing = :completion
    @previewed = none
    @completer.resume()
  } else if @showing == :completion {
    @showing = :preview
    @previewed = @highlight
    @completer.pause()
  }
}

// The field has the typed text, and then the end of the highlighted option's text.
spec fn ComboBox.has_completed_text(self) -> Bool {
  @field.text.starts_with(@typed.text)
    and @field.text.is_boundary(@typed.text.size)
    and (if @field.text.size == @typed.text.size { @bars_longer_options() })
    and @highlight is some(key)
    and key.group < @groups.size
    and any option in @groups[key.group].suggestions {
      option.id == key.id and option.text.ends_with(@field.text[@typed.text.size..])
    }
}

spec fn ComboBox.selects_only_added_text(self) -> Bool {
  @field.anchor == @typed.text.size and @field.caret == @field.text.size
}

// A match is highlighted, and nothing is added to the typed text or selected.
pub spec fn ComboBox.completes_with_match(self) -> Bool {
  @showing == :completion
    and @field.text == @typed.text
    and @field.anchor == @field.caret == @typed.text.size
    and @highlight is some(key)
    and names_match(@typed.text, @groups, key)
}

// The field shows a completion, or a preview that a move of the caret could turn back into one.
pub spec fn ComboBox.holds_completion(self) -> Bool {
  @showing == :completion or @completer is :paused(_)
}

// This selection is that of the completion that the field holds.
pub spec fn ComboBox.is_restored_by(self, moved: Field) -> Bool {
  @holds_completion() and moved.start() == @typed.text.size and moved.end() == @field.text.size
}

// A match has completed the text since the last edit, or else completion has stopped altogether.
pub spec fn ComboBox.bars_longer_options(self) -> Bool { @completer.candidates() != :any_option }

pub spec fn ComboBox.is_done_completing(self) -> Bool {
  @completer == :stopped and @showing != :completion
}
