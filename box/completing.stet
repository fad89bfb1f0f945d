// Completes the typed text in the field. completion.stet decides when, and with which option.

part of combobox

fn ComboBox.complete_with_best(edit self, was_highlighted: OptionKey?) {
  if not @may_complete { return }
  candidates = if @has_matched { Candidates.only_matches } else { :any_option }
  key = completion.pick(@typed.text, @groups, was_highlighted, candidates) else return
  @complete_with(key)
}

// Changes nothing if this option can't complete the typed text now.
fn ComboBox.complete_with(edit self, key: OptionKey) {
  if not @may_complete { return }
  suggestion = @find(key) else return
  match completion.fit(@typed.text, suggestion.text) {
    :unrelated => return
    :longer(rest) => @field = completion.completed(@typed.text, rest)
    :exact => {
      @field = Field.with_caret_at_end(@typed.text)
      @has_matched = true
    }
  }

  @showing = :completion
  @highlight = key
}

// The field has the typed text, and then the end of the highlighted option's text.
spec fn ComboBox.has_completed_text(self) -> Bool {
  @field.text.starts_with(@typed.text)
    and @field.text.is_boundary(@typed.text.size)
    and (if @field.text.size == @typed.text.size { @has_matched })
    and @highlight is some(key)
    and key.group < @groups.size
    and any option in @groups[key.group].suggestions {
      option.id == key.id and option.text.ends_with(@field.text[@typed.text.size..])
    }
}

spec fn ComboBox.selects_only_added_text(self) -> Bool {
  @field.anchor == @typed.text.size and @field.caret == @field.text.size
}

// A match is highlighted, and nothing is added to the typed text or selected.
pub spec fn ComboBox.completes_with_match(self) -> Bool {
  @showing == :completion
    and @field.text == @typed.text
    and @field.anchor == @field.caret == @typed.text.size
    and @highlight is some(key)
    and names_match(@typed.text, @groups, key)
}

// The field shows a completion, or a preview that a move of the caret could turn back into one.
pub spec fn ComboBox.holds_completion(self) -> Bool {
  @showing == :completion or (@showing == :preview and @may_complete)
}

// This selection is that of the completion that the field holds.
pub spec fn ComboBox.is_restored_by(self, moved: Field) -> Bool {
  @holds_completion() and moved.start() == @typed.text.size and moved.end() == @field.text.size
}

pub spec fn ComboBox.remembers_match(self) -> Bool { @has_matched }

pub spec fn ComboBox.is_done_completing(self) -> Bool {
  not @may_complete and @showing != :completion
}
