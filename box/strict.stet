// A strict box, which checks the typed text against the results. verdict.stet decides each check.

part of combobox

// What a strict box does on Enter, Tab or leaving, when the user hasn't picked an option.
fn ComboBox.insist_on_option(edit self, is_enter: Bool) -> Outcome {
  claim if (old self).is_valid() and @is_strict() and (not is_enter or old @highlight is none) {
    @is_valid() and @has_judged_typed_text(old self)
  }

  // The previewed option was dropped, and the user can't see the typed text that would be checked.
  if @showing == :preview {
    @dismiss()
    return :handled
  }

  if @accepted is not none or @typed.text.is_empty() {
    @dismiss()
    return :ignored
  }

  if is_enter { @open() } else { @dismiss() }
  if @is_long_enough(@typed.text) { @start_check() } else { @reject(:too_short) }
  if @accepted is not none { :accepted } else if is_enter { :handled } else { :ignored }
}

fn ComboBox.start_check(edit self) {
  claim if (old self).is_valid()
      and @is_strict()
      and (old self).has_text_to_judge()
      and old @highlight is none {
    @is_valid()
  }

  @is_checking = true
  @rejection = none
  @may_complete = false
  @burst = none
  @retry_failed()
  @advance_check()
}

// Ends the check, if there is one and the groups have answered enough to decide it.
fn ComboBox.advance_check(edit self) {
  claim if (old self).is_consistent() { @is_valid() }
  claim if (old self).is_consistent() and @passed_check(old self) { @has_started_over(old self) }
  claim @passed_check(old self)
    or identical(self, ComboBox { ..old self, is_checking: @is_checking, rejection: @rejection })

  if not @is_checking { return }
  match verdict.decide(@typed.text, @groups) {
    :wait => {}
    :accept(key) => _ = @choose(key)
    :reject(reason) => @reject(reason)
  }
}

fn ComboBox.reject(edit self, reason: Rejection) {
  @is_checking = false
  @rejection = reason
}

pub spec fn ComboBox.is_strict(self) -> Bool { @options.is_strict }

spec fn ComboBox.has_text_to_judge(self) -> Bool {
  @showing != :preview and @accepted is none and @typed.text != ""
}

spec fn ComboBox.has_text_to_check(self) -> Bool {
  @has_text_to_judge() and unicode.grapheme_count(@typed.text) >= @options.min_length
}

// The typed text was checked, or else rejected as too short, unless there was none to judge.
spec fn ComboBox.has_judged_typed_text(self, earlier: ComboBox<T>) -> Bool {
  if not earlier.has_text_to_check() {
    @keeps_text_and_value(earlier)
      and identical(@groups, earlier.groups)
      and not @is_checking
      and @rejection == if earlier.has_text_to_judge() { :too_short } else { earlier.rejection }
  } else if @accepted is some(:option(option)) {
    is_trimmed_match(earlier.typed.text, option.text)
      and earlier.lists_as_current(option)
      and @has_started_over(earlier)
  } else {
    @keeps_text_and_value(earlier)
      and @shows_verdict()
      and @is_done_completing()
      and @has_only_retried(earlier)
      and @burst is none
  }
}

// The box is waiting, or has rejected the text for a reason that its groups bear out.
spec fn ComboBox.shows_verdict(self) -> Bool {
  if @rejection is some(reason) {
    is_verdict(:reject(reason), @typed.text, @groups)
  } else {
    @is_checking
  }
}

// Like a click, a check's acceptance replaces the text, closes the popup and forgets the options.
spec fn ComboBox.passed_check(self, earlier: ComboBox<T>) -> Bool {
  earlier.is_checking and @accepted is not none
}
