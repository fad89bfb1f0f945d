// A strict box, which checks the typed text against the results. verdict.stet decides each check.

part of combobox

// What Enter and Tab do in a strict box, when no option is highlighted.
fn ComboBox.insist_on_option(edit self, is_enter: Bool) -> Outcome {
  if @showing != :preview { return @judge_typed_text(is_enter) }

  // The previewed option was dropped, and the user can't see the typed text that would be judged.
  @dismiss()
  :handled
}

// Checks the typed text, or rejects it as too short, unless it's empty or accepted already.
fn ComboBox.judge_typed_text(edit self, is_enter: Bool) -> Outcome {
  claim if (old self).is_valid()
      and @is_strict()
      and (not is_enter or (old @showing != :preview and old @highlight is none)) {
    @is_valid() and @has_judged_typed_text(old self)
  }

  if @accepted is not none or @typed.text.is_empty() {
    @dismiss()
    return :ignored
  }

  if is_enter { @open() } else { @dismiss() }
  if @is_long_enough(@typed.text) { @start_check() } else { @reject(:too_short) }
  if @accepted is not none { :accepted } else if is_enter { :handled } else { :ignored }
}

fn ComboBox.start_check(edit self) {
  claim if (old self).is_valid()
      and @is_strict()
      and (old self).has_text_to_judge()
      and old @showing != :preview
      and old @highlight is none {
    @is_valid()
  }

  @is_checking = true
  @rejection = none
  @completer.stop()
  @burst = none
  @retry_failed()
  @advance_check()
}

// Ends the check, if there is one and the groups have answered enough to decide it.
fn ComboBox.advance_check(edit self) {
  claim if (old self).is_consistent() { @is_valid() }
  claim if (old self).is_consistent() and @passed_check(old self) { @has_started_over(old self) }
  claim @passed_check(old self)
    or identical(self, ComboBox { ..old self, is_checking: @is_checking, rejection: @rejection })

  if not @is_checking { return }
  match verdict.decide(@typed.text, @groups) {
    :wait => {}
    :accept(key) => _ = @choose(key)
    :reject(reason) => @reject(reason)
  }
}

fn ComboBox.reject(edit self, reason: Rejection) {
  @is_checking = false
  @rejection = reason
}

pub spec fn ComboBox.is_strict(self) -> Bool { @options.is_strict }

spec fn ComboBox.has_text_to_judge(self) -> Bool { @accepted is none and @typed.text != "" }

spec fn ComboBox.has_text_to_check(self) -> Bool {
  @has_text_to_judge() and unicode.grapheme_count(@typed.text) >= @options.min_length
}

// The typed text was checked, or else rejected as too short, unless there was none to judge.
spec fn ComboBox.has_judged_typed_text(self, earlier: ComboBox<T>) -> Bool {
  if not earlier.has_text_to_judge() {
    @has_judged_nothing(earlier)
  } else if not earlier.has_text_to_check() {
    @has_started_no_check(earlier) and @rejection == :too_short
  } else if @accepted is some(:option(option)) {
    is_trimmed_match(earlier.typed.text, option.text)
      and earlier.lists_as_current(option)
      and @has_started_over(earlier)
  } else {
    @keeps_text_and_value(earlier)
      and @shows_verdict()
      and @is_done_completing()
      and @has_only_retried(earlier)
      and @burst is none
  }
}

spec fn ComboBox.has_judged_nothing(self, earlier: ComboBox<T>) -> Bool {
  @has_started_no_check(earlier) and @rejection == earlier.rejection
}

spec fn ComboBox.has_started_no_check(self, earlier: ComboBox<T>) -> Bool {
  @keeps_text_and_value(earlier) and identical(@groups, earlier.groups) and not @is_checking
}

// The box is waiting, or has rejected the text for a reason that its groups bear out.
spec fn ComboBox.shows_verdict(self) -> Bool {
  if @rejection is some(reason) {
    is_verdict(:reject(reason), @typed.text, @groups)
  } else {
    @is_checking
  }
}

// Like a click, a check's acceptance replaces the text, closes the popup and forgets the options.
spec fn ComboBox.passed_check(self, earlier: ComboBox<T>) -> Bool {
  earlier.is_checking and @accepted is not none
}

// A check only accepts a match that was sent for the current query, in this batch or before.
spec fn ComboBox.has_accepted_current_match(
  self,
  earlier: ComboBox<T>,
  request: Request,
  batch: Batch<T>,
) -> Bool {
  not @is_open
    and @accepted is some(:option(option))
    and is_trimmed_match(earlier.typed.text, option.text)
    and (earlier.lists_as_current(option)
      or (earlier.is_current(request) and is_among(option, batch.suggestions)))
}
