// Rules about several calls, each as a function that makes them. This file is only here for its
// proofs, and the package's users can't import it.
import ./combobox {
  Accepted, Batch, ComboBox, Edit, Field, Key, OptionKey, Options, Request, Suggestion,
  asks_no_group_twice, is_caret_move, is_deletion, is_echo,
}
import ./group { is_among }

// Whatever can happen to a box, apart from an edit.
pub type Event =
  | key(Key)
  | select(Int, Int)
  // A widget reports the text that it was given, with this selection.
  | report(Int, Int, MonotonicTime)
  | choose(OptionKey)
  | accept(Accepted<Text>)
  | reset(Text)
  | open
  | close
  | leave
  | load_more(Size)
  | poll(MonotonicTime)
  | answer(Request, Batch<Text>)
  | failure(Request)

pub type Step = change(Edit, MonotonicTime) | other(Event)

fn take_step(edit box: ComboBox<Text>, step: Step) {
  match step {
    :change(change, now) => box.apply(change, now)
    :other(event) => handle(edit box, event)
  }
}

fn handle(edit box: ComboBox<Text>, event: Event) {
  match event {
    :key(key) => _ = box.press(key)
    :select(anchor, caret) => _ = box.select(anchor, caret)
    :report(anchor, caret, now) => if Field.of(box.field.text, anchor, caret) is some(reported) {
      box.apply(:native(reported, :other), now)
    }
    :choose(key) => _ = box.choose(key)
    :accept(value) => box.accept(value)
    :reset(text) => box.reset(text)
    :open => box.open()
    :close => box.close()
    :leave => box.leave()
    :load_more(group) => if group < box.group_count() { box.load_more(group) }
    :poll(now) => _ = box.poll(now)
    :answer(request, batch) => if box.could_have_sent(request) { _ = box.receive(request, batch) }
    :failure(request) => if box.could_have_sent(request) { box.report_failure(request) }
  }
}

// Once a query's results have arrived, an older query's are refused, whatever happens in between.
pub fn takes_older_after_newer(
  edit box: ComboBox<Text>,
  newer: Request,
  older: Request,
  batch: Batch<Text>,
  steps: [Step],
) -> Bool {
  proved require box.is_valid()
  require box.could_have_sent(newer), newer.page_index == 0
  require older.group == newer.group, older.query_number < newer.query_number
  claim not result

  _ = box.receive(newer, batch)
  for step in steps {
    invariant box.is_valid() and box.could_have_sent(newer) and box.lists_nothing_older_than(newer)

    take_step(edit box, step)
  }

  box.receive(older, batch)
}

// A request that has failed is never awaited again, so it can't be taken for a later try.
pub fn fail_then_run(edit box: ComboBox<Text>, request: Request, steps: [Step]) {
  require box.could_have_sent(request), box.is_awaited(request)
  proved require box.is_valid()
  claim not box.is_awaited(request)

  box.report_failure(request)
  for step in steps {
    invariant box.is_valid() and box.could_have_sent(request) and box.has_stopped_awaiting(request)

    take_step(edit box, step)
  }
}

// Whatever a group lists was delivered to it in answer to the very query that it's listed for. So
// the rule above is about the options themselves, and not just about the numbers of their queries.
pub fn run_session(
  options: Options,
  steps: [Step],
  group: Size,
  suggestion: Suggestion<Text>,
) -> ComboBox<Text> {
  claim if result.lists(group, suggestion) {
    any step in steps { delivers(step, result, group, suggestion) }
  }

  var box = ComboBox<Text>.new(options)
  for at, step in steps {
    invariant box.is_valid()
    invariant if box.lists(group, suggestion) {
      any earlier in steps[..at] { delivers(earlier, box, group, suggestion) }
    }

    take_step(edit box, step)
  }

  box
}

spec fn delivers(
  step: Step,
  box: ComboBox<Text>,
  group: Size,
  suggestion: Suggestion<Text>,
) -> Bool {
  step is :other(:answer(request, batch))
    and request.group == group
    and box.lists_results_for(request)
    and is_among(suggestion, batch.suggestions)
}

// After a deletion, nothing is completed until the next edit, whatever results arrive. But an echo,
// or a report that only moves the caret in a completion, has deleted nothing, whatever its cause.
pub fn delete_then_handle(
  edit box: ComboBox<Text>,
  deletion: Edit,
  now: MonotonicTime,
  events: [Event],
) {
  proved require box.is_valid() and is_deletion(box.field, deletion)
  spec is_echoed = is_echo(old box.field, (old box.field).edited(deletion))
  spec keeps_completion = (old box).holds_completion() and is_caret_move(old box.field, deletion)
  claim is_echoed or keeps_completion or box.showing != :completion

  box.apply(deletion, now)
  for event in events {
    invariant box.is_valid() and (is_echoed or keeps_completion or box.is_done_completing())

    handle(edit box, event)
  }
}

// While the user then waits, the field stays exactly as the deletion left it. An echo is exempt,
// and so is a move of the caret that lets a check or a completion go on, since those delete
// nothing.
pub fn delete_then_wait(
  edit box: ComboBox<Text>,
  deletion: Edit,
  now: MonotonicTime,
  events: [Event],
) {
  proved require box.is_valid() and is_deletion(box.field, deletion)
  spec left = (old box.field).edited(deletion)
  spec is_exempt = is_echo(old box.field, left)
    or (is_caret_move(old box.field, deletion)
      and (old box.is_checking or (old box).is_restored_by(left)))
  claim is_exempt or box.field == left

  box.apply(deletion, now)
  for event in events {
    invariant box.is_valid()
    invariant is_exempt or (box.field == left and not box.is_checking)
    invariant is_exempt or box.is_done_completing() or box.showing == :preview

    if event is :load_more(_) | :poll(_) | :answer(_, _) | :failure(_) { handle(edit box, event) }
  }
}

// The highlight stays on its option through any requests, answers and failures, until an answer
// drops that option.
pub fn wait_with_highlight(edit box: ComboBox<Text>, key: OptionKey, events: [Event]) {
  proved require box.is_valid()
  require box.highlight == key
  claim box.highlight == key
    or (not box.is_listed(key) and events.any(event => event is :answer(_, _)))

  for event in events {
    invariant box.is_valid() and box.highlight == key

    if event is :load_more(_) | :poll(_) | :answer(_, _) | :failure(_) { handle(edit box, event) }
    if event is :answer(_, _) and box.find(key) is none { return }
  }
}

// Once a match has completed the text, an answer gives the highlight only to a match, whatever but
// an edit has happened in between. It can also give it back to an option that the user is
// previewing. Returns the box as it was just before that answer.
pub fn match_then_receive(
  edit box: ComboBox<Text>,
  events: [Event],
  request: Request,
  batch: Batch<Text>,
) -> ComboBox<Text> {
  proved require box.is_valid() and box.completes_with_match()
  claim if box.highlight is some(key) {
    box.completes_with_match() or result.highlight == key or result.is_previewing(key)
  } else {
    box.field == box.typed or result.showing == :preview
  }

  for event in events {
    invariant box.is_valid() and box.bars_longer_options()

    handle(edit box, event)
  }

  before = box
  handle(edit box, :answer(request, batch))
  before
}

// For as long as an option is previewed, it's highlighted whenever it's listed, and no other is.
// Moving the caret only ends a preview that was a completion, by restoring that.
pub fn stay_in_preview(edit box: ComboBox<Text>, key: OptionKey, events: [Event]) {
  proved require box.is_valid()
  require box.showing == :preview, box.highlight == key
  claim box.highlights_if_listed(key)
  claim box.is_previewing(key) or ((old box).holds_completion() and box.showing == :completion)

  for event in events {
    invariant box.is_valid() and box.is_previewing(key)
    invariant if box.holds_completion() { (old box).holds_completion() }

    ends_preview = match event {
      :key(:up | :down | :escape | :enter | :tab) | :close | :leave | :accept(_) | :reset(_) => true
      :choose(clicked) => box.find(clicked) is not none
      :key(:left | :right | :home | :end) | :select(_, _) | :report(_, _, _) | :open => false
      :load_more(_) | :poll(_) | :answer(_, _) | :failure(_) => false
    }

    if not ends_preview { handle(edit box, event) }
    if box.showing == :completion { return }
  }
}

// Until an answer is taken, it doesn't matter by what steps a completion's selection was reached.
// It's that completion if the same part is selected, and otherwise a preview.
pub fn move_in_completion(edit box: ComboBox<Text>, events: [Event]) {
  proved require box.is_valid()
  require box.showing == :completion
  claim goes_by_selection(box, old box)

  for event in events {
    invariant box.is_valid() and box.differs_only_in_selection(old box)
    invariant box.showing == if is_echo(old box.field, box.field) { :completion } else { :preview }

    is_move_or_wait = match event {
      :key(:left | :right | :home | :end) | :select(_, _) | :report(_, _, _) => true
      :open | :load_more(_) | :poll(_) | :failure(_) => true
      :key(:up | :down | :escape | :enter | :tab) | :answer(_, _) => false
      :close | :leave | :choose(_) | :accept(_) | :reset(_) => false
    }

    if is_move_or_wait { handle(edit box, event) }
  }
}

spec fn goes_by_selection(box: ComboBox<Text>, completed: ComboBox<Text>) -> Bool {
  if is_echo(completed.field, box.field) {
    box.differs_only_in_requests(completed)
  } else {
    box.showing == :preview
  }
}

// While the user waits after a key, no group is asked twice, however many empty pages it has.
pub fn press_then_wait(edit box: ComboBox<Text>, key: Key, events: [Event]) -> List<Request> {
  proved require box.is_valid()
  claim asks_no_group_twice(result)

  _ = box.press(key)
  var sent = List<Request>()
  for event in events {
    invariant box.is_valid() and asks_no_group_twice(sent)
    invariant if box.is_open or box.is_checking {
      every request in sent { box.wants_nothing_of(request.group) }
    }

    if event is :poll(now) { sent += box.poll(now) }
    if event is :answer(_, _) | :failure(_) { handle(edit box, event) }
  }

  sent
}

// Escape restores what was typed, after any number of previews, requests and answers. Only a
// check that was already waiting can replace it, and there's none in a preview.
pub fn browse_then_escape(edit box: ComboBox<Text>, events: [Event]) {
  proved require box.is_valid()
  claim box.field == old box.typed or (old box.is_checking and box.accepted is not none)
  claim if old box.showing == :preview { box.field == old box.typed }

  for event in events {
    invariant box.is_valid() and if box.is_checking { old box.is_checking }
    invariant box.typed == old box.typed or (old box.is_checking and box.accepted is not none)

    is_browsing = match event {
      :key(:up | :down | :escape) | :open | :close | :load_more(_) => true
      :poll(_) | :answer(_, _) | :failure(_) => true
      // In the typed text itself, these would move the caret that Escape restores.
      :key(:left | :right | :home | :end) | :select(_, _) | :report(_, _, _) =>
        box.showing != :typed
      :key(:enter | :tab) | :leave | :choose(_) | :accept(_) | :reset(_) => false
    }

    if is_browsing { handle(edit box, event) }
  }

  _ = box.press(:escape)
}

// Whatever the user does, a strict box only holds free text if the program put it there.
pub fn run_strict_session(options: Options, steps: [Step]) -> ComboBox<Text> {
  require options.is_strict
  claim result.accepted is not some(:free_text(_))

  var box = ComboBox<Text>.new(options)
  for step in steps {
    invariant box.is_valid() and box.is_strict() and box.accepted is not some(:free_text(_))

    if step is not :other(:accept(:free_text(_))) { take_step(edit box, step) }
  }

  box
}

// Once the user has left a strict box, a form can always tell where its text stands, whatever the
// toolkit and the sources go on to do.
pub fn leave_then_wait(edit box: ComboBox<Text>, events: [Event]) {
  proved require box.is_valid() and box.is_strict()
  claim is_accounted_for(box)

  box.leave()
  for event in events {
    invariant box.is_valid() and box.is_strict() and not box.is_open and is_accounted_for(box)

    is_still_away = match event {
      :close | :leave | :select(_, _) | :report(_, _, _) => true
      :load_more(_) | :poll(_) | :answer(_, _) | :failure(_) => true
      :key(_) | :open | :choose(_) | :accept(_) | :reset(_) => false
    }

    if is_still_away { handle(edit box, event) }
  }
}

spec fn is_accounted_for(box: ComboBox<Text>) -> Bool {
  box.field.text == "" or box.accepted is not none or box.rejection is not none or box.is_checking
}

// Once a check is cancelled or has rejected, nothing is accepted until that's asked for again.
pub fn run_without_check(edit box: ComboBox<Text>, steps: [Step]) {
  proved require box.is_valid()
  require not box.is_checking, box.accepted is none
  claim box.accepted is none

  for step in steps {
    // An answer can only accept through a check, and none of these steps starts one.
    invariant box.is_valid() and not box.is_checking and box.accepted is none

    asks_to_accept = step is :other(:key(:enter | :tab) | :leave | :choose(_) | :accept(_))
    if not asks_to_accept { take_step(edit box, step) }
  }
}

// A box never has two of a waiting check, a rejection and an accepted value.
pub proof fn has_one_status(box: ComboBox<Text>) {
  require box.is_valid()
  claim if box.is_checking { box.rejection is none and box.accepted is none }
  claim box.rejection is none or box.accepted is none
}
