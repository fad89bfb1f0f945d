// Runs random sessions, in which answers are late, repeated, out of order or lost. After each step,
// the box is compared with a plain record of what the user did and what was delivered.
import random
import ../combobox { Batch, Edit, Field, Key, OptionKey, Options, Suggestion }
import ./driver { Driver }
import ./ledger { Ledger, Listed, Sent }

// With so few letters and words, queries repeat and options often survive from batch to batch.
type Letter = a | b
type Word = a | b | aa | ab | ba | aab | abb | baba

// An id has nothing to do with its text, so options get renamed, and two can read the same.
type Id = Int where 0 <= it <= 7
data Found { id: Id, word: Word }

// A u8 picks one of the groups, or of the requests or rows so far, counting from the end.
type Step =
  | letter(Letter)
  | paste(Word)
  | backspace
  | delete
  | key(Key)
  | wait(u8)
  | answer(u8, List<Found>, Bool)
  | time_out(u8)
  | click(u8)
  | load_more(u8)

table Delay | time: Duration {
  instant   | 0s
  short     | 150ms
  long      | 600ms
}

// A group has a title if its entry is true.
type Titles = List<Bool> where it.size <= 3
data Setup { titles: Titles, delay: Delay, max_delay: Delay }

data Session {
  driver: Driver,
  ledger: Ledger,
  typed: Field = Field { text: "", anchor: 0, caret: 0 },
  was_typing: Bool = false,
  accepted: Text? = none,
}

fn Session.new(setup: Setup) -> Session {
  options = Options {
    groups: List.filled_by(setup.titles.size, at => if setup.titles[at] {
      "Group {at}"
    } else {
      ""
    }),
    delay: setup.delay.time,
    max_delay: setup.max_delay.time,
  }

  Session { driver: Driver(options), ledger: Ledger(options) }
}

fn Session.run(edit self, step: Step) {
  match step {
    :letter(letter) => @change(:insert(letter.name), letter.name)
    :paste(word) => @change(:paste(word.name), word.name)
    :backspace => @change(:backspace, "")
    :delete => @change(:delete, "")
    :key(key) => @press(key)
    :wait(ms) => @wait(Duration.from_ms(ms))
    :answer(pick, found, has_more) => if picked(@ledger.sent, pick) is some(sent) {
      @deliver(sent, found, has_more)
    }
    :time_out(pick) => if picked(@ledger.sent, pick) is some(sent) {
      @driver.box.report_failure(sent.request)
      @ledger.time_out(sent)
    }
    :click(pick) => if picked(@ledger.listed(), pick) is some(option) {
      expect @driver.box.choose(option.key)
      @accept(option.suggestion.text, option.suggestion.value)
    }
    :load_more(pick) => if picked(@ledger.groups(), pick) is some(group) {
      @driver.box.load_more(group)
      @ledger.want(group, ["more", "failed"])
    }
  }

  @check()
}

fn picked<T: Copy>(items: [T], pick: u8) -> T? {
  if items.is_empty() { none } else { items[items.size - 1 - Int(pick) % items.size] }
}

fn Session.option(self, key: OptionKey?) -> Listed? {
  listed = @ledger.listed()
  listed[try listed.find_where(option => option.key == key)]
}

fn Session.change(edit self, change: Edit, text: Str) {
  shown = @driver.box.field
  var start = min(shown.anchor, shown.caret), end = max(shown.anchor, shown.caret)
  was_at_end = end == shown.text.size
  if start == end and change is :backspace and start > 0 { start -= 1 }
  if start == end and change is :delete and not was_at_end { end += 1 }
  @driver.apply(change)
  if start == end and text.is_empty() { return }

  new_text = shown.text[..start] + text + shown.text[end..]
  if new_text != @typed.text {
    @accepted = none
    if new_text.is_empty() { @ledger.forget() } else { @ledger.revise(@driver.now) }
  }

  @typed = Field { text: new_text, anchor: start + text.size, caret: start + text.size }
  @was_typing = change is :insert(_) and was_at_end
  expect @driver.box.is_open == not new_text.is_empty() and @driver.box.showing != :preview
}

fn Session.press(edit self, key: Key) {
  before = @driver.box
  outcome = @driver.box.press(key)
  match key {
    :up | :down => if not @typed.text.is_empty() {
      if not before.is_open { @ledger.reopen() }
      @follow_arrow(key, before.highlight)
    }
    :escape => expect @driver.box.field == @typed and not @driver.box.is_open
    :enter | :tab => {
      if @option(before.highlight) is some(option) {
        @accept(option.suggestion.text, option.suggestion.value)
      } else if before.showing == :preview or (key == :enter and @accepted is none) {
        @accept(before.field.text, before.field.text)
      } else {
        expect outcome == :ignored and not @driver.box.is_open
      }
    }
    :left | :right | :home | :end => {
      expect @driver.box.field.text == before.field.text
      if @driver.box.field == before.field { return }
      if before.showing == :typed { @typed = @driver.box.field }
    }
  }

  @was_typing = false
}

fn Session.follow_arrow(edit self, key: Key, before: OptionKey?) {
  var ring: List<OptionKey?> = [none]
  for option in @ledger.listed() { ring.push(option.key) }
  var at = ring.find(before) else panic("the highlighted option wasn't listed")
  waits_for_page = key == :down
    and at == ring.size - 1
    and before is some(last)
    and @ledger.next_page(last.group) is not none
    and not @ledger.has_failed(last.group)

  if not waits_for_page {
    at = (at + if key == :down { 1 } else { -1 }).floor_mod(ring.size)
  }

  if ring[at] is some(reached) and ring[(at + 1) % ring.size]?.group != reached.group {
    @ledger.want(reached.group, ["more"])
  }

  expect @driver.box.highlight == ring[at]
  expect @driver.box.field.text == (@option(ring[at])?.suggestion.text else @typed.text)
}

fn Session.accept(edit self, text: Str, value: Str) {
  @typed = Field { text, anchor: text.size, caret: text.size }
  @accepted = value
  @was_typing = false
  @ledger.forget()
  expect not @driver.box.is_open
}

fn Session.wait(edit self, time: Duration) {
  requests = @driver.wait(time)
  if not @driver.box.is_open or @ledger.due_in(@driver.now) != 0s {
    expect requests.is_empty()
    return
  }

  expect requests.map(request => request.group) == @ledger.owed.keys().sorted()
  for request in requests {
    expect request.query == @typed.text and request.page == @ledger.next_page(request.group)
  }

  @ledger.send(requests)
}

// No two deliveries have a value or a cursor in common, so each can be traced to its batch.
fn Session.deliver(edit self, sent: Sent, found: [Found], has_more: Bool) {
  before = @driver.box
  was_highlighted = @option(before.highlight)
  number = @ledger.deliveries.size
  var answer = Batch<Text> { suggestions: [] }
  for at, each in found {
    value = "<{number}.{at}>"
    answer.suggestions.push(Suggestion { id: "{each.id}", text: each.word.name, value })
  }

  if has_more { answer.next_page = "after {number}" }
  expect @driver.box.receive(sent.request, answer) == @ledger.deliver(sent, answer)
  if @option(before.highlight) is some(option) {
    expect @driver.box.highlight == option.key
    is_renamed = option.suggestion.text != was_highlighted?.suggestion.text
    if not is_renamed { expect @driver.box.field == before.field }
  }

  if not @was_typing { expect @driver.box.field == before.field }
  expect @driver.box.is_open == before.is_open
}

fn Session.expected_rows(self) -> List<Text> {
  var rows = List<Text>()
  if not @driver.box.is_open { return rows }
  listed = @ledger.listed()
  for group, title in @ledger.options.groups {
    var lines: List<Text> = listed.filter(option => option.key.group == group).map(option => {
      marks = (@driver.box.highlight == option.key, @ledger.is_stale(group))
      "{(option.key, option.suggestion.text, option.suggestion.value, marks)}"
    })

    if @ledger.footer(group) is some(footer) { lines.push("{footer} {group}") }
    if not lines.is_empty() and not title.is_empty() { rows.push(title) }
    rows += lines
  }

  rows
}

fn Session.drawn_rows(self) -> List<Text> {
  @driver.box.rows().map(row => match row {
    :heading(title) => "{title}"
    :option(it) => "{(it.key, it.text, it.value, (it.is_highlighted, it.is_stale))}"
    :loading(group) => "loading {group}"
    :more(group) => "more {group}"
    :failed(group) => "failed {group}"
  })
}

fn Session.check(self) {
  box = @driver.box
  expect box.typed == @typed and @driver.accepted() == @accepted
  expect @drawn_rows() == @expected_rows()
  expect box.next_poll_in(@driver.now)
    == if box.is_open { @ledger.due_in(@driver.now) } else { none }
  for sent in @ledger.sent.last_items(6) {
    expect box.is_awaited(sent.request) == @ledger.is_awaited(sent)
  }

  // A highlight that's on an option already stays there, even if that no longer completes the text.
  highlighted = @option(box.highlight)
  expect highlighted?.key == box.highlight
  candidates = @ledger.listed().filter(option => highlighted is none or option.key == box.highlight)
  can_complete =
    @was_typing and candidates.any(option => option.suggestion.text.starts_with(@typed.text))
  expect (box.showing == :completion) == can_complete
  if box.showing == :typed { expect box.field == @typed }
  if can_complete {
    expect highlighted?.suggestion.text == box.field.text
      and box.field.text.starts_with(@typed.text)
    expect box.field.anchor == @typed.text.size and box.field.caret == box.field.text.size
  }
}

// Once all that was asked has been answered, nothing is left loading or stale.
fn Session.finish(edit self) {
  @wait(1s)
  for sent in copy @ledger.sent { @deliver(sent, [Found { id: 0, word: :ab }], false) }
  @check()
  expect not @driver.popup().contains("(loading)") and not @driver.popup().contains("?")
}

test "the rules hold in any session" (setup: Setup, steps: List<Step>) {
  var session = Session(setup)
  for step in steps { session.run(step) }
  session.finish()
}

fn one_of<T: Copy>(edit rng: random.Rng, items: [T]) -> T { items[rng.below(items.size)] }

// Most ids keep their text from one batch to the next, as real ones do.
fn random_page(edit rng: random.Rng) -> List<Found> {
  var page = List<Found>()
  for _ in 0..rng.below(8) {
    id = rng.below(8)
    page.push(Found {
      id,
      word: if rng.below(5) == 0 { one_of(edit rng, Word.all) } else { Word.all[id] },
    })
  }

  page
}

// Generated lists are short, and seldom get as far as a second page or a highlight that has to
// move.
test "the rules hold in long sessions that are mostly typing, waiting and answers" {
  var rng = random.new(each(0..60))
  var session = Session(Setup {
    titles: [true, false, true][..1 + rng.below(3)],
    delay: one_of(edit rng, [Delay.instant, :short, :short, :long]),
    max_delay: one_of(edit rng, [Delay.instant, :short, :long, :long]),
  })

  for _ in 0..400 {
    pick = u8(rng.below(5))
    session.run(match rng.below(20) {
      0..=2 => :letter(one_of(edit rng, Letter.all))
      3..=4 => :backspace
      5..=6 => :key(one_of(edit rng, Key.all))
      7..=8 => :key(:down)
      9..=12 => :wait(u8(rng.below(256)))
      13 => :time_out(pick)
      14 => :load_more(pick)
      else => :answer(pick, random_page(edit rng), rng.below(2) == 0)
    })
  }

  session.finish()
}
