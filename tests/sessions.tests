// Runs random sessions, in which answers are late, repeated, out of order or lost. After each step,
// the box is compared with a plain model.
import random
import ../combobox { Accepted, Batch, Cause, Edit, Field, Key, OptionKey, Options, Suggestion }
import ./driver { Driver }
import ./ledger { Sent }
import ./model { Model, after_edit }

// With so few letters and words, queries repeat and options often survive from batch to batch. The
// two ways to write an accented e differ in size, and the lone accent joins whatever is before it.
table Letter   | text: Str {
  a            | "a"
  capital_a    | "A"
  b            | "b"
  e            | "e"
  e_acute      | "é"
  e_and_accent | "E\u{301}"
  accent       | "\u{301}"
  flag         | "🇳🇴"
  space        | " "
}

table Word     | text: Str {
  empty        | ""
  a            | "a"
  aa           | "Aa"
  ab           | "ab"
  aab          | "aAb"
  abe          | "abé"
  baba         | "baba"
  ea           | "ea"
  e_acute      | "Éab"
  e_and_accent | "e\u{301}a"
  flags        | "🇳🇴🇳🇴a"
  a_and_space  | "a "
  padded_ab    | "\u{a0}Ab\n"
}

// An id has nothing to do with its text, so options get renamed, and two can read the same.
type Id = Int where 0 <= it <= 12
data Found { id: Id, word: Word }

// Chooses one of a list's items, counting from the last, and wraps around. So 0 is the newest
// request, the last row or group, or the end of a text.
type Pick = u8

// A byte offset, counting from the start of the field's text. See `offset_in` for one past its end.
type Offset = u8

// What a text widget did by itself. It may report any cause for it.
type Native =
  | letter(Letter)
  | backspace
  | delete
  | cut_short(Pick)
  | echo
  | reversed_echo
  | reselect(Pick, Pick)
  | replace(Word, Pick, Pick)

// One thing that happens to a box. A wait is in milliseconds.
type Step =
  | letter(Letter)
  | paste(Word)
  | backspace
  | delete
  | native(Native, Cause)
  | select(Offset, Offset)
  | key(Key)
  | wait(u8)
  | answer(Pick, List<Found>, Bool)
  | time_out(Pick)
  | click(Pick)
  // A click on a key that may not be listed, in a group that may not exist.
  | click_any(u8, Id)
  | load_more(Pick)
  | open
  | close
  | leave
  | accept(Word, Id?)
  | reset(Word)

table Delay | time: Duration {
  instant   | 0s
  short     | 150ms
  long      | 600ms
}

// A group has a title if its entry is true.
type Titles = List<Bool> where it.size <= 3
type Length = Int where 0 <= it <= 3

// Unless it says otherwise, a session has one group, and sends each query at once.
data Setup {
  titles: Titles = [false],
  min_length: Length = 1,
  delay: Delay = :instant,
  max_delay: Delay = :instant,
  completes_inline: Bool = true,
  is_strict: Bool = false,
}

data Session { driver: Driver, model: Model }

fn Session.new(setup: Setup) -> Session {
  options = Options {
    groups: List.filled_by(setup.titles.size, at => if setup.titles[at] {
      "Group {at}"
    } else {
      ""
    }),
    min_length: setup.min_length,
    delay: setup.delay.time,
    max_delay: setup.max_delay.time,
    completes_inline: setup.completes_inline,
    is_strict: setup.is_strict,
  }

  Session { driver: Driver(options), model: Model(options) }
}

fn Session.run(edit self, step: Step) {
  match step {
    :letter(letter) => @change(:insert(letter.text))
    :paste(word) => @change(:paste(word.text))
    :backspace => @change(:backspace)
    :delete => @change(:delete)
    :native(native, cause) => @change(:native(reported(@model.field, native), cause))
    :select(first, second) => {
      anchor = offset_in(@model.field.text, first)
      caret = offset_in(@model.field.text, second)
      expect @driver.box.select(anchor, caret) == @model.select(anchor, caret)
    }
    :key(key) => @press(key)
    :wait(ms) => @wait(Duration.from_ms(ms))
    :answer(pick, found, has_more) => if picked(@model.ledger.sent, pick) is some(sent) {
      @deliver(sent, found, has_more)
    }
    :time_out(pick) => if picked(@model.ledger.sent, pick) is some(sent) {
      @driver.box.report_failure(sent.request)
      @model.time_out(sent)
    }
    :click(pick) => if picked(@model.ledger.listed(), pick) is some(option) {
      expect @driver.box.choose(option.key) and @model.choose(option.key)
    }
    :click_any(group, id) => {
      key = OptionKey { group: group % 4, id: "{id}" }
      expect @driver.box.choose(key) == @model.choose(key)
    }
    :load_more(pick) => if picked(@model.ledger.groups(), pick) is some(group) {
      @driver.box.load_more(group)
      @model.ledger.want(group, ["more", "failed"])
    }
    :open => {
      @driver.box.open()
      @model.open()
    }
    :close => {
      @driver.box.close()
      @model.close()
    }
    :leave => {
      @driver.box.leave()
      @model.leave()
    }
    :accept(word, id) => {
      value: Accepted<Text> = if id is some(saved) {
        :option(Suggestion { id: "{saved}", text: word.text, value: "<saved>" })
      } else {
        :free_text(word.text)
      }

      @driver.box.accept(value)
      @model.accept(value)
    }
    :reset(word) => {
      @driver.box.reset(word.text)
      @model.reset(word.text)
    }
  }

  @check()
}

fn picked<T: Copy>(items: [T], pick: Pick) -> T? {
  if items.is_empty() { none } else { items[items.size - 1 - Int(pick) % items.size] }
}

// The answer may be inside a code point, or just outside the text, since offsets wrap around from
// one past its end to -1.
fn offset_in(text: Str, offset: Offset) -> Int {
  wrapped = Int(offset) % (text.size + 3)
  if wrapped == text.size + 2 { -1 } else { wrapped }
}

fn reported(shown: Field, native: Native) -> Field {
  match native {
    :letter(letter) => after_edit(shown, :insert(letter.text))
    :backspace => after_edit(shown, :backspace)
    :delete => after_edit(shown, :delete)
    :cut_short(pick) => {
      end = with_selection(shown.text, pick, pick).caret
      Field.with_caret_at_end(shown.text[..end])
    }
    :echo => shown
    :reversed_echo => Field { text: shown.text, anchor: shown.caret, caret: shown.anchor }
    :reselect(anchor, caret) => with_selection(shown.text, anchor, caret)
    :replace(word, anchor, caret) => with_selection(word.text, anchor, caret)
  }
}

fn with_selection(text: Str, anchor: Pick, caret: Pick) -> Field {
  offsets = List.filled_by(text.size + 1, at => at).filter(at => text.is_boundary(at))
  Field { text, anchor: picked(offsets, anchor) else 0, caret: picked(offsets, caret) else 0 }
}

fn Session.change(edit self, change: Edit) {
  was_shown = @driver.box.field
  @driver.apply(change)
  @model.apply(change, @driver.now)
  if change is :backspace | :delete and @driver.box.field != was_shown {
    expect @driver.box.showing == :typed and @driver.box.field.text.size < was_shown.text.size
  }
}

fn Session.press(edit self, key: Key) {
  was_typed = @driver.box.typed
  expect @driver.box.press(key) == @model.press(key)
  if key == :escape {
    expect @driver.box.field == was_typed and not @driver.box.is_open
  }
}

fn Session.wait(edit self, time: Duration) {
  requests = @driver.wait(time)
  if @model.due_in(@driver.now) != 0s {
    expect requests.is_empty()
    return
  }

  expect requests.map(request => request.group) == @model.ledger.owed.keys().sorted()
  for request in requests {
    expect request.query == @model.typed.text
      and request.page == @model.ledger.next_page(request.group)
    expect request.page_index == @model.ledger.page_count(request.group)
  }

  @model.ledger.send(requests)
}

// No two deliveries have a value or a cursor in common, so each can be traced to its batch.
fn Session.deliver(edit self, sent: Sent, found: [Found], has_more: Bool) {
  before = @driver.box
  was_highlighted = @model.option(before.highlight)
  number = @model.ledger.deliveries.size
  var answer = Batch<Text> { suggestions: [] }
  for at, each in found {
    value = "<{number}.{at}>"
    answer.suggestions.push(Suggestion { id: "{each.id}", text: each.word.text, value })
  }

  if has_more { answer.next_page = "after {number}" }
  expect @driver.box.receive(sent.request, answer) == @model.receive(sent, answer)

  // A check's acceptance is the one exception to the rules below.
  if before.is_checking and @driver.box.accepted is not none { return }
  if @model.option(before.highlight) is some(option) {
    expect @driver.box.highlight == before.highlight
    if option.text == was_highlighted?.text { expect @driver.box.field == before.field }
  }

  if not @model.was_typing { expect @driver.box.field == before.field }
  expect @driver.box.is_open == before.is_open
}

fn Session.drawn_rows(self) -> List<Text> {
  @driver.box.rows().map(row => match row {
    :heading(title) => "{title}"
    :option(it) => "{(it.key, it.text, it.value, it.is_highlighted, it.is_stale)}"
    :loading(group) => "loading {group}"
    :more(group) => "more {group}"
    :failed(group) => "failed {group}"
  })
}

fn Session.check(self) {
  box = @driver.box
  expect box.field == @model.field and box.typed == @model.typed and box.showing == @model.showing
  expect box.highlight == @model.highlight and box.is_open == @model.is_open
  expect box.accepted == @model.accepted
  expect box.is_checking == @model.is_checking and box.rejection == @model.rejection
  expect @drawn_rows() == @model.rows()
  expect box.next_poll_in(@driver.now) == @model.due_in(@driver.now)
  for sent in @model.ledger.sent.last_items(6) {
    expect box.is_awaited(sent.request) == @model.ledger.is_awaited(sent)
  }
}

// Once all that was asked has been answered, nothing is left loading or stale.
fn Session.finish(edit self) {
  @wait(1s)
  for sent in copy @model.ledger.sent { @deliver(sent, [Found { id: 0, word: :ab }], false) }
  @check()
  expect not @driver.popup().contains("(loading)") and not @driver.popup().contains("?")
}

test "the rules hold in any session" (setup: Setup, steps: List<Step>) {
  var session = Session(setup)
  for step in steps { session.run(step) }
  session.finish()
}

fn one_of<T: Copy>(edit rng: random.Rng, items: [T]) -> T { items[rng.below(items.size)] }

// Most ids keep their text from one batch to the next, as real ones do.
fn random_page(edit rng: random.Rng) -> List<Found> {
  var page = List<Found>()
  for _ in 0..rng.below(8) {
    id = rng.below(Word.all.size)
    page.push(Found {
      id,
      word: if rng.below(5) == 0 { one_of(edit rng, Word.all) } else { Word.all[id] },
    })
  }

  page
}

// Returns a call that a text widget or the program makes.
fn random_call(edit rng: random.Rng) -> Step {
  word = one_of(edit rng, Word.all)
  first = u8(rng.below(256))
  second = u8(rng.below(256))
  cause = if rng.below(2) == 0 { Cause.typing } else { one_of(edit rng, Cause.all) }
  one_of(edit rng, [
    Step.native(:letter(one_of(edit rng, Letter.all)), cause),
    :native(:letter(:a), cause),
    :native(:backspace, cause),
    :native(:delete, cause),
    :native(:cut_short(1), cause),
    :native(:cut_short(first), cause),
    :native(:echo, cause),
    :native(:reversed_echo, cause),
    :native(:reselect(first, second), cause),
    :native(:reselect(0, 0), cause),
    :native(:replace(word, first, second), cause),
    :native(:replace(word, 0, 0), cause),
    :paste(word),
    :delete,
    :select(first, second),
    :select(first, first),
    :click(first),
    :click_any(first, rng.below(Word.all.size)),
    :open,
    :close,
    :leave,
    :accept(word, if first % 2 == 0 { none } else { 1 }),
    :reset(word),
    :reset(:empty),
  ])
}

// Generated lists are short, and seldom get as far as a second page or a highlight that has to
// move.
fn run_long_session(seed: u64, other_calls: Size, is_strict: Bool) {
  var rng = random.new(seed)
  var session = Session(Setup {
    titles: [true, false, true][..1 + rng.below(3)],
    min_length: one_of(edit rng, [0, 1, 1, 2]),
    completes_inline: rng.below(6) > 0,
    delay: one_of(edit rng, [Delay.instant, :short, :short, :long]),
    max_delay: one_of(edit rng, [Delay.instant, :short, :long, :long]),
    is_strict,
  })

  for _ in 0..400 {
    pick = u8(rng.below(5))
    session.run(match rng.below(20 + other_calls) {
      0..=1 => :letter(one_of(edit rng, [Letter.a, :b]))
      2 => :letter(one_of(edit rng, Letter.all))
      3..=4 => :backspace
      5..=6 => :key(one_of(edit rng, Key.all))
      7..=8 => :key(:down)
      9..=12 => :wait(u8(rng.below(256)))
      13 => :time_out(pick)
      14 => :load_more(pick)
      15..=19 => :answer(pick, random_page(edit rng), rng.below(2) == 0)
      else => random_call(edit rng)
    })
  }

  session.finish()
}

test "the rules hold in long sessions that are mostly typing, waiting and answers" {
  run_long_session(u64(each(0..60)), other_calls: each(0, 8), is_strict: false)
}

test "the rules hold in a strict box's long sessions" {
  run_long_session(u64(each(0..30)), other_calls: each(0, 8), is_strict: true)
}

test "the rules hold in a long session from any seed" (seed: u64, is_strict: Bool) {
  run_long_session(seed, other_calls: 4, is_strict: is_strict)
}

// The sessions above seldom have one preview outlast two answers. Here the user types ahead of the
// sources, whose pages are short, so an option often leaves and comes back, or a page is empty.
fn run_lagging_session(seed: u64, is_strict: Bool) {
  var rng = random.new(seed)
  group_count = 1 + rng.below(2)
  var session = Session(Setup { titles: [true, false][..group_count], is_strict })

  for _ in 0..8 {
    for _ in 0..4 {
      session.run(:native(:replace(one_of(edit rng, [Word.a, :aa, :ab, :ea]), 0, 0), :typing))
      session.run(:wait(0))
    }

    session.run(:key(one_of(edit rng, [Key.up, :down, :left])))
    for age in reverse 0..4 * group_count {
      page = List.filled_by(rng.below(3), _ => {
        Found { id: rng.below(3), word: one_of(edit rng, [Word.aab, :abe]) }
      })

      session.run(:answer(u8(age), page, rng.below(2) == 0))
      pick = u8(rng.below(5))
      session.run(match rng.below(8) {
        0 => random_call(edit rng)
        1..=2 => :key(one_of(edit rng, Key.all))
        3 => :time_out(pick)
        4 => :load_more(pick)
        else => :wait(0)
      })
    }
  }

  session.finish()
}

test "the rules hold in sessions where the answers lag behind the user" {
  run_lagging_session(u64(each(0..100)), is_strict: each(false, true))
}

test "the rules hold in a lagging session from any seed" (seed: u64, is_strict: Bool) {
  run_lagging_session(seed, is_strict)
}

// The sessions above seldom leave a check alone until its verdict. Here the user enters a word that
// the sources know, starts a check, and then mostly waits. Returns each status that a waiting check
// went on to.
fn run_checking_session(seed: u64) -> Set<Text> {
  var rng = random.new(seed)
  var session = Session(Setup {
    titles: [true, false, true][..1 + rng.below(3)],
    min_length: rng.below(3),
    delay: one_of(edit rng, Delay.all),
    max_delay: :long,
    is_strict: true,
  })

  var reached = Set<Text>()
  for _ in 0..20 {
    session.run(:native(:replace(one_of(edit rng, Word.all), 0, 0), one_of(edit rng, Cause.all)))
    start = rng.below(4)
    for at in 0..12 {
      pick = u8(rng.below(3))
      was_checking = session.driver.box.is_checking
      session.run(match if at == start { 0 } else { rng.below(16) } {
        0 => one_of(edit rng, [Step.key(:enter), :key(:tab), :leave])
        1 => random_call(edit rng)
        2 => :key(one_of(edit rng, Key.all))
        3 => :load_more(pick)
        4..=5 => :time_out(pick)
        6..=9 => :wait(0)
        else => :answer(pick, random_page(edit rng) + random_page(edit rng), rng.below(2) == 0)
      })

      if was_checking { reached.add(session.driver.status().cut(' ').0) }
    }
  }

  session.finish()
  reached
}

test "the rules hold in sessions full of checks, which end in every way" {
  var reached = Set<Text>()
  for seed in 0..30 { reached.add_all(run_checking_session(u64(seed))) }
  expect reached.keys().sorted().join(" ")
    == "accepted ambiguous lookup_failed no_match undecided waiting"
}

test "the rules hold in a session full of checks from any seed" (seed: u64) {
  _ = run_checking_session(seed)
}

// The sessions above seldom type on through a completion. Here the user spells out a word, while
// the sources list words that begin with one another, in any order and often more than once.
fn run_spelling_session(seed: u64, is_strict: Bool) {
  var rng = random.new(seed)
  var session = Session(Setup {
    titles: [true, false][..1 + rng.below(2)],
    min_length: rng.below(2),
    is_strict,
  })

  spellings: List<List<Letter>> = [[:a, :capital_a, :b], [:a, :b, :e_and_accent], [:b, :a, :b, :a]]
  for _ in 0..10 {
    words = List.filled_by(3, _ => one_of(edit rng, [Word.a, :aa, :aab, :ab, :abe, :baba]))
    session.run(:reset(:empty))
    for letter in one_of(edit rng, spellings) {
      session.run(:letter(letter))
      for _ in 0..rng.below(4) {
        page = List.filled_by(rng.below(8), _ => {
          id = rng.below(6)
          Found { id, word: words[id % words.size] }
        })

        session.run(:load_more(u8(rng.below(2))))
        session.run(:wait(0))
        session.run(:answer(u8(rng.below(3)), page, rng.below(2) == 0))
      }

      if rng.below(6) == 0 { session.run(:key(one_of(edit rng, Key.all))) }
    }
  }

  session.finish()
}

test "the rules hold in sessions where the user spells out options' names" {
  run_spelling_session(u64(each(0..30)), is_strict: each(false, true))
}

test "the rules hold in a spelling session from any seed" (seed: u64, is_strict: Bool) {
  run_spelling_session(seed, is_strict)
}

// The sessions above seldom put a selection back. Here the caret leaves a completion, something may
// happen meanwhile, and then all that follows the typed text is selected again.
fn run_reselecting_session(seed: u64, is_strict: Bool) {
  var rng = random.new(seed)
  var session = Session(Setup { is_strict })

  for _ in 0..10 {
    session.run(:reset(:empty))
    session.run(:letter(:a))
    session.run(:wait(0))
    session.run(:answer(0, random_page(edit rng) + random_page(edit rng), false))
    session.run(:letter(one_of(edit rng, [Letter.a, :b])))
    session.run(:wait(0))
    for _ in 0..1 + rng.below(4) {
      offset = u8(rng.below(5))
      session.run(match rng.below(10) {
        0 => random_call(edit rng)
        1 => :key(one_of(edit rng, [Key.up, :down]))
        2 => :time_out(0)
        3..=4 => :answer(u8(rng.below(2)), random_page(edit rng), false)
        5..=7 => :key(one_of(edit rng, [Key.left, :right, :home, :end]))
        else => :native(:reselect(offset, offset), one_of(edit rng, Cause.all))
      })
    }

    start = u8(session.model.typed.text.size)
    end = u8(session.model.field.text.size)
    session.run(one_of(edit rng, [Step.select(start, end), :select(end, start)]))
    if rng.below(2) == 0 { session.run(:answer(0, random_page(edit rng), false)) }
    session.run(:leave)
  }

  session.finish()
}

test "the rules hold in sessions where a completion's selection is put back" {
  run_reselecting_session(u64(each(0..30)), is_strict: each(false, true))
}

test "the rules hold in a reselecting session from any seed" (seed: u64, is_strict: Bool) {
  run_reselecting_session(seed, is_strict)
}
