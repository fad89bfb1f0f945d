// Runs random sessions, in which answers are late, repeated, out of order or lost. After each step,
// the box is compared with a plain record of what the user did and what was delivered.
import random
import ../combobox { Batch, Edit, Field, Key, OptionKey, Options, Request }
import ./driver { Driver, batch }

// With so few letters and words, queries repeat and options often survive from batch to batch.
type Letter = a | b
type Word = a | b | aa | ab | ba | aab | abb | baba
type GroupIndex = Int where 0 <= it <= 1

// A u8 picks one of the requests or rows so far, counting from the end.
type Step =
  | letter(Letter)
  | paste(Word)
  | backspace
  | delete
  | key(Key)
  | wait(u8)
  | answer(u8, List<Word>, Bool)
  | time_out(u8)
  | click(u8)
  | load_more(GroupIndex)

// A version counts the times that the typed text has changed.
data Sent { request: Request, version: Int }
data Delivery { group: Int, version: Int, page: Text?, words: List<Word> }

data Session {
  driver: Driver,
  typed: Field = Field { text: "", anchor: 0, caret: 0 },
  version: Int = 0,
  // Options for versions before this one are no longer of any use.
  oldest_version: Int = 0,
  was_typing: Bool = false,
  accepted: Text? = none,
  sent: List<Sent> = [],
  deliveries: List<Delivery> = [],
}

fn Session.new() -> Session { Session { driver: Driver(Options { groups: ["A", "B"] }) } }

// Each group lists the first answer to each page of the newest version that has any.
fn Session.expected_options(self) -> List<OptionKey> {
  var options = List<OptionKey>()
  for group in 0..2 {
    usable = @deliveries.filter(each => each.group == group and each.version >= @oldest_version)
    newest = usable.map(each => each.version).max()
    var pages = List<Text?>()
    for delivery in usable {
      if delivery.version != newest or pages.has(delivery.page) { continue }
      pages.push(delivery.page)
      for word in delivery.words { options.push_unique(OptionKey { group, id: word.name }) }
    }
  }

  options
}

fn Session.run(edit self, step: Step) {
  match step {
    :letter(letter) => @change(:insert(letter.name), letter.name)
    :paste(word) => @change(:paste(word.name), word.name)
    :backspace => @change(:backspace, "")
    :delete => @change(:delete, "")
    :key(key) => @press(key)
    :wait(ms) => @wait(Duration.from_ms(ms))
    :answer(pick, words, has_more) => if picked(@sent, pick) is some(sent) {
      @deliver(sent, words, has_more)
    }
    :time_out(pick) => if picked(@sent, pick) is some(sent) {
      @driver.box.report_failure(sent.request)
    }
    :click(pick) => if picked(@expected_options(), pick) is some(key) {
      expect @driver.box.choose(key)
      @accept(key.id, "<{key.id}>")
    }
    :load_more(group) => @driver.box.load_more(group)
  }

  @check()
}

fn picked<T: Copy>(items: [T], pick: u8) -> T? {
  if items.is_empty() { none } else { items[items.size - 1 - Int(pick) % items.size] }
}

fn Session.change(edit self, change: Edit, text: Str) {
  shown = @driver.box.field
  var start = min(shown.anchor, shown.caret), end = max(shown.anchor, shown.caret)
  was_at_end = end == shown.text.size
  if start == end and change is :backspace and start > 0 { start -= 1 }
  if start == end and change is :delete and not was_at_end { end += 1 }
  @driver.apply(change)
  if start == end and text.is_empty() { return }

  new_text = shown.text[..start] + text + shown.text[end..]
  if new_text != @typed.text {
    @version += 1
    @accepted = none
    if new_text.is_empty() { @oldest_version = @version }
  }

  @typed = Field { text: new_text, anchor: start + text.size, caret: start + text.size }
  @was_typing = change is :insert(_) and was_at_end
  expect @driver.box.is_open == not new_text.is_empty() and @driver.box.showing != :preview
}

fn Session.press(edit self, key: Key) {
  before = @driver.box
  outcome = @driver.box.press(key)
  match key {
    :up | :down => @check_arrow(key, before.highlight)
    :escape => expect @driver.box.field == @typed and not @driver.box.is_open
    :enter | :tab => {
      if before.highlight is some(option) {
        @accept(option.id, "<{option.id}>")
      } else if before.showing == :preview or (key == :enter and @accepted is none) {
        @accept(before.field.text, before.field.text)
      } else {
        expect outcome == :ignored and not @driver.box.is_open
      }
    }
    :left | :right | :home | :end => {
      expect @driver.box.field.text == before.field.text
      if @driver.box.field == before.field { return }
      if before.showing == :typed { @typed = @driver.box.field }
    }
  }

  @was_typing = false
}

fn Session.check_arrow(self, key: Key, before: OptionKey?) {
  var ring: List<OptionKey?> = [none]
  for option in @expected_options() { ring.push(option) }
  at = ring.find(before) else panic("the highlighted option wasn't listed")
  neighbor = ring[(at + if key == :down { 1 } else { -1 }).floor_mod(ring.size)]
  highlight = @driver.box.highlight
  waits_for_page = key == :down and neighbor is none and @driver.popup().contains("(loading)")
  expect highlight == neighbor or (waits_for_page and highlight == before)
  expect @driver.box.field.text == (highlight?.id else @typed.text)
}

fn Session.accept(edit self, text: Str, value: Str) {
  @typed = Field { text, anchor: text.size, caret: text.size }
  @accepted = value
  @was_typing = false
  @version += 1
  @oldest_version = @version
  expect not @driver.box.is_open
}

fn Session.wait(edit self, time: Duration) {
  for request in @driver.wait(time) {
    expect request.query == @typed.text and @driver.box.is_open
    @sent.push(Sent { request, version: @version })
  }
}

fn Session.deliver(edit self, sent: Sent, words: [Word], has_more: Bool) {
  before = @driver.box
  page = sent.request.page
  var answer: Batch<Text> = batch(words.map(word => word.name))
  if has_more { answer.next_page = "{page else ""}+" }
  _ = @driver.box.receive(sent.request, answer)
  @deliveries.push(Delivery { group: sent.request.group, version: sent.version, page, words })

  if before.highlight is some(key) and @expected_options().has(key) {
    expect @driver.box.highlight == key and @driver.box.field == before.field
  }

  if not @was_typing { expect @driver.box.field == before.field }
  expect @driver.box.is_open == before.is_open
}

fn Session.check(self) {
  box = @driver.box
  expect box.typed == @typed and @driver.accepted() == @accepted
  rows = box.rows().filter_map(row => if row is :option(option) { option } else { none })
  options = if box.is_open { @expected_options() } else { List<OptionKey>() }
  expect rows.map(row => row.key) == options
  highlighted = rows.filter(row => row.is_highlighted).map(row => row.key)
  expect highlighted.size <= 1 and highlighted.first() == box.highlight

  can_complete = @was_typing and options.any(option => option.id.starts_with(@typed.text))
  expect (box.showing == :completion) == can_complete
  if box.showing == :typed { expect box.field == @typed }
  if can_complete {
    expect box.highlight?.id == box.field.text and box.field.text.starts_with(@typed.text)
    expect box.field.anchor == @typed.text.size and box.field.caret == box.field.text.size
  }
}

// Once all that was asked has been answered, nothing is left loading or stale.
fn Session.finish(edit self) {
  @wait(1s)
  for sent in copy @sent { @deliver(sent, [Word.ab], false) }
  @check()
  expect not @driver.popup().contains("(loading)") and not @driver.popup().contains("?")
}

test "the rules hold in any session" (steps: List<Step>) {
  var session = Session()
  for step in steps { session.run(step) }
  session.finish()
}

// Generated lists are short, and seldom get as far as a second page or a highlight that has to
// move.
test "the rules hold in long sessions that are mostly typing, waiting and answers" {
  var rng = random.new(each(0..60)), session = Session()
  for _ in 0..400 {
    pick = u8(rng.below(5))
    words = Word.all.filter(_ => rng.below(2) == 0)
    session.run(match rng.below(20) {
      0..=2 => :letter(Letter.all[rng.below(2)])
      3..=4 => :backspace
      5..=6 => :key(Key.all[rng.below(Key.all.size)])
      7..=8 => :key(:down)
      9..=12 => :wait(u8(rng.below(256)))
      13 => :time_out(pick)
      14 => :load_more(rng.below(2))
      else => :answer(pick, if pick % 2 == 0 { words } else { words.reversed() }, rng.below(2) == 0)
    })
  }

  session.finish()
}
