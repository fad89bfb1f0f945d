// Takes each step in both a box and a plain model, and compares the two. Answers can be late,
// repeated, out of order or lost. Each test file beside this one has its own way to choose steps.
import ../../combobox { Accepted, Batch, Edit, Field, Key, OptionKey, Options, Suggestion }
import ../driver { Driver }
import ./ledger { Sent }
import ./model { Model, after_edit }
import ./steps { Found, Native, Offset, Pick, Step }

pub table Delay | time: Duration {
  instant       | 0s
  short         | 150ms
  long          | 600ms
}

// A group has a title if its entry is true.
type Titles = List<Bool> where it.size <= 3
type Length = Int where 0 <= it <= 3

// Unless it says otherwise, a session has one group, and sends each query at once.
pub data Setup {
  titles: Titles = [false],
  min_length: Length = 1,
  delay: Delay = :instant,
  max_delay: Delay = :instant,
  completes_inline: Bool = true,
  is_strict: Bool = false,
}

pub data Session { driver: Driver, model: Model }

pub fn Session.new(setup: Setup) -> Session {
  options = Options {
    groups: List.filled_by(setup.titles.size, at => if setup.titles[at] {
      "Group {at}"
    } else {
      ""
    }),
    min_length: setup.min_length,
    delay: setup.delay.time,
    max_delay: setup.max_delay.time,
    completes_inline: setup.completes_inline,
    is_strict: setup.is_strict,
  }

  Session { driver: Driver(options), model: Model(options) }
}

pub fn Session.run(edit self, step: Step) {
  match step {
    :letter(letter) => @change(:insert(letter.text))
    :paste(word) => @change(:paste(word.text))
    :backspace => @change(:backspace)
    :delete => @change(:delete)
    :native(native, cause) => @change(:native(reported(@model.field, native), cause))
    :select(first, second) => {
      anchor = offset_in(@model.field.text, first)
      caret = offset_in(@model.field.text, second)
      expect @driver.box.select(anchor, caret) == @model.select(anchor, caret)
    }
    :key(key) => @press(key)
    :wait(ms) => @wait(Duration.from_ms(ms))
    :answer(pick, found, has_more) => if picked(@model.ledger.sent, pick) is some(sent) {
      @deliver(sent, found, has_more)
    }
    :time_out(pick) => if picked(@model.ledger.sent, pick) is some(sent) {
      @driver.box.report_failure(sent.request)
      @model.time_out(sent)
    }
    :click(pick) => if picked(@model.ledger.listed(), pick) is some(option) {
      expect @driver.box.choose(option.key) and @model.choose(option.key)
    }
    :click_any(group, id) => {
      key = OptionKey { group: group % 4, id: "{id}" }
      expect @driver.box.choose(key) == @model.choose(key)
    }
    :load_more(pick) => if picked(@model.ledger.groups(), pick) is some(group) {
      @driver.box.load_more(group)
      @model.ledger.want(group, ["more", "failed"])
    }
    :open => {
      @driver.box.open()
      @model.open()
    }
    :close => {
      @driver.box.close()
      @model.close()
    }
    :leave => {
      @driver.box.leave()
      @model.leave()
    }
    :accept(word, id) => {
      value: Accepted<Text> = if id is some(saved) {
        :option(Suggestion { id: "{saved}", text: word.text, value: "<saved>" })
      } else {
        :free_text(word.text)
      }

      @driver.box.accept(value)
      @model.accept(value)
    }
    :reset(word) => {
      @driver.box.reset(word.text)
      @model.reset(word.text)
    }
  }

  @check()
}

fn picked<T: Copy>(items: [T], pick: Pick) -> T? {
  if items.is_empty() { none } else { items[items.size - 1 - Int(pick) % items.size] }
}

// The answer may be inside a code point, or just outside the text, since offsets wrap around from
// one past its end to -1.
fn offset_in(text: Str, offset: Offset) -> Int {
  wrapped = Int(offset) % (text.size + 3)
  if wrapped == text.size + 2 { -1 } else { wrapped }
}

fn reported(shown: Field, native: Native) -> Field {
  match native {
    :letter(letter) => after_edit(shown, :insert(letter.text))
    :backspace => after_edit(shown, :backspace)
    :delete => after_edit(shown, :delete)
    :cut_short(pick) => {
      end = with_selection(shown.text, pick, pick).caret
      Field.with_caret_at_end(shown.text[..end])
    }
    :echo => shown
    :reversed_echo => Field { text: shown.text, anchor: shown.caret, caret: shown.anchor }
    :reselect(anchor, caret) => with_selection(shown.text, anchor, caret)
    :replace(word, anchor, caret) => with_selection(word.text, anchor, caret)
  }
}

fn with_selection(text: Str, anchor: Pick, caret: Pick) -> Field {
  offsets = List.filled_by(text.size + 1, at => at).filter(at => text.is_boundary(at))
  Field { text, anchor: picked(offsets, anchor) else 0, caret: picked(offsets, caret) else 0 }
}

fn Session.change(edit self, change: Edit) {
  was_shown = @driver.box.field
  @driver.apply(change)
  @model.apply(change, @driver.now)
  if change is :backspace | :delete and @driver.box.field != was_shown {
    expect @driver.box.showing == :typed and @driver.box.field.text.size < was_shown.text.size
  }
}

fn Session.press(edit self, key: Key) {
  was_typed = @driver.box.typed
  expect @driver.box.press(key) == @model.press(key)
  if key == :escape {
    expect @driver.box.field == was_typed and not @driver.box.is_open
  }
}

fn Session.wait(edit self, time: Duration) {
  requests = @driver.wait(time)
  if @model.due_in(@driver.now) != 0s {
    expect requests.is_empty()
    return
  }

  expect requests.map(request => request.group) == @model.ledger.owed.keys().sorted()
  for request in requests {
    expect request.query == @model.typed.text
      and request.page == @model.ledger.next_page(request.group)
    expect request.page_index == @model.ledger.page_count(request.group)
  }

  @model.ledger.send(requests)
}

// No two deliveries have a value or a cursor in common, so each can be traced to its batch.
fn Session.deliver(edit self, sent: Sent, found: [Found], has_more: Bool) {
  before = @driver.box
  was_highlighted = @model.option(before.highlight)
  number = @model.ledger.deliveries.size
  var answer = Batch<Text> { suggestions: [] }
  for at, each in found {
    value = "<{number}.{at}>"
    answer.suggestions.push(Suggestion { id: "{each.id}", text: each.word.text, value })
  }

  if has_more { answer.next_page = "after {number}" }
  expect @driver.box.receive(sent.request, answer) == @model.receive(sent, answer)

  // A check's acceptance is the one exception to the rules below.
  if before.is_checking and @driver.box.accepted is not none { return }
  if @model.option(before.highlight) is some(option) {
    expect @driver.box.highlight == before.highlight
    if option.text == was_highlighted?.text { expect @driver.box.field == before.field }
  }

  if not @model.was_typing { expect @driver.box.field == before.field }
  expect @driver.box.is_open == before.is_open
}

fn Session.drawn_rows(self) -> List<Text> {
  @driver.box.rows().map(row => match row {
    :heading(title) => "{title}"
    :option(it) => "{(it.key, it.text, it.value, it.is_highlighted, it.is_stale)}"
    :loading(group) => "loading {group}"
    :more(group) => "more {group}"
    :failed(group) => "failed {group}"
  })
}

fn Session.check(self) {
  box = @driver.box
  expect box.field == @model.field and box.typed == @model.typed and box.showing == @model.showing
  expect box.highlight == @model.highlight and box.is_open == @model.is_open
  expect box.accepted == @model.accepted
  expect box.is_checking == @model.is_checking and box.rejection == @model.rejection
  expect @drawn_rows() == @model.rows()
  expect box.next_poll_in(@driver.now) == @model.due_in(@driver.now)
  for sent in @model.ledger.sent.last_items(6) {
    expect box.is_awaited(sent.request) == @model.ledger.is_awaited(sent)
  }
}

// Once all that was asked has been answered, nothing is left loading or stale.
pub fn Session.finish(edit self) {
  @wait(1s)
  for sent in copy @model.ledger.sent { @deliver(sent, [Found { id: 0, word: :ab }], false) }
  @check()
  expect not @driver.popup().contains("(loading)") and not @driver.popup().contains("?")
}
