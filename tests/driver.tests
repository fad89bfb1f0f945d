// Drives a combo box as its caller would, through the public calls alone.
import ../combobox { Batch, ComboBox, Edit, Key, Options, Request, Suggestion }
import ../helpers { drawn }

pub data Driver { box: ComboBox<Text>, now: MonotonicTime }

pub fn Driver.new(options: Options = Options {}) -> Driver {
  Driver { box: ComboBox<Text>.new(options), now: Clock.monotonic() }
}

// A strict box, into which some text has just been pasted.
pub fn Driver.strict(pasted: Str, options: Options = Options {}) -> Driver {
  var driver = Driver(Options { ..options, is_strict: true })
  driver.apply(:paste(pasted))
  driver
}

pub fn Driver.apply(edit self, change: Edit) { @box.apply(change, @now) }
pub fn Driver.insert(edit self, text: Str) { @apply(:insert(text)) }
pub fn Driver.press(edit self, key: Key) { _ = @box.press(key) }

// Lets time pass, and returns the requests that are then due.
pub fn Driver.wait(edit self, time: Duration = 1s) -> List<Request> {
  @now += time
  @box.poll(@now)
}

// Types some text, and returns the first group's request for it.
pub fn Driver.ask(edit self, text: Str) -> Request {
  @insert(text)
  @wait()[0]
}

pub fn Driver.answer(edit self, request: Request, texts: [Str]) {
  _ = @box.receive(request, batch(texts))
}

// Each option's text is also its id.
pub fn batch(texts: [Str]) -> Batch<Text> {
  Batch { suggestions: texts.map(text => Suggestion<Text> { id: text, text, value: "<{text}>" }) }
}

// Each pair is an option's id and its text, and its value names the id.
pub fn batch_with_ids(pairs: [(Str, Str)]) -> Batch<Text> {
  Batch { suggestions: pairs.map(((id, text)) => Suggestion<Text> { id, text, value: "<{id}>" }) }
}

pub fn Driver.field(self) -> Text { drawn(@box.field) }

// The highlighted option is drawn as ">Paris", and a stale one as "Paris?".
pub fn Driver.popup(self) -> Text {
  lines: List<Text> = @box.rows().map(row => match row {
    :heading(title) => "{title}:"
    :option(option) => {
      pointer = if option.is_highlighted { ">" } else { "" }
      "{pointer}{option.text}{if option.is_stale { "?" } else { "" }}"
    }
    :loading(_) => "(loading)"
    :more(_) => "(more)"
    :failed(_) => "(failed)"
  })

  lines.join(" ")
}

// An option is drawn as its value, which is in angle brackets.
pub fn Driver.accepted(self) -> Text? {
  match try @box.accepted {
    :option(suggestion) => suggestion.value
    :free_text(text) => text
  }
}

// Names the waiting check, the rejection and the accepted value, of which a box should have at most
// one.
pub fn Driver.status(self) -> Text {
  var parts = List<Text>()
  if @box.is_checking { parts.push("waiting") }
  if @box.rejection is some(reason) { parts.push(reason.name) }
  if @accepted() is some(value) { parts.push("accepted {value}") }
  if parts.is_empty() { "undecided" } else { parts.join(", ") }
}
