// Drives a combo box as its caller would, through the public calls alone.
import ../combobox { Batch, ComboBox, Edit, Key, OptionKey, Options, Request, Suggestion }
import ../helpers { drawn }

pub data Driver { box: ComboBox<Text>, now: MonotonicTime }

pub fn Driver.new(options: Options = Options {}) -> Driver {
  Driver { box: ComboBox<Text>.new(options), now: Clock.monotonic() }
}

// A strict box, into which some text has just been pasted.
pub fn Driver.strict(pasted: Str, options: Options = Options {}) -> Driver {
  var driver = Driver(Options { ..options, is_strict: true })
  driver.apply(:paste(pasted))
  driver
}

// A box whose field shows "pa[ris]", with Le Parc, Paris and Parma listed.
pub fn Driver.completing(options: Options = Options {}) -> Driver {
  var driver = Driver(options)
  driver.answer(driver.ask("pa"), ["Le Parc", "Paris", "Parma"])
  expect driver.field() == "pa[ris]"
  driver
}

// Returns a box whose preview of Parma was dropped by the answer for "pa", and the request for
// "par", which is the typed text.
pub fn with_parma_dropped(options: Options = Options {}) -> (Driver, Request) {
  var driver = Driver(options)
  driver.answer(driver.ask("p"), ["Paris", "Parma"])
  pa = driver.ask("a")
  par = driver.ask("r")
  driver.press(:down)
  driver.answer(pa, ["Paris", "Palermo"])
  expect driver.field() == "Parma|" and driver.box.highlight is none
  (driver, par)
}

pub fn Driver.apply(edit self, change: Edit) { @box.apply(change, @now) }
pub fn Driver.insert(edit self, text: Str) { @apply(:insert(text)) }
pub fn Driver.press(edit self, key: Key) { _ = @box.press(key) }

// Lets time pass, and returns the requests that are then due.
pub fn Driver.wait(edit self, time: Duration = 1s) -> List<Request> {
  @now += time
  @box.poll(@now)
}

// Types some text, and returns the first group's request for it.
pub fn Driver.ask(edit self, text: Str) -> Request {
  @insert(text)
  @wait()[0]
}

pub fn Driver.answer(edit self, request: Request, texts: [Str]) {
  _ = @box.receive(request, batch(texts))
}

// Each option's text is also its id.
pub fn batch(texts: [Str]) -> Batch<Text> {
  Batch { suggestions: texts.map(text => Suggestion<Text> { id: text, text, value: "<{text}>" }) }
}

// A batch that has another page after it.
pub fn page(texts: [Str], next_page: Str) -> Batch<Text> { Batch { ..batch(texts), next_page } }

// Each pair is an option's id and its text, and its value names the id.
pub fn batch_with_ids(pairs: [(Str, Str)]) -> Batch<Text> {
  Batch { suggestions: pairs.map(((id, text)) => Suggestion<Text> { id, text, value: "<{id}>" }) }
}

pub fn Driver.field(self) -> Text { drawn(@box.field) }

// The highlighted option is drawn as ">Paris", and a stale one as "Paris?".
pub fn Driver.popup(self) -> Text {
  lines: List<Text> = @box.rows().map(row => match row {
    :heading(title) => "{title}:"
    :option(option) => {
      pointer = if option.is_highlighted { ">" } else { "" }
      "{pointer}{option.text}{if option.is_stale { "?" } else { "" }}"
    }
    :loading(_) => "(loading)"
    :more(_) => "(more)"
    :failed(_) => "(failed)"
  })

  lines.join(" ")
}

// The keys that clicks on the popup's options would pass to `choose`, from the top.
pub fn Driver.option_keys(self) -> List<OptionKey> {
  @box.rows().filter_map(row => if row is :option(option) { option.key } else { none })
}

// An option is drawn as its value, which is in angle brackets.
pub fn Driver.accepted(self) -> Text? {
  match try @box.accepted {
    :option(suggestion) => suggestion.value
    :free_text(text) => text
  }
}

// Names the waiting check, the rejection and the accepted value, of which a box should have at most
// one.
pub fn Driver.status(self) -> Text {
  var parts = List<Text>()
  if @box.is_checking { parts.push("waiting") }
  if @box.rejection is some(reason) { parts.push(reason.name) }
  if @accepted() is some(value) { parts.push("accepted {value}") }
  if parts.is_empty() { "undecided" } else { parts.join(", ") }
}
