// An address box, with a scripted user and two pretend sources. It prints the box after each
// event. A real program has the same loop, with events from its keyboard and its network.
import combobox { Batch, ComboBox, Edit, Key, Options, Request, Suggestion }

data Address { street: Text, postcode: Text }

type Event = change(Edit) | key(Key) | answer(Request, Batch<Address>)

// The time is counted from the start of the demo.
data Scheduled { at: Duration, event: Event }

const recent_group = 0

const addresses: List<Address> = [
  Address { street: "Maple Avenue", postcode: "4021" },
  Address { street: "Marine Parade", postcode: "4410" },
  Address { street: "Market Street", postcode: "1050" },
  Address { street: "Mill Lane", postcode: "7305" },
]

fn script() -> List<Scheduled> {
  [
    Scheduled { at: 0ms, event: :change(:insert("m")) },
    Scheduled { at: 300ms, event: :change(:insert("a")) },
    Scheduled { at: 1200ms, event: :change(:backspace) },
    Scheduled { at: 1400ms, event: :key(:up) },
    Scheduled { at: 1600ms, event: :key(:escape) },
    Scheduled { at: 1800ms, event: :change(:insert("r")) },
    Scheduled { at: 2400ms, event: :key(:down) },
    Scheduled { at: 2600ms, event: :key(:enter) },
  ]
}

// Recent addresses come back at once. A search is slowest for one letter, so it gets overtaken.
fn look_up(request: Request, now: Duration) -> Scheduled {
  is_recent = request.group == recent_group
  source = if is_recent { addresses[3..] } else { addresses[..] }
  suggestions = source
    .filter(address => address.street.lower_ascii().starts_with(request.query.lower_ascii()))
    .map(address => Suggestion { id: address.postcode, text: address.street, value: address })

  latency = if is_recent { 10ms } else if request.query.size == 1 { 900ms } else { 200ms }
  Scheduled { at: now + latency, event: :answer(request, Batch { suggestions }) }
}

// Applies an event to the box, and says what happened.
fn handle(edit box: ComboBox<Address>, take event: Event, now: MonotonicTime) -> Text {
  match take event {
    :change(change) => {
      box.apply(change, now)
      if change is :insert(text) { "types {text}" } else { "deletes" }
    }
    :key(key) => {
      _ = box.press(key)
      "presses {key.name}"
    }
    :answer(request, batch) => {
      verb = if box.receive(request, batch) { "gets" } else { "drops" }
      "{verb} {if request.group == recent_group { "recent" } else { "search" }} {request.query}"
    }
  }
}

// The selection is drawn in brackets, and the highlighted option after a >.
fn draw(box: ComboBox<Address>) -> Text {
  text = box.field.text
  (start, end) = (box.field.start(), box.field.end())
  selection: Text = if start == end { "|" } else { "[{text[start..end]}]" }
  rows: List<Text> = box.rows().map(row => match row {
    :heading(title) => "{title}:"
    :option(option) => "{if option.is_highlighted { ">" } else { "" }}{option.text};"
    :loading(_) => "..."
    :more(_) => "more"
    :failed(_) => "failed"
  })

  "{"{text[..start]}{selection}{text[end..]}".pad_end(17)}{rows.join(" ")}".trim_end()
}

fn main() {
  var box = ComboBox<Address>.new(Options { groups: ["Recent", "Search"] })
  var agenda = script(), elapsed = 0s
  start = Clock.monotonic()
  while agenda.find_min_by(scheduled => scheduled.at) is some(next) {
    // Wait for the next event, unless the box wants to ask for something before then.
    if box.next_poll_in(start + elapsed) is some(wait) and elapsed + wait <= agenda[next].at {
      elapsed += wait
      for request in box.poll(start + elapsed) { agenda.push(look_up(request, elapsed)) }
      continue
    }

    Scheduled { at, event } = agenda.remove(next)
    elapsed = at
    what_happened = handle(edit box, event, start + elapsed)
    Console.print("{"{elapsed.ms()}".pad_start(4)} ms  {what_happened.pad_end(17)}{draw(box)}")
  }

  if box.accepted is some(:option(chosen)) {
    Console.print("Accepted {chosen.value.street}, {chosen.value.postcode}")
  }
}
