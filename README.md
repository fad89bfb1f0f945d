# combobox
The state of a combo box whose suggestions arrive while its user keeps typing, as in an address or product search. You pass in edits, keys, the time and batches of results of any type. It says when to ask for more, and returns the field's text and selection, the popup's rows and the value that was accepted. It draws nothing, fetches nothing and reads no clock, so it suits any toolkit and any source.

Add it with `stet add PATH/TO/combobox you/combobox`.

```stet
import you/combobox { Batch, ComboBox, Suggestion }

data City { population: Int }

fn main() {
  var box = ComboBox<City>.new()
  now = Clock.monotonic()
  box.apply(:insert("pa"), now)

  // In a real program, set a timer for this long, and answer when the network does.
  wait = box.next_poll_in(now) else return
  for request in box.poll(now + wait) {
    paris = Suggestion { id: "fr-75", text: "Paris", value: City { population: 2_100_000 } }
    _ = box.receive(request, Batch { suggestions: [paris] })
  }

  Console.print("{box.typed.text} -> {box.field.text}")  // pa -> paris, with "ris" selected
  if box.press(:enter) == :accepted and box.accepted is some(:option(city)) {
    Console.print("{city.text} {city.value.population}")  // Paris 2100000
  }
}
```

demo/main.stet has a whole event loop, with two groups and answers that overtake each other. Run it with `stet run demo/main.stet`.

## Calls
After each event, draw `field` and `rows()`, and set your timer by `next_poll_in`.

| When | Call |
|-|-|
| The user edits the text | `apply(change, now)`, with `:insert(text)`, `:paste(text)`, `:backspace` or `:delete` |
| A text widget has made the edit itself | `apply(:native(field, cause), now)`. Build the field with `Field.of(text, anchor, caret)` |
| The selection is moved by a pointer or a widget | `select(anchor, caret)` |
| Up, Down, Enter, Tab, Escape, Left, Right, Home or End is pressed | `press(key)`, which returns `:handled`, `:accepted`, or `:ignored` if the key is yours to use |
| A row is clicked | `choose(row.key)` for an option, or `load_more(group)` for a `more` or `failed` row |
| The drop-down button is clicked, or the focus leaves | `open()`, `close()` |
| The time from `next_poll_in(now)` is up | `poll(now)`, and send each request's `query` and `page` to the source for its `group` |
| A request ends | `receive(request, batch)`, or `report_failure(request)` if it failed or timed out |
| You want to cancel useless requests | `is_awaited(request)` |
| Your program sets the value | `accept(value)`, `reset(text)` |

| To get | Read |
|-|-|
| The text and selection to show | `field` |
| What the user typed | `typed`. `showing` says whether the field holds that, a completion or a preview |
| The popup | `is_open`, and `rows()`: headings, options, and a `loading`, `more` or `failed` row at the end of a group |
| The highlighted option | `highlight`, which `find(key)` looks up |
| The final value | `accepted`, which is none, `:option(suggestion)` or `:free_text(text)` |

`ComboBox<T>.new(Options { … })` sets the titles of the `groups` (one, untitled), the `min_length` of a query (1), the `delay` after an edit (150 ms), the `max_delay` while typing goes on (600 ms), and `completes_inline` (true).

- Offsets count UTF-8 bytes, so convert a browser's UTF-16 ones.
- An option is known by its group and its `id`, so keep ids the same from one query to the next.
- Each request takes one batch. To show cached results before fresh ones, make them two groups. To page, put your cursor or offset in the batch's `next_page`.
- Give a request back only to the box that made it. Another box may take it for its own, or panic.
- Each call takes time in proportion to the text and the options listed.

## What's proved
These hold for any order of events. The proofs are checked for values of type Text.
- Within a group, results for an older query never replace newer ones, and a newer query's first page is never refused. One group's results leave the other groups alone.
- Late results never move the highlight off an option that is still listed, and the highlight is never on one that isn't.
- After an edit that deletes text, nothing is completed until the next edit, whatever results arrive.
- A completion only adds to the typed text, and exactly what it adds is selected.
- Escape restores the typed text and its selection, after any previews, requests and answers.
- Results never change the typed text, a preview or the accepted value, and never open or close the popup.
- Enter and Tab accept the highlighted option, and a click accepts its own option if that's still listed. The accepted value's text is always the typed text.

proved.stet has the rules that span several calls. The proofs are about the box's state. That `rows()` draws it correctly and that a batch's options are the ones stored are only tested, by examples and by random sessions that are compared with a plain record. So are what each edit does to the text, which option completes it, where the arrows go, paging, and when requests are due.
