# combobox
This package keeps the state of a combo box whose suggestions arrive while its user keeps typing, as in an address or product search. You pass in edits, keys, the time and batches of results of any type. It says when to send a query or fetch its next page, and returns the field's text and selection, the popup's rows and the value that was accepted. It draws nothing, fetches nothing and reads no clock, so it suits any toolkit and any source.

It makes four promises, and each is proved for any order of events.

1. **Results for an older query never replace newer ones** from the same source. Any change to the typed text starts a newer query.
2. **Late results never move the highlight off an option that is still listed.**
3. **Deleting text never triggers completion,** either at once or when results arrive later. [Limits](#limits) has the one deletion that can't be told from typing.
4. **Escape from a preview restores exactly what the user typed,** along with its selection. A preview is an option's text that's shown in the field while the user browses.

## An example
Add the package with `stet add PATH/TO/combobox you/combobox`. This program types "pa", answers the box's request, and presses Enter.

```stet
import you/combobox { Batch, ComboBox, Suggestion }

data City { population: Int }

fn main() {
  var box = ComboBox<City>.new()
  now = Clock.monotonic()
  box.apply(:insert("pa"), now)

  // In a real program, set a timer for this long, and answer when the network does.
  wait = box.next_poll_in(now) else return
  for request in box.poll(now + wait) {
    paris = Suggestion { id: "fr-75", text: "Paris", value: City { population: 2_100_000 } }
    _ = box.receive(request, Batch { suggestions: [paris] })
  }

  Console.print("{box.typed.text} -> {box.field.text}")  // pa -> paris
  if box.press(:enter) == :accepted and box.accepted is some(:option(city)) {
    Console.print("{city.text} {city.value.population}")  // Paris 2100000
  }
}
```

demo/main.stet has a whole event loop, with two sources whose answers overtake each other. Run it with `stet run demo/main.stet`.

## Terms
In the examples below, brackets mark the selection, and `|` is the caret.

- The *typed text* is what the user entered. It's the query, even while the field shows something else.
- A *group* is one source's part of the popup, and its suggestions are the *options*.
- An option is *stale* if it was found for older text. It stays listed until newer results arrive, even if their request fails, and it can still complete the text or be accepted.
- A *completion* is the typed text followed by the rest of the highlighted option, which is selected, as in "pa[ris]".
- A *match* is an option whose whole text is the typed text, ignoring case but not accents.
- Up and Down make a *preview*, and so does moving the caret in a completion. If results stop listing its option, the preview is *dropped*: its text stays, with nothing highlighted.
- An *echo* is a text widget's report of the text and selection that it was just given.

## Calls
Pass each event to the box. Then draw `field` and `rows()`, and set your timer by `next_poll_in`.

| When | Call |
|-|-|
| The user edits the text | `apply(change, now)`, with `:insert(text)`, `:paste(text)`, `:backspace` or `:delete` |
| A text widget has made the edit itself | `apply(:native(field, cause), now)`. Build the field with `Field.of(text, anchor, caret)` |
| A pointer or a widget moves the selection | `select(anchor, caret)` |
| Up, Down, Enter, Tab, Escape, Left, Right, Home or End is pressed | `press(key)`, which returns `:handled`, `:accepted`, or `:ignored` if the key is yours to use |
| A row is clicked | `choose(row.key)` for an option, or `load_more(group)` for a `more` or `failed` row |
| The drop-down button is clicked | `open()` or `close()` |
| The focus leaves | `leave()`, which accepts a previewed option that's highlighted, or else restores the typed text and closes the popup |
| The time from `next_poll_in(now)` is up | `poll(now)`, and send each request's `query` and `page` to the source for its `group` |
| A request ends | `receive(request, batch)`, or `report_failure(request)` if it failed or timed out |
| You want to cancel useless requests | `is_awaited(request)`, which says whether the box is still waiting for that one |
| Your program sets the value | `accept(value)` or `reset(text)` |

| To get | Read |
|-|-|
| The text and selection to show | `field`. `showing` says whether that's the typed text, a completion or a preview |
| The typed text | `typed` |
| The popup | `is_open`, and `rows()`, which has headings, options, and a `loading`, `more` or `failed` row at the end of a group |
| The highlighted option | `highlight`, which `find(key)` looks up |
| The final value | `accepted`, which is none, `:option(suggestion)` or `:free_text(text)` |

To change the settings, create the box with `ComboBox<T>.new(Options { … })`.

| Setting | Default | What it is |
|-|-|-|
| `groups` | One, with no title | The title of each group |
| `min_length` | 1 | The fewest characters that are looked up |
| `delay` | 150 ms | How long the user has to pause before a query is sent |
| `max_delay` | 600 ms | The longest that a query is put off |
| `completes_inline` | true | Whether the typed text is completed in the field |
| `is_strict` | false | Whether the user can only accept an option |

### Connecting your sources
- An option is known by its group and its `id`, and not by how it reads. So keep ids the same from one query to the next.
- Each request takes one batch. To show cached results before fresh ones, make them two groups. To page, put your cursor or offset in the batch's `next_page`.
- Give a request back only to the box that made it. Another box may take it for its own, or panic. So to start over while requests are out, call `reset`, and don't replace the box.
- The box has no time limits of its own, so call `report_failure` when a request times out. Until then, neither a key nor `load_more` sends it again.

### Connecting a text widget
- Offsets count UTF-8 bytes, so convert a browser's UTF-16 ones. They can't be inside a code point, but they may be inside a character, such as between a letter and its accent.
- You can pass on an echo. But drop one that comes after the box has moved on to other text, since it can't be told from an edit.
- A widget may echo "pa[ris]" in two steps, as "paris|" and then the selection. The first makes a preview, and the second restores the completion. **If the box takes an answer between those steps, it stays a preview,** which `leave` accepts. So pass on both before your next `receive`. Give the first one `:other` as its cause, since with `:typing`, `:pasting` or `:composing` it's an edit.
- A press in the popup isn't leaving. A browser takes the focus before it reports the click, so keep the focus in the field, or don't call `leave` then. It could accept another option, and `choose` would find the clicked one gone.
- `close()` changes nothing if the popup is closed already, so your toolkit may call it after `leave()`.

## Which option completes the text
Only typing at the end of the text completes it. Pasting and composing with an input method don't.

A match wins over any option that only begins with the typed text, in any group, on any page and even if it's stale. So with Pencil and Pen listed, typing "pen" highlights Pen and adds nothing to the field. Between equals, the highlighted option stays, or else the first in the popup wins.

Results choose in the same way, but the second promise comes first. If the field already shows "pen[cil]" when Pen arrives, and Pencil is still listed, Enter accepts Pencil.

Once a match has completed the text, results give the highlight only to a match, until the next edit. If they drop it and list no other, the field is the typed text, with nothing highlighted, until a match arrives. But a match that's renamed keeps the highlight, and a previewed option gets it back.

## A strict box
In a strict box the user can only accept a real option, though your program can still `accept` any value. With nothing highlighted, Enter or Tab starts a *check* of the typed text, and so does `leave()` unless it accepts a preview. Text below `min_length` is rejected as `:too_short` instead, and empty or accepted text is left alone.

A check asks at once for whatever is unsent or has failed. Then it goes by the first group that fits a row of this table. If none does, it rejects the text as `:no_match`.

| The group | The check |
|-|-|
| is loading, on any page | waits |
| has failed | rejects the text as `:lookup_failed` |
| lists one match | accepts that option, as if it were clicked |
| lists several matches | rejects the text as `:ambiguous` |

`is_checking` is true while a check waits, and `rejection` says why the text was rejected. Keep polling and answering after the popup closes or the focus leaves, and read `accepted` and `rejection` after `receive` and `report_failure` too. An edit, Up, Down, Escape, closing an open popup, accepting or `reset` cancels a check, with no rejection.

A check ignores Unicode white space at both ends of each text, including a newline and a no-break space. So "Pen" and "Pen " in one group are ambiguous. The typed text, the query, `min_length` and completion count every space, so your source may have to trim the query.

## Limits
**Checks**
- A check fetches no further page. It misses a match, or a second one, on a page that hasn't been asked for. So have your source put its matches first.
- In a check, a cache in the first group outranks fresh results, and its failure rejects the text.
- Enter or Tab on a highlighted option runs no check, so it can accept a stale option, or one of several matches.
- A check tells apart spaces inside the text, straight and curly apostrophes, ß and SS, and Turkish İ and i.

**Previews**
- In a box that isn't strict, Enter or Tab accepts a dropped preview as free text, even if its option is real.
- If results rename a previewed option, the field keeps the old text. Enter or Tab then accepts the option under text that the field didn't show.

**Text**
- Completion compares whole characters, so क doesn't complete किताब.
- Left always goes toward the text's start, even in right-to-left text.
- Some on-screen keyboards report a deletion as typing. The box sees through that, unless the deletion leaves just one character of the selection. Going from "par[is]" to "pari" looks the same as typing "i", so the text is completed again.

**Requests and speed**
- An empty `next_page` counts as another page. Give none after the last one.
- `max_delay` also caps `delay`, so raise both for a pause of more than 600 ms.
- Each call takes time in proportion to the text and the options listed. The exception is a typed character with thousands of accents, which is read again for each option.

## What's proved
The proofs cover any order of events. They're checked for sample types of value, and not for yours, and they assume the claims of std and unicode. The rules about a match rely on the code that trims and compares texts, which is only tested. The third promise covers an edit that says it deletes, cuts off the end of the text, or shortens the text by at least the selection's size.

Besides the four promises, the rules below are proved. Those on what results leave alone have one exception: a check that accepts replaces the text, closes the popup and forgets the options, as a click does.

**Results**
- A group always takes the answer that it's waiting for, and the first page of a newer query. The other groups are left alone.
- A group lists only options that were sent to it, for one query. Its pages and their options keep their order, and each id is listed once, where it first came.
- Results never change a preview, the typed text or the accepted value, and never open or close the popup. After a deletion, they don't change the field at all.
- Outside a preview, results only give an option the highlight by completing the text with it.

**Editing and completing**
- Typing and pasting replace exactly the selection. Backspace and Delete remove only the selection, or else text next to the caret on their own side.
- A completion only adds to the typed text. It adds the end of the highlighted option's text, and selects exactly that. It never adds or reorders options, and accepts nothing.
- Right after the user types a listed option's whole name, nothing is added to it. If the box completes the text, it prefers a match, stays with a highlighted one, and keeps to matches once one has won, [as described above](#which-option-completes-the-text).
- After any caret moves, requests and failures in a completion, it's exactly that completion if the same part is selected, and otherwise a preview. A preview never becomes a completion if Up or Down made it, or once the box has taken an answer during it.

**Previews and the highlight**
- The highlight is never on an option that isn't listed.
- After Up or Down, the field shows the highlighted option's text, or the typed text if none is highlighted.
- For as long as an option is previewed, it's highlighted whenever it's listed, and no other option is.
- An edit, Escape, closing, leaving, accepting and a reset end a preview. Echoes, requests and results don't, and a caret move only does by restoring a completion.
- Escape also restores the typed text from a completion, and no key changes that text unless it accepts a value.

**Accepting**
- Enter and Tab accept the highlighted option, and a click accepts its own option if that's still listed. With none highlighted, a key can only accept the field's text, unless the box is strict.
- `leave` does what the table of calls says, and closing a closed popup changes nothing.
- The accepted value's text is always the typed text. The value stays until that text changes, another value is accepted or `reset` is called.

**A strict box**
- No call but `accept` gives a strict box free text. A box that isn't strict never checks or rejects.
- A check waits and rejects only as its table says, and accepts only a match that was sent for the current query.
- Only `press` and `leave` start a check. That retries each failed group, and asks for no further page and nothing that's already on its way.
- The events that are listed as cancelling a check do so, and caret moves, echoes and opening don't. Once a check is cancelled or has rejected, nothing is accepted until Enter, Tab, `leave`, `choose` or `accept`.
- A rejection lasts until the typed text changes, a value is accepted, the text is judged again or the box is reset.
- A box never has two of these at once: a waiting check, a rejection, an accepted value.
- Right after a strict box is left, its text is empty, accepted, rejected or being checked. That stays so through any closing, echoes, requests, answers and failures.

**Rows and requests**
- An open popup has a row for every listed option and every failed group, and a closed one has no rows. Each row is true of the option or the group that it names.
- `poll`, `load_more` and `report_failure` never change the field, the highlight, the options or the accepted value.
- `poll` asks only for the typed text, and only while the popup is open or a check is waiting. When `next_poll_in` is zero, it asks every group that has something to ask for.
- The box waits for each request that `poll` returns, and never again once that has failed. The failure of a request that it isn't waiting for changes nothing.
- Whenever the popup opens, each group that had failed is set to try again. If it's open after Up or Down, each group that had a `more` row and no options is set to fetch its next page.
- Unless it accepts a value, a key never asks again for what's loading, and only retries a failure by opening the popup or starting a check. An answer never asks for another page, even if it's empty.

## What's only tested
- Whether a completion is offered at all, which option supplies it if none matches, and that it begins with the typed text.
- Which texts match.
- That the first of several matches wins, and that a check accepts the only match of the first group that decides. Each is proved of the function that chooses, but not of the box's use of it.
- That stale options stay listed as the user types.
- Where the arrows and the caret go, how much one Backspace or Delete removes, and when the popup opens.
- Whether Enter and Tab are handled or ignored in a strict box, and what they do to the popup.
- The order of the rows, that none is drawn twice, the headings, and that a `loading` or `more` row is there when it should be.
- When requests are due, and that the box keeps waiting for one until it ends or the text changes.
- Which arrow fetches the next page of a group that has options, that `load_more` fetches it, and which cursor a page is asked for with.

Besides examples, random sessions make every call that changes a box, and compare it with a plain model after each step. They vary all of the settings, and use accents, flags, renamed options, repeated ids, and answers that are late, repeated or lost. The package hasn't been tried with a real text widget or input method.

## What's checked at run time
- `load_more` panics on a group that the box doesn't have. `receive`, `report_failure` and `is_awaited` panic on a request that fails `could_have_sent`, and the proofs take every other request to be the box's own.
- Building a `Field` directly panics if an offset is outside the text or inside a code point. `Field.of` and `select` refuse those instead.
