# combobox
The state of a combo box whose suggestions arrive while its user keeps typing, as in an address or product search. You pass in edits, keys, the time and batches of results of any type. It says when to ask for more, and returns the field's text and selection, the popup's rows and the value that was accepted. It draws nothing, fetches nothing and reads no clock, so it suits any toolkit and any source.

Add it with `stet add PATH/TO/combobox you/combobox`.

```stet
import you/combobox { Batch, ComboBox, Suggestion }

data City { population: Int }

fn main() {
  var box = ComboBox<City>.new()
  now = Clock.monotonic()
  box.apply(:insert("pa"), now)

  // In a real program, set a timer for this long, and answer when the network does.
  wait = box.next_poll_in(now) else return
  for request in box.poll(now + wait) {
    paris = Suggestion { id: "fr-75", text: "Paris", value: City { population: 2_100_000 } }
    _ = box.receive(request, Batch { suggestions: [paris] })
  }

  Console.print("{box.typed.text} -> {box.field.text}")  // pa -> paris, with "ris" selected
  if box.press(:enter) == :accepted and box.accepted is some(:option(city)) {
    Console.print("{city.text} {city.value.population}")  // Paris 2100000
  }
}
```

demo/main.stet has a whole event loop, with two groups and answers that overtake each other. Run it with `stet run demo/main.stet`.

## Calls
After each event, draw `field` and `rows()`, and set your timer by `next_poll_in`.

| When | Call |
|-|-|
| The user edits the text | `apply(change, now)`, with `:insert(text)`, `:paste(text)`, `:backspace` or `:delete` |
| A text widget has made the edit itself | `apply(:native(field, cause), now)`. Build the field with `Field.of(text, anchor, caret)` |
| The selection is moved by a pointer or a widget | `select(anchor, caret)` |
| Up, Down, Enter, Tab, Escape, Left, Right, Home or End is pressed | `press(key)`, which returns `:handled`, `:accepted`, or `:ignored` if the key is yours to use |
| A row is clicked | `choose(row.key)` for an option, or `load_more(group)` for a `more` or `failed` row |
| The drop-down button is clicked | `open()`, `close()` |
| The focus leaves | `leave()`, which accepts a previewed option that's highlighted, or else restores the typed text and closes the popup |
| The time from `next_poll_in(now)` is up | `poll(now)`, and send each request's `query` and `page` to the source for its `group` |
| A request ends | `receive(request, batch)`, or `report_failure(request)` if it failed or timed out |
| You want to cancel useless requests | `is_awaited(request)` |
| Your program sets the value | `accept(value)`, `reset(text)` |

| To get | Read |
|-|-|
| The text and selection to show | `field` |
| What the user typed | `typed`. `showing` says whether the field holds that, a completion or a preview |
| The popup | `is_open`, and `rows()`: headings, options, and a `loading`, `more` or `failed` row at the end of a group |
| The highlighted option | `highlight`, which `find(key)` looks up. If results drop a previewed option, it's none until they list it again |
| The final value | `accepted`, which is none, `:option(suggestion)` or `:free_text(text)` |
| A strict box's check | `is_checking` while it waits, and `rejection`, which is none, `:too_short`, `:lookup_failed`, `:ambiguous` or `:no_match` |

`ComboBox<T>.new(Options { … })` sets the titles of the `groups` (one, untitled), the `min_length` of a query (1), the `delay` after an edit (150 ms), the `max_delay` while typing goes on (600 ms), `completes_inline` (true), and `is_strict` (false).

- Offsets count UTF-8 bytes, so convert a browser's UTF-16 ones. They can't be inside a code point, but a widget may put one inside a character, such as between a letter and its accent. Backspace, Delete, Left and Right then stop at that character's edge on their own side.
- A widget may report back the text that you've just given it. But drop a report that comes after the box has moved on to other text, since it can't be told from an edit.
- Moving the caret in a completion makes it a preview, which `leave` accepts. Putting its selection back, in either direction, makes it that completion again, so a widget may echo "pa[ris]" as "paris|" and then the selection. For a match, that selection is the caret at the end. **If the box takes an answer between those steps, it stays a preview,** so pass on both before your next `receive`. And give the first one `:other` as its cause, since with `:typing`, `:pasting` or `:composing` it's an edit.
- Some on-screen keyboards report a deletion as typing. The box sees through that, unless the deletion leaves just one character of the selection. From "par[is]", with "is" selected, to "pari" looks the same as typing "i", so it's completed again.
- A press in the popup isn't leaving. A browser takes the focus before it reports the click, so keep the focus in the field, or don't call `leave` then. It could accept another option, and `choose` would find the clicked one gone.
- An option is known by its group and its `id`, so keep ids the same from one query to the next.
- Each request takes one batch. To show cached results before fresh ones, make them two groups. To page, put your cursor or offset in the batch's `next_page`.
- Give a request back only to the box that made it. Another box may take it for its own, or panic. So to start over while requests are out, call `reset`, and don't replace the box.
- Each call takes time in proportion to the text and the options listed. The exception is a typed character with thousands of accents, which is read again for each option.

## Which option completes the text
An option whose whole text is the typed text, ignoring case but not accents, is a *match*. It wins over any that only begins with that text, in any group and even if it's stale. So with Pencil and Pen listed, typing "pen" highlights Pen and adds nothing to the field. Between equals, the highlighted option stays, or else the first in the popup wins.

**A late match doesn't take the highlight from an option that's still listed.** If the field already shows "pen[cil]" when Pen arrives, and Pencil is still there, Enter accepts Pencil.

Once a match has completed the text, results give the highlight only to a match, until the next edit. If they drop it and list no other, the field is the typed text, with nothing highlighted, until a match arrives. But a match that's renamed keeps the highlight, and a previewed option still gets it back.

## A strict box
With `is_strict: true`, the user can only accept a real option, though your program can still `accept` any value. With nothing highlighted, Enter or Tab starts a *check* of the typed text, and so does `leave()` unless it accepts a preview. The check asks at once for whatever is unsent or has failed, and goes by the first group that:

| The group | The check |
|-|-|
| is loading, on any page | waits |
| has failed | rejects the text as `:lookup_failed` |
| lists one option whose whole text is the typed text, ignoring case and white space at both ends of each | accepts that option, as if clicked |
| lists several | rejects the text as `:ambiguous` |

With no such group, the rejection is `:no_match`. Text below `min_length` is rejected as `:too_short`, and empty or accepted text is left alone. An edit, Up, Down, Escape, closing an open popup, accepting or `reset` cancels a check. `close()` changes nothing if the popup is closed already, so your toolkit may call it after `leave()`. NOTES.md has the details.

- A check ignores any Unicode white space at the ends, including a newline and a no-break space. So "Pen" and "Pen " in one group are ambiguous. The typed text, the query, `min_length` and completion count every space, so your source may have to trim the query.
- A check still tells apart spaces inside the text, straight and curly apostrophes, ß and SS, and Turkish İ and i.
- **A check fetches no further page.** It misses a match, or a second one, on a page that hasn't been asked for. So have your source put exact matches first.
- Keep polling and answering after the popup closes or the focus leaves, and read `accepted` and `rejection` after `receive` and `report_failure` too.
- A check has no time limit of its own. Call `report_failure` when a request times out.

## What's proved
These hold for any order of events. The proofs are checked for sample types of value, and not for yours. They assume the claims of std and unicode. proved.stet has the rules that span several calls.

A *preview* is an option's text that Up or Down has put in the field, or a completion in which the caret has moved, until a later move restores it. An *echo* is a widget's report of the text and selection that it was just given. A group *wants* a request that `poll` has yet to return, and then *awaits* its answer.

Two limits apply throughout. The rules about a match rely on the code that trims and compares texts, which is only tested. And the rules on what results leave alone have one exception: when an answer makes a strict box's check accept, that replaces the text, closes the popup and forgets the options, as a click does.

**Results**
- Within a group, results for an older query never replace newer ones. Any change to the typed text starts a newer query.
- A group always takes the answer that it awaits, and the first page of a newer query.
- One group's results leave the other groups alone.
- A group lists only options that were sent to it, and never mixes those of two queries. A first page replaces its options, and later pages are added in turn. Their order is kept, and each id is listed once, where it first came.
- Results never change a preview, the typed text or the accepted value, and never open or close the popup.

**The highlight and the field**
- Late results never move the highlight off an option that is still listed, and the highlight is never on one that isn't.
- For as long as an option is previewed, it's highlighted whenever it's listed, however often results drop it, and no other option is.
- An edit, Escape, closing, leaving, accepting and a reset end a preview. Echoes, requests and results don't, and a caret move only does by restoring a completion.
- After any caret moves, requests and failures in a completion, it's that completion exactly as it was if the same part is selected, and otherwise a preview. A preview never becomes a completion if Up or Down made it, or once it has seen an answer taken.
- Outside a preview, results only give an option the highlight by completing the text with it.
- `poll`, `load_more` and `report_failure` never change the field, the highlight, the options or the accepted value.
- After Up or Down, the field shows the highlighted option's text, or the typed text if none is highlighted.
- Escape restores the typed text and its selection, after any previews, requests and answers, unless a check has accepted first. It does so even if the caret has moved in a preview or a completion.
- `press` never changes the typed text, unless it accepts a value.
- After an edit that deletes text, nothing is completed until the next edit, and results leave the field exactly as it is.
- That holds even if a widget calls the deletion typing, as long as it cuts off the end of the text, or shortens the text by at least the selection's size. The exception is a cut that leaves one character of the selection, as from "par[is]" to "pari".
- A completion only adds to the typed text. What it adds is the end of the highlighted option's text, and exactly that is selected.
- Right after you type a listed option's whole name, nothing is added to it. If the box completes the text then, it highlights a match, and stays with the highlighted one if that matches.
- Once a match has completed the text, and until the next edit, results only give the highlight to a match, or back to the option that's being previewed. If they leave nothing highlighted outside a preview, the field is the typed text.
- When results complete the text, they use a match if one is listed, unless the highlighted option is still listed.
- Completing never changes the typed text, never adds or reorders options, and accepts nothing.
- Typing and pasting replace exactly the selection. Backspace and Delete remove only the selection, or else text next to the caret on their own side.

**Accepting**
- Enter and Tab accept the highlighted option, and a click accepts its own option if that's still listed. With none highlighted, a key can only accept the field's text, unless the box is strict.
- Leaving closes the popup, and accepts a previewed option that's highlighted. Otherwise it restores the typed text.
- Right after a strict box is left, its text is empty, accepted, rejected or being checked. That stays so through any closing, echoes, requests, answers and failures.
- The accepted value's text is always the typed text. The value stays until that text changes, another value is accepted or `reset` is called.

**A strict box**
- No call but `accept` gives a strict box free text. A box that isn't strict never checks or rejects.
- A check accepts only an option that was sent for the current query, and that matches apart from white space at the ends. Enter or Tab on a highlighted option runs no check, so it can accept a stale option, or one of several matches.
- Only `press` and `leave` start a check. Once one is cancelled or has rejected, nothing is accepted until Enter, Tab, `leave`, `choose` or `accept`.
- A box never has two of these at once: a waiting check, a rejection, an accepted value.
- A check waits only while the table above says so, and each of its rejections is the one that the table gives.
- Starting a check makes each failed group want another try, and wants nothing else new: no further page, and nothing that's awaited.
- An edit, Up, Down, Escape, closing an open popup, accepting and a reset cancel a check, with no rejection. Caret moves, echoes and opening don't, and closing a closed popup changes nothing.
- A rejection lasts until the typed text changes, a value is accepted, the text is judged again or the box is reset.

**Rows and requests**
- An open popup has a row for every listed option and every failed group, and a closed one has no rows. An option's row has its own text and value, and says truly whether it's highlighted or stale. A `loading`, `more` or `failed` row names a group that's in that state.
- `poll` asks only for the typed text, and only while the popup is open or a check is waiting. When `next_poll_in` is zero, it asks every group that has something to ask for.
- Each request that `poll` returns is awaited. Only an awaited request's failure changes anything, and once it has failed, it's never awaited again. An older query's failure changes nothing.
- Whenever the popup opens, each group that had failed wants another try.
- If the popup is open after Up or Down, each group that had a `more` row and no options wants its next page.
- Unless it accepts a value, a key never asks again for what's loading, and only retries a failure by opening the popup or starting a check.
- An answer never makes the box want another page, even if it's empty. So while the user waits after a key, no group is asked twice.

## What's only tested
- Which option completes the text if none matches, and that it begins with what was typed. The same goes for a completion being offered at all.
- That an older query's options stay listed as you type.
- That the first of several matches wins if none of them was highlighted. That's proved of the function that picks, but not of the box's use of it.
- Where the arrows and the caret go, how much one Backspace or Delete removes, and when the popup opens.
- Which texts match, and that the option that a check accepts is the only match of the first group that decides. The second is proved of the function that decides, but not of the box's use of it.
- Whether Enter and Tab are handled or ignored in a strict box, and what they do to the popup.
- The order of the rows, that none is drawn twice, the headings, and that a `loading` or `more` row is there when it should be.
- When requests are due, even an empty group's next page, and that one stays awaited until it ends or the text changes.
- Which arrow wants the next page of a group that has options, that `load_more` wants it, and which cursor a page is asked for with.

Besides examples, random sessions make every call that changes a box, and compare it with a plain model after each step. They vary all of the `Options`, and use accents, flags, renamed options, repeated ids, and answers that are late, repeated or lost. The package hasn't been tried with a real text widget or input method.

## What's checked at run time
- `load_more` panics on a group that the box doesn't have, and `receive`, `report_failure` and `is_awaited` panic on a request that fails `could_have_sent`. The proofs take every other request to be the box's own.
- Building a `Field` directly panics if an offset is outside the text or inside a code point. `Field.of` and `select` refuse those instead.
