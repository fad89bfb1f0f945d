# Reviews

## 2027-01-06, at 91f4760
I called the package from a separate program, with the README's example, the demo, and each gap that README.md and NOTES.md name. I tried several matches, stale and renamed options, answers out of order, odd settings (no groups, huge and negative delays), case and accents in several languages, and a caret inside flags, emoji and Hindi letters. In 100,000 random sessions of 80 calls, typing a listed name's last letter always highlighted it, typing never reordered the options, and nothing was left loading. No call took a second with 1,000,000 options, or with 100,000 flags or accents in the text. Nothing panicked. I didn't try a real text widget.

Below, `|` is the caret and brackets mark the selection.

### Bugs
**1. With the caret inside a character, Delete and Right can take the wrong part.** It's minor, since a widget or a pointer has to put the caret there. NOTES.md says that they then "take the part on their own side". For each row, call `reset(text)`, `select(at, at)`, and then `apply(:delete, now)` or `press(:right)`.

| Text | At | Delete should leave | It left | Right should go to | It went to |
|-|-|-|-|-|-|
| 🇳🇴🇫🇷 (Norway, France) | 4 | U+1F1F3, and 🇫🇷 whole | 🇳🇷 (Nauru): half of the next flag went too | 8 | 12, inside the next flag |
| क्षमा | 3 | कमा | कषमा | 9 | 6 |
| `"👩\u{200d}🚀x"` | 4 | 👩x | 👩🚀x | 11 | 7 |

Backspace was right at the same places, and all three were right between a letter and its accent.

### For the owner to decide
These follow README.md and NOTES.md, so they aren't bugs. I saw each one, and each could hurt a user.

1. **Typing "pen" and pressing Enter can still order a Pencil.** This is the open question in NOTES.md, and it takes only one source that returns its top few. Type "pe", and answer with Pencil. Type "n", and answer with Pencil and Pen. The field stays "pen[cil]", and Enter accepts Pencil.
   - It also happens after Pen has won. Type "p", and answer with Pencil and Pen. Type "e" and "n", polling after each, so the field is "pen|" with Pen highlighted. Answer "pe" with Pencil and Peg, and the field becomes "pen[cil]". Answer "pen" with Pencil and Pen, and Enter accepts Pencil.
2. **A strict box can be left with unchecked text and no rejection.** Type "p", and answer with Paris and Parma. Type "a", poll, and press Down. Answer with "Pa" alone, and `leave()`. The field is "pa", and nothing is accepted, rejected or being checked. A form that only looks at `rejection` would let it through.
3. **A strict box can pick one of two matches without saying so.** Type "springfield", and answer with two Springfields. Tab accepts the first, where leaving rejects the text as ambiguous. A completion's stale option is accepted too, even after the newer lookup has failed.
4. **A check can reject a real option.** It says `:no_match` if Pen is on a page that wasn't fetched. It says `:lookup_failed` if Pen is listed on the first page, but the second was asked for and fails again.
5. **Ignoring case doesn't cover German ß or Turkish i.** A strict box rejects "STRASSE" for Straße, and "izmir" for İzmir, as `:no_match`. It also rejects "ΑΘΗΝΑ" for Αθήνα, since Greek capitals drop the accent. README.md doesn't give these limits.
6. **Enter can accept other text than the field shows.** Preview "pen", and let results rename its id to Peg. The field still says "pen", and Enter accepts Peg. A source that uses row numbers as ids would do this often.
7. **One kind of deletion still completes.** A keyboard that reports "par[is]" to "pari" as typing gets "pari[s]".
8. **A box can take another box's answer.** With "ab" typed, it listed the Xenon that another box had asked for with "x".

## 2027-01-06, at bcdb739
This second review of the same code looked where the first didn't, again from a separate program.
- **Known answers.** In 5,000 sessions with up to three groups and answers out of order, leaving a strict box gave the verdict that its catalog called for. In 500 more, Down reached every option once and in order, through late, empty and overlapping pages.
- **Widgets.** 2,000 sessions went the same way, call for call, with the box's own edits as with a pretend widget that made them itself and echoed every change. I didn't try a real one.
- **Text.** I checked every Unicode 14 character against its other cases and its composed and decomposed forms. The only misses were Turkish ı, a Greek iota subscript, and letters that become two, such as ß and ﬁ (gap 5 above). Left, Right, Backspace and Delete agreed on where characters end in 20,000 odd texts.
- **Callers.** A program that adds the package can be released, and `stet prove deps` passes there. Values that can't be copied, NaN, trees and optionals all worked, and so did answering requests from several tasks.
- **Size.** Nothing panicked or took half a second with 100,000 groups, one character of 200,000 mixed accents or 100,000 joined emoji, or 10,000 options that share their first 200 letters.

### Bugs
I found no new one. Bug 1 above is still there.

### For the owner to decide
I saw each of these, and an owner could fairly have wanted it. They're numbered on from the list above, worst first.

9. **A check can accept one of several matches without saying so.** Paste "springfield" in a strict box, answer with the one in Illinois and a `next_page`, and `leave()`. Illinois is accepted, though Missouri's may be on that page. It's also accepted if a first group, such as recent places, lists it alone while the second lists both.
10. **In a strict box, a cache outranks the fresh results.** README.md says to make them two groups, with the cached ones shown first. Paste "pen" and press Enter. Answer the second group with today's Pen, and the first with an old one, and the old value is accepted. If the first fails instead, the text is rejected as `:lookup_failed`, with Pen listed in the popup.
11. **A real option that was on a later page can be accepted as free text.** Paste "p", and load two pages, Pan and then Paris. Type "a", and press Down to preview Paris. Answer "pa" with the same first page, and press Enter. The field says "Paris", but the value is `:free_text("Paris")`, with no id.
12. **A widget's or a toolkit's own events can change the outcome.** README.md warns of the last two, and says that `close` cancels a check.
    - A widget may report "pa[ris]" in two steps, first the text as "paris|" and then the selection. That makes it a preview, so `leave()` accepts Paris, which the user never picked. Without those reports it restores "pa".
    - If a toolkit calls `close()` after `leave()`, as its popup goes away, a strict box keeps "zz" with no check and no rejection.
    - An echo of "pa[ris]" that comes after Enter clears the accepted Paris, and reopens the popup.
    - With Paris previewed, `leave()` and then a click on Parma accepts Paris.
13. **A check rejects text that looks right.** It says `:no_match` for "Pen" with a space or a newline after it, as a phone's keyboard or a paste may leave. So it does for "O’Brien" against "O'Brien", and for "New York" with a no-break space.
14. **Typing on through a Hindi completion can switch to another name.** With दिल्ली and दिलशाद listed, type दि, and the first completes it. Type its next letter, ल, and the highlight goes to दिलशाद. Nor does क complete किताब. Only whole characters are compared, and NOTES.md's "begins with the typed text" doesn't say so.
15. **Left and Right are backward in Hebrew.** Left always goes toward the text's start, which is on the right there. So in a completion, the arrow that points to its end goes back to the typed part. README.md doesn't mention right-to-left text.
16. **The user can't retry a request that was lost.** If the caller never reports its failure, a check still waits a day later. Escape, Enter and `load_more` send nothing, until the text changes.
17. **An empty cursor counts as another page.** If a source ends with `next_page: ""` and starts over when it's given that, Down never gets past the last option, and fetches the first page again each time.
18. **A `delay` above 600 ms is cut short unless `max_delay` is raised too.** With `Options { delay: 1s }`, a single letter is looked up after 600 ms, though README.md gives `max_delay` as the limit "while typing goes on".
