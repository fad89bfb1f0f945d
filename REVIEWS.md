# Reviews

## 2027-01-06, at 91f4760
I called the package from a separate program, with the README's example, the demo, and each gap that README.md and NOTES.md name. I tried several matches, stale and renamed options, answers out of order, odd settings (no groups, huge and negative delays), case and accents in several languages, and a caret inside flags, emoji and Hindi letters. In 100,000 random sessions of 80 calls, typing a listed name's last letter always highlighted it, typing never reordered the options, and nothing was left loading. No call took a second with 1,000,000 options, or with 100,000 flags or accents in the text. Nothing panicked. I didn't try a real text widget.

Below, `|` is the caret and brackets mark the selection.

### Bugs
**1. With the caret inside a character, Delete and Right can take the wrong part.** It's minor, since a widget or a pointer has to put the caret there. NOTES.md says that they then "take the part on their own side". For each row, call `reset(text)`, `select(at, at)`, and then `apply(:delete, now)` or `press(:right)`.

| Text | At | Delete should leave | It left | Right should go to | It went to |
|-|-|-|-|-|-|
| 🇳🇴🇫🇷 (Norway, France) | 4 | U+1F1F3, and 🇫🇷 whole | 🇳🇷 (Nauru): half of the next flag went too | 8 | 12, inside the next flag |
| क्षमा | 3 | कमा | कषमा | 9 | 6 |
| `"👩\u{200d}🚀x"` | 4 | 👩x | 👩🚀x | 11 | 7 |

Backspace was right at the same places, and all three were right between a letter and its accent.

### For the owner to decide
These follow README.md and NOTES.md, so they aren't bugs. I saw each one, and each could hurt a user.

1. **Typing "pen" and pressing Enter can still order a Pencil.** This is the open question in NOTES.md, and it takes only one source that returns its top few. Type "pe", and answer with Pencil. Type "n", and answer with Pencil and Pen. The field stays "pen[cil]", and Enter accepts Pencil.
   - It also happens after Pen has won. Type "p", and answer with Pencil and Pen. Type "e" and "n", polling after each, so the field is "pen|" with Pen highlighted. Answer "pe" with Pencil and Peg, and the field becomes "pen[cil]". Answer "pen" with Pencil and Pen, and Enter accepts Pencil.
2. **A strict box can be left with unchecked text and no rejection.** Type "p", and answer with Paris and Parma. Type "a", poll, and press Down. Answer with "Pa" alone, and `leave()`. The field is "pa", and nothing is accepted, rejected or being checked. A form that only looks at `rejection` would let it through.
3. **A strict box can pick one of two matches without saying so.** Type "springfield", and answer with two Springfields. Tab accepts the first, where leaving rejects the text as ambiguous. A completion's stale option is accepted too, even after the newer lookup has failed.
4. **A check can reject a real option.** It says `:no_match` if Pen is on a page that wasn't fetched. It says `:lookup_failed` if Pen is listed on the first page, but the second was asked for and fails again.
5. **Ignoring case doesn't cover German ß or Turkish i.** A strict box rejects "STRASSE" for Straße, and "izmir" for İzmir, as `:no_match`. It also rejects "ΑΘΗΝΑ" for Αθήνα, since Greek capitals drop the accent. README.md doesn't give these limits.
6. **Enter can accept other text than the field shows.** Preview "pen", and let results rename its id to Peg. The field still says "pen", and Enter accepts Peg. A source that uses row numbers as ids would do this often.
7. **One kind of deletion still completes.** A keyboard that reports "par[is]" to "pari" as typing gets "pari[s]".
8. **A box can take another box's answer.** With "ab" typed, it listed the Xenon that another box had asked for with "x".
