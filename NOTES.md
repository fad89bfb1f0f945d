# Notes

## Rules that must always hold
1. Results for an older query never replace newer ones.
2. Late results never move the highlight off an option that is still listed.
3. Deleting text never triggers completion, neither at once nor when results arrive later.
4. Escape from a preview restores exactly what I typed, and where my caret was.
5. Results never change a preview, and never reopen a popup that I closed. Only through a check's acceptance do they change what I typed or what I accepted, or close the popup.
6. Unless a check accepts it, the option that I accept is the one that I saw highlighted or clicked. It stops counting once I change the text.
7. Sending a request, asking for more and a failed request never change the field or the highlight.
8. The options that I see are the ones that their source sent for that query, and an arrow previews its option's own text.
9. For as long as I'm previewing an option, it's highlighted whenever it's listed, and no other option is.
10. An arrow asks for at most one page of each group, and an empty page never asks for another by itself.
11. Nothing that I do in a strict box accepts free text.
12. A check accepts only an option that was sent for the current query and matches my text, apart from white space at the ends, and never once it's cancelled or has rejected.
13. A box never has two of these at once: a waiting check, a rejection, an accepted value.
14. Right after I type the last letter of a listed option's name, no longer option completes my text.
15. Preferring a match never changes what I typed or the order of the rows, and accepts nothing by itself.
16. Once a match has completed my text, results never hand the highlight to a longer option before my next edit. Rules 2 and 9 outrank this one, so a match that's renamed keeps the highlight, and an option that I'm previewing gets it back.
17. Right after I leave a strict box, its text is empty, accepted, rejected or being checked.
18. With nothing selected, Backspace, Delete, Left and Right stop at the nearest edge of a character on their own side, as I see the whole text.

## Other rules that a user would notice
- "Ask for more" means both sending a query and fetching its next page.
- An option is its group and its id. So the highlight doesn't follow one from group to group, or go to another that only reads the same.
- A request goes back only to the box that made it.
- An older query's options stay listed, marked as stale, until newer ones arrive, even if the newer request fails. They can complete the text and be accepted.
- Text that's too short to look up closes the popup and forgets its options, and so does accepting a value.
- A closed popup asks only during a check, and the delays start afresh when typing resumes. Up or Down opens it, and moves the highlight if it has options.
- A failed request is sent again only when the popup reopens, whatever opens it, a check starts or `load_more` is called. After that, the first try's answer is still taken, but its failure is ignored.
- Only typing at the end of the text completes it. Pasting and composing with an input method don't. Nor does a widget's typing that could as well have been a deletion from the end, as from "pa[ris]" to "pari", unless it enters just one character.
- "par[is]" to "pari", reported as typing, is typing, so it completes.
- An option matches if its whole text is the typed text, and may complete it if it begins with it. Both ignore case, but not accents.
- The option that completes the text is highlighted. The typed letters keep their case until it's accepted, so a match adds and selects nothing.
- Typing completes with a match if there is one, in any group, on any page and even if stale. Of several, the highlighted one stays, or else the first in the popup wins.
- With no match, typing on stays with the highlighted option for as long as it begins with the typed text. Otherwise the first that does completes it.
- Results pick an option in the same way, but only if none was highlighted or they drop the one that was (rule 2).
- Once a match has completed the text, results pick only a match until the next edit. While none is listed, the field is the typed text, with nothing highlighted.
- Editing a preview or a completion makes what's left of it the typed text. Moving the caret in one doesn't, so Escape still undoes it.
- If results drop a completion's option, the completion is withdrawn, and the new list may supply another. But a completion in which the caret has moved is a preview.
- If a later caret move of any kind puts back that completion's selection, in either direction, it's that completion again, as though the caret had never moved. For a match, that's the caret at the end. It stays a preview if the box has taken an answer in between, but a refused answer or a failure doesn't count. A preview made by Up or Down never becomes a completion.
- If results drop a previewed option, its text stays in the field with nothing highlighted. Unless the box is strict, Enter or Tab then accepts that as free text. The arrows start from the typed text's place. Any later results that list it, on any page and even if stale, highlight it again without touching the field.
- If results rename the previewed option, the field keeps the old text, and Enter or Tab accepts the option as it's now listed.
- A preview ends, and its option is forgotten, on an edit, Up, Down, Escape, closing, leaving, accepting or a reset. A widget's echo and requests don't end it, and a caret move only does by restoring a completion.
- An edit that changes neither the text nor what's selected is ignored, even if it reverses the selection, as a widget's echo may.
- A widget's edit that leaves the text as it was only moves the caret, unless the widget says that the selected text was typed, pasted or composed again.
- The arrows go from the last option to the typed text, and then to the first. Reaching a group's last option fetches its next page, and Down waits for that page at the bottom of the popup.
- Each Up or Down, even one that opens the popup, wants the next page of every group that has a `more` row and no options. That's due at once, and the highlight doesn't wait for it.
- Escape also closes the popup.
- Closing a popup that's already closed changes nothing.
- Leaving the field accepts a previewed option that's highlighted, including a completion in which the caret has moved. Otherwise it restores the typed text and closes the popup.
- In a box that isn't strict, with nothing highlighted, Enter accepts the field's text, even if it's empty, unless a value is accepted already. Tab does so only for a preview.
- An id that's repeated within a group is listed once, where it first came. Options with different ids are all listed, even if they read the same.

### A strict box
- A box isn't strict by default. The program can still give a strict one any value, even free text.
- With nothing highlighted, Enter and Tab do the first of these that applies:
  - In a preview whose option was dropped, they act as Escape, and are handled, so Tab keeps the focus in the field.
  - If a value is accepted already, or the text is empty, they only close the popup, and are ignored.
  - Text that's too short to look up is rejected as too short. Enter is handled, and Tab is ignored.
  - They start a check. Enter opens the popup and is handled, and Tab closes it and is ignored, but either says so if the check accepts at once.
- Leaving, if it accepts no preview, treats the typed text as Tab would outside a preview, even if it left one whose option was dropped.
- When a check starts, whatever is unsent or has failed is due at once, even a later page that was wanted before. Nothing awaited is sent twice, and the check itself wants no further page. Completion stops until the next edit.
- A check ignores any Unicode white space at both ends of the typed text and of each option's text. Options that then read the same in one group are ambiguous, even if one has exactly the typed spaces. The accepted option keeps its own.
- Text that's all white space isn't empty. It's checked, and only matches a blank option.
- In a check, stale options never count as matches.
- At its start, and after each answer or failure, a check goes by the first group that is loading on any page (it waits), has failed (lookup failed), lists one match (accepted, as if clicked) or lists several (ambiguous). With no such group, the text is rejected as no match.
- An edit, Up, Down, Escape, closing an open popup, accepting or a reset cancels a check, with no verdict. That Escape is handled, even with the popup closed. Caret moves, a widget's echo, an edit that's ignored, opening and `load_more` don't cancel it. Another Enter, Tab or leaving starts it again.
- A rejection ends the check, and leaves the field and the popup as they are. It lasts until the typed text changes, a value is accepted, another check starts or the box is reset.
