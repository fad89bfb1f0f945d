# Notes

## Rules that must always hold
1. Results for an older query never replace newer ones.
2. Late results never move the highlight off an option that is still listed.
3. Deleting text never triggers completion, neither at once nor when results arrive later.
4. Escape from a preview restores exactly what I typed, and where my caret was.
5. Results never change what I typed, a preview or what I accepted, and never reopen a popup that I closed.
6. What I accept is the option that I saw highlighted, and it stops counting once I change the text.
7. Sending a request, asking for more and a failed request never change the field or the highlight.
8. The options that I see are the ones that their source sent for that query, and an arrow previews its option's own text.
9. For as long as I'm previewing an option, it's highlighted whenever it's listed, and no other option is.
10. An arrow asks for at most one page of each group, and an empty page never asks for another by itself.

## Other rules that a user would notice
- "Ask for more" means both sending a query and fetching its next page.
- An option is its group and its id. So the highlight doesn't follow one from group to group, or go to another that only reads the same.
- A request goes back only to the box that made it.
- An older query's options stay listed, marked as stale, until newer ones arrive, even if the newer request fails. They can complete the text and be accepted.
- Text that's too short to look up closes the popup and forgets its options, and so does accepting a value.
- A closed popup asks for nothing, and the delays start afresh when typing resumes. Up or Down opens it, and moves the highlight if it has options.
- A failed request is sent again only when the popup reopens, whatever opens it, or `load_more` is called. After that, the first try's answer is still taken, but its failure is ignored.
- Only typing at the end of the text completes it. Pasting and composing with an input method don't. Nor does a widget's typing that could as well have been a deletion from the end, as from "pa[ris]" to "pari", unless it enters just one character.
- "par[is]" to "pari", reported as typing, is typing, so it completes.
- The first option that begins with the typed text completes it and is highlighted. The match ignores case, but not accents. The typed letters keep their case until the option is accepted.
- Typing on through a completion stays with the same option for as long as it matches.
- Editing a preview or a completion makes what's left of it the typed text. Moving the caret in one doesn't, so Escape still undoes it.
- If results drop a completion's option, the completion is withdrawn, and the new list may supply another. But a completion in which the caret has moved is a preview.
- If results drop a previewed option, its text stays in the field with nothing highlighted. Enter or Tab then accepts that as free text, and the arrows start from the typed text's place. Any later results that list it, on any page and even if stale, highlight it again without touching the field.
- If results rename the previewed option, the field keeps the old text, and Enter or Tab accepts the option as it's now listed.
- A preview ends, and its option is forgotten, on an edit, Up, Down, Escape, closing, accepting or a reset. Caret moves, a widget's echo and requests don't end it.
- An edit that changes neither the text nor what's selected is ignored, even if it reverses the selection, as a widget's echo may.
- A widget's edit that leaves the text as it was only moves the caret, unless the widget says that the selected text was typed, pasted or composed again.
- Backspace, Delete, Left and Right work on whole characters, as a person sees them. If a widget puts the caret inside one, they take the part on their own side.
- The arrows go from the last option to the typed text, and then to the first. Reaching a group's last option fetches its next page, and Down waits for that page at the bottom of the popup.
- Each Up or Down, even one that opens the popup, wants the next page of every group that has a `more` row and no options. That's due at once, and the highlight doesn't wait for it.
- Escape also closes the popup. Losing the focus does the same as Escape.
- With nothing highlighted, Enter accepts the field's text, even if it's empty, unless a value is accepted already. Tab does so only for a preview.
- An id that's repeated within a group is listed once, where it first came. Options with different ids are all listed, even if they read the same.
