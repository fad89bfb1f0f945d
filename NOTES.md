# Notes
README.md explains the terms that are used here.

## Rules that must always hold
1. Results for an older query never replace newer ones.
2. Late results never move the highlight off an option that is still listed.
3. Deleting text never triggers completion, neither at once nor when results arrive later.
4. Escape from a preview restores exactly what I typed, and where my caret was.
5. Results never change a preview, and never reopen a popup that I closed. Only through a check's acceptance do they change what I typed or what I accepted, or close the popup.
6. Unless a check accepts it, the option that I accept is the one that I saw highlighted or clicked. It stops counting once I change the text.
7. Sending a request, asking for more and a failed request never change the field or the highlight.
8. The options that I see are the ones that their source sent for that query, and an arrow previews its option's own text.
9. For as long as I'm previewing an option, it's highlighted whenever it's listed, and no other option is.
10. An arrow asks for at most one page of each group, and an empty page never asks for another by itself.
11. Nothing that I do in a strict box accepts free text.
12. A check accepts only an option that was sent for the current query and matches my text, apart from white space at the ends, and never once it's cancelled or has rejected.
13. A box never has two of these at once: a waiting check, a rejection, an accepted value.
14. Right after I type the last letter of a listed option's name, no longer option completes my text.
15. Completing my text never changes what I typed or the order of the rows, and accepts nothing by itself.
16. Once a match has completed my text, results never hand the highlight to a longer option before my next edit. Rules 2 and 9 outrank this one, so a match that's renamed keeps the highlight, and an option that I'm previewing gets it back.
17. Right after I leave a strict box, its text is empty, accepted, rejected or being checked.
18. With nothing selected, Backspace, Delete, Left and Right stop at the nearest edge of a character on their own side, as I see the whole text.

## Other rules that a user would notice
### Editing and completing
- The typed letters keep their case until the option that completes them is accepted.
- Editing a preview or a completion makes what's left of it the typed text.
- An edit that changes neither the text nor what's selected is ignored, even if it reverses the selection. One that changes only the selection is a move of the caret, unless a widget says that the selected text was typed, pasted or composed again.
- If results drop a completion's option, the completion is withdrawn, and the new list may supply another.
- Any kind of caret move can restore a completion, with its selection in either direction. For a match, that's the caret at the end.

### The arrows and previews
- The arrows go from the last option to the typed text, and then to the first. From a dropped preview, they start at the typed text's place.
- Reaching a group's last option fetches its next page, and Down waits for that page at the bottom of the popup. An empty group's next page is due as soon as an arrow is pressed, and the highlight doesn't wait for it.

### The popup and its requests
- Up or Down opens the popup, and moves the highlight if it has options. Escape closes it.
- Text that's too short to look up closes the popup and forgets its options, and so does accepting a value.
- Once the popup has closed, the delays start afresh when typing resumes.
- A failed request is sent again only when the popup reopens, a check starts or `load_more` is called. After that, the first try's answer is still taken.

### Enter and Tab with nothing highlighted
- In a box that isn't strict, and outside a preview, Enter accepts the typed text even if it's empty, unless a value is accepted already. Tab only closes the popup.
- In a strict box, they do the first of these that applies:
  - In a dropped preview, they act as Escape and are handled, so Tab keeps the focus in the field.
  - If a value is accepted already, or the text is empty, they only close the popup, and are ignored.
  - They reject text that's too short, or else start a check. Enter is handled, and opens the popup for a check. Tab is ignored, and closes it. But either says so if the check accepts at once.

### A check
- Starting a check stops completion until the next edit. A later page that was wanted before is due at once too.
- The option that a check accepts keeps its own white space, and gets no preference for having exactly the typed spaces. Text that's all white space isn't empty, so it's checked, and only matches a blank option.
- An Escape that cancels a check is handled, even with the popup closed. An edit that's ignored and `load_more` don't cancel a check, and another Enter, Tab or leaving starts it again.
- A rejection leaves the field and the popup as they are.
