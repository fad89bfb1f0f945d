# Notes

## Open questions about the spec
- "When to ask for more" could mean when to send a query, or when to fetch its next page. The package does both.
- The spec doesn't say what happens when late results drop the highlighted option. A preview stays in the field with nothing highlighted, since the user may be about to edit it, and Enter then accepts it as plain text. A completion is withdrawn, and the new list may supply another.
- The spec doesn't say what makes two options the same one. Here it's the same group and the same id, since two sources may use one id for different things.

## Rules that must always hold
1. Results for an older query never replace newer ones.
2. Late results never move the highlight off an option that is still listed.
3. Deleting text never triggers completion, neither at once nor when results arrive later.
4. Escape from a preview restores exactly what I typed, and where my caret was.
5. Results never change what I typed, a preview or what I accepted, and never reopen a popup that I closed.
6. What I accept is the option that I saw highlighted, and it stops counting once I change the text.
