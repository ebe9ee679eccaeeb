# Notes
## Open questions
- **What do separator sheets look like?** The spec only says that a page may have a separator code. We take it that each deed lies under a sheet of its own, with the deed's code on the front and the code and the word `back` on the back. With blank backs, one lost page would leave every back in the stack without a deed, so they aren't supported.
- **Whose counts have to agree?** We compare the fronts and backs of one deed, since its separators mark it off in both passes, after leaving out what printed numbers show was fed twice. So a miscount in one deed doesn't hold up the rest of its stack.

## Rules that always hold
1. Fronts and backs are never paired by position when their counts differ.
2. Every page ends up in exactly one deed, among the replaced pages or on the problem list.
3. A deed with a known missing page is never published as complete.
4. A spoiled scan never takes the place of a good one.
5. A crash or a power cut loses no scan, and nobody ever sees half a deed's folder.
