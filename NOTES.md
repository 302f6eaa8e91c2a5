# Notes

## Open questions about the spec
- **What counts as "out of order"?** The spec only defines "harder than the chapter allows", and that
  fails the pack. A puzzle that's harder than a later one in its chapter, or a chapter that allows
  more than a later one, gets a warning and doesn't fail it, since a breather may be deliberate.
- **Which deductions are easy?** The spec doesn't rank them. README.md defines three levels.
- **How long should the search for a second solution go on?** It can take exponential time, so it
  stops after a number of guesses that the user can change, and then says that it doesn't know.

## Rules that must always hold
1. A cell is deduced only when every valid arrangement of its line agrees.
2. The solver never looks at the artwork.
3. A puzzle is said to have multiple solutions only when two different ones are shown, and both
   match its clues.
4. A clue is called stale exactly when it differs from the picture's runs.
5. A puzzle that passes has just one solution, and that's the artwork.
6. A player is said to have to guess only when no row or column can decide another cell.
7. A puzzle is called too hard exactly when the reasoning that its chapter allows can't finish it.
