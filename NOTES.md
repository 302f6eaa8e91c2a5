# Notes

## Open questions about the spec
- **What counts as "out of order"?** The spec only defines "harder than the chapter allows", and that
  fails the pack. A puzzle that's harder than a later one in its chapter, or a chapter that allows
  more than a later one, gets a warning and doesn't fail it, since a breather may be deliberate.
  Chapters are compared only by what they allow, so one of hard puzzles can come before one of easy
  puzzles with no warning. The alternative is to compare each chapter's hardest puzzle.
- **Which deductions are easy?** The spec doesn't rank them. README.md defines three levels.
- **How long should the search for a second solution go on?** It can take exponential time, so it
  stops after a number of guesses that the user can change, and then says that it doesn't know.
  That puzzle's heading is "needs a guess", as it is for one that's known to have a single solution,
  though stale clues may have none. The alternative is a heading of its own.

## Rules that must always hold
1. A cell is deduced only when every valid arrangement of its line agrees.
2. The solver never looks at the artwork.
3. A puzzle is said to have multiple solutions only when two different ones are shown, and both
   match its clues.
4. A clue is called stale exactly when it differs from the picture's runs.
5. A puzzle that passes has just one solution, and that's the artwork.
6. A player is said to have to guess only when no row or column can decide another cell.
7. A puzzle is called too hard exactly when the reasoning that its chapter allows can't finish it,
   and harder reasoning can. If no level can finish it, it fails too.

## Other rules
- A puzzle with stale clues is still solved, from the clues as they're written, since those are what
  a player would get.
- A picture whose size differs from its clues' has stale clues, and isn't a mistake in the format.
  So has one whose clue is too long for its line, unless a number is 2^63 or more.
- A mistake in the format stops the run before any puzzle is checked, and only the first is reported.
- A pack with no puzzles is refused. A chapter with none is allowed, and names may repeat.
- A puzzle that has one solution still fails if it takes more than one line at a time to find it.
- A puzzle that stalls gets no level, and isn't also called too hard.
- Only puzzles that pass are compared for order, each with the next one in its chapter that passes.
  A chapter may start with an easier puzzle than the last one ended with.
- If the report's reader goes away, as with `| head`, the run ends quietly with 141.
- Rows and columns are numbered from 1, from the top left.
- Control characters in a name are shown as U+FFFD.
