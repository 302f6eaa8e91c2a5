# Notes

## Open questions about the spec
None.

## Rules that must always hold
1. A cell is deduced only when every valid arrangement of its line agrees.
2. The solver never looks at the artwork.
3. A puzzle is said to have multiple solutions only when two different ones are shown, and both
   match its clues.
4. A clue is called stale exactly when it differs from the picture's runs.
5. A puzzle that passes has just one solution, and that's the artwork.
6. A player is said to have to guess only when no row or column can decide another cell.
7. A puzzle is called too hard exactly when the reasoning that its chapter allows can't finish it,
   and harder reasoning can. If no level can finish it, it fails too.
8. A puzzle that's retouched as suggested passes in its chapter, at the level stated, and no kept
   cell has changed.
9. No smaller permitted retouch would do, and "none found" means that no permitted one of N cells or
   fewer would. A cell is permitted if it isn't kept, and the chapter's reasoning leaves it undecided
   from the picture's own clues.
10. Saving changes nothing but what the report suggested, so a refused retouch changes nothing. It
    never overwrites a change that was made to FILE while the pack was being checked, and a save
    that fails leaves the old file whole.
11. The same puzzles pass and fail with `--brief` as without it, with the same warnings, totals, exit
    code and saved pack.

## Other rules

### Reading a pack
- A mistake in the format stops the run before any puzzle is checked, and only the first is reported.
  But a line that isn't UTF-8, or has a carriage return inside it, comes ahead of any other mistake,
  and a mistake in a picture comes ahead of a `keep:` item that may be past its edge.
- A pack with no puzzles is refused. A chapter with none is allowed, and names may repeat.
- A picture whose size differs from its clues' has stale clues, and isn't a mistake in the format.
  So has one whose clue is too long for its line, unless a number is 2^63 or more.
- A `keep:` line with nothing after it has one empty item, so it's a mistake. A range has no spaces
  in it, and may be as short as `3-3`.

### The report
- A puzzle with stale clues is still solved, from the clues as they're written, since those are what
  a player would get.
- A puzzle that stalls gets no level, and isn't also called too hard. It's headed "needs a guess" if
  it has just one solution, or if the search for solutions gives up. But if its row and column
  clues have different totals, it's said to have no solution, however few the guesses.
- Chapters are compared for order by what they allow. Only puzzles that pass are compared, each with
  the next one in its chapter that passes, so a chapter may start with an easier puzzle than the
  last one ended with.
- A run that's stopped during a long search has already written out its earlier verdicts.
- Control characters in a name are shown as U+FFFD.

### Retouching and saving
- A size that's larger than the number of permitted cells has no sets, so it's never given up on.
- A resized picture that isn't tried is refused whatever `--retouch` and `--tries` are, even if only
  its clues would have to change.
- `--save` writes FILE even if no retouch was found.
- FILE is compared by its bytes, so one that's changed and then put back counts as unchanged, and one
  that's there but can't be read isn't saved over.
