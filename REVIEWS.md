# Reviews

## 2027-01-08, at 8879c03

One bug, which is about speed. I found no wrong verdict, wrong retouch or panic.

### Bug: `--retouch` takes minutes on a large puzzle that's nearly fair

This prints a 50 by 50 puzzle, which is checked in 0.1 s and stalls with just 28 cells undecided:

    import random
    random.seed(7)
    rows = ["".join(".#"[random.random() < 0.6] for _ in range(50)) for _ in range(50)]
    def clues(lines):
        return ", ".join(" ".join(str(len(r)) for r in "".join(l).split(".") if r) for l in lines)
    print("chapter: C\nallows: hard\npuzzle: P")
    print("rows: " + clues(rows), "columns: " + clues(zip(*rows)), *rows, sep="\n")

- **Input:** that pack, with `--retouch 3` and the default `--tries`.
- **Right answer:** `Retouch: none found within 3 cells.`, in seconds. A short Python script got
  there in 1.2 s, by finding a second solution for each of the 3,682 retouched pictures. A nearly
  fair picture is what `--retouch` is for. README.md says that each set can take a whole solve, but
  the longest time that it gives is 15 s, for a larger puzzle that's mostly undecided.
- **What it did:** gave that answer after **4 min 40 s**. With `--retouch 2` it took 34 s.
- **Also seen,** with `--retouch 2` and 24 cells undecided: 80 s at 70 by 70 (seed 6, 0.62 filled),
  and 211 s at 100 by 100 (seed 14, 0.65 filled). The script took under a second on each. All three
  pictures are among the more ambiguous of 20 at their size. The slowest of 60 at 25 by 25 took 9 s.

### For the owner to decide

I saw each of these. None breaks a rule, but each could hurt a user.

1. **An edit that's made during a run is lost without a word.** I added a puzzle to the pack while
   `--retouch 0 --save pack pack` was running, and afterward it was gone. README.md warns of this,
   but a run can take minutes. Should the save be refused if the pack has changed?
2. **A pack that's cut short is mended into one that passes.** On the first 11 lines of
   examples/pack.txt, `--brief --retouch 0 --save FILE` says `only the clues, and it's easy`, and
   saves a Heart of three rows. The old clues, from which the lost rows could be worked out, are
   overwritten. NOTES.md allows a resized picture, but a brief report doesn't say that the size
   changed. Should it?
3. **The search can give up on a plain 30 by 30,** though README.md only warns of 50 by 50 or more.
   The picture was a ring, filled where a cell is at least 12 and less than 13 from the center. It
   says `Try a higher --guesses`, but 300,000 took 83 s, and the heading was still `needs a guess`.
   The puzzle rightly fails either way.
4. **`--brief` still draws the two solutions of an ambiguous puzzle,** such as Dog in
   examples/pack.txt, which its ticket leaves out. This is the open question in NOTES.md.

### What I tried

- **A model of my own,** on 1,500 generated packs (8,384 puzzles of up to 8 by 8), with and without
  `--brief`. They had stale, shuffled and resized clues, `keep:` lines, ties, small `--tries`, mixed
  line endings, byte order marks, and names and comments that look like a pack's lines. Every
  heading, warning, total, retouch, exit code and saved byte agreed.
- **15,000 damaged packs,** with huge numbers and bad bytes among them. None caused a panic.
- **Saving** in place, twice, from standard input, through good, dangling and looping links, onto a
  folder, past a file size limit, and after a closed pipe.
- **Odd input:** the same pack twice, an empty one, UTF-16, escapes in names, a file name that isn't
  UTF-8, the largest limits, and the program piped into itself.
- **Size:** 100,000 puzzles retouched and saved (7 s), lines of 20,000 cells (5 s), a filled 1000 by
  1000 (9 s), and rings, diagonals and random pictures of up to 100 by 100.
- **What README.md calls proved.** In a scratch copy, all 205 claims still held with four slips:
  saving the old picture for a retouch of several cells, writing the row clues on the `columns:`
  line, swapping `fill` and `clear`, and printing a false order warning. The program has none of
  these, but README.md's words on saving and on warnings promised more than is proved.

## 2027-01-08, at 48f2d54

No new bug. The code hasn't changed since the review above, so its bug and its questions stand.

### More on what that review found

- **Even `--retouch 1` can take over a minute, on a puzzle that has one solution.** I put nine 100 by
  100 silhouettes, each of eight random discs, in an easy chapter. Each was checked in about 0.1 s,
  but three took 67 to 89 s to say `none found within 1 cell`. Two of those were only too hard.
- **The search can give up on small puzzles:** a 20 by 20 checkerboard of 2 by 2 squares, and a random
  14 by 12 with one clue written backwards. A higher `--guesses` settled each within 5 s.

### For the owner to decide

I saw each of these. None breaks a rule, but each could hurt a user.

1. **After a resize, `keep:` protects the wrong cells.** Give Dog in examples/pack.txt `keep: 2 1`,
   the tip of its tail, and `--retouch 2` leaves that alone. Then add a blank row above the picture.
   The clues are called stale, but nothing is said of `keep:`, and the retouch is
   `clear row 3, column 1`, which is that tip. Should a resized picture with a `keep:` line get a
   warning?
2. **A comment can hide puzzles whose lines end in a bare carriage return.**
   `(head -13 examples/pack.txt; tr '\n' '\r' < examples/pack.txt) | tmp/main` prints
   `1 puzzle: 1 passed, 0 failed` and exits with 0. Six more puzzles, of which three fail, were read
   as one comment. Such files are rare, and one by itself is refused. Should a carriage return in the
   middle of a line be a mistake in the format?
3. **A stalled puzzle's `?` cells aren't all the cells that a retouch may change.** The drawing shows
   where hard reasoning stops, whatever the chapter allows, and the report doesn't say so. In an easy
   chapter, the picture `#.#..` / `.#.#.` / `#..##` / `.#..#` gets `fill row 1, column 4`, which is
   drawn as decided. One of the silhouettes had `4 cells undecided`, and then `gave up before 1 cell`
   with 5,000 tries. Should giving up say how many tries are needed?

### What I tried

- **Whole reports on larger puzzles,** against a new model: 6,000 puzzles of 9 to 15 cells a side, or
  strips of up to 23, some with a clue written backwards. I compared verdicts, boards, rulers, next
  steps, pairs of solutions, retouches of up to 4 cells with `keep:`, exit codes and saved packs. All
  agreed, but for the 14 by 12 above, where the program said that it gave up.
- **Drawn patterns:** 75 checkerboards, stripes, lattices, spirals and the like, of 15 to 60 cells a
  side (35 s at worst), and 390 pictures of 20 to 50 with a clue written backwards (27 s at worst).
  Also ambiguous strips of 1,500 by 2, and clues whose totals don't fit in 64 bits.
- **Saving** to a private file (it stays private), a hard link (the other name keeps the old pack), a
  named pipe, /dev/stdout, an open descriptor and a name of 255 bytes, and after a report that went to
  a full disk. Four runs at once saved one pack in place, 30 times over, and 30 more runs were sent a
  signal as they saved. The pack was always whole.
- **The command line:** repeated, cut-off and malformed options, two packs, `-` and empty paths.
- **Text:** packs joined without a last newline, no-break spaces, Persian, Hebrew and emoji names,
  a comment at the end of a line, and `keep:` lines that are repeated or out of place.

I couldn't try saving as a user who may not write FILE, since the review ran as root.
