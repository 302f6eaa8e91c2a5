#!/bin/sh
# Retouching a large picture has to take seconds, and not minutes.
set -e
. "$(dirname "$0")/expectations"
. "$(dirname "$0")/pictures"

# The limit is on processor time, so a busy machine doesn't reach it.
stopped_after_20_seconds() { (ulimit -t 20; "$@"); }

# Reads a picture, and prints its brief report, given the chapter's level and the most cells to
# change. A run needs about 1 s.
retouch() {
  { printf 'chapter: Finale\nallows: %s\n' "$1"; as_puzzle Mosaic; } > pack
  expect_exit 1 stopped_after_20_seconds "$PROGRAM" --brief --guesses 0 --retouch "$2" pack
  cat out
}

# This one is nearly fair, with just 28 cells undecided.
retouch hard 3 > report <<'END'
##.##########.##..##.#.####.##.#####.#####..###..#
.##.###..#.#.###..#.#....##.#####.###.###...###..#
##########..#..#....###.###########..#####..######
.##.#####...###.#.##......#######..#...#####...#..
#....##.#..##..###..#...####..#.#..########.###.#.
#######.##.####.####.##..#.##.###....##..######...
#..#..#.##..######.#####.##...###.###..##.#.##.##.
..#.#.###.##########.#######.###.#.##.##..#...####
#.###...#######..##.##################....##.#..#.
....###...#...#####.#...##..##.#.###.#..###....###
.#####...#####.#..##..###.####.#.#..#.#########.#.
.#...###.######.#.#####......#.#.#..##.####..#.###
###.##..#########..#######.##..#####...##..####...
.####.....###.#..###..######.###...###..###.##..##
##.#..##.#.##.#.####..###.####.....##..#.#######.#
.##..####.##.##..###.#..##..#.###....###..####.#..
...###.##.#####...####.###.....#.###.####.###.##..
.##...####.#.#.##..##.######.###.###.#####.##.###.
####..##.##.#.#.####..#.#####.##..##..##.#...#.##.
.#######..##.#.###.####.###.##..##########.#..####
.#....#.#..#..##.#.#.##.#######...#.##.#.##.#..#.#
.##.##.#.#..#.####.##.##.#########.##.###...###.##
.#..#.#####.##.##.#..####...#..#.######....###.##.
.#.###...#.##.....#...#.###.#.###.####....###...#.
..####.....###.######.##.#..###.#.##.#.###..###.##
#.#.##.##.#....###.#.###.##.###...###...##.###.###
..########..#.##...##.#####..#.##.#..##.##.......#
#.##...###.#..#..##.###..####.#..##.#.#.#.#######.
###..##.###...###.#...####.#.######.#####..#..#...
#..##..####.##..#.......#.#.#.###########.#.##..##
.#..#...#.##.#..#.###.####.#.####...####..#..#####
.........#.#.#.###...#..######..####.#.####..###.#
###.#.#.##.#.##....#..#.#..##..##.#.#####.#.#..##.
..###...#....##.#....#####..#...##....###.#..#..##
#..##..##..######.######.##..######..###.#....####
###.#..####.##...###..####...#....##...##.########
.#.##.#...###...##.#.###.##.####.####.#.#..######.
..##.#.#.#.###.###.####..###.###...###.#.#.#..##.#
.##.#########...#.#.#..#####.####.##.#####.#..####
#####.##.#..##.##..####.....##..##.#######.......#
.#.##..###.##.##.#############..#.#.##.#########.#
###.#.##.####.##..###....#...#...#.#.##.##...###.#
####..########.#...##.####..#.##.####..######..##.
.##.##..##.....#######..#..##.#.##.#.####.#.####.#
###...##.#.####.#####.#.#.##..#..#..#.##.##.#.####
.########.######.##.##.##..##.#.#.####.#.###.#.###
#.#.#####.#.#########.##....###..##..#.#.##...####
####.#.#.##.##..##..###.#..#.#..##.#.....##.##.#.#
..##..########..####.##.###.#.#.##..#######.######
##..#..#######.....####..##...#...##.####.###.....
END
diff - report <<'END'
Chapter: Finale (allows hard)
  FAIL  Mosaic (line 3): needs a guess
        Retouch: none found within 3 cells.

1 puzzle: 0 passed, 1 failed
Retouches: 0 found, 1 not found
END

# Silhouettes that are only too hard, or that stall, with thousands of cells undecided by easy
# reasoning. Then noise that's mostly undecided, or nearly fair. The answers were found by solving
# every retouched picture from an empty board.
{
  for seed in 1 2 3 4 5 6; do disc_picture "$seed" 100 | retouch easy 1; done
  for seed in 1 2 6 12; do random_picture "$seed" 70 62 | retouch hard 2; done
} > report
grep '^ ' report > answers
diff - answers <<'END'
  FAIL  Mosaic (line 3): needs medium reasoning
        Retouch: none found within 1 cell.
  FAIL  Mosaic (line 3): needs medium reasoning
        Retouch: none found within 1 cell.
  FAIL  Mosaic (line 3): needs medium reasoning
        Retouch: none found within 1 cell.
  FAIL  Mosaic (line 3): needs medium reasoning
        Retouch: none found within 1 cell.
  FAIL  Mosaic (line 3): needs medium reasoning
        Retouch: none found within 1 cell.
  FAIL  Mosaic (line 3): needs a guess
        Retouch: none found within 1 cell.
  FAIL  Mosaic (line 3): needs a guess
        Retouch: gave up before 2 cells. Try a higher --tries.
  FAIL  Mosaic (line 3): needs a guess
        Retouch: change 1 cell, and it's medium:
          clear row 69, column 56
  FAIL  Mosaic (line 3): needs a guess
        Retouch: change 2 cells, and it's hard:
          clear row 22, column 28
          clear row 46, column 39
  FAIL  Mosaic (line 3): needs a guess
        Retouch: none found within 2 cells.
END
