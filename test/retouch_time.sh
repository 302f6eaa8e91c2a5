#!/bin/sh
# Retouching a large picture has to take seconds, and not minutes.
set -e
. "$(dirname "$0")/pictures"

# Reads a picture, and prints its brief report, given the chapter's level and the most cells to
# change. Each run needs 1 or 2 s. Its limit counts processor time, which a busy machine doesn't use up.
retouch() {
  { printf 'chapter: Finale\nallows: %s\n' "$1"; as_puzzle Mosaic; } > pack
  code=0
  (ulimit -t 20; "$PROGRAM" --brief --retouch "$2" pack) || code=$?
  test "$code" = 1 || { echo "the run exited with $code, or was stopped after 20 s" >&2; exit 1; }
}

# This one is nearly fair, with just 28 cells undecided.
retouch hard 3 > out <<'END'
##.##########.##..##.#.####.##.#####.#####..###..#
.##.###..#.#.###..#.#....##.#####.###.###...###..#
##########..#..#....###.###########..#####..######
.##.#####...###.#.##......#######..#...#####...#..
#....##.#..##..###..#...####..#.#..########.###.#.
#######.##.####.####.##..#.##.###....##..######...
#..#..#.##..######.#####.##...###.###..##.#.##.##.
..#.#.###.##########.#######.###.#.##.##..#...####
#.###...#######..##.##################....##.#..#.
....###...#...#####.#...##..##.#.###.#..###....###
.#####...#####.#..##..###.####.#.#..#.#########.#.
.#...###.######.#.#####......#.#.#..##.####..#.###
###.##..#########..#######.##..#####...##..####...
.####.....###.#..###..######.###...###..###.##..##
##.#..##.#.##.#.####..###.####.....##..#.#######.#
.##..####.##.##..###.#..##..#.###....###..####.#..
...###.##.#####...####.###.....#.###.####.###.##..
.##...####.#.#.##..##.######.###.###.#####.##.###.
####..##.##.#.#.####..#.#####.##..##..##.#...#.##.
.#######..##.#.###.####.###.##..##########.#..####
.#....#.#..#..##.#.#.##.#######...#.##.#.##.#..#.#
.##.##.#.#..#.####.##.##.#########.##.###...###.##
.#..#.#####.##.##.#..####...#..#.######....###.##.
.#.###...#.##.....#...#.###.#.###.####....###...#.
..####.....###.######.##.#..###.#.##.#.###..###.##
#.#.##.##.#....###.#.###.##.###...###...##.###.###
..########..#.##...##.#####..#.##.#..##.##.......#
#.##...###.#..#..##.###..####.#..##.#.#.#.#######.
###..##.###...###.#...####.#.######.#####..#..#...
#..##..####.##..#.......#.#.#.###########.#.##..##
.#..#...#.##.#..#.###.####.#.####...####..#..#####
.........#.#.#.###...#..######..####.#.####..###.#
###.#.#.##.#.##....#..#.#..##..##.#.#####.#.#..##.
..###...#....##.#....#####..#...##....###.#..#..##
#..##..##..######.######.##..######..###.#....####
###.#..####.##...###..####...#....##...##.########
.#.##.#...###...##.#.###.##.####.####.#.#..######.
..##.#.#.#.###.###.####..###.###...###.#.#.#..##.#
.##.#########...#.#.#..#####.####.##.#####.#..####
#####.##.#..##.##..####.....##..##.#######.......#
.#.##..###.##.##.#############..#.#.##.#########.#
###.#.##.####.##..###....#...#...#.#.##.##...###.#
####..########.#...##.####..#.##.####..######..##.
.##.##..##.....#######..#..##.#.##.#.####.#.####.#
###...##.#.####.#####.#.#.##..#..#..#.##.##.#.####
.########.######.##.##.##..##.#.#.####.#.###.#.###
#.#.#####.#.#########.##....###..##..#.#.##...####
####.#.#.##.##..##..###.#..#.#..##.#.....##.##.#.#
..##..########..####.##.###.#.#.##..#######.######
##..#..#######.....####..##...#...##.####.###.....
END
diff - out <<'END'
Chapter: Finale (allows hard)
  FAIL  Mosaic (line 3): needs a guess
        Retouch: none found within 3 cells.

1 puzzle: 0 passed, 1 failed
Retouches: 0 found, 1 not found
END
