// A small pack with one of each common fault.

chapter: First steps
allows: easy

puzzle: Heart
rows: 1 1, 5, 5, 3, 1
columns: 2, 4, 4, 4, 2
.#.#.
#####
#####
.###.
..#..

// The chimney was added after the clues were written.
puzzle: House
rows: 1, 3, 5, 7, 1 1, 1 1 1, 5
columns: 1, 5, 3 1, 4 2, 3 1, 5, 1
...#...
..####.
.#####.
#######
.#...#.
.#.#.#.
.#####.

puzzle: Duck
rows: 2, 3, 2 1, 7, 6, 4
columns: 1, 5, 6, 3, 3, 3, 2, 2
.##.....
###.....
.##....#
.#######
.######.
..####..

chapter: Out and about
allows: medium

puzzle: Moon
rows: 3, 3, 3, 3, 4 1, 5, 3
columns: 3, 5, 7, 2 3, 1 2, 1, 1
..###..
.###...
###....
###....
####..#
.#####.
..###..

puzzle: Fish
rows: 4 1, 6 2, 2 6, 6 2, 4 1
columns: 1, 3, 2 2, 5, 5, 5, 3, 1, 3, 2 2
..####...#
.######.##
##.######.
.######.##
..####...#

puzzle: Dog
rows: 1, 1 4, 6, 5, 1 1, 1 1
columns: 1, 4, 2, 2, 2, 5, 3, 1, 1
......#..
#....####
.######..
.#####...
.#...#...
.#...#...
