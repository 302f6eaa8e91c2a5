Chapter: First steps (allows easy)
  ok    Heart (line 6): easy
  FAIL  House (line 16): stale clues (as written: easy)
        These clues don't match the picture:
          row 2 says 3, but the picture has 4
          column 6 says 5, but the picture has 6
        To match it, write:
          rows: 1, 4, 5, 7, 1 1, 1 1 1, 5
          columns: 1, 5, 3 1, 4 2, 3 1, 6, 1
  FAIL  Duck (line 27): needs medium reasoning
        The reasoning that this chapter allows stops with 26 cells undecided (?):
             1       5
          1  ? ? # . ? ? ? ?
          2  ? # # . ? ? ? ?
          3  . # # . ? ? ? ?
          4  ? # # # # # # ?
          5  ? # # # # # ? ?
          6  ? ? # # ? ? ? ?
        The next step is medium, in column 5 (clue 3):
          from  ? ? ? # # ?
          to    . . ? # # ?

Chapter: Out and about (allows medium)
  ok    Moon (line 40): medium
  ok    Fish (line 51): easy
  FAIL  Dog (line 60): multiple solutions
        Deduction stalls with 4 cells undecided (?):
             1       5
          1  . . . . . . # . .
          2  ? ? . . . # # # #
          3  . # # # # # # . .
          4  . # # # # # . . .
          5  . # . . . # . . .
          6  ? ? . . . # . . .
        Both of these match the clues (@ is filled in one and blank in the other):
             1       5               1       5
          1  . . . . . . # . .    1  . . . . . . # . .
          2  . @ . . . # # # #    2  @ . . . . # # # #
          3  . # # # # # # . .    3  . # # # # # # . .
          4  . # # # # # . . .    4  . # # # # # . . .
          5  . # . . . # . . .    5  . # . . . # . . .
          6  @ . . . . # . . .    6  . @ . . . # . . .
  warn  Out of order: Moon (medium) comes before Fish (easy)

6 puzzles: 3 passed, 3 failed, 1 warning
