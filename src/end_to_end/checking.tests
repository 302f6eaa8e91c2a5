// What the full report says of each kind of puzzle.
import server/scenarios { CommandResult, run_command }
import ../main { with_tool }
import ../proofreader { proofread }
import ../samples { random_pack }
import ./packs { chapter, corner, dot, example_pack, good_pack, knot, medium_pack, named }

// ## Verdicts

test "stale clues fail, and the right ones are given" with scenarios {
  expected = """
    Chapter: One (allows easy)
      FAIL  Corner (line 3): stale clues (as written: easy)
            These clues don't match the picture:
              row 2 says 1, but the picture has 0
              row 3 has no clue, but the picture has 1
              column 1 says 2, but the picture has 1 1
            To match it, write:
              rows: 2, 0, 1
              columns: 1 1, 1

    1 puzzle: 0 passed, 1 failed

    """
  with_tool(() => {
    expect run_command("", input: good_pack.replace("#.", "..\n#."))
      == CommandResult { exit_code: 1, stdout: expected }
  })
}

test "a clue that's far too long for its line is stale" with scenarios {
  huge = "{Int.max_value()} {Int.max_value()}"
  with_tool(() => {
    outcome = run_command("", input: good_pack.replace("rows: 2", "rows: {huge}"))
    expect outcome.exit_code == 1 and outcome.stdout.contains("row 1 can't be completed")
    expect outcome.stdout.contains("row 1 says {huge}, but the picture has 2\n")
  })
}

test "a puzzle that's too hard shows where the player stops, and the way on" with scenarios {
  expected = """
    Chapter: One (allows easy)
      FAIL  Knot (line 3): needs medium reasoning
            The reasoning that this chapter allows stops with 9 cells undecided (?):
                 1       5
              1  ? # ? ? ?
              2  # . ? ? .
              3  . # . . #
              4  # . . # .
              5  ? # ? # ?
            The next step is medium, in row 5 (clue 1 2):
              from  ? # ? # ?
              to    . # . # #

    1 puzzle: 0 passed, 1 failed

    """
  with_tool(() => {
    expect run_command("", input: medium_pack) == CommandResult { exit_code: 1, stdout: expected }
    expect run_command("", input: medium_pack.replace("easy", "medium")).exit_code == 0
  })
}

test "a puzzle that needs hard reasoning passes only where that's allowed" with scenarios {
  comet = """
    puzzle: Comet
    rows: 3, 2, 2 1, 2, 3
    columns: 1, 1, 2 1, 4, 1 1, 1 1
    ...###
    ..##..
    ..##.#
    ...##.
    ###...
    """
  input = chapter("Dusk", :medium, [comet]) + chapter("Night", :hard, [comet, dot])
  expected = """
    Chapter: Dusk (allows medium)
      FAIL  Comet (line 3): needs hard reasoning
            The reasoning that this chapter allows stops with 19 cells undecided (?):
                 1       5
              1  ? ? ? ? ? ?
              2  . . # # . .
              3  ? ? ? # ? ?
              4  . . ? # ? .
              5  ? ? ? ? ? ?
            The next step is hard, in row 3 (clue 2 1):
              from  ? ? ? # ? ?
              to    ? ? ? # . ?

    Chapter: Night (allows hard)
      ok    Comet (line 13): hard
      ok    Dot (line 21): easy
      warn  Out of order: Comet (hard) comes before Dot (easy)

    3 puzzles: 2 passed, 1 failed, 1 warning

    """
  with_tool(() => {
    expect run_command("", input: input) == CommandResult { exit_code: 1, stdout: expected }
  })
}

test "clues that contradict each other name the line where that shows" with scenarios {
  expected = """
    Chapter: One (allows easy)
      FAIL  Corner (line 3): stale clues (as written: no solution)
            These clues don't match the picture:
              row 2 says 2, but the picture has 1
            To match it, write:
              rows: 2, 1
              columns: 2, 1
            The clues contradict each other: column 2 can't be completed.

    1 puzzle: 0 passed, 1 failed

    """
  with_tool(() => {
    expect run_command("", input: good_pack.replace("rows: 2, 1", "rows: 2, 2"))
      == CommandResult { exit_code: 1, stdout: expected }
  })
}

test "a stalled puzzle has multiple solutions only when two are shown" with scenarios {
  input = """
    chapter: One
    allows: hard
    puzzle: Slope
    rows: 3, 0, 1, 1
    columns: 1 1, 1 1, 1
    ###
    ...
    #..
    .#.
    """
  shown = """
    Chapter: One (allows hard)
      FAIL  Slope (line 3): multiple solutions
            Deduction stalls with 4 cells undecided (?):
                 1
              1  # # #
              2  . . .
              3  ? ? .
              4  ? ? .
            Both of these match the clues (@ is filled in one and blank in the other):
                 1           1
              1  # # #    1  # # #
              2  . . .    2  . . .
              3  . @ .    3  @ . .
              4  @ . .    4  . @ .

    1 puzzle: 0 passed, 1 failed

    """
  not_shown = """
    Chapter: One (allows hard)
      FAIL  Slope (line 3): needs a guess
            Deduction stalls with 4 cells undecided (?):
                 1
              1  # # #
              2  . . .
              3  ? ? .
              4  ? ? .
            The search gave up, so the number of solutions isn't known. Try a higher --guesses.

    1 puzzle: 0 passed, 1 failed

    """
  with_tool(() => {
    expect run_command("", input: input) == CommandResult { exit_code: 1, stdout: shown }
    expect run_command("--guesses 0", input: input)
      == CommandResult { exit_code: 1, stdout: not_shown }
  })
}

test "wide solutions are drawn one below the other, and tall ones line up their row numbers"
    with scenarios {
  wide = """
    puzzle: Wide
    rows: 1, 1
    columns: 1, 0, 0, 0, 0, 0, 0, 0, 0, 0, 0, 0, 0, 0, 0, 0, 0, 0, 0, 0, 1
    #....................
    ....................#
    """
  tall = "puzzle: Tall\nrows: 1, {"0, ".repeat(8)}1\ncolumns: 1, 1\n#.\n{"..\n".repeat(8)}.#"
  input = chapter("Banners", :hard, [wide, tall])
  expected = """
    Chapter: Banners (allows hard)
      FAIL  Wide (line 3): multiple solutions
            Deduction stalls with 4 cells undecided (?):
                 1       5         10        15        20
              1  ? . . . . . . . . . . . . . . . . . . . ?
              2  ? . . . . . . . . . . . . . . . . . . . ?
            Both of these match the clues (@ is filled in one and blank in the other):
                 1       5         10        15        20
              1  . . . . . . . . . . . . . . . . . . . . @
              2  @ . . . . . . . . . . . . . . . . . . . .

                 1       5         10        15        20
              1  @ . . . . . . . . . . . . . . . . . . . .
              2  . . . . . . . . . . . . . . . . . . . . @
      FAIL  Tall (line 8): multiple solutions
            Deduction stalls with 4 cells undecided (?):
                  1
               1  ? ?
               2  . .
               3  . .
               4  . .
               5  . .
               6  . .
               7  . .
               8  . .
               9  . .
              10  ? ?
            Both of these match the clues (@ is filled in one and blank in the other):
                  1          1
               1  . @     1  @ .
               2  . .     2  . .
               3  . .     3  . .
               4  . .     4  . .
               5  . .     5  . .
               6  . .     6  . .
               7  . .     7  . .
               8  . .     8  . .
               9  . .     9  . .
              10  @ .    10  . @

    2 puzzles: 0 passed, 2 failed

    """
  with_tool(() => {
    expect run_command("", input: input) == CommandResult { exit_code: 1, stdout: expected }
  })
}

test "a stalled puzzle may have just one solution, or none" with scenarios {
  heading = "chapter: A\nallows: hard\npuzzle: B\n"
  one = heading + "rows: 2, 1, 1, 2\ncolumns: 2, 1 1, 1 1\n.##\n#..\n#..\n.##"
  no_solution = heading + "rows: 1, 1, 1\ncolumns: 1, 1\n#.\n.#\n.."
  with_tool(() => {
    first = run_command("", input: one)
    expect first.exit_code == 1 and first.stdout.contains("(line 3): needs a guess\n")
    expect first.stdout.contains("There's only one solution")

    second = run_command("", input: no_solution)
    expect second.exit_code == 1 and second.stdout.contains("(as written: no solution)\n")
    expect second.stdout.contains("Every way to fill in the rest breaks a clue.")
  })
}

test "a stalled puzzle is drawn even without two solutions, and a contradiction isn't"
    with scenarios {
  hook = "puzzle: Hook\nrows: 2, 1, 1, 2\ncolumns: 2, 1 1, 1 1\n.##\n#..\n#..\n.##"
  slope = "puzzle: Slope\nrows: 1, 1, 1\ncolumns: 1, 1\n#.\n.#\n.."
  input = chapter("Odd ones", :hard, [hook, slope, corner.replace("rows: 2, 1", "rows: 2, 2")])
  expected = """
    Chapter: Odd ones (allows hard)
      FAIL  Hook (line 3): needs a guess
            Deduction stalls with 8 cells undecided (?):
                 1
              1  ? # ?
              2  ? . ?
              3  ? . ?
              4  ? # ?
            There's only one solution, but no single row or column leads any further.
      FAIL  Slope (line 10): stale clues (as written: no solution)
            These clues don't match the picture:
              row 3 says 1, but the picture has 0
            To match it, write:
              rows: 1, 1, 0
              columns: 1, 1
            Deduction stalls with 6 cells undecided (?):
                 1
              1  ? ?
              2  ? ?
              3  ? ?
            Every way to fill in the rest breaks a clue.
      FAIL  Corner (line 16): stale clues (as written: no solution)
            These clues don't match the picture:
              row 2 says 2, but the picture has 1
            To match it, write:
              rows: 2, 1
              columns: 2, 1
            The clues contradict each other: column 2 can't be completed.

    3 puzzles: 0 passed, 3 failed

    """
  with_tool(() => {
    expect run_command("", input: input) == CommandResult { exit_code: 1, stdout: expected }
  })
}

test "a new cell that only its row's clue counts leaves no solution" with scenarios {
  input = """
    chapter: One
    allows: hard
    puzzle: Slope
    rows: 2, 1, 1, 1, 1, 1, 1, 1, 1, 1
    columns: 1, 1, 1, 1, 1, 1, 1, 1, 1, 1
    ##........
    .#........
    ..#.......
    ...#......
    ....#.....
    .....#....
    ......#...
    .......#..
    ........#.
    .........#
    """
  with_tool(() => {
    output = run_command("", input: input).stdout
    expect output.lines()[1] == "  FAIL  Slope (line 3): stale clues (as written: no solution)"
    expect not output.contains("--guesses")
  })
}

// ## Warnings and names

test "puzzles and chapters that are out of order get warnings, and still pass" with scenarios {
  input = chapter("One", :hard, [knot, dot]) + chapter("Two", :easy, [corner])
  expected = """
    Chapter: One (allows hard)
      ok    Knot (line 3): medium
      ok    Dot (line 11): easy
      warn  Out of order: Knot (medium) comes before Dot (easy)

    Chapter: Two (allows easy)
      ok    Corner (line 17): easy

    warn  Chapters out of order: One (hard) comes before Two (easy)
    3 puzzles: 3 passed, 0 failed, 2 warnings

    """
  with_tool(() => {
    expect run_command("", input: input) == CommandResult { stdout: expected }
  })
}

test "a name can't send commands to the terminal" with scenarios {
  with_tool(() => {
    output = run_command("", input: good_pack.replace("ne", "\u{1b}[2J")).stdout
    expect output.contains("Chapter: O\u{FFFD}[2J") and output.contains("Cor\u{FFFD}[2Jr")
  })
}

test "a name in a warning can't send commands either" with scenarios {
  input = (
    chapter("One", :hard, [named("Corner", knot), named("Corner", dot)]) + good_pack
  ).replace("ne", "\u{1b}\u{8}\u{9b}")
  with_tool(() => {
    output = run_command("", input: input).stdout.replace("\u{FFFD}", "_")
    expect output.contains("Out of order: Cor___r (medium) comes before Cor___r (easy)\n")
    expect output.contains("Chapters out of order: O___ (hard) comes before O___ (easy)\n")
  })
}

// ## Whole packs

const example_report: [u8] = embed "../../examples/report.txt"

test "the example pack gives the example report" with scenarios {
  with_tool(() => {
    scenarios.write_file("example.txt", example_pack)
    expect run_command("example.txt")
      == CommandResult { exit_code: 1, stdout: example_report.utf8_lossy() }
  })
}

// Runs the tool on a generated pack, checks all that it does, and returns the report.
fn checked_report(seed: Int, guesses: Int?) -> Text {
  (input, chapters) = random_pack(seed)
  outcome = run_command(if guesses is some(limit) { "--guesses {limit}" } else { "" }, input: input)
  failed = proofread(outcome.stdout, chapters, may_give_up: guesses is not none)
  expect outcome.exit_code == Int(failed > 0) and outcome.stderr == ""
  outcome.stdout
}

// The generated packs have to reach every kind of thing that a report can say.
const kinds_of_line: List<Text> = [
  "): easy\n",
  "): medium\n",
  "): hard\n",
  "): needs medium reasoning",
  "): needs hard reasoning",
  "(as written: multiple solutions)",
  "The next step is hard",
  "There's only one solution",
  "Every way to fill in",
  "contradict each other",
  "has no clue",
  "no such line",
  "\n\n             1 ",  // This is one wide solution below another.
  "  Out of order",
  "Chapters out of order",
  " 0 failed",
]

test "every line of a generated pack's report is true" with scenarios {
  set_time_limit(120s)
  with_tool(() => {
    var reports = ""
    for seed in 0..100 { reports.add(checked_report(seed, none)) }
    expect kinds_of_line.filter(kind => not reports.contains(kind)) == []
  })
}

test "a report is still true when there are few guesses" (seed: u16) with scenarios {
  with_tool(() => { _ = checked_report(seed, seed % 4) })
}
