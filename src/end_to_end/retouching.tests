// What --retouch suggests, and when it doesn't try.
import server/scenarios { CommandResult, run_command }
import ../check { Verdict }
import ../main { with_tool }
import ../pack { Puzzle }
import ../proofreader { without_retouches }
import ../retouch { Suggestion }
import ../retoucher
import ../samples { model_clues, random_pack }
import ./packs { chapter, dog, duck, good_pack, heart, house, keeping, medium_pack, named, slash }

// ## Suggestions

test "only a puzzle that fails gets a retouch" with scenarios {
  input = chapter("Pets", :medium, [heart, dog])
  expected = """
    Chapter: Pets (allows medium)
      ok    Heart (line 3): easy
      FAIL  Dog (line 11): multiple solutions
            Deduction stalls with 4 cells undecided (?):
                 1       5
              1  . . . . . . # . .
              2  ? ? . . . # # # #
              3  . # # # # # # . .
              4  . # # # # # . . .
              5  . # . . . # . . .
              6  ? ? . . . # . . .
            Both of these match the clues (@ is filled in one and blank in the other):
                 1       5               1       5
              1  . . . . . . # . .    1  . . . . . . # . .
              2  . @ . . . # # # #    2  @ . . . . # # # #
              3  . # # # # # # . .    3  . # # # # # # . .
              4  . # # # # # . . .    4  . # # # # # . . .
              5  . # . . . # . . .    5  . # . . . # . . .
              6  @ . . . . # . . .    6  . @ . . . # . . .
            Retouch: change 1 cell, and it's easy:
              clear row 2, column 1
                 1       5
              1  . . . . . . # . .
              2  - . . . . # # # #
              3  . # # # # # # . .
              4  . # # # # # . . .
              5  . # . . . # . . .
              6  . # . . . # . . .
              rows: 1, 4, 6, 5, 1 1, 1 1
              columns: 0, 4, 2, 2, 2, 5, 3, 1, 1

    2 puzzles: 1 passed, 1 failed
    Retouches: 1 found, 0 not found

    """
  with_tool(() => {
    expect run_command("--retouch 1", input: input)
      == CommandResult { exit_code: 1, stdout: expected }
  })
}

test "a retouch leaves kept cells alone, and may change one that harder reasoning decides"
    with scenarios {
  input = chapter("Pets", :easy, [
    keeping("2 1, 4-6 1-2", dog),
    keeping("1-3 1-3, 2 1", duck),
    keeping("1-2 1-2", slash),
  ])
  expected = """
    Chapter: Pets (allows easy)
      FAIL  Dog (line 3): multiple solutions
            Deduction stalls with 4 cells undecided (?):
                 1       5
              1  . . . . . . # . .
              2  ? ? . . . # # # #
              3  . # # # # # # . .
              4  . # # # # # . . .
              5  . # . . . # . . .
              6  ? ? . . . # . . .
            Both of these match the clues (@ is filled in one and blank in the other):
                 1       5               1       5
              1  . . . . . . # . .    1  . . . . . . # . .
              2  . @ . . . # # # #    2  @ . . . . # # # #
              3  . # # # # # # . .    3  . # # # # # # . .
              4  . # # # # # . . .    4  . # # # # # . . .
              5  . # . . . # . . .    5  . # . . . # . . .
              6  @ . . . . # . . .    6  . @ . . . # . . .
            Retouch: change 2 cells, and it's easy:
              clear row 1, column 7
              fill row 2, column 2
                 1       5
              1  . . . . . . - . .
              2  # + . . . # # # #
              3  . # # # # # # . .
              4  . # # # # # . . .
              5  . # . . . # . . .
              6  . # . . . # . . .
              rows: 0, 2 4, 6, 5, 1 1, 1 1
              columns: 1, 5, 2, 2, 2, 5, 2, 1, 1
      FAIL  Duck (line 13): needs medium reasoning
            The reasoning that this chapter allows stops with 26 cells undecided (?):
                 1       5
              1  ? ? # . ? ? ? ?
              2  ? # # . ? ? ? ?
              3  . # # . ? ? ? ?
              4  ? # # # # # # ?
              5  ? # # # # # ? ?
              6  ? ? # # ? ? ? ?
            The next step is medium, in column 5 (clue 3):
              from  ? ? ? # # ?
              to    . . ? # # ?
            Retouch: change 1 cell, and it's easy:
              clear row 3, column 8
                 1       5
              1  . # # . . . . .
              2  # # # . . . . .
              3  . # # . . . . -
              4  . # # # # # # #
              5  . # # # # # # .
              6  . . # # # # . .
              rows: 2, 3, 2, 7, 6, 4
              columns: 1, 5, 6, 3, 3, 3, 2, 1
      FAIL  Slash (line 23): multiple solutions
            Deduction stalls with 4 cells undecided (?):
                 1
              1  ? ?
              2  ? ?
            Both of these match the clues (@ is filled in one and blank in the other):
                 1         1
              1  . @    1  @ .
              2  @ .    2  . @
            Retouch: none found within 2 cells.

    3 puzzles: 0 passed, 3 failed
    Retouches: 2 found, 1 not found

    """
  with_tool(() => {
    expect run_command("--retouch 2", input: input)
      == CommandResult { exit_code: 1, stdout: expected }
  })
}

test "a retouch is found even if the search for solutions gives up" with scenarios {
  input = chapter("Lines", :easy, [slash])
  expected = """
    Chapter: Lines (allows easy)
      FAIL  Slash (line 3): needs a guess
            Deduction stalls with 4 cells undecided (?):
                 1
              1  ? ?
              2  ? ?
            The search gave up, so the number of solutions isn't known. Try a higher --guesses.
            Retouch: change 1 cell, and it's easy:
              clear row 1, column 1
                 1
              1  - .
              2  . #
              rows: 0, 1
              columns: 0, 1

    1 puzzle: 0 passed, 1 failed
    Retouches: 1 found, 0 not found

    """
  with_tool(() => {
    expect run_command("--guesses 0 --retouch 1", input: input)
      == CommandResult { exit_code: 1, stdout: expected }
  })
}

// ## Limits

// It stalls with 8 cells undecided, and its smallest retouch changes 2 of them.
const rubble = """
  puzzle: Rubble
  rows: 1 2, 1 1, 1, 1 2, 1 1 1
  columns: 1 1, 1 1, 0, 3, 1 1, 2 1
  .#..##
  #....#
  ...#..
  #..##.
  .#.#.#
  """

test "no retouch is found if it would take too many cells" with scenarios {
  input = chapter("Ruins", :hard, [rubble])
  expected = """
    Chapter: Ruins (allows hard)
      FAIL  Rubble (line 3): multiple solutions
            Deduction stalls with 8 cells undecided (?):
                 1       5
              1  ? ? . . # #
              2  ? ? . . . #
              3  . . . # . .
              4  ? ? . # # .
              5  ? ? . # . #
            Both of these match the clues (@ is filled in one and blank in the other):
                 1       5         1       5
              1  . # . . # #    1  . # . . # #
              2  # . . . . #    2  # . . . . #
              3  . . . # . .    3  . . . # . .
              4  . @ . # # .    4  @ . . # # .
              5  @ . . # . #    5  . @ . # . #
            Retouch: none found within 1 cell.

    1 puzzle: 0 passed, 1 failed
    Retouches: 0 found, 1 not found

    """
  with_tool(() => {
    expect run_command("--retouch 1", input: input)
      == CommandResult { exit_code: 1, stdout: expected }
  })
}

test "a retouch gives up before a size that has too many sets" with scenarios {
  stairs = "puzzle: Stairs\nrows: 1, 1, 1, 1\ncolumns: 1, 1, 1, 1\n#...\n.#..\n..#.\n...#"
  input = chapter("Ruins", :hard, [rubble, stairs])
  expected = """
    Chapter: Ruins (allows hard)
      FAIL  Rubble (line 3): multiple solutions
            Deduction stalls with 8 cells undecided (?):
                 1       5
              1  ? ? . . # #
              2  ? ? . . . #
              3  . . . # . .
              4  ? ? . # # .
              5  ? ? . # . #
            Both of these match the clues (@ is filled in one and blank in the other):
                 1       5         1       5
              1  . # . . # #    1  . # . . # #
              2  # . . . . #    2  # . . . . #
              3  . . . # . .    3  . . . # . .
              4  . @ . # # .    4  @ . . # # .
              5  @ . . # . #    5  . @ . # . #
            Retouch: change 2 cells, and it's medium:
              clear row 1, column 2
              clear row 5, column 2
                 1       5
              1  . - . . # #
              2  # . . . . #
              3  . . . # . .
              4  # . . # # .
              5  . - . # . #
              rows: 2, 1 1, 1, 1 2, 1 1
              columns: 1 1, 0, 0, 3, 1 1, 2 1
      FAIL  Stairs (line 11): multiple solutions
            Deduction stalls with 16 cells undecided (?):
                 1
              1  ? ? ? ?
              2  ? ? ? ?
              3  ? ? ? ?
              4  ? ? ? ?
            Both of these match the clues (@ is filled in one and blank in the other):
                 1             1
              1  . . @ .    1  . . . @
              2  . . . @    2  . . @ .
              3  . # . .    3  . # . .
              4  # . . .    4  # . . .
            Retouch: gave up before 2 cells. Try a higher --tries.

    2 puzzles: 0 passed, 2 failed
    Retouches: 1 found, 1 not found

    """
  with_tool(() => {
    expect run_command("--retouch 3 --tries 28", input: input)
      == CommandResult { exit_code: 1, stdout: expected }
  })
}

test "the limits on a retouch start at 0" with scenarios {
  with_tool(() => {
    expect run_command("--retouch 0", input: good_pack.replace("#.", "##")).stdout
      .contains("\n        Retouch: only the clues, and it's easy.\n\n")
    expect run_command("--retouch 0", input: medium_pack).stdout
      .contains(" Retouch: none found within 0 cells.\n")
    expect run_command("--retouch {Int.max_value()} --tries 0", input: medium_pack).stdout
      .contains(" Retouch: gave up before 1 cell. Try a higher --tries.\n")
    for options in ["--retouch -1", "--retouch x", "--retouch 1 --tries -1"] {
      expect run_command("{options} pack.txt") is CommandResult { exit_code: 2, stdout: "", .. }
    }
  })
}

test "--tries does nothing by itself" with scenarios {
  with_tool(() => {
    expect run_command("--tries 0", input: medium_pack) == run_command("", input: medium_pack)
  })
}

// ## Resized pictures

test "a picture that was cut short isn't retouched, and keeps its clues when the pack is saved"
    with scenarios {
  cut_short = heart.trim_suffix("\n.###.\n..#..")
  input = chapter("Town", :easy, [house, cut_short])
  brief = """
    Chapter: Town (allows easy)
      FAIL  House (line 3): stale clues (as written: easy)
            Retouch: only the clues, and it's easy.
      FAIL  Heart (line 13): stale clues (as written: easy)
            Retouch: not tried, since the picture isn't the size of its clues.

    2 puzzles: 0 passed, 2 failed
    Retouches: 1 found, 1 not found

    """
  after = """
    Chapter: Town (allows easy)
      ok    House (line 3): easy
      FAIL  Heart (line 13): stale clues (as written: easy)
            These clues don't match the picture:
              row 4 says 3, but the picture has no such line
              row 5 says 1, but the picture has no such line
              column 2 says 4, but the picture has 3
              column 3 says 4, but the picture has 2
              column 4 says 4, but the picture has 3
            To match it, write:
              rows: 1 1, 5, 5
              columns: 2, 3, 2, 3, 2
            Retouch: not tried, since the picture isn't the size of its clues.

    2 puzzles: 1 passed, 1 failed
    Retouches: 0 found, 1 not found

    """
  with_tool(() => {
    scenarios.write_file("pack.txt", input)
    expect run_command("--brief --retouch 0 --save pack.txt pack.txt")
      == CommandResult { exit_code: 1, stdout: brief }
    expect scenarios.read_file("pack.txt")
      == input.replace("rows: 1, 3, 5", "rows: 1, 4, 5").replace("3 1, 5, 1", "3 1, 6, 1")
    expect run_command("--retouch 1 pack.txt") == CommandResult { exit_code: 1, stdout: after }
  })
}

test "a resized picture is retouched only if it just grew, and has no keep line" with scenarios {
  taller = dog.replace("......#..", ".........\n......#..")
  narrower = taller.lines().map(line => if line.has(':') { line } else { line[..8] }).join("\n")
  input = chapter("Pets", :medium, [
    named("Taller, kept", keeping("2 1", taller)),
    named("Taller", taller),
    named("Taller and narrower", narrower),
    named("Same size, kept", keeping("2 1", dog)),
  ])
  expected = """
    Chapter: Pets (allows medium)
      FAIL  Taller, kept (line 3): stale clues (as written: needs a guess)
            Retouch: not tried, since the picture isn't the size of its clues.
      FAIL  Taller (line 14): stale clues (as written: needs a guess)
            Retouch: change 1 cell, and it's easy:
              clear row 3, column 1
      FAIL  Taller and narrower (line 24): stale clues (as written: needs a guess)
            Retouch: not tried, since the picture isn't the size of its clues.
      FAIL  Same size, kept (line 34): needs a guess
            Retouch: change 1 cell, and it's medium:
              fill row 2, column 2

    4 puzzles: 0 passed, 4 failed
    Retouches: 2 found, 2 not found

    """
  with_tool(() => {
    expect run_command("--brief --retouch 2", input: input)
      == CommandResult { exit_code: 1, stdout: expected }
  })
}

test "whichever way a picture is resized, it's either refused and saved as it was, or mended"
    with scenarios {
  (height, width, keep_line) = (each(2..=4), each(2..=4), each("", "keep: 1 1\n"))
  opening = "chapter: A\nallows: easy\npuzzle: B\n"
  picture = keep_line + ("#".repeat(width) + "\n").repeat(height)
  input = opening + "rows: 1,1,  1\ncolumns: 0,3,0\n" + picture
  is_refused = height < 3 or width < 3 or (keep_line != "" and (height, width) != (3, 3))
  with_tool(() => {
    report = run_command("--retouch 1 --save out.txt", input: input).stdout
    if is_refused {
      expect report.contains(
        " Retouch: not tried, since the picture isn't the size of its clues.\n"
      )
      expect report.ends_with("Retouches: 0 found, 1 not found\n")
      expect scenarios.read_file("out.txt") == input
    } else {
      expect report.ends_with("Retouches: 1 found, 0 not found\n")
      expect run_command("out.txt").exit_code == 0
    }
  })
}

// ## Compared with the model

test "a generated pack is retouched and saved as the model says, with the same verdicts"
    with scenarios {
  set_time_limit(120s)
  seed = each(0..40)
  (max_cells, max_tries) = (seed % 4, 3.pow(1 + seed % 5))
  (input, chapters) = random_pack(seed)

  var mended = chapters, suggestions = List<(Puzzle, Suggestion)>()
  for edit chapter in mended {
    for edit puzzle in chapter.puzzles {
      if check.check(puzzle, chapter.allows, 0).passes() { continue }
      suggestion = retoucher.suggest(puzzle, chapter.allows, max_cells, max_tries)
      suggestions.push((puzzle, suggestion))
      if suggestion is :found(found) {
        puzzle.artwork = found.picture
        puzzle.clues = model_clues(found.picture.rows)
        expect check.check(puzzle, chapter.allows, 0)
          == Verdict { stale: [], play: :fair(found.level) }
      }
    }
  }

  with_tool(() => {
    outcome = run_command("--retouch {max_cells} --tries {max_tries} --save out.txt", input: input)
    expect CommandResult { ..outcome, stdout: without_retouches(outcome.stdout, suggestions) }
      == run_command("", input: input)
    expect scenarios.read_file("out.txt") is some(saved) and pack.parse(saved) == mended
  })
}
