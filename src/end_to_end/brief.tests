// What --brief leaves out of a report, and what it keeps.
import server/scenarios { CommandResult, run_command }
import ../main { with_tool }
import ../proofreader { abridged }
import ../samples { random_pack }
import ./packs {
  chapter, corner, duck, example_pack, fish, heart, house, keeping, moon, named, slash,
}

// ## Verdicts

test "a brief report gives each puzzle just its heading" with scenarios {
  input = "// A small pack with one of each common fault.\n\n" + chapter("First steps", :easy, [
    "",
    heart,
    "",
    "// The chimney was added after the clues were written.",
    house,
    "",
    duck,
    "",
  ])
  expected = """
    Chapter: First steps (allows easy)
      ok    Heart (line 6): easy
      FAIL  House (line 16): stale clues (as written: easy)
      FAIL  Duck (line 27): needs medium reasoning

    3 puzzles: 1 passed, 2 failed

    """
  with_tool(() => {
    scenarios.write_file("pack.txt", input)
    expect run_command("--brief pack.txt") == CommandResult { exit_code: 1, stdout: expected }
  })
}

test "a brief report keeps its chapters and warnings" with scenarios {
  input = chapter("Night", :medium, [moon, fish])
    + chapter("Later", :hard, [])
    + chapter("Day", :easy, [heart])
  expected = """
    Chapter: Night (allows medium)
      ok    Moon (line 3): medium
      ok    Fish (line 13): easy
      warn  Out of order: Moon (medium) comes before Fish (easy)

    Chapter: Later (allows hard)

    Chapter: Day (allows easy)
      ok    Heart (line 25): easy

    warn  Chapters out of order: Later (hard) comes before Day (easy)
    3 puzzles: 3 passed, 0 failed, 2 warnings

    """
  with_tool(() => {
    expect run_command("--brief", input: input) == CommandResult { stdout: expected }
  })
}

test "a brief report doesn't explain a guess or a contradiction" with scenarios {
  steps = "puzzle: Steps\nrows: 2, 1 1, 1 1, 1\ncolumns: 1, 2, 1 1, 1 1\n.##.\n.#.#\n#.#.\n...#"
  input = chapter("Odd ones", :hard, [steps, heart.replace("5, 3, 1", "5, 3, 2")])
  expected = """
    Chapter: Odd ones (allows hard)
      FAIL  Steps (line 3): needs a guess
      FAIL  Heart (line 10): stale clues (as written: no solution)

    2 puzzles: 0 passed, 2 failed

    """
  with_tool(() => {
    expect run_command("--brief", input: input) == CommandResult { exit_code: 1, stdout: expected }
  })
}

test "a brief report says that a puzzle with several solutions needs a guess" with scenarios {
  input = chapter("One", :hard, [slash, corner.replace("2, 1", "1, 1")])
  expected = """
    Chapter: One (allows hard)
      FAIL  Slash (line 3): needs a guess
      FAIL  Corner (line 8): stale clues (as written: needs a guess)

    2 puzzles: 0 passed, 2 failed

    """
  with_tool(() => {
    expect run_command("--brief", input: input) == CommandResult { exit_code: 1, stdout: expected }
    expect run_command("--brief --guesses 0", input: input)
      == CommandResult { exit_code: 1, stdout: expected }
  })
}

test "a brief report of the example pack draws nothing" with scenarios {
  expected = """
    Chapter: First steps (allows easy)
      ok    Heart (line 6): easy
      FAIL  House (line 16): stale clues (as written: easy)
      FAIL  Duck (line 27): needs medium reasoning

    Chapter: Out and about (allows medium)
      ok    Moon (line 40): medium
      ok    Fish (line 51): easy
      FAIL  Dog (line 60): needs a guess
      warn  Out of order: Moon (medium) comes before Fish (easy)

    6 puzzles: 3 passed, 3 failed, 1 warning

    """
  with_tool(() => {
    expect run_command("--brief", input: example_pack)
      == CommandResult { exit_code: 1, stdout: expected }
  })
}

// ## Retouches

test "a brief retouch lists its cells, and is saved" with scenarios {
  input = "// Spring pack\n" + chapter("Town", :easy, [heart, house, keeping("2 1", duck)])
  expected = """
    Chapter: Town (allows easy)
      ok    Heart (line 4): easy
      FAIL  House (line 12): stale clues (as written: easy)
            Retouch: only the clues, and it's easy.
      FAIL  Duck (line 22): needs medium reasoning
            Retouch: change 1 cell, and it's easy:
              clear row 3, column 8

    3 puzzles: 1 passed, 2 failed
    Retouches: 2 found, 0 not found

    """
  after = """
    Chapter: Town (allows easy)
      ok    Heart (line 4): easy
      ok    House (line 12): easy
      ok    Duck (line 22): easy

    3 puzzles: 3 passed, 0 failed
    Retouches: 0 found, 0 not found

    """
  with_tool(() => {
    scenarios.write_file("pack.txt", input)
    expect run_command("--retouch 2 --brief --save out.txt pack.txt")
      == CommandResult { exit_code: 1, stdout: expected }
    expect run_command("--brief --retouch 0 out.txt") == CommandResult { stdout: after }
  })
}

test "a brief report says why there's no retouch" with scenarios {
  input = chapter("Pond", :easy, [duck, named("Drake", keeping("1-6 1-8", duck))])
  expected = """
    Chapter: Pond (allows easy)
      FAIL  Duck (line 3): needs medium reasoning
            Retouch: gave up before 1 cell. Try a higher --tries.
      FAIL  Drake (line 12): needs medium reasoning
            Retouch: none found within 1 cell.

    2 puzzles: 0 passed, 2 failed
    Retouches: 0 found, 2 not found

    """
  with_tool(() => {
    expect run_command("--brief --retouch 1 --tries 20", input: input)
      == CommandResult { exit_code: 1, stdout: expected }
  })
}

// ## Compared with a full report

test "a mistake in the format is reported in the same way with --brief" with scenarios {
  input = chapter("Pets", :easy, [heart]).replace("allows: easy", "allows: simple")
  with_tool(() => {
    outcome = run_command("--brief", input: input)
    expect outcome.exit_code == 2 and outcome.stdout == "" and outcome.stderr.contains("line 2")
    expect outcome == run_command("", input: input)
  })
}

// Runs the tool with and without --brief, compares all that it does, and returns the full report.
fn compare_with_brief(options: Str, input: Str) -> Text {
  scenarios.write_file("out.txt", "old")
  full = run_command(options, input: input)
  saved = scenarios.read_file("out.txt")

  scenarios.write_file("out.txt", "old")
  brief = run_command("--brief {options}", input: input)
  expect brief == CommandResult { ..full, stdout: abridged(full.stdout) }
  expect scenarios.read_file("out.txt") == saved
  full.stdout
}

// The full reports that are compared have to reach each of these.
const kinds_to_abridge: List<Text> = [
  "): needs hard reasoning",
  "): needs a guess",
  "): multiple solutions",
  "(as written: multiple solutions)",
  "(as written: no solution)",
  "\n\n             1 ",  // This is one wide solution below another.
  "  Out of order",
  "Chapters out of order",
  "Retouch: only the clues",
  "Retouch: change 2 cells",
  "Retouch: none found",
  "Retouch: gave up",
  "Retouch: not tried",
  " 0 failed",
]

test "--brief keeps no drawing, and the exit code and the saved pack are the same" with scenarios {
  set_time_limit(120s)
  with_tool(() => {
    var reports = ""
    for seed in 0..60 {
      (input, _) = random_pack(seed)
      guesses = if seed % 3 == 0 { "--guesses {seed % 4}" } else { "" }
      retouching = "--retouch {seed % 4} --tries {3.pow(1 + seed % 5)} --save out.txt"
      reports.add(compare_with_brief(guesses, input))
      reports.add(compare_with_brief("{guesses} {retouching}", input))
    }

    expect kinds_to_abridge.filter(kind => not reports.contains(kind)) == []
  })
}
