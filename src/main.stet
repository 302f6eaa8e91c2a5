// faircheck [PACK]
//
// Exits with 0 if every puzzle passes, 1 if any fails, and 2 if the pack couldn't be checked.
import cli
import io
import system
import ./check
import ./pack { Chapter }
import ./report

// Checks that the picture puzzles in PACK, or on standard input, match their clues and can be
// solved without guessing, by the reasoning that their chapters allow.
data Options {
  pack: cli.File?,
  guesses: Size = 10_000,  // give up on finding a stalled puzzle's solutions after N guesses
}

Options is cli.Cli { pack as "PACK" }

// Prints each verdict as soon as it's reached, and returns whether every puzzle passed.
fn check_pack(chapters: [Chapter], options: Options) -> Bool {
  var passed = 0, failed = 0
  for chapter in chapters {
    Console.print(report.chapter_heading(chapter))
    for puzzle in chapter.puzzles {
      verdict = check.check(puzzle, chapter.allows, options.guesses)
      if verdict.passes() { passed += 1 } else { failed += 1 }
      for line in report.puzzle_lines(puzzle, verdict) { Console.print(line) }
    }

    Console.print("")
  }

  Console.print(report.summary(passed, failed))
  failed == 0
}

fn main() -> u8 {
  options = cli.read<Options>("faircheck") catch e { return cli.report(e) }
  source = io.reader_or_stdin(options.pack?.path()).read_all() catch e {
    return io.report(2, "faircheck: {e}")
  }

  chapters = pack.parse(source) catch e {
    return io.report(
      2,
      "faircheck: line {e.line_number}: {system.unquoted_line(e.problem.message)}",
    )
  }

  if check_pack(chapters, options) { 0 } else { 1 }
}
