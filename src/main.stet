// faircheck [PACK]
//
// Exits with 0 if every puzzle passes, 1 if any fails, and 2 if the pack couldn't be read or saved,
// or the report couldn't be written.
import cli
import io
import system
import ./check { Verdict }
import ./destination
import ./level { Level }
import ./mend { Mend }
import ./order { Jump, Ranked }
import ./pack { Chapter, Puzzle }
import ./report { Tally }
import ./retouch { Limit, Suggestion }

// Checks that the picture puzzles in PACK, or on standard input, match their clues and can be
// solved without guessing, by the reasoning that their chapters allow.
data Options {
  pack: cli.File?,
  brief: Bool,             // leave out explanations and drawings
  guesses: Size = 10_000,  // give up on finding a stalled puzzle's solutions after N guesses
  retouch: Limit?,         // suggest the fewest cells to change in each failing puzzle, N at most
  tries: Limit = 5000,     // give up on a retouch before a size that has more than N sets of cells
  save: cli.File?,         // write the pack to FILE, with every retouch that's found
} where save is none or retouch is not none, "--save needs --retouch"

Options is cli.Cli { pack as "PACK", save as "--save FILE" }

// A check can take minutes, so stopping the run there mustn't lose anything that's been printed.
claim before check.check(_, _, _) {
  after Console.print(_) returned _ { Stdout.flush called }
}

claim before retouch.suggest(_, _, _, _) {
  after Console.print(_) returned _ { Stdout.flush called }
}

claim never uses files except [files.read, destination.save]

spec fn is_all_fair(chapter: Chapter) -> Bool {
  every puzzle in chapter.puzzles { check.is_fair(puzzle, chapter.allows) }
}

// Each of its puzzles has been through `check_puzzle`, which prints the verdict.
spec fn is_reported(chapter: Chapter) -> Bool {
  every puzzle in chapter.puzzles { check_puzzle(puzzle, chapter.allows, _) returned _ }
}

// Each of its failing puzzles has been through `retouch_puzzle`, which prints the suggestion.
spec fn has_suggestions(chapter: Chapter) -> Bool {
  every puzzle in chapter.puzzles {
    check.is_fair(puzzle, chapter.allows) or retouch_puzzle(puzzle, chapter.allows, _, _) returned _
  }
}

// The mends are the retouches that have been printed, and no others.
spec fn are_as_printed(mends: [Mend]) -> Bool {
  (every one in mends {
    any retouch_puzzle(puzzle, _, _, _) returned suggestion { mend.of(puzzle, suggestion) == one }
  })
    and every retouch_puzzle(puzzle, _, _, _) returned suggestion {
      if mend.of(puzzle, suggestion) is some(one) { mends.has(one) }
    }
}

// Prints each verdict as soon as it's reached, and adds each retouch that it suggests to `mends`.
fn check_pack(chapters: [Chapter], options: Options, edit mends: List<Mend>) -> Tally {
  claim (result.failed == 0) == every chapter in chapters { is_all_fair(chapter) }
  claim every chapter in chapters { is_reported(chapter) }
  claim options.retouch is none or every chapter in chapters { has_suggestions(chapter) }
  claim if old mends.size == 0 { are_as_printed(mends) }
  claim every jump in chapter_jumps(chapters) { Console.print(report.chapter_jump(jump)) called }

  var tally = Tally {}
  for chapter in chapters {
    check_chapter(chapter, options, edit tally, edit mends)
    Console.print("")
  }

  for jump in chapter_jumps(chapters) {
    Console.print(report.chapter_jump(jump))
    tally.out_of_order += 1
  }

  Console.print(report.summary(tally))
  if options.retouch is not none { Console.print(report.retouch_summary(tally, mends.size)) }
  tally
}

fn chapter_jumps(chapters: [Chapter]) -> List<Jump> {
  claim every at in 1..chapters.size {
    (earlier, later) = (chapters[at - 1], chapters[at])
    if earlier.allows.is_harder_than(later.allows) {
      any jump in result {
        jump.harder.name == earlier.name and jump.next.name == later.name
      }
    }
  }

  order.jumps(chapters.map(chapter => Ranked { name: chapter.name, level: chapter.allows }))
}

fn check_chapter(chapter: Chapter, options: Options, edit tally: Tally, edit mends: List<Mend>) {
  claim is_reported(chapter)
  claim options.retouch is none or has_suggestions(chapter)
  claim mends.size >= old mends.size
    and mends[..old mends.size] == old mends
    and are_as_printed(mends[old mends.size..])
  claim after order.jumps(_) returned jumps {
    every jump in jumps { Console.print(report.puzzle_jump(jump)) called }
  }

  claim if is_all_fair(chapter) {
    tally.failed == old tally.failed
  } else {
    tally.failed > old tally.failed
  }

  Console.print(report.chapter_heading(chapter))

  // A puzzle that fails has to change anyway, so only those that pass are compared for order.
  var passing = List<Ranked>()
  for puzzle in chapter.puzzles {
    verdict = check_puzzle(puzzle, chapter.allows, options)
    if verdict.passes() and verdict.play is :fair(level) {
      passing.push(Ranked { name: puzzle.name, level })
    } else if options.retouch is some(max_cells) {
      suggestion = retouch_puzzle(puzzle, chapter.allows, max_cells, options)
      if mend.of(puzzle, suggestion) is some(one) { mends.push(one) }
    }
  }

  tally.passed += passing.size
  tally.failed += chapter.puzzles.size - passing.size
  for jump in order.jumps(passing) {
    Console.print(report.puzzle_jump(jump))
    tally.out_of_order += 1
  }
}

fn check_puzzle(puzzle: Puzzle, allows: Level, options: Options) -> Verdict {
  claim result.passes() == check.is_fair(puzzle, allows)
  claim result == check.check(puzzle, allows, options.guesses)
  claim io.printed()
    == report.puzzle_lines(puzzle, result, options.brief).flat_map(line => line.bytes + "\n")

  // If this loses any output, main's last flush fails too, and reports it.
  _ = Stdout.flush()

  verdict = check.check(puzzle, allows, options.guesses)
  for line in report.puzzle_lines(puzzle, verdict, options.brief) { Console.print(line) }
  verdict
}

fn retouch_puzzle(puzzle: Puzzle, allows: Level, max_cells: Limit, options: Options) -> Suggestion {
  claim result == retouch.suggest(puzzle, allows, max_cells, options.tries)
  claim io.printed() == report.suggestion_lines(puzzle.artwork, result, options.brief)
    .flat_map(line => line.bytes + "\n")

  // This search can be long too, so the puzzle's verdict goes out first.
  _ = Stdout.flush()

  suggestion = retouch.suggest(puzzle, allows, max_cells, options.tries)
  for line in report.suggestion_lines(puzzle.artwork, suggestion, options.brief) {
    Console.print(line)
  }

  suggestion
}

fn why_not_saved(error: io.Error) -> LogLine {
  if error.reason != :changed { return "{error}" }
  system.unquoted_line("\"{error.path}\" changed during the run")
}

fn main() -> u8 {
  // Once a pack has been reported on and saved, the exit code is 0 exactly when it's all fair.
  claim if last Stdout.flush returned :failed(_) or destination.save failed _ {
    result == 2
  } else {
    every pack.parse(_) returned parsed {
      result == if every chapter in parsed { is_all_fair(chapter) } { 0 } else { 1 }
    }
  }

  // A pack is never said to pass or fail unless all of its report has been written.
  claim if result != 2 {
    pack.parse never called or after Console.print(_) returned _ { Stdout.flush returned :done }
  }

  claim if pack.parse failed _ { result == 2 and check_pack never called }

  // No puzzle is left out of the report, and each gets the guesses that the user asked for.
  claim after pack.parse(_) returned parsed {
    every chapter in parsed { is_reported(chapter) }
  }

  claim before check.check(_, _, max_guesses) {
    any cli.read<Options>(_) returned chosen { chosen.guesses == max_guesses }
  }

  // With --retouch, each failing puzzle gets a suggestion, within the limits that the user chose.
  claim after cli.read<Options>(_) returned chosen {
    after pack.parse(_) returned parsed {
      chosen.retouch is none or every chapter in parsed { has_suggestions(chapter) }
    }
  }

  claim before retouch.suggest(_, _, max_cells, max_tries) {
    any cli.read<Options>(_) returned chosen {
      chosen.retouch == max_cells and chosen.tries == max_tries
    }
  }

  // The report is brief exactly when the user asked for that.
  claim before report.puzzle_lines(_, _, is_brief) {
    any cli.read<Options>(_) returned chosen { chosen.brief == is_brief }
  }

  claim before report.suggestion_lines(_, _, is_brief) {
    any cli.read<Options>(_) returned chosen { chosen.brief == is_brief }
  }

  // What's saved is the pack that was read, with just the retouches that the written report has.
  claim before mend.mended(text, applied) {
    pack.parse(text) returned _ and are_as_printed(applied)
  }

  claim before destination.save(_, _, contents) {
    (any mend.mended(_, _) returned text { text == contents })
      and after Console.print(_) returned _ { Stdout.flush returned :done }
  }

  claim after cli.read<Options>(_) returned chosen {
    chosen.save is none or result == 2 or destination.save returned _
  }

  // The save compares FILE with what it held before the pack was read.
  claim before io.reader_or_stdin(_) {
    any cli.read<Options>(_) returned chosen { chosen.save is none or destination.look_at called }
  }

  claim before destination.save(_, compared, _) {
    every destination.look_at(_) returned found { found == compared }
  }

  // The only other way to exit with 0 is --help, which `cli.read` reports by failing.
  claim if result == 0 { pack.parse returned _ or cli.read failed _ }

  options = cli.read<Options>("faircheck") catch e { return cli.report(e) }

  // This comes first, or an edit that's made just after the pack is read would go unnoticed.
  seen = options.save.map(file => destination.look_at(file.path()))
  source = io.reader_or_stdin(options.pack?.path()).read_all() catch e {
    return io.report(2, "faircheck: {e}")
  }

  chapters = pack.parse(source) catch e {
    return io.report(
      2,
      "faircheck: line {e.line_number}: {system.unquoted_line(e.problem.message)}",
    )
  }

  var mends = List<Mend>()
  tally = check_pack(chapters, options, edit mends)
  if Stdout.flush() is :failed(reason) {
    return io.report(2, "faircheck: the report couldn't be written: {reason}")
  }

  if options.save is some(file) and seen is some(at_start) {
    destination.save(file.path(), at_start, mend.mended(source, mends)) catch e {
      return io.report(2, "faircheck: the pack couldn't be saved: {why_not_saved(e)}")
    }
  }

  if tally.failed == 0 { 0 } else { 1 }
}
