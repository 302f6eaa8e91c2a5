// Goes through a pack's puzzles in order, and prints the report as it goes.
import io
import ./brief
import ./check { Verdict }
import ./level { Level }
import ./mend { Mend }
import ./options { Options }
import ./order { Jump, Ranked }
import ./pack { Chapter, Puzzle }
import ./report { Tally }
import ./retouch { Limit, Suggestion }

pub spec fn is_all_fair(chapter: Chapter) -> Bool {
  every puzzle in chapter.puzzles { check.is_fair(puzzle, chapter.allows) }
}

// Each of its puzzles has been through `check_puzzle`, which prints the verdict.
pub spec fn is_reported(chapter: Chapter) -> Bool {
  every puzzle in chapter.puzzles { check_puzzle(puzzle, chapter.allows, _) returned _ }
}

// Each of its failing puzzles has been through `retouch_puzzle`, which prints the suggestion.
pub spec fn has_suggestions(chapter: Chapter) -> Bool {
  every puzzle in chapter.puzzles {
    check.is_fair(puzzle, chapter.allows) or retouch_puzzle(puzzle, chapter.allows, _, _) returned _
  }
}

// The mends are the retouches that have been printed, and no others.
pub spec fn are_as_printed(mends: [Mend]) -> Bool {
  (every one in mends {
    any retouch_puzzle(puzzle, _, _, _) returned suggestion { mend.of(puzzle, suggestion) == one }
  })
    and every retouch_puzzle(puzzle, _, _, _) returned suggestion {
      if mend.of(puzzle, suggestion) is some(one) { mends.has(one) }
    }
}

// Prints each verdict as soon as it's reached, and adds each retouch that it suggests to `mends`.
pub fn check_pack(chapters: [Chapter], options: Options, edit mends: List<Mend>) -> Tally {
  claim (result.failed == 0) == every chapter in chapters { is_all_fair(chapter) }
  claim every chapter in chapters { is_reported(chapter) }
  claim options.retouch is none or every chapter in chapters { has_suggestions(chapter) }
  claim result.retouched == mends.size - old mends.size
  claim if old mends.size == 0 { are_as_printed(mends) }
  claim every jump in chapter_jumps(chapters) { Console.print(report.chapter_jump(jump)) called }

  var tally = Tally {}
  for chapter in chapters {
    check_chapter(chapter, options, edit tally, edit mends)
    Console.print("")
  }

  for jump in chapter_jumps(chapters) {
    Console.print(report.chapter_jump(jump))
    tally.out_of_order += 1
  }

  Console.print(report.summary(tally))
  if options.retouch is not none { Console.print(report.retouch_summary(tally)) }
  tally
}

fn chapter_jumps(chapters: [Chapter]) -> List<Jump> {
  claim every at in 1..chapters.size {
    (earlier, later) = (chapters[at - 1], chapters[at])
    if earlier.allows.is_harder_than(later.allows) {
      any jump in result {
        jump.harder.name == earlier.name and jump.next.name == later.name
      }
    }
  }

  order.jumps(chapters.map(chapter => Ranked { name: chapter.name, level: chapter.allows }))
}

fn check_chapter(chapter: Chapter, options: Options, edit tally: Tally, edit mends: List<Mend>) {
  claim is_reported(chapter)
  claim options.retouch is none or has_suggestions(chapter)
  claim mends.size >= old mends.size
    and mends[..old mends.size] == old mends
    and are_as_printed(mends[old mends.size..])
  claim tally.retouched - old tally.retouched == mends.size - old mends.size
  claim after order.jumps(_) returned jumps {
    every jump in jumps { Console.print(report.puzzle_jump(jump)) called }
  }

  claim if is_all_fair(chapter) {
    tally.failed == old tally.failed
  } else {
    tally.failed > old tally.failed
  }

  Console.print(report.chapter_heading(chapter))

  // A puzzle that fails has to change anyway, so only those that pass are compared for order.
  var passing = List<Ranked>()
  for puzzle in chapter.puzzles {
    verdict = check_puzzle(puzzle, chapter.allows, options)
    if verdict.passes() and verdict.play is :fair(level) {
      passing.push(Ranked { name: puzzle.name, level })
    } else if options.retouch is some(max_cells) {
      suggestion = retouch_puzzle(puzzle, chapter.allows, max_cells, options)
      if mend.of(puzzle, suggestion) is some(one) {
        mends.push(one)
        tally.retouched += 1
      }
    }
  }

  tally.passed += passing.size
  tally.failed += chapter.puzzles.size - passing.size
  for jump in order.jumps(passing) {
    Console.print(report.puzzle_jump(jump))
    tally.out_of_order += 1
  }
}

fn check_puzzle(puzzle: Puzzle, allows: Level, options: Options) -> Verdict {
  claim result.passes() == check.is_fair(puzzle, allows)
  claim result == check.check(puzzle, allows, options.guesses)
  claim if options.brief {
    has_printed(brief.puzzle_lines(puzzle, result))
  } else {
    has_printed(report.puzzle_lines(puzzle, result))
  }

  // If this loses any output, main's last flush fails too, and reports it.
  _ = Stdout.flush()

  verdict = check.check(puzzle, allows, options.guesses)
  if options.brief {
    print_lines(brief.puzzle_lines(puzzle, verdict))
  } else {
    print_lines(report.puzzle_lines(puzzle, verdict))
  }

  verdict
}

fn retouch_puzzle(puzzle: Puzzle, allows: Level, max_cells: Limit, options: Options) -> Suggestion {
  claim result == retouch.suggest(puzzle, allows, max_cells, options.tries)
  claim if options.brief {
    has_printed(brief.suggestion_lines(puzzle.artwork, result))
  } else {
    has_printed(report.suggestion_lines(puzzle.artwork, result))
  }

  // This search can be long too, so the puzzle's verdict goes out first.
  _ = Stdout.flush()

  suggestion = retouch.suggest(puzzle, allows, max_cells, options.tries)
  if options.brief {
    print_lines(brief.suggestion_lines(puzzle.artwork, suggestion))
  } else {
    print_lines(report.suggestion_lines(puzzle.artwork, suggestion))
  }

  suggestion
}

// These lines have been printed, and nothing else.
spec fn has_printed(lines: [Text]) -> Bool {
  io.printed() == lines.flat_map(line => line.bytes + "\n")
}

fn print_lines(lines: [Text]) {
  claim has_printed(lines)

  for line in lines { Console.print(line) }
}
