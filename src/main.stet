// faircheck [PACK]
//
// Exits with 0 if every puzzle passes, 1 if any fails, and 2 if the pack couldn't be read or saved,
// or the report couldn't be written.
import cli
import io
import system
import ./brief
import ./check
import ./destination { Destination }
import ./mend { Mend }
import ./options { Options }
import ./pack
import ./report
import ./retouch
import ./runner { are_as_printed, check_pack, has_suggestions, is_all_fair, is_reported }

fn main() -> u8 {
  // These terms are defined below, by subject, along with the rules that hold throughout a run.
  claim follows_verdicts(result)
  claim follows_whole_report(result)
  claim needs_readable_pack(result)
  claim reports_every_puzzle()
  claim retouches_if_asked()
  claim saves_if_asked(result)

  options = cli.read<Options>("faircheck") catch e { return cli.report(e) }

  // This comes first, or an edit that's made just after the pack is read would go unnoticed.
  destination = options.save.map(file => Destination(file.path()))
  source = io.reader_or_stdin(options.pack?.path()).read_all() catch e {
    return io.report(2, "faircheck: {e}")
  }

  chapters = pack.parse(source) catch e {
    return io.report(
      2,
      "faircheck: line {e.line_number}: {system.unquoted_line(e.problem.message)}",
    )
  }

  var mends = List<Mend>()
  tally = check_pack(chapters, options, edit mends)
  if Stdout.flush() is :failed(reason) {
    return io.report(2, "faircheck: the report couldn't be written: {reason}")
  }

  if destination is some(place) {
    place.save(mend.mended(source, mends)) catch e {
      return io.report(2, "faircheck: the pack couldn't be saved: {e}")
    }
  }

  if tally.failed == 0 { 0 } else { 1 }
}

// ## The exit code

// Once a pack has been reported on and saved, the exit code is 0 exactly when it's all fair.
spec fn follows_verdicts(code: u8) -> Bool {
  if last Stdout.flush returned :failed(_) or Destination.save failed _ {
    code == 2
  } else {
    every pack.parse(_) returned parsed {
      code == if every chapter in parsed { is_all_fair(chapter) } { 0 } else { 1 }
    }
  }
}

// A pack is never said to pass or fail unless all of its report has been written.
spec fn follows_whole_report(code: u8) -> Bool {
  if code != 2 {
    pack.parse never called or after Console.print(_) returned _ { Stdout.flush returned :done }
  }
}

// A mistake in the format stops the run. The only way to exit with 0 without a pack is --help,
// which `cli.read` reports by failing.
spec fn needs_readable_pack(code: u8) -> Bool {
  (if pack.parse failed _ { code == 2 and check_pack never called })
    and if code == 0 { pack.parse returned _ or cli.read failed _ }
}

// ## The report

spec fn reports_every_puzzle() -> Bool {
  after pack.parse(_) returned parsed {
    every chapter in parsed { is_reported(chapter) }
  }
}

// A check can take minutes, so stopping the run there mustn't lose anything that's been printed.
claim before check.check(_, _, _) {
  after Console.print(_) returned _ { Stdout.flush called }
}

claim before retouch.suggest(_, _, _, _) {
  after Console.print(_) returned _ { Stdout.flush called }
}

// ## The options

// Each puzzle gets the guesses that the user asked for.
claim before check.check(_, _, max_guesses) {
  any cli.read<Options>(_) returned chosen { chosen.guesses == max_guesses }
}

// With --retouch, each failing puzzle gets a suggestion, within the limits that the user chose.
spec fn retouches_if_asked() -> Bool {
  after cli.read<Options>(_) returned chosen {
    after pack.parse(_) returned parsed {
      chosen.retouch is none or every chapter in parsed { has_suggestions(chapter) }
    }
  }
}

claim before retouch.suggest(_, _, max_cells, max_tries) {
  any cli.read<Options>(_) returned chosen {
    chosen.retouch == max_cells and chosen.tries == max_tries
  }
}

// The report is brief exactly when the user asked for that.
spec fn has_chosen(is_brief: Bool) -> Bool {
  any cli.read<Options>(_) returned chosen { chosen.brief == is_brief }
}

claim before brief.puzzle_lines(_, _) { has_chosen(is_brief: true) }
claim before brief.suggestion_lines(_, _) { has_chosen(is_brief: true) }
claim before report.puzzle_lines(_, _) { has_chosen(is_brief: false) }
claim before report.suggestion_lines(_, _) { has_chosen(is_brief: false) }

// ## Saving

claim never uses files except [files.read, Destination.save]

spec fn saves_if_asked(code: u8) -> Bool {
  after cli.read<Options>(_) returned chosen {
    chosen.save is none or code == 2 or Destination.save returned _
  }
}

// What's saved is the pack that was read, with just the retouches that the written report has.
claim before mend.mended(text, applied) { pack.parse(text) returned _ and are_as_printed(applied) }

claim before Destination.save(_, contents) {
  (any mend.mended(_, _) returned text { text == contents })
    and after Console.print(_) returned _ { Stdout.flush returned :done }
}

// The save compares FILE with what it held before the pack was read.
claim before io.reader_or_stdin(_) {
  any cli.read<Options>(_) returned chosen { chosen.save is none or Destination.new called }
}

claim before Destination.save(used, _) {
  every Destination.new(_) returned found { identical(found, used) }
}
