// A brief report. Each puzzle has only its heading, and each retouch only its words. The chapters,
// warnings and totals are a full report's.
import ./check { Play, Verdict }
import ./grid { Picture }
import ./pack { Puzzle }
import ./report
import ./retouch { Suggestion }

pub fn puzzle_lines(puzzle: Puzzle, verdict: Verdict) -> List<Text> {
  claim result.size == 1 and result[0] == report.heading(puzzle, verdict, outcome(verdict.play))

  [report.heading(puzzle, verdict, outcome(verdict.play))]
}

pub fn suggestion_lines(artwork: Picture, suggestion: Suggestion) -> List<Text> {
  // Each cell that changes has a line of its own, and there's just one line above those.
  claim report.lists_changes(result, artwork, suggestion)
  claim result.size == if suggestion is :found(found) { 1 + found.cells.size } else { 1 }

  report.suggestion_words(artwork, suggestion)
}

// No solutions are shown, so it can't say that there are several.
fn outcome(play: Play) -> Text {
  claim result != "multiple solutions"
  claim (result == "needs a guess") == (play is :stalled(_, :several(_, _) | :one | :unknown))
  claim (result == "no solution") == (play is :stalled(_, :no_solution) | :impossible(_))

  if play is :stalled(_, :several(_, _)) { "needs a guess" } else { report.outcome(play) }
}
