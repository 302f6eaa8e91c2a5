// Puts verdicts into words, for a full report. brief.stet chooses from these for a brief one.
import printf
import ./board as boards { Board }
import ./check { Play, TooHard, Verdict }
import ./clues { Clues, StaleClue }
import ./drawing { stacked }
import ./grid { Line, Picture, Spot }
import ./order { Jump }
import ./pack { Chapter, Puzzle, clue_text, columns_line, rows_line }
import ./retouch { Retouch, Suggestion }
import ./search { Solutions }
import ./sketch { keeps_sketches, shows }

pub data Tally { passed: Int = 0, failed: Int = 0, out_of_order: Int = 0, retouched: Int = 0 }

pub fn chapter_heading(chapter: Chapter) -> Text {
  "Chapter: {safe(chapter.name)} (allows {chapter.allows.name})"
}

// A heading ends with the outcome's words, which are in brackets if the clues are stale.
spec fn ending(words: Str, stale: [StaleClue]) -> [u8] {
  if stale.is_empty() {
    words.bytes
  } else {
    "stale clues (as written: ".bytes + words.bytes + [')']
  }
}

spec fn shows_play(lines: [Text], play: Play) -> Bool {
  match play {
    :fair(_) | :impossible(_) => true
    :too_hard(hard) => shows(lines, sketch.of_board(hard.stuck))
    :stalled(board, solutions) =>
      shows(lines, sketch.of_board(board)) and shows_solutions(lines, solutions)
  }
}

spec fn shows_solutions(lines: [Text], solutions: Solutions) -> Bool {
  :several(first, second) = solutions else return true
  shows(lines, sketch.of_picture(first, second)) and shows(lines, sketch.of_picture(second, first))
}

pub fn puzzle_lines(puzzle: Puzzle, verdict: Verdict) -> List<Text> {
  // The heading gives the verdict that was reached, and its board and solutions are drawn below.
  claim result.size > 0 and result[0] == heading(puzzle, verdict, outcome(verdict.play))
  claim shows_play(result, verdict.play)

  // These words are only said when two solutions are shown.
  claim if outcome(verdict.play) == "multiple solutions" {
    verdict.play is :stalled(_, solutions) and shows_solutions(result, solutions)
  }

  // Each stale clue has a line of its own.
  claim every at, clue in verdict.stale {
    result.get(at + 2) is some(line) and line.bytes.ends_with(mismatch(clue).bytes)
  }

  stale = if verdict.stale.is_empty() { [] } else { stale_lines(verdict.stale, puzzle.artwork) }
  details = stacked(stale, play_lines(verdict.play, puzzle.clues))
  stacked([heading(puzzle, verdict, outcome(verdict.play))], indented(8, details))
}

// Each cell that changes has a line of its own, after the first line.
pub spec fn lists_changes(lines: [Text], artwork: Picture, suggestion: Suggestion) -> Bool {
  :found(found) = suggestion else return true
  every at, spot in found.cells {
    lines.get(at + 1) is some(line) and line.bytes.ends_with(instruction(artwork, spot).bytes)
  }
}

// These end a failing puzzle's part of the report.
pub fn suggestion_lines(artwork: Picture, suggestion: Suggestion) -> List<Text> {
  // All that changes is both listed and drawn.
  claim lists_changes(result, artwork, suggestion)
  claim if suggestion is :found(found) and found.cells.size > 0 {
    shows(result, sketch.of_changes(artwork, found.picture))
  }

  words = suggestion_words(artwork, suggestion)
  :found(found) = suggestion else return words
  if found.cells.is_empty() { return words }

  fresh = clues.clues_for(found.picture)
  drawn = drawing.draw_changes(artwork, found.picture)
  stacked(words, indented(10, stacked(drawn, [rows_line(fresh), columns_line(fresh)])))
}

// The `Retouch:` line, and the cells to fill or clear.
pub fn suggestion_words(artwork: Picture, suggestion: Suggestion) -> List<Text> {
  claim lists_changes(result, artwork, suggestion)

  lines: List<Text> = match suggestion {
    :found(found) => retouch_lines(artwork, found)
    :none_within(cells) => ["Retouch: none found within {cell_count(cells)}."]
    :gave_up_before(cells) => ["Retouch: gave up before {cell_count(cells)}. Try a higher --tries."]
    :not_tried => ["Retouch: not tried, since the picture isn't the size of its clues."]
  }

  indented(8, lines)
}

pub fn puzzle_jump(jump: Jump) -> Text { "  warn  Out of order: {jump_text(jump)}" }

pub fn chapter_jump(jump: Jump) -> Text { "warn  Chapters out of order: {jump_text(jump)}" }

pub fn summary(tally: Tally) -> Text {
  puzzles = (tally.passed + tally.failed).with_noun("puzzle", "puzzles")
  counts = "{puzzles}: {tally.passed} passed, {tally.failed} failed"
  if tally.out_of_order == 0 { return counts }
  "{counts}, {tally.out_of_order.with_noun("warning", "warnings")}"
}

pub fn retouch_summary(tally: Tally) -> Text {
  "Retouches: {tally.retouched} found, {tally.failed - tally.retouched} not found"
}

fn jump_text(jump: Jump) -> Text {
  "{safe(jump.harder.name)} ({jump.harder.level.name}) comes before "
    + "{safe(jump.next.name)} ({jump.next.level.name})"
}

// `words` say what happens to a player.
pub fn heading(puzzle: Puzzle, verdict: Verdict, words: Str) -> Text {
  claim result.starts_with(if verdict.passes() { "  ok" } else { "  FAIL" })
    and result.bytes.ends_with(ending(words, verdict.stale))

  mark = if verdict.passes() { "ok  " } else { "FAIL" }
  headline = if verdict.stale.is_empty() { "{words}" } else { "stale clues (as written: {words})" }
  "  {mark}  {safe(puzzle.name)} (line {puzzle.line_number}): {headline}"
}

pub fn outcome(play: Play) -> Text {
  claim (result == "multiple solutions") == (play is :stalled(_, :several(_, _)))
  claim (result == "needs a guess") == (play is :stalled(_, :one | :unknown))
  claim (result == "no solution") == (play is :stalled(_, :no_solution) | :impossible(_))

  match play {
    :fair(level) => "{level.name}"
    :too_hard(hard) => "needs {hard.needs.name} reasoning"
    :stalled(_, :several(_, _)) => "multiple solutions"
    :stalled(_, :one | :unknown) => "needs a guess"
    :stalled(_, :no_solution) | :impossible(_) => "no solution"
  }
}

fn play_lines(play: Play, written: Clues) -> List<Text> {
  claim shows_play(result, play)

  match play {
    :fair(_) => []
    :too_hard(hard) => too_hard_lines(hard, written)
    :stalled(board, solutions) =>
      stacked(stuck_lines("Deduction stalls", board), solution_lines(solutions))
    :impossible(line) => ["The clues contradict each other: {line_name(line)} can't be completed."]
  }
}

fn too_hard_lines(hard: TooHard, written: Clues) -> List<Text> {
  step = hard.way_on
  clue = written.get(step.line) else panic("a step is on one of the puzzle's lines")
  stacked(stuck_lines("The reasoning that this chapter allows stops", hard.stuck), [
    "The next step is {step.level.name}, in {line_name(step.line)} (clue {clue_text(clue)}):",
    "  from  {drawing.spaced(step.before)}",
    "  to    {drawing.spaced(step.after)}",
  ])
}

fn solution_lines(solutions: Solutions) -> List<Text> {
  claim shows_solutions(result, solutions)

  match solutions {
    :several(first, second) => {
      opening = "Both of these match the clues (@ is filled in one and blank in the other):"
      stacked([opening], indented(2, drawing.draw_pair(first, second)))
    }
    :one => ["There's only one solution, but no single row or column leads any further."]
    :no_solution => ["Every way to fill in the rest breaks a clue."]
    :unknown => [
      "The search gave up, so the number of solutions isn't known. Try a higher --guesses.",
    ]
  }
}

fn stuck_lines(opening: Str, board: Board) -> List<Text> {
  claim shows(result, sketch.of_board(board))

  cells = cell_count(boards.undecided_count(board))
  stacked(["{opening} with {cells} undecided (?):"], indented(2, drawing.draw_board(board)))
}

fn stale_lines(stale: [StaleClue], artwork: Picture) -> List<Text> {
  claim every at, clue in stale {
    result.get(at + 1) is some(line) and line.bytes.ends_with(mismatch(clue).bytes)
  }

  fresh = clues.clues_for(artwork)
  var lines: List<Text> = ["These clues don't match the picture:"]
  for clue in stale { lines.push("  {mismatch(clue)}") }
  lines.push("To match it, write:")
  lines.push("  {rows_line(fresh)}")
  lines.push("  {columns_line(fresh)}")
  lines
}

fn retouch_lines(artwork: Picture, found: Retouch) -> List<Text> {
  claim result.size == 1 + found.cells.size
  claim every at, spot in found.cells {
    result.get(at + 1) is some(line) and line.bytes.ends_with(instruction(artwork, spot).bytes)
  }

  if found.cells.is_empty() {
    return ["Retouch: only the clues, and it's {found.level.name}."]
  }

  opening = "Retouch: change {cell_count(found.cells.size)}, and it's {found.level.name}:"
  stacked([opening], indented(2, found.cells.map(spot => instruction(artwork, spot))))
}

fn instruction(artwork: Picture, spot: Spot) -> Text {
  verb = if artwork.rows[spot.y][spot.x] { "clear" } else { "fill" }
  "{verb} {line_name(:row(spot.y))}, {line_name(:column(spot.x))}"
}

fn mismatch(clue: StaleClue) -> Text {
  written = if clue.written is some(runs) { "says {clue_text(runs)}" } else { "has no clue" }
  drawn = if clue.drawn is some(runs) { clue_text(runs) } else { "no such line" }
  "{line_name(clue.line)} {written}, but the picture has {drawn}"
}

fn line_name(line: Line) -> Text {
  match line {
    :row(y) => "row {y + 1}"
    :column(x) => "column {x + 1}"
  }
}

fn cell_count(count: Int) -> Text { count.with_noun("cell", "cells") }

fn indented(spaces: Size, lines: [Text]) -> List<Text> {
  claim keeps_sketches(result, lines)

  moved = lines.map(line => if line.is_empty() { line } else { " ".repeat(spaces) + line })
  proof sketch.moving_keeps_sketches(moved, lines, 0, spaces)
  moved
}

// A name comes from the pack, and mustn't be able to send commands to the terminal.
fn safe(name: Str) -> Text { printf.replace_control_chars(name) }
