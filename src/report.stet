// Puts verdicts into words.
import printf
import ./check { Verdict }
import ./clues { Clue, StaleClue }
import ./grid { Line, Picture }
import ./pack { Chapter, Puzzle }

pub fn chapter_heading(chapter: Chapter) -> Text {
  "Chapter: {safe(chapter.name)} (allows {chapter.allows.name})"
}

pub fn puzzle_lines(puzzle: Puzzle, verdict: Verdict) -> List<Text> {
  mark = if verdict.passes() { "ok  " } else { "FAIL" }
  var lines: List<Text> = ["  {mark}  {safe(puzzle.name)} (line {puzzle.line_number})"]
  if not verdict.stale.is_empty() {
    lines += indented(8, stale_lines(verdict.stale, puzzle.artwork))
  }

  lines
}

pub fn summary(passed: Int, failed: Int) -> Text {
  "{(passed + failed).with_noun("puzzle", "puzzles")}: {passed} passed, {failed} failed"
}

fn stale_lines(stale: [StaleClue], artwork: Picture) -> List<Text> {
  fresh = clues.clues_for(artwork)
  var lines: List<Text> = ["These clues don't match the picture:"]
  for clue in stale { lines.push("  {line_name(clue.line)} {mismatch(clue)}") }
  lines.push("To match it, write:")
  lines.push("  rows: {fresh.rows.map(clue => clue_text(clue)).join(", ")}")
  lines.push("  columns: {fresh.columns.map(clue => clue_text(clue)).join(", ")}")
  lines
}

fn mismatch(clue: StaleClue) -> Text {
  written = if clue.written is some(runs) { "says {clue_text(runs)}" } else { "has no clue" }
  drawn = if clue.drawn is some(runs) { clue_text(runs) } else { "no such line" }
  "{written}, but the picture has {drawn}"
}

fn line_name(line: Line) -> Text {
  match line {
    :row(y) => "row {y + 1}"
    :column(x) => "column {x + 1}"
  }
}

fn clue_text(clue: Clue) -> Text {
  if clue.is_empty() { "0" } else { clue.map(run => "{run}").join(" ") }
}

fn indented(spaces: Size, lines: [Text]) -> List<Text> {
  lines.map(line => " ".repeat(spaces) + line)
}

// A name comes from the pack, and mustn't be able to send commands to the terminal.
fn safe(name: Str) -> Text { printf.replace_control_chars(name) }
