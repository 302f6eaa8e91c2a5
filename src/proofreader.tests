// Reads a printed report, and checks every line of it against the model player. Where the program
// has a choice, such as which two solutions to show, this reads what it chose and checks that.
import ./clues { Clues }
import ./grid { Cell, Line }
import ./level { Level }
import ./pack { Chapter, Puzzle }
import ./player { Sheet }
import ./retouch { Suggestion }
import ./samples { clue_list_text, model_clues }

const detail_indent = "        "

type Page { lines: List<Text>, at: Size = 0, may_give_up: Bool }

// Returns the number of puzzles that have to fail.
pub fn proofread(report: Str, chapters: [Chapter], may_give_up: Bool) -> Int {
  var page = Page { lines: report.split('\n').map(line => copy line), may_give_up }
  var passed = 0, failed = 0, warnings = 0
  for chapter in chapters {
    expect page.next() == "Chapter: {chapter.name} (allows {chapter.allows.name})"
    var passing = List<(Text, Level)>()
    for puzzle in chapter.puzzles {
      if page.puzzle(puzzle, chapter.allows) is some(level) { passing.push((puzzle.name, level)) }
    }

    passed += passing.size
    failed += chapter.puzzles.size - passing.size
    warnings += page.warnings("  warn  Out of order", passing)
    expect page.next() == ""
  }

  allowed = chapters.map(chapter => (chapter.name, chapter.allows))
  warnings += page.warnings("warn  Chapters out of order", allowed)

  ending = if warnings == 0 { "" } else { ", {counted(warnings, "warning")}" }
  summary = "{counted(passed + failed, "puzzle")}: {passed} passed, {failed} failed{ending}"
  expect page.lines[page.at..] == [summary, ""]
  failed
}

// Checks the lines that --retouch adds, given each failing puzzle's suggestion, and returns the
// rest.
pub fn without_retouches(report: Str, suggestions: [(Puzzle, Suggestion)]) -> Text {
  var page = Page { lines: report.split('\n').map(line => copy line), may_give_up: false }
  var rest = List<Text>()
  for (puzzle, suggestion) in suggestions {
    while not page.lines[page.at].contains("Retouch: ") { rest.push(page.next()) }
    expect rest.last_where(line => line.contains(" (line ")) is some(heading)
      and heading.contains(" (line {puzzle.line_number}): ")
    page.suggestion(puzzle, suggestion)
    expect not page.lines[page.at].starts_with(detail_indent)
  }

  found = suggestions.count(((_, suggestion)) => suggestion is :found(_))
  last = page.lines.size - 2
  expect page.lines[last..]
    == ["Retouches: {found} found, {suggestions.size - found} not found", ""]
  (rest + page.lines[page.at..last]).join("\n") + "\n"
}

// Returns what --brief has to leave of a full report.
pub fn abridged(report: Str) -> Text {
  var kept = List<Text>()
  lines = report.split('\n').list()
  for at, line in lines {
    // Wide solutions have a blank line between them, which doesn't end the chapter.
    next_or_same = if line.is_empty() and at + 1 < lines.size { lines[at + 1] } else { line }
    is_detail = next_or_same.starts_with(detail_indent)
    words = line.trim_start()
    is_retouch = ["Retouch: ", "fill row ", "clear row "].any(start => words.starts_with(start))
    if is_retouch or not is_detail {
      kept.push(line.replace("multiple solutions", "needs a guess"))
    }
  }

  kept.join("\n")
}

fn Page.suggestion(edit self, puzzle: Puzzle, suggestion: Suggestion) {
  words = match suggestion {
    :found(found) if found.cells.is_empty() => "only the clues, and it's {found.level.name}."
    :found(found) => "change {counted(found.cells.size, "cell")}, and it's {found.level.name}:"
    :none_within(cells) => "none found within {counted(cells, "cell")}."
    :gave_up_before(cells) => "gave up before {counted(cells, "cell")}. Try a higher --tries."
    :not_tried => "not tried, since the picture isn't the size of its clues."
  }

  expect @detail() == "Retouch: {words}"
  :found(found) = suggestion else return
  if found.cells.is_empty() { return }

  var symbols =
    puzzle.artwork.rows.map(row => row.map(is_filled => cells_text([samples.mark(is_filled)])))
  for cell in found.cells {
    (verb, symbol) = if found.picture.rows[cell.y][cell.x] { ("fill", "+") } else { ("clear", "-") }
    expect @detail() == "  {verb} row {cell.y + 1}, column {cell.x + 1}"
    symbols[cell.y][cell.x] = symbol
  }

  expect read_grid(@drawing(symbols.size), symbols[0].size) == symbols
  fresh = model_clues(found.picture.rows)
  expect @detail() == "  rows: {clue_list_text(fresh.rows)}"
  expect @detail() == "  columns: {clue_list_text(fresh.columns)}"
}

fn Page.warnings(edit self, opening: Str, items: [(Text, Level)]) -> Int {
  var count = 0
  for at in 1..items.size {
    ((name, level), (next_name, next_level)) = (items[at - 1], items[at])
    if Int(level) <= Int(next_level) { continue }
    expect @next()
      == "{opening}: {name} ({level.name}) comes before {next_name} ({next_level.name})"
    count += 1
  }

  count
}

// Returns the puzzle's level if it has to pass.
fn Page.puzzle(edit self, puzzle: Puzzle, allows: Level) -> Level? {
  heading = @next()
  drawn = model_clues(puzzle.artwork.rows)
  is_stale = drawn != puzzle.clues
  if is_stale { @stale_clues(puzzle.clues, drawn) }

  outcome = @play(puzzle.clues, allows)
  level = if is_stale { none } else { Level.from_name(outcome) }
  mark = if level is none { "FAIL" } else { "ok  " }
  headline = if is_stale { "stale clues (as written: {outcome})" } else { outcome }
  expect heading == "  {mark}  {puzzle.name} (line {puzzle.line_number}): {headline}"
  level
}

fn Page.stale_clues(edit self, written: Clues, drawn: Clues) {
  expect @detail() == "These clues don't match the picture:"
  @mismatches("row", written.rows, drawn.rows)
  @mismatches("column", written.columns, drawn.columns)
  expect @detail() == "To match it, write:"
  expect @detail() == "  rows: {clue_list_text(drawn.rows)}"
  expect @detail() == "  columns: {clue_list_text(drawn.columns)}"
}

fn Page.mismatches(edit self, kind: Str, written: [clues.Clue], drawn: [clues.Clue]) {
  for at in 0..max(written.size, drawn.size) {
    if written.get(at) == drawn.get(at) { continue }
    says = if at < written.size { "says {clue_list_text([written[at]])}" } else { "has no clue" }
    has = if at < drawn.size { clue_list_text([drawn[at]]) } else { "no such line" }
    expect @detail() == "  {kind} {at + 1} {says}, but the picture has {has}"
  }
}

// Returns what the heading has to say of these clues.
fn Page.play(edit self, written: Clues, allows: Level) -> Text {
  sheet = player.play(written, :hard) else {
    said = @detail()
    expect player.lines_of(written).any(line => {
      said == "The clues contradict each other: {name_of(line)} can't be completed."
    })

    return "no solution"
  }

  needs = Level.all.first_where(level => player.can_finish(written, level)) else {
    @sheet("Deduction stalls", sheet)
    return @solutions(written)
  }

  if Int(needs) <= Int(allows) { return needs.name }
  stuck = player.play(written, allows) else panic("the puzzle has a solution")
  @sheet("The reasoning that this chapter allows stops", stuck)
  @next_step(written, stuck)
  "needs {needs.name} reasoning"
}

// The step has to start from the board that was drawn, and be of the easiest level that gets on.
fn Page.next_step(edit self, written: Clues, stuck: Sheet) {
  lines = player.lines_of(written)
  level = Level.all.first_where(tried => lines.any(line => {
    player.look_along(written, stuck, line, tried) != player.cells_of(stuck, line)
  })) else panic("a harder level finishes the puzzle")

  said = @detail()
  for at, clue in written.rows + written.columns {
    place = "{name_of(lines[at])} (clue {clue_list_text([clue])})"
    if said != "The next step is {level.name}, in {place}:" { continue }
    before = player.cells_of(stuck, lines[at])
    after = player.look_at(clue, before, level) else panic("the puzzle has a solution")
    expect after != before
    expect @detail() == "  from  {cells_text(before)}"
    expect @detail() == "  to    {cells_text(after)}"
    return
  }

  panic("expected a step that's {level.name}, but got: {said}")
}

fn Page.solutions(edit self, written: Clues) -> Text {
  said = @detail()
  gave_up = "The search gave up, so the number of solutions isn't known. Try a higher --guesses."
  if @may_give_up and said == gave_up { return "needs a guess" }

  match player.count_solutions(written) {
    0 => {
      expect said == "Every way to fill in the rest breaks a clue."
      "no solution"
    }
    1 => {
      expect said == "There's only one solution, but no single row or column leads any further."
      "needs a guess"
    }
    else => {
      expect said == "Both of these match the clues (@ is filled in one and blank in the other):"
      @two_solutions(written)
      "multiple solutions"
    }
  }
}

fn Page.two_solutions(edit self, written: Clues) {
  (width, height) = (written.columns.size, written.rows.size)
  var left = @drawing(height), right = List<Text>()
  if width > 20 {
    expect @next() == ""
    right = @drawing(height)
  } else {
    middle = left[1].size / 2 + 2
    right = left.map(line => copy line[middle..])
    left = left.map(line => copy line[..middle].trim_end())
  }

  (first, second) = (read_grid(left, width), read_grid(right, width))
  expect first != second
  for y, row in first {
    for x, symbol in row { expect "{symbol}{second[y][x]}" is ".." | "##" | "@." | ".@" }
  }

  for shown in [first, second] {
    expect model_clues(shown.map(row => row.map(symbol => symbol != "."))) == written
  }
}

fn Page.sheet(edit self, opening: Str, sheet: Sheet) {
  undecided = sheet.sum(row => row.count(cell => cell == :undecided))
  expect @detail() == "{opening} with {counted(undecided, "cell")} undecided (?):"
  shown = read_grid(@drawing(sheet.size), sheet[0].size)
  expect shown.map(row => row.join(" ")) == sheet.map(row => cells_text(row))
}

// Checks a drawing's numbers, and returns each row's symbols.
fn read_grid(lines: [Text], width: Size) -> List<List<Text>> {
  margin = "{lines.size - 1}  ".size
  numbered = List.filled_by(width, x => x + 1).filter(column => column == 1 or column % 5 == 0)
  expect lines[0].words().count() == numbered.size
  for column in numbered {
    expect lines[0][margin + 2 * (column - 1)..].cut(' ').0 == "{column}"
  }

  List.filled_by(lines.size - 1, y => {
    expect lines[y + 1][..margin].trim_start() == "{y + 1}  "
    symbols = lines[y + 1][margin..].split(' ').map(symbol => copy symbol)
    expect symbols.size == width
    symbols
  })
}

fn Page.drawing(edit self, height: Size) -> List<Text> {
  List.filled_by(height + 1, _ => unindented(@detail(), "  "))
}

fn Page.detail(edit self) -> Text { unindented(@next(), detail_indent) }

fn Page.next(edit self) -> Text {
  @at += 1
  @lines[@at - 1]
}

fn unindented(line: Str, indent: Str) -> Text {
  expect line.starts_with(indent)
  line[indent.size..]
}

fn name_of(line: Line) -> Text {
  match line {
    :row(y) => "row {y + 1}"
    :column(x) => "column {x + 1}"
  }
}

fn cells_text(cells: [Cell]) -> Text {
  cells
    .map(cell => if cell == :filled { "#" } else if cell == :blank { "." } else { "?" })
    .join(" ")
}

fn counted(count: Int, noun: Str) -> Text {
  if count == 1 { "1 {noun}" } else { "{count} {noun}s" }
}
