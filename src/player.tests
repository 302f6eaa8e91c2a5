// A slow model of a player, written from README.md's table of levels. It calls none of the
// program's reasoning, and each technique writes its own marks. Keep it that way, or a level that
// drifted would change both sides of a test.
import ./clues { Clues }
import ./grid { Cell, Line }
import ./level { Level }
import ./samples { block_at, keeps, mark }

// Lists a line's arrangements, from the one with its runs furthest left to the one furthest right.
pub fn placements(clue: [Int], known: [Cell]) -> List<List<Bool>> {
  var found = List<List<Bool>>()
  if clue.sum() + clue.size - 1 > known.size { return found }
  if known.is_empty() { return [[]] }

  if clue.first() is some(run) {
    start = List.filled_by(min(run + 1, known.size), at => at < run)
    if keeps(start, known[..start.size]) {
      for rest in placements(clue[1..], known[start.size..]) { found.push(start + rest) }
    }
  }

  if known[0] != :filled {
    for rest in placements(clue, known[1..]) { found.push([false] + rest) }
  }

  found
}

// Returns the line with all that one look at it gives, or none if it has no arrangement.
pub fn look_at(clue: [Int], known: [Cell], level: Level) -> List<Cell>? {
  valid = placements(clue, known)
  first = try valid.first()

  var line = copy known
  slide(edit line, placements(clue, joined_to_ends(known)))
  finish_by_counting(edit line, clue, known)
  cap_longest_runs(edit line, clue, known)
  cross_out_narrow_spaces(edit line, clue, known)
  if level != :easy { slide(edit line, valid) }
  if level == :hard {
    for at, is_filled in first {
      if valid.all(other => other[at] == is_filled) { line[at] = mark(is_filled) }
    }
  }

  line
}

fn joined_to_ends(known: [Cell]) -> List<Cell> {
  List.filled_by(known.size, at => {
    if known[..at].has(:undecided) and known[at..].has(:undecided) { :undecided } else { known[at] }
  })
}

fn slide(edit line: [Cell], valid: [List<Bool>]) {
  (left, right) = (valid[0], valid[valid.size - 1])
  for at, is_filled in left {
    if block_at(left, at) == block_at(right, at) { line[at] = mark(is_filled) }
  }
}

fn finish_by_counting(edit line: [Cell], clue: [Int], known: [Cell]) {
  has_all_filled = known.count(cell => cell == :filled) == clue.sum()
  has_all_blanks = known.count(cell => cell == :blank) == known.size - clue.sum()
  for at, cell in known {
    if cell == :undecided and has_all_filled { line[at] = :blank }
    if cell == :undecided and has_all_blanks { line[at] = :filled }
  }
}

fn cap_longest_runs(edit line: [Cell], clue: [Int], known: [Cell]) {
  longest = clue.max() else return
  for start in 0..=known.size - longest {
    end = start + longest
    if known[start..end].any(cell => cell != :filled) { continue }
    if start > 0 { line[start - 1] = :blank }
    if end < known.size { line[end] = :blank }
  }
}

fn cross_out_narrow_spaces(edit line: [Cell], clue: [Int], known: [Cell]) {
  var start = 0
  for space in known.split_where(cell => cell == :blank) {
    if clue.all(run => run > space.size) { line[start..start + space.size].fill(:blank) }
    start += space.size + 1
  }
}

// The rows of a puzzle that's partly solved.
pub type Sheet = List<List<Cell>>

pub fn lines_of(clues: Clues) -> List<Line> {
  List.filled_by(clues.rows.size, y => Line.row(y))
    + List.filled_by(clues.columns.size, x => Line.column(x))
}

pub fn cells_of(sheet: Sheet, line: Line) -> List<Cell> {
  match line {
    :row(y) => sheet[y]
    :column(x) => sheet.map(row => row[x])
  }
}

pub fn look_along(clues: Clues, sheet: Sheet, line: Line, level: Level) -> List<Cell>? {
  match line {
    :row(y) => look_at(clues.rows[y], cells_of(sheet, line), level)
    :column(x) => look_at(clues.columns[x], cells_of(sheet, line), level)
  }
}

// Sweeps every line, from the last, until nothing changes. Returns none at an impossible line.
pub fn play(clues: Clues, level: Level) -> Sheet? {
  var sheet = List.filled(clues.rows.size, List.filled(clues.columns.size, Cell.undecided))
  loop {
    before = sheet
    for line in lines_of(clues).reversed() {
      for at, cell in try look_along(clues, sheet, line, level) {
        match line {
          :row(y) => sheet[y][at] = cell
          :column(x) => sheet[at][x] = cell
        }
      }
    }

    if sheet == before { return sheet }
  }
}

pub fn can_finish(clues: Clues, level: Level) -> Bool {
  play(clues, level) is some(sheet) and not sheet.any(row => row.has(:undecided))
}

// Counts a puzzle's solutions as far as 2, by trying each row's arrangements in turn.
pub fn count_solutions(clues: Clues) -> Int {
  count_from_row(
    0,
    clues.rows.map(clue => placements(clue, List.filled(clues.columns.size, Cell.undecided))),
    clues.columns.map(clue => placements(clue, List.filled(clues.rows.size, Cell.undecided))),
  )
}

type Choices = List<List<Bool>>

// `columns` has the arrangements that match the rows above `y`.
fn count_from_row(y: Size, rows: [Choices], columns: [Choices]) -> Int {
  if columns.any(choices => choices.is_empty()) { return 0 }
  if y == rows.size { return 1 }

  var count = 0
  for row in rows[y] {
    matching = List.filled_by(row.size, x => columns[x].filter(column => column[y] == row[x]))
    count += count_from_row(y + 1, rows, matching)
    if count >= 2 { return 2 }
  }

  count
}
