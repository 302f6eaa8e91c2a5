// The numbers beside a puzzle's rows and columns, and what it means for a picture to match them.
part proofs/clues

import ./grid { Line, Picture }

pub type Run = Int where it >= 1

// The lengths of a line's filled runs, in order. A line with nothing filled has an empty clue.
pub type Clue = List<Run>

pub data Clues { rows: List<Clue>, columns: List<Clue> }

// The definition that all the claims rest on. A filled cell lengthens the last run if the cell
// before it is filled too, and otherwise starts a new one.
pub spec fn runs_of(cells: [Bool]) -> [Int] {
  claim if ends_filled(cells) { result.size > 0 }
  claim every run in result { run >= 1 }

  is_filled = cells.last() else return []
  earlier = cells[..cells.size - 1]
  runs = runs_of(earlier)
  if not is_filled { return runs }
  if not ends_filled(earlier) { return runs + [1] }
  runs[..runs.size - 1] + [runs[runs.size - 1] + 1]
}

pub spec fn ends_filled(cells: [Bool]) -> Bool { cells.size > 0 and cells[cells.size - 1] }

// The picture has the size that the clues are for, and each of its lines has its clue's runs.
pub spec fn is_solution(picture: Picture, clues: Clues) -> Bool {
  picture.rows.size == clues.rows.size
    and picture.width == clues.columns.size
    and (every y in 0..clues.rows.size { runs_of(picture.rows[y]) == clues.rows[y] })
    and (every x in 0..clues.columns.size { runs_of(picture.column(x)) == clues.columns[x] })
}

pub fn clue_for(cells: [Bool]) -> Clue {
  claim result == runs_of(cells)

  var runs = Clue()
  for at, is_filled in cells {
    if not is_filled { continue }
    if at > 0 and cells[at - 1] { runs[runs.size - 1] += 1 } else { runs.push(1) }
  }

  runs
}

pub fn clues_for(picture: Picture) -> Clues {
  claim is_solution(picture, result)

  Clues {
    rows: picture.rows.map(row => clue_for(row)),
    columns: List.filled_by(picture.width, x => clue_for(picture.column(x))),
  }
}

// Returns none if the puzzle has no such line.
pub fn Clues.get(self, line: Line) -> read Clue? {
  match line {
    :row(y) => @rows.get(y)
    :column(x) => @columns.get(x)
  }
}

// The rows call for as many filled cells as the columns do. Each clue has to fit its line.
pub fn Clues.is_balanced(self) -> Bool {
  claim every picture: Picture {
    if is_solution(picture, self) { result }
  }

  proof solutions_add_up(self)
  @rows.sum(clue => clue.sum()) == @columns.sum(clue => clue.sum())
}

// A line whose clue isn't the one that the picture needs. If the picture has been resized, the line
// may be missing on one side.
pub data StaleClue { line: Line, written: Clue?, drawn: Clue? }

pub fn stale_clues(written: Clues, picture: Picture) -> List<StaleClue> {
  claim result.is_empty() == is_solution(picture, written)
  claim every line: Line {
    if written.get(line) != clues_for(picture).get(line) { result.any(clue => clue.line == line) }
  }

  claim every clue in result {
    clue.written == written.get(clue.line)
      and clue.drawn == clues_for(picture).get(clue.line)
      and clue.written != clue.drawn
  }

  drawn = clues_for(picture)
  rows = mismatches(written.rows, drawn.rows).map(y => Line.row(y))
  columns = mismatches(written.columns, drawn.columns).map(x => Line.column(x))
  (rows + columns).map(line => StaleClue {
    line,
    written: written.get(line),
    drawn: drawn.get(line),
  })
}

fn mismatches(written: [Clue], drawn: [Clue]) -> List<Size> {
  claim result.is_empty() == (written == drawn)
  claim every at: Size { result.has(at) == (written.get(at) != drawn.get(at)) }

  var positions = List<Size>()
  for at in 0..max(written.size, drawn.size) {
    if written.get(at) != drawn.get(at) { positions.push(at) }
  }

  positions
}
