// Helpers that make lines and pictures for the tests, and slow, obvious models of the rules.
import random
import ./grid { Cell, Picture }

pub fn cells(text: Str) -> List<Bool> { text.bytes.map(byte => byte == '#') }

// Reads rows that are separated by spaces, such as "#. .#".
pub fn picture(text: Str) -> Picture {
  rows = text.words().map(row => cells(row))
  grid.of_rows(rows[0].size, rows)
}

// Lists every way to fill a line.
pub fn all_lines(size: Size) -> List<List<Bool>> {
  List.filled_by(1 << size, bits => List.filled_by(size, at => (bits >> at) & 1 == 1))
}

// Measures runs by splitting text, so that it shares nothing with the code that it checks.
pub fn model_runs(line: [Bool]) -> List<Int> {
  text = line.map(is_filled => if is_filled { "#" } else { " " }).join("")
  text.words().map(word => Int(word.size))
}

// Numbers the gaps and runs from the left, and says which of them holds the cell.
pub fn block_at(line: [Bool], at: Size) -> Int {
  2 * model_runs(line[..at + 1]).size - Int(line[at])
}

// Reads a partly solved line, with `?` for an undecided cell.
pub fn marks(text: Str) -> List<Cell> {
  text.bytes.map(byte => match byte {
    '#' => Cell.filled
    '.' => Cell.blank
    else => Cell.undecided
  })
}

// Lists every state that a partly solved line can be in.
pub fn all_marks(size: Size) -> List<List<Cell>> {
  List.filled_by(3.pow(size), code => List.filled_by(size, at => Cell.all[code / 3.pow(at) % 3]))
}

pub fn model_arrangements(clue: [Int], known: [Cell]) -> List<List<Bool>> {
  all_lines(known.size).filter(line => model_runs(line) == clue and keeps(line, known))
}

pub fn keeps(line: [Bool], known: [Cell]) -> Bool {
  for at, cell in known {
    if cell != :undecided and cell != mark(line[at]) { return false }
  }

  true
}

pub fn mark(is_filled: Bool) -> Cell {
  if is_filled { :filled } else { :blank }
}

// The same seed always gives the same picture. About `percent` of its cells are filled.
pub fn random_picture(seed: Int, width: Size, height: Size, percent: Int) -> Picture {
  var rng = random.new(u64(seed))
  grid.of_rows(
    width,
    List.filled_by(height, _ => List.filled_by(width, _ => rng.below(100) < percent)),
  )
}
