// Helpers that make lines, pictures and packs for the tests, and slow, obvious models of the rules.
import random
import ./clues { Clue, Clues, Run }
import ./grid { Cell, Picture }
import ./level { Level }
import ./pack { Chapter, LineNumbers, Puzzle }

pub fn cells(text: Str) -> List<Bool> { text.bytes.map(byte => byte == '#') }

// Reads rows that are separated by spaces, such as "#. .#".
pub fn picture(text: Str) -> Picture {
  rows = text.words().map(row => cells(row))
  grid.of_rows(rows[0].size, rows)
}

// Lists every way to fill a line.
pub fn all_lines(size: Size) -> List<List<Bool>> {
  List.filled_by(1 << size, bits => List.filled_by(size, at => (bits >> at) & 1 == 1))
}

// Measures runs by splitting text, so that it shares nothing with the code that it checks.
pub fn model_runs(line: [Bool]) -> List<Int> {
  text = line.map(is_filled => if is_filled { "#" } else { " " }).join("")
  text.words().map(word => Int(word.size))
}

// Numbers the gaps and runs from the left, and says which of them holds the cell.
pub fn block_at(line: [Bool], at: Size) -> Int {
  2 * model_runs(line[..at + 1]).size - Int(line[at])
}

// Reads a partly solved line, with `?` for an undecided cell.
pub fn marks(text: Str) -> List<Cell> {
  text.bytes.map(byte => match byte {
    '#' => Cell.filled
    '.' => Cell.blank
    else => Cell.undecided
  })
}

// Lists every state that a partly solved line can be in.
pub fn all_marks(size: Size) -> List<List<Cell>> {
  List.filled_by(3.pow(size), code => List.filled_by(size, at => Cell.all[code / 3.pow(at) % 3]))
}

pub fn model_arrangements(clue: [Int], known: [Cell]) -> List<List<Bool>> {
  all_lines(known.size).filter(line => model_runs(line) == clue and keeps(line, known))
}

pub fn keeps(line: [Bool], known: [Cell]) -> Bool {
  for at, cell in known {
    if cell != :undecided and cell != mark(line[at]) { return false }
  }

  true
}

pub fn mark(is_filled: Bool) -> Cell {
  if is_filled { :filled } else { :blank }
}

// The same seed always gives the same picture. About `percent` of its cells are filled.
pub fn random_picture(seed: Int, width: Size, height: Size, percent: Int) -> Picture {
  var rng = random.new(u64(seed))
  grid.of_rows(
    width,
    List.filled_by(height, _ => List.filled_by(width, _ => rng.below(100) < percent)),
  )
}

pub fn model_clues(rows: [List<Bool>]) -> Clues {
  columns = List.filled_by(rows[0].size, x => rows.map(row => row[x]))
  Clues { rows: rows.map(row => model_clue(row)), columns: columns.map(line => model_clue(line)) }
}

fn model_clue(line: [Bool]) -> Clue {
  model_runs(line).map(run => Run.of(run) else panic("a word isn't empty"))
}

// Writes clues as a pack has them.
pub fn clue_list_text(list: [Clue]) -> Text {
  list
    .map(clue => if clue.is_empty() { "0" } else { clue.map(run => "{run}").join(" ") })
    .join(", ")
}

pub fn row_text(row: [Bool]) -> Text {
  row.map(is_filled => if is_filled { "#" } else { "." }).join("")
}

// A puzzle whose clues match, and whose lines follow each other from `line_number` on.
pub fn puzzle_of(artwork: Picture, line_number: Int = 1) -> Puzzle {
  lines = LineNumbers {
    rows: line_number + 1,
    columns: line_number + 2,
    picture: List.filled_by(artwork.rows.size, y => line_number + 3 + y),
  }

  Puzzle { name: "Test", line_number, clues: model_clues(artwork.rows), artwork, lines }
}

// Returns a pack's text, and the chapters that are in it. Only the first always has a puzzle.
pub fn random_pack(seed: Int) -> (Text, List<Chapter>) {
  var rng = random.new(u64(seed)), lines = List<Text>(), chapters = List<Chapter>()
  for number in 0..1 + rng.below(4) {
    var chapter = Chapter { name: "Part {number}", allows: Level.all[rng.below(3)], puzzles: [] }
    lines += ["chapter: {chapter.name}", "allows: {chapter.allows.name}"]
    for _ in 0..rng.below(8) + Int(number == 0) {
      if rng.below(3) == 0 { lines += ["", "// puzzle: left out"] }
      puzzle = random_puzzle(edit rng, lines.size + 1)
      lines.push("puzzle: {puzzle.name}")
      lines.push("rows: {clue_list_text(puzzle.clues.rows)}")
      lines.push("columns: {clue_list_text(puzzle.clues.columns)}")
      for row in puzzle.artwork.rows { lines.push(row_text(row)) }
      chapter.puzzles.push(puzzle)
    }

    chapters.push(chapter)
  }

  (lines.join("\n"), chapters)
}

// Only about one random picture in 1,000 needs hard reasoning.
const hard_pictures: List<Text> = [
  "#.####. ..#.... #.###.. ####..# .#..##.",
  "...### ..##.. ..##.# ...##. ###...",
  "##..# #...# ..#.. .#### #...# ..#..",
  "#...###. ##..###. ....##.. ...#...# #.##.#..",
]

// Some are wide or tall enough to be drawn differently, and the sparse ones tend to stall.
fn varied_picture(edit rng: random.Rng) -> Picture {
  seed = rng.below(1_000_000)
  match rng.below(10) {
    0 => random_picture(seed, 19 + rng.below(4), 3, 70)
    1 => random_picture(seed, 1 + rng.below(4), 9 + rng.below(4), 50)
    2 => picture(hard_pictures[seed % hard_pictures.size])
    3 | 4 => random_picture(seed, 4 + rng.below(3), 4 + rng.below(3), 25)
    else => random_picture(seed, 4 + rng.below(5), 4 + rng.below(5), 35 + rng.below(30))
  }
}

// Some have been retouched or resized since their clues were written, or have a wrong clue.
fn random_puzzle(edit rng: random.Rng, line_number: Int) -> Puzzle {
  var rows = varied_picture(edit rng).rows
  var written = model_clues(rows)
  (x, y) = (rng.below(rows[0].size), rng.below(rows.size))
  match rng.below(16) {
    0 => rows[y][x] = not rows[y][x]
    1 => rows.truncate(y + 1)
    2 => rows = rows.map(row => row + [row[x]])
    3 => written.rows.swap(0, y)
    4 => written.columns[x].push(1)
    else => {}
  }

  artwork = grid.of_rows(rows[0].size, rows)
  Puzzle { ..puzzle_of(artwork, line_number), name: "No. {rng.below(1000)}", clues: written }
}
