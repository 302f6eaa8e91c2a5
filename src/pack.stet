// Reads a pack of puzzles. README.md describes the format.
import ./clues { Clue, Clues, Run }
import ./grid { Picture }
import ./keep { Area }
import ./level { Level }

pub const byte_order_mark = "\u{FEFF}"

pub data Chapter { name: Text, allows: Level, puzzles: List<Puzzle> }

pub data Puzzle {
  name: Text,
  line_number: Int,
  clues: Clues,
  kept: List<Area> = [],
  artwork: Picture,
  lines: LineNumbers,
}

// Where a puzzle's clues and each row of its picture are in the pack, counting from 1.
pub data LineNumbers { rows: Int, columns: Int, picture: List<Int> }

pub data Error { line_number: Int, problem: Problem }

pub table Problem  | message: Str {
  not_utf8         | "the line isn't UTF-8"
  carriage_return  | "the line has a carriage return inside it"
  no_puzzles       | "the pack has no puzzles"
  expected_chapter | "expected `chapter: NAME`"
  expected_allows  | "expected `allows: easy`, `allows: medium` or `allows: hard`"
  expected_puzzle  | "expected `puzzle: NAME` or `chapter: NAME`"
  expected_rows    | "expected `rows:` and a clue for each row"
  expected_columns | "expected `columns:` and a clue for each column"
  bad_clue         | "each clue has to be run lengths, such as `2 1`, or just `0`, with commas between clues"
  bad_keep         | "each item to keep has to be a row and a column, such as `2 1` or `4-6 1-2`, counting up from 1, with commas between items"
  keep_outside     | "an item to keep is outside the picture"
  expected_picture | "expected a row of the picture, with `#` for a filled cell and `.` for a blank one"
  uneven_picture   | "this row of the picture isn't as wide as the first"
}

type SourceLine { number: Int, text: Str }

// The lines that aren't blank or comments, and how many of them have been read.
type Reader { lines: List<SourceLine>, at: Size = 0 }

pub fn parse(source: [u8]) -> List<Chapter> {
  var reader = Reader { lines: significant_lines(source) }, chapters = List<Chapter>()
  while not reader.is_finished() { chapters.push(reader.chapter()) }

  // An empty export mustn't pass for a pack with nothing wrong.
  if chapters.all(chapter => chapter.puzzles.is_empty()) { fail reader.error(:no_puzzles) }
  chapters
}

fn significant_lines(source: [u8]) -> List<SourceLine> {
  var lines = List<SourceLine>(), number = 0
  for bytes in source.split('\n') {
    number += 1
    line = bytes.utf8() else fail Error { line_number: number, problem: :not_utf8 }
    text = line.trim_prefix(byte_order_mark).trim()

    // Some editors end a line there, so what follows could be puzzles that would be overlooked.
    if text.has('\r') {
      fail Error { line_number: number, problem: :carriage_return }
    }

    if not text.is_empty() and not text.starts_with("//") {
      lines.push(SourceLine { number, text })
    }
  }

  lines
}

fn Reader.chapter(edit self) -> Chapter {
  name = copy @field("chapter", :expected_chapter)
  @at += 1
  allows = Level.from_name(@field("allows", :expected_allows)) else fail @error(:expected_allows)
  @at += 1

  var puzzles = List<Puzzle>()
  while not @is_finished() and @value_of("chapter") is none { puzzles.push(@puzzle()) }
  Chapter { name, allows, puzzles }
}

fn Reader.puzzle(edit self) -> Puzzle {
  name = copy @field("puzzle", :expected_puzzle)
  line_number = @line_number()
  @at += 1
  rows_line = @line_number()
  rows = @clue_list("rows", :expected_rows)
  columns_line = @line_number()
  columns = @clue_list("columns", :expected_columns)
  keep_line = @line_number()
  kept = @kept_areas()
  picture_start = @at
  artwork = @picture()
  if not kept.all(area => area.is_inside(artwork)) {
    fail Error { line_number: keep_line, problem: :keep_outside }
  }

  picture_lines = @lines[picture_start..@at].map(line => line.number)
  lines = LineNumbers { rows: rows_line, columns: columns_line, picture: picture_lines }
  Puzzle { name, line_number, clues: Clues { rows, columns }, kept, artwork, lines }
}

fn Reader.clue_list(edit self, key: Str, if_missing: Problem) -> List<Clue> {
  var list = List<Clue>()
  for text in @field(key, if_missing).split(',') {
    list.push(parse_clue(text.trim()) else fail @error(:bad_clue))
  }

  @at += 1
  list
}

fn parse_clue(text: Str) -> Clue? {
  if text.is_empty() { return none }
  var clue = Clue()
  if text == "0" { return clue }
  for word in text.words() { clue.push(try Run.of(try word.parse_digits(10))) }
  clue
}

fn Reader.kept_areas(edit self) -> List<Area> {
  items = @value_of("keep") else return []
  var areas = List<Area>()
  for item in items.split(',') {
    areas.push(keep.parse_area(item) else fail @error(:bad_keep))
  }

  @at += 1
  areas
}

// A picture ends at the next line that has a key. Its size isn't taken from the clues, since an
// artist may have resized it.
fn Reader.picture(edit self) -> Picture {
  var rows = List<List<Bool>>()
  while @lines.get(@at) is some(line) and not line.text.has(':') {
    if not line.text.bytes.all(byte => byte is '#' | '.') { fail @error(:expected_picture) }
    if rows.first() is some(first) and first.size != line.text.size { fail @error(:uneven_picture) }
    rows.push(line.text.bytes.map(byte => byte == '#'))
    @at += 1
  }

  if rows.is_empty() { fail @error(:expected_picture) }
  grid.of_rows(rows[0].size, rows)
}

// Returns the value on the current line, which has to have this key and can't be blank.
fn Reader.field(self, key: Str, if_missing: Problem) -> Str {
  value = @value_of(key) else fail @error(if_missing)
  if value.is_empty() { fail @error(if_missing) }
  value
}

fn Reader.value_of(self, key: Str) -> Str? {
  (found, value) = (try @lines.get(@at)).text.cut(':')
  if found.trim() == key { (try value).trim() } else { none }
}

fn Reader.is_finished(self) -> Bool { @at == @lines.size }

// At the end of the pack, this is the line after the last one that was read.
fn Reader.line_number(self) -> Int {
  if @lines.get(@at) is some(line) { return line.number }
  if @lines.last() is some(last) { last.number + 1 } else { 1 }
}

fn Reader.error(self, problem: Problem) -> Error { Error { line_number: @line_number(), problem } }
