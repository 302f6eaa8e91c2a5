// The format of a pack, which README.md describes: how to read one, and how to write its lines.
import ./clues { Clue, Clues, Run }
import ./grid { Picture }
import ./keep { Area, Range }
import ./level { Level }

pub const line_end: u8 = '\n'
const byte_order_mark = "\u{FEFF}"

pub data Chapter { name: Text, allows: Level, puzzles: List<Puzzle> }

pub data Puzzle {
  name: Text,
  line_number: Int,
  clues: Clues,
  kept: List<Area> = [],
  artwork: Picture,
  lines: LineNumbers,
}

// Where a puzzle's clues and each row of its picture are in the pack, counting from 1.
pub data LineNumbers { rows: Int, columns: Int, picture: List<Int> }

pub data Error { line_number: Int, problem: Problem }

pub table Problem  | message: Str {
  not_utf8         | "the line isn't UTF-8"
  carriage_return  | "the line has a carriage return inside it"
  no_puzzles       | "the pack has no puzzles"
  expected_chapter | "expected `chapter: NAME`"
  expected_allows  | "expected `allows: easy`, `allows: medium` or `allows: hard`"
  expected_puzzle  | "expected `puzzle: NAME` or `chapter: NAME`"
  expected_rows    | "expected `rows:` and a clue for each row"
  expected_columns | "expected `columns:` and a clue for each column"
  bad_clue         | "each clue has to be run lengths, such as `2 1`, or just `0`, with commas between clues"
  bad_keep         | "each item to keep has to be a row and a column, such as `2 1` or `4-6 1-2`, counting up from 1, with commas between items"
  keep_outside     | "an item to keep is outside the picture"
  expected_picture | "expected a row of the picture, with `#` for a filled cell and `.` for a blank one"
  uneven_picture   | "this row of the picture isn't as wide as the first"
}

// Returns where a line's content starts and ends. Reading ignores the byte-order mark and the space
// around it, and rewriting keeps them.
fn content_bounds(line: [u8]) -> (Size, Size) {
  unmarked = line.strip_prefix(byte_order_mark) else line
  start = line.size - unmarked.trim_start().size
  (start, start + unmarked.trim().size)
}

// ## Reading

type SourceLine { number: Int, text: Str }

// The lines that aren't blank or comments, and how many of them have been read.
type Reader { lines: List<SourceLine>, at: Size = 0 }

pub fn parse(source: [u8]) -> List<Chapter> {
  var reader = Reader { lines: significant_lines(source) }, chapters = List<Chapter>()
  while not reader.is_finished() { chapters.push(reader.chapter()) }

  // An empty export mustn't pass for a pack with nothing wrong.
  if chapters.all(chapter => chapter.puzzles.is_empty()) { fail reader.error(:no_puzzles) }
  chapters
}

fn significant_lines(source: [u8]) -> List<SourceLine> {
  var lines = List<SourceLine>(), number = 0
  for line in source.split(line_end) {
    number += 1
    (start, end) = content_bounds(line)
    text = line[start..end].utf8() else fail Error { line_number: number, problem: :not_utf8 }

    // Some editors end a line there, so what follows could be puzzles that would be overlooked.
    if text.has('\r') {
      fail Error { line_number: number, problem: :carriage_return }
    }

    if not text.is_empty() and not text.starts_with("//") {
      lines.push(SourceLine { number, text })
    }
  }

  lines
}

fn Reader.chapter(edit self) -> Chapter {
  name = copy @field("chapter", :expected_chapter)
  @at += 1
  allows = Level.from_name(@field("allows", :expected_allows)) else fail @error(:expected_allows)
  @at += 1

  var puzzles = List<Puzzle>()
  while not @is_finished() and @value_of("chapter") is none { puzzles.push(@puzzle()) }
  Chapter { name, allows, puzzles }
}

fn Reader.puzzle(edit self) -> Puzzle {
  name = copy @field("puzzle", :expected_puzzle)
  line_number = @line_number()
  @at += 1
  rows_line = @line_number()
  rows = @clue_list("rows", :expected_rows)
  columns_line = @line_number()
  columns = @clue_list("columns", :expected_columns)
  keep_line = @line_number()
  kept = @kept_areas()
  picture_start = @at
  artwork = @picture()
  if not kept.all(area => area.is_inside(artwork)) {
    fail Error { line_number: keep_line, problem: :keep_outside }
  }

  picture_lines = @lines[picture_start..@at].map(line => line.number)
  lines = LineNumbers { rows: rows_line, columns: columns_line, picture: picture_lines }
  Puzzle { name, line_number, clues: Clues { rows, columns }, kept, artwork, lines }
}

fn Reader.clue_list(edit self, key: Str, if_missing: Problem) -> List<Clue> {
  var list = List<Clue>()
  for text in @field(key, if_missing).split(',') {
    list.push(parse_clue(text.trim()) else fail @error(:bad_clue))
  }

  @at += 1
  list
}

fn parse_clue(text: Str) -> Clue? {
  if text.is_empty() { return none }
  var clue = Clue()
  if text == "0" { return clue }
  for word in text.words() { clue.push(try Run.of(try word.parse_digits(10))) }
  clue
}

fn Reader.kept_areas(edit self) -> List<Area> {
  items = @value_of("keep") else return []
  var areas = List<Area>()
  for item in items.split(',') { areas.push(parse_area(item) else fail @error(:bad_keep)) }

  @at += 1
  areas
}

// Reads one item of a `keep:` line, such as `2 1` or `4-6 1-2`.
pub fn parse_area(text: Str) -> Area? {
  [rows, columns] = text.words().list() else return none
  Area { rows: try parse_range(rows), columns: try parse_range(columns) }
}

fn parse_range(text: Str) -> Range? {
  (from, to) = text.cut('-')
  first = try from.parse_digits(10)
  last = try (to else from).parse_digits(10)
  if 1 <= first <= last { Range { first, last } } else { none }
}

// A picture ends at the next line that has a key. Its size isn't taken from the clues, since an
// artist may have resized it.
fn Reader.picture(edit self) -> Picture {
  var rows = List<List<Bool>>()
  while @lines.get(@at) is some(line) and not line.text.has(':') {
    if not line.text.bytes.all(byte => byte is '#' | '.') { fail @error(:expected_picture) }
    if rows.first() is some(first) and first.size != line.text.size { fail @error(:uneven_picture) }
    rows.push(line.text.bytes.map(byte => byte == '#'))
    @at += 1
  }

  if rows.is_empty() { fail @error(:expected_picture) }
  grid.of_rows(rows[0].size, rows)
}

// Returns the value on the current line, which has to have this key and can't be blank.
fn Reader.field(self, key: Str, if_missing: Problem) -> Str {
  value = @value_of(key) else fail @error(if_missing)
  if value.is_empty() { fail @error(if_missing) }
  value
}

fn Reader.value_of(self, key: Str) -> Str? {
  (found, value) = (try @lines.get(@at)).text.cut(':')
  if found.trim() == key { (try value).trim() } else { none }
}

fn Reader.is_finished(self) -> Bool { @at == @lines.size }

// At the end of the pack, this is the line after the last one that was read.
fn Reader.line_number(self) -> Int {
  if @lines.get(@at) is some(line) { return line.number }
  if @lines.last() is some(last) { last.number + 1 } else { 1 }
}

fn Reader.error(self, problem: Problem) -> Error { Error { line_number: @line_number(), problem } }

// ## Writing

pub fn rows_line(fresh: Clues) -> Text { "rows: {clue_list_text(fresh.rows)}" }

pub fn columns_line(fresh: Clues) -> Text { "columns: {clue_list_text(fresh.columns)}" }

fn clue_list_text(list: [Clue]) -> Text { list.map(clue => clue_text(clue)).join(", ") }

pub fn clue_text(clue: Clue) -> Text {
  if clue.is_empty() { "0" } else { clue.map(run => "{run}").join(" ") }
}

pub spec fn spells(content: [u8], row: [Bool]) -> Bool {
  content.size == row.size and every x, is_filled in row {
    content[x] == if is_filled { '#' } else { '.' }
  }
}

pub fn picture_line(row: [Bool]) -> Text {
  claim spells(result, row)

  var text = ""
  for is_filled in row {
    text.push(if is_filled { '#' } else { '.' })
  }

  text
}

// Replaces a line's content, and keeps all that's around it.
pub fn rewritten(line: [u8], content: [u8]) -> List<u8> {
  spec text = (line.strip_prefix(byte_order_mark) else line).trim()
  claim any from in 0..=line.size - text.size {
    line[from..from + text.size] == text
      and result == line[..from] + content + line[from + text.size..]
  }

  (start, end) = content_bounds(line)
  line[..start] + content + line[end..]
}
