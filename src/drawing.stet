// Draws grids as text, with their rows and columns numbered from 1.
part proofs/drawing

import ./board { Board }
import ./grid { Cell, Picture }
import ./sketch { keeps_sketches, shows }

// Two pictures of this width fit beside each other in a report of 100 columns.
const widest_side_by_side = 20

pub fn draw_board(board: Board) -> List<Text> {
  claim shows(result, sketch.of_board(board))

  rows = board.rows.map(row => spaced(row))
  numbered(board.width, rows)
}

// Draws two pictures of one size, with `@` for a cell that's only filled in the one that it's in.
pub fn draw_pair(first: Picture, second: Picture) -> List<Text> {
  claim shows(result, sketch.of_picture(first, second))
  claim shows(result, sketch.of_picture(second, first))

  (left, right) = (draw_against(first, second), draw_against(second, first))
  if first.width > widest_side_by_side { return stacked(stacked(left, [""]), right) }
  side_by_side(left, right)
}

// Draws a picture with `+` for each cell to fill, and `-` for each one to clear.
pub fn draw_changes(before: Picture, after: Picture) -> List<Text> {
  claim shows(result, sketch.of_changes(before, after))

  rows = List.filled_by(before.rows.size, y => changes(before.rows[y], after.rows[y]))
  proof sketch.found_at(rows, sketch.of_changes(before, after), 0, 0)
  numbered(before.width, rows)
}

pub fn stacked(above: [Text], below: [Text]) -> List<Text> {
  claim keeps_sketches(result, above) and keeps_sketches(result, below)

  proof sketch.joining_keeps_sketches(above, below)
  above + below
}

fn side_by_side(left: [Text], right: [Text]) -> List<Text> {
  require left.size == right.size, left.all(line => line.size <= left[1].size + 4)
  claim keeps_sketches(result, left) and keeps_sketches(result, right)

  left_width = left[1].size + 4
  lines = List.filled_by(left.size, y => left[y] + " ".repeat(left_width - left[y].size) + right[y])
  proof sketch.moving_keeps_sketches(lines, right, 0, left_width)
  lines
}

fn draw_against(picture: Picture, other: Picture) -> List<Text> {
  claim shows(result, sketch.of_picture(picture, other))

  rows = List.filled_by(picture.rows.size, y => contrasted(picture.rows[y], other.rows[y]))
  proof sketch.found_at(rows, sketch.of_picture(picture, other), 0, 0)
  numbered(picture.width, rows)
}

fn contrasted(row: [Bool], other: [Bool]) -> Text {
  require row.size == other.size
  claim every x in 0..row.size {
    result.bytes.get(2 * x) == contrast(row[x], other[x]).bytes[0]
  }

  with_spaces(List.filled_by(row.size, x => contrast(row[x], other[x])))
}

table contrast(is_filled: Bool, is_filled_in_other: Bool) -> Str {
  false | _     => "."
  true  | true  => "#"
  true  | false => "@"
}

fn changes(before: [Bool], after: [Bool]) -> Text {
  require before.size == after.size
  claim every x in 0..before.size {
    result.bytes.get(2 * x) == change(before[x], after[x]).bytes[0]
  }

  with_spaces(List.filled_by(before.size, x => change(before[x], after[x])))
}

table change(was_filled: Bool, is_filled: Bool) -> Str {
  false | false => "."
  false | true  => "+"
  true  | false => "-"
  true  | true  => "#"
}

pub fn spaced(cells: [Cell]) -> Text {
  claim every x, cell in cells { result.bytes.get(2 * x) == symbol(cell).bytes[0] }

  with_spaces(cells.map(cell => symbol(cell)))
}

// A space between the cells makes them about square in a terminal.
fn with_spaces(symbols: [Str]) -> Text {
  proved require every each in symbols { each.size == 1 }
  claim every x, each in symbols { result.bytes.get(2 * x) == each.bytes[0] }

  proof symbols_alternate(symbols)
  symbols.join(" ")
}

table symbol(cell: Cell) -> Str {
  :undecided => "?"
  :filled    => "#"
  :blank     => "."
}

fn numbered(width: Size, rows: [Text]) -> List<Text> {
  claim keeps_sketches(result, rows)

  margin = "{rows.size}".size
  var lines: List<Text> = [" ".repeat(margin + 2) + ruler(width)]
  for y, row in rows { lines.push(row_label(y + 1, rows.size) + row) }
  proof sketch.moving_keeps_sketches(lines, rows, 1, margin + 2)
  lines
}

fn row_label(number: Size, last_number: Size) -> Text {
  require number <= last_number
  claim result.size == "{last_number}".size + 2

  proof digits_grow(number, last_number)
  "{number}".pad_start("{last_number}".size) + "  "
}

// Numbers the first column and every fifth. Each number starts above its column.
fn ruler(width: Size) -> Text {
  var text = "1"
  for column in 5..=width by 5 { text = text.pad_end(2 * (column - 1)) + "{column}" }
  text
}
