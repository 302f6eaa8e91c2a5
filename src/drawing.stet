// Draws grids as text, with their rows and columns numbered from 1.
import ./board { Board }
import ./grid { Cell, Picture }

// Two pictures of this width fit beside each other in a report of 100 columns.
const widest_side_by_side = 20

pub fn draw_board(board: Board) -> List<Text> {
  numbered(board.width, board.rows.map(row => spaced(row)))
}

// Draws two pictures of one size, with `@` for a cell that's only filled in the one that it's in.
pub fn draw_pair(first: Picture, second: Picture) -> List<Text> {
  (left, right) = (draw_against(first, second), draw_against(second, first))
  if first.width > widest_side_by_side { return left + [""] + right }

  left_width = left[1].size + 4
  List.filled_by(left.size, y => left[y].pad_end(left_width) + right[y])
}

fn draw_against(picture: Picture, other: Picture) -> List<Text> {
  var rows = List<Text>()
  for y, row in picture.rows {
    rows.push(List.filled_by(row.size, x => contrast(row[x], other.rows[y][x])).join(" "))
  }

  numbered(picture.width, rows)
}

table contrast(is_filled: Bool, is_filled_in_other: Bool) -> Str {
  false | _     => "."
  true  | true  => "#"
  true  | false => "@"
}

// A space between the cells makes them about square in a terminal.
pub fn spaced(cells: [Cell]) -> Text { cells.map(cell => symbol(cell)).join(" ") }

table symbol(cell: Cell) -> Str {
  :undecided => "?"
  :filled    => "#"
  :blank     => "."
}

fn numbered(width: Size, rows: [Text]) -> List<Text> {
  margin = "{rows.size}".size
  var lines: List<Text> = [" ".repeat(margin + 2) + ruler(width)]
  for y, row in rows { lines.push("{"{y + 1}".pad_start(margin)}  {row}") }
  lines
}

// Numbers the first column and every fifth. Each number starts above its column.
fn ruler(width: Size) -> Text {
  var text = "1"
  for column in 5..=width by 5 { text = text.pad_end(2 * (column - 1)) + "{column}" }
  text
}
