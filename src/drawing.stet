// Draws grids as text, with their rows and columns numbered from 1.
import ./board { Board }
import ./grid { Cell }

pub fn draw_board(board: Board) -> List<Text> {
  numbered(board.width, board.rows.map(row => spaced(row)))
}

// A space between the cells makes them about square in a terminal.
pub fn spaced(cells: [Cell]) -> Text { cells.map(cell => symbol(cell)).join(" ") }

table symbol(cell: Cell) -> Str {
  :undecided => "?"
  :filled    => "#"
  :blank     => "."
}

fn numbered(width: Size, rows: [Text]) -> List<Text> {
  margin = "{rows.size}".size
  var lines: List<Text> = [" ".repeat(margin + 2) + ruler(width)]
  for y, row in rows { lines.push("{"{y + 1}".pad_start(margin)}  {row}") }
  lines
}

// Numbers the first column and every fifth. Each number starts above its column.
fn ruler(width: Size) -> Text {
  var text = "1"
  for column in 5..=width by 5 { text = text.pad_end(2 * (column - 1)) + "{column}" }
  text
}

expect ruler(4) == "1"
expect ruler(12) == "1       5         10"

test "row numbers are aligned" {
  lines = draw_board(board.empty(2, 10))
  expect lines[..2] == ["    1", " 1  ? ?"] and lines[10] == "10  ? ?"
}
