// A puzzle as a player sees it partway through.
import ./arrangements { agrees }
import ./grid { Cell, Grid, Line, Picture }

pub type Board = Grid<Cell>

// Nothing that's marked on the board rules this picture out.
pub spec fn fits(picture: Picture, board: Board) -> Bool {
  picture.width == board.width
    and picture.rows.size == board.rows.size
    and every y in 0..board.rows.size { agrees(picture.rows[y], board.rows[y]) }
}

// This is empty if the board has no such line.
pub spec fn marks_along(board: Board, line: Line) -> [Cell] {
  if not board.has_line(line) { return [] }
  match line {
    :row(y) => board.rows[y]
    :column(x) => board.rows.map(row => row[x])
  }
}

pub fn empty(width: Size, height: Size) -> Board {
  grid.of_rows(width, List.filled(height, List.filled(width, Cell.undecided)))
}

pub fn undecided_count(board: Board) -> Int {
  board.rows.sum(row => row.count(cell => cell == :undecided))
}

pub fn is_finished(board: Board) -> Bool {
  claim result == every row in board.rows {
    every cell in row { cell is :filled | :blank }
  }

  board.rows.all(row => not row.has(:undecided))
}

// The cells that are marked as filled.
pub fn picture_of(board: Board) -> Picture {
  claim fits(result, board)

  grid.of_rows(board.width, board.rows.map(row => row.map(cell => cell == :filled)))
}
