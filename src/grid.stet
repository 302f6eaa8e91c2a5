// Rectangles of cells, and their rows and columns.

pub type Grid<T> { pub readonly width: Size, pub readonly rows: List<List<T>> }
  claim every row in @rows { row.size == @width }

// A finished picture, in which true is a filled cell.
pub type Picture = Grid<Bool>

// Lines count from 0 here, and from 1 when they're shown.
pub type Line = row(Size) | column(Size)

pub fn of_rows<T>(width: Size, take rows: List<List<T>>) -> Grid<T> {
  require rows.all(row => row.size == width)

  Grid { width, rows }
}

pub fn Grid.column<T: Copy>(self, x: Size) -> List<T> {
  require x < @width

  @rows.map(row => row[x])
}

// What a player knows about a cell.
pub type Cell = undecided | filled | blank

pub table Cell.allows(self, is_filled: Bool) -> Bool {
  :filled | false => false
  :blank  | true  => false
  _       | _     => true
}
