// Rectangles of cells, and their rows and columns.

pub type Grid<T> { pub readonly width: Size, pub readonly rows: List<List<T>> }
  claim every row in @rows { row.size == @width }

// A finished picture, in which true is a filled cell.
pub type Picture = Grid<Bool>

// Lines count from 0 here, and from 1 when they're shown.
pub type Line = row(Size) | column(Size)

// Where a cell is: in row y, and column x.
pub data Spot { y: Size, x: Size }

pub spec fn is_before(a: Spot, b: Spot) -> Bool { a.y < b.y or (a.y == b.y and a.x < b.x) }

// So no cell is listed twice, and a set of cells can only be listed in one way.
pub spec fn is_in_reading_order(spots: [Spot]) -> Bool {
  every later in 0..spots.size {
    every earlier in 0..later { is_before(spots[earlier], spots[later]) }
  }
}

pub fn of_rows<T>(width: Size, take rows: List<List<T>>) -> Grid<T> {
  require rows.all(row => row.size == width)

  Grid { width, rows }
}

pub fn Grid.column<T: Copy>(self, x: Size) -> List<T> {
  require x < @width
  claim result.size == @rows.size and every y, row in @rows { identical(result[y], row[x]) }

  @rows.map(row => row[x])
}

pub fn Grid.has_line(self, line: Line) -> Bool {
  match line {
    :row(y) => y < @rows.size
    :column(x) => x < @width
  }
}

pub fn Grid.line<T: Copy>(self, line: Line) -> List<T> {
  require @has_line(line)

  match line {
    :row(y) => @rows[y]
    :column(x) => @column(x)
  }
}

pub fn Grid.set_line<T: Plain>(edit self, line: Line, cells: [T]) {
  require @has_line(line), cells.size == if line is :row(_) { @width } else { @rows.size }

  match line {
    :row(y) => @rows[y] = copy cells
    :column(x) => for y, cell in cells { @rows[y][x] = cell }
  }
}

// Returns the line that crosses this one at its cell `at`.
pub fn Line.crossing(self, at: Size) -> Line {
  if self is :row(_) { :column(at) } else { :row(at) }
}

// What a player knows about a cell.
pub type Cell = undecided | filled | blank

pub table Cell.allows(self, is_filled: Bool) -> Bool {
  :filled | false => false
  :blank  | true  => false
  _       | _     => true
}

claim every cell: Cell {
  cell.allows(true) == (cell != :blank) and cell.allows(false) == (cell != :filled)
}
