// The parts of a picture that a retouch has to leave alone.
import ./grid { Picture, Spot }

// Some rows or columns, numbered from 1 as a pack has them. Both ends are included.
pub data Range { first: Int, last: Int }

pub data Area { rows: Range, columns: Range }

// Reads one item of a `keep:` line, such as `2 1` or `4-6 1-2`.
pub fn parse_area(text: Str) -> Area? {
  [rows, columns] = text.words().list() else return none
  Area { rows: try parse_range(rows), columns: try parse_range(columns) }
}

fn parse_range(text: Str) -> Range? {
  (from, to) = text.cut('-')
  first = try from.parse_digits(10)
  last = try (to else from).parse_digits(10)
  if 1 <= first <= last { Range { first, last } } else { none }
}

pub fn Area.is_inside(self, picture: Picture) -> Bool {
  @rows.last <= picture.rows.size and @columns.last <= picture.width
}

pub fn Area.has(self, spot: Spot) -> Bool {
  @rows.first <= spot.y + 1 <= @rows.last and @columns.first <= spot.x + 1 <= @columns.last
}
