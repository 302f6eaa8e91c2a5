// The parts of a picture that a retouch has to leave alone.
import ./grid { Picture, Spot }

// Some rows or columns, numbered from 1 as a pack has them. Both ends are included.
pub data Range { first: Int, last: Int }

pub data Area { rows: Range, columns: Range }

pub fn Area.is_inside(self, picture: Picture) -> Bool {
  @rows.last <= picture.rows.size and @columns.last <= picture.width
}

pub fn Area.has(self, spot: Spot) -> Bool {
  @rows.first <= spot.y + 1 <= @rows.last and @columns.first <= spot.x + 1 <= @columns.last
}
