// What the claims mean when they say that some lines of text show a grid. None of this is built.
import ./board { Board }
import ./grid { Picture }

// The symbol that a reader has to find for each cell.
pub spec data Sketch { rows: List<List<u8>> }

pub spec fn of_board(board: Board) -> Sketch {
  Sketch {
    rows: board.rows.map(row => row.map(cell => match cell {
      :undecided => u8('?')
      :filled => u8('#')
      :blank => u8('.')
    })),
  }
}

// `@` is a cell that's filled in this picture, and blank in the other.
pub spec fn of_picture(picture: Picture, other: Picture) -> Sketch {
  Sketch {
    rows: range_list(0, picture.rows.size).map(y => range_list(0, picture.width).map(x => {
      if not is_filled(picture, x, y) {
        u8('.')
      } else if is_filled(other, x, y) {
        u8('#')
      } else {
        u8('@')
      }
    })),
  }
}

// `+` is a cell to fill, and `-` is one to clear.
pub spec fn of_changes(before: Picture, after: Picture) -> Sketch {
  Sketch {
    rows: range_list(0, before.rows.size).map(y => range_list(0, before.width).map(x => {
      if is_filled(after, x, y) {
        if is_filled(before, x, y) { u8('#') } else { u8('+') }
      } else {
        if is_filled(before, x, y) { u8('-') } else { u8('.') }
      }
    })),
  }
}

spec fn is_filled(picture: Picture, x: Int, y: Int) -> Bool {
  picture.rows.get(y) is some(row) and row.get(x) == true
}

// Where a sketch's first cell is in some lines of text.
pub spec data Corner { top: Int, left: Int }

// The sketch is somewhere in the lines, with its columns aligned.
pub spec fn shows(lines: [Text], sketch: Sketch) -> Bool {
  opaque
  any corner: Corner { shows_at(lines, sketch, corner) }
}

pub spec fn shows_at(lines: [Text], sketch: Sketch, corner: Corner) -> Bool {
  every y, row in sketch.rows {
    every x, symbol in row {
      byte_at(lines, corner.top + y, corner.left + 2 * x) == symbol
    }
  }
}

pub spec fn byte_at(lines: [Text], y: Int, x: Int) -> u8? { (try lines.get(y)).bytes.get(x) }

// Whatever `inner` shows, `outer` does too.
pub spec fn keeps_sketches(outer: [Text], inner: [Text]) -> Bool {
  every sketch: Sketch {
    if shows(inner, sketch) { shows(outer, sketch) }
  }
}

pub proof fn found_at(lines: [Text], sketch: Sketch, top: Int, left: Int) {
  require shows_at(lines, sketch, Corner { top, left })
  claim shows(lines, sketch)
}

pub proof fn moving_keeps_sketches(outer: [Text], inner: [Text], down: Int, across: Int) {
  require every y, line in inner {
    every x in 0..line.size { byte_at(outer, down + y, across + x) == line.bytes[x] }
  }

  claim keeps_sketches(outer, inner)

  prove every sketch: Sketch, corner: Corner {
    if shows_at(inner, sketch, corner) { shows(outer, sketch) }
  } by {
    found_at(outer, sketch, down + corner.top, across + corner.left)
  }
}

pub proof fn joining_keeps_sketches(above: [Text], below: [Text]) {
  claim keeps_sketches(above + below, above) and keeps_sketches(above + below, below)

  moving_keeps_sketches(above + below, below, above.size, 0)
}
