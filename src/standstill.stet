// What the claims mean when they say that a player can get no further. None of this is built.
import ./arrangements { has_arrangement }
import ./board as boards { Board }
import ./clues { Clues }
import ./grid { Cell, Line }
import ./level { Level }
import ./techniques { can_mark }

// The line has a valid arrangement, and this level can't mark another of its cells.
pub spec fn is_exhausted(clue: [Int], known: [Cell], level: Level) -> Bool {
  opaque
  has_arrangement(clue, known)
    and every at in 0..known.size { not can_mark(clue, known, at, level) }
}

pub spec fn is_line_exhausted(board: Board, clues: Clues, line: Line, level: Level) -> Bool {
  clues.get(line) is some(clue) and is_exhausted(clue, boards.marks_along(board, line), level)
}

pub spec fn is_line_impossible(board: Board, clues: Clues, line: Line) -> Bool {
  clues.get(line) is some(clue) and not has_arrangement(clue, boards.marks_along(board, line))
}

// No row or column gives this level another cell. The board may be finished.
pub spec fn is_standstill(board: Board, clues: Clues, level: Level) -> Bool {
  is_sized_for(board, clues) and every line: Line {
    if board.has_line(line) { is_line_exhausted(board, clues, line, level) }
  }
}

pub spec fn is_sized_for(board: Board, clues: Clues) -> Bool {
  board.rows.size == clues.rows.size and board.width == clues.columns.size
}
