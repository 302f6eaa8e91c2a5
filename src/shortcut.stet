// Shows quickly that a puzzle can't be finished, from where a similar puzzle got stuck.
//
// No level deduces less when more is known. So if a player is given some marks for free, and still
// gets stuck, they'd have got stuck from an empty board too. Starting from the other puzzle's marks
// leaves little to do, since only the lines that have new clues can add to them at first.
import ./agenda { Agenda }
import ./board as boards { Board }
import ./clues { Clues }
import ./game { can_finish }
import ./level { Level }
import ./solver { Step }
import ./standstill { is_sized_for, is_standstill }

// A board on which a level of reasoning can mark no more cells.
pub type Standstill { board: Board, clues: Clues, pub readonly level: Level }
  claim is_standstill(@board, @clues, @level)

pub fn Standstill.new(take board: Board, take clues: Clues, level: Level) -> Standstill {
  proved require is_standstill(board, clues, level)

  Standstill { board, clues, level }
}

// False settles nothing, since a player might never reach the free marks with the other clues.
pub fn Standstill.rules_out(self, other: Clues) -> Bool {
  require other.rows.size == @clues.rows.size, other.columns.size == @clues.columns.size
  claim if result { not can_finish(other, @level) }

  var agenda = Agenda.empty(@board.width, @board.rows.size, @level)
  for y, clue in other.rows {
    if clue != @clues.rows[y] { agenda.revisit(:row(y)) }
  }

  for x, clue in other.columns {
    if clue != @clues.columns[x] { agenda.revisit(:column(x)) }
  }

  var board = copy @board, steps = List<Step>()
  impossible_line = solver.work_through(edit agenda, other, edit board, edit steps)
  proof game.one_game_decides(board, other, @level)
  impossible_line is none and not boards.is_finished(board)
}
