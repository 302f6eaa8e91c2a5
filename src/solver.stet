// Solves a puzzle one line at a time, as a player would. It's given only the clues.
import ./agenda { Agenda }
import ./arrangements { agrees, is_arrangement }
import ./board as boards { Board, fits, marks_along }
import ./clues { Clues, is_solution }
import ./deduce { deduce }
import ./grid { Cell, Line, Picture }
import ./level { Level }
import ./standstill { is_line_exhausted, is_sized_for, is_standstill }

// A deduction that marked at least one cell of a line.
pub data Step { line: Line, level: Level, before: List<Cell>, after: List<Cell> }

// How far the reasoning got. It stops early at a line that has no valid arrangement left.
pub data Attempt { board: Board, steps: List<Step>, impossible_line: Line? }

// Goes on until no level up to `hardest` can mark a cell. A level is only used when the easier ones
// can do nothing on any line.
pub fn solve(clues: Clues, hardest: Level) -> Attempt {
  // No solution of the puzzle is ever ruled out.
  claim every picture: Picture {
    if is_solution(picture, clues) {
      result.impossible_line is none and fits(picture, result.board)
    }
  }

  // It doesn't stop while any line has more to give.
  claim if result.impossible_line is none { is_standstill(result.board, clues, hardest) }

  (width, height) = (clues.columns.size, clues.rows.size)
  var board = boards.empty(width, height), steps = List<Step>()
  var agenda = Agenda(width, height, hardest)
  impossible_line = work_through(edit agenda, clues, edit board, edit steps)
  Attempt { board, steps, impossible_line }
}

// The agenda starts each line from the easiest level, and has all that could still mark a cell.
spec fn is_thorough(agenda: Agenda, clues: Clues, board: Board) -> Bool {
  agenda.easiest == :easy
    and is_sized_for(board, clues)
    and (every line: Line { agenda.has_line(line) == board.has_line(line) })
    and every line: Line, level: Level {
      if board.has_line(line) and not level.is_harder_than(agenda.hardest) {
        agenda.is_waiting(line, level) or is_line_exhausted(board, clues, line, level)
      }
    }
}

// Makes deductions until the agenda is empty. If it meets an impossible line, it returns that.
pub fn work_through(
  edit agenda: Agenda,
  clues: Clues,
  edit board: Board,
  edit steps: List<Step>,
) -> Line? {
  claim every picture: Picture {
    if is_solution(picture, clues) and fits(picture, old board) {
      result is none and fits(picture, board)
    }
  }

  claim if is_thorough(old agenda, clues, old board) and result is none {
    is_standstill(board, clues, agenda.hardest)
  }

  while agenda.next() is some((line, level)) {
    invariant every picture: Picture {
      if is_solution(picture, clues) and fits(picture, old board) { fits(picture, board) }
    }

    invariant if is_thorough(old agenda, clues, old board) { is_thorough(agenda, clues, board) }

    before = board.line(line)
    after = deduce_on_board(clues, edit board, line, level) else return line
    if after == before { continue }

    agenda.revisit(line)
    spec earlier = agenda
    for at, cell in after {
      invariant every other: Line, tried: Level {
        if earlier.is_waiting(other, tried) { agenda.is_waiting(other, tried) }
      }

      invariant every seen in 0..at {
        if after[seen] != before[seen] and agenda.has_line(line.crossing(seen)) {
          agenda.is_waiting(line.crossing(seen), agenda.easiest)
        }
      }

      if cell != before[at] { agenda.revisit(line.crossing(at)) }
    }

    steps.push(Step { line, level, before, after })
  }

  none
}

// Marks what one line gives, and returns that line, or none if it's impossible.
fn deduce_on_board(clues: Clues, edit board: Board, line: Line, level: Level) -> List<Cell>? {
  require board.has_line(line)
  claim every picture: Picture {
    if is_solution(picture, clues) and fits(picture, old board) {
      result is not none and fits(picture, board)
    }
  }

  spec before = marks_along(old board, line)
  claim board.width == old board.width and board.rows.size == old board.rows.size
  claim if result is some(after) and after == before {
    board == old board and is_line_exhausted(board, clues, line, level)
  }

  // Another line only changes where it crosses a new mark.
  claim if result is some(after) {
    after.size == before.size and every other: Line {
      other == line
        or marks_along(board, other) == marks_along(old board, other)
        or any at in 0..after.size { after[at] != before[at] and other == line.crossing(at) }
    }
  }

  clue = clues.get(line) else panic("the board has the clues' size")
  known = board.line(line)
  prove every picture: Picture {
    if is_solution(picture, clues) and fits(picture, board) {
      is_arrangement(picture.line(line), clue, known)
    }
  }

  marks = try deduce(clue, known, level)
  board.set_line(line, marks)
  marks
}

// The hardest reasoning that any step needed.
pub fn Attempt.level(self) -> Level { @steps.max_by(step => Int(step.level))?.level else :easy }
