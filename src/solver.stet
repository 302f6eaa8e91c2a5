// Solves a puzzle one line at a time, as a player would. It's given only the clues.
import ./agenda { Agenda }
import ./arrangements { agrees, is_arrangement }
import ./board as boards { Board, fits }
import ./clues { Clues, is_solution }
import ./deduce { deduce }
import ./grid { Cell, Line, Picture }
import ./level { Level }

// A deduction that marked at least one cell of a line.
pub data Step { line: Line, level: Level, before: List<Cell>, after: List<Cell> }

// How far the reasoning got. It stops early at a line that has no valid arrangement left.
pub data Attempt { board: Board, steps: List<Step>, impossible_line: Line? }

// Goes on until no level up to `hardest` can mark a cell. A level is only used when the easier ones
// can do nothing on any line.
pub fn solve(clues: Clues, hardest: Level) -> Attempt {
  // No solution of the puzzle is ever ruled out.
  claim every picture: Picture {
    if is_solution(picture, clues) {
      result.impossible_line is none and fits(picture, result.board)
    }
  }

  (width, height) = (clues.columns.size, clues.rows.size)
  var board = boards.empty(width, height), steps = List<Step>()
  var agenda = Agenda(width, height, hardest)
  impossible_line = work_through(edit agenda, clues, edit board, edit steps)
  Attempt { board, steps, impossible_line }
}

// Makes deductions until the agenda is empty. If it meets an impossible line, it returns that.
pub fn work_through(
  edit agenda: Agenda,
  clues: Clues,
  edit board: Board,
  edit steps: List<Step>,
) -> Line? {
  claim every picture: Picture {
    if is_solution(picture, clues) and fits(picture, old board) {
      result is none and fits(picture, board)
    }
  }

  while agenda.next() is some((line, level)) {
    invariant every picture: Picture {
      if is_solution(picture, clues) and fits(picture, old board) { fits(picture, board) }
    }

    before = board.line(line)
    after = deduce_on_board(clues, edit board, line, level) else return line
    if after == before { continue }

    agenda.revisit(line)
    for at, cell in after {
      if cell != before[at] { agenda.revisit(line.crossing(at)) }
    }

    steps.push(Step { line, level, before, after })
  }

  none
}

// Marks what one line gives, and returns that line, or none if it's impossible.
fn deduce_on_board(clues: Clues, edit board: Board, line: Line, level: Level) -> List<Cell>? {
  require board.has_line(line)
  claim every picture: Picture {
    if is_solution(picture, clues) and fits(picture, old board) {
      result is not none and fits(picture, board)
    }
  }

  clue = clues.get(line) else panic("the board has the clues' size")
  known = board.line(line)
  prove every picture: Picture {
    if is_solution(picture, clues) and fits(picture, board) {
      is_arrangement(picture.line(line), clue, known)
    }
  }

  marks = try deduce(clue, known, level)
  board.set_line(line, marks)
  marks
}

// The hardest reasoning that any step needed.
pub fn Attempt.level(self) -> Level { @steps.max_by(step => Int(step.level))?.level else :easy }
