// Solves a puzzle one line at a time, as a player would. It's given only the clues.
import ./agenda { Agenda }
import ./arrangements { agrees, is_arrangement }
import ./board as boards { Board, fits, marks_along }
import ./clues { Clues, is_solution }
import ./deduce { deduce }
import ./game { can_reach, is_deduced }
import ./grid { Cell, Line, Picture }
import ./level { Level }
import ./standstill { is_line_exhausted, is_line_impossible, is_sized_for, is_standstill }

// A deduction that marked at least one cell of a line.
pub data Step { line: Line, level: Level, before: List<Cell>, after: List<Cell> }

// The step marks something, and its level can make each of its marks.
pub spec fn Step.is_valid(self, clues: Clues) -> Bool {
  @after != @before and follows(@after, @before, clues, @line, @level)
}

spec fn follows(after: [Cell], before: [Cell], clues: Clues, line: Line, level: Level) -> Bool {
  clues.get(line) is some(clue) and after.size == before.size and every at, mark in after {
    mark == before[at] or is_deduced(mark, clue, before, at, level)
  }
}

// The picture fits the board that's left when all but the first `count` steps are undone.
pub spec fn fits_after_undo(picture: Picture, board: Board, steps: [Step], count: Size) -> Bool {
  picture.width == board.width
    and picture.rows.size == board.rows.size
    and every y in 0..board.rows.size {
      every x in 0..board.width {
        undone(board.rows[y][x], x, y, steps, count).allows(picture.rows[y][x])
      }
    }
}

spec fn undone(mark: Cell, x: Int, y: Int, steps: [Step], count: Size) -> Cell {
  if steps.size <= count { return mark }
  last = steps[steps.size - 1]
  before = match last.line {
    :row(at) => if at == y { last.before.get(x) } else { none }
    :column(at) => if at == x { last.before.get(y) } else { none }
  }

  undone(before else mark, x, y, steps[..steps.size - 1], count)
}

// How far the reasoning got. It stops early at a line that has no valid arrangement left.
pub data Attempt { board: Board, steps: List<Step>, impossible_line: Line? }

// Goes on until no level up to `hardest` can mark a cell. A level is only used when the easier ones
// can do nothing on any line.
pub fn solve(clues: Clues, hardest: Level) -> Attempt {
  // No solution of the puzzle is ever ruled out.
  claim every picture: Picture {
    if is_solution(picture, clues) {
      result.impossible_line is none and fits(picture, result.board)
    }
  }

  // It doesn't stop while any line has more to give.
  claim if result.impossible_line is none { is_standstill(result.board, clues, hardest) }
  claim if result.impossible_line is some(line) { is_line_impossible(result.board, clues, line) }

  claim can_reach(result.board, clues, hardest)
  claim are_easiest_first(result.steps, result.board, clues)

  (width, height) = (clues.columns.size, clues.rows.size)
  var board = boards.empty(width, height), steps = List<Step>()
  var agenda = Agenda(width, height, hardest)
  proof game.game_starts(board, clues)
  impossible_line = work_through(edit agenda, clues, edit board, edit steps)
  Attempt { board, steps, impossible_line }
}

// Each level either reaches the board by itself, or was stuck when the first harder step was taken.
spec fn are_easiest_first(steps: [Step], board: Board, clues: Clues) -> Bool {
  (every step in steps { step.is_valid(clues) }) and every level: Level {
    if steps.first_where(step => step.level.is_harder_than(level)) is some(harder) {
      any stuck: Board {
        game.is_stuck(stuck, clues, level) and marks_along(stuck, harder.line) == harder.before
      }
    } else {
      can_reach(board, clues, level)
    }
  }
}

// At each of its levels, the agenda has all that could still mark a cell.
pub spec fn is_thorough(agenda: Agenda, clues: Clues, board: Board) -> Bool {
  is_sized_for(board, clues)
    and (every line: Line { agenda.has_line(line) == board.has_line(line) })
    and every line: Line, level: Level {
      if board.has_line(line) and Int(agenda.easiest) <= Int(level) <= Int(agenda.hardest) {
        agenda.is_waiting(line, level) or is_line_exhausted(board, clues, line, level)
      }
    }
}

// This holds throughout a solve. It doesn't in a search, whose board has guesses on it.
spec fn is_orderly(agenda: Agenda, clues: Clues, board: Board, steps: [Step]) -> Bool {
  agenda.easiest == :easy
    and is_thorough(agenda, clues, board)
    and can_reach(board, clues, agenda.hardest)
    and are_easiest_first(steps, board, clues)
}

// Makes deductions until the agenda is empty. If it meets an impossible line, it returns that.
pub fn work_through(
  edit agenda: Agenda,
  clues: Clues,
  edit board: Board,
  edit steps: List<Step>,
) -> Line? {
  claim every picture: Picture {
    if is_solution(picture, clues) and fits(picture, old board) {
      result is none and fits(picture, board)
    }
  }

  claim if result is some(line) { is_line_impossible(board, clues, line) }

  // Every change is recorded, so that it can be undone.
  claim steps.size >= old steps.size and every picture: Picture, count: Size {
    if count <= old steps.size and fits_after_undo(picture, old board, old steps, count) {
      fits_after_undo(picture, board, steps, count)
    }
  }

  spec was_orderly = is_orderly(old agenda, clues, old board, old steps)
  claim if was_orderly {
    can_reach(board, clues, agenda.hardest) and are_easiest_first(steps, board, clues)
  }

  spec was_thorough = is_thorough(old agenda, clues, old board)
  claim if was_thorough and result is none { is_standstill(board, clues, agenda.hardest) }

  while agenda.next() is some((line, level)) {
    invariant every picture: Picture {
      if is_solution(picture, clues) and fits(picture, old board) { fits(picture, board) }
    }

    invariant steps.size >= old steps.size and every picture: Picture, count: Size {
      if count <= old steps.size and fits_after_undo(picture, old board, old steps, count) {
        fits_after_undo(picture, board, steps, count)
      }
    }

    invariant if was_thorough { is_thorough(agenda, clues, board) }
    invariant if was_orderly { is_orderly(agenda, clues, board, steps) }

    // The agenda only offers a level once the easier ones have been tried in vain on every line.
    spec start = board
    prove every easier: Level {
      if was_orderly and level.is_harder_than(easier) { is_standstill(start, clues, easier) }
    }

    before = board.line(line)
    after = deduce_on_board(clues, edit board, line, level) else return line
    if after == before { continue }

    agenda.revisit(line)
    spec earlier = agenda
    for at, cell in after {
      invariant every other: Line, tried: Level {
        if earlier.is_waiting(other, tried) { agenda.is_waiting(other, tried) }
      }

      invariant every seen in 0..at {
        if after[seen] != before[seen] and agenda.has_line(line.crossing(seen)) {
          agenda.is_waiting(line.crossing(seen), agenda.easiest)
        }
      }

      if cell != before[at] { agenda.revisit(line.crossing(at)) }
    }

    proof game.game_goes_on(start, board, clues, level)
    prove not boards.is_finished(start) and marks_along(start, line) == before
    steps.push(Step { line, level, before, after })
  }

  none
}

// Marks what one line gives, and returns that line, or none if it's impossible.
fn deduce_on_board(clues: Clues, edit board: Board, line: Line, level: Level) -> List<Cell>? {
  require board.has_line(line)
  claim every picture: Picture {
    if is_solution(picture, clues) and fits(picture, old board) {
      result is not none and fits(picture, board)
    }
  }

  spec before = marks_along(old board, line)
  claim board.width == old board.width and board.rows.size == old board.rows.size
  claim if result is some(after) and after == before {
    board == old board and is_line_exhausted(board, clues, line, level)
  }

  claim if result is none {
    board == old board and is_line_impossible(board, clues, line)
  }

  claim if result is some(after) {
    follows(after, before, clues, line, level)
      and (after == before or not boards.is_finished(old board))
  }

  claim if is_sized_for(board, clues) { game.is_move(old board, board, clues, level) }

  claim every y in 0..board.rows.size {
    every x in 0..board.width {
      line == :row(y) or line == :column(x) or board.rows[y][x] == (old board).rows[y][x]
    }
  }

  // Another line only changes where it crosses a new mark.
  claim if result is some(after) {
    after.size == before.size and every other: Line {
      other == line
        or marks_along(board, other) == marks_along(old board, other)
        or any at in 0..after.size { after[at] != before[at] and other == line.crossing(at) }
    }
  }

  clue = clues.get(line) else panic("the board has the clues' size")
  known = board.line(line)
  prove every picture: Picture {
    if is_solution(picture, clues) and fits(picture, board) {
      is_arrangement(picture.line(line), clue, known)
    }
  }

  marks = try deduce(clue, known, level)
  board.set_line(line, marks)
  marks
}

// The hardest reasoning that any step needed.
pub fn Attempt.level(self) -> Level {
  claim every level: Level {
    result.is_harder_than(level) == any step in @steps { step.level.is_harder_than(level) }
  }

  @steps.max_by(step => Int(step.level))?.level else :easy
}
