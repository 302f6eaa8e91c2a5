// What the claims mean when they say that a player can finish a puzzle. The player may take the
// lines in any order, and mark as few cells at a time as they like. None of this is built.
part proofs/game

import ./arrangements { has_arrangement, is_arrangement }
import ./board as boards { Board, fits, marks_along }
import ./clues { Clues, is_solution }
import ./grid { Cell, Line, Picture }
import ./level { Level }
import ./standstill { is_exhausted, is_line_exhausted, is_sized_for, is_standstill }
import ./techniques { can_mark, has_marks_of }

// The puzzle has a solution, and this level's deductions can decide all of its cells.
pub spec fn can_finish(clues: Clues, level: Level) -> Bool {
  (any picture: Picture { is_solution(picture, clues) })
    and (any board: Board { can_reach(board, clues, level) and boards.is_finished(board) })
}

// A player at this level can get this far and no further, and there are cells left to decide.
pub spec fn is_stuck(board: Board, clues: Clues, level: Level) -> Bool {
  can_reach(board, clues, level)
    and is_standstill(board, clues, level)
    and not boards.is_finished(board)
}

pub spec fn can_reach(board: Board, clues: Clues, level: Level) -> Bool {
  opaque
  any game: Game { leads_to(game.boards, board, clues, level) }
}

spec data Game { boards: List<Board> }

// The first board is empty, and each one after it is a move from the one before.
spec fn leads_to(earlier: [Board], board: Board, clues: Clues, level: Level) -> Bool {
  last = earlier.last() else return is_unmarked(board, clues)
  leads_to(earlier[..earlier.size - 1], last, clues, level) and any used: Level {
    not used.is_harder_than(level) and is_move(last, board, clues, used)
  }
}

pub spec fn is_unmarked(board: Board, clues: Clues) -> Bool {
  is_sized_for(board, clues) and every row in board.rows {
    every cell in row { cell == :undecided }
  }
}

// Each cell that changes is deduced from its row or from its column.
pub spec fn is_move(before: Board, after: Board, clues: Clues, level: Level) -> Bool {
  is_sized_for(before, clues) and is_sized_for(after, clues) and every y in 0..before.rows.size {
    every x in 0..before.width {
      after.rows[y][x] == before.rows[y][x]
        or is_deduced(after.rows[y][x], clues.rows[y], marks_along(before, :row(y)), x, level)
        or is_deduced(after.rows[y][x], clues.columns[x], marks_along(before, :column(x)), y, level)
    }
  }
}

pub spec fn is_deduced(mark: Cell, clue: [Int], known: [Cell], at: Int, level: Level) -> Bool {
  opaque
  has_arrangement(clue, known) and can_mark(clue, known, at, level) and every cells: [Bool] {
    if is_arrangement(cells, clue, known) { mark.allows(cells[at]) }
  }
}

pub spec fn includes(more: Board, fewer: Board) -> Bool {
  more.width == fewer.width
    and more.rows.size == fewer.rows.size
    and every y in 0..fewer.rows.size { has_marks_of(more.rows[y], fewer.rows[y]) }
}

pub proof fn game_starts(board: Board, clues: Clues) {
  require is_unmarked(board, clues)
  claim every level: Level { can_reach(board, clues, level) }

  prove every level: Level { can_reach(board, clues, level) } by {
    game_reaches(Game { boards: [] }, board, clues, level)
  }
}

pub proof fn game_goes_on(before: Board, after: Board, clues: Clues, used: Level) {
  spec is_legal = is_move(before, after, clues, used)
  claim every level: Level {
    if is_legal and can_reach(before, clues, level) and not used.is_harder_than(level) {
      can_reach(after, clues, level)
    }
  }

  prove every game: Game, level: Level {
    if is_legal and leads_to(game.boards, before, clues, level) and not used.is_harder_than(level) {
      can_reach(after, clues, level)
    }
  } by {
    game_reaches(Game { boards: game.boards + [before] }, after, clues, level)
  }
}

// No order of play gets past a standstill, at its level or an easier one.
pub proof fn no_game_gets_further(
  reached: Board,
  stop: Board,
  clues: Clues,
  easier: Level,
  harder: Level,
) {
  require can_reach(reached, clues, easier), is_standstill(stop, clues, harder)
  require not easier.is_harder_than(harder)
  claim includes(stop, reached)

  prove every game: Game {
    if leads_to(game.boards, reached, clues, easier) { includes(stop, reached) }
  } by {
    game_stays_within(game.boards, reached, stop, clues, easier, harder)
  }
}

pub proof fn all_games_stop_together(stop: Board, clues: Clues, level: Level) {
  require can_reach(stop, clues, level), is_standstill(stop, clues, level)
  claim every other: Board {
    if can_reach(other, clues, level) and is_standstill(other, clues, level) { other == stop }
  }

  prove every other: Board {
    if can_reach(other, clues, level) and is_standstill(other, clues, level) { other == stop }
  } by {
    no_game_gets_further(other, stop, clues, level, level)
    no_game_gets_further(stop, other, clues, level, level)
  }
}

// So one game that's played to a standstill shows whether any game can finish the puzzle.
pub proof fn one_game_decides(stop: Board, clues: Clues, level: Level) {
  claim if is_standstill(stop, clues, level) and not boards.is_finished(stop) {
    every other: Level {
      if can_finish(clues, other) { other.is_harder_than(level) }
    }
  }

  claim if is_standstill(stop, clues, level) and boards.is_finished(stop) {
    every other: Level {
      if can_reach(stop, clues, other) { can_finish(clues, other) }
    }
  }

  if is_standstill(stop, clues, level) {
    if boards.is_finished(stop) { finished_is_solution(stop, clues, level) }
    prove every board: Board, other: Level {
      if can_reach(board, clues, other) and not other.is_harder_than(level) {
        includes(stop, board)
      }
    } by {
      no_game_gets_further(board, stop, clues, other, level)
    }
  }
}
