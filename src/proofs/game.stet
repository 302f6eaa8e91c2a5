// Shows that a game never leaves the marks of a standstill, and that a finished one is a solution.
part of game

proof fn game_reaches(game: Game, board: Board, clues: Clues, level: Level) {
  require leads_to(game.boards, board, clues, level)
  claim can_reach(board, clues, level)
}

proof fn mark_stays_within(
  mark: Cell,
  clue: [Int],
  known: [Cell],
  stop: [Cell],
  at: Int,
  easier: Level,
  harder: Level,
) {
  require is_exhausted(clue, stop, harder), has_marks_of(stop, known)
  require not easier.is_harder_than(harder)
  claim if is_deduced(mark, clue, known, at, easier) { mark == :undecided or stop[at] == mark }

  techniques.no_deduction_is_lost(clue, stop, known, at, easier, harder)
}

proof fn move_stays_within(
  before: Board,
  after: Board,
  stop: Board,
  clues: Clues,
  easier: Level,
  harder: Level,
) {
  require is_move(before, after, clues, easier), includes(stop, before)
  require is_standstill(stop, clues, harder), not easier.is_harder_than(harder)
  claim includes(stop, after)

  prove every y in 0..stop.rows.size {
    every x in 0..stop.width {
      after.rows[y][x] == :undecided or stop.rows[y][x] == after.rows[y][x]
    }
  } by {
    (mark, row, column) = (after.rows[y][x], Line.row(y), Line.column(x))
    mark_stays_within(mark, clues.rows[y], before.rows[y], stop.rows[y], x, easier, harder)
    (known, all) = (marks_along(before, column), marks_along(stop, column))
    mark_stays_within(mark, clues.columns[x], known, all, y, easier, harder)
  }
}

proof fn game_stays_within(
  earlier: [Board],
  reached: Board,
  stop: Board,
  clues: Clues,
  easier: Level,
  harder: Level,
) {
  require leads_to(earlier, reached, clues, easier)
  require is_standstill(stop, clues, harder), not easier.is_harder_than(harder)
  claim includes(stop, reached)

  if earlier.last() is some(last) {
    game_stays_within(earlier[..earlier.size - 1], last, stop, clues, easier, harder)
    prove every used: Level {
      if not used.is_harder_than(easier) and is_move(last, reached, clues, used) {
        includes(stop, reached)
      }
    } by {
      move_stays_within(last, reached, stop, clues, used, harder)
    }
  }
}

proof fn finished_is_solution(board: Board, clues: Clues, level: Level) {
  require is_standstill(board, clues, level), boards.is_finished(board)
  claim any picture: Picture { is_solution(picture, clues) }

  drawn = boards.picture_of(board)
  prove every y, clue in clues.rows { is_arrangement(drawn.rows[y], clue, board.rows[y]) } by {
    prove is_line_exhausted(board, clues, :row(y), level)
  }

  prove every x, clue in clues.columns {
    is_arrangement(drawn.column(x), clue, marks_along(board, :column(x)))
  } by {
    prove is_line_exhausted(board, clues, :column(x), level)
  }
}
