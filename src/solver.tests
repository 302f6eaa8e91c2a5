import ./clues as clue_lists { clues_for }
import ./samples { marks, picture, random_picture }

fn rows(text: Str) -> List<List<Cell>> { text.words().map(row => marks(row)) }

test "a heart needs only easy reasoning" {
  heart = ".#.#. ##### ##### .###. ..#.."
  attempt = solve(clues_for(picture(heart)), :hard)
  expect attempt.board.rows == rows(heart) and attempt.level() == :easy
}

test "cells that could go either way are left undecided" {
  attempt = solve(clues_for(picture("#.. .#. ...")), :hard)
  expect attempt.board.rows == rows("??. ??. ...") and attempt.impossible_line is none
}

test "clues that contradict each other stop at a line" {
  expect solve(Clues { rows: [[2], [2]], columns: [[2], [1]] }, :hard).impossible_line == :column(1)
}

fn all_lines_of(board: Board) -> List<Line> {
  List.filled_by(board.rows.size, y => Line.row(y))
    + List.filled_by(board.width, x => Line.column(x))
}

fn deduced(clues: Clues, board: Board, line: Line, level: Level) -> List<Cell> {
  deduce(clues.get(line) else panic("no clue"), board.line(line), level) else panic("impossible")
}

// Sweeps every line at one level, from the last, until nothing changes.
fn model_solve(clues: Clues, level: Level) -> Board {
  var board = boards.empty(clues.columns.size, clues.rows.size)
  loop {
    before = board
    for line in all_lines_of(board).reversed() {
      board.set_line(line, deduced(clues, board, line, level))
    }

    if board == before { return board }
  }
}

test "it gets exactly as far as plain sweeps in another order, and its level is the least that does" {
  var levels_seen = Set<Level>()
  for seed in 0..200 {
    clues = clues_for(random_picture(seed, 3 + seed % 8, 4 + seed % 7, 40 + seed % 30))
    for level in Level.all {
      expect solve(clues, level).board == model_solve(clues, level)
    }

    attempt = solve(clues, :hard)
    expect attempt.level()
      == Level.all.first_where(level => model_solve(clues, level) == attempt.board)
    levels_seen.add(attempt.level())
  }

  expect levels_seen.size == Level.all.size
}

test "each step is taken only when nothing easier works on any line" {
  clues = clues_for(random_picture(each(0..30), 9, 8, 55))
  attempt = solve(clues, :hard)
  var board = boards.empty(9, 8)
  for step in attempt.steps {
    for easier in Level.all.filter(level => step.level.is_harder_than(level)) {
      expect all_lines_of(board)
        .all(line => deduced(clues, board, line, easier) == board.line(line))
    }

    expect step.before == board.line(step.line) and step.after != step.before
    expect step.after == deduced(clues, board, step.line, step.level)
    board.set_line(step.line, step.after)
  }

  expect board == attempt.board
}
