import ./clues as clue_lists { clues_for }
import ./player
import ./samples { marks, picture, random_picture }

fn rows(text: Str) -> List<List<Cell>> { text.words().map(row => marks(row)) }

test "a heart needs only easy reasoning" {
  heart = ".#.#. ##### ##### .###. ..#.."
  attempt = solve(clues_for(picture(heart)), :hard)
  expect attempt.board.rows == rows(heart) and attempt.level() == :easy
}

test "cells that could go either way are left undecided" {
  attempt = solve(clues_for(picture("#.. .#. ...")), :hard)
  expect attempt.board.rows == rows("??. ??. ...") and attempt.impossible_line is none
}

test "clues that contradict each other stop at a line" {
  expect solve(Clues { rows: [[2], [2]], columns: [[2], [1]] }, :hard).impossible_line == :column(1)
}

test "it gets exactly as far as plain sweeps in another order, and its level is the least that does" {
  var levels_seen = Set<Level>()
  for seed in 0..200 {
    clues = clues_for(random_picture(seed, 3 + seed % 8, 4 + seed % 7, 40 + seed % 30))
    for level in Level.all {
      expect solve(clues, level).board.rows == player.play(clues, level)
    }

    attempt = solve(clues, :hard)
    expect attempt.level()
      == Level.all.first_where(level => player.play(clues, level) == attempt.board.rows)
    levels_seen.add(attempt.level())
  }

  expect levels_seen.size == Level.all.size
}

test "each step is taken only when nothing easier works on any line" {
  clues = clues_for(random_picture(each(0..30), 9, 8, 55))
  attempt = solve(clues, :hard)
  var board = boards.empty(9, 8)
  for step in attempt.steps {
    for easier in Level.all.filter(level => step.level.is_harder_than(level)) {
      expect player.lines_of(clues)
        .all(line => player.look_along(clues, board.rows, line, easier) == board.line(line))
    }

    expect step.before == board.line(step.line) and step.after != step.before
    expect step.after == player.look_along(clues, board.rows, step.line, step.level)
    board.set_line(step.line, step.after)
  }

  expect board == attempt.board
}
