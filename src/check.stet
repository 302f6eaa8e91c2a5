// Decides what's wrong with each puzzle of a pack.
import ./board as boards { Board, fits }
import ./clues { Clues, StaleClue, is_solution }
import ./game { can_finish, can_reach, is_stuck }
import ./grid { Line, Picture }
import ./level { Level }
import ./pack { Puzzle }
import ./search { Solutions }
import ./solver { Step }
import ./standstill { is_line_impossible }

// What happens to a player who has only the clues, even if they're stale.
pub type Play = fair(Level) | too_hard(TooHard) | stalled(Board, Solutions) | impossible(Line)

// `stuck` is as far as the allowed reasoning gets, and `way_on` is a harder step from there.
pub data TooHard { needs: Level, stuck: Board, way_on: Step }

pub data Verdict { stale: List<StaleClue>, play: Play }

// The clues match the artwork, and the allowed reasoning can finish the puzzle.
pub spec fn is_fair(puzzle: Puzzle, allows: Level) -> Bool {
  is_solution(puzzle.artwork, puzzle.clues) and can_finish(puzzle.clues, allows)
}

pub fn check(puzzle: Puzzle, allows: Level, max_guesses: Size) -> Verdict {
  claim result.stale.is_empty() == is_solution(puzzle.artwork, puzzle.clues)
  claim result.stale == clues.stale_clues(puzzle.clues, puzzle.artwork)
  claim result.passes() == is_fair(puzzle, allows)

  // The artwork makes no difference to the play, so all that's claimed of that holds here too.
  claim result.play == play(puzzle.clues, allows, max_guesses)

  // A puzzle that passes has just one solution, and that's the artwork.
  claim if result.passes() {
    every picture: Picture {
      is_solution(picture, puzzle.clues) == (picture == puzzle.artwork)
    }
  }

  Verdict {
    stale: clues.stale_clues(puzzle.clues, puzzle.artwork),
    play: play(puzzle.clues, allows, max_guesses),
  }
}

pub fn Verdict.passes(self) -> Bool { @stale.is_empty() and @play is :fair(_) }

fn play(written: Clues, allows: Level, max_guesses: Size) -> Play {
  claim if result is :fair(needs) { not needs.is_harder_than(allows) }
  claim if result is :too_hard(hard) { hard.needs.is_harder_than(allows) }
  claim if result is :fair(_) | :too_hard(_) {
    every a: Picture, b: Picture {
      if is_solution(a, written) and is_solution(b, written) { a == b }
    }
  }

  // Two solutions come with the verdict that there are several, and they're real.
  claim if result is :stalled(_, :several(first, second)) {
    first != second and is_solution(first, written) and is_solution(second, written)
  }

  // No cell that's drawn as decided is different in any solution.
  claim if result is :stalled(board, _) {
    every picture: Picture {
      if is_solution(picture, written) { fits(picture, board) }
    }
  }

  claim if result is :too_hard(hard) {
    every picture: Picture {
      if is_solution(picture, written) { fits(picture, hard.stuck) }
    }
  }

  // A player is said to have to guess only when no row or column can decide another cell.
  claim if result is :stalled(board, _) { is_stuck(board, written, :hard) }

  // A puzzle is too hard exactly when the allowed reasoning can't finish it, and some other can.
  claim (result is :fair(_)) == can_finish(written, allows)
  claim (result is :too_hard(_)) == (can_finish(written, :hard) and not can_finish(written, allows))

  // Its level is the easiest that can finish it.
  claim if result is :fair(needs) | :too_hard(TooHard { needs, .. }) {
    every level: Level {
      can_finish(written, level) == not needs.is_harder_than(level)
    }
  }

  // The board that's shown is where a player gets stuck, and the way on starts from it.
  claim if result is :too_hard(hard) {
    is_stuck(hard.stuck, written, allows)
      and hard.way_on.is_valid(written)
      and hard.way_on.before == boards.marks_along(hard.stuck, hard.way_on.line)
  }

  claim if result is :stalled(_, :one) {
    any only: Picture {
      every picture: Picture { is_solution(picture, written) == (picture == only) }
    }
  }

  claim if result is :impossible(_) | :stalled(_, :no_solution) {
    every picture: Picture { not is_solution(picture, written) }
  }

  // The search gets all the guesses that the user allowed.
  claim if result is :stalled(board, solutions) {
    solutions == search.find_solutions(written, board, max_guesses)
  }

  // Clues that don't add up are never said just to need a guess, however few guesses there are.
  claim if result is :stalled(_, solutions) and solutions != :no_solution {
    written.rows.sum(clue => clue.sum()) == written.columns.sum(clue => clue.sum())
  }

  claim if result is :impossible(line) {
    any board: Board {
      can_reach(board, written, :hard) and is_line_impossible(board, written, line)
    }
  }

  attempt = solver.solve(written, :hard)
  if attempt.impossible_line is some(line) { return :impossible(line) }
  proof game.one_game_decides(attempt.board, written, :hard)
  if not boards.is_finished(attempt.board) {
    return :stalled(attempt.board, search.find_solutions(written, attempt.board, max_guesses))
  }

  prove every stuck: Board, level: Level {
    if is_stuck(stuck, written, level) { not can_finish(written, level) }
  } by {
    game.one_game_decides(stuck, written, level)
  }

  needs = attempt.level()
  way_on =
    attempt.steps.first_where(step => step.level.is_harder_than(allows)) else return :fair(needs)
  stuck = solver.solve(written, allows).board
  proof game.all_games_stop_together(stuck, written, allows)
  :too_hard(TooHard { needs, stuck, way_on })
}
