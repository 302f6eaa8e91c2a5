// Decides what's wrong with each puzzle of a pack.
import ./board as boards { Board, fits }
import ./clues { Clues, StaleClue, is_solution }
import ./grid { Line, Picture }
import ./level { Level }
import ./pack { Puzzle }
import ./search { Solutions }
import ./solver { Step }
import ./standstill { is_standstill }

// What happens to a player who has only the clues, even if they're stale.
pub type Play = fair(Level) | too_hard(TooHard) | stalled(Board, Solutions) | impossible(Line)

// `stuck` is as far as the allowed reasoning gets, and `way_on` is a harder step from there.
pub data TooHard { needs: Level, stuck: Board, way_on: Step }

pub data Verdict { stale: List<StaleClue>, play: Play }

pub fn check(puzzle: Puzzle, allows: Level, max_guesses: Size) -> Verdict {
  claim result.stale.is_empty() == is_solution(puzzle.artwork, puzzle.clues)

  // A puzzle that passes has just one solution, and that's the artwork.
  claim if result.passes() {
    every picture: Picture {
      is_solution(picture, puzzle.clues) == (picture == puzzle.artwork)
    }
  }

  Verdict {
    stale: clues.stale_clues(puzzle.clues, puzzle.artwork),
    play: play(puzzle.clues, allows, max_guesses),
  }
}

pub fn Verdict.passes(self) -> Bool { @stale.is_empty() and @play is :fair(_) }

fn play(written: Clues, allows: Level, max_guesses: Size) -> Play {
  claim if result is :fair(needs) { not needs.is_harder_than(allows) }
  claim if result is :too_hard(hard) { hard.needs.is_harder_than(allows) }
  claim if result is :fair(_) | :too_hard(_) {
    every a: Picture, b: Picture {
      if is_solution(a, written) and is_solution(b, written) { a == b }
    }
  }

  // Two solutions come with the verdict that there are several, and they're real.
  claim if result is :stalled(_, :several(first, second)) {
    first != second and is_solution(first, written) and is_solution(second, written)
  }

  // No cell that's drawn as decided is different in any solution.
  claim if result is :stalled(board, _) {
    every picture: Picture {
      if is_solution(picture, written) { fits(picture, board) }
    }
  }

  claim if result is :too_hard(hard) {
    every picture: Picture {
      if is_solution(picture, written) { fits(picture, hard.stuck) }
    }
  }

  // A player is said to have to guess only when no row or column can decide another cell.
  claim if result is :stalled(board, _) {
    is_standstill(board, written, :hard) and not boards.is_finished(board)
  }

  claim if result is :impossible(_) {
    every picture: Picture { not is_solution(picture, written) }
  }

  attempt = solver.solve(written, :hard)
  if attempt.impossible_line is some(line) { return :impossible(line) }
  if not boards.is_finished(attempt.board) {
    return :stalled(attempt.board, search.find_solutions(written, attempt.board, max_guesses))
  }

  needs = attempt.level()
  way_on =
    attempt.steps.first_where(step => step.level.is_harder_than(allows)) else return :fair(needs)
  :too_hard(TooHard { needs, stuck: solver.solve(written, allows).board, way_on })
}
