// Decides what's wrong with each puzzle of a pack.
import ./clues { StaleClue }
import ./pack { Puzzle }

pub data Verdict { stale: List<StaleClue> }

pub fn check(puzzle: Puzzle) -> Verdict {
  Verdict { stale: clues.stale_clues(puzzle.clues, puzzle.artwork) }
}

pub fn Verdict.passes(self) -> Bool { @stale.is_empty() }
