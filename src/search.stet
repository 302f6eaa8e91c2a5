// Finds out why a puzzle stalled, by guessing. Like the solver, it's given only the clues.
import ./agenda { Agenda }
import ./board { Board }
import ./clues { Clues, is_solution }
import ./grid { Picture }
import ./odds { Odds }
import ./solver { Step }

// The odds need time to settle before the first guess, and then keep up at one round for each.
const warm_up_rounds = 30

pub type Solutions =
  | no_solution
  | one
  | several(Picture, Picture)
  | unknown  // The guesses ran out.

type Guess { x: Size, y: Size, is_filled: Bool, confidence: F64 }

// A guess whose opposite is still to be tried, and how many steps came before it.
type Branch { guess: Guess, step_count: Size }

// `steps` has every change to the board, so that it can be undone.
type Search { board: Board, odds: Odds, steps: List<Step> = [], branches: List<Branch> = [] }

// Looks for two solutions that extend `stalled`, a board on which no line can be taken further.
pub fn find_solutions(clues: Clues, stalled: Board, max_guesses: Size) -> Solutions {
  claim if result is :several(first, second) {
    first != second and is_solution(first, clues) and is_solution(second, clues)
  }

  var search = Search { board: stalled, odds: Odds(stalled.width, stalled.rows.size) }
  for _ in 0..warm_up_rounds { search.odds.refine(clues, stalled) }

  var found: Picture? = none, guess_count = 0, is_consistent = true
  loop {
    invariant if found is some(picture) { is_solution(picture, clues) }

    if is_consistent and search.next_guess(clues) is some(guess) {
      if guess_count == max_guesses { return :unknown }
      guess_count += 1
      search.branches.push(Branch { guess, step_count: search.steps.size })
      is_consistent = search.assume(clues, guess.x, guess.y, guess.is_filled)
      continue
    }

    if is_consistent {
      solution = checked_solution(search.board, clues)
      if found is some(first) {
        if first == solution { panic("two branches of the search differ at their guess") }
        return :several(first, solution)
      }

      found = solution
    }

    branch = search.branches.pop() else return if found is none { :no_solution } else { :one }
    search.undo_to(branch.step_count)
    is_consistent = search.assume(clues, branch.guess.x, branch.guess.y, not branch.guess.is_filled)
  }
}

fn checked_solution(finished: Board, written: Clues) -> Picture {
  claim is_solution(result, written)

  picture = board.picture_of(finished)
  if not clues.stale_clues(written, picture).is_empty() {
    panic("a finished board with no impossible line matches its clues")
  }

  picture
}

// Returns the safest guess, or none if the board is finished.
fn Search.next_guess(edit self, clues: Clues) -> Guess? {
  @odds.refine(clues, @board)
  var safest: Guess? = none
  for y, row in @board.rows {
    for x, cell in row {
      if cell != :undecided { continue }
      chance = @odds.chance_filled(x, y)
      confidence = max(chance, 1.0 - chance)
      if safest is some(guess) and guess.confidence >= confidence { continue }
      safest = Guess { x, y, is_filled: chance > 0.5, confidence }
    }
  }

  safest
}

// Marks a cell and all that follows from it. Returns false if that makes a line impossible.
fn Search.assume(edit self, clues: Clues, x: Size, y: Size, is_filled: Bool) -> Bool {
  before = @board.line(:row(y))
  var after = before
  after[x] = if is_filled { :filled } else { :blank }
  @board.set_line(:row(y), after)
  @steps.push(Step { line: :row(y), level: :hard, before, after })

  var agenda = Agenda.for_cell(@board.width, @board.rows.size, x, y)
  solver.work_through(edit agenda, clues, edit @board, edit @steps) is none
}

fn Search.undo_to(edit self, step_count: Size) {
  for step in reverse @steps[step_count..] { @board.set_line(step.line, step.before) }
  @steps.truncate(step_count)
}
