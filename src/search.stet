// Finds out why a puzzle stalled, by guessing. Like the solver, it's given only the clues.
import ./agenda { Agenda }
import ./board { Board, fits }
import ./clues { Clues, is_solution }
import ./grid { Picture }
import ./odds { Odds }
import ./solver { Step, fits_after_undo }

// The odds need time to settle before the first guess, and then keep up at one round for each.
const warm_up_rounds = 30

pub type Solutions =
  | no_solution
  | one
  | several(Picture, Picture)
  | unknown  // The guesses ran out.

type Guess { x: Size, y: Size, is_filled: Bool, confidence: F64 }

// A guess whose opposite is still to be tried, and how many steps came before it.
type Branch { guess: Guess, step_count: Size }

// `steps` has every change to the board, so that it can be undone.
type Search { board: Board, odds: Odds, steps: List<Step> = [], branches: List<Branch> = [] }

// The picture is on the side of some guess that's still to be tried.
spec fn Search.will_come_back_to(self, picture: Picture) -> Bool {
  opaque
  any branch in @branches {
    fits_after_undo(picture, @board, @steps, branch.step_count)
      and has_cell(picture, branch.guess.x, branch.guess.y, not branch.guess.is_filled)
  }
}

spec fn Search.has_branches_in_order(self) -> Bool {
  every later, branch in @branches {
    branch.step_count <= @steps.size
      and every earlier in 0..later { @branches[earlier].step_count <= branch.step_count }
  }
}

spec fn has_cell(picture: Picture, x: Size, y: Size, is_filled: Bool) -> Bool {
  y < picture.rows.size and x < picture.width and picture.rows[y][x] == is_filled
}

// Looks for two solutions that extend `stalled`, a board on which no line can be taken further.
pub fn find_solutions(clues: Clues, stalled: Board, max_guesses: Size) -> Solutions {
  claim if result is :several(first, second) {
    first != second and is_solution(first, clues) and is_solution(second, clues)
  }

  // It only says that there's no solution, or just one, when it has ruled out all the others.
  claim if result is :no_solution {
    every picture: Picture { not (is_solution(picture, clues) and fits(picture, stalled)) }
  }

  claim if result is :one {
    any only: Picture {
      is_solution(only, clues) and every picture: Picture {
        if is_solution(picture, clues) and fits(picture, stalled) { picture == only }
      }
    }
  }

  // It doesn't give up before it has used all its guesses, or on clues that don't add up.
  claim if result is :unknown { Search.branch_on.calls.size == max_guesses }
  claim if not clues.is_balanced() { result == :no_solution }

  // Guessing would take exponential time to find this out.
  if not clues.is_balanced() { return :no_solution }

  var search = Search { board: stalled, odds: Odds(stalled.width, stalled.rows.size) }
  for _ in 0..warm_up_rounds { search.odds.refine(clues, stalled) }

  var found: Picture? = none, guess_count = 0, is_consistent = true
  loop {
    invariant Search.branch_on.calls.size == guess_count
    invariant if found is some(picture) { is_solution(picture, clues) }
    invariant every picture: Picture {
      if is_solution(picture, clues) and fits(picture, stalled) {
        found == picture
          or (is_consistent and fits(picture, search.board))
          or search.will_come_back_to(picture)
      }
    }

    if is_consistent and search.next_guess(clues) is some(guess) {
      if guess_count == max_guesses { return :unknown }
      guess_count += 1
      is_consistent = search.branch_on(clues, guess)
      continue
    }

    if is_consistent {
      solution = checked_solution(search.board, clues)
      if found is some(first) {
        if first == solution { panic("two branches of the search differ at their guess") }
        return :several(first, solution)
      }

      found = solution
    }

    if search.branches.is_empty() {
      return if found is none { :no_solution } else { :one }
    }

    is_consistent = search.backtrack(clues)
  }
}

fn checked_solution(finished: Board, written: Clues) -> Picture {
  claim is_solution(result, written)
  claim every other: Picture {
    if board.is_finished(finished) and fits(other, finished) { other == result }
  }

  picture = board.picture_of(finished)
  if not clues.stale_clues(written, picture).is_empty() {
    panic("a finished board with no impossible line matches its clues")
  }

  picture
}

// Returns the safest guess, or none if the board is finished.
fn Search.next_guess(edit self, clues: Clues) -> Guess? {
  claim (result is none) == board.is_finished(@board)

  @odds.refine(clues, @board)
  var safest: Guess? = none
  for y, row in @board.rows {
    invariant (safest is none) == @board.rows[..y].all(above => not above.has(:undecided))

    for x, cell in row {
      if cell != :undecided { continue }
      chance = @odds.chance_filled(x, y)
      confidence = max(chance, 1.0 - chance)
      if safest is some(guess) and guess.confidence >= confidence { continue }
      safest = Guess { x, y, is_filled: chance > 0.5, confidence }
    }
  }

  safest
}

// Makes a guess, and keeps its opposite for later. Returns false if a line becomes impossible.
fn Search.branch_on(edit self, clues: Clues, guess: Guess) -> Bool {
  proved require @has_branches_in_order()
  claim @has_branches_in_order()
  claim every picture: Picture {
    if is_solution(picture, clues)
        and (fits(picture, old @board) or (old self).will_come_back_to(picture)) {
      (result and fits(picture, @board)) or @will_come_back_to(picture)
    }
  }

  // Undoing to this point will bring back every picture that fits now.
  prove every picture: Picture {
    if fits(picture, @board) { fits_after_undo(picture, @board, @steps, @steps.size) }
  }

  @branches.push(Branch { guess, step_count: @steps.size })
  @assume(clues, guess.x, guess.y, guess.is_filled)
}

// Undoes the latest guess, and tries its opposite. Returns false if a line becomes impossible.
fn Search.backtrack(edit self, clues: Clues) -> Bool {
  proved require @has_branches_in_order()
  claim @has_branches_in_order()
  claim every picture: Picture {
    if is_solution(picture, clues) and (old self).will_come_back_to(picture) {
      (result and fits(picture, @board)) or @will_come_back_to(picture)
    }
  }

  branch = @branches.pop() else panic("there's a guess to undo")
  @undo_to(branch.step_count)
  prove every picture: Picture {
    if fits_after_undo(picture, @board, @steps, branch.step_count) { fits(picture, @board) }
  }

  @assume(clues, branch.guess.x, branch.guess.y, not branch.guess.is_filled)
}

// Marks a cell and all that follows from it. Returns false if that makes a line impossible.
fn Search.assume(edit self, clues: Clues, x: Size, y: Size, is_filled: Bool) -> Bool {
  claim x < old @board.width and y < old @board.rows.size
  claim every picture: Picture {
    if is_solution(picture, clues)
        and fits(picture, old @board)
        and has_cell(picture, x, y, is_filled) {
      result and fits(picture, @board)
    }
  }

  claim @steps.size >= old @steps.size and every picture: Picture, count: Size {
    if count <= old @steps.size and fits_after_undo(picture, old @board, old @steps, count) {
      fits_after_undo(picture, @board, @steps, count)
    }
  }

  before = @board.line(:row(y))
  var after = before
  after[x] = if is_filled { :filled } else { :blank }
  @board.set_line(:row(y), after)
  @steps.push(Step { line: :row(y), level: :hard, before, after })

  var agenda = Agenda.for_cell(@board.width, @board.rows.size, x, y)
  solver.work_through(edit agenda, clues, edit @board, edit @steps) is none
}

fn Search.undo_to(edit self, step_count: Size) {
  claim @steps == (old @steps)[..step_count]
  claim every picture: Picture, count: Size {
    if count <= step_count and fits_after_undo(picture, old @board, old @steps, count) {
      fits_after_undo(picture, @board, @steps, count)
    }
  }

  for left, step in reverse @steps[step_count..] {
    invariant every picture: Picture, count: Size {
      if count <= step_count and fits_after_undo(picture, old @board, @steps, count) {
        fits_after_undo(picture, @board, @steps[..step_count + left], count)
      }
    }

    @board.set_line(step.line, step.before)
  }

  @steps.truncate(step_count)
}
