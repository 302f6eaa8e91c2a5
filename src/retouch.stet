// Finds the fewest cells to fill or clear so that a picture makes a fair puzzle.
part proofs/retouch

import ./board as boards { Board }
import ./clues { Clues, clues_for, is_solution }
import ./shortcut { Standstill }
import ./game
import ./grid { Picture, Spot, is_in_reading_order }
import ./keep { Area }
import ./level { Level }
import ./pack { Puzzle }
import ./remedy {
  differs_at, is_as_good, is_kept, is_playable, is_undecided, makes_fair, outline_of, sets_of,
  would_do,
}
import ./solver
import ./standstill { is_standstill }

pub type Limit = Int where it >= 0

// The cells to change, in reading order, the picture that they leave, and that picture's level.
// With no cells, only the clues have to change.
pub data Retouch { cells: List<Spot>, picture: Picture, level: Level }

// Its level is the easiest that can finish its picture.
spec fn Retouch.has_true_level(self) -> Bool {
  every level: Level {
    is_playable(@picture, level) == not @level.is_harder_than(level)
  }
}

pub type Suggestion =
  | found(Retouch)
  | none_within(cells: Int)
  | gave_up_before(cells: Int)
  | not_tried  // The picture has been resized, and nothing tells what the artist meant.

spec fn Suggestion.last_size_tried(self) -> Int {
  match self {
    :found(found) => found.cells.size
    :none_within(cells) => cells
    :gave_up_before(cells) => cells - 1
    :not_tried => 0
  }
}

// A picture, and the clues that match it.
type Draft { picture: Picture, clues: Clues }
  claim is_solution(@picture, @clues)

fn Draft.new(take picture: Picture) -> Draft {
  clues = clues_for(picture)
  Draft { picture, clues }
}

// How far a player gets with a draft, and the hardest level that they use.
data Progress { board: Board, level: Level }

// What every set of cells is tried against: the picture as it was drawn, and where its chapter's
// reasoning got stuck on it.
type RetouchSearch { artwork: Picture, standstill: Standstill }

// Tries each size in turn, and gives up before one that has more than `max_tries` sets of cells.
// Of the puzzle's written clues, only their number plays a part.
pub fn suggest(puzzle: Puzzle, allows: Level, max_cells: Limit, max_tries: Limit) -> Suggestion {
  claim if result is :found(found) {
    would_do(found, puzzle, allows) and found.has_true_level() and found.cells.size <= max_cells
  }

  // Saving a retouch rewrites the clues, so each written clue has to have its line in the picture.
  // And kept cells can only be found again in a picture of the size that they were chosen in.
  // No other puzzle is refused.
  spec extra_rows = puzzle.artwork.rows.size - puzzle.clues.rows.size
  spec extra_columns = puzzle.artwork.width - puzzle.clues.columns.size
  claim (result is not :not_tried)
    == (extra_rows >= 0
      and extra_columns >= 0
      and (puzzle.kept.size == 0 or extra_rows + extra_columns == 0))

  // Nothing smaller would do.
  claim every other: Retouch {
    if would_do(other, puzzle, allows) {
      match result {
        :found(found) => other.cells.size >= found.cells.size
        :none_within(cells) => other.cells.size > cells
        :gave_up_before(cells) => other.cells.size >= cells
        :not_tried => true
      }
    }
  }

  claim if result is :none_within(cells) { cells == max_cells }

  // A tie goes to the shortest outline, and then to the earliest cells.
  claim every other: Retouch {
    if result is :found(found) and would_do(other, puzzle, allows) {
      other.cells.size > found.cells.size or is_as_good(found, other)
    }
  }

  // It gives up at the first size that has too many sets, and nowhere else.
  spec count = permitted_cells(Draft(puzzle.artwork).solve(allows).board, puzzle.kept).size
  claim if result is :gave_up_before(size) {
    1 <= size <= max_cells and sets_of(count, size) > max_tries
  }

  claim every size in 1..=result.last_size_tried() { sets_of(count, size) <= max_tries }

  if is_resize_unclear(puzzle) { return :not_tried }

  original = Draft(puzzle.artwork)
  progress = original.solve(allows)
  if boards.is_finished(progress.board) {
    return :found(Retouch { cells: [], picture: puzzle.artwork, level: progress.level })
  }

  permitted = permitted_cells(progress.board, puzzle.kept)
  prove permitted.size == count
  standstill = Standstill(progress.board, original.clues, allows)
  search = RetouchSearch { artwork: original.picture, standstill }
  var sets = 1
  for size in 1..min(max_cells, permitted.size) + 1 {
    invariant every other: Retouch {
      if would_do(other, puzzle, allows) { other.cells.size >= size }
    }

    invariant sets == sets_of(permitted.size, size - 1)
    invariant every smaller in 1..size { sets_of(permitted.size, smaller) <= max_tries }

    // A number of sets that's too large for an Int is over any limit.
    sets = count_sets(permitted.size, size, sets) else return :gave_up_before(size)
    if sets > max_tries { return :gave_up_before(size) }

    // The search meets every retouch of this size that would do. Saying so keeps the proof quick.
    prove every other: Retouch {
      if would_do(other, puzzle, allows) and other.cells.size == size {
        extends(other.cells, [], size, permitted) and search.is_contender(other, none)
      }
    }

    if search.best_with([], size, permitted, none) is some(best) { return :found(best) }
  }

  prove every other: Retouch {
    if would_do(other, puzzle, allows) { other.cells.size <= permitted.size }
  } by {
    choice_is_no_longer(other.cells, permitted)
  }

  :none_within(max_cells)
}

// A picture that shrank may have been cut short, and one that grew may have moved its kept cells.
fn is_resize_unclear(puzzle: Puzzle) -> Bool {
  (height, width) = (puzzle.clues.rows.size, puzzle.clues.columns.size)
  has_shrunk = puzzle.artwork.rows.size < height or puzzle.artwork.width < width
  has_grown = puzzle.artwork.rows.size > height or puzzle.artwork.width > width
  has_shrunk or (has_grown and not puzzle.kept.is_empty())
}

// Counts the sets of `size` cells among `count`, given the number of sets that are one cell
// smaller. Returns none if that's too many for an Int.
fn count_sets(count: Size, size: Size, smaller_sets: Int) -> Int? {
  proved require 1 <= size <= count, smaller_sets == sets_of(count, size - 1)
  claim if result is some(sets) {
    sets == sets_of(count, size)
  } else {
    sets_of(count, size) > Int.max_value()
  }

  proof sets_grow(count, size)
  smaller_sets.mul_div(count - size + 1, size, :floor)
}

fn Draft.solve(self, allows: Level) -> Progress {
  claim is_standstill(result.board, @clues, allows)
  claim boards.is_finished(result.board) == is_playable(@picture, allows)
  claim if boards.is_finished(result.board) {
    every level: Level {
      is_playable(@picture, level) == not result.level.is_harder_than(level)
    }
  } else {
    every spot: Spot {
      is_undecided(spot, result.board) == remedy.is_left_undecided(spot, @picture, allows)
    }
  }

  prove every other: Clues {
    if is_solution(@picture, other) { other == @clues }
  }

  attempt = solver.solve(@clues, allows)
  proof game.all_games_stop_together(attempt.board, @clues, allows)
  prove every stuck: Board, level: Level {
    if game.is_stuck(stuck, @clues, level) { not game.can_finish(@clues, level) }
  } by {
    game.one_game_decides(stuck, @clues, level)
  }

  Progress { board: attempt.board, level: attempt.level() }
}

// Counts the sides of filled cells that meet a blank cell or the border. Those are the two ends of
// each run, across and down.
fn Draft.outline(self) -> Int {
  claim result == outline_of(@picture)

  proof runs_give_outline(@picture, @clues)
  2 * (@clues.rows.sum(clue => clue.size) + @clues.columns.sum(clue => clue.size))
}

fn permitted_cells(stuck: Board, kept: [Area]) -> List<Spot> {
  claim is_in_reading_order(result)
  claim every spot: Spot {
    result.has(spot) == (is_undecided(spot, stuck) and not is_kept(spot, kept))
  }

  var cells = List<Spot>()
  for y, row in stuck.rows {
    for x, cell in row {
      invariant every spot: Spot {
        cells.has(spot)
          == (grid.is_before(spot, Spot { y, x })
            and is_undecided(spot, stuck)
            and not is_kept(spot, kept))
      }

      here = Spot { y, x }
      if cell == :undecided and not kept.any(area => area.has(here)) { cells.push(here) }
    }
  }

  cells
}

// The cells are the `chosen` ones, and then `more` of the `later` ones.
spec fn extends(cells: [Spot], chosen: [Spot], more: Int, later: [Spot]) -> Bool {
  more >= 0
    and cells.size == chosen.size + more
    and cells[..chosen.size] == chosen
    and every at in chosen.size..cells.size { later.has(cells[at]) }
}

// The retouch makes the picture fair, with an outline that's shorter than `to_beat`.
spec fn RetouchSearch.is_contender(self, retouch: Retouch, to_beat: Int?) -> Bool {
  makes_fair(retouch, @artwork, @standstill.level)
    and not (to_beat is some(length) and outline_of(retouch.picture) >= length)
}

// Returns the best retouch that changes the `chosen` cells and `more` of the `later` ones, if its
// outline is shorter than `to_beat`. Sets are tried in reading order, so the first wins a tie.
fn RetouchSearch.best_with(
  self,
  chosen: [Spot],
  more: Size,
  later: [Spot],
  to_beat: Int?,
) -> Retouch? {
  proved require is_in_reading_order(chosen + later)
  claim if result is some(found) {
    extends(found.cells, chosen, more, later)
      and @is_contender(found, to_beat)
      and found.has_true_level()
  }

  claim every other: Retouch {
    if extends(other.cells, chosen, more, later) and @is_contender(other, to_beat) {
      result is some(found) and is_as_good(found, other)
    }
  }

  if more == 0 { return @try_cells(chosen, to_beat) }

  var best: Retouch? = none, shortest = to_beat
  for at, spot in later {
    invariant if best is some(found) {
      extends(found.cells, chosen, more, later)
        and @is_contender(found, to_beat)
        and found.has_true_level()
        and later[..at].has(found.cells[chosen.size])
        and shortest is some(length)
        and length == outline_of(found.picture)
    } else {
      shortest == to_beat
    }

    invariant every other: Retouch {
      if extends(other.cells, chosen, more, later) and @is_contender(other, to_beat) {
        (best is some(found) and is_as_good(found, other))
          or extends(other.cells, chosen, more, later[at..])
      }
    }

    found = @best_with(chosen + [spot], more - 1, later[at + 1..], shortest) else continue
    shortest = Draft(found.picture).outline()
    best = found
  }

  best
}

fn RetouchSearch.try_cells(self, cells: [Spot], to_beat: Int?) -> Retouch? {
  proved require is_in_reading_order(cells)
  claim if result is some(found) {
    found.cells == cells and @is_contender(found, to_beat) and found.has_true_level()
  }

  claim every other: Retouch {
    if other.cells == cells and @is_contender(other, to_beat) {
      result is some(found) and found.picture == other.picture
    }
  }

  draft = Draft(changed(@artwork, cells))
  if to_beat is some(length) and draft.outline() >= length { return none }

  // Most sets end here, at a small part of the cost of a whole solve.
  if @standstill.rules_out(draft.clues) { return none }

  progress = draft.solve(@standstill.level)
  if not boards.is_finished(progress.board) { return none }
  Retouch { cells, picture: draft.picture, level: progress.level }
}

fn changed(artwork: Picture, cells: [Spot]) -> Picture {
  claim every picture: Picture { differs_at(picture, artwork, cells) == (picture == result) }
  claim differs_at(result, artwork, cells)

  rows = List.filled_by(artwork.rows.size, y => List.filled_by(artwork.width, x => {
    artwork.rows[y][x] != cells.has(Spot { y, x })
  }))

  grid.of_rows(artwork.width, rows)
}
