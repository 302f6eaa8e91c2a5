// Finds the fewest cells to fill or clear so that a picture makes a fair puzzle.
import ./board as boards { Board }
import ./clues { clues_for }
import ./grid { Picture, Spot }
import ./keep { Area }
import ./level { Level }
import ./pack { Puzzle }
import ./solver

pub type Limit = Int where it >= 0

// The cells to change, in reading order, the picture that they leave, and that picture's level.
// With no cells, only the clues have to change.
pub data Retouch { cells: List<Spot>, picture: Picture, level: Level }

pub type Suggestion = found(Retouch) | none_within(cells: Int) | gave_up_before(cells: Int)

// Tries each size in turn, and gives up before one that has more than `max_tries` sets of cells.
// The puzzle's written clues play no part.
pub fn suggest(puzzle: Puzzle, allows: Level, max_cells: Limit, max_tries: Limit) -> Suggestion {
  attempt = solver.solve(clues_for(puzzle.artwork), allows)
  if boards.is_finished(attempt.board) {
    return :found(Retouch { cells: [], picture: puzzle.artwork, level: attempt.level() })
  }

  permitted = permitted_cells(attempt.board, puzzle.kept)
  var sets = 1
  for size in 1..=min(max_cells, permitted.size) {
    // A number of sets that's too large for an Int is over any limit.
    sets = sets.mul_div(permitted.size - size + 1, size, :floor) else return :gave_up_before(size)
    if sets > max_tries { return :gave_up_before(size) }
    if best_with(puzzle.artwork, allows, [], size, permitted, none) is some(best) {
      return :found(best)
    }
  }

  :none_within(max_cells)
}

fn permitted_cells(stuck: Board, kept: [Area]) -> List<Spot> {
  stuck.spots().filter(spot => {
    stuck.rows[spot.y][spot.x] == :undecided and not kept.any(area => area.has(spot))
  })
}

// Returns the best retouch that changes the `chosen` cells and `more` of the `later` ones, if its
// outline is shorter than `to_beat`. Sets are tried in reading order, so the first wins a tie.
fn best_with(
  artwork: Picture,
  allows: Level,
  chosen: [Spot],
  more: Size,
  later: [Spot],
  to_beat: Int?,
) -> Retouch? {
  if more == 0 { return try_cells(artwork, allows, chosen, to_beat) }

  var best: Retouch? = none, shortest = to_beat
  for at, spot in later {
    if later.size - at < more { break }
    found =
      best_with(artwork, allows, chosen + [spot], more - 1, later[at + 1..], shortest) else continue
    shortest = outline(found.picture)
    best = found
  }

  best
}

fn try_cells(artwork: Picture, allows: Level, cells: [Spot], to_beat: Int?) -> Retouch? {
  picture = changed(artwork, cells)
  if to_beat is some(length) and outline(picture) >= length { return none }

  attempt = solver.solve(clues_for(picture), allows)
  if not boards.is_finished(attempt.board) { return none }
  Retouch { cells, picture, level: attempt.level() }
}

fn changed(artwork: Picture, cells: [Spot]) -> Picture {
  rows = List.filled_by(artwork.rows.size, y => List.filled_by(artwork.width, x => {
    artwork.rows[y][x] != cells.has(Spot { y, x })
  }))

  grid.of_rows(artwork.width, rows)
}

// Counts the sides of filled cells that meet a blank cell or the border. Those are the two ends of
// each run, across and down.
fn outline(picture: Picture) -> Int {
  runs = clues_for(picture)
  2 * (runs.rows.sum(clue => clue.size) + runs.columns.sum(clue => clue.size))
}
