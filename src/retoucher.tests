// A slow model of retouching, written from README.md's rules. It calls none of the program's
// reasoning, so keep it apart from retouch.stet.
import ./grid { Spot }
import ./level { Level }
import ./pack { Puzzle }
import ./player
import ./retouch { Retouch, Suggestion }
import ./samples { model_clues }

pub fn suggest(puzzle: Puzzle, allows: Level, max_cells: Int, max_tries: Int) -> Suggestion {
  drawn = model_clues(puzzle.artwork.rows)
  sizes = [
    (drawn.rows.size, puzzle.clues.rows.size),
    (drawn.columns.size, puzzle.clues.columns.size),
  ]
  if sizes.any(((has, says)) => has < says or (has != says and puzzle.kept != [])) {
    return :not_tried
  }

  if tried(puzzle, allows, []) is some(only_clues) { return :found(only_clues) }

  cells = permitted(puzzle, allows)
  var sets: List<List<Spot>> = [[]]
  for size in 1..=max_cells {
    sets = sets.flat_map(set => {
      cells.filter(cell => set.all(other => place(other) < place(cell))).map(cell => set + [cell])
    })

    if sets.size > max_tries { return :gave_up_before(size) }
    passing = sets.filter_map(set => tried(puzzle, allows, set))
    best = passing.min_by(one => (open_sides(one.picture.rows), one.cells.map(cell => place(cell))))
    if best is some(found) { return :found(found) }
  }

  :none_within(max_cells)
}

fn place(spot: Spot) -> (Int, Int) { (spot.y, spot.x) }

fn permitted(puzzle: Puzzle, allows: Level) -> List<Spot> {
  var sheet = player.play(model_clues(puzzle.artwork.rows), allows)
    else panic("a picture solves its own clues")
  for area in puzzle.kept {
    for row in area.rows.first..=area.rows.last {
      sheet[row - 1][area.columns.first - 1..area.columns.last].fill(:blank)
    }
  }

  var cells = List<Spot>()
  for y, row in sheet {
    for x, cell in row {
      if cell == :undecided { cells.push(Spot { y, x }) }
    }
  }

  cells
}

fn tried(puzzle: Puzzle, allows: Level, cells: [Spot]) -> Retouch? {
  var rows = puzzle.artwork.rows
  for cell in cells { rows[cell.y][cell.x] = not rows[cell.y][cell.x] }
  clues = model_clues(rows)
  if not player.can_finish(clues, allows) { return none }
  level = try Level.all.first_where(each => player.can_finish(clues, each))
  Retouch { cells, picture: grid.of_rows(puzzle.artwork.width, rows), level }
}

pub fn open_sides(rows: [List<Bool>]) -> Int {
  var sides = 0
  for y, row in rows {
    for x, is_filled in row {
      if not is_filled { continue }
      for (down, across) in [(y - 1, x), (y + 1, x), (y, x - 1), (y, x + 1)] {
        if not (rows.get(down) is some(other) and other.get(across) == true) { sides += 1 }
      }
    }
  }

  sides
}
