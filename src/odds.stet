// Estimates how likely each undecided cell is to be filled, so that the search can make its safest
// guesses first. A bad estimate only slows the search, and can't change what's true of its answer.
//
// This is belief propagation: each row weighs its arrangements by what the columns think of its
// cells, and each column does the same with the rows.
import ./arrangements
import ./board { Board }
import ./clues { Clue, Clues }
import ./grid { Cell }

// No line is ever quite sure, or it couldn't change its mind after a guess is undone.
const least_doubt = 0.0001

// `by_row[y][x]` is the chance that row y gives the cell, and `by_column[x][y]` is column x's.
pub type Odds { by_row: List<List<F64>>, by_column: List<List<F64>> }

pub fn Odds.new(width: Size, height: Size) -> Odds {
  Odds {
    by_row: List.filled(height, List.filled(width, 0.5)),
    by_column: List.filled(width, List.filled(height, 0.5)),
  }
}

pub fn Odds.chance_filled(self, x: Size, y: Size) -> F64 {
  (row, column) = (@by_row[y][x], @by_column[x][y])
  row * column / (row * column + (1.0 - row) * (1.0 - column))
}

// Updates each line once. Every line of the board has to have a valid arrangement.
pub fn Odds.refine(edit self, clues: Clues, board: Board) {
  for y, row in board.rows {
    update_line(edit @by_row[y], clues.rows[y], row, @by_column.map(column => column[y]))
  }

  for x, clue in clues.columns {
    update_line(edit @by_column[x], clue, board.column(x), @by_row.map(row => row[x]))
  }
}

// These are the two sweeps of arrangements.stet, but adding up the weight of the walks through each
// place. A cell's own `crossing` chance is left out of its estimate, or it would count twice.
fn update_line(edit estimates: [F64], clue: Clue, known: [Cell], crossing: [F64]) {
  if not known.has(:undecided) { return }
  pattern = arrangements.spell_out(clue, known.size) else panic("the line has an arrangement")
  chances = List.filled_by(known.size, at => match known[at] {
    :filled => 1.0
    :blank => 0.0
    :undecided => crossing[at]
  })

  var arriving = List<List<F64>>()
  var weights = List.filled_by(pattern.size, place => if place == 0 { 1.0 } else { 0.0 })
  for chance in chances {
    for place in reverse 0..pattern.size {
      if pattern[place] { weights[place] = 0.0 }
      if place > 0 { weights[place] += weights[place - 1] }
    }

    arriving.push(copy weights)
    weigh(edit weights, pattern, chance)
  }

  weights = List.filled_by(pattern.size, place => if place >= pattern.size - 2 { 1.0 } else { 0.0 })
  for at, chance in reverse chances {
    // Going only halfway keeps rows and columns from swinging back and forth.
    if filled_share(pattern, arriving[at], weights) is some(share) {
      estimates[at] = (estimates[at] + share.clamp(least_doubt, 1.0 - least_doubt)) / 2.0
    }

    weigh(edit weights, pattern, chance)
    for place in 0..pattern.size {
      if pattern[place] { weights[place] = 0.0 }
      if place + 1 < pattern.size { weights[place] += weights[place + 1] }
    }
  }
}

// Takes one cell's chance into account, and rescales the weights so that they stay in range.
fn weigh(edit weights: [F64], pattern: [Bool], chance: F64) {
  var total = 0.0
  for place, is_filled in pattern {
    weights[place] *= if is_filled { chance } else { 1.0 - chance }
    total += weights[place]
  }

  scale = 1.0 / total
  for edit weight in weights { weight *= scale }
}

// Returns none if the weights were too small for a float, which takes a very long line.
fn filled_share(pattern: [Bool], arriving: [F64], leaving: [F64]) -> F64? {
  var filled = 0.0, total = 0.0
  for place, is_filled in pattern {
    weight = arriving[place] * leaving[place]
    total += weight
    if is_filled { filled += weight }
  }

  if 0.0 < total < F64.infinity() { filled / total } else { none }
}

test "with nothing from the columns, a row's estimates move halfway to its share of arrangements" {
  var estimates = [0.5; 4]
  update_line(edit estimates, [2], [:undecided; 4], [0.5; 4])
  expect estimates[..].map(estimate => (2.0 * estimate - 0.5).to_fixed(3))
    == ["0.333", "0.667", "0.667", "0.333"]
}
