// Finds the cells on which all the valid arrangements of a line agree, without listing them.
//
// A clue is spelled out as a pattern, with a blank at each end and between the runs, so that 2 1
// is `.##.#.`. An arrangement is then a walk along the pattern, which moves on one place for each
// cell, except that it may stay on a blank. Two sweeps of the line find the places where a valid
// walk can be at each cell.
part proofs/arrangements, proofs/walks

import ./clues { Clue, ends_filled, runs_of }
import ./grid { Cell }

// A way to fill a line that has the clue's runs, and keeps all that's already known.
pub spec fn is_arrangement(cells: [Bool], clue: [Int], known: [Cell]) -> Bool {
  runs_of(cells) == clue and agrees(cells, known)
}

pub spec fn agrees(cells: [Bool], known: [Cell]) -> Bool {
  cells.size == known.size and every at in 0..cells.size { known[at].allows(cells[at]) }
}

pub spec fn has_arrangement(clue: [Int], known: [Cell]) -> Bool {
  any cells: [Bool] { is_arrangement(cells, clue, known) }
}

// No two arrangements differ at this cell.
pub spec fn is_forced(clue: [Int], known: [Cell], at: Int) -> Bool {
  0 <= at < known.size and every a: [Bool], b: [Bool] {
    if is_arrangement(a, clue, known) and is_arrangement(b, clue, known) { a[at] == b[at] }
  }
}

// No two arrangements put this cell in different runs or gaps.
pub spec fn stays_in_block(clue: [Int], known: [Cell], at: Int) -> Bool {
  0 <= at < known.size and every a: [Bool], b: [Bool] {
    if is_arrangement(a, clue, known) and is_arrangement(b, clue, known) {
      block_of(a, at) == block_of(b, at)
    }
  }
}

// Numbers the gaps and runs from the left, and says which of them holds the cell.
spec fn block_of(cells: [Bool], at: Int) -> Int {
  if 0 <= at < cells.size { 2 * runs_of(cells[..at + 1]).size - Int(cells[at]) } else { 0 }
}

// `value` is undecided if the arrangements differ at this cell. A cell is pinned if they all put it
// in the very same run, or in the very same gap.
pub data Consensus { value: Cell, is_pinned: Bool }

// Returns none if the line has no valid arrangement.
pub fn consensus(clue: Clue, known: [Cell]) -> List<Consensus>? {
  claim if result is some(found) { found.size == known.size }
  claim every cells: [Bool] {
    if is_arrangement(cells, clue, known) {
      result is some(found) and every at in 0..cells.size { found[at].value.allows(cells[at]) }
    }
  }

  // It misses nothing.
  claim if result is some(found) {
    has_arrangement(clue, known) and every at in 0..known.size {
      (found[at].value != :undecided) == is_forced(clue, known, at)
        and found[at].is_pinned == stays_in_block(clue, known, at)
    }
  }

  prove every cells: [Bool] {
    if is_arrangement(cells, clue, known) {
      pattern_of(clue).size <= known.size + 2
        and is_walk(walk_of(cells), pattern_of(clue), known)
        and every at in 0..cells.size { pattern_of(clue)[walk_of(cells)[at + 1]] == cells[at] }
    }
  } by {
    arrangement_is_walk(cells, clue, known)
  }

  pattern = try spell_out(clue, known.size)
  var places = reachable_places(pattern, known)
  remove_dead_ends(edit places, pattern, known)
  if not places[0][0] { return none }

  proof place_has_arrangement(places, clue, known, 0, 0)
  prove every at in 0..known.size {
    is_forced(clue, known, at) == has_one_value(pattern, places[at + 1])
      and stays_in_block(clue, known, at) == has_one_block(pattern, places[at + 1])
  } by {
    places_show_forced(places, clue, known, at)
    places_show_block(places, clue, known, at)
  }

  List.filled_by(known.size, at => consensus_at(pattern, places[at + 1]))
}

// Returns none if the runs can't fit in the line, so that a huge number in a clue costs no memory.
pub fn spell_out(clue: Clue, line_size: Size) -> List<Bool>? {
  claim if result is some(pattern) {
    pattern == pattern_of(clue)
  } else {
    pattern_of(clue).size > line_size + 2
  }

  var pattern: List<Bool> = [false]
  for at, run in clue {
    if run > line_size + 1 - pattern.size {
      proof pattern_grows(clue, at + 1)
      return none
    }

    pattern.grow_by(run, true)
    pattern.push(false)
  }

  pattern
}

// `result[count][place]` says whether a walk can be at that place after `count` cells.
fn reachable_places(pattern: [Bool], known: [Cell]) -> List<List<Bool>> {
  require pattern.size > 0
  claim covers_walks(result, pattern, known)
  claim leads_back(result, pattern, known)

  var places: List<List<Bool>> = [List.filled_by(pattern.size, place => place == 0)]
  for at, cell in known {
    invariant places.size == at + 1 and every row in places { row.size == pattern.size }
    invariant every walk: [Int] {
      if is_walk(walk, pattern, known) {
        every count in 0..at + 1 { places[count][walk[count]] }
      }
    }

    before = places[at]
    after = List.filled_by(pattern.size, place => {
      cell.allows(pattern[place])
        and ((place > 0 and before[place - 1]) or (not pattern[place] and before[place]))
    })

    places.push(after)
  }

  places
}

// Keeps only the places from which a walk can go on to finish the last run.
fn remove_dead_ends(edit places: List<List<Bool>>, pattern: [Bool], known: [Cell]) {
  proved require covers_walks(places, pattern, known)
  proved require leads_back(places, pattern, known)
  claim covers_walks(places, pattern, known)
  claim leads_back(places, pattern, known) and leads_on(places, pattern)

  places[known.size] = List.filled_by(pattern.size, place => {
    places[known.size][place] and place >= pattern.size - 2
  })

  for count in reverse 0..known.size {
    // A place that's kept also keeps the one that it came from, since that leads on to it.
    invariant leads_back(places, pattern, known)
    invariant every later in count..places.size { row_leads_on(places, pattern, later) }

    after = places[count + 1]
    places[count] = List.filled_by(pattern.size, place => {
      places[count][place]
        and ((place + 1 < pattern.size and after[place + 1])
          or (not pattern[place] and after[place]))
    })
  }
}

fn consensus_at(pattern: [Bool], is_possible: [Bool]) -> Consensus {
  require is_possible.size == pattern.size
  claim every place in 0..pattern.size {
    if is_possible[place] { result.value.allows(pattern[place]) }
  }

  claim (result.value != :undecided) == has_one_value(pattern, is_possible)
  claim result.is_pinned == has_one_block(pattern, is_possible)

  first = is_possible.find(true) else panic("a valid walk passes through every cell")
  value: Cell = if pattern[first] { :filled } else { :blank }
  var has_left_block = false, is_pinned = true
  for place in first..pattern.size {
    invariant is_pinned == every seen in 0..place {
      if is_possible[seen] { block_of(pattern, seen) == block_of(pattern, first) }
    }

    spec blocks_passed = block_of(pattern, max(first, place - 1)) - block_of(pattern, first)

    invariant blocks_passed >= 0 and has_left_block == (blocks_passed > 0)

    if pattern[place] != pattern[first] {
      if is_possible[place] { return Consensus { value: :undecided, is_pinned: false } }
      has_left_block = true
    } else if is_possible[place] and has_left_block {
      is_pinned = false
    }
  }

  Consensus { value, is_pinned }
}
