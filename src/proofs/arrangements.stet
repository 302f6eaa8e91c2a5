// Shows that every valid arrangement of a line is a walk along its clue's pattern.
part of arrangements

spec fn pattern_of(runs: [Int]) -> [Bool] {
  claim result.size > 0 and not result[0] and not result[result.size - 1]

  run = runs.last() else return [false]
  pattern_of(runs[..runs.size - 1]) + range_list(0, run).map(_ => true) + [false]
}

// `walk[count]` is the place in the pattern after `count` cells.
spec fn is_walk(walk: [Int], pattern: [Bool], known: [Cell]) -> Bool {
  walk.size == known.size + 1
    and (every place in walk { 0 <= place < pattern.size })
    and walk[0] == 0
    and walk[known.size] >= pattern.size - 2
    and every at in 0..known.size {
      known[at].allows(pattern[walk[at + 1]])
        and (walk[at + 1] == walk[at] + 1 or (walk[at + 1] == walk[at] and not pattern[walk[at]]))
    }
}

// The table has every place that some walk visits.
spec fn covers_walks(places: [List<Bool>], pattern: [Bool], known: [Cell]) -> Bool {
  places.size == known.size + 1
    and (every row in places { row.size == pattern.size })
    and every walk: [Int] {
      if is_walk(walk, pattern, known) {
        every count in 0..walk.size { places[count][walk[count]] }
      }
    }
}

// The part of the pattern that these cells spell: a blank, and then the cells with each stretch of
// blanks cut down to one.
spec fn squeezed(cells: [Bool]) -> [Bool] {
  claim 1 <= result.size <= cells.size + 1
  claim result[result.size - 1] == ends_filled(cells)

  is_filled = cells.last() else return [false]
  earlier = cells[..cells.size - 1]
  if is_filled or ends_filled(earlier) {
    squeezed(earlier) + [is_filled]
  } else {
    squeezed(earlier)
  }
}

spec fn walk_of(cells: [Bool]) -> [Int] {
  range_list(0, cells.size + 1).map(count => squeezed(cells[..count]).size - 1)
}

proof fn pattern_grows(runs: [Int], count: Int) {
  require 0 <= count <= runs.size
  claim pattern_of(runs[..count]).size <= pattern_of(runs).size

  if count < runs.size { pattern_grows(runs[..runs.size - 1], count) }
}

proof fn squeezed_is_pattern(cells: [Bool]) {
  claim pattern_of(runs_of(cells))
    == if ends_filled(cells) { squeezed(cells) + [false] } else { squeezed(cells) }

  if cells.size > 0 { squeezed_is_pattern(cells[..cells.size - 1]) }
}

proof fn squeezed_grows(cells: [Bool], count: Int) {
  require 0 <= count <= cells.size
  claim squeezed(cells[..count]).size <= squeezed(cells).size
  claim squeezed(cells)[squeezed(cells[..count]).size - 1] == ends_filled(cells[..count])

  if count < cells.size { squeezed_grows(cells[..cells.size - 1], count) }
}

proof fn arrangement_is_walk(cells: [Bool], clue: [Int], known: [Cell]) {
  require is_arrangement(cells, clue, known)
  claim pattern_of(clue).size <= known.size + 2
  claim is_walk(walk_of(cells), pattern_of(clue), known)
  claim every at in 0..cells.size { pattern_of(clue)[walk_of(cells)[at + 1]] == cells[at] }

  squeezed_is_pattern(cells)
  walk = walk_of(cells)
  pattern = pattern_of(clue)
  prove every count in 0..cells.size + 1 {
    0 <= walk[count] < pattern.size and pattern[walk[count]] == ends_filled(cells[..count])
  } by {
    squeezed_grows(cells, count)
  }

  // The walk only stays put at a blank that follows a blank, or that starts the line.
  prove every at in 0..cells.size {
    walk[at + 1] == walk[at] + if cells[at] or ends_filled(cells[..at]) { 1 } else { 0 }
  }
}
