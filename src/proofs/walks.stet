// Shows that each place that's left after the two sweeps is on a walk, and that each walk spells a
// valid arrangement.
part of arrangements

spec fn has_place(places: [List<Bool>], count: Int, place: Int) -> Bool {
  0 <= count < places.size and 0 <= place < places[count].size and places[count][place]
}

// Each place in the table is one valid move from a place in the row before it.
spec fn leads_back(places: [List<Bool>], pattern: [Bool], known: [Cell]) -> Bool {
  every count in 0..places.size { row_leads_back(places, pattern, known, count) }
}

spec fn row_leads_back(places: [List<Bool>], pattern: [Bool], known: [Cell], count: Int) -> Bool {
  0 <= count <= known.size and every place in 0..pattern.size {
    if has_place(places, count, place) {
      if count == 0 {
        place == 0
      } else {
        known[count - 1].allows(pattern[place])
          and (has_place(places, count - 1, place - 1)
            or (not pattern[place] and has_place(places, count - 1, place)))
      }
    }
  }
}

// Each place in the table is one valid move from a place in the row after it.
spec fn leads_on(places: [List<Bool>], pattern: [Bool]) -> Bool {
  every count in 0..places.size { row_leads_on(places, pattern, count) }
}

spec fn row_leads_on(places: [List<Bool>], pattern: [Bool], count: Int) -> Bool {
  every place in 0..pattern.size {
    if has_place(places, count, place) {
      if count == places.size - 1 {
        place >= pattern.size - 2
      } else {
        has_place(places, count + 1, place + 1)
          or (not pattern[place] and has_place(places, count + 1, place))
      }
    }
  }
}

// The table has the places that walks visit, and no others. The limit is that of any real list.
spec fn is_exact(places: [List<Bool>], clue: [Int], known: [Cell]) -> Bool {
  places.size <= 1 << 48
    and (every run in clue { run >= 1 })
    and covers_walks(places, pattern_of(clue), known)
    and leads_back(places, pattern_of(clue), known)
    and leads_on(places, pattern_of(clue))
}

// Follows the table back or on from `place` in row `start`, and returns where that is in row
// `count`.
spec fn follow(places: [List<Bool>], start: Int, place: Int, count: Int) -> Int {
  decreases (count - start).abs()

  if count == start { return place }
  way = if count < start { -1 } else { 1 }
  from = follow(places, start, place, count - way)
  if has_place(places, count, from + way) { from + way } else { from }
}

spec fn walk_through(places: [List<Bool>], start: Int, place: Int) -> [Int] {
  range_list(0, places.size).map(count => follow(places, start, place, count))
}

spec fn spelled_by(walk: [Int], pattern: [Bool]) -> [Bool] {
  range_list(0, walk.size - 1).map(at => pattern.get(walk[at + 1]) else false)
}

spec fn arrangement_through(places: [List<Bool>], clue: [Int], start: Int, place: Int) -> [Bool] {
  opaque
  spelled_by(walk_through(places, start, place), pattern_of(clue))
}

proof fn follow_stays_in_table(
  places: [List<Bool>],
  pattern: [Bool],
  known: [Cell],
  start: Int,
  place: Int,
  count: Int,
) {
  require every row in places { row.size == pattern.size }
  require leads_back(places, pattern, known), leads_on(places, pattern)
  require has_place(places, start, place), 0 <= count < places.size
  claim has_place(places, count, follow(places, start, place, count))
  decreases (count - start).abs()

  if count < start {
    follow_stays_in_table(places, pattern, known, start, place, count + 1)
  } else if count > start {
    follow_stays_in_table(places, pattern, known, start, place, count - 1)
  }
}

proof fn place_has_walk(
  places: [List<Bool>],
  pattern: [Bool],
  known: [Cell],
  start: Int,
  place: Int,
) {
  require places.size == known.size + 1, every row in places { row.size == pattern.size }
  require leads_back(places, pattern, known), leads_on(places, pattern)
  require has_place(places, start, place)
  claim is_walk(walk_through(places, start, place), pattern, known)

  walk = walk_through(places, start, place)
  prove every count in 0..places.size { has_place(places, count, walk[count]) } by {
    follow_stays_in_table(places, pattern, known, start, place, count)
  }
}

proof fn runs_with_one_more(cells: [Bool], run: Int) {
  require not ends_filled(cells), run >= 1
  claim runs_of(cells + range_list(0, run).map(_ => true)) == runs_of(cells) + [run]

  if run > 1 { runs_with_one_more(cells, run - 1) }
}

proof fn pattern_has_runs(clue: [Int]) {
  require every run in clue { run >= 1 }
  claim runs_of(pattern_of(clue)) == clue

  if clue.last() is some(run) {
    pattern_has_runs(clue[..clue.size - 1])
    runs_with_one_more(pattern_of(clue[..clue.size - 1]), run)
  }
}

// The cells so far have the same runs as the part of the pattern that has been walked.
proof fn walk_keeps_runs(walk: [Int], pattern: [Bool], known: [Cell], cells: [Bool], count: Int) {
  require is_walk(walk, pattern, known), not pattern[0], 0 <= count <= known.size
  require cells.size == known.size, every at in 0..cells.size { pattern[walk[at + 1]] == cells[at] }
  claim runs_of(cells[..count]) == runs_of(pattern[..walk[count] + 1])

  if count > 0 { walk_keeps_runs(walk, pattern, known, cells, count - 1) }
}

proof fn place_has_arrangement(
  places: [List<Bool>],
  clue: [Int],
  known: [Cell],
  count: Int,
  place: Int,
) {
  require is_exact(places, clue, known), has_place(places, count, place)

  spec cells = arrangement_through(places, clue, count, place)
  claim is_arrangement(cells, clue, known)
  claim runs_of(cells[..count]) == runs_of(pattern_of(clue)[..place + 1])
  claim if count > 0 { cells[count - 1] == pattern_of(clue)[place] }

  (walk, pattern) = (walk_through(places, count, place), pattern_of(clue))
  place_has_walk(places, pattern, known, count, place)
  prove walk[count] == place
  walk_keeps_runs(walk, pattern, known, cells, count)
  walk_keeps_runs(walk, pattern, known, cells, known.size)
  pattern_has_runs(clue)
}

proof fn arrangement_has_place(
  places: [List<Bool>],
  clue: [Int],
  known: [Cell],
  cells: [Bool],
  at: Int,
) {
  require covers_walks(places, pattern_of(clue), known)
  require is_arrangement(cells, clue, known), 0 <= at < known.size, known.size < 1 << 48

  spec place = walk_of(cells)[at + 1]
  claim has_place(places, at + 1, place) and pattern_of(clue)[place] == cells[at]
  claim block_of(pattern_of(clue), place) == block_of(cells, at)

  arrangement_is_walk(cells, clue, known)
  walk_keeps_runs(walk_of(cells), pattern_of(clue), known, cells, at + 1)
}

spec fn has_one_value(pattern: [Bool], is_possible: [Bool]) -> Bool {
  is_possible.size == pattern.size and every a in 0..pattern.size {
    every b in 0..pattern.size {
      if is_possible[a] and is_possible[b] { pattern[a] == pattern[b] }
    }
  }
}

proof fn places_show_forced(places: [List<Bool>], clue: [Int], known: [Cell], at: Int) {
  require is_exact(places, clue, known), 0 <= at < known.size
  claim is_forced(clue, known, at) == has_one_value(pattern_of(clue), places[at + 1])

  (pattern, is_possible) = (pattern_of(clue), places[at + 1])
  if is_forced(clue, known, at) {
    prove every a in 0..pattern.size {
      every b in 0..pattern.size {
        if is_possible[a] and is_possible[b] { pattern[a] == pattern[b] }
      }
    } by {
      place_has_arrangement(places, clue, known, at + 1, a)
      place_has_arrangement(places, clue, known, at + 1, b)
    }
  }

  if has_one_value(pattern, is_possible) {
    prove every a: [Bool], b: [Bool] {
      if is_arrangement(a, clue, known) and is_arrangement(b, clue, known) { a[at] == b[at] }
    } by {
      arrangement_has_place(places, clue, known, a, at)
      arrangement_has_place(places, clue, known, b, at)
    }
  }
}

spec fn has_one_block(pattern: [Bool], is_possible: [Bool]) -> Bool {
  every a in 0..is_possible.size {
    every b in 0..is_possible.size {
      if is_possible[a] and is_possible[b] { block_of(pattern, a) == block_of(pattern, b) }
    }
  }
}

proof fn places_show_block(places: [List<Bool>], clue: [Int], known: [Cell], at: Int) {
  require is_exact(places, clue, known), 0 <= at < known.size
  claim stays_in_block(clue, known, at) == has_one_block(pattern_of(clue), places[at + 1])

  (pattern, is_possible) = (pattern_of(clue), places[at + 1])
  if stays_in_block(clue, known, at) {
    prove every a in 0..pattern.size {
      every b in 0..pattern.size {
        if is_possible[a] and is_possible[b] { block_of(pattern, a) == block_of(pattern, b) }
      }
    } by {
      place_has_arrangement(places, clue, known, at + 1, a)
      place_has_arrangement(places, clue, known, at + 1, b)
    }
  }

  if has_one_block(pattern, is_possible) {
    prove every a: [Bool], b: [Bool] {
      if is_arrangement(a, clue, known) and is_arrangement(b, clue, known) {
        block_of(a, at) == block_of(b, at)
      }
    } by {
      arrangement_has_place(places, clue, known, a, at)
      arrangement_has_place(places, clue, known, b, at)
    }
  }
}
