// What each level of reasoning can deduce from one line.
//
// Every value comes from the consensus of the line's arrangements. A level only chooses which of
// those values a player would notice, so a mistake in one can't mark a cell wrongly.
//
// No level may notice less when more is known. That's what makes a puzzle's difficulty the same in
// whatever order its lines are tried.
import ./arrangements { Consensus, agrees, has_arrangement, is_arrangement }
import ./clues { Clue }
import ./grid { Cell }
import ./level { Level }
import ./techniques { can_mark }

// Returns the line with its new marks, or none if it has no valid arrangement.
pub fn deduce(clue: Clue, known: [Cell], level: Level) -> List<Cell>? {
  // A cell is deduced only when every valid arrangement of its line agrees.
  claim every cells: [Bool] {
    if is_arrangement(cells, clue, known) { result is some(marks) and agrees(cells, marks) }
  }

  // No mark is ever changed or rubbed out.
  claim if result is some(marks) {
    marks.size == known.size
      and every at in 0..known.size { known[at] == :undecided or marks[at] == known[at] }
  }

  // It marks exactly the cells that this level can, and only if the line has an arrangement.
  claim if result is some(marks) {
    has_arrangement(clue, known)
      and every at in 0..known.size { (marks[at] != known[at]) == can_mark(clue, known, at, level) }
  }

  agreed = try arrangements.consensus(clue, known)
  is_noticed = match level {
    :easy => noticed_by_sliding(clue, known, consensus_of_ends(clue, known))
    :medium => noticed_by_sliding(clue, known, agreed)
    :hard => List.filled(known.size, true)
  }

  List.filled_by(known.size, at => {
    if known[at] == :undecided and is_noticed[at] { agreed[at].value } else { known[at] }
  })
}

// The cells that are pinned when the runs slide as far as they can each way, along with those that
// a player sees at a glance.
fn noticed_by_sliding(clue: Clue, known: [Cell], agreed: [Consensus]) -> List<Bool> {
  require agreed.size == known.size
  claim result.size == known.size and every at, cell in known {
    if cell == :undecided {
      result[at] == (agreed[at].is_pinned or techniques.is_obvious(clue, known, at))
    }
  }

  if is_settled_by_counting(clue, known) { return List.filled(known.size, true) }

  var is_noticed = agreed.map(cell => cell.is_pinned)
  notice_caps(edit is_noticed, clue, known)
  notice_narrow_gaps(edit is_noticed, clue, known)
  is_noticed
}

// A beginner slides the runs between the line's finished ends, and doesn't work out which run a
// mark in the middle belongs to. The line has to have a valid arrangement.
fn consensus_of_ends(clue: Clue, known: [Cell]) -> List<Consensus> {
  arrangements.consensus(clue, without_middle(known))
    else panic("forgetting marks can't rule out an arrangement")
}

// Filled cells that are already as long as the longest run have a blank on each side.
fn notice_caps(edit is_noticed: [Bool], clue: Clue, known: [Cell]) {
  require is_noticed.size == known.size
  claim every at, cell in known {
    if cell == :undecided {
      is_noticed[at] == ((old is_noticed)[at] or techniques.is_cap(clue, known, at))
    }
  }

  longest = clue.max() else return
  runs = stretches(known, cell => cell == :filled)
  prove every at, cell in known {
    if cell == :undecided {
      techniques.is_cap(clue, known, at)
        == any (from, to) in runs { to - from >= longest and (at == from - 1 or at == to) }
    }
  }

  for count, (start, end) in runs {
    invariant every at in 0..known.size {
      is_noticed[at]
        == ((old is_noticed)[at] or any (from, to) in runs[..count] {
          to - from >= longest and (at == from - 1 or at == to)
        })
    }

    if end - start < longest { continue }
    if start > 0 { is_noticed[start - 1] = true }
    if end < known.size { is_noticed[end] = true }
  }
}

// A space that's too narrow for the shortest run is blank.
fn notice_narrow_gaps(edit is_noticed: [Bool], clue: Clue, known: [Cell]) {
  require is_noticed.size == known.size
  claim every at, cell in known {
    if cell == :undecided {
      is_noticed[at] == ((old is_noticed)[at] or techniques.is_in_narrow_space(clue, known, at))
    }
  }

  shortest = clue.min() else return
  spaces = stretches(known, cell => cell != :blank)

  for count, (start, end) in spaces {
    invariant every at in 0..known.size {
      is_noticed[at]
        == ((old is_noticed)[at]
          or any (from, to) in spaces[..count] { to - from < shortest and from <= at < to })
    }

    if end - start < shortest { is_noticed[start..end].fill(true) }
  }
}

// Returns the start and the end of each unbroken stretch of cells that pass the test.
fn stretches(known: [Cell], belongs: fn(Cell) -> Bool) -> List<(Size, Size)> {
  claim every (from, to) in result {
    from < to <= known.size
      and (every at in from..to { belongs(known[at]) })
      and (from == 0 or not belongs(known[from - 1]))
      and (to == known.size or not belongs(known[to]))
  }

  claim every at, cell in known {
    if belongs(cell) {
      any (from, to) in result { from <= at < to }
    }
  }

  var found = List<(Size, Size)>(), start: Size = 0
  for end in 0..=known.size {
    if end < known.size and belongs(known[end]) { continue }
    if start < end { found.push((start, end)) }
    start = end + 1
  }

  found
}

// All the filled cells have been found, or all the blank ones have.
fn is_settled_by_counting(clue: Clue, known: [Cell]) -> Bool {
  claim result == techniques.has_all_of_a_kind(clue, known)

  total = clue.sum()
  known.count(cell => cell == :filled) == total or known.count(cell => cell != :blank) == total
}

// Keeps only the marks that are joined to an end of the line.
fn without_middle(known: [Cell]) -> List<Cell> {
  claim result == techniques.joined_to_ends(known)

  var marks = copy known
  if known.find(:undecided) is some(first)
      and known.find_last_where(cell => cell == :undecided) is some(last) {
    marks[first..last].fill(:undecided)
  }

  marks
}
