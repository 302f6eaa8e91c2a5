// README.md's table of levels, as the definitions that the claims use. None of this is built. Keep
// it apart from deduce.stet, so that a slip there can't change both.
part proofs/techniques

import ./arrangements { agrees, has_arrangement, is_arrangement, is_forced, stays_in_block }
import ./clues { runs_add_up }
import ./grid { Cell }
import ./level { Level }

// A player at this level can decide the cell by one look at its line.
pub spec fn can_mark(clue: [Int], known: [Cell], at: Int, level: Level) -> Bool {
  is_forced(clue, known, at) and known[at] == :undecided and match level {
    :easy => is_obvious(clue, known, at) or stays_in_block(clue, joined_to_ends(known), at)
    :medium => is_obvious(clue, known, at) or stays_in_block(clue, known, at)
    :hard => true
  }
}

pub spec fn is_obvious(clue: [Int], known: [Cell], at: Int) -> Bool {
  has_all_of_a_kind(clue, known) or is_cap(clue, known, at) or is_in_narrow_space(clue, known, at)
}

// The line has all its filled cells, or all its blanks.
pub spec fn has_all_of_a_kind(clue: [Int], known: [Cell]) -> Bool {
  known.count(cell => cell == :filled) == clue.sum()
    or known.count(cell => cell == :blank) == known.size - clue.sum()
}

// The cell is beside a run that's as long as the clue's longest.
pub spec fn is_cap(clue: [Int], known: [Cell], at: Int) -> Bool {
  clue.max() is some(longest)
    and (is_all_filled(known, at - longest, at) or is_all_filled(known, at + 1, at + 1 + longest))
}

spec fn is_all_filled(known: [Cell], start: Int, end: Int) -> Bool {
  0 <= start and end <= known.size and every at in start..end { known[at] == :filled }
}

// The cell is between two walls, which are too close together for any of the runs.
pub spec fn is_in_narrow_space(clue: [Int], known: [Cell], at: Int) -> Bool {
  clue.min() is some(shortest) and any left in -1..at {
    any right in at + 1..known.size + 1 {
      is_wall(known, left) and is_wall(known, right) and right - left - 1 < shortest
    }
  }
}

spec fn is_wall(known: [Cell], at: Int) -> Bool {
  at < 0 or at >= known.size or known[at] == :blank
}

// The line without the marks that have an undecided cell somewhere on each side.
pub spec fn joined_to_ends(known: [Cell]) -> [Cell] {
  range_list(0, known.size).map(at => if is_in_middle(known, at) { :undecided } else { known[at] })
}

spec fn is_in_middle(known: [Cell], at: Int) -> Bool {
  (any left, cell in known { left < at and cell == :undecided })
    and (any right, cell in known { right > at and cell == :undecided })
}

pub spec fn has_marks_of(more: [Cell], fewer: [Cell]) -> Bool {
  more.size == fewer.size and every at, cell in fewer { cell == :undecided or more[at] == cell }
}

// A cell that a player could mark can still be marked when more is known, and at any harder level.
pub proof fn no_deduction_is_lost(
  clue: [Int],
  more: [Cell],
  fewer: [Cell],
  at: Int,
  easier: Level,
  harder: Level,
) {
  require has_arrangement(clue, more), has_marks_of(more, fewer), not easier.is_harder_than(harder)
  claim if can_mark(clue, fewer, at, easier) and more[at] == :undecided {
    can_mark(clue, more, at, harder)
  }

  stays_obvious(clue, more, fewer, at)
  arrangements_narrow(clue, more, fewer, at)
  arrangements_narrow(clue, more, joined_to_ends(fewer), at)
  arrangements_narrow(clue, joined_to_ends(more), joined_to_ends(fewer), at)
}
