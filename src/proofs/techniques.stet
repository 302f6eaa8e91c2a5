// Shows that each technique still applies when more of the line is known.
part of techniques

proof fn counts_grow(cells: [Bool], more: [Cell], fewer: [Cell]) {
  require agrees(cells, more), has_marks_of(more, fewer)

  spec total = cells.count(is_filled => is_filled)
  claim fewer.count(cell => cell == :filled) <= more.count(cell => cell == :filled) <= total
  claim fewer.count(cell => cell == :blank)
    <= more.count(cell => cell == :blank)
    <= cells.size - total

  last = cells.size - 1
  if last >= 0 { counts_grow(cells[..last], more[..last], fewer[..last]) }
}

proof fn stays_obvious(clue: [Int], more: [Cell], fewer: [Cell], at: Int) {
  require has_arrangement(clue, more), has_marks_of(more, fewer)
  claim if is_obvious(clue, fewer, at) { is_obvious(clue, more, at) }

  prove every cells: [Bool] {
    if is_arrangement(cells, clue, more) and has_all_of_a_kind(clue, fewer) {
      has_all_of_a_kind(clue, more)
    }
  } by {
    runs_add_up(cells)
    counts_grow(cells, more, fewer)
  }
}

proof fn arrangements_narrow(clue: [Int], more: [Cell], fewer: [Cell], at: Int) {
  require has_marks_of(more, fewer)
  claim every cells: [Bool] {
    if is_arrangement(cells, clue, more) { is_arrangement(cells, clue, fewer) }
  }

  claim if is_forced(clue, fewer, at) { is_forced(clue, more, at) }
  claim if stays_in_block(clue, fewer, at) { stays_in_block(clue, more, at) }
}
