// Shows that the search for a retouch meets every set of cells, and counts sets and sides right.
part of retouch

proof fn choice_is_no_longer(cells: [Spot], among: [Spot]) {
  require is_in_reading_order(cells), is_in_reading_order(among)
  require every spot in cells { among.has(spot) }
  claim cells.size <= among.size

  if cells.size > 0 { choice_is_no_longer(cells[1..], among[1..]) }
}

proof fn sets_grow(count: Int, size: Int) {
  require count >= 0
  claim sets_of(count, size) * size == sets_of(count, size - 1) * (count - size + 1)

  if count > 0 {
    sets_grow(count - 1, size)
    sets_grow(count - 1, size - 1)
  }
}

proof fn runs_have_two_ends(cells: [Bool], seen: Int) {
  require 0 <= seen <= cells.size
  claim range_list(0, seen).count(at => remedy.has_edge_before(cells, at))
    == 2 * clues.runs_of(cells[..seen]).size - Int(clues.ends_filled(cells[..seen]))

  if seen > 0 { runs_have_two_ends(cells, seen - 1) }
}

proof fn runs_give_outline(picture: Picture, runs: Clues) {
  require is_solution(picture, runs)
  claim outline_of(picture)
    == 2 * (runs.rows.sum(clue => clue.size) + runs.columns.sum(clue => clue.size))

  prove every cells: [Bool] { remedy.edges_in(cells) == 2 * clues.runs_of(cells).size } by {
    runs_have_two_ends(cells, cells.size)
  }

  // The columns that `outline_of` reads are the ones that the clues are for.
  prove every x in 0..picture.width {
    picture.rows.map(row => row.get(x) == true) == picture.column(x)
  }

  prove every seen in 0..=picture.width {
    range_list(0, seen).sum(x => remedy.edges_in(picture.rows.map(row => row.get(x) == true)))
      == 2 * runs.columns[..seen].sum(clue => clue.size)
  }
}
