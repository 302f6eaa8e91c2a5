// Shows that the search for a retouch meets every set of cells, and counts sets and sides right.
part of retouch

// A set that's chosen from `later[at..]` either starts with the first of those or leaves it out.
proof fn with_or_without(chosen: [Spot], more: Int, later: [Spot], at: Int) {
  require is_in_reading_order(chosen + later), 0 <= at < later.size, more > 0

  spec longer = chosen + [later[at]]
  claim is_in_reading_order(longer + later[at + 1..])
  claim every cells: [Spot] {
    if extends(cells, longer, more - 1, later[at + 1..]) { extends(cells, chosen, more, later) }
  }

  claim every cells: [Spot] {
    if is_in_reading_order(cells) and extends(cells, chosen, more, later[at..]) {
      extends(cells, longer, more - 1, later[at + 1..])
        or extends(cells, chosen, more, later[at + 1..])
    }
  } by {
    rest_is_among_rest(cells[chosen.size..], later[at..])
  }

  // The sets that have been tried so far all come before those that are left.
  claim every tried: [Spot], cells: [Spot] {
    if extends(tried, chosen, more, later)
        and later[..at].has(tried[chosen.size])
        and extends(cells, chosen, more, later[at..]) {
      remedy.is_no_later(tried, cells)
    }
  }
}

proof fn rest_is_among_rest(cells: [Spot], among: [Spot]) {
  require is_in_reading_order(cells), is_in_reading_order(among), cells.size > 0
  require every spot in cells { among.has(spot) }
  claim among.size > 0 and every spot in cells[1..] { among[1..].has(spot) }

  prove among.has(cells[0])
}

proof fn choice_is_no_longer(cells: [Spot], among: [Spot]) {
  require is_in_reading_order(cells), is_in_reading_order(among)
  require every spot in cells { among.has(spot) }
  claim cells.size <= among.size

  if cells.size > 0 {
    rest_is_among_rest(cells, among)
    choice_is_no_longer(cells[1..], among[1..])
  }
}

proof fn sets_grow(count: Int, size: Int) {
  require count >= 0
  claim sets_of(count, size) * size == sets_of(count, size - 1) * (count - size + 1)

  if count > 0 {
    sets_grow(count - 1, size)
    sets_grow(count - 1, size - 1)
  }
}

proof fn runs_have_two_ends(cells: [Bool], seen: Int) {
  require 0 <= seen <= cells.size
  claim range_list(0, seen).count(at => remedy.has_edge_before(cells, at))
    == 2 * clues.runs_of(cells[..seen]).size - Int(clues.ends_filled(cells[..seen]))

  if seen > 0 { runs_have_two_ends(cells, seen - 1) }
}

proof fn runs_give_outline(picture: Picture, runs: Clues) {
  require is_solution(picture, runs)
  claim outline_of(picture)
    == 2 * (runs.rows.sum(clue => clue.size) + runs.columns.sum(clue => clue.size))

  prove every cells: [Bool] { remedy.edges_in(cells) == 2 * clues.runs_of(cells).size } by {
    runs_have_two_ends(cells, cells.size)
  }

  prove every seen in 0..=runs.rows.size {
    picture.rows[..seen].sum(row => remedy.edges_in(row))
      == 2 * runs.rows[..seen].sum(clue => clue.size)
  }

  prove every x in 0..picture.width {
    picture.rows.map(row => row.get(x) == true) == picture.column(x)
  }

  prove every seen in 0..=picture.width {
    range_list(0, seen).sum(x => remedy.edges_in(picture.rows.map(row => row.get(x) == true)))
      == 2 * runs.columns[..seen].sum(clue => clue.size)
  }
}
