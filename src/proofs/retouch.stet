// Shows that the search for a retouch meets every set of cells.
part of retouch

// A set that's chosen from `later[at..]` either starts with the first of those or leaves it out.
proof fn with_or_without(chosen: [Spot], more: Int, later: [Spot], at: Int) {
  require is_in_reading_order(chosen + later), 0 <= at < later.size, more > 0

  spec longer = chosen + [later[at]]
  claim is_in_reading_order(longer + later[at + 1..])
  claim every cells: [Spot] {
    if extends(cells, longer, more - 1, later[at + 1..]) { extends(cells, chosen, more, later) }
  }

  claim every cells: [Spot] {
    if is_in_reading_order(cells) and extends(cells, chosen, more, later[at..]) {
      extends(cells, longer, more - 1, later[at + 1..])
        or extends(cells, chosen, more, later[at + 1..])
    }
  } by {
    rest_is_among_rest(cells[chosen.size..], later[at..])
  }
}

proof fn rest_is_among_rest(cells: [Spot], among: [Spot]) {
  require is_in_reading_order(cells), is_in_reading_order(among), cells.size > 0
  require every spot in cells { among.has(spot) }
  claim among.size > 0 and every spot in cells[1..] { among[1..].has(spot) }

  prove among.has(cells[0])
}

proof fn choice_is_no_longer(cells: [Spot], among: [Spot]) {
  require is_in_reading_order(cells), is_in_reading_order(among)
  require every spot in cells { among.has(spot) }
  claim cells.size <= among.size

  if cells.size > 0 {
    rest_is_among_rest(cells, among)
    choice_is_no_longer(cells[1..], among[1..])
  }
}
