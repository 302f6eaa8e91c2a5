// Shows that a solution's row clues and its column clues count the same cells.
part of clues

pub proof fn runs_add_up(cells: [Bool]) {
  claim runs_of(cells).sum() == cells.count(is_filled => is_filled)

  if cells.size > 0 { runs_add_up(cells[..cells.size - 1]) }
}

proof fn solutions_add_up(clues: Clues) {
  spec is_balanced = clues.rows.sum(clue => clue.sum()) == clues.columns.sum(clue => clue.sum())
  claim every picture: Picture {
    if is_solution(picture, clues) { is_balanced }
  } by {
    solution_adds_up(picture, clues)
  }
}

proof fn runs_add_up_by_position(cells: [Bool]) {
  claim runs_of(cells).sum() == range_list(0, cells.size).sum(at => Int(cells.get(at) == true))

  if cells.size > 0 { runs_add_up_by_position(cells[..cells.size - 1]) }
}

spec fn filled_at(picture: Picture, x: Int, y: Int) -> Int {
  Int(picture.rows.get(y) is some(row) and row.get(x) == true)
}

spec fn total_at(list: [Clue], at: Int) -> Int {
  if list.get(at) is some(clue) { clue.sum() } else { 0 }
}

proof fn totals_add_up(list: [Clue]) {
  claim list.sum(clue => clue.sum()) == range_list(0, list.size).sum(at => total_at(list, at))

  if list.size > 0 { totals_add_up(list[..list.size - 1]) }
}

proof fn solution_adds_up(picture: Picture, clues: Clues) {
  require is_solution(picture, clues)
  claim clues.rows.sum(clue => clue.sum()) == clues.columns.sum(clue => clue.sum())

  ys = range_list(0, picture.rows.size)
  xs = range_list(0, picture.width)
  prove every y in 0..picture.rows.size {
    total_at(clues.rows, y) == xs.sum(x => filled_at(picture, x, y))
  } by {
    runs_add_up_by_position(picture.rows[y])
  }

  prove every x in 0..picture.width {
    total_at(clues.columns, x) == ys.sum(y => filled_at(picture, x, y))
  } by {
    runs_add_up_by_position(picture.column(x))
  }

  sum_by_rows_or_columns(
    ys,
    xs,
    (y, x) => filled_at(picture, x, y),
    y => total_at(clues.rows, y),
    x => total_at(clues.columns, x),
  )
  totals_add_up(clues.rows)
  totals_add_up(clues.columns)
}
