import ./samples { all_lines, cells, model_runs, picture }

expect clue_for(cells("##..#.###")) == [2, 1, 3]
expect clue_for(cells("...")).is_empty()

test "a clue is the lengths of the runs, for every line of up to 10 cells" {
  for line in all_lines(each(0..=10)) { expect clue_for(line) == model_runs(line) }
}

test "rows are read from the left, and columns from the top" {
  expect clues_for(picture("##.# #... .... #..."))
    == Clues { rows: [[2, 1], [1], [], [1]], columns: [[2, 1], [1], [], [1]] }
}

test "a retouched cell makes its row and its column stale" {
  written = clues_for(picture("##. .#."))
  expect stale_clues(written, picture("##. .#.")).is_empty()
  expect stale_clues(written, picture("##. .##")) == [
    StaleClue { line: :row(1), written: [1], drawn: [2] },
    StaleClue { line: :column(2), written: [], drawn: [1] },
  ]
}

test "the same runs in another order are stale" {
  stale = stale_clues(clues_for(picture("##.#")), picture("#.##"))
  expect stale[0] == StaleClue { line: :row(0), written: [2, 1], drawn: [1, 2] }
}

test "a blank line that's added or removed is stale" {
  expect stale_clues(clues_for(picture("#")), picture("# ."))
    == [StaleClue { line: :row(1), written: none, drawn: [] }]
  expect stale_clues(clues_for(picture("#.")), picture("#"))
    == [StaleClue { line: :column(1), written: [], drawn: none }]
}
