import ./clues as clue_lists { clues_for }
import ./player
import ./samples { all_lines, model_runs, picture, random_picture }

fn solutions_of(clues: Clues, max_guesses: Size) -> Solutions {
  attempt = solver.solve(clues, :hard)
  if attempt.impossible_line is not none { return :no_solution }
  find_solutions(clues, attempt.board, max_guesses)
}

// Tries every arrangement of every row, and keeps the pictures whose columns are right.
fn model_solutions(clues: Clues) -> List<List<List<Bool>>> {
  lines = all_lines(clues.columns.size)
  var pictures: List<List<List<Bool>>> = [[]]
  for clue in clues.rows {
    choices = lines.filter(line => model_runs(line) == clue)
    pictures = pictures.flat_map(above => choices.map(row => above + [row]))
  }

  pictures.filter(rows => {
    for x, clue in clues.columns {
      if model_runs(rows.map(row => row[x])) != clue { return false }
    }

    true
  })
}

test "it agrees with trying every picture, on the puzzles that stall" {
  var seen = Map<Text, Int>()
  for seed in 0..1500 {
    // Swapping two clues often leaves a puzzle with no solution.
    var clues = clues_for(random_picture(seed, 5, 4, 40))
    if seed % 2 == 1 { clues.rows.swap(0, 2) }
    attempt = solver.solve(clues, :hard)
    if attempt.impossible_line is not none or board.is_finished(attempt.board) { continue }

    all = model_solutions(clues)
    match find_solutions(clues, attempt.board, 1000) {
      :no_solution => expect all.size == 0
      :one => expect all.size == 1
      :several(first, second) =>
        expect first != second and all.has(first.rows) and all.has(second.rows)
      :unknown => panic("so small a puzzle can't take that many guesses")
    }

    seen.increment("{min(all.size, 2)}")
  }

  expect seen.size == 3
}

test "it counts the solutions of larger puzzles, where it has to undo several guesses" {
  (width, height) = each((7, 7), (9, 6), (5, 10))
  var counts_after_several_guesses = Set<Int>()
  for seed in 0..600 {
    var clues = clues_for(random_picture(seed, width, height, 30 + seed % 15))
    if seed % 2 == 1 { clues.rows.swap(0, 2) }
    expected = player.count_solutions(clues)
    expect count_of(solutions_of(clues, 10_000)) == expected

    // With few guesses it may not know, but it mustn't give another answer.
    match count_of(solutions_of(clues, 2)) {
      some(count) => expect count == expected
      none => { _ = counts_after_several_guesses.add(expected) }
    }
  }

  expect counts_after_several_guesses.size == 3
}

table count_of(solutions: Solutions) -> Int? {
  :no_solution   => 0
  :one           => 1
  :several(_, _) => 2
  :unknown       => none
}

test "it says that it doesn't know when the guesses run out" {
  clues = clues_for(picture("#. .#"))
  expect solutions_of(clues, 0) == :unknown
  expect solutions_of(clues, 1) is :several(_, _)
}

test "it finds two solutions where the lines decide almost nothing" {
  expect solutions_of(clues_for(random_picture(each(0..3), 20, 20, 35)), 10_000) is :several(_, _)
}
