import random
import ./player
import ./samples { all_lines, all_marks, keeps, mark, marks, model_runs }

// Expects that this level makes the deduction, and that the easier ones find nothing.
fn expect_needs(needed: Level, clue: Clue, before: Str, after: Str) {
  for level in Level.all {
    expected = if needed.is_harder_than(level) { before } else { after }
    expect deduce(clue, marks(before), level) == marks(expected)
  }
}

test "overlaps, edges and counting are easy" {
  expect_needs(:easy, [4], "?????", "?###?")
  expect_needs(:easy, [2, 2], "?????", "##.##")
  expect_needs(:easy, [], "???", "...")
  expect_needs(:easy, [1, 1], ".???.", ".#.#.")
  expect_needs(:easy, [3, 1], "#???????", "###.????")
  expect_needs(:easy, [1, 3], "???????#", "????.###")
  expect_needs(:easy, [1, 1], "?#??#??", ".#..#..")
  expect_needs(:easy, [1, 1], "?..?...", "#..#...")
}

test "capping a longest run, and crossing out a space that no run fits, are easy" {
  expect_needs(:easy, [1, 1], "???#???", "??.#.??")
  expect_needs(:easy, [2, 2], "???.?.??.???", "???...??.???")
}

test "sliding runs against marks in the middle is medium" {
  expect_needs(:medium, [3], "?#?????", "?##?...")
  expect_needs(:medium, [1, 3], "??.?????", "??.??#??")
  expect_needs(:medium, [4], "??#?#???", ".?###?..")
}

test "a cell that's the same whichever run or gap it's in is hard" {
  expect_needs(:hard, [2, 2], "????.#????", "????.##.??")
  expect_needs(:hard, [1, 1, 2], "???#???.???", "??.#.??.???")
}

test "every level sees that a line is impossible" {
  expect deduce([1], marks("?#?#?"), each(Level.all)) is none
}

test "each level marks what README.md's table says, for every clue and state of up to 7 cells" {
  size = each(0..=7)
  level = each(Level.all)
  states = all_marks(size)
  for runs, lines in all_lines(size).group_by(line => model_runs(line)) {
    clue = clues.clue_for(lines[0])
    for known in states {
      expect deduce(clue, known, level) == player.look_at(runs, known, level)
    }
  }
}

// Short lines seldom tell medium from hard, so this also counts the lines where the levels differ.
test "each level marks what README.md's table says, on lines of up to 20 cells" {
  var rng = random.new(each(0..4)), medium_lines = 0, hard_lines = 0
  for _ in 0..500 {
    (size, filled, shown) = (8 + rng.below(13), 30 + rng.below(50), rng.below(60))
    line = List.filled_by(size, _ => rng.below(100) < filled)
    known = line.map(cell => if rng.below(100) < shown { mark(cell) } else { Cell.undecided })
    expected = Level.all.map(level => player.look_at(model_runs(line), known, level))
    expect Level.all.map(level => deduce(clues.clue_for(line), known, level)) == expected
    if expected[1] != expected[0] { medium_lines += 1 }
    if expected[2] != expected[1] { hard_lines += 1 }
  }

  expect medium_lines >= 100 and hard_lines >= 10
}

// Every line of up to 6 cells, with each choice of its cells hidden.
fn for_each_case(check: fn(Clue, List<Bool>, List<Cell>)) {
  size = each(1..=6)
  for line in all_lines(size) {
    for known in all_marks(size) {
      if keeps(line, known) { check(clues.clue_for(line), line, known) }
    }
  }
}

fn has_all_marks(more: List<Cell>?, fewer: List<Cell>?) -> Bool {
  some(all) = more else return false
  some(part) = fewer else return false
  for at, cell in part {
    if cell != :undecided and all[at] != cell { return false }
  }

  true
}

test "a harder level finds all that an easier one does" {
  for_each_case((clue, _, known) => {
    expect has_all_marks(deduce(clue, known, :medium), deduce(clue, known, :easy))
    expect has_all_marks(deduce(clue, known, :hard), deduce(clue, known, :medium))
  })
}

test "no level finds less when one more cell is known" {
  level = each(Level.all)
  for_each_case((clue, line, known) => {
    for at, is_filled in line {
      var more = known
      more[at] = mark(is_filled)
      expect has_all_marks(deduce(clue, more, level), deduce(clue, known, level))
    }
  })
}
