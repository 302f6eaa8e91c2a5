import ./samples {
  all_lines, all_marks, block_at, keeps, mark, marks, model_arrangements, model_runs,
}

fn values(clue: Clue, known: Str) -> List<Cell>? {
  (try consensus(clue, marks(known))).map(cell => cell.value)
}

expect values([4], "?????") == marks("?###?")
expect values([], "???") == marks("...")
expect values([1, 1], "??#??") == marks("?.#.?")
expect values([2], "#?#") is none
expect values([2, 2], "????") is none
expect values([Int.max_value(), Int.max_value()], "???") is none

fn model_consensus(valid: [List<Bool>]) -> List<Consensus>? {
  first = try valid.first()
  List.filled_by(first.size, at => Consensus {
    value: if valid.all(line => line[at] == first[at]) { mark(first[at]) } else { :undecided },
    is_pinned: valid.all(line => block_at(line, at) == block_at(first, at)),
  })
}

test "it matches a list of the arrangements, for every clue and state of up to 7 cells" {
  size = each(0..=7)
  states = all_marks(size)
  for runs, lines in all_lines(size).group_by(line => model_runs(line)) {
    clue = clues.clue_for(lines[0])
    for known in states {
      expect consensus(clue, known) == model_consensus(lines.filter(line => keeps(line, known)))
    }
  }
}

test "it matches a list of the arrangements on longer lines" (
  line: [Bool; 11],
  is_shown: [Bool; 11],
) {
  known = List.filled_by(11, at => if is_shown[at] { mark(line[at]) } else { Cell.undecided })
  expect consensus(clues.clue_for(line), known)
    == model_consensus(model_arrangements(model_runs(line), known))
}
