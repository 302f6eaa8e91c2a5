import ./retoucher
import ./samples { picture, random_picture }

fn puzzle_of(artwork: Picture, items: [Str] = []) -> Puzzle {
  kept = items.map(item => pack.parse_area(item) else panic("the item is well formed"))
  Puzzle { ..samples.puzzle_of(artwork), kept }
}

fn cells_of(suggestion: Suggestion) -> List<(Int, Int)>? {
  :found(found) = suggestion else return none
  found.cells.map(spot => (spot.y + 1, spot.x + 1))
}

test "it suggests what the model does, on pictures that reach every kind of answer" {
  set_time_limit(120s)
  var kinds = Set<Text>()
  for seed in 0..800 {
    artwork = random_picture(seed, 4 + seed % 4, 5 + seed % 3, 15 + seed % 31)
    puzzle = puzzle_of(artwork, if seed % 5 == 0 { ["1 1-3", "1-2 2"] } else { [] })
    (allows, max_cells, max_tries) = (Level.all[seed / 3 % 3], seed % 7, 3.pow(seed % 11))
    suggestion = suggest(puzzle, allows, max_cells, max_tries)
    expect suggestion == retoucher.suggest(puzzle, allows, max_cells, max_tries)
    kinds.add(match suggestion {
      :found(found) => "{found.cells.size}"
      :none_within(_) => "none"
      :gave_up_before(_) => "gave up"
      :not_tried => panic("each picture has the size of its clues")
    })
  }

  expect ["0", "1", "2", "3", "none", "gave up"].filter(kind => not kinds.has(kind)) == []
}

test "an outline is the sides that meet a blank cell or the border" (seed: u16) {
  artwork = random_picture(seed, 1 + seed % 5, 1 + seed % 7, seed % 101)
  expect Draft(artwork).outline() == retoucher.open_sides(artwork.rows)
}

test "the shortest outline wins, and then the earliest cell that isn't kept" {
  slash = picture(".# #.")
  expect cells_of(suggest(puzzle_of(slash), :easy, 1, 9)) == [(1, 2)]
  expect cells_of(suggest(puzzle_of(slash, ["1 2"]), :easy, 1, 9)) == [(2, 1)]
  expect cells_of(suggest(puzzle_of(slash, ["1 2", "2 1"]), :easy, 1, 9)) == [(1, 1)]
}

test "the written clues make no difference, unless they're for a larger picture" {
  puzzle = puzzle_of(picture(each("#. .#", "## #.")))
  stale = Puzzle { ..puzzle, clues: clues_for(picture(each("#", "##", "## ##"))) }
  expect suggest(stale, :easy, 1, 9) == suggest(puzzle, :easy, 1, 9)
  expect suggest(Puzzle { ..puzzle, clues: clues_for(picture("###")) }, :easy, 1, 9) == :not_tried
}

test "a size is tried if it has no more sets than the limit, whatever the smaller ones had" {
  stairs = puzzle_of(picture("#... .#.. ..#. ...#"))
  expect suggest(stairs, :hard, 0, 0) == :none_within(0)
  expect suggest(stairs, :hard, 3, each(0, 15)) == :gave_up_before(1)
  expect suggest(stairs, :hard, 1, 16) == :none_within(1)
  expect suggest(stairs, :hard, 3, each(16, 119)) == :gave_up_before(2)
  expect suggest(stairs, :hard, 2, 120) == suggest(stairs, :hard, 2, Int.max_value())
}

test "with no cell to change, there's nothing to give up on" {
  all_kept = puzzle_of(picture("#. .#"), ["1-2 1-2"])
  expect suggest(all_kept, :hard, Int.max_value(), 0) == :none_within(Int.max_value())
}
