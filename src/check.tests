import ./player
import ./samples { picture, puzzle_of, random_picture }

test "a puzzle is too hard exactly when the allowed reasoning can't finish it" {
  var too_hard = 0
  for seed in 0..200 {
    puzzle = puzzle_of(random_picture(seed, 8, 8, 60))
    least = Level.all.first_where(level => player.can_finish(puzzle.clues, level))
    for allows in Level.all {
      verdict = check(puzzle, allows, 100)
      expect verdict.passes() == player.can_finish(puzzle.clues, allows)
      match verdict.play {
        :fair(needs) => expect least == needs
        :too_hard(hard) => {
          expect least == hard.needs and hard.stuck.line(hard.way_on.line) == hard.way_on.before
          expect hard.stuck.rows == player.play(puzzle.clues, allows)
          too_hard += 1
        }
        else => expect least is none
      }
    }
  }

  expect too_hard > 20
}

test "the artwork makes no difference to the play" (seed: u16, other: u16, allows: Level) {
  puzzle = puzzle_of(random_picture(seed, 6, 5, 50))
  retouched = Puzzle { ..puzzle, artwork: random_picture(other, 6, 5, 50) }
  expect check(retouched, allows, 100).play == check(puzzle, allows, 100).play
}

test "a picture that's all blank or all filled passes" {
  expect check(puzzle_of(picture(each(".", "#", ".. ..", "### ###"))), :easy, 100).passes()
}
