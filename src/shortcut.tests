import ./clues as clue_lists { clues_for }
import ./player
import ./samples { picture, random_picture }

fn standstill_of(clues: Clues, level: Level) -> Standstill {
  Standstill(solver.solve(clues, level).board, clues, level)
}

test "a change that leaves another part of the picture undecided is ruled out" {
  standstill = standstill_of(clues_for(picture("#.#.. .##.. ##### ..##. ..#.#")), :hard)
  expect standstill.rules_out(clues_for(picture("..#.. .##.. ##### ..##. ..#.#")))
}

test "it never rules out a puzzle that the model can finish, whichever cell is changed" {
  var kinds = Set<(Bool, Bool)>()
  for seed in 0..60 {
    (artwork, level) = (random_picture(seed, 5, 4, 35), Level.all[seed % 3])
    standstill = standstill_of(clues_for(artwork), level)
    for at in 0..20 {
      var rows = copy artwork.rows
      rows[at / 5][at % 5] = not rows[at / 5][at % 5]
      clues = samples.model_clues(rows)
      _ = kinds.add((standstill.rules_out(clues), player.can_finish(clues, level)))
    }
  }

  expect kinds == Set.of([(true, false), (false, true), (false, false)])
}
