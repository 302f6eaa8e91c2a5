// What the claims mean when they say that a retouch would do. None of this is built.
import ./board { Board }
import ./clues { Clues, is_solution }
import ./game { can_finish, is_stuck }
import ./grid { Picture, Spot, is_before, is_in_reading_order }
import ./keep { Area }
import ./level { Level }
import ./pack { Puzzle }
import ./retouch { Retouch }

// It changes only permitted cells, and the picture then passes. Its stated level doesn't matter.
pub spec fn would_do(retouch: Retouch, puzzle: Puzzle, allows: Level) -> Bool {
  makes_fair(retouch, puzzle.artwork, allows)
    and every spot in retouch.cells { is_permitted(spot, puzzle, allows) }
}

pub spec fn makes_fair(retouch: Retouch, artwork: Picture, allows: Level) -> Bool {
  is_in_reading_order(retouch.cells)
    and differs_at(retouch.picture, artwork, retouch.cells)
    and is_playable(retouch.picture, allows)
}

// The two pictures differ at each of these cells, and nowhere else.
pub spec fn differs_at(picture: Picture, artwork: Picture, cells: [Spot]) -> Bool {
  picture.width == artwork.width
    and picture.rows.size == artwork.rows.size
    and every y in 0..artwork.rows.size {
      every x in 0..artwork.width {
        (picture.rows[y][x] != artwork.rows[y][x]) == cells.has(Spot { y, x })
      }
    }
}

// With clues to match, this level can finish the picture.
pub spec fn is_playable(picture: Picture, level: Level) -> Bool {
  any own: Clues { is_solution(picture, own) and can_finish(own, level) }
}

pub spec fn is_permitted(spot: Spot, puzzle: Puzzle, allows: Level) -> Bool {
  not is_kept(spot, puzzle.kept) and is_left_undecided(spot, puzzle.artwork, allows)
}

pub spec fn is_kept(spot: Spot, kept: [Area]) -> Bool {
  any area in kept {
    area.rows.first - 1 <= spot.y < area.rows.last
      and area.columns.first - 1 <= spot.x < area.columns.last
  }
}

pub spec fn is_left_undecided(spot: Spot, artwork: Picture, level: Level) -> Bool {
  any own: Clues, stuck: Board {
    is_solution(artwork, own) and is_stuck(stuck, own, level) and is_undecided(spot, stuck)
  }
}

pub spec fn is_undecided(spot: Spot, board: Board) -> Bool {
  spot.y < board.rows.size and spot.x < board.width and board.rows[spot.y][spot.x] == :undecided
}

// Of two retouches of one size, the first is no worse than the second.
pub spec fn is_as_good(first: Retouch, second: Retouch) -> Bool {
  (length, other_length) = (outline_of(first.picture), outline_of(second.picture))
  length < other_length or (length == other_length and is_no_later(first.cells, second.cells))
}

pub spec fn is_no_later(first: [Spot], second: [Spot]) -> Bool {
  first == second or any at in 0..min(first.size, second.size) {
    first[..at] == second[..at] and is_before(first[at], second[at])
  }
}

// The number of sides of filled cells that meet a blank cell or the border.
pub spec fn outline_of(picture: Picture) -> Int {
  picture.rows.sum(row => edges_in(row))
    + range_list(0, picture.width).sum(x => edges_in(picture.rows.map(row => row.get(x) == true)))
}

pub spec fn edges_in(cells: [Bool]) -> Int {
  range_list(0, cells.size + 1).count(at => has_edge_before(cells, at))
}

pub spec fn has_edge_before(cells: [Bool], at: Int) -> Bool {
  (cells.get(at - 1) == true) != (cells.get(at) == true)
}

// The number of ways to choose `size` of `count` cells, from Pascal's triangle.
pub spec fn sets_of(count: Int, size: Int) -> Int {
  claim result >= 0
  claim if size < 0 or size > max(count, 0) { result == 0 }

  if count <= 0 { Int(size == 0) } else { sets_of(count - 1, size - 1) + sets_of(count - 1, size) }
}
