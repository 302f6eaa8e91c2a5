// Finds where difficulty goes down instead of up.
import ./level { Level }

// A chapter and the level that it allows, or a puzzle and the level that it needs.
pub data Ranked { name: Text, level: Level }

pub data Jump { harder: Ranked, next: Ranked }

// Returns each pair of neighbors that has the harder one first.
pub fn jumps(items: [Ranked]) -> List<Jump> {
  claim every jump: Jump {
    result.has(jump)
      == (jump.harder.level.is_harder_than(jump.next.level)
        and any at in 1..items.size { jump.harder == items[at - 1] and jump.next == items[at] })
  }

  // Silence means that nothing comes before anything easier, however far apart they are.
  claim result.is_empty() == every later in 0..items.size {
    every earlier in 0..later { not items[earlier].level.is_harder_than(items[later].level) }
  }

  var found = List<Jump>()
  for at in 1..items.size {
    if items[at - 1].level.is_harder_than(items[at].level) {
      found.push(Jump { harder: items[at - 1], next: items[at] })
    }
  }

  found
}

test "ties and rises are in order, and each drop is one jump" {
  levels: List<Level> = [:easy, :easy, :hard, :hard, :medium, :medium, :easy, :hard]
  items = List.filled_by(levels.size, at => Ranked { name: "{at}", level: levels[at] })
  expect jumps(items).map(jump => "{jump.harder.name}-{jump.next.name}") == ["3-4", "5-6"]
  expect jumps([]).is_empty()
}
