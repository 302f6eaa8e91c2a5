// The kinds of reasoning that a chapter may ask of a player. Each includes those before it.
pub type Level = easy | medium | hard

pub fn Level.is_harder_than(self, other: Level) -> Bool {
  claim result == ((self, other) is (:medium, :easy) | (:hard, :easy) | (:hard, :medium))

  Int(self) > Int(other)
}

expect Level.medium.is_harder_than(:easy) and Level.hard.is_harder_than(:medium)
expect not Level.medium.is_harder_than(:medium) and not Level.easy.is_harder_than(:hard)
