// The puzzles that the tests in this folder share, and ways to vary them and put them in a pack.
// Each puzzle is a piece of a pack's text, without a line feed at its end.
import ../level { Level }

// These four are easy.
pub const dot = "puzzle: Dot\nrows: 1\ncolumns: 1\n#"

pub const corner = """
  puzzle: Corner
  rows: 2, 1
  columns: 2, 1
  ##
  #.
  """

pub const heart = """
  puzzle: Heart
  rows: 1 1, 5, 5, 3, 1
  columns: 2, 4, 4, 4, 2
  .#.#.
  #####
  #####
  .###.
  ..#..
  """

pub const fish = """
  puzzle: Fish
  rows: 4 1, 6 2, 2 6, 6 2, 4 1
  columns: 1, 3, 2 2, 5, 5, 5, 3, 1, 3, 2 2
  ..####...#
  .######.##
  ##.######.
  .######.##
  ..####...#
  """

// Its clues are stale, since they leave out the chimney in row 2.
pub const house = """
  puzzle: House
  rows: 1, 3, 5, 7, 1 1, 1 1 1, 5
  columns: 1, 5, 3 1, 4 2, 3 1, 5, 1
  ...#...
  ..####.
  .#####.
  #######
  .#...#.
  .#.#.#.
  .#####.
  """

// These three need medium reasoning.
pub const knot = """
  puzzle: Knot
  rows: 2 1, 1 1, 1 1, 1 1, 1 2
  columns: 2 1, 1 1 1, 1, 1 2, 1 1
  ##.#.
  #.#..
  .#..#
  #..#.
  .#.##
  """

pub const duck = """
  puzzle: Duck
  rows: 2, 3, 2 1, 7, 6, 4
  columns: 1, 5, 6, 3, 3, 3, 2, 2
  .##.....
  ###.....
  .##....#
  .#######
  .######.
  ..####..
  """

pub const moon = """
  puzzle: Moon
  rows: 3, 3, 3, 3, 4 1, 5, 3
  columns: 3, 5, 7, 2 3, 1 2, 1, 1
  ..###..
  .###...
  ###....
  ###....
  ####..#
  .#####.
  ..###..
  """

// These two have two solutions each.
pub const slash = "puzzle: Slash\nrows: 1, 1\ncolumns: 1, 1\n#.\n.#"

pub const dog = """
  puzzle: Dog
  rows: 1, 1 4, 6, 5, 1 1, 1 1
  columns: 1, 4, 2, 2, 2, 5, 3, 1, 1
  ......#..
  #....####
  .######..
  .#####...
  .#...#...
  .#...#...
  """

// Unlike most packs, these two don't end with a line feed.
pub const good_pack: Text = chapter("One", :easy, [corner]).trim_end()
pub const medium_pack: Text = chapter("One", :easy, [knot]).trim_end()

pub const example_pack: [u8] = embed "../../examples/pack.txt"

// A chapter's text, which ends with a line feed. `parts` are puzzles, comments or blank lines.
pub fn chapter(name: Str, allows: Level, parts: [Str]) -> Text {
  "chapter: {name}\nallows: {allows.name}\n" + parts.map(each => "{each}\n").join("")
}

pub fn named(name: Str, puzzle: Str) -> Text { "puzzle: {name}\n" + puzzle.lines()[1..].join("\n") }

// Adds a `keep:` line.
pub fn keeping(items: Str, puzzle: Str) -> Text {
  lines = puzzle.lines()
  lines[..3].join("\n") + "\nkeep: {items}\n" + lines[3..].join("\n")
}
