import random
import ./samples { picture, random_pack }

const sample = """
  // A comment
  chapter: One: the start
  allows: medium

  puzzle: Corner
  rows: 1 1, 0
  columns: 1, 0, 1
  #.#
  ...
  chapter: Two
  allows: hard
  """

fn sample_chapters() -> List<Chapter> {
  corner = Puzzle {
    name: "Corner",
    line_number: 5,
    clues: Clues { rows: [[1, 1], []], columns: [[1], [], [1]] },
    artwork: picture("#.# ..."),
    lines: LineNumbers { rows: 6, columns: 7, picture: [8, 9] },
  }

  [
    Chapter { name: "One: the start", allows: :medium, puzzles: [corner] },
    Chapter { name: "Two", allows: :hard, puzzles: [] },
  ]
}

expect parse(sample) == sample_chapters()

test "a byte-order mark, CR LF and indentation make no difference" {
  expect parse("\u{FEFF}" + sample.replace("\n", " \r\n\t")) == sample_chapters()
}

test "a generated pack reads back as it was written" (seed: u16) {
  (text, chapters) = random_pack(seed)
  expect parse(text) == chapters
}

// Numbers the lines that a line feed ends, and finds the first that holds two of the pack's lines.
fn first_joined_line(text: Str) -> Int? {
  at = try text.split('\n')
    .list()
    .find_where(line => line.split('\r').list().count(piece => piece != "") > 1)
  at + 1
}

test "however its lines end, a pack is read whole or refused, and no puzzle is overlooked" {
  var rng = random.new(1), kinds = Set<Text>()
  for seed in 0..300 {
    (plain, chapters) = random_pack(seed)
    var text = ""
    for line in plain.lines() {
      is_bare = rng.below(if line.starts_with("//") { 4 } else { 200 }) == 0
      text.add(line + if is_bare { "\r" } else { ["\n", "\r\n", "\n\r", "\r\r\n"][rng.below(4)] })
    }

    parsed = parse(text) catch e {
      expect e.line_number == first_joined_line(text)
        and e.problem.message.contains("carriage return")
      kinds.add("refused")
      continue
    }

    expect first_joined_line(text) is none and contents_of(parsed) == contents_of(chapters)
    kinds.add("read")
  }

  expect kinds.size == 2
}

fn contents_of(chapters: [Chapter]) -> List<List<(Text, Clues, Picture)>> {
  chapters.map(
    chapter => chapter.puzzles.map(puzzle => (puzzle.name, puzzle.clues, puzzle.artwork))
  )
}

fn error_after(before: Str, after: Str) -> (Int, Problem)? {
  _ = parse(sample.replace(before, after)) catch e { return (e.line_number, e.problem) }
  none
}

test "each mistake is reported at its line" {
  expect error_after("chapter: One", "puzzle: One") == (2, :expected_chapter)
  expect error_after("medium", "tricky") == (3, :expected_allows)
  expect error_after("allows: medium", "") == (5, :expected_allows)
  expect error_after("allows: hard", "") == (11, :expected_allows)
  expect error_after("Corner", "") == (5, :expected_puzzle)
  expect error_after("chapter: Two", "chaptre: Two") == (10, :expected_puzzle)
  expect error_after("rows:", "columns:") == (6, :expected_rows)
  expect error_after("columns: 1, 0, 1", "") == (8, :expected_columns)
  expect error_after("#.#", "#x#") == (8, :expected_picture)
  expect error_after("#.#\n...", "") == (9, :expected_picture)
  expect error_after("...", "....") == (9, :uneven_picture)
}

test "a clue is positive numbers, or a lone 0" {
  clue = each("", "1 0", "0 0", "-1", "+1", "1.5", "one", "9223372036854775808")
  expect error_after("1 1,", "{clue},") == (6, :bad_clue)
}

test "items to keep are cells or ranges, and may overlap" {
  chapters = parse(sample.replace("#.#", "keep: 2 3,1-2 \t 2-3 , 1-1 1\n#.#"))
  ends = chapters[0].puzzles[0].kept.map(area => {
    (area.rows.first, area.rows.last, area.columns.first, area.columns.last)
  })

  expect ends == [(2, 2, 3, 3), (1, 2, 2, 3), (1, 1, 1, 1)]
}

fn error_keeping(items: Str) -> (Int, Problem)? { error_after("#.#", "keep: {items}\n#.#") }

test "an item to keep can't be empty, malformed, backwards or outside the picture" {
  empty: List<Str> = ["", ",", "1 1,", ", 1 1", "1 1,, 2 2"]
  malformed = ["1", "1 1 1", "a 1", "+1 1", "-1 1", "1- 1", "1 - 2 1", "1-2-2 1", "1 1.0"]
  for items in empty + malformed + ["2-1 1", "1 3-2", "0 1", "1 0-1", "1 9223372036854775808"] {
    expect error_keeping(items) == (8, :bad_keep)
  }

  for items in ["3 1", "1 4", "1 1, 2-3 1", "1 1-9223372036854775807"] {
    expect error_keeping(items) == (8, :keep_outside)
  }
}

test "there's one place for a keep line" {
  expect error_after("columns:", "keep: 1 1\ncolumns:") == (7, :expected_columns)
  expect error_keeping("1 1\nkeep: 1 2") == (9, :expected_picture)
  expect error_after("...", "...\nkeep: 1 1") == (10, :expected_puzzle)
}

test "a malformed item is reported before a broken picture, which has no size to be outside of" {
  expect error_keeping("1\n#") == (8, :bad_keep)
  expect error_keeping("1 3\n#") == (10, :uneven_picture)
}

expect parse("") fails Error { line_number: 1, problem: :no_puzzles }
expect parse("chapter: A\nallows: easy\n") fails Error { line_number: 3, problem: :no_puzzles }
expect parse(['\n', 0xff]) fails Error { line_number: 2, problem: :not_utf8 }
