import random
import ./samples { clue_list_text, model_clues, picture, random_pack, random_picture }

test "a clue line is rewritten whole, and all that's around it stays" {
  opening = "\u{FEFF}chapter: Café\r\nallows: easy\npuzzle: rows: 1\n"
  before =
    opening + "\u{FEFF} rows :01 ,1\t\r\n\tcolumns:1,  1 \nkeep:2  2\n #. \r\n// #.\n\n\u{FEFF}.#"
  after =
    opening + "\u{FEFF} rows: 0, 2\t\r\n\tcolumns: 1, 1 \nkeep:2  2\n .. \r\n// #.\n\n\u{FEFF}##"
  ending = each("", "\n", "\r", "\r\n \n\n")
  mend = Mend { lines: pack.parse(before)[0].puzzles[0].lines, picture: picture(".. ##") }
  expect mended(before + ending, [mend]) == (after + ending).bytes
}

test "with no mends, nothing changes" (source: List<u8>) { expect mended(source, []) == source }

// Surrounds each line with things that the reader ignores. The seed alone chooses them.
fn cluttered(lines: [Text], seed: u16) -> Text {
  starts = ["", "", "  ", "\t", "\u{FEFF} ", "// rows: 1\n", "\r\n"]
  ends = ["", "", "\r", " \t\r", "\u{c}"]
  var rng = random.new(u64(seed))
  lines.map(line => starts[rng.below(starts.size)] + line + ends[rng.below(ends.size)]).join("\n")
}

test "a mended pack is what would have been written with the new pictures" (seed: u16) {
  var lines = random_pack(seed).0.lines().map(line => copy line)
  source = cluttered(lines, seed)
  headings = List.filled_by(lines.size, at => at).filter(at => lines[at].starts_with("puzzle:"))

  var mends = List<Mend>()
  for number, puzzle in pack.parse(source).flat_map(chapter => chapter.puzzles) {
    if (number + seed) % 3 == 0 { continue }
    redrawn = random_picture(number, puzzle.artwork.width, puzzle.artwork.rows.size, 50)
    mends.push(Mend { lines: puzzle.lines, picture: redrawn })

    at = headings[number]
    lines[at + 1] = "rows: {clue_list_text(model_clues(redrawn.rows).rows)}"
    lines[at + 2] = "columns: {clue_list_text(model_clues(redrawn.rows).columns)}"
    for y, row in redrawn.rows { lines[at + 3 + y] = samples.row_text(row) }
  }

  expect mended(source, mends).utf8_lossy() == cluttered(lines, seed)
}
