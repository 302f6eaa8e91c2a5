// Writes retouched pictures, and their clues, into the text of a pack.
import ./clues { clues_for }
import ./grid { Picture }
import ./pack { LineNumbers, Puzzle }
import ./retouch { Suggestion }

// A puzzle's new picture, and where that puzzle is in the pack.
pub data Mend { lines: LineNumbers, picture: Picture }

pub fn of(puzzle: Puzzle, suggestion: Suggestion) -> Mend? {
  :found(found) = suggestion else return none
  Mend { lines: puzzle.lines, picture: found.picture }
}

spec fn Mend.has_line(self, number: Int) -> Bool {
  number == @lines.rows or number == @lines.columns or @lines.picture.has(number)
}

// This is one of the puzzle's clue lines as a pack has it, or a row of its new picture.
spec fn Mend.calls_for(self, number: Int, content: [u8]) -> Bool {
  (number == @lines.rows and content == pack.rows_line(clues_for(@picture)).bytes)
    or (number == @lines.columns and content == pack.columns_line(clues_for(@picture)).bytes)
    or any y, row in @picture.rows {
      @lines.picture.get(y) == number and pack.spells(content, row)
    }
}

// Each line that a mend has is rewritten as it calls for, and every other line is as it was.
spec fn is_mended(after: [List<u8>], lines: [[u8]], mends: [Mend]) -> Bool {
  after.size == lines.size and every at, line in lines {
    if every mend in mends { not mend.has_line(at + 1) } {
      after[at] == line
    } else {
      any content: Text {
        after[at] == pack.rewritten(line, content)
          and any mend in mends { mend.calls_for(at + 1, content) }
      }
    }
  }
}

// `source` has to be the text that the puzzles were parsed from.
pub fn mended(source: [u8], mends: [Mend]) -> List<u8> {
  claim any lines: List<List<u8>> {
    result == lines.join("\n") and is_mended(lines, source.parts('\n'), mends)
  }

  mended_lines(source.split(pack.line_end).list(), mends).join([pack.line_end])
}

fn mended_lines(lines: [[u8]], mends: [Mend]) -> List<List<u8>> {
  claim is_mended(result, lines, mends)

  var contents = Map<Int, Text>()
  for done, mend in mends {
    invariant every number: Int {
      if contents.get(number) is some(content) {
        any earlier in mends[..done] {
          earlier.has_line(number) and earlier.calls_for(number, content)
        }
      } else {
        every earlier in mends[..done] { not earlier.has_line(number) }
      }
    }

    add_contents(edit contents, mend)
  }

  List.filled_by(lines.size, at => {
    if contents.get(at + 1) is some(content) {
      pack.rewritten(lines[at], content)
    } else {
      copy lines[at]
    }
  })
}

fn add_contents(edit contents: Map<Int, Text>, mend: Mend) {
  claim every number: Int {
    if mend.has_line(number) {
      contents.get(number) is some(content) and mend.calls_for(number, content)
    } else {
      contents.get(number) == (old contents).get(number)
    }
  }

  fresh = clues_for(mend.picture)
  contents[mend.lines.rows] = pack.rows_line(fresh)
  contents[mend.lines.columns] = pack.columns_line(fresh)
  for y, number in mend.lines.picture {
    invariant every other: Int {
      if other == mend.lines.rows
          or other == mend.lines.columns
          or mend.lines.picture[..y].has(other) {
        contents.get(other) is some(content) and mend.calls_for(other, content)
      } else {
        contents.get(other) == (old contents).get(other)
      }
    }

    contents[number] = pack.picture_line(mend.picture.rows[y])
  }
}
