// Writes retouched pictures, and their clues, into the text of a pack.
import ./clues { clues_for }
import ./grid { Picture }
import ./pack { LineNumbers }
import ./report

// A puzzle's new picture, and where that puzzle is in the pack.
pub data Mend { lines: LineNumbers, picture: Picture }

// `source` has to be the text that the puzzles were parsed from.
pub fn mended(source: [u8], mends: [Mend]) -> List<u8> {
  mended_lines(source.split('\n').list(), mends).join("\n")
}

fn mended_lines(lines: [[u8]], mends: [Mend]) -> List<List<u8>> {
  var contents = Map<Int, Text>()
  for mend in mends { add_contents(edit contents, mend) }

  List.filled_by(lines.size, at => {
    if contents.get(at + 1) is some(content) {
      rewritten(lines[at], content)
    } else {
      copy lines[at]
    }
  })
}

fn add_contents(edit contents: Map<Int, Text>, mend: Mend) {
  fresh = clues_for(mend.picture)
  contents[mend.lines.rows] = report.rows_line(fresh)
  contents[mend.lines.columns] = report.columns_line(fresh)
  for y, number in mend.lines.picture { contents[number] = picture_line(mend.picture.rows[y]) }
}

fn picture_line(row: [Bool]) -> Text {
  var text = ""
  for is_filled in row {
    text.push(if is_filled { '#' } else { '.' })
  }

  text
}

// Keeps all that the pack's reader ignores at each end of the line.
fn rewritten(line: [u8], content: [u8]) -> List<u8> {
  unmarked = line.strip_prefix(pack.byte_order_mark) else line
  start = line.size - unmarked.trim_start().size
  line[..start] + content + line[start + unmarked.trim().size..]
}
