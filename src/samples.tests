// Helpers that make pictures for the tests.
import ./grid { Picture }

pub fn cells(text: Str) -> List<Bool> { text.bytes.map(byte => byte == '#') }

// Reads rows that are separated by spaces, such as "#. .#".
pub fn picture(text: Str) -> Picture {
  rows = text.words().map(row => cells(row))
  grid.of_rows(rows[0].size, rows)
}

// Lists every way to fill a line.
pub fn all_lines(size: Size) -> List<List<Bool>> {
  List.filled_by(1 << size, bits => List.filled_by(size, at => (bits >> at) & 1 == 1))
}

// Measures runs by splitting text, so that it shares nothing with the code that it checks.
pub fn model_runs(line: [Bool]) -> List<Int> {
  text = line.map(is_filled => if is_filled { "#" } else { " " }).join("")
  text.words().map(word => Int(word.size))
}
