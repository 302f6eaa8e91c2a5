// Chooses which line to try next, and with what reasoning.
import ./grid { Line }
import ./level { Level }

pub type Agenda {
  easiest: Level,
  hardest: Level,
  height: Size,

  // For each row and then each column, the easiest level that hasn't yet been tried in vain on the
  // line as it now stands.
  untried: List<Level?>,

  // Lines take turns, starting here, so that each can gather several marks between its tries.
  turn: Size = 0,
}

// Starts with every line to be tried, from the easiest level.
pub fn Agenda.new(width: Size, height: Size, hardest: Level) -> Agenda {
  Agenda { easiest: :easy, hardest, height, untried: List.filled(height + width, some(Level.easy)) }
}

// Starts with just the lines through one cell, and goes straight to the strongest reasoning.
pub fn Agenda.for_cell(width: Size, height: Size, x: Size, y: Size) -> Agenda {
  var agenda = Agenda {
    easiest: :hard,
    hardest: :hard,
    height,
    untried: List.filled(height + width, none),
  }

  agenda.revisit(:row(y))
  agenda.revisit(:column(x))
  agenda
}

// Removes and returns the easiest thing that's left to try.
pub fn Agenda.next(edit self) -> (Line, Level)? {
  for level in Level.all {
    at = @find_from_turn(level) else continue
    @untried[at] = if level == @hardest { none } else { Level.all[Int(level) + 1] }
    @turn = at + 1
    return (if at < @height { Line.row(at) } else { Line.column(at - @height) }, level)
  }

  none
}

fn Agenda.find_from_turn(self, level: Level) -> Size? {
  if @untried[@turn..].find(some(level)) is some(offset) { return @turn + offset }
  @untried.find(some(level))
}

// A line that has a new mark has to be tried again, from the easiest level.
pub fn Agenda.revisit(edit self, line: Line) {
  at = match line {
    :row(y) => y
    :column(x) => @height + x
  }

  @untried[at] = @easiest
}
