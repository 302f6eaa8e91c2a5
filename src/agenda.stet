// Chooses which line to try next, and with what reasoning.
import ./grid { Line }
import ./level { Level }

pub type Agenda {
  pub readonly easiest: Level,
  pub readonly hardest: Level,
  height: Size,

  // For each row and then each column, the easiest level that hasn't yet been tried in vain on the
  // line as it now stands.
  untried: List<Level?>,

  // Lines take turns, starting here, so that each can gather several marks between its tries.
  turn: Size = 0,
}
  claim @height <= @untried.size and not @easiest.is_harder_than(@hardest)
  claim every entry in @untried {
    if entry is some(level) { Int(@easiest) <= Int(level) <= Int(@hardest) }
  }

// This level is still to be tried on the line as it now stands.
pub spec fn Agenda.is_waiting(self, line: Line, level: Level) -> Bool {
  entry = match line {
    :row(y) => if y < @height { @untried[y] } else { none }
    :column(x) => if @height + x < @untried.size { @untried[@height + x] } else { none }
  }

  entry is some(next) and not next.is_harder_than(level)
}

pub spec fn Agenda.has_line(self, line: Line) -> Bool {
  match line {
    :row(y) => y < @height
    :column(x) => @height + x < @untried.size
  }
}

// Starts with every line to be tried, from the easiest level.
pub fn Agenda.new(width: Size, height: Size, hardest: Level) -> Agenda {
  Agenda { easiest: :easy, hardest, height, untried: List.filled(height + width, some(Level.easy)) }
}

// Starts with nothing to try. A line that's revisited goes straight to this level.
pub fn Agenda.empty(width: Size, height: Size, level: Level) -> Agenda {
  Agenda { easiest: level, hardest: level, height, untried: List.filled(height + width, none) }
}

// Starts with just the lines through one cell, and goes straight to the strongest reasoning.
pub fn Agenda.for_cell(width: Size, height: Size, x: Size, y: Size) -> Agenda {
  var agenda = Agenda.empty(width, height, :hard)
  agenda.revisit(:row(y))
  agenda.revisit(:column(x))
  agenda
}

// Removes and returns the easiest thing that's left to try.
pub fn Agenda.next(edit self) -> (Line, Level)? {
  // Nothing else is removed, and nothing easier is passed over.
  claim every line: Line, level: Level {
    if (old self).is_waiting(line, level) and not level.is_harder_than(@hardest) {
      result is some((chosen, used))
        and not used.is_harder_than(level)
        and (@is_waiting(line, level) or (chosen == line and used == level))
    }
  }

  claim if result is some((_, used)) { not used.is_harder_than(@hardest) }

  for level in Level.all {
    at = @find_from_turn(level) else continue
    @untried[at] = if level == @hardest { none } else { Level.all[Int(level) + 1] }
    @turn = at + 1
    return (if at < @height { Line.row(at) } else { Line.column(at - @height) }, level)
  }

  none
}

fn Agenda.find_from_turn(self, level: Level) -> Size? {
  if @untried[@turn..].find(some(level)) is some(offset) { return @turn + offset }
  @untried.find(some(level))
}

// A line that has a new mark has to be tried again, from the easiest level.
pub fn Agenda.revisit(edit self, line: Line) {
  claim every other: Line, level: Level {
    if (old self).is_waiting(other, level) { @is_waiting(other, level) }
  }

  claim if @has_line(line) { @is_waiting(line, @easiest) }

  at = match line {
    :row(y) => y
    :column(x) => @height + x
  }

  @untried[at] = @easiest
}
