// A grid: junctions, and the lines between them. Both are known by their positions in its lists.

pub const max_junctions = 60
pub const max_lines = 120

pub type Name = Text
  where not it.is_blank() and it.char_count() <= 60, "must have 1 to 60 characters"

pub type Thousandths = Decimal(3)
pub type Megawatts = Thousandths where 0 <= it <= 100_000
pub type Ohms = Thousandths where 0.001 <= it <= 1_000

// Power that flows from `from` to `to` counts as positive. The limit applies in both directions.
pub data Line { name: Name, from: Size, to: Size, reactance: Ohms, limit: Megawatts }

pub data Grid { name: Name, junctions: List<Name>, lines: List<Line> }
  where junctions.size <= max_junctions,
    lines.size <= max_lines,
    every line in lines { line.from < junctions.size and line.to < junctions.size }

pub fn Grid.find_junction(self, name: Str) -> Size? { @junctions.find_where(each => each == name) }
pub fn Grid.find_line(self, name: Str) -> Size? { @lines.find_where(line => line.name == name) }

// ## Which junctions are connected
//
// `is_out` has a flag for each line, which is set if that line is out of service.

// Whether no working line has one end inside `part` and the other outside it.
pub spec fn Grid.is_sealed(self, is_out: [Bool], part: Set<Int>) -> Bool {
  every i, line in @lines {
    is_out.get(i) == true or part.has(line.from) == part.has(line.to)
  }
}

// Whether working lines lead from `a` to `b`: however the junctions are divided so as to part the
// two, a working line crosses the divide.
pub spec fn Grid.connects(self, is_out: [Bool], a: Int, b: Int) -> Bool {
  every part: Set<Int> {
    if @is_sealed(is_out, part) { part.has(a) == part.has(b) }
  }
}

// Returns a number for each junction, which two share only if they're connected.
pub fn Grid.islands(self, is_out: [Bool]) -> List<Int> {
  require is_out.size == @lines.size
  claim result.size == @junctions.size
  claim every junction, island in result { @connects(is_out, junction, island) }
  claim every i, line in @lines { is_out[i] or result[line.from] == result[line.to] }

  var islands = List.filled_by(@junctions.size, junction => junction)
  for i, line in @lines {
    invariant islands.size == @junctions.size
    invariant every junction, island in islands { @connects(is_out, junction, island) }
    invariant every k in 0..i {
      is_out[k] or islands[@lines[k].from] == islands[@lines[k].to]
    }

    (kept, merged) = (islands[line.from], islands[line.to])
    if is_out[i] or kept == merged { continue }
    islands = islands.map(island => if island == merged { kept } else { island })
  }

  islands
}

pub fn Grid.is_in_one_piece(self) -> Bool {
  islands = @islands(List.filled(@lines.size, false))
  islands.all(island => island == islands[0])
}
