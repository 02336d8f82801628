// A grid: junctions, and the lines between them. Both are known by their positions in its lists.

pub const max_junctions = 60
pub const max_lines = 120

pub type Name = Text
  where not it.is_blank() and it.char_count() <= 60, "must have 1 to 60 characters"

pub type Thousandths = Decimal(3)
pub type Megawatts = Thousandths where 0 <= it <= 100_000
pub type Ohms = Thousandths where 0.001 <= it <= 1_000

// Power that flows from `from` to `to` counts as positive. The limit applies in both directions.
pub data Line { name: Name, from: Size, to: Size, reactance: Ohms, limit: Megawatts }

pub data Grid { name: Name, junctions: List<Name>, lines: List<Line> }
  where junctions.size <= max_junctions,
    lines.size <= max_lines,
    every line in lines { line.from < junctions.size and line.to < junctions.size }

pub fn Grid.find_junction(self, name: Str) -> Size? { @junctions.find_where(each => each == name) }
pub fn Grid.find_line(self, name: Str) -> Size? { @lines.find_where(line => line.name == name) }
