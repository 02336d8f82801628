// A grid: junctions, and the lines between them. Both are known by their positions in its lists.

pub const max_junctions = 60
pub const max_lines = 120

pub type Name = Text
  where not it.is_blank() and it.char_count() <= 60, "must have 1 to 60 characters"

pub type Thousandths = Decimal(3)
pub type Megawatts = Thousandths where 0 <= it <= 100_000
pub type Ohms = Thousandths where 0.001 <= it <= 1_000

// How much of its limit a line may carry. It's over 100 only after a trip.
pub type Percent = Int where 100 <= it <= 200

// Power that flows from `from` to `to` counts as positive. The limit applies in both directions.
pub data Line { name: Name, from: Size, to: Size, reactance: Ohms, limit: Megawatts }

// It's rounded down, and may be more than any ordinary limit.
pub fn Line.limit_at(self, percent: Percent) -> Thousandths {
  Thousandths.units(@limit.units * percent / 100)
}

pub data Grid { name: Name, junctions: List<Name>, lines: List<Line> }
  where junctions.size <= max_junctions,
    lines.size <= max_lines,
    every line in lines { line.from < junctions.size and line.to < junctions.size }

pub fn Grid.find_line(self, name: Str) -> Size? { @lines.find_where(line => line.name == name) }

// ## Which junctions are connected
//
// `is_out` has a flag for each line, which is set if that line is out of service.

// `groups` puts each junction in a group. This says that no working line joins two groups.
pub spec fn Grid.is_divided_into(self, is_out: [Bool], groups: [Int]) -> Bool {
  every i, line in @lines {
    is_out.get(i) == true or groups.get(line.from) == groups.get(line.to)
  }
}

// Whether working lines lead from `a` to `b`: there's no way to put the two in separate groups.
pub spec fn Grid.connects(self, is_out: [Bool], a: Int, b: Int) -> Bool {
  every groups: List<Int> {
    if @is_divided_into(is_out, groups) { groups.get(a) == groups.get(b) }
  }
}

// Whether `islands` has, for each junction, the one that stands for all that it's connected to.
pub spec fn Grid.has_islands(self, is_out: [Bool], islands: [Int]) -> Bool {
  islands.size == @junctions.size
    and (every junction, island in islands { @connects(is_out, junction, island) })
    and every a in 0..islands.size {
      every b in 0..islands.size { (islands[a] == islands[b]) == @connects(is_out, a, b) }
    }
}

pub fn Grid.islands(self, is_out: [Bool]) -> List<Int> {
  require is_out.size == @lines.size
  claim @has_islands(is_out, result)

  @join_islands(is_out, List.filled_by(@junctions.size, junction => junction))
}

// The same, but quicker, given the islands that there would be with more lines out.
pub fn Grid.join_islands(self, is_out: [Bool], take islands: List<Int>) -> List<Int> {
  require is_out.size == @lines.size, islands.size == @junctions.size
  proved require every junction, island in islands { @connects(is_out, junction, island) }
  claim @has_islands(is_out, result)

  for i, line in @lines {
    // Each junction is connected to the one that stands for its island.
    invariant every junction, island in islands { @connects(is_out, junction, island) }

    // Each working line so far has both of its ends on one island.
    invariant every k in 0..i {
      is_out[k] or islands[@lines[k].from] == islands[@lines[k].to]
    }

    (kept, merged) = (islands[line.from], islands[line.to])
    if is_out[i] or kept == merged { continue }
    islands = islands.map(island => if island == merged { kept } else { island })
  }

  // No working line joins two islands, so junctions on different ones aren't connected.
  prove @is_divided_into(is_out, islands)
  islands
}

pub fn Grid.is_in_one_piece(self) -> Bool {
  islands = @islands(List.filled(@lines.size, false))
  islands.all(island => island == islands[0])
}
