// Small grids for the other tests.
import ./flow { Load }
import ./grid { Grid, Line, Megawatts, Ohms, Thousandths }

// Each line is its two ends, its reactance and its limit.
pub fn grid_of(junction_count: Size, lines: [(Size, Size, Ohms, Megawatts)]) -> Grid {
  Grid {
    name: "Sample",
    junctions: List.filled_by(junction_count, i => "junction {i}"),
    lines: List.filled_by(lines.size, i => {
      (from, to, reactance, limit) = lines[i]
      Line { name: "line {i}", from, to, reactance, limit }
    }),
  }
}

// The flags for a grid in which just these lines are out of service.
pub fn without(sample: Grid, lines: [Int]) -> List<Bool> {
  List.filled_by(sample.lines.size, i => lines.has(i))
}

// Each entry is a junction's generation, or if it's negative, its demand.
pub fn load_of(megawatts: [Thousandths]) -> Load {
  Load {
    demand: megawatts.map(surplus => Megawatts(max(-surplus, 0))),
    generation: megawatts.map(surplus => Megawatts(max(surplus, 0))),
  }
}
