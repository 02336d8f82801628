// Small grids for the other tests.
import ./grid { Grid, Line, Megawatts, Ohms }

// Each line is its two ends, its reactance and its limit.
pub fn grid_of(junction_count: Size, lines: [(Size, Size, Ohms, Megawatts)]) -> Grid {
  Grid {
    name: "Sample",
    junctions: List.filled_by(junction_count, i => "junction {i}"),
    lines: List.filled_by(lines.size, i => {
      (from, to, reactance, limit) = lines[i]
      Line { name: "line {i}", from, to, reactance, limit }
    }),
  }
}

// The flags for a grid in which just these lines are out of service.
pub fn without(sample: Grid, lines: [Int]) -> List<Bool> {
  List.filled_by(sample.lines.size, i => lines.has(i))
}
