// Solves the linear flow model in floating point. Nothing here is proved, since flow.stet checks
// every answer in whole numbers.
//
// Each junction in turn is replaced by lines between its later neighbors, which is the star-mesh
// transform. Unlike plain Gaussian elimination that never subtracts conductances, so it stays
// accurate when reactances differ widely, and it needs no special case for islands.
import ./grid { Grid }

// `conductances[a][b]`, for a < b, is what joined those two when `a` was replaced.
pub type Solver { conductances: List<List<F64>> }

pub fn Solver.new(grid: Grid, is_out: [Bool]) -> Solver {
  size = grid.junctions.size
  var conductances = List.filled(size, List.filled(size, 0.0))
  for i, line in grid.lines {
    if is_out[i] { continue }
    (a, b) = (min(line.from, line.to), max(line.from, line.to))
    conductances[a][b] += 1.0 / F64(line.reactance.units)
  }

  for junction in 0..size {
    star = copy conductances[junction]
    total = star[junction + 1..].sum()
    for a in junction + 1..size {
      if star[a] == 0.0 { continue }
      share = star[a] / total
      edit mesh = conductances[a]
      for b in a + 1..size { mesh[b] += share * star[b] }
    }
  }

  Solver { conductances }
}

// Returns the angles at which the lines carry away each junction's surplus, where a line carries
// the difference of its ends' angles over its reactance in milliohms. The last junction of each
// island has the angle 0, and absorbs whatever the island's surpluses add up to.
pub fn Solver.angles(self, take surpluses: List<F64>) -> List<F64> {
  size = @conductances.size
  var angles = List.filled(size, 0.0)
  for junction, star in @conductances {
    total = star[junction + 1..].sum()
    if total == 0.0 { continue }
    angles[junction] = surpluses[junction] / total
    for later in junction + 1..size { surpluses[later] += angles[junction] * star[later] }
  }

  for junction, star in reverse @conductances {
    var total = 0.0, pull = 0.0
    for later in junction + 1..size {
      total += star[later]
      pull += star[later] * angles[later]
    }

    if total > 0.0 { angles[junction] += pull / total }
  }

  angles
}
