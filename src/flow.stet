// The linear ("DC") flow model. Each junction has an angle, each working line carries the
// difference of its ends' angles divided by its reactance, and power balances at every junction.
import ./grid { Grid, Line, Megawatts, max_junctions }
import ./solver { Solver }

pub const tolerance_watts = 100

// One day's forecast, with an entry for each junction.
pub data Load { demand: List<Megawatts>, generation: List<Megawatts> }
  where demand.size == generation.size, demand.size <= max_junctions

fn Load.surplus_watts(self, junction: Size) -> Int {
  (@generation[junction].units - @demand[junction].units) * 1_000
}

// There's an angle for each junction and a flow for each line. Angles are in microwatts times
// milliohms, which is fine enough that a line which is exactly at its limit is never rounded over.
pub data PowerFlow { angles: List<i128>, watts: List<Int> }

// ## What the model says

// What the first `count` lines carry away from a junction, less what they bring.
spec fn outflow(lines: [Line], watts: [Int], junction: Int, count: Int) -> Int {
  range_list(0, count).sum(i => match (lines.get(i), watts.get(i)) {
    (some(line), some(carried)) => (if line.from == junction { carried } else { 0 })
      - (if line.to == junction { carried } else { 0 })
    else => 0
  })
}

spec fn PowerFlow.balances(self, grid: Grid, load: Load) -> Bool {
  every junction, demand in load.demand {
    spec_abs(
      (load.generation[junction].units - demand.units) * 1_000
        - outflow(grid.lines, @watts, junction, grid.lines.size)
    ) <= tolerance_watts
  }
}

spec fn spec_abs(n: Int) -> Int { max(n, -n) }

// A line that's out carries nothing, and any other carries what its angles say, to the nearest
// watt.
spec fn PowerFlow.divides_by_reactance(self, grid: Grid, is_out: [Bool]) -> Bool {
  is_out.size == @watts.size == grid.lines.size
    and @angles.size == grid.junctions.size
    and every i, line in grid.lines {
      if is_out[i] {
        @watts[i] == 0
      } else {
        spec_abs(
          @angles[line.from] - @angles[line.to] - @watts[i] * line.reactance.units * 1_000_000
        ) <= line.reactance.units * 500_000
      }
    }
}

pub spec fn PowerFlow.fits_model(self, grid: Grid, load: Load, is_out: [Bool]) -> Bool {
  @divides_by_reactance(grid, is_out) and @balances(grid, load)
}

// ## Solving it

// Generation has to equal demand in each island, or there's no answer and this panics.
pub fn solve(grid: Grid, load: Load, is_out: [Bool]) -> PowerFlow {
  require is_out.size == grid.lines.size, load.demand.size == grid.junctions.size
  claim result.fits_model(grid, load, is_out)

  angles = propose_angles(grid, load, is_out)
  watts = List.filled_by(grid.lines.size, i => {
    if is_out[i] { 0 } else { Int(carried(grid.lines[i], angles, unit: 1_000_000)) }
  })

  if angles.size != grid.junctions.size or not is_balanced(grid, load, watts) {
    panic("the solver's answer doesn't balance")
  }

  PowerFlow { angles, watts }
}

// What a working line carries, in a unit of so many microwatts.
fn carried(line: Line, angles: [i128], unit: Int) -> i128 {
  (angles[line.from] - angles[line.to]).div_round(line.reactance.units * unit, :half_even)
    else panic("a reactance isn't 0")
}

fn is_balanced(grid: Grid, load: Load, watts: [Int]) -> Bool {
  require watts.size == grid.lines.size, load.demand.size == grid.junctions.size
  claim result == PowerFlow { angles: [], watts }.balances(grid, load)

  var outflows = List.filled(grid.junctions.size, 0)
  for i, line in grid.lines {
    invariant every junction, total in outflows { total == outflow(grid.lines, watts, junction, i) }

    outflows[line.from] += watts[i]
    outflows[line.to] -= watts[i]
  }

  for junction, total in outflows {
    if (load.surplus_watts(junction) - total).abs() > tolerance_watts { return false }
  }

  true
}

// Floats alone can be kilowatts out on a short line at the end of several long ones. So a second
// round solves for the exact imbalance that the first has left.
fn propose_angles(grid: Grid, load: Load, is_out: [Bool]) -> List<i128> {
  equations = Solver(grid, is_out)
  var angles = List.filled(grid.junctions.size, i128(0))
  for _ in 0..2 {
    var microwatts = List.filled_by(angles.size, at => i128(load.surplus_watts(at)) * 1_000_000)
    for i, line in grid.lines {
      if is_out[i] { continue }
      moved = carried(line, angles, unit: 1)
      microwatts[line.from] -= moved
      microwatts[line.to] += moved
    }

    for junction, correction in equations.angles(microwatts.map(left => F64(left))) {
      angles[junction] += to_i128(correction)
    }
  }

  angles
}

fn to_i128(angle: F64) -> i128 {
  scale = 1 << 48
  high = (angle / F64(scale)).to_int() else panic("the limits on a grid keep angles under 2^90")
  low = (angle - F64(high) * F64(scale)).to_int() else panic("it's less than the scale")
  i128(high) * scale + low
}
