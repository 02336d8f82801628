import random
import ./grid { Ohms, Thousandths, max_lines }
import ./samples { grid_of, load_of, out_flags }

test "power divides in inverse proportion to reactance" {
  // The way round by junction 1 has three times the reactance of the direct line.
  triangle = grid_of(3, [(0, 2, 10, 100), (0, 1, 10, 100), (2, 1, 20, 100)])
  load = load_of([80, 0, -80])
  expect solve(triangle, load, out_flags(triangle, [])).watts
    == [60_000_000, 20_000_000, -20_000_000]
  expect solve(triangle, load, out_flags(triangle, [0])).watts == [0, 80_000_000, -80_000_000]
  expect solve(triangle, load, out_flags(triangle, [1, 2])).watts == [80_000_000, 0, 0]
}

test "the check refuses an imbalance of more than 100 W" {
  (pair, load) = (grid_of(2, [(0, 1, 1, 1)]), load_of([1, -1]))
  expect is_balanced(pair, load, [each(999_900, 1_000_100)])
  expect not is_balanced(pair, load, [each(999_899, 1_000_101, -1_000_000)])
}

test "short lines at the end of the longest and busiest chain are right to the watt" {
  var lines = List<(Size, Size, Ohms, Megawatts)>()
  lines.extend([(0, 1, 0.001, 1), (0, 1, 0.002, 1)])
  for junction in 1..59 { lines.push((junction, junction + 1, 1_000, 1)) }

  var surpluses = List<Thousandths>()
  for junction in 0..60 {
    surpluses.push(if junction < 30 { 99_999 } else { -99_999 })
  }

  chain = grid_of(60, lines)
  watts = solve(chain, load_of(surpluses), out_flags(chain, [])).watts
  expect watts[..2] == [66_666_000_000, 33_333_000_000]
  expect watts[30] == 30 * 99_999_000_000
}

// ## Against another method

fn random_grid(edit rng: random.Rng, junction_count: Size, line_count: Size) -> Grid {
  var lines = List<(Size, Size, Ohms, Megawatts)>()
  for i in 0..line_count {
    // The first lines make a tree, so that the grid is in one piece.
    from = if i + 1 < junction_count { i + 1 } else { 1 + rng.below(junction_count - 1) }
    milliohms = [1, 1_000_000, 1 + rng.below(1_000_000), 1 + rng.below(50)][rng.below(4)]
    lines.push((from, rng.below(from), Thousandths.units(milliohms), 1))
  }

  grid_of(junction_count, lines)
}

fn random_load(edit rng: random.Rng, junction_count: Size) -> Load {
  var demand = List<Megawatts>()
  for _ in 0..junction_count { demand.push(Thousandths.units(rng.below(100_000_001))) }

  var generation = copy demand
  rng.shuffle(edit generation)
  Load { demand, generation }
}

// The junctions that `start` reaches by these lines.
fn reached(sample: Grid, lines: [Int], start: Int) -> Set<Int> {
  var found = Set.of([start])
  for _ in lines {
    for i in lines {
      ends = [Int(sample.lines[i].from), sample.lines[i].to]
      if ends.any(end => found.has(end)) { found.extend(ends) }
    }
  }

  found
}

// Kirchhoff's theorem: a line's flow is its average over all spanning trees, each weighted by the
// product of its lines' conductances. In a tree, a line carries all the surplus on one side of it.
fn watts_by_trees(sample: Grid, load: Load) -> List<F64> {
  var totals = List.filled(sample.lines.size, 0.0), total_weight = 0.0
  for subset in 0..(1 << sample.lines.size) {
    tree = List.filled_by(sample.lines.size, i => i).filter(i => ((subset >> i) & 1) == 1)
    size = sample.junctions.size
    if tree.size != size - 1 or reached(sample, tree, 0).size != size { continue }

    var weight = 1.0
    for i in tree { weight /= F64(sample.lines[i].reactance) }
    total_weight += weight
    for i in tree {
      side = reached(sample, tree.filter(other => other != i), sample.lines[i].from)
      totals[i] += weight * 1e6 * F64(side.keys().sum(at => load.generation[at] - load.demand[at]))
    }
  }

  totals.map(total => total / total_weight)
}

test "flows agree with the average over spanning trees, to the nearest watt" (seed: u64) {
  var rng = random.new(seed)
  junction_count = 2 + rng.below(4)
  sample = random_grid(edit rng, junction_count, junction_count - 1 + rng.below(5))
  load = random_load(edit rng, junction_count)
  expected = watts_by_trees(sample, load)
  for i, watts in solve(sample, load, out_flags(sample, [])).watts {
    expect (F64(watts) - expected[i]).abs() <= 0.501
  }
}

test "the largest grids are solved, with any reactances" (seed: u64) {
  var rng = random.new(seed)
  sample = random_grid(edit rng, max_junctions, max_lines - rng.below(60))
  load = random_load(edit rng, max_junctions)
  expect is_balanced(sample, load, solve(sample, load, out_flags(sample, [])).watts)
}
