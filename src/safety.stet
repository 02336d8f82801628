// Whether a grid can carry one day's load with some of its lines out of service.
import ./flow { Load, PowerFlow }
import ./grid { Grid, Percent }

pub data Overload { line: Int, watts: Int }

// `:cuts_off` lists junctions. Flows aren't worked out then, since an island may not balance.
pub type Finding = safe | cuts_off(List<Int>) | overloads(List<Overload>)
pub type Harm = Finding where it is not :safe

pub spec fn is_in_use(load: Load, junction: Int) -> Bool {
  0 <= junction < load.demand.size and (load.demand[junction] > 0 or load.generation[junction] > 0)
}

// Every customer is connected to every generator, and to every other customer.
pub spec fn connects_everyone(grid: Grid, load: Load, is_out: [Bool]) -> Bool {
  every a in 0..load.demand.size {
    every b in 0..load.demand.size {
      if is_in_use(load, a) and is_in_use(load, b) { grid.connects(is_out, a, b) }
    }
  }
}

pub spec fn is_within_limits(grid: Grid, power: PowerFlow, percent: Percent) -> Bool {
  power.watts.size == grid.lines.size and every i, line in grid.lines {
    kilowatts = line.limit.units * percent / 100
    -kilowatts * 1_000 <= power.watts[i] <= kilowatts * 1_000
  }
}

pub spec fn is_safe_at(grid: Grid, load: Load, is_out: [Bool], percent: Percent) -> Bool {
  opaque
  connects_everyone(grid, load, is_out) and any power: PowerFlow {
    power.fits_model(grid, load, is_out) and is_within_limits(grid, power, percent)
  }
}

// This isn't just the opposite of `is_safe_at`, since within the tolerance there may be both a flow
// that is over a limit and one that isn't.
pub spec fn is_unsafe_at(grid: Grid, load: Load, is_out: [Bool], percent: Percent) -> Bool {
  opaque
  not connects_everyone(grid, load, is_out) or any power: PowerFlow {
    power.fits_model(grid, load, is_out) and not is_within_limits(grid, power, percent)
  }
}

pub spec fn is_safe(grid: Grid, load: Load, is_out: [Bool]) -> Bool {
  is_safe_at(grid, load, is_out, 100)
}

pub spec fn is_unsafe(grid: Grid, load: Load, is_out: [Bool]) -> Bool {
  is_unsafe_at(grid, load, is_out, 100)
}

pub fn examine(grid: Grid, load: Load, is_out: [Bool], percent: Percent = 100) -> Finding {
  require is_out.size == grid.lines.size, load.demand.size == grid.junctions.size
  claim if result is :safe {
    is_safe_at(grid, load, is_out, percent)
  } else {
    is_unsafe_at(grid, load, is_out, percent)
  }

  stranded = cut_off(grid, load, is_out)
  if not stranded.is_empty() { return :cuts_off(stranded) }
  overloaded = overloads(grid, flow.solve(grid, load, is_out), percent)
  if overloaded.is_empty() { :safe } else { :overloads(overloaded) }
}

// The junctions that have demand or generation, and aren't on the island that generates the most.
pub fn cut_off(grid: Grid, load: Load, is_out: [Bool]) -> List<Int> {
  require is_out.size == grid.lines.size, load.demand.size == grid.junctions.size
  claim result.is_empty() == connects_everyone(grid, load, is_out)

  islands = grid.islands(is_out)
  in_use = junctions_in_use(load)

  var generated = List.filled(islands.size, 0)
  for at in in_use { generated[islands[at]] += load.generation[at].units }
  hub = in_use.max_by(at => generated[islands[at]]) else return []
  in_use.filter(at => islands[at] != islands[hub])
}

pub fn junctions_in_use(load: Load) -> List<Int> {
  claim every at: Int { result.has(at) == is_in_use(load, at) }

  junctions = List.filled_by(load.demand.size, at => at)
  junctions.filter(at => load.demand[at] > 0 or load.generation[at] > 0)
}

// A line that's exactly at its limit isn't overloaded.
fn overloads(grid: Grid, power: PowerFlow, percent: Percent) -> List<Overload> {
  require power.watts.size == grid.lines.size
  claim result.is_empty() == is_within_limits(grid, power, percent)

  var found = List<Overload>()
  for line, watts in power.watts {
    if watts.abs() > grid.lines[line].limit_at(percent).units * 1_000 {
      found.push(Overload { line, watts })
    }
  }

  found
}
