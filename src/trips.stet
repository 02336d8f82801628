// Whether a grid would survive one more line's tripping, which control rooms call N-1.
//
// Here `is_out` flags all of a day's booked lines.
part proofs/trips

import ./flow { Load }
import ./grid { Grid, Percent }
import ./safety { Finding }

// A grid's setting. `watched_lines` are positions, in the grid's order.
pub data Security { watched_lines: List<Size> = [], emergency_percent: Percent = 100 }
  where every i in 1..watched_lines.size { watched_lines[i - 1] < watched_lines[i] }

pub type Verdict = at_risk | disconnection | overload | ok
pub data Trip { line: Size, verdict: Verdict, finding: Finding }

// ## What a trip's verdict means

spec fn after_trip(is_out: [Bool], line: Int) -> [Bool] {
  range_list(0, is_out.size).map(each => each == line or is_out.get(each) == true)
}

spec fn just(grid: Grid, a: Int, b: Int) -> [Bool] {
  range_list(0, grid.lines.size).map(line => line == a or line == b)
}

// Whether someone is disconnected with just these two lines out. They may be the same line.
spec fn pair_disconnects(grid: Grid, load: Load, a: Int, b: Int) -> Bool {
  not safety.connects_everyone(grid, load, just(grid, a, b))
}

// The trip disconnects someone, and also would with none, or just one, of the booked lines out.
spec fn is_at_risk(grid: Grid, load: Load, is_out: [Bool], line: Int) -> Bool {
  not safety.connects_everyone(grid, load, after_trip(is_out, line))
    and (pair_disconnects(grid, load, line, line) or any booked in 0..is_out.size {
      is_out[booked] and pair_disconnects(grid, load, line, booked)
    })
}

spec fn Security.allows(
  self,
  grid: Grid,
  load: Load,
  is_out: [Bool],
  line: Int,
  verdict: Verdict,
) -> Bool {
  tripped = after_trip(is_out, line)
  is_connected = safety.connects_everyone(grid, load, tripped)
  match verdict {
    :at_risk => is_at_risk(grid, load, is_out, line)
    :disconnection => not is_connected and not is_at_risk(grid, load, is_out, line)
    :overload => is_connected and safety.is_unsafe_at(grid, load, tripped, @emergency_percent)
    :ok => safety.is_safe_at(grid, load, tripped, @emergency_percent)
  }
}

pub spec fn Security.is_met(self, grid: Grid, load: Load, is_out: [Bool]) -> Bool {
  opaque
  every line in @watched_lines {
    is_out.get(line) == true
      or @allows(grid, load, is_out, line, :at_risk)
      or @allows(grid, load, is_out, line, :ok)
  }
}

// As with `safety.is_unsafe_at`, this isn't just the opposite.
pub spec fn Security.is_broken(self, grid: Grid, load: Load, is_out: [Bool]) -> Bool {
  opaque
  any line in @watched_lines {
    is_out.get(line) == false
      and (@allows(grid, load, is_out, line, :disconnection)
        or @allows(grid, load, is_out, line, :overload))
  }
}

// ## Studying a day

fn Security.lines_to_trip(self, is_out: [Bool]) -> List<Size> {
  @watched_lines.filter(line => not is_out[line])
}

pub fn Security.study(self, grid: Grid, load: Load, is_out: [Bool]) -> List<Trip> {
  claim result.map(trip => trip.line) == @watched_lines.filter(line => is_out.get(line) == false)
  claim every trip in result { @allows(grid, load, is_out, trip.line, trip.verdict) }

  @lines_to_trip(is_out).map(line => @trip(grid, load, is_out, line))
}

pub fn Security.first_failure(self, grid: Grid, load: Load, is_out: [Bool]) -> Trip? {
  claim if result is none { @is_met(grid, load, is_out) } else { @is_broken(grid, load, is_out) }
  claim safety.examine.calls.size <= @watched_lines.size

  for line in @lines_to_trip(is_out) {
    trip = @trip(grid, load, is_out, line)
    if trip.verdict is :disconnection | :overload { return trip }
  }

  none
}

fn Security.trip(self, grid: Grid, load: Load, is_out: [Bool], line: Size) -> Trip {
  claim result.line == line and @allows(grid, load, is_out, line, result.verdict)
  claim safety.examine.calls.size <= 1

  var tripped = copy is_out
  tripped[line] = true
  prove tripped == after_trip(is_out, line)
  finding = safety.examine(grid, load, tripped, @emergency_percent)
  verdict: Verdict = match finding {
    :cuts_off(_) => if is_unavoidable(grid, load, tripped, line) {
      :at_risk
    } else {
      :disconnection
    }
    :overloads(_) => :overload
    :safe => :ok
  }

  Trip { line, verdict, finding }
}

// ## Trips at risk

spec fn has_pair(grid: Grid, load: Load, tripped: [Bool], line: Int) -> Bool {
  any other in 0..tripped.size { tripped[other] and pair_disconnects(grid, load, line, other) }
}

// Whether this line's trip would disconnect someone with none, or just one, of the booked lines
// out. `tripped` flags those and the line itself.
fn is_unavoidable(grid: Grid, load: Load, tripped: [Bool], line: Size) -> Bool {
  require tripped.size == grid.lines.size, load.demand.size == grid.junctions.size, tripped[line]
  claim result == has_pair(grid, load, tripped, line)

  search = RiskSearch { grid, load, in_use: safety.junctions_in_use(load), line }
  search.needs_just_one(tripped, grid.islands(tripped), 0, tripped.size)
}

// `line` is the one that trips, and `in_use` has the junctions that `load` uses.
type RiskSearch { grid: read Grid, load: read Load, in_use: List<Int>, line: Size }

// The same, where the booked lines in `tripped` are all in `first..end`, and it leaves `islands`.
// Trying each of them would take far longer than solving the flows. So they're tried in halves,
// since if nobody is disconnected with a whole half out, nobody is with just one of its lines out.
fn RiskSearch.needs_just_one(
  self,
  tripped: [Bool],
  islands: [Int],
  first: Size,
  end: Size,
) -> Bool {
  proved require tripped.size == @grid.lines.size and @load.demand.size == @grid.junctions.size
  proved require every at: Int { @in_use.has(at) == safety.is_in_use(@load, at) }
  proved require @grid.has_islands(tripped, islands) and tripped.get(@line) == true
  proved require every i in 0..tripped.size { not tripped[i] or i == @line or first <= i < end }
  decreases max(end - first, 0)
  claim terminates
  claim result == has_pair(@grid, @load, tripped, @line)

  is_connected = @in_use.all(at => islands[at] == islands[@in_use[0]])
  proof pairs_are_no_worse(@grid, @load, tripped, @line)
  if is_connected { return false }
  if end - first <= 1 {
    proof last_pair_disconnects(@grid, @load, tripped, @line, first)
    return true
  }

  middle = (first + end) / 2
  for (from, to) in [(first, middle), (middle, end)] {
    fewer = List.filled_by(tripped.size, i => i == @line or (tripped[i] and from <= i < to))

    // allow(deep-input): each level halves the lines.
    if @needs_just_one(fewer, @grid.join_islands(fewer, copy islands), from, to) { return true }
  }

  false
}
