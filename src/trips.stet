// Whether a grid would survive one more line's tripping, which control rooms call N-1.
//
// Here `is_out` flags all of a day's booked lines.
import ./flow { Load }
import ./grid { Grid, Percent }
import ./safety { Finding }

// A grid's setting. `watched_lines` are positions, in the grid's order.
pub data Security { watched_lines: List<Size> = [], emergency_percent: Percent = 100 }
  where every i in 1..watched_lines.size { watched_lines[i - 1] < watched_lines[i] }

pub type Verdict = at_risk | disconnection | overload | ok
pub data Trip { line: Size, verdict: Verdict, finding: Finding }

pub fn Security.lines_to_trip(self, is_out: [Bool]) -> List<Size> {
  @watched_lines.filter(line => not is_out[line])
}

pub fn Security.study(self, grid: Grid, load: Load, is_out: [Bool]) -> List<Trip> {
  @lines_to_trip(is_out).map(line => @trip(grid, load, is_out, line))
}

pub fn Security.first_failure(self, grid: Grid, load: Load, is_out: [Bool]) -> Trip? {
  for line in @lines_to_trip(is_out) {
    trip = @trip(grid, load, is_out, line)
    if trip.verdict is :disconnection | :overload { return trip }
  }

  none
}

fn Security.trip(self, grid: Grid, load: Load, is_out: [Bool], line: Size) -> Trip {
  var tripped = copy is_out
  tripped[line] = true
  finding = safety.examine(grid, load, tripped, @emergency_percent)
  verdict: Verdict = match finding {
    :cuts_off(_) => if is_unavoidable(grid, load, tripped, line) {
      :at_risk
    } else {
      :disconnection
    }
    :overloads(_) => :overload
    :safe => :ok
  }

  Trip { line, verdict, finding }
}

// Whether this line's trip would disconnect someone with none, or just one, of the booked lines
// out. `tripped` flags those and the line itself.
fn is_unavoidable(grid: Grid, load: Load, tripped: [Bool], line: Size) -> Bool {
  search = Search { grid, in_use: safety.junctions_in_use(load), line }
  search.needs_just_one(tripped, grid.islands(tripped), 0, tripped.size)
}

type Search { grid: read Grid, in_use: List<Int>, line: Size }

// The same, where the booked lines in `tripped` are all in `first..end`, and it leaves `islands`.
// Trying each of them would take far longer than solving the flows. So they're tried in halves,
// since if nobody is disconnected with a whole half out, nobody is with just one of its lines out.
fn Search.needs_just_one(self, tripped: [Bool], islands: [Int], first: Size, end: Size) -> Bool {
  claim terminates

  if @in_use.all(at => islands[at] == islands[@in_use[0]]) { return false }
  if end - first <= 1 { return true }

  middle = (first + end) / 2
  for (from, to) in [(first, middle), (middle, end)] {
    fewer = List.filled_by(tripped.size, i => i == @line or (tripped[i] and from <= i < to))

    // allow(deep-input): each level halves the lines.
    if @needs_just_one(fewer, @grid.join_islands(fewer, copy islands), from, to) { return true }
  }

  false
}
