// A slow, plain model of one grid, written from SPEC.md and NOTES.md. It calls none of the code.
//
// Powers are whole megawatts, and flows are exact fractions, which Cramer's rule gives.

// A reactance has to divide 12, so that each conductance is a whole number.
pub data Wire { from: Int, to: Int, reactance: Int, limit: Int }

pub data Booked { id: Text, line: Int, first: Int, last: Int, is_approved: Bool = true }

// `surpluses` has, for each day, each junction's generation, or if it's negative, its demand.
pub data Model {
  junction_count: Size,
  lines: List<Wire>,
  today: Int = 0,
  surpluses: Map<Int, List<Int>> = Map(),
  bookings: List<Booked> = [],
  ended: List<Booked> = [],
  watched: List<Int> = [],
  emergency_percent: Int = 100,
}

pub fn up_to(count: Int) -> List<Int> { List.filled_by(count, i => i) }

// ## Flows

// A line carries `megawatts / over`.
pub data ExactFlow { line: Int, megawatts: Int, over: Int }

// What goes wrong on a day. It's safe if both lists are empty.
pub data Harm { disconnected: List<Int> = [], overloads: List<ExactFlow> = [] }

fn Model.island_of(self, start: Int, out: [Int]) -> List<Int> {
  var found: List<Int> = [start]
  for _ in 0..@junction_count {
    for i, wire in @lines {
      if not out.has(i) and (found.has(wire.from) or found.has(wire.to)) {
        found.push_unique(wire.from)
        found.push_unique(wire.to)
      }
    }
  }

  found
}

fn determinant(rows: [List<Int>]) -> Int {
  top = rows.first() else return 1
  up_to(top.size).sum(column => {
    minor = rows[1..].map(row => row[..column] + row[column + 1..])
    (if column % 2 == 0 { 1 } else { -1 }) * top[column] * determinant(minor)
  })
}

// The flows on an island, whose first junction has the angle 0.
fn Model.flows(self, island: [Int], surpluses: [Int], out: [Int]) -> List<ExactFlow> {
  working = up_to(@lines.size).filter(i => not out.has(i) and island.has(@lines[i].from))
  rest = island[1..]
  matrix = rest.map(a => rest.map(b => working.sum(i => {
    @lines[i].sign_at(a) * @lines[i].sign_at(b) * 12 / @lines[i].reactance
  })))

  // The matrix is symmetric, so a row can be replaced in place of a column.
  var angles = List.filled(@junction_count, 0)
  for k, junction in rest {
    var replaced = copy matrix
    replaced[k] = rest.map(at => surpluses[at])
    angles[junction] = determinant(replaced)
  }

  over = determinant(matrix)
  working.map(line => {
    Wire { from, to, reactance, .. } = @lines[line]
    ExactFlow { line, megawatts: (angles[from] - angles[to]) * 12 / reactance, over }
  })
}

fn Wire.sign_at(self, junction: Int) -> Int {
  if junction == @from { 1 } else if junction == @to { -1 } else { 0 }
}

fn Model.harm(self, surpluses: [Int], out: [Int], percent: Int = 100) -> Harm {
  in_use = up_to(@junction_count).filter(at => surpluses[at] != 0)
  islands = in_use.map(at => @island_of(at, out))
  main = islands.max_by(island => island.sum(at => max(surpluses[at], 0))) else return Harm {}
  disconnected = in_use.filter(at => not main.has(at))
  if not disconnected.is_empty() { return Harm { disconnected } }

  flows = @flows(main, surpluses, out)
  Harm {
    overloads: flows.filter(
      it => 100 * it.megawatts.abs() > percent * @lines[it.line].limit * it.over
    ),
  }
}

// ## Trips

pub data Tripped { line: Int, verdict: Text, harm: Harm }

// A day that has no forecast has no trips.
pub fn Model.trips(self, day: Int) -> List<Tripped> {
  surpluses = @surpluses.get(day) else return []
  out = @booked_on(day).map(booked => booked.line)
  up_to(@lines.size).filter(line => @watched.has(line) and not out.has(line)).map(line => {
    harm = @harm(surpluses, out + [line], @emergency_percent)
    verdict = if harm.disconnected.is_empty() {
      if harm.overloads.is_empty() { "ok" } else { "overload" }
    } else if @disconnects(surpluses, [line])
        or out.any(one => @disconnects(surpluses, [line, one])) {
      "at_risk"
    } else {
      "disconnection"
    }

    Tripped { line, verdict, harm }
  })
}

pub fn Model.disconnects(self, surpluses: [Int], out: [Int]) -> Bool {
  in_use = up_to(@junction_count).filter(at => surpluses[at] != 0)
  island = @island_of(in_use.first() else return false, out)
  in_use.any(at => not island.has(at))
}

pub fn Model.failing_trips(self, day: Int) -> List<Tripped> {
  @trips(day).filter(trip => trip.verdict == "disconnection" or trip.verdict == "overload")
}

// ## Bookings

pub fn Model.booked_on(self, day: Int) -> List<Booked> {
  (@ended + @bookings).filter(booked => booked.first <= day <= booked.last)
}

// The sets of lines that may be out during these bookings. In the first, all of them go ahead.
fn outcomes(bookings: [Booked]) -> List<List<Int>> {
  [first, ..] = bookings else return [[]]
  rest = outcomes(bookings[1..])
  going_ahead = rest.map(out => out + [first.line])
  if first.is_approved { going_ahead } else { going_ahead + rest }
}

pub fn Model.is_crowded(self, day: Int) -> Bool {
  @booked_on(day).count(booked => not booked.is_approved) > 6
}

// What goes wrong in each of the day's outcomes, or none if it has no forecast.
pub fn Model.harms(self, day: Int) -> List<Harm>? {
  surpluses = try @surpluses.get(day)
  outcomes(@booked_on(day)).map(out => @harm(surpluses, out))
}

fn Model.is_day_safe(self, day: Int) -> Bool {
  not @is_crowded(day)
    and @harms(day) is some(harms)
    and harms.all(harm => harm == Harm {})
    and @failing_trips(day).is_empty()
}

// The days from today on that have a harm or a failing trip when all of their booked lines are out.
fn Model.harmful_days(self) -> List<Int> {
  @surpluses.keys().sorted().filter(day => {
    out = @booked_on(day).map(booked => booked.line)
    day >= @today and (@harm(@surpluses[day], out) != Harm {} or not @failing_trips(day).is_empty())
  })
}

pub fn Model.unsafe_days(self) -> List<Int> {
  @harmful_days().filter(day => not @booked_on(day).is_empty())
}

// A job has just given up the days from `first` to `last`.
pub fn Model.unsafe_freed_days(self, first: Int, last: Int) -> List<Int> {
  @harmful_days().filter(day => first <= day <= last)
}

// The same grid, as if this line had been approved for this day.
pub fn Model.with_outage(self, line: Int, day: Int) -> Model {
  Model { ..self, bookings: @bookings + [Booked { id: "", line, first: day, last: day }] }
}

pub fn Model.without(self, ids: [Text]) -> Model {
  Model { ..self, bookings: @bookings.filter(booked => not ids.has(booked.id)) }
}

pub fn Model.has_room(self, line: Int, day: Int) -> Bool {
  day >= @today
    and not @booked_on(day).any(booked => booked.line == line)
    and @with_outage(line, day).is_day_safe(day)
}

pub fn Model.bad_days(self, line: Int, first: Int, last: Int) -> List<Int> {
  List.filled_by(last - first + 1, i => first + i).filter(day => not @has_room(line, day))
}

// The first day of the nearest clear dates in a direction, which is 1 or -1.
pub fn Model.nearest(self, line: Int, first: Int, last: Int, direction: Int) -> Int? {
  for distance in 1..40 {
    shift = distance * direction
    if @bad_days(line, first + shift, last + shift).is_empty() { return first + shift }
  }

  none
}

fn Model.has_unsafe_day(self, booked: Booked) -> Bool {
  for day in max(booked.first, @today)..=booked.last {
    if not @is_day_safe(day) { return true }
  }

  false
}

pub fn Model.review(edit self) {
  for edit booked in @bookings { booked.is_approved = true }
  loop {
    reviewed = @bookings.map(booked => {
      Booked { ..booked, is_approved: booked.is_approved and not @has_unsafe_day(booked) }
    })

    if reviewed == @bookings { return }
    @bookings = reviewed
  }
}

pub fn Model.ids(self, is_approved: Bool) -> List<Text> {
  @bookings.filter(booked => booked.is_approved == is_approved).map(booked => booked.id)
}

// Returns the booking as it then stands, or none if it can't have this last day.
pub fn Model.finish(edit self, at: Int, last: Int) -> Booked? {
  was = @bookings[at]
  if last < was.first or last < @today - 1 or last > was.last { return none }
  @bookings[at].last = last
  @set_ended_aside()
  @review()
  (@ended + @bookings).first_where(booked => booked.id == was.id)
}

pub fn Model.pass_day(edit self) {
  @today += 1
  @set_ended_aside()
}

fn Model.set_ended_aside(edit self) {
  today = @today
  @ended.append(@bookings.filter(booked => booked.last < today))
  @bookings.retain(booked => booked.last >= today)
}
