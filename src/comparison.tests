// What it takes to compare the code with the plain model: grids and loads to try, and a check of
// all that an explanation says. Lines and junctions are named "line 0", "junction 0" and so on.
import json { Json }
import random
import ./model { Booked, ExactFlow, Harm, Model, Wire, up_to }
import ./samples { date_text }

// ## Grids and loads

// Each line is its two ends, its reactance and its limit.
fn model_of(junction_count: Size, lines: [(Int, Int, Int, Int)]) -> Model {
  Model {
    junction_count,
    lines: lines.map(((from, to, reactance, limit)) => Wire { from, to, reactance, limit }),
  }
}

pub type Shape = parallel | mesh | drawn

pub fn draw_model(edit rng: random.Rng, shape: Shape) -> Model {
  match shape {
    // Three equal lines, one of them weak, and a spur.
    :parallel => model_of(3, [(0, 1, 4, 40), (0, 1, 4, 100), (1, 0, 4, 100), (1, 2, 1, 20)])

    // Line 1 is weak. Line 0 can be out only while it is, and its return can overload it.
    :mesh =>
      model_of(3, [(0, 1, 1, 100), (0, 1, 4, 30), (0, 2, 2, 100), (0, 2, 4, 200), (2, 1, 4, 100)])

    // A ring, with more lines across it or beside it.
    :drawn => {
      size = 3 + rng.below(2)
      model_of(size, List.filled_by(size + 2 + rng.below(2), i => {
        from = i % size
        to = (from + 1 + if i < size { 0 } else { rng.below(size - 1) }) % size
        (from, to, 1 + rng.below(4), [30, 50, 100, 100, 200][rng.below(5)])
      }))
    }
  }
}

// Junction 0 supplies junction 1, and sometimes another junction takes or gives a little.
pub fn draw_surpluses(edit rng: random.Rng, junction_count: Size) -> List<Int> {
  var surpluses = List.filled(junction_count, 0)
  surpluses[1] = -[0, 40, 80, 90, 90, 100, 200, 201][rng.below(8)]
  surpluses[2 + rng.below(junction_count - 2)] = [0, 0, 0, -10, 25][rng.below(5)]
  surpluses[0] = -surpluses.sum()
  surpluses
}

// Watches about a quarter of the lines, or half, three quarters or all of them.
pub fn draw_security(edit rng: random.Rng, edit drawn: Model) {
  quarters = 1 + rng.below(4)
  drawn.watched = up_to(drawn.lines.size).filter(_ => rng.below(4) < quarters)
  drawn.emergency_percent = [100, 125, 150, 200, 100 + rng.below(101)][rng.below(5)]
}

// Three days, of which the first two are forecast, with at most one job on each line.
pub fn draw_busy_model(edit rng: random.Rng, shape: Shape) -> Model {
  var drawn = draw_model(edit rng, shape), lines = up_to(drawn.lines.size)
  for day in 0..2 {
    drawn.surpluses[day] = draw_surpluses(edit rng, drawn.junction_count)
  }

  rng.shuffle(edit lines)
  for line in lines[..min(1 + rng.below(5), lines.size)] {
    (first, last) = [(0, 0), (0, 1), (0, 1), (1, 1), (1, 1), (1, 2)][rng.below(6)]
    is_approved = rng.below(2) == 0
    drawn.bookings.push(Booked { id: "job-{drawn.bookings.size}", line, first, last, is_approved })
  }

  drawn
}

// Two days on a mesh with each line doubled. Six to eight lines have a job, and most of those are
// under review, so that a day is near the limit on them, on one side or the other.
pub fn draw_crowded_model(edit rng: random.Rng) -> Model {
  var drawn = draw_model(edit rng, :mesh)
  drawn.lines = drawn.lines + drawn.lines
  for day in 0..2 {
    drawn.surpluses[day] = draw_surpluses(edit rng, drawn.junction_count)
  }

  // Lines 3 and 4 have no job, so that there's always a way round.
  var lines: List<Int> = [0, 1, 2, 5, 6, 7, 8, 9]
  rng.shuffle(edit lines)
  for line in lines[..6 + rng.below(3)] {
    (first, is_approved) = (if rng.below(6) == 0 { 1 } else { 0 }, rng.below(8) == 0)
    id = "job-{drawn.bookings.size}"
    drawn.bookings.push(Booked { id, line, first, last: 1, is_approved })
  }

  drawn
}

// Five or six lines side by side, of which some are weak, so that one job often depends on another.
// Each of the first `days` days is forecast, and all but two of the lines have an approved job.
pub fn draw_interlocked_model(edit rng: random.Rng, days: Int) -> Model {
  var drawn = model_of(2, List.filled_by(5 + rng.below(2), _ => {
    (0, 1, [2, 4, 4][rng.below(3)], [25, 35, 50, 100, 100, 200][rng.below(6)])
  }))

  for day in 0..days {
    megawatts = [60, 90, 90, 120, 120, 200][rng.below(6)]
    drawn.surpluses[day] = [megawatts, -megawatts]
  }

  for line in 2..drawn.lines.size {
    (one, other) = (rng.below(days), rng.below(days))
    drawn.bookings.push(Booked {
      id: "job-{line}",
      line,
      first: min(one, other),
      last: max(one, other),
    })
  }

  drawn
}

// ## Explanations

type Megawatts = Decimal(6)
data Overloaded { line: Text, flow_mw: Megawatts, limit_mw: Megawatts }

data Problem {
  day: Text,
  reason: Text,
  tripped_line: Text?,
  overloaded_lines: List<Overloaded>,
  disconnected: List<Text>,
  conflicts: List<Text>,
}

data Conflict { id: Text, line: Text, first_day: Text, last_day: Text, status: Text }
data Dates { first_day: Text, last_day: Text }

data Explanation is Json {
  problems: List<Problem>,
  conflicting_jobs: List<Conflict>,
  clear_earlier: Dates?,
  clear_later: Dates?,
}

// Checks the JSON that explains why `wanted` doesn't fit among the model's bookings.
pub fn compare_explanation(body: Str, expected: Model, wanted: Booked) {
  why = json.decode<Explanation>(body)
  compare_problems(why, expected, wanted)
  compare_suggestions(why, expected, wanted)
}

// The same, for one of the model's listed jobs. To move, it has to be cancelled first.
pub fn compare_listed_explanation(body: Str, expected: Model, listed: Booked) {
  why = json.decode<Explanation>(body)
  remaining = Booked { ..listed, first: max(listed.first, expected.today) }
  var others = expected.without([listed.id])
  compare_problems(why, others, remaining)
  others.review()
  compare_suggestions(why, others, remaining)
}

fn compare_problems(why: Explanation, expected: Model, wanted: Booked) {
  Booked { line, first, last, .. } = wanted
  bad_days = expected.bad_days(line, first, last)
  expect why.problems.map(problem => problem.day) == bad_days.map(day => date_text(day))
  for i, day in bad_days {
    compare_problem(why.problems[i], expected, line, day)
    compare_conflicts(why.problems[i].conflicts, expected, line, day)
  }

  named = why.problems.flat_map(problem => problem.conflicts)
  expect why.conflicting_jobs
    == expected.bookings.filter(booked => named.has(booked.id)).map(booked => Conflict {
      id: booked.id,
      line: "line {booked.line}",
      first_day: date_text(booked.first),
      last_day: date_text(booked.last),
      status: if booked.is_approved { "approved" } else { "under_review" },
    })
}

fn compare_suggestions(why: Explanation, expected: Model, wanted: Booked) {
  Booked { line, first, last, .. } = wanted
  for (shown, direction) in [(why.clear_earlier, -1), (why.clear_later, 1)] {
    expect shown == expected.nearest(line, first, last, direction).map(day => {
      Dates { first_day: date_text(day), last_day: date_text(day + last - first) }
    })
  }
}

// A trip is shown only if the day would have room with no line watched.
fn compare_problem(problem: Problem, expected: Model, line: Int, day: Int) {
  requested = expected.with_outage(line, day)
  unwatched = Model { ..expected, watched: [] }
  if unwatched.has_room(line, day) {
    first = requested.failing_trips(day)[0]
    expect problem.reason == "trip" and problem.tripped_line == "line {first.line}"
    expect shows(
      problem.disconnected, problem.overloaded_lines, first.harm, expected,
      expected.emergency_percent,
    )
  } else {
    expect problem.tripped_line is none
    compare_harm(problem, requested, day)
  }
}

// If the day is unsafe with all of its lines out, that's what is shown. Otherwise it's too crowded
// to examine, or any one of its unsafe outcomes is shown.
fn compare_harm(problem: Problem, expected: Model, day: Int) {
  harms = expected.harms(day) else [Harm {}]
  is_first = harms[0] != Harm {} or expected.is_crowded(day) or harms.all(harm => harm == Harm {})
  allowed = if is_first { [copy harms[0]] } else { harms.filter(harm => harm != Harm {}) }
  expect allowed.any(harm => shows(problem.disconnected, problem.overloaded_lines, harm, expected))
  expect problem.reason
    == if not expected.surpluses.has(day) {
      "no_forecast"
    } else if not problem.disconnected.is_empty() {
      "disconnection"
    } else if not problem.overloaded_lines.is_empty() {
      "overload"
    } else if expected.is_crowded(day) {
      "too_many_under_review"
    } else {
      "line_booked"
    }
}

fn shows(
  disconnected: [Text],
  overloaded: [Overloaded],
  harm: Harm,
  expected: Model,
  percent: Int = 100,
) -> Bool {
  disconnected == harm.disconnected.map(at => "junction {at}")
    and overloaded.size == harm.overloads.size
    and up_to(harm.overloads.size).all(i => {
      (shown, ExactFlow { line, megawatts, over }) = (overloaded[i], harm.overloads[i])
      is_nearest_watt = 2 * (shown.flow_mw.units * over - megawatts * 1_000_000).abs() <= over
      shown.line == "line {line}"
        and shown.limit_mw * 100 == Megawatts(expected.lines[line].limit * percent)
        and is_nearest_watt
    })
}

// A job on the same line is always named. Others are only if the outage is safe alone. Then the day
// is clear without those that are named, and isn't if any one of them stays. If taking away one
// other line's job is enough, no other is named but the newest such.
fn compare_conflicts(named: [Text], expected: Model, line: Int, day: Int) {
  booked = expected.booked_on(day)
  on_line = booked.filter(it => it.line == line).map(it => it.id)
  expect named == booked.map(it => it.id).filter(id => named.has(id))
  if expected.without(booked.map(it => it.id)).has_room(line, day) {
    expect expected.without(named).has_room(line, day)
    for staying in named {
      expect not expected.without(named.filter(id => id != staying)).has_room(line, day)
    }

    others = expected.without(on_line)
    enough = others.booked_on(day).filter(it => others.without([it.id]).has_room(line, day))
    if enough.last() is some(newest) { expect named.all(id => on_line.has(id) or id == newest.id) }
  } else {
    expect named == on_line
  }
}

// ## Studies

data Trip { line: Text, result: Text, overloaded_lines: List<Overloaded>, disconnected: List<Text> }
data Study is Json { day: Text, trips: List<Trip> }

pub fn compare_study(body: Str, expected: Model, day: Int) {
  (study, trips) = (json.decode<Study>(body), expected.trips(day))
  expect study.day == date_text(day) and study.trips.size == trips.size
  for i, shown in study.trips {
    expect shown.line == "line {trips[i].line}" and shown.result == trips[i].verdict
    percent = expected.emergency_percent
    expect shows(shown.disconnected, shown.overloaded_lines, trips[i].harm, expected, percent)
  }
}
