// Small grids, calendars and dates for the other tests.
import time { Date, DayNumber }
import ./calendar { Calendar, Job, Outage, Status }
import ./dates { Span }
import ./flow { Load }
import ./grid { Grid, Line, Megawatts, Ohms, Percent, Thousandths }
import ./model { Booked, Model }
import ./trips { Security }

// Each line is its two ends, its reactance and its limit.
pub fn grid_of(junction_count: Size, lines: [(Size, Size, Ohms, Megawatts)]) -> Grid {
  Grid {
    name: "Sample",
    junctions: List.filled_by(junction_count, i => "junction {i}"),
    lines: List.filled_by(lines.size, i => {
      (from, to, reactance, limit) = lines[i]
      Line { name: "line {i}", from, to, reactance, limit }
    }),
  }
}

// The flags for a grid in which just these lines are out of service.
pub fn out_flags(sample: Grid, lines: [Int]) -> List<Bool> {
  List.filled_by(sample.lines.size, i => lines.has(i))
}

pub fn watching_all(sample: Grid, emergency_percent: Percent) -> Security {
  Security { watched_lines: List.filled_by(sample.lines.size, line => line), emergency_percent }
}

// Each entry is a junction's generation, or if it's negative, its demand.
pub fn load_of(megawatts: [Thousandths]) -> Load {
  Load {
    demand: megawatts.map(surplus => Megawatts(max(-surplus, 0))),
    generation: megawatts.map(surplus => Megawatts(max(surplus, 0))),
  }
}

// Junction 0 supplies junction 1 by three equal lines of 100 MW, and line 3 is a spur from there to
// an idle junction. Today is day 0, and `demands` has the megawatts for each day from then on.
pub fn three_lines(demands: [Thousandths]) -> Calendar {
  Calendar {
    grid: grid_of(3, [(0, 1, 1, 100), (0, 1, 1, 100), (0, 1, 1, 100), (1, 2, 1, 100)]),
    security: Security {},
    today: 0,
    loads: loads_of(demands),
    jobs: [],
  }
}

pub fn loads_of(demands: [Thousandths]) -> Map<Int, Load> {
  Map.of_pairs(
    List.filled_by(demands.size, day => (day, load_of([demands[day], -demands[day], 0])))
  )
}

// The same, but line 0 is short and weak, so it's overloaded at 90 MW whenever it's in service
// without both of the others. So an outage of line 1 is safe only during one of line 0.
pub fn weak_shortcut(demands: [Thousandths]) -> Calendar {
  Calendar {
    ..three_lines(demands),
    grid: grid_of(3, [(0, 1, 1, 50), (0, 1, 2, 100), (0, 1, 2, 100), (1, 2, 1, 100)]),
  }
}

pub fn span(first: DayNumber, last: DayNumber) -> Span { Span { first, last } }

// Every test counts days from the one on which it begins, which in a scene is March 1, 2027.
pub fn date(day: Int) -> Date {
  Date.of(2027, 3, 1)?.plus_days(day) else panic("that's a date")
}

pub fn date_text(day: Int) -> Text { "{date(day)}" }

// ## A model's data, as the code has it

pub fn span_of(booked: Booked) -> Span {
  Span { first: date(booked.first).day_number(), last: date(booked.last).day_number() }
}

pub fn calendar_of(drawn: Model) -> Calendar {
  var lines = List<(Size, Size, Ohms, Megawatts)>(), loads = Map<Int, Load>()
  for wire in drawn.lines {
    lines.push((wire.from, wire.to, Thousandths(wire.reactance), Thousandths(wire.limit)))
  }

  for day, surpluses in drawn.surpluses {
    loads[date(day).day_number()] = load_of(surpluses.map(surplus => Thousandths(surplus)))
  }

  jobs = drawn.bookings.map(booked => {
    status = if booked.is_approved { Status.approved } else { :under_review }
    Job { id: booked.id, outage: Outage { line: booked.line, status }, days: span_of(booked) }
  })

  Calendar {
    grid: grid_of(drawn.junction_count, lines),
    security: Security {
      watched_lines: drawn.watched.map(line => Size(line)),
      emergency_percent: drawn.emergency_percent,
    },
    today: date(drawn.today).day_number(),
    loads,
    jobs,
  }
}
