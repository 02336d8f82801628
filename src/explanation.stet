// Advice as clients read it, with names and dates in place of positions and day numbers.
import json { Json }
import time { Date }
import ./advice { Advice, BadDay }
import ./calendar { Calendar, Job, Status }
import ./dates { Span, date_of }
import ./grid { Grid, Name, Percent, Thousandths }
import ./safety { Finding }

// A flow in megawatts, to the watt.
pub type Flow = Decimal(6)

pub data OverloadedLine { line: Name, flow_mw: Flow, limit_mw: Thousandths }
type Reason = no_forecast | line_booked | too_many_under_review | disconnection | overload | trip

data DayProblem {
  day: Date,
  reason: Reason,
  tripped_line: Name? = none,
  overloaded_lines: List<OverloadedLine> = [],
  disconnected: List<Name> = [],
  conflicts: List<Text>?,
}

DayProblem is Json { writes_null = true }

data ConflictingJob { id: Text, line: Name, first_day: Date, last_day: Date, status: Status }
data Dates { first_day: Date, last_day: Date }

pub data Explanation {
  problems: List<DayProblem>,
  conflicting_jobs: List<ConflictingJob>,
  clear_earlier: Dates?,
  clear_later: Dates?,
}

pub Explanation is Json { writes_null = true }

pub fn explain(calendar: Calendar, line: Size, days: Span) -> Explanation {
  explanation_of(calendar, advice.advise(calendar, line, days))
}

pub fn explain_listed(calendar: Calendar, at: Size) -> Explanation {
  explanation_of(calendar, advice.advise_listed(calendar, at))
}

fn explanation_of(calendar: Calendar, found: Advice) -> Explanation {
  conflicts = Set.of(found.bad_days.flat_map(bad => bad.conflicts else []))
  Explanation {
    problems: found.bad_days.map(bad => day_problem(calendar, bad)),
    conflicting_jobs: calendar.jobs
      .filter(job => conflicts.has(job.id))
      .map(job => conflicting_job(calendar.grid, job)),
    clear_earlier: found.earlier.map(span => dates_of(span)),
    clear_later: found.later.map(span => dates_of(span)),
  }
}

fn day_problem(calendar: Calendar, bad: BadDay) -> DayProblem {
  (grid, day, conflicts) = (calendar.grid, date_of(bad.day), bad.conflicts)
  match bad.problem {
    :no_forecast => DayProblem { day, reason: :no_forecast, conflicts }
    :line_booked => DayProblem { day, reason: :line_booked, conflicts }
    :too_many_under_review => DayProblem { day, reason: :too_many_under_review, conflicts }
    :unsafe(harm) => DayProblem {
      day,
      reason: if harm is :cuts_off(_) { :disconnection } else { :overload },
      overloaded_lines: overloaded_lines(grid, harm, percent: 100),
      disconnected: disconnected(grid, harm),
      conflicts,
    }
    :trip(trip) => DayProblem {
      day,
      reason: :trip,
      tripped_line: grid.lines[trip.line].name,
      overloaded_lines: overloaded_lines(grid, trip.finding, calendar.security.emergency_percent),
      disconnected: disconnected(grid, trip.finding),
      conflicts,
    }
  }
}

pub fn disconnected(grid: Grid, finding: Finding) -> List<Name> {
  :cuts_off(junctions) = finding else return []
  junctions.map(at => grid.junctions[at])
}

pub fn overloaded_lines(grid: Grid, finding: Finding, percent: Percent) -> List<OverloadedLine> {
  :overloads(overloads) = finding else return []
  overloads.map(overload => OverloadedLine {
    line: grid.lines[overload.line].name,
    flow_mw: Flow.units(overload.watts),
    limit_mw: grid.lines[overload.line].limit_at(percent),
  })
}

fn conflicting_job(grid: Grid, job: Job) -> ConflictingJob {
  ConflictingJob {
    id: job.id,
    line: grid.lines[job.outage.line].name,
    first_day: date_of(job.days.first),
    last_day: date_of(job.days.last),
    status: job.outage.status,
  }
}

fn dates_of(span: Span) -> Dates {
  Dates { first_day: date_of(span.first), last_day: date_of(span.last) }
}
