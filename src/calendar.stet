// A grid's booked jobs, and the rules for approving them. Nothing here reads the store or the
// clock.
part calendar/specs, calendar/verdicts, calendar/booking, calendar/reviewing, calendar/handing_back
part proofs/calendar

import json { Json }
import time { DayNumber }
import ./dates { Span }
import ./flow { Load }
import ./grid { Grid }
import ./safety { Finding, Harm }
import ./trips { Security, Trip }

// Each job under review doubles the work of examining a day, so a day with more has no room.
pub const max_under_review = 6

pub type Status = approved | under_review
pub Status is Json

pub data Outage { line: Size, status: Status }
pub data Job { id: Text, outage: Outage, days: Span }

// `loads` is the forecast by day. `jobs` are those that haven't ended, oldest first.
pub data Calendar {
  grid: Grid,
  security: Security,
  today: DayNumber,
  loads: Map<Int, Load>,
  jobs: List<Job>,
}

pub fn Calendar.outages_on(self, day: Int) -> List<Outage> {
  claim result == booked_on(@jobs, day)

  @jobs.filter(job => job.days.has(day)).map(job => job.outage)
}

// Flags the lines that are out if all of these outages go ahead.
fn lines_out(grid: Grid, outages: [Outage]) -> List<Bool> {
  List.filled_by(grid.lines.size, line => outages.any(outage => outage.line == line))
}

// Flags the lines of all of the day's jobs, whatever their statuses.
pub fn Calendar.booked_lines(self, day: Int) -> List<Bool> {
  claim result == all_lines_of(@grid, booked_on(@jobs, day))

  lines_out(@grid, @outages_on(day))
}

// The days from today on that any of these jobs has.
fn Calendar.days_of(self, jobs: [Job]) -> List<Int> {
  claim every job in jobs {
    every day: Int {
      if @is_remaining_day(job.days, day) { result.has(day) }
    }
  }

  claim every day in result { day >= @today }

  last = jobs.max_by(job => job.days.last)?.days.last else return []
  days = List.filled_by(max(last + 1 - @today, 0), ahead => @today + ahead)
  prove every day in @today..last + 1 { days[day - @today] == day }
  days.filter(day => jobs.any(job => job.days.has(day)))
}
