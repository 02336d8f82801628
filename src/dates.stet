// Days, and spans of them. The rules count days by their numbers, and clients write them as dates.
import error
import time { Date, DayNumber }

// How many days after today can be forecast or booked.
pub const horizon = 730

// Both ends are included.
pub data Span { first: DayNumber, last: DayNumber } where first <= last

pub fn Span.has(self, day: Int) -> Bool { @first <= day <= @last }

pub fn Span.moved_to(self, first: Int) -> Span { Span { first, last: first + (@last - @first) } }

pub fn Span.remaining(self, today: DayNumber) -> Span {
  Span { first: max(@first, today), last: @last }
}

pub fn day_of(now: Moment) -> DayNumber { time.date(now).day_number() }
pub fn date_of(day: Int) -> Date { Date.from_day_number(day) }

// Fails with 400 unless the dates are in order, and between today and the horizon.
pub fn upcoming_span(first_day: Date, last_day: Date, today: DayNumber) -> Span {
  (first, last) = (first_day.day_number(), last_day.day_number())
  error.check(first <= last, "last_day is before first_day.", code: "bad_dates")
  error.check(first >= today, "first_day has passed.", code: "bad_dates")
  error.check(last <= today + horizon, "last_day is over {horizon} days away.", code: "bad_dates")
  Span { first, last }
}
