// Runs the slowest change and the slowest refusal that are known, and prints their times. The
// gate's build of the server is too slow for them, so this needs the real one:
//
//     stet build
//     PROGRAM=$PWD/tmp/main DATA=$(mktemp -d) PORT=8099 URL=http://127.0.0.1:8099 stet run slow/most_work.stet
import exec
import time { Date }
import web
import /test/support/largest {
  Line, Listed, after, book, book_half_of_ring, cancel, check, enter_lines, explain, finish,
  forecast, horizon, job, join, long_name, refusal, start, supply, watch_all,
}

fn timed<T, E>(name: Str, work: fn() -> T fails E) -> T {
  began = Clock.monotonic()
  outcome = work()
  Console.print("{name}: {Clock.monotonic() - began}")
  outcome
}

// The first 59 lines join junction 0 to each of the others, which is what the solver is slowest at.
// The rest make a ring around it.
fn enter_wheel(api: web.Client) -> Text {
  enter_lines(api, List.filled_by(120, i => Line {
    name: long_name(i),
    from: long_name(if i < 59 { 0 } else { 1 + (i + 1) % 59 }),
    to: long_name(1 + i % 59),
    reactance: 1 + i * 37 % 1_000,
    limit_mw: 5_000,
  }))
}

// Six long jobs are listed one after another, so each day of a seventh, which stays approved, is
// examined with one of them listed, then two, and so on. That's the most work a change can cause.
// They take every other line of the ring, since two side by side would fail a trip.
fn book_jobs_in_turn(api: web.Client, today: Date, last: Int) -> Text {
  grid_id = enter_wheel(api)
  _ = forecast(api, grid_id, today, peak: 60)
  for day in 1..=6 { book(api, grid_id, job(60 + 2 * day, today, day, last)) }

  // Once a day's short jobs are listed they crowd the next day, which lists the job that begins
  // then.
  for day in 1..=5 {
    for i in 0..6 {
      book(api, grid_id, job(80 + day % 2 * 12 + 2 * i, today, day, day + 1))
    }
  }

  book(api, grid_id, job(74, today, 7, last))
  grid_id
}

fn list_six_jobs_in_turn(api: web.Client, today: Date, is_watched: Bool) {
  grid_id = book_jobs_in_turn(api, today, horizon)
  if is_watched { _ = watch_all(api, grid_id) }
  review = timed("forecast", () => forecast(api, grid_id, today, peak: 60, first_peak: 100_000))
  check(review.for_review.size == 36 and review.reconfirmed.size == 1, "the wrong jobs are listed")
  listed = timed("unsafe days", () => api.get_json<Listed>("/grids/{grid_id}/review"))
  check(listed.unsafe_days == [after(today, 1)], "the wrong days are named")

  if is_watched { _ = timed("setting", () => watch_all(api, grid_id)) }

  timed("approval", () => book(api, grid_id, job(76, today, 7, horizon)))

  // With so few jobs nearly every line can trip, and only the last days are refused.
  book(api, grid_id, job(78, today, horizon - 60, horizon))
  refused = timed("refusal beside 8 jobs", () => refusal(api, grid_id, job(78, today, 7, horizon)))
  check(refused.has_every_day(61), "the wrong days are refused")

  // Handing back just one day leaves the most to review.
  finished =
    timed("finish", () => finish(api, grid_id, review.reconfirmed[0], after(today, horizon - 1)))
  check(finished.status == "approved", "a safe job is listed")

  _ = timed("cancellation", () => cancel(api, grid_id, review.reconfirmed[0]))
}

// An eighth job is listed for its last day, which crowds all of its others. So its explanation
// searches for conflicts on each of them, and then does all the work of that review.
fn explain_beside_jobs_in_turn(api: web.Client, today: Date, is_watched: Bool) {
  grid_id = book_jobs_in_turn(api, today, horizon - 1)
  book(api, grid_id, job(76, today, 8, horizon))
  supply(api, grid_id, after(today, horizon), after(today, horizon), 100_000)
  if is_watched { _ = watch_all(api, grid_id) }
  supply(api, grid_id, after(today, 1), after(today, 1), 100_000)
  listed = api.get_json<Listed>("/grids/{grid_id}/review").bookings
  why = timed("listed job's explanation", () => explain(api, grid_id, listed[37].id))
  check(why.problems.size == horizon - 7, "a day's problem is missing")
  check(why.clear_earlier?.first_day == after(today, 7), "the wrong dates are suggested")

  // Once no approved job is left, each day that's handed back has to be studied.
  freed = cancel(api, grid_id, listed[37].id).unsafe_freed_days
  check(freed == [after(today, horizon)], "the wrong freed days are named")
  last = timed("cancellation of the last approved job", () => cancel(api, grid_id, listed[36].id))
  check(last.for_review.size == 36 and last.unsafe_freed_days.is_empty(), "a safe day is named")
}

// Lines 0 to 5 are a weak path from junction 0 to junction 1. Beside it are line 6, which is short,
// and 60 long ones. The rest are spurs from junction 0.
fn enter_weak_path(api: web.Client) -> Text {
  path = [0, 2, 3, 4, 5, 6, 1]
  enter_lines(api, List.filled_by(120, i => Line {
    name: long_name(i),
    from: long_name(if i < 6 { path[i] } else { 0 }),
    to: long_name(if i < 6 { path[i + 1] } else if i < 67 { 1 } else { i - 60 }),
    reactance: if i < 6 { 167 } else if i == 6 { 1 } else { 1_000 },
    limit_mw: if i < 6 { 10 } else { 1_000 },
  }))
}

// The path's six jobs are under review, and it's overloaded only if none of them goes ahead, which
// is the last outcome tried. Only the last 30 days are refused, so the decision examines nearly
// every outcome too. That's the most work a refusal can cause. The fewer `others` are booked,
// the more lines can trip.
fn refuse_beside_six_listed_jobs(api: web.Client, today: Date, others: Int, is_watched: Bool) {
  grid_id = enter_weak_path(api)
  supply(api, grid_id, after(today, 1), after(today, 700), 10)
  supply(api, grid_id, after(today, 701), after(today, horizon), 605)
  for line in 0..6 { book(api, grid_id, job(line, today, 1, horizon)) }
  for line in 7..7 + others { book(api, grid_id, job(line, today, 2, horizon)) }

  supply(api, grid_id, after(today, 1), after(today, 1), 100_000)
  if is_watched { _ = watch_all(api, grid_id) }
  refused = timed(
    "refusal beside {others + 6} jobs",
    () => refusal(api, grid_id, job(6, today, 2, horizon)),
  )
  check(refused.problems.size == 30, "a day's problem is missing")
  check(refused.problems[0].conflicts?.size == others, "the first day's conflicts are missing")
  check(refused.problems[29].conflicts is none, "the search didn't run out")
}

// That's the most work it can take to tell which trips are at risk. Only the last 400 days are
// refused, when junction 30 needs line 29, and the search for conflicts runs out among them.
fn refuse_among_trips_at_risk(api: web.Client, today: Date) {
  grid_id = book_half_of_ring(api, today)
  supply(api, grid_id, after(today, horizon - 399), after(today, horizon), 10, customers: [1, 30])
  review = timed("setting with trips at risk", () => watch_all(api, grid_id))
  check(review.for_review.size == 6 and review.reconfirmed.size == 83, "the wrong jobs are listed")

  wanted = job(29, today, 2, horizon)
  refused = timed("refusal with trips at risk", () => refusal(api, grid_id, wanted))
  check(refused.problems.size == 400, "the wrong days are refused")
  check(refused.problems[399].conflicts is none, "the search didn't run out")
}

fn main() {
  server = start()
  (api, today) = (join(), time.date(Clock.now()))
  for is_watched in [false, true] {
    Console.print(if is_watched { "With every line watched" } else { "With no line watched" })
    list_six_jobs_in_turn(api, today, is_watched)
    explain_beside_jobs_in_turn(api, today, is_watched)
    refuse_beside_six_listed_jobs(api, today, 56, is_watched)
  }

  refuse_beside_six_listed_jobs(api, today, 14, is_watched: true)
  refuse_among_trips_at_risk(api, today)
  _ = exec.stop(server, :term, 10s)
}
