// Runs the built server at its largest sizes, with jobs under review on every day.
import exec
import time { Date }
import web
import ./support/largest {
  Listed, after, book, check, enter_corridor, enter_grid, forecast, horizon, job, join, refusal,
  start, supply,
}

// With three jobs under review on each day, the search for conflicts still reaches the last day.
fn book_beside_listed_jobs(api: web.Client, today: Date) {
  grid_id = enter_grid(api)
  _ = forecast(api, grid_id, today, peak: 60)
  for line in 117..120 { book(api, grid_id, job(line, today, 1, horizon)) }
  for line in 60..117 { book(api, grid_id, job(line, today, 2, horizon)) }

  review = forecast(api, grid_id, today, peak: 60, first_peak: 100_000)
  check(review.for_review.size == 3 and review.reconfirmed.size == 57, "the wrong jobs are listed")
  book(api, grid_id, job(59, today, 2, horizon))
  refused = refusal(api, grid_id, job(30, today, 2, horizon))
  check(refused.has_every_day(horizon - 1), "a day's problem is missing")
}

// Every other job conflicts with an outage of the short line, but only if the weak line's job,
// which is under review, doesn't go ahead. So each has to be tried by itself, in several outcomes.
fn refuse_among_many_conflicts(api: web.Client, today: Date) {
  grid_id = enter_corridor(api)
  supply(api, grid_id, after(today, 1), after(today, horizon), 605)
  for line in [0, 118, 119] { book(api, grid_id, job(line, today, 1, horizon)) }
  for line in 2..58 {
    book(api, grid_id, job(line, today, 2, horizon))
    book(api, grid_id, job(line + 60, today, 2, horizon))
  }

  supply(api, grid_id, after(today, 1), after(today, 1), 100_000)
  refused = refusal(api, grid_id, job(1, today, 2, horizon))
  check(refused.problems.size == horizon - 1, "a day's problem is missing")
  check(refused.conflicting_jobs.size == 56, "the wrong jobs are said to conflict")
  check(refused.problems[0].conflicts?.size == 56, "the first day's conflicts are missing")
  check(refused.problems[horizon - 2].conflicts is none, "the search didn't run out")
}

// Has as many jobs under review as a day allows for, on each day of a job that's approved.
fn book_beside_six_listed_jobs(api: web.Client, today: Date) {
  grid_id = enter_corridor(api)
  supply(api, grid_id, after(today, 1), after(today, horizon), 605)
  for line in 2..8 { book(api, grid_id, job(line, today, 1, horizon)) }
  book(api, grid_id, job(8, today, 2, horizon))

  supply(api, grid_id, after(today, 1), after(today, 1), 100_000)
  listed = api.get_json<Listed>("/grids/{grid_id}/review")
  check(listed.bookings.size == 6, "the wrong jobs are listed")
  check(listed.unsafe_days == [after(today, 1)], "the wrong days are named")

  book(api, grid_id, job(9, today, 2, horizon))
  refused = refusal(api, grid_id, job(9, today, 2, horizon))
  check(refused.problems.size == horizon - 1, "a day's problem is missing")
}

fn main() {
  server = start()
  (api, today) = (join(), time.date(Clock.now()))
  book_beside_listed_jobs(api, today)
  refuse_among_many_conflicts(api, today)
  book_beside_six_listed_jobs(api, today)
  _ = exec.stop(server, :term, 10s)
}
