// Runs the built server at the largest sizes that it accepts. It's started in an empty folder, with
// the program's path in PROGRAM, a free port in PORT, and its address in URL.
import exec
import tasks
import time { Date }
import unix
import web
import ./support/largest {
  Listed, after, book, check, enter_grid, finish, forecast, horizon, job, join, refusal, start,
}

// Takes out as many lines as can be out at once, for as long as can be booked, and asks for more.
fn book_longest_jobs(api: web.Client, today: Date) -> Text {
  grid_id = enter_grid(api)
  _ = forecast(api, grid_id, today, peak: 60)
  for line in 59..120 { book(api, grid_id, job(line, today, 1, horizon)) }

  for refused in tasks.map_index(3, line => refusal(api, grid_id, job(line, today, 1, horizon))) {
    check(refused.has_every_day(horizon), "a day's problem is missing")
    check(refused.conflicting_jobs.size > 0, "no job is said to conflict")
  }

  check(forecast(api, grid_id, today, peak: 100_000).for_review.size == 61, "a job isn't listed")

  // Now just the first day is unsafe, so on the others all but six of the jobs are in the way.
  _ = forecast(api, grid_id, today, peak: 60, first_peak: 100_000)
  crowded = refusal(api, grid_id, job(0, today, 2, horizon))
  check(crowded.has_every_day(horizon - 1), "a crowded day's problem is missing")
  grid_id
}

fn book_most_jobs(api: web.Client, today: Date) {
  grid_id = enter_grid(api)
  _ = forecast(api, grid_id, today, peak: 60)
  for i in 0..2_000 {
    book(api, grid_id, job(60 + i % 60, today, 1 + i / 60, 1 + i / 60))
  }

  check(refusal(api, grid_id, job(0, today, 99, 99)).error == "quota", "there's no quota")
  ids = forecast(api, grid_id, today, peak: 90).reconfirmed
  check(ids.size == 2_000, "a job is missing")
  check(finish(api, grid_id, ids[0], after(today, 1)).status == "approved", "a safe job is listed")
}

fn main() {
  var server = start()
  api = join()

  today = time.date(Clock.now())
  book_most_jobs(api, today)
  grid_id = book_longest_jobs(api, today)

  // The review is really on the disk.
  _ = exec.stop(server, :kill, 0s)
  server = start()
  check(api.get_json<Listed>("/grids/{grid_id}/review").bookings.size == 61, "the review is lost")

  // On Windows, :term is a kill.
  stopped = exec.stop(server, :term, 10s)
  if stopped is not :exited(0) and Process.system() is not :windows {
    panic("the server didn't stop cleanly")
  }
}
