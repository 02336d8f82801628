// Runs the built server at its largest sizes, with every line watched.
import exec
import time
import ./support/largest {
  Listed, Study, after, book, book_half_of_ring, cancel, check, explain, finish, horizon, job, join,
  refusal, start, watch_all,
}

fn main() {
  server = start()
  (api, today) = (join(), time.date(Clock.now()))
  grid_id = book_half_of_ring(api, today)
  book(api, grid_id, job(29, today, horizon, horizon))

  review = watch_all(api, grid_id)
  check(review.for_review.size == 6 and review.reconfirmed.size == 84, "the wrong jobs are listed")
  listed = api.get_json<Listed>("/grids/{grid_id}/review")
  check(listed.unsafe_days == [after(today, 1)], "the wrong days are named")

  study = api.get_json<Study>("/grids/{grid_id}/trips/{after(today, 2)}")
  check(study.trips.size == 31, "a trip is missing")
  check(study.trips.count(trip => trip.result == "at_risk") == 29, "the wrong trips are at risk")

  refused = refusal(api, grid_id, job(29, today, horizon, horizon))
  check(refused.has_every_day(1), "the day's problem is missing")

  finished = finish(api, grid_id, review.for_review[0], after(today, 2))
  check(finished.last_day == after(today, 2), "the job kept its days")
  check(finished.status == "under_review", "a job is approved on an unsafe day")

  why = explain(api, grid_id, review.for_review[0])
  check(why.problems.size == 1, "a listed job has the wrong problems")
  freed = cancel(api, grid_id, review.for_review[1]).unsafe_freed_days
  check(freed == [after(today, 1)], "the wrong freed days are named")
  _ = exec.stop(server, :term, 10s)
}
