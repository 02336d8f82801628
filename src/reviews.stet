// The routes for the bookings that are under review.
import error
import json { Json }
import time { Date }
import server/http { Request, Response, SignedIn }
import server/verbs { Verbs }
import ./access
import ./bookings { BookingReply, booking_reply }
import ./dates
import ./explanation { Explanation }
import ./route_options { solving }
import ./state { database }

pub fn add_routes(edit router: http.Router<Text>) {
  router.with(solving, group => {
    group.read("GET /grids/:grid_id/review", list)
    group.read("GET /grids/:grid_id/review/:id", explain)
    group.write("POST /grids/:grid_id/review", repeat)
  })
}

data ReviewList is Json { bookings: List<BookingReply>, unsafe_days: List<Date> }

fn list(caller: SignedIn<Text>, request: Request, grid_id: Str) -> ReviewList {
  today = dates.day_of(Clock.now())
  database.read(request, state => {
    viewer = access.viewer(state, caller, grid_id)
    calendar = viewer.calendar(state, today)
    listed = calendar.jobs.filter(job => job.outage.status is :under_review)
    ReviewList {
      bookings: listed.map(
        job => booking_reply(calendar.grid, job.id, viewer.booking(state, job.id))
      ),
      unsafe_days: calendar.unsafe_days().map(day => dates.date_of(day)),
    }
  })
}

fn explain(caller: SignedIn<Text>, request: Request, grid_id: Str, id: Str) -> Explanation {
  today = dates.day_of(Clock.now())
  database.read(request, state => {
    calendar = access.viewer(state, caller, grid_id).calendar(state, today)
    at = calendar.jobs.find_where(job => job.id == id and job.outage.status is :under_review)
    explanation.explain_listed(calendar, error.found(at))
  })
}

// Nothing runs as the days go by, so this reconfirms a booking whose unsafe days have passed.
fn repeat(caller: SignedIn<Text>, request: Request, grid_id: Str) -> Response {
  database.write(request, caller, (state, tx) => {
    writer = access.writer(state, tx, grid_id)
    http.json_of(200, writer.review(edit state, dates.day_of(tx.now)))
  })
}
