// The routes for requesting outages, reading the bookings, cancelling them and finishing them
// early.
import error
import format
import json { Json }
import time { Date, DayNumber }
import server/http { Created, Reply, Request, Response, SignedIn }
import server/saved_state { Tx }
import server/verbs { Verbs }
import ./access { Teammate }
import ./calendar { Calendar, Review, Status }
import ./dates { Span }
import ./explanation { Explanation }
import ./grid { Grid, Name }
import ./route_options { solving }
import ./state { Booking, database, Description, State }

// Bookings that have ended don't count.
const max_open_bookings = 2_000

pub fn add_routes(edit router: http.Router<Text>) {
  router.read("GET /grids/:grid_id/bookings", list)
  router.read("GET /grids/:grid_id/bookings/:id", show)
  router.with(solving, group => {
    group.write("POST /grids/:grid_id/bookings", create)
    group.write("DELETE /grids/:grid_id/bookings/:id", cancel)
    group.write("POST /grids/:grid_id/bookings/:id/finish", finish)
  })
}

pub data BookingReply is Json {
  id: Text,
  line: Text,
  first_day: Date,
  last_day: Date,
  status: Status,
  description: Text,
  planner: Text,
}

pub fn booking_reply(grid: Grid, id: Str, booking: Booking) -> BookingReply {
  BookingReply {
    id,
    line: grid.lines[booking.line].name,
    first_day: booking.first_day,
    last_day: booking.last_day,
    status: booking.status,
    description: booking.description,
    planner: booking.planner_name,
  }
}

// ## Requesting

data NewBooking is Json {
  line: Name,
  first_day: Date,
  last_day: Date,
  description: Description = "",
}

// It begins as the server's other errors do.
data Refusal {
  error: Literal = "refused",
  message: Literal = "The outage can't be approved for those days.",
  why: format.Flat<Explanation>,
}

Refusal is Json { writes_null = true }

// Returns the line's position and the days, or fails with 400.
fn NewBooking.resolve(self, calendar: Calendar) -> (Size, Span) {
  line = error.check_field("line", calendar.grid.find_line(@line), "isn't a line of this grid")
  (line, dates.upcoming_span(@first_day, @last_day, calendar.today))
}

fn create(caller: SignedIn<Text>, request: Request, grid_id: Str, new: NewBooking) -> Response {
  loop {
    response = try_to_book(caller, request, grid_id, new)
    if response.status != 409 { return response }

    // Explaining takes far longer than deciding, so it's done where other writers don't wait for
    // it.
    today = dates.day_of(Clock.now())
    why = database.read(request, state => {
      calendar = access.viewer(state, caller, grid_id).calendar(state, today)
      (line, days) = new.resolve(calendar)
      explanation.explain(calendar, line, days)
    })

    // If there's no problem now, another change has just cleared the way, so it's tried again.
    if not why.problems.is_empty() {
      return http.json(409, json.encode(Refusal { why: format.Flat(why) }))
    }
  }
}

// Returns an empty 409 if the outage can't be approved, and fails for any other refusal.
fn try_to_book(
  caller: SignedIn<Text>,
  request: Request,
  grid_id: Str,
  new: NewBooking,
) -> Response {
  database.write(request, caller, (state, tx) => {
    writer = access.writer(state, tx, grid_id)
    calendar = writer.calendar(state, dates.day_of(tx.now))
    (line, _) = new.resolve(calendar)
    if calendar.jobs.size >= max_open_bookings {
      fail error.conflict("A grid has at most {max_open_bookings} open bookings.", code: "quota")
    }

    id = tx.new_id()
    booking = Booking {
      line,
      first_day: new.first_day,
      last_day: new.last_day,
      status: :approved,
      description: new.description,
      planner_id: tx.user_id,
      planner_name: tx.members.get(tx.user_id)?.name else panic("the caller is a member"),
    }

    reply = booking_reply(calendar.grid, id, booking)
    if writer.book(edit state, calendar, id, booking) { return Created(reply).respond() }
    tx.rollback()  // This lets the request write again.
    http.empty(409)
  })
}

// ## Reading

type PageSize = Int where 1 <= it <= 500
data Wanted is http.Query { from: Text = "", limit: PageSize = 100 }
data BookingsReply { bookings: List<BookingReply>, next: Text? }
BookingsReply is Json { writes_null = true }

fn list(caller: SignedIn<Text>, request: Request, grid_id: Str, wanted: Wanted) -> BookingsReply {
  database.read(request, state => {
    viewer = access.viewer(state, caller, grid_id)
    grid = viewer.grid(state)
    page = state.bookings.all().under(grid_id).page(wanted.from, wanted.limit, ((_, id), _) => {
      booking_reply(grid, id, viewer.booking(state, id))
    })

    BookingsReply { bookings: page.items, next: page.next }
  })
}

fn show(caller: SignedIn<Text>, request: Request, grid_id: Str, id: Str) -> BookingReply {
  database.read(request, state => {
    viewer = access.viewer(state, caller, grid_id)
    booking_reply(viewer.grid(state), id, viewer.booking(state, id))
  })
}

// ## Cancelling and finishing

// What a cancellation or a finish has done to the grid.
data HandBack is Json { review: format.Flat<Review>, unsafe_freed_days: List<Date> }

// `calendar` is as the review has left it, and `was` is the booking before it gave up any days.
fn HandBack.new(review: Review, calendar: Calendar, id: Str, was: Booking) -> HandBack {
  proved require calendar.is_sound()

  HandBack {
    review: format.Flat(review),
    unsafe_freed_days: calendar.unsafe_freed_days(id, was.days()).map(day => dates.date_of(day)),
  }
}

// Returns the caller, the booking and today. Fails with 404, 403 or 409 unless the caller may
// cancel or finish that booking.
fn begin_hand_back(state: State, tx: Tx, grid_id: Str, id: Str) -> (Teammate, Booking, DayNumber) {
  writer = access.writer(state, tx, grid_id)
  (booking, today) = (writer.booking(state, id), dates.day_of(tx.now))
  writer.check_may_change(booking)
  if booking.last_day.day_number() < today {
    fail error.conflict("That booking has ended.", code: "ended")
  }

  (writer, booking, today)
}

// The others are reviewed, since a line's return can clear one of them, or make one unsafe.
fn cancel(caller: SignedIn<Text>, request: Request, grid_id: Str, id: Str) -> Response {
  database.write(request, caller, (state, tx) => {
    (writer, booking, today) = begin_hand_back(state, tx, grid_id, id)
    state.bookings.remove((grid_id, id))
    review = writer.review(edit state, today)
    http.json_of(200, HandBack(review, writer.calendar(state, today), id, booking))
  })
}

data EarlyFinish is Json { last_day: Date }
data FinishReply is Json { booking: BookingReply, hand_back: format.Flat<HandBack> }

// The body is read last, so that the other refusals don't depend on it.
fn finish(
  caller: SignedIn<Text>,
  request: Request,
  grid_id: Str,
  id: Str,
  body: http.Later<EarlyFinish>,
) -> Response {
  database.write(request, caller, (state, tx) => {
    (writer, booking, today) = begin_hand_back(state, tx, grid_id, id)
    last_day = body.read().last_day
    check_last_day(booking, last_day, today)

    review = writer.finish(edit state, id, last_day, today)
    hand_back = HandBack(review, writer.calendar(state, today), id, booking)
    finished = booking_reply(writer.grid(state), id, writer.booking(state, id))
    http.json_of(200, FinishReply { booking: finished, hand_back: format.Flat(hand_back) })
  })
}

fn check_last_day(booking: Booking, last_day: Date, today: DayNumber) {
  claim succeeds == booking.may_end_on(last_day, today)

  last = last_day.day_number()
  (first, booked_last) = (booking.first_day.day_number(), booking.last_day.day_number())
  error.check(last >= first, "last_day is before first_day.", code: "bad_dates")
  error.check(last >= today - 1, "last_day is before yesterday.", code: "bad_dates")
  error.check(last <= booked_last, "last_day is after the booking's last day.", code: "bad_dates")
}
