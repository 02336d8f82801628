// The routes for requesting outages, and for reading the bookings.
import error
import json { Json }
import time { Date }
import server/http { Created, Reply, Request, Response, SignedIn }
import server/private_rows { Private }
import server/verbs { Verbs }
import ./access
import ./calendar { Status }
import ./dates
import ./grid { Grid, Name }
import ./state { Booking, database, Description }

// Bookings that have ended don't count.
const max_open_bookings = 2_000

pub fn add_routes(edit router: http.Router<Text>) {
  router.write("POST /grids/:grid_id/bookings", create)
  router.read("GET /grids/:grid_id/bookings", list)
  router.read("GET /grids/:grid_id/bookings/:id", show)
}

data NewBooking is Json {
  line: Name,
  first_day: Date,
  last_day: Date,
  description: Description = "",
}

pub data BookingReply is Json {
  id: Text,
  line: Text,
  first_day: Date,
  last_day: Date,
  status: Status,
  description: Text,
  planner: Text,
}

pub fn booking_reply(grid: Grid, id: Str, booking: Booking) -> BookingReply {
  BookingReply {
    id,
    line: grid.lines[booking.line].name,
    first_day: booking.first_day,
    last_day: booking.last_day,
    status: booking.status,
    description: booking.description,
    planner: booking.planner_name,
  }
}

fn create(caller: SignedIn<Text>, request: Request, grid_id: Str, new: NewBooking) -> Response {
  database.write(request, caller, (state, tx) => {
    var calendar = access.writer(state, tx, grid_id).calendar(state, dates.day_of(tx.now))
    line = error.check_field("line", calendar.grid.find_line(new.line), "isn't a line of this grid")
    days = dates.upcoming_span(new.first_day, new.last_day, calendar.today)
    if calendar.jobs.size >= max_open_bookings {
      fail error.conflict("A grid has at most {max_open_bookings} open bookings.", code: "quota")
    }

    id = tx.new_id()
    if not calendar.book(id, line, days) { fail error.conflict(code: "refused") }

    booking = Booking {
      line,
      first_day: new.first_day,
      last_day: new.last_day,
      status: :approved,
      description: new.description,
      planner_id: tx.user_id,
      planner_name: tx.members.get(tx.user_id)?.name else panic("the caller is a member"),
    }

    state.bookings.insert((grid_id, id), Private(grid_id, booking))
    Created(booking_reply(calendar.grid, id, booking)).respond()
  })
}

type PageSize = Int where 1 <= it <= 500
data Wanted is http.Query { from: Text = "", limit: PageSize = 100 }
data BookingsReply { bookings: List<BookingReply>, next: Text? }
BookingsReply is Json { writes_null = true }

fn list(caller: SignedIn<Text>, request: Request, grid_id: Str, wanted: Wanted) -> BookingsReply {
  database.read(request, state => {
    viewer = access.viewer(state, caller, grid_id)
    grid = viewer.grid(state)
    page = state.bookings.all().under(grid_id).page(wanted.from, wanted.limit, ((_, id), _) => {
      booking_reply(grid, id, viewer.booking(state, id))
    })

    BookingsReply { bookings: page.items, next: page.next }
  })
}

fn show(caller: SignedIn<Text>, request: Request, grid_id: Str, id: Str) -> BookingReply {
  database.read(request, state => {
    viewer = access.viewer(state, caller, grid_id)
    booking_reply(viewer.grid(state), id, viewer.booking(state, id))
  })
}
