// What the scripts share: starting the built server, and sending it the largest requests.
import exec
import json { Json }
import settings
import time { Date }
import web

data Login is Json { name: Text, password: Text }
data Joined is Json { token: Text }
pub data Line { name: Text, from: Text, to: Text, reactance: Int, limit_mw: Int }
data Grid is Json { name: Text, junctions: List<Text>, lines: List<Line> }

data Period {
  first_day: Date,
  last_day: Date,
  demand_mw: Map<Text, Int>,
  generation_mw: Map<Text, Int>,
}

data Forecast is Json { periods: List<Period> }
data Security is Json { watched_lines: List<Text>, emergency_percent: Int }
pub data Job is Json { line: Text, first_day: Date, last_day: Date }
pub data Made is Json { id: Text }
pub data Review is Json { reconfirmed: List<Text>, for_review: List<Text> }
pub data Problem { reason: Text, conflicts: List<Text>? }

pub data Refusal is Json {
  error: Text,
  problems: List<Problem> = [],
  conflicting_jobs: List<Made> = [],
}

pub data Dates { first_day: Date, last_day: Date }
pub data Explanation is Json { problems: List<Problem>, clear_earlier: Dates? }
pub data HandBack is Json { for_review: List<Text>, unsafe_freed_days: List<Date> }
pub data Listed is Json { bookings: List<Made>, unsafe_days: List<Date> }

data EarlyFinish is Json { last_day: Date }
pub data Booking { last_day: Date, status: Text }
data Finished is Json { booking: Booking }

pub data Trip { result: Text }
pub data Study is Json { trips: List<Trip> }

// The last day that can be forecast or booked. Days count from today, and day 0 isn't used, since
// it may pass while this runs.
pub const horizon = 730

pub fn check(holds: Bool, problem: Str) {
  if not holds { panic("{problem}") }
}

pub fn long_name(number: Int) -> Text { "{number}".pad_end(60, 'x') }
pub fn after(today: Date, days: Int) -> Date { today.plus_days(days) else panic("that's a date") }

// Starts the server, and waits until it says that it's ready.
pub fn start() -> exec.Child {
  program = settings.program("PROGRAM") else panic("PROGRAM isn't set")
  options = exec.Start { output: :pipe, error: :inherit, overrides: exec.any_environment() }
  :started(server) = exec.start(program, options) else panic("the server didn't start")
  if Exec.stream(server, :output)?.next() is none { panic("the server didn't start") }
  server
}

// The first 60 lines are a ring, and the other 60 cross it.
pub fn enter_grid(api: web.Client) -> Text {
  lines = List.filled_by(120, i => Line {
    name: long_name(i),
    from: long_name(i % 60),
    to: long_name((if i < 60 { i + 1 } else { i * 7 + 11 }) % 60),
    reactance: 1 + i * 37 % 1_000,
    limit_mw: 5_000,
  })

  enter_lines(api, lines)
}

pub fn enter_lines(api: web.Client, lines: List<Line>) -> Text {
  grid = Grid { name: "Largest", junctions: List.filled_by(60, i => long_name(i)), lines }
  api.post_json<Made>("/grids", json.encode(grid)).id
}

// Gives each junction up to `peak` megawatts of demand, and of generation, differently each day.
// The first day may have a peak of its own.
pub fn forecast(
  api: web.Client,
  grid_id: Str,
  today: Date,
  peak: Int,
  first_peak: Int? = none,
) -> Review {
  peaks = List.filled_by(horizon, i => if i == 0 { first_peak else peak } else { peak })
  periods = List.filled_by(horizon, i => Period {
    first_day: after(today, i + 1),
    last_day: after(today, i + 1),
    demand_mw: powers(peaks[i], turn: i),
    generation_mw: powers(peaks[i], turn: i + 30),
  })

  api.post_json<Review>("/grids/{grid_id}/forecast", json.encode(Forecast { periods }))
}

fn powers(peak: Int, turn: Int) -> Map<Text, Int> {
  Map.of_pairs(List.filled_by(60, at => (long_name(at), peak * (1 + (at + turn) % 60) / 60)))
}

pub fn watch_all(api: web.Client, grid_id: Str) -> Review {
  watched_lines = List.filled_by(120, i => long_name(i))
  body = json.encode(Security { watched_lines, emergency_percent: 200 })
  request = web.Request { method: "PUT", body: :json(body) }
  json.decode<Review>(api.request("/grids/{grid_id}/security", request).body)
}

pub fn job(line: Int, today: Date, first: Int, last: Int) -> Job {
  Job { line: long_name(line), first_day: after(today, first), last_day: after(today, last) }
}

pub fn book(api: web.Client, grid_id: Str, wanted: Job) {
  _ = api.post_json<Made>("/grids/{grid_id}/bookings", json.encode(wanted))
}

pub fn finish(api: web.Client, grid_id: Str, id: Str, day: Date) -> Booking {
  body = json.encode(EarlyFinish { last_day: day })
  api.post_json<Finished>("/grids/{grid_id}/bookings/{id}/finish", body).booking
}

pub fn cancel(api: web.Client, grid_id: Str, id: Str) -> HandBack {
  request = web.Request { method: "DELETE" }
  json.decode<HandBack>(api.request("/grids/{grid_id}/bookings/{id}", request).body)
}

pub fn explain(api: web.Client, grid_id: Str, id: Str) -> Explanation {
  api.get_json<Explanation>("/grids/{grid_id}/review/{id}")
}

pub fn Refusal.has_every_day(self, count: Int) -> Bool {
  @problems.size == count and @problems.all(problem => problem.conflicts is not none)
}

pub fn refusal(api: web.Client, grid_id: Str, wanted: Job) -> Refusal {
  request = web.Request { method: "POST", body: :json(json.encode(wanted)) }
  :response(response) = api.send("/grids/{grid_id}/bookings", request) else panic("no answer came")
  check(response.status == 409, "a refusal had the status {response.status}")
  json.decode<Refusal>(response.body)
}

// The first 62 lines join junction 0 to junction 1, and the rest are an idle chain. Line 0 is weak,
// and line 1 is short, so that it carries nearly everything.
pub fn enter_corridor(api: web.Client) -> Text {
  enter_lines(api, List.filled_by(120, i => Line {
    name: long_name(i),
    from: long_name(max(i - 61, 0)),
    to: long_name(max(i - 60, 1)),
    reactance: if i == 1 { 1 } else { 1_000 },
    limit_mw: if i == 0 { 10 } else { 1_000 },
  }))
}

// Forecasts that junction 0 sends this much to each of the customers.
pub fn supply(
  api: web.Client,
  grid_id: Str,
  first: Date,
  last: Date,
  megawatts: Int,
  customers: [Int] = [1],
) {
  period = Period {
    first_day: first,
    last_day: last,
    demand_mw: Map.of(customers, at => (long_name(at), megawatts)),
    generation_mw: Map.of_pairs([(long_name(0), megawatts * customers.size)]),
  }

  _ = api.post_json<Review>("/grids/{grid_id}/forecast", json.encode(Forecast {
    periods: [period],
  }))
}

// A ring. Lines 0 to 28 lead from junction 1 round to junction 0. The other way has 30 steps of
// three lines each, and then line 119 by itself.
fn enter_ring(api: web.Client) -> Text {
  stops = List.filled_by(61, i => if i < 29 { i + 1 } else if i == 29 { 0 } else { max(i % 60, 1) })
  enter_lines(api, List.filled_by(120, i => {
    step = if i < 29 { i } else { 29 + (i - 29) / 3 }
    (from, to) = (long_name(stops[step]), long_name(stops[step + 1]))
    Line { name: long_name(i), from, to, reactance: 1, limit_mw: 1_000 }
  }))
}

// Books all of the ring's other way but lines 29 and 30, from day 2 on, with six jobs listed.
// A trip of any of the first 29 lines is then at risk, and only the last booked line shows that.
pub fn book_half_of_ring(api: web.Client, today: Date) -> Text {
  grid_id = enter_ring(api)
  supply(api, grid_id, after(today, 1), after(today, horizon), 10)
  for line in reverse 31..120 {
    book(api, grid_id, job(line, today, if line < 37 { 1 } else { 2 }, horizon))
  }

  supply(api, grid_id, after(today, 1), after(today, 1), 100_000)
  grid_id
}

// Signs up with the server, and returns a client that's signed in. It waits as long as the server
// gives a request.
pub fn join() -> web.Client {
  url = settings.url("URL") else panic("URL isn't set")
  var api = web.Client { site: web.site(url), timeout: 30s }
  login = Login { name: "ann", password: "a long password" }
  token = api.post_json<Joined>("/join", json.encode(login)).token
  api.auth = web.bearer_from_secret(copy token, url)
  api
}
