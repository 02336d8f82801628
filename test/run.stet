// Runs the built server at the largest sizes that it accepts. It's started in an empty folder, with
// the program's path in PROGRAM, a free port in PORT, and its address in URL.
import exec
import json { Json }
import settings
import tasks
import time { Date }
import unix
import web

data Login is Json { name: Text, password: Text }
data Joined is Json { token: Text }
data Line { name: Text, from: Text, to: Text, reactance: Int, limit_mw: Int }
data Grid is Json { name: Text, junctions: List<Text>, lines: List<Line> }

data Period {
  first_day: Date,
  last_day: Date,
  demand_mw: Map<Text, Int>,
  generation_mw: Map<Text, Int>,
}

data Forecast is Json { periods: List<Period> }
data Job is Json { line: Text, first_day: Date, last_day: Date }
data Made is Json { id: Text }
data Review is Json { reconfirmed: List<Text>, for_review: List<Text> }
data Problem { reason: Text, conflicts: List<Text>? }

data Refusal is Json {
  error: Text,
  problems: List<Problem> = [],
  conflicting_jobs: List<Made> = [],
}

data Listed is Json { bookings: List<Made> }

// Days count from today. Day 0 isn't used, since it may pass while this runs.
const last_day = 730

fn check(holds: Bool, problem: Str) {
  if not holds { panic("{problem}") }
}

fn long_name(number: Int) -> Text { "{number}".pad_end(60, 'x') }
fn after(today: Date, days: Int) -> Date { today.plus_days(days) else panic("that's a date") }

// Starts the server, and waits until it says that it's ready.
fn start() -> exec.Child {
  program = settings.program("PROGRAM") else panic("PROGRAM isn't set")
  options = exec.Start { output: :pipe, error: :inherit, overrides: exec.any_environment() }
  :started(server) = exec.start(program, options) else panic("the server didn't start")
  if Exec.stream(server, :output)?.next() is none { panic("the server didn't start") }
  server
}

// The first 60 lines are a ring, and the other 60 cross it.
fn enter_grid(api: web.Client) -> Text {
  lines = List.filled_by(120, i => Line {
    name: long_name(i),
    from: long_name(i % 60),
    to: long_name((if i < 60 { i + 1 } else { i * 7 + 11 }) % 60),
    reactance: 1 + i * 37 % 1_000,
    limit_mw: 5_000,
  })

  enter_lines(api, lines)
}

fn enter_lines(api: web.Client, lines: List<Line>) -> Text {
  grid = Grid { name: "Largest", junctions: List.filled_by(60, i => long_name(i)), lines }
  api.post_json<Made>("/grids", json.encode(grid)).id
}

// Gives each junction up to `peak` megawatts of demand, and of generation, differently each day.
// The first day may have a peak of its own.
fn forecast(
  api: web.Client,
  grid_id: Str,
  today: Date,
  peak: Int,
  first_peak: Int? = none,
) -> Review {
  peaks = List.filled_by(last_day, i => if i == 0 { first_peak else peak } else { peak })
  periods = List.filled_by(last_day, i => Period {
    first_day: after(today, i + 1),
    last_day: after(today, i + 1),
    demand_mw: powers(peaks[i], turn: i),
    generation_mw: powers(peaks[i], turn: i + 30),
  })

  api.post_json<Review>("/grids/{grid_id}/forecast", json.encode(Forecast { periods }))
}

fn powers(peak: Int, turn: Int) -> Map<Text, Int> {
  Map.of_pairs(List.filled_by(60, at => (long_name(at), peak * (1 + (at + turn) % 60) / 60)))
}

fn job(line: Int, today: Date, first: Int, last: Int) -> Job {
  Job { line: long_name(line), first_day: after(today, first), last_day: after(today, last) }
}

fn book(api: web.Client, grid_id: Str, wanted: Job) {
  _ = api.post_json<Made>("/grids/{grid_id}/bookings", json.encode(wanted))
}

fn Refusal.has_every_day(self, count: Int) -> Bool {
  @problems.size == count and @problems.all(problem => problem.conflicts is not none)
}

fn refusal(api: web.Client, grid_id: Str, wanted: Job) -> Refusal {
  request = web.Request { method: "POST", body: :json(json.encode(wanted)) }
  :response(response) = api.send("/grids/{grid_id}/bookings", request) else panic("no answer came")
  check(response.status == 409, "a refusal had the status {response.status}")
  json.decode<Refusal>(response.body)
}

// Takes out as many lines as can be out at once, for as long as can be booked, and asks for more.
fn book_longest_jobs(api: web.Client, today: Date) -> Text {
  grid_id = enter_grid(api)
  _ = forecast(api, grid_id, today, peak: 60)
  for line in 59..120 { book(api, grid_id, job(line, today, 1, last_day)) }

  for refused in tasks.map_index(3, line => refusal(api, grid_id, job(line, today, 1, last_day))) {
    check(refused.has_every_day(last_day), "a day's problem is missing")
    check(refused.conflicting_jobs.size > 0, "no job is said to conflict")
  }

  check(forecast(api, grid_id, today, peak: 100_000).for_review.size == 61, "a job isn't listed")

  // Now just the first day is unsafe, so on the others all but three of the jobs are in the way.
  _ = forecast(api, grid_id, today, peak: 60, first_peak: 100_000)
  crowded = refusal(api, grid_id, job(0, today, 2, last_day))
  check(crowded.has_every_day(last_day - 1), "a crowded day's problem is missing")
  grid_id
}

// Has as many jobs under review as a day allows for, on each day of a job that's approved. Trying
// all of their outcomes is the most work that a change can cause.
fn book_beside_listed_jobs(api: web.Client, today: Date) {
  grid_id = enter_grid(api)
  _ = forecast(api, grid_id, today, peak: 60)
  for line in 117..120 { book(api, grid_id, job(line, today, 1, last_day)) }
  for line in 60..117 { book(api, grid_id, job(line, today, 2, last_day)) }

  review = forecast(api, grid_id, today, peak: 60, first_peak: 100_000)
  check(review.for_review.size == 3 and review.reconfirmed.size == 57, "the wrong jobs are listed")
  book(api, grid_id, job(59, today, 2, last_day))
  refused = refusal(api, grid_id, job(30, today, 2, last_day))
  check(refused.has_every_day(last_day - 1), "a day's problem is missing")
}

// The first 62 lines join junction 0 to junction 1, and the rest are an idle chain. Line 0 is weak,
// and line 1 is short, so that it carries nearly everything.
fn enter_corridor(api: web.Client) -> Text {
  enter_lines(api, List.filled_by(120, i => Line {
    name: long_name(i),
    from: long_name(max(i - 61, 0)),
    to: long_name(max(i - 60, 1)),
    reactance: if i == 1 { 1 } else { 1_000 },
    limit_mw: if i == 0 { 10 } else { 1_000 },
  }))
}

fn send_down_corridor(api: web.Client, grid_id: Str, first: Date, last: Date, megawatts: Int) {
  period = Period {
    first_day: first,
    last_day: last,
    demand_mw: Map.of_pairs([(long_name(1), megawatts)]),
    generation_mw: Map.of_pairs([(long_name(0), megawatts)]),
  }

  _ = api.post_json<Review>("/grids/{grid_id}/forecast", json.encode(Forecast {
    periods: [period],
  }))
}

// Every other job conflicts with an outage of the short line, but only if the weak line's job,
// which is under review, doesn't go ahead. So each has to be tried by itself, in several outcomes.
fn refuse_among_many_conflicts(api: web.Client, today: Date) {
  grid_id = enter_corridor(api)
  send_down_corridor(api, grid_id, after(today, 1), after(today, last_day), 605)
  for line in [0, 118, 119] { book(api, grid_id, job(line, today, 1, last_day)) }
  for line in 2..58 {
    book(api, grid_id, job(line, today, 2, last_day))
    book(api, grid_id, job(line + 60, today, 2, last_day))
  }

  send_down_corridor(api, grid_id, after(today, 1), after(today, 1), 100_000)
  refused = refusal(api, grid_id, job(1, today, 2, last_day))
  check(refused.problems.size == last_day - 1, "a day's problem is missing")
  check(refused.conflicting_jobs.size == 56, "the wrong jobs are said to conflict")
  check(refused.problems[0].conflicts?.size == 56, "the first day's conflicts are missing")
  check(refused.problems[last_day - 2].conflicts is none, "the search didn't run out")
}

fn book_most_jobs(api: web.Client, today: Date) {
  grid_id = enter_grid(api)
  _ = forecast(api, grid_id, today, peak: 60)
  for i in 0..2_000 {
    book(api, grid_id, job(60 + i % 60, today, 1 + i / 60, 1 + i / 60))
  }

  check(refusal(api, grid_id, job(0, today, 99, 99)).error == "quota", "there's no quota")
  check(forecast(api, grid_id, today, peak: 90).reconfirmed.size == 2_000, "a job is missing")
}

fn main() {
  url = settings.url("URL") else panic("URL isn't set")
  var api = web.Client { site: web.site(url) }, server = start()
  login = Login { name: "ann", password: "a long password" }
  token = api.post_json<Joined>("/join", json.encode(login)).token
  api.auth = web.bearer_from_secret(copy token, url)

  today = time.date(Clock.now())
  book_most_jobs(api, today)
  book_beside_listed_jobs(api, today)
  refuse_among_many_conflicts(api, today)
  grid_id = book_longest_jobs(api, today)

  // The review is really on the disk.
  _ = exec.stop(server, :kill, 0s)
  server = start()
  check(api.get_json<Listed>("/grids/{grid_id}/review").bookings.size == 61, "the review is lost")

  // On Windows, :term is a kill.
  stopped = exec.stop(server, :term, 10s)
  if stopped is not :exited(0) and Process.system() is not :windows {
    panic("the server didn't stop cleanly")
  }
}
