// These tests run the real server on a simulated network, disk and clock. Day n is n days after the
// one on which a scene begins.
import random
import server/access_test { Customer }
import server/request_search
import server/scenarios { Reply, TestClient, anonymous, as_user, kill, start, wait }
import server/two_worlds
import ./comparison {
  Shape, compare_study, draw_busy_model, draw_model, draw_security, draw_surpluses,
}
import ./earlier
import ./grid { Thousandths }
import ./model { Booked, Model, Wire, up_to }
import ./samples { date_text }
import ./scenes/support/bodies { GridBody, grid_of_model, period, period_of_model, to_town, valley }
import ./scenes/support/compared { compare_listed, compare_request, compare_review }
import ./scenes/support/replies { hands_back, is_review, listed_ids }
import ./scenes/support/requests {
  add_planner, book, change_password, enter, finish, forecast, job_body, log_in, post_grid, setting,
  sign_up, study, watch,
}
import ./scenes/support/set_ups { chain, with_server }

with scenarios

// ## Against a model

test "the server agrees with a plain model of parallel lines" (seed: u64) {
  set_time_limit(120s)
  compare_with_model(seed, :parallel)
}

test "the server agrees with a plain model of a mesh" (seed: u64, is_drawn: Bool) {
  set_time_limit(120s)
  compare_with_model(seed, if is_drawn { :drawn } else { :mesh })
}

test "the server agrees with a plain model as the watched lines change" (seed: u64, shape: Shape) {
  set_time_limit(120s)
  compare_with_model(seed, shape, is_watched: true)
}

fn compare_with_model(seed: u64, shape: Shape, is_watched: Bool = false) {
  with_server(() => {
    var rng = random.new(seed)
    var expected = draw_model(edit rng, shape)
    ann = sign_up("ann")
    path = enter(ann, grid_of_model(expected))
    for _ in 0..70 {
      first = expected.today + rng.below(6)
      last = first + rng.below(3)
      match rng.below(14) {
        0..=5 => {
          wanted = Booked { id: "", line: rng.below(expected.lines.size), first, last }
          compare_request(ann, path, edit expected, wanted)
        }
        6..=9 => {
          surpluses = draw_surpluses(edit rng, expected.junction_count)
          for day in first..=last + 3 { expected.surpluses[day] = surpluses }
          changed = forecast(ann, path, [period_of_model(first, last + 3, surpluses)])
          compare_review(changed, edit expected)
        }
        10 => if not expected.bookings.is_empty() {
          cancelled = expected.bookings.remove(rng.below(expected.bookings.size))
          reply = ann.delete("{path}/bookings/{cancelled.id}")
          expected.review()
          compare_hand_back(reply, expected, cancelled.first, cancelled.last)
        }
        11 | 12 => compare_finish(ann, path, edit expected, edit rng)
        else => {
          wait(24h)
          expected.pass_day()
        }
      }

      if is_watched { compare_trips(ann, path, edit expected, first, edit rng) }
      compare_listed(ann, path, expected, edit rng)
    }
  })
}

// Changes the setting now and then, and compares the day's study.
fn compare_trips(ann: TestClient, path: Str, edit expected: Model, day: Int, edit rng: random.Rng) {
  if rng.below(6) == 0 {
    draw_security(edit rng, edit expected)
    names = expected.watched.reversed().map(line => "line {line}")
    compare_review(watch(ann, path, names, expected.emergency_percent), edit expected)
  }

  shown = study(ann, path, day)
  if expected.surpluses.has(day) {
    compare_study(shown.body, expected, day)
  } else {
    expect shown.status() == 404
  }
}

fn compare_hand_back(reply: Reply, expected: Model, first: Int, last: Int) {
  days = expected.unsafe_freed_days(first, last)
  expect hands_back(reply, expected.ids(is_approved: true), expected.ids(is_approved: false), days)
  expect reply.int_at("for_review.size") == 0 or not expected.unsafe_days().is_empty()
}

// Finishes a drawn booking, on one of its days or just outside them.
fn compare_finish(ann: TestClient, path: Str, edit expected: Model, edit rng: random.Rng) {
  if expected.bookings.is_empty() { return }
  at = rng.below(expected.bookings.size)
  was = expected.bookings[at]
  last = was.first - 1 + rng.below(was.last - was.first + 3)
  reply = finish(ann, path, was.id, last)
  if expected.finish(at, last) is some(finished) {
    expect reply.json_at("booking") == ann.get("{path}/bookings/{was.id}").body
    compare_hand_back(reply, expected, last + 1, was.last)

    // If it has days left, it's approved just when a request for them would be.
    bad_days = expected.without([was.id]).bad_days(was.line, max(was.first, expected.today), last)
    expect last < expected.today or finished.is_approved == bad_days.is_empty()
  } else {
    expect reply.status() == 400
  }

  for booked in expected.ended + expected.bookings {
    shown = ann.get("{path}/bookings/{booked.id}")
    expect shown.text_at("first_day") == date_text(booked.first)
    expect shown.text_at("last_day") == date_text(booked.last)
    expect (shown.text_at("status") == "approved") == booked.is_approved
  }
}

// ## An earlier version's data

// Runs a scene on these grids, before the server's first start. Their paths are /grids/0 and so on.
fn with_earlier_data(saved: [Model], scene: fn()) {
  scenarios.run(main, autostart: false, () => {
    scenarios.main_host().run_function(() => earlier.save(saved, "ann password"))
    scene()
  })
}

fn after_upgrade(saved: [Model], scene: fn(TestClient)) {
  with_earlier_data(saved, () => {
    start([])
    scene(log_in("ann"))
  })
}

// This many equal lines of 100 MW join junction 0 to junction 1.
fn saved_ladder(count: Size) -> Model {
  rung = Wire { from: 0, to: 1, reactance: 10, limit: 100 }
  Model { junction_count: 2, lines: List.filled(count, rung) }
}

// The first version approved line 2 here, as it tried only both or neither of the listed jobs.
fn with_unsafe_approval() -> Model {
  var rng = random.new(0)
  Model {
    ..draw_model(edit rng, :mesh),
    surpluses: Map.of_pairs([(0, [250, -250, 0]), (1, [90, -90, 0]), (2, [90, -90, 0])]),
    bookings: [
      Booked { id: "a", line: 1, first: 0, last: 1, is_approved: false },
      Booked { id: "b", line: 0, first: 0, last: 1, is_approved: false },
      Booked { id: "c", line: 2, first: 1, last: 1 },
    ],
  }
}

test "an unsafe approval by an earlier version is listed, and doesn't stop new requests" {
  after_upgrade([with_unsafe_approval()], ann => {
    expect ann.get("/grids/0/bookings/c").text_at("status") == "under_review"
    expect book(ann, "/grids/0", "line 3", 2, 2).status() == 201
  })
}

test "an upgrade reconfirms the bookings that only the limit of three had listed" {
  var saved = saved_ladder(12)
  for n in 0..=40 {
    saved.surpluses[n] = if n == 10 { [900, -900] } else { [10, -10] }
  }

  saved.bookings = chain(5).map(job => Booked { ..job, is_approved: false })
  with_earlier_data([copy saved], () => {
    scenarios.main_host().run_function(() => earlier.mark_as_version(1))
    start([])
    expect listed_ids(log_in("ann").get("/grids/0/review"))
      == ["job-06", "job-07", "job-08", "job-09", "job-10"]
  })
}

test "a grid from before there were trips watches no lines, until an analyst says so" {
  saved = Model {
    ..saved_ladder(4),
    surpluses: Map.of(up_to(11), n => (n, [150, -150])),
    bookings: [
      Booked { id: "a", line: 0, first: 2, last: 4 },
      Booked { id: "b", line: 1, first: 4, last: 5 },
      Booked { id: "c", line: 2, first: 8, last: 8 },
    ],
  }

  with_earlier_data([copy saved], () => {
    scenarios.main_host().run_function(() => earlier.mark_as_version(2))
    start([])
    ann = log_in("ann")
    for id in ["a", "b", "c"] {
      expect ann.get("/grids/0/bookings/{id}").text_at("status") == "approved"
    }

    expect ann.get("/grids/0/security").body == setting([], 100)
    lines = up_to(4).map(line => "line {line}")
    expect is_review(watch(ann, "/grids/0", lines, 120), ["c"], ["a", "b"])

    kill()
    start([])
    expect ann.get("/grids/0/security").body == setting(lines, 120)
    expect listed_ids(ann.get("/grids/0/review")) == ["a", "b"]
  })
}

test "a job from before jobs could finish early can, and that outlasts a crash" {
  saved = Model {
    ..saved_ladder(4),
    surpluses: Map.of(up_to(11), n => (n, [150, -150])),
    bookings: [Booked { id: "a", line: 0, first: 2, last: 6 }],
  }

  with_earlier_data([copy saved], () => {
    scenarios.main_host().run_function(() => earlier.mark_as_version(2))
    start([])
    ann = log_in("ann")
    expect finish(ann, "/grids/0", "a", 3).status() == 200

    kill()
    start([])
    shown = ann.get("/grids/0/bookings/a")
    expect shown.text_at("first_day") == date_text(2)
    expect shown.text_at("last_day") == date_text(3)
    expect book(ann, "/grids/0", "line 0", 4, 6).status() == 201
  })
}

test "whatever an earlier version saved, each grid is served as a review leaves it" (seed: u64) {
  var rng = random.new(seed)
  saved = List.filled_by(9, i => draw_busy_model(edit rng, Shape.all[i % 3]))
  after_upgrade(saved, ann => {
    for i in 0..saved.size {
      var expected = copy saved[i]
      expected.review()
      compare_listed(ann, "/grids/{i}", expected, edit rng)

      wanted = Booked { id: "", line: rng.below(expected.lines.size), first: 1, last: 1 }
      compare_request(ann, "/grids/{i}", edit expected, wanted)
    }
  })
}

test "whatever fails during an upgrade, every grid is reviewed before any is served" {
  with_earlier_data(List.filled(2, with_unsafe_approval()), () => {
    // Without `autostart`, the scene doesn't wait for the server to listen.
    simulate(() => {
      start([])
      wait(1s)
    })

    expect scenarios.becomes_true(10s, () => anonymous().get("/healthz").end is :status(200))
    ann = log_in("ann")
    for i in 0..2 {
      expect ann.get("/grids/{i}/review").int_at("bookings.size") == 3
    }
  })
}

test "only the first start after an upgrade reviews the grids" {
  after_upgrade([with_unsafe_approval()], ann => {
    wait(24h)
    kill()
    start([])
    expect ann.get("/grids/0/review").int_at("bookings.size") == 3
    expect is_review(ann.post("/grids/0/review", ""), ["a", "b", "c"], [])
  })
}

// ## Every route

// Changes a member's password to the same one, and returns their new session.
fn renew(member: TestClient, name: Str) -> TestClient {
  as_user(name).with_login(change_password(member, "{name} password", "{name} password"))
}

// The valley, with the customer's name in some of its names, so that a leak of them is recognized.
fn customer_grid(name: Str) -> GridBody {
  var named = GridBody { ..valley, name: "{name} Valley" }
  named.junctions[2] = "{name} farm"
  named.lines[1].name = "{name} middle"
  named.lines[2].name = "{name} south"
  named.lines[3].to = "{name} farm"
  named
}

// The farm is named too, so that the forecast has a text of this customer's that could leak.
fn customer_period(name: Str, first: Int, last: Int, megawatts: Thousandths) -> Text {
  period(first, last, [("dam", megawatts)], [("town", megawatts), ("{name} farm", 0)])
}

// The next two tests find each route by themselves. If one of them can't make a request work, send
// that route one here.
fn set_up_customer(name: Str) -> Customer {
  analyst = renew(sign_up(name), name)
  path = enter(analyst, customer_grid(name))
  planner = add_planner(analyst, path, "{name}-planner")
  spare = add_planner(analyst, path, "{name}-spare")
  _ = forecast(analyst, path, [customer_period(name, 0, 8, 150)])
  _ = planner.get("{path}/forecast/{date_text(1)}")
  _ = planner.get("{path}/flows/{date_text(1)}")
  _ = watch(analyst, path, ["{name} middle"], 200)
  _ = study(planner, path, 1)
  job = job_body("north", 1, 3).put("description", "{name} paints the towers")
  painting = planner.post("{path}/bookings", job.finish()).text_at("id")
  _ = finish(planner, path, painting, 2)

  _ = forecast(analyst, path, [customer_period(name, 19, 20, 150)])
  listed = book(planner, path, "{name} south", 19, 20).text_at("id")
  _ = forecast(analyst, path, [customer_period(name, 20, 20, 210)])
  _ = planner.get("{path}/review/{listed}")
  Customer {
    people: [analyst, planner],
    refused: [
      (planner, "PUT DELETE /grids/:grid_id/team/*"),
      (planner, "POST /grids/:grid_id/forecast"),
      (planner, "PUT /grids/:grid_id/security"),
    ],
    leavers: [(spare, analyst.new_request("DELETE", "{path}/team/{name}-spare", ""))],
  }
}

test "each route keeps teams apart" {
  set_time_limit(5m)

  // An analyst may add any member to their own team, whatever other teams that member is on.
  access_test.run(with_server, set_up_customer, [
    :shared_input("PUT /grids/:grid_id/team/:name", "name"),
  ])
}

test "an outsider can't tell that a grid exists, or what is booked on it" {
  set_time_limit(120s)
  two_worlds.run(with_server, worlds => {
    (ann, bo) = (sign_up("ann"), sign_up("bo"))
    own = enter(bo, valley)
    _ = forecast(bo, own, [to_town(4, 5, 150)])
    entered = worlds.secretly(owner: ann, outsiders: [bo, anonymous()], () => {
      made = post_grid(ann, valley)
      hidden = "/grids/{made.text_at("id")}"
      _ = forecast(ann, hidden, [to_town(4, 5, 150)])
      _ = book(ann, hidden, "north", 4, 5)
      _ = forecast(ann, hidden, [to_town(5, 5, 250)])
      _ = watch(ann, hidden, ["middle"], 120)
      made
    })

    // Neither Bo's own grid, nor asking for Ann's, gives anything away.
    path = "/grids/{entered.text_at("id")}"
    expect book(bo, own, "south", 4, 5).status() == 201
    expect book(bo, own, "middle", 4, 5).status() == 409
    expect book(bo, path, "south", 4, 5).status() == 404
    expect forecast(bo, path, [to_town(4, 4, 90)]).status() == 404
    expect change_password(bo, "ann password", "a new long password").status() == 403
    worlds.also_get([
      "{path}/forecast/{date_text(4)}",
      "{path}/flows/{date_text(4)}",
      "{own}/flows/{date_text(4)}",
      "{path}/trips/{date_text(4)}",
      "{own}/trips/{date_text(4)}",
    ])
  })
}

test "no sequence of requests breaks a rule" (seed: request_search.Seed) {
  set_time_limit(5m)

  // A repeated review saves something only once a listed booking's unsafe days have passed.
  request_search.run(with_server, seed, set_up_customer, except: ["POST /grids/:grid_id/review"])
}
