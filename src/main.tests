// These tests run the real server on a simulated network, disk and clock. Day n is n days after the
// one on which a scene begins.
import random
import tasks
import server/access_test { Customer }
import server/request_search
import server/scenarios { Reply, TestClient, anonymous, as_user, kill, set_disk_fault, start, wait }
import server/two_worlds
import ./comparison {
  Shape, compare_study, draw_busy_model, draw_interlocked_model, draw_model, draw_security,
  draw_surpluses,
}
import ./earlier
import ./grid { Thousandths }
import ./model { Booked, Model, Wire, up_to }
import ./samples { date_text }
import ./scenes/support/bodies {
  GridBody, grid_of_model, ladder_with_weak_c, parallel, period, period_of_model, to_town, valley,
  valley_with_weak_north,
}
import ./scenes/support/compared { compare_listed, compare_request, compare_review }
import ./scenes/support/replies {
  dates_json, flows_of, hands_back, has_trip_problem, has_trips, has_unsafe_days, is_bad, is_review,
  listed_ids, overloaded, trip,
}
import ./scenes/support/requests {
  add_planner, book, change_password, enter, finish, forecast, job_body, log_in, post_grid, setting,
  sign_up, study, watch,
}
import ./scenes/support/set_ups { chain, in_valley, on_grid, on_short_ladder, rungs, with_server }

with scenarios

// ## Cancelling

test "a booking is cancelled by its planner or an analyst, until it has ended" {
  in_valley((ann, bo, path) => {
    cy = add_planner(ann, path, "cy")
    paths =
      [0, 1, 2].map(day => "{path}/bookings/{book(bo, path, "north", day, day).text_at("id")}")
    wait(24h)
    expect ann.delete(paths[0]).text_at("error") == "ended"
    expect cy.delete(paths[1]).status() == 403
    expect bo.delete(paths[1]).status() == 200 and ann.delete(paths[2]).status() == 200
    expect bo.delete(paths[1]).status() == 404
    expect book(cy, path, "south", 1, 2).status() == 201
  })
}

test "cancelling one of an unsafe pair reconfirms the other" {
  in_valley((ann, bo, path) => {
    _ = forecast(ann, path, [to_town(4, 4, 90)])
    ids = ["north", "south"].map(line => book(bo, path, line, 4, 4).text_at("id"))
    expect is_review(forecast(ann, path, [to_town(4, 4, 150)]), [], ids)
    expect bo.get("{path}/review/{ids[0]}").text_at("conflicting_jobs.0.id") == ids[1]
    expect hands_back(bo.delete("{path}/bookings/{ids[0]}"), [ids[1]], [], [])
  })
}

test "cancelling an outage lists another that was safe only during it" {
  on_grid(valley_with_weak_north(), (ann, path) => {
    // With just one other line, the north line takes half of the load, which is too much for it.
    _ = forecast(ann, path, [to_town(4, 4, 90)])
    expect book(ann, path, "south", 4, 4).status() == 409

    ids = ["north", "south"].map(line => book(ann, path, line, 4, 4).text_at("id"))
    expect hands_back(ann.delete("{path}/bookings/{ids[0]}"), [], [ids[1]], [4])
  })
}

test "a request that races a cancellation is approved, or told of the conflict" {
  in_valley((_, bo, path) => {
    id = book(bo, path, "north", 4, 4).text_at("id")
    replies = simulate(only: [], () => tasks.map_index(2, i => {
      if i == 0 { book(bo, path, "south", 4, 4) } else { bo.delete("{path}/bookings/{id}") }
    }))

    expect replies[1].status() == 200
    expect replies[0].status() == 201 or replies[0].text_at("conflicting_jobs.0.id") == id
  })
}

test "a request is tried again if its conflict is cancelled before the refusal is explained" {
  in_valley((_, bo, path) => {
    id = book(bo, path, "north", 4, 4).text_at("id")

    // The request and then the cancellation queue behind a slow write, and are decided together. So
    // the request is refused, and there's nothing left to explain.
    set_disk_fault(:slow(1s))
    keyed = bo.with_header("idempotency-key", "k")
    replies = tasks.map_index(3, i => {
      wait(100ms * i)
      match i {
        0 => book(bo, path, "north", 19, 19)
        1 => book(keyed, path, "south", 4, 4)
        else => bo.delete("{path}/bookings/{id}")
      }
    })

    // The cancellation's review doesn't have the request's booking, which was made after it.
    expect hands_back(replies[2], [replies[0].text_at("id")], [], [])
    expect replies[1].status() == 201
    expect book(keyed, path, "south", 4, 4).body == replies[1].body
    expect bo.get("{path}/bookings").int_at("bookings.size") == 2
  })
}

// ## Finishing early

// The JSON of a booking of several days, with nothing changed but its last day.
fn shortened(booked: Reply, to: Int) -> Text {
  booked.body.replace(booked.text_at("last_day"), date_text(to))
}

test "the days that a job hands back are free at once" {
  on_short_ladder((ann, path) => {
    _ = watch(ann, path, rungs, 120)
    job = job_body("A", 2, 6).put("description", "New insulators")
    booked = ann.post("{path}/bookings", job.finish())
    id = booked.text_at("id")
    expect book(ann, path, "B", 5, 6).status() == 409

    finished = finish(ann, path, id, 4)
    expect finished.status() == 200 and finished.json_at("booking") == shortened(booked, to: 4)
    expect ann.get("{path}/bookings/{id}").body == shortened(booked, to: 4)

    during = ann.get("{path}/flows/{date_text(4)}")
    expect during.json_at("lines.0.is_out") == "true"
    expect flows_of(during) == ["0.000000", "50.000000", "50.000000", "50.000000"]
    expect flows_of(ann.get("{path}/flows/{date_text(5)}")).all(flow => flow == "37.500000")
    expect has_trips(study(ann, path, 5), rungs.map(line => trip(line, "ok")))

    refused = book(ann, path, "B", 4, 5)
    expect refused.status() == 409 and has_trip_problem(refused, 4, "C", [id])
    expect refused.json_at("clear_later") == `{"first_day":"2027-03-06","last_day":"2027-03-07"}`
    expect book(ann, path, "B", 5, 6).status() == 201
  })
}

test "a finished job keeps its place in the list, and can't take its days again" {
  on_short_ladder((ann, path) => {
    first = book(ann, path, "A", 0, 5).text_at("id")
    finished = finish(ann, path, first, 0)
    second = book(ann, path, "A", 1, 5).text_at("id")
    repeated = finish(ann, path, first, 0)
    expect repeated.status() == 200 and repeated.json_at("booking") == finished.json_at("booking")
    expect hands_back(finished, [first], [], []) and hands_back(repeated, [first, second], [], [])
    expect finish(ann, path, first, 1).status() == 400
    expect listed_ids(ann.get("{path}/bookings")) == [first, second]
  })
}

test "a listed job is approved once it hands back its unsafe day" {
  on_short_ladder((ann, path) => {
    id = book(ann, path, "A", 2, 6).text_at("id")
    expect is_review(forecast(ann, path, [to_town(5, 5, 330)]), [], [id])
    expect has_unsafe_days(ann, path, [5])
    expect finish(ann, path, id, 5).text_at("booking.status") == "under_review"
    expect finish(ann, path, id, 4).text_at("booking.status") == "approved"
    expect listed_ids(ann.get("{path}/review")) == [] and has_unsafe_days(ann, path, [])
  })
}

test "a finish needs a booking and one of its days, or it changes nothing" {
  on_short_ladder((ann, path) => {
    booked = book(ann, path, "A", 3, 6)
    id = booked.text_at("id")
    for day in [2, 7, -700_000, 2_000_000] {
      refused = finish(ann, path, id, day)
      expect refused.status() == 400 and refused.text_at("error") == "bad_dates"
    }

    for bad in [`{"last_day": "soon"}`, `{"last_day": "2027-02-30"}`, `{"last_day": null}`, `{}`] {
      expect is_bad(ann.post("{path}/bookings/{id}/finish", bad), "last_day")
    }

    expect finish(ann, path, "unknown", 4).status() == 404
    expect finish(ann, enter(ann, valley), id, 4).status() == 404
    expect ann.get("{path}/bookings/{id}").body == booked.body
  })
}

test "a booking is finished by its planner or an analyst" {
  on_short_ladder((ann, path) => {
    (bo, cy, di) = (add_planner(ann, path, "bo"), add_planner(ann, path, "cy"), sign_up("di"))
    booked = book(bo, path, "A", 2, 8)
    id = booked.text_at("id")
    expect finish(cy, path, id, 7).status() == 403 and finish(di, path, id, 7).status() == 404
    expect cy.post("{path}/bookings/{id}/finish", `{}`).status() == 403
    expect di.post("{path}/bookings/{id}/finish", `{}`).status() == 404
    expect ann.get("{path}/bookings/{id}").body == booked.body

    expect finish(bo, path, id, 7).json_at("booking") == shortened(booked, to: 7)
    expect finish(ann, path, id, 6).text_at("booking.planner") == "bo"

    _ = ann.delete("{path}/team/bo")
    expect finish(bo, path, id, 5).status() == 404
    expect ann.get("{path}/bookings/{id}").body == shortened(booked, to: 6)
  })
}

fn has_ended(reply: Reply) -> Bool { reply.status() == 409 and reply.text_at("error") == "ended" }

test "a job that finished yesterday has ended, and keeps its past days" {
  on_short_ladder((ann, path) => {
    id = book(ann, path, "A", 0, 6).text_at("id")
    expect finish(ann, path, id, -1).status() == 400
    wait(72h)
    expect finish(ann, path, id, 1).status() == 400
    expect finish(ann, path, id, 2).text_at("booking.status") == "approved"
    expect ann.get("{path}/flows/{date_text(2)}").json_at("lines.0.is_out") == "true"
    expect ann.get("{path}/flows/{date_text(3)}").json_at("lines.0.is_out") == "false"

    for day in -1..=7 { expect has_ended(finish(ann, path, id, day)) }
    expect has_ended(ann.post("{path}/bookings/{id}/finish", `{"last_day": "soon"}`))
    expect has_ended(ann.delete("{path}/bookings/{id}"))
    expect book(ann, path, "A", 3, 3).status() == 201
  })
}

test "a listed job that finished yesterday keeps its status, and the other of its pair is approved" {
  on_short_ladder((ann, path) => {
    ids = ["A", "B"].map(line => book(ann, path, line, 0, 3).text_at("id"))
    expect is_review(forecast(ann, path, [to_town(3, 3, 250)]), [], ids)
    wait(24h)
    expect finish(ann, path, ids[0], 0).text_at("booking.status") == "under_review"
    expect ann.get("{path}/bookings/{ids[1]}").text_at("status") == "approved"
    expect listed_ids(ann.get("{path}/review")) == [] and has_unsafe_days(ann, path, [])
  })
}

test "giving the present last day reviews a job, but a refused finish doesn't" {
  on_short_ladder((ann, path) => {
    id = book(ann, path, "A", 0, 3).text_at("id")
    _ = forecast(ann, path, [to_town(0, 0, 330)])
    wait(24h)
    expect finish(ann, path, id, 4).status() == 400
    expect listed_ids(ann.get("{path}/review")) == [id]
    expect finish(ann, path, id, 3).text_at("booking.status") == "approved"
  })
}

test "finishing early lists another planner's job that was safe only during the outage" {
  on_grid(valley_with_weak_north(), (ann, path) => {
    bo = add_planner(ann, path, "bo")
    _ = forecast(ann, path, [to_town(4, 5, 90)])
    on_north = book(bo, path, "north", 4, 5).text_at("id")
    on_south = book(ann, path, "south", 5, 5).text_at("id")
    expect finish(bo, path, on_north, 4).text_at("booking.status") == "approved"
    expect listed_ids(ann.get("{path}/review")) == [on_south] and has_unsafe_days(ann, path, [5])
  })
}

test "of three finishes at once, the earliest day stands" {
  on_short_ladder((ann, path) => {
    booked = book(ann, path, "A", 2, 6)
    id = booked.text_at("id")
    replies = simulate(only: [], () => tasks.map_index(3, i => finish(ann, path, id, 3 + i)))
    for i, reply in replies {
      if i > 0 and reply.status() == 400 { continue }  // An earlier day was saved first.
      expect reply.json_at("booking") == shortened(booked, to: 3 + i)
    }

    expect ann.get("{path}/bookings/{id}").body == shortened(booked, to: 3)
  })
}

test "a request that races a finish is approved, or told of the job as it was" {
  on_short_ladder((ann, path) => {
    id = book(ann, path, "A", 2, 6).text_at("id")
    replies = simulate(only: [], () => tasks.map_index(2, i => {
      if i == 0 { book(ann, path, "A", 5, 6) } else { finish(ann, path, id, 4) }
    }))

    expect replies[1].status() == 200
    expect replies[0].status() == 201
      or replies[0].text_at("conflicting_jobs.0.last_day") == date_text(6)
  })
}

test "whatever fails, a finish and its review are saved together, and a retry gets its answer" {
  on_short_ladder((ann, path) => {
    ids = ["A", "B"].map(line => book(ann, path, line, 0, 3).text_at("id"))
    _ = forecast(ann, path, [to_town(3, 3, 250)])
    wait(24h)
    keyed = ann.with_header("idempotency-key", "k")
    reply = simulate(() => finish(keyed, path, ids[0], 0))
    is_saved = ann.get("{path}/bookings/{ids[0]}").text_at("last_day") == date_text(0)
    expect is_saved == (ann.get("{path}/bookings/{ids[1]}").text_at("status") == "approved")
    expect is_saved or reply.end is not :status(200)
    expect finish(keyed, path, ids[0], 0).text_at("booking.last_day") == date_text(0)
  })
}

// ## Moving a listed job

test "a listed job isn't offered dates that its own cancellation would spoil" {
  on_grid(parallel([(10, 100), (10, 100), (10, 40), (10, 25)]), (ann, path) => {
    _ = forecast(ann, path, [to_town(1, 3, 40)])
    _ = watch(ann, path, ["A"], 100)
    on_c = book(ann, path, "C", 1, 2).text_at("id")
    on_d = book(ann, path, "D", 2, 3).text_at("id")
    expect is_review(forecast(ann, path, [to_town(1, 2, 90)]), [on_d], [on_c])

    why = ann.get("{path}/review/{on_c}")
    expect why.int_at("problems.size") == 1 and why.text_at("problems.0.day") == date_text(1)
    expect why.json_at("problems.0.overloaded_lines") == overloaded(["D"], 30, 25)
    expect why.json_at("clear_earlier") == "null" and why.json_at("clear_later") == "null"

    _ = forecast(ann, path, [to_town(4, 5, 40)])
    expect ann.get("{path}/review/{on_c}").json_at("clear_later") == dates_json(3, 4)
    expect ann.get("{path}/bookings/{on_d}").text_at("status") == "approved"

    expect hands_back(ann.delete("{path}/bookings/{on_c}"), [], [on_d], [1, 2])
    expect book(ann, path, "C", 2, 3).status() == 409
    expect book(ann, path, "C", 3, 4).status() == 201
  })
}

test "a listed job is offered dates that its own cancellation would clear" {
  on_grid(ladder_with_weak_c(), (ann, path) => {
    _ = forecast(ann, path, [to_town(1, 9, 90)])
    on_c = book(ann, path, "C", 1, 9).text_at("id")
    on_b = book(ann, path, "B", 1, 2).text_at("id")
    expect is_review(forecast(ann, path, [to_town(1, 1, 150)]), [], [on_c, on_b])

    why = ann.get("{path}/review/{on_b}")
    expect why.int_at("problems.size") == 2
    expect why.json_at("problems.0.overloaded_lines") == overloaded(["A"], 150, 100)
    expect why.json_at("problems.1.overloaded_lines") == overloaded(["C"], 45, 40)
    expect why.json_at("clear_earlier") == "null" and why.json_at("clear_later") == dates_json(2, 3)
    expect listed_ids(ann.get("{path}/review")) == [on_c, on_b]

    expect hands_back(ann.delete("{path}/bookings/{on_b}"), [on_c], [], [])
    expect book(ann, path, "B", 2, 3).status() == 201
  })
}

// This asks the server itself what it would approve, so it shares no belief with the code or the
// model.
test "once a listed job is cancelled, the nearest dates approved are those suggested" (seed: u64) {
  set_time_limit(120s)
  with_server(() => {
    var rng = random.new(seed)
    ann = sign_up("ann")
    for _ in 0..20 {
      var drawn = draw_interlocked_model(edit rng, days: 6)
      if rng.below(4) == 0 { draw_security(edit rng, edit drawn) }
      path = enter_drawn(ann, edit drawn)
      job = rng.choice(drawn.bookings.filter(booked => not booked.is_approved)) else continue
      follow_advice(ann, path, job, [-1, 1][rng.below(2)])
    }
  })
}

// Enters a model's grid and returns its path. The jobs are booked while no power flows, so that
// they're all approved, and the model is given their ids. Its setting and its forecast come last.
fn enter_drawn(ann: TestClient, edit drawn: Model) -> Text {
  path = enter(ann, grid_of_model(drawn))
  idle = List.filled(drawn.junction_count, 0)
  _ = forecast(ann, path, drawn.surpluses.map((day, _) => period_of_model(day, day, idle)))
  for edit job in drawn.bookings {
    job.id = book(ann, path, "line {job.line}", job.first, job.last).text_at("id")
  }

  _ = watch(ann, path, drawn.watched.map(line => "line {line}"), drawn.emergency_percent)
  periods = drawn.surpluses.map((day, surpluses) => period_of_model(day, day, surpluses))
  compare_review(forecast(ann, path, periods), edit drawn)
  path
}

// Cancels the job, and requests dates further and further away in a direction, which is 1 or -1.
fn follow_advice(ann: TestClient, path: Str, job: Booked, direction: Int) {
  why = ann.get("{path}/review/{job.id}")
  suggested = why.json_at(if direction < 0 { "clear_earlier" } else { "clear_later" })
  expect ann.delete("{path}/bookings/{job.id}").status() == 200
  for distance in 1..6 {
    (first, last) = (job.first + distance * direction, job.last + distance * direction)
    if book(ann, path, "line {job.line}", first, last).status() == 201 {
      expect suggested == dates_json(first, last)
      return
    }
  }

  expect suggested == "null"
}

// ## Against a model

test "the server agrees with a plain model of parallel lines" (seed: u64) {
  set_time_limit(120s)
  compare_with_model(seed, :parallel)
}

test "the server agrees with a plain model of a mesh" (seed: u64, is_drawn: Bool) {
  set_time_limit(120s)
  compare_with_model(seed, if is_drawn { :drawn } else { :mesh })
}

test "the server agrees with a plain model as the watched lines change" (seed: u64, shape: Shape) {
  set_time_limit(120s)
  compare_with_model(seed, shape, is_watched: true)
}

fn compare_with_model(seed: u64, shape: Shape, is_watched: Bool = false) {
  with_server(() => {
    var rng = random.new(seed)
    var expected = draw_model(edit rng, shape)
    ann = sign_up("ann")
    path = enter(ann, grid_of_model(expected))
    for _ in 0..70 {
      first = expected.today + rng.below(6)
      last = first + rng.below(3)
      match rng.below(14) {
        0..=5 => {
          wanted = Booked { id: "", line: rng.below(expected.lines.size), first, last }
          compare_request(ann, path, edit expected, wanted)
        }
        6..=9 => {
          surpluses = draw_surpluses(edit rng, expected.junction_count)
          for day in first..=last + 3 { expected.surpluses[day] = surpluses }
          changed = forecast(ann, path, [period_of_model(first, last + 3, surpluses)])
          compare_review(changed, edit expected)
        }
        10 => if not expected.bookings.is_empty() {
          cancelled = expected.bookings.remove(rng.below(expected.bookings.size))
          reply = ann.delete("{path}/bookings/{cancelled.id}")
          expected.review()
          compare_hand_back(reply, expected, cancelled.first, cancelled.last)
        }
        11 | 12 => compare_finish(ann, path, edit expected, edit rng)
        else => {
          wait(24h)
          expected.pass_day()
        }
      }

      if is_watched { compare_trips(ann, path, edit expected, first, edit rng) }
      compare_listed(ann, path, expected, edit rng)
    }
  })
}

// Changes the setting now and then, and compares the day's study.
fn compare_trips(ann: TestClient, path: Str, edit expected: Model, day: Int, edit rng: random.Rng) {
  if rng.below(6) == 0 {
    draw_security(edit rng, edit expected)
    names = expected.watched.reversed().map(line => "line {line}")
    compare_review(watch(ann, path, names, expected.emergency_percent), edit expected)
  }

  shown = study(ann, path, day)
  if expected.surpluses.has(day) {
    compare_study(shown.body, expected, day)
  } else {
    expect shown.status() == 404
  }
}

fn compare_hand_back(reply: Reply, expected: Model, first: Int, last: Int) {
  days = expected.unsafe_freed_days(first, last)
  expect hands_back(reply, expected.ids(is_approved: true), expected.ids(is_approved: false), days)
  expect reply.int_at("for_review.size") == 0 or not expected.unsafe_days().is_empty()
}

// Finishes a drawn booking, on one of its days or just outside them.
fn compare_finish(ann: TestClient, path: Str, edit expected: Model, edit rng: random.Rng) {
  if expected.bookings.is_empty() { return }
  at = rng.below(expected.bookings.size)
  was = expected.bookings[at]
  last = was.first - 1 + rng.below(was.last - was.first + 3)
  reply = finish(ann, path, was.id, last)
  if expected.finish(at, last) is some(finished) {
    expect reply.json_at("booking") == ann.get("{path}/bookings/{was.id}").body
    compare_hand_back(reply, expected, last + 1, was.last)

    // If it has days left, it's approved just when a request for them would be.
    bad_days = expected.without([was.id]).bad_days(was.line, max(was.first, expected.today), last)
    expect last < expected.today or finished.is_approved == bad_days.is_empty()
  } else {
    expect reply.status() == 400
  }

  for booked in expected.ended + expected.bookings {
    shown = ann.get("{path}/bookings/{booked.id}")
    expect shown.text_at("first_day") == date_text(booked.first)
    expect shown.text_at("last_day") == date_text(booked.last)
    expect (shown.text_at("status") == "approved") == booked.is_approved
  }
}

// ## An earlier version's data

// Runs a scene on these grids, before the server's first start. Their paths are /grids/0 and so on.
fn with_earlier_data(saved: [Model], scene: fn()) {
  scenarios.run(main, autostart: false, () => {
    scenarios.main_host().run_function(() => earlier.save(saved, "ann password"))
    scene()
  })
}

fn after_upgrade(saved: [Model], scene: fn(TestClient)) {
  with_earlier_data(saved, () => {
    start([])
    scene(log_in("ann"))
  })
}

// This many equal lines of 100 MW join junction 0 to junction 1.
fn saved_ladder(count: Size) -> Model {
  rung = Wire { from: 0, to: 1, reactance: 10, limit: 100 }
  Model { junction_count: 2, lines: List.filled(count, rung) }
}

// The first version approved line 2 here, as it tried only both or neither of the listed jobs.
fn with_unsafe_approval() -> Model {
  var rng = random.new(0)
  Model {
    ..draw_model(edit rng, :mesh),
    surpluses: Map.of_pairs([(0, [250, -250, 0]), (1, [90, -90, 0]), (2, [90, -90, 0])]),
    bookings: [
      Booked { id: "a", line: 1, first: 0, last: 1, is_approved: false },
      Booked { id: "b", line: 0, first: 0, last: 1, is_approved: false },
      Booked { id: "c", line: 2, first: 1, last: 1 },
    ],
  }
}

test "an unsafe approval by an earlier version is listed, and doesn't stop new requests" {
  after_upgrade([with_unsafe_approval()], ann => {
    expect ann.get("/grids/0/bookings/c").text_at("status") == "under_review"
    expect book(ann, "/grids/0", "line 3", 2, 2).status() == 201
  })
}

test "an upgrade reconfirms the bookings that only the limit of three had listed" {
  var saved = saved_ladder(12)
  for n in 0..=40 {
    saved.surpluses[n] = if n == 10 { [900, -900] } else { [10, -10] }
  }

  saved.bookings = chain(5).map(job => Booked { ..job, is_approved: false })
  with_earlier_data([copy saved], () => {
    scenarios.main_host().run_function(() => earlier.mark_as_version(1))
    start([])
    expect listed_ids(log_in("ann").get("/grids/0/review"))
      == ["job-06", "job-07", "job-08", "job-09", "job-10"]
  })
}

test "a grid from before there were trips watches no lines, until an analyst says so" {
  saved = Model {
    ..saved_ladder(4),
    surpluses: Map.of(up_to(11), n => (n, [150, -150])),
    bookings: [
      Booked { id: "a", line: 0, first: 2, last: 4 },
      Booked { id: "b", line: 1, first: 4, last: 5 },
      Booked { id: "c", line: 2, first: 8, last: 8 },
    ],
  }

  with_earlier_data([copy saved], () => {
    scenarios.main_host().run_function(() => earlier.mark_as_version(2))
    start([])
    ann = log_in("ann")
    for id in ["a", "b", "c"] {
      expect ann.get("/grids/0/bookings/{id}").text_at("status") == "approved"
    }

    expect ann.get("/grids/0/security").body == setting([], 100)
    lines = up_to(4).map(line => "line {line}")
    expect is_review(watch(ann, "/grids/0", lines, 120), ["c"], ["a", "b"])

    kill()
    start([])
    expect ann.get("/grids/0/security").body == setting(lines, 120)
    expect listed_ids(ann.get("/grids/0/review")) == ["a", "b"]
  })
}

test "a job from before jobs could finish early can, and that outlasts a crash" {
  saved = Model {
    ..saved_ladder(4),
    surpluses: Map.of(up_to(11), n => (n, [150, -150])),
    bookings: [Booked { id: "a", line: 0, first: 2, last: 6 }],
  }

  with_earlier_data([copy saved], () => {
    scenarios.main_host().run_function(() => earlier.mark_as_version(2))
    start([])
    ann = log_in("ann")
    expect finish(ann, "/grids/0", "a", 3).status() == 200

    kill()
    start([])
    shown = ann.get("/grids/0/bookings/a")
    expect shown.text_at("first_day") == date_text(2)
    expect shown.text_at("last_day") == date_text(3)
    expect book(ann, "/grids/0", "line 0", 4, 6).status() == 201
  })
}

test "whatever an earlier version saved, each grid is served as a review leaves it" (seed: u64) {
  var rng = random.new(seed)
  saved = List.filled_by(9, i => draw_busy_model(edit rng, Shape.all[i % 3]))
  after_upgrade(saved, ann => {
    for i in 0..saved.size {
      var expected = copy saved[i]
      expected.review()
      compare_listed(ann, "/grids/{i}", expected, edit rng)

      wanted = Booked { id: "", line: rng.below(expected.lines.size), first: 1, last: 1 }
      compare_request(ann, "/grids/{i}", edit expected, wanted)
    }
  })
}

test "whatever fails during an upgrade, every grid is reviewed before any is served" {
  with_earlier_data(List.filled(2, with_unsafe_approval()), () => {
    // Without `autostart`, the scene doesn't wait for the server to listen.
    simulate(() => {
      start([])
      wait(1s)
    })

    expect scenarios.becomes_true(10s, () => anonymous().get("/healthz").end is :status(200))
    ann = log_in("ann")
    for i in 0..2 {
      expect ann.get("/grids/{i}/review").int_at("bookings.size") == 3
    }
  })
}

test "only the first start after an upgrade reviews the grids" {
  after_upgrade([with_unsafe_approval()], ann => {
    wait(24h)
    kill()
    start([])
    expect ann.get("/grids/0/review").int_at("bookings.size") == 3
    expect is_review(ann.post("/grids/0/review", ""), ["a", "b", "c"], [])
  })
}

// ## Every route

// Changes a member's password to the same one, and returns their new session.
fn renew(member: TestClient, name: Str) -> TestClient {
  as_user(name).with_login(change_password(member, "{name} password", "{name} password"))
}

// The valley, with the customer's name in some of its names, so that a leak of them is recognized.
fn customer_grid(name: Str) -> GridBody {
  var named = GridBody { ..valley, name: "{name} Valley" }
  named.junctions[2] = "{name} farm"
  named.lines[1].name = "{name} middle"
  named.lines[2].name = "{name} south"
  named.lines[3].to = "{name} farm"
  named
}

// The farm is named too, so that the forecast has a text of this customer's that could leak.
fn customer_period(name: Str, first: Int, last: Int, megawatts: Thousandths) -> Text {
  period(first, last, [("dam", megawatts)], [("town", megawatts), ("{name} farm", 0)])
}

// The next two tests find each route by themselves. If one of them can't make a request work, send
// that route one here.
fn set_up_customer(name: Str) -> Customer {
  analyst = renew(sign_up(name), name)
  path = enter(analyst, customer_grid(name))
  planner = add_planner(analyst, path, "{name}-planner")
  spare = add_planner(analyst, path, "{name}-spare")
  _ = forecast(analyst, path, [customer_period(name, 0, 8, 150)])
  _ = planner.get("{path}/forecast/{date_text(1)}")
  _ = planner.get("{path}/flows/{date_text(1)}")
  _ = watch(analyst, path, ["{name} middle"], 200)
  _ = study(planner, path, 1)
  job = job_body("north", 1, 3).put("description", "{name} paints the towers")
  painting = planner.post("{path}/bookings", job.finish()).text_at("id")
  _ = finish(planner, path, painting, 2)

  _ = forecast(analyst, path, [customer_period(name, 19, 20, 150)])
  listed = book(planner, path, "{name} south", 19, 20).text_at("id")
  _ = forecast(analyst, path, [customer_period(name, 20, 20, 210)])
  _ = planner.get("{path}/review/{listed}")
  Customer {
    people: [analyst, planner],
    refused: [
      (planner, "PUT DELETE /grids/:grid_id/team/*"),
      (planner, "POST /grids/:grid_id/forecast"),
      (planner, "PUT /grids/:grid_id/security"),
    ],
    leavers: [(spare, analyst.new_request("DELETE", "{path}/team/{name}-spare", ""))],
  }
}

test "each route keeps teams apart" {
  set_time_limit(5m)

  // An analyst may add any member to their own team, whatever other teams that member is on.
  access_test.run(with_server, set_up_customer, [
    :shared_input("PUT /grids/:grid_id/team/:name", "name"),
  ])
}

test "an outsider can't tell that a grid exists, or what is booked on it" {
  set_time_limit(120s)
  two_worlds.run(with_server, worlds => {
    (ann, bo) = (sign_up("ann"), sign_up("bo"))
    own = enter(bo, valley)
    _ = forecast(bo, own, [to_town(4, 5, 150)])
    entered = worlds.secretly(owner: ann, outsiders: [bo, anonymous()], () => {
      made = post_grid(ann, valley)
      hidden = "/grids/{made.text_at("id")}"
      _ = forecast(ann, hidden, [to_town(4, 5, 150)])
      _ = book(ann, hidden, "north", 4, 5)
      _ = forecast(ann, hidden, [to_town(5, 5, 250)])
      _ = watch(ann, hidden, ["middle"], 120)
      made
    })

    // Neither Bo's own grid, nor asking for Ann's, gives anything away.
    path = "/grids/{entered.text_at("id")}"
    expect book(bo, own, "south", 4, 5).status() == 201
    expect book(bo, own, "middle", 4, 5).status() == 409
    expect book(bo, path, "south", 4, 5).status() == 404
    expect forecast(bo, path, [to_town(4, 4, 90)]).status() == 404
    expect change_password(bo, "ann password", "a new long password").status() == 403
    worlds.also_get([
      "{path}/forecast/{date_text(4)}",
      "{path}/flows/{date_text(4)}",
      "{own}/flows/{date_text(4)}",
      "{path}/trips/{date_text(4)}",
      "{own}/trips/{date_text(4)}",
    ])
  })
}

test "no sequence of requests breaks a rule" (seed: request_search.Seed) {
  set_time_limit(5m)

  // A repeated review saves something only once a listed booking's unsafe days have passed.
  request_search.run(with_server, seed, set_up_customer, except: ["POST /grids/:grid_id/review"])
}
