// Starting on an earlier version's data.
import random
import server/scenarios { TestClient, anonymous, kill, start, wait }
import /src/comparison { Shape, draw_busy_model, draw_model }
import /src/earlier
import /src/main
import /src/model { Booked, Model, Wire, up_to }
import /src/samples { date_text }
import ./support/compared { compare_listed, compare_request }
import ./support/replies { is_review, listed_ids }
import ./support/requests { book, finish, log_in, setting, watch }
import ./support/set_ups { chain }

with scenarios

// Runs a scene on these grids, before the server's first start. Their paths are /grids/0 and so on.
fn with_earlier_data(saved: [Model], scene: fn()) {
  scenarios.run(main.main, autostart: false, () => {
    scenarios.main_host().run_function(() => earlier.save(saved, "ann password"))
    scene()
  })
}

fn after_upgrade(saved: [Model], scene: fn(TestClient)) {
  with_earlier_data(saved, () => {
    start([])
    scene(log_in("ann"))
  })
}

// This many equal lines of 100 MW join junction 0 to junction 1.
fn saved_ladder(count: Size) -> Model {
  rung = Wire { from: 0, to: 1, reactance: 10, limit: 100 }
  Model { junction_count: 2, lines: List.filled(count, rung) }
}

// The first version approved line 2 here, as it tried only both or neither of the listed jobs.
fn with_unsafe_approval() -> Model {
  var rng = random.new(0)
  Model {
    ..draw_model(edit rng, :mesh),
    surpluses: Map.of_pairs([(0, [250, -250, 0]), (1, [90, -90, 0]), (2, [90, -90, 0])]),
    bookings: [
      Booked { id: "a", line: 1, first: 0, last: 1, is_approved: false },
      Booked { id: "b", line: 0, first: 0, last: 1, is_approved: false },
      Booked { id: "c", line: 2, first: 1, last: 1 },
    ],
  }
}

test "an unsafe approval by an earlier version is listed, and doesn't stop new requests" {
  after_upgrade([with_unsafe_approval()], ann => {
    expect ann.get("/grids/0/bookings/c").text_at("status") == "under_review"
    expect book(ann, "/grids/0", "line 3", 2, 2).status() == 201
  })
}

test "an upgrade reconfirms the bookings that only the limit of three had listed" {
  var saved = saved_ladder(12)
  for n in 0..=40 {
    saved.surpluses[n] = if n == 10 { [900, -900] } else { [10, -10] }
  }

  saved.bookings = chain(5).map(job => Booked { ..job, is_approved: false })
  with_earlier_data([copy saved], () => {
    scenarios.main_host().run_function(() => earlier.mark_as_version(1))
    start([])
    expect listed_ids(log_in("ann").get("/grids/0/review"))
      == ["job-06", "job-07", "job-08", "job-09", "job-10"]
  })
}

test "a grid from before there were trips watches no lines, until an analyst says so" {
  saved = Model {
    ..saved_ladder(4),
    surpluses: Map.of(up_to(11), n => (n, [150, -150])),
    bookings: [
      Booked { id: "a", line: 0, first: 2, last: 4 },
      Booked { id: "b", line: 1, first: 4, last: 5 },
      Booked { id: "c", line: 2, first: 8, last: 8 },
    ],
  }

  with_earlier_data([copy saved], () => {
    scenarios.main_host().run_function(() => earlier.mark_as_version(2))
    start([])
    ann = log_in("ann")
    for id in ["a", "b", "c"] {
      expect ann.get("/grids/0/bookings/{id}").text_at("status") == "approved"
    }

    expect ann.get("/grids/0/security").body == setting([], 100)
    lines = up_to(4).map(line => "line {line}")
    expect is_review(watch(ann, "/grids/0", lines, 120), ["c"], ["a", "b"])

    kill()
    start([])
    expect ann.get("/grids/0/security").body == setting(lines, 120)
    expect listed_ids(ann.get("/grids/0/review")) == ["a", "b"]
  })
}

test "a job from before jobs could finish early can, and that outlasts a crash" {
  saved = Model {
    ..saved_ladder(4),
    surpluses: Map.of(up_to(11), n => (n, [150, -150])),
    bookings: [Booked { id: "a", line: 0, first: 2, last: 6 }],
  }

  with_earlier_data([copy saved], () => {
    scenarios.main_host().run_function(() => earlier.mark_as_version(2))
    start([])
    ann = log_in("ann")
    expect finish(ann, "/grids/0", "a", 3).status() == 200

    kill()
    start([])
    shown = ann.get("/grids/0/bookings/a")
    expect shown.text_at("first_day") == date_text(2)
    expect shown.text_at("last_day") == date_text(3)
    expect book(ann, "/grids/0", "line 0", 4, 6).status() == 201
  })
}

test "whatever an earlier version saved, each grid is served as a review leaves it" (seed: u64) {
  var rng = random.new(seed)
  saved = List.filled_by(9, i => draw_busy_model(edit rng, Shape.all[i % 3]))
  after_upgrade(saved, ann => {
    for i in 0..saved.size {
      var expected = copy saved[i]
      expected.review()
      compare_listed(ann, "/grids/{i}", expected, edit rng)

      wanted = Booked { id: "", line: rng.below(expected.lines.size), first: 1, last: 1 }
      compare_request(ann, "/grids/{i}", edit expected, wanted)
    }
  })
}

test "whatever fails during an upgrade, every grid is reviewed before any is served" {
  with_earlier_data(List.filled(2, with_unsafe_approval()), () => {
    // Without `autostart`, the scene doesn't wait for the server to listen.
    simulate(() => {
      start([])
      wait(1s)
    })

    expect scenarios.becomes_true(10s, () => anonymous().get("/healthz").end is :status(200))
    ann = log_in("ann")
    for i in 0..2 {
      expect ann.get("/grids/{i}/review").int_at("bookings.size") == 3
    }
  })
}

test "only the first start after an upgrade reviews the grids" {
  after_upgrade([with_unsafe_approval()], ann => {
    wait(24h)
    kill()
    start([])
    expect ann.get("/grids/0/review").int_at("bookings.size") == 3
    expect is_review(ann.post("/grids/0/review", ""), ["a", "b", "c"], [])
  })
}
