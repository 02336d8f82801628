// What has to hold of every route, including those that are added later.
import server/access_test { Customer }
import server/request_search
import server/scenarios { TestClient, anonymous, as_user }
import server/two_worlds
import /src/grid { Thousandths }
import /src/samples { date_text }
import ./support/bodies { GridBody, period, to_town, valley }
import ./support/requests {
  add_planner, book, change_password, enter, finish, forecast, job_body, post_grid, sign_up, study,
  watch,
}
import ./support/set_ups { with_server }

with scenarios

// Changes a member's password to the same one, and returns their new session.
fn renew(member: TestClient, name: Str) -> TestClient {
  as_user(name).with_login(change_password(member, "{name} password", "{name} password"))
}

// The valley, with the customer's name in some of its names, so that a leak of them is recognized.
fn customer_grid(name: Str) -> GridBody {
  var named = GridBody { ..valley, name: "{name} Valley" }
  named.junctions[2] = "{name} farm"
  named.lines[1].name = "{name} middle"
  named.lines[2].name = "{name} south"
  named.lines[3].to = "{name} farm"
  named
}

// The farm is named too, so that the forecast has a text of this customer's that could leak.
fn customer_period(name: Str, first: Int, last: Int, megawatts: Thousandths) -> Text {
  period(first, last, [("dam", megawatts)], [("town", megawatts), ("{name} farm", 0)])
}

// The next two tests find each route by themselves. If one of them can't make a request work, send
// that route one here.
fn set_up_customer(name: Str) -> Customer {
  analyst = renew(sign_up(name), name)
  path = enter(analyst, customer_grid(name))
  planner = add_planner(analyst, path, "{name}-planner")
  spare = add_planner(analyst, path, "{name}-spare")
  _ = forecast(analyst, path, [customer_period(name, 0, 8, 150)])
  _ = planner.get("{path}/forecast/{date_text(1)}")
  _ = planner.get("{path}/flows/{date_text(1)}")
  _ = watch(analyst, path, ["{name} middle"], 200)
  _ = study(planner, path, 1)
  job = job_body("north", 1, 3).put("description", "{name} paints the towers")
  painting = planner.post("{path}/bookings", job.finish()).text_at("id")
  _ = finish(planner, path, painting, 2)

  _ = forecast(analyst, path, [customer_period(name, 19, 20, 150)])
  listed = book(planner, path, "{name} south", 19, 20).text_at("id")
  _ = forecast(analyst, path, [customer_period(name, 20, 20, 210)])
  _ = planner.get("{path}/review/{listed}")
  Customer {
    people: [analyst, planner],
    refused: [
      (planner, "PUT DELETE /grids/:grid_id/team/*"),
      (planner, "POST /grids/:grid_id/forecast"),
      (planner, "PUT /grids/:grid_id/security"),
    ],
    leavers: [(spare, analyst.new_request("DELETE", "{path}/team/{name}-spare", ""))],
  }
}

test "each route keeps teams apart" {
  set_time_limit(5m)

  // An analyst may add any member to their own team, whatever other teams that member is on.
  access_test.run(with_server, set_up_customer, [
    :shared_input("PUT /grids/:grid_id/team/:name", "name"),
  ])
}

test "an outsider can't tell that a grid exists, or what is booked on it" {
  set_time_limit(120s)
  two_worlds.run(with_server, worlds => {
    (ann, bo) = (sign_up("ann"), sign_up("bo"))
    own = enter(bo, valley)
    _ = forecast(bo, own, [to_town(4, 5, 150)])
    entered = worlds.secretly(owner: ann, outsiders: [bo, anonymous()], () => {
      made = post_grid(ann, valley)
      hidden = "/grids/{made.text_at("id")}"
      _ = forecast(ann, hidden, [to_town(4, 5, 150)])
      _ = book(ann, hidden, "north", 4, 5)
      _ = forecast(ann, hidden, [to_town(5, 5, 250)])
      _ = watch(ann, hidden, ["middle"], 120)
      made
    })

    // Neither Bo's own grid, nor asking for Ann's, gives anything away.
    path = "/grids/{entered.text_at("id")}"
    expect book(bo, own, "south", 4, 5).status() == 201
    expect book(bo, own, "middle", 4, 5).status() == 409
    expect book(bo, path, "south", 4, 5).status() == 404
    expect forecast(bo, path, [to_town(4, 4, 90)]).status() == 404
    expect change_password(bo, "ann password", "a new long password").status() == 403
    worlds.also_get([
      "{path}/forecast/{date_text(4)}",
      "{path}/flows/{date_text(4)}",
      "{own}/flows/{date_text(4)}",
      "{path}/trips/{date_text(4)}",
      "{own}/trips/{date_text(4)}",
    ])
  })
}

test "no sequence of requests breaks a rule" (seed: request_search.Seed) {
  set_time_limit(5m)

  // A repeated review saves something only once a listed booking's unsafe days have passed.
  request_search.run(with_server, seed, set_up_customer, except: ["POST /grids/:grid_id/review"])
}
