// The requests that scenes make. `path` is a grid's, and day n is n days after a scene begins.
import json
import server/scenarios { Reply, TestClient, anonymous, as_user }
import /src/samples { date_text }
import ./bodies { GridBody, forecast_body }

// ## Members

// A member's password is their name and " password".
pub fn sign_up(name: Str) -> TestClient {
  as_user(name).with_login(anonymous().post("/join", "name={name}&password={name}+password", :form))
}

pub fn log_in(name: Str) -> TestClient {
  as_user(name)
    .with_login(anonymous().post("/login", "name={name}&password={name}+password", :form))
}

pub fn send_login(path: Str, name: Str, password: Str) -> Reply {
  anonymous().post(path, json.object().put("name", name).put("password", password).finish())
}

pub fn change_password(member: TestClient, from: Str, to: Str) -> Reply {
  member.post("/password", json.object().put("old_password", from).put("new_password", to).finish())
}

// ## Grids

pub fn post_grid(member: TestClient, body: GridBody) -> Reply {
  member.post("/grids", json.encode(body))
}

// Returns the new grid's path.
pub fn enter(analyst: TestClient, body: GridBody) -> Text {
  "/grids/{post_grid(analyst, body).text_at("id")}"
}

pub fn add_planner(analyst: TestClient, path: Str, name: Str) -> TestClient {
  planner = sign_up(name)
  expect analyst.put("{path}/team/{name}", `{"role":"planner"}`).status() == 200
  planner
}

pub fn forecast(analyst: TestClient, path: Str, periods: [Text]) -> Reply {
  analyst.post("{path}/forecast", forecast_body(periods))
}

pub fn setting(lines: [Text], percent: Int) -> Text {
  json.object().put("watched_lines", lines).put("emergency_percent", percent).finish()
}

pub fn watch(analyst: TestClient, path: Str, lines: [Text], percent: Int) -> Reply {
  analyst.put("{path}/security", setting(lines, percent))
}

pub fn study(client: TestClient, path: Str, day: Int) -> Reply {
  client.get("{path}/trips/{date_text(day)}")
}

// ## Bookings

pub fn job_body(line: Str, first: Int, last: Int) -> json.Writer {
  json.object()
    .put("line", line)
    .put("first_day", date_text(first))
    .put("last_day", date_text(last))
}

pub fn book(planner: TestClient, path: Str, line: Str, first: Int, last: Int) -> Reply {
  planner.post("{path}/bookings", job_body(line, first, last).finish())
}

pub fn finish(planner: TestClient, path: Str, id: Str, day: Int) -> Reply {
  body = json.object().put("last_day", date_text(day)).finish()
  planner.post("{path}/bookings/{id}/finish", body)
}
