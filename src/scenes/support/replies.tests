// Reading the server's replies, and writing what they should say.
import json
import server/scenarios { Reply, TestClient }
import /src/explanation { Flow }
import /src/grid { Thousandths }
import /src/samples { date_text }

pub fn is_bad(reply: Reply, field: Str) -> Bool {
  reply.status() == 400 and reply.text_at("field") == field
}

// The id of each item in one of the reply's lists.
pub fn ids_at(reply: Reply, list: Str) -> List<Text> {
  List.filled_by(reply.int_at("{list}.size"), i => reply.text_at("{list}.{i}.id"))
}

// The JSON of a suggestion.
pub fn dates_json(first: Int, last: Int) -> Text {
  json.object().put("first_day", date_text(first)).put("last_day", date_text(last)).finish()
}

pub fn flows_of(reply: Reply) -> List<Text> {
  List.filled_by(4, i => reply.json_at("lines.{i}.flow_mw"))
}

// ## Reviews

pub fn is_review(reply: Reply, reconfirmed: [Text], for_review: [Text]) -> Bool {
  reply.body == json.object().put("reconfirmed", reconfirmed).put("for_review", for_review).finish()
}

// Whether a cancellation's answer is just these, or a finish's is just these after its booking.
pub fn hands_back(
  reply: Reply,
  reconfirmed: [Text],
  for_review: [Text],
  unsafe_days: [Int],
) -> Bool {
  lists = json.object()
    .put("reconfirmed", reconfirmed)
    .put("for_review", for_review)
    .put("unsafe_freed_days", unsafe_days.map(n => date_text(n)))
    .finish()
  reply.body == lists or reply.body == "\{\"booking\":{reply.json_at("booking")},{lists[1..]}"
}

pub fn listed_ids(reply: Reply) -> List<Text> { ids_at(reply, "bookings") }

pub fn has_unsafe_days(ann: TestClient, path: Str, days: [Int]) -> Bool {
  ann.get("{path}/review").json_at("unsafe_days") == json.encode(days.map(n => date_text(n)))
}

// ## Overloads and trips

// The JSON for lines that have the same flow and the same limit.
pub fn overloaded(lines: [Text], flow: Flow, limit: Thousandths) -> Text {
  entries = lines.map(line => {
    json.object().put("line", line).put("flow_mw", flow).put("limit_mw", limit).finish()
  })

  "[{entries.join(",")}]"
}

pub fn trip(line: Str, verdict: Str, overloads: Str = "[]", disconnected: [Text] = []) -> Text {
  "\{\"line\":\"{line}\",\"result\":\"{verdict}\","
    + "\"overloaded_lines\":{overloads},\"disconnected\":{json.encode(disconnected)}}"
}

pub fn has_trips(reply: Reply, trips: [Text]) -> Bool {
  reply.json_at("trips") == "[{trips.join(",")}]"
}

pub fn has_trip_problem(reply: Reply, day: Int, line: Str, conflicts: [Text]) -> Bool {
  reply.int_at("problems.size") == 1
    and reply.text_at("problems.0.day") == date_text(day)
    and reply.text_at("problems.0.reason") == "trip"
    and reply.text_at("problems.0.tripped_line") == line
    and reply.json_at("problems.0.conflicts") == json.encode(conflicts)
}
