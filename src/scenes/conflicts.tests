// Which jobs a refusal asks to move.
import json
import server/scenarios { Reply }
import ./support/bodies { parallel, to_town }
import ./support/replies { overloaded }
import ./support/requests { book, forecast }
import ./support/set_ups { on_grid }

with scenarios

fn names_just(refused: Reply, id: Text) -> Bool {
  refused.status() == 409
    and refused.json_at("problems.0.conflicts") == json.encode([id])
    and refused.int_at("conflicting_jobs.size") == 1
    and refused.text_at("conflicting_jobs.0.id") == id
}

test "a refusal names the newest job that could give way" {
  on_grid(parallel([(10, 100), (10, 35), (10, 100), (10, 100), (10, 100)]), (ann, path) => {
    _ = forecast(ann, path, [to_town(1, 1, 120)])
    ids = ["A", "B", "C"].map(line => book(ann, path, line, 1, 1).text_at("id"))

    refused = book(ann, path, "D", 1, 1)
    expect refused.json_at("problems.0.overloaded_lines") == overloaded(["E"], 120, 100)
    expect names_just(refused, ids[2])

    second = book(ann, path, "A", 1, 1)
    expect second.text_at("problems.0.reason") == "line_booked" and names_just(second, ids[0])
  })
}

test "a refusal doesn't name two jobs where one would do" {
  on_grid(parallel([(5, 200), (5, 200), (10, 100), (10, 100), (5, 200), (10, 50)]), (ann, path) => {
    _ = forecast(ann, path, [to_town(1, 1, 150)])
    ids = ["A", "B", "C", "D"].map(line => book(ann, path, line, 1, 1).text_at("id"))

    refused = book(ann, path, "E", 1, 1)
    expect refused.json_at("problems.0.overloaded_lines") == overloaded(["F"], 150, 50)
    expect names_just(refused, ids[1])

    _ = ann.delete("{path}/bookings/{ids[1]}")
    expect book(ann, path, "E", 1, 1).status() == 201
  })
}
