// Requesting outages, and reading the bookings.
import tasks
import server/scenarios { kill, start }
import ./support/bodies { period }
import ./support/replies { ids_at, is_bad }
import ./support/requests { book, forecast, job_body }
import ./support/set_ups { in_valley, on_three_lines }

with scenarios

test "a safe outage is approved, and outlasts a crash" {
  in_valley((ann, bo, path) => {
    booked = book(bo, path, "north", 9, 11)
    expect booked.status() == 201
    expect booked.text_at("status") == "approved" and booked.text_at("planner") == "bo"

    kill()
    start([])
    expect ann.get("{path}/bookings/{booked.text_at("id")}").body == booked.body
    expect book(bo, path, "south", 11, 12).status() == 409
    expect ann.get("{path}/bookings").json_at("bookings") == "[{booked.body}]"
  })
}

test "a refusal gives the overloaded lines, the conflicting jobs and the nearest clear dates" {
  in_valley((_, bo, path) => {
    id = book(bo, path, "north", 9, 11).text_at("id")
    refused = book(bo, path, "middle", 11, 12)
    expect refused.status() == 409 and refused.text_at("error") == "refused"
    expect refused.int_at("problems.size") == 1
    expect refused.text_at("problems.0.day") == "2027-03-12"
    expect refused.text_at("problems.0.reason") == "overload"
    expect refused.json_at("problems.0.overloaded_lines")
      == `[{"line":"south","flow_mw":-150.000000,"limit_mw":100.000}]`
    expect refused.text_at("problems.0.conflicts.0") == id
    expect refused.text_at("conflicting_jobs.0.id") == id
    expect refused.text_at("conflicting_jobs.0.line") == "north"
    expect refused.json_at("clear_earlier") == `{"first_day":"2027-03-08","last_day":"2027-03-09"}`
    expect refused.json_at("clear_later") == `{"first_day":"2027-03-13","last_day":"2027-03-14"}`
    expect book(bo, path, "middle", 12, 13).status() == 201
  })
}

test "a refusal names the customers who would be cut off, and the days with no forecast" {
  in_valley((ann, bo, path) => {
    _ = forecast(ann, path, [period(30, 30, [("dam", 155)], [("town", 150), ("farm", 5)])])
    refused = book(bo, path, "spur", 30, 31)
    expect refused.text_at("problems.0.reason") == "disconnection"
    expect refused.json_at("problems.0.disconnected") == `["farm"]`
    expect refused.text_at("problems.1.reason") == "no_forecast"
    expect refused.text_at("clear_earlier.last_day") == "2027-03-30"
    expect refused.json_at("clear_later") == "null"
  })
}

test "a request needs a line of the grid, and dates between today and the horizon" {
  in_valley((_, bo, path) => {
    expect is_bad(book(bo, path, "east", 0, 0), "line")
    for (first, last) in [(-1, 0), (2, 1), (0, 731), (2_000_000, 2_000_000)] {
      expect book(bo, path, "north", first, last).text_at("error") == "bad_dates"
    }

    expect book(bo, path, "north", 0, 0).status() == 201
  })
}

test "of three requests at once that are unsafe together, exactly one is approved" {
  in_valley((_, bo, path) => {
    lines = ["north", "middle", "south"]
    statuses =
      simulate(only: [], () => tasks.map_index(3, i => book(bo, path, lines[i], 4, 5).status()))
    expect statuses.sorted() == [201, 409, 409]
  })
}

test "a key that's reused for another request is refused as that" {
  in_valley((_, bo, path) => {
    keyed = bo.with_header("idempotency-key", "k")
    expect book(keyed, path, "north", 4, 4).status() == 201
    expect book(keyed, path, "north", 5, 5).text_at("error") == "key_reused"
  })
}

test "whatever fails, an approval is kept and a retry doesn't book twice" {
  in_valley((_, bo, path) => {
    clients = List.filled_by(2, i => bo.with_header("idempotency-key", "key-{i}"))
    replies = simulate(() => tasks.map_index(2, i => book(clients[i], path, "north", 4 + i, 4 + i)))
    saved = bo.get("{path}/bookings")
    for reply in replies {
      if reply.end is :status(201) { expect saved.contains(reply.text_at("id")) }
    }

    for i, client in clients {
      expect book(client, path, "north", 4 + i, 4 + i).status() == 201
    }

    expect bo.get("{path}/bookings").int_at("bookings.size") == 2
  })
}

test "a description has up to 500 characters" {
  on_three_lines((ann, path) => {
    longest = job_body("A", 1, 1).put("description", "é".repeat(500))
    booked = ann.post("{path}/bookings", longest.finish())
    expect booked.status() == 201 and booked.text_at("status") == "approved"
    expect booked.text_at("description") == "é".repeat(500)

    too_long = job_body("A", 2, 2).put("description", "é".repeat(501))
    expect is_bad(ann.post("{path}/bookings", too_long.finish()), "description")
  })
}

test "bookings come in pages of 1 to 500, in the order that they were made" {
  on_three_lines((ann, path) => {
    ids = [5, 4, 3, 2, 1].map(day => book(ann, path, "A", day, day).text_at("id"))
    var page = ann.get("{path}/bookings?limit=2")
    for first in [0, 2] {
      expect ids_at(page, "bookings") == ids[first..first + 2]
      page = ann.get("{path}/bookings?limit=2&from={page.text_at("next").percent_encode()}")
    }

    expect ids_at(page, "bookings") == ids[4..] and page.json_at("next") == "null"
    for (limit, status) in [(0, 400), (1, 200), (500, 200), (501, 400)] {
      expect ann.get("{path}/bookings?limit={limit}").status() == status
    }
  })
}
