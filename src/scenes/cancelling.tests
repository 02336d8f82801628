// Cancelling a booking.
import tasks
import server/scenarios { set_disk_fault, wait }
import ./support/bodies { to_town, valley_with_weak_north }
import ./support/replies { hands_back, is_review }
import ./support/requests { add_planner, book, forecast }
import ./support/set_ups { in_valley, on_grid }

with scenarios

test "a booking is cancelled by its planner or an analyst, until it has ended" {
  in_valley((ann, bo, path) => {
    cy = add_planner(ann, path, "cy")
    paths =
      [0, 1, 2].map(day => "{path}/bookings/{book(bo, path, "north", day, day).text_at("id")}")
    wait(24h)
    expect ann.delete(paths[0]).text_at("error") == "ended"
    expect cy.delete(paths[1]).status() == 403
    expect bo.delete(paths[1]).status() == 200 and ann.delete(paths[2]).status() == 200
    expect bo.delete(paths[1]).status() == 404
    expect book(cy, path, "south", 1, 2).status() == 201
  })
}

test "cancelling one of an unsafe pair reconfirms the other" {
  in_valley((ann, bo, path) => {
    _ = forecast(ann, path, [to_town(4, 4, 90)])
    ids = ["north", "south"].map(line => book(bo, path, line, 4, 4).text_at("id"))
    expect is_review(forecast(ann, path, [to_town(4, 4, 150)]), [], ids)
    expect bo.get("{path}/review/{ids[0]}").text_at("conflicting_jobs.0.id") == ids[1]
    expect hands_back(bo.delete("{path}/bookings/{ids[0]}"), [ids[1]], [], [])
  })
}

test "cancelling an outage lists another that was safe only during it" {
  on_grid(valley_with_weak_north(), (ann, path) => {
    // With just one other line, the north line takes half of the load, which is too much for it.
    _ = forecast(ann, path, [to_town(4, 4, 90)])
    expect book(ann, path, "south", 4, 4).status() == 409

    ids = ["north", "south"].map(line => book(ann, path, line, 4, 4).text_at("id"))
    expect hands_back(ann.delete("{path}/bookings/{ids[0]}"), [], [ids[1]], [4])
  })
}

test "a request that races a cancellation is approved, or told of the conflict" {
  in_valley((_, bo, path) => {
    id = book(bo, path, "north", 4, 4).text_at("id")
    replies = simulate(only: [], () => tasks.map_index(2, i => {
      if i == 0 { book(bo, path, "south", 4, 4) } else { bo.delete("{path}/bookings/{id}") }
    }))

    expect replies[1].status() == 200
    expect replies[0].status() == 201 or replies[0].text_at("conflicting_jobs.0.id") == id
  })
}

test "a request is tried again if its conflict is cancelled before the refusal is explained" {
  in_valley((_, bo, path) => {
    id = book(bo, path, "north", 4, 4).text_at("id")

    // The request and then the cancellation queue behind a slow write, and are decided together. So
    // the request is refused, and there's nothing left to explain.
    set_disk_fault(:slow(1s))
    keyed = bo.with_header("idempotency-key", "k")
    replies = tasks.map_index(3, i => {
      wait(100ms * i)
      match i {
        0 => book(bo, path, "north", 19, 19)
        1 => book(keyed, path, "south", 4, 4)
        else => bo.delete("{path}/bookings/{id}")
      }
    })

    // The cancellation's review doesn't have the request's booking, which was made after it.
    expect hands_back(replies[2], [replies[0].text_at("id")], [], [])
    expect replies[1].status() == 201
    expect book(keyed, path, "south", 4, 4).body == replies[1].body
    expect bo.get("{path}/bookings").int_at("bookings.size") == 2
  })
}
