// Choosing a grid's team.
import server/scenarios { anonymous }
import /src/main
import ./support/bodies { valley }
import ./support/requests { add_planner, book, enter, sign_up }
import ./support/set_ups { on_grid, on_three_lines }

with scenarios

test "analysts choose who is on the team" {
  on_grid(valley, (ann, path) => {
    bo = add_planner(ann, path, "bo")
    expect bo.get("{path}/team").json_at("team")
      == `[{"name":"ann","role":"analyst"},{"name":"bo","role":"planner"}]`
    expect bo.put("{path}/team/bo", `{"role":"analyst"}`).status() == 403
    expect bo.delete("{path}/team/ann").status() == 403
    expect ann.delete("{path}/team/ann").text_at("error") == "own_role"
    expect ann.put("{path}/team/nobody", `{"role":"analyst"}`).status() == 404

    expect ann.delete("{path}/team/bo").status() == 204
    expect bo.get(path).status() == 404
    expect bo.get("/grids").int_at("grids.size") == 0
  })
}

test "a team has at most 1,000 people" {
  set_time_limit(120s)
  scenarios.run(main.main, behind_proxy: true, () => {
    ann = sign_up("ann")
    path = enter(ann, valley)
    for i in 1..1_000 {
      // One address may sign up only so often.
      visitor = anonymous().with_header("x-forwarded-for", "10.0.{i / 250}.{i % 250}")
      _ = visitor.post("/join", "name=planner-{i}&password=a+long+password", :form)
      expect ann.put("{path}/team/planner-{i}", `{"role":"planner"}`).status() == 200
    }

    _ = sign_up("bo")
    expect ann.put("{path}/team/bo", `{"role":"planner"}`).text_at("error") == "quota"
    expect ann.get("{path}/team").int_at("team.size") == 1_000

    // A full team can still change a role, and doesn't count against another grid's.
    expect ann.put("{path}/team/planner-1", `{"role":"analyst"}`).status() == 200
    expect ann.put("{enter(ann, valley)}/team/bo", `{"role":"planner"}`).status() == 200
    expect ann.delete("{path}/team/planner-2").status() == 204
    expect ann.put("{path}/team/bo", `{"role":"planner"}`).status() == 200
  })
}

test "someone who is removed leaves their booking behind, and isn't shown it on a repeat" {
  on_three_lines((ann, path) => {
    bo = add_planner(ann, path, "bo").with_header("idempotency-key", "k")
    (booked, repeated) = (book(bo, path, "A", 1, 1), book(bo, path, "A", 1, 1))
    expect booked.status() == 201 and repeated.status() == 201 and repeated.body == booked.body

    expect ann.delete("{path}/team/bo").status() == 204
    withheld = book(bo, path, "A", 1, 1)
    expect withheld.status() == 409 and withheld.text_at("error") == "already_done"
    expect ann.get("{path}/bookings").json_at("bookings") == "[{booked.body}]"
    expect ann.delete("{path}/bookings/{booked.text_at("id")}").status() == 200
  })
}
