// A day's flows.
import server/scenarios
import /src/samples { date_text }
import ./support/bodies { period }
import ./support/replies { flows_of, is_review }
import ./support/requests { book, forecast }
import ./support/set_ups { in_valley }

with scenarios

test "a day's flows take its outages into account" {
  in_valley((ann, bo, path) => {
    _ = forecast(ann, path, [period(4, 5, [("dam", 100)], [("town", 99), ("farm", 1)])])
    _ = book(bo, path, "north", 5, 5)
    usual = bo.get("{path}/flows/{date_text(4)}")
    expect flows_of(usual) == ["33.333333", "33.333333", "-33.333333", "1.000000"]
    expect usual.json_at("tolerance_mw") == "0.000100"

    during = bo.get("{path}/flows/{date_text(5)}")
    expect flows_of(during) == ["0.000000", "50.000000", "-50.000000", "1.000000"]
    expect during.json_at("lines.0.is_out") == "true"
    expect bo.get("{path}/flows/{date_text(31)}").status() == 404
  })
}

test "a day on which a listed booking would cut someone off has no flows" {
  in_valley((ann, bo, path) => {
    id = book(bo, path, "spur", 4, 4).text_at("id")
    expect is_review(
      forecast(ann, path, [period(4, 4, [("dam", 100)], [("town", 99), ("farm", 1)])]),
      [],
      [id],
    )
    shown = bo.get("{path}/flows/{date_text(4)}")
    expect shown.json_at("disconnected") == `["farm"]`
      and flows_of(shown).all(flow => flow == "null")
  })
}
