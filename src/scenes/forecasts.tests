// Saving forecasts. What they do to bookings is in reviews.tests.
import server/scenarios
import /src/samples { date_text }
import ./support/bodies { forecast_body, period, to_town, valley }
import ./support/replies { is_bad }
import ./support/requests { forecast }
import ./support/set_ups { on_grid, on_three_lines }

with scenarios

test "a forecast replaces just the days that it covers" {
  on_grid(valley, (ann, path) => {
    expect forecast(ann, path, [to_town(0, 730, 90)]).status() == 200
    expect forecast(ann, path, [period(4, 5, [("dam", 160)], [("town", 150), ("farm", 10)])])
        .status()
      == 200
    expect ann.get("{path}/forecast/{date_text(5)}").json_at("demand_mw")
      == `{"dam":0.000,"town":150.000,"farm":10.000}`
    expect ann.get("{path}/forecast/{date_text(6)}").json_at("generation_mw.dam") == "90.000"
    expect ann.get("{path}/forecast/{date_text(731)}").status() == 404
  })
}

test "a forecast with a bad period saves nothing" {
  on_grid(valley, (ann, path) => {
    for (bad, field) in [
      (to_town(-1, 0, 90), "periods[1]"),
      (to_town(8, 7, 90), "periods[1]"),
      (to_town(8, 731, 90), "periods[1]"),
      (to_town(2, 3, 90), "periods[1]"),
      (period(8, 8, [("dam", 90.001)], [("town", 90)]), "periods[1]"),
      (period(8, 8, [("dam", 90)], [("town", 90), ("city", 0)]), "periods[1].demand_mw.city"),
      (period(8, 8, [("dam", 90)], [("town", 90), ("town", 90)]), "periods[1].demand_mw.town"),
    ] {
      expect is_bad(forecast(ann, path, [to_town(1, 2, 90), bad]), field)
    }

    expect ann.get("{path}/forecast/{date_text(1)}").status() == 404
  })
}

test "a forecast's body has up to 8,388,608 bytes" {
  on_three_lines((ann, path) => {
    body = forecast_body([to_town(6, 6, 60)])
    expect ann.post("{path}/forecast", body.pad_end(8_388_609)).status() == 413
    expect ann.get("{path}/forecast/{date_text(6)}").status() == 404
    expect ann.post("{path}/forecast", body.pad_end(8_388_608)).status() == 200
    expect ann.get("{path}/forecast/{date_text(6)}").status() == 200
  })
}
