// Days with many jobs under review.
import json
import server/scenarios { TestClient }
import /src/model { up_to }
import /src/samples { date_text }
import ./support/bodies { GridBody, LineBody, letter, to_town }
import ./support/replies { has_unsafe_days, is_review }
import ./support/requests { book, forecast }
import ./support/set_ups { chain, on_grid, on_ladder }

with scenarios

fn book_chain(ann: TestClient, path: Str, length: Int) -> List<Text> {
  chain(length).map(job => book(ann, path, letter(job.line), job.first, job.last).text_at("id"))
}

// Books the first `count` lines for days 1 to 2.
fn book_together(ann: TestClient, path: Str, count: Int) -> List<Text> {
  up_to(count).map(line => book(ann, path, letter(line), 1, 2).text_at("id"))
}

test "with five jobs at a time, an unsafe day lists just its own" {
  on_ladder((ann, path) => {
    ids = book_chain(ann, path, 5)
    expect has_unsafe_days(ann, path, [])
    expect is_review(forecast(ann, path, [to_town(10, 10, 900)]), ids[..5] + ids[10..], ids[5..10])
    expect has_unsafe_days(ann, path, [10])
    expect book(ann, path, "F", 25, 25).status() == 201
  })
}

test "with seven jobs at a time, an unsafe day lists just its own" {
  on_ladder((ann, path) => {
    ids = book_chain(ann, path, 7)
    expect is_review(forecast(ann, path, [to_town(10, 10, 900)]), ids[..3] + ids[10..], ids[3..10])
  })
}

test "with eight jobs at a time, an unsafe day lists them all until it's put right" {
  on_ladder((ann, path) => {
    ids = book_chain(ann, path, 8)
    expect is_review(forecast(ann, path, [to_town(10, 10, 900)]), [], ids)
    expect has_unsafe_days(ann, path, [10])
    expect is_review(forecast(ann, path, [to_town(10, 10, 10)]), ids, [])
    expect has_unsafe_days(ann, path, [])
  })
}

test "a day with six jobs under review has room" {
  on_ladder((ann, path) => {
    ids = book_together(ann, path, 6)
    expect is_review(forecast(ann, path, [to_town(1, 1, 900)]), [], ids)
    expect book(ann, path, "G", 2, 2).status() == 201
  })
}

test "a day with seven jobs under review has no room until one is cancelled" {
  on_ladder((ann, path) => {
    ids = book_together(ann, path, 7)
    expect is_review(forecast(ann, path, [to_town(1, 1, 900)]), [], ids)

    refused = book(ann, path, "H", 2, 2)
    expect refused.status() == 409
    expect refused.text_at("problems.0.reason") == "too_many_under_review"
    expect refused.json_at("problems.0.conflicts") == json.encode([copy ids[6]])
    expect refused.text_at("clear_earlier.first_day") == date_text(0)
    expect refused.text_at("clear_later.first_day") == date_text(3)
    expect has_unsafe_days(ann, path, [1])
    _ = ann.delete("{path}/bookings/{ids[6]}")
    expect book(ann, path, "H", 2, 2).status() == 201
  })
}

const two_ways = GridBody {
  junctions: ["dam", "town", "mid", "hill"],
  lines: [
    LineBody { name: "main1", reactance: 2 },
    LineBody { name: "main2", reactance: 2 },
    LineBody { name: "weak1", from: "dam", to: "mid", reactance: 2, limit_mw: 30 },
    LineBody { name: "weak2", from: "mid", to: "town", reactance: 2, limit_mw: 30 },
    LineBody { name: "east", from: "dam", to: "hill", reactance: 2 },
    LineBody { name: "west", from: "dam", to: "hill", reactance: 4, limit_mw: 200 },
    LineBody { name: "down", from: "hill", to: "town", reactance: 4 },
  ],
}

test "an outage is refused if just one of sixteen mixtures is unsafe" {
  on_grid(two_ways, (ann, path) => {
    _ = forecast(ann, path, [to_town(1, 2, 90)])
    ids = ["weak1", "weak2", "main1", "main2"].map(line => {
      book(ann, path, line, 1, 2).text_at("id")
    })

    expect is_review(forecast(ann, path, [to_town(1, 1, 250)]), [], ids[..])

    // That's if both main jobs go ahead, and neither weak one does.
    refused = book(ann, path, "east", 2, 2)
    expect refused.status() == 409 and refused.text_at("problems.0.reason") == "overload"
    expect refused.json_at("problems.0.overloaded_lines")
      == `[{"line":"weak1","flow_mw":60.000000,"limit_mw":30.000},`
        + `{"line":"weak2","flow_mw":60.000000,"limit_mw":30.000}]`
    expect has_unsafe_days(ann, path, [1])
  })
}
