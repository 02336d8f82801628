// The grids and forecasts that scenes send. Nothing is checked here, so they can send bad ones too.
import json { Json }
import /src/grid { Thousandths }
import /src/model { Model, up_to }
import /src/samples { date_text }

// ## Grids

pub data LineBody {
  name: Text,
  from: Text = "dam",
  to: Text = "town",
  reactance: Thousandths = 10,
  limit_mw: Thousandths = 100,
}

pub data GridBody { name: Text = "Sample", junctions: List<Text>, lines: List<LineBody> }
pub GridBody is Json

// Three equal lines carry power from the dam to the town, and a spur goes on to the farm.
pub const valley = GridBody {
  name: "Valley",
  junctions: ["dam", "town", "farm"],
  lines: [
    LineBody { name: "north" },
    LineBody { name: "middle" },
    LineBody { name: "south", from: "town", to: "dam" },
    LineBody { name: "spur", from: "town", to: "farm", reactance: 2.5, limit_mw: 20 },
  ],
}

pub fn valley_with_weak_north() -> GridBody {
  var weakened = copy valley
  weakened.lines[0].limit_mw = 40
  weakened
}

// The name of the line at this position in `parallel` or `ladder`.
pub fn letter(line: Int) -> Text { "{Char(u8('A' + line))}" }

// Lines A, B and so on join the dam to the town. Each is its reactance and its limit.
pub fn parallel(lines: [(Thousandths, Thousandths)]) -> GridBody {
  GridBody {
    junctions: ["dam", "town"],
    lines: up_to(lines.size).map(i => {
      LineBody { name: letter(i), reactance: lines[i].0, limit_mw: lines[i].1 }
    }),
  }
}

// The same, with this many equal lines of 100 MW.
pub fn ladder(count: Size) -> GridBody { parallel(List.filled(count, (10, 100))) }

pub fn ladder_with_weak_c() -> GridBody { parallel([(10, 100), (10, 100), (10, 40)]) }

// A model's lines and junctions are named "line 0", "junction 0" and so on.
pub fn grid_of_model(drawn: Model) -> GridBody {
  GridBody {
    junctions: up_to(drawn.junction_count).map(at => "junction {at}"),
    lines: up_to(drawn.lines.size).map(i => LineBody {
      name: "line {i}",
      from: "junction {drawn.lines[i].from}",
      to: "junction {drawn.lines[i].to}",
      reactance: Thousandths(drawn.lines[i].reactance),
      limit_mw: Thousandths(drawn.lines[i].limit),
    }),
  }
}

// ## Forecasts

pub fn forecast_body(periods: [Text]) -> Text {
  json.object().raw_list("periods", periods).finish()
}

// One period of a forecast. Each entry is a junction and its megawatts.
pub fn period(
  first: Int,
  last: Int,
  generation: [(Text, Thousandths)],
  demand: [(Text, Thousandths)],
) -> Text {
  json.object()
    .put("first_day", date_text(first))
    .put("last_day", date_text(last))
    .raw("demand_mw", by_junction(demand))
    .raw("generation_mw", by_junction(generation))
    .finish()
}

// It's joined by hand, since a Map couldn't have a junction twice.
fn by_junction(powers: [(Text, Thousandths)]) -> Text {
  members = powers.map(((junction, megawatts)) => "{json.quote(junction)}:{megawatts}")
  "\{{members.join(",")}}"
}

// The usual period, in which the dam sends the town this much.
pub fn to_town(first: Int, last: Int, megawatts: Thousandths) -> Text {
  period(first, last, [("dam", megawatts)], [("town", megawatts)])
}

// A period with a model's surpluses.
pub fn period_of_model(first: Int, last: Int, surpluses: [Int]) -> Text {
  named = up_to(surpluses.size).map(at => ("junction {at}", Thousandths(surpluses[at])))
  generation = named.map(((junction, surplus)) => (junction, max(surplus, 0)))
  period(first, last, generation, named.map(((junction, surplus)) => (junction, max(-surplus, 0))))
}
