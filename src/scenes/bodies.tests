// The forecasts that scenes send. Nothing is checked here, so a scene can also send a bad one.
import json
import ../grid { Thousandths }
import ../model { up_to }
import ../samples { date_text }

// ## Forecasts

// One period of a forecast. Each entry is a junction and its megawatts.
pub fn period(
  first: Int,
  last: Int,
  generation: [(Text, Thousandths)],
  demand: [(Text, Thousandths)],
) -> Text {
  json.object()
    .put("first_day", date_text(first))
    .put("last_day", date_text(last))
    .raw("demand_mw", by_junction(demand))
    .raw("generation_mw", by_junction(generation))
    .finish()
}

// It's joined by hand, since a Map couldn't have a junction twice.
fn by_junction(powers: [(Text, Thousandths)]) -> Text {
  members = powers.map(((junction, megawatts)) => "{json.quote(junction)}:{megawatts}")
  "\{{members.join(",")}}"
}

// The usual period, in which the dam sends the town this much.
pub fn to_town(first: Int, last: Int, megawatts: Thousandths) -> Text {
  period(first, last, [("dam", megawatts)], [("town", megawatts)])
}

// A period with a model's surpluses.
pub fn period_of_model(first: Int, last: Int, surpluses: [Int]) -> Text {
  named = up_to(surpluses.size).map(at => ("junction {at}", Thousandths(surpluses[at])))
  generation = named.map(((junction, surplus)) => (junction, max(surplus, 0)))
  period(first, last, generation, named.map(((junction, surplus)) => (junction, max(-surplus, 0))))
}
