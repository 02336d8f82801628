// The route that shows where the power flows on a day.
import error
import json { Json }
import time { Date }
import server/http { Request, SignedIn }
import server/verbs { Verbs }
import ./access
import ./explanation { Flow }
import ./flow
import ./grid { Megawatts, Name }
import ./safety
import ./state { database }

pub fn add_routes(edit router: http.Router<Text>) {
  router.read("GET /grids/:grid_id/flows/:day", show)
}

// There's no flow to show if anyone is disconnected.
data LineFlow { line: Name, is_out: Bool, flow_mw: Flow?, limit_mw: Megawatts }
LineFlow is Json { writes_null = true }

data FlowsReply { day: Date, tolerance_mw: Flow, disconnected: List<Name>, lines: List<LineFlow> }
FlowsReply is Json { writes_null = true }

// Every line that's booked for the day is out, even if its booking is under review.
fn show(caller: SignedIn<Text>, request: Request, grid_id: Str, day: Date) -> FlowsReply {
  database.read(request, state => {
    calendar = access.viewer(state, caller, grid_id).calendar_from(state, day)
    (grid, load) = (calendar.grid, error.found(calendar.loads.get(day.day_number())))
    is_out = calendar.booked_lines(day.day_number())
    stranded = safety.cut_off(grid, load, is_out)
    power = if stranded.is_empty() { some(flow.solve(grid, load, is_out)) } else { none }
    FlowsReply {
      day,
      tolerance_mw: Flow.units(flow.tolerance_watts),
      disconnected: stranded.map(at => grid.junctions[at]),
      lines: List.filled_by(grid.lines.size, i => LineFlow {
        line: grid.lines[i].name,
        is_out: is_out[i],
        flow_mw: power.map(solved => Flow.units(solved.watts[i])),
        limit_mw: grid.lines[i].limit,
      }),
    }
  })
}
