// The route that shows what each watched line's trip would do on a day.
import error
import json { Json }
import time { Date }
import server/http { Request, SignedIn }
import server/verbs { Verbs }
import ./access
import ./explanation { OverloadedLine }
import ./grid { Name }
import ./state { database }
import ./trips { Verdict }

pub fn add_routes(edit router: http.Router<Text>) {
  router.read("GET /grids/:grid_id/trips/:day", show)
}

data TripReply {
  line: Name,
  result: Verdict,
  overloaded_lines: List<OverloadedLine>,
  disconnected: List<Name>,
}

data StudyReply is Json { day: Date, trips: List<TripReply> }

fn show(caller: SignedIn<Text>, request: Request, grid_id: Str, day: Date) -> StudyReply {
  database.read(request, state => {
    calendar = access.viewer(state, caller, grid_id).calendar_from(state, day)
    (grid, percent) = (calendar.grid, calendar.security.emergency_percent)
    trips = error.found(calendar.study(day.day_number())).map(trip => TripReply {
      line: grid.lines[trip.line].name,
      result: trip.verdict,
      overloaded_lines: explanation.overloaded_lines(grid, trip.finding, percent),
      disconnected: explanation.disconnected(grid, trip.finding),
    })

    StudyReply { day, trips }
  })
}
