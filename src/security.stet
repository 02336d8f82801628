// The routes for which lines' trips a grid has to survive.
import error
import json { Json }
import server/http { Request, Response, SignedIn }
import server/private_rows { Private }
import server/verbs { Verbs }
import ./access
import ./dates
import ./grid { Grid, Name, Percent }
import ./names { check_unique }
import ./route_options { solving }
import ./state { database }
import ./trips { Security }

pub fn add_routes(edit router: http.Router<Text>) {
  router.read("GET /grids/:grid_id/security", show)
  router.with(solving, group => { group.write("PUT /grids/:grid_id/security", change) })
}

// A setting as clients write it, with its lines' names in place of their positions.
data NamedSecurity is Json { watched_lines: List<Name>, emergency_percent: Percent }

fn show(caller: SignedIn<Text>, request: Request, grid_id: Str) -> NamedSecurity {
  database.read(request, state => {
    viewer = access.viewer(state, caller, grid_id)
    (grid, security) = (viewer.grid(state), viewer.security(state))
    NamedSecurity {
      watched_lines: security.watched_lines.map(line => grid.lines[line].name),
      emergency_percent: security.emergency_percent,
    }
  })
}

fn change(caller: SignedIn<Text>, request: Request, grid_id: Str, new: NamedSecurity) -> Response {
  database.write(request, caller, (state, tx) => {
    writer = access.writer(state, tx, grid_id)
    writer.check_is_analyst()
    state.security_settings.put(grid_id, Private(grid_id, new.resolve(writer.grid(state))))
    http.json_of(200, writer.review(edit state, dates.day_of(tx.now)))
  })
}

// Fails with 400 if a name is unknown or repeated.
fn NamedSecurity.resolve(self, grid: Grid) -> Security {
  var lines = List<Size>()
  for i, name in @watched_lines {
    field = "watched_lines[{i}]"
    lines.push(error.check_field(field, grid.find_line(name), "isn't a line of this grid"))
  }

  check_unique(@watched_lines, "watched_lines")
  Security { watched_lines: lines.sorted(), emergency_percent: @emergency_percent }
}
