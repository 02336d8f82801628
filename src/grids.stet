// The routes for entering grids and reading them back.
import error
import json { Json }
import server/http { Created, Reply, Request, Response, SignedIn }
import server/private_rows { Private }
import server/verbs { Verbs }
import ./access
import ./grid { Grid, Line, Megawatts, Name, Ohms, max_junctions, max_lines }
import ./names { check_unique }
import ./state { database, Role }

const max_grids_entered = 100

pub fn add_routes(edit router: http.Router<Text>) {
  router.write("POST /grids", create)
  router.read("GET /grids", list)
  router.read("GET /grids/:grid_id", show)
}

// A line as clients write it, with its junctions' names in place of their positions.
data NamedLine is Json { name: Name, from: Name, to: Name, reactance: Ohms, limit_mw: Megawatts }

type Junctions = List<Name> where 2 <= it.size <= max_junctions, "must list 2 to 60 junctions"
type NamedLines = List<NamedLine> where it.size <= max_lines, "must list at most 120 lines"

data NewGrid is Json { name: Name, junctions: Junctions, lines: NamedLines }
data GridReply is Json { id: Text, name: Text, junctions: List<Name>, lines: List<NamedLine> }

fn create(caller: SignedIn<Text>, request: Request, new: NewGrid) -> Response {
  entered = new.to_grid()
  database.write(request, caller, (state, tx) => {
    count = state.grids_entered.get(tx.user_id) else 0
    if count >= max_grids_entered {
      fail error.conflict("A member enters at most {max_grids_entered} grids.", code: "quota")
    }

    id = tx.new_id()
    state.grids.insert(id, Private(id, entered))
    state.roles.insert((id, tx.user_id), :analyst)
    state.grids_entered.put(tx.user_id, count + 1)
    Created(grid_reply(id, entered)).respond()
  })
}

data Wanted is http.Query { from: Text = "" }
data ListedGrid is Json { id: Text, name: Text, role: Role }
data GridsReply { grids: List<ListedGrid>, next: Text? }
GridsReply is Json { writes_null = true }

fn list(caller: SignedIn<Text>, request: Request, wanted: Wanted) -> GridsReply {
  database.read(request, state => {
    roles = state.roles.all_with_key(it => it.member, caller.id)
    page = roles.page(wanted.from, 100, ((id, _), role) => {
      ListedGrid { id, name: access.viewer(state, caller, id).grid(state).name, role }
    })

    GridsReply { grids: page.items, next: page.next }
  })
}

fn show(caller: SignedIn<Text>, request: Request, grid_id: Str) -> GridReply {
  database.read(request, state => {
    grid_reply(grid_id, access.viewer(state, caller, grid_id).grid(state))
  })
}

fn NewGrid.to_grid(self) -> Grid {
  check_unique(@junctions, "junctions")
  check_unique(@lines.map(line => line.name), "lines")

  var lines = List<Line>()
  for i, line in @lines {
    from = error.check_field("lines[{i}].from", @junctions.find(line.from), "isn't a junction")
    to = error.check_field("lines[{i}].to", @junctions.find(line.to), "isn't a junction")
    if from == to {
      fail error.with_field(error.bad_request("must join two different junctions"), "lines[{i}]")
    }

    lines.push(Line { name: line.name, from, to, reactance: line.reactance, limit: line.limit_mw })
  }

  entered = Grid { name: @name, junctions: @junctions, lines }
  if not entered.is_in_one_piece() {
    fail error.with_field(error.bad_request("must connect all of the junctions"), "lines")
  }

  entered
}

fn grid_reply(id: Str, shown: Grid) -> GridReply {
  lines = shown.lines.map(line => NamedLine {
    name: line.name,
    from: shown.junctions[line.from],
    to: shown.junctions[line.to],
    reactance: line.reactance,
    limit_mw: line.limit,
  })

  GridReply { id, name: shown.name, junctions: shown.junctions, lines }
}
