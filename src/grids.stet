// The routes for entering grids and reading them back.
import error
import json { Json }
import server/http { Created, Reply, Request, Response, SignedIn }
import server/private_rows { Private }
import server/verbs { Verbs }
import ./grid { Grid, Line, Megawatts, Name, Ohms, max_junctions, max_lines }
import ./state { database }

pub fn add_routes(edit router: http.Router<Text>) { router.write("POST /grids", create) }

// A line as clients write it, with its junctions' names in place of their positions.
data NamedLine is Json { name: Name, from: Name, to: Name, reactance: Ohms, limit_mw: Megawatts }

type Junctions = List<Name> where 2 <= it.size <= max_junctions, "must list 2 to 60 junctions"
type NamedLines = List<NamedLine> where it.size <= max_lines, "must list at most 120 lines"

data NewGrid is Json { name: Name, junctions: Junctions, lines: NamedLines }
data GridReply is Json { id: Text, name: Text, junctions: List<Name>, lines: List<NamedLine> }

fn create(caller: SignedIn<Text>, request: Request, new: NewGrid) -> Response {
  entered = new.to_grid()
  database.write(request, caller, (state, tx) => {
    id = tx.new_id()
    state.grids.insert(id, Private(id, entered))
    Created(grid_reply(id, entered)).respond()
  })
}

fn NewGrid.to_grid(self) -> Grid {
  check_unique(@junctions, "junctions")
  check_unique(@lines.map(line => line.name), "lines")

  var lines = List<Line>()
  for i, line in @lines {
    from = error.check_field("lines[{i}].from", @junctions.find(line.from), "isn't a junction")
    to = error.check_field("lines[{i}].to", @junctions.find(line.to), "isn't a junction")
    if from == to {
      fail error.with_field(error.bad_request("must join two different junctions"), "lines[{i}]")
    }

    lines.push(Line { name: line.name, from, to, reactance: line.reactance, limit: line.limit_mw })
  }

  Grid { name: @name, junctions: @junctions, lines }
}

fn check_unique(names: [Name], field: Str) {
  for i, name in names {
    if names[..i].has(name) {
      fail error.with_field(error.bad_request("has the name of an earlier one"), "{field}[{i}]")
    }
  }
}

fn grid_reply(id: Str, shown: Grid) -> GridReply {
  lines = shown.lines.map(line => NamedLine {
    name: line.name,
    from: shown.junctions[line.from],
    to: shown.junctions[line.to],
    reactance: line.reactance,
    limit_mw: line.limit,
  })

  GridReply { id, name: shown.name, junctions: shown.junctions, lines }
}
