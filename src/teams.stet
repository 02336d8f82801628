// The routes for a grid's team of analysts and planners.
import error
import json { Json }
import server/http { Request, Response, SignedIn }
import server/verbs { Verbs }
import ./access
import ./state { database, member_name, Role }

const max_team_size = 1_000

pub fn add_routes(edit router: http.Router<Text>) {
  router.read("GET /grids/:grid_id/team", list)
  router.write("PUT /grids/:grid_id/team/:name", assign)
  router.write("DELETE /grids/:grid_id/team/:name", dismiss)
}

data Person is Json { name: Text, role: Role }
data TeamReply is Json { team: List<Person> }
data Assignment is Json { role: Role }

fn list(caller: SignedIn<Text>, request: Request, grid_id: Str) -> TeamReply {
  roles = database.read(request, state => {
    _ = access.viewer(state, caller, grid_id)
    state.roles.all().under(grid_id).to_list()
  })

  TeamReply { team: roles.map((((_, id), role)) => Person { name: member_name(id), role }) }
}

fn assign(
  caller: SignedIn<Text>,
  request: Request,
  grid_id: Str,
  name: Str,
  assignment: Assignment,
) -> Response {
  database.write(request, caller, (state, tx) => {
    writer = access.writer(state, tx, grid_id)
    member = error.found(tx.members.by_name(name))
    writer.check_may_assign(member.id)
    state.roles.put((grid_id, member.id), assignment.role)
    if state.roles.count_under(grid_id) > max_team_size {
      fail error.conflict("A team has at most {max_team_size} people.", code: "quota")
    }

    http.json_of(200, Person { name: member.name, role: assignment.role })
  })
}

fn dismiss(caller: SignedIn<Text>, request: Request, grid_id: Str, name: Str) -> Response {
  database.write(request, caller, (state, tx) => {
    writer = access.writer(state, tx, grid_id)
    member = error.found(tx.members.by_name(name))
    writer.check_may_assign(member.id)
    _ = error.found(state.roles.get((grid_id, member.id)))
    state.roles.remove((grid_id, member.id))
    tx.withhold_stored_responses(member.id)
    http.empty(204)
  })
}
