// A service that books outages of power lines, and refuses those that the rest of the grid couldn't
// carry. NOTES.md lists the rules that must always hold, and README.md says which are proved.

import cores
import settings
import system
import server/auth
import server/config
import server/http
import server/members
import server/private_rows
import server/saved_state
import ./access
import ./accounts
import ./bookings
import ./daily_flows
import ./forecasts
import ./grids
import ./reviews
import ./security
import ./state { database }
import ./studies
import ./teams
import ./upgrade

// A grid's rows can only be read for someone on its team, by the rules or by an upgrade. That takes
// this claim and those in access.stet.
claim never uses private_rows.read_as except [
  access.viewer,
  access.writer,
  access.review_for_upgrade,
  state.State.rules,
]

fn add_routes(edit router: http.Router<Text>) {
  accounts.add_routes(edit router)
  grids.add_routes(edit router)
  teams.add_routes(edit router)
  forecasts.add_routes(edit router)
  security.add_routes(edit router)
  bookings.add_routes(edit router)
  reviews.add_routes(edit router)
  daily_flows.add_routes(edit router)
  studies.add_routes(edit router)
  router.health("/healthz", () => true)
}

fn sign_in(request: http.SignInRequest) -> auth.SignIn<Text> {
  members.identify_caller(request, database.members())
}

// HOSTS lists the names that the server answers to, and DATA is the folder for its data.
fn main() {
  system.private_file_modes()  // so that this machine's other users can't read what it saves
  host = settings.host("HOST") else "127.0.0.1"
  port = settings.port("PORT") else 8080

  http_config = http.Config { max_body: 262_144, logged_params: ["grid_id", "id"] }

  // Check the settings first, since opening the data may upgrade it, and that can't be undone.
  http_config.validate(host)
  with saved_state.Store = database.open() {
    upgrade.review_earlier_data()
    cores.each(config.core_count(port), _ => {
      http.serve(
        host,
        port,
        http_config,
        sign_in,
        http.coded_errors,
        add_routes,
        store: database.upkeep(),
      )
    })
  }
}
