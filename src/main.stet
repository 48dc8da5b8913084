// A messaging service for art couriers, which finds the instructions that crossed in transit.
// NOTES.md lists what must always hold, and README.md says how each of those rules is checked.

import cores
import settings
import system
import server/auth
import server/config
import server/http
import server/members
import server/private_rows
import server/saved_state
import ./access
import ./accounts
import ./allowance { Allowance }
import ./crossings_route
import ./plan_route
import ./privacy
import ./sessions
import ./state { database }
import ./thread
import ./trips
import ./uploads

// A trip's rows can be read only for someone who is on it, or by the rules on stored data.
claim never uses private_rows.read_as except [access.find_viewer, state.State.rules]

// A route reads only for a caller whose token hasn't ended since their request began.
claim never uses saved_state.Database.state except [sessions.read]

// A route that adds data pays for it from the caller's allowance.
claim never uses saved_state.Database.write except [
  allowance.write,
  trips.remove_person,
  accounts.add_routes,
]

fn add_routes(edit router: http.Router<Text>) {
  accounts.add_routes(edit router)
  trips.add_routes(edit router)
  uploads.add_routes(edit router)
  thread.add_routes(edit router)
  crossings_route.add_routes(edit router)
  plan_route.add_routes(edit router)
  router.health("/healthz", () => true)
}

fn sign_in(request: http.SignInRequest) -> auth.SignIn<Text> {
  members.identify_caller(request, database.members())
}

// HOSTS lists the names that the server answers to, and DATA is the folder for its data.
fn main() {
  system.private_file_modes()  // so that this machine's other users can't read what it saves
  host = settings.host("HOST") else "127.0.0.1"
  port = settings.port("PORT") else 8080
  daily = Allowance.from_settings()

  http_config = http.Config { max_body: 65_536, logged_params: ["trip", "id"] }

  // Check the settings first, since opening the data may upgrade it, and that can't be undone.
  http_config.validate(host)
  with saved_state.Store = database.open(), settings.Given = settings.give(daily) {
    // Up to four cores serve requests. They share what's provided above, and each has its own
    // copy of anything that's created inside this call.
    cores.each(config.core_count(port), _ => {
      http.serve(
        host,
        port,
        http_config,
        sign_in,
        http.coded_errors,
        add_routes,
        store: database.upkeep(),
      )
    })
  }
}
