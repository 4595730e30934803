// A service for share links over a changing folder tree. NOTES.md lists what must always hold, and
// README.md says what makes sure of each rule.

import cores
import settings
import system
import server/auth
import server/config
import server/http
import server/members
import server/saved_state
import ./accounts
import ./exclusion_routes
import ./expiry_routes
import ./item_routes
import ./link_routes
import ./placing_routes
import ./state { database }
import ./sweeping
import ./visitor_routes

fn add_routes(edit router: http.Router<Text>) {
  accounts.add_routes(edit router)
  item_routes.add_routes(edit router)
  placing_routes.add_routes(edit router)
  link_routes.add_routes(edit router)
  exclusion_routes.add_routes(edit router)
  expiry_routes.add_routes(edit router)
  visitor_routes.add_routes(edit router)
  sweeping.add_job(edit router)
  router.health("/healthz", () => true)
}

fn sign_in(request: http.SignInRequest) -> auth.SignIn<Text> {
  members.identify_caller(request, database.members())
}

// HOSTS lists the names that the server answers to, and DATA is the folder for its data.
fn main() {
  system.private_file_modes()  // so that this machine's other users can't read what it saves
  host = settings.host("HOST") else "127.0.0.1"
  port = settings.port("PORT") else 8080

  // There are no `logged_params`, since an :id may be a token that was sent by mistake.
  http_config = http.Config { max_body: 65_536 }

  // Check the settings first, since opening the data may upgrade it, and that can't be undone.
  http_config.validate(host)
  with saved_state.Store = database.open() {
    cores.each(config.core_count(port), _ => {
      http.serve(
        host,
        port,
        http_config,
        sign_in,
        http.coded_errors,
        add_routes,
        store: database.upkeep(),
      )
    })
  }
}
