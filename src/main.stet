// A service that works out water loss by zone from meter readings. NOTES.md lists the rules that
// must always hold, and README.md has the settings and the routes.

import cores
import settings
import system
import server/config
import server/http
import server/saved_state
import ./access
import ./balance_route
import ./investigations
import ./meters
import ./moves
import ./readings
import ./sections
import ./state { database }
import ./zones

fn add_routes(edit router: http.Router<Text>) {
  zones.add_routes(edit router)
  sections.add_routes(edit router)
  meters.add_routes(edit router)
  readings.add_routes(edit router)
  balance_route.add_routes(edit router)
  investigations.add_routes(edit router)
  moves.add_routes(edit router)
  router.health("/healthz", () => true)
}

pub fn main() {
  system.private_file_modes()  // so that this machine's other users can't read what it saves
  host = settings.host("HOST") else "127.0.0.1"
  port = settings.port("PORT") else 8080
  tokens = access.read_tokens()
  http_config = http.Config {
    max_body: 65_536,
    staff_role: access.supervisor_role,
    logged_params: ["id", "at"],
  }

  // Check the settings first, since opening the data may upgrade it, and that can't be undone.
  http_config.validate(host)
  with saved_state.Store = database.open() {
    cores.each(config.core_count(port), _ => {
      http.serve(
        host,
        port,
        http_config,
        request => tokens.sign_in(request),
        http.coded_errors,
        add_routes,
        store: database.upkeep(),
      )
    })
  }
}
