// A campsite's bookings, as an HTTP service on Postgres. core/ has the rules, as functions on plain
// values, and api/ has the routes. NOTES.md lists what must always hold, and README.md says what
// makes sure of each.

import cores
import keys
import settings
import system
import server/config
import server/db { Db }
import server/http
import ./access
import ./api/closures
import ./api/days
import ./api/pitches
import ./api/prices
import ./api/stays
import ./database

fn add_routes(edit router: http.Router<Text>) {
  pitches.add_routes(edit router)
  prices.add_routes(edit router)
  stays.add_routes(edit router)
  closures.add_routes(edit router)
  days.add_routes(edit router)
  router.health("/healthz", () => true)
}

// HOSTS lists the names that the server answers to, and DATABASE_URL names the database.
fn main() {
  system.private_file_modes()  // so that this machine's other users can't read what it saves
  host = settings.host("HOST") else "127.0.0.1"
  port = settings.port("PORT") else 8080
  token = Keys.get("FARMER_TOKEN") else fail config.invalid("FARMER_TOKEN", "it isn't set")
  if not keys.has_min_size(token, 16) {
    fail config.invalid("FARMER_TOKEN", "it's under 16 bytes, so it could be guessed")
  }

  http_config = http.Config { max_body: 65_536, staff_role: access.farmer_role }

  // Check the settings first, since a migration can't be undone.
  http_config.validate(host)

  // Transactions behave as if they ran one at a time, across all copies of the server. So what a
  // handler has checked is still true when it commits.
  var opened = db.open_from_settings(db.all_serializable())
  opened.migrate<database.Migrations>()

  // Up to four cores serve requests. They share what's created above, and the database's
  // connections. Each has its own copy of anything that's created inside this call.
  cores.each(config.core_count(port), _ => {
    with Db = opened {
      http.serve(
        host,
        port,
        http_config,
        request => access.sign_in(request, token),
        http.json_errors,
        add_routes,
      )
    }
  })
}
