// Finds groups of travelers to share a felucca. Any number of copies can share the database.
//
// The rules are pure, and build on each other: fares.stet, search.stet, groups.stet, deadlines.stet
// and then matching.stet. dispatch.stet applies them to the rows that trips.stet loads and saves.
// database.stet has the tables, access.stet says who may reach them, closing.stet is the one job,
// and the rest serve the routes.

import cores
import keys
import settings
import system
import server/config
import server/db { Db, Tx }
import server/http
import ./access { Role }
import ./accounts
import ./closing
import ./database
import ./departures
import ./dispatch { max_matching_time }
import ./landings
import ./parties
import ./trips

// No other route or job can record that a party has agreed to a fare.
claim never uses trips.record_confirmation except [parties.confirm_fare]

// Nor can one end a pause, or change a party's size.
claim never uses trips.end_pause except [parties.resume]
claim never uses trips.set_people except [parties.resize]

fn add_routes(edit router: http.Router<Text>) {
  accounts.add_routes(edit router)
  landings.add_routes(edit router)

  router.with(http.Options { cpu: max_matching_time }, group => {
    departures.add_routes(edit group)
    parties.add_routes(edit group)
  })

  closing.add_jobs(edit router)
  router.health("/healthz", () => true)
}

// HOSTS lists the names that the server answers to, and DATABASE_URL names the database.
fn main() {
  system.private_file_modes()  // so that this machine's other users can't read what it saves
  host = settings.host("HOST") else "127.0.0.1"
  port = settings.port("PORT") else 8080
  admin_token = Keys.get("ADMIN_TOKEN") else fail config.invalid("ADMIN_TOKEN", "it isn't set")
  if not keys.has_min_size(admin_token, 16) {
    fail config.invalid("ADMIN_TOKEN", "it's under 16 bytes, so it could be guessed")
  }

  http_config = http.Config {
    max_body: 65_536,
    staff_role: Int(Role.staff),
    max_background_slice: max_matching_time,
  }

  // Check the settings first, since a migration can't be undone.
  http_config.validate(host)

  // Changes to parties and departures don't overlap, since each begins with `dispatch.take_turn`.
  var opened = db.open_from_settings(db.all_read_committed())
  opened.migrate<database.Migrations>()

  // To the database, a transaction is idle for as long as it's matching.
  opened.idle_transaction_timeout = max_matching_time

  // Up to four cores serve requests. They share what's created above, and the database's
  // connections. Each has its own copy of anything that's created inside this call.
  cores.each(config.core_count(port), _ => {
    with Db = opened {
      http.serve(
        host,
        port,
        http_config,
        request => access.sign_in(request, admin_token),
        http.json_errors,
        add_routes,
      )
    }
  })
}
