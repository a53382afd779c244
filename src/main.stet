// Who Pays for Retakes: an HTTP service that matches vendors' deliveries to their bids, and decides
// which rounds of changes are included, free or chargeable. Any number of copies can share the
// database. NOTES.md lists the rules that must always hold, and README.md what checks each.

import cores
import keys
import settings
import system
import server/config
import server/db { Db }
import server/http
import ./access { Login }
import ./accounts
import ./bids
import ./charges
import ./database
import ./deliveries
import ./invoices
import ./notes
import ./parameters
import ./reports
import ./roles { Role }
import ./shots
import ./stages
import ./store

// The server never calls these two, which only hold proofs. Without these imports,
// `stet prove src/main.stet` would leave their claims out.
import ./awards
import ./unpaid_work

// Nothing else writes, so a stage's work only changes by `actions.apply`, whose rules are proved.
claim never uses Db.write except [store.act, accounts.add_routes, shots.add_routes, bids.add_routes]

fn add_routes(edit router: http.Router<Login>) {
  accounts.add_routes(edit router)
  shots.add_routes(edit router)
  bids.add_routes(edit router)
  stages.add_routes(edit router)
  deliveries.add_routes(edit router)
  notes.add_routes(edit router)
  charges.add_routes(edit router)
  invoices.add_routes(edit router)
  reports.add_routes(edit router)
  router.health("/healthz", () => true)
}

// A route that's in none of these is refused any query parameter.
const lists = accounts.lists
  + shots.lists
  + stages.lists
  + deliveries.lists
  + notes.lists
  + charges.lists
  + reports.lists

// HOSTS lists the names that the server answers to, and DATABASE_URL names the database.
pub fn main() {
  system.private_file_modes()  // so that this machine's other users can't read what it saves
  host = settings.host("HOST") else "127.0.0.1"
  port = settings.port("PORT") else 8080
  admin_token = Keys.get("ADMIN_TOKEN") else fail config.invalid("ADMIN_TOKEN", "it isn't set")
  if not keys.has_min_size(admin_token, 16) {
    fail config.invalid("ADMIN_TOKEN", "it's under 16 bytes, so it could be guessed")
  }

  http_config = http.Config { max_body: 65_536, staff_role: Int(Role.admin) }

  // Check the settings first, since a migration can't be undone.
  http_config.validate(host)

  // Transactions behave as if they ran one at a time, across all copies of the server. So what a
  // handler has checked is still true when it commits.
  var opened = db.open_from_settings(db.all_serializable())
  opened.migrate<database.Migrations>()

  // Up to four cores serve requests. They share what's created above, and the database's
  // connections. Each has its own copy of anything that's created inside this call.
  cores.each(config.core_count(port), _ => {
    with Db = opened {
      http.serve(
        host,
        port,
        http_config,
        request => access.sign_in(request, admin_token),
        http.json_errors,
        add_routes,
        order: parameters.OnlyKnown { lists },
      )
    }
  })
}
