// An irrigation district's service for water orders, gate readings, makeup runs, payoffs and
// bills. Any number of copies can share the database. NOTES.md lists what must always hold.

import cores
import keys
import settings
import system
import server/config
import server/db { Db }
import server/http
import ./access { Role }
import ./accounts
import ./database
import ./bills
import ./owed
import ./capacity_changes
import ./makeups
import ./moves
import ./readings
import ./orders
import ./canals
import ./payoffs
import ./settlement
import ./terms

// No route, and no job, saves anything before it has waited for its turn.
claim before db.Db.write() inside db.change, settlement.review_when_due, terms.sweep_when_due {
  access.take_turn(_) returned _
}

// How long a change may work between two statements.
const longest_compute = 10s

fn add_routes(edit router: http.Router<Text>) {
  accounts.add_routes(edit router)
  canals.add_routes(edit router)
  owed.add_routes(edit router)
  payoffs.add_routes(edit router)

  // These work through all of a canal's bookings or debts, a gate's readings or a month's bills.
  router.with(http.Options { cpu: longest_compute }, group => {
    orders.add_routes(edit group)
    readings.add_routes(edit group)
    makeups.add_routes(edit group)
    terms.add_routes(edit group)
    bills.add_routes(edit group)
  })

  // These are never refused, and work through every order that runs beside a makeup. They take
  // turns, so only one holds that much memory at a time.
  router.with(http.Options { cpu: longest_compute, memory: 2 << 30, time_limit: 5m }, group => {
    capacity_changes.add_routes(edit group)
    moves.add_routes(edit group)
  })

  router.background(settlement.review_when_due)
  router.background(terms.sweep_when_due)
  router.health("/healthz", () => true)
}

// HOSTS lists the names that the server answers to, and DATABASE_URL names the database.
fn main() {
  system.private_file_modes()  // so that this machine's other users can't read what it saves
  host = settings.host("HOST") else "127.0.0.1"
  port = settings.port("PORT") else 8080
  admin_token = Keys.get("ADMIN_TOKEN") else fail config.invalid("ADMIN_TOKEN", "it isn't set")
  if not keys.has_min_size(admin_token, 16) {
    fail config.invalid("ADMIN_TOKEN", "it's under 16 bytes, so it could be guessed")
  }

  http_config = http.Config { max_body: 65_536, staff_role: Int(Role.rider) }

  // Check the settings first, since a migration can't be undone.
  http_config.validate(host)

  // Changes take turns (`access.take_turn`), and each has to see what was saved while it waited.
  var opened = db.open_from_settings(db.all_read_committed())
  opened.migrate<database.Migrations>()
  opened.idle_transaction_timeout = longest_compute

  // Up to four cores serve requests. They share what's created above, and the database's
  // connections. Each has its own copy of anything that's created inside this call
  // (`stet doc SERVICE.cores`).
  cores.each(config.core_count(port), _ => {
    with Db = opened {
      http.serve(
        host,
        port,
        http_config,
        request => access.sign_in(request, admin_token),
        http.json_errors,
        add_routes,
      )
    }
  })
}
