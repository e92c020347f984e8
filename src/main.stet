// A timesheet service on Postgres. It sorts approved minutes into regular and overtime pay, and
// shares each employee's premium among the departments that used their hours. Any number of copies
// can share the database.
//
// NOTES.md lists the rules that must always hold, and README.md says what keeps each of them.

import cores
import keys
import settings
import system
import server/config
import server/db { Db }
import server/http
import ./access { Role }
import ./accounts
import ./approvals
import ./closing
import ./database
import ./departments
import ./policy
import ./pricing
import ./rates
import ./reports
import ./shifts
import ./timesheets

// Only `price_week` sets a price, and it's proved to leave out any shift that isn't approved.
claim never uses pricing.price except [timesheets.price_week]

fn add_routes(edit router: access.Router, for_closings: db.Database) {
  from for_closings

  accounts.add_routes(edit router)
  departments.add_routes(edit router)
  policy.add_routes(edit router)
  rates.add_routes(edit router)
  shifts.add_routes(edit router)
  approvals.add_routes(edit router)
  closing.add_routes(edit router, for_closings)
  reports.add_routes(edit router)
  router.health("/healthz", () => true)
}

// HOSTS lists the names that the server answers to, and DATABASE_URL names the database.
fn main() {
  system.private_file_modes()  // so that this machine's other users can't read what it saves
  host = settings.host("HOST") else "127.0.0.1"
  port = settings.port("PORT") else 8080
  admin_token = Keys.get("ADMIN_TOKEN") else fail config.invalid("ADMIN_TOKEN", "it isn't set")
  if not keys.has_min_size(admin_token, 16) {
    fail config.invalid("ADMIN_TOKEN", "it's under 16 bytes, so it could be guessed")
  }

  http_config = http.Config { max_body: 65_536, staff_role: Int(Role.payroll) }

  // Check the settings first, since a migration can't be undone.
  http_config.validate(host)

  // Transactions behave as if they ran one at a time, across all copies of the server. So what a
  // handler has checked is still true when it commits.
  var opened = db.open_from_settings(db.all_serializable())
  opened.migrate<database.Migrations>()

  // A closing is the exception, and takes the locks in closing.stet instead. Closings take turns,
  // so they need few connections.
  var for_closings = db.open_from_settings(db.all_read_committed())
  for_closings.set_max_connections(4)

  // Up to four cores serve requests. They share what's created above, and the database's
  // connections. Each has its own copy of anything that's created inside this call
  // (`stet doc SERVICE.cores`).
  cores.each(config.core_count(port), _ => {
    with Db = opened {
      http.serve(
        host,
        port,
        http_config,
        request => access.sign_in(request, admin_token),
        http.json_errors,
        router => add_routes(edit router, for_closings),
      )
    }
  })
}
