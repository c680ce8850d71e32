// A university's print quotas, as an HTTP API on Postgres. Any number of copies can share the
// database. NOTES.md lists the rules that must always hold.

import backoff
import cores
import settings
import system
import server/account
import server/config
import server/db { Db }
import server/http
import server/session
import server/session_sql
import ./access { Role }
import ./database
import ./expiry
import ./grants
import ./jobs
import ./printers
import ./printing
import ./queues
import ./quotas
import ./taps
import ./terms
import ./users

// How many requests one user, or one printer, may have open on each copy.
const max_open_requests = 32

fn add_routes(edit router: http.Router<Text>) {
  users.add_routes(edit router)
  terms.add_routes(edit router)
  printers.add_routes(edit router)
  quotas.add_routes(edit router)
  jobs.add_routes(edit router)
  printing.add_routes(edit router)
  queues.add_routes(edit router)
  taps.add_routes(edit router)
  router.background(expiry.run)
  grants.add_routes(edit router)
  router.health("/healthz", () => true)
}

// HOSTS lists the names that the server answers to, and DATABASE_URL names the database.
// ADMIN_NAME and ADMIN_PASSWORD add the first admin.
pub fn main() {
  system.private_file_modes()
  host = settings.host("HOST") else "127.0.0.1"
  port = settings.port("PORT") else 8080
  http_config = http.Config {
    max_body: 65_536,
    staff_role: Int(Role.help_desk),
    calls_per_tenant: max_open_requests,
  }

  // Check the settings first, since a migration can't be undone.
  http_config.validate(host)
  account.reserve_hash_memory()
  session.bearer_only()

  // Every write to a quota takes its lock, so those wait their turn and aren't run again.
  var opened = db.open_from_settings(db.all_read_committed())
  opened.migrate<database.Migrations>()

  // A name is only ever added once, so this is safe to repeat if the connection is lost.
  with Db = opened { backoff.retry_any_failure(() => users.add_first_admin()) }

  cores.each(config.core_count(port), _ => {
    with Db = opened, session.Sessions = session_sql.in_db() {
      http.serve(host, port, http_config, access.sign_in, http.json_errors, add_routes)
    }
  })
}
