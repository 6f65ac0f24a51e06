// Logs a burn-in lab's slot readings, and routes each failing slot to a queue of reviewers. Any
// number of copies can share the database. NOTES.md lists the rules that must always hold.

import cores
import settings
import system
import server/config
import server/db { Db }
import server/http
import server/members
import server/session
import server/session_sql
import ./access { Role }
import ./backlog
import ./boards
import ./database
import ./dispatch/intake
import ./dispatch/rerouting
import ./dispatch/rulebooks
import ./dispatch/waiting_line
import ./failures
import ./people
import ./posts
import ./products
import ./queues
import ./racks
import ./readings
import ./repeats
import ./rules
import ./search

// The log of readings grows without limit, and racks add to it all the time. Any other change that
// went through it would take longer and longer, and in the end would lose to a post on every try.
claim never uses access.readings except [readings.list_readings]
claim never uses access.readings_of except [posts.log_readings]

// A route that's added later can't go round the claims on these functions.
claim never uses posts.log_readings except [posts.post_readings]
claim never uses intake.failures_for except [posts.log_readings]
claim never uses waiting_line.reopen except [failures.reopen_failure]
claim never uses access.rules_to_edit except [rulebooks.rules_to_change]
claim never uses access.failures_to_review except [access.failures, failures.take_step]
claim never uses access.boards_for except [posts.log_readings]
claim never uses access.boards_to_repair except [boards.repair_board]

claim never uses access.failures_for_dispatch except [
  intake.route_ahead,
  intake.failures_for,
  waiting_line.open_successor,
  waiting_line.reopen,
  rerouting.reroute_later,
  rerouting.release_all,
  rerouting.reroute,
]

fn add_routes(edit router: http.Router<Text>) {
  people.add_routes(edit router)
  queues.add_routes(edit router)
  products.add_routes(edit router)
  racks.add_routes(edit router)
  posts.add_routes(edit router)
  router.background(repeats.run_sweeping)
  readings.add_routes(edit router)
  rules.add_routes(edit router)
  failures.add_routes(edit router)
  router.background(rerouting.run_rerouting)
  search.add_routes(edit router)
  backlog.add_routes(edit router)
  boards.add_routes(edit router)
  router.health("/healthz", () => true)
}

// HOSTS lists the names that the server answers to, and DATABASE_URL names the database.
// ADMIN_NAME and ADMIN_PASSWORD add the first admin.
pub fn main() {
  system.private_file_modes()  // so that this machine's other users can't read what it saves
  host = settings.host("HOST") else "127.0.0.1"
  port = settings.port("PORT") else 8080
  http_config = http.Config { max_body: 65_536, staff_role: Int(Role.admin) }

  // Check the settings first, since a migration can't be undone.
  http_config.validate(host)
  session.bearer_only()

  // Transactions behave as if they ran one at a time, across all copies of the server. So what a
  // handler has checked is still true when it commits.
  var opened = db.open_from_settings(db.all_serializable())
  opened.migrate<database.Migrations>()
  with Db = opened {
    members.add_admin_from_env("ADMIN_NAME", "ADMIN_PASSWORD", access.accounts, Int(Role.admin))
  }

  cores.each(config.core_count(port), _ => {
    with Db = opened, session.Sessions = session_sql.in_db() {
      http.serve(host, port, http_config, access.sign_in, http.json_errors, add_routes)
    }
  })
}
