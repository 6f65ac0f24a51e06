// Saves what a post's failing readings do to its rack's failures, and routes those.
//
// A post that lost a conflict on every try would lose its readings. So its transaction doesn't read
// the rules, and the re-routing job keeps out of its way.
import sql { Row }
import server/db { Tx }
import server/http
import ../access
import ../bands { Band }
import ../conditions { Facts }
import ../routing
import ./failure_rows { save_worsened, unclosed_in }
import ./rerouting { rack_locks, request_rerouting }
import ./rulebooks { Routed, Rulebook, load_rulebook, not_routed, route_all }
import ./worsening { Board, Breach, Opener, Unclosed, changes_for }

// Hundreds of long rules take milliseconds for each failure, and a transaction only lets its core's
// other requests run while it waits for the database. So it routes a few at a time.
const batch_size = 25

// For a route that may open failures. With a time limit, `cpu` applies between waits.
pub const may_route = http.Options { time_limit: 2m, cpu: 5s }

data NewFailure is Row { opener: Opener, routed: Routed }

// Where the failures that a post is about to open or make worse should go, and by which rules.
pub type Routes { rulebook: Rulebook = Rulebook {}, by_facts: Map<Facts, Routed> = Map() }

// Does the slow part of `failures_for`, outside any transaction.
pub fn route_ahead(rack_id: Int, breaches: [Breach], bands_by_product: Map<Text, Band>) -> Routes {
  if breaches.is_empty() { return Routes {} }
  (existing, rulebook) =
    db.snapshot(tx => (unclosed_in(edit tx, rack_id, breaches), load_rulebook(edit tx)))
  changes = changes_for(breaches, existing, bands_by_product)
  wanted = changes.opened.map(opener => opener.breach.facts)
    + changes.worsened
      .filter(failure => failure.status == :open)
      .map(failure => failure.shown.facts)
  Routes { by_facts: route_all(rulebook, wanted), rulebook }
}

// Makes sure that each of these boards in one rack has a failure that isn't closed, and that it
// shows the worst of the board's breaches. Returns their ids.
//
// If another post has changed these failures since `route_ahead`, they have to be routed here. That
// could take seconds, so any that are left after `routing_time` go to the job.
pub fn failures_for(
  edit tx: Tx,
  rack_id: Int,
  breaches: [Breach],
  bands_by_product: Map<Text, Band>,
  ahead: Routes,
  routing_time: Duration = 100ms,
) -> Map<Board, Int> {
  claim before routing.route(_, facts) { not ahead.by_facts.has(facts) }
  claim before changes_for(counted, _, _) { counted == breaches }
  claim if succeeds and breaches.size > 0 { changes_for returned _ }

  if breaches.is_empty() { return Map() }
  _ = tx.one<Int>("select 1 from pg_advisory_xact_lock_shared({rack_locks}, {rack_id}::int)")
  existing = unclosed_in(edit tx, rack_id, breaches)
  changes = changes_for(breaches, existing, bands_by_product)
  if changes.opened.is_empty() and changes.worsened.is_empty() { return ids_of(existing) }

  (rules, rules_version) = (ahead.rulebook.rules(), ahead.rulebook.version)
  for batch in changes.opened.chunks(batch_size) {
    opened = batch.map(opener => {
      // A board is missing if it still had a failure a moment ago.
      routed = ahead.by_facts.get(opener.breach.facts)
        else Routed { routing: routing.route(rules, opener.breach.facts), rules_version }
      NewFailure { opener, routed }
    })

    // Only a row that this transaction can't see can be in the way. With `do nothing` that's a
    // conflict, so the post is run again, and without it the post may be refused as a duplicate.
    _ = tx.insert_all(access.failures_for_dispatch(), opened, on_conflict: "do nothing")
  }

  deadline = Clock.monotonic() + routing_time
  var worsened = changes.worsened
  for edit failure in worsened {
    if failure.status != :open { continue }
    if ahead.by_facts.get(failure.shown.facts) is some(routed) {
      failure.routed = routed
    } else if Clock.monotonic() < deadline {
      failure.routed = Routed { routing: routing.route(rules, failure.shown.facts), rules_version }
    } else {
      failure.routed.rules_version = not_routed
    }
  }

  save_worsened(edit tx, worsened)
  request_rerouting(edit tx)
  if changes.opened.is_empty() { return ids_of(existing) }
  ids_of(unclosed_in(edit tx, rack_id, breaches))
}

fn ids_of(failures: Map<Board, Unclosed>) -> Map<Board, Int> {
  Map.of_pairs(failures.map((board, failure) => (board, failure.id)))
}
