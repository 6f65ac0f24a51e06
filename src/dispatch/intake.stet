// Saves what a post's failing readings do to its rack's failures, and routes those.
//
// A post that lost a conflict on every try would lose its readings. So its transaction doesn't read
// the rules, and the re-routing job keeps out of its way.
import server/db { Tx }
import ../bands { Band }
import ../conditions { Facts }
import ../routing
import ./failure_rows { NewFailure, save_new, save_worsened, unclosed_in }
import ./rerouting { hold_off_job, request_rerouting }
import ./rulebooks { ParsedRules, Routed, Rulebook, load_rulebook, not_routed, route_all }
import ./worsening { Breach, Occupant, Opener, StoredFailure, changes_for }

// Where the failures that a post is about to open or make worse should go, and by which rules.
pub type Routes { rulebook: Rulebook = Rulebook {}, by_facts: Map<Facts, Routed> = Map() }

// Does the slow part of `failures_for`, outside any transaction.
pub fn route_ahead(rack_id: Int, breaches: [Breach], bands_by_product: Map<Text, Band>) -> Routes {
  if breaches.is_empty() { return Routes {} }
  (existing, rulebook) =
    db.snapshot(tx => (unclosed_in(edit tx, rack_id, breaches), load_rulebook(edit tx)))
  changes = changes_for(breaches, existing, bands_by_product)
  wanted = changes.opened.map(opener => opener.breach.facts)
    + changes.worsened
      .filter(failure => failure.status == :open)
      .map(failure => failure.shown.facts)
  Routes { by_facts: route_all(rulebook, wanted), rulebook }
}

// If a failure has been closed or changed since `route_ahead`, that didn't route these facts.
fn Routes.get_or_route(self, facts: Facts, rules: ParsedRules) -> Routed {
  @by_facts.get(facts) else rules.route(facts)
}

// Makes sure that each occupant with a breach in this rack has a failure that isn't closed, and
// that it shows the worst of those breaches. Returns their ids.
pub fn failures_for(
  edit tx: Tx,
  rack_id: Int,
  breaches: [Breach],
  bands_by_product: Map<Text, Band>,
  ahead: Routes,
  routing_time: Duration = 100ms,
) -> Map<Occupant, Int> {
  claim before routing.route(_, facts) { not ahead.by_facts.has(facts) }
  claim before changes_for(counted, _, _) { counted == breaches }
  claim if succeeds and breaches.size > 0 { changes_for returned _ }

  if breaches.is_empty() { return Map() }
  hold_off_job(edit tx, rack_id)
  existing = unclosed_in(edit tx, rack_id, breaches)
  changes = changes_for(breaches, existing, bands_by_product)
  if changes.opened.is_empty() and changes.worsened.is_empty() { return ids_of(existing) }

  rules = ahead.rulebook.parsed()
  open_failures(edit tx, changes.opened, ahead, rules)
  save_worsened(edit tx, with_new_routes(changes.worsened, ahead, rules, routing_time))
  request_rerouting(edit tx)
  if changes.opened.is_empty() { return ids_of(existing) }
  ids_of(unclosed_in(edit tx, rack_id, breaches))
}

// Hundreds of long rules take milliseconds for each failure, and a transaction only lets its core's
// other requests run while it waits for the database. So it routes a few at a time.
const batch_size = 25

fn open_failures(edit tx: Tx, openers: [Opener], ahead: Routes, rules: ParsedRules) {
  for batch in openers.chunks(batch_size) {
    save_new(edit tx, batch.map(opener => {
      NewFailure { opener, routed: ahead.get_or_route(opener.breach.facts, rules) }
    }))
  }
}

// A claimed failure keeps its route. Routing the open ones here could take seconds, so after
// `routing_time`, any that weren't routed ahead are left to the job.
fn with_new_routes(
  take worsened: List<StoredFailure>,
  ahead: Routes,
  rules: ParsedRules,
  routing_time: Duration,
) -> List<StoredFailure> {
  deadline = Clock.monotonic() + routing_time
  for edit failure in worsened {
    if failure.status != :open { continue }
    if Clock.monotonic() < deadline or ahead.by_facts.has(failure.shown.facts) {
      failure.routed = ahead.get_or_route(failure.shown.facts, rules)
    } else {
      failure.routed.rules_version = not_routed
    }
  }

  worsened
}

fn ids_of(failures: Map<Occupant, StoredFailure>) -> Map<Occupant, Int> {
  Map.of_pairs(failures.map((occupant, failure) => (occupant, failure.id)))
}
