// Opens failures and puts them in queues. Nothing else chooses a failure's queue.
//
// Each failure records the version of the rules that routed it, and a job routes the open ones
// whose version is behind. So the job keeps no place of its own, and is safe to repeat or to run
// twice.
import sql { Row }
import tasks
import server/db { Tx }
import server/http
import server/jobs
import server/jobs_sql
import server/row
import ./access { Failures, Lead, Rules }
import ./bands { Measure }
import ./conditions { Facts }
import ./routing { Routing, Rule }

// Hundreds of long rules take milliseconds for each failure, and a transaction only lets its core's
// other requests run while it waits for the database. So failures are saved a few at a time.
const batch_size = 25

// For a route that may open failures. With a time limit, `cpu` applies to each batch.
pub const may_route = http.Options { time_limit: 2m, cpu: 5s }

// ## The rules in force

data StoredRule is Row { id: Int, priority: Int, queue_id: Int, condition: Text }

fn load_rules(edit tx: Tx) -> List<Rule> {
  stored =
    tx.all<StoredRule>("select * from {access.rules_for_dispatch()} where not deleted order by id")
  stored.map(rule => {
    condition = conditions.parse(rule.condition) catch _ {
      panic("a rule's condition was checked when it was saved")
    }

    Rule { id: rule.id, priority: rule.priority, queue_id: rule.queue_id, condition }
  })
}

fn current_version(edit tx: Tx) -> Int {
  row.required(tx.one<Int>("select version from {access.rulebook_for_dispatch()}"))
}

// The only way to add, edit or delete a rule, so that open failures always follow.
pub fn rules_to_change(lead: Lead, edit tx: Tx) -> sql.Writable<Rules, sql.Everyone> {
  claim if succeeds { advance_version returned _ and request_rerouting returned _ }

  advance_version(edit tx)
  request_rerouting(edit tx)
  access.rules_to_edit(lead)
}

fn advance_version(edit tx: Tx) {
  tx.must_change("update {access.rulebook_for_dispatch()} set version = version + 1")
}

// ## New failures

// A reading that's out of band.
pub data Breach is Row { facts: Facts, out_of_band: List<Measure> }

data NewFailure is Row { breach: Breach, routing: Routing, rules_version: Int }
data InSlot is Row { id: Int, slot: Int }

// Makes sure that each of these slots of one rack has a failure that isn't closed, and returns its
// id by the slot's number. A slot that has none gets one from the first of its breaches.
pub fn failures_for(edit tx: Tx, rack_id: Int, breaches: [Breach]) -> Map<Int, Int> {
  if breaches.is_empty() { return Map() }
  slots = breaches.map(breach => breach.facts.slot)
  existing = unclosed_in(edit tx, rack_id, slots)
  if slots.all(slot => existing.has(slot)) { return existing }

  (rules, rules_version) = (load_rules(edit tx), current_version(edit tx))
  for batch in openers(breaches, existing).chunks(batch_size) {
    opened = batch.map(breach => {
      NewFailure { breach, routing: routing.route(rules, breach.facts), rules_version }
    })

    _ = tx.insert_all(access.failures_for_dispatch(), opened)
  }

  unclosed_in(edit tx, rack_id, slots)
}

// The breaches that open a failure. `existing` has the slots that already have one.
fn openers(breaches: [Breach], existing: Map<Int, Int>) -> List<Breach> {
  // The harms: a failing slot reaches nobody, or is reviewed twice over.
  claim every breach in breaches {
    existing.has(breach.facts.slot)
      or any opener in result { opener.facts.slot == breach.facts.slot }
  }

  claim every opener in result { not existing.has(opener.facts.slot) }
  claim every i in 0..result.size {
    every j in 0..i { result[i].facts.slot != result[j].facts.slot }
  }

  // Each is the first of its slot.
  claim every opener in result {
    any at in 0..breaches.size {
      breaches[at] == opener
        and every earlier in breaches[..at] { earlier.facts.slot != opener.facts.slot }
    }
  }

  var covered = Set.of(existing.keys()), found = List<Breach>()
  for breach in breaches {
    invariant every slot, _ in existing { covered.has(slot) }

    if covered.has(breach.facts.slot) { continue }
    covered.add(breach.facts.slot)
    found.push(breach)
  }

  found
}

fn unclosed_in(edit tx: Tx, rack_id: Int, slots: [Int]) -> Map<Int, Int> {
  found = tx.all<InSlot>("""
    select id, slot from {access.failures_for_dispatch()}
    where rack_id = {rack_id} and slot = any({slots}) and status <> 'closed'
    """)
  Map.of(found, failure => (failure.slot, failure.id))
}

// Call this once a failure has been closed. If the slot was loaded with another product meanwhile,
// and that failed too, the verdict wasn't about it. So its readings move to a failure of their own.
pub fn open_successor(edit tx: Tx, closed_id: Int) {
  (readings, failures) = (access.readings_for_dispatch(), access.failures_for_dispatch())
  first = tx.one<Breach>("""
    select reading.*, failure.rack from {readings} join {failures} on failure.id = reading.failure_id
    where failure.id = {closed_id} and reading.product <> failure.product
    order by reading.id limit 1
    """)
    else return

  successor = failures_for(edit tx, first.facts.rack_id, [first]).get(first.facts.slot)
  tx.execute("""
    update {readings} set failure_id = {successor}
    where failure_id = {closed_id}
      and product <> (select closed.product from {failures} closed where closed.id = {closed_id})
    """)
}

// ## Routing again

type Rerouting {}
Rerouting is jobs_sql.Queue<Text> { name = "rerouting" }

// A claim that's released needs this too, since the rules may have changed while it was held.
pub fn request_rerouting(edit tx: Tx) { Rerouting {}.add(edit tx, "lab", "open failures") }

// Opens failures again when their reviewer can no longer reach them, so that someone else can.
pub fn release_all(edit tx: Tx, claims: sql.Rows<Failures>) {
  claim if succeeds {
    db.Tx.execute_and_count returned 0 or request_rerouting returned _
  }

  released = tx.execute_and_count("""
    update {access.failures_for_dispatch()} set status = 'open', reviewer_id = null
    where id in (select held.id from {claims} held)
    """)
  if released > 0 { request_rerouting(edit tx) }
}

// A job is never given up, or failures would be left in the wrong queues.
pub fn run_rerouting() {
  options = jobs.Options {
    waits: jobs.doubling(1s, 1m),
    give_up: :not_ever,
    max_concurrent: 1,
    limits: tasks.Limits { cpu: :total(1m) },
  }

  Rerouting {}.run_calls(:exact, (_: Text, _: jobs.Job<Text>) => reroute(), options)
}

const batches_per_try = 40

fn reroute() {
  for _ in 0..batches_per_try {
    if db.transaction(reroute_batch) < batch_size { return }
  }

  fail jobs.again_in(0s)
}

data Stale is Row { id: Int, facts: Facts }

// Returns how many failures it routed. The transaction is serializable, so if one of them is
// claimed meanwhile, either this or the claim runs again.
fn reroute_batch(edit tx: Tx) -> Int {
  (failures, version) = (access.failures_for_dispatch(), current_version(edit tx))
  stale = tx.all<Stale>("""
    select * from {failures} where status = 'open' and rules_version < {version}
    order by rules_version, id limit {batch_size}
    """)
  if stale.is_empty() { return 0 }

  rules = load_rules(edit tx)
  for failure in stale {
    routed = routing.route(rules, failure.facts)
    tx.must_change("""
      update {failures}
      set queue_id = {routed.queue_id}, rule_id = {routed.rule_id},
        undecided_rule_ids = {routed.undecided_rule_ids}::bigint[], rules_version = {version}
      where id = {failure.id}
      """)
  }

  stale.size
}
