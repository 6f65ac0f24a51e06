// Opens failures, follows them as they get worse, and puts them in queues. Nothing else chooses a
// failure's queue.
//
// Each failure records the version of the rules that routed it, and a job routes the open ones
// whose version is behind. So the job keeps no place of its own, and is safe to repeat or to run
// twice. It may have finished before a transaction that used older rules commits, so whatever else
// routes a failure asks for the job too.
//
// A post that lost a conflict on every try would lose its readings. So its transaction doesn't read
// the rules, and the job keeps out of its way.
import error
import sql { Row }
import tasks
import server/db { Tx }
import server/http
import server/jobs
import server/jobs_sql
import server/row
import ../access { Failures, Lead, Rules }
import ../bands { Band, Measure, Measures }
import ../conditions { Facts }
import ../review { Status }
import ../routing
import ./rulebooks { Routed, Rulebook, current_version, load_rulebook, not_routed, route_all }
import ./worsening { Board, Breach, Opener, Unclosed, changes_for, openers }

// Hundreds of long rules take milliseconds for each failure, and a transaction only lets its core's
// other requests run while it waits for the database. So it routes a few at a time.
const batch_size = 25

// Each rack has a lock, which its posts share and the job takes for itself. So the job waits for a
// post that's under way, where it would otherwise change the post's failures and make it run again.
const rack_locks: Sql = "'rack'::regclass::oid::int"

// For a route that may open failures. With a time limit, `cpu` applies between waits.
pub const may_route = http.Options { time_limit: 2m, cpu: 5s }

// ## Failing readings

data NewFailure is Row { opener: Opener, routed: Routed }
data Rewritten is Row { id: Int, shown: Breach, routed: Routed }

// Where the failures that a post is about to open or make worse should go, and by which rules.
pub type Routes { rulebook: Rulebook = Rulebook {}, by_facts: Map<Facts, Routed> = Map() }

// Does the slow part of `failures_for`, outside any transaction.
pub fn route_ahead(rack_id: Int, breaches: [Breach], bands_by_product: Map<Text, Band>) -> Routes {
  if breaches.is_empty() { return Routes {} }
  (existing, rulebook) =
    db.snapshot(tx => (unclosed_in(edit tx, rack_id, breaches), load_rulebook(edit tx)))
  changes = changes_for(breaches, existing, bands_by_product)
  wanted = changes.opened.map(opener => opener.breach.facts)
    + changes.worsened
      .filter(failure => failure.status == :open)
      .map(failure => failure.shown.facts)
  Routes { by_facts: route_all(rulebook, wanted), rulebook }
}

// Makes sure that each of these boards in one rack has a failure that isn't closed, and that it
// shows the worst of the board's breaches. Returns their ids.
//
// If another post has changed these failures since `route_ahead`, they have to be routed here. That
// could take seconds, so any that are left after `routing_time` go to the job.
pub fn failures_for(
  edit tx: Tx,
  rack_id: Int,
  breaches: [Breach],
  bands_by_product: Map<Text, Band>,
  ahead: Routes,
  routing_time: Duration = 100ms,
) -> Map<Board, Int> {
  claim before routing.route(_, facts) { not ahead.by_facts.has(facts) }
  claim before changes_for(counted, _, _) { counted == breaches }
  claim if succeeds and breaches.size > 0 { changes_for returned _ }

  if breaches.is_empty() { return Map() }
  _ = tx.one<Int>("select 1 from pg_advisory_xact_lock_shared({rack_locks}, {rack_id}::int)")
  existing = unclosed_in(edit tx, rack_id, breaches)
  changes = changes_for(breaches, existing, bands_by_product)
  if changes.opened.is_empty() and changes.worsened.is_empty() { return ids_of(existing) }

  (rules, rules_version) = (ahead.rulebook.rules(), ahead.rulebook.version)
  for batch in changes.opened.chunks(batch_size) {
    opened = batch.map(opener => {
      // A board is missing if it still had a failure a moment ago.
      routed = ahead.by_facts.get(opener.breach.facts)
        else Routed { routing: routing.route(rules, opener.breach.facts), rules_version }
      NewFailure { opener, routed }
    })

    // Only a row that this transaction can't see can be in the way. With `do nothing` that's a
    // conflict, so the post is run again, and without it the post may be refused as a duplicate.
    _ = tx.insert_all(access.failures_for_dispatch(), opened, on_conflict: "do nothing")
  }

  deadline = Clock.monotonic() + routing_time
  var worsened = changes.worsened
  for edit failure in worsened {
    if failure.status != :open { continue }
    if ahead.by_facts.get(failure.shown.facts) is some(routed) {
      failure.routed = routed
    } else if Clock.monotonic() < deadline {
      failure.routed = Routed { routing: routing.route(rules, failure.shown.facts), rules_version }
    } else {
      failure.routed.rules_version = not_routed
    }
  }

  save_worsened(edit tx, worsened)
  request_rerouting(edit tx)
  if changes.opened.is_empty() { return ids_of(existing) }
  ids_of(unclosed_in(edit tx, rack_id, breaches))
}

fn ids_of(failures: Map<Board, Unclosed>) -> Map<Board, Int> {
  Map.of_pairs(failures.map((board, failure) => (board, failure.id)))
}

const take_values: Sql = """
  (id) do update set temp_mc = excluded.temp_mc, current_ma = excluded.current_ma,
    voltage_mv = excluded.voltage_mv, cycles = excluded.cycles, out_of_band = excluded.out_of_band
  """

const take_route: Sql = """
  queue_id = excluded.queue_id, rule_id = excluded.rule_id,
    undecided_rule_ids = excluded.undecided_rule_ids, rules_version = excluded.rules_version
  """

// Every row is already there. An insert is the quick way to write many, and with an update for
// each, a whole rack's post took long enough to be refused.
fn save_worsened(edit tx: Tx, worsened: [Unclosed]) {
  failures = access.failures_for_dispatch()
  _ = tx.insert_all(failures, rows_of(worsened, :claimed), on_conflict: "{take_values}")
  _ = tx.insert_all(failures, rows_of(worsened, :open), on_conflict: "{take_values}, {take_route}")
}

fn rows_of(failures: [Unclosed], status: Status) -> List<Rewritten> {
  failures.filter(failure => failure.status == status).map(failure => {
    Rewritten { id: failure.id, shown: failure.shown, routed: failure.routed }
  })
}

// Those of these breaches' boards, and the one that each of their slots has in a queue. Any number
// of other serials may be waiting for those slots, so they're left out.
fn unclosed_in(edit tx: Tx, rack_id: Int, breaches: [Breach]) -> Map<Board, Unclosed> {
  slots = breaches.map(breach => breach.facts.slot)
  serials = breaches.filter_map(breach => breach.facts.serial)
  found = tx.all<Unclosed>("""
    select * from {access.failures_for_dispatch()}
    where rack_id = {rack_id} and slot = any({slots}) and status <> 'closed'
      and (not is_waiting or serial is null or serial in (select unnest({serials}::text[])))
    """)
  Map.of(found, failure => (failure.shown.board(), failure))
}

// Call this once a failure has been closed. The oldest that was waiting for its slot joins a queue.
pub fn open_successor(edit tx: Tx, closed_id: Int) {
  failures = access.failures_for_dispatch()
  next = tx.one<OpenFailure>("""
    select * from {failures}
    where status <> 'closed' and (rack_id, slot)
      = (select closed.rack_id, closed.slot from {failures} closed where closed.id = {closed_id})
    order by id limit 1
    """)
    else return

  tx.must_change("update {failures} set is_waiting = false where id = {next.id}")
  route_again(edit tx, next)
}

// Takes back a failure's close. It gets the place in its slot that a new failure would, and is
// routed again, since the rules may have changed, and so may its values while it was claimed.
pub fn reopen(edit tx: Tx, id: Int) {
  claim if succeeds {
    any route_again(_, routed) returned _ { routed.id == id }
  }

  failures = access.failures_for_dispatch()
  shown = row.required(tx.one<Breach>("select * from {failures} where id = {id}"))
  existing = unclosed_in(edit tx, shown.facts.rack_id, [shown])
  [opener] = openers([shown], existing) else fail error.conflict(
    "its slot has an unclosed failure with the same product and serial",
    code: "has_unclosed_failure",
  )

  // It waits first, even for a free slot. If a post has just taken the slot, that write conflicts
  // with what the post read, so this is run again. Taking the slot would be refused as a duplicate.
  tx.must_change("""
    update {failures}
    set status = 'open', reviewer_id = null, closed_at = null, note = null, verdict = null,
      is_waiting = true
    where id = {id}
    """)
  if not opener.is_waiting {
    tx.must_change("update {failures} set is_waiting = false where id = {id}")
  }

  route_again(edit tx, OpenFailure { id, facts: shown.facts })
}

data OpenFailure is Row { id: Int, facts: Facts }

fn route_again(edit tx: Tx, failure: OpenFailure) {
  rulebook = load_rulebook(edit tx)
  routed = routing.route(rulebook.rules(), failure.facts)
  tx.must_change("""
    update {access.failures_for_dispatch()}
    set queue_id = {routed.queue_id}, rule_id = {routed.rule_id},
      undecided_rule_ids = {routed.undecided_rule_ids}::bigint[], rules_version = {rulebook.version}
    where id = {failure.id}
    """)
  request_rerouting(edit tx)
}

// ## Routing in the background

type Rerouting {}
Rerouting is jobs_sql.Queue<Text> { name = "rerouting" }

internal fn request_rerouting(edit tx: Tx) { Rerouting {}.add(edit tx, "lab", "open failures") }

// Has the job route these open failures again, even if the rules are the same as before. A claim
// that's released needs this, since its values may have changed while it was held.
pub fn reroute_later(edit tx: Tx, ids: [Int]) {
  claim if succeeds and ids.size > 0 { request_rerouting returned _ }

  if ids.is_empty() { return }
  tx.must_change(
    "update {access.failures_for_dispatch()} set rules_version = {not_routed} where id = any({ids})"
  )
  request_rerouting(edit tx)
}

// Opens failures again when their reviewer can no longer reach them, so that someone else can.
pub fn release_all(edit tx: Tx, claims: sql.Rows<Failures>) {
  claim before reroute_later(_, ids) { db.Tx.execute_all<Int> returned ids }
  claim if succeeds { reroute_later returned _ }

  released = tx.execute_all<Int>("""
    update {access.failures_for_dispatch()} set status = 'open', reviewer_id = null
    where id in (select held.id from {claims} held) returning id
    """)
  reroute_later(edit tx, released)
}

// A job is never given up, or failures would be left in the wrong queues.
pub fn run_rerouting() {
  options = jobs.Options {
    waits: jobs.doubling(1s, 1m),
    give_up: :not_ever,
    max_concurrent: 1,
    limits: tasks.Limits { cpu: :total(1m) },
  }

  Rerouting {}.run_calls(:exact, (_: Text, _: jobs.Job<Text>) => reroute(), options)
}

const failures_per_turn = 1_000

// Gives one turn to each rack that has failures to route, or to as many as there's time for.
fn reroute() {
  deadline = Clock.monotonic() + 10s
  var rack_ids = List<Int>()
  while Clock.monotonic() < deadline {
    turn = db.snapshot(tx => next_turn(edit tx, rack_ids)) else break
    take_turn(turn)
    rack_ids.push(turn.rack_id)
  }

  if rack_ids.is_empty() { return }

  // A post that began during its rack's turn may be run again. This lets it in before the next.
  _ = tasks.sleep(250ms)
  fail jobs.again_in(0s)
}

data Turn { rack_id: Int, stale: List<Rewritten>, rulebook: Rulebook }

// The turn of whichever other rack has the open failure that's furthest behind the rules.
fn next_turn(edit tx: Tx, done_rack_ids: [Int]) -> Turn? {
  version = current_version(edit tx)
  behind = access.failures_for_dispatch().where("status = 'open' and rules_version < {version}")
  rack_id = try tx.one<Int>("""
    select rack_id from {behind} where rack_id <> all({done_rack_ids})
    order by rules_version, id limit 1
    """)
  stale = tx.all<Rewritten>("""
    select * from {behind} where rack_id = {rack_id}
    order by rules_version, id limit {failures_per_turn}
    """)
  Turn { rack_id, stale, rulebook: load_rulebook(edit tx) }
}

// Leaves out any failure that has been claimed, closed, routed or made worse since it was read.
fn take_turn(turn: Turn) {
  routes = route_all(turn.rulebook, turn.stale.map(failure => failure.shown.facts))
  rerouted = turn.stale.map(failure => {
    Rewritten { ..failure, routed: routes.get(failure.shown.facts) else panic("each was routed") }
  })

  // If this were serializable, it would conflict with what any rack's post had read.
  db.read_committed(tx => {
    _ = tx.one<Int>("select 1 from pg_advisory_xact_lock({rack_locks}, {turn.rack_id}::int)")
    _ = tx.insert_all(access.failures_for_dispatch(), rerouted, on_conflict: """
      (id) do update set {take_route}
      where failure.status = 'open' and failure.rules_version < excluded.rules_version
        and (failure.temp_mc, failure.current_ma, failure.voltage_mv, failure.cycles)
          is not distinct from
          (excluded.temp_mc, excluded.current_ma, excluded.voltage_mv, excluded.cycles)
      """)
  })
}
