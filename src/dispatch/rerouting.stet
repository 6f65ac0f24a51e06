// Routes open failures again in the background, after the rules or a claim have changed.
//
// Each failure records the version of the rules that routed it, and a job routes the open ones
// whose version is behind. So the job keeps no place of its own, and is safe to repeat or to run
// twice. It may have finished before a transaction that used older rules commits, so whatever else
// routes a failure asks for the job too.
import sql
import tasks
import server/db { Tx }
import server/jobs
import server/jobs_sql
import ../access { Failures }
import ./failure_rows
import ./rulebooks { Rulebook, current_version, load_rulebook, not_routed, route_all }
import ./worsening { StoredFailure }

// ## Asking for the job

type Rerouting {}
Rerouting is jobs_sql.Queue<Text> { name = "rerouting" }

internal fn request_rerouting(edit tx: Tx) { Rerouting {}.add(edit tx, "lab", "open failures") }

// Has the job route these open failures again, even if the rules are the same as before. A claim
// that's released needs this, since its values may have changed while it was held.
pub fn reroute_later(edit tx: Tx, ids: [Int]) {
  claim if succeeds and ids.size > 0 { request_rerouting returned _ }

  if ids.is_empty() { return }
  tx.must_change(
    "update {access.failures_for_dispatch()} set rules_version = {not_routed} where id = any({ids})"
  )
  request_rerouting(edit tx)
}

// Opens failures again when their reviewer can no longer reach them, so that someone else can.
pub fn release_all(edit tx: Tx, claims: sql.Rows<Failures>) {
  claim before reroute_later(_, ids) { db.Tx.execute_all<Int> returned ids }
  claim if succeeds { reroute_later returned _ }

  released = tx.execute_all<Int>("""
    update {access.failures_for_dispatch()} set status = 'open', reviewer_id = null
    where id in (select held.id from {claims} held) returning id
    """)
  reroute_later(edit tx, released)
}

// ## The job

// A job is never given up, or failures would be left in the wrong queues.
pub fn run_rerouting() {
  options = jobs.Options {
    waits: jobs.doubling(1s, 1m),
    give_up: :not_ever,
    max_concurrent: 1,
    limits: tasks.Limits { cpu: :total(1m) },
  }

  Rerouting {}.run_calls(:exact, (_: Text, _: jobs.Job<Text>) => reroute(), options)
}

const failures_per_turn = 1_000

// Gives one turn to each rack that has failures to route, or to as many as there's time for.
fn reroute() {
  deadline = Clock.monotonic() + 10s
  var rack_ids = List<Int>()
  while Clock.monotonic() < deadline {
    turn = db.snapshot(tx => next_turn(edit tx, rack_ids)) else break
    take_turn(turn)
    rack_ids.push(turn.rack_id)
  }

  if rack_ids.is_empty() { return }

  // A post that began during its rack's turn may be run again. This lets it in before the next.
  _ = tasks.sleep(250ms)
  fail jobs.again_in(0s)
}

data Turn { rack_id: Int, stale: List<StoredFailure>, rulebook: Rulebook }

// The turn of whichever other rack has the open failure that's furthest behind the rules.
fn next_turn(edit tx: Tx, done_rack_ids: [Int]) -> Turn? {
  version = current_version(edit tx)
  behind = access.failures_for_dispatch().where("status = 'open' and rules_version < {version}")
  rack_id = try tx.one<Int>("""
    select rack_id from {behind} where rack_id <> all({done_rack_ids})
    order by rules_version, id limit 1
    """)
  stale = tx.all<StoredFailure>("""
    select * from {behind} where rack_id = {rack_id}
    order by rules_version, id limit {failures_per_turn}
    """)
  Turn { rack_id, stale, rulebook: load_rulebook(edit tx) }
}

fn take_turn(turn: Turn) {
  routes = route_all(turn.rulebook, turn.stale.map(failure => failure.shown.facts))
  rerouted = turn.stale.map(failure => {
    StoredFailure {
      ..failure,
      routed: routes.get(failure.shown.facts) else panic("each was routed"),
    }
  })

  // If this were serializable, it would conflict with what any rack's post had read.
  db.read_committed(tx => {
    wait_for_posts(edit tx, turn.rack_id)
    failure_rows.save_routes_of_unchanged(edit tx, rerouted)
  })
}

// ## Keeping out of a post's way
//
// Each rack has a lock, which its posts share and the job takes for itself. So the job waits for a
// post that's under way, where it would otherwise change the post's failures and make it run again.

const rack_locks: Sql = "'rack'::regclass::oid::int"

// Keeps the job from this rack's failures until the transaction ends.
internal fn hold_off_job(edit tx: Tx, rack_id: Int) {
  _ = tx.one<Int>("select 1 from pg_advisory_xact_lock_shared({rack_locks}, {rack_id}::int)")
}

fn wait_for_posts(edit tx: Tx, rack_id: Int) {
  _ = tx.one<Int>("select 1 from pg_advisory_xact_lock({rack_locks}, {rack_id}::int)")
}
