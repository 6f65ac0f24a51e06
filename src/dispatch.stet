// Opens failures, follows them as they get worse, and puts them in queues. Nothing else chooses a
// failure's queue.
//
// Each failure records the version of the rules that routed it, and a job routes the open ones
// whose version is behind. So the job keeps no place of its own, and is safe to repeat or to run
// twice. It may have finished before a transaction that used older rules commits, so whatever else
// routes a failure asks for the job too.
//
// A post that lost a conflict on every try would lose its readings. So its transaction doesn't read
// the rules, and the job keeps out of its way.
import error
import sql { Row }
import tasks
import server/db { Tx }
import server/http
import server/jobs
import server/jobs_sql
import server/row
import ./access { Failures, Lead, Rules }
import ./bands { Band, Measure, Measures }
import ./conditions { Facts }
import ./review { Status }
import ./routing { Routing, Rule }

// Hundreds of long rules take milliseconds for each failure, and a transaction only lets its core's
// other requests run while it waits for the database. So it routes a few at a time.
const batch_size = 25

// This is behind every version of the rules, so the job routes any open failure that has it.
const not_routed = 0

// Each rack has a lock, which its posts share and the job takes for itself. So the job waits for a
// post that's under way, where it would otherwise change the post's failures and make it run again.
const rack_locks: Sql = "'rack'::regclass::oid::int"

// For a route that may open failures. With a time limit, `cpu` applies between waits.
pub const may_route = http.Options { time_limit: 2m, cpu: 5s }

// ## The rules in force

data StoredRule is Row { id: Int, priority: Int, queue_id: Int, condition: Text }

// The rules as they were at one version, oldest first.
data Rulebook { version: Int = not_routed, stored: List<StoredRule> = [] }

fn load_rulebook(edit tx: Tx) -> Rulebook {
  stored =
    tx.all<StoredRule>("select * from {access.rules_for_dispatch()} where not deleted order by id")
  Rulebook { version: current_version(edit tx), stored }
}

fn Rulebook.rules(self) -> List<Rule> {
  @stored.map(rule => {
    condition = conditions.parse(rule.condition) catch _ {
      panic("a rule's condition was checked when it was saved")
    }

    Rule { id: rule.id, priority: rule.priority, queue_id: rule.queue_id, condition }
  })
}

fn current_version(edit tx: Tx) -> Int {
  row.required(tx.one<Int>("select version from {access.rulebook_for_dispatch()}"))
}

// The only way to add, edit or delete a rule, so that open failures always follow.
pub fn rules_to_change(lead: Lead, edit tx: Tx) -> sql.Writable<Rules, sql.Everyone> {
  claim if succeeds { advance_version returned _ and request_rerouting returned _ }

  advance_version(edit tx)
  request_rerouting(edit tx)
  access.rules_to_edit(lead)
}

fn advance_version(edit tx: Tx) {
  tx.must_change("update {access.rulebook_for_dispatch()} set version = version + 1")
}

// ## Failing readings

// A reading that's out of band, or the worst values of several from one board.
pub data Breach is Row { facts: Facts, out_of_band: List<Measure> }

// A board in one of a rack's slots. Those of a product that have no serial can't be told apart.
pub data Board { slot: Int, product: Text, serial: Text? }

fn Breach.board(self) -> Board {
  claim result.slot == @facts.slot
    and result.product == @facts.product
    and result.serial == @facts.serial

  Board { slot: @facts.slot, product: @facts.product, serial: @facts.serial }
}

// A slot is in one queue at a time, and a verdict on one board isn't about the next. So if a slot
// already has a failure, another board's waits until that's closed.
data Opener is Row { breach: Breach, is_waiting: Bool }

data Routed is Row { routing: Routing, rules_version: Int }
data NewFailure is Row { opener: Opener, routed: Routed }
data Unclosed is Row { id: Int, status: Status, shown: Breach, routed: Routed }
data Rewritten is Row { id: Int, shown: Breach, routed: Routed }

// Where the failures that a post is about to open or make worse should go, and by which rules.
pub type Routes { rulebook: Rulebook = Rulebook {}, by_facts: Map<Facts, Routed> = Map() }

// Does the slow part of `failures_for`, outside any transaction.
pub fn route_ahead(rack_id: Int, breaches: [Breach], bands_by_product: Map<Text, Band>) -> Routes {
  if breaches.is_empty() { return Routes {} }
  (existing, rulebook) =
    db.snapshot(tx => (unclosed_in(edit tx, rack_id, breaches), load_rulebook(edit tx)))
  changes = changes_for(breaches, existing, bands_by_product)
  wanted = changes.opened.map(opener => opener.breach.facts)
    + changes.worsened
      .filter(failure => failure.status == :open)
      .map(failure => failure.shown.facts)
  Routes { by_facts: route_all(rulebook, wanted), rulebook }
}

// This lets other requests run as it goes, so it's for outside a transaction.
fn route_all(rulebook: Rulebook, wanted: [Facts]) -> Map<Facts, Routed> {
  var by_facts = Map<Facts, Routed>()
  if wanted.is_empty() { return by_facts }
  rules = rulebook.rules()
  for facts in wanted {
    if not tasks.yield_now() { fail error.unavailable("routing ran out of time") }
    by_facts[facts] = Routed {
      routing: routing.route(rules, facts),
      rules_version: rulebook.version,
    }
  }

  by_facts
}

// Makes sure that each of these boards in one rack has a failure that isn't closed, and that it
// shows the worst of the board's breaches. Returns their ids.
//
// If another post has changed these failures since `route_ahead`, they have to be routed here. That
// could take seconds, so any that are left after `routing_time` go to the job.
pub fn failures_for(
  edit tx: Tx,
  rack_id: Int,
  breaches: [Breach],
  bands_by_product: Map<Text, Band>,
  ahead: Routes,
  routing_time: Duration = 100ms,
) -> Map<Board, Int> {
  claim before routing.route(_, facts) { not ahead.by_facts.has(facts) }
  claim before changes_for(counted, _, _) { counted == breaches }
  claim if succeeds and breaches.size > 0 { changes_for returned _ }

  if breaches.is_empty() { return Map() }
  _ = tx.one<Int>("select 1 from pg_advisory_xact_lock_shared({rack_locks}, {rack_id}::int)")
  existing = unclosed_in(edit tx, rack_id, breaches)
  changes = changes_for(breaches, existing, bands_by_product)
  if changes.opened.is_empty() and changes.worsened.is_empty() { return ids_of(existing) }

  (rules, rules_version) = (ahead.rulebook.rules(), ahead.rulebook.version)
  for batch in changes.opened.chunks(batch_size) {
    opened = batch.map(opener => {
      // A board is missing if it still had a failure a moment ago.
      routed = ahead.by_facts.get(opener.breach.facts)
        else Routed { routing: routing.route(rules, opener.breach.facts), rules_version }
      NewFailure { opener, routed }
    })

    // Only a row that this transaction can't see can be in the way. With `do nothing` that's a
    // conflict, so the post is run again, and without it the post may be refused as a duplicate.
    _ = tx.insert_all(access.failures_for_dispatch(), opened, on_conflict: "do nothing")
  }

  deadline = Clock.monotonic() + routing_time
  var worsened = changes.worsened
  for edit failure in worsened {
    if failure.status != :open { continue }
    if ahead.by_facts.get(failure.shown.facts) is some(routed) {
      failure.routed = routed
    } else if Clock.monotonic() < deadline {
      failure.routed = Routed { routing: routing.route(rules, failure.shown.facts), rules_version }
    } else {
      failure.routed.rules_version = not_routed
    }
  }

  save_worsened(edit tx, worsened)
  request_rerouting(edit tx)
  if changes.opened.is_empty() { return ids_of(existing) }
  ids_of(unclosed_in(edit tx, rack_id, breaches))
}

fn ids_of(failures: Map<Board, Unclosed>) -> Map<Board, Int> {
  Map.of_pairs(failures.map((board, failure) => (board, failure.id)))
}

const take_values: Sql = """
  (id) do update set temp_mc = excluded.temp_mc, current_ma = excluded.current_ma,
    voltage_mv = excluded.voltage_mv, cycles = excluded.cycles, out_of_band = excluded.out_of_band
  """

const take_route: Sql = """
  queue_id = excluded.queue_id, rule_id = excluded.rule_id,
    undecided_rule_ids = excluded.undecided_rule_ids, rules_version = excluded.rules_version
  """

// Every row is already there. An insert is the quick way to write many, and with an update for
// each, a whole rack's post took long enough to be refused.
fn save_worsened(edit tx: Tx, worsened: [Unclosed]) {
  failures = access.failures_for_dispatch()
  _ = tx.insert_all(failures, rows_of(worsened, :claimed), on_conflict: "{take_values}")
  _ = tx.insert_all(failures, rows_of(worsened, :open), on_conflict: "{take_values}, {take_route}")
}

fn rows_of(failures: [Unclosed], status: Status) -> List<Rewritten> {
  failures.filter(failure => failure.status == status).map(failure => {
    Rewritten { id: failure.id, shown: failure.shown, routed: failure.routed }
  })
}

// What a post does to its rack's failures. Each has the values that it ends up with.
data Changes { opened: List<Opener>, worsened: List<Unclosed> }

fn changes_for(
  breaches: [Breach],
  existing: Map<Board, Unclosed>,
  bands_by_product: Map<Text, Band>,
) -> Changes {
  // Each failure that's written has its own board's values after the post.
  claim every opener in result.opened {
    shows_worst(opener.breach, opener.breach.board(), breaches, existing, bands_by_product)
  }

  claim every failure in result.worsened {
    any board, before in existing {
      failure.id == before.id
        and failure.status == before.status
        and failure.routed == before.routed
        and shows_worst(failure.shown, board, breaches, existing, bands_by_product)
    }
  }

  // The harm: a board fails or gets worse, and no failure shows it.
  claim every breach in breaches {
    board = breach.board()
    match existing.get(board) {
      none => any opener in result.opened { is_same_board(opener.breach, breach) }
      some(before) => shows_worst(before.shown, board, breaches, existing, bands_by_product)
        or any failure in result.worsened {
          failure.id == before.id
            and shows_worst(failure.shown, board, breaches, existing, bands_by_product)
        }
    }
  }

  worst = worst_by_board(breaches, existing, bands_by_product)
  opened = openers(breaches, existing).map(opener => {
    Opener { ..opener, breach: worst.get(opener.breach.board()) else panic("it has a breach") }
  })

  var worsened = List<Unclosed>()
  for board, failure in existing {
    invariant every done, before in existing {
      if not _rest.has(done) and worst.get(done) is some(after) and after != before.shown {
        any written in worsened { written.id == before.id and written.shown == after }
      }
    }

    if worst.get(board) is some(shown) and shown != failure.shown {
      worsened.push(Unclosed { ..failure, shown })
    }
  }

  Changes { opened, worsened }
}

// A board's values after these breaches, in order. With no failure it starts with none.
spec fn values_after(
  board: Board,
  breaches: [Breach],
  existing: Map<Board, Unclosed>,
  bands_by_product: Map<Text, Band>,
) -> Measures {
  last = breaches.last() else return existing.get(board)?.shown.facts.measures else Measures {}
  before = values_after(board, breaches[..breaches.size - 1], existing, bands_by_product)
  band = bands_by_product.get(board.product) else return before
  if last.board() == board { band.worst_of(before, last.facts.measures) } else { before }
}

spec fn shows_worst(
  shown: Breach,
  board: Board,
  breaches: [Breach],
  existing: Map<Board, Unclosed>,
  bands_by_product: Map<Text, Band>,
) -> Bool {
  shown.facts.measures == values_after(board, breaches, existing, bands_by_product)
    and every measure: Measure {
      shown.out_of_band.has(measure)
        == ((existing.get(board) is some(before) and before.shown.out_of_band.has(measure))
          or any breach in breaches { breach.board() == board and breach.out_of_band.has(measure) })
    }
}

// What each board's failure shows once these breaches have been counted, in order.
fn worst_by_board(
  breaches: [Breach],
  existing: Map<Board, Unclosed>,
  bands_by_product: Map<Text, Band>,
) -> Map<Board, Breach> {
  claim every breach in breaches { result.has(breach.board()) }
  claim every board, shown in result {
    shows_worst(shown, board, breaches, existing, bands_by_product)
      and (existing.has(board) or shown.board() == board)
  }

  var worst = Map<Board, Breach>()
  for at, breach in breaches {
    invariant every earlier in breaches[..at] { worst.has(earlier.board()) }
    invariant every board: Board {
      match worst.get(board) {
        some(shown) => shows_worst(shown, board, breaches[..at], existing, bands_by_product)
          and (existing.has(board) or shown.board() == board)
        none => values_after(board, breaches[..at], existing, bands_by_product)
          == (existing.get(board)?.shown.facts.measures else Measures {})
      }
    }

    board = breach.board()
    band = bands_by_product.get(board.product) else panic("a reading can't fail without a band")
    shown = worst.get(board) else existing.get(board)?.shown else breach
    worst[board] = shown.after(breach, band)
  }

  worst
}

fn Breach.after(self, later: Breach, band: Band) -> Breach {
  Breach {
    facts: Facts { ..@facts, measures: band.worst_of(@facts.measures, later.facts.measures) },
    out_of_band: bands.in_either(@out_of_band, later.out_of_band),
  }
}

spec fn is_same_board(a: Breach, b: Breach) -> Bool {
  a.facts.slot == b.facts.slot
    and a.facts.product == b.facts.product
    and a.facts.serial == b.facts.serial
}

spec fn has_failure(slot: Int, existing: Map<Board, Unclosed>, opened: [Opener]) -> Bool {
  (any board in existing.keys() { board.slot == slot })
    or any opener in opened { opener.breach.facts.slot == slot }
}

// The breaches that open a failure. `existing` has the boards that already have one.
fn openers(breaches: [Breach], existing: Map<Board, Unclosed>) -> List<Opener> {
  // The harms: a failing board reaches nobody, or is reviewed twice over.
  claim every breach in breaches {
    existing.has(breach.board()) or any opener in result { is_same_board(opener.breach, breach) }
  }

  claim every opener in result { not existing.has(opener.breach.board()) }
  claim every i in 0..result.size {
    every j in 0..i { not is_same_board(result[i].breach, result[j].breach) }
  }

  // Each is the first of its board.
  claim every opener in result {
    any at in 0..breaches.size {
      breaches[at] == opener.breach
        and every earlier in breaches[..at] { not is_same_board(earlier, opener.breach) }
    }
  }

  // It waits exactly if its slot has an earlier failure.
  claim every at, opener in result {
    opener.is_waiting == has_failure(opener.breach.facts.slot, existing, result[..at])
  }

  var covered = Set.of(existing.keys()), found = List<Opener>()
  var taken_slots = Set.of(existing.keys().map(board => board.slot))
  for breach in breaches {
    invariant every board: Board {
      covered.has(board)
        == (existing.has(board) or any opener in found { opener.breach.board() == board })
    }

    invariant every slot: Int { taken_slots.has(slot) == has_failure(slot, existing, found) }

    if covered.has(breach.board()) { continue }
    found.push(Opener { breach, is_waiting: taken_slots.has(breach.facts.slot) })
    covered.add(breach.board())
    taken_slots.add(breach.facts.slot)
  }

  found
}

// Those of these breaches' boards, and the one that each of their slots has in a queue. Any number
// of other serials may be waiting for those slots, so they're left out.
fn unclosed_in(edit tx: Tx, rack_id: Int, breaches: [Breach]) -> Map<Board, Unclosed> {
  slots = breaches.map(breach => breach.facts.slot)
  serials = breaches.filter_map(breach => breach.facts.serial)
  found = tx.all<Unclosed>("""
    select * from {access.failures_for_dispatch()}
    where rack_id = {rack_id} and slot = any({slots}) and status <> 'closed'
      and (not is_waiting or serial is null or serial in (select unnest({serials}::text[])))
    """)
  Map.of(found, failure => (failure.shown.board(), failure))
}

// Call this once a failure has been closed. The oldest that was waiting for its slot joins a queue.
pub fn open_successor(edit tx: Tx, closed_id: Int) {
  failures = access.failures_for_dispatch()
  next = tx.one<OpenFailure>("""
    select * from {failures}
    where status <> 'closed' and (rack_id, slot)
      = (select closed.rack_id, closed.slot from {failures} closed where closed.id = {closed_id})
    order by id limit 1
    """)
    else return

  tx.must_change("update {failures} set is_waiting = false where id = {next.id}")
  route_again(edit tx, next)
}

// Takes back a failure's close. It gets the place in its slot that a new failure would, and is
// routed again, since the rules may have changed, and so may its values while it was claimed.
pub fn reopen(edit tx: Tx, id: Int) {
  claim if succeeds {
    any route_again(_, routed) returned _ { routed.id == id }
  }

  failures = access.failures_for_dispatch()
  shown = row.required(tx.one<Breach>("select * from {failures} where id = {id}"))
  existing = unclosed_in(edit tx, shown.facts.rack_id, [shown])
  [opener] = openers([shown], existing) else fail error.conflict(
    "its slot has an unclosed failure with the same product and serial",
    code: "has_unclosed_failure",
  )

  // It waits first, even for a free slot. If a post has just taken the slot, that write conflicts
  // with what the post read, so this is run again. Taking the slot would be refused as a duplicate.
  tx.must_change("""
    update {failures}
    set status = 'open', reviewer_id = null, closed_at = null, note = null, verdict = null,
      is_waiting = true
    where id = {id}
    """)
  if not opener.is_waiting {
    tx.must_change("update {failures} set is_waiting = false where id = {id}")
  }

  route_again(edit tx, OpenFailure { id, facts: shown.facts })
}

data OpenFailure is Row { id: Int, facts: Facts }

fn route_again(edit tx: Tx, failure: OpenFailure) {
  rulebook = load_rulebook(edit tx)
  routed = routing.route(rulebook.rules(), failure.facts)
  tx.must_change("""
    update {access.failures_for_dispatch()}
    set queue_id = {routed.queue_id}, rule_id = {routed.rule_id},
      undecided_rule_ids = {routed.undecided_rule_ids}::bigint[], rules_version = {rulebook.version}
    where id = {failure.id}
    """)
  request_rerouting(edit tx)
}

// ## Routing in the background

type Rerouting {}
Rerouting is jobs_sql.Queue<Text> { name = "rerouting" }

fn request_rerouting(edit tx: Tx) { Rerouting {}.add(edit tx, "lab", "open failures") }

// Has the job route these open failures again, even if the rules are the same as before. A claim
// that's released needs this, since its values may have changed while it was held.
pub fn reroute_later(edit tx: Tx, ids: [Int]) {
  claim if succeeds and ids.size > 0 { request_rerouting returned _ }

  if ids.is_empty() { return }
  tx.must_change(
    "update {access.failures_for_dispatch()} set rules_version = {not_routed} where id = any({ids})"
  )
  request_rerouting(edit tx)
}

// Opens failures again when their reviewer can no longer reach them, so that someone else can.
pub fn release_all(edit tx: Tx, claims: sql.Rows<Failures>) {
  claim before reroute_later(_, ids) { db.Tx.execute_all<Int> returned ids }
  claim if succeeds { reroute_later returned _ }

  released = tx.execute_all<Int>("""
    update {access.failures_for_dispatch()} set status = 'open', reviewer_id = null
    where id in (select held.id from {claims} held) returning id
    """)
  reroute_later(edit tx, released)
}

// A job is never given up, or failures would be left in the wrong queues.
pub fn run_rerouting() {
  options = jobs.Options {
    waits: jobs.doubling(1s, 1m),
    give_up: :not_ever,
    max_concurrent: 1,
    limits: tasks.Limits { cpu: :total(1m) },
  }

  Rerouting {}.run_calls(:exact, (_: Text, _: jobs.Job<Text>) => reroute(), options)
}

const failures_per_turn = 1_000

// Gives one turn to each rack that has failures to route, or to as many as there's time for.
fn reroute() {
  deadline = Clock.monotonic() + 10s
  var rack_ids = List<Int>()
  while Clock.monotonic() < deadline {
    turn = db.snapshot(tx => next_turn(edit tx, rack_ids)) else break
    take_turn(turn)
    rack_ids.push(turn.rack_id)
  }

  if rack_ids.is_empty() { return }

  // A post that began during its rack's turn may be run again. This lets it in before the next.
  _ = tasks.sleep(250ms)
  fail jobs.again_in(0s)
}

data Turn { rack_id: Int, stale: List<Rewritten>, rulebook: Rulebook }

// The turn of whichever other rack has the open failure that's furthest behind the rules.
fn next_turn(edit tx: Tx, done_rack_ids: [Int]) -> Turn? {
  version = current_version(edit tx)
  behind = access.failures_for_dispatch().where("status = 'open' and rules_version < {version}")
  rack_id = try tx.one<Int>("""
    select rack_id from {behind} where rack_id <> all({done_rack_ids})
    order by rules_version, id limit 1
    """)
  stale = tx.all<Rewritten>("""
    select * from {behind} where rack_id = {rack_id}
    order by rules_version, id limit {failures_per_turn}
    """)
  Turn { rack_id, stale, rulebook: load_rulebook(edit tx) }
}

// Leaves out any failure that has been claimed, closed, routed or made worse since it was read.
fn take_turn(turn: Turn) {
  routes = route_all(turn.rulebook, turn.stale.map(failure => failure.shown.facts))
  rerouted = turn.stale.map(failure => {
    Rewritten { ..failure, routed: routes.get(failure.shown.facts) else panic("each was routed") }
  })

  // If this were serializable, it would conflict with what any rack's post had read.
  db.read_committed(tx => {
    _ = tx.one<Int>("select 1 from pg_advisory_xact_lock({rack_locks}, {turn.rack_id}::int)")
    _ = tx.insert_all(access.failures_for_dispatch(), rerouted, on_conflict: """
      (id) do update set {take_route}
      where failure.status = 'open' and failure.rules_version < excluded.rules_version
        and (failure.temp_mc, failure.current_ma, failure.voltage_mv, failure.cycles)
          is not distinct from
          (excluded.temp_mc, excluded.current_ma, excluded.voltage_mv, excluded.cycles)
      """)
  })
}
