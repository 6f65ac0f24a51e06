// Runs generated actions on the server and on a plain model of the lab, and compares every failure,
// reading and board after each. The model is written from SPEC.md, README.md and NOTES.md, and
// shares no code with the server.
import json { Json }
import keys
import server/scenarios { TestClient, kill, start, wait }
import ./lab

with scenarios
with keys.Keys, keys.KeyChecks = lab.database_keys()

// ## Actions

type Small = Int where 0 <= it <= 2
type Heat = far_over | over | on_bound | unreported | under

type Question =
  | anything
  | very_hot
  | not_very_hot
  | low_slot
  | fans
  | rack_b_or_very_hot
  | not_first

type Person = ann | lee
type Rank = reviewer | lead
type Serial = absent | empty | first | second
type Verdict = no_verdict | pass | rework | scrap

// Rack A has two slots, and B has three.
table Rack | id: Int | title: Str | slots: Int {
  a        | 1       | "A"        | 2
  b        | 2       | "B"        | 3
}

// The last never has a band.
const products: List<Text> = ["PSU-1", "FAN", "SSD", "NEW-1"]
type AnyProduct = Int where 0 <= it <= 3

data Sample {
  slot: Small,
  product: AnyProduct,
  heat: Heat,
  is_undervolted: Bool,
  serial: Serial = :absent,
}

type Samples = List<Sample> where it.size <= 3

data RuleText { question: Question, priority: Small, queue: Small }

// Counts back from the newest failure or board, and wraps around.
type Pick = Int where 0 <= it <= 7

type Action =
  | post(Rack, Samples)
  | claim_failure(Person, Pick)
  | release_failure(Person, Pick)
  | close_failure(Person, Pick, Verdict)
  | close_version(Person, Pick, Verdict, changes_ago: Small)
  | reopen_failure(Person, Pick)
  | repair(Person, Pick)
  | add_rule(RuleText)
  | edit_rule(Small, RuleText)
  | delete_rule(Small)
  | set_band(product: Small, is_wide: Bool)
  | toggle_seat(Person, queue: Small)
  | set_access(Person, Rank, is_disabled_first: Bool)
  | crash

table temp_of(heat: Heat) -> Int? {
  :unreported => none
  :on_bound   => 80_000
  :over       => 80_001
  :far_over   => 90_000
  :under      => -10_000  // as far outside as :far_over, unless the band is wide
}

table text_of(serial: Serial) -> Str? {
  :absent => none
  :empty  => ""
  :first  => "S1"
  :second => "s1"
}

table condition_of(question: Question) -> Str {
  :anything           => "true"
  :very_hot           => "temp_mc > 85000"
  :not_very_hot       => "not temp_mc > 85000"
  :low_slot           => "slot < 2"
  :fans               => "product = 'FAN'"
  :rack_b_or_very_hot => "temp_mc > 85000 or (rack = 'B' and rack_id = 2)"
  :not_first          => "serial != 'S1'"
}

fn RuleText.body(self) -> Text {
  lab.rule_json(condition_of(@question), @priority, @queue + 1)
}

// ## The model

// These have the fields of the server's replies, so that they can be compared whole.
data Reading is Json {
  rack_id: Int,
  slot: Int,
  product: Text,
  serial: Text?,
  temp_mc: Int?,
  voltage_mv: Int,
  out_of_band: List<Text>,
  failure_id: Int?,
}

data Failure is Json {
  id: Int,
  rack_id: Int,
  rack: Text,
  slot: Int,
  product: Text,
  serial: Text?,
  temp_mc: Int?,
  voltage_mv: Int,
  out_of_band: List<Text>,
  queue_id: Int = 1,
  rule_id: Int? = none,
  undecided_rule_ids: List<Int> = [],
  status: Text = "open",
  reviewer_id: Text? = none,
  verdict: Text? = none,
  version: Int = 1,
}

data Board is Json { product: Text, serial: Text, status: Text, failure_ids: List<Int> }

data Refused is Json { index: Int, slot: Int, product: Text }
data Receipt is Json { logged: Int, failing: Int, refused: List<Refused> }

// Something that happened to a board: "logged", "full pass", "repair" or a verdict.
data Event { product: Text, serial: Text?, what: Text }

data Rule { id: Int, text: RuleText }
data Worker { id: Text, client: TestClient, rank: Rank, queue_ids: List<Int> = [] }

// Rules, readings, failures and events are oldest first.
data Model {
  admin: TestClient,
  racks: List<lab.TestRack>,
  workers: List<Worker>,
  max_temps: List<Int> = [80_000, 80_000, 80_000],
  rules: List<Rule> = [],
  readings: List<Reading> = [],
  failures: List<Failure> = [],
  waiting_ids: List<Int> = [],
  events: List<Event> = [],
}

fn answer(question: Question, failure: Failure) -> Bool? {
  match question {
    :anything => true
    :very_hot => (try failure.temp_mc) > 85_000
    :not_very_hot => (try failure.temp_mc) <= 85_000
    :low_slot => failure.slot < 2
    :fans => failure.product == "FAN"
    :rack_b_or_very_hot => failure.rack == "B" or (try failure.temp_mc) > 85_000
    :not_first => (try failure.serial) != "S1"
  }
}

fn Model.route_open(edit self) {
  by_rank = @rules.sorted_by(rule => -rule.text.priority)
  for edit failure in @failures {
    if failure.status != "open" { continue }
    winner = by_rank.first_where(rule => answer(rule.text.question, failure) == some(true))
    failure.rule_id = winner?.id
    failure.queue_id = (winner?.text.queue else 0) + 1
    undecided = @rules.filter(rule => answer(rule.text.question, failure) is none)
    failure.undecided_rule_ids = undecided.map(rule => rule.id)
  }
}

fn Model.is_waiting(self, failure: Failure) -> Bool { @waiting_ids.has(failure.id) }

fn Model.unclosed_in(self, rack_id: Int, slot: Int) -> List<Failure> {
  @failures.filter(other => {
    other.rack_id == rack_id and other.slot == slot and other.status != "closed"
  })
}

fn distance(value: Int, low: Int, high: Int) -> Int {
  if value < low { low - value } else if value > high { value - high } else { 0 }
}

fn Failure.count(edit self, reading: Reading, max_temp: Int) {
  if reading.temp_mc is some(new) {
    is_kept = @temp_mc is some(shown) and distance(shown, 0, max_temp) >= distance(new, 0, max_temp)
    if not is_kept { @temp_mc = new }
  }

  if distance(reading.voltage_mv, 11_000, 13_000) > distance(@voltage_mv, 11_000, 13_000) {
    @voltage_mv = reading.voltage_mv
  }

  seen = @out_of_band + reading.out_of_band
  usual_order: List<Text> = ["temp_mc", "voltage_mv"]
  @out_of_band = usual_order.filter(measure => seen.has(measure))
}

// Counts the reading in the unclosed failure for its slot, product and serial, and opens one if
// there's none. Returns its id.
fn Model.failure_for(edit self, reading: Reading) -> Int {
  max_temp = @max_temps[products.find(reading.product) else panic("it has a band")]
  for edit failure in @failures {
    is_same_slot = failure.rack_id == reading.rack_id and failure.slot == reading.slot
    is_same_board = failure.product == reading.product and failure.serial == reading.serial
    if is_same_slot and is_same_board and failure.status != "closed" {
      failure.count(reading, max_temp)
      return failure.id
    }
  }

  if not @unclosed_in(reading.rack_id, reading.slot).is_empty() {
    @waiting_ids.push(@failures.size + 1)
  }

  @failures.push(Failure {
    id: @failures.size + 1,
    rack_id: reading.rack_id,
    rack: Rack.all[reading.rack_id - 1].title,
    slot: reading.slot,
    product: reading.product,
    serial: reading.serial,
    temp_mc: reading.temp_mc,
    voltage_mv: reading.voltage_mv,
    out_of_band: reading.out_of_band,
  })

  @failures.size
}

fn Model.post(edit self, rack: Rack, samples: [Sample]) {
  readings = samples.map(sample => {
    var out_of_band = List<Text>()
    if @max_temps.get(sample.product) is some(most)
        and not 0 <= (temp_of(sample.heat) else 0) <= most {
      out_of_band.push("temp_mc")
    }

    if sample.is_undervolted { out_of_band.push("voltage_mv") }
    Reading {
      rack_id: rack.id,
      slot: sample.slot + 1,
      product: products[sample.product],
      serial: if sample.serial == :empty { none } else { text_of(sample.serial) },
      temp_mc: temp_of(sample.heat),
      voltage_mv: if sample.is_undervolted { 10_999 } else { 11_000 },
      out_of_band,
      failure_id: none,
    }
  })

  reply = @racks[Int(rack)].post(List.filled_by(readings.size, at => {
    reading = readings[at]
    json.object()
      .put("slot", reading.slot)
      .put("product", reading.product)
      .put("serial", text_of(samples[at].serial))
      .put("temp_mc", reading.temp_mc)
      .put("voltage_mv", reading.voltage_mv)
      .finish()
  }))

  if readings.any(reading => reading.slot > rack.slots) {
    expect reply.status() == 403
    return
  }

  if readings.size > 0 and readings.all(reading => reading.product == "NEW-1") {
    expect reply.status() == 400
    return
  }

  before = copy @failures
  var receipt = Receipt { logged: 0, failing: 0, refused: [] }
  for index, reading in readings {
    if reading.product == "NEW-1" {
      receipt.refused.push(Refused { index, slot: reading.slot, product: reading.product })
      continue
    }

    failure_id = if reading.out_of_band.is_empty() { none } else { some(@failure_for(reading)) }
    @readings.push(Reading { ..reading, failure_id })
    is_full_pass = failure_id is none and reading.temp_mc is not none
    what = if is_full_pass { "full pass" } else { "logged" }
    @events.push(Event { product: reading.product, serial: reading.serial, what })
    receipt.logged += 1
    if failure_id is not none { receipt.failing += 1 }
  }

  // A post can only change a failure's values and its `out_of_band`.
  for at, failure in before {
    if @failures[at] != failure { @failures[at].version += 1 }
  }

  expect reply.status() == 201 and json.decode<Receipt>(reply.body) == receipt
}

fn Worker.reaches(self, queue_id: Int) -> Bool { @rank == :lead or @queue_ids.has(queue_id) }

fn Model.review(
  edit self,
  person: Person,
  pick: Pick,
  step: Str,
  choice: Verdict = :no_verdict,
  changes_ago: Small? = none,
) {
  at = @failures.size - 1 - pick % @failures.size
  (worker, failure) = (copy @workers[Int(person)], copy @failures[at])
  is_allowed = match failure.status {
    "open" => step != "release"
    "claimed" =>
      failure.reviewer_id == some(worker.id) or (step == "release" and worker.rank == :lead)
    else => false
  }

  is_seen = worker.reaches(failure.queue_id) and not @is_waiting(failure)
  verdict: Text? = if choice == :no_verdict { none } else { choice.name }
  lacks_verdict = step == "close" and failure.serial is not none and verdict is none
  expected = if not is_seen {
    404
  } else if not is_allowed {
    409
  } else if lacks_verdict {
    400
  } else if (changes_ago else 0) > 0 {
    409
  } else {
    200
  }

  var body = json.object()
  if verdict is some(word) { body = body.put("verdict", word) }
  if changes_ago is some(count) { body = body.put("version", failure.version - count) }
  expect worker.client.post("/failures/{failure.id}/{step}", body.finish()).status() == expected
  if expected != 200 { return }

  if verdict is some(what) {
    @events.push(Event { product: failure.product, serial: failure.serial, what })
  }

  @failures[at] = match step {
    "claim" => Failure { ..failure, status: "claimed", reviewer_id: worker.id }
    "release" => Failure { ..failure, status: "open", reviewer_id: none }
    else => Failure { ..failure, status: "closed", reviewer_id: worker.id, verdict }
  }

  if step == "close" and @unclosed_in(failure.rack_id, failure.slot).first()?.id is some(oldest) {
    @waiting_ids.retain(id => id != oldest)
  }
}

fn Model.reopen(edit self, person: Person, pick: Pick) {
  at = @failures.size - 1 - pick % @failures.size
  (worker, failure) = (copy @workers[Int(person)], copy @failures[at])
  others = @unclosed_in(failure.rack_id, failure.slot)
  is_passed = failure.status == "closed" and (failure.verdict else "pass") == "pass"
  has_failed_again =
    others.any(other => other.product == failure.product and other.serial == failure.serial)
  expected = if worker.rank == :reviewer {
    403
  } else if is_passed and not has_failed_again {
    200
  } else {
    409
  }

  reply = lab.reopen(worker.client, failure.id)
  expect reply.status() == expected
  if expected != 200 { return }

  if not others.is_empty() { @waiting_ids.push(failure.id) }
  @failures[at] = Failure { ..failure, status: "open", reviewer_id: none, verdict: none }
  @failures[at].version += 1
  @route_open()
  expect json.decode<Failure>(reply.body) == @failures[at]
}

fn Model.board(self, product: Text, serial: Text) -> Board {
  failures =
    @failures.filter(failure => failure.product == product and failure.serial == some(serial))
  events = @events
    .filter(event => event.product == product and event.serial == some(serial))
    .map(event => event.what)
  since_repair = events[(events.find_last_where(what => what == "repair") else 0)..]
  status = if events.has("scrap") {
    "scrapped"
  } else if failures.any(failure => failure.status != "closed") {
    "held"
  } else if since_repair.has("rework") {
    "rework"
  } else if not since_repair.has("full pass") {
    "untested"
  } else {
    "clear"
  }

  Board { product, serial, status, failure_ids: failures.map(failure => failure.id) }
}

fn Model.boards(self) -> List<Board> {
  var boards = List<Board>()
  for event in @events {
    if event.serial is some(serial) { _ = boards.push_unique(@board(event.product, serial)) }
  }

  boards
}

fn Model.repair(edit self, person: Person, pick: Pick) {
  (worker, boards) = (copy @workers[Int(person)], @boards())
  if boards.is_empty() { return }
  at = boards.size - 1 - pick % boards.size
  id = @admin.get("/boards").int_at("items.{at}.id")
  expected = if worker.rank == :reviewer {
    403
  } else if boards[at].status == "rework" {
    200
  } else {
    409
  }

  expect worker.client.post("/boards/{id}/repair", "").status() == expected
  if expected == 200 {
    @events.push(Event { product: boards[at].product, serial: boards[at].serial, what: "repair" })
  }
}

fn Model.release_claims(edit self, worker_id: Str, is_lost: fn(Int) -> Bool) {
  for edit failure in @failures {
    is_theirs = failure.status == "claimed" and failure.reviewer_id == some(worker_id)
    if is_theirs and is_lost(failure.queue_id) {
      failure.status = "open"
      failure.reviewer_id = none
    }
  }
}

fn Model.toggle_seat(edit self, person: Person, queue_id: Int) {
  worker = copy @workers[Int(person)]
  path = "/queues/{queue_id}/reviewers/{worker.id}"
  if worker.queue_ids.has(queue_id) {
    expect @admin.delete(path).status() == 204
    @workers[Int(person)].queue_ids.retain(id => id != queue_id)
    @release_claims(worker.id, id => id == queue_id)
  } else {
    expect @admin.put(path, "").status() == 204
    @workers[Int(person)].queue_ids.push(queue_id)
  }
}

// Someone who's disabled is let back in at once, so that later actions have two people.
fn Model.set_access(edit self, person: Person, rank: Rank, is_disabled_first: Bool) {
  var worker = Worker { ..@workers[Int(person)], rank }
  for disabled in [is_disabled_first, false] {
    body = json.object().put("role", rank.name).put("disabled", disabled).finish()
    expect @admin.put("/people/{worker.id}/access", body).status() == 204
  }

  @release_claims(worker.id, id => is_disabled_first or not worker.reaches(id))
  if is_disabled_first { worker.client = lab.signed_in(person.name) }
  @workers[Int(person)] = worker
}

fn Model.apply(edit self, action: Action) {
  match action {
    :post(rack, samples) => @post(rack, samples)
    :claim_failure(person, pick) => @review(person, pick, "claim")
    :release_failure(person, pick) => @review(person, pick, "release")
    :close_failure(person, pick, verdict) => @review(person, pick, "close", verdict)
    :close_version(person, pick, verdict, ago) => @review(person, pick, "close", verdict, ago)
    :reopen_failure(person, pick) => @reopen(person, pick)
    :repair(person, pick) => @repair(person, pick)
    :add_rule(text) =>
      @rules.push(Rule { id: @admin.post("/rules", text.body()).int_at("id"), text })
    :edit_rule(at, text) => if at < @rules.size {
      expect @admin.put("/rules/{@rules[at].id}", text.body()).status() == 200
      @rules[at].text = text
    }
    :delete_rule(at) => if at < @rules.size {
      expect @admin.delete("/rules/{@rules.remove(at).id}").status() == 204
    }
    :set_band(product, is_wide) => {
      @max_temps[product] = if is_wide { 85_000 } else { 80_000 }
      band = json
        .object()
        .object("temp_mc", json.object().put("min", 0).put("max", @max_temps[product]))
        .object("voltage_mv", json.object().put("min", 11_000).put("max", 13_000))
      expect @admin.put("/products/{products[product]}", band.finish()).status() == 204
    }
    :toggle_seat(person, queue) => @toggle_seat(person, queue + 1)
    :set_access(person, rank, is_disabled_first) => @set_access(person, rank, is_disabled_first)
    :crash => {
      kill()
      start([])
    }
  }

  @route_open()
}

// ## Comparing them

data Queue is Json { id: Int }

fn items_of<T: Json + Owned>(client: TestClient, path: Str) -> List<T> {
  json.decode<List<T>>(client.get(path).json_at("items"))
}

fn Model.expect_same_boards(self) {
  boards = @boards()
  expect items_of<Board>(@admin, "/boards") == boards

  supplies = boards.filter(board => board.product == "PSU-1")
  counts = @admin.get("/yield?product=PSU-1")
  expect counts.int_at("boards") == supplies.size
  expect counts.int_at("first_pass")
    == supplies.count(board => board.status == "clear" and board.failure_ids.is_empty())
  for status in ["scrapped", "held", "rework", "untested", "clear"] {
    expect counts.int_at(status) == supplies.count(board => board.status == status)
    expect items_of<Board>(@admin, "/boards?status={status}")
      == boards.filter(board => board.status == status)
  }
}

fn Model.expect_same(self) {
  for queue_id in 1..=3 {
    expect items_of<Failure>(@admin, "/queues/{queue_id}/failures?include_closed=true")
      == @failures.filter(failure => failure.queue_id == queue_id and not @is_waiting(failure))
  }

  expect items_of<Reading>(@admin, "/readings?limit=500").reversed() == @readings
  for worker in @workers {
    expect items_of<Queue>(worker.client, "/queues").map(queue => queue.id)
      == [1, 2, 3].filter(id => worker.reaches(id))
  }
}

// The lab is busy from the start, so that the first actions have something to move. Both people
// have a claim that the rules would now send elsewhere, and one slot has three products waiting.
fn opening() -> List<Action> {
  hot = Sample { slot: 0, product: 0, heat: :far_over, is_undervolted: false }
  [
    :set_band(2, false),
    :toggle_seat(:ann, 0),
    :toggle_seat(:ann, 1),
    :post(:a, [hot, Sample { ..hot, product: 1, heat: :over }, Sample { ..hot, product: 2 }]),
    :post(:b, [hot, Sample { ..hot, slot: 1, heat: :unreported, is_undervolted: true }]),
    :claim_failure(:ann, 0),
    :claim_failure(:lee, 1),
    :add_rule(RuleText { question: :rack_b_or_very_hot, priority: 1, queue: 1 }),
  ]
}

fn play(actions: [Action]) {
  lab.with_server(() => {
    admin = lab.signed_in("admin")
    lab.add_products(admin)
    for name in ["second", "third"] { _ = lab.add_queue(admin, name) }
    (ann, lee) = (lab.add_person(admin, "ann", :reviewer), lab.add_person(admin, "lee", :lead))
    var model = Model {
      admin,
      racks: Rack.all.map(rack => lab.add_rack(admin, rack.title, rack.slots)),
      workers: [
        Worker { id: ann.id, client: ann.client, rank: :reviewer },
        Worker { id: lee.id, client: lee.client, rank: :lead },
      ],
    }

    for action in opening() { model.apply(action) }
    for action in actions {
      wait(2s)  // for re-routing
      model.expect_same()
      model.apply(action)
      model.expect_same_boards()  // at once
    }

    wait(2s)
    model.expect_same()
  })
}

test "the lab agrees with a plain model" (actions: [Action; 16]) {
  set_time_limit(5m)
  play(actions)
}

// A quick run tries only a few generated lists, and these steps are rare in them.
test "the lab agrees with the model where one thing could be taken for its neighbor" {
  warm = Sample { slot: 1, product: 1, heat: :over, is_undervolted: false }
  play([
    // A slot's second and third products each wait until the one before is closed.
    :add_rule(RuleText { question: :fans, priority: 1, queue: 2 }),
    :claim_failure(:lee, 3),
    :close_failure(:lee, 4, :no_verdict),
    :close_failure(:lee, 3, :no_verdict),

    // A reading is judged by its own product's latest band, and joins its own rack's failure.
    :set_band(1, true),
    :post(:a, [warm, Sample { ..warm, product: 0 }]),
    :post(:b, [Sample { ..warm, product: 0 }]),

    // A product with no band costs only its own readings.
    :post(:b, [
      Sample { ..warm, product: 3 },
      Sample { ..warm, slot: 0 },
      Sample { ..warm, product: 3 },
    ]),

    // A change to one rule leaves the older and the newer alone.
    :add_rule(RuleText { question: :anything, priority: 0, queue: 2 }),
    :edit_rule(1, RuleText { question: :low_slot, priority: 2, queue: 0 }),
    :delete_rule(1),

    // One person's seats and claims don't depend on another's.
    :set_access(:lee, :reviewer, false),
    :toggle_seat(:lee, 0),
    :toggle_seat(:lee, 1),
    :toggle_seat(:lee, 0),
    :claim_failure(:lee, 2),
    :toggle_seat(:ann, 1),
    :toggle_seat(:ann, 0),
    :set_access(:lee, :lead, true),
  ])
}

test "the lab agrees with the model as failures get worse" {
  cold = Sample { slot: 0, product: 1, heat: :under, is_undervolted: false }
  hot = Sample { ..cold, heat: :far_over }
  play([
    // One that's waiting keeps its value on a tie, and is routed by it when its turn comes.
    :post(:a, [cold, hot, Sample { ..cold, product: 2, is_undervolted: true }]),
    :close_failure(:lee, 4, :no_verdict),

    // Under a wider band the tie is broken, so a new failure ends on its second reading.
    :set_band(1, true),
    :post(:a, [Sample { ..hot, slot: 1 }, Sample { ..cold, slot: 1 }, Sample { ..hot, slot: 1 }]),

    // A claim gets worse while the rules stay the same, and moves once its reviewer loses it.
    :post(:a, [Sample { ..hot, slot: 1, product: 0, heat: :over }]),
    :close_failure(:lee, 1, :no_verdict),
    :claim_failure(:ann, 0),
    :post(:a, [Sample { ..hot, slot: 1, product: 0 }]),
    :toggle_seat(:ann, 0),
  ])
}

// A supply in rack B's third slot, which the opening leaves free.
fn supply(serial: Serial, heat: Heat) -> Sample {
  Sample { slot: 2, product: 0, heat, is_undervolted: false, serial }
}

test "the lab agrees with the model as boards fail, move and are repaired" {
  play([
    // Two serials and none fail in one slot, and a rule can only decide the serials.
    :add_rule(RuleText { question: :not_first, priority: 2, queue: 2 }),
    :post(:b, [supply(:first, :on_bound), supply(:first, :over), supply(:second, :far_over)]),
    :post(:b, [supply(:empty, :under), supply(:absent, :far_over), supply(:second, :on_bound)]),
    :close_failure(:lee, 2, :no_verdict),
    :close_failure(:lee, 2, :rework),
    :close_failure(:lee, 1, :scrap),

    // The first fails in another rack before its repair, and again after it.
    :post(:a, [Sample { ..supply(:first, :over), slot: 1 }]),
    :repair(:lee, 1),
    :close_failure(:lee, 0, :pass),
    :repair(:ann, 1),
    :repair(:lee, 1),
    :post(:b, [supply(:first, :unreported), supply(:first, :on_bound), supply(:first, :over)]),
    :close_failure(:lee, 2, :scrap),
    :close_failure(:lee, 0, :rework),
    :repair(:lee, 1),
    :post(:b, [supply(:first, :on_bound)]),
  ])
}

// Most of the actions above do nothing to a board, so these keep to one.
type Turn =
  | passes
  | is_silent
  | is_hot(has_moved: Bool)
  | is_closed(Small, Verdict)
  | is_reopened(Small)
  | is_repaired

test "the lab agrees with the model over one board's life" (turns: [Turn; 12]) {
  set_time_limit(5m)
  begins: List<Action> = [:post(:b, [supply(:first, :over)]), :close_failure(:lee, 0, :rework)]
  play(
    begins + turns.map(turn => match turn {
      :passes => Action.post(:b, [supply(:first, :on_bound)])
      :is_silent => :post(:b, [supply(:first, :unreported)])
      :is_hot(has_moved) => if has_moved {
        :post(:a, [Sample { ..supply(:first, :over), slot: 1 }])
      } else {
        :post(:b, [supply(:first, :over)])
      }
      :is_closed(pick, verdict) => :close_failure(:lee, pick, verdict)
      :is_reopened(pick) => :reopen_failure(:lee, pick)
      :is_repaired => :repair(:lee, 0)
    })
  )
}

// A reopen seldom finds a passed failure above, so these keep to one slot that begins with three.
type SlotTurn =
  | fails_as(Serial, Heat)
  | is_claimed(Small)
  | is_passed(Small)
  | is_passed_as_read(Small, changes_ago: Small)
  | is_reopened(Small)

test "the lab agrees with the model as one slot's failures are reopened" (turns: [SlotTurn; 12]) {
  set_time_limit(5m)
  begins: List<Action> = [
    :post(:b, [supply(:first, :over), supply(:second, :far_over), supply(:absent, :over)]),
    :close_failure(:lee, 2, :pass),
    :close_failure(:lee, 1, :pass),
    :close_failure(:lee, 0, :no_verdict),
  ]
  play(
    begins + turns.map(turn => match turn {
      :fails_as(serial, heat) => Action.post(:b, [supply(serial, heat)])
      :is_claimed(pick) => :claim_failure(:lee, pick)
      :is_passed(pick) => :close_failure(:lee, pick, :pass)
      :is_passed_as_read(pick, ago) => :close_version(:lee, pick, :pass, ago)
      :is_reopened(pick) => :reopen_failure(:lee, pick)
    })
  )
}
