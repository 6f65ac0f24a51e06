// Racks post their slots' readings, and people read the log.
import error
import format
import json { Json }
import sql { Row }
import server/db { Page, Tx }
import server/http { Request, Response, SignedIn }
import server/idempotency_sql
import server/owned
import server/verbs { Verbs }
import ./access { OwnRack, Person }
import ./bands { Band, Measure, Measures }
import ./boards { BoardKey }
import ./conditions { Facts }
import ./dispatch/intake { Routes }
import ./dispatch/rulebooks
import ./dispatch/worsening { Board, Breach }
import ./names { Name }
import ./products { Product }
import ./receipts

pub fn add_routes(edit router: http.Router<Text>) {
  // A rack may not retry, so a post is finished even if the server is busy and the rack has gone.
  from_racks = http.Options {
    ..rulebooks.may_route,
    caller_kinds: ["device"],
    max_body: 4 << 20,  // JSON can take 12 bytes for each character of a product or a serial.
    slow: :finish,
  }

  router.with(from_racks, group => group.write("POST /racks/:rack_id/readings", post_readings))

  router.read("GET /readings", list_readings)
}

type Serial = Text
  where it.char_count() <= 100 and not it.has('\0'), "can't be over 100 characters or have a NUL"

data NewReading is Json {
  slot: Int,
  product: Name,
  serial: Serial? = none,
  measures: format.Flat<Measures>,
}

type Batch = List<NewReading> where it.size <= 1_000, "can't have more than 1,000 readings"
data Post is Json { readings: Batch }

// A reading that was left out, since its product has no band. `index` is its place in the post.
data Refused is Json { index: Int, slot: Int, product: Text }

data Receipt is Json { logged: Int, failing: Int, refused: List<Refused> }

data LogEntry is Row {
  rack_id: Int,
  slot: Int,
  product: Text,
  serial: Text?,
  measures: Measures,
  out_of_band: List<Measure>,
  failure_id: Int?,
}

// The library answers a repeat that's sent with the same key, and refuses any other post under a
// header that this key has used.
fn post_readings(caller: SignedIn<Text>, request: Request, rack_id: Int, post: Post) -> Response {
  claim before log_once(_, _, used) { rehearse(_, _, rack_id, post) returned used }

  rehearsed = rehearse(caller, request, rack_id, post) catch refusal {
    return idempotency_sql.write(request, caller, _ => fail refusal)  // A used header comes first.
  }

  idempotency_sql.write(
    request,
    caller,
    tx => created(log_once(caller, edit tx, rehearsed)),
  ) catch e {
    // That other post may still be a repeat of one that another of the rack's keys sent.
    if e.client_code() != "key_reused" { fail e }
    (rack, identity) = (access.own_rack_for_now(caller, rack_id), rehearsed.identity else fail e)
    created(db.snapshot(tx => receipts.find(edit tx, rack, identity)) else fail e)
  }
}

// A receipt's text is the rack's own and isn't from a row, so it can always be shown again.
fn created(receipt: Text) -> Response { http.json(201, receipt).any_repeat() }

// What a post has in common with its repeats.
data Identity is Json { header: Text, post: Post }

fn identity_of(request: Request, post: Post) -> Text? {
  json.encode(Identity { header: try request.header("idempotency-key"), post })
}

// `identity` is JSON, and is none if the post has no Idempotency-Key.
data Rehearsed { rack_id: Int, readings: List<NewReading>, routes: Routes, identity: Text? }

// Routing can take seconds, and a transaction that long would lose to other racks' on every try. So
// a post is first gone through without one, and only its routes are kept.
fn rehearse(caller: SignedIn<Text>, request: Request, rack_id: Int, post: Post) -> Rehearsed {
  claim if succeeds {
    result.rack_id == rack_id and result.readings == post.readings
  }

  rack = access.own_rack_for_now(caller, rack_id)
  bands_by_product = db.snapshot(tx => load_bands(edit tx, rack, post.readings))
  breaches = breaches_in(rack, judge(rack, bands_by_product, post.readings))
  routes = intake.route_ahead(rack.id, breaches, bands_by_product)
  Rehearsed { rack_id, readings: post.readings, routes, identity: identity_of(request, post) }
}

fn log_once(caller: SignedIn<Text>, edit tx: Tx, post: Rehearsed) -> Text {
  identity = post.identity else return log_readings(caller, edit tx, post)
  rack = access.own_rack(edit tx, caller, post.rack_id)
  receipts.once(edit tx, rack, identity, same => log_readings(caller, edit same, post))
}

// The readings that have a band are logged together or not at all, along with their failures and
// their boards. Returns the receipt, as JSON.
fn log_readings(caller: SignedIn<Text>, edit tx: Tx, post: Rehearsed) -> Text {
  // Readings are saved, and failures opened or changed, only in the slots of the rack that the key
  // belongs to.
  claim before save(_, owner, entries, _) {
    access.own_rack(_, caller, post.rack_id) returned owner
      and every entry in entries { entry.rack_id == owner.id and 1 <= entry.slot <= owner.slots }
  }

  claim before intake.failures_for(_, id, breaches, _, _, _) {
    any access.own_rack(_, sender, _) returned owner {
      sender.id == caller.id and id == owner.id and every breach in breaches {
        breach.facts.rack_id == owner.id and 1 <= breach.facts.slot <= owner.slots
      }
    }
  }

  // A post that's accepted is saved as it was judged, and its failing readings are passed on.
  claim before judge(_, _, readings) { readings == post.readings }
  claim before breaches_in(_, entries) { judge returned entries }
  claim before intake.failures_for(_, _, breaches, _, _, _) { breaches_in returned breaches }
  claim before intake.failures_for(_, _, _, used, _, _) { judge(_, used, _) returned _ }
  claim before save(_, _, entries, _) { judge returned entries }
  claim if succeeds { intake.failures_for returned _ and save returned _ }

  // Its boards are recorded too, by the same bands.
  claim before boards_in(entries, used) { judge(_, used, _) returned entries }
  claim before boards.record(_, _, found) { boards_in returned found }
  claim if succeeds { boards.record returned _ }

  // The harm: it conflicts with every change to the rules, and loses its readings.
  claim never uses access.rules_for_dispatch
  claim never uses access.rulebook_for_dispatch

  rack = access.own_rack(edit tx, caller, post.rack_id)
  bands_by_product = load_bands(edit tx, rack, post.readings)
  entries = judge(rack, bands_by_product, post.readings)
  breaches = breaches_in(rack, entries)
  failure_ids = intake.failures_for(edit tx, rack.id, breaches, bands_by_product, post.routes)
  refused = left_out(bands_by_product, post.readings)
  receipt = Receipt { logged: entries.size, failing: breaches.size, refused }
  boards.record(edit tx, rack, boards_in(entries, bands_by_product))
  save(edit tx, rack, entries, failure_ids)
  json.encode(receipt)
}

// `failure_ids` has the failure of each failing board.
fn save(edit tx: Tx, rack: OwnRack, take entries: List<LogEntry>, failure_ids: Map<Board, Int>) {
  for edit entry in entries {
    if is_failing(entry) {
      board = Board { slot: entry.slot, product: entry.product, serial: entry.serial }
      entry.failure_id = failure_ids.get(board)
    }
  }

  _ = tx.insert_all(access.readings_of(rack), entries)
}

fn is_failing(entry: LogEntry) -> Bool { not entry.out_of_band.is_empty() }

// The bands of the products that these readings name.
fn load_bands(edit tx: Tx, rack: OwnRack, readings: [NewReading]) -> Map<Text, Band> {
  named = readings.map(reading => reading.product)
  known = tx.all<Product>("select * from {access.products_for(rack)} where name = any({named})")
  Map.of(known, product => (product.name, product.band.value))
}

spec fn is_entry_for(
  entry: LogEntry,
  reading: NewReading,
  bands_by_product: Map<Text, Band>,
) -> Bool {
  entry.slot == reading.slot
    and entry.product == reading.product
    and match entry.serial {
      some(logged) => logged != "" and reading.serial is some(sent) and sent == logged
      none => reading.serial is none or (reading.serial is some(sent) and sent == "")
    }
    and entry.measures == reading.measures.value
    and bands_by_product.get(reading.product) is some(band)
    and entry.out_of_band == band.breaches(entry.measures)
}

// Holds each reading against its product's band, and leaves out those whose product has none.
fn judge(
  rack: OwnRack,
  bands_by_product: Map<Text, Band>,
  readings: [NewReading],
) -> List<LogEntry> {
  // A post is refused only for a slot that isn't the rack's, or if none of its readings has a band.
  claim succeeds
    == ((every reading in readings { 1 <= reading.slot <= rack.slots })
      and (readings.size == 0 or any reading in readings { bands_by_product.has(reading.product) }))

  // Those that have a band are logged as they were sent, in order, and judged by that band.
  spec with_band = readings.filter(reading => bands_by_product.has(reading.product))
  claim if succeeds {
    result.size == with_band.size and every at, entry in result {
      entry.rack_id == rack.id and is_entry_for(entry, with_band[at], bands_by_product)
    }
  }

  // The harm: a reading is lost because of its neighbor's product.
  claim if succeeds {
    every reading in readings {
      if bands_by_product.has(reading.product) {
        any entry in result { is_entry_for(entry, reading, bands_by_product) }
      }
    }
  }

  var entries = List<LogEntry>()
  for at, reading in readings {
    if not 1 <= reading.slot <= rack.slots {
      fail error.with_field(
        error.forbidden("isn't one of this rack's slots"),
        "readings[{at}].slot",
      )
    }

    band = bands_by_product.get(reading.product) else continue
    entries.push(LogEntry {
      rack_id: rack.id,
      slot: reading.slot,
      product: reading.product,
      serial: if reading.serial is some(sent) and not sent.is_empty() { sent } else { none },
      measures: reading.measures.value,
      out_of_band: band.breaches(reading.measures.value),
      failure_id: none,
    })
  }

  if entries.is_empty() and not readings.is_empty() {
    fail error.with_field(error.bad_request("has no band"), "readings[0].product")
  }

  entries
}

// What the rack is told of the readings that `judge` leaves out.
fn left_out(bands_by_product: Map<Text, Band>, readings: [NewReading]) -> List<Refused> {
  claim every at, reading in readings {
    bands_by_product.has(reading.product) == not any refused in result { refused.index == at }
  }

  claim every refused in result {
    readings.get(refused.index) is some(reading)
      and refused.slot == reading.slot
      and refused.product == reading.product
  }

  claim every at in 1..result.size { result[at - 1].index < result[at].index }

  var found = List<Refused>()
  for index, reading in readings {
    if not bands_by_product.has(reading.product) {
      found.push(Refused { index, slot: reading.slot, product: reading.product })
    }
  }

  found
}

spec fn describes(breach: Breach, rack: OwnRack, entry: LogEntry) -> Bool {
  breach.facts.rack_id == rack.id
    and breach.facts.rack == rack.name
    and breach.facts.slot == entry.slot
    and breach.facts.product == entry.product
    and breach.facts.serial == entry.serial
    and breach.facts.measures == entry.measures
    and breach.out_of_band == entry.out_of_band
}

// What's passed on to be routed.
fn breaches_in(rack: OwnRack, entries: [LogEntry]) -> List<Breach> {
  // The harms: a failing reading reaches nobody, or a reviewer is sent one that passed.
  claim every entry in entries {
    if entry.out_of_band.size > 0 {
      any breach in result { describes(breach, rack, entry) }
    }
  }

  claim every breach in result {
    any entry in entries {
      entry.out_of_band.size > 0 and describes(breach, rack, entry)
    }
  }

  entries.filter(is_failing).map(entry => {
    facts = Facts {
      rack_id: rack.id,
      rack: rack.name,
      slot: entry.slot,
      product: entry.product,
      serial: entry.serial,
      measures: entry.measures,
    }

    Breach { facts, out_of_band: entry.out_of_band }
  })
}

spec fn is_of(entry: LogEntry, key: BoardKey) -> Bool {
  entry.product == key.0 and entry.serial is some(serial) and serial == key.1
}

spec fn is_full_pass(entry: LogEntry, bands_by_product: Map<Text, Band>) -> Bool {
  bands_by_product.get(entry.product) is some(band) and band.is_full_pass(entry.measures)
}

// Each board that these readings are of, in the order first logged, and whether it had a full pass.
fn boards_in(entries: [LogEntry], bands_by_product: Map<Text, Band>) -> Map<BoardKey, Bool> {
  claim every key: BoardKey {
    result.has(key) == any entry in entries { is_of(entry, key) }
  }

  // The harms: a board ships on another's pass, or its own is forgotten.
  claim every key, passed in result {
    passed == any entry in entries { is_of(entry, key) and is_full_pass(entry, bands_by_product) }
  }

  var has_full_pass = Map<BoardKey, Bool>()
  for entry in entries {
    key: BoardKey = (entry.product, entry.serial else continue)
    band = bands_by_product.get(entry.product) else panic("a reading isn't logged without a band")
    has_full_pass[key] = (has_full_pass.get(key) else false) or band.is_full_pass(entry.measures)
  }

  has_full_pass
}

data Reading is Row {
  id: Int,
  rack_id: Int,
  slot: Int,
  product: Text,
  serial: Text?,
  temp_mc: Int?,
  current_ma: Int?,
  voltage_mv: Int?,
  cycles: Int?,
  out_of_band: List<Measure>,
  failure_id: Int?,
  received_at: Moment,
}

Reading is Json { writes_null = true }

data Wanted is http.Query {
  rack_id: Int? = none,
  slot: Int? = none,
  failure_id: Int? = none,
  serial: Text? = none,
}

// Newest first.
fn list_readings(person: Person, wanted: Wanted, paging: owned.Wanted<500>) -> Page<Reading> {
  var rows = access.readings(person)
  if wanted.rack_id is some(rack_id) { rows = rows.where("rack_id = {rack_id}") }
  if wanted.failure_id is some(failure_id) { rows = rows.where("failure_id = {failure_id}") }
  if wanted.serial is some(serial) { rows = rows.where("serial = {serial}") }
  if wanted.slot is some(slot) {
    error.check(wanted.rack_id is not none, "a slot needs its rack_id")
    rows = rows.where("slot = {slot}")
  }

  db.page<Reading>(rows, "id desc", paging.page())
}
