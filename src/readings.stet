// Racks post their slots' readings, and people read the log.
import error
import format
import json { Json }
import sql { Row }
import server/db { Page, Tx }
import server/http { Created, SignedIn }
import server/owned
import server/verbs { Verbs }
import ./access { OwnRack, Person }
import ./bands { Band, Measure, Measures }
import ./conditions { Facts }
import ./dispatch
import ./names { Name }
import ./products { Product }

pub fn add_routes(edit router: http.Router<Text>) {
  // A rack may not retry, so a post is finished even if the server is busy and the rack has gone.
  from_racks = http.Options {
    ..dispatch.may_route,
    caller_kinds: ["device"],
    max_body: 2 << 20,
    slow: :finish,
  }

  router.with(from_racks, group => group.change("POST /racks/:rack_id/readings", log_readings))
  router.read("GET /readings", list_readings)
}

data NewReading is Json { slot: Int, product: Name, measures: format.Flat<Measures> }

type Batch = List<NewReading> where it.size <= 1_000, "can't have more than 1,000 readings"
data Post is Json { readings: Batch }
data Receipt is Json { logged: Int, failing: Int }

data LogEntry is Row {
  rack_id: Int,
  slot: Int,
  product: Text,
  measures: Measures,
  out_of_band: List<Measure>,
  failure_id: Int?,
}

// A post is logged whole or not at all, along with the failures that it opens.
fn log_readings(caller: SignedIn<Text>, edit tx: Tx, rack_id: Int, post: Post) -> Created<Receipt> {
  rack = access.own_rack(edit tx, caller, rack_id)
  var entries = judge(edit tx, rack, post.readings)
  breaches = entries.filter(is_failing).map(entry => {
    facts = Facts {
      rack_id,
      rack: rack.name,
      slot: entry.slot,
      product: entry.product,
      measures: entry.measures,
    }

    dispatch.Breach { facts, out_of_band: entry.out_of_band }
  })

  failure_ids = dispatch.failures_for(edit tx, rack.id, breaches)
  for edit entry in entries {
    if is_failing(entry) { entry.failure_id = failure_ids.get(entry.slot) }
  }

  _ = tx.insert_all(access.readings_of(rack), entries)
  Created(Receipt { logged: entries.size, failing: breaches.size })
}

fn is_failing(entry: LogEntry) -> Bool { not entry.out_of_band.is_empty() }

// Holds each reading against its product's band.
fn judge(edit tx: Tx, rack: OwnRack, readings: [NewReading]) -> List<LogEntry> {
  named = readings.map(reading => reading.product)
  known = tx.all<Product>("select * from {access.products_for(rack)} where name = any({named})")
  bands_by_product = Map.of(known, product => (product.name, product.band.value))

  var entries = List<LogEntry>()
  for at, reading in readings {
    if not 1 <= reading.slot <= rack.slots {
      fail error.with_field(
        error.forbidden("isn't one of this rack's slots"),
        "readings[{at}].slot",
      )
    }

    band = bands_by_product.get(reading.product)
      else fail error.with_field(error.bad_request("has no band"), "readings[{at}].product")
    entries.push(LogEntry {
      rack_id: rack.id,
      slot: reading.slot,
      product: reading.product,
      measures: reading.measures.value,
      out_of_band: band.breaches(reading.measures.value),
      failure_id: none,
    })
  }

  entries
}

data Reading is Row {
  id: Int,
  rack_id: Int,
  slot: Int,
  product: Text,
  temp_mc: Int?,
  current_ma: Int?,
  voltage_mv: Int?,
  cycles: Int?,
  out_of_band: List<Measure>,
  failure_id: Int?,
  received_at: Moment,
}

Reading is Json { writes_null = true }

data Wanted is http.Query { rack_id: Int? = none, slot: Int? = none, failure_id: Int? = none }

// Newest first.
fn list_readings(person: Person, wanted: Wanted, paging: owned.Wanted<500>) -> Page<Reading> {
  var rows = access.readings(person)
  if wanted.rack_id is some(rack_id) { rows = rows.where("rack_id = {rack_id}") }
  if wanted.failure_id is some(failure_id) { rows = rows.where("failure_id = {failure_id}") }
  if wanted.slot is some(slot) {
    error.check(wanted.rack_id is not none, "a slot needs its rack_id")
    rows = rows.where("slot = {slot}")
  }

  db.page<Reading>(rows, "id desc", paging.page())
}
