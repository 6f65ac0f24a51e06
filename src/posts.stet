// Racks post their slots' readings, which are logged along with their failures and their boards.
import json { Json }
import server/db { Tx }
import server/http { Request, Response, SignedIn }
import server/verbs { Verbs }
import ./access { OwnRack }
import ./bands { Band }
import ./boards
import ./dispatch/intake { Routes }
import ./dispatch/rulebooks
import ./dispatch/worsening { Occupant }
import ./judging {
  LogEntry, NewReading, Post, Refused, boards_in, breaches_in, is_failing, judge, left_out,
}
import ./products { Product }
import ./repeats

pub fn add_routes(edit router: http.Router<Text>) {
  // A rack may not retry, so a post is finished even if the server is busy and the rack has gone.
  from_racks = http.Options {
    ..rulebooks.may_route,
    caller_kinds: ["device"],
    max_body: 4 << 20,  // JSON can take 12 bytes for each character of a product or a serial.
    slow: :finish,
  }

  router.with(from_racks, group => group.write("POST /racks/:rack_id/readings", post_readings))
}

fn post_readings(caller: SignedIn<Text>, request: Request, rack_id: Int, post: Post) -> Response {
  claim before log_readings(_, _, used) { rehearse(_, rack_id, post) returned used }

  rehearsed = rehearse(caller, rack_id, post) catch refusal {
    return repeats.refuse(caller, request, refusal)
  }

  repeats.answer(caller, request, rack_id, post, tx => log_readings(caller, edit tx, rehearsed))
}

data Rehearsed { rack_id: Int, readings: List<NewReading>, routes: Routes }

// Routing can take seconds, and a transaction that long would lose to other racks' on every try. So
// a post is first gone through without one, and only its routes are kept.
fn rehearse(caller: SignedIn<Text>, rack_id: Int, post: Post) -> Rehearsed {
  claim if succeeds {
    result.rack_id == rack_id and result.readings == post.readings
  }

  rack = access.own_rack_for_now(caller, rack_id)
  bands_by_product = db.snapshot(tx => load_bands(edit tx, rack, post.readings))
  breaches = breaches_in(rack, judge(rack, bands_by_product, post.readings))
  routes = intake.route_ahead(rack.id, breaches, bands_by_product)
  Rehearsed { rack_id, readings: post.readings, routes }
}

data Reply is Json { logged: Int, failing: Int, refused: List<Refused> }

// The readings that have a band are logged together or not at all, along with their failures and
// their boards. Returns the reply, as JSON.
fn log_readings(caller: SignedIn<Text>, edit tx: Tx, rehearsed: Rehearsed) -> Text {
  // Readings are saved, and failures opened or changed, only in the slots of the rack that the key
  // belongs to.
  claim before save(_, owner, entries, _) {
    access.own_rack(_, caller, rehearsed.rack_id) returned owner
      and every entry in entries { entry.rack_id == owner.id and 1 <= entry.slot <= owner.slots }
  }

  claim before intake.failures_for(_, id, breaches, _, _, _) {
    any access.own_rack(_, sender, _) returned owner {
      sender.id == caller.id and id == owner.id and every breach in breaches {
        breach.facts.rack_id == owner.id and 1 <= breach.facts.slot <= owner.slots
      }
    }
  }

  // A post that's accepted is saved as it was judged, and its failing readings are passed on.
  claim before judge(_, _, readings) { readings == rehearsed.readings }
  claim before breaches_in(_, entries) { judge returned entries }
  claim before intake.failures_for(_, _, breaches, _, _, _) { breaches_in returned breaches }
  claim before intake.failures_for(_, _, _, used, _, _) { judge(_, used, _) returned _ }
  claim before save(_, _, entries, _) { judge returned entries }
  claim if succeeds { intake.failures_for returned _ and save returned _ }

  // Its boards are recorded too, by the same bands.
  claim before boards_in(entries, used) { judge(_, used, _) returned entries }
  claim before boards.record(_, _, found) { boards_in returned found }
  claim if succeeds { boards.record returned _ }

  // The harm: it conflicts with every change to the rules, and loses its readings.
  claim never uses access.rules_for_dispatch
  claim never uses access.rulebook_for_dispatch

  rack = access.own_rack(edit tx, caller, rehearsed.rack_id)
  bands_by_product = load_bands(edit tx, rack, rehearsed.readings)
  entries = judge(rack, bands_by_product, rehearsed.readings)
  breaches = breaches_in(rack, entries)
  failure_ids = intake.failures_for(edit tx, rack.id, breaches, bands_by_product, rehearsed.routes)
  refused = left_out(bands_by_product, rehearsed.readings)
  reply = Reply { logged: entries.size, failing: breaches.size, refused }
  boards.record(edit tx, rack, boards_in(entries, bands_by_product))
  save(edit tx, rack, entries, failure_ids)
  json.encode(reply)
}

// `failure_ids` has the failure of each failing occupant.
fn save(edit tx: Tx, rack: OwnRack, take entries: List<LogEntry>, failure_ids: Map<Occupant, Int>) {
  for edit entry in entries {
    if is_failing(entry) {
      occupant = Occupant { slot: entry.slot, product: entry.product, serial: entry.serial }
      entry.failure_id = failure_ids.get(occupant)
    }
  }

  _ = tx.insert_all(access.readings_of(rack), entries)
}

// The bands of the products that these readings name.
fn load_bands(edit tx: Tx, rack: OwnRack, readings: [NewReading]) -> Map<Text, Band> {
  named = readings.map(reading => reading.product)
  known = tx.all<Product>("select * from {access.products_for(rack)} where name = any({named})")
  Map.of(known, product => (product.name, product.band.value))
}
