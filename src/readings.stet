// People read the log of readings.
import error
import json { Json }
import sql { Row }
import server/db { Page }
import server/http
import server/owned
import server/verbs { Verbs }
import ./access { Person }
import ./bands { Measure }

pub fn add_routes(edit router: http.Router<Text>) { router.read("GET /readings", list_readings) }

data Reading is Row {
  id: Int,
  rack_id: Int,
  slot: Int,
  product: Text,
  serial: Text?,
  temp_mc: Int?,
  current_ma: Int?,
  voltage_mv: Int?,
  cycles: Int?,
  out_of_band: List<Measure>,
  failure_id: Int?,
  received_at: Moment,
}

Reading is Json { writes_null = true }

data Wanted is http.Query {
  rack_id: Int? = none,
  slot: Int? = none,
  failure_id: Int? = none,
  serial: Text? = none,
}

// Newest first.
fn list_readings(person: Person, wanted: Wanted, paging: owned.Wanted<500>) -> Page<Reading> {
  var rows = access.readings(person)
  if wanted.rack_id is some(rack_id) { rows = rows.where("rack_id = {rack_id}") }
  if wanted.failure_id is some(failure_id) { rows = rows.where("failure_id = {failure_id}") }
  if wanted.serial is some(serial) { rows = rows.where("serial = {serial}") }
  if wanted.slot is some(slot) {
    error.check(wanted.rack_id is not none, "a slot needs its rack_id")
    rows = rows.where("slot = {slot}")
  }

  db.page<Reading>(rows, "id desc", paging.page())
}
