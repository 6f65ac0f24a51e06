// A failure is followed as it gets worse, from the rack's post to the reviewer's queue.
import json
import keys
import server/scenarios { TestClient, becomes_true, consistently }
import ./lab { TestRack }

with scenarios
with keys.Keys, keys.KeyChecks = lab.database_keys()

// The ids of the queues and the rules.
const default_queue = 1
const thermal = 2
const power = 3
const hot_rule = 1
const short_rule = 2

fn set_psu_band(admin: TestClient, min_temp: Int, max_temp: Int) {
  band = json
    .object()
    .object("temp_mc", json.object().put("min", min_temp).put("max", max_temp))
    .object("current_ma", json.object().put("min", 0).put("max", 2_000))
    .object("voltage_mv", json.object().put("min", 11_000).put("max", 13_000))
  expect admin.put("/products/PSU-1", band.finish()).status() == 204
}

fn with_supplies(scene: fn(TestClient, TestRack)) {
  lab.with_server(() => {
    admin = lab.signed_in("admin")
    set_psu_band(admin, 0, 80_000)
    for name in ["thermal", "power"] { _ = lab.add_queue(admin, name) }
    _ = lab.add_rule(admin, "product starts_with 'PSU' and temp_mc > 85000", 10, thermal)
    _ = lab.add_rule(admin, "current_ma > 5000", 20, power)
    scene(admin, lab.add_rack(admin, "A", slots: 64))
  })
}

data Sent is json.Json {
  slot: Int = 1,
  product: Text = "PSU-1",
  temp_mc: Int = 50_000,
  current_ma: Int? = 500,
  voltage_mv: Int = 12_000,
  cycles: Int? = none,
}

fn send(rack: TestRack, reading: Sent) { expect rack.post([json.encode(reading)]).status() == 201 }

// These fields of a failure's record, each as JSON, with spaces between them.
fn shown(admin: TestClient, id: Int, fields: [Str]) -> Text {
  failure = admin.get("/failures/{id}")
  fields.map(field => failure.json_at(field)).join(" ")
}

test "a supply that warms moves to the queue for its hottest reading" {
  with_supplies((admin, rack) => {
    fields: [Str] = ["temp_mc", "queue_id", "rule_id"]
    for temp_mc in [78_000, 81_000] { send(rack, Sent { temp_mc }) }
    expect shown(admin, 1, fields) == "81000 {default_queue} null"
    opened_at = shown(admin, 1, ["opened_at"])
    for temp_mc in [95_000, 83_000, 50_000] {
      scenarios.wait(1s)
      send(rack, Sent { temp_mc })
      expect shown(admin, 1, fields) == "95000 {thermal} {hot_rule}"
    }

    expect shown(admin, 1, ["opened_at"]) == opened_at
    search = "temp_mc > 90000".percent_encode()
    expect admin.get("/queues/{thermal}/failures?search={search}").int_at("items.0.id") == 1
    expect admin.get("/queues/{thermal}/backlog.csv").body.contains(",95000,")

    temps = [78_000, 81_000, 95_000, 83_000, 50_000]
    _ = rack.post(temps.map(temp_mc => json.encode(Sent { slot: 2, temp_mc })))
    expect shown(admin, 2, fields) == "95000 {thermal} {hot_rule}"
    expect admin.get("/failures/3").status() == 404
    expect admin.get("/readings?failure_id=2").int_at("items.2.temp_mc") == 81_000
  })
}

test "a claimed failure shows its new values, but only moves once it's released" {
  with_supplies((admin, rack) => {
    ann = lab.add_reviewer(admin, "ann", thermal)
    send(rack, Sent { temp_mc: 90_000 })
    expect ann.client.post("/failures/1/claim", "").status() == 200
    send(rack, Sent { temp_mc: 60_000, current_ma: 9_000, voltage_mv: 2_000 })
    expect shown(admin, 1, ["temp_mc", "current_ma", "voltage_mv", "out_of_band"])
      == `90000 9000 2000 ["temp_mc","current_ma","voltage_mv"]`
    expect consistently(5s, () => {
      shown(admin, 1, ["status", "reviewer_id", "queue_id", "rule_id"])
        == "\"claimed\" \"{ann.id}\" {thermal} {hot_rule}"
    })

    expect ann.client.post("/failures/1/release", "").status() == 200
    expect becomes_true(
      5s,
      () => shown(admin, 1, ["queue_id", "rule_id"]) == "{power} {short_rule}",
    )
  })
}

test "a value that's as far outside on the other side doesn't replace the failure's" {
  with_supplies((admin, rack) => {
    for voltage_mv in [13_500, 10_500] { send(rack, Sent { voltage_mv }) }
    expect shown(admin, 1, ["voltage_mv"]) == "13500"
    send(rack, Sent { voltage_mv: 10_499 })
    expect shown(admin, 1, ["voltage_mv"]) == "10499"
  })
}

test "a failing reading fills in a missing measure, which lets a rule decide" {
  with_supplies((admin, rack) => {
    fields: [Str] = ["temp_mc", "current_ma", "cycles", "queue_id", "undecided_rule_ids"]
    for reading in [Sent { temp_mc: 81_000, current_ma: none }, Sent { current_ma: 600 }] {
      send(rack, reading)
      expect shown(admin, 1, fields) == "81000 null null {default_queue} [{short_rule}]"
    }

    send(rack, Sent { temp_mc: 81_000, current_ma: 700, cycles: 40 })
    expect shown(admin, 1, fields) == "81000 700 40 {default_queue} []"
    send(rack, Sent { temp_mc: 82_000, current_ma: 1_900, cycles: 90 })
    expect shown(admin, 1, fields) == "82000 700 40 {default_queue} []"
  })
}

test "values are compared by the present band" {
  with_supplies((admin, rack) => {
    send(rack, Sent { temp_mc: 84_000 })
    set_psu_band(admin, 20_000, 90_000)
    expect shown(admin, 1, ["temp_mc"]) == "84000"
    send(rack, Sent { temp_mc: 19_000 })
    expect shown(admin, 1, ["temp_mc"]) == "19000"
  })
}

test "a measure is named as out of band even if the failure's value for it stays" {
  with_supplies((admin, rack) => {
    send(rack, Sent { temp_mc: 79_000, voltage_mv: 10_000 })
    set_psu_band(admin, 0, 70_000)
    send(rack, Sent { temp_mc: 71_000 })
    expect shown(admin, 1, ["temp_mc", "out_of_band"]) == `79000 ["temp_mc","voltage_mv"]`
  })
}

test "a waiting failure gets worse too, and a closed one never does" {
  with_supplies((admin, rack) => {
    expect admin.put("/products/FAN-1", `{"temp_mc":{"min":0,"max":60000}}`).status() == 204
    send(rack, Sent { product: "FAN-1", temp_mc: 61_000 })
    for temp_mc in [81_000, 95_000] { send(rack, Sent { temp_mc }) }
    expect shown(admin, 1, ["temp_mc"]) == "61000"
    expect admin.get("/failures/2").status() == 404

    expect admin.post("/failures/1/close", "\{}").status() == 200
    expect shown(admin, 2, ["temp_mc", "queue_id"]) == "95000 {thermal}"

    expect admin.post("/failures/2/close", "\{}").status() == 200
    send(rack, Sent { temp_mc: 99_000 })
    expect shown(admin, 3, ["temp_mc"]) == "99000" and shown(admin, 2, ["temp_mc"]) == "95000"
  })
}
