// A failure is followed as it gets worse, from the rack's post to the reviewer's queue.
import json
import keys
import server/scenarios { TestClient, becomes_true, consistently }
import ../lab { Sent, TestRack, default_queue, hot_rule, send, shown, thermal }

with scenarios
with keys.Keys, keys.KeyChecks = lab.database_keys()

// The ids of the queue and the rule that this adds.
const power = 3
const short_rule = 2

fn with_power_rule(scene: fn(TestClient, TestRack)) {
  lab.with_supplies((lead, rack) => {
    _ = lab.add_rule(lead, "current_ma > 5000", 20, lab.add_queue(lead, "power"))
    scene(lead, rack)
  })
}

test "a supply that warms moves to the queue for its hottest reading" {
  with_power_rule((lead, rack) => {
    fields: [Str] = ["temp_mc", "queue_id", "rule_id"]
    for temp_mc in [78_000, 81_000] { send(rack, Sent { serial: none, temp_mc }) }
    expect shown(lead, 1, fields) == "81000 {default_queue} null"
    opened_at = shown(lead, 1, ["opened_at"])
    for temp_mc in [95_000, 83_000, 50_000] {
      scenarios.wait(1s)
      send(rack, Sent { serial: none, temp_mc })
      expect shown(lead, 1, fields) == "95000 {thermal} {hot_rule}"
    }

    expect shown(lead, 1, ["opened_at"]) == opened_at
    search = "temp_mc > 90000".percent_encode()
    expect lead.get("/queues/{thermal}/failures?search={search}").int_at("items.0.id") == 1
    expect lab.signed_in("admin").get("/queues/{thermal}/backlog.csv").body.contains(",95000,")

    temps = [78_000, 81_000, 95_000, 83_000, 50_000]
    _ = rack.post(temps.map(temp_mc => json.encode(Sent { serial: none, slot: 2, temp_mc })))
    expect shown(lead, 2, fields) == "95000 {thermal} {hot_rule}"
    expect lead.get("/failures/3").status() == 404
    expect lead.get("/readings?failure_id=2").int_at("items.2.temp_mc") == 81_000
  })
}

test "a claimed failure shows its new values, but only moves once it's released" {
  with_power_rule((lead, rack) => {
    ann = lab.add_reviewer(lab.signed_in("admin"), "ann", thermal)
    send(rack, Sent { serial: none, temp_mc: 90_000 })
    expect ann.client.post("/failures/1/claim", "").status() == 200
    send(rack, Sent { serial: none, temp_mc: 60_000, current_ma: 9_000, voltage_mv: 2_000 })
    expect shown(lead, 1, ["temp_mc", "current_ma", "voltage_mv", "out_of_band"])
      == `90000 9000 2000 ["temp_mc","current_ma","voltage_mv"]`
    expect consistently(5s, () => {
      shown(lead, 1, ["status", "reviewer_id", "queue_id", "rule_id"])
        == "\"claimed\" \"{ann.id}\" {thermal} {hot_rule}"
    })

    expect ann.client.post("/failures/1/release", "").status() == 200
    expect becomes_true(5s, () => shown(lead, 1, ["queue_id", "rule_id"]) == "{power} {short_rule}")
  })
}

test "a value that's as far outside on the other side doesn't replace the failure's" {
  with_power_rule((lead, rack) => {
    for voltage_mv in [13_500, 10_500] { send(rack, Sent { serial: none, voltage_mv }) }
    expect shown(lead, 1, ["voltage_mv"]) == "13500"
    send(rack, Sent { serial: none, voltage_mv: 10_499 })
    expect shown(lead, 1, ["voltage_mv"]) == "10499"
  })
}

test "a sensor's glitch far outside the band replaces a real worst value, and moves the failure" {
  lab.with_supplies((lead, rack) => {
    fields: [Str] = ["temp_mc", "queue_id", "rule_id", "version"]
    send(rack, Sent { temp_mc: 120_000 })
    expect shown(lead, 1, fields) == "120000 {thermal} {hot_rule} 1"
    send(rack, Sent { temp_mc: -273_150 })
    expect shown(lead, 1, fields) == "-273150 {default_queue} null 2"
  })
}

test "a failing reading fills in a missing measure, which lets a rule decide" {
  with_power_rule((lead, rack) => {
    fields: [Str] = ["temp_mc", "current_ma", "cycles", "queue_id", "undecided_rule_ids"]
    for reading in [
      Sent { serial: none, temp_mc: 81_000, current_ma: none },
      Sent { serial: none, current_ma: 600 },
    ] {
      send(rack, reading)
      expect shown(lead, 1, fields) == "81000 null null {default_queue} [{short_rule}]"
    }

    send(rack, Sent { serial: none, temp_mc: 81_000, current_ma: 700, cycles: 40 })
    expect shown(lead, 1, fields) == "81000 700 40 {default_queue} []"
    send(rack, Sent { serial: none, temp_mc: 82_000, current_ma: 1_900, cycles: 90 })
    expect shown(lead, 1, fields) == "82000 700 40 {default_queue} []"
  })
}

test "values are compared by the present band" {
  with_power_rule((lead, rack) => {
    send(rack, Sent { serial: none, temp_mc: 84_000 })
    lab.set_supply_band(lead, 20_000, 90_000)
    expect shown(lead, 1, ["temp_mc"]) == "84000"
    send(rack, Sent { serial: none, temp_mc: 19_000 })
    expect shown(lead, 1, ["temp_mc"]) == "19000"
  })
}

test "a measure is named as out of band even if the failure's value for it stays" {
  with_power_rule((lead, rack) => {
    send(rack, Sent { serial: none, temp_mc: 79_000, voltage_mv: 10_000 })
    lab.set_supply_band(lead, 0, 70_000)
    send(rack, Sent { serial: none, temp_mc: 71_000 })
    expect shown(lead, 1, ["temp_mc", "out_of_band"]) == `79000 ["temp_mc","voltage_mv"]`
  })
}

test "a waiting failure gets worse too, and a closed one never does" {
  with_power_rule((lead, rack) => {
    expect lead.put("/products/FAN-1", `{"temp_mc":{"min":0,"max":60000}}`).status() == 204
    send(rack, Sent { serial: none, product: "FAN-1", temp_mc: 61_000 })
    for temp_mc in [81_000, 95_000] { send(rack, Sent { serial: none, temp_mc }) }
    expect shown(lead, 1, ["temp_mc"]) == "61000"
    expect lead.get("/failures/2").status() == 404

    expect lead.post("/failures/1/close", "\{}").status() == 200
    expect shown(lead, 2, ["temp_mc", "queue_id"]) == "95000 {thermal}"

    expect lead.post("/failures/2/close", "\{}").status() == 200
    send(rack, Sent { serial: none, temp_mc: 99_000 })
    expect shown(lead, 3, ["temp_mc"]) == "99000" and shown(lead, 2, ["temp_mc"]) == "95000"
  })
}
