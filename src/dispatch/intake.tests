import keys
import tasks
import server/scenarios { becomes_true, wait }
import server/test_db
import ../bands
import ../lab { hot, queues_of, with_lab }

with scenarios
with keys.Keys, keys.KeyChecks = lab.database_keys()

test "a failing slot goes to the queue of its best rule, or else to the default queue" {
  with_lab((admin, rack) => {
    (thermal, power) = (lab.add_queue(admin, "thermal"), lab.add_queue(admin, "power"))
    _ = lab.add_rule(admin, "product = 'PSU-1'", 1, power)
    best = lab.add_rule(admin, "product starts_with 'PSU' and temp_mc > 85000", 5, thermal)
    _ = lab.add_rule(admin, "temp_mc > 85000", 5, power)
    expect admin.delete("/rules/{lab.add_rule(admin, "true", 9, power)}").status() == 204

    _ = rack.post([hot(1, 85_001), hot(2, 85_000), hot(3, 85_000, "FAN"), hot(4, 80_000)])
    expect admin.get("/failures/1").int_at("rule_id") == best
    expect admin.get("/failures/3").json_at("rule_id") == "null"
    expect queues_of(admin, [1, 2, 3]) == [thermal, power, 1]
    expect admin.get("/failures/4").status() == 404
  })
}

test "a failure's record names the rule that lacked a field, which doesn't take it" {
  with_lab((admin, rack) => {
    rule = lab.add_rule(admin, "not current_ma < 500", 9, lab.add_queue(admin, "power"))
    _ = rack.post([hot(1, 90_000), `{"slot":2,"product":"FAN","temp_mc":-1,"current_ma":500}`])
    expect queues_of(admin, [1, 2]) == [1, 2]
    expect admin.get("/failures/1").json_at("undecided_rule_ids") == "[{rule}]"
    expect admin.get("/failures/2").json_at("undecided_rule_ids") == "[]"
  })
}

test "a slot that keeps failing has one failure, which holds each failing reading" {
  with_lab((admin, rack) => {
    _ = rack.post([hot(1, 81_000), hot(1, 82_000)])
    _ = rack.post([hot(1, 70_000), hot(1, 83_000)])
    _ = lab.add_rack(admin, "B").post([hot(1, 84_000)])
    expect admin.get("/failures/1").int_at("temp_mc") == 83_000
    expect admin.get("/readings?failure_id=1").int_at("items.size") == 3
    expect admin.get("/failures/2").text_at("rack") == "B"
    expect admin.get("/failures/3").status() == 404
  })
}

test "posts that arrive together open one failure for a slot" {
  with_lab((admin, rack) => {
    statuses = tasks.map_index(4, at => rack.post([hot(1, 90_000 + at)]).status())
    expect statuses.all(status => status == 201)
    expect test_db.rows("select id from failure").size == 1
    expect admin.get("/readings").int_at("items.size") == 4
  })
}

// Takes a post's two steps apart, for slots 1 and 2. Its readings only have a low voltage.
fn save_after(meanwhile: fn(), routing_time: Duration = 1s) {
  measures = bands.Measures { voltage_mv: 2_000 }
  breaches = [1, 2].map(slot => Breach {
    facts: Facts { rack_id: 1, rack: "A", slot, product: "PSU-1", serial: none, measures },
    out_of_band: [:voltage_mv],
  })

  band = Band { voltage_mv: bands.Bounds { min: 11_000, max: 13_000 } }
  known = Map.of_pairs([(Text("PSU-1"), band)])
  with db.Pool = db.new_pool(), db.Db = test_db.of_scene() {
    routes = route_ahead(1, breaches, known)
    meanwhile()
    wait(5s)
    _ = db.transaction(tx => failures_for(edit tx, 1, breaches, known, routes, routing_time))
  }
}

test "failures that were routed ahead follow a rule that's added before they're saved" {
  with_lab((admin, _) => {
    thermal = lab.add_queue(admin, "thermal")
    save_after(() => { _ = lab.add_rule(admin, "true", 0, thermal) })
    expect becomes_true(5s, () => queues_of(admin, [1, 2]) == [thermal, thermal])
  })
}

test "a slot whose failure is closed before a post is saved gets a new one in the right queue" {
  with_lab((admin, rack) => {
    thermal = lab.add_queue(admin, "thermal")
    _ = lab.add_rule(admin, "true", 0, thermal)
    _ = rack.post([hot(1, 90_000)])
    save_after(() => {
      expect admin.post("/failures/1/close", "\{}").status() == 200
    })

    expect queues_of(admin, [2, 3]) == [thermal, thermal]
  })
}

test "failures that got worse follow a rule that's added before the post is saved" {
  with_lab((admin, rack) => {
    power = lab.add_queue(admin, "power")
    _ = rack.post([hot(1, 90_000), hot(2, 90_000)])
    save_after(() => { _ = lab.add_rule(admin, "voltage_mv < 5000", 0, power) })
    expect becomes_true(5s, () => queues_of(admin, [1, 2]) == [power, power])
  })
}

test "failures that another post has just made worse are routed by the values of both" {
  has_time = each(true, false)
  with_lab((admin, rack) => {
    both = lab.add_queue(admin, "both")
    _ = lab.add_rule(admin, "temp_mc > 85000 and voltage_mv < 5000", 0, both)
    _ = rack.post([hot(1, 81_000), hot(2, 81_000)])
    save_after(
      () => { _ = rack.post([hot(1, 90_000), hot(2, 90_000)]) },
      if has_time { 1s } else { 0s },
    )

    if has_time { expect queues_of(admin, [1, 2]) == [both, both] }
    expect becomes_true(5s, () => queues_of(admin, [1, 2]) == [both, both])
    expect admin.get("/failures/1").int_at("temp_mc") == 90_000
  })
}
