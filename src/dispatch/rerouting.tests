import keys
import tasks
import server/scenarios { becomes_true, consistently, kill, set_peer, start, wait }
import server/test_db
import ../lab { hot, queues_of, rule_json, with_lab }
import ./rulebooks { StoredRule }

with scenarios
with keys.Keys, keys.KeyChecks = lab.database_keys()

test "open failures follow a rule that's added, edited or deleted, and the others stay" {
  with_lab((admin, rack) => {
    (thermal, power) = (lab.add_queue(admin, "thermal"), lab.add_queue(admin, "power"))
    _ = rack.post([hot(1, 90_000), hot(2, 90_000), hot(3, 90_000)])
    rule = lab.add_rule(admin, "temp_mc > 85000", 0, thermal)
    expect becomes_true(5s, () => queues_of(admin, [1, 2, 3]) == [thermal, thermal, thermal])

    _ = admin.post("/failures/2/claim", "")
    _ = admin.post("/failures/3/close", "\{}")
    _ = admin.put("/rules/{rule}", rule_json("temp_mc > 85000", 0, power))
    expect becomes_true(5s, () => queues_of(admin, [1, 2, 3]) == [power, thermal, thermal])

    _ = admin.put("/rules/{rule}", rule_json("cycles > 5", 0, power))
    expect becomes_true(5s, () => queues_of(admin, [1, 2, 3]) == [1, thermal, thermal])
    expect admin.get("/failures/1").json_at("undecided_rule_ids") == "[{rule}]"

    _ = admin.delete("/rules/{rule}")
    expect becomes_true(5s, () => admin.get("/failures/1").json_at("undecided_rule_ids") == "[]")
    expect consistently(5s, () => queues_of(admin, [2, 3]) == [thermal, thermal])

    _ = admin.post("/failures/2/release", "")
    expect becomes_true(5s, () => queues_of(admin, [2]) == [1])
  })
}

fn count_in(queue_id: Int) -> Int {
  test_db.rows("select id from failure where queue_id = {queue_id}").size
}

test "a backlog too long for one try is all routed, despite a kill and an outage" {
  set_time_limit(120s)
  with_lab((admin, _) => {
    rack = lab.add_rack(admin, "B", slots: 1_100)
    for half in 0..2 {
      _ = rack.post(List.filled_by(550, at => hot(half * 550 + at + 1, 90_000)))
    }

    _ = lab.add_rule(admin, "true", 0, lab.add_queue(admin, "thermal"))
    kill()
    start([])
    set_peer("sql", :down)
    wait(30s)
    set_peer("sql", :ok)
    expect becomes_true(5m, () => count_in(2) == 1_100)
  })
}

test "a failure that's posted or claimed as a rule changes ends in the right queue" {
  set_time_limit(120s)
  with_lab((admin, rack) => {
    thermal = lab.add_queue(admin, "thermal")
    _ = rack.post([hot(1, 90_000)])
    replies = simulate(only: [], () => tasks.map_index(3, at => match at {
      0 => admin.post("/rules", rule_json("true", 0, thermal))
      1 => rack.post([hot(2, 90_000)])
      else => admin.post("/failures/1/claim", "")
    }))

    expect replies.map(reply => reply.status()) == [201, 201, 200]

    wait(5s)
    expect queues_of(admin, [1]) == [replies[2].int_at("queue_id")]
    expect admin.get("/readings?rack_id={rack.id}&slot=2").int_at("items.size") == 1
    expect test_db.rows("select queue_id from failure where slot = 2") == [["{thermal}"]]
  })
}

test "the job only saves a route for a failure that's still as it was read" {
  with_lab((admin, rack) => {
    other = lab.add_queue(admin, "other")
    _ = rack.post(List.filled_by(8, at => hot(at + 1, 90_000)))
    with db.Pool = db.new_pool(), db.Db = test_db.of_scene() {
      rule = StoredRule {
        id: lab.add_rule(admin, "false", 0, other),
        priority: 0,
        queue_id: other,
        condition: "true",
      }

      stale = db.all<StoredFailure>("select * from failure order by id")

      _ = rack.post([
        hot(2, 91_000),
        `{"slot":3,"product":"PSU-1","temp_mc":90000,"current_ma":1}`,
        `{"slot":4,"product":"PSU-1","temp_mc":90000,"voltage_mv":12000}`,
        `{"slot":5,"product":"PSU-1","temp_mc":90000,"cycles":1}`,
      ])
      _ = admin.post("/failures/6/claim", "")
      _ = admin.post("/failures/7/close", "\{}")
      _ = db.execute("update failure set rules_version = 10 where id = 8")
      take_turn(Turn { rack_id: rack.id, stale, rulebook: Rulebook { version: 9, stored: [rule] } })
    }

    expect test_db.rows("select id from failure where queue_id = {other}") == [["1"]]
  })
}
