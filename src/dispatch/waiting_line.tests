import keys
import server/scenarios { TestClient }
import server/test_db
import ../lab {
  Sent, board, board_status, close_as, default_queue, hot, repair, send, shown, thermal, with_lab,
  with_supplies,
}

with scenarios
with keys.Keys, keys.KeyChecks = lab.database_keys()

// ## Waiting for a slot

test "another product that fails in the same slot isn't closed with the first" {
  with_lab((admin, rack) => {
    fans = lab.add_queue(admin, "fans")
    _ = lab.add_rule(admin, "product = 'FAN'", 0, fans)
    _ = rack.post([hot(1, 90_000), hot(1, 91_000, "FAN"), hot(1, 92_000), hot(1, 93_000, "FAN")])
    expect admin.get("/failures/2").status() == 404
    expect admin.post("/failures/2/claim", "").status() == 404
    expect admin.get("/queues/{fans}/failures").int_at("items.size") == 0
    expect not admin.get("/queues/{fans}/backlog.csv").contains("FAN")

    _ = admin.post("/failures/1/close", "\{}")
    successor = admin.get("/failures/2")
    expect successor.int_at("queue_id") == fans and successor.int_at("temp_mc") == 93_000
    for id in 1..=2 {
      expect admin.get("/readings?failure_id={id}").int_at("items.size") == 2
    }

    _ = admin.post("/failures/2/close", "\{}")
    expect admin.get("/failures/3").status() == 404
  })
}

test "each serial that fails in a slot has its own failure, with only its own values" {
  with_lab((admin, rack) => {
    _ = rack.post([hot(1, 81_000), hot(1, 99_000, serial: "S1"), hot(1, 82_000, serial: "")])
    _ = rack.post([hot(1, 83_000, serial: "s1"), hot(2, 84_000, serial: "S1")])
    _ = rack.post([hot(1, 85_000, serial: "s1"), hot(1, 86_000, "FAN", "S1")])
    expect test_db.rows("""
      select concat_ws(' ', slot, product, serial, temp_mc, case when is_waiting then 'waits' end)
      from failure order by id
      """)
        .map(row => row[0])
      == [
        "1 PSU-1 82000",
        "1 PSU-1 S1 99000 waits",
        "1 PSU-1 s1 85000 waits",
        "2 PSU-1 S1 84000",
        "1 FAN S1 86000 waits",
      ]

    expect admin.post("/failures/1/close", "\{}").json_at("serial") == "null"
    expect admin.get("/failures/2").text_at("serial") == "S1"
    expect admin.get("/readings?failure_id=2").int_at("items.size") == 1
    expect admin.get("/failures/3").status() == 404
  })
}

test "a supply and its replacement each get their own failure and verdict" {
  with_supplies((lead, rack) => {
    send(rack, Sent { temp_mc: 95_000 })
    send(rack, Sent { serial: "S2", current_ma: 9_000 })
    send(rack, Sent { serial: "S2", temp_mc: 81_000 })
    expect shown(lead, 1) == "{thermal} 95000 500"
    expect board(lead, "S2").json_at("failure_ids") == "[2]"
    expect lead.get("/failures/2").status() == 404
    expect board_status(lead) == "held" and board_status(lead, "S2") == "held"

    expect lead.post("/failures/1/close", "\{}").status() == 400
    expect lead.get("/failures/1").text_at("status") == "open"
    expect close_as(lead, 1, "scrap").status() == 200 and board_status(lead) == "scrapped"
    expect shown(lead, 2) == "{default_queue} 81000 9000"

    expect close_as(lead, 2, "pass").status() == 200 and board_status(lead, "S2") == "untested"
    send(rack, Sent { serial: "S2" })
    expect board_status(lead, "S2") == "clear"
  })
}

test "readings without a serial share a failure, which is no board's" {
  with_supplies((lead, rack) => {
    send(rack, Sent { serial: none, temp_mc: 81_000 })
    send(rack, Sent { serial: "", temp_mc: 95_000 })
    send(rack, Sent { temp_mc: 99_000 })
    expect shown(lead, 1, ["queue_id", "temp_mc", "serial"]) == "{thermal} 95000 null"
    expect lead.post("/failures/1/close", "\{}").json_at("verdict") == "null"
    expect shown(lead, 2, ["queue_id", "temp_mc", "serial"]) == "{thermal} 99000 \"S1\""

    boards = lead.get("/boards")
    expect boards.int_at("items.size") == 1 and boards.text_at("items.0.serial") == "S1"
  })
}

test "a severe failure waits behind a mild one, and its version counts what it read meanwhile" {
  with_supplies((lead, rack) => {
    send(rack, Sent { slot: 7, serial: "S6", temp_mc: 81_000 })
    for temp_mc in [150_000, 160_000] { send(rack, Sent { slot: 7, serial: "S7", temp_mc }) }
    expect board_status(lead, "S7") == "held" and close_as(lead, 2, "scrap", 2).status() == 404

    expect close_as(lead, 1, "pass").status() == 200
    stale = close_as(lead, 2, "scrap", 1)
    expect stale.status() == 409 and stale.text_at("code") == "changed"
    expect close_as(lead, 2, "scrap", 2).status() == 200
  })
}

// ## Reopening

fn thermal_reviewer(name: Str) -> lab.Colleague {
  lab.add_reviewer(lab.signed_in("admin"), name, thermal)
}

test "a failure that was passed by mistake goes back to its queue, and holds its board" {
  with_supplies((lead, rack) => {
    r1 = thermal_reviewer("r1").client
    send(rack, Sent {})
    send(rack, Sent { temp_mc: 95_000 })
    opened = lead.get("/failures/1")
    expect r1.post("/failures/1/claim", "").status() == 200
    expect r1.post("/failures/1/close", `{"verdict":"pass","note":"looks fine"}`).status() == 200
    expect board_status(lead) == "clear"

    reopened = lab.reopen(lead, 1)
    expect reopened.status() == 200
    expect reopened.body == opened.body.replace(`"version":1`, `"version":2`)
    expect shown(lead, 1) == "{thermal} 95000 500"
    expect shown(lead, 1, ["status", "reviewer_id", "closed_at", "note", "verdict"])
      == `"open" null null null null`
    expect r1.get("/queues/{thermal}/failures").json_at("items") == "[{reopened.body}]"
    sheet = lab.signed_in("admin").get("/queues/{thermal}/backlog.csv").body.lines()
    expect sheet.size == 2 and sheet[1].starts_with("1,A,1,PSU-1,95000,500,")

    expect board_status(lead) == "held" and board(lead).json_at("failure_ids") == "[1]"
    expect lead.get("/yield?product=PSU-1").body
      == `{"boards":1,"scrapped":0,"held":1,"rework":0,"untested":0,"clear":0,"first_pass":0}`
  })
}

test "a reopened failure has no verdict, and anyone can give it another" {
  with_supplies((lead, rack) => {
    (r1, r2) = (thermal_reviewer("r1").client, thermal_reviewer("r2").client)
    send(rack, Sent { temp_mc: 95_000 })
    expect close_as(r1, 1, "pass").status() == 200
    search = "verdict = 'pass'".percent_encode()
    passed = "/queues/{thermal}/failures?include_closed=true&search={search}"
    expect lead.get(passed).int_at("items.0.id") == 1
    expect lab.reopen(lead, 1).status() == 200 and lead.get(passed).int_at("items.size") == 0

    expect r2.post("/failures/1/claim", "").status() == 200
    expect r2.post("/failures/1/close", "\{}").status() == 400
    expect close_as(r2, 1, "scrap").status() == 200 and board_status(lead) == "scrapped"
    expect lab.reopen(lead, 1).status() == 409 and board_status(lead) == "scrapped"
  })
}

test "a reopened failure can get worse" {
  with_supplies((lead, rack) => {
    send(rack, Sent { temp_mc: 81_000 })
    expect close_as(lead, 1, "pass").status() == 200
    expect lab.reopen(lead, 1).int_at("queue_id") == default_queue

    send(rack, Sent { temp_mc: 95_000 })
    expect board(lead).json_at("failure_ids") == "[1]" and shown(lead, 1) == "{thermal} 95000 500"
    expect lead.get("/readings?failure_id=1").int_at("items.size") == 2
  })
}

test "a failure that's closed with no verdict can be reopened, more than once" {
  with_supplies((lead, rack) => {
    send(rack, Sent { serial: none, temp_mc: 95_000 })
    for _ in 0..2 {
      expect lead.post("/failures/1/close", "\{}").status() == 200
      expect lab.reopen(lead, 1).status() == 200
    }

    expect shown(lead, 1, ["status", "queue_id"]) == "\"open\" {thermal}"
  })
}

fn expect_not_reopened(lead: TestClient, id: Int, code: Str) {
  before = test_db.rows("select * from failure order by id")
  refused = lab.reopen(lead, id)
  expect refused.status() == 409 and refused.text_at("code") == code
  expect test_db.rows("select * from failure order by id") == before
}

test "only a lead can reopen, and not a failure that's open, claimed or sent for rework" {
  with_supplies((lead, rack) => {
    r1 = thermal_reviewer("r1")
    send(rack, Sent { temp_mc: 95_000 })
    expect_not_reopened(lead, 1, "not_closed")
    expect r1.client.post("/failures/1/claim", "").text_at("reviewer_id") == r1.id
    expect_not_reopened(lead, 1, "not_closed")
    expect close_as(r1.client, 1, "rework").status() == 200
    expect_not_reopened(lead, 1, "final_verdict")
    expect board_status(lead) == "rework"

    send(rack, Sent { slot: 2, serial: "S2", temp_mc: 95_000 })
    expect close_as(r1.client, 2, "pass").status() == 200
    expect lab.reopen(r1.client, 2).status() == 403
    expect lead.get("/failures/2").text_at("status") == "closed"
    expect lab.reopen(lead, 999).status() == 404
  })
}

test "reopening keeps a board's repair and its full pass, but a new rework needs a new repair" {
  with_supplies((lead, a) => {
    b = lab.add_rack(lab.signed_in("admin"), "B", slots: 64)
    send(a, Sent { temp_mc: 95_000 })
    expect close_as(lead, 1, "pass").status() == 200
    send(b, Sent { slot: 5, temp_mc: 90_000 })
    expect close_as(lead, 2, "rework").status() == 200 and repair(lead).status() == 200
    send(a, Sent {})
    expect board_status(lead) == "clear"

    expect lab.reopen(lead, 1).status() == 200 and board_status(lead) == "held"
    expect close_as(lead, 1, "pass").status() == 200 and board_status(lead) == "clear"
    expect lab.reopen(lead, 1).status() == 200
    expect close_as(lead, 1, "rework").status() == 200 and board_status(lead) == "rework"
    expect repair(lead).text_at("status") == "untested"
  })
}

test "a reopened failure goes at once where the present rules send its latest values" {
  with_supplies((lead, rack) => {
    send(rack, Sent { temp_mc: 80_100 })
    expect lead.post("/failures/1/claim", "").status() == 200
    send(rack, Sent { temp_mc: 120_000, current_ma: 9_000 })
    expect close_as(lead, 1, "pass").int_at("queue_id") == default_queue
    expect lab.reopen(lead, 1).int_at("queue_id") == thermal

    expect close_as(lead, 1, "pass").status() == 200
    power = lab.add_queue(lead, "power")
    taker = lab.add_rule(lead, "current_ma > 5000", 20, power)
    undecided = lab.add_rule(lead, "cycles > 5", 30, thermal)
    reopened = lab.reopen(lead, 1)
    expect reopened.int_at("queue_id") == power and reopened.int_at("rule_id") == taker
    expect reopened.json_at("undecided_rule_ids") == "[{undecided}]"
  })
}

test "a reopened failure holds its board at once, but waits while another board's has its slot" {
  is_claimed = each(true, false)
  with_supplies((lead, rack) => {
    send(rack, Sent {})
    send(rack, Sent { temp_mc: 81_000 })
    expect close_as(lead, 1, "pass").status() == 200
    for serial in ["S2", "S3"] { send(rack, Sent { serial, temp_mc: 82_000 }) }
    if is_claimed { expect lead.post("/failures/2/claim", "").status() == 200 }
    ahead = lead.get("/queues/{default_queue}/failures").body

    expect lab.reopen(lead, 1).text_at("status") == "open" and board_status(lead) == "held"
    expect lead.get("/queues/{default_queue}/failures").body == ahead
    expect lead.get("/failures/1").status() == 404
    expect_not_reopened(lead, 1, "not_closed")

    // It gets worse as it waits, and is older than the other that's waiting.
    send(rack, Sent { temp_mc: 95_000 })
    expect close_as(lead, 2, "pass").status() == 200
    expect shown(lead, 1) == "{thermal} 95000 500" and lead.get("/failures/3").status() == 404
    expect board_status(lead) == "held"
    expect close_as(lead, 1, "pass").status() == 200 and board_status(lead) == "clear"
    expect lead.get("/failures/3").status() == 200
  })
}

test "a failure isn't reopened while its board has another in the same slot, even one that waits" {
  (serial, is_behind) = (each<Text?>("S1", none), each(true, false))
  with_supplies((lead, rack) => {
    send(rack, Sent { serial, temp_mc: 95_000 })
    expect close_as(lead, 1, "pass").status() == 200
    if is_behind { send(rack, Sent { serial: "S2", temp_mc: 81_000 }) }
    send(rack, Sent { serial, temp_mc: 81_000 })
    expect_not_reopened(lead, 1, "has_unclosed_failure")

    for id in 2..=(if is_behind { 3 } else { 2 }) {
      expect close_as(lead, id, "pass").status() == 200
    }

    // One in another slot isn't in the way.
    send(rack, Sent { slot: 2, serial, temp_mc: 81_000 })
    expect lab.reopen(lead, 1).status() == 200 and shown(lead, 1) == "{thermal} 95000 500"
  })
}
