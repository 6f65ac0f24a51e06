// A board is followed by its serial, from the rack's post to whether it may ship.
import json
import keys
import server/scenarios { TestClient }
import server/test_db
import ./lab {
  Sent, board, board_status, close_as, default_queue, reopen, repair, send, shown, thermal,
  with_supplies,
}

with scenarios
with keys.Keys, keys.KeyChecks = lab.database_keys()

test "a supply and its replacement each get their own failure and verdict" {
  with_supplies((lead, rack) => {
    send(rack, Sent { temp_mc: 95_000 })
    send(rack, Sent { serial: "S2", current_ma: 9_000 })
    send(rack, Sent { serial: "S2", temp_mc: 81_000 })
    expect shown(lead, 1) == "{thermal} 95000 500"
    expect board(lead, "S2").json_at("failure_ids") == "[2]"
    expect lead.get("/failures/2").status() == 404
    expect board_status(lead) == "held" and board_status(lead, "S2") == "held"

    expect lead.post("/failures/1/close", "\{}").status() == 400
    expect lead.get("/failures/1").text_at("status") == "open"
    expect close_as(lead, 1, "scrap").status() == 200 and board_status(lead) == "scrapped"
    expect shown(lead, 2) == "{default_queue} 81000 9000"

    expect close_as(lead, 2, "pass").status() == 200 and board_status(lead, "S2") == "untested"
    send(rack, Sent { serial: "S2" })
    expect board_status(lead, "S2") == "clear"
  })
}

test "a reworked board is only clear once it's been repaired and has had a full pass" {
  with_supplies((lead, rack) => {
    send(rack, Sent {})
    expect board_status(lead) == "clear"
    send(rack, Sent { temp_mc: 95_000 })
    expect board_status(lead) == "held"
    expect close_as(lead, 1, "rework").status() == 200 and board_status(lead) == "rework"
    send(rack, Sent {})
    expect board_status(lead) == "rework"

    expect repair(lead).text_at("status") == "untested" and repair(lead).status() == 409
    send(rack, Sent { current_ma: none })
    expect board_status(lead) == "untested"
    send(rack, Sent {})
    expect board_status(lead) == "clear"
  })
}

test "a board that fails in two racks is held until both failures are closed" {
  with_supplies((lead, a) => {
    b = lab.add_rack(lab.signed_in("admin"), "B", slots: 64)
    send(a, Sent {})
    send(a, Sent { temp_mc: 95_000 })
    send(b, Sent { slot: 5, temp_mc: 90_000 })
    expect board(lead).json_at("failure_ids") == "[1,2]"
    expect shown(lead, 1, ["temp_mc"]) == "95000" and shown(lead, 2, ["temp_mc"]) == "90000"
    expect lead.get("/readings?serial=S1").int_at("items.size") == 3

    expect close_as(lead, 1, "rework").status() == 200
    expect board_status(lead) == "held" and repair(lead).status() == 409
    expect close_as(lead, 2, "pass").status() == 200 and board_status(lead) == "rework"
  })
}

test "a scrapped board stays scrapped, though its readings still open failures" {
  with_supplies((lead, rack) => {
    send(rack, Sent { temp_mc: 95_000 })
    expect close_as(lead, 1, "scrap").status() == 200
    send(rack, Sent {})
    expect board_status(lead) == "scrapped"
    send(rack, Sent { temp_mc: 96_000 })
    expect shown(lead, 2) == "{thermal} 96000 500" and board_status(lead) == "scrapped"
    expect close_as(lead, 2, "pass").status() == 200
    expect board_status(lead) == "scrapped" and repair(lead).status() == 409
  })
}

test "readings without a serial share a failure, which is no board's" {
  with_supplies((lead, rack) => {
    send(rack, Sent { serial: none, temp_mc: 81_000 })
    send(rack, Sent { serial: "", temp_mc: 95_000 })
    send(rack, Sent { temp_mc: 99_000 })
    expect shown(lead, 1, ["queue_id", "temp_mc", "serial"]) == "{thermal} 95000 null"
    expect lead.post("/failures/1/close", "\{}").json_at("verdict") == "null"
    expect shown(lead, 2, ["queue_id", "temp_mc", "serial"]) == "{thermal} 99000 \"S1\""

    boards = lead.get("/boards")
    expect boards.int_at("items.size") == 1 and boards.text_at("items.0.serial") == "S1"
  })
}

test "a rule, the sheet and a search all see the serial" {
  with_supplies((lead, rack) => {
    lots = lab.add_queue(lead, "lots")
    lot_rule = lab.add_rule(lead, "serial starts_with 'L7'", 20, lots)
    send(rack, Sent { serial: "L7-01", temp_mc: 95_000 })
    sheet = lab.signed_in("admin").get("/queues/{lots}/backlog.csv").body.lines()
    expect sheet.size == 2 and sheet[0].ends_with(",serial") and sheet[1].ends_with(",L7-01")

    send(rack, Sent { slot: 2, serial: none, temp_mc: 95_000 })
    expect shown(lead, 2, ["queue_id", "undecided_rule_ids"]) == "{thermal} [{lot_rule}]"

    expect close_as(lead, 1, "scrap").status() == 200
    search = "serial = 'L7-01' and verdict = 'scrap'".percent_encode()
    found = lead.get("/queues/{lots}/failures?include_closed=true&search={search}")
    expect found.int_at("items.0.id") == 1
  })
}

test "one post's boards are counted and listed by their own products" {
  with_supplies((lead, rack) => {
    expect lead.put("/products/FAN-1", `{"temp_mc":{"min":0,"max":60000}}`).status() == 204
    sent = [
      Sent {},
      Sent { slot: 2, serial: "S2", temp_mc: 95_000 },
      Sent { slot: 3, serial: "S3", temp_mc: 95_000 },
      Sent { slot: 4, serial: "S4", temp_mc: 95_000 },
      Sent { slot: 5, serial: "S5", temp_mc: none, current_ma: none, voltage_mv: none },
      Sent { slot: 6, product: "FAN-1", temp_mc: 61_000 },
      Sent { slot: 7, product: "NEW-1", serial: "S9" },
    ]
    expect rack.post(sent.map(reading => json.encode(reading))).status() == 201
    expect close_as(lead, 1, "pass").status() == 200
    send(rack, Sent { slot: 2, serial: "S2" })
    expect close_as(lead, 2, "scrap").status() == 200

    expect lead.get("/yield?product=PSU-1").body
      == `{"boards":5,"scrapped":1,"held":1,"rework":0,"untested":1,"clear":2,"first_pass":1}`
    supply = `{"id":1,"product":"PSU-1","serial":"S1","status":"clear","failure_ids":[]}`
    fan = `{"id":6,"product":"FAN-1","serial":"S1","status":"held","failure_ids":[4]}`
    expect lead.get("/boards?serial=S1").json_at("items") == "[{supply},{fan}]"
    expect lead.get("/boards?product=PSU-1&status=held").json_at("items")
      == "[{board(lead, "S4").body}]"
    expect lead.get("/boards?serial=S9").int_at("items.size") == 0
  })
}

test "a reviewer gives verdicts but can't see boards, and bad input is refused" {
  with_supplies((lead, rack) => {
    ann = lab.add_reviewer(lab.signed_in("admin"), "ann", thermal).client
    send(rack, Sent { temp_mc: 95_000 })
    for path in ["/boards/1", "/boards", "/yield?product=PSU-1"] {
      expect ann.get(path).status() == 403
    }

    expect ann.post("/boards/1/repair", "").status() == 403
    expect close_as(ann, 1, "maybe").status() == 400 and close_as(ann, 1, "rework").status() == 200

    expect lead.get("/boards?status=good").status() == 400
    expect lead.get("/yield?product=NEW-1").status() == 404
    expect rack.post([json.encode(Sent { serial: "x".repeat(101) })]).status() == 400
    expect lead.get("/readings").int_at("items.size") == 1
  })
}

// ## Reopening

fn thermal_reviewer(name: Str) -> lab.Colleague {
  lab.add_reviewer(lab.signed_in("admin"), name, thermal)
}

test "a failure that was passed by mistake goes back to its queue, and holds its board" {
  with_supplies((lead, rack) => {
    r1 = thermal_reviewer("r1").client
    send(rack, Sent {})
    send(rack, Sent { temp_mc: 95_000 })
    opened = lead.get("/failures/1")
    expect r1.post("/failures/1/claim", "").status() == 200
    expect r1.post("/failures/1/close", `{"verdict":"pass","note":"looks fine"}`).status() == 200
    expect board_status(lead) == "clear"

    reopened = reopen(lead, 1)
    expect reopened.status() == 200
    expect reopened.body == opened.body.replace(`"version":1`, `"version":2`)
    expect shown(lead, 1) == "{thermal} 95000 500"
    expect shown(lead, 1, ["status", "reviewer_id", "closed_at", "note", "verdict"])
      == `"open" null null null null`
    expect r1.get("/queues/{thermal}/failures").json_at("items") == "[{reopened.body}]"
    sheet = lab.signed_in("admin").get("/queues/{thermal}/backlog.csv").body.lines()
    expect sheet.size == 2 and sheet[1].starts_with("1,A,1,PSU-1,95000,500,")

    expect board_status(lead) == "held" and board(lead).json_at("failure_ids") == "[1]"
    expect lead.get("/yield?product=PSU-1").body
      == `{"boards":1,"scrapped":0,"held":1,"rework":0,"untested":0,"clear":0,"first_pass":0}`
  })
}

test "a reopened failure has no verdict, and anyone can give it another" {
  with_supplies((lead, rack) => {
    (r1, r2) = (thermal_reviewer("r1").client, thermal_reviewer("r2").client)
    send(rack, Sent { temp_mc: 95_000 })
    expect close_as(r1, 1, "pass").status() == 200
    search = "verdict = 'pass'".percent_encode()
    passed = "/queues/{thermal}/failures?include_closed=true&search={search}"
    expect lead.get(passed).int_at("items.0.id") == 1
    expect reopen(lead, 1).status() == 200 and lead.get(passed).int_at("items.size") == 0

    expect r2.post("/failures/1/claim", "").status() == 200
    expect r2.post("/failures/1/close", "\{}").status() == 400
    expect close_as(r2, 1, "scrap").status() == 200 and board_status(lead) == "scrapped"
    expect reopen(lead, 1).status() == 409 and board_status(lead) == "scrapped"
  })
}

test "a reopened failure can get worse" {
  with_supplies((lead, rack) => {
    send(rack, Sent { temp_mc: 81_000 })
    expect close_as(lead, 1, "pass").status() == 200
    expect reopen(lead, 1).int_at("queue_id") == default_queue

    send(rack, Sent { temp_mc: 95_000 })
    expect board(lead).json_at("failure_ids") == "[1]" and shown(lead, 1) == "{thermal} 95000 500"
    expect lead.get("/readings?failure_id=1").int_at("items.size") == 2
  })
}

test "a failure that's closed with no verdict can be reopened, more than once" {
  with_supplies((lead, rack) => {
    send(rack, Sent { serial: none, temp_mc: 95_000 })
    for _ in 0..2 {
      expect lead.post("/failures/1/close", "\{}").status() == 200
      expect reopen(lead, 1).status() == 200
    }

    expect shown(lead, 1, ["status", "queue_id"]) == "\"open\" {thermal}"
  })
}

fn expect_not_reopened(lead: TestClient, id: Int, code: Str) {
  before = test_db.rows("select * from failure order by id")
  refused = reopen(lead, id)
  expect refused.status() == 409 and refused.text_at("code") == code
  expect test_db.rows("select * from failure order by id") == before
}

test "only a lead can reopen, and not a failure that's open, claimed or sent for rework" {
  with_supplies((lead, rack) => {
    r1 = thermal_reviewer("r1")
    send(rack, Sent { temp_mc: 95_000 })
    expect_not_reopened(lead, 1, "not_closed")
    expect r1.client.post("/failures/1/claim", "").text_at("reviewer_id") == r1.id
    expect_not_reopened(lead, 1, "not_closed")
    expect close_as(r1.client, 1, "rework").status() == 200
    expect_not_reopened(lead, 1, "final_verdict")
    expect board_status(lead) == "rework"

    send(rack, Sent { slot: 2, serial: "S2", temp_mc: 95_000 })
    expect close_as(r1.client, 2, "pass").status() == 200
    expect reopen(r1.client, 2).status() == 403
    expect lead.get("/failures/2").text_at("status") == "closed"
    expect reopen(lead, 999).status() == 404
  })
}

test "reopening keeps a board's repair and its full pass, but a new rework needs a new repair" {
  with_supplies((lead, a) => {
    b = lab.add_rack(lab.signed_in("admin"), "B", slots: 64)
    send(a, Sent { temp_mc: 95_000 })
    expect close_as(lead, 1, "pass").status() == 200
    send(b, Sent { slot: 5, temp_mc: 90_000 })
    expect close_as(lead, 2, "rework").status() == 200 and repair(lead).status() == 200
    send(a, Sent {})
    expect board_status(lead) == "clear"

    expect reopen(lead, 1).status() == 200 and board_status(lead) == "held"
    expect close_as(lead, 1, "pass").status() == 200 and board_status(lead) == "clear"
    expect reopen(lead, 1).status() == 200
    expect close_as(lead, 1, "rework").status() == 200 and board_status(lead) == "rework"
    expect repair(lead).text_at("status") == "untested"
  })
}

test "a reopened failure goes at once where the present rules send its latest values" {
  with_supplies((lead, rack) => {
    send(rack, Sent { temp_mc: 80_100 })
    expect lead.post("/failures/1/claim", "").status() == 200
    send(rack, Sent { temp_mc: 120_000, current_ma: 9_000 })
    expect close_as(lead, 1, "pass").int_at("queue_id") == default_queue
    expect reopen(lead, 1).int_at("queue_id") == thermal

    expect close_as(lead, 1, "pass").status() == 200
    power = lab.add_queue(lead, "power")
    taker = lab.add_rule(lead, "current_ma > 5000", 20, power)
    undecided = lab.add_rule(lead, "cycles > 5", 30, thermal)
    reopened = reopen(lead, 1)
    expect reopened.int_at("queue_id") == power and reopened.int_at("rule_id") == taker
    expect reopened.json_at("undecided_rule_ids") == "[{undecided}]"
  })
}

test "a reopened failure holds its board at once, but waits while another board's has its slot" {
  is_claimed = each(true, false)
  with_supplies((lead, rack) => {
    send(rack, Sent {})
    send(rack, Sent { temp_mc: 81_000 })
    expect close_as(lead, 1, "pass").status() == 200
    for serial in ["S2", "S3"] { send(rack, Sent { serial, temp_mc: 82_000 }) }
    if is_claimed { expect lead.post("/failures/2/claim", "").status() == 200 }
    ahead = lead.get("/queues/{default_queue}/failures").body

    expect reopen(lead, 1).text_at("status") == "open" and board_status(lead) == "held"
    expect lead.get("/queues/{default_queue}/failures").body == ahead
    expect lead.get("/failures/1").status() == 404
    expect_not_reopened(lead, 1, "not_closed")

    // It gets worse as it waits, and is older than the other that's waiting.
    send(rack, Sent { temp_mc: 95_000 })
    expect close_as(lead, 2, "pass").status() == 200
    expect shown(lead, 1) == "{thermal} 95000 500" and lead.get("/failures/3").status() == 404
    expect board_status(lead) == "held"
    expect close_as(lead, 1, "pass").status() == 200 and board_status(lead) == "clear"
    expect lead.get("/failures/3").status() == 200
  })
}

test "a failure isn't reopened while its board has another in the same slot, even one that waits" {
  (serial, is_behind) = (each<Text?>("S1", none), each(true, false))
  with_supplies((lead, rack) => {
    send(rack, Sent { serial, temp_mc: 95_000 })
    expect close_as(lead, 1, "pass").status() == 200
    if is_behind { send(rack, Sent { serial: "S2", temp_mc: 81_000 }) }
    send(rack, Sent { serial, temp_mc: 81_000 })
    expect_not_reopened(lead, 1, "has_unclosed_failure")

    for id in 2..=(if is_behind { 3 } else { 2 }) {
      expect close_as(lead, id, "pass").status() == 200
    }

    // One in another slot isn't in the way.
    send(rack, Sent { slot: 2, serial, temp_mc: 81_000 })
    expect reopen(lead, 1).status() == 200 and shown(lead, 1) == "{thermal} 95000 500"
  })
}
