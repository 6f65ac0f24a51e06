// A board is followed by its serial, from the rack's post to whether it may ship.
import json
import keys
import server/scenarios { TestClient }
import ./lab {
  Sent, board, board_status, close_as, default_queue, reopen, repair, send, shown, thermal,
  with_supplies,
}

with scenarios
with keys.Keys, keys.KeyChecks = lab.database_keys()

test "a reworked board is only clear once it's been repaired and has had a full pass" {
  with_supplies((lead, rack) => {
    send(rack, Sent {})
    expect board_status(lead) == "clear"
    send(rack, Sent { temp_mc: 95_000 })
    expect board_status(lead) == "held"
    expect close_as(lead, 1, "rework").status() == 200 and board_status(lead) == "rework"
    send(rack, Sent {})
    expect board_status(lead) == "rework"

    expect repair(lead).text_at("status") == "untested" and repair(lead).status() == 409
    send(rack, Sent { current_ma: none })
    expect board_status(lead) == "untested"
    send(rack, Sent {})
    expect board_status(lead) == "clear"
  })
}

test "a board that fails in two racks is held until both failures are closed" {
  with_supplies((lead, a) => {
    b = lab.add_rack(lab.signed_in("admin"), "B", slots: 64)
    send(a, Sent {})
    send(a, Sent { temp_mc: 95_000 })
    send(b, Sent { slot: 5, temp_mc: 90_000 })
    expect board(lead).json_at("failure_ids") == "[1,2]"
    expect shown(lead, 1, ["temp_mc"]) == "95000" and shown(lead, 2, ["temp_mc"]) == "90000"
    expect lead.get("/readings?serial=S1").int_at("items.size") == 3

    expect close_as(lead, 1, "rework").status() == 200
    expect board_status(lead) == "held" and repair(lead).status() == 409
    expect close_as(lead, 2, "pass").status() == 200 and board_status(lead) == "rework"
  })
}

test "a scrapped board stays scrapped, though its readings still open failures" {
  with_supplies((lead, rack) => {
    send(rack, Sent { temp_mc: 95_000 })
    expect close_as(lead, 1, "scrap").status() == 200
    send(rack, Sent {})
    expect board_status(lead) == "scrapped"
    send(rack, Sent { temp_mc: 96_000 })
    expect shown(lead, 2) == "{thermal} 96000 500" and board_status(lead) == "scrapped"
    expect close_as(lead, 2, "pass").status() == 200
    expect board_status(lead) == "scrapped" and repair(lead).status() == 409
  })
}

test "a rule, the sheet and a search all see the serial" {
  with_supplies((lead, rack) => {
    lots = lab.add_queue(lead, "lots")
    lot_rule = lab.add_rule(lead, "serial starts_with 'L7'", 20, lots)
    send(rack, Sent { serial: "L7-01", temp_mc: 95_000 })
    sheet = lab.signed_in("admin").get("/queues/{lots}/backlog.csv").body.lines()
    expect sheet.size == 2 and sheet[0].ends_with(",serial") and sheet[1].ends_with(",L7-01")

    send(rack, Sent { slot: 2, serial: none, temp_mc: 95_000 })
    expect shown(lead, 2, ["queue_id", "undecided_rule_ids"]) == "{thermal} [{lot_rule}]"

    expect close_as(lead, 1, "scrap").status() == 200
    search = "serial = 'L7-01' and verdict = 'scrap'".percent_encode()
    found = lead.get("/queues/{lots}/failures?include_closed=true&search={search}")
    expect found.int_at("items.0.id") == 1
  })
}

test "one post's boards are counted and listed by their own products" {
  with_supplies((lead, rack) => {
    expect lead.put("/products/FAN-1", `{"temp_mc":{"min":0,"max":60000}}`).status() == 204
    sent = [
      Sent {},
      Sent { slot: 2, serial: "S2", temp_mc: 95_000 },
      Sent { slot: 3, serial: "S3", temp_mc: 95_000 },
      Sent { slot: 4, serial: "S4", temp_mc: 95_000 },
      Sent { slot: 5, serial: "S5", temp_mc: none, current_ma: none, voltage_mv: none },
      Sent { slot: 6, product: "FAN-1", temp_mc: 61_000 },
      Sent { slot: 7, product: "NEW-1", serial: "S9" },
    ]
    expect rack.post(sent.map(reading => json.encode(reading))).status() == 201
    expect close_as(lead, 1, "pass").status() == 200
    send(rack, Sent { slot: 2, serial: "S2" })
    expect close_as(lead, 2, "scrap").status() == 200

    expect lead.get("/yield?product=PSU-1").body
      == `{"boards":5,"scrapped":1,"held":1,"rework":0,"untested":1,"clear":2,"first_pass":1}`
    supply = `{"id":1,"product":"PSU-1","serial":"S1","status":"clear","failure_ids":[]}`
    fan = `{"id":6,"product":"FAN-1","serial":"S1","status":"held","failure_ids":[4]}`
    expect lead.get("/boards?serial=S1").json_at("items") == "[{supply},{fan}]"
    expect lead.get("/boards?product=PSU-1&status=held").json_at("items")
      == "[{board(lead, "S4").body}]"
    expect lead.get("/boards?serial=S9").int_at("items.size") == 0
  })
}

test "a reviewer gives verdicts but can't see boards, and bad input is refused" {
  with_supplies((lead, rack) => {
    ann = lab.add_reviewer(lab.signed_in("admin"), "ann", thermal).client
    send(rack, Sent { temp_mc: 95_000 })
    for path in ["/boards/1", "/boards", "/yield?product=PSU-1"] {
      expect ann.get(path).status() == 403
    }

    expect ann.post("/boards/1/repair", "").status() == 403
    expect close_as(ann, 1, "maybe").status() == 400 and close_as(ann, 1, "rework").status() == 200

    expect lead.get("/boards?status=good").status() == 400
    expect lead.get("/yield?product=NEW-1").status() == 404
    expect rack.post([json.encode(Sent { serial: "x".repeat(101) })]).status() == 400
    expect lead.get("/readings").int_at("items.size") == 1
  })
}
