import keys
import server/scenarios
import ./lab { Sent, board, board_status, close_as, repair, send, shown, thermal, with_supplies }

with scenarios
with keys.Keys, keys.KeyChecks = lab.database_keys()

test "a reworked board is only clear once it's been repaired and has had a full pass" {
  with_supplies((lead, rack) => {
    send(rack, Sent {})
    expect board_status(lead) == "clear"
    send(rack, Sent { temp_mc: 95_000 })
    expect board_status(lead) == "held"
    expect close_as(lead, 1, "rework").status() == 200 and board_status(lead) == "rework"
    send(rack, Sent {})
    expect board_status(lead) == "rework"

    expect repair(lead).text_at("status") == "untested" and repair(lead).status() == 409
    send(rack, Sent { current_ma: none })
    expect board_status(lead) == "untested"
    send(rack, Sent {})
    expect board_status(lead) == "clear"
  })
}

test "a board that fails in two racks is held until both failures are closed" {
  with_supplies((lead, a) => {
    b = lab.add_rack(lab.signed_in("admin"), "B", slots: 64)
    send(a, Sent {})
    send(a, Sent { temp_mc: 95_000 })
    send(b, Sent { slot: 5, temp_mc: 90_000 })
    expect board(lead).json_at("failure_ids") == "[1,2]"
    expect shown(lead, 1, ["temp_mc"]) == "95000" and shown(lead, 2, ["temp_mc"]) == "90000"
    expect lead.get("/readings?serial=S1").int_at("items.size") == 3

    expect close_as(lead, 1, "rework").status() == 200
    expect board_status(lead) == "held" and repair(lead).status() == 409
    expect close_as(lead, 2, "pass").status() == 200 and board_status(lead) == "rework"
  })
}

test "a scrapped board stays scrapped, though its readings still open failures" {
  with_supplies((lead, rack) => {
    send(rack, Sent { temp_mc: 95_000 })
    expect close_as(lead, 1, "scrap").status() == 200
    send(rack, Sent {})
    expect board_status(lead) == "scrapped"
    send(rack, Sent { temp_mc: 96_000 })
    expect shown(lead, 2) == "{thermal} 96000 500" and board_status(lead) == "scrapped"
    expect close_as(lead, 2, "pass").status() == 200
    expect board_status(lead) == "scrapped" and repair(lead).status() == 409
  })
}

test "a clear board stays so through a mislabeled failure and a tighter band, until it fails itself" {
  with_supplies((lead, rack) => {
    send(rack, Sent { slot: 2, serial: "S2", temp_mc: 70_000 })
    send(rack, Sent { slot: 2, serial: "s2", temp_mc: 95_000 })
    expect board_status(lead, "S2") == "clear" and board_status(lead, "s2") == "held"

    lab.set_supply_band(lead, 0, 60_000)
    expect board_status(lead, "S2") == "clear"
    send(rack, Sent { slot: 3, serial: "S2", temp_mc: 70_000 })
    expect board_status(lead, "S2") == "held"
  })
}
