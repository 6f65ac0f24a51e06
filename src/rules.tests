import keys
import server/scenarios { wait }
import ./lab {
  Sent, default_queue, hot_rule, rule_json, send, shown, signed_in, thermal, with_server,
}

with scenarios
with keys.Keys, keys.KeyChecks = lab.database_keys()

test "a lead adds, edits and deletes a rule, and a reviewer can only read it" {
  with_server(() => {
    admin = signed_in("admin")
    lead = lab.add_person(admin, "lee", :lead).client
    ann = lab.add_person(admin, "ann", :reviewer).client
    path = "/rules/{lab.add_rule(lead, "temp_mc > 85000", 5, 1)}"
    edited = rule_json("temp_mc > 90000", -1, 1)
    expect ann.post("/rules", edited).status() == 403 and ann.put(path, edited).status() == 403
    expect ann.delete(path).status() == 403

    expect lead.put(path, edited).int_at("priority") == -1
    expect ann.get("/rules").text_at("items.0.condition") == "temp_mc > 90000"

    expect lead.delete(path).status() == 204
    expect ann.get("/rules").int_at("items.size") == 0
      and ann.get(path).json_at("deleted") == "true"
    expect lead.put(path, edited).status() == 404 and lead.delete(path).status() == 404
  })
}

test "a rule with a bad condition or queue is refused, whether it's new or edited" {
  with_server(() => {
    admin = signed_in("admin")
    path = "/rules/{lab.add_rule(admin, "true", 0, 1)}"
    too_deep = "{"(".repeat(490)}true{")".repeat(490)}"
    for (body, field) in [
      (rule_json("temp > 1", 0, 1), "condition"),
      (rule_json("temp_mc >", 0, 1), "condition"),
      (rule_json(too_deep, 0, 1), "condition"),
      (rule_json("true", 0, 99), "queue_id"),
    ] {
      for reply in [admin.post("/rules", body), admin.put(path, body)] {
        expect reply.status() == 400 and reply.text_at("field") == field
      }
    }

    expect admin.get("/rules").int_at("items.size") == 1
  })
}

test "there's room for 200 rules, not counting those that were deleted" {
  set_time_limit(120s)
  with_server(() => {
    admin = signed_in("admin")
    for _ in 0..199 { _ = lab.add_rule(admin, "true", 0, 1) }
    last = lab.add_rule(admin, "true", 0, 1)
    expect admin.post("/rules", rule_json("true", 0, 1)).status() == 409
    expect admin.delete("/rules/{last}").status() == 204
    expect admin.post("/rules", rule_json("true", 0, 1)).status() == 201
  })
}

// No foreign key keeps a rule for the failures that name it, so only this does.
test "a deleted rule can still be read by the id in a claimed or a closed failure" {
  lab.with_supplies((lead, rack) => {
    send(rack, Sent { slot: 5, serial: "S4", temp_mc: 90_000 })
    send(rack, Sent { slot: 6, serial: "S5", temp_mc: 90_000 })
    expect lead.post("/failures/1/claim", "").status() == 200
    expect lab.close_as(lead, 2, "pass").status() == 200
    expect lead.delete("/rules/{hot_rule}").status() == 204
    wait(5s)  // for re-routing

    for id in 1..=2 {
      expect shown(lead, id, ["queue_id", "rule_id"]) == "{thermal} {hot_rule}"
      named = lead.get("/rules/{shown(lead, id, ["rule_id"])}")
      expect named.status() == 200 and named.json_at("deleted") == "true"
    }

    expect lead.get("/rules").json_at("items") == "[]"
    expect lab.reopen(lead, 2).status() == 200
    expect shown(lead, 2, ["queue_id", "rule_id"]) == "{default_queue} null"
  })
}
