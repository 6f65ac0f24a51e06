// A close can say which version of a failure was judged.
import keys
import server/scenarios { TestClient, becomes_true }
import ./lab { board_status, close_as, healthy, hot, with_lab }

with scenarios
with keys.Keys, keys.KeyChecks = lab.database_keys()

fn version_of(lead: TestClient) -> Int { lead.get("/failures/1").int_at("version") }

test "a reviewer can't pass a failure that got worse after they read it" {
  with_lab((admin, rack) => {
    ann = lab.add_reviewer(admin, "ann", 1).client
    _ = rack.post([healthy(1, "S1"), hot(1, 86_000, serial: "S1")])
    judged = ann.post("/failures/1/claim", "").int_at("version")
    _ = rack.post([hot(1, 150_000, serial: "S1")])

    worse = ann.get("/failures/1")
    refused = close_as(ann, 1, "pass", judged)
    expect refused.status() == 409 and refused.text_at("code") == "changed"
    expect ann.get("/failures/1").body == worse.body and board_status(admin) == "held"
    expect worse.text_at("status") == "claimed" and worse.json_at("verdict") == "null"
    expect close_as(ann, 1, "scrap", worse.int_at("version")).status() == 200
  })
}

test "milder readings, a claim and re-routing keep a failure's version, and a reopen doesn't" {
  with_lab((admin, rack) => {
    thermal = lab.add_queue(admin, "thermal")
    rule = lab.add_rule(admin, "temp_mc > 85000", 0, thermal)
    _ = rack.post([healthy(1, "S1"), hot(1, 90_000, serial: "S1")])
    judged = version_of(admin)
    for temp_mc in [88_000, 50_000] { _ = rack.post([hot(1, temp_mc, serial: "S1")]) }
    for step in ["claim", "release"] { _ = admin.post("/failures/1/{step}", "") }
    _ = admin.put("/rules/{rule}", lab.rule_json("temp_mc > 95000", 0, thermal))
    expect becomes_true(5s, () => lab.queues_of(admin, [1]) == [1])
    expect version_of(admin) == judged
    expect close_as(admin, 1, "pass", judged).int_at("version") == judged
    expect board_status(admin) == "clear"

    expect lab.reopen(admin, 1).int_at("version") > judged
    expect close_as(admin, 1, "pass", judged).text_at("code") == "changed"
    expect board_status(admin) == "held"
    expect close_as(admin, 1, "pass").status() == 200
  })
}

test "any close that would otherwise succeed is refused exactly if it names another version" {
  verdict: Text? = each(none, "pass", "rework", "scrap")
  (is_claimed, serial) = (each(true, false), each("", "S1"))
  with_lab((admin, rack) => {
    bo = lab.add_reviewer(admin, "bo", 1).client
    for temp_mc in [81_000, 82_000] { _ = rack.post([hot(1, temp_mc, serial: serial)]) }
    if is_claimed { _ = admin.post("/failures/1/claim", "") }
    (before, present) = (admin.get("/failures/1"), version_of(admin))
    lacks_verdict = serial != "" and verdict is none
    for version in [present - 1, present + 1, 0, -1] {
      refused = close_as(admin, 1, verdict, version)
      if lacks_verdict {
        expect refused.status() == 400
      } else {
        expect refused.text_at("code") == "changed"
      }

      if is_claimed {
        expect close_as(bo, 1, verdict, version).text_at("code") == "claimed_by_another"
      }
    }

    expect admin.post("/failures/1/close", `{"verdict":"pass","version":1.5}`).status() == 400
    expect admin.get("/failures/1").body == before.body
    expect close_as(admin, 1, verdict else "pass", present).status() == 200
    expect close_as(admin, 1, verdict, 0).text_at("code") == "already_closed"
    _ = rack.post([hot(2, 81_000, serial: serial)])
    unchecked = "\{\"verdict\":\"{verdict else "pass"}\",\"version\":null}"
    expect admin.post("/failures/2/close", unchecked).status() == 200
  })
}
