import keys
import tasks
import server/scenarios { TestClient, becomes_true }
import ./lab { board_status, close_as, healthy, hot, with_lab }

with scenarios
with keys.Keys, keys.KeyChecks = lab.database_keys()

test "a claimed failure is its reviewer's to close, and then it's final" {
  with_lab((admin, rack) => {
    (ann, bo) = (lab.add_reviewer(admin, "ann", 1), lab.add_reviewer(admin, "bo", 1))
    _ = rack.post([hot(1, 90_000)])
    expect ann.client.post("/failures/1/claim", "").text_at("reviewer_id") == ann.id
    expect ann.client.post("/failures/1/claim", "").status() == 200
    expect bo.client.post("/failures/1/claim", "").text_at("code") == "claimed_by_another"
    expect bo.client.post("/failures/1/release", "").status() == 409
    expect bo.client.post("/failures/1/close", "\{}").status() == 409
    expect admin.post("/failures/1/close", "\{}").status() == 409

    closed = ann.client.post("/failures/1/close", `{"note":"cold joint"}`)
    expect closed.text_at("status") == "closed" and closed.is_time_near("closed_at", 0s)
    expect ann.client.post("/failures/1/close", `{"note":"no"}`).text_at("code") == "already_closed"
    expect bo.client.get("/failures/1").text_at("note") == "cold joint"
  })
}

test "its reviewer or a lead can release a failure" {
  with_lab((admin, rack) => {
    ann = lab.add_reviewer(admin, "ann", 1).client
    lead = lab.add_person(admin, "lee", :lead).client
    _ = rack.post([hot(1, 90_000)])
    expect ann.post("/failures/1/release", "").text_at("code") == "not_claimed"
    for releaser in [ann, lead] {
      expect ann.post("/failures/1/claim", "").status() == 200
      released = releaser.post("/failures/1/release", "")
      expect released.text_at("status") == "open" and released.json_at("reviewer_id") == "null"
    }
  })
}

test "a reviewer only sees a failure that's in one of their queues" {
  with_lab((admin, rack) => {
    ann = lab.add_person(admin, "ann", :reviewer)
    _ = rack.post([hot(1, 90_000)])
    _ = admin.put("/queues/{lab.add_queue(admin, "other")}/reviewers/{ann.id}", "")
    expect ann.client.get("/failures/1").status() == 404
    _ = admin.put("/queues/1/reviewers/{ann.id}", "")
    expect ann.client.get("/failures/1").status() == 200
  })
}

test "a reviewer can't touch a failure in another queue" {
  with_lab((admin, rack) => {
    ann = lab.add_reviewer(admin, "ann", lab.add_queue(admin, "other")).client
    _ = rack.post([hot(1, 90_000)])
    for step in ["claim", "release", "close"] {
      expect ann.post("/failures/1/{step}", "\{}").status() == 404
    }
  })
}

test "when two reviewers claim at once, one gets it" {
  with_lab((admin, rack) => {
    reviewers = [lab.add_reviewer(admin, "ann", 1), lab.add_reviewer(admin, "bo", 1)]
    _ = rack.post([hot(1, 90_000)])
    statuses = tasks.map_index(2, at => reviewers[at].client.post("/failures/1/claim", "").status())
    expect statuses.sorted() == [200, 409]
    winner = reviewers[if statuses[0] == 200 { 0 } else { 1 }]
    expect admin.get("/failures/1").text_at("reviewer_id") == winner.id
  })
}

test "a slot that fails again after its failure was closed gets a new one" {
  with_lab((admin, rack) => {
    _ = rack.post([hot(1, 90_000)])
    expect admin.post("/failures/1/close", "\{}").status() == 200
    _ = rack.post([hot(1, 91_000)])
    expect admin.get("/failures/2").int_at("temp_mc") == 91_000
  })
}

// ## Losing a queue

fn statuses_of(lead: TestClient, ids: [Int]) -> List<Text> {
  ids.map(id => lead.get("/failures/{id}").text_at("status"))
}

test "someone who loses a queue loses their claims in it, and those are routed again" {
  with_lab((admin, rack) => {
    other = lab.add_queue(admin, "other")
    rule = lab.add_rule(admin, "slot = 1", 0, other)
    ann = lab.add_reviewer(admin, "ann", 1)
    _ = admin.put("/queues/{other}/reviewers/{ann.id}", "")
    _ = rack.post(List.filled_by(4, at => hot(at + 1, 90_000)))
    for id in 1..=2 { _ = ann.client.post("/failures/{id}/claim", "") }
    _ = ann.client.post("/failures/3/close", "\{}")
    _ = admin.post("/failures/4/claim", "")
    _ = admin.delete("/rules/{rule}")

    _ = admin.delete("/queues/{other}/reviewers/{ann.id}")
    expect statuses_of(admin, [1, 2, 3, 4]) == ["open", "claimed", "closed", "claimed"]
    expect becomes_true(5s, () => lab.queues_of(admin, [1]) == [1])

    _ = admin.put("/people/{ann.id}/access", `{"role":"reviewer","disabled":true}`)
    expect statuses_of(admin, [1, 2, 3, 4]) == ["open", "open", "closed", "claimed"]
  })
}

test "a lead who becomes a reviewer keeps only the claims in their own queues" {
  with_lab((admin, rack) => {
    _ = lab.add_rule(admin, "slot = 1", 0, lab.add_queue(admin, "other"))
    lee = lab.add_person(admin, "lee", :lead)
    _ = admin.put("/queues/1/reviewers/{lee.id}", "")
    _ = rack.post([hot(1, 90_000), hot(2, 90_000)])
    for id in 1..=2 { _ = lee.client.post("/failures/{id}/claim", "") }

    _ = admin.put("/people/{lee.id}/access", `{"role":"manager","disabled":false}`)
    expect statuses_of(admin, [1, 2]) == ["claimed", "claimed"]
    _ = admin.put("/people/{lee.id}/access", `{"role":"reviewer","disabled":false}`)
    expect statuses_of(admin, [1, 2]) == ["open", "claimed"]
  })
}

// ## Verdicts

test "a close's verdict is shown, can be searched for, and is final" {
  with_lab((admin, rack) => {
    _ = rack.post([hot(1, 90_000, serial: "S1"), hot(2, 90_000, serial: "S2"), hot(3, 90_000)])
    for at, verdict in ["pass", "rework", "scrap"] {
      expect admin.get("/failures/{at + 1}").json_at("verdict") == "null"
      expect close_as(admin, at + 1, verdict).text_at("verdict") == verdict
      expect close_as(admin, at + 1, "pass").status() == 409

      search = "verdict = '{verdict}'".percent_encode()
      found = admin.get("/queues/1/failures?include_closed=true&search={search}")
      expect found.int_at("items.size") == 1 and found.int_at("items.0.id") == at + 1
    }
  })
}

test "a failure with a serial needs a verdict, once nothing else stands in the way of its close" {
  with_lab((admin, rack) => {
    ann = lab.add_reviewer(admin, "ann", 1).client
    _ = rack.post([hot(1, 90_000, serial: "S1"), hot(1, 90_000, serial: "S2"), hot(2, 90_000)])
    claimed = ann.post("/failures/1/claim", "")
    for body in ["\{}", `{"note":"fine"}`, `{"verdict":null}`] {
      refused = ann.post("/failures/1/close", body)
      expect refused.status() == 400 and refused.text_at("field") == "verdict"
    }

    for verdict in [`"maybe"`, `""`, `"Pass"`, "1", `["pass"]`, `{"pass":null}`, `{"pass":[]}`] {
      for id in [1, 3] {
        expect ann.post("/failures/{id}/close", "\{\"verdict\":{verdict}}").status() == 400
      }
    }

    expect ann.get("/failures/1").body == claimed.body
    expect admin.post("/failures/1/close", "\{}").text_at("code") == "claimed_by_another"
    expect ann.post("/failures/2/close", "\{}").status() == 404
    expect close_as(ann, 1, "pass").status() == 200
    expect ann.post("/failures/1/close", "\{}").text_at("code") == "already_closed"
    expect ann.post("/failures/3/close", "\{}").json_at("verdict") == "null"
  })
}

// ## Versions

fn version_of(lead: TestClient) -> Int { lead.get("/failures/1").int_at("version") }

test "a reviewer can't pass a failure that got worse after they read it" {
  with_lab((admin, rack) => {
    ann = lab.add_reviewer(admin, "ann", 1).client
    _ = rack.post([healthy(1, "S1"), hot(1, 86_000, serial: "S1")])
    judged = ann.post("/failures/1/claim", "").int_at("version")
    _ = rack.post([hot(1, 150_000, serial: "S1")])

    worse = ann.get("/failures/1")
    refused = close_as(ann, 1, "pass", judged)
    expect refused.status() == 409 and refused.text_at("code") == "changed"
    expect ann.get("/failures/1").body == worse.body and board_status(admin) == "held"
    expect worse.text_at("status") == "claimed" and worse.json_at("verdict") == "null"
    expect close_as(ann, 1, "scrap", worse.int_at("version")).status() == 200
  })
}

test "milder readings, a claim and re-routing keep a failure's version, and a reopen doesn't" {
  with_lab((admin, rack) => {
    thermal = lab.add_queue(admin, "thermal")
    rule = lab.add_rule(admin, "temp_mc > 85000", 0, thermal)
    _ = rack.post([healthy(1, "S1"), hot(1, 90_000, serial: "S1")])
    judged = version_of(admin)
    for temp_mc in [88_000, 50_000] { _ = rack.post([hot(1, temp_mc, serial: "S1")]) }
    for step in ["claim", "release"] { _ = admin.post("/failures/1/{step}", "") }
    _ = admin.put("/rules/{rule}", lab.rule_json("temp_mc > 95000", 0, thermal))
    expect becomes_true(5s, () => lab.queues_of(admin, [1]) == [1])
    expect version_of(admin) == judged
    expect close_as(admin, 1, "pass", judged).int_at("version") == judged
    expect board_status(admin) == "clear"

    expect lab.reopen(admin, 1).int_at("version") > judged
    expect close_as(admin, 1, "pass", judged).text_at("code") == "changed"
    expect board_status(admin) == "held"
    expect close_as(admin, 1, "pass").status() == 200
  })
}

test "any close that would otherwise succeed is refused exactly if it names another version" {
  verdict: Text? = each(none, "pass", "rework", "scrap")
  (is_claimed, serial) = (each(true, false), each("", "S1"))
  with_lab((admin, rack) => {
    bo = lab.add_reviewer(admin, "bo", 1).client
    for temp_mc in [81_000, 82_000] { _ = rack.post([hot(1, temp_mc, serial: serial)]) }
    if is_claimed { _ = admin.post("/failures/1/claim", "") }
    (before, present) = (admin.get("/failures/1"), version_of(admin))
    lacks_verdict = serial != "" and verdict is none
    for version in [present - 1, present + 1, 0, -1] {
      refused = close_as(admin, 1, verdict, version)
      if lacks_verdict {
        expect refused.status() == 400
      } else {
        expect refused.text_at("code") == "changed"
      }

      if is_claimed {
        expect close_as(bo, 1, verdict, version).text_at("code") == "claimed_by_another"
      }
    }

    expect admin.post("/failures/1/close", `{"verdict":"pass","version":1.5}`).status() == 400
    expect admin.get("/failures/1").body == before.body
    expect close_as(admin, 1, verdict else "pass", present).status() == 200
    expect close_as(admin, 1, verdict, 0).text_at("code") == "already_closed"
    _ = rack.post([hot(2, 81_000, serial: serial)])
    unchecked = "\{\"verdict\":\"{verdict else "pass"}\",\"version\":null}"
    expect admin.post("/failures/2/close", unchecked).status() == 200
  })
}

test "a close whose version is misspelled or in quotes is refused, and doesn't go unchecked" {
  with_lab((admin, rack) => {
    for temp_mc in [120_000, -273_150] { _ = rack.post([hot(1, temp_mc, serial: "S1")]) }
    misspelled = admin.post("/failures/1/close", `{"verdict": "pass", "Version": 1}`)
    expect misspelled.status() == 400 and misspelled.text_at("field") == "Version"
    expect admin.post("/failures/1/close", `{"verdict": "pass", "version": "2"}`).status() == 400
    expect admin.get("/failures/1").text_at("status") == "open" and board_status(admin) == "held"
  })
}
