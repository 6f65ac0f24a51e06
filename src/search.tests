import keys
import server/scenarios { TestClient }
import server/two_worlds
import ./lab { Sent, close_as, hot, send, shown, thermal, with_lab, with_supplies }

with scenarios
with keys.Keys, keys.KeyChecks = lab.database_keys()

// Follows the default queue's pages to the end, two failures at a time.
fn slots_found(client: TestClient, search: Str = "", sort: Str = "") -> List<Int> {
  path = "/queues/1/failures?limit=2&search={search.percent_encode()}&sort={sort}"
  var slots = List<Int>(), after = ""
  loop {
    page = client.get("{path}&after={after}")
    for at in 0..page.int_at("items.size") { slots.push(page.int_at("items.{at}.slot")) }
    if not page.contains(`"next":"`) { return slots }
    after = page.text_at("next")
  }
}

const undervolted: Str = `{"slot":5,"product":"FAN","voltage_mv":9000}`

test "a reviewer pages through their queue, oldest first or by their own search and sort" {
  with_lab((admin, rack) => {
    ann = lab.add_reviewer(admin, "ann", 1).client
    _ = rack.post([
      hot(4, 90_000),
      hot(2, 95_000, "FAN"),
      hot(3, 90_000),
      hot(1, 90_000),
      undervolted,
    ])
    expect slots_found(ann) == [4, 2, 3, 1, 5]
    expect slots_found(ann, sort: "-temp_mc") == [2, 1, 3, 4, 5]
    expect slots_found(ann, sort: "temp_mc,slot") == [1, 3, 4, 2, 5]
    expect slots_found(ann, "product starts_with 'PSU' and slot > 1", "slot") == [3, 4]
    expect slots_found(ann, "temp_mc = null") == [5]
    expect slots_found(ann, "product = 'x\\' or 1=1 --'").is_empty()

    _ = ann.post("/failures/2/claim", "")
    _ = admin.post("/failures/3/claim", "")
    _ = ann.post("/failures/1/close", "\{}")
    expect slots_found(ann, "reviewer_id = $me") == [2]
    expect slots_found(ann) == [2, 3, 1, 5]
    expect ann.get("/queues/1/failures?include_closed=true").int_at("items.size") == 5
  })
}

test "a search or a sort treats a missing serial like a missing measure" {
  with_lab((admin, rack) => {
    _ = rack.post([undervolted, hot(1, 91_000, serial: "S1"), hot(2, 92_000, serial: "S2")])
    _ = rack.post([`{"slot":6,"product":"FAN","voltage_mv":9000}`])
    expect slots_found(admin, "serial = 'S1'") == [1]
      and slots_found(admin, "serial = 's1'").is_empty()
    expect slots_found(admin, "serial = null") == [5, 6]
    for (by_serial, by_measure) in [
      ("serial != 'S1'", "temp_mc != 91000"),
      ("not serial > 'S1'", "not temp_mc > 91000"),
      ("not serial contains '2'", "not temp_mc = 92000"),
    ] {
      expect slots_found(admin, by_serial) == slots_found(admin, by_measure)
    }

    expect slots_found(admin, sort: "serial,slot") == [1, 2, 5, 6]
    expect slots_found(admin, sort: "-serial,slot") == [2, 1, 5, 6]
  })
}

test "no search reaches past its queue" {
  with_lab((admin, rack) => {
    ann = lab.add_reviewer(admin, "ann", 1).client
    other = lab.add_queue(admin, "other")
    _ = lab.add_rule(admin, "slot = 2", 0, other)
    _ = rack.post([hot(1, 90_000), hot(2, 90_000)])
    expect slots_found(ann, "slot = 2 or true") == [1] and slots_found(admin) == [1]
    expect ann.get("/queues/{other}/failures").status() == 404
    expect admin.get("/queues/99/failures").status() == 404
  })
}

test "a bad search, sort or cursor gets 400" {
  with_lab((admin, _) => {
    for query in [
      "search=temp%3E1", "search=slot%3D'x'", "search=(", "sort=temp", "after=x", "limit=0",
    ] {
      expect admin.get("/queues/1/failures?{query}").status() == 400
    }
  })
}

test "a reviewer can't tell what was decided in a queue that they aren't on" {
  set_time_limit(5m)
  two_worlds.run(lab.with_server, worlds => {
    admin = lab.signed_in("admin")
    lab.add_products(admin)
    other = lab.add_queue(admin, "other")
    _ = lab.add_rule(admin, "slot = 2", 0, other)
    (ann, bo) = (lab.add_reviewer(admin, "ann", 1), lab.add_reviewer(admin, "bo", other))
    _ = lab.add_rack(admin, "A").post([hot(1, 90_000), hot(2, 90_000)])
    _ = worlds.secretly(
      owner: bo.client,
      outsiders: [ann.client],
      () => bo.client.post("/failures/2/close", `{"note":"cold joint"}`),
    )

    for step in ["claim", "release", "close"] { _ = ann.client.post("/failures/2/{step}", "\{}") }
    search = "note contains 'cold' or status = 'closed'".percent_encode()
    worlds.also_get([
      "/failures/2",
      "/queues/1/failures?include_closed=true&search={search}",
      "/queues/{other}/failures?include_closed=true&search={search}",
    ])
  })
}

test "a rule, the sheet and a search all see the serial" {
  with_supplies((lead, rack) => {
    lots = lab.add_queue(lead, "lots")
    lot_rule = lab.add_rule(lead, "serial starts_with 'L7'", 20, lots)
    send(rack, Sent { serial: "L7-01", temp_mc: 95_000 })
    sheet = lab.signed_in("admin").get("/queues/{lots}/backlog.csv").body.lines()
    expect sheet.size == 2 and sheet[0].ends_with(",serial") and sheet[1].ends_with(",L7-01")

    send(rack, Sent { slot: 2, serial: none, temp_mc: 95_000 })
    expect shown(lead, 2, ["queue_id", "undecided_rule_ids"]) == "{thermal} [{lot_rule}]"

    expect close_as(lead, 1, "scrap").status() == 200
    search = "serial = 'L7-01' and verdict = 'scrap'".percent_encode()
    found = lead.get("/queues/{lots}/failures?include_closed=true&search={search}")
    expect found.int_at("items.0.id") == 1
  })
}
