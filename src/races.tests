// Each of these holds one transaction between its reads and its write, while another request is
// made. A simulation seldom finds those orders, since a scene takes so long to set up.
import keys
import sql
import tasks
import server/db
import server/scenarios { Reply, TestClient, wait }
import server/test_db
import ./lab { hot, queues_of, rule_json, with_lab }

with scenarios
with keys.Keys, keys.KeyChecks = lab.database_keys()

// The first statement that writes a failure, a reading or a board waits for `lab.hold_writes`.
const set_trap: Sql = """
  do $do$ begin
    create sequence writes;
    create function hold() returns trigger language plpgsql as $$ begin
      if nextval('writes') = 1 then perform pg_advisory_xact_lock(7); end if;
      return null;
    end $$;
    create trigger hold before insert or update on failure execute function hold();
    create trigger hold before insert or update on reading execute function hold();
    create trigger hold before insert or update on board execute function hold();
  end $do$
  """

// Begins one request, and holds the first write that it causes until the other, and any re-routing,
// have had time to finish. Returns the first's reply and the second's, once things have settled.
fn overlap(
  first: concurrent fn() -> Reply,
  second: concurrent fn() -> Reply,
  is_first_held: Bool = true,
) -> (Reply, Reply) {
  with db.Pool = db.new_pool(), db.Db = test_db.of_scene() {
    _ = db.execute("{set_trap}")
    replies = tasks.map_index(3, at => match at {
      0 => {
        wait(1s)
        some(if is_first_held { first() } else { second() })
      }
      1 => {
        wait(2s)
        expect lab.is_a_write_held()
        some(if is_first_held { second() } else { first() })
      }
      else => {
        lab.hold_writes(4s)
        none
      }
    })

    wait(5s)
    [some(held), some(meanwhile), _] = replies else panic("both requests are answered")
    if is_first_held { (held, meanwhile) } else { (meanwhile, held) }
  }
}

// The serial and the temperature of each unclosed failure, oldest first.
fn unclosed() -> List<Text> {
  test_db.rows("""
    select concat_ws(' ', serial, temp_mc, case when is_waiting then 'waits' end)
    from failure where status <> 'closed' order by id
    """)
    .map(row => row[0] else panic("concat_ws is never null"))
}

// ## Opening and claiming

test "a failure that's opened by the old rules, after re-routing has finished, still follows" {
  with_lab((admin, rack) => {
    thermal = lab.add_queue(admin, "thermal")
    (post, rule) = overlap(
      () => rack.post([hot(1, 90_000)]),
      () => admin.post("/rules", rule_json("true", 0, thermal)),
    )
    expect post.status() == 201 and rule.status() == 201
    expect test_db.rows("select queue_id from failure") == [["{thermal}"]]
  })
}

test "a failure that's claimed while the job is about to move it stays where it was claimed" {
  with_lab((admin, rack) => {
    thermal = lab.add_queue(admin, "thermal")
    _ = rack.post([hot(1, 90_000), hot(2, 90_000)])
    (rule, claimed) = overlap(
      () => admin.post("/rules", rule_json("true", 0, thermal)),
      () => admin.post("/failures/1/claim", ""),
    )
    expect rule.status() == 201 and claimed.int_at("queue_id") == 1
    expect queues_of(admin, [1, 2]) == [1, thermal]
  })
}

test "another product that fails as its slot's failure is closed gets one of its own" {
  is_post_held = each(true, false)
  with_lab((admin, rack) => {
    _ = rack.post([hot(1, 90_000)])
    (post, closed) = overlap(
      () => rack.post([hot(1, 91_000, "FAN")]),
      () => admin.post("/failures/1/close", "\{}"),
      is_post_held,
    )
    expect post.status() == 201 and closed.status() == 200
    failure_id = admin.get("/readings").int_at("items.0.failure_id")
    failure = admin.get("/failures/{failure_id}")
    expect failure.text_at("product") == "FAN" and failure.text_at("status") == "open"
  })
}

test "when two posts overlap, and each has another board fail in a free slot, one of them waits" {
  with_lab((admin, rack) => {
    (held, meanwhile) = overlap(
      () => rack.post([hot(1, 91_000, serial: "S1")]),
      () => rack.post([hot(1, 92_000, serial: "S2")]),
    )
    expect held.status() == 201 and meanwhile.status() == 201
    expect test_db.rows(
      "select serial, temp_mc, is_waiting::int from failure where slot = 1 order by id"
    ) == [["S2", "92000", "0"], ["S1", "91000", "1"]]
    expect admin.get("/yield?product=PSU-1").int_at("held") == 2
  })
}

type Loss = taken_off | demoted | disabled

test "someone who loses a queue as they claim in it isn't left holding the failure" {
  loss = each(Loss.all)
  with_lab((admin, rack) => {
    ann = if loss == :demoted {
      lab.add_person(admin, "ann", :lead)
    } else {
      lab.add_reviewer(admin, "ann", 1)
    }

    _ = rack.post([hot(1, 90_000)])
    (_, change) = overlap(
      () => ann.client.post("/failures/1/claim", ""),
      () => match loss {
        :taken_off => admin.delete("/queues/1/reviewers/{ann.id}")
        :demoted => admin.put("/people/{ann.id}/access", `{"role":"reviewer","disabled":false}`)
        :disabled => admin.put("/people/{ann.id}/access", `{"role":"reviewer","disabled":true}`)
      },
    )

    expect change.status() == 204
    expect admin.get("/failures/1").text_at("status") == "open"
  })
}

// ## Getting worse

// Opens a failure at 81 °C, in the default queue. At 95 °C it belongs in the second queue.
fn fail_mildly(admin: TestClient, rack: lab.TestRack, is_claimed: Bool = false) {
  _ = lab.add_rule(admin, "temp_mc > 85000", 0, lab.add_queue(admin, "thermal"))
  _ = rack.post([hot(1, 81_000)])
  if is_claimed { _ = admin.post("/failures/1/claim", "") }
  wait(5s)
}

test "a failure that gets worse as it's claimed stays where it was claimed" {
  is_post_held = each(true, false)
  with_lab((admin, rack) => {
    fail_mildly(admin, rack)
    (post, claimed) = overlap(
      () => rack.post([hot(1, 95_000)]),
      () => admin.post("/failures/1/claim", "\{}"),
      is_post_held,
    )
    expect post.status() == 201 and claimed.status() == 200
    failure = admin.get("/failures/1")
    expect claimed.int_at("queue_id") == if is_post_held { 1 } else { 2 }
    expect failure.int_at("queue_id") == claimed.int_at("queue_id")
    expect failure.text_at("status") == "claimed" and failure.int_at("temp_mc") == 95_000
  })
}

test "a failure that gets worse as it's released goes where its new values belong" {
  is_post_held = each(true, false)
  with_lab((admin, rack) => {
    fail_mildly(admin, rack, is_claimed: true)
    (post, released) = overlap(
      () => rack.post([hot(1, 95_000)]),
      () => admin.post("/failures/1/release", "\{}"),
      is_post_held,
    )
    expect post.status() == 201 and released.status() == 200
    expect queues_of(admin, [1]) == [2]
  })
}

test "a worse reading that comes as its failure is closed is shown by that one or the next" {
  is_post_held = each(true, false)
  with_lab((admin, rack) => {
    fail_mildly(admin, rack)
    (post, closed) = overlap(
      () => rack.post([hot(1, 95_000)]),
      () => admin.post("/failures/1/close", "\{}"),
      is_post_held,
    )
    expect post.status() == 201 and closed.status() == 200
    expect admin.get("/failures/1").body == closed.body
    expect closed.int_at("temp_mc") == if is_post_held { 81_000 } else { 95_000 }

    failure = admin.get("/failures/{admin.get("/readings").int_at("items.0.failure_id")}")
    expect failure.int_at("temp_mc") == 95_000 and failure.int_at("queue_id") == 2
  })
}

test "a close that names a version doesn't pass a reading that overlaps it" {
  is_post_held = each(true, false)
  with_lab((admin, rack) => {
    _ = rack.post([lab.healthy(1, "S1"), hot(1, 81_000, serial: "S1")])
    (judged, worse) = (admin.get("/failures/1").int_at("version"), hot(1, 95_000, serial: "S1"))
    (_, closed) =
      overlap(() => rack.post([worse]), () => lab.close_as(admin, 1, "pass", judged), is_post_held)
    expect closed.status() == if is_post_held { 200 } else { 409 }
    expect unclosed() == ["S1 95000"] and lab.board_status(admin) == "held"
  })
}

test "two posts that overlap both count, and the failure is routed by their values together" {
  with_lab((admin, rack) => {
    both = lab.add_queue(admin, "both")
    _ = lab.add_rule(admin, "temp_mc > 85000 and voltage_mv < 5000", 0, both)
    _ = rack.post([hot(1, 81_000)])
    (hotter, lower) = overlap(
      () => rack.post([hot(1, 95_000)]),
      () => rack.post([`{"slot":1,"product":"PSU-1","voltage_mv":2000}`]),
    )
    expect hotter.status() == 201 and lower.status() == 201
    expect test_db.rows("select temp_mc, voltage_mv, queue_id from failure")
      == [["95000", "2000", "{both}"]]
  })
}

test "a failure that gets worse while the job is about to move it isn't routed by its old values" {
  with_lab((admin, rack) => {
    thermal = lab.add_queue(admin, "thermal")
    _ = rack.post([hot(1, 81_000)])
    (rule, post) = overlap(
      () => admin.post("/rules", rule_json("temp_mc > 85000", 0, thermal)),
      () => rack.post([hot(1, 95_000)]),
    )
    expect rule.status() == 201 and post.status() == 201
    expect queues_of(admin, [1]) == [thermal]
  })
}

// ## Boards

// Leaves S1 with a full pass, and waiting for a repair.
fn send_for_rework(admin: TestClient, rack: lab.TestRack) {
  _ = rack.post([lab.healthy(1, "S1"), hot(1, 90_000, serial: "S1")])
  _ = lab.close_as(admin, 1, "rework")
}

test "a pass that overlaps a repair only counts if it's logged after it" {
  is_post_held = each(true, false)
  with_lab((admin, rack) => {
    send_for_rework(admin, rack)
    (post, repaired) = overlap(
      () => rack.post([lab.healthy(1, "S1")]),
      () => admin.post("/boards/1/repair", ""),
      is_post_held,
    )
    expect post.status() == 201 and repaired.status() == 200
    expect lab.board_status(admin) == if is_post_held { "clear" } else { "untested" }
  })
}

test "a repair doesn't cover a failure that opens as it's recorded" {
  is_post_held = each(true, false)
  with_lab((admin, rack) => {
    send_for_rework(admin, rack)
    (post, repaired) = overlap(
      () => rack.post([hot(2, 90_000, serial: "S1")]),
      () => admin.post("/boards/1/repair", ""),
      is_post_held,
    )
    expect post.status() == 201 and repaired.status() == 200
    board = admin.get("/boards/1")
    expect board.text_at("status") == "held"
    expect lab.close_as(admin, board.int_at("failure_ids.1"), "rework").status() == 200
    _ = rack.post([lab.healthy(1, "S1")])
    expect lab.board_status(admin) == "rework"
  })
}

test "two racks that log a new board at once make one board, which keeps its pass" {
  is_pass_held = each(true, false)
  with_lab((admin, a) => {
    b = lab.add_rack(admin, "B")
    (passed, partial) = overlap(
      () => a.post([lab.healthy(1, "S1")]),
      () => b.post([hot(1, 0, serial: "S1")]),
      is_pass_held,
    )
    expect passed.status() == 201 and partial.status() == 201
    boards = admin.get("/boards")
    expect boards.int_at("items.size") == 1 and boards.text_at("items.0.status") == "clear"
  })
}

test "a board that fails again as its failure is closed is held, unless that failure shows it" {
  is_post_held = each(true, false)
  with_lab((admin, rack) => {
    _ = rack.post([lab.healthy(1, "S1"), hot(1, 81_000, serial: "S1")])
    again = hot(1, 95_000, serial: "S1")
    _ = overlap(() => rack.post([again]), () => lab.close_as(admin, 1, "pass"), is_post_held)
    expect (admin.get("/failures/1").int_at("temp_mc"), lab.board_status(admin))
      == if is_post_held { (81_000, "held") } else { (95_000, "clear") }
  })
}

// ## Reopening

// Closes S1's failure as `pass`, which leaves it clear and slot 1 free.
fn pass_first(admin: TestClient, rack: lab.TestRack) {
  _ = rack.post([lab.healthy(1, "S1"), hot(1, 81_000, serial: "S1")])
  expect lab.close_as(admin, 1, "pass").status() == 200
}

test "a board that fails again as its failure is reopened has one failure, which shows it" {
  is_reopen_held = each(true, false)
  with_lab((admin, rack) => {
    pass_first(admin, rack)
    (reopened, post) = overlap(
      () => lab.reopen(admin, 1),
      () => rack.post([hot(1, 95_000, serial: "S1")]),
      is_reopen_held,
    )
    expect reopened.status() == if is_reopen_held { 409 } else { 200 }
    if is_reopen_held { expect reopened.text_at("code") == "has_unclosed_failure" }
    expect post.status() == 201 and unclosed() == ["S1 95000"]
  })
}

test "when another board fails in a slot as its failure is reopened, the later one waits" {
  is_reopen_held = each(true, false)
  with_lab((admin, rack) => {
    pass_first(admin, rack)
    (reopened, post) = overlap(
      () => lab.reopen(admin, 1),
      () => rack.post([hot(1, 95_000, serial: "S2")]),
      is_reopen_held,
    )
    expect reopened.status() == 200 and post.status() == 201
    expect unclosed()
      == if is_reopen_held {
        ["S1 81000 waits", "S2 95000"]
      } else {
        ["S1 81000", "S2 95000 waits"]
      }
  })
}

test "a failure that's reopened as the one ahead of it is closed isn't left waiting" {
  is_reopen_held = each(true, false)
  with_lab((admin, rack) => {
    pass_first(admin, rack)
    _ = rack.post([hot(1, 95_000, serial: "S2")])
    (reopened, closed) =
      overlap(() => lab.reopen(admin, 1), () => lab.close_as(admin, 2, "pass"), is_reopen_held)
    expect reopened.status() == 200 and closed.status() == 200 and unclosed() == ["S1 81000"]
  })
}

test "when two of a slot's failures are reopened at once, the later one waits" {
  with_lab((admin, rack) => {
    pass_first(admin, rack)
    _ = rack.post([hot(1, 95_000, serial: "S2")])
    _ = lab.close_as(admin, 2, "pass")
    (held, meanwhile) = overlap(() => lab.reopen(admin, 1), () => lab.reopen(admin, 2))
    expect held.status() == 200 and meanwhile.status() == 200
    expect unclosed() == ["S1 81000 waits", "S2 95000"]
  })
}

test "a reopen doesn't undo a verdict that's given after it has looked" {
  with_lab((admin, rack) => {
    pass_first(admin, rack)
    (held, scrapped) = overlap(
      () => lab.reopen(admin, 1),
      () => {
        expect lab.reopen(admin, 1).status() == 200
        lab.close_as(admin, 1, "scrap")
      },
    )
    expect held.text_at("code") == "final_verdict" and scrapped.status() == 200
    expect lab.board_status(admin) == "scrapped"
  })
}

test "a failure that's reopened as the rules change follows the new ones" {
  with_lab((admin, rack) => {
    thermal = lab.add_queue(admin, "thermal")
    pass_first(admin, rack)
    (reopened, rule) =
      overlap(() => lab.reopen(admin, 1), () => admin.post("/rules", rule_json("true", 0, thermal)))
    expect reopened.status() == 200 and rule.status() == 201 and queues_of(admin, [1]) == [thermal]
  })
}
