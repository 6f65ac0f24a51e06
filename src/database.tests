// No route should be able to break these rules, so the tests send statements of their own.
import keys
import sql
import server/scenarios
import server/test_db
import ./lab { hot, with_lab }

with scenarios
with keys.Keys, keys.KeyChecks = lab.database_keys()

// Says why the statement was refused, or is "saved" if it wrote a row.
fn outcome(statement: sql.Statement) -> Text {
  with db.Pool = db.new_pool(), db.Db = test_db.of_scene() {
    written = db.execute(statement) catch e { return e.operator_message() }
    if written > 0 { "saved" } else { "no rows" }
  }
}

fn broke(rule: Str) -> Text { "it broke the rule {rule}" }

// Adds the reading after one that's fine, since a check has to look at every row of a statement.
fn add_reading(rack_id: Int, slot: Int, failure_id: Int? = none) -> Text {
  out_of_band: List<Text> = if failure_id is none { [] } else { ["temp_mc"] }
  outcome("""
    insert into reading (rack_id, slot, product, out_of_band, failure_id)
    values (1, 4, 'FAN', array[]::text[], null),
      ({rack_id}, {slot}, 'FAN', {out_of_band}::text[], {failure_id})
    """)
}

fn add_failure(rack_id: Int, slot: Int) -> Text {
  outcome("""
    insert into failure (rack_id, rack, slot, product, out_of_band, queue_id, undecided_rule_ids)
    values ({rack_id}, 'A', {slot}, 'FAN', array['temp_mc'], 1, array[]::bigint[])
    """)
}

test "a reading or a failure has to be in a slot that its own rack has" {
  with_lab((admin, a) => {
    b = lab.add_rack(admin, "B", slots: 16)
    for (rack_id, slot) in [(a.id, 1), (a.id, 8), (b.id, 16)] {
      expect add_reading(rack_id, slot) == "saved" and add_failure(rack_id, slot) == "saved"
    }

    for (rack_id, slot) in [(a.id, 0), (a.id, 9), (b.id, -1), (b.id, 17)] {
      expect add_reading(rack_id, slot) == broke("reading_is_in_its_rack")
      expect add_failure(rack_id, slot) == broke("failure_is_in_its_rack")
    }

    expect outcome("update rack set slots = 7 where id = 1") == broke("rack_keeps_its_slots")
  })
}

test "what a rack reported is never changed afterward" {
  with_lab((admin, rack) => {
    _ = lab.add_rack(admin, "B")
    _ = rack.post([hot(1, 90_000), hot(1, 70_000)])
    changes: List<sql.Fragment<Migrations>> = [
      "rack_id = 2",
      "slot = 2",
      "product = 'FAN'",
      "temp_mc = 1",
      "current_ma = 1",
      "voltage_mv = 1",
      "cycles = 1",
      "out_of_band = array[]::text[]",
    ]
    for change in changes {
      expect outcome("update reading set {change} where id = 2") == broke("reading_keeps_its_facts")
      expect outcome("update failure set {change}") == broke("failure_keeps_its_facts")
    }
  })
}

test "a slot has one unclosed failure, and its failing readings can join no other" {
  with_lab((admin, a) => {
    b = lab.add_rack(admin, "B")
    _ = a.post([hot(1, 90_000), hot(2, 90_000), hot(3, 90_000)])
    _ = admin.post("/failures/2/claim", "")
    _ = admin.post("/failures/3/close", "\{}")
    _ = b.post([hot(1, 90_000)])
    for slot in 1..=2 {
      expect add_failure(a.id, slot).contains("one_failure_per_slot")
      expect add_reading(a.id, slot, failure_id: slot) == "saved"
    }

    refusal = broke("new_reading_joins_its_slots_failure")
    expect add_reading(a.id, 1, failure_id: 2) == refusal  // another slot's
    expect add_reading(b.id, 1, failure_id: 1) == refusal  // another rack's
    expect add_reading(a.id, 3, failure_id: 3) == refusal  // one that's closed
    _ = a.post([hot(3, 90_000)])
    expect add_reading(a.id, 3, failure_id: 3) == refusal

    for other in [2, 4] {
      expect outcome("update reading set failure_id = {other} where failure_id = 1")
        == broke("moved_reading_joins_its_slots_failure")
    }

    expect outcome("update reading set failure_id = null").contains("failing_reading_has_failure")
  })
}

test "a claimed failure keeps its reviewer and its routing until it's released" {
  with_lab((admin, rack) => {
    _ = lab.add_rule(admin, "slot = 8", 0, lab.add_queue(admin, "other"))
    bo = lab.add_person(admin, "bo", :lead)
    _ = rack.post([hot(1, 90_000), hot(2, 90_000), hot(3, 90_000)])
    _ = admin.post("/failures/2/claim", "")
    changes: List<sql.Fragment<Migrations>> = [
      "queue_id = 2",
      "rule_id = 1",
      "undecided_rule_ids = array[1]",
      "rules_version = 9",
    ]
    refusal = broke("only_an_open_failure_is_routed")
    for change in changes {
      expect outcome("update failure set {change} where id = 1") == "saved"
      expect outcome("update failure set {change} where id = 2") == refusal

      // Nor can it be moved as it's closed or claimed.
      expect outcome("update failure set {change}, status = 'closed' where id = 2") == refusal
      expect outcome(
        "update failure set {change}, status = 'claimed', reviewer_id = {bo.id} where id = 3"
      ) == refusal
    }

    for status in ["claimed", "closed"] {
      expect outcome("update failure set status = {status}, reviewer_id = {bo.id} where id = 2")
        == broke("claim_keeps_its_reviewer")
    }

    expect outcome("update failure set status = 'open', reviewer_id = null where id = 2") == "saved"
  })
}
