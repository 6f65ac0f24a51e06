// No route should be able to break these rules, so the tests send statements of their own.
import keys
import sql
import server/scenarios
import server/test_db
import ./lab { hot, with_lab }

with scenarios
with keys.Keys, keys.KeyChecks = lab.database_keys()

// Says why the statement was refused, or is "saved" if it wrote a row.
fn outcome(statement: sql.Statement) -> Text {
  with db.Pool = db.new_pool(), db.Db = test_db.of_scene() {
    written = db.execute(statement) catch e { return e.operator_message() }
    if written > 0 { "saved" } else { "no rows" }
  }
}

fn broke(rule: Str) -> Text { "it broke the rule {rule}" }

// Adds the reading after one that's fine, since a check has to look at every row of a statement.
fn add_reading(
  rack_id: Int,
  slot: Int,
  failure_id: Int? = none,
  product: Str = "PSU-1",
  serial: Str? = none,
) -> Text {
  out_of_band: List<Text> = if failure_id is none { [] } else { ["temp_mc"] }
  outcome("""
    insert into reading (rack_id, slot, product, serial, out_of_band, failure_id)
    values (1, 4, 'FAN', null, array[]::text[], null),
      ({rack_id}, {slot}, {product}, {serial}, {out_of_band}::text[], {failure_id})
    """)
}

fn add_failure(rack_id: Int, slot: Int, is_waiting: Bool = false) -> Text {
  outcome("""
    insert into failure
      (rack_id, rack, slot, product, out_of_band, queue_id, undecided_rule_ids, is_waiting)
    values ({rack_id}, 'A', {slot}, 'FAN', array['temp_mc'], 1, array[]::bigint[], {is_waiting})
    """)
}

test "a reading or a failure has to be in a slot that its own rack has" {
  with_lab((admin, a) => {
    b = lab.add_rack(admin, "B", slots: 16)
    for (rack_id, slot) in [(a.id, 1), (a.id, 8), (b.id, 16)] {
      expect add_reading(rack_id, slot) == "saved" and add_failure(rack_id, slot) == "saved"
    }

    for (rack_id, slot) in [(a.id, 0), (a.id, 9), (b.id, -1), (b.id, 17)] {
      expect add_reading(rack_id, slot) == broke("reading_is_in_its_rack")
      expect add_failure(rack_id, slot) == broke("failure_is_in_its_rack")
    }

    expect outcome("update rack set slots = 7 where id = 1") == broke("rack_keeps_its_slots")
  })
}

test "a reading never changes, nor does where or when a failure began" {
  with_lab((admin, rack) => {
    _ = lab.add_rack(admin, "B")
    _ = rack.post([hot(1, 90_000), hot(1, 70_000)])
    places: List<sql.Fragment<Migrations>> = ["rack_id = 2", "slot = 2", "product = 'FAN'"]
    for change in places {
      expect outcome("update reading set {change} where id = 2") == broke("reading_keeps_its_facts")
      expect outcome("update failure set {change}") == broke("failure_keeps_its_facts")
    }

    expect outcome("update reading set serial = 'S1'") == broke("reading_keeps_its_serial")
    expect outcome("update failure set serial = 'S1'") == broke("failure_keeps_its_serial")
    expect outcome("update failure set rack = 'B'") == broke("failure_keeps_its_facts")
    expect outcome("update failure set opened_at = now()") == broke("failure_keeps_its_facts")
    for change in new_values() {
      expect outcome("update reading set {change} where id = 2") == broke("reading_keeps_its_facts")
    }
  })
}

fn new_values() -> List<sql.Fragment<Migrations>> {
  ["temp_mc = 1", "current_ma = 1", "voltage_mv = 1", "cycles = 1", "out_of_band = array[]::text[]"]
}

test "a failure's values can only change until it's closed" {
  with_lab((admin, rack) => {
    _ = rack.post([hot(1, 90_000), hot(2, 90_000), hot(3, 90_000)])
    _ = admin.post("/failures/2/claim", "")
    _ = admin.post("/failures/3/close", "\{}")
    for change in new_values() {
      expect outcome("update failure set {change} where id = 1") == "saved"
      expect outcome("update failure set {change} where id = 2") == "saved"
      expect outcome("update failure set {change} where id = 3").starts_with("it broke the rule")
      expect outcome("update failure set {change}, status = 'closed' where id = 2")
        == broke("closed_failure_keeps_its_values")
    }
  })
}

test "a failure's version goes up with each change to its values, and can't be set" {
  with_lab((admin, rack) => {
    _ = rack.post([hot(1, 90_000)])
    for at, change in new_values() {
      for _ in 0..2 { expect outcome("update failure set {change}") == "saved" }
      expect admin.get("/failures/1").int_at("version") == at + 2
    }

    expect outcome("update failure set version = 1") == broke("failure_version_is_never_set")
  })
}

test "a slot has one failure in a queue, and a failing reading can only join its board's" {
  with_lab((admin, a) => {
    b = lab.add_rack(admin, "B")
    _ = a.post([hot(1, 90_000), hot(2, 90_000), hot(3, 90_000)])
    _ = admin.post("/failures/2/claim", "")
    _ = admin.post("/failures/3/close", "\{}")
    _ = b.post([hot(1, 90_000)])
    for slot in 1..=2 {
      expect add_failure(a.id, slot).contains("one_failure_per_slot")
      expect add_reading(a.id, slot, failure_id: slot) == "saved"
    }

    refusal = broke("new_reading_joins_its_slots_failure")
    expect add_reading(a.id, 1, failure_id: 2) == refusal                  // another slot's
    expect add_reading(b.id, 1, failure_id: 1) == refusal                  // another rack's
    expect add_reading(a.id, 1, failure_id: 1, product: "FAN") == refusal  // another product's
    expect add_reading(a.id, 3, failure_id: 3) == refusal                  // one that's closed
    _ = a.post([hot(3, 90_000)])
    expect add_reading(a.id, 3, failure_id: 3) == refusal

    for other in [2, 4] {
      expect outcome("update reading set failure_id = {other} where failure_id = 1")
        == broke("reading_keeps_its_failure")
    }

    expect outcome("update reading set failure_id = null").contains("failing_reading_has_failure")
  })
}

test "a failing reading can only join a failure with its own serial, where none equals none" {
  with_lab((_, rack) => {
    _ = rack.post([hot(1, 90_000), hot(1, 90_000, serial: "S1"), hot(1, 90_000, serial: "S2")])
    serials: List<Text?> = [none, "S1", "S2", "s1"]
    for at, serial in serials {
      for failure_id in 1..=3 {
        expect add_reading(rack.id, 1, failure_id, serial: serial)
          == if failure_id == at + 1 {
            "saved"
          } else {
            broke("new_reading_joins_its_slots_failure")
          }
      }
    }
  })
}

test "a failure only waits behind another, and can't be reviewed until then" {
  with_lab((admin, rack) => {
    _ = rack.post([hot(1, 90_000)])
    expect add_failure(rack.id, 1, is_waiting: true) == "saved"
    expect add_failure(rack.id, 1, is_waiting: true).contains("one_failure_per_board")

    stranded = broke("waiting_failure_has_one_ahead")
    expect add_failure(rack.id, 2, is_waiting: true) == stranded
    expect outcome("update failure set is_waiting = true where id = 1") == stranded

    reviewer = lab.add_person(admin, "bo", :lead).id
    expect outcome("update failure set status = 'closed', reviewer_id = {reviewer} where id = 1")
      == stranded
    expect outcome("update failure set status = 'claimed', reviewer_id = {reviewer} where id = 2")
      .contains("waiting_failure_is_open")
  })
}

test "a claimed failure keeps its reviewer and its routing until it's released" {
  with_lab((admin, rack) => {
    _ = lab.add_rule(admin, "slot = 8", 0, lab.add_queue(admin, "other"))
    bo = lab.add_person(admin, "bo", :lead)
    _ = rack.post([hot(1, 90_000), hot(2, 90_000), hot(3, 90_000)])
    _ = admin.post("/failures/2/claim", "")
    changes: List<sql.Fragment<Migrations>> = [
      "queue_id = 2",
      "rule_id = 1",
      "undecided_rule_ids = array[1]",
      "rules_version = 9",
    ]
    refusal = broke("only_an_open_failure_is_routed")
    for change in changes {
      expect outcome("update failure set {change} where id = 1") == "saved"
      expect outcome("update failure set {change} where id = 2") == refusal

      // Nor can it be moved as it's closed or claimed.
      expect outcome("update failure set {change}, status = 'closed' where id = 2") == refusal
      expect outcome(
        "update failure set {change}, status = 'claimed', reviewer_id = {bo.id} where id = 3"
      ) == refusal
    }

    for status in ["claimed", "closed"] {
      expect outcome("update failure set status = {status}, reviewer_id = {bo.id} where id = 2")
        == broke("claim_keeps_its_reviewer")
    }

    expect outcome("update failure set status = 'open', reviewer_id = null where id = 2") == "saved"
  })
}

test "the database refuses to move a claimed failure, or to change a closed one" {
  with_lab((admin, rack) => {
    _ = lab.add_queue(admin, "other")
    _ = rack.post([hot(1, 90_000), hot(2, 90_000), hot(3, 90_000)])
    _ = admin.post("/failures/2/claim", "")
    _ = admin.post("/failures/3/close", "\{}")
    expect outcome("update failure set queue_id = 2 where id = 1") == "saved"
    expect outcome("update failure set queue_id = 2 where id = 2")
      == broke("only_an_open_failure_is_routed")
    expect outcome("update failure set note = 'x' where id = 3")
      == broke("closed_failure_is_only_reopened")
    expect outcome("update failure set slot = 2 where id = 1").contains("one_failure_per_slot")
  })
}

test "a failure with a serial has a verdict exactly when it's closed, and keeps it" {
  with_lab((admin, rack) => {
    bo = lab.add_person(admin, "bo", :lead)
    _ = rack.post([hot(1, 90_000, serial: "S1")])
    expect outcome("update failure set verdict = 'pass'").contains("only_closed_has_verdict")
    expect outcome("update failure set status = 'closed', reviewer_id = {bo.id}")
      .contains("closed_serial_has_verdict")

    _ = lab.close_as(admin, 1, "scrap")
    expect outcome("update failure set verdict = 'pass'")
      == broke("closed_failure_is_only_reopened")
  })
}

const reopening: Sql = """
  status = 'open', reviewer_id = null, closed_at = null, note = null, verdict = null
  """

test "a closed failure can only be reopened, and not if its verdict was rework or scrap" {
  with_lab((admin, rack) => {
    _ = rack.post(List.filled_by(4, at => hot(at + 1, 90_000)))
    _ = admin.post("/failures/1/close", `{"note":"fine"}`)
    _ = admin.post("/failures/2/close", `{"note":"fine","verdict":"pass"}`)
    _ = lab.close_as(admin, 3, "rework")
    _ = lab.close_as(admin, 4, "scrap")
    refusal = broke("closed_failure_is_only_reopened")
    others: List<sql.Fragment<Migrations>> = [
      "note = 'x'",
      "verdict = 'rework'",
      "status = 'claimed', closed_at = null, note = null, verdict = null",
      "status = 'open', reviewer_id = null, closed_at = null, note = 'x', verdict = null",
      "status = 'open', reviewer_id = null, note = null, verdict = null",
    ]
    for id in 1..=4 {
      for change in others {
        expect outcome("update failure set {change} where id = {id}") == refusal
      }

      for change in new_values() {
        expect outcome("update failure set {reopening}, {change} where id = {id}") == refusal
      }

      expect outcome("update failure set {reopening} where id = {id}")
        == if id <= 2 { "saved" } else { refusal }
    }
  })
}

// ## The lists at the top of database.stet

const source: Str = embed "database.stet"

// The names that begin each item, up to where it says what they are.
fn names_listed() -> List<Text> {
  source.lines().filter_map(line => line.strip_prefix("// - ")).flat_map(item => {
    parts = item.cut(':').0.split_text(", ")
    parts.filter_map(part => Text(try (try part.strip_prefix("`")).strip_suffix("`")))
  })
}

test "database.stet lists the triggers, indexes and named checks that are in force" {
  lab.with_server(() => {
    // This leaves out the library's tables, and whatever Postgres named by itself.
    in_force = test_db.rows("""
      select regexp_replace(name, '^st_rule_(.*)_1$', '\\1') from (
        select tgname, tgrelid from pg_trigger where not tgisinternal
        union select indexrelid::regclass::name, indrelid from pg_index
        union select conname, conrelid from pg_constraint where contype = 'c'
      ) found (name, table_id) join pg_class on pg_class.oid = table_id
      where relnamespace = 'public'::regnamespace and relname !~ '^(st_|acted_once)'
        and name !~ '_(pkey|key|check)$'
      """)
    expect names_listed().sorted() == in_force.filter_map(row => row[0]).sorted()
  })
}
