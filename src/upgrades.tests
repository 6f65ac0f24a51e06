// This build is started on a database that an older one has left.
import keys
import sql
import server/db { Schema }
import server/scenarios { as_user }
import server/test_db
import ./database { Migrations }
import ./lab { TestRack, hot }
import ./main

with scenarios
with keys.Keys, keys.KeyChecks = lab.database_keys()

// The steps before the one whose statement has these words. The library doesn't give a step's name.
fn steps_before(words: Str) -> List<db.Step> {
  statements = Migrations.steps.map(step => step.statement().with_placeholders())
  expect statements.count(statement => statement.contains(words)) == 1
  at = statements.find_where(statement => statement.contains(words)) else panic("one has them")
  copy Migrations.steps[..at]
}

fn without_waiting() -> List<db.Step> { steps_before("add column is_waiting") }
fn without_worsening() -> List<db.Step> { steps_before("closed_failure_keeps_its_values") }
fn without_versions() -> List<db.Step> { steps_before("add column version") }

// Runs a scene on a database that had only run these steps, and had these rows.
fn upgrade_from(older: [db.Step], rows: [Sql], scene: fn()) {
  test_db.run(main.main, older, settings: lab.admin_settings, inserts: rows, scene)
}

// Slot 1's readings had all joined its first failure. Slot 2 only had one product.
const before_failures_waited: Sql = """
  insert into product select name, '\{}' from unnest(array['PSU', 'FAN', 'SSD']) name;
  insert into rack (name, slots) values ('A', 2);
  insert into queue (name) values ('drives');
  insert into rule (name, condition, priority, queue_id) values ('r', 'product = "SSD"', 0, 2);
  insert into failure
    (rack_id, rack, slot, product, out_of_band, queue_id, undecided_rule_ids, rules_version)
  values (1, 'A', 1, 'PSU', array['temp_mc'], 1, array[]::bigint[], 1),
    (1, 'A', 2, 'FAN', array['temp_mc'], 1, array[]::bigint[], 1);
  insert into reading (rack_id, slot, product, temp_mc, out_of_band, failure_id)
  select 1, slot, product, temp_mc, array['temp_mc'], slot
  from (values (1, 'PSU', 1), (2, 'FAN', 2), (1, 'SSD', 3), (1, 'FAN', 4), (1, 'SSD', 5), (1, 'PSU', 6))
    sent (slot, product, temp_mc)
  """

test "an upgrade gives each product that was behind a failure one of its own, in order" {
  upgrade_from(without_waiting(), [before_failures_waited], () => {
    admin = lab.signed_in("admin")
    expect test_db.rows("select failure_id from reading order by id").map(row => row[0])
      == ["1", "2", "3", "4", "3", "1"]

    for (closed, next, product, temp_mc, queue_id) in [(1, 3, "SSD", 3, 2), (3, 4, "FAN", 4, 1)] {
      expect admin.get("/failures/{next}").status() == 404
      expect admin.post("/failures/{closed}/close", "\{}").status() == 200
      failure = admin.get("/failures/{next}")
      expect failure.text_at("product") == product and failure.int_at("temp_mc") == temp_mc
      expect failure.int_at("queue_id") == queue_id
    }
  })
}

// The failure shows its first reading, though a hotter one was logged.
const before_failures_got_worse: Sql = """
  insert into product values ('PSU-1', '\{"temp_mc":\{"min":0,"max":80000}}');
  insert into rack (name, slots) values ('A', 1);
  insert into failure (rack_id, rack, slot, product, temp_mc, out_of_band, queue_id, undecided_rule_ids)
  values (1, 'A', 1, 'PSU-1', 81000, array['temp_mc'], 1, array[]::bigint[]);
  insert into reading (rack_id, slot, product, temp_mc, out_of_band, failure_id)
  select 1, 1, 'PSU-1', temp_mc, array['temp_mc'], 1 from unnest(array[81000, 120000]) temp_mc
  """

test "after an upgrade, a failure goes on from the values that it had" {
  upgrade_from(without_worsening(), [before_failures_got_worse], () => {
    admin = lab.signed_in("admin")
    expect admin.get("/failures/1").int_at("temp_mc") == 81_000
    expect admin.get("/failures/1").int_at("version") == 1
    expect lab.with_key(admin, 1, "A").post([hot(1, 82_000)]).status() == 201
    expect admin.get("/failures/1").int_at("version") == 2
    expect admin.get("/failures/1").int_at("temp_mc") == 82_000
    expect admin.get("/failures/1").json_at("serial") == "null"
    expect admin.get("/readings").json_at("items.2.serial") == "null"
  })
}

// It was closed a year ago, before there were verdicts, by someone who has since left.
const closed_long_ago: Sql = """
  insert into st_member (id, name, login_name, disabled, stamp)
  values ('ann', 'ann', 'ann', true, '');
  update failure
  set status = 'closed', reviewer_id = 'ann', closed_at = now() - interval '1 year', note = 'fine'
  """

test "after an upgrade, a failure that was closed long ago can be reopened" {
  upgrade_from(without_worsening(), [before_failures_got_worse, closed_long_ago], () => {
    admin = lab.signed_in("admin")
    expect admin.get("/failures/1").text_at("note") == "fine"
    reopened = lab.reopen(admin, 1)
    expect reopened.text_at("status") == "open" and reopened.int_at("temp_mc") == 81_000
    expect admin.get("/queues/1/failures").json_at("items") == "[{reopened.body}]"
  })
}

const after_one_serial_failed: Sql = """
  insert into product values ('PSU-1', '\{}');
  insert into rack (name, slots) values ('A', 100);
  insert into failure (rack_id, rack, slot, product, serial, out_of_band, queue_id, undecided_rule_ids)
  select 1, 'A', slot, 'PSU-1', 'UNKNOWN', array['temp_mc'], 1, array[]::bigint[]
  from generate_series(1, 100) slot;
  analyze failure
  """

test "an upgrade makes Postgres forget that all of the failures had one serial" {
  upgrade_from(without_versions(), [after_one_serial_failed], () => {
    expect test_db.rows(
      "select n_distinct::int from pg_stats where tablename = 'failure' and attname = 'serial'"
    ) == [["-1"]]
  })
}

// The rows that the build before receipts saved for rack 1's key, and for the post below.
const before_receipts: Sql = """
  insert into product values ('PSU-1', '\{"temp_mc":\{"min":0,"max":80000}}');
  insert into rack (name, slots) values ('A', 8);
  insert into st_key (id, sum, holder, maker, scopes, name, made, kind)
  values ('1008a910c13f7678',
    decode('98616238befca3f4b493856d6a702eee5a18115ee6e54f6eadd45e0ea5a839a4', 'hex'),
    'tenant:device:1', 'admin', '', 'controller', now(), 'device');
  insert into acted_once (who, key, sum, status, rank, response)
  values ('key:1008a910c13f7678',
    chr(10) || chr(10) || '8dd42b5598830a2093806628147623ad6a3188b8a72e8413792a6cb47ec0d4b7',
    decode('1a26d778b7a73ad94f133d59a74a97f22f850c36a290e29ef490566bfd178bf0', 'hex'), 201, 0,
    decode('6b65707431a920fc4f4e540719dda10885d29fd0481096f7f2b3c1683fbad571ced1e8e0b49a8a6a03'
      || 'b2edeeec463f0c2006964a4539c5b5a2cec8f2a36b11246eb43ef912d0752e7c7085b081a08efd83d982'
      || 'a0766aa53c5f3e81b28c4a7a5d85', 'hex'))
  """

test "a retry with the same key isn't logged again after an upgrade" {
  upgrade_from(without_versions(), [before_receipts], () => {
    client =
      as_user("rack A").with_header("authorization", "Bearer [REDACTED]")
    rack = TestRack { id: 1, key_id: "1008a910c13f7678", client }.under("p1")
    again = rack.post([`{"slot":1,"product":"PSU-1","serial":"S1","temp_mc":50000}`])
    expect again.status() == 201 and again.body == `{"logged":1,"failing":0,"refused":[]}`
    expect test_db.rows("select id from reading").is_empty()
  })
}

// A change to how a post is written as JSON would have every rack's last day of posts logged again.
const saved_receipt: Sql = """
  insert into product values ('PSU-1', '\{"temp_mc":\{"min":0,"max":80000}}');
  insert into rack (name, slots) values ('A', 8);
  insert into receipt (rack_id, post, reply) values (1,
    sha256('\{"header":"p1","post":\{"readings":[\{"slot":1,"product":"PSU-1","serial":"S1","temp_mc":0}]}}'),
    '\{"logged":1,"failing":0,"refused":[]}')
  """

test "a receipt that an earlier build saved answers a repeat with any key" {
  upgrade_from(Migrations.steps, [saved_receipt], () => {
    again = lab.with_key(lab.signed_in("admin"), 1, "A").under("p1").post([hot(1, 0, serial: "S1")])
    expect again.status() == 201 and again.body == `{"logged":1,"failing":0,"refused":[]}`
    expect test_db.rows("select id from reading").is_empty()
  })
}
