// A lead keeps changing the rules during a post that's slow on every try, as in a busy lab.
import keys
import sql
import tasks
import server/db
import server/scenarios { Reply, becomes_true, wait }
import server/test_db
import ./lab { hot, rule_json, with_lab }

with scenarios
with keys.Keys, keys.KeyChecks = lab.database_keys()

// A row at 95 °C waits for `lab.hold_writes`, if it's written to a table that's listed as slow.
// The job's writes aren't serializable, so they don't wait.
const set_trap: Sql = """
  do $do$ begin
    create table slow (name text);
    create function hold() returns trigger language plpgsql as $$ begin
      if new.temp_mc = 95000 and tg_table_name in (select name from slow)
        and current_setting('transaction_isolation') = 'serializable'
      then perform pg_advisory_xact_lock(7); end if;
      return new;
    end $$;
    create trigger hold before insert on failure for each row execute function hold();
    create trigger hold before insert on reading for each row execute function hold();
  end $do$
  """

// Holds writes for 3 s. Returns whether a post came to wait, and if so calls `meanwhile`.
fn hold_a_try(meanwhile: concurrent fn()) -> Bool {
  tasks.map_index(2, at => {
    if at == 0 {
      lab.hold_writes(3s)
      return false
    }

    wait(1s)
    if not lab.is_a_write_held() { return false }

    meanwhile()

    // As other racks' posts do. A post only loses for what it has read if its writes are read too.
    _ = db.serializable(tx => tx.all<Int>("select id from failure"))
    true
  })[1]
}

// Posts S1 at 95 °C. Each try is held as it writes this table, while `change` is made and routed.
// That's given the number of earlier tries.
fn post_slowly(rack: lab.TestRack, table_name: Str, change: concurrent fn(Int)) -> Reply {
  with db.Pool = db.new_pool(), db.Db = test_db.of_scene() {
    _ = db.execute("{set_trap}")
    _ = db.execute("insert into slow values ({table_name})")
    replies = tasks.map_index(2, at => {
      if at == 0 {
        wait(500ms)
        return some(rack.post([hot(1, 95_000, serial: "S1")]))
      }

      for earlier_tries in 0..20 {
        if not hold_a_try(() => change(earlier_tries)) { break }
      }

      none
    })

    replies[0] else panic("the post is answered")
  }
}

test "a slow post is logged, though a rule is edited during every try" {
  with_lab((admin, rack) => {
    thermal = lab.add_queue(admin, "thermal")
    rule = lab.add_rule(admin, "temp_mc > 85000", 0, 1)
    _ = rack.post([hot(1, 81_000, serial: "S1")])
    posted = post_slowly(rack, "failure", round => {
      _ = admin.put("/rules/{rule}", rule_json("temp_mc > {80_500 - round}", 0, thermal))
    })

    expect posted.status() == 201 and admin.get("/readings").int_at("items.size") == 2
    expect becomes_true(5s, () => lab.queues_of(admin, [1]) == [thermal])
  })
}

type Change = added | edited | deleted
type SlotState = sound | open | claimed | has_another_board

test "no change to the rules makes a post run again, and its failure follows the change" {
  set_time_limit(120s)
  (change, state) = (each(Change.all), each(SlotState.all))
  table_name = each("failure", "reading")
  with_lab((admin, rack) => {
    (before, after) = (lab.add_queue(admin, "before"), lab.add_queue(admin, "after"))
    _ = lab.add_rule(admin, "true", 0, after)
    rule = lab.add_rule(admin, "true", 1, before)

    // A neighbor gives the job something else to route in the same rack.
    _ = rack.post([hot(2, 81_000)])
    match state {
      :sound => {}
      :open | :claimed => _ = rack.post([hot(1, 81_000, serial: "S1")])
      :has_another_board => _ = rack.post([hot(1, 81_000, serial: "S2")])
    }

    if state == :claimed { _ = admin.post("/failures/2/claim", "") }
    posted = post_slowly(rack, table_name, earlier_tries => {
      expect earlier_tries == 0
      reply = match change {
        :added => admin.post("/rules", rule_json("true", 2, after))
        :edited => admin.put("/rules/{rule}", rule_json("true", 1, after))
        :deleted => admin.delete("/rules/{rule}")
      }

      expect reply.status() < 300
    })

    expect posted.status() == 201
    wait(5s)
    expect test_db.rows("select temp_mc, queue_id from failure where serial = 'S1'")
      == [["95000", "{if state == :claimed { before } else { after }}"]]
    expect lab.queues_of(admin, [1]) == [after]
  })
}
