// Each of these holds one transaction between its reads and its write, while another request is
// made. A simulation seldom finds those orders, since a scene takes so long to set up.
import keys
import sql
import tasks
import server/db
import server/scenarios { Reply, wait }
import server/test_db
import ./lab { hot, queues_of, rule_json, with_lab }

with scenarios
with keys.Keys, keys.KeyChecks = lab.database_keys()

// The first statement that writes a failure or a reading waits for the test's lock.
const set_trap: Sql = """
  do $do$ begin
    create sequence writes;
    create function hold() returns trigger language plpgsql as $$ begin
      if nextval('writes') = 1 then perform pg_advisory_xact_lock(7); end if;
      return null;
    end $$;
    create trigger hold before insert or update on failure execute function hold();
    create trigger hold before insert or update on reading execute function hold();
  end $do$
  """

// Holds the first write that `held` causes, until `meanwhile` and any re-routing have had time to
// finish. Returns their replies, once things have settled.
fn overlap(held: concurrent fn() -> Reply, meanwhile: concurrent fn() -> Reply) -> (Reply, Reply) {
  with db.Pool = db.new_pool(), db.Db = test_db.of_scene() {
    _ = db.execute("{set_trap}")
    replies = tasks.map_index(3, at => match at {
      0 => {
        wait(1s)
        some(held())
      }
      1 => {
        wait(2s)
        expect test_db.rows("select 1 from pg_locks where objid = 7 and not granted").size > 0
        some(meanwhile())
      }
      else => {
        var unused = 0
        db.long_snapshot(edit unused, (tx, _) => {
          _ = tx.one<Int>("select 1 from pg_advisory_xact_lock(7)")
          _ = tasks.sleep(4s)
        })

        none
      }
    })

    wait(5s)
    [some(first), some(second), _] = replies else panic("both requests are answered")
    (first, second)
  }
}

test "a failure that's opened by the old rules, after re-routing has finished, still follows" {
  with_lab((admin, rack) => {
    thermal = lab.add_queue(admin, "thermal")
    (post, rule) = overlap(
      () => rack.post([hot(1, 90_000)]),
      () => admin.post("/rules", rule_json("true", 0, thermal)),
    )
    expect post.status() == 201 and rule.status() == 201
    expect test_db.rows("select queue_id from failure") == [["{thermal}"]]
  })
}

test "a failure that's claimed while the job is about to move it stays where it was claimed" {
  with_lab((admin, rack) => {
    thermal = lab.add_queue(admin, "thermal")
    _ = rack.post([hot(1, 90_000), hot(2, 90_000)])
    (rule, claimed) = overlap(
      () => admin.post("/rules", rule_json("true", 0, thermal)),
      () => admin.post("/failures/1/claim", ""),
    )
    expect rule.status() == 201 and claimed.int_at("queue_id") == 1
    expect queues_of(admin, [1, 2]) == [1, thermal]
  })
}

test "another product that fails as its slot's failure is closed gets one of its own" {
  is_post_held = each(true, false)
  with_lab((admin, rack) => {
    _ = rack.post([hot(1, 90_000)])
    replies = if is_post_held {
      overlap(
        () => rack.post([hot(1, 91_000, "FAN")]),
        () => admin.post("/failures/1/close", "\{}"),
      )
    } else {
      overlap(
        () => admin.post("/failures/1/close", "\{}"),
        () => rack.post([hot(1, 91_000, "FAN")]),
      )
    }

    expect [replies.0.status(), replies.1.status()].sorted() == [200, 201]
    failure_id = admin.get("/readings").int_at("items.0.failure_id")
    failure = admin.get("/failures/{failure_id}")
    expect failure.text_at("product") == "FAN" and failure.text_at("status") == "open"
  })
}

type Loss = taken_off | demoted | disabled

test "someone who loses a queue as they claim in it isn't left holding the failure" {
  loss = each(Loss.all)
  with_lab((admin, rack) => {
    ann = if loss == :demoted {
      lab.add_person(admin, "ann", :lead)
    } else {
      lab.add_reviewer(admin, "ann", 1)
    }

    _ = rack.post([hot(1, 90_000)])
    (_, change) = overlap(
      () => ann.client.post("/failures/1/claim", ""),
      () => match loss {
        :taken_off => admin.delete("/queues/1/reviewers/{ann.id}")
        :demoted => admin.put("/people/{ann.id}/access", `{"role":"reviewer","disabled":false}`)
        :disabled => admin.put("/people/{ann.id}/access", `{"role":"reviewer","disabled":true}`)
      },
    )

    expect change.status() == 204
    expect admin.get("/failures/1").text_at("status") == "open"
  })
}
