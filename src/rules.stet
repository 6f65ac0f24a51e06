// Leads save the rules that route failures.
import error
import json { Json }
import sql { Row }
import server/db { Page, Tx }
import server/http { Created }
import server/owned
import server/row
import server/row_ids { Id }
import server/verbs { Verbs }
import ./access { Lead, Person, Rules }
import ./conditions
import ./dispatch/rulebooks
import ./names { Name }
import ./queues { Queue }

pub fn add_routes(edit router: http.Router<Text>) {
  router.read("GET /rules", list_rules)
  router.read("GET /rules/:id", show_rule)
  router.change("POST /rules", add_rule)
  router.change("PUT /rules/:id", edit_rule)
  router.change("DELETE /rules/:id", delete_rule)
}

// Every rule is tried on each new failure, so these bound the work that one post can cause.
const max_rules = 200
type Condition = Text where it.size <= 1_000, "can't be over 1,000 bytes"

// A deleted rule is kept, because failures' records may name it.
data SavedRule is Json, Row {
  id: Id<Rules>,
  name: Text,
  condition: Text,
  priority: Int,
  queue_id: Int,
  deleted: Bool,
}

// Oldest first.
fn list_rules(person: Person, paging: owned.Wanted<100>) -> Page<SavedRule> {
  db.page<SavedRule>(access.rules(person).where("not deleted"), "id", paging.page())
}

fn show_rule(person: Person, id: Int) -> SavedRule {
  error.found(db.find<SavedRule>(access.rules(person), id))
}

data NewRule is Json { name: Name, condition: Condition, priority: Int, queue_id: Int }

fn check_rule(lead: Lead, edit tx: Tx, new: NewRule) {
  _ = conditions.parse(new.condition) catch e { fail error.with_field(e, "condition") }
  queue = tx.find<Queue>(access.queues_to_edit(lead), new.queue_id)
  _ = error.check_field("queue_id", queue, "isn't a queue")
}

fn add_rule(lead: Lead, edit tx: Tx, new: NewRule) -> Created<SavedRule> {
  check_rule(lead, edit tx, new)
  rules = rulebooks.rules_to_change(lead, edit tx)
  if row.required(tx.one<Int>("select count(*) from {rules} where not deleted")) >= max_rules {
    fail error.conflict("there can't be more than {max_rules} rules", code: "too_many_rules")
  }

  Created(row.required(tx.execute_one<SavedRule>("""
    insert into {rules} (name, condition, priority, queue_id)
    values ({new.name}, {new.condition}, {new.priority}, {new.queue_id}) returning *
    """)))
}

// The rule keeps its id, and so its age.
fn edit_rule(lead: Lead, edit tx: Tx, id: Int, new: NewRule) -> SavedRule {
  check_rule(lead, edit tx, new)
  rules = rulebooks.rules_to_change(lead, edit tx)
  error.found(tx.execute_one<SavedRule>("""
    update {rules}
    set name = {new.name}, condition = {new.condition}, priority = {new.priority},
      queue_id = {new.queue_id}
    where id = {id} and not deleted returning *
    """))
}

fn delete_rule(lead: Lead, edit tx: Tx, id: Int) {
  rules = rulebooks.rules_to_change(lead, edit tx)
  tx.must_change("update {rules} set deleted = true where id = {id} and not deleted")
}
