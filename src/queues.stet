// The queues that failures wait in, and the reviewers who are on each.
import error
import json { Json }
import sql { Row }
import server/db { Page, Tx }
import server/http { Created }
import server/owned
import server/row_ids { Id }
import server/verbs { Verbs }
import ./access { Lead, Person, Queues }
import ./dispatch/rerouting
import ./names { Name }

pub fn add_routes(edit router: http.Router<Text>) {
  router.read("GET /queues", list_queues)
  router.change("POST /queues", add_queue)
  router.query("GET /queues/:id/reviewers", list_reviewers)
  router.change("PUT /queues/:id/reviewers/:person_id", add_reviewer)
  router.change("DELETE /queues/:id/reviewers/:person_id", remove_reviewer)
}

pub data Queue is Json, Row { id: Id<Queues>, name: Text }

fn list_queues(person: Person, paging: owned.Wanted<100>) -> Page<Queue> {
  db.page<Queue>(access.queues(person), "id", paging.page())
}

data NewQueue is Json { name: Name }

fn add_queue(lead: Lead, edit tx: Tx, new: NewQueue) -> Created<Queue> {
  added = tx.execute_one<Queue>("""
    insert into {access.queues_to_edit(lead)} (name) values ({new.name})
    on conflict (name) do nothing returning *
    """)
  Created(added else fail error.conflict("a queue has that name", code: "name_taken"))
}

data Reviewer is Json, Row { person_id: Text }

fn list_reviewers(lead: Lead, edit tx: Tx, id: Int, paging: owned.Wanted<100>) -> Page<Reviewer> {
  queue = error.found(tx.find<Queue>(access.queues_to_edit(lead), id))
  rows = access.reviewers_to_edit(lead).where("queue_id = {queue.id}")
  tx.page<Reviewer>(rows, "person_id", paging.page())
}

// If there's no such person, the foreign key refuses the row with 409.
fn add_reviewer(lead: Lead, edit tx: Tx, id: Int, person_id: Str) {
  queue = error.found(tx.find<Queue>(access.queues_to_edit(lead), id))
  tx.execute("""
    insert into {access.reviewers_to_edit(lead)} (queue_id, person_id) values ({queue.id}, {person_id})
    on conflict (queue_id, person_id) do nothing
    """)
}

fn remove_reviewer(lead: Lead, edit tx: Tx, id: Int, person_id: Str) {
  tx.must_change(
    "delete from {access.reviewers_to_edit(lead)} where queue_id = {id} and person_id = {person_id}"
  )
  rerouting.release_all(edit tx, access.claims_in(lead, person_id, id))
}
