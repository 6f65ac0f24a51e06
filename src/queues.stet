// The queues that failures wait in.
import json { Json }
import sql { Row }
import server/db { Page }
import server/http
import server/owned
import server/row_ids { Id }
import server/verbs { Verbs }
import ./access { Person, Queues }

pub fn add_routes(edit router: http.Router<Text>) { router.read("GET /queues", list_queues) }

data Queue is Json, Row { id: Id<Queues>, name: Text }

fn list_queues(person: Person, paging: owned.Wanted<100>) -> Page<Queue> {
  db.page<Queue>(access.queues(person), "id", paging.page())
}
