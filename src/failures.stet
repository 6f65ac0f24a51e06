// Reviewers work through the failures in their queues.
import error
import json { Json }
import sql { Row }
import server/db
import server/http
import server/row_ids { Id }
import server/verbs { Verbs }
import ./access { Failures, Person }
import ./bands { Measure }

pub fn add_routes(edit router: http.Router<Text>) { router.read("GET /failures/:id", show_failure) }

pub type Status = open | claimed | closed
pub Status is Json
pub Status is Row

// The measures are those of the reading that opened it.
pub data Failure is Row {
  id: Id<Failures>,
  rack_id: Int,
  rack: Text,
  slot: Int,
  product: Text,
  temp_mc: Int?,
  current_ma: Int?,
  voltage_mv: Int?,
  cycles: Int?,
  out_of_band: List<Measure>,
  opened_at: Moment,
  queue_id: Int,
  rule_id: Int?,
  undecided_rule_ids: List<Int>,
  status: Status,
}

pub Failure is Json { writes_null = true }

fn show_failure(person: Person, id: Int) -> Failure {
  error.found(db.find<Failure>(access.failures(person), id))
}
