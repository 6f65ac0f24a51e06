// Reviewers work through the failures in their queues, and a lead can take a close back.
import error
import json { Json }
import sql { Row }
import server/db { Tx }
import server/http
import server/row
import server/row_ids { Id }
import server/verbs { Verbs }
import ./access { Failures, Lead, Person }
import ./bands { Measure }
import ./dispatch/rerouting
import ./dispatch/rulebooks
import ./dispatch/waiting_line
import ./review { Refusal, Review, Status, Step, Verdict }

pub fn add_routes(edit router: http.Router<Text>) {
  router.read("GET /failures/:id", show_failure)
  router.change("POST /failures/:id/claim", claim_failure)
  router.change("POST /failures/:id/release", release_failure)
  router.with(rulebooks.may_route, group => {
    group.change("POST /failures/:id/close", close_failure)
    group.change("POST /failures/:id/reopen", reopen_failure)
  })
}

// Each measure is the worst of its readings', so they may come from different ones.
pub data Failure is Row {
  id: Id<Failures>,
  rack_id: Int,
  rack: Text,
  slot: Int,
  product: Text,
  serial: Text?,
  temp_mc: Int?,
  current_ma: Int?,
  voltage_mv: Int?,
  cycles: Int?,
  out_of_band: List<Measure>,
  opened_at: Moment,
  queue_id: Int,
  rule_id: Int?,
  undecided_rule_ids: List<Int>,
  status: Status,
  reviewer_id: Text?,
  closed_at: Moment?,
  note: Text?,
  verdict: Verdict?,
  version: Int,  // It goes up when the values or `out_of_band` change, or the failure is reopened.
}

pub Failure is Json { writes_null = true }

fn show_failure(person: Person, id: Int) -> Failure {
  error.found(db.find<Failure>(access.failures(person), id))
}

fn claim_failure(person: Person, edit tx: Tx, id: Int) -> Failure {
  take_step(person, edit tx, id, :claiming)
}

fn release_failure(person: Person, edit tx: Tx, id: Int) -> Failure {
  take_step(person, edit tx, id, :releasing)
}

type Note = Text where it.char_count() <= 2_000, "can't be over 2,000 characters"

// `version` is the one that was judged.
data Decision is Json { note: Note? = none, verdict: Verdict? = none, version: Int? = none }

fn close_failure(person: Person, edit tx: Tx, id: Int, decision: Decision) -> Failure {
  take_step(person, edit tx, id, :closing, decision)
}

// The only way for a person to change a failure that isn't closed.
fn take_step(
  person: Person,
  edit tx: Tx,
  id: Int,
  step: Step,
  decision: Decision = Decision {},
) -> Failure {
  claim before Review.after(_, asked, actor) { asked == step and actor.id == person.id }
  claim if succeeds { Review.after returned _ }
  claim if succeeds and step == :releasing {
    any rerouting.reroute_later(_, ids) returned _ { ids.has(id) }
  }

  claim if succeeds and step == :closing { waiting_line.open_successor(_, id) returned _ }

  // The harm: a verdict is given on values that its reviewer hasn't seen.
  claim if succeeds and decision.version is some(judged) {
    any db.Tx.find<Failure>(_, _, _) returned some(found) { found.version == judged }
  }

  failures = access.failures_to_review(person)
  failure = error.found(tx.find<Failure>(failures, id))
  before = Review { status: failure.status, reviewer_id: failure.reviewer_id }
  next = before.after(step, access.actor(person)) catch refusal { fail error_for(refusal) }
  if step == :closing and failure.serial is not none {
    _ = error.check_field("verdict", decision.verdict, "is needed for a failure with a serial")
  }

  if decision.version is some(judged) and judged != failure.version {
    fail error.conflict("it has changed since that version", code: "changed")
  }

  saved = row.required(tx.execute_one<Failure>("""
    update {failures}
    set status = {next.status}, reviewer_id = {next.reviewer_id}, note = {decision.note},
      verdict = {decision.verdict}, closed_at = case when {next.status == :closed} then now() end
    where id = {id} returning *
    """))

  match next.status {
    :open => rerouting.reroute_later(edit tx, [id])
    :claimed => {}
    :closed => waiting_line.open_successor(edit tx, id)
  }

  saved
}

// The only way for a closed failure to change.
fn reopen_failure(lead: Lead, edit tx: Tx, id: Int) -> Failure {
  // It's judged by the status and the verdict that were loaded in this transaction.
  claim before waiting_line.reopen(_, reopened) {
    reopened == id and any db.Tx.find<Failure>(_, _, _) returned some(found) {
      review.check_reopening(found.status, found.verdict) returned _
    }
  }

  claim if succeeds { waiting_line.reopen returned _ }

  failures = access.every_failure(lead)
  failure = error.found(tx.find<Failure>(failures, id))
  review.check_reopening(failure.status, failure.verdict) catch refusal { fail error_for(refusal) }
  waiting_line.reopen(edit tx, id)
  row.required(tx.find<Failure>(failures, id))
}

fn error_for(refusal: Refusal) -> error.Error {
  match refusal {
    :already_closed => error.conflict("it has been closed", code: "already_closed")
    :claimed_by_another => error.conflict("someone else has claimed it", code: "claimed_by_another")
    :not_claimed => error.conflict("nobody has claimed it", code: "not_claimed")
    :not_closed => error.conflict("it isn't closed", code: "not_closed")
    :final_verdict => error.conflict("a rework or scrap verdict is final", code: "final_verdict")
  }
}
