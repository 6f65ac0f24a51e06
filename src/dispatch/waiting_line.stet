// A slot has one failure in a queue at a time, and its others wait in line, oldest first. A new
// failure gets its place from `worsening.openers`, and this moves the line on, or adds one back.
import error
import sql { Row }
import server/db { Tx }
import server/row
import ../access
import ../conditions { Facts }
import ../routing
import ./failure_rows { unclosed_in }
import ./rerouting { request_rerouting }
import ./rulebooks { load_rulebook }
import ./worsening { Breach, openers }

// Call this once a failure has been closed. The oldest that was waiting for its slot joins a queue.
pub fn open_successor(edit tx: Tx, closed_id: Int) {
  failures = access.failures_for_dispatch()
  next = tx.one<OpenFailure>("""
    select * from {failures}
    where status <> 'closed' and (rack_id, slot)
      = (select closed.rack_id, closed.slot from {failures} closed where closed.id = {closed_id})
    order by id limit 1
    """)
    else return

  tx.must_change("update {failures} set is_waiting = false where id = {next.id}")
  route_again(edit tx, next)
}

// Takes back a failure's close. It gets the place in its slot that a new failure would, and is
// routed again, since the rules may have changed, and so may its values while it was claimed.
pub fn reopen(edit tx: Tx, id: Int) {
  claim if succeeds {
    any route_again(_, routed) returned _ { routed.id == id }
  }

  failures = access.failures_for_dispatch()
  shown = row.required(tx.one<Breach>("select * from {failures} where id = {id}"))
  existing = unclosed_in(edit tx, shown.facts.rack_id, [shown])
  [opener] = openers([shown], existing) else fail error.conflict(
    "its slot has an unclosed failure with the same product and serial",
    code: "has_unclosed_failure",
  )

  // It waits first, even for a free slot. If a post has just taken the slot, that write conflicts
  // with what the post read, so this is run again. Taking the slot would be refused as a duplicate.
  tx.must_change("""
    update {failures}
    set status = 'open', reviewer_id = null, closed_at = null, note = null, verdict = null,
      is_waiting = true
    where id = {id}
    """)
  if not opener.is_waiting {
    tx.must_change("update {failures} set is_waiting = false where id = {id}")
  }

  route_again(edit tx, OpenFailure { id, facts: shown.facts })
}

data OpenFailure is Row { id: Int, facts: Facts }

fn route_again(edit tx: Tx, failure: OpenFailure) {
  rulebook = load_rulebook(edit tx)
  routed = routing.route(rulebook.rules(), failure.facts)
  tx.must_change("""
    update {access.failures_for_dispatch()}
    set queue_id = {routed.queue_id}, rule_id = {routed.rule_id},
      undecided_rule_ids = {routed.undecided_rule_ids}::bigint[], rules_version = {rulebook.version}
    where id = {failure.id}
    """)
  request_rerouting(edit tx)
}
