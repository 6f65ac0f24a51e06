// A slot has one failure in a queue at a time, and its others wait in line, oldest first. A new
// failure gets its place from `worsening.openers`, and this moves the line on, or adds one back.
import error
import server/db { Tx }
import ../access
import ./failure_rows { load_failure, unclosed_in }
import ./rerouting { request_rerouting }
import ./rulebooks { load_rulebook }
import ./worsening { StoredFailure, openers }

// Call this once a failure has been closed. The oldest that was waiting for its slot joins a queue.
pub fn open_successor(edit tx: Tx, closed_id: Int) {
  failures = access.failures_for_dispatch()
  next = tx.one<StoredFailure>("""
    select * from {failures}
    where status <> 'closed' and (rack_id, slot)
      = (select closed.rack_id, closed.slot from {failures} closed where closed.id = {closed_id})
    order by id limit 1
    """)
    else return

  tx.must_change("update {failures} set is_waiting = false where id = {next.id}")
  route_again(edit tx, next)
}

// Takes back a failure's close. It gets the place in its slot that a new failure would, and is
// routed again, since the rules may have changed, and so may its values while it was claimed.
pub fn reopen(edit tx: Tx, id: Int) {
  claim before route_again(_, routed) { load_failure(_, id) returned routed }
  claim if succeeds { route_again returned _ }

  failures = access.failures_for_dispatch()
  failure = load_failure(edit tx, id)
  existing = unclosed_in(edit tx, failure.shown.facts.rack_id, [failure.shown])
  [opener] = openers([failure.shown], existing) else fail error.conflict(
    "its slot has an unclosed failure with the same product and serial",
    code: "has_unclosed_failure",
  )

  // It waits first, even for a free slot. If a post has just taken the slot, that write conflicts
  // with what the post read, so this is run again. Taking the slot would be refused as a duplicate.
  tx.must_change("""
    update {failures}
    set status = 'open', reviewer_id = null, closed_at = null, note = null, verdict = null,
      is_waiting = true
    where id = {id}
    """)
  if not opener.is_waiting {
    tx.must_change("update {failures} set is_waiting = false where id = {id}")
  }

  route_again(edit tx, failure)
}

// Routes an open failure by the present rules, at once.
fn route_again(edit tx: Tx, failure: StoredFailure) {
  routed = load_rulebook(edit tx).parsed().route(failure.shown.facts)
  tx.save(access.failures_for_dispatch(), failure, StoredFailure { ..failure, routed })
  request_rerouting(edit tx)
}
