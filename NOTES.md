# Notes

## Open questions about the spec
- **Which reading routes a slot that keeps failing?** The first. Later failing readings of that
  product are attached to its failure without moving it or showing in its record. So with a band up
  to 80 °C, a board that warms through 81 °C to 120 °C is never taken by the spec's own rule for
  `temp_mc > 85000`. The alternative is to route an open failure again by its latest reading.
- **Should one bad reading cost the whole post?** It does. If one slot names a product with no band,
  or isn't the rack's, nothing is logged, and the rack's other slots can fail unseen until someone
  notices its errors. The alternative is to log the rest, and list the refused ones in the reply.
- **Should a silent sensor fail its slot?** It doesn't, even if the reading has no measures at all.
  The alternative is to fail a reading that lacks a measure which its band has bounds for.
- **Is another board of the same product a new failure?** No, since a reading has no serial number.
  If one is loaded while the slot's failure is unclosed, its failing readings join that failure and
  are closed with it. It only gets its own if it fails again after that.
- **May a failure be claimed while it's waiting to be routed again?** Yes, and it then stays in the old
  queue. That's a moment in a small lab, but 200,000 open failures took over a minute. The
  alternative is to route a failure as it's claimed, and refuse the claim if it moves.
- **May a reviewer read the readings behind another queue's failures?** Yes. Anyone who's signed in
  can read every reading, rule, product and rack.
- **Are cycles in milli-units too?** `cycles` is kept as the whole number that the rack sends. Racks,
  bands and rules only have to agree on the unit.
- **When is a field missing?** When a rack leaves a measure out of a reading, or sends null. A missing
  measure is neither below nor above its band. A rule that names a field that doesn't exist is
  refused when it's saved.
- **Is a higher priority a larger number?** Yes.
- **Who says which product is in a slot?** The rack, in each reading. If the product has no band, the
  whole post is refused, so a lead has to set the band before the run starts.
- **May a manager edit rules?** Yes. Roles are ranked, so a manager may do all that a lead may.

## What must always hold
1. A reading fails exactly when one of its measures is below the band's lower bound or above its
   upper bound. A value on a bound passes.
2. No failure is lost or reviewed twice over: each failing slot is in exactly one queue.
3. A failure goes to the queue of the highest-priority rule that matches it, with ties going to the
   oldest rule, or to the default queue if none matches. When the rules change, open failures follow.
4. A rule that can't decide a failure never takes it, and the failure's record names that rule.
5. A failure that I've claimed stays mine until it's released, and stays in its queue, however the rules change.
6. A rack can only write readings for its own slots.

## Other rules
- A post is logged whole or not at all. A slot outside 1 to the rack's `slots` gets 403.
- A rack's key works until it's revoked, even if the admin who made it is disabled, demoted or given
  a new password.
- A reading's time is when the server logged it.
- A new band applies to later readings only. It needs bounds for at least one measure.
- A failure stays until someone closes it, even if its slot recovers. The slot's next failing reading
  after that opens a new one.
- If another product fails in a slot that has an unclosed failure, it gets a failure of its own, which
  waits until the earlier ones are closed. Meanwhile its readings name it, but it's in no queue and
  gets 404. Its `opened_at` is when the product first failed.
- Adding or deleting a rule re-routes open failures too.
- An edited rule keeps its age. A deleted one can still be read by its id, since records name it.
- A rule is undecided only if its answer hangs on the missing field, so `cycles > 5 or slot = 1`
  matches slot 1 without `cycles`. A rule can't test for null.
- A failure names every undecided rule, even one below the rule that took it.
- `contains`, `starts_with` and `like` ignore the case of ASCII letters, and `=` doesn't.
- An open failure can be closed without a claim.
- A claim can be released by its reviewer, or by a lead or above. It's also released when its reviewer
  is taken off the queue, is disabled, or gets a role that can't reach it. It's then routed again.
- A search leaves out closed failures unless it has `include_closed=true`, even `status = 'closed'`.
- A queue is listed oldest first unless it's sorted, and missing values sort last either way.
- A backlog is a queue's open and claimed failures. Its sheet is read in batches, so a failure that
  arrives or leaves during the download may or may not be in it.
- An admin can't change their own role or disable themselves, nor set an admin's password without
  demoting them first.
- People, racks, products, queues, readings and failures are never deleted.
- Limits: 200 rules of 1,000 bytes each, 10,000 slots in a rack, 1,000 readings in a post, 50 terms
  and 10 seconds for a search, 100 characters in a name (64 bytes in a person's) and 2,000 in a note.
