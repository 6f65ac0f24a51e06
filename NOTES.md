# Notes

## Open questions about the spec
None.

## What must always hold
1. A reading fails exactly when one of its measures is below the band's lower bound or above its
   upper bound. A value on a bound passes.
2. No failure is lost or reviewed twice over: each failing slot is in exactly one queue.
3. A failure goes to the queue of the highest-priority rule that matches it, with ties going to the
   oldest rule, or to the default queue if none matches. When the rules change, open failures follow.
4. A rule that can't decide a failure never takes it, and the failure's record names that rule.
5. A failure that I've claimed stays mine until it's released, and stays in its queue, however the
   rules change and however much worse it gets.
6. A rack can only write readings for its own slots.
7. An unclosed failure shows the worst of its readings, and if it's open, it goes where the rules send
   those values.
8. A failing reading is never lost because another reading's product has no band.
9. A board is never `clear` while it has an unclosed failure, once it's been scrapped, or after a
   `rework` verdict until it's been repaired and has passed again.
10. A failure never has another board's readings or values.
11. A rack needn't send serials, and its failures then need no verdict.
12. Once a failure has been reopened, its board isn't `clear` until that failure has been closed again.
13. A `rework` or `scrap` verdict is never undone.
14. Editing the rules never costs a rack its readings.
15. A close that names a `version` never closes a failure that has changed since.
16. A post that its rack repeats within 24 hours, under the same `Idempotency-Key`, is never logged twice.

## Other rules
- The rack says which product is in a slot, in each reading.
- A post leaves out the readings whose product has no band, and logs the rest, all together or not at
  all. It gets 201. `logged` and `failing` count what was logged, and `refused` has the `index` (from
  0), `slot` and `product` of each reading left out, in the order sent.
- A post is refused whole with 400 if it's malformed, or if it has readings and none has a band. It's
  refused whole with 403 if a slot is outside 1 to the rack's `slots`, whatever products it names.
- A product's name that's empty, is over 100 characters or has a NUL makes a post malformed. So does a
  serial that's over 100 characters or has a NUL, even in a reading that would be left out.
- A serial is compared exactly, so case and spaces count. One that's null or empty is none. A reading's
  or a failure's never changes, and those from before there were serials have none.
- A measure is missing if a rack leaves it out of a reading, or sends null. It's then neither below nor
  above its band, so a silent sensor doesn't fail its slot, even if the reading has no measures at all.
- `cycles` is kept as the whole number that the rack sends. Racks, bands and rules only have to agree
  on the unit.
- A rack's key works until it's revoked, even if the admin who made it is disabled, demoted or given
  a new password.
- Two posts are the same if they have the same readings in the same order, however their JSON is laid
  out. A repeat gets the first reply even if its key has used that header for a different post.
- The 24 hours run from when a post was logged. But a key that has had its reply goes on getting it
  for 24 hours from the first time that it did.
- A post from before the upgrade that added `version` is only known again with the key that sent it.
- A reading's time is when the server logged it.
- A new band applies to later readings only. It needs bounds for at least one measure.
- A failure starts from its first failing reading. Its later failing readings count in the order sent,
  also within one post, and passing readings change nothing.
- For each measure, a new value replaces the failure's if the failure has none, or if it lies further
  outside the product's present band. Distance is from the nearer bound, and is zero inside the band
  or without bounds. On a tie the failure's value stays, and a missing value replaces nothing.
- So a failure's values may come from different readings. Its record, searches, sorts, the sheet and
  the rules all use them. Its `out_of_band` names every measure that any of its readings had out of
  band, in the order `temp_mc`, `current_ma`, `voltage_mv`, `cycles`.
- An open failure whose values change is routed again at once, and keeps its id and `opened_at`. A
  claimed one shows the new values, but keeps its reviewer, queue, `rule_id` and `undecided_rule_ids`
  until it's released. A closed one only changes by being reopened.
- When two of a rack's posts overlap and change the same failures, a failure may wait for re-routing.
  Its values are saved at once.
- A failure that was saved before failures could get worse goes on from the values that it had.
- A whole rack getting worse in a busy lab doesn't get its posts refused, nor anyone's claim or close.
- A failing reading joins its slot's unclosed failure only if the product and the serial are the same,
  where none equals none. A board that fails in two slots has a failure in each.
- A failure stays until someone closes it, even if its slot recovers. The slot's next failing reading
  after that opens a new one.
- If another product or serial fails in a slot that has an unclosed failure, it gets a failure of its
  own, which waits. Meanwhile its readings and its board name it, but it's in no queue, and gets 404
  for anything but a reopen. It gets worse like any other. When the slot's failure is closed, the oldest
  that's waiting joins a queue, and is routed by its values. Its `opened_at` is when it first failed.
- A higher priority is a larger number.
- A rule that names a field that doesn't exist is refused when it's saved.
- Adding or deleting a rule re-routes open failures too, even while their racks keep posting.
- A post that overlaps a change to the rules may route by the old ones, and re-routing then follows.
- A failure may be claimed before re-routing reaches it, and then stays in the old queue.
- An edited rule keeps its age. A deleted one can still be read by its id, since records name it.
- A rule is undecided only if its answer hangs on the missing field, so `cycles > 5 or slot = 1`
  matches slot 1 without `cycles`. A rule can't test for null.
- Rules, searches and sorts treat a missing serial like a missing measure.
- A failure names every undecided rule, even one below the rule that took it.
- `contains`, `starts_with` and `like` ignore the case of ASCII letters, and `=` doesn't.
- An open failure can be closed without a claim.
- A close's `verdict` is `pass`, `rework` or `scrap`, and any other gets 400. A failure with a serial
  needs one: a close that would otherwise succeed gets 400 without it, and changes nothing. A null
  verdict is none.
- A failure's `version` starts at 1, even if it was saved before there were versions. It goes up by one
  for each post that changes its values or `out_of_band`, and for each reopen.
- A close only gets `changed` if nothing else refuses it, so a missing verdict's 400 comes first.
- A board needn't pass again after a `pass` verdict, even if its latest reading failed. That verdict is
  the reviewer's word that the failure doesn't count against it.
- A lead or above can reopen a failure that was closed as `pass` or with no verdict, however long ago,
  whoever closed it and any number of times. Any other gets 409, even one that's waiting for its slot.
  A reopen that's refused says why, and changes nothing.
- A reopened failure keeps its id, `opened_at`, values and readings, and loses its `reviewer_id`,
  `closed_at`, `note` and `verdict`. It's routed at once by the present rules, and is then like any
  other that nobody has claimed. Its board keeps its repair and its full pass.
- If another board's failure is in a queue for its slot, a reopened failure waits, in its place by age.
  If its slot has an unclosed failure with the same product and serial, where none equals none, the
  reopen gets 409.
- A board is a product and a serial. It exists from its first logged reading, and may move between
  slots and racks. Boards are listed in the order first logged, and their ids have gaps.
- A board's status is right as soon as a post, a close, a reopen or a repair has been answered.
- A full pass is judged by the band when it's logged, and only a repair cancels it. It counts even if
  the board was held at the time.
- One repair covers all of a board's `rework` verdicts so far. It gets 409 unless the status is `rework`.
- A scrapped board's readings are still logged, and open failures as usual.
- A product that has a band and no boards has a yield of zeros. One with no band gets 404.
- An empty filter, as in `/readings?serial=`, filters nothing, except that `GET /boards` refuses one.
  An empty `after` asks for the first page there too.
- A busy lab's posts of 1,000 serials aren't refused, even while 100,000 boards are being listed or
  counted.
- A yield or a list of boards is about as quick however the failures are spread among the boards.
- A claim can be released by its reviewer, or by a lead or above. It's also released when its reviewer
  is taken off the queue, is disabled, or gets a role that can't reach it. It's then routed again.
- A search leaves out closed failures unless it has `include_closed=true`, even `status = 'closed'`.
- A queue is listed oldest first unless it's sorted, and missing values sort last either way. In a
  sort by a measure, a failure that gets worse between two pages may be on both or on neither.
- A backlog is a queue's open and claimed failures. Its sheet is read in batches, so a failure that
  arrives or leaves during the download may or may not be in it.
- The sheet's last column is `serial`. Like a rack's name, one that a spreadsheet would take for a
  number, a date or a formula has a `'` put before it.
- Roles are ranked, so a manager may do all that a lead may, such as editing rules.
- Anyone who's signed in can read every reading, rule, product and rack.
- An admin can't change their own role or disable themselves, nor set an admin's password without
  demoting them first.
- People, racks, products, queues, readings, failures and boards are never deleted.
- Limits: 200 rules of 1,000 bytes each, 10,000 slots in a rack, 1,000 readings in a post, 50 terms
  and 10 seconds for a search, 100 characters in a serial or a name (64 bytes in a person's) and 2,000
  in a note.
