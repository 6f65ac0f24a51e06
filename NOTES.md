# Notes

## Open questions about the spec
None.

## What must always hold
1. A reading fails exactly when one of its measures is below the band's lower bound or above its
   upper bound. A value on a bound passes.
2. No failure is lost or reviewed twice over: each failing slot is in exactly one queue.
3. A failure goes to the queue of the highest-priority rule that matches it, with ties going to the
   oldest rule, or to the default queue if none matches. When the rules change, open failures follow.
4. A rule that can't decide a failure never takes it, and the failure's record names that rule.
5. A failure that I've claimed stays mine until it's released, and stays in its queue, however the
   rules change and however much worse it gets.
6. A rack can only write readings for its own slots.
7. An unclosed failure shows the worst of its readings, and if it's open, it goes where the rules send
   those values.
8. A failing reading is never lost because another reading's product has no band.
9. A board is never `clear` while it has an unclosed failure, even a reopened one, once it's been
   scrapped, or after a `rework` verdict until it's been repaired and has passed again.
10. A failure never has another board's readings or values.
11. A rack needn't send serials, and its failures then need no verdict.
12. A `rework` or `scrap` verdict is never undone.
13. Editing the rules never costs a rack its readings.
14. A close that names a `version` never closes a failure that has changed since.
15. A post that its rack repeats within 24 hours, under the same `Idempotency-Key`, is never logged twice.

## Other rules
These are the ones that neither SPEC.md nor README.md gives.

### Posts
- A post's readings that have a band are logged all together or not at all, at the server's time, and it
  gets 201. `logged` and `failing` count those, and `refused` is in the order sent.
- A post is refused whole with 403 if a slot is outside 1 to the rack's `slots`, whatever products it
  names. It's refused whole with 400 if it's malformed, or has readings and none has a band.
- A product that's empty, or a product or a serial that's too long or has a NUL, makes a post malformed,
  even in a reading that would be left out.
- A measure that's null is missing, and a serial that's null or empty is none. A reading may have no
  measures at all. `cycles` is kept as sent, so racks, bands and rules only have to agree on its unit.
- A band needs bounds for at least one measure. A new one doesn't judge earlier readings again.
- Two posts are the same if they have the same readings in the same order, however their JSON is laid
  out. A repeat gets the first reply even if its key has used that header for a different post.
- The 24 hours run from when a post was logged, but a key that has had its reply goes on getting it for
  24 hours from the first time that it did. A post from before the upgrade that added `version` is only
  known again with the key that sent it.

### Failures
- Failing readings count in the order sent, also within one post, and passing ones change nothing.
  Distance is from the present band's nearer bound, a tie keeps the failure's value, and a missing value
  replaces nothing.
- A failure's values may come from different readings, and its record, searches, sorts, the sheet and
  the rules all use them. Its `out_of_band` has each measure that any of them had outside, in the
  order `temp_mc`, `current_ma`, `voltage_mv`, `cycles`.
- A board that fails in two slots has a failure in each. A slot's readings of one product with no serial
  share a failure.
- A waiting failure gets worse like any other, and its readings and its board name it, but it gets 404
  for anything but a reopen. A failure's `opened_at` is always when it first failed.
- `version` starts at 1, and goes up by one for each post that changes the failure, and each reopen.
- A close gets 400 for an unknown verdict, or for a missing or null one where there's a serial. Any other
  refusal comes before a missing verdict's, and `changed` comes last. A refusal changes nothing.
- A claim is also released when its reviewer is taken off the queue, is disabled, or gets a role that
  can't reach it. However it's released, the failure is then routed again.
- A failure can be reopened however long ago it was closed, by whomever, and any number of times. If it
  has to wait, it takes its place in line by age. Its board keeps its repair and its full pass. A
  reopen that's refused changes nothing.

### Rules
- An edited rule keeps its age. One that names a field that doesn't exist, or tests for null, is refused
  when it's saved.
- A rule is undecided only if its answer hangs on the missing field, so `cycles > 5 or slot = 1` matches
  slot 1 without `cycles`.
- `contains`, `starts_with` and `like` ignore the case of ASCII letters, and `=` doesn't.
- An open failure that gets worse is routed again at once, unless two of its rack's posts overlap. Then
  its values are saved at once, but its route may follow later.
- When a rule is added, edited or deleted, open failures follow in the background. A post that overlaps
  the change may first route by the old rules, and a failure that's claimed meanwhile stays where it was.

### Boards
- A board exists from its first logged reading, and may move between slots and racks. Boards are listed
  in the order first logged, and their ids have gaps.
- A board's status is right as soon as a post, a close, a reopen or a repair has been answered.
- One repair covers all of a board's `rework` verdicts so far. A scrapped board's readings are still
  logged, and open failures.
- A product that has a band and no boards has a yield of zeros. One with no band gets 404.

### Lists, searches and the sheet
- An empty `after` asks for the first page. Outside `GET /boards`, an empty filter filters nothing.
- A search leaves out closed failures unless it has `include_closed=true`, even `status = 'closed'`.
- A queue is listed oldest first unless it's sorted. A search or a sort treats a missing serial like a
  missing measure, and both sort last either way.
- In a sort by a measure, a failure that gets worse between two pages may be on both or on neither. One
  that arrives or leaves while a sheet is downloaded may or may not be in it.
- A sheet has a queue's open and claimed failures, and its last column is `serial`. A name or a serial
  that a spreadsheet would take for a number, a date or a formula has a `'` put before it.

### People and keys
- Anyone who's signed in can read every reading, whichever queue its failure is in.
- An admin can't change their own role or disable themselves, nor set an admin's password without
  demoting them first.
- A rack's key works until it's revoked, even if the admin who made it is disabled, demoted or given a
  new password.
- People, racks, products, queues, readings, failures and boards are never deleted.

### Load and sizes
- A busy lab doesn't get a post, a claim or a close refused, even while whole racks get worse, posts have
  1,000 serials, or 100,000 boards are listed or counted. Those lists and yields are about as quick
  however the failures are spread among the boards.
- The limits are 200 rules of 1,000 bytes each, 10,000 slots in a rack, 1,000 readings in a post, 50
  terms and 10 seconds for a search, 100 characters in a serial or a name (64 bytes in a person's) and
  2,000 in a note.
