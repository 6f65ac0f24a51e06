# Reviews

## 2027-01-07, at 92a733d

### Bugs

**1. Editing rules gets a rack's posts refused while its slots are getting worse.**
- Input: one copy of the server on 4 cores, a band of `temp_mc` 0 to 80000, the rule `temp_mc > 85000`,
  and 30 racks of 1,000 slots. Each rack posts all its slots at 81000, each with its own serial. Then
  each posts them again every 10 s, 100 hotter each time, five times, with the racks spread evenly over
  the 10 s. As that starts, a lead edits the rule to `temp_mc > 80500`, and then three more times,
  10 s apart, lowering it by 1. Nobody else calls.
- Right answer: 201 for all 150 posts. NOTES.md says "A whole rack getting worse in a busy lab doesn't
  get its posts refused", and that a busy lab's posts of 1,000 serials aren't refused.
- What it did: 13 posts in one run, and 17 in another, got 503 "it can't be done now", some after 12 s.
  None of their readings was logged, so a rack that doesn't retry loses 1,000 failing readings each time.
  Without the edits, all 150 got 201, each within 0.2 s.
- Also seen with two copies (22 of 150), and after just one edit with 80 racks that post every 15 s
  (3 of 240). One edit with 20 to 50 racks refused nothing, but held posts for up to 12 s.

**2. A post that's retried after the rack's key was changed is logged twice.**
- Input: rack A posts a passing reading of S1 with `Idempotency-Key: p1`. An admin gives A a new key,
  and A sends the same post with that key and the same header.
- Right answer: the first reply, and one reading. README.md says that with this header "a post which it
  retries is logged once", and it's the same rack.
- What it did: 201, and a second reading. If S1 had meanwhile failed, been closed as `rework` and been
  repaired, the repeat took it from `untested` to `clear`, with no test since its repair. The same
  retry with the old key left it `untested`.

### For the owner to decide
README.md or NOTES.md allows each of these. Each was seen, and could ship a bad board or hide a failure.
The band is `temp_mc` 0 to 80000, and the rule `temp_mc > 85000` goes to thermal.

1. **A close needn't have seen the latest values.** R1 claims a failure at 86000, it reaches 150000,
   and R1 closes it as `pass`. The board is `clear`, and nobody is told. If a lead reopens it and R1's
   close is sent again with no `Idempotency-Key`, it's `clear` again. Should a close be refused if the
   failure has changed since it was read?
2. **A mild failure blocks the reopening of a severe one.** A failure at 120000 is closed as `pass`, and
   the board then reads 80100 in that slot. The reopen gets 409. Once the mild failure is passed, the
   board is `clear`, unless the lead remembers to ask again. (An open question in NOTES.md.)
3. **A severe failure waits unseen behind a mild one.** A slot has an unreviewed failure at 80100 in the
   default queue, and its next board reads 150000. That board is `held`, but thermal stays empty, and
   even an admin gets 404 for its failure. A reopened failure waits likewise, though the reopen's reply
   says that it's `open` in thermal. (The second is an open question in NOTES.md.)
4. **A sensor's glitch hides an overheat.** A board reads 120000 and then -273150. Its failure now shows
   only the second, and moves from thermal to the default queue.
5. **A `clear` board stays so if its failing reading is mislabeled.** It passes, and its slot then reads
   150000 with no serial, or with the serial in another case. Or the product is in another case, in a
   post with other readings: that one isn't logged at all, and only the rack's reply says so.
6. **One full pass is enough, however early.** A board stays `clear` when all its sensors then go
   silent, and when its band is tightened to 70000 though its only reading was 79000.
7. **Any rack can clear any board.** After a repair, one passing reading from a rack that the board had
   never been in made it `clear`, so two boards with one serial can vouch for each other.

### Also tried, with nothing found
- Misspelled, repeated and extreme JSON fields, odd product names and serials, and about 70 odd rules,
  searches and sorts. The sheet with formulas, quotes and line breaks, and with 100,000 rows (0.8 s).
- Paging by 150 random sorts with ties and missing values, against a plain sort, and closing or
  reopening a page's last failure before asking for the next.
- Strangers, another rack's key, a reviewer outside their queue or role, a repeated post, and two admins
  demoting each other at once.
- 200 racks posting at once. Posts, claims, releases, closes, reopens, repairs and rule edits all at
  once: each accepted reading was logged, each failure had its worst value, each open one ended in the
  right queue, and each failing slot was in exactly one.
- Killing the server while it re-routed 100,000 failures. It had finished 40 s after the restart.
