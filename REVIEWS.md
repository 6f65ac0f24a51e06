# Reviews

## 2027-01-07, at 92a733d

### Bugs

**1. Editing rules gets a rack's posts refused while its slots are getting worse.**
- Input: one copy of the server on 4 cores, a band of `temp_mc` 0 to 80000, the rule `temp_mc > 85000`,
  and 30 racks of 1,000 slots. Each rack posts all its slots at 81000, each with its own serial. Then
  each posts them again every 10 s, 100 hotter each time, five times, with the racks spread evenly over
  the 10 s. As that starts, a lead edits the rule to `temp_mc > 80500`, and then three more times,
  10 s apart, lowering it by 1. Nobody else calls.
- Right answer: 201 for all 150 posts. NOTES.md says "A whole rack getting worse in a busy lab doesn't
  get its posts refused", and that a busy lab's posts of 1,000 serials aren't refused.
- What it did: 13 posts in one run, and 17 in another, got 503 "it can't be done now", some after 12 s.
  None of their readings was logged, so a rack that doesn't retry loses 1,000 failing readings each time.
  Without the edits, all 150 got 201, each within 0.2 s.
- Also seen with two copies (22 of 150), and after just one edit with 80 racks that post every 15 s
  (3 of 240). One edit with 20 to 50 racks refused nothing, but held posts for up to 12 s.

**2. A post that's retried after the rack's key was changed is logged twice.**
- Input: rack A posts a passing reading of S1 with `Idempotency-Key: p1`. An admin gives A a new key,
  and A sends the same post with that key and the same header.
- Right answer: the first reply, and one reading. README.md says that with this header "a post which it
  retries is logged once", and it's the same rack.
- What it did: 201, and a second reading. If S1 had meanwhile failed, been closed as `rework` and been
  repaired, the repeat took it from `untested` to `clear`, with no test since its repair. The same
  retry with the old key left it `untested`.

### For the owner to decide
README.md or NOTES.md allows each of these. Each was seen, and could ship a bad board or hide a failure.
The band is `temp_mc` 0 to 80000, and the rule `temp_mc > 85000` goes to thermal.

1. **A close needn't have seen the latest values.** R1 claims a failure at 86000, it reaches 150000,
   and R1 closes it as `pass`. The board is `clear`, and nobody is told. If a lead reopens it and R1's
   close is sent again with no `Idempotency-Key`, it's `clear` again. Should a close be refused if the
   failure has changed since it was read?
2. **A mild failure blocks the reopening of a severe one.** A failure at 120000 is closed as `pass`, and
   the board then reads 80100 in that slot. The reopen gets 409. Once the mild failure is passed, the
   board is `clear`, unless the lead remembers to ask again. (An open question in NOTES.md.)
3. **A severe failure waits unseen behind a mild one.** A slot has an unreviewed failure at 80100 in the
   default queue, and its next board reads 150000. That board is `held`, but thermal stays empty, and
   even an admin gets 404 for its failure. A reopened failure waits likewise, though the reopen's reply
   says that it's `open` in thermal. (The second is an open question in NOTES.md.)
4. **A sensor's glitch hides an overheat.** A board reads 120000 and then -273150. Its failure now shows
   only the second, and moves from thermal to the default queue.
5. **A `clear` board stays so if its failing reading is mislabeled.** It passes, and its slot then reads
   150000 with no serial, or with the serial in another case. Or the product is in another case, in a
   post with other readings: that one isn't logged at all, and only the rack's reply says so.
6. **One full pass is enough, however early.** A board stays `clear` when all its sensors then go
   silent, and when its band is tightened to 70000 though its only reading was 79000.
7. **Any rack can clear any board.** After a repair, one passing reading from a rack that the board had
   never been in made it `clear`, so two boards with one serial can vouch for each other.

### Also tried, with nothing found
- Misspelled, repeated and extreme JSON fields, odd product names and serials, and about 70 odd rules,
  searches and sorts. The sheet with formulas, quotes and line breaks, and with 100,000 rows (0.8 s).
- Paging by 150 random sorts with ties and missing values, against a plain sort, and closing or
  reopening a page's last failure before asking for the next.
- Strangers, another rack's key, a reviewer outside their queue or role, a repeated post, and two admins
  demoting each other at once.
- 200 racks posting at once. Posts, claims, releases, closes, reopens, repairs and rule edits all at
  once: each accepted reading was logged, each failure had its worst value, each open one ended in the
  right queue, and each failing slot was in exactly one.
- Killing the server while it re-routed 100,000 failures. It had finished 40 s after the restart.

## 2027-01-07, a second review, at cb9b63f
This looked where the first didn't. The code hasn't changed since, so the two bugs above are still open.

### Bugs

**1. One serial with thousands of failures stops the yield and the filter by status.**
- Input: Postgres 15, and a band of `temp_mc` 0 to 80000. 100,000 boards each have a passing reading,
  and none has failed. Five racks of 1,000 slots then each post all their slots at 90000 with the serial
  `UNKNOWN`, as racks might that can't read their labels. Wait a minute or so, until Postgres has
  analyzed the failures by itself. Then ask for `GET /yield?product=PSU` or `GET /boards?status=held`.
- Right answer: 100,001 boards with one `held`, in about a second. The yield took 0.2 s before those
  posts, and 5 s in a lab with 2,000,000 boards and 40,000 failures. README.md allows a 504 after 30 s,
  but nobody else was calling, and this is under a second's work.
- What it did: both got 504 after 30 s, in each of two runs, and still did once all 5,000 failures had
  been closed. With just one such rack, the yield took 19 s.
- It's narrow, since hardly any other serial can have failed. With one other it still got 504. With two,
  and an `analyze` by hand, it took 0.7 s.

### For the owner to decide
Each was seen. The band is `temp_mc` 0 to 80000, and bounds nothing else.

1. **A rule on a measure that's unbounded, or inside its band, only sees the first value.** The rule
   `current_ma > 5000` goes to power. A board reads 81000 and 500 mA, and then 82000 and 9000 mA. Its
   failure shows 500 mA and stays in the default queue, while a board that sent only the second reading
   goes to power. NOTES.md allows this, but README.md says that a failure shows its worst values.
2. **An `Idempotency-Key` only lasts a day, and no document says so.** A board passes, fails, is closed as
   `rework` and is repaired. If its rack retries that first post over a day later, the board is `clear`
   with no new test. (Seen by ageing the key in the database.) Readings carry no time of their own, so
   an old pass can't be told from a new one.
3. **A misspelled filter is ignored.** `GET /boards?Status=clear` gets 200 and lists `held` boards too.
   `?serial_no=S9&status=clear` lists other clear boards though S9 doesn't exist, and so does an empty
   `serial`. A shipping script that only checks for a result would ship the board. Should these get 400?
4. **An upgrade from the first build leaves earlier overheats hidden.** A slot read 81000 and then 150000
   before it. Afterwards its failure is still in the default queue at 81000, though the second reading
   is in its log. NOTES.md allows this.

### Also tried, with nothing found
- Upgrading a database from the first build (ac7dd5d), and retrying a post across it. Starting this build
  beside the one before (257b8fe) while that took posts, and closing there a failure reopened here.
- Cutting the database's connections every 0.4 s during posts and rule edits. Each retried post was
  logged once, and re-routing finished. A sheet came whole when they were cut during its download, and
  broke off with an error when its manager was disabled.
- 200 random rules and 400 searches against a plain version, with `like`, `in`, text outside ASCII,
  fractions, missing fields and extreme priorities. Paging by long notes, and searching by times.
- A lab that grew to 2,000,000 boards and 40,000 closed failures. Posts stayed within 0.5 s.
- The load of the first review's bug 1, with band edits, releases, searches, sheets or the disabling of
  a reviewer with 3,000 claims in place of rule edits, and with 200 long rules. Nothing was refused.
- 100 racks of 1,000 slots failing at the same moment, and then their next boards (the slowest post took
  28 s). A quiet lab that suddenly fails, a post for each slot at once, and 1,000 closes or repairs
  while their rack posts.
- Sessions after a disabling or a new password, other spellings of an admin's own id, a restart with a
  disabled admin's `ADMIN_NAME`, and two racks using the same `Idempotency-Key`.
