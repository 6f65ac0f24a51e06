# Burn-in failure review queues

This is an HTTP service for a burn-in lab, where boards run in racks for days. It logs what the racks
read from their slots, and makes sure that each failing slot reaches one person who can judge it. If
the racks send serials, it also tells leads whether each board may ship.

## How it works
1. A lead gives each product a **band**, which is the lowest and the highest value allowed for one or
   more measures. The measures are the whole numbers `temp_mc`, `current_ma`, `voltage_mv` and `cycles`.
2. Each rack posts **readings** of its own slots. A reading fails if a measure is below or above its
   product's band. A value on a bound passes, and so does a measure that's missing.
3. A failing reading opens a **failure**. The same board's later failing readings in that slot join it,
   and for each measure it shows the value that was furthest outside the band.
4. The leads' **rules** choose the failure's **queue**. A rule has a condition, a priority and a queue.
   Of the rules that match, the one with the largest priority wins, and a tie goes to the oldest. If none
   matches, the failure goes to the default queue. An open failure is routed again when its values or
   the rules change.
5. A reviewer searches their queue, and **claims** a failure, which then stays in that queue however
   the rules or its values change. They **close** it with a verdict of `pass`, `rework` or `scrap`.
6. A **board** is a product and a serial. Its failures, their verdicts and its passing readings decide
   whether it may ship.

## Running it
The service keeps its data in Postgres 14 or later, and makes its own tables. To try it, build it and
start it on a development database, which Stet runs from the Postgres that's installed:

    stet build
    ADMIN_NAME=admin ADMIN_PASSWORD='choose a long secret' kit/bin/with-database tmp/main

From another shell, set up a product, a queue, a rule and a rack. This needs curl 7.82 or later, and
the ids are those of a new database.

    api=http://127.0.0.1:8080
    field() { python3 -c "import json, sys; print(json.load(sys.stdin)['$1'])"; }
    token=$(curl -s $api/login --json '{"name": "admin", "password": "choose a long secret"}' | field token)
    admin() { curl -s -H "Authorization: Bearer $token" "$@"; }

    admin -X PUT $api/products/PSU-1 --json '{"temp_mc": {"min": 0, "max": 80000}}'
    thermal=$(admin $api/queues --json '{"name": "thermal"}' | field id)
    admin $api/rules --json '{"name": "hot supplies", "priority": 10, "queue_id": '$thermal',
      "condition": "product starts_with \"PSU\" and temp_mc > 85000"}'
    admin $api/racks --json '{"name": "A", "slots": 64}'
    key=$(admin $api/racks/1/keys --json '{"label": "controller", "password": "choose a long secret"}' | field key)

Now post a reading of 91 °C with the rack's key. The reply is `{"logged":1,"failing":1,"refused":[]}`.

    curl -s -H "Authorization: Bearer $key" $api/racks/1/readings --json '{"readings": [
      {"slot": 7, "product": "PSU-1", "serial": "L7-01", "temp_mc": 91000, "current_ma": 850}]}'

The rule has sent the failure to the thermal queue. Find it there, claim it, download the queue as a
sheet, and send the board for rework:

    admin -G $api/queues/$thermal/failures --data-urlencode 'search=status = "open"' -d sort=-temp_mc
    version=$(admin -X POST $api/failures/1/claim | field version)
    admin $api/queues/$thermal/backlog.csv
    admin $api/failures/1/close --json '{"verdict": "rework", "note": "cold joint", "version": '$version'}'

Finally, record the repair. This prints `untested`, because the board has to pass again before it ships.

    admin -X POST $api/boards/1/repair | field status

For a real lab, set DATABASE_URL, as in `postgres://user:password@localhost/burnin`, and run tmp/main
by itself. Any number of copies can share the database. Each listens on 127.0.0.1:8080 unless you set
HOST and PORT, and HOSTS lists the names that it's called by. When you upgrade from a build without
serials, stop its copies first. That build can't be started again afterward.

## Posting readings
Each reading names its slot and its product, and may have a serial and any of the measures. A rack
should look at the reply's `refused`, which lists any readings that were left out because their product
has no band. The others are still logged.

    {"logged": 2, "failing": 1, "refused": [{"index": 0, "slot": 1, "product": "NEW-1"}]}

### Retrying a post
A rack should send an `Idempotency-Key` header, so that a post which it retries is logged once. For 24
hours, the same post under the same header gets the first reply and changes nothing, whichever of the
rack's keys it's sent with, even if the first has been revoked. **A repeat after 24 hours counts as a
new post,** so an old pass could then clear a repaired board. A different post under that header gets
409 with a key that has used the header, and is logged with any other.

## Writing rules and searches
A rule's condition can name the measures, `product`, `serial`, `rack`, `rack_id` and `slot`. It can use
`=`, `!=`, `<`, `<=`, `>`, `>=`, `in (…)`, `contains`, `starts_with`, `like`, `and`, `or`, `not` and
parentheses. A rule that can't decide because a measure or the serial is missing never takes the
failure. A failure's `rule_id` is the rule that took it, and its `undecided_rule_ids` are all of those
that couldn't decide. A rule that's been deleted can still be read by its id.

A search is written like a condition. It can also name `id`, `status`, `rule_id`, `reviewer_id`, `note`,
`verdict`, `opened_at` and `closed_at`, and say `cycles = null` or `reviewer_id = $me`. A sort is a list
of those fields, as in `-temp_mc,slot`.

## Reviewing a failure
A failure stays until someone closes it, even if its slot recovers, and the slot's next failing reading
after that opens a new one. A close needs no claim first, but it needs a verdict if the failure has a
serial. Only its reviewer can close a claimed failure, and they or a lead can release it.

A slot has one failure in a queue at a time. If another product or serial fails there meanwhile, it gets
a failure of its own, which waits. When the slot's failure is closed, the oldest that's waiting is routed
to a queue.

### Closing what you've read
A failure can get worse while it's being reviewed. Its `version` goes up when, and only when, its values
or `out_of_band` change, or it's reopened. Send the `version` that you read with a close. If that isn't
the present one, the close gets 409 with the code `changed`, and changes nothing.

**A close without `version`, or with null, isn't checked,** so it can pass values that nobody has seen.

### Reopening a failure
A lead can take back a close whose verdict was `pass`, or that had none. The failure keeps its id,
values and readings, loses its `reviewer_id`, `closed_at`, `note` and `verdict`, and is routed at once by
the present rules. It holds its board until it's closed again. If another board's failure now has its
slot, it waits for that to be closed, so it's in no queue yet and `GET /failures/:id` gets 404. A reopen
that can't be done gets 409 and a `code`:

| Code | When |
|-|-|
| `not_closed` | The failure is open, waiting or claimed |
| `final_verdict` | It was closed as `rework` or `scrap` |
| `has_unclosed_failure` | The same product and serial, or lack of one, has failed in that slot again. Ask again once that failure is closed |

## Whether a board may ship
A board's `status` is the first of these that's true:

| Status | When |
|-|-|
| `scrapped` | One of its failures was closed as `scrap` |
| `held` | It has an unclosed failure anywhere, even one that's waiting for its slot |
| `rework` | One of its failures was closed as `rework`, and no repair has been recorded since |
| `untested` | It has had no full pass since its last repair, or none at all |
| `clear` | It may ship |

A full pass is a logged reading that passes, and has every measure that its band then bounds. It counts
even if the board was held at the time, and only a repair cancels it. So a board that has had one
needn't pass again after a `pass` verdict, even if its latest reading failed. A lead can only record a
repair while the status is `rework`, and gets 409 otherwise.

A board's record has its `id`, `product`, `serial`, `status` and `failure_ids`, oldest first. A product's
yield counts its boards by status, and `first_pass` is the clear ones that never had a failure:

    {"boards": 5, "scrapped": 1, "held": 1, "rework": 0, "untested": 1, "clear": 2, "first_pass": 1}

`GET /boards` gets 400, naming the parameter, for an empty `product`, `serial` or `status`, and for any
parameter but those, `limit` and `after`. So a blank scan or a misspelled filter never lists other boards.

A yield goes through all of a product's boards, and so may a filter by `status`. They take turns so
that racks can keep posting, and one that isn't done in 30 seconds gets 504.

## Limits to know about
- **A sensor's glitch can hide a real value.** One that's far outside the band replaces the failure's
  worst value, and can move the failure. If a board reads 120000 and then -273150, its failure shows
  only the second, and leaves the queue that `temp_mc > 85000` sent it to.
- **A rule on a measure needs a band for that measure.** While a measure is unbounded or inside its band,
  a failure keeps its first value for it. So `current_ma > 5000` misses a board whose failing readings
  had 500 and then 9000, unless 9000 is outside the band.
- **A severe failure can wait behind a mild one.** If another board's failure has the slot, the severe
  one is in no queue until that's closed, though its board is `held`.
- **One full pass is enough.** It can come from any rack, however early in the burn-in, and still counts
  if the band is later tightened.
- **A failing reading with a wrong serial or product doesn't hold the board.** Both are compared exactly,
  so `s2` isn't `S2`. A reading without a serial counts for no board, so its failure holds none, and its
  verdict is no board's. The same goes for everything that was logged before there were serials.

## Routes
The roles are reviewer, lead, manager and admin, and each may do all that those before it may. A
reviewer works only the queues that they're on, and the others work every queue. A list takes a `limit`,
and the last page's `next` as `after`, though people and keys come all at once.

| Who | Route | Body or query |
|-|-|-|
| Anyone | `POST /login` | `name`, `password` |
| A rack's key | `POST /racks/:id/readings` | `readings`, each with a `slot`, a `product`, any of the measures and perhaps a `serial` |
| Reviewer | `GET /queues/:id/failures` | `search`, `sort`, `include_closed` |
| | `GET /failures/:id`, and `POST` to its `/claim`, `/release` or `/close` | `/close` takes a `note`, a `verdict` and a `version`, or `{}` |
| | `GET /readings` | `rack_id`, `slot`, `failure_id`, `serial` |
| | `GET /queues`, `/rules`, `/rules/:id`, `/products`, `/racks` | |
| | `POST /logout`, `PUT /password` | `/password` takes `old_password`, `password` |
| Lead | `PUT /products/:name` | a `min` and a `max` for any of the measures |
| | `POST /rules`, `PUT /rules/:id`, `DELETE /rules/:id` | `name`, `condition`, `priority`, `queue_id` |
| | `POST /queues` | `name` |
| | `GET /people`, `GET /queues/:id/reviewers` | |
| | `PUT` or `DELETE /queues/:id/reviewers/:person_id` | |
| | `POST /failures/:id/reopen` | |
| | `GET /boards`, `GET /boards/:id` | the list takes `product`, `serial`, `status` |
| | `POST /boards/:id/repair` | |
| | `GET /yield` | `product` |
| Manager | `GET /queues/:id/backlog.csv` | |
| Admin | `POST /people` | `name`, `role`, `password` |
| | `PUT /people/:id/access`, `PUT /people/:id/password` | `role` and `disabled`, or `password` |
| | `POST /racks` | `name`, `slots` |
| | `GET` or `POST /racks/:id/keys`, `DELETE /racks/:id/keys/:key_id` | `label`, and the admin's `password` |

## What's proved, and what's tested
The proofs are about the functions that make each decision, and don't see what SQL does. So for every
rule that's proved, it's only tested that the right rows are loaded and handed to that function, and
that its answer is then saved or sent.

**These are proved:**
- A reading fails exactly when a measure is below its band's lower bound or above its upper. A missing
  measure never fails.
- A post can only log readings for the rack whose key sent it, in slots that this rack has. Checking
  the key itself is left to the library.
- A well-formed post passes its checks exactly when all its slots are the rack's, and it's empty or
  some reading has a band. That doesn't promise that a busy server will save it.
- Each reading that has a band is judged by it, as it was sent, and exactly the failing ones go on to
  be routed. The rest are listed as refused, in order.
- A product and serial that fails in a slot gets a failure, unless it has an unclosed one there. The
  new failure waits exactly if the slot already has another.
- A reading's value replaces a failure's exactly when the failure has none, or the new one is further
  outside the present band. So a value that's outside is never replaced by one that's inside.
- A post changes a failure's values only by that board's own failing readings, and misses none of
  them. `out_of_band` gains exactly the measures that they had outside. That they count in the order
  sent, which settles ties, is only tested.
- A post records exactly the boards of its logged readings. It gives a board a full pass exactly if one
  of that board's own readings was one.
- A board's status follows the table of statuses. A repair is allowed exactly when that's `rework`, leaves
  the board `untested`, and covers no later verdict. Counting the board's failures and verdicts is only
  tested, so it isn't proved that a new or reopened failure holds its board.
- A yield counts each board under its own status, and the five counts add up to `boards`.
- A rule sees each field of a failure under its own name, and doesn't see a missing measure or serial.
  Comparing a missing measure with a whole number is undecided, even under `not`.
- A failure goes to the highest-priority rule that matches, with ties going to the oldest, or to the
  default queue if none matches.
- A rule that can't decide never takes a failure, and exactly those rules are named.
- Until a claim is released, only its reviewer can close the failure, and nobody else can claim it.
  That it takes a lead or above to release someone else's claim is only tested.
- A close that names a `version` only succeeds if the failure was loaded with that version. That it
  does succeed then, and gets `changed` otherwise, is only tested.
- A closed failure can't be claimed, released or closed again unless it's reopened.
- Only a failure that was closed as `pass`, or with no verdict, can be reopened, and it then goes on to
  be routed. Whether its slot lets it be reopened, or makes it wait, is only tested.
- Changing a rule or releasing a claim asks for re-routing. Rules, failures and boards can only be
  written by way of the functions listed in src/main.stet, unless src/access.stet adds a new way.
- The transaction that logs a post never loads the rules. That a change to them doesn't get a post
  refused is only tested.

**The database checks these on every write:**
- A reading or a failure is in one of its rack's slots, and its rack, slot, product and serial never
  change. Nor do a reading's measures.
- If a slot has failures that aren't closed, exactly one of them is in a queue, and the rest wait.
- Each reading that's marked out of band belongs for good to a failure of the same rack, slot,
  product and serial, which wasn't closed when the reading joined it.
- Only a closed failure has a verdict, and one with a serial can't be closed without.
- A claimed failure keeps its reviewer, its queue, its `rule_id` and its `undecided_rule_ids` until
  it's released.
- A failure's `version` goes up exactly when its values or `out_of_band` change, or it's reopened.
- A closed failure only changes by being reopened with the same values, and one with a `rework` or
  `scrap` verdict doesn't change at all.

These don't look back at rows from before they were added, or stop a row from being deleted, which
the server never does. A program that doesn't use serializable transactions can add a reading to a
failure, or a waiting failure behind it, just as that's being closed.

**These are only tested:**
- Loading the right rack, bands, failures and rules, carrying each decision above to the row that's
  saved or to the reply, routing a failure again when it gets worse, choosing which waiting failure is
  next, and releasing the claims of someone who loses a queue. Failures, readings and the replies to
  posts are compared with a plain model of two racks, four products, two serials and two people, over
  generated actions.
- Saving boards in order, with their passes and repairs, counting their failures, and filtering them.
  That includes a reopened failure holding its board. Boards and a yield are compared with the same
  model after each action.
- Reading a condition's text, and what it means beyond a measure's `<` or `>` a whole number.
  Generated conditions on the measures are compared with a plain version.
- That re-routing then happens, through kills and outages, and with two copies of the server.
- Requests that overlap: a post with a change to the rules, re-routing, another post, a claim, a
  release, a close or a repair, a claim with re-routing, another claim or the loss of its queue, two
  repairs, and a reopen with a post, a close, a change to the rules or another reopen.
- That the largest posts, closes and releases aren't refused while other racks keep posting, and that
  no post, claim, close or reopen is refused for the load while four whole racks get worse.
- That a change to the rules doesn't make a post run again, that no post is refused while 20 racks fail
  at once through rapid edits, and that re-routing reaches a rack that keeps posting. slow/ has labs of
  30 and 80 racks.
- That a rack's repeat is logged once, whichever key sends it. Generated posts, keys, headers and hours
  are compared with a plain model.
- That posts of 1,000 serials aren't refused while 100,000 boards are listed and counted, or while
  20,000 boards wait for one slot.
- That the yield and the filter by status stay quick when thousands of failures share a few serials, and
  that a list of boards obeys or refuses each parameter.
- Which roles may call each route, that a reviewer can't tell what was decided in a queue that they
  aren't on, and that a rack's key lasts until it's revoked.
- That a deleted rule can still be read by the id in a failure's record.
- Searching, and the sheet.
