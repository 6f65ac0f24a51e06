# Burn-in failure review queues

An HTTP service for a burn-in lab. Racks post their slots' readings, each failing slot is routed to
one queue by the leads' rules, and reviewers claim and close the failures there. A failure shows the
worst values that its slot has read, and is routed again as they change. If the racks send
serials, leads can ask whether each board may ship. The service keeps its data in Postgres 14 or later,
and any number of copies can share the database.

## Running it
`stet build` writes the program to tmp/main. It makes its own tables, and listens on 127.0.0.1:8080
unless you set HOST and PORT. Set HOSTS to the names that it's called by.

    export DATABASE_URL=postgres://user:password@localhost/burnin
    ADMIN_NAME=admin ADMIN_PASSWORD='choose a long secret' tmp/main

Then, from another shell:

    api=http://127.0.0.1:8080
    field() { python3 -c "import json, sys; print(json.load(sys.stdin)['$1'])"; }
    token=$(curl -s $api/login --json '{"name": "admin", "password": "choose a long secret"}' | field token)
    admin() { curl -s -H "Authorization: Bearer $token" "$@"; }

    admin -X PUT $api/products/PSU-1 --json '{"temp_mc": {"min": 0, "max": 80000}}'
    admin $api/queues --json '{"name": "thermal"}'
    admin $api/rules --json '{"name": "hot supplies", "priority": 10, "queue_id": 2,
      "condition": "product starts_with \"PSU\" and temp_mc > 85000"}'
    admin $api/racks --json '{"name": "A", "slots": 64}'
    key=$(admin $api/racks/1/keys --json '{"label": "controller", "password": "choose a long secret"}' | field key)

    curl -s -H "Authorization: Bearer $key" $api/racks/1/readings --json '{"readings": [
      {"slot": 7, "product": "PSU-1", "serial": "L7-01", "temp_mc": 91000, "current_ma": 850}]}'

    admin -G $api/queues/2/failures --data-urlencode 'search=status = "open"' -d sort=-temp_mc
    version=$(admin -X POST $api/failures/1/claim | field version)
    admin $api/queues/2/backlog.csv
    admin $api/failures/1/close --json '{"verdict": "rework", "note": "cold joint", "version": '$version'}'
    admin -X POST $api/boards/1/repair
    admin "$api/yield?product=PSU-1"

When you upgrade from a build without serials, stop its copies first. It can't be started again after.

## Routes
The roles are reviewer, lead, manager and admin, and each may do all that those before it may. A
reviewer works only the queues that they're on, and the others work every queue.

| Who | Route | Body or query |
|-|-|-|
| Anyone | `POST /login` | `name`, `password` |
| A rack's key | `POST /racks/:id/readings` | `readings`, each with a `slot`, a `product`, any of the measures and perhaps a `serial` |
| Reviewer | `GET /queues/:id/failures` | `search`, `sort`, `include_closed` |
| | `GET /failures/:id`, and `POST` to its `/claim`, `/release` or `/close` | `/close` takes a `note`, a `verdict` and a `version`, or `{}` |
| | `GET /readings` | `rack_id`, `slot`, `failure_id`, `serial` |
| | `GET /queues`, `/rules`, `/rules/:id`, `/products`, `/racks` | |
| | `POST /logout`, `PUT /password` | `/password` takes `old_password`, `password` |
| Lead | `PUT /products/:name` | a `min` and a `max` for any of the measures |
| | `POST /rules`, `PUT /rules/:id`, `DELETE /rules/:id` | `name`, `condition`, `priority`, `queue_id` |
| | `POST /queues` | `name` |
| | `GET /people`, `GET /queues/:id/reviewers` | |
| | `PUT` or `DELETE /queues/:id/reviewers/:person_id` | |
| | `POST /failures/:id/reopen` | |
| | `GET /boards`, `GET /boards/:id` | the list takes `product`, `serial`, `status` |
| | `POST /boards/:id/repair` | |
| | `GET /yield` | `product` |
| Manager | `GET /queues/:id/backlog.csv` | |
| Admin | `POST /people` | `name`, `role`, `password` |
| | `PUT /people/:id/access`, `PUT /people/:id/password` | `role` and `disabled`, or `password` |
| | `POST /racks` | `name`, `slots` |
| | `GET` or `POST /racks/:id/keys`, `DELETE /racks/:id/keys/:key_id` | `label`, and the admin's `password` |

The measures are `temp_mc`, `current_ma`, `voltage_mv` and `cycles`. A list takes a `limit`, and the
last page's `next` as `after`, though people and keys come all at once.

A rack should send an `Idempotency-Key` header, so that a post which it retries is logged once. For 24
hours, the same post under the same header gets the first reply and changes nothing, whichever of the
rack's keys it's sent with, even if the first has been revoked. **A repeat after 24 hours counts as a
new post,** so an old pass could then clear a repaired board. A different post under that header gets
409 with a key that has used the header, and is logged with any other.

A rack should also look at the reply's `refused`, which lists any readings that were left out because
their product has no band:

    {"logged": 2, "failing": 1, "refused": [{"index": 0, "slot": 1, "product": "NEW-1"}]}

A rule's condition can name the measures, `product`, `serial`, `rack`, `rack_id` and `slot`. It can use
`=`, `!=`, `<`, `<=`, `>`, `>=`, `in (…)`, `contains`, `starts_with`, `like`, `and`, `or`, `not` and
parentheses. A search can also name `id`, `status`, `rule_id`, `reviewer_id`, `note`, `verdict`,
`opened_at` and `closed_at`, and say `cycles = null` or `reviewer_id = $me`. A sort is a list of those
fields, as in `-temp_mc,slot`. A failure's `rule_id` is the rule that took it, and `undecided_rule_ids`
are those that couldn't decide.

## Closing what you've read
A failure can get worse while it's being reviewed. Its `version` goes up when, and only when, its values
or `out_of_band` change, or it's reopened. Send the `version` that you read with a close. If that isn't
the present one, the close gets 409 with the code `changed`, and changes nothing.

**A close without `version`, or with null, isn't checked,** so it can pass values that nobody has seen.

## Boards
A board is a product and a serial. **A reading without a serial counts for no board.** So if a rack
leaves a board's serial out of a failing reading, that failure doesn't hold the board, and its verdict
isn't the board's. The same goes for everything that was logged before there were serials.

A failure with a serial is closed with a `verdict` of `pass`, `rework` or `scrap`. A board's `status`
is the first of these that's true:

| Status | When |
|-|-|
| `scrapped` | One of its failures was closed as `scrap` |
| `held` | It has an unclosed failure anywhere, even one that's waiting for its slot |
| `rework` | One of its failures was closed as `rework`, and no repair has been recorded since |
| `untested` | It has had no full pass since its last repair, or none at all |
| `clear` | It may ship |

A full pass is a logged reading that passes, and has every measure that its band then bounds. A board's
record has its `id`, `product`, `serial`, `status` and `failure_ids`, oldest first. A product's yield
counts its boards by status, and `first_pass` is the clear ones that never had a failure:

    {"boards": 5, "scrapped": 1, "held": 1, "rework": 0, "untested": 1, "clear": 2, "first_pass": 1}

`GET /boards` gets 400, naming the parameter, for an empty `product`, `serial` or `status`, and for any
parameter but those, `limit` and `after`. So a blank scan or a misspelled filter never lists other boards.

A yield goes through all of a product's boards, and so may a filter by `status`. They take turns so
that racks can keep posting, and one that isn't done in 30 seconds gets 504.

## Reopening a failure
A lead can take back a close whose verdict was `pass`, or that had none. The failure keeps its id,
values and readings, loses its review, and is routed by the present rules. It holds its board until
it's closed again. If another board's failure now has its slot, it waits for that to be closed, so it's
in no queue yet and `GET /failures/:id` gets 404. A reopen that can't be done gets 409 and a `code`:

| Code | When |
|-|-|
| `not_closed` | The failure is open, waiting or claimed |
| `final_verdict` | It was closed as `rework` or `scrap` |
| `has_unclosed_failure` | The same product and serial, or lack of one, has failed in that slot again. Ask again once that failure is closed |

## What's proved, and what's tested
The proofs are about the functions that make each decision, and don't see what SQL does. So for every
rule that's proved, it's only tested that the right rows are loaded and handed to that function, and
that its answer is then saved or sent.

**Proved:**
- A reading fails exactly when a measure is below its band's lower bound or above its upper. A missing
  measure never fails.
- A post can only log readings for the rack whose key sent it, in slots that this rack has. Checking
  the key itself is left to the library.
- A well-formed post passes its checks exactly when all its slots are the rack's, and it's empty or
  some reading has a band. That doesn't promise that a busy server will save it.
- Each reading that has a band is judged by it, as it was sent, and exactly the failing ones go on to
  be routed. The rest are listed as refused, in order.
- A product and serial that fails in a slot gets a failure, unless it has an unclosed one there. The
  new failure waits exactly if the slot already has another.
- A reading's value replaces a failure's exactly when the failure has none, or the new one is further
  outside the present band. So a value that's outside is never replaced by one that's inside.
- A post changes a failure's values only by that board's own failing readings, and misses none of
  them. `out_of_band` gains exactly the measures that they had outside. That they count in the order
  sent, which settles ties, is only tested.
- A post records exactly the boards of its logged readings. It gives a board a full pass exactly if one
  of that board's own readings was one.
- A board's status follows the table above. A repair is allowed exactly when that's `rework`, leaves
  the board `untested`, and covers no later verdict. Counting the board's failures and verdicts is only
  tested, so it isn't proved that a new or reopened failure holds its board.
- A yield counts each board under its own status, and the five counts add up to `boards`.
- A rule sees each field of a failure under its own name, and doesn't see a missing measure or serial.
  Comparing a missing measure with a whole number is undecided, even under `not`.
- A failure goes to the highest-priority rule that matches, with ties going to the oldest, or to the
  default queue if none matches.
- A rule that can't decide never takes a failure, and exactly those rules are named.
- Until a claim is released, only its reviewer can close the failure, and nobody else can claim it.
  That it takes a lead or above to release someone else's claim is only tested.
- A close that names a `version` only succeeds if the failure was loaded with that version. That it
  does succeed then, and gets `changed` otherwise, is only tested.
- A closed failure can't be claimed, released or closed again unless it's reopened.
- Only a failure that was closed as `pass`, or with no verdict, can be reopened, and it then goes on to
  be routed. Whether its slot lets it be reopened, or makes it wait, is only tested.
- Changing a rule or releasing a claim asks for re-routing. Rules, failures and boards can only be
  written by way of the functions listed in src/main.stet, unless src/access.stet adds a new way.
- The transaction that logs a post never loads the rules. That a change to them doesn't get a post
  refused is only tested.

**Checked by the database on every write:**
- A reading or a failure is in one of its rack's slots, and its rack, slot, product and serial never
  change. Nor do a reading's measures.
- If a slot has failures that aren't closed, exactly one of them is in a queue, and the rest wait.
- Each reading that's marked out of band belongs for good to a failure of the same rack, slot,
  product and serial, which wasn't closed when the reading joined it.
- Only a closed failure has a verdict, and one with a serial can't be closed without.
- A claimed failure keeps its reviewer, its queue, its `rule_id` and its `undecided_rule_ids` until
  it's released.
- A failure's `version` goes up exactly when its values or `out_of_band` change, or it's reopened.
- A closed failure only changes by being reopened with the same values, and one with a `rework` or
  `scrap` verdict doesn't change at all.

These don't look back at rows from before they were added, or stop a row from being deleted, which
the server never does. A program that doesn't use serializable transactions can add a reading to a
failure, or a waiting failure behind it, just as that's being closed.

**Only tested:**
- Loading the right rack, bands, failures and rules, carrying each decision above to the row that's
  saved or to the reply, routing a failure again when it gets worse, choosing which waiting failure is
  next, and releasing the claims of someone who loses a queue. Failures, readings and the replies to
  posts are compared with a plain model of two racks, four products, two serials and two people, over
  generated actions.
- Saving boards in order, with their passes and repairs, counting their failures, and filtering them.
  That includes a reopened failure holding its board. Boards and a yield are compared with the same
  model after each action.
- Reading a condition's text, and what it means beyond a measure's `<` or `>` a whole number.
  Generated conditions on the measures are compared with a plain version.
- That re-routing then happens, through kills and outages, and with two copies of the server.
- Requests that overlap: a post with a change to the rules, re-routing, another post, a claim, a
  release, a close or a repair, a claim with re-routing, another claim or the loss of its queue, two
  repairs, and a reopen with a post, a close, a change to the rules or another reopen.
- That the largest posts, closes and releases aren't refused while other racks keep posting, and that
  no post, claim, close or reopen is refused for the load while four whole racks get worse.
- That a change to the rules doesn't make a post run again, that no post is refused while 20 racks fail
  at once through rapid edits, and that re-routing reaches a rack that keeps posting. slow/ has labs of
  30 and 80 racks.
- That a rack's repeat is logged once, whichever key sends it. Generated posts, keys, headers and hours
  are compared with a plain model.
- That posts of 1,000 serials aren't refused while 100,000 boards are listed and counted, or while
  20,000 boards wait for one slot.
- That the yield and the filter by status stay quick when thousands of failures share a few serials, and
  that a list of boards obeys or refuses each parameter.
- Which roles may call each route, that a reviewer can't tell what was decided in a queue that they
  aren't on, and that a rack's key lasts until it's revoked.
- Searching, and the sheet.
