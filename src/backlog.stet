// Managers download a queue's backlog, which is its failures that aren't closed, as a sheet.
import csv
import error
import tasks
import server/db
import server/http
import server/members_sql
import server/sheets
import server/verbs { Verbs }
import ./access { Manager }
import ./failures { Failure }
import ./queues { Queue }

pub fn add_routes(edit router: http.Router<Text>) {
  router.stream("GET /queues/:id/backlog.csv", send_backlog)
}

const header: List<Text> = [
  "id", "rack", "slot", "product", "temp_mc", "current_ma", "voltage_mv", "cycles", "out_of_band",
  "opened_at", "status", "reviewer", "rule_id", "undecided_rule_ids", "serial",
]

// Names are marked as words, so that a spreadsheet doesn't take the rack "3-4" for a date.
const formats: List<csv.ColumnFormat> = [
  :general,
  :words,
  :general,
  :words,
  :general,
  :general,
  :general,
  :general,
  :words,
  :general,
  :words,
  :words,
  :general,
  :words,
  :words,
]

const batch_size = 500

// Oldest first. Each batch is a query of its own, so a slow client holds nothing in the database.
fn send_backlog(manager: Manager, edit out: http.Stream, id: Int) {
  queue = error.found(db.find<Queue>(access.queues(manager.caller), id))
  backlog = access.failures(manager.caller).where("queue_id = {queue.id} and status <> 'closed'")
  response = http.bytes(200, sheets.content_type, []).as_attachment("{queue.name} backlog.csv")
  out.send_with(response, to => {
    var sheet = csv.Writer.for_people(',', formats), names = Map<Text, Text>(), last_id = 0
    sheet.write_row(header)
    to.add("\u{feff}{sheet.take_text()}")  // Excel needs the mark to read UTF-8.
    loop {
      batch = tasks.limit_waits(30s, () => {
        db.all<Failure>(
          "select * from {backlog} where id > {last_id} order by id limit {batch_size}"
        )
      })

      for failure in batch {
        sheet.write_row(cells_of(failure, reviewer_name(failure, edit names)))
      }

      to.add(sheet.take_text())
      last_id = (batch.last() else break).id.value
    }
  })
}

// `names` has those that were already looked up, by id.
fn reviewer_name(failure: Failure, edit names: Map<Text, Text>) -> Text {
  id = failure.reviewer_id else return ""
  names.get_or_insert_by(
    id,
    () => (members_sql.get(id) else panic("a reviewer is never deleted")).name,
  )
}

fn cells_of(failure: Failure, reviewer: Str) -> List<Text> {
  [
    "{failure.id}",
    failure.rack,
    "{failure.slot}",
    failure.product,
    cell_of(failure.temp_mc),
    cell_of(failure.current_ma),
    cell_of(failure.voltage_mv),
    cell_of(failure.cycles),
    failure.out_of_band.map(measure => measure.name).join(" "),
    "{failure.opened_at}",
    failure.status.name,
    reviewer,
    cell_of(failure.rule_id),
    failure.undecided_rule_ids.map(rule_id => "{rule_id}").join(" "),
    failure.serial else "",
  ]
}

fn cell_of(number: Int?) -> Text {
  if number is some(value) { "{value}" } else { "" }
}
