// Reviewers page through a queue, with their own search and sort.
import error
import filters
import sql { Row }
import server/db { Page, Tx }
import server/db_query
import server/http
import server/owned
import server/verbs { Verbs }
import ./access { Failures, Person }
import ./failures { Failure }
import ./queues { Queue }

pub fn add_routes(edit router: http.Router<Text>) {
  // A short search can still read a whole queue.
  router.with(http.Options { time_limit: 10s }, group => {
    group.query("GET /queues/:id/failures", search_queue)
  })
}

// As in ?search=product starts_with 'PSU' and status = 'open'&sort=-temp_mc,slot
data Search is http.Query { search: Text = "", sort: Text = "", include_closed: Bool = false }

fn searchable(take rows: sql.Rows<Failures>) -> db_query.Table {
  db_query.table(
    rows,
    fields: [
      db_query.column("id", :int),
      db_query.column("rack_id", :int),
      db_query.column("rack", :text),
      db_query.column("slot", :int),
      db_query.column("product", :text),
      db_query.column("serial", :text),
      db_query.column("temp_mc", :int),
      db_query.column("current_ma", :int),
      db_query.column("voltage_mv", :int),
      db_query.column("cycles", :int),
      db_query.column("opened_at", :time),
      db_query.column("rule_id", :int),
      db_query.column("status", :text),
      db_query.column("reviewer_id", :text),
      db_query.column("closed_at", :time),
      db_query.column("note", :text),
      db_query.column("verdict", :text),
    ],
    rule: filters.everything(),
  )
}

const limits = db_query.Limits { max_terms: 50 }

data Found is Row { id: Int }

fn search_queue(
  person: Person,
  edit tx: Tx,
  id: Int,
  wanted: Search,
  paging: owned.Wanted<100>,
) -> Page<Failure> {
  queue = error.found(tx.find<Queue>(access.queues(person), id))
  var rows = access.failures(person).where("queue_id = {queue.id}")
  if not wanted.include_closed { rows = rows.where("status <> 'closed'") }

  search = if wanted.search.is_blank() {
    filters.everything()
  } else {
    filters.parse(wanted.search, parameters: [("me", :text(person.id))])
  }

  // A missing value comes last in either direction, so the hottest slot leads `-temp_mc`.
  var sort = filters.parse_sort(wanted.sort)
  for edit key in sort { key.null_is_smallest = key.descending }

  query = db_query.build("failures", search, sort, _ => searchable(copy rows), limits)
  found = query.page_in<Found>(edit tx, paging.page())

  // db_query can't return a list, so the records are read separately, from the same snapshot.
  ids = found.items.map(item => item.id)
  items = tx.all<Failure>(
    "select * from {rows} where id = any({ids}) order by array_position({ids}::bigint[], id)"
  )
  Page { items, next: found.next }
}
