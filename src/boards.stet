// Follows each board by its product and serial, and tells leads whether it may ship.
//
// A board's status isn't stored, but worked out from its failures whenever it's read. So it's never
// behind, and a close needn't write a row that the board's rack writes with every post.
import error
import json { Json }
import sql { Row }
import url
import server/db { Page, Tx }
import server/http
import server/owned
import server/row_ids { Id }
import server/verbs { Verbs }
import ./access { Boards, Lead, OwnRack }
import ./standing { Group, Standing, Status, Yield, status_in_sql }

pub fn add_routes(edit router: http.Router<Text>) {
  router.read("GET /boards", list_boards)
  router.read("GET /boards/:id", show_board)
  router.change("POST /boards/:id/repair", repair_board)
  router.read("GET /yield", show_yield)
}

// ## What posts record

// What tells one board from another, wherever it is.
pub data Board { product: Text, serial: Text }

// Adds the boards that are new, in this order, and records those that have had a full pass.
//
// It reads nothing, since racks that each read and wrote 1,000 boards would all conflict. The rows
// are numbered as they came and then written by product and serial, so that two posts can't
// deadlock.
pub fn record(edit tx: Tx, rack: OwnRack, has_full_pass: Map<Board, Bool>) {
  if has_full_pass.is_empty() { return }
  products = has_full_pass.map((board, _) => board.product)
  serials = has_full_pass.map((board, _) => board.serial)
  tx.execute("""
    insert into {access.boards_for(rack)} (id, product, serial, has_full_pass)
    select numbered.id, numbered.product, numbered.serial, numbered.passed from (
      select nextval('board_id_seq') as id, sent.*
      from unnest({products}::text[], {serials}::text[], {has_full_pass.values()}::boolean[])
        sent (product, serial, passed)) numbered
    order by numbered.product, numbered.serial
    on conflict (product, serial) do update set has_full_pass = true
      where excluded.has_full_pass and not board.has_full_pass
    """)
}

// ## What leads see
//
// A yield, or a search for a rare status, goes through every board. So those are sent as long
// reads, which take turns at a quarter of the connections, and leave the rest for the racks.

data History is Row {
  id: Id<Boards>,
  product: Text,
  serial: Text,
  standing: Standing,
  failure_ids: List<Int>,
}

fn histories(lead: Lead) -> sql.Rows<History> {
  """
    select board.id, board.product, board.serial, board.reworks_repaired, board.has_full_pass, past.*
    from {access.boards(lead)}, lateral (
      select count(*) as failures, count(*) filter (where failure.status <> 'closed') as unclosed,
        count(*) filter (where failure.verdict = 'scrap') as scraps,
        count(*) filter (where failure.verdict = 'rework') as reworks,
        coalesce(array_agg(failure.id order by failure.id), array[]::bigint[]) as failure_ids
      from {access.every_failure(lead)}
      where failure.product = board.product and failure.serial = board.serial) past
    """
}

data BoardReply is Json {
  id: Id<Boards>,
  product: Text,
  serial: Text,
  status: Status,
  failure_ids: List<Int>,
}

fn History.reply(self) -> BoardReply {
  BoardReply {
    id: @id,
    product: @product,
    serial: @serial,
    status: @standing.status(),
    failure_ids: @failure_ids,
  }
}

fn show_board(lead: Lead, id: Int) -> BoardReply {
  error.found(db.find<History>(histories(lead), id)).reply()
}

data Wanted is http.Query { product: Text? = none, serial: Text? = none, status: Status? = none }

// The library ignores a parameter that's empty or unknown. Here that would list other boards than
// the one that was asked about, and a script could ship it on their word.
fn check_query(request: http.Request) {
  (_, query) = request.target().cut('?')
  for parameter in url.parse_query(query else "") {
    problem = match parameter.name {
      "limit" | "after" => continue
      "product" | "serial" | "status" => {
        if not parameter.value.is_empty() { continue }
        error.bad_request("can't be empty")
      }
      else => error.bad_request("isn't a parameter of this list")
    }

    fail error.with_field(problem, parameter.name)
  }
}

// In the order first logged.
fn list_boards(
  lead: Lead,
  request: http.Request,
  wanted: Wanted,
  paging: owned.Wanted<500>,
) -> Page<BoardReply> {
  check_query(request)
  var rows = histories(lead)
  if wanted.product is some(product) { rows = rows.where("product = {product}") }
  if wanted.serial is some(serial) { rows = rows.where("serial = {serial}") }
  found = match wanted.status {
    none => db.page<History>(rows, "id", paging.page())
    some(status) => page_by_long_read(rows.where("{status_in_sql} = {status}"), paging.page())
  }

  Page { items: found.items.map(history => history.reply()), next: found.next }
}

fn page_by_long_read(rows: sql.Rows<History>, wanted: db.PageRequest) -> Page<History> {
  // A long snapshot has to be given an output, such as a stream, but a page is simply returned.
  var no_output = ()
  db.long_snapshot(edit no_output, (tx, _) => tx.page<History>(rows, "id", wanted))
}

fn repair_board(lead: Lead, edit tx: Tx, id: Int) -> BoardReply {
  claim if succeeds { Standing.after_repair returned some(_) }

  history = error.found(tx.find<History>(histories(lead), id))
  repaired = history.standing.after_repair()
    else fail error.conflict("its status isn't rework", code: "not_in_rework")
  tx.must_change("""
    update {access.boards_to_repair(lead)}
    set reworks_repaired = {repaired.reworks_repaired}, has_full_pass = {repaired.has_full_pass}
    where id = {id}
    """)
  History { ..history, standing: repaired }.reply()
}

data OfProduct is http.Query { product: Text }

fn show_yield(lead: Lead, wanted: OfProduct) -> Yield {
  product = error.found(
    db.one<Text>("select name from {access.products(lead.caller)} where name = {wanted.product}")
  )

  var groups = List<Group>()
  db.each_batch<Group>(
    """
      select failures, unclosed, scraps, reworks, reworks_repaired, has_full_pass, count(*) as boards
      from {histories(lead)} history where product = {product}
      group by failures, unclosed, scraps, reworks, reworks_repaired, has_full_pass
      """,
    batch => groups.append(batch),
  )
  standing.yield_of(groups)
}
