// Answers a post, so that a rack which repeats it under an Idempotency-Key has it logged once.
//
// There are two records of a post. The server library keeps one for the key that sent it. That's
// not enough, since a rack's key can change between its tries, so this module keeps a receipt for
// the rack. A post is answered by the first of these that fits:
//
// 1. Its key has sent it before, under this header. The library gives the first reply.
// 2. Its rack has a receipt for it, from any key. It gets the reply on the receipt.
// 3. Its key has used this header for a different post. The library refuses it with `key_reused`.
// 4. It's new. It's logged, and gets a receipt if it has a header.
import error
import json { Json }
import server/db { Tx }
import server/http { Request, Response, SignedIn }
import server/idempotency_sql
import server/jobs_sql
import server/marks
import server/row
import ./access { OwnRack }
import ./judging { Post }

// Logs a post, and returns its reply as JSON.
type Logging = marks.Change<Tx, Text>

pub fn answer(
  caller: SignedIn<Text>,
  request: Request,
  rack_id: Int,
  post: Post,
  log: Logging,
) -> Response {
  identity = identity_of(request, post)
    else return idempotency_sql.write(request, caller, tx => created(log(edit tx)))

  idempotency_sql.write(request, caller, tx => {
    rack = access.own_rack(edit tx, caller, rack_id)
    created(log_once(edit tx, rack, identity, log))
  }) catch e {
    // The library refuses a used header before the receipts have been tried, and they come first.
    if e.client_code() != "key_reused" { fail e }
    rack = access.own_rack_for_now(caller, rack_id)
    created(db.snapshot(tx => first_reply(edit tx, rack, identity)) else fail e)
  }
}

// For a post that can't be logged. If its key has used its header, the library's answer comes
// first.
pub fn refuse(caller: SignedIn<Text>, request: Request, refusal: error.Error) -> Response {
  idempotency_sql.write(request, caller, _ => fail refusal)
}

// A reply's text is the rack's own and isn't from a row, so it can always be shown again.
fn created(reply: Text) -> Response { http.json(201, reply).any_repeat() }

// What a post has in common with its repeats. A receipt has the hash of its JSON.
data Identity is Json { header: Text, post: Post }

fn identity_of(request: Request, post: Post) -> Text? {
  json.encode(Identity { header: try request.header("idempotency-key"), post })
}

// ## Receipts
//
// A new post mustn't read any receipt, even its own, or the racks' posts would all conflict.

const lifetime = 24h

// The receipt is taken before the post is logged, so a twin waits for it, and is then run again.
fn log_once(edit tx: Tx, rack: OwnRack, identity: Str, log: Logging) -> Text {
  if not take_receipt(edit tx, rack, identity) {
    return row.required(first_reply(edit tx, rack, identity))
  }

  reply = log(edit tx)
  fill_in_receipt(edit tx, rack, identity, reply)
  reply
}

// Adds a blank receipt, or takes over one that has expired. Returns false if the post has one.
fn take_receipt(edit tx: Tx, rack: OwnRack, identity: Str) -> Bool {
  taken = tx.execute_and_count("""
    insert into {access.receipts_of(rack)} (rack_id, post, reply)
    values ({rack.id}, sha256({identity.bytes}), '')
    on conflict (rack_id, post) do update set logged_at = now()
      where receipt.logged_at <= now() - {lifetime}
    """)
  taken > 0
}

// This updates the row that was just taken. A plain `update` would search for it, and Postgres
// counts that as reading its neighbors. An insert that conflicts reaches it without a read.
fn fill_in_receipt(edit tx: Tx, rack: OwnRack, identity: Str, reply: Str) {
  tx.execute("""
    insert into {access.receipts_of(rack)} (rack_id, post, reply)
    values ({rack.id}, sha256({identity.bytes}), {reply})
    on conflict (rack_id, post) do update set reply = excluded.reply
    """)
}

fn first_reply(edit tx: Tx, rack: OwnRack, identity: Str) -> Text? {
  tx.one<Text>("""
    select reply from {access.receipts_of(rack)}
    where post = sha256({identity.bytes}) and logged_at > now() - {lifetime}
    """)
}

pub fn run_sweeping() {
  jobs_sql.every("sweep receipts", 1h, tx => {
    tx.execute("delete from {access.receipts_to_sweep()} where logged_at <= now() - {lifetime}")
  })
}
