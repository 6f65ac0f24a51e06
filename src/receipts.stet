// Keeps the reply to each post that had an Idempotency-Key, so that its rack can repeat it with any
// of its keys. The server library only knows a repeat that's sent with the same key.
import error
import server/db { Tx }
import server/jobs_sql
import server/row
import ./access { OwnRack }

const lifetime = 24h

// `post` is text that's the same for a post and its repeats. Only its hash is saved.
pub fn find(edit tx: Tx, rack: OwnRack, post: Str) -> Text? {
  tx.one<Text>("""
    select reply from {access.receipts_of(rack)}
    where post = sha256({post.bytes}) and logged_at > now() - {lifetime}
    """)
}

// Returns the post's first reply. If it has none, that's what `log` returns.
//
// A new post reads no receipts, or the racks' posts would all conflict. It takes its row first, so
// a twin waits for it, and is then run again.
pub fn once(
  edit tx: Tx,
  rack: OwnRack,
  post: Str,
  log: fn(edit Tx) -> Text fails error.Error,
) -> Text {
  receipts = access.receipts_of(rack)
  taken = tx.execute_and_count("""
    insert into {receipts} (rack_id, post, reply) values ({rack.id}, sha256({post.bytes}), '')
    on conflict (rack_id, post) do update set logged_at = now()
      where receipt.logged_at <= now() - {lifetime}
    """)
  if taken == 0 { return row.required(find(edit tx, rack, post)) }

  reply = log(edit tx)
  tx.execute("""
    insert into {receipts} (rack_id, post, reply) values ({rack.id}, sha256({post.bytes}), {reply})
    on conflict (rack_id, post) do update set reply = excluded.reply
    """)
  reply
}

pub fn run_sweeping() {
  jobs_sql.every("sweep receipts", 1h, tx => {
    tx.execute("delete from {access.receipts_to_sweep()} where logged_at <= now() - {lifetime}")
  })
}
