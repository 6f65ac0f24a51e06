// The tables. Every statement in the program is checked against them when it's tested.
import server/api_keys_sql
import server/db
import server/idempotency_sql
import server/members_sql
import server/session_sql

pub type Migrations {}

// At startup the server runs any of these that it hasn't run before. To change a table, add a step
// at the end, and never edit one that has run.
pub Migrations is db.Schema {
  steps = [
    // Another app has another id, so neither starts on the other's database.
    db.app_id("890ab1ef90d98166"),
    idempotency_sql.create_table,
    members_sql.create_table,
    session_sql.create_table,
    db.step(
      "create_queue",
      """
        create table queue (id bigserial primary key, name text not null unique);
        insert into queue (name) values ('default')
        """,
    ),
    db.step("create_product", "create table product (name text primary key, band jsonb not null)"),
    api_keys_sql.create_table,
    db.step(
      "create_rack",
      "create table rack (id bigserial primary key, name text not null unique, slots bigint not null)",
    ),
  ]
}
