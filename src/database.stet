// The tables. Every statement in the program is checked against them when it's tested.
import server/api_keys_sql
import server/db
import server/db_rules
import server/idempotency_sql
import server/jobs_sql
import server/members_sql
import server/session_sql

pub type Migrations {}

// At startup the server runs any of these that it hasn't run before. To change a table, add a step
// at the end, and never edit one that has run.
pub Migrations is db.Schema {
  steps = [
    // Another app has another id, so neither starts on the other's database.
    db.app_id("890ab1ef90d98166"),
    idempotency_sql.create_table,
    members_sql.create_table,
    session_sql.create_table,
    db.step(
      "create_queue",
      """
        create table queue (id bigserial primary key, name text not null unique);
        insert into queue (name) values ('default')
        """,
    ),
    db.step("create_product", "create table product (name text primary key, band jsonb not null)"),
    api_keys_sql.create_table,
    db.step(
      "create_rack",
      "create table rack (id bigserial primary key, name text not null unique, slots bigint not null)",
    ),
    db.step(
      "create_reading",
      """
        create table reading (
          id bigserial primary key,
          rack_id bigint not null references rack,
          slot bigint not null,
          product text not null references product,
          temp_mc bigint,
          current_ma bigint,
          voltage_mv bigint,
          cycles bigint,
          out_of_band text[] not null,
          received_at timestamptz not null default now());
        create index reading_by_rack on reading (rack_id, id);
        create index reading_by_slot on reading (rack_id, slot, id)
        """,
    ),
    db.step(
      "create_queue_reviewer",
      """
        create table queue_reviewer (
          queue_id bigint not null references queue,
          person_id text not null references st_member,
          primary key (queue_id, person_id));
        create index queue_reviewer_by_person on queue_reviewer (person_id, queue_id)
        """,
    ),
    db.step(
      "create_rule",
      """
        create table rule (
          id bigserial primary key,
          name text not null,
          condition text not null,
          priority bigint not null,
          queue_id bigint not null references queue,
          deleted boolean not null default false)
        """,
    ),
    // A failure has one queue, and a slot has at most one failure that isn't closed. Every reading
    // that's out of band belongs to a failure.
    db.step(
      "create_failure",
      """
        create table failure (
          id bigserial primary key,
          rack_id bigint not null references rack,
          rack text not null,
          slot bigint not null,
          product text not null references product,
          temp_mc bigint,
          current_ma bigint,
          voltage_mv bigint,
          cycles bigint,
          out_of_band text[] not null,
          opened_at timestamptz not null default now(),
          queue_id bigint not null references queue,
          rule_id bigint references rule,
          undecided_rule_ids bigint[] not null,
          status text not null default 'open' check (status in ('open', 'claimed', 'closed')));
        create unique index one_failure_per_slot on failure (rack_id, slot) where status <> 'closed';
        alter table reading
          add column failure_id bigint references failure,
          add constraint failing_reading_has_failure
            check ((failure_id is not null) = (cardinality(out_of_band) > 0));
        create index reading_by_failure on reading (failure_id, id) where failure_id is not null
        """,
    ),
    db.step(
      "add_failure_review",
      """
        alter table failure
          add column reviewer_id text references st_member,
          add column closed_at timestamptz,
          add column note text,
          add constraint only_open_has_no_reviewer check ((reviewer_id is null) = (status = 'open'))
        """,
    ),
    db_rules.on_update(
      "claimed_stays_and_closed_is_final",
      "failure",
      "old.status = 'open' or (old.status = 'claimed' and new.queue_id = old.queue_id)",
    ),
    jobs_sql.create_calls_table,
    // The rulebook's one row counts the changes to the rules.
    db.step(
      "create_rulebook",
      """
        create table rulebook (id boolean primary key default true check (id), version bigint not null);
        insert into rulebook (version) values (1);
        alter table failure add column rules_version bigint not null default 0;
        create index open_failure_by_version on failure (rules_version, id) where status = 'open'
        """,
    ),
    db.step(
      "index_failure_by_queue",
      """
        create index failure_by_queue on failure (queue_id, id);
        create index backlog_by_queue on failure (queue_id, id) where status <> 'closed'
        """,
    ),
    db.step(
      "index_failure_by_reviewer",
      "create index claim_by_reviewer on failure (reviewer_id) where status = 'claimed'",
    ),
  ]
}
