// The tables. Every statement in the program is checked against them when it's tested.
//
// The steps below are a history, in which later ones replace parts of earlier ones. This is what
// they leave in force today. A test compares these lists with the database, so change them with any
// step that adds or drops a trigger, an index or a named check.
//
// ## failure
// A board's time out of band in one slot, with its worst values, its route and its review. Its
// `rule_id` has no foreign key, since checking one made a post read the rules. A rule is only ever
// marked as deleted, so the id can still be looked up.
//
// Its place in its slot:
// - `failure_is_in_its_rack`, a trigger: the slot is one that the rack has.
// - `one_failure_per_board`, a unique index: a slot has one unclosed failure for each product and
//   serial, where none equals none.
// - `one_failure_per_slot`, a unique index: only one of those is in a queue, and the rest wait.
// - `waiting_failure_has_one_ahead`, a trigger at commit: if any are waiting, one is in a queue.
// - `waiting_failure_is_open`, a check: one that's waiting can't be claimed or closed.
//
// Its review:
// - `only_open_has_no_reviewer`, a check: it has a reviewer exactly if it's claimed or closed.
// - `claim_keeps_its_reviewer`, a trigger: it never goes straight from one reviewer to another.
// - `only_an_open_failure_is_routed`, a trigger: its route is only written while it stays open.
// - `only_closed_has_verdict`, a check: it has no verdict until it's closed.
// - `closed_serial_has_verdict`, a check: with a serial, it needs one to be closed.
// - `closed_failure_is_only_reopened`, a trigger: once closed, it can only be reopened as it was,
//   and not after a `rework` or `scrap` verdict.
//
// Its facts and values:
// - `failure_keeps_its_facts`, a trigger: its rack, slot, product and `opened_at` never change.
// - `failure_keeps_its_serial`, a trigger: nor does its serial.
// - `closed_failure_keeps_its_values`, a trigger: its values can't change as it's closed, or after.
// - `changed_failure_gets_a_version`, a trigger: `version` goes up with new values or a reopen.
// - `failure_version_is_never_set`, a trigger: no statement can set it.
//
// Its other indexes:
// - `failure_by_queue`: a queue's failures, for a search.
// - `backlog_by_queue`: those of them that aren't closed.
// - `claim_by_reviewer`: a person's claims, to release them.
// - `open_failure_by_version`: those that are behind the rules, for the re-routing job.
// - `failure_by_serial`: a board's failures. Postgres is told that serials are distinct, so that it
//   uses this even when thousands of failures share one.
//
// ## reading
// The log, which only grows.
// - `reading_is_in_its_rack`, a trigger: the slot is one that the rack has.
// - `failing_reading_has_failure`, a check: it has a `failure_id` exactly if it's out of band.
// - `new_reading_joins_its_slots_failure`, a trigger: that's the unclosed failure with its own
//   rack, slot, product and serial.
// - `reading_keeps_its_facts`, a trigger: its place, product, measures and time never change.
// - `reading_keeps_its_serial`, a trigger: nor does its serial.
// - `reading_keeps_its_failure`, a trigger: nor does its failure.
// - `reading_by_rack`, `reading_by_slot`, `reading_by_failure`, `reading_by_serial`: an index for
//   each of the log's filters.
//
// ## The rest
// `board` has a row for each product and serial, with its full pass and its repairs. `receipt` has
// the reply to each post that its rack may repeat. `rulebook` has one row, which counts the changes
// to `rule`. The others are `product`, `rack`, `queue` and `queue_reviewer`. The server library has
// its own tables for people, sessions, keys, jobs and used Idempotency-Keys.
// - `rack_keeps_its_slots`, a trigger at commit: a rack never loses a slot.
// - `board_by_product`, an index: a product's boards, for its list and its yield.
// - `receipt_by_age`, an index: the receipts to sweep away.
// - `queue_reviewer_by_person`, an index: the queues that a person is on.

import server/api_keys_sql
import server/db
import server/db_rules
import server/idempotency_sql
import server/jobs_sql
import server/members_sql
import server/session_sql

pub type Migrations {}

// At startup the server runs any of these that it hasn't run before. To change a table, add a step
// at the end, and never edit one that has run. A comment here says why its step was added.
pub Migrations is db.Schema {
  steps = [
    // Another app has another id, so neither starts on the other's database.
    db.app_id("890ab1ef90d98166"),
    idempotency_sql.create_table,
    members_sql.create_table,
    session_sql.create_table,
    db.step(
      "create_queue",
      """
        create table queue (id bigserial primary key, name text not null unique);
        insert into queue (name) values ('default')
        """,
    ),
    db.step("create_product", "create table product (name text primary key, band jsonb not null)"),
    api_keys_sql.create_table,
    db.step(
      "create_rack",
      "create table rack (id bigserial primary key, name text not null unique, slots bigint not null)",
    ),
    db.step(
      "create_reading",
      """
        create table reading (
          id bigserial primary key,
          rack_id bigint not null references rack,
          slot bigint not null,
          product text not null references product,
          temp_mc bigint,
          current_ma bigint,
          voltage_mv bigint,
          cycles bigint,
          out_of_band text[] not null,
          received_at timestamptz not null default now());
        create index reading_by_rack on reading (rack_id, id);
        create index reading_by_slot on reading (rack_id, slot, id)
        """,
    ),
    db.step(
      "create_queue_reviewer",
      """
        create table queue_reviewer (
          queue_id bigint not null references queue,
          person_id text not null references st_member,
          primary key (queue_id, person_id));
        create index queue_reviewer_by_person on queue_reviewer (person_id, queue_id)
        """,
    ),
    db.step(
      "create_rule",
      """
        create table rule (
          id bigserial primary key,
          name text not null,
          condition text not null,
          priority bigint not null,
          queue_id bigint not null references queue,
          deleted boolean not null default false)
        """,
    ),
    // At first a slot could only have one unclosed failure. `add_failure_is_waiting` replaces that
    // index, and `drop_failure_rule_key` drops the key on `rule_id`.
    db.step(
      "create_failure",
      """
        create table failure (
          id bigserial primary key,
          rack_id bigint not null references rack,
          rack text not null,
          slot bigint not null,
          product text not null references product,
          temp_mc bigint,
          current_ma bigint,
          voltage_mv bigint,
          cycles bigint,
          out_of_band text[] not null,
          opened_at timestamptz not null default now(),
          queue_id bigint not null references queue,
          rule_id bigint references rule,
          undecided_rule_ids bigint[] not null,
          status text not null default 'open' check (status in ('open', 'claimed', 'closed')));
        create unique index one_failure_per_slot on failure (rack_id, slot) where status <> 'closed';
        alter table reading
          add column failure_id bigint references failure,
          add constraint failing_reading_has_failure
            check ((failure_id is not null) = (cardinality(out_of_band) > 0));
        create index reading_by_failure on reading (failure_id, id) where failure_id is not null
        """,
    ),
    db.step(
      "add_failure_review",
      """
        alter table failure
          add column reviewer_id text references st_member,
          add column closed_at timestamptz,
          add column note text,
          add constraint only_open_has_no_reviewer check ((reviewer_id is null) = (status = 'open'))
        """,
    ),
    // This was dropped when closed failures could first be reopened.
    db_rules.on_update(
      "claimed_stays_and_closed_is_final",
      "failure",
      "old.status = 'open' or (old.status = 'claimed' and new.queue_id = old.queue_id)",
    ),
    jobs_sql.create_calls_table,
    // The rulebook's one row counts the changes to the rules.
    db.step(
      "create_rulebook",
      """
        create table rulebook (id boolean primary key default true check (id), version bigint not null);
        insert into rulebook (version) values (1);
        alter table failure add column rules_version bigint not null default 0;
        create index open_failure_by_version on failure (rules_version, id) where status = 'open'
        """,
    ),
    db.step(
      "index_failure_by_queue",
      """
        create index failure_by_queue on failure (queue_id, id);
        create index backlog_by_queue on failure (queue_id, id) where status <> 'closed'
        """,
    ),
    db.step(
      "index_failure_by_reviewer",
      "create index claim_by_reviewer on failure (reviewer_id) where status = 'claimed'",
    ),
    // Most of the rules below are plain triggers, because as steps of db_rules they made a large
    // post two to five times as slow, and re-routing a fifth slower. They raise the code that
    // db_rules does, so a write that breaks one fails with 500, and the log names the trigger.
    db.step(
      "create_trigger_functions",
      """
        create function refuse() returns trigger language plpgsql as $$ begin
          raise sqlstate '23R01' using constraint = tg_name;
        end $$;
        create function check_slots() returns trigger language plpgsql as $$ begin
          if exists (
            select 1 from (select rack_id, min(slot), max(slot) from written group by rack_id) used
            where used.min < 1 or used.max > (select slots from rack where rack.id = used.rack_id))
          then raise sqlstate '23R01' using constraint = tg_name; end if;
          return null;
        end $$
        """,
    ),
    db.step(
      "guard_reading_facts",
      """
        create trigger reading_is_in_its_rack after insert on reading
          referencing new table as written execute function check_slots();
        create trigger reading_keeps_its_facts
          after update of rack_id, slot, product, temp_mc, current_ma, voltage_mv, cycles,
            out_of_band, received_at
          on reading execute function refuse()
        """,
    ),
    // At first a failure's values were fixed too. `let_unclosed_failures_get_worse` frees them.
    db.step(
      "guard_failure_facts",
      """
        create trigger failure_is_in_its_rack after insert on failure
          referencing new table as written execute function check_slots();
        create trigger failure_keeps_its_facts
          after update of rack_id, rack, slot, product, temp_mc, current_ma, voltage_mv, cycles,
            out_of_band, opened_at
          on failure execute function refuse()
        """,
    ),
    db_rules.on_update("rack_keeps_its_slots", "rack", "new.slots >= old.slots"),
    // Without the setting, a plan that was made while there were few failures could go on scanning
    // them all for each reading. `add_failure_serial` has the function's present form, and
    // `keep_readings_with_their_product` drops the second trigger.
    db.step(
      "guard_failures_of_readings",
      """
        create function check_failures_of_readings() returns trigger language plpgsql
        set enable_seqscan = off as $$ begin
          if exists (
            select 1 from written
            where failure_id is not null and failure_id is distinct from (
              select id from failure
              where failure.rack_id = written.rack_id and failure.slot = written.slot
                and failure.status <> 'closed'))
          then raise sqlstate '23R01' using constraint = tg_name; end if;
          return null;
        end $$;
        create trigger new_reading_joins_its_slots_failure after insert on reading
          referencing new table as written execute function check_failures_of_readings();
        create trigger moved_reading_joins_its_slots_failure after update on reading
          referencing new table as written execute function check_failures_of_readings()
        """,
    ),
    // A claim can be made, released or closed, but not routed or handed to someone else.
    db.step(
      "guard_claims",
      """
        create trigger claim_keeps_its_reviewer after update of reviewer_id on failure for each row
          when (new.reviewer_id <> old.reviewer_id) execute function refuse();
        create trigger only_an_open_failure_is_routed
          after update of queue_id, rule_id, undecided_rule_ids, rules_version on failure for each row
          when (old.status <> 'open' or new.status <> 'open') execute function refuse()
        """,
    ),
    // This gave a slot an unclosed failure for each product, with all but one waiting. An older
    // build would show those in their queues. `add_failure_serial` replaces the index by product,
    // and `check_slot_by_its_queued_failure` replaces the function.
    db.step(
      "add_failure_is_waiting",
      """
        alter table failure
          add column is_waiting boolean not null default false,
          add constraint waiting_failure_is_open check (status = 'open' or not is_waiting);
        drop index one_failure_per_slot;
        create unique index one_failure_per_slot on failure (rack_id, slot)
          where status <> 'closed' and not is_waiting;
        create unique index one_failure_per_product on failure (rack_id, slot, product)
          where status <> 'closed';
        create function check_slot_is_queued() returns trigger language plpgsql
        set enable_seqscan = off as $$ begin
          if (select bool_and(is_waiting) from failure
            where rack_id = new.rack_id and slot = new.slot and status <> 'closed')
          then raise sqlstate '23R01' using constraint = tg_name; end if;
          return null;
        end $$;
        create constraint trigger waiting_failure_has_one_ahead
          after insert or update of status, is_waiting on failure
          deferrable initially deferred for each row
          when (new.is_waiting or new.status = 'closed') execute function check_slot_is_queued()
        """,
    ).block_rollback(),
    // This made a reading join its own product's failure, and stay there. Those that had joined
    // another product's got a waiting one. `add_failure_serial` replaces the function.
    db.step(
      "keep_readings_with_their_product",
      """
        drop trigger moved_reading_joins_its_slots_failure on reading;
        insert into failure (rack_id, rack, slot, product, temp_mc, current_ma, voltage_mv, cycles,
          out_of_band, opened_at, queue_id, undecided_rule_ids, is_waiting)
        select rack_id, (select name from rack where rack.id = rack_id), slot, product, temp_mc,
          current_ma, voltage_mv, cycles, out_of_band, received_at, 1, array[]::bigint[], true
        from reading where id in (
          select min(reading.id) from reading join failure on failure.id = reading.failure_id
          where failure.status <> 'closed' and reading.product <> failure.product
          group by failure.id, reading.product)
        order by id;
        update reading set failure_id = own.id
        from failure own join failure ahead using (rack_id, slot)
        where own.is_waiting and ahead.status <> 'closed' and not ahead.is_waiting
          and reading.failure_id = ahead.id and reading.product = own.product;
        create trigger reading_keeps_its_failure after update of failure_id on reading
          execute function refuse();
        create or replace function check_failures_of_readings() returns trigger language plpgsql
        set enable_seqscan = off as $$ begin
          if exists (
            select 1 from written
            where failure_id is not null and failure_id is distinct from (
              select id from failure
              where failure.rack_id = written.rack_id and failure.slot = written.slot
                and failure.product = written.product and failure.status <> 'closed'))
          then raise sqlstate '23R01' using constraint = tg_name; end if;
          return null;
        end $$
        """,
    ),
    // A failure's values can change until it's closed, but not as it's closed.
    db.step(
      "let_unclosed_failures_get_worse",
      """
        drop trigger failure_keeps_its_facts on failure;
        create trigger failure_keeps_its_facts after update of rack_id, rack, slot, product, opened_at
          on failure execute function refuse();
        create trigger closed_failure_keeps_its_values
          after update of temp_mc, current_ma, voltage_mv, cycles, out_of_band on failure for each row
          when (new.status = 'closed') execute function refuse()
        """,
    ),
    db.step(
      "add_reading_serial",
      """
        alter table reading add column serial text;
        create trigger reading_keeps_its_serial after update of serial on reading
          execute function refuse()
        """,
    ),
    db.step(
      "index_reading_by_serial",
      """
        create index concurrently if not exists reading_by_serial on reading (serial, id)
        where serial is not null
        """,
    ),
    // Each serial has its own failure in a slot. An older build would give one board's readings to
    // another's failure.
    db.step(
      "add_failure_serial",
      """
        alter table failure add column serial text check (serial <> '');
        create trigger failure_keeps_its_serial after update of serial on failure
          execute function refuse();
        drop index one_failure_per_product;
        create unique index one_failure_per_board
          on failure (rack_id, slot, product, coalesce(serial, '')) where status <> 'closed';
        create or replace function check_failures_of_readings() returns trigger language plpgsql
        set enable_seqscan = off as $$ begin
          if exists (
            select 1 from written
            where failure_id is not null and failure_id is distinct from (
              select id from failure
              where failure.rack_id = written.rack_id and failure.slot = written.slot
                and failure.product = written.product
                and coalesce(failure.serial, '') = coalesce(written.serial, '')
                and failure.status <> 'closed'))
          then raise sqlstate '23R01' using constraint = tg_name; end if;
          return null;
        end $$
        """,
    ).block_rollback(),
    db.step(
      "add_failure_verdict",
      """
        alter table failure
          add column verdict text check (verdict in ('pass', 'rework', 'scrap')),
          add constraint only_closed_has_verdict check (verdict is null or status = 'closed'),
          add constraint closed_serial_has_verdict
            check (verdict is not null or status <> 'closed' or serial is null)
        """,
    ),
    db.step(
      "create_board",
      """
        create table board (
          id bigserial primary key,
          product text not null references product,
          serial text not null check (serial <> ''),
          has_full_pass boolean not null,
          unique (serial, product));
        create index board_by_product on board (product, id)
        """,
    ),
    db.step(
      "index_failure_by_serial",
      "create index failure_by_serial on failure (serial, product) where serial is not null",
    ),
    db.step(
      "add_board_reworks_repaired",
      "alter table board add column reworks_repaired bigint not null default 0",
    ),
    // Many boards can wait for one slot, so this no longer reads them all for each that's added.
    db.step(
      "check_slot_by_its_queued_failure",
      """
        create or replace function check_slot_is_queued() returns trigger language plpgsql
        set enable_seqscan = off as $$ begin
          if exists (select 1 from failure
            where rack_id = new.rack_id and slot = new.slot and status <> 'closed' and not is_waiting)
          then return null; end if;
          if exists (select 1 from failure
            where rack_id = new.rack_id and slot = new.slot and status <> 'closed')
          then raise sqlstate '23R01' using constraint = tg_name; end if;
          return null;
        end $$
        """,
    ),
    // The one change to a closed failure is to reopen it as it was, without its review.
    db.step(
      "let_passed_failures_be_reopened",
      """
        create trigger closed_failure_is_only_reopened after update on failure for each row
          when (old.status = 'closed' and not (
            coalesce(old.verdict, 'pass') = 'pass'
            and new.status = 'open' and new.closed_at is null and new.note is null
            and (new.id, new.temp_mc, new.current_ma, new.voltage_mv, new.cycles, new.out_of_band)
              is not distinct from
              (old.id, old.temp_mc, old.current_ma, old.voltage_mv, old.cycles, old.out_of_band)))
          execute function refuse()
        """,
    ),
    // `only_an_open_failure_is_routed` keeps a claimed failure in its queue.
    db_rules.drop("claimed_stays_and_closed_is_final"),
    // The database counts a failure's versions, so no statement can forget to.
    db.step(
      "add_failure_version",
      """
        alter table failure add column version bigint not null default 1;
        create function advance_failure_version() returns trigger language plpgsql as $$ begin
          new.version := old.version + 1;
          return new;
        end $$;
        create trigger changed_failure_gets_a_version before update on failure for each row
          when ((old.status = 'closed' and new.status <> 'closed')
            or (new.temp_mc, new.current_ma, new.voltage_mv, new.cycles, new.out_of_band)
              is distinct from
              (old.temp_mc, old.current_ma, old.voltage_mv, old.cycles, old.out_of_band))
          execute function advance_failure_version();
        create trigger failure_version_is_never_set after update of version on failure
          execute function refuse()
        """,
    ),
    db.step(
      "create_receipt",
      """
        create table receipt (
          rack_id bigint not null references rack,
          post bytea not null,
          reply text not null,
          logged_at timestamptz not null default now(),
          primary key (rack_id, post));
        create index receipt_by_age on receipt (logged_at)
        """,
    ),
    // If Postgres saw that most failures had one serial, it would expect as many for every board,
    // and scan them all for each. The setting applies from the next `analyze`. A table that has had
    // none is left so, since plans that were made for an empty one would scan it too.
    db.step(
      "expect_few_failures_per_serial",
      """
        alter table failure alter column serial set (n_distinct = -1);
        do $$ begin
          if (select reltuples > 0 from pg_class where oid = 'failure'::regclass)
          then analyze failure (serial); end if;
        end $$
        """,
    ),
    // Checking this key read the rules in a post's transaction, which then conflicted with edits.
    db.step("drop_failure_rule_key", "alter table failure drop constraint failure_rule_id_fkey"),
  ]
}
