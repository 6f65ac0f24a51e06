// The statements that load failures, add new ones, and save new values and routes for many at once.
import sql { Row }
import server/db { Tx }
import server/row
import ../access
import ./rulebooks { Routed }
import ./worsening { Breach, Occupant, Opener, StoredFailure }

internal fn load_failure(edit tx: Tx, id: Int) -> StoredFailure {
  row.required(tx.find<StoredFailure>(access.failures_for_dispatch(), id))
}

// The unclosed failures of these breaches' occupants, and the one that each of their slots has in a
// queue. Any number of other serials may be waiting for those slots, so they're left out.
internal fn unclosed_in(
  edit tx: Tx,
  rack_id: Int,
  breaches: [Breach],
) -> Map<Occupant, StoredFailure> {
  slots = breaches.map(breach => breach.facts.slot)
  serials = breaches.filter_map(breach => breach.facts.serial)
  found = tx.all<StoredFailure>("""
    select * from {access.failures_for_dispatch()}
    where rack_id = {rack_id} and slot = any({slots}) and status <> 'closed'
      and (not is_waiting or serial is null or serial in (select unnest({serials}::text[])))
    """)
  Map.of(found, failure => (failure.shown.occupant(), failure))
}

internal data NewFailure is Row { opener: Opener, routed: Routed }

// Only a row that this transaction can't see can be in the way. With `do nothing` that's a
// conflict, so the post is run again, and without it the post may be refused as a duplicate.
internal fn save_new(edit tx: Tx, opened: [NewFailure]) {
  _ = tx.insert_all(access.failures_for_dispatch(), opened, on_conflict: "do nothing")
}

// ## Rewriting
//
// Every row is already there. An insert is the quick way to write many, and with an update for
// each, a whole rack's post took long enough to be refused.

const take_values: Sql = """
  temp_mc = excluded.temp_mc, current_ma = excluded.current_ma, voltage_mv = excluded.voltage_mv,
    cycles = excluded.cycles, out_of_band = excluded.out_of_band
  """

const take_route: Sql = """
  queue_id = excluded.queue_id, rule_id = excluded.rule_id,
    undecided_rule_ids = excluded.undecided_rule_ids, rules_version = excluded.rules_version
  """

// A claimed failure only takes its new values, and an open one its new route too.
internal fn save_worsened(edit tx: Tx, worsened: [StoredFailure]) {
  failures = access.failures_for_dispatch()
  claimed = worsened.filter(failure => failure.status == :claimed)
  open = worsened.filter(failure => failure.status == :open)
  _ = tx.insert_all(failures, claimed, on_conflict: "(id) do update set {take_values}")
  _ = tx.insert_all(failures, open, on_conflict: "(id) do update set {take_values}, {take_route}")
}

// Leaves out any failure that has been claimed, closed, routed or made worse since it was read.
internal fn save_routes_of_unchanged(edit tx: Tx, rerouted: [StoredFailure]) {
  _ = tx.insert_all(access.failures_for_dispatch(), rerouted, on_conflict: """
    (id) do update set {take_route}
    where failure.status = 'open' and failure.rules_version < excluded.rules_version
      and (failure.temp_mc, failure.current_ma, failure.voltage_mv, failure.cycles)
        is not distinct from
        (excluded.temp_mc, excluded.current_ma, excluded.voltage_mv, excluded.cycles)
    """)
}
