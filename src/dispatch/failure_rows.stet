// The statements that load unclosed failures, and that save new values and routes for them.
import sql { Row }
import server/db { Tx }
import ../access
import ../review { Status }
import ./rulebooks { Routed }
import ./worsening { Board, Breach, Unclosed }

internal data Rewritten is Row { id: Int, shown: Breach, routed: Routed }

// Those of these breaches' boards, and the one that each of their slots has in a queue. Any number
// of other serials may be waiting for those slots, so they're left out.
internal fn unclosed_in(edit tx: Tx, rack_id: Int, breaches: [Breach]) -> Map<Board, Unclosed> {
  slots = breaches.map(breach => breach.facts.slot)
  serials = breaches.filter_map(breach => breach.facts.serial)
  found = tx.all<Unclosed>("""
    select * from {access.failures_for_dispatch()}
    where rack_id = {rack_id} and slot = any({slots}) and status <> 'closed'
      and (not is_waiting or serial is null or serial in (select unnest({serials}::text[])))
    """)
  Map.of(found, failure => (failure.shown.board(), failure))
}

const take_values: Sql = """
  (id) do update set temp_mc = excluded.temp_mc, current_ma = excluded.current_ma,
    voltage_mv = excluded.voltage_mv, cycles = excluded.cycles, out_of_band = excluded.out_of_band
  """

internal const take_route: Sql = """
  queue_id = excluded.queue_id, rule_id = excluded.rule_id,
    undecided_rule_ids = excluded.undecided_rule_ids, rules_version = excluded.rules_version
  """

// Every row is already there. An insert is the quick way to write many, and with an update for
// each, a whole rack's post took long enough to be refused.
internal fn save_worsened(edit tx: Tx, worsened: [Unclosed]) {
  failures = access.failures_for_dispatch()
  _ = tx.insert_all(failures, rows_of(worsened, :claimed), on_conflict: "{take_values}")
  _ = tx.insert_all(failures, rows_of(worsened, :open), on_conflict: "{take_values}, {take_route}")
}

fn rows_of(failures: [Unclosed], status: Status) -> List<Rewritten> {
  failures.filter(failure => failure.status == status).map(failure => {
    Rewritten { id: failure.id, shown: failure.shown, routed: failure.routed }
  })
}
