// Opens failures and puts them in queues. Nothing else chooses a failure's queue.
import sql { Row }
import server/db { Tx }
import ./access
import ./bands { Measure }
import ./conditions { Facts }
import ./routing { Routing, Rule }

data StoredRule is Row { id: Int, priority: Int, queue_id: Int, condition: Text }

fn load_rules(edit tx: Tx) -> List<Rule> {
  stored =
    tx.all<StoredRule>("select * from {access.rules_for_dispatch()} where not deleted order by id")
  stored.map(rule => {
    condition = conditions.parse(rule.condition) catch _ {
      panic("a rule's condition was checked when it was saved")
    }

    Rule { id: rule.id, priority: rule.priority, queue_id: rule.queue_id, condition }
  })
}

// A reading that's out of band.
pub data Breach is Row { facts: Facts, out_of_band: List<Measure> }

data NewFailure is Row { breach: Breach, routing: Routing }
data InSlot is Row { id: Int, slot: Int }

// Makes sure that each of these slots of one rack has a failure that isn't closed, and returns its
// id by the slot's number. A slot that has none gets one from the first of its breaches.
pub fn failures_for(edit tx: Tx, rack_id: Int, breaches: [Breach]) -> Map<Int, Int> {
  if breaches.is_empty() { return Map() }
  slots = breaches.map(breach => breach.facts.slot)
  existing = unclosed_in(edit tx, rack_id, slots)
  if slots.all(slot => existing.has(slot)) { return existing }

  rules = load_rules(edit tx)
  var covered = Set.of(existing.keys()), opened = List<NewFailure>()
  for breach in breaches {
    if covered.has(breach.facts.slot) { continue }
    covered.add(breach.facts.slot)
    opened.push(NewFailure { breach, routing: routing.route(rules, breach.facts.record()) })
  }

  _ = tx.insert_all(access.failures_for_dispatch(), opened)
  unclosed_in(edit tx, rack_id, slots)
}

fn unclosed_in(edit tx: Tx, rack_id: Int, slots: [Int]) -> Map<Int, Int> {
  found = tx.all<InSlot>("""
    select id, slot from {access.failures_for_dispatch()}
    where rack_id = {rack_id} and slot = any({slots}) and status <> 'closed'
    """)
  Map.of(found, failure => (failure.slot, failure.id))
}
