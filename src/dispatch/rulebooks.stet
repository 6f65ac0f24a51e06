// Loads the rules in force, and routes by them. Their version counts the changes to them.
import error
import sql { Row }
import tasks
import server/db { Tx }
import server/http
import server/row
import ../access { Lead, Rules }
import ../conditions { Facts }
import ../routing { Routing, Rule }
import ./rerouting { request_rerouting }

internal data StoredRule is Row { id: Int, priority: Int, queue_id: Int, condition: Text }

// The rules as they were at one version, oldest first.
internal data Rulebook { version: Int = not_routed, stored: List<StoredRule> = [] }

internal fn load_rulebook(edit tx: Tx) -> Rulebook {
  stored =
    tx.all<StoredRule>("select * from {access.rules_for_dispatch()} where not deleted order by id")
  Rulebook { version: current_version(edit tx), stored }
}

internal fn current_version(edit tx: Tx) -> Int {
  row.required(tx.one<Int>("select version from {access.rulebook_for_dispatch()}"))
}

// The only way to add, edit or delete a rule, so that open failures always follow.
pub fn rules_to_change(lead: Lead, edit tx: Tx) -> sql.Writable<Rules, sql.Everyone> {
  claim if succeeds { advance_version returned _ and request_rerouting returned _ }

  advance_version(edit tx)
  request_rerouting(edit tx)
  access.rules_to_edit(lead)
}

fn advance_version(edit tx: Tx) {
  tx.must_change("update {access.rulebook_for_dispatch()} set version = version + 1")
}

// ## Routing by them

// For a request that may route failures. With a time limit, `cpu` applies between waits.
pub const may_route = http.Options { time_limit: 2m, cpu: 5s }

// Where a failure was sent, and by which version of the rules.
internal data Routed is Row { routing: Routing, rules_version: Int }

// This is behind every version of the rules, so the job routes any open failure that has it.
internal const not_routed = 0

internal type ParsedRules { version: Int, rules: List<Rule> }

internal fn Rulebook.parsed(self) -> ParsedRules {
  rules = @stored.map(rule => {
    condition = conditions.parse(rule.condition) catch _ {
      panic("a rule's condition was checked when it was saved")
    }

    Rule { id: rule.id, priority: rule.priority, queue_id: rule.queue_id, condition }
  })

  ParsedRules { version: @version, rules }
}

internal fn ParsedRules.route(self, facts: Facts) -> Routed {
  Routed { routing: routing.route(@rules, facts), rules_version: @version }
}

// This lets other requests run as it goes, so it's for outside a transaction.
internal fn route_all(rulebook: Rulebook, wanted: [Facts]) -> Map<Facts, Routed> {
  var by_facts = Map<Facts, Routed>()
  if wanted.is_empty() { return by_facts }
  rules = rulebook.parsed()
  for facts in wanted {
    if not tasks.yield_now() { fail error.unavailable("routing ran out of time") }
    by_facts[facts] = rules.route(facts)
  }

  by_facts
}
