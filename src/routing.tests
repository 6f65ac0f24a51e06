import ./bands { Measures }
import ./conditions { Facts }

// Each rule's queue is its id times ten.
fn rule_of(id: Int, priority: Int, condition: Str) -> Rule {
  Rule { id, priority, queue_id: id * 10, condition: conditions.parse(condition) }
}

// A hot supply, whose rack reported nothing else.
fn route_hot(rules: [Rule]) -> Routing {
  measures = Measures { temp_mc: 90_000 }
  route(rules, Facts { rack_id: 1, rack: "A", slot: 1, product: "PSU-1", serial: none, measures })
}

test "with no rule that matches, a failure goes to the default queue" {
  unrouted = Routing { queue_id: 1, rule_id: none, undecided_rule_ids: [] }
  expect route_hot([]) == unrouted
  expect route_hot([rule_of(1, 5, "temp_mc > 90000")]) == unrouted
}

test "the highest priority wins, and then the oldest, in whatever order the rules come" {
  var rules: List<Rule> = [
    rule_of(1, Int.min_value(), "true"),
    rule_of(2, -1, "temp_mc > 85000"),
    rule_of(3, -1, "product starts_with 'PSU'"),
    rule_of(4, Int.max_value(), "product = 'FAN'"),
  ]
  rules.swap(each(0..4), each(0..4))
  expect route_hot(rules) == Routing { queue_id: 20, rule_id: 2, undecided_rule_ids: [] }
}

test "a rule that can't decide is named and passed over, above the winner or below it" {
  rules = [rule_of(1, 9, "not cycles > 5"), rule_of(2, 5, "true"), rule_of(3, 1, "current_ma < 5")]
  expect route_hot(rules) == Routing { queue_id: 20, rule_id: 2, undecided_rule_ids: [1, 3] }
  expect route_hot(rules[..1]) == Routing { queue_id: 1, rule_id: none, undecided_rule_ids: [1] }
}
