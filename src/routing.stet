// Which queue a failure belongs in.
import filters { Comparison, Filter }
import sql { Row }
import ./bands { Measure }
import ./conditions { Facts }

// The first migration of the queues adds this one.
pub const default_queue_id = 1

// Ids are given out in order, so an older rule has a lower one.
pub data Rule { id: Int, priority: Int, queue_id: Int, condition: Filter }

// `rule_id` is none if no rule matched.
pub data Routing is Row { queue_id: Int, rule_id: Int?, undecided_rule_ids: List<Int> }

// `Filter.matches` is none if the answer hangs on a field that the failure doesn't have.
spec fn is_match(rule: Rule, failure: Facts) -> Bool {
  rule.condition.matches(failure.record()) == some(true)
}

spec fn is_undecided(rule: Rule, failure: Facts) -> Bool {
  rule.condition.matches(failure.record()) is none
}

// The rules may be in any order.
pub fn route(rules: [Rule], failure: Facts) -> Routing {
  // It goes to the default queue if no rule matches, and otherwise by a rule.
  claim (result.rule_id is none) == every rule in rules { not is_match(rule, failure) }
  claim if result.rule_id is none { result.queue_id == default_queue_id }

  // That rule matches, and any other that matches has a lower priority, or the same and is newer.
  claim if result.rule_id is some(id) {
    any chosen in rules {
      chosen.id == id
        and chosen.queue_id == result.queue_id
        and is_match(chosen, failure)
        and every other in rules {
          if is_match(other, failure) {
            other.priority < chosen.priority
              or (other.priority == chosen.priority and other.id >= id)
          }
        }
    }
  }

  // It names every rule that couldn't decide, whatever its priority, and no other.
  claim every rule in rules {
    if is_undecided(rule, failure) { result.undecided_rule_ids.has(rule.id) }
  }

  claim every id in result.undecided_rule_ids {
    any rule in rules { rule.id == id and is_undecided(rule, failure) }
  }

  record = failure.record()
  var best: Int? = none, undecided_rule_ids = List<Int>()
  for at, rule in rules {
    invariant match best {
      none => every other in rules[..at] { not is_match(other, failure) }
      some(leader) => 0 <= leader < at
        and is_match(rules[leader], failure)
        and every other in rules[..at] {
          if is_match(other, failure) { not other.outranks(rules[leader]) }
        }
    }

    match rule.condition.matches(record) {
      none => undecided_rule_ids.push(rule.id)
      some(true) => if best is none or (best is some(leader) and rule.outranks(rules[leader])) {
        best = at
      }
      some(false) => {}
    }
  }

  winner = best
    else return Routing { queue_id: default_queue_id, rule_id: none, undecided_rule_ids }
  Routing { queue_id: rules[winner].queue_id, rule_id: rules[winner].id, undecided_rule_ids }
}

fn Rule.outranks(self, other: Rule) -> Bool {
  @priority > other.priority or (@priority == other.priority and @id < other.id)
}

// The harm to a reviewer: they're sent a failure that no rule for their queue is known to match.
pub proof fn nobody_gets_a_stray(rules: [Rule], failure: Facts, queue_id: Int) {
  require queue_id != default_queue_id
  require every rule in rules {
    if rule.queue_id == queue_id { not is_match(rule, failure) }
  }

  claim route(rules, failure).queue_id != queue_id
}

// The harm to a lead: a failure's record blames a rule that it also says couldn't decide.
pub proof fn undecided_never_takes(rules: [Rule], failure: Facts) {
  require every i in 0..rules.size {
    every j in 0..i { rules[i].id != rules[j].id }
  }

  claim if route(rules, failure).rule_id is some(id) {
    not route(rules, failure).undecided_rule_ids.has(id)
  }
}

spec fn reported(failure: Facts, measure: Measure) -> Int? {
  match measure {
    :temp_mc => failure.measures.temp_mc
    :current_ma => failure.measures.current_ma
    :voltage_mv => failure.measures.voltage_mv
    :cycles => failure.measures.cycles
  }
}

// The harm to a lab: a sensor that's silent is taken for one that read zero, or that's fine.
pub proof fn silence_decides_nothing(
  failure: Facts,
  measure: Measure,
  comparison: Comparison,
  limit: Int,
) {
  require reported(failure, measure) is none

  spec question = filters.compare(measure.name, comparison, :int(limit))
  claim question.matches(failure.record()) is none
  claim Filter.none_of([question]).matches(failure.record()) is none
}

// The harm to a lead: a rule about one measure is decided by another, or isn't decided at all.
pub proof fn a_limit_is_held_against_its_measure(failure: Facts, measure: Measure, limit: Int) {
  spec above = filters.compare(measure.name, :greater, :int(limit))
  spec below = filters.compare(measure.name, :less, :int(limit))
  claim if reported(failure, measure) is some(read) {
    above.matches(failure.record()) == some(read > limit)
      and below.matches(failure.record()) == some(read < limit)
  }
}
