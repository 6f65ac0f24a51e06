fn psu(measures: Measures, serial: Text? = none) -> filters.Record {
  Facts { rack_id: 2, rack: "North", slot: 3, product: "PSU-1", serial, measures }.record()
}

test "each field has its own value" {
  record = psu(Measures { temp_mc: 4, current_ma: 5, voltage_mv: 6, cycles: 7 }, "S1")
  condition = parse("""
    rack_id = 2 and rack = 'North' and slot = 3 and product = 'PSU-1' and serial = 'S1'
    and temp_mc = 4 and current_ma = 5 and voltage_mv = 6 and cycles = 7
    """)
  expect condition.matches(record) == some(true)
}

test "the spec's example matches a hot supply" {
  condition = parse("product starts_with 'PSU' and temp_mc > 85000")
  expect condition.matches(psu(Measures { temp_mc: 85_001 })) == some(true)
  expect condition.matches(psu(Measures { temp_mc: 85_000 })) == some(false)
}

test "a condition that hangs on a missing measure is undecided, even when it's negated" {
  field = each("temp_mc", "current_ma", "voltage_mv", "cycles")
  text = each("{field} > 1", "not {field} > 1", "{field} != 1", "{field} not in (1, 2)")
  expect parse("slot = 3 and {text}").matches(psu(Measures {})) is none
}

test "so is one that hangs on a missing serial" {
  text = each("serial = ''", "serial != 'S1'", "not serial starts_with 'S'", "serial like '%'")
  expect parse(text).matches(psu(Measures {})) is none
}

test "a missing measure doesn't matter if the rest decides" {
  expect parse("cycles > 1 or slot = 3").matches(psu(Measures {})) == some(true)
  expect parse("cycles > 1 and slot = 4").matches(psu(Measures {})) == some(false)
}

test "a condition that could never be decided is refused" {
  text = each(
    "",
    "temp_mc >",
    "temp > 1",
    "slot = 3 or temp > 1",
    "^slot = 1",
    "board.serial = 'x'",
    "temp_mc",
    "temp_mc = null",
    "serial = null",
    "serial = 7",
    "verdict = 'pass'",
    "temp_mc > 'hot'",
    "temp_mc > 2027-01-01",
    "product = slot",
    "slot contains 1",
    "slot in (3, 'x')",
  )
  expect parse(text) fails error.Error { status: 400, .. }
}

test "a condition that's accepted decides a failure that has all of its measures" {
  left = each("rack", "slot", "temp_mc", "'a'", "1")
  right = each("product", "cycles", "'%a'", "-1", "0.5", "1e999", "true", "(1, 2.5)", "('a')", "()")
  comparison = each("=", "!=", "<", ">=", "contains", "starts_with", "not like", "in")
  condition = parse("{left} {comparison} {right}") catch error.Error { status: 400, .. } { return }
  record = psu(Measures { temp_mc: 4, current_ma: 5, voltage_mv: 6, cycles: 7 })
  expect condition.matches(record) is not none
}

// ## Conditions against a plain version

type Level = Int where 0 <= it <= 2
type Operator = less | at_most | equal | unequal | at_least | greater
type Sensor = temp_mc | current_ma | voltage_mv | cycles

type Question =
  | compare(Sensor, Operator, Level)
  | among(Sensor, Level, Level)
  | negated(Question)
  | both(Question, Question)
  | either(Question, Question)

table symbol_of(operator: Operator) -> Str {
  :less     => "<"
  :at_most  => "<="
  :equal    => "="
  :unequal  => "!="
  :at_least => ">="
  :greater  => ">"
}

fn Question.written(self) -> Text {
  match self {
    :compare(sensor, operator, level) => "{sensor.name} {symbol_of(operator)} {level}"
    :among(sensor, first, second) => "{sensor.name} in ({first}, {second})"
    :negated(inner) => "not ({inner.written()})"
    :both(left, right) => "({left.written()}) and ({right.written()})"
    :either(left, right) => "({left.written()}) or ({right.written()})"
  }
}

// `read` has a value for each sensor. The answer is none if it's undecided.
fn Question.answer(self, read: [Level?]) -> Bool? {
  match self {
    :compare(sensor, operator, level) => {
      value = try read[Int(sensor)]
      match operator {
        :less => value < level
        :at_most => value <= level
        :equal => value == level
        :unequal => value != level
        :at_least => value >= level
        :greater => value > level
      }
    }
    :among(sensor, first, second) => [first, second].has(try read[Int(sensor)])
    :negated(inner) => not (try inner.answer(read))
    :both(left, right) => settled_by(false, [left.answer(read), right.answer(read)])
    :either(left, right) => settled_by(true, [left.answer(read), right.answer(read)])
  }
}

fn settled_by(decisive: Bool, answers: [Bool?]) -> Bool? {
  if answers.has(some(decisive)) { return decisive }
  if answers.has(none) { none } else { not decisive }
}

test "a condition means what it says, whichever measures are missing" (
  question: Question,
  read: [Level?; 4],
) {
  measures = Measures {
    temp_mc: read[0],
    current_ma: read[1],
    voltage_mv: read[2],
    cycles: read[3],
  }

  expect parse(question.written()).matches(psu(measures)) == question.answer(read)
}
