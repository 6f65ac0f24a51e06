// What a routing rule may ask about a failure, as in
// `product starts_with 'PSU' and temp_mc > 85000`.
import error
import filters { Filter, Operand, Value }
import sql { Row }
import ./bands { Measures }

// A failure's values, and where they came from.
pub data Facts is Row {
  rack_id: Int,
  rack: Text,
  slot: Int,
  product: Text,
  serial: Text?,
  measures: Measures,
}

type Kind = number | text

table Field  | kind: Kind {
  rack_id    | :number
  rack       | :text
  slot       | :number
  product    | :text
  serial     | :text
  temp_mc    | :number
  current_ma | :number
  voltage_mv | :number
  cycles     | :number
}

fn Facts.value_of(self, field: Field) -> Value? {
  match field {
    :rack_id => Value.int(@rack_id)
    :rack => Value.text(@rack)
    :slot => Value.int(@slot)
    :product => Value.text(@product)
    :serial => Value.text(try @serial)
    :temp_mc => Value.int(try @measures.temp_mc)
    :current_ma => Value.int(try @measures.current_ma)
    :voltage_mv => Value.int(try @measures.voltage_mv)
    :cycles => Value.int(try @measures.cycles)
  }
}

spec fn has_number(record: filters.Record, name: Str, number: Int?) -> Bool {
  match number {
    none => not record.has(name)
    some(read) => record.get(name) is some(:int(value)) and value == read
  }
}

spec fn has_text(record: filters.Record, name: Str, text: Str) -> Bool {
  record.get(name) is some(:text(value)) and value == text
}

// A measure or a serial that wasn't reported is left out. As a null it would make
// `not temp_mc > 85000` true, where such a rule has to be undecided.
pub fn Facts.record(self) -> filters.Record {
  claim has_number(result, "rack_id", @rack_id) and has_text(result, "rack", @rack)
  claim has_number(result, "slot", @slot) and has_text(result, "product", @product)
  claim match @serial {
    none => not result.has("serial")
    some(serial) => has_text(result, "serial", serial)
  }

  claim has_number(result, "temp_mc", @measures.temp_mc)
  claim has_number(result, "current_ma", @measures.current_ma)
  claim has_number(result, "voltage_mv", @measures.voltage_mv)
  claim has_number(result, "cycles", @measures.cycles)

  var record = filters.Record()
  for field in Field.all {
    if @value_of(field) is some(value) { record[field.name] = value }
  }

  record
}

// Reads a rule's condition. Fails with 400 unless it can decide every failure that has all of its
// fields, so that a mistake is reported to its author, and doesn't quietly misroute failures.
pub fn parse(text: Str) -> Filter {
  condition = filters.parse(text)
  error.check(condition.paths() is not none, "is nested too deeply, or has a stray ^")
  check_parts(condition)
  condition
}

fn check_parts(condition: Filter) {
  match condition {
    :all_of(parts) | :any_of(parts) | :none_of(parts) => for part in parts { check_parts(part) }
    :compare(left, comparison, right) => {
      kind = kind_of(left)
      error.check(kind_of(right) == kind, "compares a number with a text")
      if comparison is :contains | :starts_with | :like {
        error.check(kind == :text, "uses a comparison for texts on a number")
      }
    }
    :one_of(operand, values) => {
      kind = kind_of(operand)
      for value in values {
        error.check(kind_of_value(value) == kind, "compares a number with a text")
      }
    }
    :is_null(_) =>
      fail error.bad_request("can't test for null: a missing field leaves a rule undecided")
    :exists(_, _) => fail unknown_field()
  }
}

fn kind_of(operand: Operand) -> Kind {
  match operand {
    :field(name) => (Field.from_name(name.text) else fail unknown_field()).kind
    :value(value) => kind_of_value(value)
  }
}

fn kind_of_value(value: Value) -> Kind {
  match value {
    :int(_) | :decimal(_) | :float(_) => :number
    :text(_) => :text
    :null | :bool(_) | :date(_) | :time(_) => {
      fail error.bad_request("can only compare numbers and texts")
    }
  }
}

fn unknown_field() -> error.Error {
  error.bad_request(
    "can only name rack_id, rack, slot, product, serial, temp_mc, current_ma, voltage_mv and cycles"
  )
}
