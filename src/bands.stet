// When a reading fails, and which of two values is worse.
import json { Json }
import sql { Row }

pub type Measure = temp_mc | current_ma | voltage_mv | cycles
pub Measure is Json
pub Measure is Row

// What a rack read from a slot. A measure is none if the rack didn't report it.
pub data Measures is Row {
  temp_mc: Int? = none,
  current_ma: Int? = none,
  voltage_mv: Int? = none,
  cycles: Int? = none,
}

pub Measures is Json

// Both bounds are inclusive.
pub data Bounds { min: Int, max: Int } where min <= max, "min can't be above max"

// What a product's readings have to stay within. A measure with no bounds can't fail.
pub data Band {
  temp_mc: Bounds? = none,
  current_ma: Bounds? = none,
  voltage_mv: Bounds? = none,
  cycles: Bounds? = none,
}

pub Band is Json { is_saved = true }

spec fn is_below_or_above(value: Int?, bounds: Bounds?) -> Bool {
  value is some(read) and bounds is some(set) and (read < set.min or read > set.max)
}

// Returns the measures that are out of band. The reading fails if there are any.
pub fn Band.breaches(self, read: Measures) -> List<Measure> {
  claim result.has(:temp_mc) == is_below_or_above(read.temp_mc, @temp_mc)
  claim result.has(:current_ma) == is_below_or_above(read.current_ma, @current_ma)
  claim result.has(:voltage_mv) == is_below_or_above(read.voltage_mv, @voltage_mv)
  claim result.has(:cycles) == is_below_or_above(read.cycles, @cycles)
  claim result.is_empty()
    == not (is_below_or_above(read.temp_mc, @temp_mc)
      or is_below_or_above(read.current_ma, @current_ma)
      or is_below_or_above(read.voltage_mv, @voltage_mv)
      or is_below_or_above(read.cycles, @cycles))

  var found = List<Measure>()
  if not passes(read.temp_mc, @temp_mc) { found.push(:temp_mc) }
  if not passes(read.current_ma, @current_ma) { found.push(:current_ma) }
  if not passes(read.voltage_mv, @voltage_mv) { found.push(:voltage_mv) }
  if not passes(read.cycles, @cycles) { found.push(:cycles) }
  found
}

fn passes(value: Int?, bounds: Bounds?) -> Bool {
  read = value else return true
  set = bounds else return true
  set.min <= read <= set.max
}

// The harm to a lab: a board that's even hotter than one that failed for its heat goes unnoticed.
pub proof fn hotter_still_fails(band: Band, read: Measures, allowed: Int, hot: Int, hotter: Int) {
  require allowed < hot <= hotter
  claim if not band.breaches(Measures { ..read, temp_mc: allowed }).has(:temp_mc)
      and band.breaches(Measures { ..read, temp_mc: hot }).has(:temp_mc) {
    not band.breaches(Measures { ..read, temp_mc: hotter }).is_empty()
  }
}

spec fn is_read_within(value: Int?, bounds: Bounds?) -> Bool {
  set = bounds else return true
  value is some(read) and set.min <= read <= set.max
}

// A reading only shows that a board is sound if none of the sensors that matter was silent.
pub fn Band.is_full_pass(self, read: Measures) -> Bool {
  claim result
    == (is_read_within(read.temp_mc, @temp_mc)
      and is_read_within(read.current_ma, @current_ma)
      and is_read_within(read.voltage_mv, @voltage_mv)
      and is_read_within(read.cycles, @cycles))

  @breaches(read).is_empty()
    and (@temp_mc is none or read.temp_mc is not none)
    and (@current_ma is none or read.current_ma is not none)
    and (@voltage_mv is none or read.voltage_mv is not none)
    and (@cycles is none or read.cycles is not none)
}

// ## Worst values

pub spec fn distance_outside(value: Int, bounds: Bounds?) -> Int {
  set = bounds else return 0
  if set.min <= value <= set.max { return 0 }
  min((value - set.min).abs(), (value - set.max).abs())
}

spec fn is_replaced(shown: Int?, read: Int?, bounds: Bounds?) -> Bool {
  new = read else return false
  kept = shown else return true
  distance_outside(new, bounds) > distance_outside(kept, bounds)
}

spec fn value_after(shown: Int?, read: Int?, bounds: Bounds?) -> Int? {
  if is_replaced(shown, read, bounds) { read } else { shown }
}

// What a failure that shows these values goes on to show, after another failing reading.
pub fn Band.worst_of(self, shown: Measures, read: Measures) -> Measures {
  claim result.temp_mc == value_after(shown.temp_mc, read.temp_mc, @temp_mc)
  claim result.current_ma == value_after(shown.current_ma, read.current_ma, @current_ma)
  claim result.voltage_mv == value_after(shown.voltage_mv, read.voltage_mv, @voltage_mv)
  claim result.cycles == value_after(shown.cycles, read.cycles, @cycles)

  Measures {
    temp_mc: worse(shown.temp_mc, read.temp_mc, @temp_mc),
    current_ma: worse(shown.current_ma, read.current_ma, @current_ma),
    voltage_mv: worse(shown.voltage_mv, read.voltage_mv, @voltage_mv),
    cycles: worse(shown.cycles, read.cycles, @cycles),
  }
}

fn worse(shown: Int?, read: Int?, bounds: Bounds?) -> Int? {
  new = read else return shown
  kept = shown else return read
  set = bounds else return shown
  if set.excess(new) > set.excess(kept) { read } else { shown }
}

// A value and a bound can be too far apart for an Int.
fn Bounds.excess(self, value: Int) -> i128 { max(max(i128(@min) - value, i128(value) - @max), 0) }

// The measures that are in either list, in the usual order.
pub fn in_either(first: [Measure], second: [Measure]) -> List<Measure> {
  claim every measure: Measure {
    result.has(measure) == (first.has(measure) or second.has(measure))
  }

  claim every at in 1..result.size { Int(result[at - 1]) < Int(result[at]) }

  Measure.all.filter(measure => first.has(measure) or second.has(measure))
}

// The harm to a reviewer: a failure looks fine in a measure that it or a later reading has outside.
pub proof fn nothing_outside_is_hidden(
  band: Band,
  shown: Measures,
  read: Measures,
  measure: Measure,
) {
  claim if band.breaches(shown).has(measure) or band.breaches(read).has(measure) {
    band.breaches(band.worst_of(shown, read)).has(measure)
  }
}
