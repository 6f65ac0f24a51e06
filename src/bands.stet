// When a reading fails.
import json { Json }
import sql { Row }

pub type Measure = temp_mc | current_ma | voltage_mv | cycles
pub Measure is Json
pub Measure is Row

// What a rack read from a slot. A measure is none if the rack didn't report it.
pub data Measures is Row {
  temp_mc: Int? = none,
  current_ma: Int? = none,
  voltage_mv: Int? = none,
  cycles: Int? = none,
}

pub Measures is Json

// Both bounds are inclusive.
pub data Bounds { min: Int, max: Int } where min <= max, "min can't be above max"

// What a product's readings have to stay within. A measure with no bounds can't fail.
pub data Band {
  temp_mc: Bounds? = none,
  current_ma: Bounds? = none,
  voltage_mv: Bounds? = none,
  cycles: Bounds? = none,
}

pub Band is Json { is_saved = true }

spec fn is_below_or_above(value: Int?, bounds: Bounds?) -> Bool {
  value is some(read) and bounds is some(set) and (read < set.min or read > set.max)
}

// Returns the measures that are out of band. The reading fails if there are any.
pub fn Band.breaches(self, read: Measures) -> List<Measure> {
  claim result.has(:temp_mc) == is_below_or_above(read.temp_mc, @temp_mc)
  claim result.has(:current_ma) == is_below_or_above(read.current_ma, @current_ma)
  claim result.has(:voltage_mv) == is_below_or_above(read.voltage_mv, @voltage_mv)
  claim result.has(:cycles) == is_below_or_above(read.cycles, @cycles)
  claim result.is_empty()
    == not (is_below_or_above(read.temp_mc, @temp_mc)
      or is_below_or_above(read.current_ma, @current_ma)
      or is_below_or_above(read.voltage_mv, @voltage_mv)
      or is_below_or_above(read.cycles, @cycles))

  var found = List<Measure>()
  if not passes(read.temp_mc, @temp_mc) { found.push(:temp_mc) }
  if not passes(read.current_ma, @current_ma) { found.push(:current_ma) }
  if not passes(read.voltage_mv, @voltage_mv) { found.push(:voltage_mv) }
  if not passes(read.cycles, @cycles) { found.push(:cycles) }
  found
}

fn passes(value: Int?, bounds: Bounds?) -> Bool {
  read = value else return true
  set = bounds else return true
  set.min <= read <= set.max
}

// The harm to a lab: a board that's even hotter than one that failed for its heat goes unnoticed.
pub proof fn hotter_still_fails(band: Band, read: Measures, allowed: Int, hot: Int, hotter: Int) {
  require allowed < hot <= hotter
  claim if not band.breaches(Measures { ..read, temp_mc: allowed }).has(:temp_mc)
      and band.breaches(Measures { ..read, temp_mc: hot }).has(:temp_mc) {
    not band.breaches(Measures { ..read, temp_mc: hotter }).is_empty()
  }
}
