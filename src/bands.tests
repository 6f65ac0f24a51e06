const psu = Band {
  temp_mc: Bounds { min: -5_000, max: 80_000 },
  voltage_mv: Bounds { min: 12_000, max: 12_000 },
}

test "a value on a bound passes, and one just past it fails" {
  expect psu.breaches(Measures { temp_mc: each(-5_000, 0, 80_000), voltage_mv: 12_000 }).is_empty()
  expect psu.breaches(Measures { temp_mc: each(-5_001, 80_001) }) == [:temp_mc]
}

test "every measure that's out of band is named" {
  read = Measures { temp_mc: Int.max_value(), voltage_mv: Int.min_value() }
  expect psu.breaches(read) == [:temp_mc, :voltage_mv]
}

test "a measure that's missing, or that has no bounds, doesn't fail" {
  expect psu.breaches(Measures {}).is_empty()
  expect psu.breaches(Measures { current_ma: Int.max_value(), cycles: -1 }).is_empty()
}

fn worst_temp(shown: Int?, read: Int?) -> Int? {
  psu.worst_of(Measures { temp_mc: shown }, Measures { temp_mc: read }).temp_mc
}

test "the value that's further outside wins, on either side, and a tie keeps the first" {
  expect worst_temp(81_000, 95_000) == 95_000 and worst_temp(95_000, 83_000) == 95_000
  expect worst_temp(80_500, -5_500) == 80_500 and worst_temp(-5_500, 80_500) == -5_500
  expect worst_temp(80_500, -5_501) == -5_501
  expect worst_temp(40_000, 80_000) == 40_000 and worst_temp(40_000, 80_001) == 80_001
}

test "a missing value replaces nothing, and anything replaces it" {
  expect worst_temp(40_000, none) == 40_000 and worst_temp(none, 40_000) == 40_000
  expect worst_temp(none, none) is none
}

test "a measure without bounds keeps its first value" {
  expect psu.worst_of(Measures { cycles: 40 }, Measures { cycles: 90, current_ma: 7 })
    == Measures { cycles: 40, current_ma: 7 }
}

test "values at the ends of the range are compared exactly" {
  (least, most) = (Int.min_value(), Int.max_value())
  expect worst_temp(most, least) == least and worst_temp(least, most) == least
  lowest = Band { cycles: Bounds { min: least, max: least } }
  expect lowest.worst_of(Measures { cycles: most - 1 }, Measures { cycles: most }).cycles == most
}

expect in_either([:voltage_mv, :cycles], [:temp_mc, :cycles]) == [:temp_mc, :voltage_mv, :cycles]
