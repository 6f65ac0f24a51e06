const psu = Band {
  temp_mc: Bounds { min: -5_000, max: 80_000 },
  voltage_mv: Bounds { min: 12_000, max: 12_000 },
}

test "a value on a bound passes, and one just past it fails" {
  expect psu.breaches(Measures { temp_mc: each(-5_000, 0, 80_000), voltage_mv: 12_000 }).is_empty()
  expect psu.breaches(Measures { temp_mc: each(-5_001, 80_001) }) == [:temp_mc]
}

test "every measure that's out of band is named" {
  read = Measures { temp_mc: Int.max_value(), voltage_mv: Int.min_value() }
  expect psu.breaches(read) == [:temp_mc, :voltage_mv]
}

test "a measure that's missing, or that has no bounds, doesn't fail" {
  expect psu.breaches(Measures {}).is_empty()
  expect psu.breaches(Measures { current_ma: Int.max_value(), cycles: -1 }).is_empty()
}
