import ./fixtures { example_limits }

const plain = Row {
  time: 0,
  pressure: 5,
  temperature_1: 1,
  temperature_2: 1,
  salinity_1: 33,
  salinity_2: 33,
}

test "a reading that's right on a limit is in range" {
  lowest = Row { ..plain, pressure: -1, temperature_1: -2.5, salinity_2: 2 }
  highest = Row { ..plain, pressure: 6000, temperature_2: 35, salinity_1: 41 }
  expect find(each(plain, lowest, highest), example_limits()) == []
}

test "each sensor that's out of range is named" {
  low = Row { ..plain, pressure: -1.000001, temperature_1: -2.500001, salinity_2: 1.999999 }
  expect find(low, example_limits())
    == [:out_of_range(:pressure), :out_of_range(:temperature_1), :out_of_range(:salinity_2)]
  high = Row { ..plain, pressure: 6000.000001, temperature_2: 35.000001, salinity_1: 41.000001 }
  expect find(high, example_limits())
    == [:out_of_range(:pressure), :out_of_range(:temperature_2), :out_of_range(:salinity_1)]
}

test "each missing reading is named" {
  expect find(Row { ..plain, pressure: none, salinity_1: none }, example_limits())
    == [:missing(:pressure), :missing(:salinity_1)]
}

test "an ignored sensor is skipped, and its twin is judged as usual" {
  var row = Row { ..plain, temperature_1: each(none, 99), salinity_2: each(none, 0) }
  row.ignored = samples.Ignored { temperature: :first, salinity: :second }
  expect find(row, example_limits()) == []
  expect find(Row { ..row, temperature_2: none, salinity_1: 50 }, example_limits())
    == [:missing(:temperature_2), :out_of_range(:salinity_1)]
}
