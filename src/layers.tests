import ./fixtures { example_limits, picture, with_ignored, with_pairs }

// Readings are in tenths. A step is over two tenths, and lasts for more than 3 samples.
fn steps(first: [Int], second: [Int]) -> Text {
  picture(first.size, find(with_pairs(:salinity, first, second), example_limits()))
}

test "a step is marked at its first sample" {
  expect steps([0, 0, 3, 3, 3, 3], [0, 0, 3, 4, 3, 3]) == "..s..."
  expect steps([5, 0, 0, 0, 0], [5, 0, 0, 0, 0]) == ".s..."
}

test "a step has to be sharp, lasting and seen by both sensors" {
  expect steps([0, 2, 4, 6, 8, 10], [0, 2, 4, 6, 8, 10]) == "......"
  expect steps([0, 3, 3, 3, 0], [0, 3, 3, 3, 0]) == "....."
  expect steps([0, 3, 3, 3], [0, 3, 3, 3]) == "...."
  expect steps([0, 3, 3, 3, 3], [0; 5]) == "....."
  expect steps([0, 3, 3, 3, 3], [0, -3, -3, -3, -3]) == "....."
}

test "a change across a gap isn't known to be sharp" {
  var samples = with_pairs(:salinity, [0, 3, 3, 3, 3], [0, 3, 3, 3, 3])
  samples[0].pressure = -3
  expect find(samples, example_limits()) == []
}

test "samples that are just `max_spacing` apart have no gap between them" {
  var samples = with_pairs(:salinity, [0, 3, 3, 3, 3], [0, 3, 3, 3, 3]), supplied = example_limits()
  samples[0].pressure = -4
  supplied.coverage.max_spacing = 5
  expect find(samples, supplied) == [Mark { at: 1, finding: :step(:salinity) }]
}

fn step_ignoring(quantity: Quantity, pattern: Str) -> List<Mark> {
  readings = [0, 0, 3, 3, 3, 3, 3]
  samples = with_ignored(with_pairs(:salinity, readings, readings), quantity, pattern)
  find(samples, example_limits())
}

test "a step is unconfirmed if any sample that shows it is lone in that quantity" {
  expect step_ignoring(:salinity, each(".1.....", "..2....", ".....1.", "2222222"))
    == [Mark { at: 2, finding: :unconfirmed_step(:salinity) }]
  expect step_ignoring(:salinity, "1.....2") == [Mark { at: 2, finding: :step(:salinity) }]
  expect step_ignoring(:temperature, "1111111") == [Mark { at: 2, finding: :step(:salinity) }]
}
