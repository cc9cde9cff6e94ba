import ./fixtures { example_limits, picture, with_ignored, with_pairs }

// Readings are in hundredths, and may differ by 5. A divergence lasts at least 5 samples.
fn against_zero(readings: [Int], quantity: Quantity = :temperature) -> List<Mark> {
  find(with_pairs(quantity, readings, List.filled(readings.size, 0), unit: 0.01), example_limits())
}

test "twins may differ by the limit, either way" {
  expect picture(5, against_zero([5, 6, 0, -5, -6])) == ".m..m"
}

test "a long disagreement is a divergence, and a short one is a mismatch" {
  expect picture(11, against_zero([9, 9, 9, 9, 0, 6, 7, 8, 9, 9, 0])) == "mmmm.ddddd."
}

test "the finding names what they disagree on" {
  expect against_zero([9], :salinity) == [Mark { at: 0, finding: :mismatch(:salinity) }]
  expect against_zero([9; 5])[0].finding == :diverging(:temperature)
}

test "a disagreement carries on across lone samples, which add nothing to its length" {
  quantity = each(Quantity.all)
  apart = with_pairs(quantity, [9; 7], [0; 7], unit: 0.01)
  expect picture(7, find(with_ignored(apart, quantity, "..12..."), example_limits())) == "dd..ddd"
  expect picture(7, find(with_ignored(apart, quantity, "..122.."), example_limits())) == "mm...mm"
}

test "a sample that's lone in one quantity still has its twins compared in the other" {
  apart = with_ignored(with_pairs(:temperature, [9; 5], [0; 5]), :salinity, "22222")
  expect picture(5, find(apart, example_limits())) == "ddddd"
}
