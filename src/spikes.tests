import ./fixtures { example_limits, picture, with_pairs }

// Readings are in tenths. The limit is two tenths, and a spike lasts up to 3 samples.
fn marks_in(first: [Int], second: [Int], quantity: Quantity = :temperature) -> List<Mark> {
  find(with_pairs(quantity, first, second), example_limits())
}

// Each case has to come out the same for either quantity, either sensor and either direction.
fn spikes(first: [Int], second: [Int]) -> Text {
  drawn = picture(first.size, marks_in(first, second))
  expect picture(first.size, marks_in(second, first, :salinity)) == drawn
  expect picture(first.size, marks_in(first.map(n => -n), second.map(n => -n))) == drawn
  drawn
}

test "a spike names its sensor" {
  expect marks_in([0, 9, 0], [0, 0, 0]) == [Mark { at: 1, finding: :spike(:temperature_1) }]
  expect marks_in([0, 0, 0], [0, 9, 0], :salinity) == [Mark { at: 1, finding: :spike(:salinity_2) }]
}

test "a spike has to pass the limit" { expect spikes([0, 2, 0, 3, 0], [0; 5]) == "...s." }

test "a spike may be several samples wide, but no wider than the limit" {
  expect spikes([0, 5, 9, 5, 0], [0; 5]) == ".sss."
  expect spikes([0, 9, -9, 0], [0; 4]) == ".ss."
  expect spikes([0, 9, 9, 9, 9, 0], [0; 6]) == "......"
}

test "a spike isn't evidence against its neighbors" {
  expect spikes([0, 9, 0, 9, 0, 9, 0], [0; 7]) == ".s.s.s."
  expect spikes([0, 9, 0, 9, 0], [0, 9, 0, 9, 0]) == ".b.b."
  expect spikes([9, 0, 0, 5, 5], [0, 0, 0, 5, 5]) == "....."
}

test "a spike is found in a steep gradient, which isn't one itself" {
  expect spikes([0, 5, 10, each(15 + 30, -30), 20, 25], [0, 5, 10, 15, 20, 25]) == "...s.."
  expect spikes([0, 5, 10, -30, 20, 25], [0, 5, 10, -30, 20, 25]) == "...b.."
}

test "a step is no spike, though one sensor lags, overshoots or sees less of it" {
  expect spikes([0, 0, 9, 9, 9, 9], [0, 0, 9, 9, 9, 9]) == "......"
  expect spikes([0, 9, 9, 9, 9, 9], [0, 0, 9, 9, 9, 9]) == "......"
  expect spikes([0, 0, 14, 9, 9, 9], [0, 0, 9, 9, 9, 9]) == "......"
  expect spikes([0, 0, 9, 9, 9, 9], [0, 0, 3, 3, 3, 3]) == "......"
}

test "a step that eases back a little has still lasted" {
  expect spikes([0, 20, 19, 18, 17, 16], [0, 0, 20, 19, 18, 17]) == "......"
  expect spikes([0, 20, 19, 18, 17, 16], [0, 20, 19, 18, 17, 16]) == "......"
  expect spikes([0, 20, 11, 11, 11, 11], [0, 0, 11, 11, 11, 11]) == "......"
  expect spikes([0, 20, 10, 10, 10, 10], [0, 0, 10, 10, 10, 10]) == ".s...."
}

test "a spike just after a step doesn't make a spike of the step" {
  expect spikes([0, 9, 9, 0, 9, 9], [0, 9, 9, 9, 9, 9]) == "...s.."
}

test "a brief change in both sensors is a blip, and one that lasts is a layer" {
  expect spikes([0, 9, 9, 9, 0], [0, 7, 7, 7, 0]) == ".bbb."
  expect spikes([0, 9, 9, 9, 9, 0], [0, 7, 7, 7, 7, 0]) == "......"
  expect spikes([0, 9, 0], [0, -9, 0]) == ".s."
}

type Level = Int where -20 <= it <= 20
type Extra = Int where 0 <= it <= 3

test "no staircase of lasting steps has a spike" (steps: List<(Level, Level, Extra)>) {
  var first = List<Int>(), second = List<Int>()
  for (one, other, extra) in steps {
    first.grow_by(4 + extra, one)
    second.grow_by(4 + extra, other)
  }

  expect marks_in(first, second) == []
}
