import ./fixtures { at_pressures }

const soak_limits = SoakLimits { max_pressure: 15, swell_height: 2, swell_period: 4 }

// Returns the first letter of each sample's phase.
fn letters(pressures: [Int]) -> Text {
  phases(at_pressures(pressures), soak_limits).map(phase => phase.name[..1]).join("")
}

test "the descent starts where the probe was raised to after its soak" {
  expect letters([0, 5, 10, 10, 9, 10, 6, 2, 7, 12, 17, 22]) == "sssssssddddd"
}

test "a probe may go straight down from its soak" {
  expect letters([0, 5, 10, 11, 10, 11, 10, 11, 10, 13, 16]) == "ssssssssddd"
}

test "a cast may have no soak" {
  expect letters([1, 6, 11, 16]) == "dddd"
  expect letters([20, 21]) == "dd"
}

test "swell near the surface isn't taken for the end of the soak" {
  expect letters([10, 10, 2, 6, 8, 7, 6, 9, 16]) == "ssdddrrdd"
}

test "a reversal lasts until the probe is in new water" {
  expect letters([20, 23, 22, 21, 22, 24, 25]) == "ddrrrdd"
}

test "a probe that hangs still is pausing, and after the bottom it's on its way up" {
  expect letters([20, 21, 21, 22, 22, 21, 10, 11, 0]) == "ddpdpaaaa"
}

test "a probe that never leaves the soak zone has no descent" {
  expect letters([0, 10, 15, 0]) == "ssss"
  expect letters([]) == ""
}

test "a delay of just `swell_period` is part of the run down, and a longer one ends the soak" {
  expect letters([1, 3, 3, 3, 3, 2, 16]) == "ddppprd"
  expect letters([1, 3, 3, 3, 3, 3, 2, 16]) == "ssssssdd"
}
