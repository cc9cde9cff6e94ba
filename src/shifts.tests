import ./fixtures { at_pressures, example_limits, picture }

// The limits allow 4 dbar a second, and 3 dbar between samples. A spike lasts up to 3 samples.
fn shifts_in(pressures: [Int], supplied: Limits = example_limits()) -> Text {
  picture(pressures.size, find(at_pressures(pressures), supplied))
}

test "a shift lasts from its jump until the jump back, or else to the end" {
  expect shifts_in([20, 21, 22, 23, 30, 31, 32, 33, 28, 29, 30, 31]) == "....ssss...."
  expect shifts_in([20, 21, 22, 23, 18, 19, 20, 21, 28, 29, 30, 31]) == "....ssss...."
  expect shifts_in([20, 21, 22, 23, 30, 31, 32, 33, 34]) == "....sssss"
}

test "a run that's short enough to be a spike neither begins a shift nor ends one" {
  expect shifts_in([]) == ""
  expect shifts_in([20, 21, 22, 90, 91, 92, 93]) == "......."
  expect shifts_in([20, 21, 22, 23, 90, 91, 92, 27, 28, 29, 30]) == "..........."
  expect shifts_in([20, 21, 22, 23, 90, 91, 92, 93, 28, 29, 30]) == "....sssssss"
}

test "a jump is measured across the short runs, and the shift begins where it lands" {
  expect shifts_in([20, 21, 22, 23, 900, 31, 32, 33, 34]) == "........."
  expect shifts_in([20, 21, 22, 23, 900, 32, 33, 34, 35]) == ".....ssss"
  expect shifts_in([20, 21, 22, 23, 90, 91, 92, 93, 900, 29, 30, 31, 32]) == "....sssss...."
}

test "a jump has to be larger than the allowed spacing" {
  var supplied = example_limits()
  supplied.coverage.max_spacing = 7
  expect shifts_in([20, 21, 22, 23, 30, 31, 32, 33], supplied) == "........"
  expect shifts_in([20, 21, 22, 23, 31, 32, 33, 34], supplied) == "....ssss"
}

test "and over three times the unevenness of the signed steps on both sides" {
  expect shifts_in([20, 21, 22, 23, 29, 28, 27, 26]) == "........"
  expect shifts_in([20, 21, 22, 23, 30, 29, 28, 27]) == "....ssss"
  expect shifts_in([23, 21, 22, 23, 30, 31, 32, 33]) == "........"
  expect shifts_in([20, 21, 22, 23, 30, 31, 32, 30]) == "........"
  expect shifts_in([22, 20, 21, 22, 23, 30, 31, 32, 33, 31]) == ".....sssss"
}

test "a stuck sensor that catches up begins no shift, even if it spiked meanwhile" {
  expect shifts_in([19, 20, 20, 20, 20, 36, 37, 38, 39]) == "........."
  expect shifts_in([19, 20, 20, 20, 20, 37, 38, 39, 40]) == ".....ssss"
  expect shifts_in([20, 20, 20, 20, 900, 20, 20, 20, 20, 56, 57, 58, 59]) == "............."
  expect shifts_in([20, 20, 20, 900, 20, 20, 20, 20, 37, 38, 39, 40]) == "........ssss"
}

test "but its jump can end one" {
  expect shifts_in([30, 31, 32, 33, 25, 25, 25, 25, 38, 39, 40, 41]) == "....ssss...."
}

test "a jump the same way, or one that lands out of reach, doesn't end a shift" {
  away = [20, 21, 22, 23, 30, 31, 32, 33]
  expect shifts_in(away + [40, 41, 42, 43, 32, 33, 34, 35]) == "....ssssssss...."
  expect shifts_in(away + [2, 3, 4, 5, 32, 33, 34, 35]) == "....ssssssssssss"
  expect shifts_in(away + [3, 4, 5, 6]) == "....ssss...."
}

test "another shift may follow" {
  expect shifts_in([20, 21, 22, 23, 30, 31, 32, 33, 28, 29, 30, 31, 26, 27, 28, 29])
    == "....ssss....ssss"
}

test "an opening is false if the pressure then jumps into the soak zone for good" {
  expect shifts_in([900, 900, 900, 900, 15, 16, 17, 18]) == "ssss...."
  expect shifts_in([900, 900, 900, 900, 16, 17, 18, 19]) == "....ssss"
  expect shifts_in([90, 91, 92, 93, 1, 2, 3, 4, 98, 99, 100, 101]) == "....ssss...."
}

test "but not if a long run was in the soak zone before" {
  expect shifts_in([15, 16, 17, 18, 1, 2, 3, 4]) == "....ssss"
  expect shifts_in([18, 17, 16, 15, 16, 17, 18, 19, 1, 2, 3, 4]) == "........ssss"
  expect shifts_in([90, 90, 90, 90, 1, 2, 3, 4, 90, 90, 90, 90, 9, 10, 11, 12])
    == "....ssss....ssss"
}

test "a false opening is rejected whole and once, with its short runs and its shifts" {
  pressures = [1, 90, 90, 90, 90, 900, 900, 900, 900, 90, 90, 90, 90, 50, 1, 2, 3, 4]
  expect find(at_pressures(pressures), example_limits()).map(mark => Int(mark.at))
    == List.filled_by(14, at => at)
}

test "shifts are still found after a false opening" {
  expect shifts_in([900, 900, 900, 900, 1, 2, 3, 4, 11, 12, 13, 14, 9, 10, 11, 12])
    == "ssss....ssss...."
  expect shifts_in([900, 900, 900, 900, 15, 16, 17, 18, 1, 2, 3, 4]) == "ssss....ssss"
}

test "the most uneven steps don't overflow" {
  far = 1_000_000_000_000
  var record = at_pressures([far, -far, far, -far, far, -far, far, -far])
  for at, edit sample in record {
    sample.time = Fixed(if at < 4 { 2 * at } else { 2 * at - 1 })
  }

  var supplied = example_limits()
  supplied.pressure.max_speed = Fixed(far)
  expect find(record, supplied) == []
}
