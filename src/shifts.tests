import random
import ./fixtures { at_pressures, example_limits, picture }

// The limits allow 4 dbar a second, and 3 dbar between samples. A spike lasts up to 3 samples.
fn shifts_in(pressures: [Int], supplied: Limits = example_limits()) -> Text {
  picture(pressures.size, find(at_pressures(pressures), supplied))
}

test "a shift lasts from its jump until the jump back, or else to the end" {
  expect shifts_in([20, 21, 22, 23, 30, 31, 32, 33, 28, 29, 30, 31]) == "....ssss...."
  expect shifts_in([20, 21, 22, 23, 18, 19, 20, 21, 28, 29, 30, 31]) == "....ssss...."
  expect shifts_in([20, 21, 22, 23, 30, 31, 32, 33, 34]) == "....sssss"
}

test "a run that's short enough to be a spike neither begins a shift nor ends one" {
  expect shifts_in([]) == ""
  expect shifts_in([20, 21, 22, 90, 91, 92, 93]) == "......."
  expect shifts_in([20, 21, 22, 23, 90, 91, 92, 27, 28, 29, 30]) == "..........."
  expect shifts_in([20, 21, 22, 23, 90, 91, 92, 93, 28, 29, 30]) == "....sssssss"
}

test "a jump is measured across the short runs, and the shift begins where it lands" {
  expect shifts_in([20, 21, 22, 23, 900, 31, 32, 33, 34]) == "........."
  expect shifts_in([20, 21, 22, 23, 900, 32, 33, 34, 35]) == ".....ssss"
  expect shifts_in([20, 21, 22, 23, 90, 91, 92, 93, 900, 29, 30, 31, 32]) == "....sssss...."
}

test "a jump has to be larger than the allowed spacing" {
  var supplied = example_limits()
  supplied.coverage.max_spacing = 7
  expect shifts_in([20, 21, 22, 23, 30, 31, 32, 33], supplied) == "........"
  expect shifts_in([20, 21, 22, 23, 31, 32, 33, 34], supplied) == "....ssss"
}

test "a jump has to be over three times the unevenness of the signed steps on both sides" {
  expect shifts_in([20, 21, 22, 23, 29, 28, 27, 26]) == "........"
  expect shifts_in([20, 21, 22, 23, 30, 29, 28, 27]) == "....ssss"
  expect shifts_in([23, 21, 22, 23, 30, 31, 32, 33]) == "........"
  expect shifts_in([20, 21, 22, 23, 30, 31, 32, 30]) == "........"
  expect shifts_in([22, 20, 21, 22, 23, 30, 31, 32, 33, 31]) == ".....sssss"
}

test "a stuck sensor that catches up begins no shift, even if it spiked meanwhile" {
  expect shifts_in([19, 20, 20, 20, 20, 36, 37, 38, 39]) == "........."
  expect shifts_in([19, 20, 20, 20, 20, 37, 38, 39, 40]) == ".....ssss"
  expect shifts_in([20, 20, 20, 20, 900, 20, 20, 20, 20, 56, 57, 58, 59]) == "............."
  expect shifts_in([20, 20, 20, 900, 20, 20, 20, 20, 37, 38, 39, 40]) == "........ssss"
}

test "a stuck sensor that catches up can end a shift" {
  expect shifts_in([30, 31, 32, 33, 25, 25, 25, 25, 38, 39, 40, 41]) == "....ssss...."
}

test "a jump the same way, or one that lands out of reach, doesn't end a shift" {
  away = [20, 21, 22, 23, 30, 31, 32, 33]
  expect shifts_in(away + [40, 41, 42, 43, 32, 33, 34, 35]) == "....ssssssss...."
  expect shifts_in(away + [2, 3, 4, 5, 32, 33, 34, 35]) == "....ssssssssssss"
  expect shifts_in(away + [3, 4, 5, 6]) == "....ssss...."
}

test "one shift may follow another" {
  expect shifts_in([20, 21, 22, 23, 30, 31, 32, 33, 28, 29, 30, 31, 26, 27, 28, 29])
    == "....ssss....ssss"
}

test "an opening is false if the pressure then jumps into the soak zone for good" {
  expect shifts_in([900, 900, 900, 900, 15, 16, 17, 18]) == "ssss...."
  expect shifts_in([900, 900, 900, 900, 16, 17, 18, 19]) == "....ssss"
  expect shifts_in([90, 91, 92, 93, 1, 2, 3, 4, 98, 99, 100, 101]) == "....ssss...."
}

test "an opening isn't false if a long run was in the soak zone before the jump" {
  expect shifts_in([15, 16, 17, 18, 1, 2, 3, 4]) == "....ssss"
  expect shifts_in([18, 17, 16, 15, 16, 17, 18, 19, 1, 2, 3, 4]) == "........ssss"
  expect shifts_in([90, 90, 90, 90, 1, 2, 3, 4, 90, 90, 90, 90, 9, 10, 11, 12])
    == "....ssss....ssss"
}

test "a false opening is rejected whole and once, with its short runs and its shifts" {
  pressures = [1, 90, 90, 90, 90, 900, 900, 900, 900, 90, 90, 90, 90, 50, 1, 2, 3, 4]
  expect find(at_pressures(pressures), example_limits()).map(mark => Int(mark.at))
    == List.filled_by(14, at => at)
}

test "shifts are still found after a false opening" {
  expect shifts_in([900, 900, 900, 900, 1, 2, 3, 4, 11, 12, 13, 14, 9, 10, 11, 12])
    == "ssss....ssss...."
  expect shifts_in([900, 900, 900, 900, 15, 16, 17, 18, 1, 2, 3, 4]) == "ssss....ssss"
}

test "the most uneven steps don't overflow" {
  far = 1_000_000_000_000
  var record = at_pressures([far, -far, far, -far, far, -far, far, -far])
  for at, edit sample in record {
    sample.time = Fixed(if at < 4 { 2 * at } else { 2 * at - 1 })
  }

  var supplied = example_limits()
  supplied.pressure.max_speed = Fixed(far)
  expect find(record, supplied) == []
}

// What follows is the rule in README.md, done slowly, for samples that are a second apart.
data Reading { at: Int, pressure: Int }

fn Reading.reaches(self, other: Reading) -> Bool {
  (other.pressure - @pressure).abs() <= 4 * (other.at - @at)
}

fn plain_runs(pressures: [Int], width: Int) -> List<List<Reading>> {
  var runs = List<List<Reading>>()
  for at, pressure in pressures {
    if at == 0 or (pressure - pressures[at - 1]).abs() > 4 { runs.push([]) }
    runs[runs.size - 1].push(Reading { at, pressure })
  }

  runs.filter(run => run.size > width)
}

// Returns the signed size of the lasting jump between the runs, or 0 if there's none.
fn plain_jump(earlier: [Reading], later: [Reading], width: Int, spacing: Int) -> Int {
  var paces = List<Int>()
  for side in [earlier.last_items(width + 1), later.first_items(width + 1)] {
    for at in 0..width { paces.push(side[at + 1].pressure - side[at].pressure) }
  }

  left = earlier[earlier.size - 1]
  change = later[0].pressure - left.pressure
  stands_out = paces.all(one => paces.all(other => change.abs() > 3 * (one - other)))
  if not left.reaches(later[0]) and change.abs() > spacing and stands_out { change } else { 0 }
}

fn plain_shifts(pressures: [Int], width: Int, spacing: Int) -> List<Int> {
  runs = plain_runs(pressures, width)
  var rejected = Set<Int>(), ending: Int? = none
  for next in 1..runs.size {
    jump = plain_jump(runs[next - 1], runs[next], width, spacing)
    before = runs[..next].flat_map(run => run)
    left = before[before.size - 1]
    landing = runs[next][0]
    unequal = before.find_last_where(reading => reading.pressure != left.pressure) else -1
    if jump == 0 or before[unequal + 1].reaches(landing) { continue }
    if ending is some(end) and next <= end { continue }

    ending = List.filled_by(runs.size, at => at).find_where(later => {
      later > next
        and jump * plain_jump(runs[later - 1], runs[later], width, spacing) < 0
        and left.reaches(runs[later][0])
    })

    if ending is some(end) {
      for at in landing.at..runs[end][0].at { rejected.add(at) }
    } else if landing.pressure <= 15 and before.all(reading => reading.pressure > 15) {
      for at in 0..landing.at { rejected.add(at) }
    } else {
      for at in landing.at..pressures.size { rejected.add(at) }
      break
    }
  }

  rejected.keys().sorted()
}

test "the shifts in a record that keeps jumping and sticking are those that the rule gives" (
  seed: u32,
) {
  var rng = random.new(seed), pressures = List<Int>(), supplied = example_limits()
  for _ in 0..8 {
    var pressure = rng.below(50)
    pace = rng.below(3) - 1
    for _ in 0..=rng.below(7) {
      pressures.push(pressure)
      pressure += pace + if rng.below(8) == 0 { 2 } else { 0 }
    }
  }

  width = each(1..=3)
  spacing = each(3, 8)
  supplied.samples.spike = width
  supplied.coverage.max_spacing = Fixed(spacing)
  expect find(at_pressures(pressures), supplied).map(mark => Int(mark.at))
    == plain_shifts(pressures, width, spacing)
}
