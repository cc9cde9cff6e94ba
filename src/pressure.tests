import ./fixtures { at_pressures, example_limits, picture, with_pairs }
import ./samples { Pair }

// The limits allow 4 dbar a second. A spike lasts up to 3 samples, and a freeze at least 8.
fn faults(pressures: [Int]) -> Text {
  picture(pressures.size, find(at_pressures(pressures), example_limits()))
}

test "swell and the fastest allowed motion aren't faults" {
  expect faults([10, 14, 18, 14, 10, 11, 15]) == "......."
}

test "a reading that the probe couldn't have reached is a spike" {
  expect faults([10, 11, 12, 13, each(18, 900, 8), 15, 16, 17, 18]) == "....s...."
}

test "a spike isn't evidence against the readings between or after spikes" {
  expect faults([10, 11, 12, 13, 900, 15, 900, 17, 900, 19]) == "....s.s.s."
}

test "a long burst is rejected whole, since the probe still can't have got there" {
  expect faults([10, 11, 12, 13, 900, 900, 900, 900, 900, 19, 20]) == "....sssss.."
}

test "the first and last readings can be spikes" {
  expect faults([900, 11, 12, 13, 14, 900]) == "s....s"
  expect faults([10, 900, 12, 13, 14, 15]) == ".s...."
}

test "a small spike is blamed, and not the reading after it" {
  expect faults([10, 11, 12, 13, 10, 15, 16, 17, 18]) == "....s...."
}

test "a wide spike is rejected whole, though the probe could have reached its end in time" {
  expect faults([10, 11, 12, 13, 20, 21, 22, 17, 18, 19, 20]) == "....sss...."
}

test "a wide spike that comes after a break in the record is rejected whole" {
  var record = at_pressures([10, 11, 12, 13, 38, 39, 22, 23, 24, 25])
  for edit sample in record[4..] { sample.time += 6 }
  expect picture(record.size, find(record, example_limits())) == "....ss...."
}

test "sound readings aren't taken for a spike when a false run comes after them" {
  expect faults([7, 9, 11, 13, 15, 17, 10, 12, 14, 16, 18]).starts_with("......s")
  expect faults([10, 11, 12, 13, 14, 15, 16, 11, 12, 13, 14, 15]).starts_with(".......s")
}

type Pace = Int where 0 <= it <= 2
type Excess = Int where 7 <= it <= 60
type Break = Int where 0 <= it <= 15

test "a spike of any allowed width is all that's blamed, and no false depth is left" (
  paces: [Pace; 12],
  excess: Excess,
  seconds_lost: Break,
) {
  width = each(1..=3)
  var record = at_pressures(List.filled_by(12, at => paces[..at].sum(pace => Int(pace))))
  for edit sample in record[5..] {
    sample.time += Fixed(seconds_lost)
    sample.pressure += Fixed(seconds_lost * paces[4])
  }

  for edit sample in record[5..5 + width] { sample.pressure += Fixed(excess) }
  expect picture(12, find(record, example_limits()))
    == ".....{"s".repeat(width)}{".".repeat(7 - width)}"
}

test "a reading that sticks and then catches up was frozen" {
  expect faults([9, 10, 10, 10, 10, 10, 10, 10, 10, 18, 19, 20, 21]) == ".ffffffff...."
  expect faults([9, 10, 10, 10, 10, 10, 10, 10, 17, 18, 19, 20]) == "............"
}

test "a probe that hangs still isn't frozen, even if a spike follows" {
  expect faults([10, 10, 10, 10, 10, 10, 10, 10, 11, 12, 13, 14]) == "............"
  expect faults([10, 10, 10, 10, 10, 10, 10, 10, 20, 10, 10, 10, 10]) == "........s...."
}

fn ending_in(temperature: Pair, pressure: Int) -> Text {
  var record = at_pressures([pressure - 1] + List.filled(8, pressure))
  record[8].temperature = temperature
  picture(record.size, find(record, example_limits()))
}

test "a reading that sticks to the end is frozen if both twins show that the water changed" {
  expect ending_in(Pair { first: 1, second: 1 }, 50) == ".ffffffff"
  expect ending_in(Pair { first: 1, second: 0 }, 50) == "........."
  expect ending_in(Pair { first: 1, second: 1 }, 0) == "........."
  expect ending_in(Pair { first: 1, second: 1 }, 15) == "........."
}

type Tenths = Int where 0 <= it <= 3

test "a pressure that sticks for good is frozen just if both twins change, however early or late" (
  readings: [(Tenths, Tenths); 10],
) {
  quantity = each(Quantity.all)
  first = [0] + readings.map(pair => Int(pair.0))
  second = [0] + readings.map(pair => Int(pair.1))
  var record = with_pairs(quantity, first, second)
  for edit sample in record { sample.pressure = 50 }
  expect picture(11, find(record, example_limits()))
    == (if readings.has((3, 3)) { "f" } else { "." }).repeat(11)
}

test "even a short record is judged" {
  expect faults([]) == ""
  expect faults([900]) == "."
  expect faults([10, 900]) == ".s"
}

test "a spike neither ends a freeze nor counts toward one" {
  expect faults([7, 8, 9, 10, 10, 10, 90, 10, 10, 10, 10, 10, 19, 20, 21, 22]) == "...fffsfffff...."
  expect faults([7, 8, 9, 10, 10, 10, 90, 10, 10, 10, 10, 18, 19, 20, 21]) == "......s........"
}

test "a frozen reading isn't evidence against those after it" {
  expect faults([9, 10, 10, 10, 10, 10, 10, 10, 10, 40, 41, 42, 43, 10, 45]) == ".ffffffff....s."
}

test "the water at a spike isn't evidence of a freeze" {
  var record = at_pressures([49] + List.filled(8, 50) + [900])
  record[9].temperature = Pair { first: 1, second: 1 }
  expect picture(record.size, find(record, example_limits())) == ".........s"
}

test "a record that never runs smoothly still has its spikes found" {
  expect faults([10, 11, 900, 13, 14, 900, 16]) == "..s..s."
  expect faults([900, 11, 12, 13, 900, 15, 16, 17, 900]) == "s...s...s"
}

test "an opening spike is found though the first smooth run is a long way off" {
  expect faults([1, 16, 3, 4, 900, 6, 7, 8, 9]) == ".s..s...."
}

type Heading = Int where -3 <= it <= 3
type BurstSize = Int where 2 <= it <= 30
type Error = Int where -60 <= it <= 60

// A steady track from 200 dbar, with a break in the record before sample 6.
fn steady_track(size: Int, heading: Heading, seconds_lost: Break) -> List<Sample> {
  var record = at_pressures(List.filled(size, 0))
  for at, edit sample in record {
    if at >= 6 { sample.time += Fixed(seconds_lost) }
    sample.pressure = Fixed(200) + sample.time * heading
  }

  record
}

test "a burst of any length costs no sound reading after it, and leaves no depth out of their reach" (
  heading: Heading,
  size: BurstSize,
  errors: [Error; 30],
  wild_first: Bool,
  seconds_lost: Break,
) {
  end = 6 + size
  var record = steady_track(end + 6, heading, seconds_lost)

  // Every other reading is wild, and so is the last, so that no part of the burst runs smoothly.
  for at in 6..end {
    is_wild = (at % 2 == 0) == wild_first or at == end - 1
    record[at].pressure += Fixed(if is_wild { 900 + 100 * at } else { errors[at - 6] })
  }

  drawn = picture(record.size, find(record, example_limits()))
  expect drawn.starts_with("......") and drawn.ends_with("......")
  for at, sample in record[..end] {
    // A reading that only repeats the one before it is a stuck sensor's, and ends the smooth run.
    if at == 6 and sample.pressure == record[5].pressure { continue }
    if drawn[at] == '.' {
      expect (record[end].pressure - sample.pressure).abs() <= (record[end].time - sample.time) * 4
    }
  }
}

test "a reading in a burst is kept if it's within reach of both sides" {
  before = [10, 11, 12, 13, 900, 300, 700]
  expect faults(before + [each(8, 17, 29), 800, 400, 20, 21, 22, 23]) == "....sss.ss...."
  expect faults(before + [each(7, -1), 800, 400, 20, 21, 22, 23]) == "....ssssss...."
}

test "a run that's out of reach of the last trusted reading is no evidence against a burst" {
  expect faults([10, 11, 12, 13, 900, 15, 800, 90, 91, 92, 93]) == "....s.sssss"
}

test "a stuck reading between spikes is still frozen, though the sensor then catches up" {
  expect faults([7, 8, 9, 10, 10, 10, 10, 10, 10, 90, 10, 10, 21, 22, 23, 24]) == "...ffffffsff...."
}

test "a reading in a burst that's repeated too few times for a freeze is a spike like any other" {
  expect faults([10, 10, 10, 10, 900, 11, 800, 19, 700, 19, 600, 10, 10, 10, 10])
    == "....s.s.sss...."
}

test "on a steady track, a spike either way is all that's blamed, if it ends with a jump" (
  heading: Heading,
  seconds_lost: Break,
) {
  for width in 1..=3 {
    for error in -60..=60 {
      var record = steady_track(14, heading, seconds_lost)
      for edit sample in record[6..6 + width] { sample.pressure += Fixed(error) }
      if (heading - error).abs() <= 4 { continue }

      // A reading that hasn't changed is taken for a stuck sensor's.
      if record[6..6 + width].any(sample => sample.pressure == record[5].pressure) { continue }
      expect picture(14, find(record, example_limits()))
        == "......{"s".repeat(width)}{".".repeat(8 - width)}"
    }
  }
}

test "a reading that's on the earlier track isn't blamed for a false run after it" {
  var record = steady_track(12, 1, 6)
  for edit sample in record[7..] { sample.pressure += 9 }
  expect picture(12, find(record, example_limits())).starts_with(".......s")
}

test "a sensor that sticks briefly and catches up isn't blamed for being off the track" {
  expect faults([2, 4, 6, 8, 10, 10, 10, 16, 18, 20, 22]) == "..........."
  expect faults([6, 8, 10, 10, 10, 10, 900, 20, 22, 24, 26]) == "......s...."
}

test "a stale reading just before a burst doesn't get a false one in it trusted" {
  var record = steady_track(22, -3, 6)
  record[6].pressure = record[5].pressure
  for at in 7..16 by 2 { record[at].pressure = 2000 }
  record[14].pressure += 13
  expect picture(22, find(record, example_limits())) == ".......sssssssss......"
}

test "a reading just before a dropout isn't blamed for the spike after it" {
  var record = at_pressures([0, 1, 1, 1, 3, 10, 10, 5, 5, 5, 5, 5])
  for edit sample in record[5..] { sample.time += 12 }
  expect picture(12, find(record, example_limits())) == ".....ss....."
}
