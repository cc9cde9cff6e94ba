import ./fixtures { example_limits, picture, with_ignored, with_pairs }
import ./samples { Pair }

// Readings are in tenths. The limit is two tenths, and a spike lasts up to 3 samples.
fn marks_in(first: [Int], second: [Int], quantity: Quantity = :temperature) -> List<Mark> {
  find(with_pairs(quantity, first, second), example_limits())
}

// Each case has to come out the same for either quantity, either sensor and either direction.
fn spikes(first: [Int], second: [Int]) -> Text {
  drawn = picture(first.size, marks_in(first, second))
  expect picture(first.size, marks_in(second, first, :salinity)) == drawn
  expect picture(first.size, marks_in(first.map(n => -n), second.map(n => -n))) == drawn
  drawn
}

test "a spike names its sensor" {
  expect marks_in([0, 9, 0], [0, 0, 0]) == [Mark { at: 1, finding: :spike(:temperature_1) }]
  expect marks_in([0, 0, 0], [0, 9, 0], :salinity) == [Mark { at: 1, finding: :spike(:salinity_2) }]
}

test "a spike has to pass the limit" { expect spikes([0, 2, 0, 3, 0], [0; 5]) == "...s." }

test "a spike may be several samples wide, but no wider than the limit" {
  expect spikes([0, 5, 9, 5, 0], [0; 5]) == ".sss."
  expect spikes([0, 9, -9, 0], [0; 4]) == ".ss."
  expect spikes([0, 9, 9, 9, 9, 0], [0; 6]) == "......"
}

test "a spike isn't evidence against its neighbors" {
  expect spikes([0, 9, 0, 9, 0, 9, 0], [0; 7]) == ".s.s.s."
  expect spikes([0, 9, 0, 9, 0], [0, 9, 0, 9, 0]) == ".b.b."
  expect spikes([9, 0, 0, 5, 5], [0, 0, 0, 5, 5]) == "....."
}

test "a spike is found in a steep gradient, which isn't one itself" {
  expect spikes([0, 5, 10, each(15 + 30, -30), 20, 25], [0, 5, 10, 15, 20, 25]) == "...s.."
  expect spikes([0, 5, 10, -30, 20, 25], [0, 5, 10, -30, 20, 25]) == "...b.."
}

test "a step is no spike, though one sensor lags, overshoots or sees less of it" {
  expect spikes([0, 0, 9, 9, 9, 9], [0, 0, 9, 9, 9, 9]) == "......"
  expect spikes([0, 9, 9, 9, 9, 9], [0, 0, 9, 9, 9, 9]) == "......"
  expect spikes([0, 0, 14, 9, 9, 9], [0, 0, 9, 9, 9, 9]) == "......"
  expect spikes([0, 0, 9, 9, 9, 9], [0, 0, 3, 3, 3, 3]) == "......"
}

test "a step that eases back a little has still lasted" {
  expect spikes([0, 20, 19, 18, 17, 16], [0, 0, 20, 19, 18, 17]) == "......"
  expect spikes([0, 20, 19, 18, 17, 16], [0, 20, 19, 18, 17, 16]) == "......"
  expect spikes([0, 20, 11, 11, 11, 11], [0, 0, 11, 11, 11, 11]) == "......"
  expect spikes([0, 20, 10, 10, 10, 10], [0, 0, 10, 10, 10, 10]) == ".s...."
}

test "a spike just after a step doesn't make a spike of the step" {
  expect spikes([0, 9, 9, 0, 9, 9], [0, 9, 9, 9, 9, 9]) == "...s.."
}

test "a spike just after a step that one twin reaches first doesn't make a spike of the step" {
  expect spikes([0, 9, 9, 9, 0, 9, 9], [0, 0, 9, 9, 9, 9, 9]) == "....s.."
  expect spikes([0, 9, 0, 9, 9, 9, 9], [0, 0, 9, 9, 9, 9, 9]) == "..s...."
  expect spikes([0, 9, -30, 9, 9, 9, 9], [0, 0, 0, 9, 9, 9, 9]) == "..s...."

  // Here the twins differ as well. A dip that lands near the twin is left to the test of twins.
  expect spikes([0, 9, 9, 9, 0, 9, 9], [-6, -6, 3, 3, 3, 3, 3]) == "......."
  expect spikes([0, 0, 14, 14, 0, 14, 14], [0, 9, 9, 9, 9, 9, 9]) == "....s.."
}

test "a jump that's over before the twin moves is a spike, though a step or a spike follows" {
  expect spikes([0, 9, 0, 9, 9, 9, 9], [0, 0, 0, 9, 9, 9, 9]) == ".s....."
  expect spikes([0, 9, 0, 0], [0, 0, 9, 0]) == ".ss."
}

test "a sensor that swings wildly by itself spikes each time" {
  expect spikes([0, 9, -9, 9, -9, 9, 0], [0; 7]) == ".sssss."
}

test "a spike is found though the twins differ, even in a gradient" {
  expect spikes([0, each(30, -30), 0], [5, 5, 5]) == ".s."
  expect spikes([0, 5, -30, 15, 20, 25], [-5, 0, 5, 10, 15, 20]) == "..s..."
}

test "a brief change that the twin joins late is a blip" {
  expect spikes([0, 9, 9, 0], [0, 0, 9, 0]) == ".bb."
  expect spikes([0, 9, 9, 9, 0, 9, 9, 9, 9], [0, 0, 9, 9, 0, 9, 9, 9, 9]) == ".bbb....."
}

test "one false reading near a step is the only spike, wherever that can be told" {
  lag = each(0..=3)
  false_at = each(1..11)
  is_in_leader = each(true, false)
  value = each(-30, -3, 0, 4, 9, 12, 30)
  var leader = List.filled_by(16, at => if at < 5 { 0 } else { 9 })
  var follower = List.filled_by(16, at => if at < 5 + lag { 0 } else { 9 })
  if is_in_leader { leader[false_at] = value } else { follower[false_at] = value }

  blamed = marks_in(leader, follower).filter(mark => mark.finding is :spike(_)).map(mark => mark.at)
  if is_in_leader and 5 < false_at < 5 + lag and 0 <= value <= 4 {
    // These are also the readings of a leader that spiked, and then met the step.
    expect blamed == List.filled_by(false_at - 5, at => 5 + at)
  } else if not is_in_leader and 4 <= false_at < 4 + lag and 4 <= value <= 12 {
    // These are also the readings of a follower that met the step, and then spiked back.
    expect blamed == List.filled_by(4 + lag - false_at, at => false_at + 1 + at)
  } else if value.abs() == 30 {
    expect blamed == [false_at]
  } else {
    expect blamed.all(at => at == false_at)
  }
}

test "a brief change in both sensors is a blip, and one that lasts is a layer" {
  expect spikes([0, 9, 9, 9, 0], [0, 7, 7, 7, 0]) == ".bbb."
  expect spikes([0, 9, 9, 9, 9, 0], [0, 7, 7, 7, 7, 0]) == "......"
  expect spikes([0, 9, 0], [0, -9, 0]) == ".s."
}

type Level = Int where -20 <= it <= 20
type Extra = Int where 0 <= it <= 3

test "no staircase of lasting steps has a spike" (steps: List<(Level, Level, Extra)>) {
  var first = List<Int>(), second = List<Int>()
  for (one, other, extra) in steps {
    first.grow_by(4 + extra, one)
    second.grow_by(4 + extra, other)
  }

  expect marks_in(first, second) == []
}

// The second twin is ignored where the pattern has a 2. Swapping the twins has to change nothing.
fn spikes_ignoring(pattern: Str, first: [Int], second: [Int]) -> Text {
  samples = with_ignored(with_pairs(:temperature, first, second), :temperature, pattern)
  swapped = with_ignored(with_pairs(:salinity, second, first), :salinity, pattern.replace("2", "1"))
  marks = find(samples, example_limits())
  drawn = picture(first.size, marks)
  expect picture(first.size, find(swapped, example_limits())) == drawn
  expect marks.size == drawn.size - drawn.count(".")
  drawn
}

test "a lone sensor that jumps and comes back makes a blip" {
  expect spikes_ignoring("22222", [0, 2, 0, 3, 0], [0; 5]) == "...b."
  expect spikes_ignoring("22222", [0, 9, 9, 9, 0], [0; 5]) == ".bbb."
  expect spikes_ignoring("222222", [0, 9, 9, 9, 9, 0], [0; 6]) == "......"
}

test "a lone sensor's blip is found though its twin is far off just before, or just after" {
  expect spikes_ignoring(".22", [0, 9, 0], [each(9, 20, -20), 0, 0]) == ".b."
  expect spikes_ignoring("22.", [0, 9, 0], [0, 0, each(9, 20, -20)]) == ".b."
}

test "a stand-in's jump from a twin that was far off is nothing" {
  expect spikes_ignoring("..2..", [0; 5], [9; 5]) == "....."
}

test "a spike is a blip if one of the next few samples is lone" {
  expect spikes_ignoring(each("..2...", "....2."), [0, 9, 0, 0, 0, 0], [0; 6]) == ".b...."
  expect spikes_ignoring("....2.", [0; 6], [0, 9, 0, 0, 0, 0]) == ".b...."
  expect spikes_ignoring("....2", [0, 9, 0, 0, 0], [0, -9, 0, 0, 0]) == ".b..."
  expect spikes_ignoring(each(".....2", "2....."), [0, 9, 0, 0, 0, 0], [0; 6]) == ".s...."
}

test "a spike stays a spike if the next samples are lone only in the other quantity" {
  samples = with_ignored(with_pairs(:temperature, [0, 9, 0], [0; 3]), :salinity, "222")
  expect picture(3, find(samples, example_limits())) == ".s."
}

type Spacing = Int where 5 <= it <= 15      // In tenths of a decibar.
type Steepness = Int where -10 <= it <= 10  // In tenths for each decibar.
type Excess = Int where 3 <= it <= 30

// Both twins read uniform water, then a steady gradient from sample 8 to 22, then uniform water.
fn in_gradient(quantity: Quantity, steepness: Steepness, spacings: [Spacing; 30]) -> List<Sample> {
  depths = List.filled_by(30, at => spacings[..at].sum(spacing => Int(spacing)))
  readings = List.filled_by(30, at => steepness * depths[at.clamp(8, 22)])
  var made = with_pairs(quantity, readings, readings, unit: 0.01)
  for at, edit sample in made { sample.pressure = Fixed(0.1) * depths[at] }
  made
}

fn raise(edit sample: Sample, quantity: Quantity, amount: Fixed) {
  reading = sample.reading(quantity, :first) + amount
  pair = Pair { first: reading, second: reading }
  if quantity == :temperature { sample.temperature = pair } else { sample.salinity = pair }
}

test "anywhere in a gradient, a glitch that turns the readings back is all that's blamed" (
  quantity: Quantity,
  steepness: Steepness,
  spacings: [Spacing; 30],
  excess: Excess,
  is_lone: Bool,
) {
  sound = with_ignored(
    in_gradient(quantity, steepness, spacings),
    quantity,
    (if is_lone { "2" } else { "." }).repeat(30),
  )

  expect find(sound, example_limits()) == []

  // The water changes by up to 1.5 times its steepness from one sample to the next.
  size = Fixed(0.15) * steepness.abs() + Fixed(0.1) * excess
  for direction in [1, -1] {
    for width in 1..=3 {
      for first in 9..=22 - width {
        var glitched = copy sound
        for edit sample in glitched[first..first + width] {
          raise(edit sample, quantity, size * direction)
        }

        expect find(glitched, example_limits())
          == List.filled_by(width, count => Mark { at: first + count, finding: :blip(quantity) })
      }
    }
  }
}

test "water that only changes one way has no blip, however uneven its gradient" (
  steps: [Extra; 20],
) {
  readings = List.filled_by(20, at => steps[..at].sum(step => step * step))
  expect spikes(readings, readings) == ".".repeat(20)
}

test "a glitch is found where a gradient begins or ends, and so are two close together" {
  for (readings, expected) in [
    ([0, 0, 0, 8, -3, -6, -9, -12, -15, -15], "...b......"),
    ([0, 0, 0, -8, -3, -6, -9, -12, -15, -15], "...b......"),
    ([0, -3, -6, -9, -12, -7, -15, -15, -15, -15], ".....b...."),
    ([0, -3, -6, -9, -12, -23, -15, -15, -15, -15], ".....b...."),
    ([0, -3, -6, -9, -12, -15, -7, -15, -15, -15], "......b..."),
    ([0, -3, -6, -1, -12, -7, -18, -21, -24, -27], "...b.b...."),
    ([0, 5, -6, -9, -12, -15, -18, -21, -16, -27], ".b......b."),
  ] {
    expect spikes(readings, readings) == expected
  }
}

test "a layer's edge isn't taken for a gradient, and stays good in one" {
  for (readings, expected) in [
    ([0, 0, 0, 5, 0, 10, 10, 10, 10], "...b....."),
    ([0, 0, 0, 14, 9, 9, 9, 9, 9], "........."),
    ([0, 3, 6, 9, 20, 23, 26, 29, 32], "........."),
  ] {
    expect spikes(readings, readings) == expected
  }
}

test "two blips aren't taken for a gradient, though the water between them wavers" {
  readings = [0, 0, 0, 7, 0, 0, 0, 4, 0, -1, -2]
  expect spikes(readings, readings) == "...b...b..."
}

test "a spike doesn't hide a glitch that follows it in a gradient" {
  twin = [0, -3, -6, -9, -1, -15, -18, -21]
  expect spikes([0, -3, -6, each(-40, 40), -1, -15, -18, -21], twin) == "...sb..."
}

test "a rejected sample isn't evidence against the rest of its glitch" {
  readings = [0, -3, -6, -1, -4, -15, -18, -21]
  var samples = with_pairs(:temperature, readings, readings)
  expect picture(8, find(samples, example_limits())) == "...bb..."

  samples[3].salinity.first = 9
  expect picture(8, find(samples, example_limits())) == "...s...."
}
