import ./fixtures { at_pressures, example_limits, picture, with_ignored, with_pairs }
import ./samples { Pair, Quantity }

// Density is 0.8 × salinity - 0.05 × temperature. It may fall by 0.03 within 3 dbar.
fn marks_in(samples: [Sample]) -> List<Mark> { find(samples, example_limits().density) }

fn with_salinity(hundredths: [Int]) -> Text {
  picture(hundredths.size, marks_in(with_pairs(:salinity, hundredths, hundredths, unit: 0.01)))
}

test "salty water over fresh is marked on both sides" {
  expect with_salinity([0, 10, 20, 15, 30]) == "..ii."
  expect with_salinity([0, 10, 20, 17, 30]) == "....."
}

test "cold water over warm is inverted once it passes the limit" {
  expect marks_in(with_pairs(:temperature, [0, 6], [0, 6])) == []
  expect picture(2, marks_in(with_pairs(:temperature, [0, 7], [0, 7]))) == "ii"
}

test "cold water may lie over warm water that's saltier, as it does under ice" {
  var samples = with_pairs(:temperature, [-18, 10], [-18, 10])
  samples[1].salinity = Pair { first: 0.2, second: 0.2 }
  expect marks_in(samples) == []
}

test "a gradual inversion is found, and reaches no further than the span" {
  expect with_salinity([6, 4, 2, 0]) == "iiii"
  expect with_salinity([50, 0, 0, 0, 0, 0]) == "iiii.."
}

test "an inversion that only one pair sees names that pair" {
  expect marks_in(with_pairs(:salinity, [0, 0], [1, 0]))[0].finding == :one_pair_inversion(:second)
  expect marks_in(with_pairs(:salinity, [1, 0], [0, 0]))[1].finding == :one_pair_inversion(:first)
}

type Step = Int where 1 <= it <= 4
type Salt = Int where 0 <= it <= 9

test "the inversions found agree with comparing every two samples" (layers: List<(Step, Salt)>) {
  depths = List.filled_by(layers.size, at => layers[..at + 1].sum(layer => Int(layer.0)))
  var samples = at_pressures(depths), expected = List.filled(layers.size, Text("."))
  for upper in 0..layers.size {
    salinity = Fixed.units(10_000 * layers[upper].1)
    samples[upper].salinity = Pair { first: salinity, second: salinity }
    for lower in upper + 1..layers.size {
      is_near = lower == upper + 1 or depths[lower] - depths[upper] <= 3
      if is_near and 8 * (layers[upper].1 - layers[lower].1) > 30 {
        expected[upper] = "i"
        expected[lower] = "i"
      }
    }
  }

  expect picture(layers.size, marks_in(samples)) == expected.join("")
}

test "each pair's density comes from its own temperature" {
  expect marks_in(with_pairs(:temperature, [0, 0], [0, 7]))[0].finding
    == :one_pair_inversion(:second)
  expect marks_in(with_pairs(:temperature, [0, 7], [0, 0]))[0].finding
    == :one_pair_inversion(:first)
}

test "an inversion is unconfirmed within the span of a sample that's lone in either quantity" {
  salt = [0, 0, 0, 0, 10, 5, 10, 10, 10, 10]
  samples = with_pairs(:salinity, salt, salt, unit: 0.01)
  quantity = each(Quantity.all)
  expect picture(10, marks_in(with_ignored(samples, quantity, "1........2"))) == "....ii...."
  expect picture(10, marks_in(with_ignored(samples, quantity, ".1........"))) == "....ui...."
  expect picture(10, marks_in(with_ignored(samples, quantity, "........2."))) == "....iu...."
  expect picture(10, marks_in(with_ignored(samples, quantity, "....2....."))) == "....uu...."
}

test "an inversion is unconfirmed next to a lone sample, however far off that is" {
  var samples = with_pairs(:salinity, [0, 2, 1, 3], [0, 2, 1, 3])
  for at, edit sample in samples { sample.pressure = Fixed(10 * at) }
  expect picture(4, marks_in(with_ignored(samples, :temperature, "1..."))) == ".ui."
  expect picture(4, marks_in(with_ignored(samples, :temperature, "...1"))) == ".iu."
  expect picture(4, marks_in(with_ignored(samples, :temperature, ".1.."))) == ".uu."
}

test "an inversion that only one pair sees is unconfirmed near a lone sample" {
  samples = with_ignored(with_pairs(:salinity, [0, 0], [1, 0]), :temperature, "22")
  expect picture(2, marks_in(samples)) == "uu"
}
