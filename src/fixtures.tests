// Casts and limits that the tests share.
import ./grades { Mark }
import ./limits { Limits }
import ./samples { Fixed, Number, Pair, Quantity, Row, Sample, Side }

pub const example_limits_json: Str = embed "../examples/limits.json"

pub fn example_limits() -> Limits {
  limits.parse(example_limits_json) catch _ { panic("the example is valid") }
}

// A faultless drop at a decibar a second, through water that slowly cools and gets saltier.
pub fn clean_rows(bottom: Int) -> List<Row> {
  List.filled_by(bottom + 1, at => {
    temperature: Number = Fixed(2) - Fixed.units(5000 * at)
    salinity: Number = Fixed(32) + Fixed.units(5000 * at)
    Row {
      time: Fixed(at),
      pressure: Fixed(at),
      temperature_1: temperature,
      temperature_2: temperature,
      salinity_1: salinity,
      salinity_2: salinity,
    }
  })
}

// Samples a second apart, in uniform water.
pub fn at_pressures(pressures: [Int]) -> List<Sample> {
  water = Pair { first: 0, second: 0 }
  List.filled_by(pressures.size, at => {
    Sample { time: Fixed(at), pressure: Fixed(pressures[at]), temperature: water, salinity: water }
  })
}

// Samples a decibar apart, with these readings of one quantity. They count in `unit`.
pub fn with_pairs(
  quantity: Quantity,
  first: [Int],
  second: [Int],
  unit: Fixed = 0.1,
) -> List<Sample> {
  var made = at_pressures(List.filled_by(first.size, at => at))
  for at in 0..made.size {
    pair = Pair { first: unit * first[at], second: unit * second[at] }
    match quantity {
      :temperature => made[at].temperature = pair
      :salinity => made[at].salinity = pair
    }
  }

  made
}

// The pattern has a 1 or a 2 for each sample where that twin is ignored, and a dot for the others.
pub fn with_ignored(take made: List<Sample>, quantity: Quantity, pattern: Str) -> List<Sample> {
  require pattern.size == made.size

  for at, edit sample in made {
    if pattern[at] == '.' { continue }
    side: Side = if pattern[at] == '1' { :first } else { :second }
    reading = sample.reading(quantity, side.other())
    match quantity {
      :temperature => {
        sample.temperature = Pair { first: reading, second: reading }
        sample.ignored.temperature = side
      }
      :salinity => {
        sample.salinity = Pair { first: reading, second: reading }
        sample.ignored.salinity = side
      }
    }
  }

  made
}

// Draws each sample as a dot, or as the first letter of what was found there.
pub fn picture(size: Size, marks: [Mark]) -> Text {
  var letters = List.filled(size, Text("."))
  for mark in marks { letters[mark.at] = mark.finding.label()[..1] }
  letters.join("")
}
