// Casts and limits that the tests share.
import ./checker { Graded }
import ./grades { Assessment, Finding, Mark }
import ./limits { Limits }
import ./samples { Fixed, Number, Pair, Quantity, Row, Sample, Side }

pub const example_limits_json: Str = embed "../examples/limits.json"

pub fn example_limits() -> Limits {
  limits.parse(example_limits_json) catch _ { panic("the example is valid") }
}

// Damages a file's text. The test fails unless there's exactly one place to do that.
pub fn replace_once(text: Str, from: Str, to: Str) -> Text {
  expect text.count(from) == 1
  text.replace(from, to)
}

// What sound sensors read. The water cools and gets saltier by the same amounts.
pub data Water {
  temperature: Fixed = 5,
  salinity: Fixed = 33,
  per_sample: Fixed = 0,
  per_decibar: Fixed = 0,
  twin_offset: Fixed = 0,  // How much higher each second twin reads than the first.
}

pub const drifting_water = Water { per_sample: 0.001 }
pub const offset_twins = Water { per_sample: 0.002, twin_offset: 0.001 }
pub const layered_water = Water { per_decibar: 0.001, twin_offset: 0.002 }
pub const varied_water = Water { ..layered_water, per_sample: 0.0001 }

// Faultless readings of the water, at these pressures.
pub fn rows_at(pressures: [Fixed], water: Water, seconds_apart: Fixed = 1) -> List<Row> {
  List.filled_by(pressures.size, at => {
    by_depth = water.per_decibar.mul(pressures[at], :down) else panic("the numbers are small")
    change = water.per_sample * at + by_depth
    Row {
      time: seconds_apart * at,
      pressure: pressures[at],
      temperature_1: water.temperature - change,
      temperature_2: water.temperature - change + water.twin_offset,
      salinity_1: water.salinity + change,
      salinity_2: water.salinity + change + water.twin_offset,
    }
  })
}

// The pressures of a descent at a decibar a sample.
pub fn sinking(first: Int, last: Int) -> List<Fixed> {
  List.filled_by(last - first + 1, at => Fixed(first + at))
}

// A faultless drop from the surface, in which each row's time and pressure are its position.
pub fn clean_rows(bottom: Int) -> List<Row> {
  rows_at(sinking(0, bottom), Water { temperature: 2, salinity: 32, per_sample: 0.005 })
}

pub fn raise(edit reading: Number?, amount: Fixed) {
  reading = reading.map(value => value + amount)
}

pub fn warm(edit row: Row, degrees: Fixed) {
  raise(edit row.temperature_1, degrees)
  raise(edit row.temperature_2, degrees)
}

// The water cools by another 0.3 degrees a decibar, from 10 to 25 dbar.
pub fn thermocline() -> List<Row> {
  var rows = rows_at(sinking(1, 32), layered_water)
  for at, edit row in rows { warm(edit row, Fixed(-0.3) * (at - 9).clamp(0, 15)) }
  rows
}

// A sample with one finding, for tests in which its time and its water don't matter.
pub fn graded_at(pressure: Number, finding: Finding = :motion(:descent)) -> Graded {
  var assessment = Assessment.new()
  assessment.add(finding)
  row = Row { time: 0, pressure, temperature_1: 0, temperature_2: 0, salinity_1: 0, salinity_2: 0 }
  Graded { row, assessment }
}

// Samples a second apart, in uniform water.
pub fn at_pressures(pressures: [Int]) -> List<Sample> {
  water = Pair { first: 0, second: 0 }
  List.filled_by(pressures.size, at => {
    Sample { time: Fixed(at), pressure: Fixed(pressures[at]), temperature: water, salinity: water }
  })
}

// Samples a decibar apart, with these readings of one quantity. They count in `unit`.
pub fn with_pairs(
  quantity: Quantity,
  first: [Int],
  second: [Int],
  unit: Fixed = 0.1,
) -> List<Sample> {
  var made = at_pressures(List.filled_by(first.size, at => at))
  for at in 0..made.size {
    pair = Pair { first: unit * first[at], second: unit * second[at] }
    match quantity {
      :temperature => made[at].temperature = pair
      :salinity => made[at].salinity = pair
    }
  }

  made
}

// The pattern has a 1 or a 2 for each sample where that twin is ignored, and a dot for the others.
pub fn with_ignored(take made: List<Sample>, quantity: Quantity, pattern: Str) -> List<Sample> {
  require pattern.size == made.size

  for at, edit sample in made {
    if pattern[at] == '.' { continue }
    side: Side = if pattern[at] == '1' { :first } else { :second }
    reading = sample.reading(quantity, side.other())
    match quantity {
      :temperature => {
        sample.temperature = Pair { first: reading, second: reading }
        sample.ignored.temperature = side
      }
      :salinity => {
        sample.salinity = Pair { first: reading, second: reading }
        sample.ignored.salinity = side
      }
    }
  }

  made
}

// Draws each sample as a dot, or as the first letter of what was found there.
pub fn picture(size: Size, marks: [Mark]) -> Text {
  var letters = List.filled(size, Text("."))
  for mark in marks { letters[mark.at] = mark.finding.label()[..1] }
  letters.join("")
}
