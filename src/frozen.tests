import ./fixtures { example_limits, with_ignored, with_pairs }

// Readings are in hundredths, and the noise is one hundredth. A freeze lasts at least 8 samples.
fn marks_in(first: [Int], second: [Int], quantity: Quantity = :temperature) -> List<Mark> {
  samples = with_pairs(quantity, first, second, unit: 0.01)

  // The other quantity is the same throughout, which is beside the point here.
  find(samples, example_limits()).filter(mark => mark.finding.label().contains(quantity.name))
}

fn run_of(finding: Finding, start: Size, size: Size) -> List<Mark> {
  List.filled_by(size, at => Mark { at: start + at, finding })
}

const moving = [0, 1, 2, 3, 4, 5, 6, 7, 8, 9]

test "a sensor that holds still while its twin moves is frozen" {
  stuck = [0, 1, 1, 1, 1, 1, 1, 1, 1, 9]
  expect marks_in(stuck, moving) == run_of(:frozen(:temperature_1), 1, 8)
  expect marks_in(moving, stuck, :salinity) == run_of(:frozen(:salinity_2), 1, 8)
  expect marks_in([1; 10], moving) == run_of(:frozen(:temperature_1), 0, 10)
}

test "a sensor that holds still for too few samples isn't frozen" {
  expect marks_in([0, 1, 1, 1, 1, 1, 1, 1, 8, 9], moving) == []
}

test "a live twin vouches for a well-mixed layer" {
  expect marks_in([1; 8], [1, 2, 1, 1, 2, 2, 1, 2]) == []
  expect marks_in([1; 8], [1, 2, 1, 1, 3, 2, 1, 2]) == []
  expect marks_in([1; 8], [1, 3, 1, 1, 3, 3, 1, 3]) == run_of(:frozen(:temperature_1), 0, 8)
}

test "two sensors that both hold still are flat" {
  expect marks_in([1; 8], [2; 8], :salinity) == run_of(:flat(:salinity), 0, 8)
  expect marks_in([1; 7], [2; 7]) == []
}

type Level = Int where -20 <= it <= 20
type Thickness = Int where 1 <= it <= 20

test "sensors that see the same layers aren't frozen, though one is late" (
  layers: List<(Level, Thickness)>,
) {
  lag = each(-3..=3)
  water = layers.flat_map(((level, thickness)) => List.filled(thickness, Int(level)))
  flickering = List.filled_by(water.size, at => water[(at + lag).clamp(0, water.size - 1)] + at % 2)
  expect marks_in(water, flickering) == []
  expect marks_in(flickering, water, :salinity) == []
}

test "a twin shows a freeze if it's off for more samples in all than a spike lasts" {
  frozen = run_of(:frozen(:temperature_1), 0, 9)
  expect marks_in([1; 9], [1, 2, 1, 2, 1, 4, 4, 4, 4]) == frozen
  expect marks_in([1; 9], [4, 4, 4, 4, 1, 2, 1, 2, 1]) == frozen
  expect marks_in([1; 9], [4, 4, 1, 2, 1, 2, 1, 4, 4]) == frozen
  expect marks_in([1; 9], [4, 2, 1, 2, 1, 2, 1, 2, 4]) == []
}

test "a twin shows a freeze if it crosses an edge which the sensor never does" {
  expect marks_in([1; 9], [1, 9, 8, 9, 8, 9, 8, 9, 8]) == run_of(:frozen(:temperature_1), 0, 9)
}

test "a freeze can be found though a lag may be as long" {
  var supplied = example_limits()
  supplied.samples.spike = 100
  samples = with_pairs(:temperature, [1; 10], moving, unit: 0.01)
  expect find(samples, supplied).has(Mark { at: 0, finding: :frozen(:temperature_1) })
}

type Stray = Int where -7 <= it <= 7
type Place = Int where 0 <= it < 8

// Tries every way to set aside up to `allowed` of a twin's readings, beside a sensor that reads 0.
fn can_vouch(kept: [Int], undecided: [Int], allowed: Int) -> Bool {
  next = undecided.first()
    else return kept.all(one => { one.abs() <= 5 and kept.all(other => one - other <= 1) })

  can_vouch(kept + [next], undecided[1..], allowed)
    or (allowed > 0 and can_vouch(kept, undecided[1..], allowed - 1))
}

test "a steady sensor is frozen just if no few glitches, wherever they are, explain its twin" (
  level: Stray,
  glitches: [(Place, Stray); 5],
) {
  var twin = List.filled_by(each(8, 9), at => level + at % 2), supplied = example_limits()
  for (at, reading) in glitches[..each(1, 3, 5)] { twin[at] = reading }
  supplied.samples.spike = each(1, 3, 100)

  // Five samples are most of eight, and most of nine.
  is_sound = twin.all(one => twin.all(other => one - other <= 1))
    or can_vouch([], twin, min(supplied.samples.spike, twin.size - 5))
  samples = with_pairs(:temperature, List.filled(twin.size, 0), twin, unit: 0.01)
  expect find(samples, supplied).count(mark => mark.finding == :frozen(:temperature_1))
    == if is_sound { 0 } else { twin.size }
}

fn marks_ignoring(pattern: Str, first: [Int], second: [Int]) -> List<Mark> {
  quantity = each(Quantity.all)
  samples = with_ignored(with_pairs(quantity, first, second, unit: 0.01), quantity, pattern)
  find(samples, example_limits()).filter(mark => mark.finding.label().contains(quantity.name))
}

// Draws each sample as a dot, as a 1 or a 2 if that sensor is frozen, or as an f if it's flat.
fn stillness(pattern: Str, first: [Int], second: [Int]) -> Text {
  marks = marks_ignoring(pattern, first, second)
  List
    .filled_by(pattern.size, at => {
      letters = marks.filter(mark => mark.at == at).map(mark => {
        if mark.finding is :frozen(sensor) { Text(sensor.name.last_bytes(1)) } else { Text("f") }
      })

      if letters.is_empty() { Text(".") } else { letters.join("") }
    })
    .join("")
}

test "a freeze or a flat pair carries on across lone samples, which add nothing to its length" {
  expect stillness("....11....", [1; 10], moving) == "1111..1111"
  expect stillness("....111...", [1; 10], moving) == ".........."
  expect stillness("....2....", [1, 1, 1, 1, 5, 1, 1, 1, 1], [2; 9]) == "ffff.ffff"
}

test "a lone sensor that holds still is flat, and never frozen" {
  expect stillness("2222222222", [0, 1, 1, 1, 1, 1, 1, 1, 1, 9], moving) == ".ffffffff."
  expect stillness("1111111111", moving, [0, 1, 1, 1, 1, 1, 1, 1, 8, 9]) == ".........."
}

test "a lone sensor's flat run counts samples that aren't lone, but none where it's ignored" {
  expect stillness(".....22222", [1; 10], moving) == ".....fffff"
  expect stillness("........22", [1; 10], moving) == "11111111ff"
  expect stillness("2222112222", [1; 10], moving) == "ffff..ffff"
  expect stillness("2222111222", [1; 10], moving) == ".........."
}

test "equal readings from one lone sensor and then the other aren't a run" {
  expect stillness("1111122222", [1; 10], [1; 10]) == ".........."
}

type Use = both | first_ignored | second_ignored
type Still = Int where 0 <= it <= 1

test "a lone sample is flat just if it's among enough equal readings of its sensor" (
  cast: [(Use, Still, Still); 12],
) {
  pattern = cast.map(each => Text(".12"[Int(each.0)..Int(each.0) + 1])).join("")
  readings = [cast.map(each => Int(each.1)), cast.map(each => Int(each.2))]
  samples = with_ignored(with_pairs(:salinity, readings[0], readings[1]), :salinity, pattern)
  var supplied = example_limits()
  supplied.samples.frozen = 3
  marks = find(samples, supplied).filter(mark => mark.finding.label().contains("salinity"))
  for at, (use, _, _) in cast {
    if use == :both { continue }
    own = readings[if use == :first_ignored { 1 } else { 0 }]
    var run = 0
    for other in 0..cast.size {
      between = List.filled_by((other - at).abs() + 1, step => min(at, other) + step)
      counted = between.filter(place => cast[place].0 == :both or cast[place].0 == use)
      if counted.has(other) and counted.all(place => own[place] == own[at]) { run += 1 }
    }

    expect marks.filter(mark => mark.at == at)
      == if run >= 3 { run_of(:flat(:salinity), at, 1) } else { [] }
  }
}
