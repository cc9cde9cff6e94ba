// Tests of the whole checker, on simulated casts.
import math { tau }
import random
import ./cast_file
import ./checker { Graded, check }
import ./coverage
import ./fixtures { example_limits }
import ./grades_file
import ./ignoring { Request }
import ./limits { Count, Limits, Margin, RunLengths }
import ./profile_file
import ./report
import ./samples { Fixed, Number, Quantity, Row, Sensor, Side, number_text }

fn number(value: F64) -> Number { Fixed.from_float(value, :half_even) else panic("it's small") }

// The length of wire that's out: a soak at 10 dbar, up to 2, down to 92, and part of the way back.
fn wire(seconds: F64) -> F64 {
  if seconds < 40 { return min(1 + seconds, 10) }
  if seconds < 50 { return 10 - 0.8 * (seconds - 40) }
  if seconds < 150 { 2 + 0.9 * (seconds - 50) } else { 92 - (seconds - 150) }
}

// Healthy sensors, sampled twice a second in a swell, through a mixed layer and a sharp step.
fn healthy_rows(seed: u16) -> List<Row> {
  var rng = random.new(seed), rows = List<Row>()
  swell = 2 * rng.float()
  period = 8 + 4 * rng.float()
  step_depth = 20 + 50 * rng.float()
  for tick in 0..330 {
    time = F64(tick) / 2
    depth = wire(time) + min(time / 100, 1) * swell * (tau * time / period).sin()
    below = depth - step_depth
    temperature = if below < 0 { -1.7 } else { -1 + below / 100 }
    salinity = if below < 0 { 31.0 } else { 32.5 + below / 100 }
    rows.push(Row {
      time: number(time),
      pressure: number(depth),
      temperature_1: number(temperature + rng.float() / 200),
      temperature_2: number(temperature + rng.float() / 200),
      salinity_1: number(salinity + rng.float() / 200),
      salinity_2: number(salinity + rng.float() / 200),
    })
  }

  rows
}

type Place = Int where 0 <= it < 330
type Length = Int where 1 <= it <= 12
type Offset = Int where -30 <= it <= 30
type Damage = blank | stick | shift(Offset)
data Fault { sensor: Sensor, start: Place, length: Length, damage: Damage }

fn set_reading(edit row: Row, sensor: Sensor, value: Number?) {
  match sensor {
    :pressure => row.pressure = value
    :temperature_1 => row.temperature_1 = value
    :temperature_2 => row.temperature_2 = value
    :salinity_1 => row.salinity_1 = value
    :salinity_2 => row.salinity_2 = value
  }
}

fn faulty_rows(seed: u16, faults: [Fault]) -> List<Row> {
  var rows = healthy_rows(seed)
  for fault in faults {
    first = rows[fault.start].reading(fault.sensor)
    for edit row in rows[fault.start..min(fault.start + fault.length, rows.size)] {
      value: Number? = match fault.damage {
        :blank => none
        :stick => first
        :shift(offset) => row.reading(fault.sensor).map(reading => reading + Fixed(offset))
      }

      set_reading(edit row, fault.sensor, value)
    }
  }

  rows
}

test "swell and a real layer are never blamed on healthy sensors" (seed: u16) {
  cast = check(healthy_rows(seed), example_limits())
  expect cast.flat_map(graded => graded.assessment.flags())
    == [:step(:temperature), :step(:salinity)]

  // The descent begins near the turn at the surface, which is 50 s in.
  start = cast.first_where(graded => graded.assessment.phase() == :descent) else panic("no descent")
  expect 45 <= start.row.time <= 55

  plan = limits.CoverageLimits { top: 4, bottom: 88, max_spacing: 3, max_lost: 0 }
  expect coverage.assess(cast, plan).verdict == :keep
}

test "whatever fails, good samples get deeper and their twins agree" (
  seed: u16,
  faults: List<Fault>,
) {
  good = check(faulty_rows(seed, faults), example_limits())
    .filter(graded => graded.assessment.grade == :good)
    .map(graded => graded.row.sample() else panic("a good sample has every reading"))
  for at, sample in good {
    expect at == 0 or good[at - 1].pressure < sample.pressure
    expect (sample.temperature.first - sample.temperature.second).abs() <= 0.05
    expect (sample.salinity.first - sample.salinity.second).abs() <= 0.05
  }
}

test "a sample with an impossible reading might as well not be there" (
  seed: u16,
  faults: List<Fault>,
) {
  cast = check(faulty_rows(seed, faults), example_limits())
  rest = cast.filter(graded => not graded.assessment.findings.any(finding => {
    finding is :missing(_) | :out_of_range(_)
  }))

  expect check(rest.map(graded => graded.row), example_limits()) == rest
}

// Returns when the pressure stuck, if it stayed so to the end for long enough to be a freeze.
fn stuck_since(cast: [Graded]) -> Number? {
  tracked = cast.filter(graded => graded.assessment.phase() is not none)
  runs = tracked.chunks_by(graded => graded.row.pressure)
  run = try runs.last()
  if run.size >= example_limits().samples.frozen { run[0].row.time } else { none }
}

// The pressure test comes before any phase is known, and asks the water whether a reading that's
// stuck to the end is frozen. So that water is left as it was.
fn expect_other_water_is_ignored(rows: [Row]) {
  cast = check(rows, example_limits())
  stuck = stuck_since(cast)
  changed = cast.map(graded => {
    if graded.assessment.phase() is none | some(:descent) { return graded.row }
    if stuck is some(since) and graded.row.time >= since { return graded.row }
    Row { ..graded.row, temperature_1: 30, temperature_2: 30, salinity_1: 40, salinity_2: 5 }
  })

  expect check(changed, example_limits()).map(graded => graded.assessment)
    == cast.map(graded => graded.assessment)
}

test "the water read outside the descent changes nothing" (seed: u16, faults: List<Fault>) {
  expect_other_water_is_ignored(faulty_rows(seed, faults))
}

test "the water read outside the descent changes nothing when the last usable pressures are stuck" {
  rows = faulty_rows(0, [Fault { sensor: :pressure, start: 257, length: 12, damage: :stick }])
  expect stuck_since(check(rows[..269], example_limits())) == rows[257].time
  expect_other_water_is_ignored(rows[..269])
}

test "the saved grades give back each sample, with its own grade" (seed: u16, faults: List<Fault>) {
  rows = faulty_rows(seed, faults)
  cast = check(rows, example_limits())
  saved = grades_file.text(cast)
  expect cast_file.parse(saved) == rows
  for at, line in saved.lines()[1..] {
    expect line.split(',').get(7) == cast[at].assessment.grade.name
  }
}

fn cell_number(line: Str, column: Int) -> Fixed {
  Fixed.read(line.split(',').list()[column]) else panic("the cell holds a number")
}

fn run_all(rows: [Row], supplied: Limits) {
  cast = check(rows, supplied)
  expect grades_file.text(cast).lines().size == rows.size + 1
  expect report.text(cast, coverage.assess(cast, supplied.coverage), supplied.coverage)
    .contains("THE DROP")

  counts = profile_file.text(cast).lines()[1..].map(line => cell_number(line, 5))
  expect counts.sum() == Fixed(cast.count(graded => graded.assessment.grade == :good))
}

test "any limits at all give a report" (seed: u16, faults: List<Fault>, supplied: Limits) {
  run_all(faulty_rows(seed, faults), supplied)
}

const largest: Number = 1_000_000_000_000

table Extreme | value: Number {
  lowest      | -largest
  zero        | 0
  highest     | largest
}

test "the largest numbers don't overflow" (readings: List<[Extreme; 4]>, margin: Margin) {
  wide = limits.PairLimits {
    min: -largest,
    max: largest,
    spike: margin,
    difference: largest,
    noise: margin,
  }

  supplied = Limits {
    pressure: limits.PressureLimits { min: -largest, max: largest, max_speed: largest },
    temperature: wide,
    salinity: wide,
    samples: RunLengths { spike: each(1, Int.max_value()), frozen: 2, diverging: Int.max_value() },
    soak: limits.SoakLimits { max_pressure: -largest, swell_height: margin, swell_period: margin },
    density: limits.DensityLimits {
      per_degree: -largest,
      per_salinity: largest,
      inversion: margin,
      span: margin,
    },
    coverage: limits.CoverageLimits {
      top: -largest,
      bottom: largest,
      max_spacing: margin,
      max_lost: margin,
    },
  }

  rows = List.filled_by(readings.size, at => {
    place = -largest + largest.div(readings.size, :down) * (2 * at)
    [a, b, c, d] = readings[at]
    Row {
      time: place,
      pressure: place,
      temperature_1: a.value,
      temperature_2: b.value,
      salinity_1: c.value,
      salinity_2: d.value,
    }
  })

  run_all(rows, supplied)
}

const example_cast: [u8] = embed "../examples/cast.csv"

test "a damaged file is refused or graded" (position: u16, new_byte: u8?) {
  var input = copy example_cast
  at = Int(position) % input.size
  if new_byte is some(byte) { input[at] = byte } else { input.truncate(at) }
  text = input.utf8_lossy()
  rows = cast_file.parse(text) catch _ { return }
  expect rows.size == text.lines().count(line => not line.is_empty()) - 1
  run_all(rows, example_limits())
}

data Outage { quantity: Quantity, side: Side, start: Place, length: Place }

// Ignores a sensor for each outage, other than one that would leave no twin.
fn with_outages(rows: [Row], outages: [Outage]) -> List<Row> {
  var requests = List<Request>()
  for outage in outages {
    request = Request {
      text: "",
      quantity: outage.quantity,
      side: outage.side,
      from: rows[outage.start].time,
      to: rows.get(outage.start + outage.length)?.time,
    }

    _ = ignoring.apply(rows, requests + [request]) catch :both_twins(_, _, _) { continue }
    requests.push(request)
  }

  ignoring.apply(rows, requests)
}

fn report_of(cast: [Graded]) -> Text {
  plan = example_limits().coverage
  report.text(cast, coverage.assess(cast, plan), plan)
}

test "whatever an ignored sensor reads, only its own cell changes" (
  seed: u16,
  faults: List<Fault>,
  outages: [Outage; 3],
  readings: [Number?; 7],
) {
  rows = with_outages(faulty_rows(seed, faults), outages)
  var changed = copy rows
  for at, row in rows {
    for sensor in Sensor.all.filter(sensor => row.ignored.has(sensor)) {
      set_reading(edit changed[at], sensor, readings[at % 7])
    }
  }

  cast = check(rows, example_limits())
  other = check(changed, example_limits())
  expect report_of(other) == report_of(cast)
  expect profile_file.text(other) == profile_file.text(cast)

  saved = grades_file.text(other)
  expect cast_file.parse(saved).map(row => Sensor.all.map(sensor => row.reading(sensor)))
    == changed.map(row => Sensor.all.map(sensor => row.reading(sensor)))
  expect saved.lines().map(line => line.split(',').list()[6..].join(","))
    == grades_file.text(cast).lines().map(line => line.split(',').list()[6..].join(","))
}

test "the report counts every good lone sample, under the sensor that it rests on" (
  seed: u16,
  faults: List<Fault>,
  outages: [Outage; 3],
) {
  cast = check(with_outages(faulty_rows(seed, faults), outages), example_limits())
  text = report_of(cast)
  listed = (text.cut_text("Trusted on one sensor alone\n").1 else "").cut_text("\n\n").0
  for quantity in Quantity.all {
    for side in Side.all {
      lines = listed.lines().filter(line => line.contains(quantity.sensor(side).name))
      counts =
        lines.map(line => line.words().list().last_items(2)[0].to_int() else panic("a count"))
      expect counts.sum() == cast.count(graded => {
        graded.assessment.grade == :good and graded.row.ignored.has(quantity.sensor(side.other()))
      })
    }
  }
}

test "ignoring a healthy sensor costs no sample, and leaves its layer unconfirmed at worst" (
  seed: u16,
  outages: [Outage; 3],
) {
  rows = healthy_rows(seed)
  whole = check(rows, example_limits())
  cast = check(with_outages(rows, outages), example_limits())
  for at, graded in cast {
    expect graded.assessment.grade == whole[at].assessment.grade
    expect graded.assessment.flags().map(flag => flag.label().replace("unconfirmed ", ""))
      == whole[at].assessment.flags().map(flag => flag.label())
  }
}

test "with one twin of each pair ignored throughout, nothing is seen by both or blamed by a twin" (
  seed: u16,
  faults: List<Fault>,
  temperature: Side,
  salinity: Side,
) {
  var rows = faulty_rows(seed, faults)
  for edit row in rows { row.ignored = samples.Ignored { temperature, salinity } }
  text = report_of(check(rows, example_limits()))
  for words in ["Seen by both", "pair only", "diverging", "mismatched"] {
    expect not text.contains(words)
  }

  for quantity in Quantity.all {
    expect not text.contains("spike in {quantity.name}")
    expect not text.contains("frozen {quantity.name}")
  }
}

fn mean_by_hand(readings: [Fixed]) -> Text {
  if readings.is_empty() { return "" }
  total = readings.sum().units
  ten_thousandths = (total.abs() + 50 * readings.size) / (100 * readings.size)
  number_text(Fixed.units(total.sign() * ten_thousandths * 100))
}

// A slow model, which picks the good rows out of the saved grades, and averages their columns.
fn profile_by_hand(saved_grades: Str) -> Text {
  good = saved_grades.lines().filter(line => line.contains(",good,"))
  pressures = good.map(line => (line, cell_number(line, 1)))
  var text = "pressure,temperature_1,temperature_2,salinity_1,salinity_2,samples\n"
  for decibar in -1..=6000 {
    near = pressures.filter(((_, pressure)) => -0.5 <= pressure - Fixed(decibar) < 0.5)
    if near.is_empty() { continue }
    means = Sensor.all[1..].map(sensor => {
      in_use = near.filter(((line, _)) => not line.contains(sensor.name))
      mean_by_hand(in_use.map(((line, _)) => cell_number(line, 1 + Int(sensor))))
    })

    text.add("{decibar},{means.join(",")},{near.size}\n")
  }

  text
}

test "the profile is what averaging the saved grades by hand gives" (
  seed: u16,
  faults: List<Fault>,
  outages: [Outage; 3],
) {
  cast = check(with_outages(faulty_rows(seed, faults), outages[..each(0, 3)]), example_limits())
  expect profile_file.text(cast) == profile_by_hand(grades_file.text(cast))
}
