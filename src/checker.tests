import ./fixtures { clean_rows, example_limits }
import ./samples { Fixed, Quantity }

test "a faultless drop is good throughout" {
  expect check(clean_rows(60), example_limits()).all(graded => graded.assessment.grade == :good)
}

test "a sample with two faults has both findings and one grade" {
  var rows = clean_rows(60)
  rows[30].temperature_1 = 99
  rows[30].salinity_2 = none
  cast = check(rows, example_limits())
  expect cast[30].assessment.findings == [:out_of_range(:temperature_1), :missing(:salinity_2)]
  expect cast[30].assessment.grade == :rejected
  expect cast.count(graded => graded.assessment.grade == :good) == 60
}

test "a reversal is rejected as motion, and not as a fault" {
  var rows = clean_rows(60)
  rows[30].pressure = 28
  cast = check(rows, example_limits())
  expect cast[30].assessment.findings == [:motion(:reversal)]
  expect cast[30].assessment.grade == :rejected
  expect cast.count(graded => graded.assessment.grade == :good) == 60
}

test "the pressure of a rejected sample doesn't turn the next ones into a reversal" {
  var rows = clean_rows(60)
  rows[30].pressure = 33
  rows[30].salinity_1 = 0
  expect check(rows, example_limits()).count(graded => graded.assessment.grade == :good) == 60
}

test "a false deep pressure costs one sample, and not the rest of the cast" {
  var rows = clean_rows(60)
  at = each(0, 1, 30, 60)
  rows[at].pressure = 3000
  cast = check(rows, example_limits())
  expect cast[at].assessment.findings == [:spike(:pressure)]
  expect cast.count(graded => graded.assessment.grade == :good) == 60
}

test "odd water in a reversal is neither a spike nor evidence of one" {
  var rows = clean_rows(60)
  for at in [29, 31] {
    rows[at].pressure = 28
    rows[at].temperature_1 = 9
    rows[at].temperature_2 = 9
  }

  cast = check(rows, example_limits())
  expect cast.all(graded => graded.assessment.flags().is_empty())
  expect cast[30].assessment.grade == :good
}

test "a spike in one sensor isn't evidence that its twin is frozen" {
  var rows = clean_rows(60)
  for at, edit row in rows {
    row.temperature_1 = -1.8
    row.temperature_2 = if at % 2 == 0 { -1.8 } else { -1.801 }
  }

  rows[30].temperature_2 = 5
  cast = check(rows, example_limits())
  expect cast[30].assessment.flags() == [:spike(:temperature_2)]
  expect cast.count(graded => graded.assessment.grade == :good) == 60
}

test "a freeze is followed across rejected samples" {
  var rows = clean_rows(60)
  for at in 30..39 { rows[at].salinity_1 = 32.15 }
  rows[34].salinity_1 = none
  cast = check(rows, example_limits())
  expect cast.count(graded => graded.assessment.flags() == [:frozen(:salinity_1)]) == 8
  expect cast.count(graded => graded.assessment.grade == :good) == 52
}

test "a suspect sample is still tested, and keeps the worse grade" {
  var rows = clean_rows(60)
  for at in 28..33 { rows[at].salinity_1 = 32.25 }
  rows[30].temperature_1 = 3
  rows[30].temperature_2 = 3
  assessment = check(rows, example_limits())[30].assessment
  expect assessment.flags() == [:blip(:temperature), :diverging(:salinity)]
  expect assessment.grade == :rejected
}

test "a salty spike or blip doesn't make an inversion of its neighbors" {
  var rows = clean_rows(60)
  rows[20].salinity_1 = 35
  rows[40].salinity_1 = 35
  rows[40].salinity_2 = 35
  expect check(rows, example_limits()).count(graded => graded.assessment.grade == :good) == 59
}

test "a sharp layer is reported, and stays good" {
  var rows = clean_rows(60)
  for edit row in rows[30..] {
    row.salinity_1 = row.salinity_1.map(value => value + 1)
    row.salinity_2 = row.salinity_1
  }

  cast = check(rows, example_limits())
  expect cast.flat_map(graded => graded.assessment.flags()) == [:step(:salinity)]
  expect cast[30].assessment.flags() == [:step(:salinity)]
  expect cast.all(graded => graded.assessment.grade == :good)
}

test "the edge of a layer is no spike, though one twin lags and a spike follows" {
  var rows = clean_rows(60)
  for at, edit row in rows {
    flicker = Fixed.units(1000 * (at % 2))
    row.temperature_1 = flicker + if at < 10 or at == 13 { 5 } else { 4 }
    row.temperature_2 = flicker + if at < 11 { 5 } else { 4 }
  }

  cast = check(rows, example_limits())
  expect cast[10].assessment.flags() == [:mismatch(:temperature)]
  expect cast[11].assessment.flags() == [:step(:temperature)]
  expect cast[13].assessment.flags() == [:spike(:temperature_1)]
  expect cast.count(graded => graded.assessment.grade == :good) == 59
}

// The example's limits are the same for temperature and salinity, so they can't show a mix-up.
test "each quantity is judged by its own limits, and never by the other's" {
  var rows = clean_rows(90)
  for at, edit row in rows {
    shared_rise: Fixed = if at == 30 or at >= 70 { 1 } else { 0 }
    unshared_rise: Fixed = if at == 20 { 1 } else { 0 }
    drift: Fixed = if 40 <= at < 48 { 0.1 } else { 0 }
    stuck = if 54 <= at < 62 { 54 } else { at }
    first = Fixed(10) + Fixed.units(5000 * stuck) + shared_rise + unshared_rise + drift
    second = Fixed(10) + Fixed.units(5000 * at) + shared_rise
    row = Row {
      ..row,
      temperature_1: first,
      temperature_2: second,
      salinity_1: first,
      salinity_2: second,
    }
  }

  var supplied = example_limits()
  loose = limits.PairLimits { min: 0, max: 40, spike: 2, difference: 2, noise: 2 }
  strict = each(Quantity.all)
  if strict == :salinity { supplied.temperature = loose } else { supplied.salinity = loose }
  flags = check(rows, supplied).flat_map(graded => graded.assessment.flags())
  sensor = strict.sensor(:first)
  expect flags
    == [Finding.spike(sensor), Finding.blip(strict)]
      + List.filled(8, Finding.diverging(strict))
      + List.filled(8, Finding.frozen(sensor))
      + [Finding.step(strict)]
}

test "a pressure sensor that keeps spiking is blamed, and not the swell" {
  var rows = clean_rows(60)
  for at in 3..60 by 4 { rows[at].pressure = Fixed(at + 6) }
  for at, graded in check(rows, example_limits()) {
    expect graded.assessment.findings
      == [if at % 4 == 3 { Finding.spike(:pressure) } else { Finding.motion(:descent) }]
  }
}

test "a sensor isn't frozen in a mixed layer just because its twin leaves the layer first" {
  var rows = clean_rows(60)
  for at, edit row in rows {
    row.temperature_1 = if at <= 40 { -1.7 } else { Fixed(-1) + Fixed.units(5000 * at) }
    row.temperature_2 = if at < 40 {
      Fixed(-1.7) + Fixed.units(1000 * (at % 2))
    } else {
      Fixed(-1) + Fixed.units(5000 * at)
    }

    row.salinity_1 = row.salinity_1.map(value => value + if at < 40 { 0 } else { 0.1 })
    row.salinity_2 = row.salinity_1
  }

  cast = check(rows, example_limits())
  expect cast.flat_map(graded => graded.assessment.flags())
    == [:mismatch(:temperature), :step(:temperature)]
  expect cast.count(graded => graded.assessment.grade == :good) == 60
}

test "a pressure that sticks for good is frozen, though the probe comes back to the same water" {
  down = clean_rows(100)
  var rows = down + down.reversed()[1..81]
  for at, edit row in rows {
    row.time = Fixed(at)
    row.pressure = Fixed(min(at, 25))
  }

  expect check(rows, example_limits())[25..]
    .all(graded => { graded.assessment.findings == [:frozen(:pressure)] })
}

test "a glitch that's set aside from a freeze is still compared with its twin" {
  var rows = clean_rows(60)
  for at, edit row in rows {
    row.temperature_1 = -1.8
    row.temperature_2 = if at % 2 == 0 { -1.8 } else { -1.801 }
  }

  rows[30].temperature_2 = -1.7
  cast = check(rows, example_limits())
  expect cast[30].assessment.flags() == [:mismatch(:temperature)]
  expect cast.count(graded => graded.assessment.grade == :good) == 60
}

type Pace = Int where 1 <= it <= 2
type Stretch = Int where 4 <= it <= 30
type Offset = Int where 7 <= it <= 900

// A faultless drop from `top`, which sinks by each pace in turn.
fn paced_rows(top: Int, paces: [Pace]) -> List<Row> {
  var rows = clean_rows(paces.size - 1)
  for at, edit row in rows {
    row.pressure = Fixed(top + paces[..at].sum(pace => Int(pace)))
  }

  rows
}

fn expect_only_shifted(rows: [Row], start: Int, end: Int) {
  for at, graded in check(rows, example_limits()) {
    labels = graded.assessment.findings.map(finding => finding.label()).join("; ")
    expect "{graded.assessment.grade.name}: {labels}"
      == if start <= at < end { "rejected: shifted pressure" } else { "good: descent" }
  }
}

test "a pressure that's off for a while, or for good, costs just the samples at false depths" (
  paces: [Pace; 90],
  start: Stretch,
  length: Stretch,
  rest: Stretch,
  offset: Offset,
) {
  end = start + length
  error = Fixed(each(1, -1) * offset)
  var rows = paced_rows(1000, paces[..each(end, end + rest)])
  for edit row in rows[start..end] { row.pressure = row.pressure.map(value => value + error) }
  expect_only_shifted(rows, start, end)
}

type SoakDepth = Int where 0 <= it <= 15

test "a false deep opening costs just itself, if the cast then begins in the soak zone" (
  paces: [Pace; 60],
  length: Stretch,
  top: SoakDepth,
  offset: Offset,
) {
  var rows = paced_rows(top - paces[..length].sum(pace => Int(pace)), paces)

  // One that holds still has to be out of reach all along, or it's a stuck sensor that catches up.
  is_still = each(true, false)
  for at in 0..length {
    rows[at].pressure = Fixed(15 + offset + if is_still { 4 * length } else { at })
  }

  expect_only_shifted(rows, 0, length)
}

test "a dead sensor costs nothing where it's ignored, and its readings are kept" {
  var rows = clean_rows(60)
  for at in 30..=60 {
    rows[at].salinity_2 = if at < 40 { 20 } else { none }
    rows[at].ignored.salinity = :second
  }

  cast = check(rows, example_limits())
  expect cast.all(graded => graded.assessment.findings == [:motion(:descent)])
  expect cast.map(graded => graded.row) == rows
}

test "a lone sensor can show that a pressure which sticks for good is frozen" {
  var rows = clean_rows(100)
  for at, edit row in rows {
    row.pressure = Fixed(min(at, 25))
    row.temperature_1 = none
    row.salinity_2 = none
    row.ignored = samples.Ignored { temperature: :first, salinity: :second }
  }

  expect check(rows, example_limits())[25..]
    .all(graded => graded.assessment.findings == [:frozen(:pressure)])
}
