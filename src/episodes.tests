import ./checker { check }
import ./fixtures { clean_rows, example_limits }

// An episode of rejected samples.
fn episode(finding: Finding, count: Size, low: Number, high: Number) -> Episode {
  span = Span { low, high }
  summary = Summary { count, times: span, depths: span, has_grade: [false, false, true] }
  Episode { finding, summary }
}

test "neighbors with the same finding are one episode, and episodes are in order of time" {
  var rows = clean_rows(60)
  for at in [20, 21, 60] { rows[at].salinity_1 = none }
  rows[30].temperature_2 = 9
  expect flagged(check(rows, example_limits())) == [
    episode(:missing(:salinity_1), 2, 20, 21),
    episode(:spike(:temperature_2), 1, 30, 30),
    episode(:missing(:salinity_1), 1, 60, 60),
  ]
}

test "a reversal doesn't cut a fault in two" {
  var rows = clean_rows(60)
  for at in 30..=45 { rows[at].salinity_1 = 32.15 }
  for at in [35, 50] { rows[at].pressure = rows[at - 2].pressure }
  cast = check(rows, example_limits())
  expect flagged(cast) == [episode(:frozen(:salinity_1), 15, 30, 45)]
  expect of_finding(cast, :motion(:reversal)).size == 2
  expect overall(cast, :motion(:reversal))?.depths == Span { low: 33, high: 48 }
}

test "a false pressure isn't given as a depth" {
  var rows = clean_rows(60)
  rows[30].pressure = each(900, 9000)
  expect flagged(check(rows, example_limits()))[0].summary.depths is none
}
