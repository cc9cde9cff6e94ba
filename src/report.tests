import ./checker { check }
import ./fixtures { clean_rows, example_limits, graded_at }
import ./grades { Assessment }

fn report_on(cast: [Graded], plan: CoverageLimits) -> List<Text> {
  text(cast, coverage.assess(cast, plan), plan).lines().map(line => line.words().list().join(" "))
}

// Returns the heading that a finding is listed under, and then its label and its grade.
fn listing(finding: Finding) -> Text {
  lines = report_on([graded_at(0, finding)], example_limits().coverage)
  lines.last_items(2).join(": ").replace(" 0 dbar 0 s 1 sample", ",")
}

test listing {
  :missing(:salinity_1)        => "Likely sensor faults: missing salinity_1, rejected"
  :out_of_range(:salinity_2)   => "Likely sensor faults: out-of-range salinity_2, rejected"
  :spike(:temperature_1)       => "Likely sensor faults: spike in temperature_1, rejected"
  :frozen(:temperature_2)      => "Likely sensor faults: frozen temperature_2, rejected"
  :diverging(:salinity)        => "Likely sensor faults: diverging salinity, rejected"
  :blip(:salinity)             => "Could be the sensors or the water: blip in salinity, suspect"
  :flat(:temperature)          => "Could be the sensors or the water: flat temperature, suspect"
  :mismatch(:salinity)         => "Could be the sensors or the water: mismatched salinity, suspect"
  :one_pair_inversion(:second) => "Could be the sensors or the water: inversion in the second pair only, suspect"
  :unconfirmed_inversion       => "Could be the sensors or the water: unconfirmed inversion, suspect"
  :unconfirmed_step(:salinity) => "Could be the sensors or the water: unconfirmed step in salinity, good"
  :inversion                   => "Seen by both sensors, so likely real: inversion in both pairs, suspect"
  :step(:salinity)             => "Seen by both sensors, so likely real: step in salinity, good"
  :frozen(:pressure)           => "Likely sensor faults: frozen pressure depth unknown 0 s 1 sample rejected"
}

test "every gap is listed, however many there are" {
  plan = CoverageLimits { top: 0, bottom: 300, max_spacing: 0.5, max_lost: 10 }
  lines = report_on(check(clean_rows(300), example_limits()), plan)
  expect lines[0] == "REPEAT THE DROP: 300 dbar lost from 0 to 300 dbar, with 10 allowed"
  expect lines[3] == "Depths without trustworthy data"
  expect lines[4..305] == List.filled_by(300, top => "{top} to {top + 1} dbar") + [""]
}

test "a pause counts once, however long it is" {
  var rows = clean_rows(60)
  for at in [21, 22, 41] { rows[at].pressure = rows[at - 1].pressure }
  expect report_on(check(rows, example_limits()), example_limits().coverage)
    .has("2 pauses 20 to 40 dbar 21 to 41 s 3 samples")
}

test "only a good sample that doesn't rest on a sensor ends that sensor's stretch" {
  var rows = clean_rows(60)
  for at in 19..=30 { rows[at].ignored.salinity = :second }
  for at in 31..=35 { rows[at].ignored.salinity = :first }
  for at in [20, 22, 60] { rows[at].ignored.temperature = :first }
  rows[25].ignored.salinity = none
  for at in [19, 25, 35] { rows[at].pressure = none }
  lines = report_on(check(rows, example_limits()), example_limits().coverage)
  expect lines[6..14] == [
    "Trusted on one sensor alone",
    "temperature_2 20 dbar 20 s 1 sample",
    "salinity_1 20 to 30 dbar 20 to 30 s 10 samples",
    "temperature_2 22 dbar 22 s 1 sample",
    "salinity_2 31 to 34 dbar 31 to 34 s 4 samples",
    "temperature_2 60 dbar 60 s 1 sample",
    "",
    "Ship and probe motion",
  ]
}

test "the section for one sensor alone is left out if no lone sample is good" {
  var rows = clean_rows(60)
  rows[30].ignored.salinity = :second
  rows[30].salinity_1 = none
  lines = report_on(check(rows, example_limits()), example_limits().coverage)
  expect not lines.has("Trusted on one sensor alone")
}

// These are flagged by different tests, and so can be found at the same sample.
table Flag  | finding: Finding {
  step      | :step(:salinity)
  blip      | :blip(:temperature)
  inversion | :inversion
  diverging | :diverging(:salinity)
}

test "each finding's line ends with just the grades that its samples have, best first" (
  flags: [List<Flag>; 8],
) {
  rows = clean_rows(7)
  cast = List.filled_by(8, at => {
    var assessment = Assessment.new()
    for flag in flags[at] { assessment.add(flag.finding) }
    Graded { row: rows[at], assessment }
  })

  lines = report_on(cast, example_limits().coverage)
  for flag in Flag.all {
    runs = cast.split_where(graded => not graded.assessment.findings.has(flag.finding))
    expected = runs.filter(run => not run.is_empty()).map(run => {
      names = ["good", "suspect", "rejected"].filter(name => {
        run.any(graded => graded.assessment.grade.name == name)
      })

      "{run.size.with_noun("sample", "samples")} {names.join(" and ")}"
    })

    shown = lines.filter(line => line.starts_with(flag.finding.label()))
    expect shown.map(line => Text(line.cut_text(" s ").1 else "")) == expected
  }
}
