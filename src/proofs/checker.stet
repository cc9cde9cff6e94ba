// Lemmas for the checker's claims.
part of checker

spec fn differs_only_by(test: Test, before: [Graded], after: [Graded]) -> Bool {
  before.size == after.size
    and (every place in 0..before.size { before[place].row == after[place].row })
    and every place in 0..before.size, finding: Finding {
      if finding.source() != test { before[place].has(finding) == after[place].has(finding) }
    }
}

// What a test finds doesn't change which samples were left for it, or for an earlier one.
proof fn evidence_stands(
  given: Evidence,
  earlier: Test,
  test: Test,
  before: [Graded],
  after: [Graded],
) {
  require Int(earlier) <= Int(test) and differs_only_by(test, before, after)
  require given.is_for(earlier, before)
  claim given.is_for(earlier, after)
}

proof fn run_stands(earlier: Test, test: Test, before: [Graded], after: [Graded], limits: Limits) {
  require Int(earlier) < Int(test) and differs_only_by(test, before, after)
  require was_run(earlier, before, limits)
  claim was_run(earlier, after, limits)
}

proof fn ranges_were_checked(graded: Graded, limits: Limits) {
  require has_range_findings(graded, limits) and graded.assessment.grade == :good
  claim ranges.is_possible(graded.row, limits)

  // The range test can only reject, so a good sample has none of its findings.
  if ranges.find(graded.row, limits).first() is some(finding) { prove graded.has(finding) }
}

proof fn shifts_were_hidden(cast: [Graded], limits: Limits) {
  require every test: Test { was_run(test, cast, limits) }
  claim shifts_stand_alone(cast)

  prove every graded in cast, finding in graded.assessment.findings {
    if finding.source() is some(test) { graded.is_left_for(test) }
  }
}

proof fn motion_was_followed(cast: [Graded], limits: Limits) {
  require was_run(:motion, cast, limits)
  claim descends(cast)
  claim every graded in cast {
    if graded.assessment.grade == :good { graded.has(:motion(:descent)) }
  }
}

proof fn twins_were_compared(cast: [Graded], limits: Limits) {
  require was_run(:twins, cast, limits)
  claim every graded in cast {
    if graded.assessment.grade == :good {
      graded.row.sample() is some(sample) and divergence.twins_agree(sample, limits)
    }
  }
}

// The two casts have the same findings from Range, and from the first `count` tests after it.
spec fn agree_until(count: Int, cast: [Graded], other: [Graded]) -> Bool {
  cast.size == other.size and every at in 0..cast.size, finding: Finding {
    if finding.source() is not some(test) or Int(test) < count {
      cast[at].has(finding) == other[at].has(finding)
    }
  }
}

spec fn have_same_samples(cast: [Graded], other: [Graded]) -> Bool {
  cast.size == other.size
    and every at in 0..cast.size { cast[at].row.sample() == other[at].row.sample() }
}

proof fn rows_agree(row: Row, other: Row, limits: Limits) {
  require differ_only_in_ignored(row, other)
  claim row.sample() == other.sample()
  claim ranges.find(row, limits) == ranges.find(other, limits)

  prove every sensor: Sensor {
    row.ignored.has(sensor) or row.reading(sensor) == other.reading(sensor)
  }

  prove row.reading(:pressure) == other.reading(:pressure)
  prove row.ignored.has(:temperature_1)
    or row.reading(:temperature_1) == other.reading(:temperature_1)
  prove row.ignored.has(:temperature_2)
    or row.reading(:temperature_2) == other.reading(:temperature_2)
  prove row.ignored.has(:salinity_1) or row.reading(:salinity_1) == other.reading(:salinity_1)
  prove row.ignored.has(:salinity_2) or row.reading(:salinity_2) == other.reading(:salinity_2)
}

proof fn evidence_agrees(
  one: Evidence,
  two: Evidence,
  test: Test,
  cast: [Graded],
  other: [Graded],
) {
  require have_same_samples(cast, other) and agree_until(Int(test), cast, other)
  require one.is_for(test, cast) and two.is_for(test, other)
  claim one.places == two.places and one.samples == two.samples

  // The earlier tests agree, so they left the same samples.
  prove every at in 0..cast.size { cast[at].is_left_for(test) == other[at].is_left_for(test) }

  // So the second list has the first's places.
  prove every place in one.places { two.places.has(place) }

  // And the first has the second's.
  prove every place in two.places { one.places.has(place) }

  // Both are in order, so they're the same list.
  same_members_sorted(one.places, two.places, (a, b) => a < b)
}

spec fn Evidence.was_tested(self, test: Test, cast: [Graded], limits: Limits) -> Bool {
  @is_for(test, cast)
    and marks_from(test, @samples, limits) returns _
    and are_recorded(marks_from(test, @samples, limits), @places, test, cast)
}

proof fn runs_agree(test: Test, cast: [Graded], other: [Graded], limits: Limits) {
  require have_same_samples(cast, other) and agree_until(Int(test), cast, other)
  require was_run(test, cast, limits) and was_run(test, other, limits)
  claim agree_until(Int(test) + 1, cast, other)

  prove every one: Evidence, two: Evidence {
    if one.was_tested(test, cast, limits) and two.was_tested(test, other, limits) {
      agree_until(Int(test) + 1, cast, other)
    }
  } by {
    evidence_agrees(one, two, test, cast, other)
  }
}

proof fn casts_agree(cast: [Graded], other: [Graded], limits: Limits) {
  require cast.size == other.size
  require every at in 0..cast.size {
    differ_only_in_ignored(cast[at].row, other[at].row)
      and has_range_findings(cast[at], limits)
      and has_range_findings(other[at], limits)
  }

  require every test: Test { was_run(test, cast, limits) and was_run(test, other, limits) }
  claim every at in 0..cast.size, finding: Finding {
    cast[at].has(finding) == other[at].has(finding)
  }

  claim every at in 0..cast.size { cast[at].assessment.grade == other[at].assessment.grade }

  prove every at in 0..cast.size {
    cast[at].row.sample() == other[at].row.sample()
      and ranges.find(cast[at].row, limits) == ranges.find(other[at].row, limits)
  } by {
    rows_agree(cast[at].row, other[at].row, limits)
  }

  runs_agree(:shifts, cast, other, limits)
  runs_agree(:pressure, cast, other, limits)
  runs_agree(:motion, cast, other, limits)
  runs_agree(:spikes, cast, other, limits)
  runs_agree(:freezes, cast, other, limits)
  runs_agree(:twins, cast, other, limits)
  runs_agree(:layers, cast, other, limits)
  runs_agree(:density, cast, other, limits)
}
