// Runs the tests on a cast, in order. A test never sees the cast itself, but only a list of the
// samples that the earlier tests left, so it can't use a rejected sample as evidence.
part proofs/checker

import ./density
import ./divergence
import ./frozen
import ./grades { Assessment, Finding, Grade, Mark, Phase, Test, is_marked }
import ./layers
import ./limits { Limits }
import ./motion
import ./pressure
import ./ranges
import ./samples { Row, Sample, Sensor }
import ./shifts
import ./spikes

pub data Graded { row: Row, assessment: Assessment }

fn check_ranges(row: Row, limits: Limits) -> Graded {
  claim result.row == row and result.assessment.findings == ranges.find(row, limits)

  var assessment = Assessment.new()
  for finding in ranges.find(row, limits) { assessment.add(finding) }
  Graded { row, assessment }
}

// The samples that a test may look at, and the place of each in the cast.
data Evidence { samples: List<Sample>, places: List<Size> }

spec fn Evidence.is_in_order(self) -> Bool {
  every at in 0..@places.size, later in at + 1..@places.size { @places[at] < @places[later] }
}

fn evidence(cast: [Graded], worst: Grade) -> Evidence {
  proved require worst != :rejected

  claim result.samples.size == result.places.size
  claim every at, place in result.places {
    place < cast.size
      and cast[place].assessment.grade != :rejected
      and cast[place].row.sample() == result.samples[at]
  }

  claim result.is_in_order()
  claim every place, graded in cast {
    result.places.has(place) == (Int(graded.assessment.grade) <= Int(worst))
  }

  var samples = List<Sample>(), places = List<Size>()
  samples.reserve(cast.size)
  places.reserve(cast.size)
  for place, graded in cast {
    if Int(graded.assessment.grade) > Int(worst) { continue }
    samples.push(graded.row.sample() else panic("a row with a missing reading is rejected"))
    places.push(place)
  }

  Evidence { samples, places }
}

fn marks_from(test: Test, samples: [Sample], limits: Limits) -> List<Mark> {
  claim every mark in result { mark.finding.source() == test }
  claim if test == :motion { motion.is_track(result, samples) }
  claim if test == :twins {
    every at, sample in samples {
      is_marked(result, at) or divergence.twins_agree(sample, limits)
    }
  }

  match test {
    :shifts => shifts.find(samples, limits)
    :pressure => pressure.find(samples, limits)
    :motion => motion.find(samples, limits.soak)
    :spikes => spikes.find(samples, limits)
    :freezes => frozen.find(samples, limits)
    :twins => divergence.find(samples, limits)
    :layers => layers.find(samples, limits)
    :density => density.find(samples, limits.density)
  }
}

spec fn Graded.has(self, finding: Finding) -> Bool { @assessment.findings.has(finding) }

spec fn comes_before(finding: Finding, test: Test) -> Bool {
  if finding.source() is some(source) { Int(source) < Int(test) } else { true }
}

// No earlier test rejected the sample. Steps and inversions also ask that none doubted it.
spec fn Graded.is_left_for(self, test: Test) -> Bool {
  every finding in @assessment.findings {
    if comes_before(finding, test) {
      if test is :layers | :density {
        finding.grade() == :good
      } else {
        finding.grade() != :rejected
      }
    }
  }
}

// These are the samples that were left for the test, all of them, once each and in order.
spec fn Evidence.is_for(self, test: Test, cast: [Graded]) -> Bool {
  @samples.size == @places.size
    and @is_in_order()
    and (every at, place in @places {
      place < cast.size and cast[place].row.sample() == @samples[at]
    })
    and every place, graded in cast { @places.has(place) == graded.is_left_for(test) }
}

spec fn is_at(marks: [Mark], places: [Size], place: Int, finding: Finding) -> Bool {
  any mark in marks {
    mark.finding == finding and mark.at < places.size and places[mark.at] == place
  }
}

// Of the findings that this test can make, each sample has just those that it was marked with.
spec fn are_recorded(marks: [Mark], places: [Size], test: Test, cast: [Graded]) -> Bool {
  every place in 0..cast.size, finding: Finding {
    if finding.source() == test {
      cast[place].has(finding) == is_at(marks, places, place, finding)
    }
  }
}

spec fn has_range_findings(graded: Graded, limits: Limits) -> Bool {
  ranges.find(graded.row, limits) returns _ and every finding: Finding {
    if finding.source() is none {
      graded.has(finding) == ranges.find(graded.row, limits).has(finding)
    }
  }
}

spec fn was_run(test: Test, cast: [Graded], limits: Limits) -> Bool {
  opaque
  any given: Evidence {
    given.is_for(test, cast)
      and marks_from(test, given.samples, limits) returns _
      and are_recorded(marks_from(test, given.samples, limits), given.places, test, cast)
  }
}

fn run_test(edit cast: [Graded], test: Test, limits: Limits) {
  proved require every graded in cast, finding in graded.assessment.findings {
    comes_before(finding, test)
  }

  claim was_run(test, cast, limits)
  claim differs_only_by(test, old cast, cast)

  // Once a sample is rejected, it's not blamed for anything else.
  claim every at in 0..cast.size {
    if (old cast)[at].assessment.grade == :rejected { cast[at] == (old cast)[at] }
  }

  given = evidence(cast, test.worst_seen)
  marks = marks_from(test, given.samples, limits)
  for count, mark in marks {
    invariant are_recorded(marks[..count], given.places, test, cast)

    cast[given.places[mark.at]].assessment.add(mark.finding)
  }

  proof evidence_stands(given, test, test, old cast, cast)
}

spec fn Graded.is_above(self, other: Graded) -> Bool {
  @row.pressure is some(own) and other.row.pressure is some(theirs) and own < theirs
}

// A sample of the descent is deeper than every earlier one that's known to be after the soak.
spec fn descends(cast: [Graded]) -> Bool {
  every at in 0..cast.size, earlier in 0..at, phase: Phase {
    if cast[at].has(:motion(:descent)) and cast[earlier].has(:motion(phase)) and phase != :soak {
      cast[earlier].is_above(cast[at])
    }
  }
}

spec fn shifts_stand_alone(cast: [Graded]) -> Bool {
  every graded in cast, finding in graded.assessment.findings {
    if graded.has(:shifted_pressure) {
      graded.assessment.grade == :rejected and finding == :shifted_pressure
    }
  }
}

pub fn check(rows: [Row], limits: Limits) -> List<Graded> {
  // Every sample comes back once, in its place and unchanged.
  claim result.size == rows.size
  claim every at in 0..rows.size { result[at].row == rows[at] }

  // Its findings are exactly those that the tests made, and so its grade is the worst of those.
  // Every test was run, on just the samples that the earlier ones left.
  claim every at in 0..rows.size { has_range_findings(result[at], limits) }
  claim every test: Test { was_run(test, result, limits) }

  // A sample in a shift is rejected, so no later test sees it, or gives it a phase or another flag.
  claim shifts_stand_alone(result)

  // Water that the probe has stirred is never trusted, so the good samples only get deeper.
  claim descends(result)
  claim every graded in result {
    if graded.assessment.grade == :good { graded.has(:motion(:descent)) }
  }

  claim every at in 0..result.size, earlier in 0..at {
    if result[at].assessment.grade == :good and result[earlier].assessment.grade == :good {
      result[earlier].is_above(result[at])
    }
  }

  // A good sample has every reading that isn't ignored, each within its range, and its twins agree.
  claim every graded in result {
    if graded.assessment.grade == :good { ranges.is_possible(graded.row, limits) }
  }

  claim every graded in result {
    if graded.assessment.grade == :good {
      graded.row.sample() is some(sample) and divergence.twins_agree(sample, limits)
    }
  }

  var cast = rows.map(row => check_ranges(row, limits))
  for count, test in Test.all {
    invariant every at in 0..rows.size {
      cast[at].row == rows[at] and has_range_findings(cast[at], limits)
    }

    invariant every done: Test {
      if Int(done) < count { was_run(done, cast, limits) }
    }

    invariant every graded in cast, finding in graded.assessment.findings {
      if finding.source() is some(source) { Int(source) < count }
    }

    spec before = cast
    run_test(edit cast, test, limits)
    prove every done: Test {
      if Int(done) < count { was_run(done, cast, limits) }
    } by {
      run_stands(done, test, before, cast, limits)
    }
  }

  prove every graded in cast {
    if graded.assessment.grade == :good { ranges.is_possible(graded.row, limits) }
  } by {
    ranges_were_checked(graded, limits)
  }

  proof shifts_were_hidden(cast, limits)
  proof motion_was_followed(cast, limits)
  proof twins_were_compared(cast, limits)
  cast
}

// The two rows are the same, but for what their ignored sensors read.
spec fn differ_only_in_ignored(row: Row, other: Row) -> Bool {
  row.time == other.time and row.ignored == other.ignored and every sensor: Sensor {
    row.ignored.has(sensor) or row.reading(sensor) == other.reading(sensor)
  }
}

spec fn are_graded_alike(cast: [Graded], other: [Graded]) -> Bool {
  cast.size == other.size and every at in 0..cast.size {
    cast[at].assessment.grade == other[at].assessment.grade
      and every finding: Finding { cast[at].has(finding) == other[at].has(finding) }
  }
}

// Whatever the ignored sensors read, every sample gets the same findings and the same grade.
pub proof fn ignored_readings_have_no_say(rows: [Row], others: [Row], limits: Limits) {
  require rows.size == others.size
  require every at, row in rows { differ_only_in_ignored(row, others[at]) }

  claim if check(rows, limits) returns cast and check(others, limits) returns other {
    are_graded_alike(cast, other)
  }

  if check(rows, limits) returns cast and check(others, limits) returns other {
    casts_agree(cast, other, limits)
  }
}
