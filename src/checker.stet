// Runs the tests on a cast, in order. A test never sees the cast itself, but only a list of the
// samples that the earlier tests left, so it can't use a rejected sample as evidence.
import ./density
import ./divergence
import ./frozen
import ./grades { Assessment, Grade, Mark, Test }
import ./layers
import ./limits { Limits }
import ./motion
import ./pressure
import ./ranges
import ./samples { Row, Sample }
import ./spikes

pub data Graded { row: Row, assessment: Assessment }

fn check_ranges(row: Row, limits: Limits) -> Graded {
  var assessment = Assessment.new()
  for finding in ranges.find(row, limits) { assessment.add(finding) }
  Graded { row, assessment }
}

// The samples that a test may look at, and the place of each in the cast.
data Evidence { samples: List<Sample>, places: List<Size> }

fn evidence(cast: [Graded], worst: Grade) -> Evidence {
  proved require worst != :rejected

  claim result.samples.size == result.places.size
  claim every at, place in result.places {
    place < cast.size
      and cast[place].assessment.grade != :rejected
      and cast[place].row.sample() == result.samples[at]
  }

  var samples = List<Sample>(), places = List<Size>()
  for place, graded in cast {
    if Int(graded.assessment.grade) > Int(worst) { continue }
    samples.push(graded.row.sample() else panic("a row with a missing reading is rejected"))
    places.push(place)
  }

  Evidence { samples, places }
}

fn marks_from(test: Test, samples: [Sample], limits: Limits) -> List<Mark> {
  claim every mark in result { mark.finding.source() == test }

  match test {
    :pressure => pressure.find(samples, limits)
    :motion => motion.find(samples, limits.soak)
    :spikes => spikes.find(samples, limits)
    :freezes => frozen.find(samples, limits)
    :twins => divergence.find(samples, limits)
    :layers => layers.find(samples, limits)
    :density => density.find(samples, limits.density)
  }
}

fn run_test(edit cast: [Graded], test: Test, limits: Limits) {
  claim every at in 0..cast.size { cast[at].row == (old cast)[at].row }

  // Once a sample is rejected, it's not blamed for anything else.
  claim every at in 0..cast.size {
    if (old cast)[at].assessment.grade == :rejected { cast[at] == (old cast)[at] }
  }

  given = evidence(cast, test.worst_seen)
  for mark in marks_from(test, given.samples, limits) {
    cast[given.places[mark.at]].assessment.add(mark.finding)
  }
}

pub fn check(rows: [Row], limits: Limits) -> List<Graded> {
  // Every sample comes back once, in its place and unchanged.
  claim result.size == rows.size
  claim every at in 0..rows.size { result[at].row == rows[at] }

  var cast = rows.map(row => check_ranges(row, limits))
  for test in Test.all { run_test(edit cast, test, limits) }
  cast
}
