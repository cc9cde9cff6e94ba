// Runs the tests on a cast, in order. A test never sees the cast itself, but only a list of the
// samples that the earlier tests left, so it can't use a rejected sample as evidence.
import ./density
import ./divergence
import ./frozen
import ./grades { Assessment, Grade, Mark }
import ./layers
import ./limits { Limits }
import ./motion
import ./pressure
import ./ranges
import ./samples { Row, Sample }
import ./spikes

pub data Graded { row: Row, assessment: Assessment }

fn check_ranges(row: Row, limits: Limits) -> Graded {
  var assessment = Assessment.new()
  for finding in ranges.find(row, limits) { assessment.add(finding) }
  Graded { row, assessment }
}

// The samples that a test may look at, and the place of each in the cast.
data Evidence { samples: List<Sample>, places: List<Size> }

fn evidence(cast: [Graded], worst: Grade) -> Evidence {
  proved require worst != :rejected

  claim result.samples.size == result.places.size
  claim every at, place in result.places {
    place < cast.size
      and cast[place].assessment.grade != :rejected
      and cast[place].row.sample() == result.samples[at]
  }

  var samples = List<Sample>(), places = List<Size>()
  for place, graded in cast {
    if Int(graded.assessment.grade) > Int(worst) { continue }
    samples.push(graded.row.sample() else panic("a row with a missing reading is rejected"))
    places.push(place)
  }

  Evidence { samples, places }
}

// Runs a test on the samples whose grade so far is no worse than `worst`.
fn run_test(edit cast: [Graded], worst: Grade, find: fn([Sample]) -> List<Mark>) {
  proved require worst != :rejected

  claim every at in 0..cast.size { cast[at].row == (old cast)[at].row }

  // Once a sample is rejected, it's not blamed for anything else.
  claim every at in 0..cast.size {
    if (old cast)[at].assessment.grade == :rejected { cast[at] == (old cast)[at] }
  }

  given = evidence(cast, worst)
  for mark in find(given.samples) { cast[given.places[mark.at]].assessment.add(mark.finding) }
}

pub fn check(rows: [Row], limits: Limits) -> List<Graded> {
  // Every sample comes back once, in its place and unchanged.
  claim result.size == rows.size
  claim every at in 0..rows.size { result[at].row == rows[at] }

  var cast = rows.map(row => check_ranges(row, limits))
  run_test(edit cast, :suspect, samples => pressure.find(samples, limits))
  run_test(edit cast, :suspect, samples => motion.find(samples, limits.soak))
  run_test(edit cast, :suspect, samples => spikes.find(samples, limits))
  run_test(edit cast, :suspect, samples => frozen.find(samples, limits))
  run_test(edit cast, :suspect, samples => divergence.find(samples, limits))
  run_test(edit cast, :good, samples => layers.find(samples, limits))

  // An inversion only makes a sample suspect, so one that's suspect already has no grade to lose.
  // Leaving it out keeps it from casting doubt on the water around it.
  run_test(edit cast, :good, samples => density.find(samples, limits.density))
  cast
}
