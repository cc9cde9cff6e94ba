// What the tests can find, and the grade that follows from it.
import ./samples { Quantity, Sample, Sensor, Side }

// From best to worst.
pub type Grade = good | suspect | rejected

// What the probe was doing. Only in the descent do its sensors meet water that it hasn't stirred.
pub type Phase = soak | descent | pause | reversal | ascent

pub type Finding =
  | motion(Phase)
  | missing(Sensor)           // The cell held no number.
  | out_of_range(Sensor)      // The reading is outside the supplied range.
  | shifted_pressure          // The pressure jumped, and stayed off.
  | spike(Sensor)             // One sensor jumped away and came back.
  | frozen(Sensor)            // One sensor kept its reading while the truth moved on.
  | blip(Quantity)            // A brief jump that no twin rules out: a thin layer, or a glitch.
  | flat(Quantity)            // No sensor in use changed its reading: uniform water, or a freeze.
  | diverging(Quantity)       // The twins disagreed for a long time.
  | mismatch(Quantity)        // The twins disagreed briefly.
  | inversion                 // Both pairs saw heavy water over light.
  | one_pair_inversion(Side)  // Only one pair did.
  | step(Quantity)            // Both sensors entered a new layer.

  // These rest on a stand-in, or are near enough to one that they may.
  | unconfirmed_inversion
  | unconfirmed_step(Quantity)

// The tests that follow the one for range, in the order that they run. Each looks only at samples
// whose grade so far is no worse than `worst_seen`.
//
// An inversion only makes a sample suspect, so one that's suspect already has no grade to lose.
// Leaving it out keeps it from casting doubt on the water around it.
pub table Test | worst_seen: Grade {
  shifts       | :suspect
  pressure     | :suspect
  motion       | :suspect
  spikes       | :suspect
  freezes      | :suspect
  twins        | :suspect
  layers       | :good
  density      | :good
}

// The only test that can make this finding, or none if it's the one for range.
pub spec fn Finding.source(self) -> Test? {
  match self {
    :missing(_) | :out_of_range(_) => none
    :shifted_pressure => Test.shifts
    :motion(_) => Test.motion
    :spike(sensor) => if sensor == :pressure { Test.pressure } else { Test.spikes }
    :frozen(sensor) => if sensor == :pressure { Test.pressure } else { Test.freezes }
    :blip(_) => Test.spikes
    :flat(_) => Test.freezes
    :diverging(_) | :mismatch(_) => Test.twins
    :step(_) | :unconfirmed_step(_) => Test.layers
    :inversion | :one_pair_inversion(_) | :unconfirmed_inversion => Test.density
  }
}

// A test's finding about the sample at this position in the list that it was given.
pub data Mark { at: Size, finding: Finding }

pub spec fn is_marked(marks: [Mark], at: Int) -> Bool {
  any mark in marks { mark.at == at }
}

pub spec fn is_last_unmarked(marks: [Mark], before: Int, at: Int) -> Bool {
  not is_marked(marks, before) and every between in before + 1..at { is_marked(marks, between) }
}

// Splits the samples into runs that have the same key, and gives each run's finding to all of it.
pub fn mark_runs<K: Equal + Plain>(
  samples: [Sample],
  key: fn(Sample) -> K,
  judge: fn([Sample]) -> Finding?,
) -> List<Mark> {
  // No sample is passed over.
  claim every at in 0..samples.size {
    any first in 0..at + 1, end in at + 1..samples.size + 1 {
      key(samples[first]) == key(samples[at])
        and (is_marked(result, at) or judge(samples[first..end]) is none)
    }
  }

  var marks = List<Mark>(), start = 0
  runs = samples.chunks_by(key)
  for count, run in runs {
    invariant 0 <= start <= samples.size and runs[count..] == samples[start..].chunks_by(key)
    invariant every at in 0..start {
      any first in 0..at + 1, end in at + 1..samples.size + 1 {
        key(samples[first]) == key(samples[at])
          and (is_marked(marks, at) or judge(samples[first..end]) is none)
      }
    }

    prove start + run.size <= samples.size and run == samples[start..start + run.size]
    prove runs[count + 1..] == samples[start + run.size..].chunks_by(key)
    prove every at in start..start + run.size { key(samples[start]) == key(samples[at]) }
    if judge(run) is some(finding) {
      spec earlier = marks
      for at in start..start + run.size {
        invariant every done in 0..at {
          if done >= start or is_marked(earlier, done) { is_marked(marks, done) }
        }

        marks.push(Mark { at, finding })
      }
    }

    start += run.size
  }

  marks
}

// Runs a test on just the samples that it should see, so that its runs carry on across the others.
pub fn mark_among(
  samples: [Sample],
  is_seen: fn(Sample) -> Bool,
  find: fn([Sample]) -> List<Mark>,
) -> List<Mark> {
  // Every finding is the test's, and a sample that it saw keeps any mark that it was given.
  claim every mark in result {
    any found in find(samples.filter(is_seen)) { found.finding == mark.finding }
  }

  claim every at, sample in samples {
    not is_seen(sample) or is_marked(result, at) or any place, seen in samples.filter(is_seen) {
      seen == sample and not is_marked(find(samples.filter(is_seen)), place)
    }
  }

  // Most casts have nothing to pass over, and needn't be copied.
  if samples.all(is_seen) {
    prove samples.filter(is_seen) == samples
    return find(samples)
  }

  var seen = List<Sample>(), places = List<Size>()
  for place, sample in samples {
    invariant seen == samples[..place].filter(is_seen) and places.size == seen.size
    invariant every done in 0..place {
      not is_seen(samples[done])
        or any at in 0..places.size { places[at] == done and seen[at] == samples[done] }
    }

    if not is_seen(sample) { continue }
    seen.push(sample)
    places.push(place)
  }

  find(seen).map(mark => Mark { ..mark, at: places[mark.at] })
}

pub fn Finding.grade(self) -> Grade {
  // Nothing but the descent and a layer's edge leaves a sample trustworthy.
  claim (result == :good) == (self is :motion(:descent) | :step(_) | :unconfirmed_step(_))

  match self {
    :motion(phase) => if phase == :descent { :good } else { :rejected }
    :missing(_) | :out_of_range(_) => :rejected
    :shifted_pressure | :spike(_) | :frozen(_) | :diverging(_) => :rejected
    :blip(_) | :flat(_) | :mismatch(_) => :suspect
    :inversion | :one_pair_inversion(_) | :unconfirmed_inversion => :suspect
    :step(_) | :unconfirmed_step(_) => :good
  }
}

pub fn Finding.label(self) -> Text {
  match self {
    :motion(phase) => phase.name
    :missing(sensor) => "missing {sensor.name}"
    :out_of_range(sensor) => "out-of-range {sensor.name}"
    :shifted_pressure => "shifted pressure"
    :spike(sensor) => "spike in {sensor.name}"
    :frozen(sensor) => "frozen {sensor.name}"
    :blip(quantity) => "blip in {quantity.name}"
    :flat(quantity) => "flat {quantity.name}"
    :diverging(quantity) => "diverging {quantity.name}"
    :mismatch(quantity) => "mismatched {quantity.name}"
    :inversion => "inversion in both pairs"
    :one_pair_inversion(side) => "inversion in the {side.name} pair only"
    :step(quantity) => "step in {quantity.name}"
    :unconfirmed_inversion => "unconfirmed inversion"
    :unconfirmed_step(quantity) => "unconfirmed step in {quantity.name}"
  }
}

// All that's been found about one sample.
pub type Assessment { pub readonly findings: List<Finding> = [], pub readonly grade: Grade = :good }
  // The grade is the worst that any test gave, and is good if none found anything.
  claim every finding in @findings { Int(finding.grade()) <= Int(@grade) }
  claim @grade == :good or any finding in @findings { finding.grade() == @grade }

pub fn Assessment.new() -> Assessment {
  claim result.findings.is_empty()

  Assessment {}
}

pub fn Assessment.add(edit self, finding: Finding) {
  claim @findings == old @findings + [finding]

  // No later test can clear a sample.
  claim Int(@grade) >= Int(old @grade)

  @findings.push(finding)
  if Int(finding.grade()) > Int(@grade) { @grade = finding.grade() }
}

// Returns none for a sample that was rejected before the probe's motion was worked out.
pub fn Assessment.phase(self) -> Phase? {
  for finding in @findings {
    if finding is :motion(phase) { return phase }
  }

  none
}

// Returns the findings other than the phase.
pub fn Assessment.flags(self) -> List<Finding> {
  @findings.filter(finding => finding is not :motion(_))
}
