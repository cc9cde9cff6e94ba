// Tells the soak, the descent, swell and the way back up apart, from pressure alone.
import ./grades { Mark, Phase }
import ./limits { SoakLimits }
import ./samples { Sample }

// The probe usually hangs at the soak depth, is raised to the surface, and then goes down. So this
// looks back in time from where it first left the soak zone, for the top of that last run down. It
// stops where the probe was deeper by more than swell explains, or had been no shallower for a
// whole swell. Returns the number of samples if the probe never left the zone.
fn descent_start(samples: [Sample], soak: SoakLimits) -> Size {
  claim result <= samples.size
  claim every at in 0..result { samples[at].pressure <= soak.max_pressure }

  left = samples.find_where(sample => sample.pressure > soak.max_pressure) else return samples.size
  var top = left
  for at in reverse 0..left {
    if samples[at].pressure < samples[top].pressure {
      top = at
    } else if samples[at].pressure - samples[top].pressure > soak.swell_height
        or samples[top].time - samples[at].time > soak.swell_period {
      break
    }
  }

  top
}

spec fn is_new_depth(samples: [Sample], start: Int, at: Int) -> Bool {
  0 <= start <= at < samples.size
    and every earlier in start..at { samples[earlier].pressure < samples[at].pressure }
}

// Returns the phase of each sample.
pub fn phases(samples: [Sample], soak: SoakLimits) -> List<Phase> {
  claim result.size == samples.size

  // A sample is part of the descent just if it's deeper than all the others since the soak.
  claim every at in 0..samples.size { (result[at] == :soak) == (at < descent_start(samples, soak)) }

  claim every at in descent_start(samples, soak)..samples.size {
    (result[at] == :descent) == is_new_depth(samples, descent_start(samples, soak), at)
  }

  // No sample below the soak zone is written off as soak.
  claim every at in 0..samples.size {
    if result[at] == :soak { samples[at].pressure <= soak.max_pressure }
  }

  start = descent_start(samples, soak)
  bottom = samples.find_max_by(sample => sample.pressure) else return []
  var found = List<Phase>(), deepest = start
  for at, sample in samples {
    invariant found.size == at and (deepest == start or start < deepest < at)
    invariant every done in start..at { samples[done].pressure <= samples[deepest].pressure }
    invariant every done in start..at {
      (found[done] == :descent) == is_new_depth(samples, start, done)
    }

    if at < start {
      found.push(:soak)
    } else if at == start or sample.pressure > samples[deepest].pressure {
      found.push(:descent)
      deepest = at
    } else if sample.pressure == samples[deepest].pressure {
      found.push(:pause)
    } else {
      found.push(if at < bottom { :reversal } else { :ascent })
    }
  }

  found
}

// Each sample has one phase, and one in the descent is deeper than all since the soak.
pub spec fn is_track(marks: [Mark], samples: [Sample]) -> Bool {
  marks.size == samples.size
    and (every at, mark in marks { mark.at == at })
    and every at in 0..samples.size, earlier in 0..at {
      if marks[at].finding == :motion(:descent) and marks[earlier].finding != :motion(:soak) {
        samples[earlier].pressure < samples[at].pressure
      }
    }
}

pub fn find(samples: [Sample], soak: SoakLimits) -> List<Mark> {
  claim every mark in result { mark.finding.source() == :motion }
  claim is_track(result, samples)

  found = phases(samples, soak)
  List.filled_by(found.size, at => Mark { at, finding: :motion(found[at]) })
}
