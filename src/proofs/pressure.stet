// The terms that the pressure test's claims use, and then their lemmas.
part of pressure

pub spec fn distance(from: Sample, to: Sample) -> Int {
  (to.pressure.units - from.pressure.units).abs()
}

spec fn duration(from: Sample, to: Sample) -> Int { (to.time.units - from.time.units).abs() }

pub spec fn is_too_fast(from: Sample, to: Sample, limits: Limits) -> Bool {
  opaque
  distance(from, to) * 1_000_000 > limits.pressure.max_speed.units * duration(from, to)
}

pub spec fn runs_smoothly(samples: [Sample], at: Int, limits: Limits) -> Bool {
  0 <= at
    and at + limits.samples.spike < samples.size
    and every step in at..at + limits.samples.spike {
      not is_too_fast(samples[step], samples[step + 1], limits)
    }
}

// The reading comes before any smooth run, and is out of reach of the next that isn't rejected.
spec fn is_opening_spike(samples: [Sample], rejected: [Mark], at: Int, limits: Limits) -> Bool {
  0 <= at and any after in at + 1..samples.size {
    not is_marked(rejected, after)
      and (every between in at + 1..after { is_marked(rejected, between) })
      and is_too_fast(samples[at], samples[after], limits)
      and every earlier in 0..after { not runs_smoothly(samples, earlier, limits) }
  }
}

spec fn is_quicker(from: Sample, one: Sample, other: Sample) -> Bool {
  opaque
  distance(from, one) * duration(from, other) > distance(from, other) * duration(from, one)
}

// The readings from `at` up to `end` are few enough to be a spike, and then jump to a smooth run.
spec fn jumps_to_run(samples: [Sample], at: Int, end: Int, limits: Limits) -> Bool {
  0 <= at < end < samples.size
    and end - at <= limits.samples.spike
    and is_too_fast(samples[end - 1], samples[end], limits)
    and runs_smoothly(samples, end, limits)
}

spec fn is_out_of_reach(samples: [Sample], before: Int, at: Int, limits: Limits) -> Bool {
  0 <= before < at < samples.size and is_too_fast(samples[before], samples[at], limits)
}

// From `before`, the reading is harder to get to than a smooth run that begins with a jump.
spec fn is_detour(samples: [Sample], before: Int, at: Int, limits: Limits) -> Bool {
  0 <= before < at < samples.size and any end in at + 1..samples.size {
    jumps_to_run(samples, at, end, limits)
      and if end == at + 1 {
        is_quicker(samples[before], samples[at], samples[end])
      } else {
        distance(samples[before], samples[at]) > distance(samples[before], samples[end])
      }
  }
}

spec fn scaled_offset(earlier: Sample, latest: Sample, sample: Sample) -> Int {
  opaque
  (sample.pressure.units - latest.pressure.units) * (latest.time.units - earlier.time.units)
    - (latest.pressure.units - earlier.pressure.units) * (sample.time.units - latest.time.units)
}

// A smooth run begins with a jump, and is nearer than the reading to the track from `earlier` to
// `before`.
spec fn is_off_track(
  samples: [Sample],
  earlier: Int,
  before: Int,
  at: Int,
  limits: Limits,
) -> Bool {
  0 <= earlier < samples.size and 0 <= before < samples.size and any end in at + 1..samples.size {
    jumps_to_run(samples, at, end, limits)
      and not is_too_fast(samples[before], samples[end], limits)
      and scaled_offset(samples[earlier], samples[before], samples[at]).abs()
        > scaled_offset(samples[earlier], samples[before], samples[end]).abs()
  }
}

spec fn is_spike(marks: [Mark], at: Int) -> Bool {
  any mark in marks { mark.at == at and mark.finding == :spike(:pressure) }
}

// From `first` up to `end`, the readings that aren't spikes are all the same.
spec fn are_repeats(samples: [Sample], marks: [Mark], first: Int, end: Int) -> Bool {
  0 <= first < end <= samples.size and not is_spike(marks, first) and every at in first..end {
    is_spike(marks, at) or samples[at].pressure == samples[first].pressure
  }
}

spec fn water_differs(one: Sample, other: Sample, limits: Limits) -> Bool {
  any quantity: Quantity, side: Side {
    (other.reading(quantity, side).units - one.reading(quantity, side).units).abs()
      > limits.of(quantity).spike.units
  }
}

// The probe moved between `first` and `last`: the reading at `end` shows it, or else the water
// does.
spec fn has_moved(
  samples: [Sample],
  marks: [Mark],
  first: Int,
  last: Int,
  end: Int,
  limits: Limits,
) -> Bool {
  0 <= first <= last < end <= samples.size
    and if end < samples.size {
      is_too_fast(samples[last], samples[end], limits)
        and not is_too_fast(samples[first], samples[end], limits)
        and runs_smoothly(samples, end, limits)
    } else {
      any at in first..last + 1 {
        not is_spike(marks, at) and water_differs(samples[first], samples[at], limits)
      }
    }
}

spec fn is_stuck(
  samples: [Sample],
  rejected: [Mark],
  at: Int,
  first: Int,
  last: Int,
  end: Int,
  limits: Limits,
) -> Bool {
  first <= at <= last
    and are_repeats(samples, rejected, first, end)
    and not is_spike(rejected, last)
    and (every each in rejected { each.at < end })
    and has_moved(samples, rejected, first, last, end, limits)
}

// Whether the samples that haven't been rejected yet are enough to show this fault.
spec fn is_shown(samples: [Sample], rejected: [Mark], mark: Mark, limits: Limits) -> Bool {
  opaque
  if is_marked(rejected, mark.at) { return false }
  if mark.finding == :frozen(:pressure) {
    return any first in 0..samples.size, last in 0..samples.size, end in 0..samples.size + 1 {
      is_stuck(samples, rejected, mark.at, first, last, end, limits)
    }
  }

  mark.finding == :spike(:pressure)
    and (is_opening_spike(samples, rejected, mark.at, limits) or any before in 0..mark.at {
      (every each in rejected { each.at < mark.at })
        and is_last_unmarked(rejected, before, mark.at)
        and (is_out_of_reach(samples, before, mark.at, limits)
          or is_detour(samples, before, mark.at, limits)
          or any earlier in 0..before + 1 {
            not is_marked(rejected, earlier)
              and (is_off_track(samples, earlier, before, mark.at, limits)
                or (samples[earlier].pressure == samples[before].pressure
                  and is_burst_spike(samples, earlier, mark.at, limits)))
          })
    })
}

spec fn are_shown(samples: [Sample], marks: [Mark], limits: Limits) -> Bool {
  every count, mark in marks { is_shown(samples, marks[..count], mark, limits) }
}

// The probe could have got here from the latest reading that isn't a spike, at some time when the
// sensor gave that reading.
spec fn is_reachable(samples: [Sample], marks: [Mark], at: Int, limits: Limits) -> Bool {
  at < samples.size and any from in 0..at {
    are_repeats(samples, marks, from, at) and not is_too_fast(samples[from], samples[at], limits)
  }
}

// The first smooth run from `at` on begins at `end`, which is the size if there's none.
spec fn is_next_smooth_run(samples: [Sample], at: Int, end: Int, limits: Limits) -> Bool {
  at <= end
    and (end == samples.size or runs_smoothly(samples, end, limits))
    and every between in at..end { not runs_smoothly(samples, between, limits) }
}

// The probe could have got from `before` to the next smooth run, but not by way of `at`. That's in
// a burst, since the run doesn't directly follow another.
spec fn is_burst_spike(samples: [Sample], before: Int, at: Int, limits: Limits) -> Bool {
  opaque
  0 <= before < at and any end in at + 1..samples.size {
    is_next_smooth_run(samples, at, end, limits)
      and not runs_smoothly(samples, end - 1 - limits.samples.spike, limits)
      and not is_too_fast(samples[before], samples[end], limits)
      and is_too_fast(samples[at], samples[end], limits)
  }
}

// From `first` up to `end`, no reading that's let through is a burst spike, judged from the
// previous such one. One that only repeats it may be a stuck sensor's.
spec fn misses_no_burst_spike(
  samples: [Sample],
  marks: [Mark],
  first: Int,
  end: Int,
  limits: Limits,
) -> Bool {
  opaque
  0 <= first and end <= samples.size and every before in first..end, at in before + 1..end {
    if is_burst_spike(samples, before, at, limits)
        and samples[at].pressure != samples[before].pressure {
      is_spike(marks, before)
        or is_spike(marks, at)
        or any between in before + 1..at { not is_spike(marks, between) }
    }
  }
}

// The trusted readings are behind the walk, and it knows of the next smooth run ahead.
spec fn Walk.is_in_order(self) -> Bool {
  @repeats.size > 0
    and @track.size > 0
    and (every place in @repeats { place < @at })
    and is_next_smooth_run(@samples, @at, @run_start, @limits)
}

proof fn mark_is_added(samples: [Sample], marks: [Mark], mark: Mark, limits: Limits) {
  require are_shown(samples, marks, limits) and is_shown(samples, marks, mark, limits)
  claim are_shown(samples, marks + [mark], limits)
}

// What `find` knows of the walk's `repeats` once it has judged the samples before `end`.
spec fn lists_repeats(samples: [Sample], marks: [Mark], repeats: [Size], end: Int) -> Bool {
  repeats.size > 0
    and (every i in 0..repeats.size, j in i + 1..repeats.size { repeats[i] < repeats[j] })
    and (every each in repeats { not is_marked(marks, each) })
    and (every each in marks { each.at < end })
    and repeats[repeats.size - 1] < end
    and are_repeats(samples, marks, repeats[0], end)
    and is_last_unmarked(marks, repeats[repeats.size - 1], end)
}

proof fn freeze_is_added(
  samples: [Sample],
  marks: [Mark],
  repeats: [Size],
  end: Int,
  added: [Mark],
  limits: Limits,
) {
  require are_shown(samples, marks, limits) and lists_repeats(samples, marks, repeats, end)
  require has_moved(samples, marks, repeats[0], repeats[repeats.size - 1], end, limits)
  require added.size <= repeats.size
  require every i, mark in added { mark.at == repeats[i] and mark.finding == :frozen(:pressure) }
  claim are_shown(samples, marks + added, limits)

  if added.last() is some(mark) {
    most = added[..added.size - 1]
    freeze_is_added(samples, marks, repeats, end, most, limits)
    prove is_stuck(
      samples,
      marks + most,
      mark.at,
      repeats[0],
      repeats[repeats.size - 1],
      end,
      limits,
    )
  }
}

proof fn spike_is_no_miss(samples: [Sample], marks: [Mark], first: Int, at: Size, limits: Limits) {
  require misses_no_burst_spike(samples, marks, first, at, limits) and at < samples.size
  claim misses_no_burst_spike(
    samples,
    marks + [Mark { at, finding: :spike(:pressure) }],
    first,
    at + 1,
    limits,
  )
}

proof fn track_goes_on(
  samples: [Sample],
  marks: [Mark],
  first: Int,
  before: Int,
  at: Int,
  limits: Limits,
) {
  require misses_no_burst_spike(samples, marks, first, at, limits)
    and 0 <= before < at < samples.size
  require not is_spike(marks, before)
    and every between in before + 1..at { is_spike(marks, between) }
  require samples[at].pressure == samples[before].pressure
    or not is_burst_spike(samples, before, at, limits)
  claim misses_no_burst_spike(samples, marks, first, at + 1, limits)
}

proof fn freeze_is_no_miss(
  samples: [Sample],
  marks: [Mark],
  added: [Mark],
  first: Int,
  end: Int,
  limits: Limits,
) {
  require misses_no_burst_spike(samples, marks, first, end, limits)
  require every mark in added { mark.finding == :frozen(:pressure) }
  claim misses_no_burst_spike(samples, marks + added, first, end, limits)
}
