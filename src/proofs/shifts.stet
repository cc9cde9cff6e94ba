// The terms that the claims about shifts use.
part of shifts

spec fn is_in_long_run(samples: [Sample], at: Int, limits: Limits) -> Bool {
  opaque
  any start in at - limits.samples.spike..at + 1 { runs_smoothly(samples, start, limits) }
}

// The two samples are next to each other, once the short runs are passed over.
spec fn are_neighbors(samples: [Sample], from: Int, to: Int, limits: Limits) -> Bool {
  0 <= from < to < samples.size
    and is_in_long_run(samples, from, limits)
    and is_in_long_run(samples, to, limits)
    and every at in from + 1..to { not is_in_long_run(samples, at, limits) }
}

// The step after `at` counts toward the unevenness.
spec fn is_beside(at: Int, from: Int, to: Int, limits: Limits) -> Bool {
  from - limits.samples.spike <= at < from or to <= at < to + limits.samples.spike
}

spec fn step_after(samples: [Sample], at: Int) -> Int {
  if 0 <= at < samples.size - 1 {
    samples[at + 1].pressure.units - samples[at].pressure.units
  } else {
    0
  }
}

spec fn stands_out(samples: [Sample], from: Int, to: Int, limits: Limits) -> Bool {
  opaque
  0 <= from < to < samples.size
    and is_too_fast(samples[from], samples[to], limits)
    and distance(samples[from], samples[to]) > limits.coverage.max_spacing.units
    and every one: Int, other: Int {
      if is_beside(one, from, to, limits) and is_beside(other, from, to, limits) {
        distance(samples[from], samples[to])
          > 3 * (step_after(samples, one) - step_after(samples, other))
      }
    }
}

spec fn is_lasting_jump(samples: [Sample], from: Int, to: Int, limits: Limits) -> Bool {
  are_neighbors(samples, from, to, limits) and stands_out(samples, from, to, limits)
}

// In the long runs, the pressure is the same from `first` through `last`.
spec fn is_stuck(samples: [Sample], first: Int, last: Int, limits: Limits) -> Bool {
  0 <= first <= last < samples.size
    and is_in_long_run(samples, first, limits)
    and every at in first..last {
      if is_in_long_run(samples, at, limits) { samples[at].pressure == samples[last].pressure }
    }
}

spec fn catches_up(samples: [Sample], from: Int, to: Int, limits: Limits) -> Bool {
  opaque
  0 <= to < samples.size and any first in 0..from + 1 {
    is_stuck(samples, first, from, limits) and not is_too_fast(samples[first], samples[to], limits)
  }
}

spec fn goes_down(samples: [Sample], from: Int, to: Int) -> Bool {
  0 <= from < to < samples.size and samples[to].pressure > samples[from].pressure
}

// A later jump that lands no later than `at` has undone the one between `from` and `to`.
spec fn is_undone(samples: [Sample], from: Int, to: Int, at: Int, limits: Limits) -> Bool {
  opaque
  0 <= from < samples.size and any left in 0..at, landing in to + 1..at + 1 {
    is_lasting_jump(samples, left, landing, limits)
      and goes_down(samples, left, landing) != goes_down(samples, from, to)
      and not is_too_fast(samples[from], samples[landing], limits)
  }
}

// No long run was in the soak zone before this sample.
spec fn is_first_shallow(samples: [Sample], at: Int, limits: Limits) -> Bool {
  0 <= at < samples.size
    and samples[at].pressure <= limits.soak.max_pressure
    and every earlier in 0..at {
      if is_in_long_run(samples, earlier, limits) {
        samples[earlier].pressure > limits.soak.max_pressure
      }
    }
}

// The sample is in the shift that this jump would begin, or in the false opening that it would end.
spec fn is_blamed_by(samples: [Sample], at: Int, from: Int, to: Int, limits: Limits) -> Bool {
  if at >= to { return not is_undone(samples, from, to, at, limits) }
  is_first_shallow(samples, to, limits) and not is_undone(samples, from, to, samples.size, limits)
}

spec fn is_blamed(samples: [Sample], at: Int, limits: Limits) -> Bool {
  opaque
  any from in 0..samples.size, to in 0..samples.size {
    is_lasting_jump(samples, from, to, limits) and is_blamed_by(samples, at, from, to, limits)
  }
}

spec fn is_dealt_with(
  samples: [Sample],
  marks: [Mark],
  from: Int,
  to: Int,
  limits: Limits,
) -> Bool {
  catches_up(samples, from, to, limits) or is_marked(marks, from) or every at in to..samples.size {
    is_marked(marks, at) or is_undone(samples, from, to, at, limits)
  }
}

spec fn lists_long_runs(places: [Size], samples: [Sample], limits: Limits) -> Bool {
  (every i in 0..places.size, j in i + 1..places.size { places[i] < places[j] })
    and (every at in places { at < samples.size and is_in_long_run(samples, at, limits) })
    and every at in 0..samples.size {
      if is_in_long_run(samples, at, limits) { places.has(at) }
    }
}

spec fn Jump.is_true(self, samples: [Sample], limits: Limits) -> Bool {
  is_lasting_jump(samples, @from, @to, limits)
    and @is_downward == goes_down(samples, @from, @to)
    and if @is_catching_up { catches_up(samples, @from, @to, limits) }
}

// These are the lasting jumps that land before `end`, all of them and in order.
spec fn lists_jumps(jumps: [Jump], samples: [Sample], end: Int, limits: Limits) -> Bool {
  (every i in 0..jumps.size, j in i + 1..jumps.size { jumps[i].to <= jumps[j].from })
    and (every jump in jumps { jump.to < end and jump.is_true(samples, limits) })
    and every from in 0..end, to in 0..end {
      if is_lasting_jump(samples, from, to, limits) {
        any jump in jumps { jump.from == from and jump.to == to }
      }
    }
}
