// Lemmas for the pressure test's claims.
part of pressure

proof fn mark_is_added(samples: [Sample], marks: [Mark], mark: Mark, limits: Limits) {
  require are_shown(samples, marks, limits) and is_shown(samples, marks, mark, limits)
  claim are_shown(samples, marks + [mark], limits)
}

// What `find` knows of its `level` once it has judged the samples before `end`.
spec fn is_run(samples: [Sample], marks: [Mark], level: [Size], end: Int) -> Bool {
  level.size > 0
    and (every i in 0..level.size, j in i + 1..level.size { level[i] < level[j] })
    and (every each in level { not is_marked(marks, each) })
    and (every each in marks { each.at < end })
    and level[level.size - 1] < end
    and is_level(samples, marks, level[0], end)
    and is_last_unmarked(marks, level[level.size - 1], end)
}

proof fn freeze_is_added(
  samples: [Sample],
  marks: [Mark],
  level: [Size],
  end: Int,
  added: [Mark],
  limits: Limits,
) {
  require are_shown(samples, marks, limits) and is_run(samples, marks, level, end)
  require has_moved(samples, marks, level[0], level[level.size - 1], end, limits)
  require added.size <= level.size
  require every i, mark in added { mark.at == level[i] and mark.finding == :frozen(:pressure) }
  claim are_shown(samples, marks + added, limits)

  if added.last() is some(mark) {
    most = added[..added.size - 1]
    freeze_is_added(samples, marks, level, end, most, limits)
    prove is_stuck(samples, marks + most, mark.at, level[0], level[level.size - 1], end, limits)
  }
}

proof fn spike_is_no_dead_end(
  samples: [Sample],
  marks: [Mark],
  first: Int,
  at: Size,
  limits: Limits,
) {
  require has_no_dead_end(samples, marks, first, at, limits) and at < samples.size
  claim has_no_dead_end(
    samples,
    marks + [Mark { at, finding: :spike(:pressure) }],
    first,
    at + 1,
    limits,
  )
}

proof fn track_goes_on(
  samples: [Sample],
  marks: [Mark],
  first: Int,
  before: Int,
  at: Int,
  limits: Limits,
) {
  require has_no_dead_end(samples, marks, first, at, limits) and 0 <= before < at < samples.size
  require not is_spike(marks, before)
    and every between in before + 1..at { is_spike(marks, between) }
  require samples[at].pressure == samples[before].pressure
    or not is_dead_end(samples, before, at, limits)
  claim has_no_dead_end(samples, marks, first, at + 1, limits)
}

proof fn freeze_is_no_dead_end(
  samples: [Sample],
  marks: [Mark],
  added: [Mark],
  first: Int,
  end: Int,
  limits: Limits,
) {
  require has_no_dead_end(samples, marks, first, end, limits)
  require every mark in added { mark.finding == :frozen(:pressure) }
  claim has_no_dead_end(samples, marks + added, first, end, limits)
}
