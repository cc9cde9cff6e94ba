// The test for a pressure that jumps and stays off. It runs before the test for pressure spikes,
// which would trust the false depths as soon as the probe could have got there.
part proofs/shifts

import ./grades { Mark, is_marked }
import ./limits { Limits }
import ./pressure { can_reach, distance, is_too_fast, runs_smoothly }
import ./samples { Fixed, Sample }

// Returns the places of the samples whose run is too long to be a spike. A run ends wherever a step
// is too fast.
fn in_long_runs(samples: [Sample], limits: Limits) -> List<Size> {
  claim lists_long_runs(result, samples, limits)

  var places = List<Size>(), start: Size = 0
  for end in 1..samples.size + 1 {
    invariant start < end and (end <= samples.size or start == samples.size)
    invariant if 0 < start < samples.size {
      is_too_fast(samples[start - 1], samples[start], limits)
    }

    invariant every at in start..min(end, samples.size) - 1 {
      not is_too_fast(samples[at], samples[at + 1], limits)
    }

    invariant every at in 0..start {
      if is_in_long_run(samples, at, limits) { places.has(at) }
    }

    if end < samples.size and can_reach(samples[end - 1], samples[end], limits) { continue }
    if end - start > limits.samples.spike {
      for at in start..end { places.push(at) }
    }

    start = end
  }

  places
}

fn steps(run: [Sample]) -> List<Fixed> {
  List.filled_by(run.size - 1, at => run[at + 1].pressure - run[at].pressure)
}

fn is_lasting(samples: [Sample], from: Size, to: Size, limits: Limits) -> Bool {
  proved require are_neighbors(samples, from, to, limits)

  claim result == stands_out(samples, from, to, limits)

  if can_reach(samples[from], samples[to], limits) { return false }

  width = limits.samples.spike
  around = steps(samples[from - width..from + 1]) + steps(samples[to..to + width + 1])
  prove every at: Int {
    if is_beside(at, from, to, limits) {
      step_after(samples, at)
        == around[if at < from { at - from + width } else { at - to + width }].units
    }
  }

  unevenness = (around.max() else panic("a long run has steps"))
    - (around.min() else panic("a long run has steps"))
  change = (samples[to].pressure - samples[from].pressure).abs()
  change > limits.coverage.max_spacing and change.units > 3 * i128(unevenness.units)
}

// A lasting jump, from the last sample of one long run to the first of the next.
data Jump { from: Size, to: Size, is_downward: Bool, is_catching_up: Bool }

fn lasting_jumps(samples: [Sample], places: [Size], limits: Limits) -> List<Jump> {
  proved require lists_long_runs(places, samples, limits)

  claim lists_jumps(result, samples, samples.size, limits)

  // `level` is the first of the equal pressures that end at `from`.
  var jumps = List<Jump>(), level = places.first() else return []
  for count in 1..places.size {
    invariant lists_jumps(jumps, samples, places[count - 1] + 1, limits)
    invariant is_stuck(samples, level, places[count - 1], limits)

    from = places[count - 1]
    to = places[count]
    if is_lasting(samples, from, to, limits) {
      jumps.push(Jump {
        from,
        to,
        is_downward: samples[to].pressure > samples[from].pressure,
        is_catching_up: can_reach(samples[level], samples[to], limits),
      })
    }

    if samples[to].pressure != samples[from].pressure { level = to }
  }

  jumps
}

// Returns the first sample after the shift that this jump begins, or none if the shift never ends.
fn recovery(samples: [Sample], away: Jump, later: [Jump], limits: Limits) -> Size? {
  later.first_where(back => {
    back.is_downward != away.is_downward and can_reach(samples[away.from], samples[back.to], limits)
  })?.to
}

fn shifted(start: Size, end: Size) -> List<Mark> {
  claim every at: Int { is_marked(result, at) == (start <= at < end) }

  List.filled_by(end - start, count => Mark { at: start + count, finding: :shifted_pressure })
}

pub fn find(samples: [Sample], limits: Limits) -> List<Mark> {
  claim every mark in result { mark.finding.source() == :shifts }

  // If a lasting jump leaves a sample that's kept, then unless a stuck sensor was catching up,
  // nothing is kept from its landing until it's undone.
  claim every from in 0..samples.size, to in 0..samples.size {
    if is_lasting_jump(samples, from, to, limits) {
      is_dealt_with(samples, result, from, to, limits)
    }
  }

  // Only a lasting jump gets a sample rejected, so a cast that has none is left as it was.
  claim every mark in result { is_blamed(samples, mark.at, limits) }

  places = in_long_runs(samples, limits)
  jumps = lasting_jumps(samples, places, limits)
  first_shallow = places.first_where(at => samples[at].pressure <= limits.soak.max_pressure)
  var marks = List<Mark>(), shift_end: Size = 0
  for count, jump in jumps {
    invariant every mark in marks { mark.at < shift_end and is_blamed(samples, mark.at, limits) }
    invariant every done in jumps[..count] {
      is_dealt_with(samples, marks, done.from, done.to, limits)
    }

    invariant every later in jumps[count..] {
      if later.to <= shift_end { is_marked(marks, later.from) }
    }

    if jump.to <= shift_end or jump.is_catching_up { continue }
    end = recovery(samples, jump, jumps[count + 1..], limits)
    prove every later in jumps[count + 1..] { jump.to <= later.from < later.to }
    prove every at in 0..samples.size + 1 {
      is_undone(samples, jump.from, jump.to, at, limits) == (end is some(landing) and landing <= at)
    }

    if end is none and first_shallow == jump.to {
      // The opening was false, and this covers any shifts that were found in it.
      shift_end = jump.to
      marks = shifted(0, shift_end)
    } else {
      shift_end = end else samples.size
      marks += shifted(jump.to, shift_end)
      prove every at in jump.to..shift_end { is_marked(marks, at) }
    }
  }

  marks
}
