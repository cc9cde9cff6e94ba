// The test for a pressure that jumps and stays off. It runs before the test for pressure spikes,
// which would trust the false depths as soon as the probe could have got there.
import ./grades { Mark }
import ./limits { Limits }
import ./pressure { can_reach }
import ./samples { Fixed, Sample }

// Returns the places of the samples whose run is too long to be a spike. A run ends wherever a step
// is too fast.
fn in_long_runs(samples: [Sample], limits: Limits) -> List<Size> {
  var places = List<Size>(), start: Size = 0
  for end in 1..samples.size + 1 {
    if end < samples.size and can_reach(samples[end - 1], samples[end], limits) { continue }
    if end - start > limits.samples.spike {
      for at in start..end { places.push(at) }
    }

    start = end
  }

  places
}

fn steps(run: [Sample]) -> List<Fixed> {
  List.filled_by(run.size - 1, at => run[at + 1].pressure - run[at].pressure)
}

// `from` and `to` are neighbors, once the short runs are passed over.
fn is_lasting(samples: [Sample], from: Size, to: Size, limits: Limits) -> Bool {
  if can_reach(samples[from], samples[to], limits) { return false }

  width = limits.samples.spike
  around = steps(samples[from - width..from + 1]) + steps(samples[to..to + width + 1])
  unevenness = (around.max() else panic("a long run has steps"))
    - (around.min() else panic("a long run has steps"))
  change = (samples[to].pressure - samples[from].pressure).abs()
  change > limits.coverage.max_spacing and change.units > 3 * i128(unevenness.units)
}

// A lasting jump, from the last sample of one long run to the first of the next.
data Jump { from: Size, to: Size, is_downward: Bool, is_catching_up: Bool }

fn lasting_jumps(samples: [Sample], places: [Size], limits: Limits) -> List<Jump> {
  // `level` is the first of the equal pressures that end at `from`.
  var jumps = List<Jump>(), level = places.first() else return []
  for count in 1..places.size {
    from = places[count - 1]
    to = places[count]
    if is_lasting(samples, from, to, limits) {
      jumps.push(Jump {
        from,
        to,
        is_downward: samples[to].pressure > samples[from].pressure,
        is_catching_up: can_reach(samples[level], samples[to], limits),
      })
    }

    if samples[to].pressure != samples[from].pressure { level = to }
  }

  jumps
}

// Returns the first sample after the shift that this jump begins, or none if the shift never ends.
fn recovery(samples: [Sample], away: Jump, later: [Jump], limits: Limits) -> Size? {
  later.first_where(back => {
    back.is_downward != away.is_downward and can_reach(samples[away.from], samples[back.to], limits)
  })?.to
}

fn shifted(start: Size, end: Size) -> List<Mark> {
  List.filled_by(end - start, count => Mark { at: start + count, finding: :shifted_pressure })
}

pub fn find(samples: [Sample], limits: Limits) -> List<Mark> {
  claim every mark in result { mark.finding.source() == :shifts }

  places = in_long_runs(samples, limits)
  jumps = lasting_jumps(samples, places, limits)
  first_shallow = places.first_where(at => samples[at].pressure <= limits.soak.max_pressure)
  var marks = List<Mark>(), shift_end: Size = 0
  for count, jump in jumps {
    if jump.to <= shift_end or jump.is_catching_up { continue }
    end = recovery(samples, jump, jumps[count + 1..], limits)
    if end is none and first_shallow == jump.to {
      // The opening was false, and this covers any shifts that were found in it.
      marks = shifted(0, jump.to)
    } else {
      shift_end = end else samples.size
      marks += shifted(jump.to, shift_end)
    }
  }

  marks
}
