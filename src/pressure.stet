// The test for faults in the pressure sensor. It has no twin, so its witness is that a probe can
// only move so fast. This runs before the motion is worked out, since one false deep reading would
// make a reversal of everything after it.
import ./grades { Mark }
import ./limits { Limits }
import ./samples { Fixed, Quantity, Sample, Side }

// A fraction, so that speeds compare exactly.
data Speed { distance: Fixed, seconds: Fixed }

fn speed(from: Sample, to: Sample) -> Speed {
  Speed { distance: (to.pressure - from.pressure).abs(), seconds: (to.time - from.time).abs() }
}

fn Speed.exceeds(self, other: Speed) -> Bool {
  i128(@distance.units) * other.seconds.units > i128(other.distance.units) * @seconds.units
}

fn can_reach(from: Sample, to: Sample, limits: Limits) -> Bool {
  not speed(from, to).exceeds(Speed { distance: limits.pressure.max_speed, seconds: 1 })
}

// Whether the readings go on from here without a jump, for longer than a spike can last.
fn is_steady(samples: [Sample], at: Size, limits: Limits) -> Bool {
  if samples.size - at <= limits.samples.spike { return false }
  for step in at..at + limits.samples.spike {
    if not can_reach(samples[step], samples[step + 1], limits) { return false }
  }

  true
}

// A small spike may be within reach itself, and put the sample after it out of reach. Of the two,
// the one to blame is the one that the probe would have had to move faster to get to.
fn is_detour(samples: [Sample], from: Sample, at: Size, limits: Limits) -> Bool {
  next = samples.get(at + 1) else return false
  not can_reach(samples[at], next, limits)
    and is_steady(samples, at + 1, limits)
    and speed(from, samples[at]).exceeds(speed(from, next))
}

// A sensor that never recovers has no jump to give it away, but the water does.
fn is_other_water(first: Sample, last: Sample, limits: Limits) -> Bool {
  Quantity.all.any(quantity => Side.all.all(side => {
    (last.reading(quantity, side) - first.reading(quantity, side)).abs() > limits.of(quantity).spike
  }))
}

fn frozen_marks(level: [Size], limits: Limits) -> List<Mark> {
  if level.size < limits.samples.frozen { return [] }
  level.map(at => Mark { at, finding: :frozen(:pressure) })
}

fn first_steady(samples: [Sample], limits: Limits) -> Size? {
  for at in 0..samples.size {
    if is_steady(samples, at, limits) { return at }
  }

  none
}

pub fn find(samples: [Sample], limits: Limits) -> List<Mark> {
  // The very first reading may be the false one, so the opening ones are judged by a later one.
  start = first_steady(samples, limits) else return []
  var marks = List<Mark>()
  for at in 0..start {
    if not can_reach(samples[at], samples[start], limits) {
      marks.push(Mark { at, finding: :spike(:pressure) })
    }
  }

  // The latest accepted sample, after those just before it that have the same reading.
  var level: List<Size> = [start]
  for at in start + 1..samples.size {
    sample = samples[at]
    latest = samples[level[level.size - 1]]
    is_jump = not can_reach(latest, sample, limits)

    // A sensor that was stuck jumps to where the probe has got to in the meantime.
    is_catching_up =
      is_jump and can_reach(samples[level[0]], sample, limits) and is_steady(samples, at, limits)
    if (is_jump and not is_catching_up) or is_detour(samples, latest, at, limits) {
      marks.push(Mark { at, finding: :spike(:pressure) })
      continue
    }

    if is_catching_up { marks += frozen_marks(level, limits) }
    if sample.pressure != latest.pressure { level.clear() }
    level.push(at)
  }

  // In the soak zone, the probe may be lying on deck while the air warms it.
  stopped = samples[level[0]]
  if stopped.pressure > limits.soak.max_pressure
      and is_other_water(stopped, samples[level[level.size - 1]], limits) {
    marks += frozen_marks(level, limits)
  }

  marks
}
