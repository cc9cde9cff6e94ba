// The test for faults in the pressure sensor. It has no twin, so its witness is that a probe can
// only move so fast. This runs before the motion is worked out, since one false deep reading would
// make a reversal of everything after it.
part proofs/pressure

import ./grades { Mark, is_last_unmarked, is_marked }
import ./limits { Limits }
import ./samples { Fixed, Quantity, Sample, Side }

// A fraction, so that speeds compare exactly.
data Speed { distance: Fixed, seconds: Fixed }

fn speed(from: Sample, to: Sample) -> Speed {
  Speed { distance: (to.pressure - from.pressure).abs(), seconds: (to.time - from.time).abs() }
}

fn Speed.exceeds(self, other: Speed) -> Bool {
  i128(@distance.units) * other.seconds.units > i128(other.distance.units) * @seconds.units
}

fn top_speed(limits: Limits) -> Speed { Speed { distance: limits.pressure.max_speed, seconds: 1 } }

pub fn can_reach(from: Sample, to: Sample, limits: Limits) -> Bool {
  claim result == not is_too_fast(from, to, limits)

  not speed(from, to).exceeds(top_speed(limits))
}

// Whether the readings go on from here without a jump, for longer than a spike can last.
fn begins_smooth_run(samples: [Sample], at: Size, limits: Limits) -> Bool {
  claim result == runs_smoothly(samples, at, limits)

  if samples.size - at <= limits.samples.spike { return false }
  for step in at..at + limits.samples.spike {
    if not can_reach(samples[step], samples[step + 1], limits) { return false }
  }

  true
}

// Returns the first reading that's out of reach of the one before it, looking no further than a
// spike that begins here can last.
fn next_jump(samples: [Sample], at: Size, limits: Limits) -> Size? {
  claim if result is some(end) { ends_in_jump(samples, at, end, limits) }

  for end in at + 1..samples.size {
    if end - at > limits.samples.spike { break }
    if not can_reach(samples[end - 1], samples[end], limits) { return end }
  }

  none
}

// Of the two sides of the jump at `end`, the one to blame is the one that the probe would have had
// to move faster to get to. A reading that's not right at the jump has to be farther off too, and
// by more than one step could take the probe, or it may just be on its way.
fn is_detour(samples: [Sample], from: Sample, at: Size, end: Size, limits: Limits) -> Bool {
  out = speed(from, samples[at])
  direct = speed(from, samples[end])
  if end == at + 1 { return out.exceeds(direct) }

  in_one_step = Speed { ..speed(samples[end - 1], samples[end]), distance: out.distance }
  out.distance > direct.distance and in_one_step.exceeds(top_speed(limits))
}

// How far a reading is from the straight track through two others, times the time between those.
fn offset(earlier: Sample, latest: Sample, sample: Sample) -> i128 {
  claim result == scaled_offset(earlier, latest, sample)

  i128((sample.pressure - latest.pressure).units) * (latest.time - earlier.time).units
    - i128((latest.pressure - earlier.pressure).units) * (sample.time - latest.time).units
}

// A spike against the probe's motion makes no detour, since it stays near the last trusted reading.
// But it's farther from the earlier track than the smooth run at `end` is. That track is measured
// over as long a time as it has to bridge, so that swell evens out. A reading that's not right at
// the jump has to be off both the track and the run by over half of it.
fn leaves_track(samples: [Sample], track: [Size], at: Size, end: Size, limits: Limits) -> Bool {
  // A reading that hasn't changed is left to the rule for a stuck sensor.
  latest = samples[track[track.size - 1]]
  if samples[at].pressure == latest.pressure or not can_reach(latest, samples[end], limits) {
    return false
  }

  ahead = samples[end].time - latest.time
  earlier =
    samples[track.last_where(place => latest.time - samples[place].time >= ahead) else track[0]]
  own = offset(earlier, latest, samples[at])
  run = offset(earlier, latest, samples[end])
  jump = (offset(earlier, latest, samples[end - 1]) - run).abs()
  own.abs() > run.abs() and 2 * min(own.abs(), (own - run).abs()) > jump
}

// A spike may be within reach itself, if it's small or some time has passed, and put the smooth run
// after it out of reach. `track` has the places of the readings that were trusted before it.
fn is_odd_one_out(samples: [Sample], track: [Size], at: Size, limits: Limits) -> Bool {
  proved require track.size > 0 and track[track.size - 1] < at
  claim if result {
    is_false_after(samples, track[track.size - 1], at, limits) or any earlier in track {
      is_off_track(samples, earlier, track[track.size - 1], at, limits)
    }
  }

  end = next_jump(samples, at, limits) else return false
  if not begins_smooth_run(samples, end, limits) { return false }
  is_detour(samples, samples[track[track.size - 1]], at, end, limits)
    or leaves_track(samples, track, at, end, limits)
}

// Time brings wild readings within reach of the last trusted one, so those in a burst are judged by
// the smooth run after it too, which begins at `end`. If that directly follows another smooth run,
// there's no burst, and either might be the false one.
fn is_stranded(samples: [Sample], before: Size, at: Size, end: Size, limits: Limits) -> Bool {
  proved require before < at < samples.size and is_next_smooth_run(samples, at, end, limits)
  claim result == is_dead_end(samples, before, at, limits)

  at < end < samples.size
    and not can_reach(samples[at], samples[end], limits)
    and can_reach(samples[before], samples[end], limits)
    and not (end > limits.samples.spike
      and begins_smooth_run(samples, end - 1 - limits.samples.spike, limits))
}

// Whether the jump at `end` is a stuck sensor's catching up, and this reading is one of its
// repeats. In the burst itself, that takes enough of them for a freeze.
fn is_left_stuck(samples: [Sample], repeats: [Size], at: Size, end: Size, limits: Limits) -> Bool {
  pressure = samples[repeats[repeats.size - 1]].pressure
  if samples[at].pressure != pressure { return false }
  if at >= limits.samples.spike and begins_smooth_run(samples, at - limits.samples.spike, limits) {
    return true
  }

  needed = limits.samples.frozen - repeats.size
  needed <= 0 or samples[at..end].count(sample => sample.pressure == pressure) >= needed
}

// A sensor that never recovers has no jump to give it away, but the water does.
fn is_other_water(first: Sample, later: Sample, limits: Limits) -> Bool {
  Quantity.all.any(quantity => Side.all.all(side => {
    change = later.reading(quantity, side) - first.reading(quantity, side)
    change.abs() > limits.of(quantity).spike
  }))
}

fn frozen_marks(repeats: [Size], limits: Limits) -> List<Mark> {
  if repeats.size < limits.samples.frozen { return [] }
  repeats.map(at => Mark { at, finding: :frozen(:pressure) })
}

fn next_smooth_run(samples: [Sample], from: Size, limits: Limits) -> Size? {
  claim if result is some(start) { from <= start and runs_smoothly(samples, start, limits) }
  claim every at in from..(result else samples.size) { not runs_smoothly(samples, at, limits) }

  for at in from..samples.size {
    if begins_smooth_run(samples, at, limits) { return at }
  }

  none
}

// Returns where the longest run without a jump begins. Of equal runs, it's the first.
fn longest_run(samples: [Sample], limits: Limits) -> Size {
  claim result == 0 or result < samples.size

  var best: Size = 0, best_steps = 0, start: Size = 0
  for at in 1..samples.size {
    if not can_reach(samples[at - 1], samples[at], limits) { start = at }
    if at - start > best_steps {
      best = start
      best_steps = at - start
    }
  }

  best
}

// The very first reading may be the false one, so those before `start` are judged going back from
// there.
fn opening_spikes(samples: [Sample], start: Size, limits: Limits) -> List<Mark> {
  proved require start < samples.size
  proved require every at in 0..start { not runs_smoothly(samples, at, limits) }

  claim every mark in result { mark.at < start and mark.finding == :spike(:pressure) }
  claim are_shown(samples, result, limits)
  claim every earlier in 0..start, at in earlier + 1..start + 1 {
    is_spike(result, earlier) or is_spike(result, at) or is_reachable(samples, result, at, limits)
  }

  var marks = List<Mark>(), after = start
  for at in reverse 0..start {
    invariant at <= after <= start and not is_marked(marks, after)
    invariant every mark in marks { at <= mark.at < start and mark.finding == :spike(:pressure) }
    invariant every between in at..after { is_spike(marks, between) }
    invariant every done in after + 1..start + 1 {
      is_spike(marks, done) or is_reachable(samples, marks, done, limits)
    }

    if can_reach(samples[at], samples[after], limits) {
      after = at
    } else {
      proof mark_is_added(samples, marks, Mark { at, finding: :spike(:pressure) }, limits)
      marks.push(Mark { at, finding: :spike(:pressure) })
    }
  }

  marks
}

// The marks are in the order that they were made.
pub fn find(samples: [Sample], limits: Limits) -> List<Mark> {
  claim every mark in result { mark.finding.source() == :pressure }

  // No sample is rejected twice, or on the evidence of one that was rejected before it.
  claim are_shown(samples, result, limits)

  // However bad the record is, the readings that get through are a track that a probe could follow.
  claim every earlier in 0..samples.size, at in earlier + 1..samples.size {
    is_spike(result, earlier) or is_spike(result, at) or is_reachable(samples, result, at, limits)
  }

  // After a smooth run, that track goes nowhere in a burst that it couldn't get back from in time.
  claim every first in 0..samples.size {
    if runs_smoothly(samples, first, limits) {
      has_no_dead_end(samples, result, first, samples.size, limits)
    }
  }

  if samples.is_empty() { return [] }
  start = next_smooth_run(samples, 0, limits) else longest_run(samples, limits)
  var marks = opening_spikes(samples, start, limits)

  // The latest accepted sample, after those just before it that have the same reading.
  var repeats: List<Size> = [start]
  var track: List<Size> = [start]  // All that were accepted since the sensor last caught up.
  var next_run = start             // Where the next smooth run begins, or the size if there's none.
  for at in start + 1..samples.size {
    // Each mark so far had its evidence, and `repeats` holds no rejected sample.
    invariant are_shown(samples, marks, limits)
    invariant lists_repeats(samples, marks, repeats, at)
    invariant every earlier in 0..at, done in earlier + 1..at {
      is_spike(marks, earlier)
        or is_spike(marks, done)
        or is_reachable(samples, marks, done, limits)
    }

    invariant track.size > 0 and track[track.size - 1] == repeats[repeats.size - 1]
    invariant every place in track {
      place <= repeats[repeats.size - 1] and not is_marked(marks, place)
    }

    invariant next_run < at or is_next_smooth_run(samples, at, next_run, limits)
    invariant has_no_dead_end(samples, marks, start, at, limits)

    if next_run < at {
      next_run = next_smooth_run(samples, at, limits) else samples.size
    }

    sample = samples[at]
    before = repeats[repeats.size - 1]
    latest = samples[before]
    is_jump = not can_reach(latest, sample, limits)

    // A sensor that was stuck jumps to where the probe has got to in the meantime.
    is_catching_up = is_jump
      and can_reach(samples[repeats[0]], sample, limits)
      and begins_smooth_run(samples, at, limits)

    // So the run after a burst need only be within reach of where the sensor stuck.
    is_astray = (is_stranded(samples, before, at, next_run, limits)
        or is_stranded(samples, repeats[0], at, next_run, limits))
      and not is_left_stuck(samples, repeats, at, next_run, limits)
    if (is_jump and not is_catching_up) or is_astray or is_odd_one_out(samples, track, at, limits) {
      prove is_astray
        or is_false_after(samples, before, at, limits)
        or any earlier in track { is_off_track(samples, earlier, before, at, limits) }
      proof spike_is_no_dead_end(samples, marks, start, at, limits)
      proof mark_is_added(samples, marks, Mark { at, finding: :spike(:pressure) }, limits)
      marks.push(Mark { at, finding: :spike(:pressure) })
      continue
    }

    prove is_reachable(samples, marks, at, limits)
    proof track_goes_on(samples, marks, start, before, at, limits)
    if is_catching_up {
      frozen = frozen_marks(repeats, limits)
      proof freeze_is_added(samples, marks, repeats, at, frozen, limits)
      proof freeze_is_no_dead_end(samples, marks, frozen, start, at + 1, limits)
      marks += frozen
      track.clear()
    }

    if sample.pressure != latest.pressure { repeats.clear() }
    repeats.push(at)
    track.push(at)
  }

  // In the soak zone, the probe may be lying on deck while the air warms it. Below it, all the
  // repeats are searched, since the probe may end up in the water that it began in.
  stopped = samples[repeats[0]]
  if stopped.pressure > limits.soak.max_pressure
      and repeats.any(at => is_other_water(stopped, samples[at], limits)) {
    frozen = frozen_marks(repeats, limits)
    proof freeze_is_added(samples, marks, repeats, samples.size, frozen, limits)
    proof freeze_is_no_dead_end(samples, marks, frozen, start, samples.size, limits)
    marks += frozen
  }

  marks
}
