// The test for faults in the pressure sensor. It has no twin, so its witness is that a probe can
// only move so fast. This runs before the motion is worked out, since one false deep reading would
// make a reversal of everything after it.
//
// Each rule is one function, under README.md's name for it. For the claims, proofs/pressure.stet
// states the rules for spikes separately, under the same names.
part proofs/pressure

import ./grades { Mark, is_last_unmarked, is_marked }
import ./limits { Limits }
import ./samples { Fixed, Quantity, Sample, Side }

// A fraction, so that speeds compare exactly.
data Speed { distance: Fixed, seconds: Fixed }

fn speed(from: Sample, to: Sample) -> Speed {
  Speed { distance: (to.pressure - from.pressure).abs(), seconds: (to.time - from.time).abs() }
}

fn Speed.exceeds(self, other: Speed) -> Bool {
  i128(@distance.units) * other.seconds.units > i128(other.distance.units) * @seconds.units
}

fn top_speed(limits: Limits) -> Speed { Speed { distance: limits.pressure.max_speed, seconds: 1 } }

pub fn can_reach(from: Sample, to: Sample, limits: Limits) -> Bool {
  claim result == not is_too_fast(from, to, limits)

  not speed(from, to).exceeds(top_speed(limits))
}

// Whether the readings go on from here without a jump, for longer than a spike can last.
fn begins_smooth_run(samples: [Sample], at: Size, limits: Limits) -> Bool {
  claim result == runs_smoothly(samples, at, limits)

  if samples.size - at <= limits.samples.spike { return false }
  for step in at..at + limits.samples.spike {
    if not can_reach(samples[step], samples[step + 1], limits) { return false }
  }

  true
}

fn next_smooth_run(samples: [Sample], from: Size, limits: Limits) -> Size? {
  claim if result is some(start) { from <= start and runs_smoothly(samples, start, limits) }
  claim every at in from..(result else samples.size) { not runs_smoothly(samples, at, limits) }

  for at in from..samples.size {
    if begins_smooth_run(samples, at, limits) { return at }
  }

  none
}

// Returns where the longest run without a jump begins. Of equal runs, it's the first.
fn longest_run(samples: [Sample], limits: Limits) -> Size {
  claim result == 0 or result < samples.size

  var best: Size = 0, best_steps = 0, start: Size = 0
  for at in 1..samples.size {
    if not can_reach(samples[at - 1], samples[at], limits) { start = at }
    if at - start > best_steps {
      best = start
      best_steps = at - start
    }
  }

  best
}

// The very first reading may be the false one, so those before `start` are judged going back from
// there.
fn opening_spikes(samples: [Sample], start: Size, limits: Limits) -> List<Mark> {
  proved require start < samples.size
  proved require every at in 0..start { not runs_smoothly(samples, at, limits) }

  claim every mark in result { mark.at < start and mark.finding == :spike(:pressure) }
  claim are_shown(samples, result, limits)
  claim every earlier in 0..start, at in earlier + 1..start + 1 {
    is_spike(result, earlier) or is_spike(result, at) or is_reachable(samples, result, at, limits)
  }

  var marks = List<Mark>(), after = start
  for at in reverse 0..start {
    invariant at <= after <= start and not is_marked(marks, after)
    invariant every mark in marks { at <= mark.at < start and mark.finding == :spike(:pressure) }
    invariant every between in at..after { is_spike(marks, between) }
    invariant every done in after + 1..start + 1 {
      is_spike(marks, done) or is_reachable(samples, marks, done, limits)
    }

    if can_reach(samples[at], samples[after], limits) {
      after = at
    } else {
      proof mark_is_added(samples, marks, Mark { at, finding: :spike(:pressure) }, limits)
      marks.push(Mark { at, finding: :spike(:pressure) })
    }
  }

  marks
}

// How far the test has got on its way forward through the record, and what it has trusted so far.
data Walk {
  samples: [Sample],
  limits: read Limits,
  at: Size,             // The place of the reading that's being judged.
  repeats: List<Size>,  // The last trusted reading, after the equal ones that led up to it.
  track: List<Size>,    // All the trusted readings since a stuck sensor last caught up.
  run_start: Size,      // Where the next smooth run begins, or the size if there's none.
}

// Trusts the reading at `start`, and begins at the one after it.
fn Walk.new(samples: [Sample], start: Size, limits: read Limits) -> Walk {
  run_start = next_smooth_run(samples, start + 1, limits) else samples.size
  Walk { samples, limits, at: start + 1, repeats: [start], track: [start], run_start }
}

fn Walk.last_trusted(self) -> Size { @repeats[@repeats.size - 1] }

// Where the sensor began giving the last trusted pressure.
fn Walk.first_repeat(self) -> Size { @repeats[0] }

fn Walk.is_repeat(self, at: Size) -> Bool {
  @samples[at].pressure == @samples[@last_trusted()].pressure
}

fn Walk.can_reach(self, from: Size, to: Size) -> Bool {
  can_reach(@samples[from], @samples[to], @limits)
}

// The four rules for spikes.

fn Walk.is_out_of_reach(self) -> Bool { not @can_reach(@last_trusted(), @at) }

// Time brings wild readings within reach of the last trusted one, so those in a burst are judged by
// the smooth run after it too. The sensor may have been stuck, so that run need only be within
// reach of its first repeat.
fn Walk.is_burst_spike(self) -> Bool {
  proved require @is_in_order()
  claim result
    == ((is_burst_spike(@samples, @last_trusted(), @at, @limits)
        or is_burst_spike(@samples, @first_repeat(), @at, @limits))
      and not @is_still_stuck())

  @is_in_burst()
    and not @can_reach(@at, @run_start)
    and (@can_reach(@last_trusted(), @run_start) or @can_reach(@first_repeat(), @run_start))
    and not @is_still_stuck()
}

// If the next smooth run directly follows another, there's no burst, and either might be false.
fn Walk.is_in_burst(self) -> Bool {
  width = @limits.samples.spike
  @at < @run_start < @samples.size
    and not (@run_start > width and begins_smooth_run(@samples, @run_start - 1 - width, @limits))
}

// Whether this reading is a stuck sensor's repeat, and the next smooth run is its catching up. In
// the burst itself, that takes enough repeats for a freeze.
fn Walk.is_still_stuck(self) -> Bool {
  if not @is_repeat(@at) { return false }

  width = @limits.samples.spike
  if @at >= width and begins_smooth_run(@samples, @at - width, @limits) { return true }

  pressure = @samples[@at].pressure
  needed = @limits.samples.frozen - @repeats.size
  needed <= 0 or @samples[@at..@run_start].count(sample => sample.pressure == pressure) >= needed
}

// A spike may be within reach itself, if it's small or some time has passed, and put the smooth run
// after it out of reach. This returns where that run begins, for the next two rules. It looks for
// the first jump, and no further than a spike that begins here can last.
fn Walk.jump_to_run(self) -> Size? {
  claim if result is some(end) { jumps_to_run(@samples, @at, end, @limits) }

  for end in @at + 1..@samples.size {
    if end - @at > @limits.samples.spike { break }
    if @can_reach(end - 1, end) { continue }
    return if begins_smooth_run(@samples, end, @limits) { end } else { none }
  }

  none
}

// A spike against the probe's motion stays near the last trusted reading, but it's farther from the
// earlier track than the smooth run at `end` is. That track is measured over as long a time as it
// has to bridge, so that swell evens out. A reading that's not right at the jump has to be off both
// the track and the run by over half of it.
fn Walk.is_off_track(self, end: Size) -> Bool {
  proved require @is_in_order() and jumps_to_run(@samples, @at, end, @limits)
  claim if result {
    any earlier in @track {
      is_off_track(@samples, earlier, @last_trusted(), @at, @limits)
    }
  }

  // A reading that hasn't changed is left to the rules for freezes.
  if @is_repeat(@at) or not @can_reach(@last_trusted(), end) { return false }

  latest = @samples[@last_trusted()]
  ahead = @samples[end].time - latest.time
  from = @track.last_where(place => latest.time - @samples[place].time >= ahead) else @track[0]
  earlier = @samples[from]
  own = offset(earlier, latest, @samples[@at])
  run = offset(earlier, latest, @samples[end])
  jump = (offset(earlier, latest, @samples[end - 1]) - run).abs()
  own.abs() > run.abs() and 2 * min(own.abs(), (own - run).abs()) > jump
}

// How far a reading is from the straight track through two others, times the time between those.
fn offset(earlier: Sample, latest: Sample, sample: Sample) -> i128 {
  claim result == scaled_offset(earlier, latest, sample)

  i128((sample.pressure - latest.pressure).units) * (latest.time - earlier.time).units
    - i128((latest.pressure - earlier.pressure).units) * (sample.time - latest.time).units
}

// Of the two sides of the jump at `end`, the one to blame is the one that the probe would have had
// to move faster to get to. A reading that's not right at the jump has to be farther off too, and
// by more than one step could take the probe, or it may just be on its way.
fn Walk.is_detour(self, end: Size) -> Bool {
  proved require @is_in_order() and jumps_to_run(@samples, @at, end, @limits)
  claim if result { is_detour(@samples, @last_trusted(), @at, @limits) }

  latest = @samples[@last_trusted()]
  out = speed(latest, @samples[@at])
  direct = speed(latest, @samples[end])
  if end == @at + 1 { return out.exceeds(direct) }

  in_one_step = Speed { ..speed(@samples[end - 1], @samples[end]), distance: out.distance }
  out.distance > direct.distance and in_one_step.exceeds(top_speed(@limits))
}

// The two rules for freezes.

// A sensor that was stuck jumps to where the probe has got to in the meantime.
fn Walk.is_catching_up(self) -> Bool {
  @is_out_of_reach()
    and @can_reach(@first_repeat(), @at)
    and begins_smooth_run(@samples, @at, @limits)
}

// A sensor that never recovers has no jump to give it away, but the water does. In the soak zone,
// the probe may be lying on deck while the air warms it. Below it, all the repeats are searched,
// since the probe may end up in the water that it began in.
fn Walk.is_stuck_for_good(self) -> Bool {
  stopped = @samples[@first_repeat()]
  stopped.pressure > @limits.soak.max_pressure
    and @repeats.any(at => is_other_water(stopped, @samples[at], @limits))
}

fn is_other_water(first: Sample, later: Sample, limits: Limits) -> Bool {
  Quantity.all.any(quantity => Side.all.all(side => {
    change = later.reading(quantity, side) - first.reading(quantity, side)
    change.abs() > limits.of(quantity).spike
  }))
}

// Under either rule, it takes enough repeats to make a freeze.
fn Walk.frozen_marks(self) -> List<Mark> {
  if @repeats.size < @limits.samples.frozen { return [] }
  @repeats.map(at => Mark { at, finding: :frozen(:pressure) })
}

// The rules put together.

// A reading that's catching up is trusted, like a sound one.
type Judgment = sound | catching_up | spike

fn Walk.judge(self) -> Judgment {
  proved require @is_in_order()

  is_catching_up = @is_catching_up()
  if (@is_out_of_reach() and not is_catching_up) or @is_burst_spike() { return :spike }
  if @jump_to_run() is some(end) and (@is_detour(end) or @is_off_track(end)) { return :spike }
  if is_catching_up { :catching_up } else { :sound }
}

fn Walk.advance(edit self, judgment: Judgment) {
  if judgment == :catching_up { @track.clear() }
  if judgment != :spike {
    if not @is_repeat(@at) { @repeats.clear() }
    @repeats.push(@at)
    @track.push(@at)
  }

  @at += 1
  if @run_start < @at {
    @run_start = next_smooth_run(@samples, @at, @limits) else @samples.size
  }
}

// The marks are in the order that they were made.
pub fn find(samples: [Sample], limits: Limits) -> List<Mark> {
  claim every mark in result { mark.finding.source() == :pressure }

  // No sample is rejected twice, or on the evidence of one that was rejected before it.
  claim are_shown(samples, result, limits)

  // However bad the record is, the readings that get through are a track that a probe could follow.
  claim every earlier in 0..samples.size, at in earlier + 1..samples.size {
    is_spike(result, earlier) or is_spike(result, at) or is_reachable(samples, result, at, limits)
  }

  // After a smooth run, that track goes nowhere in a burst that it couldn't get back from in time.
  claim every first in 0..samples.size {
    if runs_smoothly(samples, first, limits) {
      misses_no_burst_spike(samples, result, first, samples.size, limits)
    }
  }

  if samples.is_empty() { return [] }
  start = next_smooth_run(samples, 0, limits) else longest_run(samples, limits)
  var marks = opening_spikes(samples, start, limits)
  var walk = Walk.new(samples, start, limits)
  while walk.at < samples.size {
    invariant walk.samples == samples and walk.limits == limits and walk.is_in_order()

    // Each mark so far had its evidence, and the walk trusts no rejected sample.
    invariant are_shown(samples, marks, limits)
    invariant lists_repeats(samples, marks, walk.repeats, walk.at)
    invariant every place in walk.track {
      place <= walk.last_trusted() and not is_marked(marks, place)
    }

    invariant every earlier in 0..walk.at, done in earlier + 1..walk.at {
      is_spike(marks, earlier)
        or is_spike(marks, done)
        or is_reachable(samples, marks, done, limits)
    }

    invariant misses_no_burst_spike(samples, marks, start, walk.at, limits)

    at = walk.at
    judgment = walk.judge()
    if judgment == :spike {
      proof spike_is_no_miss(samples, marks, start, at, limits)
      proof mark_is_added(samples, marks, Mark { at, finding: :spike(:pressure) }, limits)
      marks.push(Mark { at, finding: :spike(:pressure) })
    } else {
      prove is_reachable(samples, marks, at, limits)
      proof track_goes_on(samples, marks, start, walk.last_trusted(), at, limits)
      if judgment == :catching_up {
        frozen = walk.frozen_marks()
        proof freeze_is_added(samples, marks, walk.repeats, at, frozen, limits)
        proof freeze_is_no_miss(samples, marks, frozen, start, at + 1, limits)
        marks += frozen
      }
    }

    walk.advance(judgment)
  }

  if walk.is_stuck_for_good() {
    frozen = walk.frozen_marks()
    proof freeze_is_added(samples, marks, walk.repeats, samples.size, frozen, limits)
    proof freeze_is_no_miss(samples, marks, frozen, start, samples.size, limits)
    marks += frozen
  }

  marks
}
