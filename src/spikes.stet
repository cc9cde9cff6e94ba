// The test for brief jumps in temperature and salinity.
part proofs/spikes

import ./grades { Finding, Mark, is_last_unmarked, is_marked }
import ./gradients { Trace }
import ./limits { Limits }
import ./samples { Fixed, Quantity, Sample, Sensor, Side }

// A sample, with the evidence on each side of it.
data Window {
  before: Sample,  // The latest sample that this test found nothing wrong with.
  now: Sample,
  after: [Sample],  // A change that keeps over half its size through all of these has lasted.
}

fn Window.jump(self, quantity: Quantity, side: Side) -> Fixed {
  @now.reading(quantity, side) - @before.reading(quantity, side)
}

// How far the reading is past `other`, in the direction that it jumped.
fn Window.lead(self, quantity: Quantity, side: Side, other: Fixed) -> Fixed {
  value = @now.reading(quantity, side)
  if @jump(quantity, side) > 0 { value - other } else { other - value }
}

// Whether the reading jumped, and the later reading is at least halfway back.
fn Window.stands_out(self, quantity: Quantity, side: Side, later: Fixed, limit: Fixed) -> Bool {
  size = @jump(quantity, side).abs()
  way_back = @lead(quantity, side, later)
  size > limit and way_back > limit and way_back * 2 >= size
}

// The twins respond at different speeds, so half of the same jump counts as seeing it.
fn Window.twin_saw(self, quantity: Quantity, side: Side) -> Bool {
  own = @jump(quantity, side)
  twin = @jump(quantity, side.other())
  if own > 0 { twin * 2 >= own } else { twin * 2 <= own }
}

fn Window.jumps_without_twin(self, quantity: Quantity, side: Side, limit: Fixed) -> Bool {
  @jump(quantity, side).abs() > limit
    and @lead(quantity, side, @now.reading(quantity, side.other())) > limit
    and not @twin_saw(quantity, side)
}

// Whether the twin is in the new water at the later sample. One that lags has made over half of the
// jump by then. One that got there first needn't have moved, but it's near the new reading.
fn Window.twin_agrees(self, quantity: Quantity, side: Side, later: Sample, limit: Fixed) -> Bool {
  own = @jump(quantity, side)
  twin = later.reading(quantity, side.other())
  moved = twin - @before.reading(quantity, side.other())
  (if own > 0 { moved * 2 > own } else { moved * 2 < own })
    or not @stands_out(quantity, side, twin, limit)
}

// Whether the later reading jumps the other way without its twin, and so is no better than this
// one.
fn Window.overshoots(self, quantity: Quantity, side: Side, later: Sample, limit: Fixed) -> Bool {
  other = Window { ..self, now: later }
  (other.jump(quantity, side) > 0) != (@jump(quantity, side) > 0)
    and other.jumps_without_twin(quantity, side, limit)
}

// A jump that one sensor makes by itself is `joined` if its twin follows before it's over.
type BriefJump = unshared | joined

// A sensor that comes back may just be spiking again, so it takes both twins to end a jump.
fn Window.brief_jump(self, quantity: Quantity, side: Side, limit: Fixed) -> BriefJump? {
  claim if result == :unshared {
    @jumps_without_twin(quantity, side, limit) and any end, later in @after {
      @stands_out(quantity, side, later.reading(quantity, side), limit)
        and not @twin_agrees(quantity, side, later, limit)
        and every held in 0..end { not @is_shared(quantity, side, @after[held], limit) }
    }
  }

  claim if @jumps_without_twin(quantity, side, limit)
      and @after.size > 0
      and @stands_out(quantity, side, @after[0].reading(quantity, side), limit)
      and not @twin_agrees(quantity, side, @after[0], limit)
      and not @overshoots(quantity, side, @after[0], limit) {
    result == :unshared
  }

  if not @jumps_without_twin(quantity, side, limit) { return none }

  is_followed = @after.any(later => @twin_agrees(quantity, side, later, limit))
  var kind: BriefJump = :unshared
  for at, later in @after {
    invariant if kind == :unshared {
      every held in 0..at { not @is_shared(quantity, side, @after[held], limit) }
    }

    is_back = @stands_out(quantity, side, later.reading(quantity, side), limit)
    if @twin_agrees(quantity, side, later, limit) {
      if not is_back { kind = :joined }
    } else if is_back and not (is_followed and @overshoots(quantity, side, later, limit)) {
      return kind
    }
  }

  none
}

// Where the samples that follow have only one sensor, they can't show that the twin stayed behind.
fn Window.is_witnessed(self, quantity: Quantity) -> Bool {
  not @after.any(later => later.is_lone(quantity))
}

fn Window.is_spike(self, quantity: Quantity, side: Side, limit: Fixed) -> Bool {
  @brief_jump(quantity, side, limit) == :unshared and @is_witnessed(quantity)
}

// The later sample has to be nearer the old level than this one is. Otherwise, in a steep gradient,
// a glitch would make a blip of each sample that leads up to it.
fn Window.comes_back(self, quantity: Quantity, side: Side, later: Sample, limit: Fixed) -> Bool {
  remaining = later.reading(quantity, side) - @before.reading(quantity, side)
  @stands_out(quantity, side, later.reading(quantity, side), limit)
    and remaining.abs() < @jump(quantity, side).abs()
}

// How far the test has got on its way down the cast, and what it has found so far.
data Walk {
  samples: [Sample],
  limits: read Limits,
  at: Size,                              // The place of the sample that's being judged.
  sound: List<Size>,                     // The places of the earlier ones that have no finding.
  glitch_ends: [Size; Sensor.all.size],  // The place just after each sensor's latest glitch.
}

// Begins at the second sample, since the first has no evidence before it.
fn Walk.new(samples: [Sample], limits: read Limits) -> Walk {
  var walk = Walk { samples, limits, at: 1, sound: [0], glitch_ends: [0; Sensor.all.size] }
  walk.find_glitches()
  walk
}

// Moves on from a sample with these findings. If it's rejected, it's no evidence against the rest
// of its glitch, which has to be found again without it.
fn Walk.advance(edit self, found: [Finding]) {
  if found.is_empty() { @sound.push(@at) }
  if found.any(finding => finding.grade() == :rejected) { @glitch_ends = [0; Sensor.all.size] }
  @at += 1
  @find_glitches()
}

// Looks for glitches in a gradient that begin at the sample that's being judged.
fn Walk.find_glitches(edit self) {
  if @at == @samples.size { return }
  for quantity in Quantity.all {
    for side in Side.all {
      if @is_in_glitch(quantity, side) { continue }
      @glitch_ends[Int(quantity.sensor(side))] = @at + @trace(quantity, side).false_readings()
    }
  }
}

fn Walk.is_in_glitch(self, quantity: Quantity, side: Side) -> Bool {
  @at < @glitch_ends[Int(quantity.sensor(side))]
}

fn Walk.last_sound(self) -> Size { @sound[@sound.size - 1] }

fn Walk.trace(self, quantity: Quantity, side: Side) -> Trace {
  Trace {
    samples: @samples,
    sound: @sound,
    below: @samples[@at..],
    quantity,
    side,
    limits: @limits.of(quantity),
    max_width: @limits.samples.spike,
  }
}

fn Walk.window(self) -> Window {
  Window {
    before: @samples[@last_sound()],
    now: @samples[@at],
    after: @samples[@at + 1..].first_items(@limits.samples.spike),
  }
}

// Whether these sensors all jump and come back together. A reading that's only back because it's a
// glitch in a gradient doesn't count.
fn Window.all_come_back(self, quantity: Quantity, sides: [Side], walk: Walk) -> Bool {
  limit = walk.limits.of(quantity).spike
  if sides.any(side => @jump(quantity, side).abs() <= limit) { return false }

  for count, later in @after {
    if sides.all(side => @comes_back(quantity, side, later, limit))
        and not sides.any(side => walk.trace(quantity, side).foresees_glitch(count + 1)) {
      return true
    }
  }

  false
}

// A lone sensor is judged by itself, or a twin that's far off just before or after would hide it.
fn Window.is_lone_blip(self, quantity: Quantity, side: Side, walk: Walk) -> Bool {
  walk.is_in_glitch(quantity, side) or @all_come_back(quantity, [side], walk)
}

// One sensor jumped and came back, but its twin doesn't show that the water stayed the same. Either
// the twin joined it late, or one of them is ignored just afterward.
fn Window.is_unproven_spike(self, quantity: Quantity, side: Side, limit: Fixed) -> Bool {
  kind = @brief_jump(quantity, side, limit) else return false
  kind == :joined or not @is_witnessed(quantity)
}

// In a gradient the twins never come back to their old level, so it's enough that both are off its
// line. But if one of them has spiked, that sensor is blamed instead.
fn Window.is_shared_glitch(self, quantity: Quantity, walk: Walk) -> Bool {
  limit = walk.limits.of(quantity).spike
  Side.all.all(side => walk.is_in_glitch(quantity, side) and not @is_spike(quantity, side, limit))
}

// Both twins jumped at once and came back together, as they would in a thin layer.
fn Window.is_shared_jump(self, quantity: Quantity, walk: Walk) -> Bool {
  Side.all.all(side => @twin_saw(quantity, side)) and @all_come_back(quantity, Side.all, walk)
}

// A blip is a brief change that can't be blamed on one sensor, and so may be a thin layer.
fn Window.is_blip(self, quantity: Quantity, walk: Walk) -> Bool {
  claim every side: Side {
    if @brief_jump(quantity, side, walk.limits.of(quantity).spike) == :unshared
        and not @is_witnessed(quantity) {
      result
    }
  }

  if @now.ignored.side(quantity) is some(ignored) {
    return @is_lone_blip(quantity, ignored.other(), walk)
  }

  limit = walk.limits.of(quantity).spike
  Side.all.any(side => @is_unproven_spike(quantity, side, limit))
    or @is_shared_glitch(quantity, walk)
    or @is_shared_jump(quantity, walk)
}

fn Window.findings(self, walk: Walk) -> List<Finding> {
  claim every finding in result { finding.source() == :spikes }
  claim every quantity: Quantity, side: Side {
    result.has(:spike(quantity.sensor(side)))
      == @is_spike(quantity, side, walk.limits.of(quantity).spike)
  }

  claim every quantity: Quantity { result.has(:blip(quantity)) == @is_blip(quantity, walk) }

  var found = List<Finding>()
  for quantity in Quantity.all {
    limit = walk.limits.of(quantity).spike
    if @is_blip(quantity, walk) { found.push(:blip(quantity)) }
    for side in Side.all {
      if @is_spike(quantity, side, limit) { found.push(:spike(quantity.sensor(side))) }
    }
  }

  found
}

fn Walk.judge(self) -> List<Finding> {
  proved require @sound.size > 0 and @last_sound() < @at < @samples.size
  claim is_judged(@samples, @last_sound(), @at, result, @limits)

  @window().findings(self)
}

// The first and last samples have evidence on only one side, so they're never marked.
pub fn find(samples: [Sample], limits: Limits) -> List<Mark> {
  claim every mark in result { mark.finding.source() == :spikes }

  // A change that lasts in either twin, or that both saw at once, is never a spike. The change is
  // measured from a sample that has no mark, so one spike isn't evidence of the next.
  claim every mark in result {
    any before in 0..mark.at {
      is_last_unmarked(result, before, mark.at) and is_fair(samples, before, mark, limits)
    }
  }

  // Water that the twins bear out is never blamed on a sensor, whatever came before it or after.
  claim every mark in result, quantity: Quantity, side: Side {
    if mark.finding == :spike(quantity.sensor(side)) {
      not is_borne_out(samples, mark.at, quantity, side, limits)
    }
  }

  // Nor is a sensor blamed unless its twin is there for all the samples that follow the jump.
  claim every mark in result, quantity: Quantity, side: Side {
    if mark.finding == :spike(quantity.sensor(side)) {
      not lone_follows(samples, mark.at, quantity, limits)
    }
  }

  // Sparing those doesn't spare an obvious spike.
  claim every at in 1..samples.size, quantity: Quantity, side: Side {
    if is_plain_spike(samples, at, quantity, side, limits) and not is_marked(result, at - 1) {
      if lone_follows(samples, at, quantity, limits) {
        result.has(Mark { at, finding: :blip(quantity) })
      } else {
        result.has(Mark { at, finding: :spike(quantity.sensor(side)) })
      }
    }
  }

  if samples.is_empty() { return [] }
  var marks = List<Mark>(), walk = Walk.new(samples, limits)
  while walk.at < samples.size {
    invariant walk.samples == samples and walk.limits == limits and walk.sound.size > 0
    invariant walk.last_sound() < walk.at and is_last_unmarked(marks, walk.last_sound(), walk.at)
    invariant every mark in marks { mark.at < walk.at }

    found = walk.judge()
    marks += found.map(finding => Mark { at: walk.at, finding })
    walk.advance(found)
  }

  marks
}
