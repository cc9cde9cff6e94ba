// Finds glitches in a gradient, for the spike test. The readings there never come back to their old
// level, and a sound one that's next to a glitch stands out from its neighbors too. So the false
// ones are those without which the gradient is straightest.
import ./limits { PairLimits }
import ./samples { Fixed, Quantity, Sample, Sensor, Side }

// A gradient is judged by this many steps on each side of a glitch.
const steps_beside = 2

// Readings whose jumps change direction more often than this are noise, and not one glitch. That
// also keeps the search short when a sensor gives nothing but noise.
const max_turns = 3

data Point { pressure: Fixed, reading: Fixed }

// Slopes are only compared with each other, and never with a limit, so they needn't be exact.
fn slope(from: Point, to: Point) -> F64 {
  F64((to.reading - from.reading).units) / F64((to.pressure - from.pressure).units)
}

// One sensor's readings. Place 0 is the first of `below`, and -1 is the last of `sound`.
pub data Trace {
  samples: [Sample],
  sound: [Size],    // Which of the earlier samples the spike test found nothing wrong with.
  below: [Sample],  // The sample that's being judged, and all after it.
  quantity: Quantity,
  side: Side,
  limits: PairLimits,
  max_width: Int,  // How many readings a glitch can last.
}

fn Trace.has(self, at: Int) -> Bool { -@sound.size <= at < @below.size }

fn Trace.point(self, at: Int) -> Point {
  sample = if at < 0 { @samples[@sound[@sound.size + at]] } else { @below[at] }
  Point { pressure: sample.pressure, reading: sample.reading(@quantity, @side) }
}

fn Trace.change(self, from: Int, to: Int) -> Fixed { @point(to).reading - @point(from).reading }

// Returns 1 for a rise of more than the limit, -1 for such a fall, and otherwise 0.
fn Trace.jump(self, from: Int, to: Int) -> Int {
  change = @change(from, to)
  if change.abs() > @limits.spike { change.units.sign() } else { 0 }
}

// The slope from this reading to the next. Beyond the ends of the descent, no gradient is assumed.
fn Trace.step(self, at: Int) -> F64 {
  if @has(at) and @has(at + 1) { slope(@point(at), @point(at + 1)) } else { 0 }
}

// Whether the reading is within the limit of the straight line through two others, if they exist.
fn Trace.is_in_line(self, at: Int, from: Int, to: Int) -> Bool {
  if not (@has(from) and @has(to)) { return false }
  depth = i128((@point(at).pressure - @point(from).pressure).units)
  span = i128((@point(to).pressure - @point(from).pressure).units)
  (span * @change(from, at).units - depth * @change(from, to).units).abs()
    <= span.abs() * @limits.spike.units
}

// Whether the water around a run rises, for a direction of 1, or else falls. It takes two steps to
// show that, since one may be a layer's edge or another glitch.
fn Trace.is_in_gradient(self, start: Size, end: Size, direction: Int) -> Bool {
  if @jump(start - 1, end) == -direction { return false }

  least = slope(@point(start - 1), @point(end)).abs() / 2
  var steep = 0
  for count in 0..steps_beside {
    for at in [start - 2 - count, end + count] {
      if not (@has(at) and @has(at + 1)) { continue }
      if @change(at, at + 1) * direction > @limits.noise and @step(at).abs() >= least {
        steep += 1
        if steep == 2 { return true }
      }
    }
  }

  false
}

// Whether a run begins or ends with a jump against the gradient. So water that only changes one way
// is never doubted.
fn Trace.turns_back(self, start: Size, end: Size) -> Bool {
  [start, end].any(edge => {
    jump = @jump(edge - 1, edge)
    jump != 0 and @is_in_gradient(start, end, -jump)
  })
}

fn Trace.is_off_throughout(self, start: Size, end: Size) -> Bool {
  for at in start..end {
    if @is_in_line(at, start - 1, end) { return false }
  }

  true
}

// How much the slope would change, at its two ends together, without this run.
fn Trace.bend(self, start: Size, end: Size) -> F64 {
  across = slope(@point(start - 1), @point(end))
  (@step(start - 2) - across).abs() + (@step(end) - across).abs()
}

// A run of readings that may be false, and that stops just before `end`.
data Glitch { end: Size, bend: F64 }

// Returns the likeliest glitch that begins here, supposing that the readings before it are sound.
fn Trace.glitch_from(self, start: Size) -> Glitch? {
  var heading = @jump(start - 1, start)
  if heading == 0 or @is_in_line(start, start - 2, start - 1) { return none }

  var best: Glitch? = none, turns = 0
  for end in start + 1..@below.size {
    jump = @jump(end - 1, end)
    if jump * heading < 0 { turns += 1 }
    if jump != 0 { heading = jump }
    if end - start > @max_width or turns > max_turns { break }
    if not @turns_back(start, end) or @is_in_line(end - 1, end, end + 1) { continue }

    bend = @bend(start, end)
    if best is some(other) and other.bend <= bend { continue }
    if @is_off_throughout(start, end) { best = Glitch { end, bend } }
  }

  best
}

// Returns how many readings are false from place 0 on. None is if a rival that begins among them,
// or at the reading that they'd be judged by, leaves the gradient straighter.
pub fn Trace.false_readings(self) -> Size {
  glitch = @glitch_from(0) else return 0
  for start in 1..=glitch.end {
    if @glitch_from(start) is some(rival) and rival.bend < glitch.bend { return 0 }
  }

  glitch.end
}

// Whether the reading this many samples on is likelier to be false than those that lead up to it.
pub fn Trace.foresees_glitch(self, ahead: Size) -> Bool {
  for start in 1..=ahead {
    if @glitch_from(start) is some(glitch)
        and glitch.end > ahead
        and glitch.bend < @bend(0, ahead) {
      return true
    }

    // A later glitch couldn't explain a turn that the readings have already made.
    if @jump(start - 1, start) == -@jump(-1, 0) { break }
  }

  false
}
