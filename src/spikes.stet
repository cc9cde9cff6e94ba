// The test for brief jumps in temperature and salinity.
import ./grades { Finding, Mark }
import ./limits { Limits }
import ./samples { Fixed, Quantity, Sample, Side }

// A sample, with the evidence on each side of it.
data Window {
  before: Sample,  // The latest sample that this test found nothing wrong with.
  now: Sample,
  after: [Sample],  // A change that's still there through all of these has lasted.
}

fn window(samples: [Sample], before: Size, at: Size, limits: Limits) -> Window {
  Window {
    before: samples[before],
    now: samples[at],
    after: samples[at + 1..].first_items(limits.samples.spike),
  }
}

fn Window.jump(self, quantity: Quantity, side: Side) -> Fixed {
  @now.reading(quantity, side) - @before.reading(quantity, side)
}

// How far the reading is past `other`, in the direction that it jumped.
fn Window.lead(self, quantity: Quantity, side: Side, other: Fixed) -> Fixed {
  value = @now.reading(quantity, side)
  if @jump(quantity, side) > 0 { value - other } else { other - value }
}

fn Window.stands_out(self, quantity: Quantity, side: Side, later: Sample, limit: Fixed) -> Bool {
  @jump(quantity, side).abs() > limit
    and @lead(quantity, side, later.reading(quantity, side)) > limit
}

// The twins respond at different speeds, so half of the same jump counts as seeing it.
fn Window.twin_saw(self, quantity: Quantity, side: Side) -> Bool {
  own = @jump(quantity, side)
  twin = @jump(quantity, side.other())
  if own > 0 { twin * 2 >= own } else { twin * 2 <= own }
}

fn Window.is_spike(self, quantity: Quantity, side: Side, limit: Fixed) -> Bool {
  @lead(quantity, side, @now.reading(quantity, side.other())) > limit
    and not @twin_saw(quantity, side)
    and @after.any(later => @stands_out(quantity, side, later, limit))
}

// The later sample has to be nearer the old level than this one is. Otherwise, in a steep gradient,
// a glitch would make a blip of each sample that leads up to it.
fn Window.is_blip(self, quantity: Quantity, limit: Fixed) -> Bool {
  @after.any(later => Side.all.all(side => {
    remaining = later.reading(quantity, side) - @before.reading(quantity, side)
    @twin_saw(quantity, side)
      and @stands_out(quantity, side, later, limit)
      and remaining.abs() < @jump(quantity, side).abs()
  }))
}

spec fn Window.shows(self, finding: Finding, limits: Limits) -> Bool {
  every quantity: Quantity, side: Side {
    if finding == :spike(quantity.sensor(side)) {
      @is_spike(quantity, side, limits.of(quantity).spike)
    }
  }
}

fn Window.findings(self, limits: Limits) -> List<Finding> {
  claim every finding in result { @shows(finding, limits) }

  var found = List<Finding>()
  for quantity in Quantity.all {
    limit = limits.of(quantity).spike
    if @is_blip(quantity, limit) { found.push(:blip(quantity)) }
    for side in Side.all {
      if @is_spike(quantity, side, limit) { found.push(:spike(quantity.sensor(side))) }
    }
  }

  found
}

// Both sensors moved the same way from `before` to `now`, and neither over twice as far as the
// other.
spec fn both_changed(before: Sample, now: Sample, quantity: Quantity) -> Bool {
  first = now.reading(quantity, :first).units - before.reading(quantity, :first).units
  second = now.reading(quantity, :second).units - before.reading(quantity, :second).units
  (first <= 2 * second and second <= 2 * first) or (first >= 2 * second and second >= 2 * first)
}

spec fn jumps_alone(samples: [Sample], mark: Mark, limits: Limits) -> Bool {
  0 < mark.at < samples.size and every quantity: Quantity, side: Side {
    if mark.finding == :spike(quantity.sensor(side)) {
      jump = samples[mark.at].reading(quantity, side) - samples[mark.at - 1].reading(quantity, side)
      jump.abs() > limits.of(quantity).spike
        and not both_changed(samples[mark.at - 1], samples[mark.at], quantity)
    }
  }
}

// The reading stays within the spike limit of this one for longer than a spike can last.
spec fn lasts(samples: [Sample], at: Int, quantity: Quantity, side: Side, limits: Limits) -> Bool {
  0 <= at < samples.size
    and every later in at + 1..min(at + 1 + limits.samples.spike, samples.size) {
      (samples[later].reading(quantity, side) - samples[at].reading(quantity, side)).abs()
        <= limits.of(quantity).spike
    }
}

// The first and last samples have evidence on only one side, so they're never marked.
pub fn find(samples: [Sample], limits: Limits) -> List<Mark> {
  // A change that lasts is never a spike.
  claim every mark in result, quantity: Quantity, side: Side {
    if mark.finding == :spike(quantity.sensor(side)) {
      not lasts(samples, mark.at, quantity, side, limits)
    }
  }

  // After a sample with no mark, a spike takes a jump that the twin didn't share.
  claim every mark in result {
    jumps_alone(samples, mark, limits) or any other in result { other.at == mark.at - 1 }
  }

  var marks = List<Mark>(), before: Size = 0
  for at in 1..samples.size {
    // A sample that's been marked is never the one that the next is compared with.
    invariant before < at and every mark in marks { 0 < mark.at < at and mark.at != before }
    invariant before == at - 1 or any mark in marks { mark.at == at - 1 }
    invariant every mark in marks {
      jumps_alone(samples, mark, limits) or any other in marks { other.at == mark.at - 1 }
    }

    found = window(samples, before, at, limits).findings(limits)
    for finding in found { marks.push(Mark { at, finding }) }
    if found.is_empty() { before = at }
  }

  marks
}
