// The terms that the spike test's claims use.
part of spikes

spec fn Window.is_shared(
  self,
  quantity: Quantity,
  side: Side,
  later: Sample,
  limit: Fixed,
) -> Bool {
  @twin_agrees(quantity, side, later, limit)
    and not @stands_out(quantity, side, later.reading(quantity, side), limit)
}

spec fn change(from: Sample, to: Sample, quantity: Quantity, side: Side) -> Int {
  to.reading(quantity, side).units - from.reading(quantity, side).units
}

// Whether `part` is over half of `whole`, in the same direction.
spec fn is_most_of(part: Int, whole: Int) -> Bool {
  if whole > 0 { 2 * part > whole } else { 2 * part < whole }
}

// From `before` to `at`, the reading changed by more than the limit, and its twin by less than half
// as much in that direction. At one of the next few samples, neither had over half of the change.
spec fn is_sharp_unshared_and_brief(
  samples: [Sample],
  before: Int,
  at: Int,
  quantity: Quantity,
  side: Side,
  limits: Limits,
) -> Bool {
  if not (0 <= before < at < samples.size) { return false }
  own = change(samples[before], samples[at], quantity, side)
  twin = change(samples[before], samples[at], quantity, side.other())
  limit = limits.of(quantity).spike.units
  (if own > 0 { own > limit and 2 * twin < own } else { own < -limit and 2 * twin > own })
    and any later in at + 1..min(at + 1 + limits.samples.spike, samples.size) {
      left = change(samples[before], samples[later], quantity, side)
      not is_most_of(left, own)
        and (own - left).abs() > limit
        and not is_most_of(change(samples[before], samples[later], quantity, side.other()), own)
    }
}

// How many of the twins read within `spike` of this value.
spec fn twins_near(sample: Sample, quantity: Quantity, value: Fixed, limits: Limits) -> Int {
  pair = sample.pair(quantity)
  limit = limits.of(quantity).spike.units
  (if (pair.first.units - value.units).abs() <= limit { 1 } else { 0 })
    + (if (pair.second.units - value.units).abs() <= limit { 1 } else { 0 })
}

// One twin or the other keeps this reading until both have it, or for as long as a spike can last.
spec fn is_borne_out(
  samples: [Sample],
  at: Int,
  quantity: Quantity,
  side: Side,
  limits: Limits,
) -> Bool {
  if not (0 <= at < samples.size) { return false }
  value = samples[at].reading(quantity, side)
  last = min(at + limits.samples.spike, samples.size - 1)
  any until in at..last + 1 {
    (until == last or twins_near(samples[until], quantity, value, limits) == 2)
      and every held in at..until + 1 { twins_near(samples[held], quantity, value, limits) > 0 }
  }
}

// Both twins are steady through three samples, but for one reading that's far off in the middle.
spec fn is_plain_spike(
  samples: [Sample],
  at: Int,
  quantity: Quantity,
  side: Side,
  limits: Limits,
) -> Bool {
  if not (0 < at < samples.size - 1) { return false }
  level = samples[at - 1].reading(quantity, side)
  change(samples[at - 1], samples[at], quantity, side).abs() > 4 * limits.of(quantity).spike.units
    and twins_near(samples[at - 1], quantity, level, limits) == 2
    and twins_near(samples[at], quantity, level, limits) == 1
    and twins_near(samples[at + 1], quantity, level, limits) == 2
}

// One of the next few samples is lone, and that's all it takes to make a spike a blip.
spec fn lone_follows(samples: [Sample], at: Int, quantity: Quantity, limits: Limits) -> Bool {
  0 <= at and any later in at + 1..min(at + 1 + limits.samples.spike, samples.size) {
    samples[later].ignored.side(quantity) is not none
  }
}

spec fn is_fair(samples: [Sample], before: Int, mark: Mark, limits: Limits) -> Bool {
  every quantity: Quantity, side: Side {
    if mark.finding == :spike(quantity.sensor(side)) {
      is_sharp_unshared_and_brief(samples, before, mark.at, quantity, side, limits)
    }
  }
}

// Every spike among these findings is a fair one, and no obvious one is left out.
spec fn is_judged(
  samples: [Sample],
  before: Int,
  at: Int,
  found: [Finding],
  limits: Limits,
) -> Bool {
  every quantity: Quantity, side: Side {
    if found.has(:spike(quantity.sensor(side))) {
      is_sharp_unshared_and_brief(samples, before, at, quantity, side, limits)
        and not is_borne_out(samples, at, quantity, side, limits)
        and not lone_follows(samples, at, quantity, limits)
    } else {
      not (before == at - 1 and is_plain_spike(samples, at, quantity, side, limits))
        or (lone_follows(samples, at, quantity, limits) and found.has(:blip(quantity)))
    }
  }
}
