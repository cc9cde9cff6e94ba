// The test for heavy water lying over light. Each pair of a temperature and a salinity sensor gives
// its own density. Nothing says whether the heavy or the light reading is wrong, so both are
// marked.
import ./grades { Finding, Mark }
import ./limits { DensityLimits }
import ./samples { Fixed, Ignored, Sample, Side }

// Densities are exact products of two six-place numbers, so they count in units of 10^-12 kg/m³.
fn product(a: Fixed, b: Fixed) -> i128 { i128(a.units) * b.units }

data Parcel { pressure: Fixed, density: i128 }

fn parcel(sample: Sample, side: Side, limits: DensityLimits) -> Parcel {
  density = product(limits.per_degree, sample.reading(:temperature, side))
    + product(limits.per_salinity, sample.reading(:salinity, side))
  Parcel { pressure: sample.pressure, density }
}

// For each parcel, whether it's lighter by more than the limit than one before it: either the one
// just before, or any within the span. The span catches an inversion that builds up gradually, and
// stops one heavy patch from condemning all the water below.
fn lighter_than_earlier(parcels: [Parcel], limits: DensityLimits) -> List<Bool> {
  tolerance = product(limits.inversion, 1)

  // The parcels within the span that are heavier than all after them, so the first is the heaviest.
  var heaviest = Deque<Parcel>(), found = List<Bool>()
  for next in parcels {
    while heaviest.size > 1 and (next.pressure - heaviest[0].pressure).abs() > limits.span {
      _ = heaviest.pop_front()
    }

    found.push(heaviest.first() is some(first) and first.density - next.density > tolerance)
    while heaviest.last() is some(last) and last.density <= next.density { _ = heaviest.pop_back() }
    heaviest.push_back(next)
  }

  found
}

fn inverted(samples: [Sample], side: Side, limits: DensityLimits) -> List<Bool> {
  downward = samples.map(sample => parcel(sample, side, limits))
  is_under_heavy = lighter_than_earlier(downward, limits)

  // Lying over lighter water is the same thing upside down.
  upward = downward.reversed().map(each => Parcel { ..each, density: -each.density })
  is_over_light = lighter_than_earlier(upward, limits).reversed()
  List.filled_by(samples.size, at => is_under_heavy[at] or is_over_light[at])
}

table finding_for(in_first: Bool, in_second: Bool) -> Finding? {
  true  | true  => :inversion
  true  | false => :one_pair_inversion(:first)
  false | true  => :one_pair_inversion(:second)
  false | false => none
}

fn has_stand_in(sample: Sample) -> Bool {
  sample.is_lone(:temperature) or sample.is_lone(:salinity)
}

spec fn are_lone_depths(depths: [Fixed], samples: [Sample]) -> Bool {
  (every sample in samples { not has_stand_in(sample) or depths.has(sample.pressure) })
    and every depth in depths {
      any sample in samples { has_stand_in(sample) and sample.pressure == depth }
    }
}

fn depths_of_lone(samples: [Sample]) -> List<Fixed> {
  claim are_lone_depths(result, samples) and result.is_sorted()

  samples
    .filter_map(sample => if has_stand_in(sample) { Fixed(sample.pressure) } else { none })
    .sorted()
}

// Whether a lone sample is this one, or among those that it's compared with.
fn is_near_lone(samples: [Sample], at: Size, lone_depths: [Fixed], span: Fixed) -> Bool {
  proved require at < samples.size and span >= 0
  proved require are_lone_depths(lone_depths, samples) and lone_depths.is_sorted()
  claim result == may_rest_on_stand_in(samples, at, span)

  if at > 0 and has_stand_in(samples[at - 1]) { return true }
  if at + 1 < samples.size and has_stand_in(samples[at + 1]) { return true }

  depth = samples[at].pressure
  first = lone_depths.partition_point(lone => lone < depth - span)
  first < lone_depths.size and lone_depths[first] <= depth + span
}

spec fn may_rest_on_stand_in(samples: [Sample], at: Int, span: Fixed) -> Bool {
  0 <= at < samples.size and any other, sample in samples {
    sample.ignored != Ignored {}
      and ((other - at).abs() <= 1 or (sample.pressure - samples[at].pressure).abs() <= span)
  }
}

// The samples are those of the descent, so each is deeper than the one before.
pub fn find(samples: [Sample], limits: DensityLimits) -> List<Mark> {
  claim every mark in result { mark.finding.source() == :density }

  // An inversion is unconfirmed just if there's a lone sample at it, next to it or within the span.
  claim every mark in result {
    (mark.finding == :unconfirmed_inversion) == may_rest_on_stand_in(samples, mark.at, limits.span)
  }

  in_first = inverted(samples, :first, limits)
  in_second = inverted(samples, :second, limits)
  lone_depths = depths_of_lone(samples)
  var marks = List<Mark>()
  for at in 0..samples.size {
    finding = finding_for(in_first[at], in_second[at]) else continue
    is_unconfirmed = is_near_lone(samples, at, lone_depths, limits.span)
    marks.push(Mark { at, finding: if is_unconfirmed { :unconfirmed_inversion } else { finding } })
  }

  marks
}
