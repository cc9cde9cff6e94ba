// The test for twins that disagree. A short disagreement is often one sensor lagging behind the
// other in a sharp layer, so only a long one is called a fault.
import ./grades { Finding, Mark, is_marked, mark_among, mark_runs }
import ./limits { Limits }
import ./samples { Quantity, Sample }

pub fn disagrees(sample: Sample, quantity: Quantity, limits: Limits) -> Bool {
  pair = sample.pair(quantity)
  (pair.first - pair.second).abs() > limits.of(quantity).difference
}

fn judge(run: [Sample], quantity: Quantity, limits: Limits) -> Finding? {
  if not disagrees(run[0], quantity, limits) { return none }
  if run.size >= limits.samples.diverging { :diverging(quantity) } else { :mismatch(quantity) }
}

pub spec fn twins_agree(sample: Sample, limits: Limits) -> Bool {
  (sample.temperature.first - sample.temperature.second).abs() <= limits.temperature.difference
    and (sample.salinity.first - sample.salinity.second).abs() <= limits.salinity.difference
}

// None of these samples is lone in the quantity.
fn find_in_pairs(samples: [Sample], quantity: Quantity, limits: Limits) -> List<Mark> {
  claim every mark in result { mark.finding.source() == :twins }
  claim every at, sample in samples {
    is_marked(result, at) or not disagrees(sample, quantity, limits)
  }

  mark_runs(
    samples,
    sample => disagrees(sample, quantity, limits),
    run => judge(run, quantity, limits),
  )
}

fn find_in(samples: [Sample], quantity: Quantity, limits: Limits) -> List<Mark> {
  claim every mark in result { mark.finding.source() == :twins }
  claim every at, sample in samples {
    is_marked(result, at) or not disagrees(sample, quantity, limits)
  }

  mark_among(
    samples,
    sample => not sample.is_lone(quantity),
    paired => find_in_pairs(paired, quantity, limits),
  )
}

pub fn find(samples: [Sample], limits: Limits) -> List<Mark> {
  claim every mark in result { mark.finding.source() == :twins }
  claim every at, sample in samples { is_marked(result, at) or twins_agree(sample, limits) }

  Quantity.all.flat_map(quantity => find_in(samples, quantity, limits))
}
