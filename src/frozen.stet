// The test for a temperature or salinity that doesn't change. Well-mixed water doesn't change
// either, so a sensor is only called frozen when its twin shows that the water did.
import ./divergence
import ./grades { Finding, Mark, mark_among, mark_runs }
import ./limits { Limits }
import ./samples { Fixed, Quantity, Sample, Side }

fn spread(run: [Sample], quantity: Quantity, side: Side) -> Fixed {
  readings = run.map(sample => sample.reading(quantity, side))
  (readings.max() else panic("a run has samples"))
    - (readings.min() else panic("a run has samples"))
}

// A twin may glitch, or cross a layer's edge a little early or late. So one that's off for only a
// few samples, and is steady and agrees through the rest of the run, has shown no freeze.
fn is_frozen(run: [Sample], quantity: Quantity, side: Side, limits: Limits) -> Bool {
  noise = limits.of(quantity).noise
  if run.size < limits.samples.frozen or spread(run, quantity, side.other()) <= noise {
    return false
  }

  // The rest has to be most of the run, or no short freeze could be found.
  rest = run.size - min(limits.samples.spike, (run.size - 1) / 2)
  agreeing = run
    .filter(sample => not divergence.disagrees(sample, quantity, limits))
    .map(sample => sample.reading(quantity, side.other()))
    .sorted()

  // Once they're sorted, the readings that vary the least are next to each other.
  for last in rest - 1..agreeing.size {
    if agreeing[last] - agreeing[last + 1 - rest] <= noise { return false }
  }

  true
}

fn judge_flat(run: [Sample], quantity: Quantity, limits: Limits) -> Finding? {
  if run.size >= limits.samples.frozen { :flat(quantity) } else { none }
}

// None of these samples is lone in the quantity.
fn find_in_pairs(samples: [Sample], quantity: Quantity, limits: Limits) -> List<Mark> {
  claim every mark in result { mark.finding.source() == :freezes }

  var marks = List<Mark>()
  for side in Side.all {
    marks += mark_runs(
      samples,
      sample => sample.reading(quantity, side),
      run => {
        if not is_frozen(run, quantity, side, limits) { return none }
        Finding.frozen(quantity.sensor(side))
      },
    )
  }

  // When neither so much as flickers, there's no live sensor to vouch for the other.
  marks
    + mark_runs(samples, sample => sample.pair(quantity), run => judge_flat(run, quantity, limits))
}

// The sensor is ignored in none of these samples. Its run may go on into some that aren't lone, but
// those are judged by its twin.
fn flat_marks(in_use: [Sample], quantity: Quantity, side: Side, limits: Limits) -> List<Mark> {
  claim every mark in result { mark.finding.source() == :freezes }

  marks = mark_runs(
    in_use,
    sample => sample.reading(quantity, side),
    run => judge_flat(run, quantity, limits),
  )

  prove every mark in marks { mark.finding == :flat(quantity) }
  marks.filter(mark => in_use[mark.at].is_lone(quantity))
}

// A lone sensor that holds still has no twin to vouch for it, or to show that it's frozen.
fn find_in_lone(samples: [Sample], quantity: Quantity, side: Side, limits: Limits) -> List<Mark> {
  claim every mark in result { mark.finding.source() == :freezes }

  if not samples.any(sample => sample.ignored.side(quantity) == side.other()) { return [] }
  mark_among(
    samples,
    sample => sample.ignored.side(quantity) != side,
    in_use => flat_marks(in_use, quantity, side, limits),
  )
}

pub fn find(samples: [Sample], limits: Limits) -> List<Mark> {
  claim every mark in result { mark.finding.source() == :freezes }

  var marks = List<Mark>()
  for quantity in Quantity.all {
    marks += mark_among(
      samples,
      sample => not sample.is_lone(quantity),
      paired => find_in_pairs(paired, quantity, limits),
    )

    for side in Side.all { marks += find_in_lone(samples, quantity, side, limits) }
  }

  marks
}
