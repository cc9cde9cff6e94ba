// The test for a temperature or salinity that doesn't change. Well-mixed water doesn't change
// either, so a sensor is only called frozen when its twin shows that the water did.
import ./grades { Finding, Mark, mark_runs }
import ./limits { Limits }
import ./samples { Fixed, Quantity, Sample, Side }

fn spread(run: [Sample], quantity: Quantity, side: Side) -> Fixed {
  readings = run.map(sample => sample.reading(quantity, side))
  (readings.max() else panic("a run has samples"))
    - (readings.min() else panic("a run has samples"))
}

pub fn find(samples: [Sample], limits: Limits) -> List<Mark> {
  claim every mark in result { mark.finding.source() == :freezes }

  var marks = List<Mark>()
  for quantity in Quantity.all {
    for side in Side.all {
      marks += mark_runs(
        samples,
        sample => sample.reading(quantity, side),
        run => {
          is_frozen = run.size >= limits.samples.frozen
            and spread(run, quantity, side.other()) > limits.of(quantity).noise
          if is_frozen { Finding.frozen(quantity.sensor(side)) } else { none }
        },
      )
    }

    // When neither so much as flickers, there's no live sensor to vouch for the other.
    marks += mark_runs(
      samples,
      sample => sample.pair(quantity),
      run => {
        if run.size >= limits.samples.frozen { Finding.flat(quantity) } else { none }
      },
    )
  }

  marks
}
