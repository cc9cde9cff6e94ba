// Finds the edges of real layers: sharp, lasting changes that both sensors see. They cost a sample
// nothing, and are reported so that nobody takes them for faults that were missed.
import ./grades { Finding, Mark }
import ./limits { Limits }
import ./samples { Quantity, Sample, Side }

// Whether both sensors stay on the same side of `above` throughout, by more than a spike's size.
fn has_changed(above: Sample, below: [Sample], quantity: Quantity, limits: Limits) -> Bool {
  [1, -1].any(direction => below.all(sample => Side.all.all(side => {
    change = sample.reading(quantity, side) - above.reading(quantity, side)
    change * direction > limits.of(quantity).spike
  })))
}

pub fn find(samples: [Sample], limits: Limits) -> List<Mark> {
  claim every mark in result { mark.finding.source() == :layers }

  // A step is put down to both sensors only if both gave every reading that shows it.
  claim every mark in result, quantity: Quantity {
    if mark.finding == :step(quantity) {
      every at, sample in samples {
        if mark.at - 1 <= at <= mark.at + limits.samples.spike {
          sample.ignored.side(quantity) is none
        }
      }
    }
  }

  var marks = List<Mark>()
  for at in 1..samples.size - limits.samples.spike {
    // Across a gap in the data, a gentle gradient would look sharp.
    above = samples[at - 1]
    if samples[at].pressure - above.pressure > limits.coverage.max_spacing { continue }

    below = samples[at..at + limits.samples.spike + 1]
    for quantity in Quantity.all {
      if not has_changed(above, below, quantity, limits) { continue }
      is_lone = above.is_lone(quantity) or below.any(sample => sample.is_lone(quantity))
      finding: Finding = if is_lone { :unconfirmed_step(quantity) } else { :step(quantity) }
      marks.push(Mark { at, finding })
    }
  }

  marks
}
