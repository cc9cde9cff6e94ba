// Gathers the good samples by whole decibar, and averages their readings.
import ./checker { Graded }
import ./samples { Fixed, Number, Quantity, Sample, Side }

// The good samples that belong to one decibar.
pub data Level { decibar: Int, samples: List<Sample> }

// A tie goes to the deeper one, which for a negative pressure is toward zero.
fn nearest_decibar(pressure: Number) -> Int { (pressure + 0.5).to_int(:floor) }

fn good_sample(graded: Graded) -> Sample? {
  if graded.assessment.grade != :good { return none }
  graded.row.sample() else panic("a row with a missing reading is rejected")
}

spec fn good_samples(cast: [Graded]) -> [Sample] {
  cast.filter_map(graded => if graded.assessment.grade == :good {
    graded.row.sample()
  } else {
    none
  })
}

// A pressure's units are millionths of a decibar.
spec fn belongs_to(sample: Sample, decibar: Int) -> Bool {
  -500_000 <= sample.pressure.units - decibar * 1_000_000 < 500_000
}

// Returns a level for each decibar that has a good sample, shallowest first.
pub fn levels(cast: [Graded]) -> List<Level> {
  claim every at in 0..result.size, later in at + 1..result.size {
    result[at].decibar < result[later].decibar
  }

  // A level has just the good samples that belong to it, once each, and each has a level.
  claim every level in result {
    level.samples.size > 0
      and level.samples == good_samples(cast).filter(sample => belongs_to(sample, level.decibar))
  }

  claim every sample in good_samples(cast) {
    any level in result { belongs_to(sample, level.decibar) }
  }

  // No good sample is lost or counted twice, and no other sample gets in.
  claim result.sum(level => level.samples.size)
    == cast.count(graded => graded.assessment.grade == :good)
  claim every level in result, sample in level.samples {
    any graded in cast {
      graded.assessment.grade == :good and graded.row.sample() == sample
    }
  }

  good = cast.filter_map(graded => good_sample(graded))
  groups = good.group_by(sample => nearest_decibar(sample.pressure))
  prove groups.entry_list().sum(entry => entry.value.size) == good.size by {
    sum_by_groups(good, sample => nearest_decibar(sample.pressure), groups, _ => 1)
  }

  prove good == good_samples(cast)
  prove every decibar, group in groups {
    group == good.filter(sample => belongs_to(sample, decibar))
  }

  groups.map((decibar, samples) => Level { decibar, samples }).sorted_by(level => level.decibar)
}

// The mean has four places, and is the nearest such to total / count, or the further from zero in a
// tie. The total is in millionths.
spec fn is_mean(mean: Fixed, total: Int, count: Int) -> Bool {
  excess = mean.units * count - total
  half = 50 * count
  mean.units % 100 == 0 and if total >= 0 { -half < excess <= half } else { -half <= excess < half }
}

// Rounds in one step, since a mean that was first rounded to six places could be pushed to a half.
fn rounded_mean(total: i128, count: Int) -> Fixed {
  require count > 0

  claim is_mean(result, total, count)

  ten_thousandths = total.div_round(i128(count) * 100, :half_up) else never
  Fixed.units(Int(ten_thousandths * 100))
}

// Leaves out the samples where the sensor is ignored, since they hold its twin's reading. Returns
// none if that's all of them.
pub fn Level.mean(self, quantity: Quantity, side: Side) -> Fixed? {
  spec in_use = @samples.filter(sample => not sample.ignored.has(quantity.sensor(side)))
  claim (result is none) == (in_use.size == 0)
  claim if result is some(mean) {
    is_mean(mean, in_use.sum(sample => sample.reading(quantity, side).units), in_use.size)
  }

  own = @samples.filter(sample => sample.ignored.side(quantity) != side)
  if own.is_empty() { return none }
  rounded_mean(own.sum(sample => i128(sample.reading(quantity, side).units)), own.size)
}
