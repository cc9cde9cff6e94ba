// Gathers the good samples by whole decibar, and averages their readings.
import ./checker { Graded }
import ./samples { Fixed, Number, Quantity, Sample, Side }

// The good samples that belong to one decibar.
pub data Level { decibar: Int, samples: List<Sample> }

// A tie goes to the deeper one, which for a negative pressure is toward zero.
fn nearest_decibar(pressure: Number) -> Int { (pressure + 0.5).to_int(:floor) }

fn good_sample(graded: Graded) -> Sample? {
  if graded.assessment.grade != :good { return none }
  graded.row.sample() else panic("a row with a missing reading is rejected")
}

// Returns a level for each decibar that has a good sample, shallowest first.
pub fn levels(cast: [Graded]) -> List<Level> {
  cast
    .filter_map(graded => good_sample(graded))
    .group_by(sample => nearest_decibar(sample.pressure))
    .map((decibar, samples) => Level { decibar, samples })
    .sorted_by(level => level.decibar)
}

// Rounds to four places, in one step. The total is in millionths.
fn rounded_mean(total: i128, count: Int) -> Fixed {
  ten_thousandths = total.div_round(i128(count) * 100, :half_up) else panic("there's a reading")
  Fixed.units(Int(ten_thousandths * 100))
}

// Leaves out the samples where the sensor is ignored, since they hold its twin's reading. Returns
// none if that's all of them.
pub fn Level.mean(self, quantity: Quantity, side: Side) -> Fixed? {
  own = @samples.filter(sample => sample.ignored.side(quantity) != side)
  if own.is_empty() { return none }
  rounded_mean(own.sum(sample => i128(sample.reading(quantity, side).units)), own.size)
}
