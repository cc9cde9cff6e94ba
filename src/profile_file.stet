// Writes the mean readings at each decibar, as CSV.
import csv
import ./checker { Graded }
import ./profile
import ./samples { Quantity, Sensor, Side, number_text }

pub fn text(cast: [Graded]) -> Text {
  var writer = csv.Writer.for_programs(',', line_ending: :lf)
  for sensor in Sensor.all { writer.write_cell(sensor.name) }
  writer.write_cell("samples")
  writer.end_row()

  for level in profile.levels(cast) {
    writer.write_cell("{level.decibar}")
    for quantity in Quantity.all {
      for side in Side.all {
        writer.write_cell(level.mean(quantity, side).map(mean => number_text(mean)) else "")
      }
    }

    writer.write_cell("{level.samples.size}")
    writer.end_row()
  }

  writer.take_text()
}
