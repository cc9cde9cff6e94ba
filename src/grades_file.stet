// Writes every sample with its grade, as CSV.
import csv
import ./checker { Graded }
import ./samples { Ignored, Sensor, number_text }

pub fn text(cast: [Graded]) -> Text {
  // An `--ignore` that holds no sample is refused, so this is true just if one was given.
  has_ignored = cast.any(graded => graded.row.ignored != Ignored {})

  var writer = csv.Writer.for_programs(',', line_ending: :lf)
  writer.write_cell("time")
  for sensor in Sensor.all { writer.write_cell(sensor.name) }
  for column in ["phase", "grade", "flags"] { writer.write_cell(column) }
  if has_ignored { writer.write_cell("ignored") }
  writer.end_row()

  for graded in cast {
    writer.write_cell(number_text(graded.row.time))
    for sensor in Sensor.all {
      writer.write_cell(graded.row.reading(sensor).map(value => number_text(value)) else "")
    }

    writer.write_cell(graded.assessment.phase()?.name else "unknown")
    writer.write_cell(graded.assessment.grade.name)
    writer.write_cell(graded.assessment.flags().map(finding => finding.label()).join("; "))
    if has_ignored {
      ignored = Sensor.all.filter(sensor => graded.row.ignored.has(sensor))
      writer.write_cell(ignored.map(sensor => sensor.name).join("; "))
    }

    writer.end_row()
  }

  writer.take_text()
}
