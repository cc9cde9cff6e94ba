// Reads a cast from CSV.
import csv
import ./samples { Number, Row, Sensor, is_as_read, parse_number }

pub type Problem =
  | missing_column(Text)
  | bad_time(line: Int)
  | time_not_rising(line: Int)
  | no_samples

pub fn Problem.message(self) -> Text {
  match self {
    :missing_column(name) => "there's no column named {name}"
    :bad_time(line) => "line {line}: the time isn't a number of seconds"
    :time_not_rising(line) => "line {line}: the time isn't later than the one before it"
    :no_samples => "there are no samples"
  }
}

// A column that may be absent, and is, has no number in any row.
fn number_in(reader: csv.Reader, column: Str) -> Number? {
  cell = try reader.get(column)
  parse_number(cell.trim())
}

// CSV lets a quoted cell run on over several lines, which would hide their samples. So the text is
// read as if it ended with the first line that has an unpaired quote, where the reader refuses it.
fn refuse_open_quote(text: Str) {
  if not text.has('"') { return }

  var start = 0
  for line in text.split('\n') {
    if line.count("\"") % 2 == 1 {
      var reader = csv.reader(text[..start + line.size], ',')
      while reader.next() {}
      panic("CSV can't have an unpaired quote")
    }

    start += line.size + 1
  }
}

// A damaged reading costs only its own sample. A damaged time fails the whole file, since the order
// of the samples is then in doubt.
pub fn parse(text: Str, may_be_absent: [Sensor] = []) -> List<Row> {
  claim if succeeds { is_as_read(result) }

  refuse_open_quote(text)
  var reader = csv.named_reader(text, ',')
  reader.rename_columns(name => name.trim().lower_ascii())
  if not reader.names.has("time") { fail Problem.missing_column("time") }
  for sensor in Sensor.all {
    if not reader.names.has(sensor.name) and not may_be_absent.has(sensor) {
      fail Problem.missing_column(sensor.name)
    }
  }

  var rows = List<Row>()
  while reader.next() {
    time = number_in(reader, "time") else fail Problem.bad_time(reader.line)
    if rows.last() is some(last) and time <= last.time { fail Problem.time_not_rising(reader.line) }
    rows.push(Row {
      time,
      pressure: number_in(reader, Sensor.pressure.name),
      temperature_1: number_in(reader, Sensor.temperature_1.name),
      temperature_2: number_in(reader, Sensor.temperature_2.name),
      salinity_1: number_in(reader, Sensor.salinity_1.name),
      salinity_2: number_in(reader, Sensor.salinity_2.name),
    })
  }

  if rows.is_empty() { fail Problem.no_samples }
  rows
}
