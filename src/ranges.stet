// The test for readings that are missing, or that the sea couldn't have given.
import ./grades { Finding }
import ./limits { Limits }
import ./samples { Number, Row, Sensor }

fn is_in_range(value: Number, sensor: Sensor, limits: Limits) -> Bool {
  match sensor {
    :pressure => limits.pressure.min <= value <= limits.pressure.max
    :temperature_1 | :temperature_2 => limits.temperature.min <= value <= limits.temperature.max
    :salinity_1 | :salinity_2 => limits.salinity.min <= value <= limits.salinity.max
  }
}

spec fn passes(row: Row, sensor: Sensor, low: Number, high: Number) -> Bool {
  row.ignored.has(sensor) or (row.reading(sensor) is some(value) and low <= value <= high)
}

pub spec fn is_possible(row: Row, limits: Limits) -> Bool {
  passes(row, :pressure, limits.pressure.min, limits.pressure.max)
    and passes(row, :temperature_1, limits.temperature.min, limits.temperature.max)
    and passes(row, :temperature_2, limits.temperature.min, limits.temperature.max)
    and passes(row, :salinity_1, limits.salinity.min, limits.salinity.max)
    and passes(row, :salinity_2, limits.salinity.min, limits.salinity.max)
}

pub fn find(row: Row, limits: Limits) -> List<Finding> {
  claim every finding in result { finding.source() is none }
  claim result.is_empty() == is_possible(row, limits)

  Sensor.all.filter_map(sensor => {
    if row.ignored.has(sensor) { return none }
    value = row.reading(sensor) else return Finding.missing(sensor)
    if is_in_range(value, sensor, limits) { none } else { Finding.out_of_range(sensor) }
  })
}
