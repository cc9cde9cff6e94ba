// The test for readings that are missing, or that the sea couldn't have given.
import ./grades { Finding }
import ./limits { Limits }
import ./samples { Number, Row, Sensor }

fn is_in_range(value: Number, sensor: Sensor, limits: Limits) -> Bool {
  match sensor {
    :pressure => limits.pressure.min <= value <= limits.pressure.max
    :temperature_1 | :temperature_2 => limits.temperature.min <= value <= limits.temperature.max
    :salinity_1 | :salinity_2 => limits.salinity.min <= value <= limits.salinity.max
  }
}

pub fn find(row: Row, limits: Limits) -> List<Finding> {
  claim every finding in result { finding.source() is none }

  Sensor.all.filter_map(sensor => {
    value = row.reading(sensor) else return Finding.missing(sensor)
    if is_in_range(value, sensor, limits) { none } else { Finding.out_of_range(sensor) }
  })
}
