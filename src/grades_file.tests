import ./checker { check }
import ./fixtures { clean_rows, example_limits }

test "a last column names the ignored sensors, whose readings are saved as they were" {
  var rows = clean_rows(2)
  for edit row in rows { row.pressure = row.time + 20 }
  rows[1].salinity_1 = 99
  rows[1].ignored.salinity = :first
  rows[2].temperature_2 = none
  rows[2].ignored = Ignored { temperature: :second, salinity: :first }
  expect text(check(rows, example_limits())) == """
    time,pressure,temperature_1,temperature_2,salinity_1,salinity_2,phase,grade,flags,ignored
    0,20,2,2,32,32,descent,good,,
    1,21,1.995,1.995,99,32.005,descent,good,,salinity_1
    2,22,1.99,,32.01,32.01,descent,good,,temperature_2; salinity_1

    """
}
