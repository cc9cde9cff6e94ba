import ./fixtures { clean_rows }

// Draws which salinity is ignored at each of the times from 0 to 5.
fn marked(values: Str) -> Text {
  rows = apply(clean_rows(5), values.words().map(value => parse(value)))
  rows
    .map(row => match row.ignored.salinity {
      none => Text(".")
      some(side) => if side == :first { Text("1") } else { Text("2") }
    })
    .join("")
}

test marked {
  ""                             => "......"
  "salinity_1"                   => "111111"
  "salinity_2::"                 => "222222"
  "temperature_1"                => "......"
  "salinity_1:2:"                => "..1111"
  "salinity_1::2"                => "111..."
  "salinity_1:3:3"               => "...1.."
  "salinity_1:-7:1.5"            => "11...."
  "salinity_1:0.000001:3.999999" => ".111.."
  "salinity_1:1:3 salinity_1:2:4 salinity_1:1:3" => ".1111."
  "salinity_2:2.1: salinity_1::2.9 temperature_1" => "111222"
}

test "an --ignore that isn't SENSOR or SENSOR:FROM:TO is refused" {
  value = each(
    "",
    "salinity",
    "pressure",
    "time",
    "Salinity_1",
    "salinity_3",
    ":1:2",
    "salinity_1:",
    "salinity_1:5",
    "salinity_1:1:2:",
    "salinity_1:a:",
    "salinity_1::NaN",
    "salinity_1::inf",
    "salinity_1: :",
    "salinity_1:1s:2s",
    "salinity_1,salinity_2",
  )

  expect parse(value) fails Problem.bad_value(value)
}

test "times that hold no sample are refused, even if another value's hold one" {
  value = each("salinity_1:6:", "salinity_1::-1", "salinity_1:2.1:2.9", "salinity_1:4:2")
  expect marked("salinity_1 {value}") fails Problem.no_samples(value)
}

test "ignoring both twins at one sample is refused" {
  expect marked(
    "temperature_1 salinity_1:0:1 salinity_1:3:4 salinity_2:2:"
  ) fails Problem.both_twins("salinity_1:3:4", "salinity_2:2:", 3)
  expect marked("temperature_2 temperature_1") fails Problem.both_twins(
    "temperature_2",
    "temperature_1",
    0,
  )
}

test "a column may be absent only if no time is given" {
  requests = ["salinity_2", "temperature_1::", "salinity_1:0:", "temperature_2::9"]
  expect throughout(requests.map(value => parse(value))) == [:salinity_2, :temperature_1]
}
