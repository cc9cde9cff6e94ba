// Helpers that run the real main on a simulated machine. The tests that use them are in
// end_to_end/, with a file for each subject.
import json
import server/scenarios { CommandResult, read_file, run_command, write_file }
import ./fixtures { example_limits, example_limits_json }
import ./limits { CoverageLimits, Margin, SoakLimits }
import ./samples { Fixed, Number, Row, Sensor }

pub const header = "time,pressure,temperature_1,temperature_2,salinity_1,salinity_2"
pub const short_cast = "{header}\n0,20,1.50,1.5,33,33\n1,21,99,1.5,33,\n"
pub const example_cast: Str = embed "../examples/cast.csv"
pub const example_report: Str = embed "../examples/report.txt"

pub fn with_tool(scene: fn()) {
  files: [(Str, [u8])] = [("cast.csv", short_cast), ("limits.json", example_limits_json)]
  scenarios.run(main, autostart: false, files: files, scene)
}

// Returns a cast's file, with a column for every sensor but `without`.
pub fn csv_of(rows: [Row], without: Sensor? = none) -> Text {
  sensors = Sensor.all.filter(sensor => sensor != without)
  lines = rows.map(row => {
    cells = sensors.map(sensor => row.reading(sensor).map(value => value.text()) else "")
    "{row.time},{cells.join(",")}\n"
  })

  "time,{sensors.map(sensor => sensor.name).join(",")}\n{lines.join("")}"
}

pub const no_soak = SoakLimits { max_pressure: 0, swell_height: 0, swell_period: 0 }

// Returns the example's limits, but for those that are given.
pub fn plan(
  top: Number? = none,
  bottom: Number? = none,
  max_lost: Margin? = none,
  soak: SoakLimits? = none,
) -> Limits {
  example = example_limits()
  Limits {
    ..example,
    soak: soak else example.soak,
    coverage: CoverageLimits {
      ..example.coverage,
      top: top else example.coverage.top,
      bottom: bottom else example.coverage.bottom,
      max_lost: max_lost else example.coverage.max_lost,
    },
  }
}

// Saves the cast as drop.csv and the limits as plan.json, and checks them.
pub fn run_on(cast: Str, supplied: Limits, options: Str = "") -> CommandResult {
  write_file("drop.csv", cast)
  write_file("plan.json", json.encode(supplied))
  run_command("drop.csv --limits plan.json {options}".trim())
}

pub fn refusal(message: Str) -> CommandResult {
  CommandResult { exit_code: 2, stderr: "castcheck: {message}\n" }
}

pub fn profile_depths() -> List<Fixed> {
  profile = read_file("profile.csv") else panic("it was saved")
  profile.lines()[1..].map(line => Fixed.read(line.cut(',').0) else panic("it's a pressure"))
}

// Adds a column of remarks. Each comes with its sample's number, counted from 1.
pub fn with_remarks(cast: Str, remarks: [(Int, Str)]) -> Text {
  var lines = cast.lines().map(line => "{line},")
  lines[0] += "remark"
  for (number, remark) in remarks { lines[number] += remark }
  "{lines.join("\n")}\n"
}
