// These tests run the real main on a simulated machine.
import json
import server/scenarios { CommandResult, read_file, run_command, write_file }
import ./fixtures { Water, example_limits, example_limits_json, replace_once, rows_at, sinking }
import ./limits { CoverageLimits, Margin, SoakLimits }
import ./samples { Fixed, Number, Row, Sensor }

const header = "time,pressure,temperature_1,temperature_2,salinity_1,salinity_2"
const short_cast = "{header}\n0,20,1.50,1.5,33,33\n1,21,99,1.5,33,\n"
const example_cast: Str = embed "../examples/cast.csv"
const example_report: Str = embed "../examples/report.txt"

const drifting_water = Water { per_sample: 0.001 }
const offset_twins = Water { per_sample: 0.002, twin_offset: 0.001 }
const layered_water = Water { per_decibar: 0.001, twin_offset: 0.002 }

fn with_tool(scene: fn()) {
  files: [(Str, [u8])] = [("cast.csv", short_cast), ("limits.json", example_limits_json)]
  scenarios.run(main, autostart: false, files: files, scene)
}

// Returns a cast's file, with a column for every sensor but `without`.
fn csv_of(rows: [Row], without: Sensor? = none) -> Text {
  sensors = Sensor.all.filter(sensor => sensor != without)
  lines = rows.map(row => {
    cells = sensors.map(sensor => row.reading(sensor).map(value => value.text()) else "")
    "{row.time},{cells.join(",")}\n"
  })

  "time,{sensors.map(sensor => sensor.name).join(",")}\n{lines.join("")}"
}

const no_soak = SoakLimits { max_pressure: 0, swell_height: 0, swell_period: 0 }

// Returns the example's limits, but for those that are given.
fn plan(
  top: Number? = none,
  bottom: Number? = none,
  max_lost: Margin? = none,
  soak: SoakLimits? = none,
) -> Limits {
  example = example_limits()
  Limits {
    ..example,
    soak: soak else example.soak,
    coverage: CoverageLimits {
      ..example.coverage,
      top: top else example.coverage.top,
      bottom: bottom else example.coverage.bottom,
      max_lost: max_lost else example.coverage.max_lost,
    },
  }
}

// Saves the cast as drop.csv and the limits as plan.json, and checks them.
fn run_on(cast: Str, supplied: Limits, options: Str = "") -> CommandResult {
  write_file("drop.csv", cast)
  write_file("plan.json", json.encode(supplied))
  run_command("drop.csv --limits plan.json {options}".trim())
}

fn refusal(message: Str) -> CommandResult {
  CommandResult { exit_code: 2, stderr: "castcheck: {message}\n" }
}

test "the example has one of each fault, and has to be repeated" with scenarios {
  with_tool(() => {
    write_file("example.csv", example_cast)
    expect run_command("example.csv --limits limits.json")
      == CommandResult { exit_code: 1, stdout: example_report }
  })
}

test "a drop is kept if its gaps are allowed, and they're still listed" with scenarios {
  with_tool(() => {
    result = run_on(example_cast, plan(max_lost: 36))
    expect result.exit_code == 0
    expect result.stdout.starts_with(
      "KEEP THE DROP: 35.92 dbar lost from 4 to 200 dbar, with 36 allowed\n"
    )
    expect result.stdout.lines()[1..] == example_report.lines()[1..]
  })
}

test "a sensor that's dead throughout leaves nothing, and is named" with scenarios {
  with_tool(() => {
    write_file("dead.csv", "{header}\n0,20,1,,33,33\n1,21,1,,33,33\n")
    report = """
      REPEAT THE DROP: no trustworthy data from 4 to 200 dbar
      2 samples: 0 good, 0 suspect, 2 rejected

      Depths without trustworthy data
        4 to 200 dbar

      Likely sensor faults
        missing temperature_2  20 to 21 dbar  0 to 1 s  2 samples  rejected

      """
    expect run_command("dead.csv --limits limits.json")
      == CommandResult { exit_code: 1, stdout: report }
  })
}

test "every sample is saved with its grade" with scenarios {
  with_tool(() => {
    result = run_command("cast.csv --limits limits.json --grades out.csv")
    expect result.stdout.contains("2 samples: 1 good, 0 suspect, 1 rejected\n")
    expect read_file("out.csv") == """
      {header},phase,grade,flags
      0,20,1.5,1.5,33,33,descent,good,
      1,21,99,1.5,33,,unknown,rejected,out-of-range temperature_1; missing salinity_2

      """
  })
}

test "a byte that isn't UTF-8 costs a reading at most, and never the cast" with scenarios {
  with_tool(() => {
    degree: [u8] = [0xB0]  // This is the sign for degrees in Latin-1.
    write_file("old.csv", concat([
      "{header},air ",
      degree,
      "C\n0,20,1,1,33,33,-9",
      degree,
      "\n1,21,1",
      degree,
      "5,1,33,33,\n",
    ]))
    expect run_command("old.csv --limits limits.json --grades out.csv").exit_code == 1
    expect read_file("out.csv") == """
      {header},phase,grade,flags
      0,20,1,1,33,33,descent,good,
      1,21,,1,33,33,unknown,rejected,missing temperature_1

      """
  })
}

test "either file may begin with a byte-order mark" with scenarios {
  with_tool(() => {
    mark: [u8] = [0xEF, 0xBB, 0xBF]
    write_file("marked.csv", concat([mark, example_cast]))
    write_file("marked.json", concat([mark, example_limits_json]))
    expect run_command("marked.csv --limits marked.json")
      == CommandResult { exit_code: 1, stdout: example_report }
  })
}

test "the grades never replace an input" with scenarios {
  with_tool(() => {
    for input in ["cast.csv", "./cast.csv", "limits.json"] {
      expect run_command("cast.csv --limits limits.json --grades {input}")
        == refusal("--grades names one of the input files")
    }

    expect read_file("cast.csv") == short_cast
    expect read_file("limits.json") == example_limits_json
  })
}

test "input that can't be used ends with 2, and says where" with scenarios {
  with_tool(() => {
    expect run_command("x --limits limits.json") == refusal("x: no such file or folder")
    expect run_command("cast.csv").exit_code == 2

    write_file("late.csv", "{short_cast}0,22,1,1,33,33\n")
    expect run_command("late.csv --limits limits.json")
      == refusal("late.csv: line 4: the time isn't later than the one before it")

    write_file("soon.csv", "{short_cast}soon,22,1,1,33,33\n")
    expect run_command("soon.csv --limits limits.json")
      == refusal("soon.csv: line 4: the time isn't a number of seconds")

    write_file("bare.csv", "{header}\n")
    expect run_command("bare.csv --limits limits.json") == refusal("bare.csv: there are no samples")

    write_file("thin.csv", "time\n0\n")
    expect run_command("thin.csv --limits limits.json")
      == refusal("thin.csv: there's no column named pressure")

    write_file("cut.csv", "{short_cast}2,22,1")
    expect run_command("cut.csv --limits limits.json")
      == refusal("cut.csv: a row has a different number of cells than the header, on line 4")

    write_file("bad.json", replace_once(example_limits_json, `"span": 3`, `"span": -3`))
    expect run_command("cast.csv --limits bad.json")
      == refusal(`bad.json: "density.span": can't be negative`)
  })
}

test "grades that can't be saved end with 3" with scenarios {
  with_tool(() => {
    expect run_command("cast.csv --limits limits.json --grades nowhere/out.csv").exit_code == 3
  })
}

test "a pressure that's 6 dbar too deep for 30 s gets the drop repeated" with scenarios {
  with_tool(() => {
    rows = rows_at(sinking(1, 20) + sinking(27, 56) + sinking(51, 70), drifting_water)
    report = """
      REPEAT THE DROP: 31 dbar lost from 4 to 70 dbar, with 10 allowed
      70 samples: 40 good, 0 suspect, 30 rejected

      Depths without trustworthy data
        20 to 51 dbar

      Ship and probe motion
        descent  1 to 70 dbar  0 to 69 s  40 samples

      Likely sensor faults
        shifted pressure  depth unknown  20 to 49 s  30 samples  rejected

      """
    expect run_on(csv_of(rows), plan(bottom: 70), "--grades out.csv")
      == CommandResult { exit_code: 1, stdout: report }
  })
}

test "a shift that never ends costs the rest of the cast" with scenarios {
  with_tool(() => {
    rows = rows_at(sinking(1, 30) + sinking(25, 54), drifting_water)
    report = """
      REPEAT THE DROP: 20 dbar lost from 4 to 50 dbar, with 10 allowed
      60 samples: 30 good, 0 suspect, 30 rejected

      Depths without trustworthy data
        30 to 50 dbar

      Ship and probe motion
        descent  1 to 30 dbar  0 to 29 s  30 samples

      Likely sensor faults
        shifted pressure  depth unknown  30 to 59 s  30 samples  rejected

      """
    expect run_on(csv_of(rows), plan(bottom: 50), "--grades out.csv")
      == CommandResult { exit_code: 1, stdout: report }
  })
}

test "the shortest shift needn't cost the drop" with scenarios {
  with_tool(() => {
    rows = rows_at(sinking(1, 20) + sinking(27, 30) + sinking(25, 40), drifting_water)
    report = """
      KEEP THE DROP: 5 dbar lost from 4 to 40 dbar, with 10 allowed
      40 samples: 36 good, 0 suspect, 4 rejected

      Depths without trustworthy data
        20 to 25 dbar

      Ship and probe motion
        descent  1 to 40 dbar  0 to 39 s  36 samples

      Likely sensor faults
        shifted pressure  depth unknown  20 to 23 s  4 samples  rejected

      """
    expect run_on(csv_of(rows), plan(bottom: 40), "--grades out.csv")
      == CommandResult { exit_code: 0, stdout: report }
  })
}

test "a shifted sample is saved with that flag, and no phase" with scenarios {
  with_tool(() => {
    _ = run_on(
      csv_of(rows_at(sinking(1, 20) + sinking(27, 30), drifting_water)),
      plan(bottom: 30),
      "--grades out.csv",
    )
    saved = read_file("out.csv") else panic("the grades were saved")
    expect saved.lines()[21] == "20,27,4.98,4.98,33.02,33.02,unknown,rejected,shifted pressure"
  })
}

test "pressure spikes and a freeze aren't shifts" with scenarios {
  with_tool(() => {
    spiky = sinking(1, 16) + sinking(23, 25) + sinking(20, 26) + [30.5] + sinking(28, 35)
    rows = rows_at(spiky + List.filled(8, Fixed(36)) + sinking(44, 50), drifting_water)
    report = """
      REPEAT THE DROP: 13 dbar lost from 4 to 50 dbar, with 10 allowed
      50 samples: 38 good, 0 suspect, 12 rejected

      Depths without trustworthy data
        16 to 20 dbar
        35 to 44 dbar

      Ship and probe motion
        descent  1 to 50 dbar  0 to 49 s  38 samples

      Likely sensor faults
        spike in pressure  depth unknown  16 to 18 s  3 samples  rejected
        spike in pressure  depth unknown  26 s        1 sample   rejected
        frozen pressure    depth unknown  35 to 42 s  8 samples  rejected

      """
    expect run_on(csv_of(rows), plan(bottom: 50), "--grades out.csv")
      == CommandResult { exit_code: 1, stdout: report }
  })
}

test "nor is a jump of just the allowed spacing" with scenarios {
  with_tool(() => {
    pressures = (sinking(2, 34) + sinking(40, 54)).map(halves => halves.div(2, :down))
    rows = rows_at(pressures, drifting_water, seconds_apart: 0.5)
    report = """
      KEEP THE DROP: 3.5 dbar lost from 4 to 26 dbar, with 10 allowed
      48 samples: 47 good, 0 suspect, 1 rejected

      Depths without trustworthy data
        17 to 20.5 dbar

      Ship and probe motion
        descent  1 to 27 dbar  0 to 23.5 s  47 samples

      Likely sensor faults
        spike in pressure  depth unknown  16.5 s  1 sample  rejected

      """
    expect run_on(csv_of(rows), plan(bottom: 26), "--grades out.csv")
      == CommandResult { exit_code: 0, stdout: report }
  })
}

test "a false pressure that opens the file doesn't cost a sound drop" with scenarios {
  with_tool(() => {
    rows = rows_at(List.filled(4, Fixed(900)) + sinking(1, 30), drifting_water)
    report = """
      KEEP THE DROP: 0 dbar lost from 4 to 30 dbar, with 10 allowed
      34 samples: 30 good, 0 suspect, 4 rejected

      Ship and probe motion
        descent  1 to 30 dbar  4 to 33 s  30 samples

      Likely sensor faults
        shifted pressure  depth unknown  0 to 3 s  4 samples  rejected

      """
    expect run_on(csv_of(rows), plan(bottom: 30), "--grades out.csv")
      == CommandResult { exit_code: 0, stdout: report }
  })
}

// The first temperature holds still. The second flickers, and is 0.03 off at each glitch.
fn mixed_layer(glitches: [Int]) -> List<Row> {
  var rows = rows_at(sinking(1, 30), drifting_water)
  for at, edit row in rows {
    row.temperature_1 = 5
    row.temperature_2 = if glitches.has(at) { 5.03 } else if at % 2 == 1 { 5.002 } else { 5 }
  }

  rows
}

test "three glitches in one twin don't cost a mixed layer" with scenarios {
  with_tool(() => {
    rows = mixed_layer(glitches: [7, 14, 21])
    report = """
      KEEP THE DROP: 0 dbar lost from 4 to 30 dbar, with 10 allowed
      30 samples: 30 good, 0 suspect, 0 rejected

      Ship and probe motion
        descent  1 to 30 dbar  0 to 29 s  30 samples

      """
    expect run_on(csv_of(rows), plan(bottom: 30), "--grades out.csv")
      == CommandResult { exit_code: 0, stdout: report }
  })
}

test "a fourth gets its steady twin called frozen" with scenarios {
  with_tool(() => {
    rows = mixed_layer(glitches: [7, 11, 14, 21])
    report = """
      REPEAT THE DROP: no trustworthy data from 4 to 30 dbar
      30 samples: 0 good, 0 suspect, 30 rejected

      Depths without trustworthy data
        4 to 30 dbar

      Ship and probe motion
        descent  1 to 30 dbar  0 to 29 s  30 samples

      Likely sensor faults
        frozen temperature_1  1 to 30 dbar  0 to 29 s  30 samples  rejected

      """
    expect run_on(csv_of(rows), plan(bottom: 30), "--grades out.csv")
      == CommandResult { exit_code: 1, stdout: report }
  })
}

test "an --ignore that can't be used ends with 2, is quoted, and saves nothing" with scenarios {
  with_tool(() => {
    command = "cast.csv --limits limits.json --grades out.csv"
    for value in ["pressure", "salinity_2:5", "-salinity_2"] {
      expect run_command("{command} --ignore {value}") == refusal(
        "--ignore \"{value}\": expected SENSOR or SENSOR:FROM:TO, with times in seconds, and one of "
          + "temperature_1, temperature_2, salinity_1 and salinity_2"
      )
    }

    expect run_command("{command} --ignore temperature_2:400:460")
      == refusal(`--ignore "temperature_2:400:460": those times hold no sample`)
    expect run_command("{command} --ignore salinity_1::1 --ignore salinity_2:1:")
      == refusal(`--ignore "salinity_1::1" and "salinity_2:1:" ignore both twins at 1 s`)
    expect read_file("out.csv") is none
  })
}

test "a sensor that's ignored throughout needs no column, and is saved blank" with scenarios {
  with_tool(() => {
    write_file("thin.csv", "time,pressure,temperature_2,salinity_1,salinity_2\n0,20,1.5,33,33\n")
    command = "thin.csv --limits limits.json --grades out.csv"
    for value in ["temperature_1:0:", "temperature_2", "salinity_1"] {
      expect run_command("{command} --ignore {value}")
        == refusal("thin.csv: there's no column named temperature_1")
    }

    expect run_command("{command} --ignore salinity_2 --ignore temperature_1").exit_code == 1
    expect read_file("out.csv") == """
      {header},phase,grade,flags,ignored
      0,20,,1.5,33,33,descent,good,,temperature_1; salinity_2

      """
  })
}

fn raise(edit reading: Number?, amount: Fixed) { reading = reading.map(value => value + amount) }

const strict_plan = plan(top: 1, bottom: 30, max_lost: 5, soak: no_soak)

test "a drop is kept on the healthy sensor after its twin dies" with scenarios {
  with_tool(() => {
    var rows = rows_at(sinking(1, 30), offset_twins)
    rows[12].salinity_2 = 0
    rows[13].salinity_2 = 99
    for edit row in rows[14..] { row.salinity_2 = none }
    report = """
      KEEP THE DROP: 0 dbar lost from 1 to 30 dbar, with 5 allowed
      30 samples: 30 good, 0 suspect, 0 rejected

      Trusted on one sensor alone
        salinity_1  13 to 30 dbar  12 to 29 s  18 samples

      Ship and probe motion
        descent  1 to 30 dbar  0 to 29 s  30 samples

      """
    expect run_on(csv_of(rows), strict_plan, "--ignore salinity_2:12:")
      == CommandResult { exit_code: 0, stdout: report }
  })
}

test "a sensor with no twin is still judged, and so is the other pair" with scenarios {
  with_tool(() => {
    var rows = rows_at(sinking(1, 30), offset_twins)
    raise(edit rows[6].temperature_2, 1)
    rows[12].temperature_2 = none
    rows[17].temperature_2 = 50
    raise(edit rows[22].salinity_1, 1)
    report = """
      KEEP THE DROP: 0 dbar lost from 1 to 30 dbar, with 5 allowed
      30 samples: 26 good, 1 suspect, 3 rejected

      Trusted on one sensor alone
        temperature_2  1 to 30 dbar  0 to 29 s  26 samples

      Ship and probe motion
        descent  1 to 30 dbar  0 to 29 s  28 samples

      Likely sensor faults
        missing temperature_2       13 dbar  12 s  1 sample  rejected
        out-of-range temperature_2  18 dbar  17 s  1 sample  rejected
        spike in salinity_1         23 dbar  22 s  1 sample  rejected

      Could be the sensors or the water
        blip in temperature  7 dbar  6 s  1 sample  suspect

      """
    cast = csv_of(rows, without: :temperature_1)
    expect run_on(cast, strict_plan, "--ignore temperature_1")
      == CommandResult { exit_code: 0, stdout: report }
  })
}

test "each stretch on one sensor is listed, across swell and overlapping times" with scenarios {
  with_tool(() => {
    var rows = rows_at(sinking(1, 34), offset_twins)
    for at, edit row in rows {
      if at >= 10 { raise(edit row.pressure, -2) }
      if at <= 3 or 20 <= at <= 22 { row.temperature_2 = none }
      if 5 <= at <= 13 { raise(edit row.salinity_1, -0.4) }
      if at >= 20 { row.salinity_2 = 0 }
    }

    rows[8].pressure = 7
    rows[9].pressure = 7.5
    values = [
      "salinity_2:20:", "salinity_1:5:11", "salinity_1:10:13.5", "temperature_2::3",
      "temperature_2:20:22",
    ]
    report = """
      KEEP THE DROP: 0 dbar lost from 1 to 30 dbar, with 5 allowed
      34 samples: 32 good, 0 suspect, 2 rejected

      Trusted on one sensor alone
        temperature_1  1 to 4 dbar    0 to 3 s    4 samples
        salinity_2     6 to 12 dbar   5 to 13 s   7 samples
        temperature_1  19 to 21 dbar  20 to 22 s  3 samples
        salinity_1     19 to 32 dbar  20 to 33 s  14 samples

      Ship and probe motion
        descent     1 to 32 dbar   0 to 33 s  32 samples
        1 reversal  7 to 7.5 dbar  8 to 9 s   2 samples

      """
    expect run_on(csv_of(rows), strict_plan, "--ignore {values.join(" --ignore ")}")
      == CommandResult { exit_code: 0, stdout: report }
  })
}

test "a sensor that sticks is flat where it's lone" with scenarios {
  with_tool(() => {
    var rows = rows_at(sinking(1, 30), offset_twins)
    for edit row in rows[20..28] { row.temperature_2 = 4.961 }
    report = """
      REPEAT THE DROP: 6 dbar lost from 1 to 30 dbar, with 5 allowed
      30 samples: 25 good, 5 suspect, 0 rejected

      Depths without trustworthy data
        23 to 29 dbar

      Trusted on one sensor alone
        temperature_2  29 to 30 dbar  28 to 29 s  2 samples

      Ship and probe motion
        descent  1 to 30 dbar  0 to 29 s  30 samples

      Could be the sensors or the water
        flat temperature  24 to 28 dbar  23 to 27 s  5 samples  suspect

      """
    expect run_on(csv_of(rows), strict_plan, "--ignore temperature_1:23:")
      == CommandResult { exit_code: 1, stdout: report }
  })
}

test "steps and inversions are confirmed only away from lone samples" with scenarios {
  with_tool(() => {
    var rows = rows_at(sinking(1, 50), offset_twins)
    for at, edit row in rows {
      changes: List<(Int, Fixed)> = [(5, 0.5), (12, -0.042), (22, 0.5), (40, -0.042)]
      salt = changes.filter(change => change.0 <= at).sum(change => change.1)
      raise(edit row.salinity_1, salt)
      raise(edit row.salinity_2, salt)
      if at >= 22 {
        raise(edit row.temperature_1, -0.5)
        raise(edit row.temperature_2, -0.5)
      }

      if at >= 25 { row.salinity_2 = none }
    }

    report = """
      KEEP THE DROP: 10 dbar lost from 1 to 50 dbar, with 10 allowed
      50 samples: 42 good, 8 suspect, 0 rejected

      Depths without trustworthy data
        10 to 15 dbar
        38 to 43 dbar

      Trusted on one sensor alone
        salinity_1  26 to 50 dbar  25 to 49 s  21 samples

      Ship and probe motion
        descent  1 to 50 dbar  0 to 49 s  50 samples

      Could be the sensors or the water
        unconfirmed step in salinity  23 dbar        22 s        1 sample   good
        unconfirmed inversion         39 to 42 dbar  38 to 41 s  4 samples  suspect

      Seen by both sensors, so likely real
        step in salinity         6 dbar         5 s         1 sample   good
        inversion in both pairs  11 to 14 dbar  10 to 13 s  4 samples  suspect
        step in temperature      23 dbar        22 s        1 sample   good

      """
    expect run_on(csv_of(rows), plan(top: 1, bottom: 50, soak: no_soak), "--ignore salinity_2:25:")
      == CommandResult { exit_code: 0, stdout: report }
  })
}

test "a spike just before lone samples is a blip, and a divergence carries on across them"
    with scenarios {
  with_tool(() => {
    var rows = rows_at(sinking(1, 40), offset_twins)
    for at in [3, 10] { raise(edit rows[at].temperature_1, 1) }
    for edit row in rows[22..31] { raise(edit row.salinity_2, 0.1) }
    report = """
      KEEP THE DROP: 4 dbar lost from 1 to 40 dbar, with 10 allowed
      40 samples: 33 good, 1 suspect, 6 rejected

      Depths without trustworthy data
        22 to 26 dbar

      Trusted on one sensor alone
        temperature_2  14 to 16 dbar  13 to 15 s  3 samples
        salinity_1     26 to 29 dbar  25 to 28 s  4 samples

      Ship and probe motion
        descent  1 to 40 dbar  0 to 39 s  40 samples

      Likely sensor faults
        spike in temperature_1  4 dbar         3 s         1 sample   rejected
        diverging salinity      23 to 25 dbar  22 to 24 s  3 samples  rejected
        diverging salinity      30 to 31 dbar  29 to 30 s  2 samples  rejected

      Could be the sensors or the water
        blip in temperature     11 dbar  10 s  1 sample  suspect
        mismatched temperature  11 dbar  10 s  1 sample  suspect

      """
    expect run_on(
      csv_of(rows),
      plan(top: 1, bottom: 40, soak: no_soak),
      "--ignore temperature_1:13:15 --ignore salinity_2:25:28",
    ) == CommandResult { exit_code: 0, stdout: report }
  })
}

test "twins' times can't share an end, and times can't lie past the cast" with scenarios {
  with_tool(() => {
    rows = rows_at(sinking(1, 12), offset_twins)
    expect run_on(csv_of(rows), strict_plan, "--ignore salinity_1::5 --ignore salinity_2:5:")
      == refusal(`--ignore "salinity_1::5" and "salinity_2:5:" ignore both twins at 5 s`)
    expect run_on(csv_of(rows), strict_plan, "--ignore temperature_2:400:460")
      == refusal(`--ignore "temperature_2:400:460": those times hold no sample`)
  })
}

const profile_header = "pressure,temperature_1,temperature_2,salinity_1,salinity_2,samples"

// It has a tie at 1.5 dbar, a reversal at 2 and a mismatch at 3.
const cold_cast = """
  {header}
  0,1,-1.5,-1.498,33,33.002
  1,1.4,-1.5001,-1.499,33.0001,33.004
  2,1.5,-1.51,-1.508,33.01,33.012
  3,2.2,-1.52,-1.519,33.02,33.022
  4,2,-1.4,-1.4,32.9,32.9
  5,2.4,-1.54,-1.538,33.03,33.034
  6,3,-1.55,-1.548,33.04,33.14
  7,4,-1.56,-1.558,33.05,33.052

  """

const shallow_plan = plan(top: 1, bottom: 4, max_lost: 5, soak: no_soak)

test "the profile has the good samples' means at each decibar, and can be saved again"
    with scenarios {
  with_tool(() => {
    report = """
      KEEP THE DROP: 0 dbar lost from 1 to 4 dbar, with 5 allowed
      8 samples: 6 good, 1 suspect, 1 rejected

      Ship and probe motion
        descent     1 to 4 dbar  0 to 7 s  7 samples
        1 reversal  2 dbar       4 s       1 sample

      Could be the sensors or the water
        mismatched salinity  3 dbar  6 s  1 sample  suspect

      """
    for _ in 0..2 {
      expect run_on(cold_cast, shallow_plan, "--profile profile.csv")
        == CommandResult { exit_code: 0, stdout: report }
      expect read_file("profile.csv") == """
        {profile_header}
        1,-1.5001,-1.4985,33.0001,33.003,2
        2,-1.5233,-1.5217,33.02,33.0227,3
        4,-1.56,-1.558,33.05,33.052,1

        """
    }
  })
}

test "a drop that's to be repeated has its profile saved, beyond the plan too" with scenarios {
  with_tool(() => {
    var rows = rows_at(sinking(1, 16), offset_twins)
    for edit row in rows[4..12] { row.salinity_2 = none }
    supplied = plan(top: 2, bottom: 15, max_lost: 5, soak: no_soak)
    report = """
      REPEAT THE DROP: 9 dbar lost from 2 to 15 dbar, with 5 allowed
      16 samples: 8 good, 0 suspect, 8 rejected

      Depths without trustworthy data
        4 to 13 dbar

      Ship and probe motion
        descent  1 to 16 dbar  0 to 15 s  8 samples

      Likely sensor faults
        missing salinity_2  5 to 12 dbar  4 to 11 s  8 samples  rejected

      """
    for options in ["--profile profile.csv --grades grades.csv", "--grades alone.csv"] {
      expect run_on(csv_of(rows), supplied, options)
        == CommandResult { exit_code: 1, stdout: report }
    }

    expect read_file("grades.csv") is some(grades) and read_file("alone.csv") == grades
    expect read_file("profile.csv") == """
      {profile_header}
      1,5,5.001,33,33.001,1
      2,4.998,4.999,33.002,33.003,1
      3,4.996,4.997,33.004,33.005,1
      4,4.994,4.995,33.006,33.007,1
      13,4.976,4.977,33.024,33.025,1
      14,4.974,4.975,33.026,33.027,1
      15,4.972,4.973,33.028,33.029,1
      16,4.97,4.971,33.03,33.031,1

      """
  })
}

test "with no good sample, the header alone replaces an old profile" with scenarios {
  with_tool(() => {
    rows = rows_at(sinking(1, 3), offset_twins).map(row => Row { ..row, salinity_2: none })
    write_file("profile.csv", "{profile_header}\n1,5,5,33,33,1\n")
    report = """
      REPEAT THE DROP: no trustworthy data from 1 to 4 dbar
      3 samples: 0 good, 0 suspect, 3 rejected

      Likely sensor faults
        missing salinity_2  1 to 3 dbar  0 to 2 s  3 samples  rejected

      """
    expect run_on(csv_of(rows), shallow_plan, "--profile profile.csv")
      == CommandResult { exit_code: 1, stdout: report }
    expect read_file("profile.csv") == "{profile_header}\n"
  })
}

test "neither an ignored reading nor its stand-in is in the profile" with scenarios {
  with_tool(() => {
    ignored = "--ignore salinity_2 --ignore temperature_1::2"
    expect run_on(cold_cast, shallow_plan, "--profile profile.csv {ignored}").exit_code == 0
    expect read_file("profile.csv") == """
      {profile_header}
      1,,-1.4985,33.0001,,2
      2,-1.53,-1.5217,33.02,,3
      3,-1.55,-1.548,33.04,,1
      4,-1.56,-1.558,33.05,,1

      """
  })
}

test "the profile never replaces an input" with scenarios {
  with_tool(() => {
    for input in ["drop.csv", "./drop.csv", "plan.json"] {
      expect run_on(cold_cast, shallow_plan, "--profile {input}")
        == refusal("--profile names one of the input files")
      expect read_file("drop.csv") == cold_cast
      expect run_command("drop.csv --limits plan.json").exit_code == 0
    }
  })
}

test "nor does it replace the grades, whether or not their file is new" with scenarios {
  name = each("out.csv", "./out.csv")
  with_tool(() => {
    _ = run_on(cold_cast, shallow_plan, "--grades alone.csv")
    for _ in 0..2 {
      expect run_on(cold_cast, shallow_plan, "--grades out.csv --profile {name}")
        == refusal("--profile names the same file as --grades")
      expect read_file("out.csv") is some(grades) and read_file("alone.csv") == grades
    }
  })
}

test "a profile that can't be saved ends with 3, and the grades are still saved" with scenarios {
  with_tool(() => {
    message = "castcheck: the profile wasn't saved: nowhere/profile.csv: no such file or folder\n"
    for grades in ["", " --grades out.csv"] {
      expect run_on(cold_cast, shallow_plan, "--profile nowhere/profile.csv{grades}")
        == CommandResult { exit_code: 3, stderr: message }
    }

    expect read_file("out.csv") is not none
  })
}

test "if the grades aren't saved, the message says that the profile wasn't either" with scenarios {
  with_tool(() => {
    expect run_on(cold_cast, shallow_plan, "--grades drop.csv --profile drop.csv")
      == refusal("--grades names one of the input files; the profile wasn't saved either")

    result = run_on(cold_cast, shallow_plan, "--grades nowhere/out.csv --profile profile.csv")
    expect result.exit_code == 3 and result.stdout == ""
    expect result.stderr.ends_with("; the profile wasn't saved either\n")
    expect read_file("profile.csv") is none
  })
}

fn warm(edit row: Row, degrees: Fixed) {
  raise(edit row.temperature_1, degrees)
  raise(edit row.temperature_2, degrees)
}

// The water cools by another 0.3 degrees a decibar, from 10 to 25 dbar.
fn thermocline() -> List<Row> {
  var rows = rows_at(sinking(1, 32), layered_water)
  for at, edit row in rows { warm(edit row, Fixed(-0.3) * (at - 9).clamp(0, 15)) }
  rows
}

fn profile_depths() -> List<Fixed> {
  profile = read_file("profile.csv") else panic("it was saved")
  profile.lines()[1..].map(line => Fixed.read(line.cut(',').0) else panic("it's a pressure"))
}

test "a glitch in a thermocline is the blip, and its neighbors are plotted" with scenarios {
  with_tool(() => {
    var rows = thermocline()
    warm(edit rows[15], 0.8)
    report = """
      KEEP THE DROP: 0 dbar lost from 4 to 30 dbar, with 10 allowed
      32 samples: 31 good, 1 suspect, 0 rejected

      Ship and probe motion
        descent  1 to 32 dbar  0 to 31 s  32 samples

      Could be the sensors or the water
        blip in temperature  16 dbar  15 s  1 sample  suspect

      Seen by both sensors, so likely real
        step in temperature  11 to 15 dbar  10 to 14 s  5 samples  good
        step in temperature  17 to 25 dbar  16 to 24 s  9 samples  good

      """
    expect run_on(csv_of(rows), plan(bottom: 30, soak: no_soak), "--profile profile.csv")
      == CommandResult { exit_code: 0, stdout: report }
    expect profile_depths() == sinking(1, 15) + sinking(17, 32)
  })
}

test "so is a lone sensor's glitch that goes the same way as the thermocline" with scenarios {
  with_tool(() => {
    var rows = thermocline()
    raise(edit rows[15].temperature_1, -0.8)
    report = """
      KEEP THE DROP: 0 dbar lost from 4 to 30 dbar, with 10 allowed
      32 samples: 31 good, 1 suspect, 0 rejected

      Trusted on one sensor alone
        temperature_1  1 to 32 dbar  0 to 31 s  31 samples

      Ship and probe motion
        descent  1 to 32 dbar  0 to 31 s  32 samples

      Could be the sensors or the water
        unconfirmed step in temperature  11 to 15 dbar  10 to 14 s  5 samples  good
        blip in temperature              16 dbar        15 s        1 sample   suspect
        unconfirmed step in temperature  17 to 25 dbar  16 to 24 s  9 samples  good

      """
    options = "--profile profile.csv --ignore temperature_2"
    expect run_on(csv_of(rows), plan(bottom: 30, soak: no_soak), options)
      == CommandResult { exit_code: 0, stdout: report }
    expect profile_depths() == sinking(1, 15) + sinking(17, 32)
  })
}

test "six wild pressures in the soak are six spikes, though one is within reach" with scenarios {
  with_tool(() => {
    var rows =
      rows_at(List.filled(30, Fixed(10)) + sinking(2, 9).reversed() + sinking(3, 40), layered_water)
    for at, wild in [900, 300, 700, 25, 800, 400] { rows[10 + at].pressure = Fixed(wild) }
    report = """
      KEEP THE DROP: 0 dbar lost from 4 to 40 dbar, with 10 allowed
      76 samples: 39 good, 0 suspect, 37 rejected

      Ship and probe motion
        soak     3 to 10 dbar  0 to 36 s   31 samples
        descent  2 to 40 dbar  37 to 75 s  39 samples

      Likely sensor faults
        spike in pressure  depth unknown  10 to 15 s  6 samples  rejected

      """
    expect run_on(csv_of(rows), plan(bottom: 40), "--grades out.csv")
      == CommandResult { exit_code: 0, stdout: report }
  })
}

test "a burst on the way up adds no depth to the profile" with scenarios {
  with_tool(() => {
    var rows = rows_at(sinking(1, 40) + sinking(15, 39).reversed(), layered_water)
    for at, wild in [900, 300, 700, 500, 800, 55, 600, 400] { rows[45 + at].pressure = Fixed(wild) }
    report = """
      KEEP THE DROP: 0 dbar lost from 4 to 40 dbar, with 10 allowed
      65 samples: 40 good, 0 suspect, 25 rejected

      Ship and probe motion
        descent  1 to 40 dbar   0 to 39 s   40 samples
        ascent   15 to 39 dbar  40 to 64 s  17 samples

      Likely sensor faults
        spike in pressure  depth unknown  45 to 52 s  8 samples  rejected

      """
    expect run_on(csv_of(rows), plan(bottom: 40, soak: no_soak), "--profile profile.csv")
      == CommandResult { exit_code: 0, stdout: report }
    expect profile_depths() == sinking(1, 40)
  })
}

test "a pressure spike toward the surface, just after a dropout, is one spike" with scenarios {
  with_tool(() => {
    var rows = rows_at(sinking(1, 45), layered_water)
    for edit row in rows[20..26] { row.salinity_2 = none }
    rows[26].pressure = 13
    report = """
      KEEP THE DROP: 8 dbar lost from 4 to 45 dbar, with 10 allowed
      45 samples: 38 good, 0 suspect, 7 rejected

      Depths without trustworthy data
        20 to 28 dbar

      Ship and probe motion
        descent  1 to 45 dbar  0 to 44 s  38 samples

      Likely sensor faults
        missing salinity_2  21 to 26 dbar  20 to 25 s  6 samples  rejected
        spike in pressure   depth unknown  26 s        1 sample   rejected

      """
    expect run_on(csv_of(rows), plan(bottom: 45)) == CommandResult { exit_code: 0, stdout: report }
  })
}

// Adds a column of remarks. Each comes with its sample's number, counted from 1.
fn with_remarks(cast: Str, remarks: [(Int, Str)]) -> Text {
  var lines = cast.lines().map(line => "{line},")
  lines[0] += "remark"
  for (number, remark) in remarks { lines[number] += remark }
  "{lines.join("\n")}\n"
}

fn expect_open_quote(cast: Str, line: Int) {
  for ignored in ["", "--ignore salinity_2"] {
    options = "--grades out.csv --profile profile.csv {ignored}"
    expect run_on(cast, plan(bottom: 30, soak: no_soak), options)
      == refusal("drop.csv: a quote isn't closed, on line {line}")
    expect read_file("out.csv") is none and read_file("profile.csv") is none
  }
}

test "two stray quotes for readings refuse the file, and hide no samples" with scenarios {
  with_tool(() => {
    var cast = csv_of(rows_at(sinking(1, 30), layered_water))
    for reading in ["33.013000\n", "33.023000\n"] { cast = replace_once(cast, reading, "\"\n") }
    expect_open_quote(cast, line: 12)
  })
}

test "so do two in a column that isn't used" with scenarios {
  with_tool(() => {
    cast = csv_of(rows_at(sinking(1, 30), layered_water))
    expect_open_quote(with_remarks(cast, [(11, `"winch slow`), (21, `ice 12"`)]), line: 12)
  })
}

test "a finding's line ends with its samples' final grades" with scenarios {
  with_tool(() => {
    var rows = rows_at(sinking(1, 50), layered_water)
    for at, edit row in rows {
      fresher: Fixed = if at < 7 { 0 } else if at < 25 { -0.5 } else { -0.56 }
      raise(edit row.salinity_1, fresher)
      raise(edit row.salinity_2, fresher)
      warm(edit row, Fixed(-0.3) * (at - 18).clamp(0, 6))
    }

    for edit row in rows[35..41] { raise(edit row.salinity_2, 0.1) }
    warm(edit rows[37], 1)
    cast = with_remarks(csv_of(rows), [(4, `"ice, 12"" thick"`)])
    report = """
      REPEAT THE DROP: 20 dbar lost from 4 to 50 dbar, with 10 allowed
      50 samples: 33 good, 11 suspect, 6 rejected

      Depths without trustworthy data
        4 to 11 dbar
        23 to 29 dbar
        35 to 42 dbar

      Ship and probe motion
        descent  1 to 50 dbar  0 to 49 s  50 samples

      Likely sensor faults
        diverging salinity  36 to 41 dbar  35 to 40 s  6 samples  rejected

      Could be the sensors or the water
        blip in temperature  38 dbar  37 s  1 sample  rejected

      Seen by both sensors, so likely real
        inversion in both pairs  5 to 10 dbar   4 to 9 s    6 samples  suspect
        step in salinity         8 dbar         7 s         1 sample   suspect
        step in temperature      20 to 25 dbar  19 to 24 s  6 samples  good and suspect
        inversion in both pairs  24 to 28 dbar  23 to 27 s  5 samples  suspect

      """
    expect run_on(cast, plan(bottom: 50, soak: no_soak))
      == CommandResult { exit_code: 1, stdout: report }
  })
}
