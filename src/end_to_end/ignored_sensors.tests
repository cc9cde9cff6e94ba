// Carrying on with one sensor, with --ignore.
import server/scenarios { CommandResult, read_file, run_command, write_file }
import ../fixtures { offset_twins, raise, rows_at, sinking, thermocline }
import ../main { csv_of, header, no_soak, plan, profile_depths, refusal, run_on, with_tool }
import ../samples { Fixed }

const strict_plan = plan(top: 1, bottom: 30, max_lost: 5, soak: no_soak)

test "an --ignore that can't be used ends with 2, is quoted, and saves nothing" with scenarios {
  with_tool(() => {
    command = "cast.csv --limits limits.json --grades out.csv"
    for value in ["pressure", "salinity_2:5", "-salinity_2"] {
      expect run_command("{command} --ignore {value}") == refusal(
        "--ignore \"{value}\": expected SENSOR or SENSOR:FROM:TO, with times in seconds, and one of "
          + "temperature_1, temperature_2, salinity_1 and salinity_2"
      )
    }

    expect run_command("{command} --ignore temperature_2:400:460")
      == refusal(`--ignore "temperature_2:400:460": those times hold no sample`)
    expect run_command("{command} --ignore salinity_1::1 --ignore salinity_2:1:")
      == refusal(`--ignore "salinity_1::1" and "salinity_2:1:" ignore both twins at 1 s`)
    expect read_file("out.csv") is none
  })
}

test "twins' times can't share an end, and times can't lie past the cast" with scenarios {
  with_tool(() => {
    rows = rows_at(sinking(1, 12), offset_twins)
    expect run_on(csv_of(rows), strict_plan, "--ignore salinity_1::5 --ignore salinity_2:5:")
      == refusal(`--ignore "salinity_1::5" and "salinity_2:5:" ignore both twins at 5 s`)
    expect run_on(csv_of(rows), strict_plan, "--ignore temperature_2:400:460")
      == refusal(`--ignore "temperature_2:400:460": those times hold no sample`)
  })
}

test "a sensor that's ignored throughout needs no column, and is saved blank" with scenarios {
  with_tool(() => {
    write_file("thin.csv", "time,pressure,temperature_2,salinity_1,salinity_2\n0,20,1.5,33,33\n")
    command = "thin.csv --limits limits.json --grades out.csv"
    for value in ["temperature_1:0:", "temperature_2", "salinity_1"] {
      expect run_command("{command} --ignore {value}")
        == refusal("thin.csv: there's no column named temperature_1")
    }

    expect run_command("{command} --ignore salinity_2 --ignore temperature_1").exit_code == 1
    expect read_file("out.csv") == """
      {header},phase,grade,flags,ignored
      0,20,,1.5,33,33,descent,good,,temperature_1; salinity_2

      """
  })
}

test "a drop is kept on the healthy sensor after its twin dies" with scenarios {
  with_tool(() => {
    var rows = rows_at(sinking(1, 30), offset_twins)
    rows[12].salinity_2 = 0
    rows[13].salinity_2 = 99
    for edit row in rows[14..] { row.salinity_2 = none }
    report = """
      KEEP THE DROP: 0 dbar lost from 1 to 30 dbar, with 5 allowed
      30 samples: 30 good, 0 suspect, 0 rejected

      Trusted on one sensor alone
        salinity_1  13 to 30 dbar  12 to 29 s  18 samples

      Ship and probe motion
        descent  1 to 30 dbar  0 to 29 s  30 samples

      """
    expect run_on(csv_of(rows), strict_plan, "--ignore salinity_2:12:")
      == CommandResult { exit_code: 0, stdout: report }
  })
}

test "a sensor with no twin is still judged, and so is the other pair" with scenarios {
  with_tool(() => {
    var rows = rows_at(sinking(1, 30), offset_twins)
    raise(edit rows[6].temperature_2, 1)
    rows[12].temperature_2 = none
    rows[17].temperature_2 = 50
    raise(edit rows[22].salinity_1, 1)
    report = """
      KEEP THE DROP: 0 dbar lost from 1 to 30 dbar, with 5 allowed
      30 samples: 26 good, 1 suspect, 3 rejected

      Trusted on one sensor alone
        temperature_2  1 to 30 dbar  0 to 29 s  26 samples

      Ship and probe motion
        descent  1 to 30 dbar  0 to 29 s  28 samples

      Likely sensor faults
        missing temperature_2       13 dbar  12 s  1 sample  rejected
        out-of-range temperature_2  18 dbar  17 s  1 sample  rejected
        spike in salinity_1         23 dbar  22 s  1 sample  rejected

      Could be the sensors or the water
        blip in temperature  7 dbar  6 s  1 sample  suspect

      """
    cast = csv_of(rows, without: :temperature_1)
    expect run_on(cast, strict_plan, "--ignore temperature_1")
      == CommandResult { exit_code: 0, stdout: report }
  })
}

test "each stretch on one sensor is listed, across swell and overlapping times" with scenarios {
  with_tool(() => {
    var rows = rows_at(sinking(1, 34), offset_twins)
    for at, edit row in rows {
      if at >= 10 { raise(edit row.pressure, -2) }
      if at <= 3 or 20 <= at <= 22 { row.temperature_2 = none }
      if 5 <= at <= 13 { raise(edit row.salinity_1, -0.4) }
      if at >= 20 { row.salinity_2 = 0 }
    }

    rows[8].pressure = 7
    rows[9].pressure = 7.5
    values = [
      "salinity_2:20:", "salinity_1:5:11", "salinity_1:10:13.5", "temperature_2::3",
      "temperature_2:20:22",
    ]
    report = """
      KEEP THE DROP: 0 dbar lost from 1 to 30 dbar, with 5 allowed
      34 samples: 32 good, 0 suspect, 2 rejected

      Trusted on one sensor alone
        temperature_1  1 to 4 dbar    0 to 3 s    4 samples
        salinity_2     6 to 12 dbar   5 to 13 s   7 samples
        temperature_1  19 to 21 dbar  20 to 22 s  3 samples
        salinity_1     19 to 32 dbar  20 to 33 s  14 samples

      Ship and probe motion
        descent     1 to 32 dbar   0 to 33 s  32 samples
        1 reversal  7 to 7.5 dbar  8 to 9 s   2 samples

      """
    expect run_on(csv_of(rows), strict_plan, "--ignore {values.join(" --ignore ")}")
      == CommandResult { exit_code: 0, stdout: report }
  })
}

test "a sensor that sticks is flat where it's lone" with scenarios {
  with_tool(() => {
    var rows = rows_at(sinking(1, 30), offset_twins)
    for edit row in rows[20..28] { row.temperature_2 = 4.961 }
    report = """
      REPEAT THE DROP: 6 dbar lost from 1 to 30 dbar, with 5 allowed
      30 samples: 25 good, 5 suspect, 0 rejected

      Depths without trustworthy data
        23 to 29 dbar

      Trusted on one sensor alone
        temperature_2  29 to 30 dbar  28 to 29 s  2 samples

      Ship and probe motion
        descent  1 to 30 dbar  0 to 29 s  30 samples

      Could be the sensors or the water
        flat temperature  24 to 28 dbar  23 to 27 s  5 samples  suspect

      """
    expect run_on(csv_of(rows), strict_plan, "--ignore temperature_1:23:")
      == CommandResult { exit_code: 1, stdout: report }
  })
}

test "steps and inversions are confirmed only away from lone samples" with scenarios {
  with_tool(() => {
    var rows = rows_at(sinking(1, 50), offset_twins)
    for at, edit row in rows {
      changes: List<(Int, Fixed)> = [(5, 0.5), (12, -0.042), (22, 0.5), (40, -0.042)]
      salt = changes.filter(change => change.0 <= at).sum(change => change.1)
      raise(edit row.salinity_1, salt)
      raise(edit row.salinity_2, salt)
      if at >= 22 {
        raise(edit row.temperature_1, -0.5)
        raise(edit row.temperature_2, -0.5)
      }

      if at >= 25 { row.salinity_2 = none }
    }

    report = """
      KEEP THE DROP: 10 dbar lost from 1 to 50 dbar, with 10 allowed
      50 samples: 42 good, 8 suspect, 0 rejected

      Depths without trustworthy data
        10 to 15 dbar
        38 to 43 dbar

      Trusted on one sensor alone
        salinity_1  26 to 50 dbar  25 to 49 s  21 samples

      Ship and probe motion
        descent  1 to 50 dbar  0 to 49 s  50 samples

      Could be the sensors or the water
        unconfirmed step in salinity  23 dbar        22 s        1 sample   good
        unconfirmed inversion         39 to 42 dbar  38 to 41 s  4 samples  suspect

      Seen by both sensors, so likely real
        step in salinity         6 dbar         5 s         1 sample   good
        inversion in both pairs  11 to 14 dbar  10 to 13 s  4 samples  suspect
        step in temperature      23 dbar        22 s        1 sample   good

      """
    expect run_on(csv_of(rows), plan(top: 1, bottom: 50, soak: no_soak), "--ignore salinity_2:25:")
      == CommandResult { exit_code: 0, stdout: report }
  })
}

test "a spike just before lone samples is a blip, and a divergence carries on across them"
    with scenarios {
  with_tool(() => {
    var rows = rows_at(sinking(1, 40), offset_twins)
    for at in [3, 10] { raise(edit rows[at].temperature_1, 1) }
    for edit row in rows[22..31] { raise(edit row.salinity_2, 0.1) }
    report = """
      KEEP THE DROP: 4 dbar lost from 1 to 40 dbar, with 10 allowed
      40 samples: 33 good, 1 suspect, 6 rejected

      Depths without trustworthy data
        22 to 26 dbar

      Trusted on one sensor alone
        temperature_2  14 to 16 dbar  13 to 15 s  3 samples
        salinity_1     26 to 29 dbar  25 to 28 s  4 samples

      Ship and probe motion
        descent  1 to 40 dbar  0 to 39 s  40 samples

      Likely sensor faults
        spike in temperature_1  4 dbar         3 s         1 sample   rejected
        diverging salinity      23 to 25 dbar  22 to 24 s  3 samples  rejected
        diverging salinity      30 to 31 dbar  29 to 30 s  2 samples  rejected

      Could be the sensors or the water
        blip in temperature     11 dbar  10 s  1 sample  suspect
        mismatched temperature  11 dbar  10 s  1 sample  suspect

      """
    expect run_on(
      csv_of(rows),
      plan(top: 1, bottom: 40, soak: no_soak),
      "--ignore temperature_1:13:15 --ignore salinity_2:25:28",
    ) == CommandResult { exit_code: 0, stdout: report }
  })
}

test "a lone sensor's glitch that goes the same way as a thermocline is the blip" with scenarios {
  with_tool(() => {
    var rows = thermocline()
    raise(edit rows[15].temperature_1, -0.8)
    report = """
      KEEP THE DROP: 0 dbar lost from 4 to 30 dbar, with 10 allowed
      32 samples: 31 good, 1 suspect, 0 rejected

      Trusted on one sensor alone
        temperature_1  1 to 32 dbar  0 to 31 s  31 samples

      Ship and probe motion
        descent  1 to 32 dbar  0 to 31 s  32 samples

      Could be the sensors or the water
        unconfirmed step in temperature  11 to 15 dbar  10 to 14 s  5 samples  good
        blip in temperature              16 dbar        15 s        1 sample   suspect
        unconfirmed step in temperature  17 to 25 dbar  16 to 24 s  9 samples  good

      """
    options = "--profile profile.csv --ignore temperature_2"
    expect run_on(csv_of(rows), plan(bottom: 30, soak: no_soak), options)
      == CommandResult { exit_code: 0, stdout: report }
    expect profile_depths() == sinking(1, 15) + sinking(17, 32)
  })
}
