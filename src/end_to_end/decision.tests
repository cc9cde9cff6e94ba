// The decision, and the lines of the report.
import server/scenarios { CommandResult, run_command, write_file }
import ../fixtures { layered_water, raise, rows_at, sinking, varied_water, warm }
import ../main {
  csv_of, example_cast, example_report, header, no_soak, plan, run_on, with_remarks, with_tool,
}
import ../samples { Fixed }

test "the example has one of each fault, and has to be repeated" with scenarios {
  with_tool(() => {
    write_file("example.csv", example_cast)
    expect run_command("example.csv --limits limits.json")
      == CommandResult { exit_code: 1, stdout: example_report }
  })
}

test "a drop is kept if its gaps are allowed, and they're still listed" with scenarios {
  with_tool(() => {
    result = run_on(example_cast, plan(max_lost: 36))
    expect result.exit_code == 0
    expect result.stdout.starts_with(
      "KEEP THE DROP: 35.92 dbar lost from 4 to 200 dbar, with 36 allowed\n"
    )
    expect result.stdout.lines()[1..] == example_report.lines()[1..]
  })
}

test "a sensor that's dead throughout leaves nothing, and is named" with scenarios {
  with_tool(() => {
    write_file("dead.csv", "{header}\n0,20,1,,33,33\n1,21,1,,33,33\n")
    report = """
      REPEAT THE DROP: no trustworthy data from 4 to 200 dbar
      2 samples: 0 good, 0 suspect, 2 rejected

      Depths without trustworthy data
        4 to 200 dbar

      Likely sensor faults
        missing temperature_2  20 to 21 dbar  0 to 1 s  2 samples  rejected

      """
    expect run_command("dead.csv --limits limits.json")
      == CommandResult { exit_code: 1, stdout: report }
  })
}

test "a finding's line ends with its samples' final grades" with scenarios {
  with_tool(() => {
    var rows = rows_at(sinking(1, 50), layered_water)
    for at, edit row in rows {
      fresher: Fixed = if at < 7 { 0 } else if at < 25 { -0.5 } else { -0.56 }
      raise(edit row.salinity_1, fresher)
      raise(edit row.salinity_2, fresher)
      warm(edit row, Fixed(-0.3) * (at - 18).clamp(0, 6))
    }

    for edit row in rows[35..41] { raise(edit row.salinity_2, 0.1) }
    warm(edit rows[37], 1)
    cast = with_remarks(csv_of(rows), [(4, `"ice, 12"" thick"`)])
    report = """
      REPEAT THE DROP: 20 dbar lost from 4 to 50 dbar, with 10 allowed
      50 samples: 33 good, 11 suspect, 6 rejected

      Depths without trustworthy data
        4 to 11 dbar
        23 to 29 dbar
        35 to 42 dbar

      Ship and probe motion
        descent  1 to 50 dbar  0 to 49 s  50 samples

      Likely sensor faults
        diverging salinity  36 to 41 dbar  35 to 40 s  6 samples  rejected

      Could be the sensors or the water
        blip in temperature  38 dbar  37 s  1 sample  rejected

      Seen by both sensors, so likely real
        inversion in both pairs  5 to 10 dbar   4 to 9 s    6 samples  suspect
        step in salinity         8 dbar         7 s         1 sample   suspect
        step in temperature      20 to 25 dbar  19 to 24 s  6 samples  good and suspect
        inversion in both pairs  24 to 28 dbar  23 to 27 s  5 samples  suspect

      """
    expect run_on(cast, plan(bottom: 50, soak: no_soak))
      == CommandResult { exit_code: 1, stdout: report }
  })
}

test "a cast that never leaves the soak zone is all soak, and has to be repeated" with scenarios {
  with_tool(() => {
    rows = rows_at([1, 4, 7, 10, 12, 15, 12, 9, 6, 3], varied_water)
    report = """
      REPEAT THE DROP: no trustworthy data from 4 to 30 dbar
      10 samples: 0 good, 0 suspect, 10 rejected

      Depths without trustworthy data
        4 to 30 dbar

      Ship and probe motion
        soak  1 to 15 dbar  0 to 9 s  10 samples

      """
    expect run_on(csv_of(rows), plan(bottom: 30)) == CommandResult { exit_code: 1, stdout: report }
  })
}
