// Faults in temperature and salinity, with both twins in use.
import server/scenarios { CommandResult }
import ../fixtures { drifting_water, rows_at, sinking, thermocline, warm }
import ../main { csv_of, no_soak, plan, profile_depths, run_on, with_tool }
import ../samples { Row }

// The first temperature holds still. The second flickers, and is 0.03 off at each glitch.
fn mixed_layer(glitches: [Int]) -> List<Row> {
  var rows = rows_at(sinking(1, 30), drifting_water)
  for at, edit row in rows {
    row.temperature_1 = 5
    row.temperature_2 = if glitches.has(at) { 5.03 } else if at % 2 == 1 { 5.002 } else { 5 }
  }

  rows
}

test "three glitches in one twin don't cost a mixed layer" with scenarios {
  with_tool(() => {
    rows = mixed_layer(glitches: [7, 14, 21])
    report = """
      KEEP THE DROP: 0 dbar lost from 4 to 30 dbar, with 10 allowed
      30 samples: 30 good, 0 suspect, 0 rejected

      Ship and probe motion
        descent  1 to 30 dbar  0 to 29 s  30 samples

      """
    expect run_on(csv_of(rows), plan(bottom: 30), "--grades out.csv")
      == CommandResult { exit_code: 0, stdout: report }
  })
}

test "four glitches in one sensor get its steady twin called frozen" with scenarios {
  with_tool(() => {
    rows = mixed_layer(glitches: [7, 11, 14, 21])
    report = """
      REPEAT THE DROP: no trustworthy data from 4 to 30 dbar
      30 samples: 0 good, 0 suspect, 30 rejected

      Depths without trustworthy data
        4 to 30 dbar

      Ship and probe motion
        descent  1 to 30 dbar  0 to 29 s  30 samples

      Likely sensor faults
        frozen temperature_1  1 to 30 dbar  0 to 29 s  30 samples  rejected

      """
    expect run_on(csv_of(rows), plan(bottom: 30), "--grades out.csv")
      == CommandResult { exit_code: 1, stdout: report }
  })
}

test "a glitch in a thermocline is the blip, and its neighbors are plotted" with scenarios {
  with_tool(() => {
    var rows = thermocline()
    warm(edit rows[15], 0.8)
    report = """
      KEEP THE DROP: 0 dbar lost from 4 to 30 dbar, with 10 allowed
      32 samples: 31 good, 1 suspect, 0 rejected

      Ship and probe motion
        descent  1 to 32 dbar  0 to 31 s  32 samples

      Could be the sensors or the water
        blip in temperature  16 dbar  15 s  1 sample  suspect

      Seen by both sensors, so likely real
        step in temperature  11 to 15 dbar  10 to 14 s  5 samples  good
        step in temperature  17 to 25 dbar  16 to 24 s  9 samples  good

      """
    expect run_on(csv_of(rows), plan(bottom: 30, soak: no_soak), "--profile profile.csv")
      == CommandResult { exit_code: 0, stdout: report }
    expect profile_depths() == sinking(1, 15) + sinking(17, 32)
  })
}
