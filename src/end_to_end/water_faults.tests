// Faults in temperature and salinity, with both twins in use.
import server/scenarios { CommandResult }
import ../fixtures { drifting_water, raise, rows_at, sinking, thermocline, varied_water, warm }
import ../main { csv_of, no_soak, plan, profile_depths, run_on, with_tool }
import ../samples { Fixed, Row }

// The first temperature holds still. The second flickers, and is 0.03 off at each glitch.
fn mixed_layer(glitches: [Int]) -> List<Row> {
  var rows = rows_at(sinking(1, 30), drifting_water)
  for at, edit row in rows {
    row.temperature_1 = 5
    row.temperature_2 = if glitches.has(at) { 5.03 } else if at % 2 == 1 { 5.002 } else { 5 }
  }

  rows
}

test "three glitches in one twin don't cost a mixed layer" with scenarios {
  with_tool(() => {
    rows = mixed_layer(glitches: [7, 14, 21])
    report = """
      KEEP THE DROP: 0 dbar lost from 4 to 30 dbar, with 10 allowed
      30 samples: 30 good, 0 suspect, 0 rejected

      Ship and probe motion
        descent  1 to 30 dbar  0 to 29 s  30 samples

      """
    expect run_on(csv_of(rows), plan(bottom: 30), "--grades out.csv")
      == CommandResult { exit_code: 0, stdout: report }
  })
}

test "four glitches in one sensor get its steady twin called frozen" with scenarios {
  with_tool(() => {
    rows = mixed_layer(glitches: [7, 11, 14, 21])
    report = """
      REPEAT THE DROP: no trustworthy data from 4 to 30 dbar
      30 samples: 0 good, 0 suspect, 30 rejected

      Depths without trustworthy data
        4 to 30 dbar

      Ship and probe motion
        descent  1 to 30 dbar  0 to 29 s  30 samples

      Likely sensor faults
        frozen temperature_1  1 to 30 dbar  0 to 29 s  30 samples  rejected

      """
    expect run_on(csv_of(rows), plan(bottom: 30), "--grades out.csv")
      == CommandResult { exit_code: 1, stdout: report }
  })
}

test "a glitch in a thermocline is the blip, and its neighbors are plotted" with scenarios {
  with_tool(() => {
    var rows = thermocline()
    warm(edit rows[15], 0.8)
    report = """
      KEEP THE DROP: 0 dbar lost from 4 to 30 dbar, with 10 allowed
      32 samples: 31 good, 1 suspect, 0 rejected

      Ship and probe motion
        descent  1 to 32 dbar  0 to 31 s  32 samples

      Could be the sensors or the water
        blip in temperature  16 dbar  15 s  1 sample  suspect

      Seen by both sensors, so likely real
        step in temperature  11 to 15 dbar  10 to 14 s  5 samples  good
        step in temperature  17 to 25 dbar  16 to 24 s  9 samples  good

      """
    expect run_on(csv_of(rows), plan(bottom: 30, soak: no_soak), "--profile profile.csv")
      == CommandResult { exit_code: 0, stdout: report }
    expect profile_depths() == sinking(1, 15) + sinking(17, 32)
  })
}

test "one pair's inversion and a flat pair are suspect, and can cost the drop" with scenarios {
  with_tool(() => {
    var rows = rows_at(sinking(1, 36), varied_water)
    raise(edit rows[9].salinity_2, 0.044)
    for edit row in rows[20..28] {
      row = Row { ..row, temperature_1: 4.977, temperature_2: 4.979 }
    }

    report = """
      REPEAT THE DROP: 14 dbar lost from 4 to 35 dbar, with 10 allowed
      36 samples: 24 good, 12 suspect, 0 rejected

      Depths without trustworthy data
        9 to 14 dbar
        20 to 29 dbar

      Ship and probe motion
        descent  1 to 36 dbar  0 to 35 s  36 samples

      Could be the sensors or the water
        inversion in the second pair only  10 to 13 dbar  9 to 12 s   4 samples  suspect
        flat temperature                   21 to 28 dbar  20 to 27 s  8 samples  suspect

      """
    expect run_on(csv_of(rows), plan(bottom: 35)) == CommandResult { exit_code: 1, stdout: report }
  })
}

test "a wide blip and a spike are both found in a salinity gradient" with scenarios {
  with_tool(() => {
    var rows = rows_at(sinking(1, 34), varied_water)
    for at, edit row in rows {
      glitch: Fixed = if at is 12 | 13 { -1 } else { 0 }
      salt = Fixed(0.25) * (at - 7).clamp(0, 18) + glitch
      raise(edit row.salinity_1, salt)
      raise(edit row.salinity_2, salt)
    }

    raise(edit rows[20].salinity_2, 2)
    report = """
      KEEP THE DROP: 0 dbar lost from 4 to 30 dbar, with 10 allowed
      34 samples: 31 good, 2 suspect, 1 rejected

      Ship and probe motion
        descent  1 to 34 dbar  0 to 33 s  34 samples

      Likely sensor faults
        spike in salinity_2  21 dbar  20 s  1 sample  rejected

      Could be the sensors or the water
        blip in salinity  13 to 14 dbar  12 to 13 s  2 samples  suspect

      Seen by both sensors, so likely real
        step in salinity  9 to 12 dbar   8 to 11 s   4 samples  good
        step in salinity  15 to 20 dbar  14 to 19 s  6 samples  good
        step in salinity  22 to 26 dbar  21 to 25 s  5 samples  good

      """
    expect run_on(csv_of(rows), plan(bottom: 30)) == CommandResult { exit_code: 0, stdout: report }
  })
}
