// Shifts, spikes and freezes in the pressure.
import server/scenarios { CommandResult }
import ../fixtures { drifting_water, layered_water, raise, rows_at, sinking, varied_water, warm }
import ../main { csv_of, no_soak, plan, profile_depths, run_on, with_tool }
import ../samples { Fixed }

test "a pressure that's 6 dbar too deep for 30 s gets the drop repeated" with scenarios {
  with_tool(() => {
    rows = rows_at(sinking(1, 20) + sinking(27, 56) + sinking(51, 70), drifting_water)
    report = """
      REPEAT THE DROP: 31 dbar lost from 4 to 70 dbar, with 10 allowed
      70 samples: 40 good, 0 suspect, 30 rejected

      Depths without trustworthy data
        20 to 51 dbar

      Ship and probe motion
        descent  1 to 70 dbar  0 to 69 s  40 samples

      Likely sensor faults
        shifted pressure  depth unknown  20 to 49 s  30 samples  rejected

      """
    expect run_on(csv_of(rows), plan(bottom: 70), "--grades out.csv")
      == CommandResult { exit_code: 1, stdout: report }
  })
}

test "a shift that never ends costs the rest of the cast" with scenarios {
  with_tool(() => {
    rows = rows_at(sinking(1, 30) + sinking(25, 54), drifting_water)
    report = """
      REPEAT THE DROP: 20 dbar lost from 4 to 50 dbar, with 10 allowed
      60 samples: 30 good, 0 suspect, 30 rejected

      Depths without trustworthy data
        30 to 50 dbar

      Ship and probe motion
        descent  1 to 30 dbar  0 to 29 s  30 samples

      Likely sensor faults
        shifted pressure  depth unknown  30 to 59 s  30 samples  rejected

      """
    expect run_on(csv_of(rows), plan(bottom: 50), "--grades out.csv")
      == CommandResult { exit_code: 1, stdout: report }
  })
}

test "the shortest shift needn't cost the drop" with scenarios {
  with_tool(() => {
    rows = rows_at(sinking(1, 20) + sinking(27, 30) + sinking(25, 40), drifting_water)
    report = """
      KEEP THE DROP: 5 dbar lost from 4 to 40 dbar, with 10 allowed
      40 samples: 36 good, 0 suspect, 4 rejected

      Depths without trustworthy data
        20 to 25 dbar

      Ship and probe motion
        descent  1 to 40 dbar  0 to 39 s  36 samples

      Likely sensor faults
        shifted pressure  depth unknown  20 to 23 s  4 samples  rejected

      """
    expect run_on(csv_of(rows), plan(bottom: 40), "--grades out.csv")
      == CommandResult { exit_code: 0, stdout: report }
  })
}

test "a false pressure that opens the file doesn't cost a sound drop" with scenarios {
  with_tool(() => {
    rows = rows_at(List.filled(4, Fixed(900)) + sinking(1, 30), drifting_water)
    report = """
      KEEP THE DROP: 0 dbar lost from 4 to 30 dbar, with 10 allowed
      34 samples: 30 good, 0 suspect, 4 rejected

      Ship and probe motion
        descent  1 to 30 dbar  4 to 33 s  30 samples

      Likely sensor faults
        shifted pressure  depth unknown  0 to 3 s  4 samples  rejected

      """
    expect run_on(csv_of(rows), plan(bottom: 30), "--grades out.csv")
      == CommandResult { exit_code: 0, stdout: report }
  })
}

test "pressure spikes and a freeze aren't shifts" with scenarios {
  with_tool(() => {
    spiky = sinking(1, 16) + sinking(23, 25) + sinking(20, 26) + [30.5] + sinking(28, 35)
    rows = rows_at(spiky + List.filled(8, Fixed(36)) + sinking(44, 50), drifting_water)
    report = """
      REPEAT THE DROP: 13 dbar lost from 4 to 50 dbar, with 10 allowed
      50 samples: 38 good, 0 suspect, 12 rejected

      Depths without trustworthy data
        16 to 20 dbar
        35 to 44 dbar

      Ship and probe motion
        descent  1 to 50 dbar  0 to 49 s  38 samples

      Likely sensor faults
        spike in pressure  depth unknown  16 to 18 s  3 samples  rejected
        spike in pressure  depth unknown  26 s        1 sample   rejected
        frozen pressure    depth unknown  35 to 42 s  8 samples  rejected

      """
    expect run_on(csv_of(rows), plan(bottom: 50), "--grades out.csv")
      == CommandResult { exit_code: 1, stdout: report }
  })
}

test "a pressure jump of just the allowed spacing isn't a shift" with scenarios {
  with_tool(() => {
    pressures = (sinking(2, 34) + sinking(40, 54)).map(halves => halves.div(2, :down))
    rows = rows_at(pressures, drifting_water, seconds_apart: 0.5)
    report = """
      KEEP THE DROP: 3.5 dbar lost from 4 to 26 dbar, with 10 allowed
      48 samples: 47 good, 0 suspect, 1 rejected

      Depths without trustworthy data
        17 to 20.5 dbar

      Ship and probe motion
        descent  1 to 27 dbar  0 to 23.5 s  47 samples

      Likely sensor faults
        spike in pressure  depth unknown  16.5 s  1 sample  rejected

      """
    expect run_on(csv_of(rows), plan(bottom: 26), "--grades out.csv")
      == CommandResult { exit_code: 0, stdout: report }
  })
}

test "six wild pressures in the soak are six spikes, though one is within reach" with scenarios {
  with_tool(() => {
    var rows =
      rows_at(List.filled(30, Fixed(10)) + sinking(2, 9).reversed() + sinking(3, 40), layered_water)
    for at, wild in [900, 300, 700, 25, 800, 400] { rows[10 + at].pressure = Fixed(wild) }
    report = """
      KEEP THE DROP: 0 dbar lost from 4 to 40 dbar, with 10 allowed
      76 samples: 39 good, 0 suspect, 37 rejected

      Ship and probe motion
        soak     3 to 10 dbar  0 to 36 s   31 samples
        descent  2 to 40 dbar  37 to 75 s  39 samples

      Likely sensor faults
        spike in pressure  depth unknown  10 to 15 s  6 samples  rejected

      """
    expect run_on(csv_of(rows), plan(bottom: 40), "--grades out.csv")
      == CommandResult { exit_code: 0, stdout: report }
  })
}

test "a burst on the way up adds no depth to the profile" with scenarios {
  with_tool(() => {
    var rows = rows_at(sinking(1, 40) + sinking(15, 39).reversed(), layered_water)
    for at, wild in [900, 300, 700, 500, 800, 55, 600, 400] { rows[45 + at].pressure = Fixed(wild) }
    report = """
      KEEP THE DROP: 0 dbar lost from 4 to 40 dbar, with 10 allowed
      65 samples: 40 good, 0 suspect, 25 rejected

      Ship and probe motion
        descent  1 to 40 dbar   0 to 39 s   40 samples
        ascent   15 to 39 dbar  40 to 64 s  17 samples

      Likely sensor faults
        spike in pressure  depth unknown  45 to 52 s  8 samples  rejected

      """
    expect run_on(csv_of(rows), plan(bottom: 40, soak: no_soak), "--profile profile.csv")
      == CommandResult { exit_code: 0, stdout: report }
    expect profile_depths() == sinking(1, 40)
  })
}

test "a pressure spike toward the surface, just after a dropout, is one spike" with scenarios {
  with_tool(() => {
    var rows = rows_at(sinking(1, 45), layered_water)
    for edit row in rows[20..26] { row.salinity_2 = none }
    rows[26].pressure = 13
    report = """
      KEEP THE DROP: 8 dbar lost from 4 to 45 dbar, with 10 allowed
      45 samples: 38 good, 0 suspect, 7 rejected

      Depths without trustworthy data
        20 to 28 dbar

      Ship and probe motion
        descent  1 to 45 dbar  0 to 44 s  38 samples

      Likely sensor faults
        missing salinity_2  21 to 26 dbar  20 to 25 s  6 samples  rejected
        spike in pressure   depth unknown  26 s        1 sample   rejected

      """
    expect run_on(csv_of(rows), plan(bottom: 45)) == CommandResult { exit_code: 0, stdout: report }
  })
}

test "a pressure that sticks for good is frozen, since the water goes on changing" with scenarios {
  with_tool(() => {
    var rows = rows_at(sinking(1, 34), varied_water)
    for count, edit row in rows[21..] {
      row.pressure = 22
      warm(edit row, Fixed(-0.03) * count)
    }

    report = """
      KEEP THE DROP: 9 dbar lost from 4 to 30 dbar, with 10 allowed
      34 samples: 21 good, 0 suspect, 13 rejected

      Depths without trustworthy data
        21 to 30 dbar

      Ship and probe motion
        descent  1 to 21 dbar  0 to 20 s  21 samples

      Likely sensor faults
        frozen pressure  depth unknown  21 to 33 s  13 samples  rejected

      """
    expect run_on(csv_of(rows), plan(bottom: 30)) == CommandResult { exit_code: 0, stdout: report }
  })
}

test "a sound pressure inside a burst is kept, and a wide spike after it is found" with scenarios {
  with_tool(() => {
    var rows = rows_at(sinking(1, 45), varied_water)
    for at, burst in [900, 300, 20, 700, 500] { rows[17 + at].pressure = Fixed(burst) }
    for edit row in rows[31..34] { raise(edit row.pressure, -6) }
    report = """
      KEEP THE DROP: 4 dbar lost from 4 to 45 dbar, with 10 allowed
      45 samples: 38 good, 0 suspect, 7 rejected

      Depths without trustworthy data
        31 to 35 dbar

      Ship and probe motion
        descent  1 to 45 dbar  0 to 44 s  38 samples

      Likely sensor faults
        spike in pressure  depth unknown  17 to 18 s  2 samples  rejected
        spike in pressure  depth unknown  20 to 21 s  2 samples  rejected
        spike in pressure  depth unknown  31 to 33 s  3 samples  rejected

      """
    expect run_on(csv_of(rows), plan(bottom: 45)) == CommandResult { exit_code: 0, stdout: report }
  })
}
