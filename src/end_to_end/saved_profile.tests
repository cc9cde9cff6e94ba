// Saving the profile, with --profile.
import server/scenarios { CommandResult, read_file, run_command, write_file }
import ../fixtures { offset_twins, rows_at, sinking }
import ../main { csv_of, header, no_soak, plan, refusal, run_on, with_tool }
import ../samples { Row }

const profile_header = "pressure,temperature_1,temperature_2,salinity_1,salinity_2,samples"

// It has a tie at 1.5 dbar, a reversal at 2 and a mismatch at 3.
const cold_cast = """
  {header}
  0,1,-1.5,-1.498,33,33.002
  1,1.4,-1.5001,-1.499,33.0001,33.004
  2,1.5,-1.51,-1.508,33.01,33.012
  3,2.2,-1.52,-1.519,33.02,33.022
  4,2,-1.4,-1.4,32.9,32.9
  5,2.4,-1.54,-1.538,33.03,33.034
  6,3,-1.55,-1.548,33.04,33.14
  7,4,-1.56,-1.558,33.05,33.052

  """

const shallow_plan = plan(top: 1, bottom: 4, max_lost: 5, soak: no_soak)

test "the profile has the good samples' means at each decibar, and can be saved again"
    with scenarios {
  with_tool(() => {
    report = """
      KEEP THE DROP: 0 dbar lost from 1 to 4 dbar, with 5 allowed
      8 samples: 6 good, 1 suspect, 1 rejected

      Ship and probe motion
        descent     1 to 4 dbar  0 to 7 s  7 samples
        1 reversal  2 dbar       4 s       1 sample

      Could be the sensors or the water
        mismatched salinity  3 dbar  6 s  1 sample  suspect

      """
    for _ in 0..2 {
      expect run_on(cold_cast, shallow_plan, "--profile profile.csv")
        == CommandResult { exit_code: 0, stdout: report }
      expect read_file("profile.csv") == """
        {profile_header}
        1,-1.5001,-1.4985,33.0001,33.003,2
        2,-1.5233,-1.5217,33.02,33.0227,3
        4,-1.56,-1.558,33.05,33.052,1

        """
    }
  })
}

test "a drop that's to be repeated has its profile saved, beyond the plan too" with scenarios {
  with_tool(() => {
    var rows = rows_at(sinking(1, 16), offset_twins)
    for edit row in rows[4..12] { row.salinity_2 = none }
    supplied = plan(top: 2, bottom: 15, max_lost: 5, soak: no_soak)
    report = """
      REPEAT THE DROP: 9 dbar lost from 2 to 15 dbar, with 5 allowed
      16 samples: 8 good, 0 suspect, 8 rejected

      Depths without trustworthy data
        4 to 13 dbar

      Ship and probe motion
        descent  1 to 16 dbar  0 to 15 s  8 samples

      Likely sensor faults
        missing salinity_2  5 to 12 dbar  4 to 11 s  8 samples  rejected

      """
    for options in ["--profile profile.csv --grades grades.csv", "--grades alone.csv"] {
      expect run_on(csv_of(rows), supplied, options)
        == CommandResult { exit_code: 1, stdout: report }
    }

    expect read_file("grades.csv") is some(grades) and read_file("alone.csv") == grades
    expect read_file("profile.csv") == """
      {profile_header}
      1,5,5.001,33,33.001,1
      2,4.998,4.999,33.002,33.003,1
      3,4.996,4.997,33.004,33.005,1
      4,4.994,4.995,33.006,33.007,1
      13,4.976,4.977,33.024,33.025,1
      14,4.974,4.975,33.026,33.027,1
      15,4.972,4.973,33.028,33.029,1
      16,4.97,4.971,33.03,33.031,1

      """
  })
}

test "with no good sample, the header alone replaces an old profile" with scenarios {
  with_tool(() => {
    rows = rows_at(sinking(1, 3), offset_twins).map(row => Row { ..row, salinity_2: none })
    write_file("profile.csv", "{profile_header}\n1,5,5,33,33,1\n")
    report = """
      REPEAT THE DROP: no trustworthy data from 1 to 4 dbar
      3 samples: 0 good, 0 suspect, 3 rejected

      Likely sensor faults
        missing salinity_2  1 to 3 dbar  0 to 2 s  3 samples  rejected

      """
    expect run_on(csv_of(rows), shallow_plan, "--profile profile.csv")
      == CommandResult { exit_code: 1, stdout: report }
    expect read_file("profile.csv") == "{profile_header}\n"
  })
}

test "neither an ignored reading nor its stand-in is in the profile" with scenarios {
  with_tool(() => {
    ignored = "--ignore salinity_2 --ignore temperature_1::2"
    expect run_on(cold_cast, shallow_plan, "--profile profile.csv {ignored}").exit_code == 0
    expect read_file("profile.csv") == """
      {profile_header}
      1,,-1.4985,33.0001,,2
      2,-1.53,-1.5217,33.02,,3
      3,-1.55,-1.548,33.04,,1
      4,-1.56,-1.558,33.05,,1

      """
  })
}

test "the profile never replaces an input" with scenarios {
  with_tool(() => {
    for input in ["drop.csv", "./drop.csv", "plan.json"] {
      expect run_on(cold_cast, shallow_plan, "--profile {input}")
        == refusal("--profile names one of the input files")
      expect read_file("drop.csv") == cold_cast
      expect run_command("drop.csv --limits plan.json").exit_code == 0
    }
  })
}

test "the profile never replaces the grades, whether or not their file is new" with scenarios {
  name = each("out.csv", "./out.csv")
  with_tool(() => {
    _ = run_on(cold_cast, shallow_plan, "--grades alone.csv")
    for _ in 0..2 {
      expect run_on(cold_cast, shallow_plan, "--grades out.csv --profile {name}")
        == refusal("--profile names the same file as --grades")
      expect read_file("out.csv") is some(grades) and read_file("alone.csv") == grades
    }
  })
}

test "a profile that can't be saved ends with 3, and the grades are still saved" with scenarios {
  with_tool(() => {
    message = "castcheck: the profile wasn't saved: nowhere/profile.csv: no such file or folder\n"
    for grades in ["", " --grades out.csv"] {
      expect run_on(cold_cast, shallow_plan, "--profile nowhere/profile.csv{grades}")
        == CommandResult { exit_code: 3, stderr: message }
    }

    expect read_file("out.csv") is not none
  })
}

test "if the grades aren't saved, the message says that the profile wasn't either" with scenarios {
  with_tool(() => {
    expect run_on(cold_cast, shallow_plan, "--grades drop.csv --profile drop.csv")
      == refusal("--grades names one of the input files; the profile wasn't saved either")

    result = run_on(cold_cast, shallow_plan, "--grades nowhere/out.csv --profile profile.csv")
    expect result.exit_code == 3 and result.stdout == ""
    expect result.stderr.ends_with("; the profile wasn't saved either\n")
    expect read_file("profile.csv") is none
  })
}
