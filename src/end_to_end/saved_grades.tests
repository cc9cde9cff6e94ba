// Saving the grades, with --grades.
import server/scenarios { read_file, run_command }
import ../fixtures { drifting_water, example_limits_json, rows_at, sinking }
import ../main { csv_of, header, plan, refusal, run_on, short_cast, with_tool }

test "every sample is saved with its grade" with scenarios {
  with_tool(() => {
    result = run_command("cast.csv --limits limits.json --grades out.csv")
    expect result.stdout.contains("2 samples: 1 good, 0 suspect, 1 rejected\n")
    expect read_file("out.csv") == """
      {header},phase,grade,flags
      0,20,1.5,1.5,33,33,descent,good,
      1,21,99,1.5,33,,unknown,rejected,out-of-range temperature_1; missing salinity_2

      """
  })
}

test "a shifted sample is saved with that flag, and no phase" with scenarios {
  with_tool(() => {
    _ = run_on(
      csv_of(rows_at(sinking(1, 20) + sinking(27, 30), drifting_water)),
      plan(bottom: 30),
      "--grades out.csv",
    )
    saved = read_file("out.csv") else panic("the grades were saved")
    expect saved.lines()[21] == "20,27,4.98,4.98,33.02,33.02,unknown,rejected,shifted pressure"
  })
}

test "the grades never replace an input" with scenarios {
  with_tool(() => {
    for input in ["cast.csv", "./cast.csv", "limits.json"] {
      expect run_command("cast.csv --limits limits.json --grades {input}")
        == refusal("--grades names one of the input files")
    }

    expect read_file("cast.csv") == short_cast
    expect read_file("limits.json") == example_limits_json
  })
}

test "grades that can't be saved end with 3" with scenarios {
  with_tool(() => {
    expect run_command("cast.csv --limits limits.json --grades nowhere/out.csv").exit_code == 3
  })
}
