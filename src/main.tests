// These tests run the real main on a simulated machine.
import server/scenarios { CommandResult, read_file, run_command, write_file }
import ./fixtures { example_limits_json }

const header = "time,pressure,temperature_1,temperature_2,salinity_1,salinity_2"
const short_cast = "{header}\n0,20,1.50,1.5,33,33\n1,21,99,1.5,33,\n"

fn with_tool(scene: fn()) {
  files: [(Str, [u8])] = [("cast.csv", short_cast), ("limits.json", example_limits_json)]
  scenarios.run(main, autostart: false, files: files, scene)
}

fn refusal(message: Str) -> CommandResult {
  CommandResult { exit_code: 2, stderr: "castcheck: {message}\n" }
}

test "every sample is saved with its grade" with scenarios {
  with_tool(() => {
    result = run_command("cast.csv --limits limits.json --grades out.csv")
    expect result.stdout.contains("2 samples: 1 good, 0 suspect, 1 rejected\n")
    expect read_file("out.csv") == """
      {header},phase,grade,flags
      0,20,1.5,1.5,33,33,descent,good,
      1,21,99,1.5,33,,unknown,rejected,out-of-range temperature_1; missing salinity_2

      """
  })
}

test "the grades never replace an input" with scenarios {
  with_tool(() => {
    for input in ["cast.csv", "./cast.csv", "limits.json"] {
      expect run_command("cast.csv --limits limits.json --grades {input}")
        == refusal("--grades names one of the input files")
    }

    expect read_file("cast.csv") == short_cast
    expect read_file("limits.json") == example_limits_json
  })
}

test "input that can't be used ends with 2, and says where" with scenarios {
  with_tool(() => {
    expect run_command("x --limits limits.json") == refusal("x: no such file or folder")
    expect run_command("cast.csv").exit_code == 2

    write_file("late.csv", "{short_cast}0,22,1,1,33,33\n")
    expect run_command("late.csv --limits limits.json")
      == refusal("late.csv: line 4: the time isn't later than the one before it")

    write_file("cut.csv", "{short_cast}2,22,1")
    expect run_command("cut.csv --limits limits.json")
      == refusal("cut.csv: a row has a different number of cells than the header, on line 4")

    write_file("bad.json", example_limits_json.replace(`"span": 3`, `"span": -3`))
    expect run_command("cast.csv --limits bad.json")
      == refusal(`bad.json: "density.span": can't be negative`)
  })
}

test "grades that can't be saved end with 3" with scenarios {
  with_tool(() => {
    expect run_command("cast.csv --limits limits.json --grades nowhere/out.csv").exit_code == 3
  })
}
