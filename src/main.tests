// These tests run the real main on a simulated machine.
import server/scenarios { CommandResult, read_file, run_command, write_file }
import ./fixtures { example_limits_json }

const header = "time,pressure,temperature_1,temperature_2,salinity_1,salinity_2"
const short_cast = "{header}\n0,20,1.50,1.5,33,33\n1,21,99,1.5,33,\n"
const example_cast: Str = embed "../examples/cast.csv"
const example_report: Str = embed "../examples/report.txt"

fn with_tool(scene: fn()) {
  files: [(Str, [u8])] = [("cast.csv", short_cast), ("limits.json", example_limits_json)]
  scenarios.run(main, autostart: false, files: files, scene)
}

fn refusal(message: Str) -> CommandResult {
  CommandResult { exit_code: 2, stderr: "castcheck: {message}\n" }
}

test "the example has one of each fault, and has to be repeated" with scenarios {
  with_tool(() => {
    write_file("example.csv", example_cast)
    expect run_command("example.csv --limits limits.json")
      == CommandResult { exit_code: 1, stdout: example_report }
  })
}

test "a drop is kept if its gaps are allowed, and they're still listed" with scenarios {
  with_tool(() => {
    write_file("example.csv", example_cast)
    write_file("loose.json", example_limits_json.replace(`"max_lost": 10`, `"max_lost": 36`))
    result = run_command("example.csv --limits loose.json")
    expect result.exit_code == 0
    expect result.stdout.starts_with(
      "KEEP THE DROP: 35.92 dbar lost from 4 to 200 dbar, with 36 allowed\n"
    )
    expect result.stdout.lines()[1..] == example_report.lines()[1..]
  })
}

test "a sensor that's dead throughout leaves nothing, and is named" with scenarios {
  with_tool(() => {
    write_file("dead.csv", "{header}\n0,20,1,,33,33\n1,21,1,,33,33\n")
    report = """
      REPEAT THE DROP: no trustworthy data from 4 to 200 dbar
      2 samples: 0 good, 0 suspect, 2 rejected

      Depths without trustworthy data
        4 to 200 dbar

      Likely sensor faults
        missing temperature_2  20 to 21 dbar  0 to 1 s  2 samples  rejected

      """
    expect run_command("dead.csv --limits limits.json")
      == CommandResult { exit_code: 1, stdout: report }
  })
}

test "every sample is saved with its grade" with scenarios {
  with_tool(() => {
    result = run_command("cast.csv --limits limits.json --grades out.csv")
    expect result.stdout.contains("2 samples: 1 good, 0 suspect, 1 rejected\n")
    expect read_file("out.csv") == """
      {header},phase,grade,flags
      0,20,1.5,1.5,33,33,descent,good,
      1,21,99,1.5,33,,unknown,rejected,out-of-range temperature_1; missing salinity_2

      """
  })
}

test "a byte that isn't UTF-8 costs a reading at most, and never the cast" with scenarios {
  with_tool(() => {
    degree: [u8] = [0xB0]  // This is the sign for degrees in Latin-1.
    write_file("old.csv", concat([
      "{header},air ",
      degree,
      "C\n0,20,1,1,33,33,-9",
      degree,
      "\n1,21,1",
      degree,
      "5,1,33,33,\n",
    ]))
    expect run_command("old.csv --limits limits.json --grades out.csv").exit_code == 1
    expect read_file("out.csv") == """
      {header},phase,grade,flags
      0,20,1,1,33,33,descent,good,
      1,21,,1,33,33,unknown,rejected,missing temperature_1

      """
  })
}

test "either file may begin with a byte-order mark" with scenarios {
  with_tool(() => {
    mark: [u8] = [0xEF, 0xBB, 0xBF]
    write_file("marked.csv", concat([mark, example_cast]))
    write_file("marked.json", concat([mark, example_limits_json]))
    expect run_command("marked.csv --limits marked.json")
      == CommandResult { exit_code: 1, stdout: example_report }
  })
}

test "the grades never replace an input" with scenarios {
  with_tool(() => {
    for input in ["cast.csv", "./cast.csv", "limits.json"] {
      expect run_command("cast.csv --limits limits.json --grades {input}")
        == refusal("--grades names one of the input files")
    }

    expect read_file("cast.csv") == short_cast
    expect read_file("limits.json") == example_limits_json
  })
}

test "input that can't be used ends with 2, and says where" with scenarios {
  with_tool(() => {
    expect run_command("x --limits limits.json") == refusal("x: no such file or folder")
    expect run_command("cast.csv").exit_code == 2

    write_file("late.csv", "{short_cast}0,22,1,1,33,33\n")
    expect run_command("late.csv --limits limits.json")
      == refusal("late.csv: line 4: the time isn't later than the one before it")

    write_file("soon.csv", "{short_cast}soon,22,1,1,33,33\n")
    expect run_command("soon.csv --limits limits.json")
      == refusal("soon.csv: line 4: the time isn't a number of seconds")

    write_file("bare.csv", "{header}\n")
    expect run_command("bare.csv --limits limits.json") == refusal("bare.csv: there are no samples")

    write_file("thin.csv", "time\n0\n")
    expect run_command("thin.csv --limits limits.json")
      == refusal("thin.csv: there's no column named pressure")

    write_file("cut.csv", "{short_cast}2,22,1")
    expect run_command("cut.csv --limits limits.json")
      == refusal("cut.csv: a row has a different number of cells than the header, on line 4")

    write_file("bad.json", example_limits_json.replace(`"span": 3`, `"span": -3`))
    expect run_command("cast.csv --limits bad.json")
      == refusal(`bad.json: "density.span": can't be negative`)
  })
}

test "grades that can't be saved end with 3" with scenarios {
  with_tool(() => {
    expect run_command("cast.csv --limits limits.json --grades nowhere/out.csv").exit_code == 3
  })
}
