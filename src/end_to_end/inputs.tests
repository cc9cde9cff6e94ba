// Reading the cast and the limits, and refusing those that can't be used.
import json
import server/scenarios { CommandResult, read_file, run_command, write_file }
import ../fixtures {
  example_limits_json, layered_water, replace_once, rows_at, sinking, varied_water,
}
import ../main {
  csv_of, example_cast, example_report, header, no_soak, plan, refusal, run_on, short_cast,
  with_remarks, with_tool,
}
import ../samples { Fixed }

test "a byte that isn't UTF-8 costs a reading at most, and never the cast" with scenarios {
  with_tool(() => {
    degree: [u8] = [0xB0]  // This is the sign for degrees in Latin-1.
    write_file("old.csv", concat([
      "{header},air ",
      degree,
      "C\n0,20,1,1,33,33,-9",
      degree,
      "\n1,21,1",
      degree,
      "5,1,33,33,\n",
    ]))
    expect run_command("old.csv --limits limits.json --grades out.csv").exit_code == 1
    expect read_file("out.csv") == """
      {header},phase,grade,flags
      0,20,1,1,33,33,descent,good,
      1,21,,1,33,33,unknown,rejected,missing temperature_1

      """
  })
}

test "either file may begin with a byte-order mark" with scenarios {
  with_tool(() => {
    mark: [u8] = [0xEF, 0xBB, 0xBF]
    write_file("marked.csv", concat([mark, example_cast]))
    write_file("marked.json", concat([mark, example_limits_json]))
    expect run_command("marked.csv --limits marked.json")
      == CommandResult { exit_code: 1, stdout: example_report }
  })
}

test "input that can't be used ends with 2, and says where" with scenarios {
  with_tool(() => {
    expect run_command("x --limits limits.json") == refusal("x: no such file or folder")
    expect run_command("cast.csv").exit_code == 2

    write_file("late.csv", "{short_cast}0,22,1,1,33,33\n")
    expect run_command("late.csv --limits limits.json")
      == refusal("late.csv: line 4: the time isn't later than the one before it")

    write_file("soon.csv", "{short_cast}soon,22,1,1,33,33\n")
    expect run_command("soon.csv --limits limits.json")
      == refusal("soon.csv: line 4: the time isn't a number of seconds")

    write_file("bare.csv", "{header}\n")
    expect run_command("bare.csv --limits limits.json") == refusal("bare.csv: there are no samples")

    write_file("thin.csv", "time\n0\n")
    expect run_command("thin.csv --limits limits.json")
      == refusal("thin.csv: there's no column named pressure")

    write_file("cut.csv", "{short_cast}2,22,1")
    expect run_command("cut.csv --limits limits.json")
      == refusal("cut.csv: a row has a different number of cells than the header, on line 4")

    write_file("bad.json", replace_once(example_limits_json, `"span": 3`, `"span": -3`))
    expect run_command("cast.csv --limits bad.json")
      == refusal(`bad.json: "density.span": can't be negative`)
  })
}

fn expect_open_quote(cast: Str, line: Int) {
  for ignored in ["", "--ignore salinity_2"] {
    options = "--grades out.csv --profile profile.csv {ignored}"
    expect run_on(cast, plan(bottom: 30, soak: no_soak), options)
      == refusal("drop.csv: a quote isn't closed, on line {line}")
    expect read_file("out.csv") is none and read_file("profile.csv") is none
  }
}

test "two stray quotes for readings refuse the file, and hide no samples" with scenarios {
  with_tool(() => {
    var cast = csv_of(rows_at(sinking(1, 30), layered_water))
    for reading in ["33.013000\n", "33.023000\n"] { cast = replace_once(cast, reading, "\"\n") }
    expect_open_quote(cast, line: 12)
  })
}

test "two stray quotes in a column that isn't used refuse the file" with scenarios {
  with_tool(() => {
    cast = csv_of(rows_at(sinking(1, 30), layered_water))
    expect_open_quote(with_remarks(cast, [(11, `"winch slow`), (21, `ice 12"`)]), line: 12)
  })
}

test "a cast with every phase is read, though its columns are reordered and in any case"
    with scenarios {
  with_tool(() => {
    soak: List<Fixed> = [10.1, 10, 10.2, 9.9, 10.1, 10, 7, 4]
    pause: List<Fixed> = [18, 18]
    reversal: List<Fixed> = [23, 22.5, 23.5]
    ascent: List<Fixed> = [29, 26, 23]
    way_down = sinking(2, 18) + pause + sinking(19, 24) + reversal + sinking(25, 31)
    var rows = rows_at(soak + way_down + ascent, varied_water)
    rows[0].pressure = 900

    var cast = "Salinity_2,SALINITY_1,Oxygen,Temperature_2,Temperature_1,Pressure,Time\r\n"
    for line in csv_of(rows).lines()[1..] {
      var cells = line.split(',').list().reversed()
      cells.insert(2, "n/a")
      cast.add("{cells.join(",")}\r\n")
    }

    report = """
      KEEP THE DROP: 0 dbar lost from 4 to 30 dbar, with 10 allowed
      46 samples: 30 good, 0 suspect, 16 rejected

      Ship and probe motion
        soak        4 to 10.2 dbar     1 to 7 s    7 samples
        descent     2 to 31 dbar       8 to 42 s   30 samples
        1 pause     18 dbar            25 to 26 s  2 samples
        1 reversal  22.5 to 23.5 dbar  33 to 35 s  3 samples
        ascent      23 to 29 dbar      43 to 45 s  3 samples

      Likely sensor faults
        spike in pressure  depth unknown  0 s  1 sample  rejected

      """
    expect run_on(cast, plan(bottom: 30)) == CommandResult { exit_code: 0, stdout: report }
  })
}

test "a repeated time refuses the file" with scenarios {
  with_tool(() => {
    var rows = rows_at(sinking(1, 6), varied_water)
    rows[3].time = 2
    expect run_on(csv_of(rows), plan(bottom: 30))
      == refusal("drop.csv: line 5: the time isn't later than the one before it")
  })
}

test "a limit with an unknown name is refused" with scenarios {
  with_tool(() => {
    write_file("drop.csv", csv_of(rows_at(sinking(1, 6), varied_water)))
    known = json.encode(plan(bottom: 30))
    write_file("bad.json", replace_once(known, `"max_lost"`, `"max_gap": 5, "max_lost"`))
    result = run_command("drop.csv --limits bad.json")
    expect result.exit_code == 2 and result.stdout == ""
    expect result.stderr.starts_with(`castcheck: bad.json: "coverage": `)
    expect result.stderr.contains("isn't allowed here")
  })
}
