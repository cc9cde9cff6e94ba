const header = "time,pressure,temperature_1,temperature_2,salinity_1,salinity_2\n"

test "columns are found by name, and others are ignored" {
  text = "Salinity_2, salinity_1,oxygen,temperature_2,temperature_1,pressure,time\r\n6, 5,x,4,-3,2.5,1\r\n"
  expect parse(text) == [
    Row {
      time: 1,
      pressure: 2.5,
      temperature_1: -3,
      temperature_2: 4,
      salinity_1: 5,
      salinity_2: 6,
    },
  ]
}

test "a cell with no usable number is a missing reading" {
  cell = each("", " ", "NaN", "inf", "#ERR", "9.96921e36", "1000000000001")
  rows = parse("{header}0,1,{cell},3,4,5\n")
  expect rows[0].temperature_1 is none
  expect rows[0].temperature_2 == 3
}

test "extra places are rounded" {
  expect parse_number("1.2000000000000002") == 1.2
  expect parse_number("-0.0000019") == -0.000002
}

test "a file that can't be put in order is refused" {
  expect parse("{header}0,1,2,3,4,5\nsoon,1,2,3,4,5\n") fails Problem.bad_time(3)
  expect parse("{header}1,1,2,3,4,5\n1,1,2,3,4,5\n") fails Problem.time_not_rising(3)
  expect parse("{header}1,1,2,3,4,5\n0,1,2,3,4,5\n") fails Problem.time_not_rising(3)
}

test "a file that isn't a whole cast is refused" {
  expect parse("") fails Problem.missing_column("time")
  expect parse("time,pressure\n0,1\n") fails Problem.missing_column("temperature_1")
  expect parse(header) fails Problem.no_samples
  expect parse("{header}0,1,2\n") fails csv.ParseError { line: 2, kind: :wrong_cell_count }
}

table Remark | cell: Str           | fault: csv.ErrorKind? {
  plain      | "calm"              | none
  quoted     | `"ice, 12"" thick"` | none
  opening    | `"winch slow`       | :unclosed_quote
  escaped    | `"ice 12""`         | :unclosed_quote
  only_quote | `"`                 | :unclosed_quote
  inches     | `ice 12"`           | :bare_quote
}

test "each line after the header is a sample, or the first that leaves a quote open is named" (
  remarks: [Remark; 5],
  is_first_column: Bool,
) {
  var text = ""
  ending = each("\n", "\r\n")
  for at, remark in remarks {
    cells: Text = if at == 0 { header.trim() } else { "{at},1,2,3,4,5" }
    text += if is_first_column { "{remark.cell},{cells}" } else { "{cells},{remark.cell}" }
    text += ending
  }

  for at, remark in remarks {
    kind = remark.fault else continue
    _ = parse(text) catch csv.ParseError(error) {
      expect error == csv.ParseError { line: at + 1, kind }
      return
    }

    panic("the file was accepted")
  }

  expect parse(text).map(row => row.time) == [1, 2, 3, 4]
}
