import ./fixtures { example_limits_json, replace_once }

fn refusal(from: Str, to: Str) -> Text {
  _ = parse(replace_once(example_limits_json, from, to)) catch e { return "{e}" }
  "accepted"
}

test "the example's limits are read exactly" {
  limits = parse(example_limits_json)
  expect limits.temperature.min == -2.5
  expect limits.density.inversion == 0.03
  expect limits.samples.frozen == 8
}

test "limits that make no sense are refused, by name" {
  expect refusal(`"max_speed": 4`, `"max_speed": -4`) == `"pressure.max_speed": can't be negative`
  expect refusal(`"max": 6000`, `"max": -1`) == `"pressure": min must be below max`
  expect refusal(`"max": 41`, `"max": 1`) == `"salinity": min must be below max`
  expect refusal(`"spike": 3`, `"spike": 0`) == `"samples.spike": must be at least 1`
  expect refusal(`"frozen": 8`, `"frozen": 1`) == `"samples": frozen must be at least 2`
  expect refusal(`"top": 4`, `"top": 200`) == `"coverage": top must be shallower than bottom`
  expect refusal(`"bottom": 200`, `"bottom": 15`).contains("the soak zone must end above")
  expect refusal(`, "span": 3`, "").contains("density.span")
  expect refusal(`"span": 3`, `"span": 3, "spam": 3`).contains("spam isn't allowed here")
}
