test "meters are read as whole millimeters" {
  expect read_meters("1.425") == 1425
  expect read_meters("12") == 12_000
  expect read_meters("-0.05") == -50
}

test "a part of a millimeter is refused, and not rounded" {
  expect read_meters("0.5999") is none
  expect read_with_unit(each("0.5999m", "599.9mm")) is none
}

test "what isn't a number is refused" {
  expect read_meters(each("", ".", "1,425", "1.4.2", "99999999999999999999")) is none
}

test "a length with a unit is in meters or millimeters" {
  expect read_with_unit(each("600mm", "0.6m", "0.600m")) == 600
  expect read_with_unit(each("600", "0.6", "60cm", "mm", "m")) is none
}

test "meters are printed with three places" {
  expect meters(50_000) == "50.000"
  expect meters(-5) == "-0.005"
}

test "a printed level reads back the same" (level: Level) {
  expect read_meters(meters(level)) == level
}
