test "meters are read as whole millimeters" {
  expect read_meters("1.425") == 1425
  expect read_meters("12") == 12_000
  expect read_meters("-0.05") == -50
}

test "a part of a millimeter is refused, and not rounded" {
  expect read_meters("0.5999") is none
  expect read_with_unit(each("0.5999m", "599.9mm")) is none
}

test "what isn't a number is refused" {
  expect read_meters(each("", ".", "1,425", "1.4.2", "99999999999999999999")) is none
}

// A slow reader of plain numbers, which shares nothing with the program's.
fn typed_millimeters(word: Str) -> Int? {
  unsigned = if word.starts_with("+") or word.starts_with("-") { word[1..] } else { word }
  (whole, after_point) = unsigned.cut('.')
  places = after_point else ""
  digits = "{whole}{places}"
  if digits.is_empty() or not digits.bytes.all(digit => digit.is_digit()) { return none }

  var value = 0
  for digit in digits.bytes { value = 10 * value + Int(digit - '0') }
  scale = Int(10).pow(places.size)
  if 1000 * value % scale != 0 { return none }
  (if word.starts_with("-") { -1000 } else { 1000 }) * value / scale
}

test "a word is read as the plain number that it spells, or else it's refused" {
  var words: List<Text> = [""]
  for _ in 0..5 {
    words = words.flat_map(word => "014.+-eE_,x".chars.map(character => "{word}{character}"))
    for word in words {
      expect (word, read_meters(word)) == (word, typed_millimeters(word))
      expect (word, read_with_unit("{word}m")) == (word, typed_millimeters(word))
    }
  }
}

test "a length with a unit is in meters or millimeters" {
  expect read_with_unit(each("600mm", "0.6m", "0.600m")) == 600
  expect read_with_unit(each("600", "0.6", "60cm", "mm", "m")) is none
}

test "meters are printed with three places" {
  expect meters(50_000) == "50.000"
  expect meters(-5) == "-0.005"
}

test "a printed level reads back the same" (level: Level) {
  expect read_meters(meters(level)) == level
}
