// Every length in the program is a whole number of millimeters. This module reads and prints them.

// A thousand kilometers is beyond any survey, and keeps every sum far from overflowing.
pub const max_length = 1_000_000_000

pub type Length = Int where 0 <= it <= max_length

// A height above the survey's datum, or below it.
pub type Level = Int where -max_length <= it <= max_length

type Meters = Decimal(3)

// The millimeters that a plain number of meters stands for, or none if that isn't a whole number.
pub spec fn value_in_meters(word: Str) -> Int? {
  if is_plain(word) { Meters.read(word)?.units } else { none }
}

spec fn is_plain(word: Str) -> Bool {
  every character in word.bytes { character is '0'..='9' | '.' | '+' | '-' }
}

// The code and the claims share Meters, so this pins down the size of its unit.
claim value_in_meters("1.425") == 1425

// The same, for a number that ends with its unit.
pub spec fn value_with_unit(word: Str) -> Int? {
  if word.strip_suffix("mm") is some(number) { return parsed_int(number) }
  value_in_meters(try word.strip_suffix("m"))
}

// Reads a number of meters, such as "1.425". A part of a millimeter is refused, never rounded.
pub fn read_meters(word: Str) -> Int? {
  claim every millimeters: Int {
    (result == millimeters) == (value_in_meters(word) == millimeters)
  }

  // Meters would also take an exponent, and read 1.4e0, mistyped for 1.430, as 1.400.
  if not word.bytes.all(byte => byte.is_digit() or "+-.".has(byte)) { return none }

  value = try Meters.read(word)
  value.units
}

// Reads a length that names its unit, such as "600mm" or "0.6m".
pub fn read_with_unit(word: Str) -> Int? {
  claim every millimeters: Int {
    (result == millimeters) == (value_with_unit(word) == millimeters)
  }

  if word.strip_suffix("mm") is some(number) { return number.to_int() }
  read_meters(try word.strip_suffix("m"))
}

// Prints a length in meters, with all three places.
pub fn meters(millimeters: Int) -> Text {
  claim value_in_meters(result) == millimeters

  Meters.units(millimeters).text()
}
