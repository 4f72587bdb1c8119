fn entry(line: Str) -> Entry { parse(line)[0] }

test "comments, blank lines, capitals and CR LF are allowed" {
  expect parse("# Murphy's\r\n\r\n  BS\tTBM 1.425 # the gate pier\r\n")
    == [Entry { line: 3, keyword: :backsight, values: ["TBM", "1.425"] }]
}

type Padding = bare | indented | commented | after_blank_line | after_comment

test "each line becomes one entry, in order, with its line number" (
  lines: List<(Keyword, u16, Padding)>,
) {
  var text = "", expected = List<(Int, Keyword, List<Text>)>(), line = 0
  for (keyword, figure, padding) in lines {
    is_about_point = keyword is :benchmark | :backsight | :intermediate | :foresight | :peg
      | :cover_at | :backdrop | :invert_at
    var values: List<Text> = if is_about_point { ["P{line}", "{figure}"] } else { ["{figure}"] }
    if keyword == :backdrop { values.push("{figure}0") }
    written = "{keyword.word} {values.join(" ")}"
    padded = match padding {
      :bare => "{written}\n"
      :indented => "\t {written} \r\n"
      :commented => "{written} #is X 1# fs Y 2\n"
      :after_blank_line => " \n{written}\n"
      :after_comment => "#{written}\n{written}\n"
    }

    text.add(padded)
    line += padded.count("\n")
    expected.push((line, keyword, values))
  }

  expect parse(text).map(fields_of) == expected
  expect parse(text.trim_end()).map(fields_of) == expected
}

fn fields_of(parsed: Entry) -> (Int, Keyword, List<Text>) {
  (parsed.line, parsed.keyword, parsed.values.map(value => "{value}"))
}

// Besides LF, these are all the characters that Unicode says have to end a line.
const other_line_ends = "\u{b}\u{c}\r\u{85}\u{2028}\u{2029}"

test "two lines are never read as one, whatever ends the first" (first: Keyword, second: Keyword) {
  written = first.sample_line()
  for line in [written, "{written} # a note", "{written}#", "# a note"] {
    for ending in other_line_ends.chars {
      expect parse("\n{line}{ending}{second.sample_line()}\n") fails Mistake { line: some(2), .. }
    }
  }
}

test "a comment may hold any other character" (character: Char) {
  if character == '\n' or other_line_ends.contains("{character}") { return }
  expect parse("cover 1m # not{character}peg P 1") == parse("cover 1m")
}

test "a comment may end with any line break, since that hides nothing" {
  for ending in other_line_ends.chars {
    expect parse("# a note{ending}\r\ncover 1m") == parse("\ncover 1m")
  }
}

test "a # starts a comment at the start of a line or after white space, and nowhere else" {
  line = " {each(Keyword.all).sample_line()}\t"
  for at in 0..=line.size {
    before = line[..at]
    marked = "\n{before}#{line[at..]}"
    if at > 0 and not line[at - 1].is_space() {
      expect parse(marked) fails Mistake { line: some(2), .. }
    } else if at <= 1 or at == line.size {
      expect parse(marked) == parse("\n{before}")
    }
  }
}

test "a figure with an exponent is refused on every kind of line" {
  line = each(Keyword.all).sample_line()
  number = line.trim_chars("m")
  exponent = each("e0", "E0", "e+1", "e-1", "E001", ".e1")
  expect parse("\n{number}{exponent}{line[number.size..]}") fails Mistake { line: some(2), .. }
}

test "an exponent is refused in a backdrop's first figure too, but not in its name" {
  expect parse("backdrop MH1 3e2mm 1m") fails Mistake {
    message: "expected a figure with no exponent, but found \"3e2mm\"",
    ..,
  }

  expect entry("backdrop 3e2 300mm 1m").backdrop() == Backdrop { least: 300, most: 1000 }
}

test "a name, a comment or a figure that's still to come isn't taken for an exponent" {
  expect entry("is 1e0 1.4 # 1e0").values == ["1e0", "1.4"]
  expect entry("inlet {each("later", "e1", "48.7est")}").keyword == :inlet
}

const survey_words: List<Text> = ["benchmark", "bs", "is", "fs"]

// No two of these look alike, and none changes the look of its neighbor.
const name_characters = `!"$%&'()*+,-./0123456789:;<=>?@ABCDEFGHIJKLMNOPQRSTUVWXYZ[\]^_`
  + "`abcdefghijklmnopqrstuvwxyz\{|}~ÁÉÍÓÚáéíóú"

// Puts the character at the start, in the middle and at the end of a name on each line of a survey.
fn check_in_names(character: Char) {
  // These end a word, so they're never in a name.
  if " \t\n\r\u{c}#".contains("{character}") { return }

  code = "U+{Int(character).hex(4).upper_ascii()} "
  for word in survey_words {
    for name in ["{character}Bó", "B{character}ó", "Bó{character}"] {
      text = "\n{word} {name} 1 # a note"
      if name_characters.contains("{character}") {
        expect parse(text)[0].point() == name
      } else {
        expect parse(text) fails Mistake { line: some(2), message } and message.contains(code)
      }
    }
  }
}

test "a surveyed name has only visible ASCII and fadas, or it's refused" (character: Char) {
  check_in_names(character)
}

test "that holds for each Latin letter, accent, space and mark" {
  for code in 0..0x2100 {
    check_in_names(Char.of(u32(code)) else panic("it's a character"))
  }
}

test "an odd space is named, even where it joins a name to its figure" {
  expect parse("is GATE\u{a0}0.430") fails Mistake { message, .. } and message.contains("U+00A0")
}

const capitals = "ABCDEFGHIJKLMNOPQRSTUVWXYZÁÉÍÓÚ"
const small_letters = "abcdefghijklmnopqrstuvwxyzáéíóú"

fn in_capitals(name: Str) -> Text {
  var text = ""
  for character in name.chars {
    at = small_letters.char_list().find(character)
    text.push_char(if at is some(index) { capitals.char_list()[index] } else { character })
  }

  text
}

// Each line is a keyword and a name. The first to respell an earlier name has to be refused.
fn check_spellings(lines: [(Text, Text)]) {
  text = lines.map(((word, name)) => "{word} {name} 1").join("\n")
  for at, (_, later) in lines {
    for (_, earlier) in lines[..at] {
      if earlier == later or in_capitals(earlier) != in_capitals(later) { continue }

      expect parse(text) fails Mistake { line, message }
        and line == at + 1
        and message.starts_with("{later} differs only in case from {earlier}.")
      return
    }
  }

  expect parse(text).map(parsed => "{parsed.point()}") == lines.map(((_, name)) => name)
}

type Choice = Int where 0 <= it < 4

test "the first name that differs from another only in case is refused" (
  choices: List<(Choice, Choice, Choice)>,
) {
  check_spellings(choices.map(((word, start, end)) => {
    (survey_words[word], "{["b", "B", "1", "Gate"][start]}{["ó", "Ó", "o", ""][end]}")
  }))
}

test "two characters are the same name only if they're one letter" {
  for first in name_characters.chars {
    for second in name_characters.chars {
      check_spellings([("is", "P{first}"), ("is", "P{second}")])
    }
  }
}

test "the lines about the pipe keep any name, since each has to match a surveyed one" {
  line =
    each("peg P\u{a0} 1", "cover-at P\u{a0} 1m", "backdrop P\u{a0} 0m 1m", "invert-at P\u{a0} 1")
  expect entry(line).point() == "P\u{a0}"
}

test "each keyword's example is a valid line" (keyword: Keyword) {
  expect entry(keyword.sample_line()).keyword == keyword
}

test "an unknown keyword, or a wrong number of values, is refused" {
  line = each("sight P1 1.0", "bs", "bs 1.425", "bs TBM 1.425 1.430", "closing-limit 10 mm")
  expect parse("\n{line}") fails Mistake { line: some(2), .. }
}

test "of the mistakes on one line, the same one is always reported" {
  // Each line also has as many of the later mistakes as it can.
  (line, start) = each(
    ("is gate\u{a0} 1e0 2# a\rb", "this name has the character"),
    ("is gate 1e0 2# a\rb", "gate differs only in case"),
    ("is GATE 1e0 2# a\rb", "this has an unusual line break"),
    ("sight GATE 1e0 2# a\rb", "this has an unusual line break"),
    ("is GATE 1e0 2# a", "a # touches"),
    ("sight GATE 1e0 2# a", "a # touches"),
    ("sight GATE 1e0 2", "a line can't begin with \"sight\""),
    ("is GATE 1e0 2", "expected a line like"),
    ("is GATE 1e0", "expected a figure with no exponent"),
  )
  expect parse("is GATE 1\n{line}") fails Mistake { line: some(2), message }
    and message.starts_with(start)
}

test "a setting has to be given exactly once" {
  expect only(parse("bs A 1\nclosing-limit 1mm"), :closing_limit).line == 2
  expect only(parse("bs A 1"), :closing_limit) fails Mistake { line: none, .. }
  expect only(parse("closing-limit 1mm\nclosing-limit 9mm"), :closing_limit) fails Mistake {
    line: some(2),
    ..,
  }
}

test "a level may be negative, but a reading or a limit may not" {
  expect entry("benchmark A -1.5").level() == -1500
  expect entry("bs A 0").length() == 0
  expect entry("bs A -0.001").length() fails Mistake { .. }
  expect entry("closing-limit -1mm").length_with_unit() fails Mistake { .. }
}

test "a figure may be as large as 1,000 km" {
  expect entry("bs A 1000000").length() == 1_000_000_000
  expect entry("bs A 1000000.001").length() fails Mistake { .. }
  expect entry("benchmark A -1000000.001").level() fails Mistake { .. }
  expect entry("closing-limit 1000000001mm").length_with_unit() fails Mistake { .. }
}

test "a limit without a unit is refused" {
  expect entry("closing-limit 10").length_with_unit() fails Mistake {
    message: "expected a whole number of millimeters with a unit, such as 600mm or 0.6m, but found \"10\"",
    ..,
  }
}
