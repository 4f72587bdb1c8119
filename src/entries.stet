// Splits a level book into entries, each a keyword and its values, and reads those values.
import unicode
import ./lengths { Length, Level }
import ./pipe { Backdrop, Gradient }

// An entry has as many values as its keyword's example.
pub table Keyword | word: Str       | example: Str {
  benchmark       | "benchmark"     | "TBM 50.000"
  closing_limit   | "closing-limit" | "10mm"
  backsight       | "bs"            | "TBM 1.425"
  intermediate    | "is"            | "P1 1.310"
  foresight       | "fs"            | "CP1 1.980"
  steepest        | "steepest"      | "1:40"
  flattest        | "flattest"      | "1:60"
  cover           | "cover"         | "600mm"
  diameter        | "pipe-diameter" | "110mm"
  wall            | "pipe-wall"     | "3mm"
  tolerance       | "tolerance"     | "5mm"
  inlet           | "inlet"         | "48.700"
  peg             | "peg"           | "P1 6.0"
  outlet          | "outlet"        | "49.450"
  max_depth       | "max-depth"     | "2m"
  cover_at        | "cover-at"      | "DRIVE 900mm"
  backdrop        | "backdrop"      | "MH1 300mm 1.2m"
  invert_at       | "invert-at"     | "P1 49.060"
}

const value_counts = Keyword.all.map(keyword => keyword.example.words().count())

// The values are borrowed from the book's text, which makes a large book quicker to read.
pub data Entry { line: Int, keyword: Keyword, values: List<Str> } where values.size > 0

// Something that has to be mended in the book. `line` is none if no one line is at fault.
pub data Mistake { line: Int?, message: Text }

pub fn Mistake.describe(self) -> Text {
  if @line is some(line) { "line {line}: {@message}" } else { @message }
}

pub fn parse(text: Str) -> List<Entry> {
  // Most books have none, and one search of the whole is quicker than one of each line.
  odd_breaks_in_book = odd_line_breaks.filter(line_break => text.contains(line_break))

  var entries = List<Entry>(), spellings = Map<Text, Str>()
  for index, content in text.lines() {
    line = split_line(index + 1, content)

    // The order of these checks decides which of a line's mistakes is reported. The name's go
    // first, since an odd space or a line break in a name would also break a later rule.
    if line.surveyed_name() is some(name) {
      line.refuse_odd_characters(name)
      line.refuse_change_of_case(name, spellings.get_or_insert(unicode.fold_simple(name), name))
    }

    line.refuse_odd_line_break(odd_breaks_in_book)
    line.refuse_touching_comment()
    line.refuse_unknown_keyword()
    keyword = line.keyword else continue  // The line is blank, or only a comment.
    line.refuse_wrong_value_count(keyword)

    entry = Entry { line: line.number, keyword, values: take line.values }
    entry.refuse_exponents()
    entries.push(entry)
  }

  entries
}

// A line of the book that has been split up, but not yet checked.
data Line {
  number: Int,
  content: Str,
  before_comment: Str,
  first_word: Str?,
  keyword: Keyword?,
  values: List<Str>,
}

fn split_line(number: Int, content: Str) -> Line {
  (before_comment, _) = content.cut('#')
  var words = before_comment.words()
  first_word = words.next()
  keyword = if first_word is some(word) { keyword_of(word) } else { none }
  Line { number, content, before_comment, first_word, keyword, values: words.list() }
}

fn keyword_of(word: Str) -> Keyword? {
  Keyword.all.first_where(keyword => word.equals_no_case_ascii(keyword.word))
}

fn Line.mistake(self, message: Str) -> Mistake { Mistake { line: @number, message } }

fn Line.surveyed_name(self) -> Str? {
  if @keyword is not some(:benchmark | :backsight | :intermediate | :foresight) { return none }
  try @values.first()
}

fn Line.refuse_odd_characters(self, name: Str) {
  for character in name.chars {
    if may_be_in_name(character) { continue }

    fail @mistake(
      "this name has the character U+{Int(character).hex(4).upper_ascii()} in it. "
        + "Type it again, with only visible ASCII characters and ÁÉÍÓÚáéíóú"
    )
  }
}

// With any other character, two names could look the same and be taken for two points. A sight on
// the second would then be no check on the first.
fn may_be_in_name(character: Char) -> Bool {
  character is '!'..='~' | 'Á' | 'É' | 'Í' | 'Ó' | 'Ú' | 'á' | 'é' | 'í' | 'ó' | 'ú'
}

fn Line.refuse_change_of_case(self, name: Str, first_spelling: Str) {
  if name != first_spelling {
    fail @mistake(
      "{name} differs only in case from {first_spelling}. "
        + "Spell them alike if they're one point, or else rename one"
    )
  }
}

// Only some editors start a new line at these, so there's no telling where a comment was to end.
const odd_line_breaks: List<Text> = ["\r", "\u{b}", "\u{c}", "\u{85}", "\u{2028}", "\u{2029}"]

fn Line.refuse_odd_line_break(self, line_breaks: [Text]) {
  for line_break in line_breaks {
    if @content.contains(line_break) and unicode.trim(@content).contains(line_break) {
      fail @mistake("this has an unusual line break in it. Type it again as plain lines")
    }
  }
}

fn Line.refuse_touching_comment(self) {
  has_comment = @before_comment.size < @content.size
  if has_comment and @before_comment.chars.last() is some(before) and not before.is_space() {
    fail @mistake("a # touches the word before it. To start a comment, put a space first")
  }
}

fn Line.refuse_unknown_keyword(self) {
  if @keyword is none and @first_word is some(word) {
    choices = Keyword.all.map(choice => choice.word).join(", ")
    fail @mistake("a line can't begin with \"{word}\". Use one of: {choices}")
  }
}

fn Line.refuse_wrong_value_count(self, keyword: Keyword) {
  if @values.size != value_counts[Int(keyword)] {
    fail @mistake("expected a line like \"{keyword.sample_line()}\"")
  }
}

// This can't wait until a figure is read, because `levels` never reads the pipe's.
fn Entry.refuse_exponents(self) {
  for figure in @figures() {
    if has_exponent(figure) { fail @expected("a figure with no exponent", figure) }
  }
}

// As in 1.4e0, 6E-1m or 1:4e1.
fn has_exponent(figure: Str) -> Bool {
  at = figure.bytes.find_where(byte => byte is 'e' | 'E') else return false
  figure.get(at - 1) is some('0'..='9' | '.')
    and figure[at + 1..].trim_chars(signs).get(0) is some('0'..='9')
}

const signs = ascii_set("+-")

// A keyword's entry, or none if the book has more than one or none at all.
pub spec fn sole(entries: [Entry], keyword: Keyword) -> Entry? {
  found = entries.filter(entry => entry.keyword == keyword)
  if found.size == 1 { found[0] } else { none }
}

// Returns the entry of a keyword that has to be given exactly once.
pub fn only(entries: [Entry], keyword: Keyword) -> Entry {
  claim if sole(entries, keyword) is some(entry) { succeeds and result == entry } else { fails }

  found = entries.filter(entry => entry.keyword == keyword)
  first = found.first() else fail missing(keyword)
  if found.get(1) is some(second) {
    fail second.mistake("{keyword.word} was already given on line {first.line}")
  }

  first
}

// Returns the entry of a keyword that may be given once, or not at all.
pub fn optional(entries: [Entry], keyword: Keyword) -> Entry? {
  claim if succeeds {
    result == sole(entries, keyword) and (result is none) == lacks(entries, keyword)
  }

  if entries.any(entry => entry.keyword == keyword) { only(entries, keyword) } else { none }
}

pub spec fn lacks(entries: [Entry], keyword: Keyword) -> Bool {
  every entry in entries { entry.keyword != keyword }
}

// The entries of a keyword that may be given once for each point, by the point's name.
pub fn by_point(entries: [Entry], keyword: Keyword) -> Map<Text, Entry> {
  claim if succeeds { is_indexed(entries, keyword, result) }

  var found = Map<Text, Entry>()
  for entry in entries {
    if entry.keyword != keyword { continue }

    name = entry.point()
    if found.get(name) is some(first) {
      fail entry.mistake("{keyword.word} {name} was already given on line {first.line}")
    }

    found[name] = entry
  }

  found
}

// `found` has each of the keyword's entries under its point's name, and nothing else.
pub spec fn is_indexed(entries: [Entry], keyword: Keyword, found: Map<Text, Entry>) -> Bool {
  (every name, entry in found { entries.has(entry) and entry.is_about(keyword, name) })
    and every entry in entries {
      if entry.keyword == keyword { found.get(entry.written_name()) == entry }
    }
}

pub spec fn Entry.is_about(self, keyword: Keyword, name: Str) -> Bool {
  @keyword == keyword and @written_name() == name
}

pub fn missing(keyword: Keyword) -> Mistake {
  Mistake { line: none, message: "the book needs a line like \"{keyword.sample_line()}\"" }
}

fn Keyword.sample_line(self) -> Text { "{@word} {@example}" }

pub fn Entry.mistake(self, message: Str) -> Mistake { Mistake { line: @line, message } }

// In an entry about a point, its name comes first.
pub fn Entry.point(self) -> Str { @values[0] }

fn Entry.figures(self) -> [Str] {
  if @values.size == 1 { @values } else { @values[1..] }
}

// Every entry ends with a figure, and only a backdrop has another.
fn Entry.figure(self) -> Str { @values[@values.size - 1] }

// What an entry says, for the claims. A figure is none if it isn't written that way.
pub spec fn Entry.written_name(self) -> Str { @values[0] }
spec fn Entry.written_figure(self) -> Str { @values[@values.size - 1] }
pub spec fn Entry.written_meters(self) -> Int? { lengths.value_in_meters(@written_figure()) }
pub spec fn Entry.written_with_unit(self) -> Int? { lengths.value_with_unit(@written_figure()) }

pub spec fn Entry.states_backdrop(self, backdrop: Backdrop) -> Bool {
  [_, least, most] = @values else return false
  lengths.value_with_unit(least) == backdrop.least
    and lengths.value_with_unit(most) == backdrop.most
}

pub spec fn Entry.written_gradient(self) -> Int? {
  parsed_int(try @written_figure().strip_prefix("1:"))
}

fn Entry.expected(self, wanted: Str, figure: Str) -> Mistake {
  @mistake("expected {wanted}, but found \"{figure}\"")
}

pub fn Entry.level(self) -> Level {
  claim every level: Level {
    (@written_meters() == level) == (succeeds and result == level)
  }

  millimeters = lengths.read_meters(@figure())
    else fail @expected("meters to at most three places, such as 1.425", @figure())
  @within_range(millimeters, @figure())
}

// A staff reading or a distance, in meters.
pub fn Entry.length(self) -> Length {
  claim every length: Length {
    (@written_meters() == length) == (succeeds and result == length)
  }

  @not_negative(@level(), @figure())
}

// These need a unit, since a limit of 10 that was meant as millimeters would pass anything as
// meters.
pub fn Entry.length_with_unit(self) -> Length {
  claim every length: Length {
    (@written_with_unit() == length) == (succeeds and result == length)
  }

  @read_length(@figure())
}

pub fn Entry.backdrop(self) -> Backdrop {
  require @values.size == 3
  claim every backdrop: Backdrop {
    (@states_backdrop(backdrop) and backdrop.least <= backdrop.most)
      == (succeeds and result == backdrop)
  }

  least = @read_length(@values[1])
  most = @read_length(@values[2])
  if least > most {
    fail @mistake("the least drop, {least} mm, is above the greatest, {most} mm")
  }

  Backdrop { least, most }
}

fn Entry.read_length(self, figure: Str) -> Length {
  millimeters = lengths.read_with_unit(figure)
    else fail @expected("a whole number of millimeters with a unit, such as 600mm or 0.6m", figure)
  @not_negative(@within_range(millimeters, figure), figure)
}

pub fn Entry.gradient(self) -> Gradient {
  claim every slope: Gradient {
    (@written_gradient() == slope) == (succeeds and result == slope)
  }

  read_gradient(@figure())
    else fail @expected("a slope of 1 in a whole number, such as 1:60", @figure())
}

fn read_gradient(word: Str) -> Gradient? {
  digits = try word.strip_prefix("1:")
  Gradient.of(try digits.to_int())
}

fn Entry.within_range(self, millimeters: Int, figure: Str) -> Level {
  Level.of(millimeters) else fail @expected("no more than 1,000 km", figure)
}

fn Entry.not_negative(self, millimeters: Level, figure: Str) -> Length {
  Length.of(millimeters) else fail @expected("0 or more", figure)
}
