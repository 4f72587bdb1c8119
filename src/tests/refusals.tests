// What the tests expect each refusal to say. The wording is typed out here, apart from the
// program's.
import server/scenarios { CommandResult }

pub fn stopped(exit_code: u8, message: Str) -> CommandResult {
  CommandResult { exit_code, stderr: "drain-levels: {message}\n" }
}

pub fn odd_character(line: Int, code: Str) -> CommandResult {
  stopped(
    2,
    "line {line}: this name has the character {code} in it. "
      + "Type it again, with only visible ASCII characters and ÁÉÍÓÚáéíóú",
  )
}

pub fn odd_line_break(line: Int) -> CommandResult {
  stopped(2, "line {line}: this has an unusual line break in it. Type it again as plain lines")
}

pub fn bad_loop(error: Str, limit: Int) -> CommandResult {
  over_limit("the closing error", error, limit)
}

pub fn bad_check(setup: Int, point: Str, error: Str, limit: Int) -> CommandResult {
  over_limit("the error at setup {setup}'s check on {point}", error, limit)
}

fn over_limit(subject: Str, error: Str, limit: Int) -> CommandResult {
  stopped(
    1,
    "{subject} is {error}, over the limit of {limit} mm. "
      + "Check the readings, or level the loop again.",
  )
}

pub fn section_too_short(upper: Str, lower: Str) -> CommandResult {
  stopped(
    1,
    "no fall from {upper} to {lower} keeps within the slope limits at the worst setting error. "
      + "It needs pegs further apart, a smaller tolerance or wider limits.",
  )
}

pub fn backdrop_too_tight(peg: Str) -> CommandResult {
  stopped(
    1,
    "no drop in the backdrop at {peg} keeps within its limits at the worst setting error. "
      + "It needs a smaller tolerance or wider limits.",
  )
}

pub fn inlet_too_high(peg: Str, shortfall: Int, highest: Str) -> CommandResult {
  stopped(
    1,
    "the cover at {peg} is {shortfall} mm short, even at the flattest safe slope. "
      + "The inlet has to be at {highest} or lower.",
  )
}

const at_best = "This is the best that the limits upstream allow."

pub fn too_shallow(peg: Str, shortfall: Int) -> CommandResult {
  stopped(1, "the cover at {peg} is {shortfall} mm short. {at_best}")
}

pub fn too_deep(peg: Str, excess: Int) -> CommandResult {
  stopped(1, "the pipe at {peg} is {excess} mm too deep. {at_best}")
}

pub fn invert_too_high(peg: Str, given: Str, highest: Str) -> CommandResult {
  out_of_reach(peg, given, "no higher than {highest}")
}

pub fn invert_too_low(peg: Str, given: Str, lowest: Str) -> CommandResult {
  out_of_reach(peg, given, "no lower than {lowest}")
}

fn out_of_reach(peg: Str, given: Str, limit: Str) -> CommandResult {
  stopped(1, "the invert at {peg} can't be {given}. The limits there and upstream allow {limit}.")
}

pub fn inlet_out_of_range(lowest: Str, highest: Str) -> CommandResult {
  stopped(
    1,
    "no pipe within the limits ends at the inlet. "
      + "The tank's inlet can go from {lowest} to {highest}.",
  )
}

// The refusal, followed by the range of the given level that caused it.
pub fn blaming(
  refusal: CommandResult,
  peg: Str,
  lowest: Str,
  highest: Str,
  has_levels_downstream: Bool = false,
) -> CommandResult {
  advice = "With the inlet where it is, the invert at {peg} can go from {lowest} to {highest}."
  caveat = if has_levels_downstream {
    " Levels given further downstream aren't counted."
  } else {
    ""
  }

  CommandResult { ..refusal, stderr: "{refusal.stderr.trim_end()} {advice}{caveat}\n" }
}
