// Words the results and the refusals for the contractor.
import unicode
import ./lengths { meters }
import ./pipe { Design }
import ./plan { NoPipe, Sheet, Station, Target }
import ./survey { ExcessiveError, Reduction }

// The reduced level book, with a row for each sight.
pub fn levels(reduction: Reduction) -> Text {
  var rows: List<List<Text>> = [
    ["Setup", "Point", "Back", "Inter", "Fore", "Correction", "Line of sight", "Level"],
  ]
  for index, setup in reduction.setups {
    back = setup.sights.back
    rows.push([
      "{index + 1}",
      back.point,
      meters(back.reading),
      "",
      "",
      signed(setup.correction),
      meters(setup.line_of_sight),
      meters(setup.starting_level()),
    ])

    for sight in setup.sights.intermediates {
      level = meters(setup.level_of(sight))
      rows.push(["", sight.point, "", meters(sight.reading), "", "", "", level])
    }

    fore = setup.sights.fore
    rows.push(["", fore.point, "", "", meters(fore.reading), "", "", meters(setup.level_of(fore))])
  }

  tabulate(rows, name_columns: 2) + "\n{closure(reduction)}\n"
}

// The sheet to lay the pipe from.
pub fn setting_out(sheet: Sheet) -> Text {
  Sheet { reduction, design, stations } = sheet
  var parts: List<Text> = [
    closure(reduction),
    "Least cover and worst slopes allow for setting the pipe {design.tolerance} mm high or low.\n",
    peg_table(stations),
    section_table(design, stations),
  ]
  if backdrop_table(design, stations) is some(backdrops) { parts.push(backdrops) }
  if moved_table(stations) is some(moved) { parts.push(moved) }

  parts.push(tripod_advice(stations))
  parts.join("\n")
}

// One invert at a peg. `is_given` is true if an invert-at set its level.
data PegRow { station: read Station, suffix: Str, target: read Target, is_given: Bool }

fn PegRow.label(self) -> Text { "{@station.peg.name}{@suffix}" }

// A peg has one row, or two if it has a backdrop.
fn for_each_peg_row(stations: [Station], visit: fn(PegRow)) {
  for station in stations {
    is_given = station.peg.given_level is not none
    if station.peg.backdrop is none {
      visit(PegRow { station, suffix: "", target: station.leaving, is_given })
    } else {
      visit(PegRow { station, suffix: " in", target: station.arriving, is_given: false })
      visit(PegRow { station, suffix: " out", target: station.leaving, is_given })
    }
  }
}

fn peg_table(stations: [Station]) -> Text {
  var rows: List<List<Text>> = [
    ["", "", "", "", "Invert", "Least", "", "Staff on", "Staff on"],
    ["Peg", "Distance", "Ground", "Invert", "depth", "cover", "Setup", "invert", "pipe top"],
  ]
  for_each_peg_row(stations, row => rows.push(peg_cells(row)))

  tabulate(rows, name_columns: 1)
}

fn peg_cells(row: PegRow) -> List<Text> {
  PegRow { station, target, .. } = row
  [
    row.label(),
    meters(station.peg.distance),
    meters(station.peg.ground),
    meters(target.invert),
    meters(station.peg.ground - target.invert),
    meters(target.least_cover),
    station.tripod.name,
    reading(target.aim?.on_invert),
    reading(target.aim?.on_top),
  ]
}

fn reading(millimeters: Int?) -> Text {
  if millimeters is some(seen) { meters(seen) } else { "-" }
}

fn tripod_advice(stations: [Station]) -> Text {
  var advice = "A reading only holds until its tripod is moved. After that, sight a surveyed\n"
    + "point and run this again with --backsight POINT METERS.\n"
  if stations.any(station => station.arriving.aim is none) {
    advice.add("A peg marked - is above the line of sight, and needs a higher setup.\n")
  }

  advice
}

fn section_table(design: Design, stations: [Station]) -> Text {
  proved require plan.keeps_slopes(design, stations)

  var rows: List<List<Text>> = [
    ["From", "To", "Length", "Fall", "Slope", "Worst steep", "Worst flat"],
  ]
  for at in 1..stations.size {
    upper = stations[at - 1]
    lower = stations[at]
    length = lower.peg.distance - upper.peg.distance
    fall = upper.leaving.invert - lower.arriving.invert
    slopes = slopes_of(design, length, fall)
    rows.push([
      upper.peg.name,
      lower.peg.name,
      meters(length),
      meters(fall),
      "1:{slopes.planned}",
      "1:{slopes.worst_steep}",
      "1:{slopes.worst_flat}",
    ])
  }

  tabulate(rows, name_columns: 2)
}

fn backdrop_table(design: Design, stations: [Station]) -> Text? {
  var rows: List<List<Text>> = [["Backdrop", "Drop", "Least", "Most"]]
  margin = 2 * design.tolerance
  for station in stations {
    if station.peg.backdrop is none { continue }

    drop = station.arriving.invert - station.leaving.invert
    rows.push([station.peg.name, meters(drop), meters(drop - margin), meters(drop + margin)])
  }

  tabulate_if_any(rows, name_columns: 1)
}

// The rows of the pegs' table that were lowered by a level given for another.
fn moved_table(stations: [Station]) -> Text? {
  var rows: List<List<Text>> = [["Moved for invert-at", "Lowered by"]]
  for_each_peg_row(stations, row => {
    if not row.is_given and row.target.lowered_by > 0 {
      rows.push([row.label(), meters(row.target.lowered_by)])
    }
  })

  tabulate_if_any(rows, name_columns: 1)
}

type Tenths = Decimal(1)

// Each is the N of a slope of 1 in N.
data Slopes { planned: Tenths, worst_steep: Tenths, worst_flat: Tenths }

// The worst slopes are rounded outward, so that they never look better than they are.
fn slopes_of(design: Design, length: Int, fall: Int) -> Slopes {
  proved require length > 0 and pipe.keeps_slope(design, length, fall)

  // However its ends are set, the section lies between the worst slopes.
  claim every upper_error in -design.tolerance..=design.tolerance {
    every lower_error in -design.tolerance..=design.tolerance {
      laid = fall + upper_error - lower_error
      result.worst_steep.units * laid <= 10 * length <= result.worst_flat.units * laid
    }
  }

  // They're less than a tenth out, and the planned slope is to the nearest tenth.
  claim (result.worst_steep.units + 1) * (fall + 2 * design.tolerance) > 10 * length
  claim (result.worst_flat.units - 1) * (fall - 2 * design.tolerance) < 10 * length
  claim -fall <= 2 * (result.planned.units * fall - 10 * length) <= fall

  // Rounding never makes a section look as if it broke a limit.
  claim result.worst_steep.units >= 10 * design.steepest
  claim result.worst_flat.units <= 10 * design.flattest

  // The extreme falls are within the limits. Saying so keeps the proof quick.
  prove (fall + 2 * design.tolerance) * design.steepest <= length
  prove length <= (fall - 2 * design.tolerance) * design.flattest

  Slopes {
    planned: slope(length, fall, :half_up),
    worst_steep: slope(length, fall + 2 * design.tolerance, :floor),
    worst_flat: slope(length, fall - 2 * design.tolerance, :ceiling),
  }
}

fn slope(length: Int, fall: Int, rounding: Round) -> Tenths {
  proved require length > 0 and fall > 0
  claim result.units >= 0
  claim if rounding is :floor {
    result.units * fall <= 10 * length < (result.units + 1) * fall
  }

  claim if rounding is :ceiling {
    (result.units - 1) * fall < 10 * length <= result.units * fall
  }

  claim if rounding is :half_up { -fall <= 2 * (result.units * fall - 10 * length) <= fall }

  Tenths.from_ratio(length, fall, rounding) else panic("every section falls")
}

// The columns after the names hold figures, which line up on the right.
fn tabulate(rows: [List<Text>], name_columns: Int) -> Text {
  alignments: List<unicode.Align> =
    List.filled_by(rows[0].size, column => if column < name_columns { :left } else { :right })
  unicode.format_table(rows, alignments)
}

// Returns none if there's nothing but the one row of headings.
fn tabulate_if_any(rows: [List<Text>], name_columns: Int) -> Text? {
  if rows.size > 1 { tabulate(rows, name_columns) } else { none }
}

fn closure(reduction: Reduction) -> Text {
  "Closing error {signed(reduction.closing_error)} over {reduction.setups.size.with_noun("setup")}, "
    + "within the limit of {reduction.closing_limit} mm."
}

pub fn excessive_error(refusal: ExcessiveError) -> Text {
  subject: Text = if refusal.check is some(check) {
    point: Str = if check.is_on_benchmark { "the benchmark" } else { check.point }
    "the error at setup {check.setup + 1}'s check on {point}"
  } else {
    "the closing error"
  }

  "{subject} is {signed(refusal.error)}, over the limit of "
    + "{refusal.closing_limit} mm. Check the readings, or level the loop again."
}

pub fn no_pipe(failure: NoPipe) -> Text {
  var message = reason(failure.refusal)
  if failure.blame is some(blame) {
    message.add(
      " With the inlet where it is, the invert at {blame.peg.name} can go from "
        + "{meters(blame.lowest)} to {meters(blame.highest)}."
    )
    if blame.has_levels_downstream {
      message.add(" Levels given further downstream aren't counted.")
    }
  }

  message
}

const at_best = "This is the best that the limits upstream allow."

fn reason(refusal: pipe.Refusal) -> Text {
  match refusal {
    :section_too_short(upper, lower) => {
      "no fall from {upper.name} to {lower.name} keeps within the slope limits at the worst "
        + "setting error. It needs pegs further apart, a smaller tolerance or wider limits."
    }
    :backdrop_too_tight(peg) => {
      "no drop in the backdrop at {peg.name} keeps within its limits at the worst setting error. "
        + "It needs a smaller tolerance or wider limits."
    }
    :inlet_too_high(peg, shortfall, highest_inlet) => {
      "the cover at {peg.name} is {shortfall} mm short, even at the flattest safe slope. "
        + "The inlet has to be at {meters(highest_inlet)} or lower."
    }
    :too_shallow(peg, shortfall) => "the cover at {peg.name} is {shortfall} mm short. {at_best}"
    :too_deep(peg, excess) => "the pipe at {peg.name} is {excess} mm too deep. {at_best}"
    :invert_out_of_reach(peg, given, nearest) => {
      "the invert at {peg.name} can't be {meters(given)}. The limits there and upstream allow no "
        + "{if given > nearest { "higher" } else { "lower" }} than {meters(nearest)}."
    }
    :inlet_out_of_range(lowest, highest) => {
      "no pipe within the limits ends at the inlet. "
        + "The tank's inlet can go from {meters(lowest)} to {meters(highest)}."
    }
  }
}

fn signed(millimeters: Int) -> Text { "{if millimeters > 0 { "+" } else { "" }}{millimeters} mm" }
