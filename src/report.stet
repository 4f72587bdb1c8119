// Words the results and the refusals for the contractor.
import unicode
import ./lengths { meters }
import ./survey { ExcessiveError, Reduction }

// The reduced level book, with a row for each sight.
pub fn levels(reduction: Reduction) -> Text {
  var rows: List<List<Text>> = [
    ["Setup", "Point", "Back", "Inter", "Fore", "Correction", "Line of sight", "Level"],
  ]
  for index, setup in reduction.setups {
    back = setup.sights.back
    rows.push([
      "{index + 1}",
      back.point,
      meters(back.reading),
      "",
      "",
      signed(setup.correction),
      meters(setup.line_of_sight),
      meters(setup.starting_level()),
    ])

    for sight in setup.sights.intermediates {
      level = meters(setup.level_of(sight))
      rows.push(["", sight.point, "", meters(sight.reading), "", "", "", level])
    }

    fore = setup.sights.fore
    rows.push(["", fore.point, "", "", meters(fore.reading), "", "", meters(setup.level_of(fore))])
  }

  unicode.format_table(rows, [:left, :left, :right, :right, :right, :right, :right, :right])
    + "\n{closure(reduction)}\n"
}

fn closure(reduction: Reduction) -> Text {
  "Closing error {signed(reduction.closing_error)} over {reduction.setups.size.with_noun("setup")}, "
    + "within the limit of {reduction.closing_limit} mm."
}

pub fn excessive_error(refusal: ExcessiveError) -> Text {
  "the closing error is {signed(refusal.closing_error)}, over the limit of "
    + "{refusal.closing_limit} mm. Check the readings, or level the loop again."
}

fn signed(millimeters: Int) -> Text { "{if millimeters > 0 { "+" } else { "" }}{millimeters} mm" }
