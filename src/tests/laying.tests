// Lays a pipe by the printed readings, in a made-up trench whose true levels are known, and
// inspects it. Keep this independent of the slow model, so that it can catch a mistake that the
// model and the program share.
import server/scenarios { run_command }
import ../lengths
import ./tool { aim_at, with_tool }

type GroundLevel = Int where -400 <= it <= 400
type SightLevel = Int where 1000 <= it <= 2000
type Spacing = Int where 3000 <= it <= 12_000
type Misreading = Int where -3 <= it <= 3

// Each peg is sighted from a setup of its own.
data TrenchPeg { ground: GroundLevel, line_of_sight: SightLevel, spacing: Spacing }
type Trench = List<TrenchPeg> where 2 <= it.size <= 8

// Every backsight is misread by the same amount, so an even spread recovers the true levels. The
// limit allows for the largest trench, which has nine setups.
fn book_of(trench: Trench, misreading: Misreading, inlet: Int) -> Text {
  var text = "benchmark BM 0\nclosing-limit 27mm\nsteepest 1:40\nflattest 1:60\ncover 600mm\n"
    + "pipe-diameter 110mm\npipe-wall 3mm\ntolerance 5mm\ninlet {lengths.meters(inlet)}\n"
  var mark = "BM", level = 0, distance = 0
  for at, peg in trench {
    distance += peg.spacing
    text.add("bs {mark} {lengths.meters(peg.line_of_sight - level + misreading)}\n")
    text.add("fs P{at} {lengths.meters(peg.line_of_sight - peg.ground)}\n")
    text.add("peg P{at} {lengths.meters(distance)}\n")
    mark = "P{at}"
    level = peg.ground
  }

  text + "bs {mark} {lengths.meters(1000 - level + misreading)}\nfs BM 1\n"
}

// Lays the pipe by the sheet's readings, with the worst errors, and checks it by the true levels.
fn lay_and_inspect(trench: Trench, sheet: Str, inlet: Int) {
  var upstream = 0
  for at, peg in trench {
    readings = aim_at("P{at}", sheet).words().filter_map(word => lengths.read_meters(word))
    invert = peg.line_of_sight - readings[1]
    top = peg.line_of_sight - readings[2]
    expect top - invert == 107
    expect peg.ground - (top + 5) >= 600
    if at > 0 {
      expect ((upstream + 5) - (invert - 5)) * 40 <= peg.spacing
      expect ((upstream - 5) - (invert + 5)) * 60 >= peg.spacing
    }

    upstream = invert
  }

  expect upstream == inlet
}

test "a pipe that's laid to the printed readings passes inspection" (
  trench: Trench,
  misreading: Misreading,
  spare_depth: u8,
) with scenarios {
  with_tool(() => {
    // An inlet above the ground is refused, and the message gives the highest that would work.
    refusal = run_command("plan -", input: book_of(trench, misreading, 500)).stderr
    expect refusal.contains("The inlet has to be at")
    figures = refusal.words().filter_map(word => lengths.read_meters(word))
    highest = figures.last() else panic("the refusal ends with a level")
    expect run_command("plan -", input: book_of(trench, misreading, highest + 1)).exit_code == 1

    for inlet in [highest, highest - spare_depth] {
      sheet = run_command("plan -", input: book_of(trench, misreading, inlet)).stdout
      lay_and_inspect(trench, sheet, inlet)
    }
  })
}
