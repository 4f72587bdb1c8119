// A site whose true levels are known, and the book that surveying it gives. Nothing here uses the
// program's own code.

pub data Limits {
  steepest: Int,
  flattest: Int,
  cover: Int,
  diameter: Int,
  wall: Int,
  tolerance: Int,
  outlet: Int? = none,
  max_depth: Int? = none,
}

pub data Spot { name: Text, level: Int }

// `spot` has the lowest level that the peg was sighted at.
pub data SitePeg {
  spot: Spot,
  highest_level: Int,
  distance: Int,
  cover: Int? = none,
  backdrop: (Int, Int)? = none,
  given_level: Int? = none,
}

pub data SiteSetup { line_of_sight: Int, intermediates: List<Spot>, fore: Spot }

// Where the tripod stands after the survey, and the point that it looks back to.
pub data NewSetup { mark: Spot, line_of_sight: Int }

pub data Site {
  benchmark: Spot,
  setups: List<SiteSetup>,
  closing_error: Int,
  closing_limit: Int,
  limits: Limits,
  inlet: Int,
  pegs: List<SitePeg>,
  new_setup: NewSetup?,
}

// The same site with only the levels that are given at its first `count` pegs.
pub fn Site.keeping_given_levels(self, count: Int) -> Site {
  var site = self
  for at in count..site.pegs.size { site.pegs[at].given_level = none }
  site
}

pub fn Site.without_given_levels(self) -> Site { @keeping_given_levels(0) }

pub fn meters(millimeters: Int) -> Text {
  sign = if millimeters < 0 { "-" } else { "" }
  "{sign}{millimeters.abs() / 1000}.{(millimeters.abs() % 1000).zero_pad(3)}"
}

// How far this setup's backsight is misread. These add up to the closing error in the way that
// NOTES.md says it's spread, so the corrected levels are the true ones.
pub fn Site.misreading(self, at: Int) -> Int { @error_after(at + 1) - @error_after(at) }

pub fn Site.error_after(self, setups: Int) -> Int {
  exact = F64(@closing_error * setups) / F64(@setups.size)
  (exact - 0.5).ceil().to_int() else panic("the error is small")
}

// The level that each sight on this name gives, in the book's order.
pub fn sighted_levels(setups: [SiteSetup], name: Str) -> List<Int> {
  sighted = setups.flat_map(setup => setup.intermediates + [setup.fore])
  sighted.filter(spot => spot.name == name).map(spot => spot.level)
}

// The point that this setup looks back to.
pub fn Site.back(self, at: Int) -> Spot {
  if at == 0 { @benchmark } else { @setups[at - 1].fore }
}

pub fn Site.back_reading(self, at: Int) -> Int {
  @setups[at].line_of_sight - @back(at).level + @misreading(at)
}

// Each setup's readings are followed by some of the pegs, since the kinds of line may be mixed.
pub fn Site.book(self) -> Text {
  var text =
    "inlet {meters(@inlet)}\nflattest 1:{@limits.flattest}\nsteepest 1:{@limits.steepest}\n"
      + "cover {meters(@limits.cover)}m\npipe-diameter {@limits.diameter}mm\n"
      + "pipe-wall {@limits.wall}mm\ntolerance {@limits.tolerance}mm\n"
  if @limits.outlet is some(outlet) { text.add("outlet {meters(outlet)}\n") }
  for peg in reverse @pegs {
    if peg.given_level is some(level) { text.add("invert-at {peg.spot.name} {meters(level)}\n") }
    if peg.backdrop is some((least, most)) {
      text.add("backdrop {peg.spot.name} {least}mm {meters(most)}m\n")
    }
  }

  peg_lines: List<Text> = @pegs.map(peg => "peg {peg.spot.name} {meters(peg.distance)}\n")
  for at, setup in @setups {
    text.add("\nBS {@back(at).name} {meters(@back_reading(at))}  # setup {at + 1}\n")
    for spot in setup.intermediates {
      text.add("is {spot.name} {meters(setup.line_of_sight - spot.level)}\n")
    }

    if peg_lines.get(at) is some(line) { text.add(line) }
    text.add("fs {setup.fore.name} {meters(setup.line_of_sight - setup.fore.level)}\n")
  }

  for at in @setups.size..peg_lines.size { text.add(peg_lines[at]) }
  for peg in @pegs {
    if peg.cover is some(cover) { text.add("cover-at {peg.spot.name} {cover}mm\n") }
  }

  if @limits.max_depth is some(depth) { text.add("max-depth {depth}mm\n") }
  text + "closing-limit {@closing_limit}mm\nbenchmark BM {meters(@benchmark.level)}"
}
