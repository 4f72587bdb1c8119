// Made-up sites whose true levels are known, and a slow model of the plan for each. Nothing here
// uses the program's own code.
import random

pub data Limits {
  steepest: Int,
  flattest: Int,
  cover: Int,
  diameter: Int,
  wall: Int,
  tolerance: Int,
}

pub data Spot { name: Text, level: Int }
pub data SitePeg { spot: Spot, distance: Int }
pub data SiteSetup { line_of_sight: Int, intermediates: List<Spot>, fore: Spot }

// Where the tripod stands after the survey, and the point that it looks back to.
pub data Move { mark: Spot, line_of_sight: Int }

pub data Site {
  benchmark: Spot,
  setups: List<SiteSetup>,
  closing_error: Int,
  closing_limit: Int,
  limits: Limits,
  inlet: Int,
  pegs: List<SitePeg>,
  moved: Move?,
}

fn between(edit rng: random.Rng, low: Int, high: Int) -> Int { low + rng.below(high - low + 1) }

pub fn made_up(seed: u32) -> Site {
  var rng = random.new(seed)
  datum = between(edit rng, -2000, 5000)
  benchmark = Spot { name: "BM", level: datum + between(edit rng, -400, 400) }
  spots = List.filled_by(between(edit rng, 2, 7), at => {
    Spot { name: "P{at}", level: datum + between(edit rng, -400, 400) }
  })

  // A setup ends on one of the spots or on a change point of its own, until the last closes the
  // loop.
  var setups = List<SiteSetup>()
  count = between(edit rng, 1, 6)
  for at in 0..count {
    fore = if at == count - 1 {
      benchmark
    } else if rng.below(2) == 0 {
      spots[rng.below(spots.size)]
    } else {
      Spot { name: "CP{at}", level: datum + between(edit rng, -400, 400) }
    }

    line_of_sight = datum + between(edit rng, 500, 2000)
    setups.push(SiteSetup { line_of_sight, intermediates: [], fore })
  }

  for spot in spots {
    sights = Int(not setups.any(setup => setup.fore == spot)) + Int(rng.below(3) == 0)
    for _ in 0..sights { setups[rng.below(count)].intermediates.push(spot) }
  }

  marks = spots + setups.map(setup => setup.fore)

  // A check may disagree with the point's other sights, and may come before its foresight.
  gate = Spot { name: "GATE", level: datum }
  checked = [benchmark, benchmark, gate, gate, gate] + marks
  for _ in 0..[0, 1, 2, 4][rng.below(4)] {
    spot = checked[rng.below(checked.size)]
    check = Spot { ..spot, level: spot.level + between(edit rng, -15, 15) }
    setups[rng.below(count)].intermediates.push(check)
  }

  var on_run = copy spots
  if rng.below(3) == 0 { on_run.push(benchmark) }
  rng.shuffle(edit on_run)
  var pegs = List<SitePeg>(), distance = between(edit rng, 0, 3000)
  for spot in on_run {
    pegs.push(SitePeg { spot: lowest(setups, spot), distance })
    distance += between(edit rng, 1000, 12_000)
  }

  mark = lowest(setups, marks[rng.below(marks.size)])
  move = Move { mark, line_of_sight: mark.level + between(edit rng, 0, 900) }

  closing_error = between(edit rng, -20, 20)
  limits = made_up_limits(edit rng)
  Site {
    benchmark,
    setups,
    closing_error,
    closing_limit: max(closing_error.abs() + between(edit rng, -1, 8), 0),
    limits,
    inlet: highest_inlet(limits, pegs) + [0, 1, -1, between(edit rng, -900, 200)][rng.below(4)],
    pegs,
    moved: if rng.below(2) == 0 { move } else { none },
  }
}

// The spot at the lowest level that it was sighted at. The benchmark stays as it is.
fn lowest(setups: [SiteSetup], spot: Spot) -> Spot {
  if spot.name == "BM" { return spot }

  sighted = setups.flat_map(setup => setup.intermediates + [setup.fore])
  sighted.filter(other => other.name == spot.name).sorted_by(other => other.level)[0]
}

fn made_up_limits(edit rng: random.Rng) -> Limits {
  steepest = between(edit rng, 5, 60)
  Limits {
    steepest,
    flattest: steepest + between(edit rng, 0, 120),
    cover: between(edit rng, 0, 1200),
    diameter: between(edit rng, 50, 200),
    wall: between(edit rng, 0, 8),
    tolerance: between(edit rng, 0, 8),
  }
}

pub fn meters(millimeters: Int) -> Text {
  sign = if millimeters < 0 { "-" } else { "" }
  "{sign}{millimeters.abs() / 1000}.{(millimeters.abs() % 1000).zero_pad(3)}"
}

// How far this setup's backsight is misread. These add up to the closing error in the way that
// NOTES.md says it's spread, so the corrected levels are the true ones.
pub fn Site.misreading(self, at: Int) -> Int { @error_after(at + 1) - @error_after(at) }

fn Site.error_after(self, setups: Int) -> Int {
  exact = F64(@closing_error * setups) / F64(@setups.size)
  (exact - 0.5).ceil().to_int() else panic("the error is small")
}

pub data SiteCheck { setup: Int, name: Text, error: Int }

// Each sight on a point that was sighted before, with its error before any correction.
pub fn Site.checks(self) -> List<SiteCheck> {
  var checks = List<SiteCheck>(), seen: List<Spot> = [@benchmark]
  for at, setup in @setups {
    for spot in setup.intermediates + [setup.fore] {
      level = spot.level + @error_after(at + 1)
      if seen.first_where(earlier => earlier.name == spot.name) is some(first) {
        checks.push(SiteCheck { setup: at, name: spot.name, error: level - first.level })
      }

      seen.push(Spot { name: spot.name, level })
    }
  }

  checks
}

// The point that this setup looks back to.
pub fn Site.back(self, at: Int) -> Spot {
  if at == 0 { @benchmark } else { @setups[at - 1].fore }
}

pub fn Site.back_reading(self, at: Int) -> Int {
  @setups[at].line_of_sight - @back(at).level + @misreading(at)
}

// Each setup's readings are followed by some of the pegs, since the kinds of line may be mixed.
pub fn Site.book(self) -> Text {
  var text =
    "inlet {meters(@inlet)}\nflattest 1:{@limits.flattest}\nsteepest 1:{@limits.steepest}\n"
      + "cover {meters(@limits.cover)}m\npipe-diameter {@limits.diameter}mm\n"
      + "pipe-wall {@limits.wall}mm\ntolerance {@limits.tolerance}mm\n"
  peg_lines: List<Text> = @pegs.map(peg => "peg {peg.spot.name} {meters(peg.distance)}\n")
  for at, setup in @setups {
    text.add("\nBS {@back(at).name} {meters(@back_reading(at))}  # setup {at + 1}\n")
    for spot in setup.intermediates {
      text.add("is {spot.name} {meters(setup.line_of_sight - spot.level)}\n")
    }

    if peg_lines.get(at) is some(line) { text.add(line) }
    text.add("fs {setup.fore.name} {meters(setup.line_of_sight - setup.fore.level)}\n")
  }

  for at in @setups.size..peg_lines.size { text.add(peg_lines[at]) }
  text + "closing-limit {@closing_limit}mm\nbenchmark BM {meters(@benchmark.level)}"
}

// The name and the line of sight of the setup that a peg is set out from.
pub fn Site.tripod(self, spot: Spot) -> (Text, Int) {
  if @moved is some(move) { return ("new", move.line_of_sight) }

  first = @setups.find_where(setup => setup.fore == spot or setup.intermediates.has(spot))
    else panic("every peg is sighted")
  at = if spot == @benchmark { @setups.size - 1 } else { first }
  ("{at + 1}", @setups[at].line_of_sight)
}

// Every fall that the section that ends at this peg may be planned with, least first.
pub fn safe_falls(limits: Limits, pegs: [SitePeg], at: Int) -> List<Int> {
  length = pegs[at].distance - pegs[at - 1].distance
  var falls = List<Int>()
  for fall in 0..=length / limits.steepest {
    steepest_laid = fall + 2 * limits.tolerance
    flattest_laid = fall - 2 * limits.tolerance
    if steepest_laid * limits.steepest <= length <= flattest_laid * limits.flattest {
      falls.push(fall)
    }
  }

  falls
}

pub fn Limits.least_cover(self, peg: SitePeg, invert: Int) -> Int {
  peg.spot.level - (invert - @wall + @diameter + @tolerance)
}

// The highest inlet that each peg's cover allows, with the pipe below it as flat as is safe.
pub fn inlets_allowed(limits: Limits, pegs: [SitePeg]) -> List<Int> {
  List.filled_by(pegs.size, at => {
    var level = limits.least_cover(pegs[at], 0) - limits.cover
    for below in at + 1..pegs.size { level -= safe_falls(limits, pegs, below).first() else 0 }
    level
  })
}

pub fn highest_inlet(limits: Limits, pegs: [SitePeg]) -> Int {
  inlets_allowed(limits, pegs).min() else panic("a run has pegs")
}

// Starts with the pipe as high as its cover allows, and lowers it until no section is out of
// limits.
pub fn Site.shallowest_pipe(self) -> List<Int> {
  var inverts = @pegs.map(peg => @limits.least_cover(peg, 0) - @limits.cover)
  inverts[inverts.size - 1] = @inlet
  loop {
    before = copy inverts
    for at in 1..inverts.size {
      falls = safe_falls(@limits, @pegs, at)
      inverts[at] = min(inverts[at], inverts[at - 1] - falls[0])
      inverts[at - 1] = min(inverts[at - 1], inverts[at] + falls[falls.size - 1])
    }

    if inverts == before { return inverts }
  }
}
