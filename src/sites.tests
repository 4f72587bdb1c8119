// Made-up sites whose true levels are known, and a slow model of the plan for each. Nothing here
// uses the program's own code.
import random

pub data Limits {
  steepest: Int,
  flattest: Int,
  cover: Int,
  diameter: Int,
  wall: Int,
  tolerance: Int,
  outlet: Int? = none,
  max_depth: Int? = none,
}

pub data Spot { name: Text, level: Int }

// `spot` has the lowest level that the peg was sighted at.
pub data SitePeg {
  spot: Spot,
  highest_level: Int,
  distance: Int,
  cover: Int? = none,
  backdrop: (Int, Int)? = none,
  invert: Int? = none,
}

pub data SiteSetup { line_of_sight: Int, intermediates: List<Spot>, fore: Spot }

// Where the tripod stands after the survey, and the point that it looks back to.
pub data Move { mark: Spot, line_of_sight: Int }

pub data Site {
  benchmark: Spot,
  setups: List<SiteSetup>,
  closing_error: Int,
  closing_limit: Int,
  limits: Limits,
  inlet: Int,
  pegs: List<SitePeg>,
  moved: Move?,
}

fn between(edit rng: random.Rng, low: Int, high: Int) -> Int { low + rng.below(high - low + 1) }

pub fn made_up(seed: u32) -> Site {
  var rng = random.new(seed)
  datum = between(edit rng, -2000, 5000)
  benchmark = Spot { name: "BM", level: datum + between(edit rng, -400, 400) }
  spots = List.filled_by(between(edit rng, 2, 7), at => {
    Spot { name: "P{at}", level: datum + between(edit rng, -400, 400) }
  })

  // A setup ends on one of the spots or on a change point of its own, until the last closes the
  // loop.
  var setups = List<SiteSetup>()
  count = between(edit rng, 1, 6)
  for at in 0..count {
    fore = if at == count - 1 {
      benchmark
    } else if rng.below(2) == 0 {
      spots[rng.below(spots.size)]
    } else {
      Spot { name: "CP{at}", level: datum + between(edit rng, -400, 400) }
    }

    line_of_sight = datum + between(edit rng, 500, 2000)
    setups.push(SiteSetup { line_of_sight, intermediates: [], fore })
  }

  for spot in spots {
    sights = Int(not setups.any(setup => setup.fore == spot)) + Int(rng.below(3) == 0)
    for _ in 0..sights { setups[rng.below(count)].intermediates.push(spot) }
  }

  marks = spots + setups.map(setup => setup.fore)

  // A check may disagree with the point's other sights, and may come before its foresight.
  gate = Spot { name: "GATE", level: datum }
  checked = [benchmark, benchmark, gate, gate, gate] + marks
  for _ in 0..[0, 1, 2, 4][rng.below(4)] {
    spot = checked[rng.below(checked.size)]
    check = Spot { ..spot, level: spot.level + between(edit rng, -15, 15) }
    setups[rng.below(count)].intermediates.push(check)
  }

  var on_run = copy spots
  if rng.below(3) == 0 { on_run.push(benchmark) }
  rng.shuffle(edit on_run)
  var pegs = List<SitePeg>(), distance = between(edit rng, 0, 3000)
  for spot in on_run {
    pegs.push(SitePeg {
      spot: lowest(setups, spot),
      highest_level: highest_level(setups, spot),
      distance,
    })

    distance += between(edit rng, 1000, 12_000)
  }

  mark = lowest(setups, marks[rng.below(marks.size)])
  move = Move { mark, line_of_sight: mark.level + between(edit rng, 0, 900) }

  closing_error = between(edit rng, -20, 20)
  limits = made_up_limits(edit rng)
  Site {
    benchmark,
    setups,
    closing_error,
    closing_limit: max(closing_error.abs() + between(edit rng, -1, 8), 0),
    limits,
    inlet: highest_inlet(limits, pegs) + [0, 1, -1, between(edit rng, -900, 200)][rng.below(4)],
    pegs,
    moved: if rng.below(2) == 0 { move } else { none },
  }
}

// A site that may also have backdrops, pegs with their own cover, an outlet and a depth limit.
pub fn made_up_with_options(seed: u32) -> Site {
  var site = made_up(seed), rng = random.new(~seed)
  for edit peg in site.pegs {
    if rng.below(4) == 0 { peg.cover = between(edit rng, 0, 1200) }
    if rng.below(3) == 0 {
      least = [0, between(edit rng, 0, 400)][rng.below(2)]
      spare = if rng.below(6) == 0 { between(edit rng, -1, 0) } else { between(edit rng, 0, 900) }
      peg.backdrop = (least, least + max(2 * site.limits.tolerance + spare, 0))
    }
  }

  // Each of these is at the edge of what a pipe to the highest inlet needs, or well to either side.
  site.inlet = highest_inlet(site.limits, site.pegs)
  rows = rows_of(site.limits, site.pegs)
  inverts = List.filled_by(rows.size, at => site.inlet + least_fall(rows, at, rows.size - 1))
  if rng.below(2) == 0 { site.limits.outlet = inverts[0] - margin(edit rng) }
  if rng.below(2) == 0 {
    depths = List.filled_by(rows.size, at => rows[at].peg.highest_level - inverts[at])
    deepest = depths.max() else panic("a run has pegs")
    site.limits.max_depth = max(deepest + site.limits.tolerance + margin(edit rng), 0)
  }

  site.inlet -= margin(edit rng)
  site
}

// A site that may also have levels given at its pegs. Each is near the level that the plan would
// choose, or near the lowest that could still fall to the inlet, or well to either side.
pub fn made_up_with_inverts(seed: u32) -> Site {
  var site = made_up_with_options(seed), rng = random.new(seed +% 1)
  rows = rows_of(site.limits, site.pegs)
  has_falls = rows[1..].all(row => not row.falls.is_empty())
  planned = if has_falls { site.shallowest_pipe() } else { rows.map(_ => site.inlet) }
  for edit peg in site.pegs {
    if rng.below(3) != 0 { continue }

    at = rows.find_last_where(row => row.peg == peg) else panic("each peg has a row")
    flattest = site.inlet + least_fall(rows, at, rows.size - 1)
    levels = [
      planned[at] - between(edit rng, 0, 20),
      planned[at] - margin(edit rng),
      flattest + margin(edit rng),
    ]
    peg.invert = levels[rng.below(levels.size)]
  }

  site
}

// A site that would have a plan if no levels were given. Each is one that some pipe has at that
// peg, or is just outside those, so they often move other inverts, or clash with each other.
pub fn made_up_with_slack(seed: u32) -> Site {
  var rng = random.new(seed)
  loop {
    var site = made_up_with_options(u32(rng.below(1_000_000_000)))
    site.closing_limit = 100
    site.inlet -= between(edit rng, 0, 300)
    if not site.has_pipe() { continue }

    rows = rows_of(site.limits, site.pegs)
    deepest = site.deepest_pipe()
    shallowest = site.shallowest_pipe()
    for edit peg in site.pegs {
      at = rows.find_last_where(row => row.peg == peg) else panic("each peg has a row")
      if rng.below(3) == 0 {
        peg.invert = between(edit rng, deepest[at] - 1, shallowest[at] + 1)
      }
    }

    return site
  }
}

// The same site with only the levels that are given at its first `count` pegs.
pub fn Site.keeping_given_levels(self, count: Int) -> Site {
  var site = self
  for at in count..site.pegs.size { site.pegs[at].invert = none }
  site
}

fn margin(edit rng: random.Rng) -> Int { [0, 0, 1, -1, between(edit rng, -300, 900)][rng.below(5)] }

// The spot at the lowest level that it was sighted at. The benchmark stays as it is.
fn lowest(setups: [SiteSetup], spot: Spot) -> Spot {
  if spot.name == "BM" { return spot }

  sighted = setups.flat_map(setup => setup.intermediates + [setup.fore])
  sighted.filter(other => other.name == spot.name).sorted_by(other => other.level)[0]
}

fn highest_level(setups: [SiteSetup], spot: Spot) -> Int {
  if spot.name == "BM" { return spot.level }

  sighted = setups.flat_map(setup => setup.intermediates + [setup.fore])
  sighted.filter(other => other.name == spot.name).sorted_by(other => -other.level)[0].level
}

fn made_up_limits(edit rng: random.Rng) -> Limits {
  steepest = between(edit rng, 5, 60)
  Limits {
    steepest,
    flattest: steepest + between(edit rng, 0, 120),
    cover: between(edit rng, 0, 1200),
    diameter: between(edit rng, 50, 200),
    wall: between(edit rng, 0, 8),
    tolerance: between(edit rng, 0, 8),
  }
}

pub fn meters(millimeters: Int) -> Text {
  sign = if millimeters < 0 { "-" } else { "" }
  "{sign}{millimeters.abs() / 1000}.{(millimeters.abs() % 1000).zero_pad(3)}"
}

// How far this setup's backsight is misread. These add up to the closing error in the way that
// NOTES.md says it's spread, so the corrected levels are the true ones.
pub fn Site.misreading(self, at: Int) -> Int { @error_after(at + 1) - @error_after(at) }

fn Site.error_after(self, setups: Int) -> Int {
  exact = F64(@closing_error * setups) / F64(@setups.size)
  (exact - 0.5).ceil().to_int() else panic("the error is small")
}

pub data SiteCheck { setup: Int, name: Text, error: Int }

// Each sight on a point that was sighted before, with its error before any correction.
pub fn Site.checks(self) -> List<SiteCheck> {
  var checks = List<SiteCheck>(), seen: List<Spot> = [@benchmark]
  for at, setup in @setups {
    for spot in setup.intermediates + [setup.fore] {
      level = spot.level + @error_after(at + 1)
      if seen.first_where(earlier => earlier.name == spot.name) is some(first) {
        checks.push(SiteCheck { setup: at, name: spot.name, error: level - first.level })
      }

      seen.push(Spot { name: spot.name, level })
    }
  }

  checks
}

// The point that this setup looks back to.
pub fn Site.back(self, at: Int) -> Spot {
  if at == 0 { @benchmark } else { @setups[at - 1].fore }
}

pub fn Site.back_reading(self, at: Int) -> Int {
  @setups[at].line_of_sight - @back(at).level + @misreading(at)
}

// Each setup's readings are followed by some of the pegs, since the kinds of line may be mixed.
pub fn Site.book(self) -> Text {
  var text =
    "inlet {meters(@inlet)}\nflattest 1:{@limits.flattest}\nsteepest 1:{@limits.steepest}\n"
      + "cover {meters(@limits.cover)}m\npipe-diameter {@limits.diameter}mm\n"
      + "pipe-wall {@limits.wall}mm\ntolerance {@limits.tolerance}mm\n"
  if @limits.outlet is some(outlet) { text.add("outlet {meters(outlet)}\n") }
  for peg in reverse @pegs {
    if peg.invert is some(level) { text.add("invert-at {peg.spot.name} {meters(level)}\n") }
    if peg.backdrop is some((least, most)) {
      text.add("backdrop {peg.spot.name} {least}mm {meters(most)}m\n")
    }
  }

  peg_lines: List<Text> = @pegs.map(peg => "peg {peg.spot.name} {meters(peg.distance)}\n")
  for at, setup in @setups {
    text.add("\nBS {@back(at).name} {meters(@back_reading(at))}  # setup {at + 1}\n")
    for spot in setup.intermediates {
      text.add("is {spot.name} {meters(setup.line_of_sight - spot.level)}\n")
    }

    if peg_lines.get(at) is some(line) { text.add(line) }
    text.add("fs {setup.fore.name} {meters(setup.line_of_sight - setup.fore.level)}\n")
  }

  for at in @setups.size..peg_lines.size { text.add(peg_lines[at]) }
  for peg in @pegs {
    if peg.cover is some(cover) { text.add("cover-at {peg.spot.name} {cover}mm\n") }
  }

  if @limits.max_depth is some(depth) { text.add("max-depth {depth}mm\n") }
  text + "closing-limit {@closing_limit}mm\nbenchmark BM {meters(@benchmark.level)}"
}

// The name and the line of sight of the setup that a peg is set out from.
pub fn Site.tripod(self, spot: Spot) -> (Text, Int) {
  if @moved is some(move) { return ("new", move.line_of_sight) }

  first = @setups.find_where(setup => setup.fore == spot or setup.intermediates.has(spot))
    else panic("every peg is sighted")
  at = if spot == @benchmark { @setups.size - 1 } else { first }
  ("{at + 1}", @setups[at].line_of_sight)
}

// Every fall that the section that ends at this peg may be planned with, least first.
fn safe_falls(limits: Limits, pegs: [SitePeg], at: Int) -> List<Int> {
  length = pegs[at].distance - pegs[at - 1].distance
  var falls = List<Int>()
  for fall in 0..=length / limits.steepest {
    steepest_laid = fall + 2 * limits.tolerance
    flattest_laid = fall - 2 * limits.tolerance
    if steepest_laid * limits.steepest <= length <= flattest_laid * limits.flattest {
      falls.push(fall)
    }
  }

  falls
}

// Every drop that a backdrop may be planned with, least first.
fn safe_drops(limits: Limits, least: Int, most: Int) -> List<Int> {
  List
    .filled_by(most + 1, drop => drop)
    .filter(drop => least <= drop - 2 * limits.tolerance and drop + 2 * limits.tolerance <= most)
}

pub table Side | suffix: Str {
  through      | ""
  arriving     | " in"
  leaving      | " out"
}

// One invert of the pipe. `falls` are the safe ones from the row before, which the first lacks.
pub data Row { peg: SitePeg, side: Side, falls: List<Int> }

pub fn Row.given(self) -> Int? {
  if @side == :arriving { none } else { @peg.invert }
}

pub fn rows_of(limits: Limits, pegs: [SitePeg]) -> List<Row> {
  var rows = List<Row>()
  for at, peg in pegs {
    falls: List<Int> = if at == 0 { [] } else { safe_falls(limits, pegs, at) }
    if peg.backdrop is some((least, most)) {
      rows.push(Row { peg, side: :arriving, falls })
      rows.push(Row { peg, side: :leaving, falls: safe_drops(limits, least, most) })
    } else {
      rows.push(Row { peg, side: :through, falls })
    }
  }

  rows
}

// A row with no safe fall counts as level, so that a site that has one can still be made up.
fn least_fall(rows: [Row], from: Int, to: Int) -> Int {
  rows[from + 1..to + 1].sum(row => row.falls.first() else 0)
}

fn most_fall(rows: [Row], from: Int, to: Int) -> Int {
  rows[from + 1..to + 1].sum(row => row.falls[row.falls.size - 1])
}

pub fn Limits.least_cover(self, peg: SitePeg, invert: Int) -> Int {
  peg.spot.level - (invert - @wall + @diameter + @tolerance)
}

fn Limits.highest_invert(self, peg: SitePeg) -> Int {
  @least_cover(peg, 0) - (peg.cover else @cover)
}

fn Limits.lowest_invert(self, peg: SitePeg) -> Int? {
  @max_depth.map(depth => peg.highest_level - depth + @tolerance)
}

// The highest that this row can be, by the outlet, by the cover at it and at each row before, and
// by any level that's given for the first `kept` rows.
fn highest_at(limits: Limits, rows: [Row], at: Int, kept: Int) -> Int {
  var levels = List.filled_by(
    at + 1,
    from => limits.highest_invert(rows[from].peg) - least_fall(rows, from, at),
  )
  if limits.outlet is some(outlet) { levels.push(outlet - least_fall(rows, 0, at)) }
  for from, row in rows[..kept] {
    if row.given() is some(level) { levels.push(level - least_fall(rows, from, at)) }
  }

  levels.min() else panic("the row has its own cover")
}

// The lowest that this row can be, by the outlet, and by the depth and any given level at each of
// the first `kept` rows.
fn lowest_at(limits: Limits, rows: [Row], at: Int, kept: Int) -> Int? {
  var levels = List<Int>()
  if limits.outlet is some(outlet) { levels.push(outlet - most_fall(rows, 0, at)) }
  for from, row in rows[..kept] {
    if row.given() is some(level) { levels.push(level - most_fall(rows, from, at)) }
    if limits.lowest_invert(row.peg) is some(level) {
      levels.push(level - most_fall(rows, from, at))
    }
  }

  levels.max()
}

// The highest inlet that each row's cover allows, with the pipe below it as flat as is safe.
pub fn inlets_allowed(limits: Limits, rows: [Row]) -> List<Int> {
  List.filled_by(
    rows.size,
    at => limits.highest_invert(rows[at].peg) - least_fall(rows, at, rows.size - 1),
  )
}

pub fn highest_inlet(limits: Limits, pegs: [SitePeg]) -> Int {
  rows = rows_of(limits, pegs)
  highest_at(limits, rows, rows.size - 1, kept: rows.size)
}

pub fn lowest_inlet(limits: Limits, pegs: [SitePeg]) -> Int? {
  rows = rows_of(limits, pegs)
  lowest_at(limits, rows, rows.size - 1, kept: rows.size)
}

pub type Obstacle =
  | short(name: Text, millimeters: Int)
  | deep(name: Text, millimeters: Int)
  | given_high(name: Text, given: Int, highest: Int)
  | given_low(name: Text, given: Int, lowest: Int)

// The first peg that no pipe can pass, wherever the inlet is.
pub fn first_obstacle(limits: Limits, rows: [Row]) -> Obstacle? {
  for at, row in rows {
    if row.side == :leaving { continue }

    name = row.peg.spot.name
    covered = limits.highest_invert(row.peg)
    if lowest_at(limits, rows, at, kept: at) is some(level) and level > covered {
      return :short(name, level - covered)
    }

    out = if row.side == :arriving { at + 1 } else { at }
    leaving = highest_at(limits, rows, out, kept: at)
    if limits.lowest_invert(row.peg) is some(level) and leaving < level {
      return :deep(name, level - leaving)
    }

    given = row.peg.invert else continue
    if given > leaving { return :given_high(name, given, leaving) }

    floors = [lowest_at(limits, rows, out, kept: at), limits.lowest_invert(row.peg)]
    if floors.filter_map(floor => floor).max() is some(level) and given < level {
      return :given_low(name, given, level)
    }
  }

  none
}

pub fn Site.has_pipe(self) -> Bool {
  rows = rows_of(@limits, @pegs)
  rows[1..].all(row => not row.falls.is_empty())
    and first_obstacle(@limits, rows) is none
    and (lowest_inlet(@limits, @pegs) else @inlet) <= @inlet <= highest_inlet(@limits, @pegs)
}

// Starts with each row at its given level, or as high as its cover allows, and lowers them until no
// fall is out of limits.
pub fn Site.shallowest_pipe(self) -> List<Int> {
  rows = rows_of(@limits, @pegs)
  var inverts = rows.map(row => row.given() else @limits.highest_invert(row.peg))
  if @limits.outlet is some(outlet) { inverts[0] = outlet }
  inverts[inverts.size - 1] = @inlet
  loop {
    before = copy inverts
    for at in 1..inverts.size {
      falls = rows[at].falls
      inverts[at] = min(inverts[at], inverts[at - 1] - falls[0])
      inverts[at - 1] = min(inverts[at - 1], inverts[at] + falls[falls.size - 1])
    }

    if inverts == before { return inverts }
  }
}

// Starts with each row as low as its own limits allow, and raises them until no fall is too small
// or too great.
pub fn Site.deepest_pipe(self) -> List<Int> {
  rows = rows_of(@limits, @pegs)
  var inverts = rows.map(row => row.given() else @limits.lowest_invert(row.peg) else @inlet)
  if @limits.outlet is some(outlet) { inverts[0] = outlet }
  inverts[inverts.size - 1] = @inlet
  loop {
    before = copy inverts
    for at in 1..inverts.size {
      falls = rows[at].falls
      inverts[at] = max(inverts[at], inverts[at - 1] - falls[falls.size - 1])
      inverts[at - 1] = max(inverts[at - 1], inverts[at] + falls[0])
    }

    if inverts == before { return inverts }
  }
}

// The peg at this index would get a plan with any level in this range, in place of its own.
pub data Blame { at: Int, lowest: Int, highest: Int }

// Puts the given levels back one at a time, until one leaves no pipe.
pub fn Site.blame(self) -> Blame? {
  if not @keeping_given_levels(0).has_pipe() { return none }

  for at, peg in @pegs {
    if @keeping_given_levels(at + 1).has_pipe() { continue }

    before = @keeping_given_levels(at)
    row = rows_of(@limits, @pegs).find_last_where(row => row.peg == peg)
      else panic("each peg has a row")
    return Blame { at, lowest: before.deepest_pipe()[row], highest: before.shallowest_pipe()[row] }
  }

  none
}
