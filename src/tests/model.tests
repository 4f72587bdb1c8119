// A slow model of the command, which works out what it should print for a site. Nothing here uses
// the program's own code, however alike they look, or one slip would change both.
import server/scenarios { CommandResult }
import ./refusals
import ./sites { Limits, Site, SitePeg, Spot, meters }

pub type Outcome =
  | unclosed
  | failed_benchmark
  | failed_check
  | section_too_short
  | backdrop_too_tight
  | inlet_too_high
  | too_shallow
  | too_deep
  | invert_too_high
  | invert_too_low
  | inlet_out_of_range
  | planned

pub fn expected_survey_refusal(site: Site) -> (Outcome, CommandResult)? {
  limit = site.closing_limit
  if site.closing_error.abs() > limit {
    return (:unclosed, refusals.bad_loop(signed(site.closing_error), limit))
  }

  bad = try checks(site).first_where(check => check.error.abs() > limit)
  (outcome, point): (Outcome, Str) = if bad.name == site.benchmark.name {
    (:failed_benchmark, "the benchmark")
  } else {
    (:failed_check, bad.name)
  }

  (outcome, refusals.bad_check(bad.setup + 1, point, signed(bad.error), limit))
}

pub fn expected_levels(site: Site) -> List<Text> {
  var rows = List<Text>()
  for at, setup in site.setups {
    back = site.back(at)
    rows.push(
      "{at + 1} {back.name} {meters(site.back_reading(at))} {signed(-site.misreading(at))} "
        + in_meters([setup.line_of_sight, back.level])
    )
    for spot in setup.intermediates + [setup.fore] {
      rows.push("{spot.name} {in_meters([setup.line_of_sight - spot.level, spot.level])}")
    }
  }

  rows
}

// This leaves out the sentence on any given level that's to blame.
pub fn expected_pipe_refusal(site: Site) -> (Outcome, CommandResult)? {
  rows = rows_of(site.limits, site.pegs)
  for at in 1..rows.size {
    if not rows[at].falls.is_empty() { continue }

    name = rows[at].peg.spot.name
    if rows[at].side == :leaving {
      return (:backdrop_too_tight, refusals.backdrop_too_tight(name))
    }

    return (:section_too_short, refusals.section_too_short(rows[at - 1].peg.spot.name, name))
  }

  if first_obstacle(site.limits, rows) is some(obstacle) {
    return match obstacle {
      :short(name, amount) => (:too_shallow, refusals.too_shallow(name, amount))
      :deep(name, amount) => (:too_deep, refusals.too_deep(name, amount))
      :given_high(name, given, level) => {
        (:invert_too_high, refusals.invert_too_high(name, meters(given), meters(level)))
      }
      :given_low(name, given, level) => {
        (:invert_too_low, refusals.invert_too_low(name, meters(given), meters(level)))
      }
    }
  }

  highest = highest_inlet(site.limits, site.pegs)
  if lowest_inlet(site.limits, site.pegs) is some(lowest) {
    if lowest <= site.inlet <= highest { return none }
    return (:inlet_out_of_range, refusals.inlet_out_of_range(meters(lowest), meters(highest)))
  }

  if site.inlet <= highest { return none }

  at = inlets_allowed(site.limits, rows).find_last_where(inlet => inlet == highest)
    else panic("one peg sets the highest inlet")
  name = rows[at].peg.spot.name
  (:inlet_too_high, refusals.inlet_too_high(name, site.inlet - highest, meters(highest)))
}

// The rows of each table on a sheet.
pub data Tables { pegs: List<Text>, sections: List<Text>, backdrops: List<Text>, moves: List<Text> }

pub fn expected_tables(site: Site) -> Tables {
  rows = rows_of(site.limits, site.pegs)
  inverts = shallowest_pipe(site)
  margin = 2 * site.limits.tolerance
  var sections = List<Text>(), backdrops = List<Text>()
  for at in 1..rows.size {
    if rows[at].side == :leaving {
      drop = inverts[at - 1] - inverts[at]
      backdrops.push("{rows[at].peg.spot.name} {in_meters([drop, drop - margin, drop + margin])}")
    } else {
      sections.push(expected_section_row(site, rows, inverts, at))
    }
  }

  pegs = List.filled_by(rows.size, at => expected_peg_row(site, rows[at], inverts[at]))
  Tables { pegs, sections, backdrops, moves: expected_moves(site) }
}

fn expected_peg_row(site: Site, row: Row, invert: Int) -> Text {
  peg = row.peg
  Spot { name, level } = peg.spot
  (setup, line_of_sight) = tripod(site, peg.spot)
  top = invert - site.limits.wall + site.limits.diameter
  cover = site.limits.least_cover(peg, invert)
  readings: Text = if level > line_of_sight {
    "- -"
  } else {
    in_meters([line_of_sight - invert, line_of_sight - top])
  }

  figures = in_meters([peg.distance, level, invert, level - invert, cover])
  "{name}{row.side.suffix} {figures} {setup} {readings}"
}

fn expected_section_row(site: Site, rows: [Row], inverts: [Int], at: Int) -> Text {
  upper = rows[at - 1].peg
  lower = rows[at].peg
  length = lower.distance - upper.distance
  fall = inverts[at - 1] - inverts[at]
  margin = 2 * site.limits.tolerance
  tenths = [
    (20 * length + fall) / (2 * fall),
    10 * length / (fall + margin),
    (10 * length).ceil_div(fall - margin),
  ]
  slopes = tenths.map(slope => "1:{slope / 10}.{slope % 10}").join(" ")
  "{upper.spot.name} {lower.spot.name} {in_meters([length, fall])} {slopes}"
}

// Each row whose level wasn't given, and isn't what it would be if none were.
pub fn expected_moves(site: Site) -> List<Text> {
  inverts = shallowest_pipe(site)
  without_given = shallowest_pipe(site.without_given_levels())
  var moves = List<Text>()
  for at, row in rows_of(site.limits, site.pegs) {
    if row.given_level() is none and inverts[at] != without_given[at] {
      moves.push("{row.peg.spot.name}{row.side.suffix} {meters(without_given[at] - inverts[at])}")
    }
  }

  moves
}

fn signed(millimeters: Int) -> Text {
  if millimeters > 0 { "+{millimeters} mm" } else { "{millimeters} mm" }
}

fn in_meters(figures: [Int]) -> Text { figures.map(meters).join(" ") }

pub data SiteCheck { setup: Int, name: Text, error: Int }

// Each sight on a point that was sighted before, with its error before any correction.
pub fn checks(site: Site) -> List<SiteCheck> {
  var checks = List<SiteCheck>(), seen: List<Spot> = [site.benchmark]
  for at, setup in site.setups {
    for spot in setup.intermediates + [setup.fore] {
      level = spot.level + site.error_after(at + 1)
      if seen.first_where(earlier => earlier.name == spot.name) is some(first) {
        checks.push(SiteCheck { setup: at, name: spot.name, error: level - first.level })
      }

      seen.push(Spot { name: spot.name, level })
    }
  }

  checks
}

// The name and the line of sight of the setup that a peg is set out from.
pub fn tripod(site: Site, spot: Spot) -> (Text, Int) {
  if site.new_setup is some(setup) { return ("new", setup.line_of_sight) }

  first = site.setups.find_where(setup => setup.fore == spot or setup.intermediates.has(spot))
    else panic("every peg is sighted")
  at = if spot == site.benchmark { site.setups.size - 1 } else { first }
  ("{at + 1}", site.setups[at].line_of_sight)
}

// Every fall that the section that ends at this peg may be planned with, least first.
fn safe_falls(limits: Limits, pegs: [SitePeg], at: Int) -> List<Int> {
  length = pegs[at].distance - pegs[at - 1].distance
  var falls = List<Int>()
  for fall in 0..=length / limits.steepest {
    steepest_laid = fall + 2 * limits.tolerance
    flattest_laid = fall - 2 * limits.tolerance
    if steepest_laid * limits.steepest <= length <= flattest_laid * limits.flattest {
      falls.push(fall)
    }
  }

  falls
}

// Every drop that a backdrop may be planned with, least first.
fn safe_drops(limits: Limits, least: Int, most: Int) -> List<Int> {
  List
    .filled_by(most + 1, drop => drop)
    .filter(drop => least <= drop - 2 * limits.tolerance and drop + 2 * limits.tolerance <= most)
}

pub table Side | suffix: Str {
  through      | ""
  arriving     | " in"
  leaving      | " out"
}

// One invert of the pipe. `falls` are the safe ones from the row before, which the first lacks.
pub data Row { peg: SitePeg, side: Side, falls: List<Int> }

fn Row.given_level(self) -> Int? {
  if @side == :arriving { none } else { @peg.given_level }
}

pub fn rows_of(limits: Limits, pegs: [SitePeg]) -> List<Row> {
  var rows = List<Row>()
  for at, peg in pegs {
    falls: List<Int> = if at == 0 { [] } else { safe_falls(limits, pegs, at) }
    if peg.backdrop is some((least, most)) {
      rows.push(Row { peg, side: :arriving, falls })
      rows.push(Row { peg, side: :leaving, falls: safe_drops(limits, least, most) })
    } else {
      rows.push(Row { peg, side: :through, falls })
    }
  }

  rows
}

// The index of the row where the pipe leaves this peg.
pub fn leaving_row(rows: [Row], peg: SitePeg) -> Int {
  rows.find_last_where(row => row.peg == peg) else panic("each peg has a row")
}

// A row with no safe fall counts as level, so that a site that has one can still be made up.
pub fn least_fall(rows: [Row], from: Int, to: Int) -> Int {
  rows[from + 1..to + 1].sum(row => row.falls.first() else 0)
}

fn most_fall(rows: [Row], from: Int, to: Int) -> Int {
  rows[from + 1..to + 1].sum(row => row.falls[row.falls.size - 1])
}

fn Limits.least_cover(self, peg: SitePeg, invert: Int) -> Int {
  peg.spot.level - (invert - @wall + @diameter + @tolerance)
}

fn Limits.highest_invert(self, peg: SitePeg) -> Int {
  @least_cover(peg, 0) - (peg.cover else @cover)
}

fn Limits.lowest_invert(self, peg: SitePeg) -> Int? {
  @max_depth.map(depth => peg.highest_level - depth + @tolerance)
}

// The highest that this row can be, by the outlet, by the cover at it and at each row before, and
// by any level that's given for the first `kept` rows.
fn highest_at(limits: Limits, rows: [Row], at: Int, kept: Int) -> Int {
  var levels = List.filled_by(
    at + 1,
    from => limits.highest_invert(rows[from].peg) - least_fall(rows, from, at),
  )
  if limits.outlet is some(outlet) { levels.push(outlet - least_fall(rows, 0, at)) }
  for from, row in rows[..kept] {
    if row.given_level() is some(level) { levels.push(level - least_fall(rows, from, at)) }
  }

  levels.min() else panic("the row has its own cover")
}

// The lowest that this row can be, by the outlet, and by the depth and any given level at each of
// the first `kept` rows.
fn lowest_at(limits: Limits, rows: [Row], at: Int, kept: Int) -> Int? {
  var levels = List<Int>()
  if limits.outlet is some(outlet) { levels.push(outlet - most_fall(rows, 0, at)) }
  for from, row in rows[..kept] {
    if row.given_level() is some(level) { levels.push(level - most_fall(rows, from, at)) }
    if limits.lowest_invert(row.peg) is some(level) {
      levels.push(level - most_fall(rows, from, at))
    }
  }

  levels.max()
}

// The highest inlet that each row's cover allows, with the pipe below it as flat as is safe.
fn inlets_allowed(limits: Limits, rows: [Row]) -> List<Int> {
  List.filled_by(
    rows.size,
    at => limits.highest_invert(rows[at].peg) - least_fall(rows, at, rows.size - 1),
  )
}

pub fn highest_inlet(limits: Limits, pegs: [SitePeg]) -> Int {
  rows = rows_of(limits, pegs)
  highest_at(limits, rows, rows.size - 1, kept: rows.size)
}

fn lowest_inlet(limits: Limits, pegs: [SitePeg]) -> Int? {
  rows = rows_of(limits, pegs)
  lowest_at(limits, rows, rows.size - 1, kept: rows.size)
}

type Obstacle =
  | short(name: Text, millimeters: Int)
  | deep(name: Text, millimeters: Int)
  | given_high(name: Text, given: Int, highest: Int)
  | given_low(name: Text, given: Int, lowest: Int)

// The first peg that no pipe can pass, wherever the inlet is.
fn first_obstacle(limits: Limits, rows: [Row]) -> Obstacle? {
  for at, row in rows {
    if row.side == :leaving { continue }

    name = row.peg.spot.name
    covered = limits.highest_invert(row.peg)
    if lowest_at(limits, rows, at, kept: at) is some(level) and level > covered {
      return :short(name, level - covered)
    }

    out = if row.side == :arriving { at + 1 } else { at }
    leaving = highest_at(limits, rows, out, kept: at)
    if limits.lowest_invert(row.peg) is some(level) and leaving < level {
      return :deep(name, level - leaving)
    }

    given = row.peg.given_level else continue
    if given > leaving { return :given_high(name, given, leaving) }

    floors = [lowest_at(limits, rows, out, kept: at), limits.lowest_invert(row.peg)]
    if floors.filter_map(floor => floor).max() is some(level) and given < level {
      return :given_low(name, given, level)
    }
  }

  none
}

pub fn has_pipe(site: Site) -> Bool {
  rows = rows_of(site.limits, site.pegs)
  rows[1..].all(row => not row.falls.is_empty())
    and first_obstacle(site.limits, rows) is none
    and (lowest_inlet(site.limits, site.pegs) else site.inlet)
      <= site.inlet
      <= highest_inlet(site.limits, site.pegs)
}

// Starts with each row at its given level, or as high as its cover allows, and lowers them until no
// fall is out of limits.
pub fn shallowest_pipe(site: Site) -> List<Int> {
  rows = rows_of(site.limits, site.pegs)
  var inverts = rows.map(row => row.given_level() else site.limits.highest_invert(row.peg))
  if site.limits.outlet is some(outlet) { inverts[0] = outlet }
  inverts[inverts.size - 1] = site.inlet
  loop {
    before = copy inverts
    for at in 1..inverts.size {
      falls = rows[at].falls
      inverts[at] = min(inverts[at], inverts[at - 1] - falls[0])
      inverts[at - 1] = min(inverts[at - 1], inverts[at] + falls[falls.size - 1])
    }

    if inverts == before { return inverts }
  }
}

// Starts with each row as low as its own limits allow, and raises them until no fall is too small
// or too great.
pub fn deepest_pipe(site: Site) -> List<Int> {
  rows = rows_of(site.limits, site.pegs)
  var inverts =
    rows.map(row => row.given_level() else site.limits.lowest_invert(row.peg) else site.inlet)
  if site.limits.outlet is some(outlet) { inverts[0] = outlet }
  inverts[inverts.size - 1] = site.inlet
  loop {
    before = copy inverts
    for at in 1..inverts.size {
      falls = rows[at].falls
      inverts[at] = max(inverts[at], inverts[at - 1] - falls[falls.size - 1])
      inverts[at - 1] = max(inverts[at - 1], inverts[at] + falls[0])
    }

    if inverts == before { return inverts }
  }
}

// The peg at this index would get a plan with any level in this range, in place of its own.
pub data Blame { at: Int, lowest: Int, highest: Int }

// Puts the given levels back one at a time, until one leaves no pipe.
pub fn blame(site: Site) -> Blame? {
  if not has_pipe(site.without_given_levels()) { return none }

  for at, peg in site.pegs {
    if has_pipe(site.keeping_given_levels(at + 1)) { continue }

    before = site.keeping_given_levels(at)
    row = leaving_row(rows_of(site.limits, site.pegs), peg)
    return Blame { at, lowest: deepest_pipe(before)[row], highest: shallowest_pipe(before)[row] }
  }

  none
}
