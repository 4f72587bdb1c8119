// Makes up sites from a seed, with many of their figures at the edge of what gets a plan.
import random
import ./model
import ./sites { Limits, NewSetup, Site, SitePeg, SiteSetup, Spot }

pub fn basic_site(seed: u32) -> Site {
  var rng = random.new(seed)
  datum = between(edit rng, -2000, 5000)
  benchmark = Spot { name: "BM", level: datum + between(edit rng, -400, 400) }
  spots = List.filled_by(between(edit rng, 2, 7), at => {
    Spot { name: "P{at}", level: datum + between(edit rng, -400, 400) }
  })

  // A setup ends on one of the spots or on a change point of its own, until the last closes the
  // loop.
  var setups = List<SiteSetup>()
  count = between(edit rng, 1, 6)
  for at in 0..count {
    fore = if at == count - 1 {
      benchmark
    } else if rng.below(2) == 0 {
      spots[rng.below(spots.size)]
    } else {
      Spot { name: "CP{at}", level: datum + between(edit rng, -400, 400) }
    }

    line_of_sight = datum + between(edit rng, 500, 2000)
    setups.push(SiteSetup { line_of_sight, intermediates: [], fore })
  }

  for spot in spots {
    sights = Int(not setups.any(setup => setup.fore == spot)) + Int(rng.below(3) == 0)
    for _ in 0..sights { setups[rng.below(count)].intermediates.push(spot) }
  }

  marks = spots + setups.map(setup => setup.fore)

  // A check may disagree with the point's other sights, and may come before its foresight.
  gate = Spot { name: "GATE", level: datum }
  checked = [benchmark, benchmark, gate, gate, gate] + marks
  for _ in 0..[0, 1, 2, 4][rng.below(4)] {
    spot = checked[rng.below(checked.size)]
    check = Spot { ..spot, level: spot.level + between(edit rng, -15, 15) }
    setups[rng.below(count)].intermediates.push(check)
  }

  var on_run = copy spots
  if rng.below(3) == 0 { on_run.push(benchmark) }
  rng.shuffle(edit on_run)
  var pegs = List<SitePeg>(), distance = between(edit rng, 0, 3000)
  for spot in on_run {
    (level, highest_level) = level_range(setups, spot)
    pegs.push(SitePeg { spot: Spot { ..spot, level }, highest_level, distance })
    distance += between(edit rng, 1000, 12_000)
  }

  chosen = marks[rng.below(marks.size)]
  mark = Spot { ..chosen, level: level_range(setups, chosen).0 }
  new_setup = NewSetup { mark, line_of_sight: mark.level + between(edit rng, 0, 900) }

  closing_error = between(edit rng, -20, 20)
  limits = made_up_limits(edit rng)
  Site {
    benchmark,
    setups,
    closing_error,
    closing_limit: max(closing_error.abs() + between(edit rng, -1, 8), 0),
    limits,
    inlet: model.highest_inlet(limits, pegs)
      + [0, 1, -1, between(edit rng, -900, 200)][rng.below(4)],
    pegs,
    new_setup: if rng.below(2) == 0 { new_setup } else { none },
  }
}

// A site that may also have backdrops, pegs with their own cover, an outlet and a depth limit.
pub fn site_with_options(seed: u32) -> Site {
  var site = basic_site(seed), rng = random.new(~seed)
  for edit peg in site.pegs {
    if rng.below(4) == 0 { peg.cover = between(edit rng, 0, 1200) }
    if rng.below(3) == 0 {
      least = [0, between(edit rng, 0, 400)][rng.below(2)]
      spare = if rng.below(6) == 0 { between(edit rng, -1, 0) } else { between(edit rng, 0, 900) }
      peg.backdrop = (least, least + max(2 * site.limits.tolerance + spare, 0))
    }
  }

  // Each of these is at the edge of what a pipe to the highest inlet needs, or well to either side.
  site.inlet = model.highest_inlet(site.limits, site.pegs)
  rows = model.rows_of(site.limits, site.pegs)
  inverts = List.filled_by(rows.size, at => site.inlet + model.least_fall(rows, at, rows.size - 1))
  if rng.below(2) == 0 { site.limits.outlet = inverts[0] - margin(edit rng) }
  if rng.below(2) == 0 {
    depths = List.filled_by(rows.size, at => rows[at].peg.highest_level - inverts[at])
    deepest = depths.max() else panic("a run has pegs")
    site.limits.max_depth = max(deepest + site.limits.tolerance + margin(edit rng), 0)
  }

  site.inlet -= margin(edit rng)
  site
}

// A site that may also have levels given at its pegs. Each is near the level that the plan would
// choose, or near the lowest that could still fall to the inlet, or well to either side.
pub fn site_with_given_levels(seed: u32) -> Site {
  var site = site_with_options(seed), rng = random.new(seed +% 1)
  rows = model.rows_of(site.limits, site.pegs)
  has_falls = rows[1..].all(row => not row.falls.is_empty())
  planned = if has_falls { model.shallowest_pipe(site) } else { rows.map(_ => site.inlet) }
  for edit peg in site.pegs {
    if rng.below(3) != 0 { continue }

    at = model.leaving_row(rows, peg)
    flattest = site.inlet + model.least_fall(rows, at, rows.size - 1)
    levels = [
      planned[at] - between(edit rng, 0, 20),
      planned[at] - margin(edit rng),
      flattest + margin(edit rng),
    ]
    peg.given_level = levels[rng.below(levels.size)]
  }

  site
}

// A site that would have a plan if no levels were given. Each is one that some pipe has at that
// peg, or is just outside those, so they often move other inverts, or clash with each other.
pub fn site_with_slack(seed: u32) -> Site {
  var rng = random.new(seed)
  loop {
    var site = site_with_options(u32(rng.below(1_000_000_000)))
    site.closing_limit = 100
    site.inlet -= between(edit rng, 0, 300)
    if not model.has_pipe(site) { continue }

    rows = model.rows_of(site.limits, site.pegs)
    deepest = model.deepest_pipe(site)
    shallowest = model.shallowest_pipe(site)
    for edit peg in site.pegs {
      at = model.leaving_row(rows, peg)
      if rng.below(3) == 0 {
        peg.given_level = between(edit rng, deepest[at] - 1, shallowest[at] + 1)
      }
    }

    return site
  }
}

fn made_up_limits(edit rng: random.Rng) -> Limits {
  steepest = between(edit rng, 5, 60)
  Limits {
    steepest,
    flattest: steepest + between(edit rng, 0, 120),
    cover: between(edit rng, 0, 1200),
    diameter: between(edit rng, 50, 200),
    wall: between(edit rng, 0, 8),
    tolerance: between(edit rng, 0, 8),
  }
}

fn between(edit rng: random.Rng, low: Int, high: Int) -> Int { low + rng.below(high - low + 1) }

fn margin(edit rng: random.Rng) -> Int { [0, 0, 1, -1, between(edit rng, -300, 900)][rng.below(5)] }

// The lowest and the highest level that the spot was sighted at. The benchmark keeps its own.
fn level_range(setups: [SiteSetup], spot: Spot) -> (Int, Int) {
  if spot.name == "BM" { return (spot.level, spot.level) }

  levels = sites.sighted_levels(setups, spot.name).sorted()
  (levels[0], levels[levels.size - 1])
}
