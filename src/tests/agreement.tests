// Compares the command with the slow model, on made-up sites.
import server/scenarios { CommandResult, run_command }
import ./made_up
import ./model { Blame, Outcome }
import ./refusals
import ./sites { Site, Spot, meters }
import ./tool { table_rows, with_tool }

// Runs both commands on the site's book, and compares all their figures with the model's.
fn check_site(site: Site) -> Outcome {
  var command: Text = "plan -"
  if site.new_setup is some(setup) {
    command.add(" --backsight {setup.mark.name} {meters(setup.line_of_sight - setup.mark.level)}")
  }

  reduced = run_command("levels -", input: site.book())
  planned = run_command(command, input: site.book())
  if model.expected_survey_refusal(site) is some((outcome, refusal)) {
    expect reduced == refusal
    expect planned == refusal
    return outcome
  }

  expect reduced.exit_code == 0
  expect table_rows(reduced.stdout, "Setup") == model.expected_levels(site)
  if model.expected_pipe_refusal(site) is some((outcome, refusal)) {
    check_refusal(site, refusal, planned)
    return outcome
  }

  expect planned.exit_code == 0
  check_sheet(site, planned.stdout)
  :planned
}

// If a given level is to blame, this also tries each end of its range, and a millimeter beyond.
fn check_refusal(site: Site, refusal: CommandResult, planned: CommandResult) {
  Blame { at, lowest, highest } = model.blame(site) else {
    expect planned == refusal
    return
  }

  expect planned == refusals.blaming(
    refusal,
    site.pegs[at].spot.name,
    meters(lowest),
    meters(highest),
    has_levels_downstream: site.pegs[at + 1..].any(peg => peg.given_level is not none),
  )

  var amended = site.keeping_given_levels(at)
  for (level, exit_code) in [(lowest - 1, 1), (lowest, 0), (highest, 0), (highest + 1, 1)] {
    amended.pegs[at].given_level = level
    expect run_command("plan -", input: amended.book()).exit_code == exit_code
  }
}

fn check_sheet(site: Site, sheet: Str) {
  expected = model.expected_tables(site)
  expect table_rows(sheet, "Peg") == expected.pegs
  expect table_rows(sheet, "From") == expected.sections
  check_optional_table(sheet, "Backdrop", expected.backdrops)
  check_optional_table(sheet, "Moved", expected.moves)
}

fn check_optional_table(sheet: Str, heading: Str, rows: [Text]) {
  if rows.is_empty() {
    expect not sheet.contains(heading)
  } else {
    expect table_rows(sheet, heading) == rows
  }
}

test "every figure for a made-up site agrees with a slow model" (seed: u32) with scenarios {
  with_tool(() => { _ = check_site(made_up.basic_site(seed)) })
}

test "a site with the optional lines agrees with the slow model too" (seed: u32) with scenarios {
  with_tool(() => { _ = check_site(made_up.site_with_options(seed)) })
}

test "a site with given levels agrees with the slow model too" (seed: u32) with scenarios {
  with_tool(() => { _ = check_site(made_up.site_with_given_levels(seed)) })
}

test "so does a site that has a plan until its levels are given" (seed: u32) with scenarios {
  with_tool(() => { _ = check_site(made_up.site_with_slack(seed)) })
}

test "the made-up sites reach every outcome, and every way to sight a peg" with scenarios {
  var outcomes = Set<Outcome>(), planned = List<Site>()
  with_tool(() => {
    for seed in 0..200 {
      for site in [
        made_up.basic_site(u32(seed)),
        made_up.site_with_options(u32(seed)),
        made_up.site_with_given_levels(u32(seed)),
        made_up.site_with_slack(u32(seed)),
      ] {
        outcome = check_site(site)
        outcomes.add(outcome)
        if outcome == :planned { planned.push(site) }
      }
    }
  })

  expect outcomes.size == Outcome.all.size
  as_surveyed = planned.filter(site => site.new_setup is none)
  expect as_surveyed.any(
    site => has_peg(site, spot => spot == site.benchmark and site.setups.size > 1)
  )
  expect as_surveyed.any(site => has_peg(site, spot => site.setups[0].intermediates.has(spot)))
  expect as_surveyed.any(site => has_peg(site, spot => site.setups[0].fore == spot))
  expect as_surveyed.any(site => has_peg(site, spot => {
    site.setups.count(setup => setup.intermediates.has(spot)) > 1
  }))

  // A peg's or a mark's lowest sight may be its first, or a later one.
  for sign in [-1, 1] {
    expect as_surveyed.any(site => has_peg(site, spot => is_checked(site, spot, sign)))
    expect planned.any(site => site.new_setup is some(setup) and is_checked(site, setup.mark, sign))
  }

  for name in ["BM", "GATE"] {
    expect planned.any(site => model.checks(site).any(check => {
      check.name == name and check.error != 0 and check.error != site.closing_error
    }))
  }

  expect planned.any(site => {
    site.limits.outlet is not none
      and site.limits.max_depth is not none
      and site.pegs.any(peg => peg.backdrop is not none and peg.cover is not none)
  })

  expect planned.any(site => {
    site.pegs.count(peg => peg.given_level is not none) > 1
      and site.pegs.any(peg => peg.backdrop is not none and peg.given_level is not none)
  })

  for side in [" in ", " out "] {
    expect planned.any(site => model.expected_moves(site).any(row => row.contains(side)))
  }

  expect planned.any(
    site => site.new_setup is not none and not model.expected_moves(site).is_empty()
  )
  expect planned.any(site => site.new_setup?.mark == site.benchmark)
  expect planned.any(site => has_peg(site, spot => spot.level > model.tripod(site, spot).1))
}

test "the made-up sites blame every kind of given level" {
  var kinds = Set<(Bool, Bool, Bool)>()
  for seed in 0..300 {
    site = made_up.site_with_slack(u32(seed))
    at = model.blame(site)?.at else continue
    kinds.add(
      (
        site.pegs[..at].any(peg => peg.given_level is not none),
        site.pegs[at].backdrop is not none,
        site.pegs[at + 1..].any(peg => peg.given_level is not none),
      )
    )
  }

  expect kinds.size == 8
}

// The spot isn't the benchmark, and its last corrected level is above its first, or below it.
fn is_checked(site: Site, spot: Spot, sign: Int) -> Bool {
  levels = sites.sighted_levels(site.setups, spot.name)
  spot != site.benchmark and (levels[levels.size - 1] - levels[0]).sign() == sign
}

fn has_peg(site: Site, matches: fn(Spot) -> Bool) -> Bool {
  site.pegs.any(peg => matches(peg.spot))
}
