// A 6 m section may be planned to fall from 110 to 140 mm, and the invert is at least 712 mm deep.
const usual = Design {
  inlet: 49_000,
  steepest: 40,
  flattest: 60,
  cover: 600,
  pipe_height: 107,
  tolerance: 5,
}

fn run_over(grounds: [Int], design: Design = usual, spacing: Int = 6000) -> Run {
  pegs = List.filled_by(grounds.size, at => {
    Peg {
      name: "P{at + 1}",
      distance: at * spacing,
      ground: grounds[at],
      highest_ground: grounds[at],
    }
  })

  Run { design, pegs }
}

fn refusal_of(run: Run) -> Refusal {
  _ = choose_inverts(run) catch refusal { return refusal }
  panic("the pipe was accepted")
}

// A pipe with no drops.
fn unbroken(inverts: [Int]) -> List<Inverts> {
  inverts.map(invert => Inverts { arriving: invert, leaving: invert })
}

test "a section's falls are rounded inward, with twice the tolerance off each limit" {
  expect usual.safe_falls(6000) == Falls { least: 110, most: 140 }
  expect usual.safe_falls(6001) == Falls { least: 111, most: 140 }
  expect usual.safe_falls(5999) == Falls { least: 110, most: 139 }
}

test "under high ground, the pipe climbs from the tank as steeply as it may" {
  expect choose_inverts(run_over([51_000, 51_000, 51_000])) == unbroken([49_280, 49_140, 49_000])
}

test "a hollow holds the pipe down on both sides of it" {
  expect choose_inverts(run_over([51_000, 49_942, 51_000, 51_000]))
    == unbroken([49_370, 49_230, 49_120, 49_000])
}

test "exact cover passes" {
  expect choose_inverts(run_over([49_932, 49_822, 49_712])) == unbroken([49_220, 49_110, 49_000])
}

test "cover that's a millimeter short is refused, and its peg is named" {
  at = each(0..3)
  var grounds = [49_932, 49_822, 49_712]
  grounds[at] -= 1
  run = run_over(grounds)
  expect refusal_of(run) == :inlet_too_high(run.pegs[at], 1, 48_999)
}

test "of several pegs that are short of cover, the shortest is named" {
  run = run_over([49_930, 49_815, 49_709])
  expect refusal_of(run) == :inlet_too_high(run.pegs[1], 7, 48_993)
}

test "a peg's own cover replaces the design's, whether it's more or less" {
  var run = run_over([49_632, 51_000, 49_712])
  run.pegs[0].cover = 300
  expect choose_inverts(run) == unbroken([49_220, 49_110, 49_000])

  run.pegs[2].cover = 601
  expect refusal_of(run) == :inlet_too_high(run.pegs[2], 1, 48_999)
}

test "a section is refused when the tolerance leaves it no fall" {
  expect choose_inverts(run_over([51_000, 51_000], spacing: 2400)) == unbroken([49_050, 49_000])
  expect choose_inverts(run_over([51_000, 51_000], spacing: 2399)) fails :section_too_short(_, _)
}

// Three pegs, with a backdrop at the middle one.
fn stepped(grounds: [Int], least: Length, most: Length) -> Run {
  var run = run_over(grounds)
  run.pegs[1].backdrop = Backdrop { least, most }
  run
}

test "a backdrop drops as far as its limit and its cover allow" {
  (ground, arriving) = each((52_000, 50_030), (50_500, 49_788))
  expect choose_inverts(stepped([52_000, ground, 52_000], 300, 900))[1]
    == Inverts { arriving, leaving: 49_140 }
}

test "a backdrop's least drop, with twice the tolerance, counts against the inlet" {
  expect choose_inverts(stepped([52_000, 50_132, 52_000], 300, 900))[1]
    == Inverts { arriving: 49_420, leaving: 49_110 }

  run = stepped([52_000, 50_131, 52_000], 300, 900)
  expect refusal_of(run) == :inlet_too_high(run.pegs[1], 1, 48_999)
}

test "a backdrop is refused when the tolerance leaves it no drop" {
  grounds = [52_000, 52_000, 52_000]
  expect choose_inverts(stepped(grounds, 300, 320))[1]
    == Inverts { arriving: 49_450, leaving: 49_140 }
  expect choose_inverts(stepped(grounds, 300, 319)) fails :backdrop_too_tight(_)
}

test "of a section and a backdrop that have no fall, the one upstream is refused" {
  run = stepped([52_000, 52_000, 52_000], 300, 300)
  [first, chamber, last] = run.pegs else panic("it has three pegs")
  above = Peg { ..first, distance: 5999 }
  expect refusal_of(Run { ..run, pegs: [above, chamber, last] })
    == :section_too_short(above, chamber)

  below = Peg { ..last, distance: 6001 }
  expect refusal_of(Run { ..run, pegs: [first, chamber, below] }) == :backdrop_too_tight(chamber)
}

test "from an outlet, the pipe stays high for as long as it can" {
  run = run_over([51_000, 51_000, 51_000], Design { ..usual, outlet: 49_240 })
  expect choose_inverts(run) == unbroken([49_240, 49_130, 49_000])
}

test "from an outlet, the first peg that lacks cover is named, though a later one lacks more" {
  at = each(0..2)
  var grounds = [49_992, 49_852, 49_000]
  grounds[at] -= 1
  run = run_over(grounds, Design { ..usual, outlet: 49_280 })
  expect refusal_of(run) == :too_shallow(run.pegs[at], 1)
}

test "exactly the depth limit passes, by the highest ground and with the pipe set low" {
  var run = run_over([49_932, 50_605, 50_000], Design { ..usual, max_depth: 1500 })
  expect choose_inverts(run) == unbroken([49_220, 49_110, 49_000])

  run.pegs[1].highest_ground += 1
  expect refusal_of(run) == :too_deep(run.pegs[1], 1)
}

test "a depth limit can hold the pipe too high for a hollow downstream" {
  run = run_over([51_000, 50_076, 50_000], Design { ..usual, max_depth: 1500 })
  expect refusal_of(run) == :too_shallow(run.pegs[1], 1)
}

test "a depth limit that leaves no room for the cover is refused at the first peg" {
  run = run_over([50_000, 50_000], Design { ..usual, max_depth: 700 })
  expect refusal_of(run) == :too_deep(run.pegs[0], 17)
}

fn with_given_level(take run: Run, at: Int, level: Level) -> Run {
  run.pegs[at].given_level = level
  run
}

test "a given level leaves the other inverts alone, if the pipe then fits" {
  run = run_over([51_000, 51_000, 51_000], Design { ..usual, outlet: 49_240 })
  level: Level = each(49_110, 49_121, 49_130)
  expect choose_inverts(with_given_level(run, 1, level)) == unbroken([49_240, level, 49_000])
}

test "a given level lowers the pipe upstream by just enough that it isn't too steep" {
  run = with_given_level(run_over([51_000, 51_000, 51_000]), 1, 49_139)
  expect choose_inverts(run) == unbroken([49_279, 49_139, 49_000])
}

test "a given level lowers the pipe downstream by just enough that it isn't too flat" {
  run = with_given_level(run_over([51_000, 51_000, 51_000, 51_000]), 0, 49_389)
  expect choose_inverts(run) == unbroken([49_389, 49_279, 49_140, 49_000])
}

test "at a backdrop, the pipe leaves at the given level, and arrives as high as it may" {
  (ground, arriving) = each((52_000, 50_010), (50_500, 49_788))
  run = with_given_level(stepped([52_000, ground, 52_000], 300, 900), 1, 49_120)
  expect choose_inverts(run)[1] == Inverts { arriving, leaving: 49_120 }
}

test "a given level is refused a millimeter beyond its cover or the depth limit" {
  (given, nearest): (Level, Int) = each((49_131, 49_130), (49_119, 49_120))
  run = with_given_level(run_over([49_842, 49_712], Design { ..usual, max_depth: 727 }), 0, given)
  expect refusal_of(run) == :invert_out_of_reach(run.pegs[0], given, nearest)
  expect choose_inverts(with_given_level(run, 0, nearest)) == unbroken([nearest, 49_000])
}

test "a given level can't leave a backdrop less than twice the tolerance" {
  run = with_given_level(stepped([52_000, 49_842, 52_000], 0, 900), 1, 49_121)
  expect refusal_of(run) == :invert_out_of_reach(run.pegs[1], 49_121, 49_120)
}

test "of two given levels that no slope joins, the one downstream is refused" {
  (given, nearest): (Level, Int) = each((49_141, 49_140), (49_109, 49_110))
  run = with_given_level(with_given_level(run_over([51_000, 51_000, 51_000]), 0, 49_250), 1, given)
  expect refusal_of(run) == :invert_out_of_reach(run.pegs[1], given, nearest)
}

test "a given level can hold the pipe too high for a hollow, or too low for the inlet" {
  run = run_over([51_000, 49_832, 51_000])
  expect refusal_of(with_given_level(run, 0, 49_261)) == :too_shallow(run.pegs[1], 1)
  expect refusal_of(with_given_level(run, 0, 49_219)) == :inlet_out_of_range(48_939, 48_999)
}

// The model tries every pipe in a small world, with every setting error.
fn model_accepts(run: Run, inverts: [Int]) -> Bool {
  design = run.design
  for at, peg in run.pegs {
    for error in -design.tolerance..=design.tolerance {
      laid = inverts[at] + error
      if peg.ground - (laid + design.pipe_height) < design.cover { return false }
      if at == 0 { continue }

      for upper_error in -design.tolerance..=design.tolerance {
        slope =
          F64(inverts[at - 1] + upper_error - laid) / F64(peg.distance - run.pegs[at - 1].distance)
        if slope < 1.0 / F64(design.flattest) or slope > 1.0 / F64(design.steepest) { return false }
      }
    }
  }

  true
}

fn model_pipes(run: Run) -> List<List<Int>> {
  var pipes = List<List<Int>>()
  for first in -2..=24 {
    for second in -2..=12 {
      inverts: List<Int> = [first, second, 0]
      if model_accepts(run, inverts) { pipes.push(inverts) }
    }
  }

  pipes
}

test "the pipe is the highest that a search of every pipe finds" {
  design = Design {
    inlet: 0,
    steepest: 2,
    flattest: 5,
    cover: 2,
    pipe_height: 1,
    tolerance: each(0, 1),
  }

  run = run_over([each(9, 14, 16, 19, 30), each(6, 9, 11, 20), each(3, 4)], design, each(9, 14, 21))
  pipes = model_pipes(run)
  if pipes.is_empty() {
    expect choose_inverts(run) fails _
    return
  }

  chosen = choose_inverts(run)
  expect pipes.any(other => unbroken(other) == chosen)
  expect pipes.all(other => other[0] <= chosen[0].leaving and other[1] <= chosen[1].leaving)
}
