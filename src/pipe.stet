// Chooses the pipe's level at each peg. That level is the invert: the bottom of the bore.
import ./lengths { Length, Level }

// The N of a slope of 1 in N, so a larger one is flatter.
pub type Gradient = Int where 1 <= it <= lengths.max_length

pub data Design {
  inlet: Level,
  steepest: Gradient,
  flattest: Gradient,
  cover: Length,        // the soil that's required over the top of the pipe
  pipe_height: Length,  // from the invert to the top of the pipe
  tolerance: Length,    // how far too high or too low the pipe may be set at each peg
}

pub data Peg { name: Text, distance: Length, ground: Int }

// The pegs go downstream, and the last one is at the tank's inlet.
pub data Run { design: Design, pegs: List<Peg> }
  where pegs.size >= 2 and every at in 1..pegs.size { pegs[at - 1].distance < pegs[at].distance }

// A range of falls over one section, in millimeters. It's empty if `least` is above `most`.
pub data Falls { least: Int, most: Int }

// No fall between these pegs survives the tolerance.
pub data SectionTooShort { upper: Peg, lower: Peg }

// The pipe lacks `shortfall` of cover at this peg, even when it's as flat as it may be.
pub data InletTooHigh { peg: Peg, shortfall: Int, highest_inlet: Int }

// The slope is within its limits, however each end is set within the tolerance.
pub spec fn keeps_slope(design: Design, length: Int, fall: Int) -> Bool {
  every upper_error in -design.tolerance..=design.tolerance {
    every lower_error in -design.tolerance..=design.tolerance {
      is_within_limits(design, length, fall + upper_error - lower_error)
    }
  }
}

// 1 / flattest <= fall / length <= 1 / steepest, with no division to round.
spec fn is_within_limits(design: Design, length: Int, fall: Int) -> Bool {
  fall * design.steepest <= length <= fall * design.flattest
}

// The falls that may be planned for a section. Its ends can be off in opposite directions, so the
// tolerance counts twice against each limit.
fn Design.safe_falls(self, length: Length) -> Falls {
  claim every fall: Int {
    keeps_slope(self, length, fall) == (result.least <= fall <= result.most)
  }

  Falls {
    least: length.ceil_div(@flattest) + 2 * @tolerance,
    most: length / @steepest - 2 * @tolerance,
  }
}

// The pipe has its cover, even if it's set too high by the whole tolerance.
pub spec fn keeps_cover(design: Design, ground: Int, invert: Int) -> Bool {
  ground - (invert + design.tolerance + design.pipe_height) >= design.cover
}

fn Design.highest_covered_invert(self, ground: Int) -> Int {
  claim every invert: Int { keeps_cover(self, ground, invert) == (invert <= result) }

  ground - @cover - @pipe_height - @tolerance
}

// All that's asked of a pipe, which has an invert for each peg.
pub spec fn fits(run: Run, inverts: [Int]) -> Bool {
  inverts.size == run.pegs.size
    and inverts[inverts.size - 1] == run.design.inlet
    and (every at, peg in run.pegs { keeps_cover(run.design, peg.ground, inverts[at]) })
    and every at in 1..inverts.size {
      length = run.pegs[at].distance - run.pegs[at - 1].distance
      keeps_slope(run.design, length, inverts[at - 1] - inverts[at])
    }
}

pub spec fn is_nowhere_above(low: [Int], high: [Int]) -> Bool {
  low.size == high.size and every at in 0..low.size { low[at] <= high[at] }
}

// The safe falls of the section that ends at this peg.
fn Run.falls_to(self, at: Int) -> Falls {
  require 1 <= at < @pegs.size

  @design.safe_falls(@pegs[at].distance - @pegs[at - 1].distance)
}

// Returns the inverts of the shallowest pipe that fits.
pub fn choose_inverts(run: Run) -> List<Int> {
  claim if succeeds { fits(run, result) }

  // If any pipe fits, one is chosen, and it's at least as high at every peg.
  claim every other: List<Int> {
    if fits(run, other) { succeeds and is_nowhere_above(other, result) }
  }

  for at in 1..run.pegs.size {
    falls = run.falls_to(at)
    if falls.least > falls.most {
      fail SectionTooShort { upper: run.pegs[at - 1], lower: run.pegs[at] }
    }
  }

  ceilings = run.ceilings()
  highest_inlet = ceilings[ceilings.size - 1]
  if run.design.inlet > highest_inlet {
    shortfall = run.design.inlet - highest_inlet
    fail InletTooHigh { peg: run.limiting_peg(ceilings), shortfall, highest_inlet }
  }

  run.climb_from_inlet(ceilings)
}

// The highest that the invert can be at each peg, given the cover there and at every peg upstream.
fn Run.ceilings(self) -> List<Int> {
  claim result.size == @pegs.size and is_covered_and_falling(self, result)
  claim every other: List<Int> {
    if fits(self, other) { is_nowhere_above(other, result) }
  }

  var ceilings: List<Int> = [@design.highest_covered_invert(@pegs[0].ground)]
  for at in 1..@pegs.size {
    // The ceilings so far are low enough, and no pipe that fits is above them.
    invariant ceilings.size == at and is_covered_and_falling(self, ceilings)
    invariant every other: List<Int> {
      if fits(self, other) {
        every done in 0..at { other[done] <= ceilings[done] }
      }
    }

    covered = @design.highest_covered_invert(@pegs[at].ground)
    ceilings.push(min(covered, ceilings[at - 1] - @falls_to(at).least))
  }

  ceilings
}

// These inverts, from the first peg on, have their cover and are never too flat.
spec fn is_covered_and_falling(run: Run, inverts: [Int]) -> Bool {
  inverts.size <= run.pegs.size
    and (every at, invert in inverts { keeps_cover(run.design, run.pegs[at].ground, invert) })
    and every at in 1..inverts.size { inverts[at - 1] - inverts[at] >= run.falls_to(at).least }
}

// The peg whose cover sets the ceiling at the tank.
fn Run.limiting_peg(self, ceilings: [Int]) -> Peg {
  require ceilings.size == @pegs.size

  for at in reverse 1..@pegs.size {
    if ceilings[at] == @design.highest_covered_invert(@pegs[at].ground) { return @pegs[at] }
  }

  @pegs[0]
}

// Works upstream from the tank, rising as steeply as the slope and the ceilings allow.
fn Run.climb_from_inlet(self, ceilings: [Int]) -> List<Int> {
  require ceilings.size == @pegs.size
  proved require is_covered_and_falling(self, ceilings)
  proved require @design.inlet <= ceilings[ceilings.size - 1]
  proved require every at in 1..@pegs.size { @falls_to(at).least <= @falls_to(at).most }
  claim fits(self, result)
  claim every other: List<Int> {
    if fits(self, other) and is_nowhere_above(other, ceilings) { is_nowhere_above(other, result) }
  }

  var inverts = List<Int>.filled(@pegs.size, @design.inlet)
  for at in reverse 1..@pegs.size {
    invariant every done in at - 1..@pegs.size { inverts[done] <= ceilings[done] }
    invariant every done in at..@pegs.size {
      @falls_to(done).least <= inverts[done - 1] - inverts[done] <= @falls_to(done).most
    }

    invariant every other: List<Int> {
      if fits(self, other) and is_nowhere_above(other, ceilings) {
        every done in at - 1..@pegs.size { other[done] <= inverts[done] }
      }
    }

    inverts[at - 1] = min(ceilings[at - 1], inverts[at] + @falls_to(at).most)
  }

  inverts
}
