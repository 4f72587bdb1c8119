// Chooses the pipe's level at each peg. That level is the invert: the bottom of the bore.
import ./lengths { Length, Level }

part proofs/pipe

// The N of a slope of 1 in N, so a larger one is flatter.
pub type Gradient = Int where 1 <= it <= lengths.max_length

pub data Design {
  inlet: Level,
  steepest: Gradient,
  flattest: Gradient,
  cover: Length,        // the soil that's required over the top of the pipe
  pipe_height: Length,  // from the invert to the top of the pipe
  tolerance: Length,    // how far too high or too low the pipe may be set at each peg
}

pub data Peg {
  name: Text,
  distance: Length,
  ground: Int,
  cover: Length? = none,  // replaces the design's cover here
}

// The pegs go downstream, and the last one is at the tank's inlet.
pub data Run { design: Design, pegs: List<Peg> }
  where pegs.size >= 2 and every at in 1..pegs.size { pegs[at - 1].distance < pegs[at].distance }

// A range of falls over one section, in millimeters. It's empty if `least` is above `most`.
pub data Falls { least: Int, most: Int }

// No fall between these pegs survives the tolerance.
pub data SectionTooShort { upper: Peg, lower: Peg }

// The pipe lacks `shortfall` of cover at this peg, even when it's as flat as it may be.
pub data InletTooHigh { peg: Peg, shortfall: Int, highest_inlet: Int }

// The slope is within its limits, however each end is set within the tolerance.
pub spec fn keeps_slope(design: Design, length: Int, fall: Int) -> Bool {
  every upper_error in -design.tolerance..=design.tolerance {
    every lower_error in -design.tolerance..=design.tolerance {
      is_within_limits(design, length, fall + upper_error - lower_error)
    }
  }
}

// 1 / flattest <= fall / length <= 1 / steepest, with no division to round.
spec fn is_within_limits(design: Design, length: Int, fall: Int) -> Bool {
  fall * design.steepest <= length <= fall * design.flattest
}

// The falls that may be planned for a section. Its ends can be off in opposite directions, so the
// tolerance counts twice against each limit.
fn Design.safe_falls(self, length: Length) -> Falls {
  claim every fall: Int {
    keeps_slope(self, length, fall) == (result.least <= fall <= result.most)
  }

  Falls {
    least: length.ceil_div(@flattest) + 2 * @tolerance,
    most: length / @steepest - 2 * @tolerance,
  }
}

// The pipe has its cover, even if it's set too high by the whole tolerance.
pub spec fn keeps_cover(design: Design, peg: Peg, ground: Int, invert: Int) -> Bool {
  ground - (invert + design.tolerance + design.pipe_height) >= required_cover(design, peg)
}

pub spec fn required_cover(design: Design, peg: Peg) -> Int { peg.cover else design.cover }

fn Design.highest_covered_invert(self, peg: Peg) -> Int {
  claim every invert: Int {
    keeps_cover(self, peg, peg.ground, invert) == (invert <= result)
  }

  peg.ground - (peg.cover else @cover) - @pipe_height - @tolerance
}

// All that's asked of a pipe, which has an invert for each peg.
pub spec fn fits(run: Run, inverts: [Int]) -> Bool {
  keeps_slopes(run, inverts)
    and is_covered(run, inverts)
    and inverts[inverts.size - 1] == run.design.inlet
}

spec fn keeps_slopes(run: Run, inverts: [Int]) -> Bool {
  inverts.size == run.pegs.size and every at in 1..inverts.size {
    length = run.pegs[at].distance - run.pegs[at - 1].distance
    keeps_slope(run.design, length, inverts[at - 1] - inverts[at])
  }
}

spec fn is_covered(run: Run, inverts: [Int]) -> Bool {
  inverts.size == run.pegs.size
    and every at, peg in run.pegs { keeps_cover(run.design, peg, peg.ground, inverts[at]) }
}

// The pegs are neighbors, and no fall at all between them keeps the slope.
pub spec fn SectionTooShort.is_true_of(self, run: Run) -> Bool {
  (any at in 1..run.pegs.size { run.pegs[at - 1] == @upper and run.pegs[at] == @lower })
    and every fall: Int {
      not keeps_slope(run.design, @lower.distance - @upper.distance, fall)
    }
}

pub spec fn InletTooHigh.is_true_of(self, run: Run) -> Bool {
  @shortfall > 0
    and is_highest_inlet(run, @highest_inlet)
    and any at in 0..run.pegs.size { run.pegs[at] == @peg and is_short_by(run, at, @shortfall) }
}

// A pipe could end at this level with its slopes and its cover, and none could end any higher.
spec fn is_highest_inlet(run: Run, level: Int) -> Bool {
  example = flattest_pipe(run, level)
  keeps_slopes(run, example)
    and is_covered(run, example)
    and example[example.size - 1] == level
    and every other: List<Int> {
      if keeps_slopes(run, other) and is_covered(run, other) { other[other.size - 1] <= level }
    }
}

// Of the pipes that keep their slopes and end at the inlet, one would be covered at this peg by
// `shortfall` more soil, and none by less.
spec fn is_short_by(run: Run, at: Int, shortfall: Int) -> Bool {
  peg = run.pegs.get(at) else return false
  example = flattest_pipe(run, run.design.inlet)
  keeps_slopes(run, example)
    and example[example.size - 1] == run.design.inlet
    and keeps_cover(run.design, peg, peg.ground + shortfall, example[at])
    and every other: List<Int> {
      if keeps_slopes(run, other) and other[other.size - 1] == run.design.inlet {
        not keeps_cover(run.design, peg, peg.ground + shortfall - 1, other[at])
      }
    }
}

// The pipe that ends at this level with every section as flat as is safe. The claims only use it as
// an example, so a mistake here can't make a false one pass.
spec fn flattest_pipe(run: Run, end: Int) -> [Int] {
  range_list(0, run.pegs.size).map(at => end + least_rise(run, at))
}

// How far that pipe is above its end at this peg.
spec fn least_rise(run: Run, at: Int) -> Int {
  decreases run.pegs.size - at

  if 0 <= at < run.pegs.size - 1 { run.falls_to(at + 1).least + least_rise(run, at + 1) } else { 0 }
}

pub spec fn is_nowhere_above(low: [Int], high: [Int]) -> Bool {
  low.size == high.size and every at in 0..low.size { low[at] <= high[at] }
}

// The safe falls of the section that ends at this peg.
fn Run.falls_to(self, at: Int) -> Falls {
  require 1 <= at < @pegs.size

  @design.safe_falls(@pegs[at].distance - @pegs[at - 1].distance)
}

// Returns the inverts of the shallowest pipe that fits.
pub fn choose_inverts(run: Run) -> List<Int> {
  claim if succeeds { fits(run, result) }

  // If any pipe fits, one is chosen, and it's at least as high at every peg.
  claim every other: List<Int> {
    if fits(run, other) { succeeds and is_nowhere_above(other, result) }
  }

  claim if fails SectionTooShort(refusal) { refusal.is_true_of(run) }
  claim if fails InletTooHigh(refusal) { refusal.is_true_of(run) }

  for at in 1..run.pegs.size {
    falls = run.falls_to(at)
    if falls.least > falls.most {
      fail SectionTooShort { upper: run.pegs[at - 1], lower: run.pegs[at] }
    }
  }

  ceilings = run.ceilings()
  highest_inlet = ceilings[ceilings.size - 1]
  if run.design.inlet > highest_inlet {
    shortfall = run.design.inlet - highest_inlet
    at = run.limiting_peg(ceilings)
    proof ceilings_clear_flattest(run, ceilings)
    proof refusal_is_true(run, at, highest_inlet)
    fail InletTooHigh { peg: run.pegs[at], shortfall, highest_inlet }
  }

  run.climb_from_inlet(ceilings)
}

// The highest that the invert can be at each peg, given the cover there and at every peg upstream.
fn Run.ceilings(self) -> List<Int> {
  claim result.size == @pegs.size and is_covered_and_falling(self, result)
  claim every other: List<Int> {
    if fits(self, other) { is_nowhere_above(other, result) }
  }

  claim is_tight(self, result)

  var ceilings: List<Int> = [@design.highest_covered_invert(@pegs[0])]
  for at in 1..@pegs.size {
    // The ceilings so far are low enough, and no pipe that fits is above them.
    invariant ceilings.size == at and is_covered_and_falling(self, ceilings)
    invariant every other: List<Int> {
      if fits(self, other) {
        every done in 0..at { other[done] <= ceilings[done] }
      }
    }

    covered = @design.highest_covered_invert(@pegs[at])
    ceilings.push(min(covered, ceilings[at - 1] - @falls_to(at).least))
  }

  ceilings
}

// These inverts, from the first peg on, have their cover and are never too flat.
spec fn is_covered_and_falling(run: Run, inverts: [Int]) -> Bool {
  inverts.size <= run.pegs.size
    and (every at, invert in inverts {
      keeps_cover(run.design, run.pegs[at], run.pegs[at].ground, invert)
    })
    and every at in 1..inverts.size { inverts[at - 1] - inverts[at] >= run.falls_to(at).least }
}

// Each ceiling is set by its own peg's cover, or by the ceiling before it.
spec fn is_tight(run: Run, ceilings: [Int]) -> Bool {
  ceilings.size <= run.pegs.size and every at, ceiling in ceilings {
    ceiling == run.design.highest_covered_invert(run.pegs[at])
      or (at > 0 and ceiling == ceilings[at - 1] - run.falls_to(at).least)
  }
}

// The index of the peg whose cover sets the ceiling at the tank.
fn Run.limiting_peg(self, ceilings: [Int]) -> Size {
  require ceilings.size == @pegs.size
  proved require is_covered_and_falling(self, ceilings) and is_tight(self, ceilings)
  claim result < @pegs.size
  claim not keeps_cover(@design, @pegs[result], @pegs[result].ground, ceilings[result] + 1)
  claim ceilings[result] == ceilings[ceilings.size - 1] + least_rise(self, result)

  for at in reverse 1..@pegs.size {
    // Below the limiting peg, the ceilings follow the flattest pipe.
    invariant ceilings[at - 1] == ceilings[ceilings.size - 1] + least_rise(self, at - 1)

    if ceilings[at] == @design.highest_covered_invert(@pegs[at]) { return at }
  }

  0
}

// Works upstream from the tank, rising as steeply as the slope and the ceilings allow.
fn Run.climb_from_inlet(self, ceilings: [Int]) -> List<Int> {
  require ceilings.size == @pegs.size
  proved require is_covered_and_falling(self, ceilings)
  proved require @design.inlet <= ceilings[ceilings.size - 1]
  proved require every at in 1..@pegs.size { @falls_to(at).least <= @falls_to(at).most }
  claim fits(self, result)
  claim every other: List<Int> {
    if fits(self, other) and is_nowhere_above(other, ceilings) { is_nowhere_above(other, result) }
  }

  var inverts = List<Int>.filled(@pegs.size, @design.inlet)
  for at in reverse 1..@pegs.size {
    invariant every done in at - 1..@pegs.size { inverts[done] <= ceilings[done] }
    invariant every done in at..@pegs.size {
      @falls_to(done).least <= inverts[done - 1] - inverts[done] <= @falls_to(done).most
    }

    invariant every other: List<Int> {
      if fits(self, other) and is_nowhere_above(other, ceilings) {
        every done in at - 1..@pegs.size { other[done] <= inverts[done] }
      }
    }

    inverts[at - 1] = min(ceilings[at - 1], inverts[at] + @falls_to(at).most)
  }

  inverts
}
