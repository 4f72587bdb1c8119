// The rules that a pipe has to keep. Only claims use these, and they're written apart from the code
// that they check.
part of pipe

// All that's asked of a pipe.
pub spec fn fits(run: Run, pipe: [Inverts]) -> Bool { fits_keeping(run, pipe, run.pegs.size) }

pub spec fn fits_without_given_levels(run: Run, pipe: [Inverts]) -> Bool {
  fits_keeping(run, pipe, kept: 0)
}

// The pipe would fit if levels were only given at the first `kept` pegs.
spec fn fits_keeping(run: Run, pipe: [Inverts], kept: Int) -> Bool {
  fits_so_far(run, pipe, kept) and ends_at(run, pipe, run.design.inlet)
}

// The same, for a pipe that may stop short of the inlet.
spec fn fits_so_far(run: Run, pipe: [Inverts], kept: Int) -> Bool {
  keeps_falls(run, pipe) and every at, inverts in pipe {
    is_buried(run.design, run.pegs[at], inverts)
      and (at >= kept or keeps_given_level(run.pegs[at], inverts))
  }
}

// The pipe goes as far as the last peg, and leaves it at this level.
spec fn ends_at(run: Run, pipe: [Inverts], level: Int) -> Bool {
  pipe.size == run.pegs.size and pipe[pipe.size - 1].leaving == level
}

spec fn keeps_given_level(peg: Peg, inverts: Inverts) -> Bool {
  peg.given_level is none or peg.given_level == inverts.leaving
}

// The pipe starts at the outlet, if there is one, and keeps its slopes and drops as far as it goes.
spec fn keeps_falls(run: Run, pipe: [Inverts]) -> Bool {
  0 < pipe.size <= run.pegs.size
    and (run.design.outlet is none or run.design.outlet == pipe[0].arriving)
    and (every at, inverts in pipe {
      keeps_drop(run.design, run.pegs[at], inverts.arriving - inverts.leaving)
    })
    and every at in 1..pipe.size {
      length = run.pegs[at].distance - run.pegs[at - 1].distance
      keeps_slope(run.design, length, pipe[at - 1].leaving - pipe[at].arriving)
    }
}

// The slope is within its limits, however each end is set within the tolerance.
pub spec fn keeps_slope(design: Design, length: Int, fall: Int) -> Bool {
  every upper_error in -design.tolerance..=design.tolerance {
    every lower_error in -design.tolerance..=design.tolerance {
      is_within_limits(design, length, fall + upper_error - lower_error)
    }
  }
}

// 1 / flattest <= fall / length <= 1 / steepest, with no division to round.
spec fn is_within_limits(design: Design, length: Int, fall: Int) -> Bool {
  fall * design.steepest <= length <= fall * design.flattest
}

// The drop is within its backdrop's limits, however each invert is set within the tolerance. With
// no backdrop, there's no drop.
pub spec fn keeps_drop(design: Design, peg: Peg, drop: Int) -> Bool {
  backdrop = peg.backdrop else return drop == 0
  every upper_error in -design.tolerance..=design.tolerance {
    every lower_error in -design.tolerance..=design.tolerance {
      backdrop.allows(drop + upper_error - lower_error)
    }
  }
}

spec fn Backdrop.allows(self, drop: Int) -> Bool { @least <= drop <= @most }

spec fn is_buried(design: Design, peg: Peg, inverts: Inverts) -> Bool {
  keeps_cover(design, peg, peg.ground, inverts) and keeps_depth(design, peg.highest_ground, inverts)
}

// Both inverts have their cover under this ground, even if they're set high by the tolerance.
pub spec fn keeps_cover(design: Design, peg: Peg, ground: Int, inverts: Inverts) -> Bool {
  invert = max(inverts.arriving, inverts.leaving)
  ground - (invert + design.tolerance + design.pipe_height) >= required_cover(design, peg)
}

pub spec fn required_cover(design: Design, peg: Peg) -> Int { peg.cover else design.cover }

// Neither invert is too far below this ground, even if they're set low by the tolerance.
pub spec fn keeps_depth(design: Design, ground: Int, inverts: Inverts) -> Bool {
  max_depth = design.max_depth else return true
  ground - (min(inverts.arriving, inverts.leaving) - design.tolerance) <= max_depth
}

pub spec fn has_pipe_without_given_levels(run: Run) -> Bool {
  any pipe: List<Inverts> { fits_without_given_levels(run, pipe) }
}

pub spec fn is_nowhere_above(low: [Inverts], high: [Inverts]) -> Bool {
  low.size == high.size and every at in 0..low.size {
    low[at].arriving <= high[at].arriving and low[at].leaving <= high[at].leaving
  }
}
