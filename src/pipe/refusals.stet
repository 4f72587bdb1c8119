// The reasons that no pipe fits, and exactly what each one means.
part of pipe

pub type Refusal =
  // No fall between these pegs survives the tolerance.
  | section_too_short(upper: Peg, lower: Peg)
  // No drop in this peg's backdrop does.
  | backdrop_too_tight(peg: Peg)
  // The pipe lacks `shortfall` of cover at this peg, even when it falls as little as it may.
  | inlet_too_high(peg: Peg, shortfall: Int, highest_inlet: Int)
  // It lacks `shortfall` of cover at this peg, even when it's as low as the limits upstream allow.
  | too_shallow(peg: Peg, shortfall: Int)
  // It's `excess` too deep at this peg, even when it's as high as they and its cover allow.
  | too_deep(peg: Peg, excess: Int)
  // It can't leave this peg at the `given` level. The limits there and upstream stop at `nearest`.
  | invert_out_of_reach(peg: Peg, given: Int, nearest: Int)
  // It could end at any of these levels, but the inlet isn't among them.
  | inlet_out_of_range(lowest: Int, highest: Int)

pub spec fn Refusal.is_true_of(self, run: Run) -> Bool {
  match self {
    :section_too_short(upper, lower) => has_no_fall(run, upper, lower)
    :backdrop_too_tight(peg) => has_no_drop(run, peg)
    :inlet_too_high(peg, shortfall, highest) => is_inlet_too_high(run, peg, shortfall, highest)
    :too_shallow(peg, shortfall) => {
      any at in 0..run.pegs.size { run.pegs[at] == peg and is_short_by(run, at, shortfall) }
    }
    :too_deep(peg, excess) => {
      any at in 0..run.pegs.size { run.pegs[at] == peg and is_too_deep_by(run, at, excess) }
    }
    :invert_out_of_reach(peg, given, nearest) => {
      peg.given_level == given and any at in 0..run.pegs.size {
        run.pegs[at] == peg and gets_no_nearer(run, at, given, nearest)
      }
    }
    :inlet_out_of_range(lowest, highest) => is_inlet_out_of_range(run, lowest, highest)
  }
}

// The pegs are neighbors, and no fall at all between them keeps the slope.
spec fn has_no_fall(run: Run, upper: Peg, lower: Peg) -> Bool {
  (any at in 1..run.pegs.size { run.pegs[at - 1] == upper and run.pegs[at] == lower })
    and every fall: Int {
      not keeps_slope(run.design, lower.distance - upper.distance, fall)
    }
}

spec fn has_no_drop(run: Run, peg: Peg) -> Bool {
  run.pegs.has(peg) and every drop: Int { not keeps_drop(run.design, peg, drop) }
}

// A pipe could end at `highest`, and none any higher. Raising that one to the inlet takes no more
// than `shortfall` from its cover, and no pipe to the inlet lacks less at this peg.
spec fn is_inlet_too_high(run: Run, peg: Peg, shortfall: Int, highest: Int) -> Bool {
  is_bottomless(run, run.pegs.size - 1)
    and shortfall > 0
    and shortfall == run.design.inlet - highest
    and can_end_at(run, highest)
    and (every level: Int {
      if can_end_at(run, level) { level <= highest }
    })
    and any at in 0..run.pegs.size {
      run.pegs[at] == peg and inlet_leaves_short(run, at, shortfall)
    }
}

// As far as this peg, nothing limits how low the pipe may be.
spec fn is_bottomless(run: Run, at: Int) -> Bool {
  require at < run.pegs.size

  run.design.outlet is none
    and run.design.max_depth is none
    and every upstream in 0..=at { run.pegs[upstream].given_level is none }
}

// Some pipe would fit if the inlet were at this level.
spec fn can_end_at(run: Run, level: Int) -> Bool {
  any pipe: List<Inverts> {
    fits_so_far(run, pipe, run.pegs.size) and ends_at(run, pipe, level)
  }
}

// Every pipe that falls safely to the inlet lacks at least this much cover at this peg.
spec fn inlet_leaves_short(run: Run, at: Int, shortfall: Int) -> Bool {
  peg = run.pegs.get(at) else return false
  every pipe: List<Inverts> {
    if falls_to_inlet(run, pipe) {
      not keeps_cover(run.design, peg, peg.ground + shortfall - 1, pipe[at])
    }
  }
}

spec fn falls_to_inlet(run: Run, pipe: [Inverts]) -> Bool {
  keeps_falls(run, pipe) and ends_at(run, pipe, run.design.inlet)
}

// The pipe goes as far as this peg, with its slopes and drops, and passes every peg before it.
spec fn comes_to(run: Run, pipe: [Inverts], at: Int) -> Bool {
  pipe.size == at + 1
    and keeps_falls(run, pipe)
    and every upstream in 0..at { passes(run.design, run.pegs[upstream], pipe[upstream]) }
}

spec fn passes(design: Design, peg: Peg, inverts: Inverts) -> Bool {
  is_buried(design, peg, inverts) and keeps_given_level(peg, inverts)
}

// Of the pipes that come to this peg, one would be covered by `shortfall` more soil, and none by
// less.
spec fn is_short_by(run: Run, at: Int, shortfall: Int) -> Bool {
  peg = run.pegs.get(at) else return false
  shortfall > 0
    and (any pipe: List<Inverts> {
      comes_to(run, pipe, at) and keeps_cover(run.design, peg, peg.ground + shortfall, pipe[at])
    })
    and every pipe: List<Inverts> {
      if comes_to(run, pipe, at) {
        not keeps_cover(run.design, peg, peg.ground + shortfall - 1, pipe[at])
      }
    }
}

// Of the pipes that come to this peg and have their cover there, one would be within the depth
// limit if the ground were lower by `excess`, and none if it were lower by less.
spec fn is_too_deep_by(run: Run, at: Int, excess: Int) -> Bool {
  peg = run.pegs.get(at) else return false
  excess > 0
    and (any pipe: List<Inverts> {
      comes_covered(run, pipe, at)
        and keeps_depth(run.design, peg.highest_ground - excess, pipe[at])
    })
    and every pipe: List<Inverts> {
      if comes_covered(run, pipe, at) {
        not keeps_depth(run.design, peg.highest_ground - excess + 1, pipe[at])
      }
    }
}

spec fn comes_covered(run: Run, pipe: [Inverts], at: Int) -> Bool {
  comes_to(run, pipe, at) and keeps_cover(run.design, run.pegs[at], run.pegs[at].ground, pipe[at])
}

// Of the pipes that come to this peg and keep its cover and depth, one leaves it at `nearest`, and
// none on the side of that where the given level is.
spec fn gets_no_nearer(run: Run, at: Int, given: Int, nearest: Int) -> Bool {
  given != nearest
    and (any pipe: List<Inverts> { comes_buried(run, pipe, at) and pipe[at].leaving == nearest })
    and every pipe: List<Inverts> {
      if comes_buried(run, pipe, at) {
        if given > nearest { pipe[at].leaving <= nearest } else { pipe[at].leaving >= nearest }
      }
    }
}

spec fn comes_buried(run: Run, pipe: [Inverts], at: Int) -> Bool {
  comes_to(run, pipe, at) and is_buried(run.design, run.pegs[at], pipe[at])
}

// A pipe could end at every level in the range, and at no other.
spec fn is_inlet_out_of_range(run: Run, lowest: Int, highest: Int) -> Bool {
  not is_bottomless(run, run.pegs.size - 1)
    and lowest <= highest
    and not (lowest <= run.design.inlet <= highest)
    and every level: Int { can_end_at(run, level) == (lowest <= level <= highest) }
}

// Move the inlet to any level in a range that was given, and there's a plan. Anywhere else, there
// isn't.
pub proof fn range_is_exact(run: Run, amended: Run) {
  require amended.pegs == run.pegs
    and amended.design == Design { ..run.design, inlet: amended.design.inlet }
  claim if choose_inverts(run) fails Refusal(:inlet_out_of_range(lowest, highest)) {
    (choose_inverts(amended) succeeds) == (lowest <= amended.design.inlet <= highest)
  }
}
