// Chooses the pipe's level at each peg. That level is the invert: the bottom of the bore.
//
// The method is in this file. pipe/rules.stet says what it is for a pipe to fit, and
// pipe/refusals.stet what each refusal means.
import ./lengths { Length, Level }

part pipe/blame, pipe/given_levels, pipe/refusals, pipe/rules, proofs/blame, proofs/pipe

// The N of a slope of 1 in N, so a larger one is flatter.
pub type Gradient = Int where 1 <= it <= lengths.max_length

pub data Design {
  inlet: Level,
  steepest: Gradient,
  flattest: Gradient,
  cover: Length,              // the soil that's required over the top of the pipe
  pipe_height: Length,        // from the invert to the top of the pipe
  tolerance: Length,          // how far too high or too low the pipe may be set at each peg
  outlet: Level? = none,      // where the pipe has to arrive at the first peg
  max_depth: Length? = none,  // how far an invert may be below the ground
}

// The limits of the vertical drop in a chamber.
pub data Backdrop { least: Length, most: Length }

pub data Peg {
  name: Text,
  distance: Length,
  ground: Int,            // by its lowest sight, which is the worst for cover
  highest_ground: Int,    // by its highest, which is the worst for depth
  cover: Length? = none,  // replaces the design's cover here
  backdrop: Backdrop? = none,
  given_level: Level? = none,  // where the pipe has to leave this peg
}

// The pegs go downstream, and the last one is at the tank's inlet.
pub data Run { design: Design, pegs: List<Peg> }
  where pegs.size >= 2 and every at in 1..pegs.size { pegs[at - 1].distance < pegs[at].distance }

// A pipe has these at each peg. They're the same unless the peg has a backdrop.
pub data Inverts { arriving: Int, leaving: Int }

// Returns the inverts of the shallowest pipe that fits. It works downstream to find the range of
// levels that the pipe can leave each peg at. If the inlet is in the last range, it then climbs
// back from there, keeping as high as it may.
pub fn choose_inverts(run: Run) -> List<Inverts> {
  claim if succeeds { fits(run, result) }

  // If any pipe fits, one is chosen, and it's at least as high at every invert.
  claim every other: List<Inverts> {
    if fits(run, other) { succeeds and is_nowhere_above(other, result) }
  }

  claim if fails Refusal(refusal) { refusal.is_true_of(run) }

  run.refuse_missing_falls()

  upstream = run.upstream_ranges()
  proof ranges_are_exact(run, upstream)
  proof has_lowest_if_limited(run, upstream, upstream.size - 1)
  inlets = upstream[upstream.size - 1]
  inlet = run.design.inlet
  if inlets.lowest is some(lowest) and not (lowest <= inlet <= inlets.highest) {
    fail Refusal.inlet_out_of_range(lowest, inlets.highest)
  }

  if inlet > inlets.highest {
    peg = run.pegs[run.limiting_peg(upstream)]
    fail Refusal.inlet_too_high(peg, inlet - inlets.highest, inlets.highest)
  }

  run.climb_from_inlet(upstream)
}

// Refuses the first section or backdrop where no fall survives the tolerance.
fn Run.refuse_missing_falls(self) {
  claim succeeds == has_safe_falls(self)
  claim if fails Refusal(refusal) { refusal.is_true_of(self) }
  claim if fails {
    every pipe: List<Inverts> { not fits(self, pipe) }
  }

  for at, peg in @pegs {
    if at > 0 and @falls_to(at).is_empty() { fail Refusal.section_too_short(@pegs[at - 1], peg) }
    if @drops_at(at).is_empty() { fail Refusal.backdrop_too_tight(peg) }
  }
}

// The levels that the pipe can have at one place, by the rules upstream of it. `lowest` is none if
// it can be as low as you like.
data UpstreamRange { lowest: Int?, highest: Int }

fn UpstreamRange.lowered(self, falls: Falls) -> UpstreamRange {
  UpstreamRange {
    lowest: @lowest.map(level => level - falls.most),
    highest: @highest - falls.least,
  }
}

fn UpstreamRange.nearest_to(self, level: Int) -> Int {
  min(max(level, @lowest else level), @highest)
}

// Narrows the range to the peg's given level, if it has one.
fn UpstreamRange.with_given_level(self, peg: Peg) -> UpstreamRange {
  given = peg.given_level else return self
  UpstreamRange { lowest: given, highest: given }
}

// Works downstream, to find the levels that the pipe can leave each peg at.
fn Run.upstream_ranges(self) -> List<UpstreamRange> {
  proved require has_safe_falls(self)
  claim if succeeds {
    result.size == @pegs.size and are_upstream_ranges(self, result)
  }

  claim if fails Refusal(refusal) { refusal.is_true_of(self) }
  claim if fails {
    every pipe: List<Inverts> { not fits(self, pipe) }
  }

  var upstream = List<UpstreamRange>()
  for at in 0..@pegs.size { upstream.push(@departure(upstream, at)) }

  upstream
}

// The levels that the pipe can leave this peg with, given the ranges before it.
fn Run.departure(self, upstream: [UpstreamRange], at: Int) -> UpstreamRange {
  proved require at == upstream.size and at < @pegs.size and are_upstream_ranges(self, upstream)
  claim if succeeds { follows(self, upstream, at, result) }
  claim if fails Refusal(refusal) { refusal.is_true_of(self) }
  claim if fails {
    every pipe: List<Inverts> { not fits(self, pipe) }
  }

  peg = @pegs[at]
  without_given = @departure_without_given_level(upstream, at)
  if peg.given_level is some(given) and without_given.nearest_to(given) != given {
    proof nearest_is_best(self, upstream, at, without_given, given)
    fail Refusal.invert_out_of_reach(peg, given, without_given.nearest_to(given))
  }

  without_given.with_given_level(peg)
}

// The same, if no level were given for this peg. The cover is tightest where the pipe arrives, and
// the depth limit where it leaves.
fn Run.departure_without_given_level(self, upstream: [UpstreamRange], at: Int) -> UpstreamRange {
  proved require at == upstream.size and at < @pegs.size and are_upstream_ranges(self, upstream)
  claim if succeeds { follows_without_given_level(self, upstream, at, result) }
  claim if fails {
    every level: Int { not can_leave(self, upstream, at, level) }
  }

  claim if fails Refusal(refusal) { refusal.is_true_of(self) }
  claim if fails {
    every pipe: List<Inverts> { not fits(self, pipe) }
  }

  peg = @pegs[at]
  ceiling = @design.highest_covered_invert(peg)
  arriving = @arrival(upstream, at)
  covered = UpstreamRange { ..arriving, highest: min(arriving.highest, ceiling) }
  var leaving = covered.lowered(@drops_at(at))
  if arriving.lowest is some(lowest) and lowest > ceiling {
    proof shortfall_is_least(self, upstream, at, lowest)
    fail Refusal.too_shallow(peg, lowest - ceiling)
  }

  if @design.lowest_invert(peg) is some(floor) {
    if leaving.highest < floor {
      proof excess_is_least(self, upstream, at, leaving.highest, floor)
      fail Refusal.too_deep(peg, floor - leaving.highest)
    }

    leaving.lowest = max(leaving.lowest else floor, floor)
  }

  leaving
}

// The levels that the pipe can arrive at this peg with, given the ranges before it.
fn Run.arrival(self, upstream: [UpstreamRange], at: Int) -> UpstreamRange {
  if at > 0 { return upstream[at - 1].lowered(@falls_to(at)) }
  if @design.outlet is some(outlet) { return UpstreamRange { lowest: outlet, highest: outlet } }

  UpstreamRange { lowest: none, highest: @design.highest_covered_invert(@pegs[0]) }
}

// The index of the peg whose cover sets the highest inlet.
fn Run.limiting_peg(self, upstream: [UpstreamRange]) -> Size {
  require upstream.size == @pegs.size
  proved require are_upstream_ranges(self, upstream) and is_bottomless(self, @pegs.size - 1)
  claim result < @pegs.size
  claim inlet_leaves_short(self, result, @design.inlet - upstream[upstream.size - 1].highest)

  spec shortfall = @design.inlet - upstream[upstream.size - 1].highest
  for at in reverse 1..@pegs.size {
    // Downstream of the limiting peg, no pipe can win back any of the shortfall.
    invariant every pipe: List<Inverts> {
      if falls_to_inlet(self, pipe) { pipe[at - 1].leaving >= upstream[at - 1].highest + shortfall }
    }

    arriving = upstream[at].highest + @drops_at(at).least
    if arriving == @design.highest_covered_invert(@pegs[at]) { return at }
  }

  0
}

// Works upstream from the tank, rising as steeply as the slopes, the drops and the upstream ranges
// allow.
fn Run.climb_from_inlet(self, upstream: [UpstreamRange]) -> List<Inverts> {
  require upstream.size == @pegs.size
  proved require are_upstream_ranges(self, upstream)
    and upstream[upstream.size - 1].has(@design.inlet)
  claim fits(self, result)
  claim every other: List<Inverts> {
    if fits(self, other) and is_under_ranges(self, upstream, other) {
      is_nowhere_above(other, result)
    }
  }

  var pipe = List.filled(@pegs.size, Inverts { arriving: @design.inlet, leaving: @design.inlet })
  for at in reverse 0..@pegs.size {
    invariant pipe.size == @pegs.size and pipe[pipe.size - 1].leaving == @design.inlet
    invariant every done in at..@pegs.size { is_in_range(self, upstream, done, pipe[done]) }
    invariant every done in at + 1..@pegs.size {
      @falls_to(done).least <= pipe[done - 1].leaving - pipe[done].arriving <= @falls_to(done).most
    }

    invariant every other: List<Inverts> {
      if fits(self, other) and is_under_ranges(self, upstream, other) {
        every done in at..@pegs.size {
          other[done].arriving <= pipe[done].arriving and other[done].leaving <= pipe[done].leaving
        }
      }
    }

    leaving = if at == @pegs.size - 1 {
      @design.inlet
    } else {
      min(upstream[at].highest, pipe[at + 1].arriving + @falls_to(at + 1).most)
    }

    highest = min(@arrival(upstream, at).highest, @design.highest_covered_invert(@pegs[at]))
    prove highest == highest_arrival(self, upstream, at)
    arriving = min(highest, leaving + @drops_at(at).most)
    prove follows(self, upstream, at, upstream[at])
    pipe[at] = Inverts { arriving, leaving }
    prove is_in_range(self, upstream, at, pipe[at])
  }

  pipe
}

// A range of falls over one section or backdrop. It's empty if `least` is above `most`.
pub data Falls { least: Int, most: Int }

fn Falls.is_empty(self) -> Bool { @least > @most }

// The safe falls of the section that ends at this peg.
fn Run.falls_to(self, at: Int) -> Falls {
  require 1 <= at < @pegs.size

  @design.safe_falls(@pegs[at].distance - @pegs[at - 1].distance)
}

// The falls that may be planned for a section. Its ends can be off in opposite directions, so the
// tolerance counts twice against each limit.
fn Design.safe_falls(self, length: Length) -> Falls {
  claim every fall: Int {
    keeps_slope(self, length, fall) == (result.least <= fall <= result.most)
  }

  Falls {
    least: length.ceil_div(@flattest) + 2 * @tolerance,
    most: length / @steepest - 2 * @tolerance,
  }
}

fn Run.drops_at(self, at: Int) -> Falls {
  require 0 <= at < @pegs.size

  @design.safe_drops(@pegs[at])
}

// The drops that may be planned at a peg.
fn Design.safe_drops(self, peg: Peg) -> Falls {
  claim every drop: Int {
    keeps_drop(self, peg, drop) == (result.least <= drop <= result.most)
  }

  backdrop = peg.backdrop else return Falls { least: 0, most: 0 }
  Falls { least: backdrop.least + 2 * @tolerance, most: backdrop.most - 2 * @tolerance }
}

fn Design.highest_covered_invert(self, peg: Peg) -> Int {
  claim every inverts: Inverts {
    keeps_cover(self, peg, peg.ground, inverts)
      == (max(inverts.arriving, inverts.leaving) <= result)
  }

  peg.ground - (peg.cover else @cover) - @pipe_height - @tolerance
}

// This is none if there's no depth limit.
fn Design.lowest_invert(self, peg: Peg) -> Int? {
  peg.highest_ground - (try @max_depth) + @tolerance
}
