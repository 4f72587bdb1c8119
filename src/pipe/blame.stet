// Finds the given level that leaves a run no pipe, and the levels that would do in its place.
part of pipe

// With the levels that are given upstream of this peg, and none of those downstream, a pipe can
// leave it from `lowest` to `highest` and end at the inlet. Its own level isn't among those.
pub data Blame { peg: Peg, lowest: Int, highest: Int, has_levels_downstream: Bool }

// The range isn't empty, so the levels upstream leave a pipe, and this is the first that doesn't.
pub spec fn Blame.is_true_of(self, run: Run) -> Bool {
  given = @peg.given_level else return false
  @lowest <= @highest and not (@lowest <= given <= @highest) and any at in 0..run.pegs.size {
    run.pegs[at] == @peg
      and has_range(run, at, @lowest, @highest)
      and @has_levels_downstream
        == any later in at + 1..run.pegs.size { run.pegs[later].given_level is not none }
  }
}

spec fn has_range(run: Run, at: Int, lowest: Int, highest: Int) -> Bool {
  require 0 <= at < run.pegs.size

  every level: Int { would_do(run, at, level) == (lowest <= level <= highest) }
}

// A pipe would fit if this were the level at this peg, and none were given downstream.
spec fn would_do(run: Run, at: Int, level: Int) -> Bool {
  require 0 <= at < run.pegs.size

  any pipe: List<Inverts> { fits_keeping(run, pipe, at) and pipe[at].leaving == level }
}

pub type Verdict = pipe_fits | blamed(Blame) | no_pipe_without_given_levels

// Puts the given levels back one at a time, going downstream. A pipe can leave a peg at just the
// levels that are in both its upstream range and its downstream one.
pub fn find_blame(run: Run) -> Verdict {
  claim if result is :blamed(blame) { blame.is_true_of(run) }
  claim if result is :no_pipe_without_given_levels { not has_pipe_without_given_levels(run) }
  claim if result is :pipe_fits {
    any pipe: List<Inverts> { fits(run, pipe) }
  }

  proof pipe_has_safe_falls(run)
  run.refuse_missing_falls() catch _ { return :no_pipe_without_given_levels }
  downstream = run.downstream_ranges() else return :no_pipe_without_given_levels
  var upstream = List<UpstreamRange>()
  for at, peg in run.pegs {
    invariant upstream.size == at and are_upstream_ranges(run, upstream)
    invariant if at > 0 or has_pipe_without_given_levels(run) { has_pipe_keeping(run, at) }

    proof only_can_leave_does(run, upstream, at)
    without_given = run.departure_without_given_level(upstream, at) catch _ {
      return :no_pipe_without_given_levels
    }

    lowest = max(without_given.lowest else downstream[at].lowest, downstream[at].lowest)
    highest = min(without_given.highest, downstream[at].highest)
    proof overlap_is_range(run, upstream, downstream, at, without_given, lowest, highest)
    if lowest > highest { return :no_pipe_without_given_levels }

    if peg.given_level is some(given) and not (lowest <= given <= highest) {
      has_levels_downstream = run.pegs[at + 1..].any(later => later.given_level is not none)
      return :blamed(Blame { peg, lowest, highest, has_levels_downstream })
    }

    proof next_is_kept(run, at, peg.given_level else lowest)
    upstream.push(without_given.with_given_level(peg))
  }

  :pipe_fits
}

// The levels that the pipe can leave a peg at and still end at the inlet, by the limits downstream.
// No given level counts.
data DownstreamRange { lowest: Int, highest: Int }

// Works upstream from the tank. Returns none if no pipe can get from some peg to the inlet.
fn Run.downstream_ranges(self) -> List<DownstreamRange>? {
  proved require has_safe_falls(self)
  claim if result is some(downstream) {
    are_downstream_ranges(self, downstream)
  } else {
    not has_pipe_without_given_levels(self)
  }

  var downstream =
    List.filled(@pegs.size, DownstreamRange { lowest: @design.inlet, highest: @design.inlet })
  for at in reverse 1..@pegs.size {
    invariant are_downstream_ranges_from(self, downstream, at - 1)

    downstream[at - 1] = try @downstream_range_before(at, downstream[at])
  }

  downstream
}

// The downstream range of the peg before this one, given this one's.
fn Run.downstream_range_before(self, at: Int, range: DownstreamRange) -> DownstreamRange? {
  require 1 <= at < @pegs.size
  proved require has_safe_falls(self)
  claim if result is some(before) { leads_to(self, at, before, range) }
  claim every level: Int {
    every inverts: Inverts {
      if is_step(self, at, level, inverts) and range.has(inverts.leaving) {
        result is some(before) and before.has(level)
      }
    }
  }

  peg = @pegs[at]
  drops = @drops_at(at)
  lowest_out = max(range.lowest, @design.lowest_invert(peg) else range.lowest)
  lowest_in = lowest_out + drops.least
  highest_in = min(range.highest + drops.most, @design.highest_covered_invert(peg))
  if lowest_out > range.highest or lowest_in > highest_in { return none }

  falls = @falls_to(at)
  prove every level in lowest_in + falls.least..=highest_in + falls.most {
    arriving = min(highest_in, level - falls.least)
    leaving = min(range.highest, arriving - drops.least)
    is_step(self, at, level, Inverts { arriving, leaving }) and range.has(leaving)
  }

  DownstreamRange { lowest: lowest_in + falls.least, highest: highest_in + falls.most }
}

// Take the advice: put a level in the blamed one's place, and leave out those downstream. There's a
// plan if that level is in the range, and not otherwise.
pub proof fn blame_is_exact(run: Run, amended: Run, at: Int, level: Level) {
  require 0 <= at < run.pegs.size and amended.design == run.design
  require amended.pegs.size == run.pegs.size and every index, peg in run.pegs {
    given_level: Level? = if index < at {
      peg.given_level
    } else if index == at {
      level
    } else {
      none
    }

    amended.pegs[index] == Peg { ..peg, given_level }
  }

  claim if find_blame(run) is :blamed(blame) and blame.peg == run.pegs[at] {
    (choose_inverts(amended) succeeds) == (blame.lowest <= level <= blame.highest)
  }

  prove every pipe: List<Inverts> {
    fits(amended, pipe) == (fits_keeping(run, pipe, at) and pipe[at].leaving == level)
  }

  prove would_do(run, at, level) == any pipe: List<Inverts> { fits(amended, pipe) }
  prove every index in 0..run.pegs.size {
    if index < at {
      run.pegs[index].distance < run.pegs[at].distance
    } else {
      index == at or run.pegs[index].distance > run.pegs[at].distance
    }
  }
}
