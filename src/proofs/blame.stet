// Why a blamed level's range is right: a pipe can get to a peg at just the levels in its upstream
// range, and go on to the inlet from just those in its downstream range.
part of pipe

spec fn DownstreamRange.has(self, level: Int) -> Bool { @lowest <= level <= @highest }

// A pipe that left the peg before at this level can have these inverts, given levels aside.
spec fn is_step(run: Run, at: Int, level: Int, inverts: Inverts) -> Bool {
  require 1 <= at < run.pegs.size

  run.falls_to(at).least <= level - inverts.arriving <= run.falls_to(at).most
    and run.drops_at(at).least <= inverts.arriving - inverts.leaving <= run.drops_at(at).most
    and is_buried(run.design, run.pegs[at], inverts)
}

spec fn leads_to(run: Run, at: Int, before: DownstreamRange, range: DownstreamRange) -> Bool {
  require 1 <= at < run.pegs.size

  every level in before.lowest..=before.highest {
    any inverts: Inverts {
      is_step(run, at, level, inverts) and range.has(inverts.leaving)
    }
  }
}

spec fn are_downstream_ranges(run: Run, downstream: [DownstreamRange]) -> Bool {
  are_downstream_ranges_from(run, downstream, 0)
}

// From this peg on, each downstream range leads to the next, and no pipe to the inlet is outside
// them.
spec fn are_downstream_ranges_from(run: Run, downstream: [DownstreamRange], first: Int) -> Bool {
  0 <= first < downstream.size
    and downstream.size == run.pegs.size
    and downstream[downstream.size - 1].lowest == run.design.inlet
    and downstream[downstream.size - 1].highest == run.design.inlet
    and (every at in first + 1..downstream.size {
      leads_to(run, at, downstream[at - 1], downstream[at])
    })
    and every pipe: List<Inverts> {
      if fits_without_given_levels(run, pipe) {
        every at in first..downstream.size { downstream[at].has(pipe[at].leaving) }
      }
    }
}

spec fn has_pipe_keeping(run: Run, kept: Int) -> Bool {
  any pipe: List<Inverts> { fits_keeping(run, pipe, kept) }
}

proof fn pipe_has_safe_falls(run: Run) {
  claim if has_pipe_without_given_levels(run) { has_safe_falls(run) }
}

proof fn only_can_leave_does(run: Run, upstream: [UpstreamRange], at: Int) {
  require are_upstream_ranges(run, upstream) and at == upstream.size and at < run.pegs.size
  claim every pipe: List<Inverts> {
    if fits_keeping(run, pipe, at) { can_leave(run, upstream, at, pipe[at].leaving) }
  } by {
    stays_in_range(run, upstream, pipe, at)
  }
}

proof fn gets_to_inlet(run: Run, downstream: [DownstreamRange], pipe: List<Inverts>, at: Int) {
  require are_downstream_ranges(run, downstream)
    and fits_so_far(run, pipe, at)
    and 0 <= at < pipe.size
  require downstream[pipe.size - 1].has(pipe[pipe.size - 1].leaving)
  claim would_do(run, at, pipe[at].leaving)
  decreases run.pegs.size - pipe.size

  if pipe.size < run.pegs.size {
    prove every next: Inverts {
      if is_step(run, pipe.size, pipe[pipe.size - 1].leaving, next)
          and downstream[pipe.size].has(next.leaving) {
        would_do(run, at, pipe[at].leaving)
      }
    } by {
      gets_to_inlet(run, downstream, pipe + [next], at)
    }
  }
}

proof fn overlap_would_do(
  run: Run,
  upstream: [UpstreamRange],
  downstream: [DownstreamRange],
  at: Int,
  level: Int,
) {
  require are_upstream_ranges(run, upstream) and at == upstream.size and at < run.pegs.size
  require are_downstream_ranges(run, downstream)
    and can_leave(run, upstream, at, level)
    and downstream[at].has(level)
  claim would_do(run, at, level)

  arriving = min(highest_arrival(run, upstream, at), level + run.drops_at(at).most)
  some_pipe_arrives(run, upstream, at, arriving, level)
  prove every pipe: List<Inverts> {
    if comes_to(run, pipe, at) and pipe[at].arriving == arriving and pipe[at].leaving == level {
      would_do(run, at, level)
    }
  } by {
    gets_to_inlet(run, downstream, pipe, at)
  }
}

proof fn overlap_is_range(
  run: Run,
  upstream: [UpstreamRange],
  downstream: [DownstreamRange],
  at: Int,
  without_given: UpstreamRange,
  lowest: Int,
  highest: Int,
) {
  require are_upstream_ranges(run, upstream) and at == upstream.size and at < run.pegs.size
  require are_downstream_ranges(run, downstream)
    and follows_without_given_level(run, upstream, at, without_given)
  require lowest == max(without_given.lowest else downstream[at].lowest, downstream[at].lowest)
  require highest == min(without_given.highest, downstream[at].highest)
  claim has_range(run, at, lowest, highest)
  claim if has_pipe_keeping(run, at) { lowest <= highest }

  only_can_leave_does(run, upstream, at)

  prove every level in lowest..=highest { would_do(run, at, level) } by {
    overlap_would_do(run, upstream, downstream, at, level)
  }
}

proof fn next_is_kept(run: Run, at: Int, level: Int) {
  require 0 <= at < run.pegs.size and would_do(run, at, level)
  require run.pegs[at].given_level is none or run.pegs[at].given_level == level
  claim has_pipe_keeping(run, at + 1)
}
