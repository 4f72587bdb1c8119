// Why the choice and the refusals are right: no pipe gets outside the upstream ranges, and some
// pipe gets to every level inside them.
part of pipe

spec fn has_safe_falls(run: Run) -> Bool {
  (every at in 1..run.pegs.size { run.falls_to(at).least <= run.falls_to(at).most })
    and every at in 0..run.pegs.size { run.drops_at(at).least <= run.drops_at(at).most }
}

spec fn is_at_least(level: Int, lowest: Int?) -> Bool { level >= (lowest else level) }

spec fn UpstreamRange.has(self, level: Int) -> Bool {
  is_at_least(level, @lowest) and level <= @highest
}

spec fn cover_ceiling(design: Design, peg: Peg) -> Int {
  peg.ground - required_cover(design, peg) - design.pipe_height - design.tolerance
}

spec fn lowest_arrival(run: Run, upstream: [UpstreamRange], at: Int) -> Int? {
  require 0 <= at <= upstream.size and at < run.pegs.size

  if at == 0 { return try run.design.outlet }
  (try upstream[at - 1].lowest) - run.falls_to(at).most
}

// This one counts the peg's own cover.
spec fn highest_arrival(run: Run, upstream: [UpstreamRange], at: Int) -> Int {
  require 0 <= at <= upstream.size and at < run.pegs.size

  ceiling = cover_ceiling(run.design, run.pegs[at])
  if at > 0 {
    return min(ceiling, upstream[at - 1].highest - run.falls_to(at).least)
  }

  if run.design.outlet is some(outlet) { min(ceiling, outlet) } else { ceiling }
}

spec fn lowest_leaving(run: Run, at: Int, arriving: Int?) -> Int? {
  require 0 <= at < run.pegs.size

  max_depth = run.design.max_depth else return (try arriving) - run.drops_at(at).most
  floor = run.pegs[at].highest_ground - max_depth + run.design.tolerance
  if arriving is some(level) { max(floor, level - run.drops_at(at).most) } else { floor }
}

// These are the upstream ranges of the run's first pegs, and the pipe can pass each of those.
spec fn are_upstream_ranges(run: Run, upstream: [UpstreamRange]) -> Bool {
  has_safe_falls(run)
    and upstream.size <= run.pegs.size
    and every at in 0..upstream.size { follows(run, upstream, at, upstream[at]) }
}

spec fn follows(run: Run, upstream: [UpstreamRange], at: Int, range: UpstreamRange) -> Bool {
  require 0 <= at <= upstream.size and at < run.pegs.size

  given = run.pegs[at].given_level else return follows_without_given_level(run, upstream, at, range)
  can_leave(run, upstream, at, given) and range.lowest == given and range.highest == given
}

// This would be the peg's upstream range if no level were given for it.
spec fn follows_without_given_level(
  run: Run,
  upstream: [UpstreamRange],
  at: Int,
  range: UpstreamRange,
) -> Bool {
  require 0 <= at <= upstream.size and at < run.pegs.size

  range.highest == highest_arrival(run, upstream, at) - run.drops_at(at).least
    and range.lowest == lowest_leaving(run, at, lowest_arrival(run, upstream, at))
    and can_leave(run, upstream, at, range.highest)
}

spec fn can_leave(run: Run, upstream: [UpstreamRange], at: Int, level: Int) -> Bool {
  require 0 <= at <= upstream.size and at < run.pegs.size

  lowest = lowest_arrival(run, upstream, at)
  highest = highest_arrival(run, upstream, at)
  is_at_least(highest, lowest)
    and is_at_least(level, lowest_leaving(run, at, lowest))
    and level <= highest - run.drops_at(at).least
}

// These inverts keep this peg's own rules, and the pipe can get to them from upstream.
spec fn is_in_range(run: Run, upstream: [UpstreamRange], at: Int, inverts: Inverts) -> Bool {
  require 0 <= at <= upstream.size and at < run.pegs.size

  is_at_least(inverts.arriving, lowest_arrival(run, upstream, at))
    and inverts.arriving <= highest_arrival(run, upstream, at)
    and run.drops_at(at).least <= inverts.arriving - inverts.leaving <= run.drops_at(at).most
    and passes(run.design, run.pegs[at], inverts)
}

proof fn stays_in_range(run: Run, upstream: [UpstreamRange], pipe: [Inverts], at: Int) {
  require are_upstream_ranges(run, upstream) and keeps_falls(run, pipe)
  require 0 <= at <= upstream.size and at < pipe.size
  require every earlier in 0..at { passes(run.design, run.pegs[earlier], pipe[earlier]) }
  claim is_at_least(pipe[at].arriving, lowest_arrival(run, upstream, at))
  claim if pipe[at].arriving <= cover_ceiling(run.design, run.pegs[at]) {
    pipe[at].arriving <= highest_arrival(run, upstream, at)
  }

  claim if at < upstream.size and passes(run.design, run.pegs[at], pipe[at]) {
    upstream[at].has(pipe[at].leaving)
  }

  decreases at

  if at > 0 { stays_in_range(run, upstream, pipe, at - 1) }
}

proof fn all_arrive_in_range(run: Run, upstream: [UpstreamRange], at: Int) {
  require are_upstream_ranges(run, upstream) and 0 <= at <= upstream.size and at < run.pegs.size
  claim every pipe: List<Inverts> {
    if comes_to(run, pipe, at) or fits(run, pipe) {
      is_at_least(pipe[at].arriving, lowest_arrival(run, upstream, at))
        and (pipe[at].arriving <= highest_arrival(run, upstream, at)
          or pipe[at].arriving > cover_ceiling(run.design, run.pegs[at]))
    }
  } by {
    stays_in_range(run, upstream, pipe, at)
  }
}

// Some pipe comes to this peg, and has these inverts there.
spec fn can_have(run: Run, at: Int, arriving: Int, leaving: Int) -> Bool {
  any pipe: List<Inverts> {
    comes_to(run, pipe, at) and pipe[at].arriving == arriving and pipe[at].leaving == leaving
  }
}

proof fn is_example(run: Run, pipe: List<Inverts>, at: Int) {
  require comes_to(run, pipe, at)
  claim can_have(run, at, pipe[at].arriving, pipe[at].leaving)
}

proof fn goes_on(run: Run, at: Int, before: Inverts, next: Inverts) {
  require 1 <= at < run.pegs.size and can_have(run, at - 1, before.arriving, before.leaving)
  require passes(run.design, run.pegs[at - 1], before)
  require run.falls_to(at).least <= before.leaving - next.arriving <= run.falls_to(at).most
  require run.drops_at(at).least <= next.arriving - next.leaving <= run.drops_at(at).most
  claim can_have(run, at, next.arriving, next.leaving)

  prove every pipe: List<Inverts> {
    if comes_to(run, pipe, at - 1) and pipe[at - 1] == before {
      can_have(run, at, next.arriving, next.leaving)
    }
  } by {
    is_example(run, pipe + [next], at)
  }
}

// This doesn't count the peg's own cover.
spec fn can_arrive(run: Run, upstream: [UpstreamRange], at: Int, level: Int) -> Bool {
  require 0 <= at <= upstream.size and at < run.pegs.size

  if at == 0 {
    return run.design.outlet is none or run.design.outlet == level
  }

  is_at_least(level, lowest_arrival(run, upstream, at))
    and level <= upstream[at - 1].highest - run.falls_to(at).least
}

proof fn some_pipe_arrives(
  run: Run,
  upstream: [UpstreamRange],
  at: Int,
  arriving: Int,
  leaving: Int,
) {
  require are_upstream_ranges(run, upstream) and 0 <= at <= upstream.size and at < run.pegs.size
  require can_arrive(run, upstream, at, arriving) and leaving >= Int.min_value()
  require run.drops_at(at).least <= arriving - leaving <= run.drops_at(at).most
  claim can_have(run, at, arriving, leaving)
  decreases at

  if at == 0 {
    is_example(run, [Inverts { arriving, leaving }], 0)
  } else {
    left = min(upstream[at - 1].highest, arriving + run.falls_to(at).most)
    arrived = min(highest_arrival(run, upstream, at - 1), left + run.drops_at(at - 1).most)
    some_pipe_arrives(run, upstream, at - 1, arrived, left)
    goes_on(run, at, Inverts { arriving: arrived, leaving: left }, Inverts { arriving, leaving })
  }
}

proof fn ends_in_last_range(run: Run, upstream: [UpstreamRange], level: Int) {
  require are_upstream_ranges(run, upstream)
    and upstream.size == run.pegs.size
    and level >= Int.min_value()
  claim can_end_at(run, level) == upstream[upstream.size - 1].has(level)

  last = upstream.size - 1
  prove every pipe: List<Inverts> {
    if fits_so_far(run, pipe, run.pegs.size) and ends_at(run, pipe, level) {
      upstream[last].has(level)
    }
  } by {
    stays_in_range(run, upstream, pipe, last)
  }

  if upstream[last].has(level) {
    arriving = min(highest_arrival(run, upstream, last), level + run.drops_at(last).most)
    some_pipe_arrives(run, upstream, last, arriving, level)
  }
}

spec fn is_under_ranges(run: Run, upstream: [UpstreamRange], pipe: [Inverts]) -> Bool {
  pipe.size == upstream.size and upstream.size == run.pegs.size and every at in 0..pipe.size {
    pipe[at].arriving <= highest_arrival(run, upstream, at)
      and pipe[at].leaving <= upstream[at].highest
  }
}

proof fn ranges_are_exact(run: Run, upstream: [UpstreamRange]) {
  require are_upstream_ranges(run, upstream) and upstream.size == run.pegs.size
  claim every level: Int {
    can_end_at(run, level) == upstream[upstream.size - 1].has(level)
  } by {
    ends_in_last_range(run, upstream, level)
  }

  claim every pipe: List<Inverts> {
    if fits(run, pipe) { is_under_ranges(run, upstream, pipe) }
  } by {
    prove every at in 0..pipe.size {
      pipe[at].arriving <= highest_arrival(run, upstream, at)
        and pipe[at].leaving <= upstream[at].highest
    } by {
      stays_in_range(run, upstream, pipe, at)
    }
  }
}

proof fn has_lowest_if_limited(run: Run, upstream: [UpstreamRange], at: Int) {
  require are_upstream_ranges(run, upstream) and 0 <= at < upstream.size
  claim (upstream[at].lowest is none) == is_bottomless(run, at)
  decreases at

  if at > 0 { has_lowest_if_limited(run, upstream, at - 1) }
}

// These three are about the first peg that has no upstream range.
proof fn shortfall_is_least(run: Run, upstream: [UpstreamRange], at: Int, lowest: Int) {
  require are_upstream_ranges(run, upstream) and at == upstream.size and at < run.pegs.size
  require lowest_arrival(run, upstream, at) == lowest
  require lowest > cover_ceiling(run.design, run.pegs[at])
  require lowest - run.drops_at(at).least >= Int.min_value()
  claim is_short_by(run, at, lowest - cover_ceiling(run.design, run.pegs[at]))
  claim every pipe: List<Inverts> { not fits(run, pipe) }

  some_pipe_arrives(run, upstream, at, lowest, lowest - run.drops_at(at).least)
  all_arrive_in_range(run, upstream, at)
}

proof fn excess_is_least(run: Run, upstream: [UpstreamRange], at: Int, highest: Int, floor: Int) {
  require are_upstream_ranges(run, upstream) and at == upstream.size and at < run.pegs.size
  require is_at_least(highest_arrival(run, upstream, at), lowest_arrival(run, upstream, at))
  require highest == highest_arrival(run, upstream, at) - run.drops_at(at).least
  require run.design.max_depth == run.pegs[at].highest_ground + run.design.tolerance - floor
  require Int.min_value() <= highest < floor
  claim is_too_deep_by(run, at, floor - highest)
  claim every pipe: List<Inverts> { not fits(run, pipe) }

  some_pipe_arrives(run, upstream, at, highest_arrival(run, upstream, at), highest)
  all_arrive_in_range(run, upstream, at)
}

proof fn nearest_is_best(
  run: Run,
  upstream: [UpstreamRange],
  at: Int,
  without_given: UpstreamRange,
  given: Int,
) {
  require are_upstream_ranges(run, upstream) and at == upstream.size and at < run.pegs.size
  require follows_without_given_level(run, upstream, at, without_given)
  require run.pegs[at].given_level == given and not without_given.has(given)
  claim gets_no_nearer(run, at, given, without_given.nearest_to(given))
  claim every pipe: List<Inverts> { not fits(run, pipe) }

  nearest = without_given.nearest_to(given)
  arriving = min(highest_arrival(run, upstream, at), nearest + run.drops_at(at).most)
  some_pipe_arrives(run, upstream, at, arriving, nearest)
  all_arrive_in_range(run, upstream, at)
}

proof fn still_fits(run: Run, without_given: Run, pipe: [Inverts]) {
  require is_without_given_levels(run, without_given) and fits(run, pipe)
  claim fits(without_given, pipe)
}
