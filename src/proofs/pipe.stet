// Why the choice and the refusals are right: no pipe gets outside the reaches, and some pipe gets
// to every level inside them.
part of pipe

spec fn has_safe_falls(run: Run) -> Bool {
  (every at in 1..run.pegs.size { run.falls_to(at).least <= run.falls_to(at).most })
    and every at in 0..run.pegs.size { run.drops_at(at).least <= run.drops_at(at).most }
}

spec fn is_at_least(level: Int, lowest: Int?) -> Bool { level >= (lowest else level) }

spec fn Reach.has(self, level: Int) -> Bool { is_at_least(level, @lowest) and level <= @highest }

spec fn cover_ceiling(design: Design, peg: Peg) -> Int {
  peg.ground - required_cover(design, peg) - design.pipe_height - design.tolerance
}

spec fn lowest_arrival(run: Run, reaches: [Reach], at: Int) -> Int? {
  require 0 <= at <= reaches.size and at < run.pegs.size

  if at == 0 { return try run.design.outlet }
  (try reaches[at - 1].lowest) - run.falls_to(at).most
}

// This one counts the peg's own cover.
spec fn highest_arrival(run: Run, reaches: [Reach], at: Int) -> Int {
  require 0 <= at <= reaches.size and at < run.pegs.size

  ceiling = cover_ceiling(run.design, run.pegs[at])
  if at > 0 {
    return min(ceiling, reaches[at - 1].highest - run.falls_to(at).least)
  }

  if run.design.outlet is some(outlet) { min(ceiling, outlet) } else { ceiling }
}

spec fn lowest_leaving(run: Run, at: Int, arriving: Int?) -> Int? {
  require 0 <= at < run.pegs.size

  max_depth = run.design.max_depth else return (try arriving) - run.drops_at(at).most
  floor = run.pegs[at].highest_ground - max_depth + run.design.tolerance
  if arriving is some(level) { max(floor, level - run.drops_at(at).most) } else { floor }
}

// These are the reaches of the run's first pegs, and the pipe can pass each of those.
spec fn are_reaches(run: Run, reaches: [Reach]) -> Bool {
  has_safe_falls(run)
    and reaches.size <= run.pegs.size
    and every at in 0..reaches.size { follows(run, reaches, at, reaches[at]) }
}

spec fn follows(run: Run, reaches: [Reach], at: Int, reach: Reach) -> Bool {
  require 0 <= at <= reaches.size and at < run.pegs.size

  given = run.pegs[at].invert else return is_free_reach(run, reaches, at, reach)
  can_leave(run, reaches, at, given) and reach.lowest == given and reach.highest == given
}

// This would be the peg's reach if no level were given for it.
spec fn is_free_reach(run: Run, reaches: [Reach], at: Int, reach: Reach) -> Bool {
  require 0 <= at <= reaches.size and at < run.pegs.size

  reach.highest == highest_arrival(run, reaches, at) - run.drops_at(at).least
    and reach.lowest == lowest_leaving(run, at, lowest_arrival(run, reaches, at))
    and can_leave(run, reaches, at, reach.highest)
}

spec fn can_leave(run: Run, reaches: [Reach], at: Int, level: Int) -> Bool {
  require 0 <= at <= reaches.size and at < run.pegs.size

  lowest = lowest_arrival(run, reaches, at)
  highest = highest_arrival(run, reaches, at)
  is_at_least(highest, lowest)
    and is_at_least(level, lowest_leaving(run, at, lowest))
    and level <= highest - run.drops_at(at).least
}

// These inverts keep this peg's own rules, and the pipe can get to them from upstream.
spec fn is_in_reach(run: Run, reaches: [Reach], at: Int, inverts: Inverts) -> Bool {
  require 0 <= at <= reaches.size and at < run.pegs.size

  is_at_least(inverts.arriving, lowest_arrival(run, reaches, at))
    and inverts.arriving <= highest_arrival(run, reaches, at)
    and run.drops_at(at).least <= inverts.arriving - inverts.leaving <= run.drops_at(at).most
    and passes(run.design, run.pegs[at], inverts)
}

proof fn stays_in_reach(run: Run, reaches: [Reach], pipe: [Inverts], at: Int) {
  require are_reaches(run, reaches) and keeps_falls(run, pipe)
  require 0 <= at <= reaches.size and at < pipe.size
  require every upstream in 0..at { passes(run.design, run.pegs[upstream], pipe[upstream]) }
  claim is_at_least(pipe[at].arriving, lowest_arrival(run, reaches, at))
  claim if pipe[at].arriving <= cover_ceiling(run.design, run.pegs[at]) {
    pipe[at].arriving <= highest_arrival(run, reaches, at)
  }

  claim if at < reaches.size and passes(run.design, run.pegs[at], pipe[at]) {
    reaches[at].has(pipe[at].leaving)
  }

  decreases at

  if at > 0 { stays_in_reach(run, reaches, pipe, at - 1) }
}

proof fn all_arrive_in_reach(run: Run, reaches: [Reach], at: Int) {
  require are_reaches(run, reaches) and 0 <= at <= reaches.size and at < run.pegs.size
  claim every pipe: List<Inverts> {
    if comes_to(run, pipe, at) or fits(run, pipe) {
      is_at_least(pipe[at].arriving, lowest_arrival(run, reaches, at))
        and (pipe[at].arriving <= highest_arrival(run, reaches, at)
          or pipe[at].arriving > cover_ceiling(run.design, run.pegs[at]))
    }
  } by {
    stays_in_reach(run, reaches, pipe, at)
  }
}

// Some pipe comes to this peg, and has these inverts there.
spec fn can_have(run: Run, at: Int, arriving: Int, leaving: Int) -> Bool {
  any pipe: List<Inverts> {
    comes_to(run, pipe, at) and pipe[at].arriving == arriving and pipe[at].leaving == leaving
  }
}

proof fn is_example(run: Run, pipe: List<Inverts>, at: Int) {
  require comes_to(run, pipe, at)
  claim can_have(run, at, pipe[at].arriving, pipe[at].leaving)
}

proof fn goes_on(run: Run, at: Int, before: Inverts, next: Inverts) {
  require 1 <= at < run.pegs.size and can_have(run, at - 1, before.arriving, before.leaving)
  require passes(run.design, run.pegs[at - 1], before)
  require run.falls_to(at).least <= before.leaving - next.arriving <= run.falls_to(at).most
  require run.drops_at(at).least <= next.arriving - next.leaving <= run.drops_at(at).most
  claim can_have(run, at, next.arriving, next.leaving)

  prove every pipe: List<Inverts> {
    if comes_to(run, pipe, at - 1) and pipe[at - 1] == before {
      can_have(run, at, next.arriving, next.leaving)
    }
  } by {
    is_example(run, pipe + [next], at)
  }
}

// This doesn't count the peg's own cover.
spec fn can_arrive(run: Run, reaches: [Reach], at: Int, level: Int) -> Bool {
  require 0 <= at <= reaches.size and at < run.pegs.size

  if at == 0 {
    return run.design.outlet is none or run.design.outlet == level
  }

  is_at_least(level, lowest_arrival(run, reaches, at))
    and level <= reaches[at - 1].highest - run.falls_to(at).least
}

proof fn some_pipe_arrives(run: Run, reaches: [Reach], at: Int, arriving: Int, leaving: Int) {
  require are_reaches(run, reaches) and 0 <= at <= reaches.size and at < run.pegs.size
  require can_arrive(run, reaches, at, arriving) and leaving >= Int.min_value()
  require run.drops_at(at).least <= arriving - leaving <= run.drops_at(at).most
  claim can_have(run, at, arriving, leaving)
  decreases at

  if at == 0 {
    is_example(run, [Inverts { arriving, leaving }], 0)
  } else {
    left = min(reaches[at - 1].highest, arriving + run.falls_to(at).most)
    arrived = min(highest_arrival(run, reaches, at - 1), left + run.drops_at(at - 1).most)
    some_pipe_arrives(run, reaches, at - 1, arrived, left)
    goes_on(run, at, Inverts { arriving: arrived, leaving: left }, Inverts { arriving, leaving })
  }
}

proof fn ends_in_last_reach(run: Run, reaches: [Reach], level: Int) {
  require are_reaches(run, reaches) and reaches.size == run.pegs.size and level >= Int.min_value()
  claim can_end_at(run, level) == reaches[reaches.size - 1].has(level)

  last = reaches.size - 1
  prove every pipe: List<Inverts> {
    if ends_at(run, pipe, level) { reaches[last].has(level) }
  } by {
    stays_in_reach(run, reaches, pipe, last)
  }

  if reaches[last].has(level) {
    arriving = min(highest_arrival(run, reaches, last), level + run.drops_at(last).most)
    some_pipe_arrives(run, reaches, last, arriving, level)
  }
}

spec fn is_under_reaches(run: Run, reaches: [Reach], pipe: [Inverts]) -> Bool {
  pipe.size == reaches.size and reaches.size == run.pegs.size and every at in 0..pipe.size {
    pipe[at].arriving <= highest_arrival(run, reaches, at)
      and pipe[at].leaving <= reaches[at].highest
  }
}

proof fn reaches_are_exact(run: Run, reaches: [Reach]) {
  require are_reaches(run, reaches) and reaches.size == run.pegs.size
  claim every level: Int {
    can_end_at(run, level) == reaches[reaches.size - 1].has(level)
  } by {
    ends_in_last_reach(run, reaches, level)
  }

  claim every pipe: List<Inverts> {
    if fits(run, pipe) { is_under_reaches(run, reaches, pipe) }
  } by {
    prove every at in 0..pipe.size {
      pipe[at].arriving <= highest_arrival(run, reaches, at)
        and pipe[at].leaving <= reaches[at].highest
    } by {
      stays_in_reach(run, reaches, pipe, at)
    }
  }
}

proof fn has_lowest_if_limited(run: Run, reaches: [Reach], at: Int) {
  require are_reaches(run, reaches) and 0 <= at < reaches.size
  claim (reaches[at].lowest is none) == is_bottomless(run, at)
  decreases at

  if at > 0 { has_lowest_if_limited(run, reaches, at - 1) }
}

// These three are about the first peg that has no reach.
proof fn shortfall_is_least(run: Run, reaches: [Reach], at: Int, lowest: Int) {
  require are_reaches(run, reaches) and at == reaches.size and at < run.pegs.size
  require lowest_arrival(run, reaches, at) == lowest
  require lowest > cover_ceiling(run.design, run.pegs[at])
  require lowest - run.drops_at(at).least >= Int.min_value()
  claim is_short_by(run, at, lowest - cover_ceiling(run.design, run.pegs[at]))
  claim every pipe: List<Inverts> { not fits(run, pipe) }

  some_pipe_arrives(run, reaches, at, lowest, lowest - run.drops_at(at).least)
  all_arrive_in_reach(run, reaches, at)
}

proof fn excess_is_least(run: Run, reaches: [Reach], at: Int, highest: Int, floor: Int) {
  require are_reaches(run, reaches) and at == reaches.size and at < run.pegs.size
  require is_at_least(highest_arrival(run, reaches, at), lowest_arrival(run, reaches, at))
  require highest == highest_arrival(run, reaches, at) - run.drops_at(at).least
  require run.design.max_depth == run.pegs[at].highest_ground + run.design.tolerance - floor
  require Int.min_value() <= highest < floor
  claim is_too_deep_by(run, at, floor - highest)
  claim every pipe: List<Inverts> { not fits(run, pipe) }

  some_pipe_arrives(run, reaches, at, highest_arrival(run, reaches, at), highest)
  all_arrive_in_reach(run, reaches, at)
}

proof fn nearest_is_best(run: Run, reaches: [Reach], at: Int, free: Reach, given: Int) {
  require are_reaches(run, reaches) and at == reaches.size and at < run.pegs.size
  require is_free_reach(run, reaches, at, free)
  require run.pegs[at].invert == given and not free.has(given)
  claim gets_no_nearer(run, at, given, free.nearest_to(given))
  claim every pipe: List<Inverts> { not fits(run, pipe) }

  nearest = free.nearest_to(given)
  arriving = min(highest_arrival(run, reaches, at), nearest + run.drops_at(at).most)
  some_pipe_arrives(run, reaches, at, arriving, nearest)
  all_arrive_in_reach(run, reaches, at)
}

proof fn fits_without_given_levels(run: Run, plain: Run, pipe: [Inverts]) {
  require is_without_given_levels(run, plain) and fits(run, pipe)
  claim fits(plain, pipe)
}
