// Finds the given level that leaves a run no pipe, and the levels that would do in its place.
part of pipe

// With the levels that are given upstream of this peg, and none of those downstream, a pipe can
// leave it from `lowest` to `highest` and end at the inlet. Its own level isn't among those.
pub data Blame { peg: Peg, lowest: Int, highest: Int, has_levels_downstream: Bool }

// The range isn't empty, so the levels upstream leave a pipe, and this is the first that doesn't.
pub spec fn Blame.is_true_of(self, run: Run) -> Bool {
  given = @peg.invert else return false
  @lowest <= @highest and not (@lowest <= given <= @highest) and any at in 0..run.pegs.size {
    run.pegs[at] == @peg
      and has_range(run, at, @lowest, @highest)
      and @has_levels_downstream
        == any later in at + 1..run.pegs.size { run.pegs[later].invert is not none }
  }
}

spec fn has_range(run: Run, at: Int, lowest: Int, highest: Int) -> Bool {
  require 0 <= at < run.pegs.size

  every level: Int { would_do(run, at, level) == (lowest <= level <= highest) }
}

// A pipe would fit if this were the level at this peg, and none were given downstream.
spec fn would_do(run: Run, at: Int, level: Int) -> Bool {
  require 0 <= at < run.pegs.size

  any pipe: List<Inverts> { fits_keeping(run, pipe, at) and pipe[at].leaving == level }
}

pub spec fn has_pipe_keeping(run: Run, kept: Int) -> Bool {
  any pipe: List<Inverts> { fits_keeping(run, pipe, kept) }
}

// Returns none if a pipe fits, or if none would even with no levels given.
pub fn find_blame(run: Run) -> Blame? {
  claim if result is some(blame) { blame.is_true_of(run) }
  claim if result is none and has_pipe_keeping(run, 0) {
    any pipe: List<Inverts> { fits(run, pipe) }
  }

  if not run.has_given_levels() { return none }

  proof pipe_has_safe_falls(run)
  run.refuse_missing_falls() catch _ { return none }
  spans = try run.spans_to_inlet()
  var reaches = List<Reach>()
  for at, peg in run.pegs {
    invariant reaches.size == at and are_reaches(run, reaches)
    invariant if has_pipe_keeping(run, 0) { has_pipe_keeping(run, at) }

    proof only_can_leave_does(run, reaches, at)
    free = run.free_departure(reaches, at) catch _ { return none }
    lowest = max(free.lowest else spans[at].lowest, spans[at].lowest)
    highest = min(free.highest, spans[at].highest)
    proof overlap_is_range(run, reaches, spans, at, free, lowest, highest)
    if lowest > highest { return none }

    if peg.invert is some(given) and not (lowest <= given <= highest) {
      has_levels_downstream = run.pegs[at + 1..].any(later => later.invert is not none)
      return Blame { peg, lowest, highest, has_levels_downstream }
    }

    proof next_is_kept(run, at, peg.invert else lowest)
    reaches.push(
      if peg.invert is some(given) { Reach { lowest: given, highest: given } } else { free }
    )
  }

  none
}

// Take the advice: put a level in the blamed one's place, and leave out those downstream. There's a
// plan if that level is in the range, and not otherwise.
pub proof fn blame_is_exact(run: Run, amended: Run, at: Int, level: Level) {
  require 0 <= at < run.pegs.size and amended.design == run.design
  require amended.pegs.size == run.pegs.size and every index, peg in run.pegs {
    invert: Level? = if index < at { peg.invert } else if index == at { level } else { none }
    amended.pegs[index] == Peg { ..peg, invert }
  }

  claim if find_blame(run) is some(blame) and blame.peg == run.pegs[at] {
    (choose_inverts(amended) succeeds) == (blame.lowest <= level <= blame.highest)
  }

  prove every pipe: List<Inverts> {
    fits(amended, pipe) == (fits_keeping(run, pipe, at) and pipe[at].leaving == level)
  }

  prove would_do(run, at, level) == any pipe: List<Inverts> { fits(amended, pipe) }
  prove every index in 0..run.pegs.size {
    if index < at {
      run.pegs[index].distance < run.pegs[at].distance
    } else {
      index == at or run.pegs[index].distance > run.pegs[at].distance
    }
  }
}

// The levels that the pipe can leave a peg at and still end at the inlet, by the limits downstream.
// No given level counts.
data Span { lowest: Int, highest: Int }

// Works upstream from the tank. Returns none if no pipe can get from some peg to the inlet.
fn Run.spans_to_inlet(self) -> List<Span>? {
  proved require has_safe_falls(self)
  claim if result is some(spans) { are_spans(self, spans) } else { not has_pipe_keeping(self, 0) }

  var spans = List.filled(@pegs.size, Span { lowest: @design.inlet, highest: @design.inlet })
  for at in reverse 1..@pegs.size {
    invariant are_spans_from(self, spans, at - 1)

    spans[at - 1] = try @span_before(at, spans[at])
  }

  spans
}

// The span of the peg before this one, given this one's.
fn Run.span_before(self, at: Int, span: Span) -> Span? {
  require 1 <= at < @pegs.size
  proved require has_safe_falls(self)
  claim if result is some(before) { leads_to(self, at, before, span) }
  claim every level: Int {
    every inverts: Inverts {
      if is_step(self, at, level, inverts) and span.has(inverts.leaving) {
        result is some(before) and before.has(level)
      }
    }
  }

  peg = @pegs[at]
  drops = @drops_at(at)
  lowest_out = max(span.lowest, @design.lowest_invert(peg) else span.lowest)
  lowest_in = lowest_out + drops.least
  highest_in = min(span.highest + drops.most, @design.highest_covered_invert(peg))
  if lowest_out > span.highest or lowest_in > highest_in { return none }

  falls = @falls_to(at)
  prove every level in lowest_in + falls.least..=highest_in + falls.most {
    arriving = min(highest_in, level - falls.least)
    leaving = min(span.highest, arriving - drops.least)
    is_step(self, at, level, Inverts { arriving, leaving }) and span.has(leaving)
  }

  Span { lowest: lowest_in + falls.least, highest: highest_in + falls.most }
}
