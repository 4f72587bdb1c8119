// Why a blamed level's range is right: a pipe can get to a peg at just the levels in its reach, and
// go on to the inlet from just those in its span.
part of pipe

spec fn Span.has(self, level: Int) -> Bool { @lowest <= level <= @highest }

// A pipe that left the peg before at this level can have these inverts, given levels aside.
spec fn is_step(run: Run, at: Int, level: Int, inverts: Inverts) -> Bool {
  require 1 <= at < run.pegs.size

  run.falls_to(at).least <= level - inverts.arriving <= run.falls_to(at).most
    and run.drops_at(at).least <= inverts.arriving - inverts.leaving <= run.drops_at(at).most
    and is_buried(run.design, run.pegs[at], inverts)
}

spec fn leads_to(run: Run, at: Int, before: Span, span: Span) -> Bool {
  require 1 <= at < run.pegs.size

  every level in before.lowest..=before.highest {
    any inverts: Inverts {
      is_step(run, at, level, inverts) and span.has(inverts.leaving)
    }
  }
}

spec fn are_spans(run: Run, spans: [Span]) -> Bool { are_spans_from(run, spans, 0) }

// From this peg on, each span leads to the next, and no pipe to the inlet is outside them.
spec fn are_spans_from(run: Run, spans: [Span], first: Int) -> Bool {
  0 <= first < spans.size
    and spans.size == run.pegs.size
    and spans[spans.size - 1].lowest == run.design.inlet
    and spans[spans.size - 1].highest == run.design.inlet
    and (every at in first + 1..spans.size { leads_to(run, at, spans[at - 1], spans[at]) })
    and every pipe: List<Inverts> {
      if fits_keeping(run, pipe, 0) {
        every at in first..spans.size { spans[at].has(pipe[at].leaving) }
      }
    }
}

proof fn pipe_has_safe_falls(run: Run) {
  claim if has_pipe_keeping(run, 0) { has_safe_falls(run) }
}

proof fn only_can_leave_does(run: Run, reaches: [Reach], at: Int) {
  require are_reaches(run, reaches) and at == reaches.size and at < run.pegs.size
  claim every pipe: List<Inverts> {
    if fits_keeping(run, pipe, at) { can_leave(run, reaches, at, pipe[at].leaving) }
  } by {
    stays_in_reach(run, reaches, pipe, at)
  }
}

proof fn gets_to_inlet(run: Run, spans: [Span], pipe: List<Inverts>, at: Int) {
  require are_spans(run, spans) and fits_so_far(run, pipe, at) and 0 <= at < pipe.size
  require spans[pipe.size - 1].has(pipe[pipe.size - 1].leaving)
  claim would_do(run, at, pipe[at].leaving)
  decreases run.pegs.size - pipe.size

  if pipe.size < run.pegs.size {
    prove every next: Inverts {
      if is_step(run, pipe.size, pipe[pipe.size - 1].leaving, next)
          and spans[pipe.size].has(next.leaving) {
        would_do(run, at, pipe[at].leaving)
      }
    } by {
      gets_to_inlet(run, spans, pipe + [next], at)
    }
  }
}

proof fn overlap_would_do(run: Run, reaches: [Reach], spans: [Span], at: Int, level: Int) {
  require are_reaches(run, reaches) and at == reaches.size and at < run.pegs.size
  require are_spans(run, spans) and can_leave(run, reaches, at, level) and spans[at].has(level)
  claim would_do(run, at, level)

  arriving = min(highest_arrival(run, reaches, at), level + run.drops_at(at).most)
  some_pipe_arrives(run, reaches, at, arriving, level)
  prove every pipe: List<Inverts> {
    if comes_to(run, pipe, at) and pipe[at].arriving == arriving and pipe[at].leaving == level {
      would_do(run, at, level)
    }
  } by {
    gets_to_inlet(run, spans, pipe, at)
  }
}

proof fn overlap_is_range(
  run: Run,
  reaches: [Reach],
  spans: [Span],
  at: Int,
  free: Reach,
  lowest: Int,
  highest: Int,
) {
  require are_reaches(run, reaches) and at == reaches.size and at < run.pegs.size
  require are_spans(run, spans) and is_free_reach(run, reaches, at, free)
  require lowest == max(free.lowest else spans[at].lowest, spans[at].lowest)
  require highest == min(free.highest, spans[at].highest)
  claim has_range(run, at, lowest, highest)
  claim if has_pipe_keeping(run, at) { lowest <= highest }

  only_can_leave_does(run, reaches, at)

  prove every level in lowest..=highest { would_do(run, at, level) } by {
    overlap_would_do(run, reaches, spans, at, level)
  }
}

proof fn next_is_kept(run: Run, at: Int, level: Int) {
  require 0 <= at < run.pegs.size and would_do(run, at, level)
  require run.pegs[at].invert is none or run.pegs[at].invert == level
  claim has_pipe_keeping(run, at + 1)
}
