// Finds the given level that leaves a run no pipe, and the levels that would do in its place.
part of pipe

// With the levels that are given upstream of this peg, and none of those downstream, a pipe can
// leave it from `lowest` to `highest` and end at the inlet. Its own level isn't among those.
pub data Blame { peg: Peg, lowest: Int, highest: Int, has_levels_downstream: Bool }

// Returns none if a pipe fits, or if none would even with no levels given.
pub fn find_blame(run: Run) -> Blame? {
  if not run.has_given_levels() { return none }

  run.refuse_missing_falls() catch _ { return none }
  spans = try run.spans_to_inlet()
  var reaches = List<Reach>()
  for at, peg in run.pegs {
    free = run.free_departure(reaches, at) catch _ { return none }
    lowest = max(free.lowest else spans[at].lowest, spans[at].lowest)
    highest = min(free.highest, spans[at].highest)
    if lowest > highest { return none }

    if peg.invert is some(given) and not (lowest <= given <= highest) {
      has_levels_downstream = run.pegs[at + 1..].any(later => later.invert is not none)
      return Blame { peg, lowest, highest, has_levels_downstream }
    }

    reaches.push(
      if peg.invert is some(given) { Reach { lowest: given, highest: given } } else { free }
    )
  }

  none
}

// The levels that the pipe can leave a peg at and still end at the inlet, by the limits downstream.
// No given level counts.
data Span { lowest: Int, highest: Int }

// Works upstream from the tank. Returns none if no pipe can get from some peg to the inlet.
fn Run.spans_to_inlet(self) -> List<Span>? {
  var spans = List.filled(@pegs.size, Span { lowest: @design.inlet, highest: @design.inlet })
  for at in reverse 1..@pegs.size { spans[at - 1] = try @span_before(at, spans[at]) }

  spans
}

// The span of the peg before this one, given this one's.
fn Run.span_before(self, at: Int, span: Span) -> Span? {
  require 1 <= at < @pegs.size

  peg = @pegs[at]
  drops = @drops_at(at)
  lowest_out = max(span.lowest, @design.lowest_invert(peg) else span.lowest)
  lowest_in = lowest_out + drops.least
  highest_in = min(span.highest + drops.most, @design.highest_covered_invert(peg))
  if lowest_out > span.highest or lowest_in > highest_in { return none }

  falls = @falls_to(at)
  Span { lowest: lowest_in + falls.least, highest: highest_in + falls.most }
}
