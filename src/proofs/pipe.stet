// The lemmas that show why a refusal of the inlet is true.
part of pipe

// The flattest pipe that ends at the last ceiling is under all the others.
proof fn ceilings_clear_flattest(run: Run, ceilings: [Int]) {
  require ceilings.size == run.pegs.size and is_covered_and_falling(run, ceilings)
  claim every at in 0..ceilings.size {
    ceilings[ceilings.size - 1] + least_rise(run, at) <= ceilings[at]
  }
}

proof fn none_is_flatter(run: Run, inverts: [Int], at: Int) {
  require keeps_slopes(run, inverts) and 0 <= at < inverts.size
  claim inverts[at] >= inverts[inverts.size - 1] + least_rise(run, at)
  decreases inverts.size - at

  if at < inverts.size - 1 { none_is_flatter(run, inverts, at + 1) }
}

proof fn flattest_keeps_slopes(run: Run, end: Int) {
  require every at in 1..run.pegs.size { run.falls_to(at).least <= run.falls_to(at).most }
  claim keeps_slopes(run, flattest_pipe(run, end))
}

// If the flattest pipe to `highest_inlet` is covered, with nothing to spare at one peg, then no
// pipe ends any higher, and a higher inlet takes the difference out of that peg's cover.
proof fn refusal_is_true(run: Run, limiting: Int, highest_inlet: Int) {
  require every at in 1..run.pegs.size { run.falls_to(at).least <= run.falls_to(at).most }
  require every at, peg in run.pegs {
    keeps_cover(run.design, peg, peg.ground, highest_inlet + least_rise(run, at))
  }

  require 0 <= limiting < run.pegs.size
  require not keeps_cover(
    run.design,
    run.pegs[limiting],
    run.pegs[limiting].ground,
    highest_inlet + least_rise(run, limiting) + 1,
  )
  claim is_highest_inlet(run, highest_inlet)
  claim is_short_by(run, limiting, run.design.inlet - highest_inlet)

  flattest_keeps_slopes(run, highest_inlet)

  // The same pipe, raised to the inlet, is the example for the shortfall.
  flattest_keeps_slopes(run, run.design.inlet)
  prove every other: List<Int> {
    if keeps_slopes(run, other) {
      other[limiting] >= other[other.size - 1] + least_rise(run, limiting)
    }
  } by {
    none_is_flatter(run, other, limiting)
  }
}
