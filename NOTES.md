# Notes

## Open questions
SPEC.md is silent on these. Each says what the program does until the owner decides.

- **Does the setting error count against the cover too?** Taken as yes: the cover has to hold with
  the pipe set too high by the whole tolerance.
- **Can the pipe's end at the tank be off as well?** Taken as yes, so the last section gets the same
  margin as the others.
- **Which pipe is chosen when several fit?** The shallowest, since it needs the least digging. There
  is no limit on depth.
- **Is the level at the house fixed?** Taken as no, since SPEC.md only gives the tank's inlet. The
  contractor has to check that the house's outlet isn't below the first peg's invert.
- **What closing error is excessive?** The book states its own limit. No limit, slope or cover is
  built in, so the program doesn't vouch for any regulation.

## Rules that must always hold
1. The corrections cancel my closing error exactly, in whole millimeters, and no setup takes over a
   millimeter more than another.
2. If my closing error is over the limit, or a check on the benchmark is out by more, I get no plan.
3. Every section's slope is within my limits, even if each end is set wrong by my whole tolerance.
4. Every peg has all the cover that I asked for. A millimeter short is short.
5. The pipe ends at the tank's inlet height.
6. If the staff shows the reading that I was given, the pipe is at its planned level.
7. I'm never told that no pipe fits when one does, or made to dig deeper than I have to.
8. A refusal is true: its closing error, its section or peg, its shortfall and its highest inlet.
9. The worst slopes on my sheet never look better than they are.

## Other rules
- A figure with a part of a millimeter is refused, never rounded. So is one beyond 1,000 km, which
  keeps the arithmetic from overflowing.
- A figure in meters may have a `+` or an exponent, so `1e3` is 1,000 m.
- Levels may be negative. Readings may not, so there's no inverted staff.
- A slope limit is 1 in a whole number, and a slope that's exactly at a limit passes.
- A line ends with LF or CR LF. Any other line break in the middle of one is refused, even in a
  comment: a lone CR, a vertical tab, a form feed, U+0085, U+2028 or U+2029.
- Keywords may be in either case. A point's name is one word, and has to match exactly.
- A setup's correction moves all that's sighted after its backsight. The odd millimeters are spaced
  out along the loop, by rounding the running total to the nearest millimeter.
- The first foresight on the benchmark closes the loop, and a reading after it is refused.
- If the loop and a check on the benchmark are both over the limit, the loop's error is given. Of
  several bad checks, the first is.
- A point may be sighted twice. If its levels differ, it can't be a peg or a `--backsight` mark, and
  if they agree, its first setup is used. The benchmark always has its stated level, and the last
  setup.
- A run that's refused prints nothing on standard output, and `levels` is refused for an excessive
  closing error too.
- If several sections are too short, the first is named. If several pegs lack cover, the one that
  lacks most is named, and of equals the one nearest the tank.
- A peg whose ground is above a new setup's line of sight gets no reading. The staff's length isn't
  checked.
