# Notes

## Open questions
None.

## Rules that must always hold
1. The corrections cancel my closing error exactly, in whole millimeters, and no setup takes over a
   millimeter more than another.
2. If my closing error is over the limit, or any check in my book is out by more, I get no levels
   and no plan.
3. Every section's slope and every backdrop's drop is within my limits, even if each end is set
   wrong by my whole tolerance.
4. However the pipe is set within my tolerance, every peg has all the cover that I asked for there,
   and no invert is deeper than my limit, by every sight that I took on it. For the benchmark, its
   stated level counts. A millimeter short is short.
5. The pipe starts at my outlet, if I gave one, and ends at the tank's inlet height.
6. If the staff shows the reading that I was given, the pipe is at its planned level.
7. I'm never told that no pipe fits when one does, or made to dig deeper than I have to.
8. A refusal is true: its closing error, its section, backdrop or peg, how far that is short or too
   deep, its highest inlet, and how near the pipe can get to a level that I gave.
9. The worst slopes on my sheet never look better than they are.
10. A figure is read as the plain number that I typed, or it's refused.
11. Every inlet level in a range that I'm given gets a plan, and no other does.
12. On any sheet that I get, the pipe is at exactly the level that I gave for each `invert-at` peg.
    At a backdrop, that's where it leaves the chamber.
13. A check is never lost because its name differs only in case, or by a character that I can't see.
14. Every other invert that an `invert-at` moves is listed, with the exact amount.
15. With the upstream `invert-at` lines kept and the downstream ones left out, every level in the
    range that I'm given for a peg gets a plan, and no other does.

## Other rules
- A figure with a part of a millimeter is refused, never rounded. So is one beyond 1,000 km, which
  keeps the arithmetic from overflowing. That goes for an inlet or an `invert-at` too, even if a
  range reaches so far.
- `levels` doesn't read the pipe's figures, but it does refuse one that has an exponent.
- Levels may be negative. Readings may not, so there's no inverted staff.
- No limit, slope or cover is built in, so the program doesn't vouch for any regulation.
- The pipe's end at the tank may be set wrong like any other, so the last section has the same
  margin.
- There's no limit on a staff's length, so with no `outlet`, `max-depth` or `invert-at`,
  `inlet 4.870` for 48.700 gets a plan with readings of 46 m.
- An `invert-at` never overrides a limit, the outlet or the inlet. If no pipe keeps them all and
  meets it, the plan is refused with exit code 1.
- The sheet's ground and invert depth are by a peg's lowest level, though `max-depth` is by its
  highest. So a pipe that's at the depth limit can look a little shallower on the sheet.
- A backdrop is always built. Even if its least drop is 0, it's planned to drop by at least twice
  the tolerance.
- A slope limit is 1 in a whole number, and a slope that's exactly at a limit passes.
- A line ends with LF or CR LF. Any other line break in the middle of one is refused, even in a
  comment: a lone CR, a vertical tab, a form feed, U+0085, U+2028 or U+2029.
- Keywords may be in either case. A point's name is one word, and has to match exactly.
- A mistake in a surveyed name is reported ahead of any other on its line. A CR or a form feed ends
  a word, so one in a name is reported as a line break, with no code.
- A setup's correction moves all that's sighted after its backsight. The odd millimeters are spaced
  out along the loop, by rounding the running total to the nearest millimeter.
- The first foresight on the benchmark closes the loop, and a reading after it is refused.
- If the loop and a check are both over the limit, the loop's error is given. Of several bad checks,
  the book's first is, whether or not it's on the benchmark.
- A run that's refused prints nothing on standard output, and `levels` is refused for an excessive
  closing error too.
- With no `outlet`, `max-depth` or `invert-at`, if several pegs lack cover, the one that lacks most
  is named, and of equals the one nearest the tank.
- A peg whose ground is above a new setup's line of sight gets no reading.
