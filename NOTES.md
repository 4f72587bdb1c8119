# Notes

## Open questions
None.

## Rules that must always hold
1. The corrections cancel my closing error exactly, in whole millimeters, and no setup takes over a
   millimeter more than another.
2. If my closing error is over the limit, or any check in my book is out by more, I get no levels
   and no plan. A check is never lost because its name differs only in case, or by a character that
   I can't see.
3. Every section's slope and every backdrop's drop is within my limits, even if each end is set
   wrong by my whole tolerance. That includes the end at the tank.
4. However the pipe is set within my tolerance, every peg has all the cover that I asked for there,
   and no invert is deeper than my limit, by every sight that I took on it. For the benchmark, its
   stated level counts. A millimeter short is short.
5. The pipe is at exactly each level that I give: my outlet, the tank's inlet and every `invert-at`,
   which at a backdrop is where it leaves. None of them overrides another, or a limit. If no pipe
   keeps them all, I get no plan.
6. If the staff shows the reading that I was given, the pipe is at its planned level.
7. I'm never told that no pipe fits when one does, or made to dig deeper than I have to.
8. A refusal is true, in the place that it names and in every figure. Every level in a range that
   it gives gets a plan, and no other does. For a peg's range, that's with the `invert-at` lines
   upstream kept, and those downstream left out.
9. The worst slopes on my sheet never look better than they are.
10. Every other invert that an `invert-at` moves is listed, with the exact amount.
11. A figure is read as the plain number that I typed, or it's refused. A part of a millimeter is
    refused, never rounded.

## Other rules
- A figure beyond 1,000 km is refused, which keeps the arithmetic from overflowing. That goes for an
  inlet or an `invert-at` too, even if a range reaches so far.
- Levels may be negative. Readings may not, so there's no inverted staff.
- A slope that's exactly at a limit passes.
- A backdrop is always built. Even if its least drop is 0, it's planned to drop by at least twice
  the tolerance.
- `levels` doesn't read the pipe's figures, but it does refuse one that has an exponent.
- Keywords may be in either case.
- A line ends with LF or CR LF. Any other line break in the middle of one is refused, even in a
  comment: a lone CR, a vertical tab, a form feed, U+0085, U+2028 or U+2029.
- A mistake in a surveyed name is reported ahead of any other on its line. A CR or a form feed ends
  a word, so one in a name is reported as a line break, with no code.
- The first foresight on the benchmark closes the loop, and a reading after it is refused.
- A setup's correction moves all that's sighted after its backsight. The odd millimeters are spaced
  out along the loop, by rounding the running total to the nearest millimeter.
- If the loop and a check are both over the limit, the loop's error is given. Of several bad checks,
  the book's first is, whether or not it's on the benchmark.
- If the inlet is too high, and several pegs tie for the most cover lacking, the one nearest the
  tank is named.
