# Reviews

## 2027-01-08, at d39754c
One bug was found, in reading a point's name. None was found in the levels, the pipe or the sheet.

### What was tried
- 20,000 made-up books, against a model written for this review that lists every level the pipe can
  have. They mixed checks, pegs on the benchmark, `--backsight` and all the optional lines. The
  tables of all 4,824 sheets agreed (1,114 had an `invert-at`), as did every kind of refusal.
- Odd figures, units, slopes, names and command lines; a byte order mark, each kind of line ending,
  UTF-16 and Latin-1; a book given twice, cut short, through a link or a pipe; the program's own
  output as a book; and a full or closed output.
- 150,000 pegs in one setup, 200,000 checks on one peg, and 200,000 setups on one change point. Each
  took about half a second or less.

### Bug: a no-break space beside a name turns its check off, with no warning
A line that's pasted from an email or a web page can have a no-break space (U+00A0), which looks
like any other. This is the book with two misread foresights from the ticket on check sights, with
one such space after the second `GATE`:

    sed -e 's/^fs CP1 .*/is GATE 1.200\nfs CP1 2.080/' \
        -e 's/^fs CP2 .*/is GATE\xc2\xa0 0.430\nfs CP2 1.555/' examples/murphy.book |
      tmp/main plan -

- **The right answer** is no sheet and no levels: either exit 1 for the check on GATE, which is out
  by -100 mm, as it is with a plain space, or exit 2 for that line. NOTES.md's rule 2 says that a
  bad check gets no plan. NOTES.md also says that names have to match exactly, but here the word is
  the same, and neither the book nor `levels` shows any difference.
- **The program** exits with 0, and prints a sheet. The reading for the tank's invert is 1.852,
  where the book without the slips gives 1.952, so the pipe would miss the inlet by 100 mm. `levels`
  exits with 0 too, and lists GATE at both 50.223 and 50.122.

The same happens with the space before the name, with U+202F or the zero-width U+200B, and with a
check on a peg or on the benchmark. It takes a stray character on a check's line, so it's rare.

### For the owner to decide
README.md or NOTES.md allows for each of these, so they aren't counted as bugs. Each gets a sheet
with no warning on it.

1. **An `invert-at` can move other pegs a long way,** though the ticket says that they keep their
   inverts. Add `invert-at DRIVE 48.450` to hillside.book, and P1 is lowered by 259 mm and `MH1 in`
   by 229 mm. Someone who copies only DRIVE's row to an old sheet lays a pipe that runs uphill.
   Should the sheet mark the moved inverts, or the plan be refused? NOTES.md has this question open.
2. **A check whose name differs only in case is no check.** In the bug's book, `is Gate 0.430` gets
   the same wrong sheet, though keywords may be in either case. Should such names be refused?
3. **The last `peg` line is taken for the tank.** Cut `peg TANK 22.5` from the end of murphy.book,
   and the pipe reaches the inlet's level at P3, 4.5 m early. Every invert is 102 mm too low.
4. **A mistyped inlet gets a plan** if there's no `outlet`, `max-depth` or `invert-at`. In
   murphy.book, `inlet 4.870` gives a trench 44.677 m deep at the tank.

You've already settled these two, but this is what they can cost.

5. **A `--backsight` mark takes its lowest level.** Add `is CP1 1.995` after `bs CP1` in
   hillside.book, and use `--backsight CP1 1.500`. Every reading is 9 mm less. If the first sight on
   CP1 was right, `MH1 in` can be left with 591 mm of cover, where the sheet says at least 600.
6. **A peg on the benchmark goes by its stated level.** In murphy.book, put `is TBM 1.435` for the
   sight on HOUSE and `peg TBM 0` for its peg, and add `cover-at TBM 666mm`. The sheet gives 666 mm
   of cover there, which is 654 by that sight.
