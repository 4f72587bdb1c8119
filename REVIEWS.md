# Reviews

## 2027-01-08, at d39754c
One bug was found, in reading a point's name. None was found in the levels, the pipe or the sheet.

### What was tried
- 20,000 made-up books, against a model written for this review that lists every level the pipe can
  have. They mixed checks, pegs on the benchmark, `--backsight` and all the optional lines. The
  tables of all 4,824 sheets agreed (1,114 had an `invert-at`), as did every kind of refusal.
- Odd figures, units, slopes, names and command lines; a byte order mark, each kind of line ending,
  UTF-16 and Latin-1; a book given twice, cut short, through a link or a pipe; the program's own
  output as a book; and a full or closed output.
- 150,000 pegs in one setup, 200,000 checks on one peg, and 200,000 setups on one change point. Each
  took about half a second or less.

### Bug: a no-break space beside a name turns its check off, with no warning
A line that's pasted from an email or a web page can have a no-break space (U+00A0), which looks
like any other. This is the book with two misread foresights from the ticket on check sights, with
one such space after the second `GATE`:

    sed -e 's/^fs CP1 .*/is GATE 1.200\nfs CP1 2.080/' \
        -e 's/^fs CP2 .*/is GATE\xc2\xa0 0.430\nfs CP2 1.555/' examples/murphy.book |
      tmp/main plan -

- **The right answer** is no sheet and no levels: either exit 1 for the check on GATE, which is out
  by -100 mm, as it is with a plain space, or exit 2 for that line. NOTES.md's rule 2 says that a
  bad check gets no plan. NOTES.md also says that names have to match exactly, but here the word is
  the same, and neither the book nor `levels` shows any difference.
- **The program** exits with 0, and prints a sheet. The reading for the tank's invert is 1.852,
  where the book without the slips gives 1.952, so the pipe would miss the inlet by 100 mm. `levels`
  exits with 0 too, and lists GATE at both 50.223 and 50.122.

The same happens with the space before the name, with U+202F or the zero-width U+200B, and with a
check on a peg or on the benchmark. It takes a stray character on a check's line, so it's rare.

### For the owner to decide
README.md or NOTES.md allows for each of these, so they aren't counted as bugs. Each gets a sheet
with no warning on it.

1. **An `invert-at` can move other pegs a long way,** though the ticket says that they keep their
   inverts. Add `invert-at DRIVE 48.450` to hillside.book, and P1 is lowered by 259 mm and `MH1 in`
   by 229 mm. Someone who copies only DRIVE's row to an old sheet lays a pipe that runs uphill.
   Should the sheet mark the moved inverts, or the plan be refused? NOTES.md has this question open.
2. **A check whose name differs only in case is no check.** In the bug's book, `is Gate 0.430` gets
   the same wrong sheet, though keywords may be in either case. Should such names be refused?
3. **The last `peg` line is taken for the tank.** Cut `peg TANK 22.5` from the end of murphy.book,
   and the pipe reaches the inlet's level at P3, 4.5 m early. Every invert is 102 mm too low.
4. **A mistyped inlet gets a plan** if there's no `outlet`, `max-depth` or `invert-at`. In
   murphy.book, `inlet 4.870` gives a trench 44.677 m deep at the tank.

You've already settled these two, but this is what they can cost.

5. **A `--backsight` mark takes its lowest level.** Add `is CP1 1.995` after `bs CP1` in
   hillside.book, and use `--backsight CP1 1.500`. Every reading is 9 mm less. If the first sight on
   CP1 was right, `MH1 in` can be left with 591 mm of cover, where the sheet says at least 600.
6. **A peg on the benchmark goes by its stated level.** In murphy.book, put `is TBM 1.435` for the
   sight on HOUSE and `peg TBM 0` for its peg, and add `cover-at TBM 666mm`. The sheet gives 666 mm
   of cover there, which is 654 by that sight.

## 2027-01-08, a second review, at a1a83f5
No new bug was found. The one above is still there, and has two more forms.

### What was tried
- 9,762 figures, against exact fractions: every word of up to five characters from `019.+-`, figures
  around 2^32, 2^64 and 2^128, and up to 1,000 zeros. Each was read exactly or rightly refused.
- 19,919 slips in hillside.book with an `invert-at`: a character lost, added, changed or swapped, or
  the book cut off, at every place. Each that a separate reader found malformed got exit 2, and the
  rest got the same answer as that reader's tidied copy.
- 3,000 sites of up to 40 pegs, comparing one run with another. Every inlet or nearest level that a
  refusal gave cleared that refusal, and a millimeter beyond it didn't. Mixing up the lines, or
  giving a sheet's own inverts as `invert-at`, changed nothing. Moving the datum or the tripod
  changed only what it should in the table of pegs.
- The release build against `stet build`'s, on those sites and on 5,000 books of the largest and
  smallest figures. They agreed, with no panic. The 1,460 sites with no `invert-at` got the same
  answers as before that ticket, and 100,000 pegs took 0.2 s both before it and now.
- Names such as `--help`, `0+00` and `1e3` as a `--backsight` mark; a book typed at a terminal or
  sent a byte at a time; and input and output that don't block.

### More forms of the bug above: a fada, or a direction mark
A letter with a fada can be stored as one character, or as a plain letter and an accent, as it may
be in pasted text. They look the same, and neither has a stray space. Here both sights are on TÓBAR:

    sed -e 's/^fs CP1 .*/is T\xc3\x93BAR 1.200\nfs CP1 2.080/' \
        -e 's/^fs CP2 .*/is TO\xcc\x81BAR 0.430\nfs CP2 1.555/' examples/murphy.book |
      tmp/main plan -

- **The right answer** is no sheet, by NOTES.md's rule 2: either exit 1 for a check that's out by
  -100 mm, as when both names are stored alike, or exit 2 for that line.
- **The program** exits with 0, and gives 1.852 for the tank's invert, where 1.952 is right.

A direction mark (U+200E) after the second `GATE` hides the check too. `levels` leaves the mark out,
so it lists GATE at 50.223 and 50.122 with names that are the same byte for byte.

### For the owner to decide
These are the gaps that README.md or NOTES.md names and the first review gave no example of. They
aren't counted as bugs. Each is in murphy.book, unless it says otherwise.

7. **A hollow that has no peg gets no cover, and a peg can't always be added.** Put `is DIP 1.700`
   before `is P3`, for a hollow at 15 m. The sheet is unchanged, and leaves the pipe's top 27 mm
   above the ground there. With `peg DIP 15`, it's rightly refused. But with this book's limits, two
   pegs under 2.4 m apart are refused whatever the ground, so a hollow or a sleeve that near to
   another peg can't be planned for. Should there be a line that only checks the cover?
8. **A `--backsight` in millimeters gets a sheet.** `--backsight TBM 1500` gives a reading of
   1501.300 at the tank. No staff is that long, so it would be noticed.
9. **A refusal can point away from the `invert-at` that caused it.** `invert-at P3 48.750` is told
   only to move the tank's inlet. `invert-at P1 49.300` is told "no higher than 49.249", and 49.249
   is then told that P2's cover is 104 mm short. Should it give the levels that do get a plan?

You've already settled these, but this is what they can cost.

10. **An accepted closing error can break a slope limit.** If the +5 mm was all in `bs CP1`, which
    should have been 1.205, the readings give P1 to P2 a fall of 144 mm. At the worst setting error
    that's 1:39.0, where the sheet says 1:40.0.
11. **A second `--backsight` is no check on the first.** `--backsight TBM 1.500 --backsight CP1
    1.957` disagree by 100 mm. The sheet uses the last, with no warning, and doesn't name its mark.
12. **Two checks can differ by twice the closing limit.** `is P1 0.682` and `is P1 0.702` in setup 2
    both pass a limit of 10 mm, since each is compared with the first sight alone.
13. **The sheet's depth can be less than the trench's.** Put `is MH1 0.600` before `is P2` in
    hillside.book. `MH1 out` shows a depth of 1.801, which is 1.813 by that sight.
