# Drain Level Book

`drain-levels` reduces a loop of level readings, checks that it closes, and spreads the closing
error over the setups. It then chooses the shallowest pipe from the house's outlet to the tank's
inlet, within your limits on slope, drop, cover and depth, and prints the staff reading to aim for
at each peg.

    stet release -o out/drain-levels    # builds it

    out/drain-levels levels examples/murphy.book
    out/drain-levels plan examples/murphy.book
    out/drain-levels plan examples/murphy.book --backsight TBM 1.500
    out/drain-levels plan examples/hillside.book

`levels` prints each sight's corrected level. `plan` prints a table like this one, and then each
section's fall and worst slopes. The invert is the bottom of the pipe's bore. A backdrop's peg has
two rows, such as `MH1 in` and `MH1 out`, and a third table gives each drop as planned, and its
least and most as laid.

                                     Invert  Least         Staff on  Staff on
    Peg    Distance  Ground  Invert   depth  cover  Setup    invert  pipe top
    HOUSE     0.000  50.113  49.222   0.891  0.779      1     2.201     2.094
    P1        6.000  49.961  49.082   0.879  0.767      1     2.341     2.234

Those readings are for the setup that each peg was surveyed from. **Once the tripod has moved,**
read the staff on any surveyed point, and give that with `--backsight` to get new ones. A second
`--backsight` is refused, even if it's the same.

The exit code is 1 if the loop doesn't close, a check is bad or no pipe fits, 2 for a mistake in the
book or the command line, and 3 if the output couldn't be written. If it's piped to a program that
stops reading, such as `head`, the command ends quietly with 141.

## The book
A book is a text file, such as [examples/murphy.book](examples/murphy.book), or `-` for standard
input. `#` starts a comment, and has to begin its line or follow white space. Readings, levels and
distances are in meters, and other lengths need `mm` or `m`. A figure is a plain number, such as
`1.425`, `+1.4` or `.5`. One with an exponent is refused, here and in `--backsight`. Nothing has a
default, but `levels` needs only the first five kinds of line.

| Line | Meaning |
|-|-|
| `benchmark TBM 50.000` | The starting mark, and its level |
| `closing-limit 10mm` | The largest closing error that you accept |
| `bs TBM 1.425` | A backsight, which begins a setup, on the benchmark or the last `fs` |
| `is P1 1.462` | An intermediate sight. A setup can have any number |
| `fs CP1 1.980` | A foresight, which ends a setup. The last is on the benchmark |
| `steepest 1:40`, `flattest 1:60` | The slope limits |
| `cover 600mm` | The soil that's required over the top of the pipe |
| `pipe-diameter 110mm`, `pipe-wall 3mm` | The outside diameter, and the wall, rounded down |
| `tolerance 5mm` | How far too high or too low you might set the pipe at a peg |
| `inlet 48.700` | The level of the invert of the tank's inlet |
| `peg P1 6` | A point where the staff stood on the ground, and its level distance along the run |

These are optional, and may go anywhere. [examples/hillside.book](examples/hillside.book) has all
but the last.

| Line | Meaning |
|-|-|
| `outlet 49.450` | The level of the house's invert, where the pipe arrives at the first peg |
| `max-depth 2m` | How far any invert may be below its peg's highest corrected level |
| `cover-at DRIVE 900mm` | The cover at that peg, in place of `cover` |
| `backdrop MH1 300mm 1.2m` | A chamber at that peg, with its least and greatest vertical drop |
| `invert-at P1 49.060` | The invert's level at that peg, or at a backdrop, where the pipe leaves |

An `invert-at` replaces the invert that the plan chose. The other inverts stay as they were, unless
that would put a slope or a drop outside your limits. Then **they're lowered by the least that's
needed,** so work from the whole of the new sheet. Its last table then has each row of the pegs'
table whose level you didn't give, and that's lower than it would be with no `invert-at` lines. This
is for `invert-at DRIVE 48.450` in examples/hillside.book.

    Moved for invert-at  Lowered by
    P1                        0.259
    MH1 in                    0.229

If no pipe within your limits meets the levels that you gave, you get no sheet.

Give each point its own name, because every `is` or `fs` on a name that was sighted before is a
check. Its error is its level less that of the point's first sight, both before any correction, and
may be as large as the closing limit, either way. A check on the benchmark is held to its stated
level.

A name on a `benchmark`, `bs`, `is` or `fs` line may have any visible ASCII character but `#`, and
ÁÉÍÓÚáéíóú, each stored as one character. Anything else is refused, with its line and its code, such
as `U+00A0` for a no-break space. Two names on those lines that differ only in case, such as `GATE`
and `Gate`, are refused too. `TOBAR` and `TÓBAR` are two points.

Once the checks pass, a peg or a `--backsight` mark has the lowest of its corrected levels, and the
first setup that gave that level. The benchmark keeps its stated level, and the last setup. `levels`
shows each sight's own level. If a mark is really higher than its lowest level, the pipe is set high
by as much, so take a `--backsight` on the benchmark or on a mark whose sights agree.

List the pegs downstream, with the last at the tank. Cover and depth are only known at the pegs, so
put one in every hollow and on every rise. If you give no `outlet`, check that the house's isn't
below the first peg's invert. The pipe's tilt isn't counted against its cover, so measured plumb, a
110 mm pipe is taller than is allowed for, by 0.03 mm at 1:40 and by 2 mm at 1:5.

## When no pipe fits
You're given the first of these reasons that applies.
1. No fall survives the tolerance in a section or a backdrop. The one furthest upstream is named.
2. With no `outlet`, `max-depth` or `invert-at`, the inlet is too high. You're told which peg lacks
   most cover, and the highest inlet that works.
3. With any of those, no pipe can get past some peg, wherever the inlet is. You're told the first
   such peg, and the least that it's short of cover or too deep. If it's only that peg's `invert-at`
   that can't be met, you're told the nearest level that the limits there and upstream allow. Those
   downstream may rule that one out too.
4. No pipe ends at the inlet. You're told the range of inlet levels that work with every `invert-at`
   as it stands.

If the book would get a plan without its `invert-at` lines, a sentence follows that reason.

    With the inlet where it is, the invert at P3 can go from 48.785 to 48.802.

Think of those lines as put back one at a time, in their pegs' order going downstream. The sentence
names the first that leaves no plan, and the lowest and highest levels that would get one in its
place. If a peg further downstream has an `invert-at` too, you're told that it isn't counted, so it
may have to change next.

## What's proved
These hold for every book. The proofs start once its lines have been split into keywords and words,
and stop at the figures that are to be printed. They take the corrected levels as the true ones, so
any error that's left in the survey has to come out of your `tolerance`.

Sights are on the same point only if their names match exactly. A change of case or a character
that isn't allowed is refused, but **any other misspelling makes a new point, with no warning.**
That sight is then no check, and doesn't count for the peg's cover or depth.

**The survey**
- A figure in meters is never read if it has any character but a digit, a point or a sign.
- Each reading of the book is in the loop once, in order, with its own point and figure. The loop
  starts and ends on the book's benchmark, and each setup begins where the last one ended.
- The corrections cancel the closing error exactly, so the loop returns to the benchmark's level.
  No setup's correction is more than a millimeter from another's.
- A backsight has the level of the foresight before it, or for the first, of the benchmark.
- A loop is reduced to levels if, and only if, its closing error and that of each check, on any
  point, are within the book's limit. There's no plan unless they are.

**The pipe**
- The plan uses the book's own inlet, slope limits, cover, pipe size and tolerance, and its outlet
  and depth limit if it has them. It has a peg for each `peg` line, in order and at its distance,
  whose ground is that point's lowest corrected level, or the benchmark's stated one. The pegs go
  downstream, and no two have the same name.
- Each `backdrop`, `cover-at` and `invert-at` is applied to the peg that it names, and to no other.
- Every section stays within the slope limits, and so runs downhill, with any setting error up to
  the tolerance at each end.
- Every backdrop's drop stays within its limits, and so is never a rise, with any such error at each
  of its inverts. There's no drop at any other peg.
- At each peg, the pipe has its full cover and is within any depth limit, even if it's set high or
  low by the whole tolerance. That holds by every sight on the peg, or for the benchmark, by its
  stated level. The least cover that's reported is exact. Nothing is known of the ground between
  pegs.
- The pipe starts at the outlet's level, if there is one, and ends at the inlet's.
- The pipe is at exactly the level of each `invert-at`. At a backdrop, that's where it leaves.
- Once the book and any `--backsight` are accepted, you get a pipe whenever one keeps all those
  rules in whole millimeters. No other that keeps them is shallower at any invert.
- An `invert-at` moves no other invert, so long as the pipe keeps those rules with only the given
  levels changed. Otherwise, other inverts may be lowered.
- No invert is higher than it would be with no `invert-at` lines, and the amount that each is
  lowered by is exact. Choosing the rows to list is only tested.
- For a given length and fall, the worst slopes never look better than they are, are less than a
  tenth out, and never look as if they broke a limit. That each row uses its own is only tested.

**The readings**
- The readings to aim for put the pipe at its planned level, from the setup whose number is beside
  them. That's the first setup that gave the peg's level, or the last for the benchmark.
- With `--backsight`, they do so if the mark is at its lowest corrected level, or the benchmark at
  its stated one. If it's really higher, the pipe is set high and loses cover by as much. Any point
  that was sighted can be the mark.
- A peg has readings if, and only if, its ground isn't above the line of sight. None is negative.
- Without `--backsight`, every peg has readings. From the same setup, the staff reads more on top of
  the pipe than it did on the peg, by at least the cover plus the tolerance. For the benchmark, that
  goes by the closing sight.

**The refusals**
- An excessive error is reported with its real size and the book's limit. It's the loop's own if
  that is over the limit, and otherwise the book's first bad check, with its point and its setup.
- If a section is refused, its pegs are neighbors, and no fall between them keeps the slope. If a
  backdrop is, no drop keeps its limits.
- If the inlet is refused as too high, the book has no outlet, depth limit or `invert-at`. The peg
  that's named is short of cover by exactly the stated amount, with the best pipe that keeps its
  slopes and drops. A pipe could end at the stated level, and at none higher.
- If a peg is refused as short or too deep by the limits upstream, some pipe gets there with every
  rule upstream kept. The stated amount is the least that such a pipe is short, or that a covered
  one is too deep.
- If an `invert-at` is refused as out of reach, some pipe leaves its peg at the stated nearest
  level, with that peg's limits and every rule upstream kept. No such pipe gets nearer.
- If you're given a range for the inlet, a pipe is chosen for every inlet level in it, and for no
  other. That's of the levels that a book can hold, which end at 1,000 km.
- When no pipe fits, an `invert-at` is blamed if, and only if, one would fit without those lines.
  It's the first, going downstream, that leaves no pipe. With those upstream kept and those
  downstream left out, a pipe is chosen for every level in its range that a book can hold, and for
  no other. It's marked as having levels downstream just when it does.

## What's only tested
- Splitting the book into lines, comments, keywords and words, and reading the command line, which
  includes refusing a second `--backsight`.
- That a name is refused if it has a character that isn't allowed, or differs from another only in
  case.
- That a plain figure in meters gets the value that it spells. The proofs take that from Stet's
  library, and a test compares it with a slow reader.
- That `levels` refuses an exponent in a figure that only `plan` reads.
- That a well-formed book is accepted, that a design that contradicts itself is refused, and the
  line and the message that a mistake gets.
- That a section or backdrop with no safe fall is refused before the pipe's other faults, and that
  the one furthest upstream is named.
- Which rows go in the table of moved inverts, and that there's no table if none do.
- Where along the loop the odd millimeters of the correction go.
- Putting each figure in its column or its sentence, the figures that are only worked out for
  printing (an invert's depth, a section's length and fall, and a backdrop's three drops), and the
  exit codes.

Two tests survey made-up sites. One lays a pipe by the printed readings, and inspects it against the
true ground. The other compares the figures in every table and every refusal of a plan with a slow
model's, on sites with varied designs, intermediate sights, pegs on the benchmark, good and bad
checks on every kind of point, a moved tripod, and any mix of the optional lines. Where an
`invert-at` is blamed, it also tries each end of the range, and a millimeter beyond.

## What's checked as it runs
Arithmetic that would overflow, or an index that's out of range, stops the program before it prints
anything. It isn't proved that those never happen, but a script tries the largest figures and books
of 100,000 pegs, with and without backdrops and given levels.
