# Drain Level Book

`drain-levels` is for a septic contractor in rural Ireland who has to lay a drain from a house to
its tank. You survey the ground with a level and a graduated staff, and type your readings and
limits into a text file, the *book*. The program checks the survey, chooses the shallowest pipe that
keeps your limits, and prints a *sheet* with the staff reading to aim for at each peg.

These are the words that it uses.
- The *benchmark* is the mark where the survey starts and ends. You state its height, or *level*.
- A *setup* is one position of the tripod. It begins with a *backsight*, a reading on a point whose
  level is known, and ends with a *foresight*, on the point that the next setup will look back to.
- The *closing error* is how far the loop of setups misses the benchmark's level when it gets back
  there. If that's within your limit, it's spread over the setups to give the *corrected* levels.
- A *peg* is a surveyed point on the pipe's route, and a *section* runs from one peg to the next.
- The *invert* is the bottom of the pipe's bore, and the *cover* is the soil over its top.
- A *backdrop* is a chamber where the pipe drops straight down.
- The *tolerance* is how far too high or too low you might set the pipe at a peg.

## A whole job
This is the book in [examples/murphy.book](examples/murphy.book). It has three setups, then the
pipe's limits, and then each peg with its distance along the run.

    # Murphy's, from the house to the new tank. Readings, levels and distances are in meters.

    benchmark TBM 50.000   # the nail in the gate pier
    closing-limit 10mm

    bs TBM   1.425
    is HOUSE 1.310
    is P1    1.462
    fs CP1   1.980

    bs CP1   1.210
    is P2    0.935
    is P3    0.940
    is TANK  1.105
    fs CP2   1.655

    bs CP2   2.105
    fs TBM   1.100

    steepest 1:40
    flattest 1:60
    cover 600mm
    pipe-diameter 110mm
    pipe-wall 3mm
    tolerance 5mm
    inlet 48.700

    peg HOUSE  0
    peg P1     6
    peg P2    12
    peg P3    18
    peg TANK  22.5

Build the program, and ask it for the plan.

    stet release -o out/drain-levels
    out/drain-levels plan examples/murphy.book

It prints this sheet.

    Closing error +5 mm over 3 setups, within the limit of 10 mm.
    Least cover and worst slopes allow for setting the pipe 5 mm high or low.

                                     Invert  Least         Staff on  Staff on
    Peg    Distance  Ground  Invert   depth  cover  Setup    invert  pipe top
    HOUSE     0.000  50.113  49.222   0.891  0.779      1     2.201     2.094
    P1        6.000  49.961  49.082   0.879  0.767      1     2.341     2.234
    P2       12.000  49.717  48.942   0.775  0.663      2     1.710     1.603
    P3       18.000  49.712  48.802   0.910  0.798      2     1.850     1.743
    TANK     22.500  49.547  48.700   0.847  0.735      2     1.952     1.845

    From   To    Length   Fall   Slope  Worst steep  Worst flat
    HOUSE  P1     6.000  0.140  1:42.9       1:40.0      1:46.2
    P1     P2     6.000  0.140  1:42.9       1:40.0      1:46.2
    P2     P3     6.000  0.140  1:42.9       1:40.0      1:46.2
    P3     TANK   4.500  0.102  1:44.1       1:40.1      1:49.0

    A reading only holds until its tripod is moved. After that, sight a surveyed
    point and run this again with --backsight POINT METERS.

In the trench at P1, with the tripod still at setup 1, stand the staff on the pipe's invert and aim
for 2.341, or stand it on top of the pipe and aim for 2.234. If you read more, the pipe is too low,
so raise it. If you read less, lower it. Get within the book's tolerance, which here is 5 mm.

Once the tripod has moved, you need new readings. Read the staff on any surveyed point, and give
that with one `--backsight`. If it reads 1.500 on the benchmark, the reading for P1's invert becomes
2.418. A peg whose ground is above the new line of sight gets no reading.

    out/drain-levels plan examples/murphy.book --backsight TBM 1.500

To check only the survey, and see each sight's corrected level, use `levels`.

    out/drain-levels levels examples/murphy.book

## Warnings
- **The limits are yours.** None is built in, so a sheet doesn't vouch for any regulation.
- **Cover and depth are only known at the pegs,** so put one in every hollow and on every rise. But
  pegs can also be too near each other for any fall to survive the tolerance. With murphy.book's
  limits, a section under 2.4 m is refused. So are some under 2.48 m, since a fall is planned in
  whole millimeters.
- **The corrected levels are taken as true.** Any error that's left in the survey has to come out of
  your `tolerance`.
- **A misspelled name makes a new point, with no warning,** unless it differs only in case or has a
  character that isn't allowed. That sight then checks nothing, and doesn't count for the peg's
  cover or depth.
- **A mistyped figure can still get a sheet,** since there's no limit on a staff's length. With no
  `outlet`, `max-depth` or `invert-at`, `inlet 4.870` for 48.700 gets readings of 46 m.
- **Check both ends of the run.** The last peg is taken for the tank. If you give no `outlet`, check
  that the house's isn't below the first peg's invert.
- **A reading only holds for its own setup.** Take a new `--backsight` on the benchmark, or on a
  mark whose sights agree. If the mark is really higher than its lowest sight made it, the pipe is
  set high, and loses cover, by as much.
- **An `invert-at` can lower other inverts,** so work from the whole of the new sheet.
- **The trench can be a little deeper than the sheet says.** The sheet's ground and depth go by a
  peg's lowest sight, though `max-depth` goes by its highest.
- **The pipe's tilt isn't counted against its cover.** Measured plumb, a 110 mm pipe is taller than
  is allowed for, by 0.03 mm at 1:40 and by 2 mm at 1:5.

## The book
Give the book's file name, or `-` for standard input. `#` starts a comment, and has to begin its
line or follow white space. Readings, levels and distances are in meters, and other lengths need
`mm` or `m`. A figure is a plain number, such as `1.425`, `+1.4` or `.5`. One with an exponent is
refused, here and in `--backsight`. Nothing has a default, but `levels` needs only the first five
kinds of line. List the pegs going downstream.

| Line | Meaning |
|-|-|
| `benchmark TBM 50.000` | The starting mark, and its level |
| `closing-limit 10mm` | The largest closing error that you accept |
| `bs TBM 1.425` | A backsight, which begins a setup, on the benchmark or the last `fs` |
| `is P1 1.462` | An intermediate sight. A setup can have any number |
| `fs CP1 1.980` | A foresight, which ends a setup. The last is on the benchmark |
| `steepest 1:40`, `flattest 1:60` | The slope limits, each 1 in a whole number |
| `cover 600mm` | The soil that's required over the top of the pipe |
| `pipe-diameter 110mm`, `pipe-wall 3mm` | The outside diameter, and the wall, rounded down |
| `tolerance 5mm` | How far too high or too low you might set the pipe at a peg |
| `inlet 48.700` | The level of the invert of the tank's inlet |
| `peg P1 6` | A point where the staff stood on the ground, and its level distance along the run |

These are optional, and may go anywhere. [examples/hillside.book](examples/hillside.book) has all
but the last.

| Line | Meaning |
|-|-|
| `outlet 49.450` | The level of the house's invert, where the pipe arrives at the first peg |
| `max-depth 2m` | How far any invert may be below its peg's highest corrected level |
| `cover-at DRIVE 900mm` | The cover at that peg, in place of `cover` |
| `backdrop MH1 300mm 1.2m` | A chamber at that peg, with its least and greatest vertical drop |
| `invert-at P1 49.060` | The invert's level at that peg, or at a backdrop, where the pipe leaves |

### Names and checks
Give each point its own name, because every `is` or `fs` on a name that was sighted before is a
*check*. Its error is its level less that of the point's first sight, both before any correction,
and may be as large as the closing limit, either way. A check on the benchmark is held to its stated
level.

Once the checks pass, a peg or a `--backsight` mark has the lowest of its corrected levels, and the
first setup that gave that level. The benchmark keeps its stated level, and the last setup. `levels`
shows each sight's own level.

A name is one word, and has to match exactly. On a `benchmark`, `bs`, `is` or `fs` line, it may have
any visible ASCII character but `#`, and ÁÉÍÓÚáéíóú, each stored as one character. Anything else is
refused, with its line and its code, such as `U+00A0` for a no-break space. Two names on those lines
that differ only in case, such as `GATE` and `Gate`, are refused too. `TOBAR` and `TÓBAR` are two
points.

### Backdrops and levels that you give
A backdrop's peg has two rows on the sheet, such as `MH1 in` and `MH1 out`. A third table gives each
drop as planned, and its least and most as laid.

An `invert-at` replaces the invert that the plan chose. The other inverts stay as they were, unless
that would put a slope or a drop outside your limits. Then they're lowered by the least that's
needed. The sheet's last table has each row whose level you didn't give, and that's lower than it
would be with no `invert-at` lines. This is for `invert-at DRIVE 48.450` in examples/hillside.book.

    Moved for invert-at  Lowered by
    P1                        0.259
    MH1 in                    0.229

## When no pipe fits
You're given the first of these reasons that applies.
1. No fall survives the tolerance in a section or a backdrop. The one furthest upstream is named.
2. With no `outlet`, `max-depth` or `invert-at`, the inlet is too high. You're told which peg lacks
   most cover, and the highest inlet that works.
3. With any of those, no pipe can get past some peg, wherever the inlet is. You're told the first
   such peg, and the least that it's short of cover or too deep. If it's only that peg's `invert-at`
   that can't be met, you're told the nearest level that the limits there and upstream allow. Those
   downstream may rule that one out too.
4. No pipe ends at the inlet. You're told the range of inlet levels that work with every `invert-at`
   as it stands.

If the book would get a plan without its `invert-at` lines, a sentence follows that reason.

    With the inlet where it is, the invert at P3 can go from 48.785 to 48.802.

Think of those lines as put back one at a time, in their pegs' order going downstream. The sentence
names the first that leaves no plan, and the lowest and highest levels that would get one in its
place. If a peg further downstream has an `invert-at` too, you're told that it isn't counted, so it
may have to change next.

## Exit codes
The exit code is 1 if the loop doesn't close, a check is bad or no pipe fits. It's 2 for a mistake
in the book or the command line, such as a second `--backsight`, even if it's the same. In both
cases, nothing is printed on standard output. It's 3 if the output couldn't be written. If that's
piped to a program that stops reading, such as `head`, the command ends quietly with 141.

## What's proved
These hold for every book. The proofs start once its lines have been split into words, and stop at
the figures that are to be printed. They take the corrected levels as the true ones.
- **The book.** The loop has each of your readings once, in order. The plan uses your own limits and
  pegs, and each `backdrop`, `cover-at` and `invert-at` applies to just the peg that it names.
- **The survey.** A loop is reduced to levels if, and only if, its closing error and every check are
  within your limit. There's no plan otherwise. The corrections cancel the closing error exactly,
  and no two differ by more than a millimeter.
- **The limits.** However the pipe is set within your tolerance, every slope and drop is within its
  limits, and every peg has its cover and is within any depth limit. That holds by every sight on
  the peg, or for the benchmark, by its stated level. The least cover that's reported is exact.
- **Your levels.** The pipe is at exactly the inlet, any outlet and each `invert-at`. An `invert-at`
  raises no invert, and moves no other if the pipe keeps your limits with only the given levels
  changed. Each lowering is exact.
- **The choice.** Once the book and any `--backsight` are accepted, you get a pipe whenever one
  keeps those rules in whole millimeters. No other that keeps them is shallower at any invert.
- **The readings.** They put the pipe at its planned level, from the setup that's named beside them.
  With `--backsight`, that's if the mark is at its lowest corrected level, or the benchmark at its
  stated one. Every peg has readings, unless its ground is above a new setup's line of sight.
- **The worst slopes.** For a given length and fall, they never look better than they are.
- **The refusals.** When a loop, a check or a pipe is refused, the place and the figures in the
  reason are true. Of the levels that a book can hold, every one in a range that you're given gets a
  pipe, on the terms above, and no other does. An `invert-at` is blamed if, and only if, a pipe
  would fit without those lines, and it's the first that leaves none.

## What's only tested
- The command line is read correctly, and the book is split into the right lines and words.
- A plain figure gets the value that it spells. The proofs take that from Stet's library.
- A good book is accepted, and a mistake is refused with the right line and message. That includes
  the rules on names, and an exponent in a figure that `levels` doesn't read.
- The odd millimeters of the correction are spaced out along the loop.
- A section or a backdrop with no safe fall is refused ahead of the pipe's other faults, and the one
  furthest upstream is named.
- Each figure is printed in its own row, column or sentence, the right rows are listed as moved, and
  the exit code is right.
- The figures that are only worked out for printing are right. Those are an invert's depth, a
  section's length and fall, and a backdrop's three drops.

Arithmetic that would overflow, or an index that's out of range, stops the program before it prints
anything. It isn't proved that those never happen, but test/large.sh tries the largest figures and
books of 100,000 pegs.

## For the next programmer
[NOTES.md](NOTES.md) has the rules that every change has to keep. Check a change with
`stet prove --thorough`, and then `stet test --thorough --scripts`.

In src/, entries.stet splits the book into lines, and book.stet puts them together. survey.stet
reduces the loop, pipe.stet chooses the pipe, plan.stet works out the readings, and report.stet
words the sheet. The rules that a pipe has to keep are in pipe/rules.stet.

src/main.tests has the worked examples. Two tests in src/tests/ survey made-up ground, each
independently of the other. laying.tests lays a pipe by the printed readings and inspects it, and
agreement.tests compares every table, and every refusal of a loop or a pipe, with a slow model's.
