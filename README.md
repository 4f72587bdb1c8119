# Drain Level Book

`drain-levels` reduces a loop of level readings, checks that it closes, and spreads the closing
error over the setups. It then chooses the shallowest pipe that reaches the tank's inlet within your
slope limits and soil cover, and prints the staff reading to aim for at each peg.

    stet release -o out/drain-levels    # builds it

    out/drain-levels levels examples/murphy.book
    out/drain-levels plan examples/murphy.book
    out/drain-levels plan examples/murphy.book --backsight TBM 1.500

`levels` prints each sight's corrected level. `plan` prints a table like this one, and then each
section's fall and worst slopes. The invert is the bottom of the pipe's bore.

                                     Invert  Least         Staff on  Staff on
    Peg    Distance  Ground  Invert   depth  cover  Setup    invert  pipe top
    HOUSE     0.000  50.113  49.222   0.891  0.779      1     2.201     2.094
    P1        6.000  49.961  49.082   0.879  0.767      1     2.341     2.234

Those readings are for the setup that each peg was surveyed from. **Once the tripod has moved,**
read the staff on any surveyed point, and give that with `--backsight` to get new ones.

The exit code is 1 if the loop doesn't close, a check is bad or no pipe fits, 2 for a mistake in the
book or the command line, and 3 if the output couldn't be written. If it's piped to a program that
stops reading, such as `head`, the command ends quietly with 141.

## The book
A book is a text file, such as [examples/murphy.book](examples/murphy.book), or `-` for standard
input. `#` starts a comment, and has to begin its line or follow white space. Readings, levels and
distances are in meters, and other lengths need `mm` or `m`. A figure is a plain number, such as
`1.425`, `+1.4` or `.5`. One with an exponent is refused, here and in `--backsight`. Nothing has a
default, but `levels` needs only the first five kinds of line.

| Line | Meaning |
|-|-|
| `benchmark TBM 50.000` | The starting mark, and its level |
| `closing-limit 10mm` | The largest closing error that you accept |
| `bs TBM 1.425` | A backsight, which begins a setup, on the benchmark or the last `fs` |
| `is P1 1.462` | An intermediate sight. A setup can have any number |
| `fs CP1 1.980` | A foresight, which ends a setup. The last is on the benchmark |
| `steepest 1:40`, `flattest 1:60` | The slope limits |
| `cover 600mm` | The soil that's required over the top of the pipe |
| `pipe-diameter 110mm`, `pipe-wall 3mm` | The outside diameter, and the wall, rounded down |
| `tolerance 5mm` | How far too high or too low you might set the pipe at a peg |
| `inlet 48.700` | The level of the invert of the tank's inlet |
| `peg P1 6` | A point where the staff stood on the ground, and its level distance along the run |

Give each point its own name, because every `is` or `fs` on a name that was sighted before is a
check. Its error is its level less that of the point's first sight, both before any correction, and
may be as large as the closing limit, either way. A check on the benchmark is held to its stated
level.

Once the checks pass, a peg or a `--backsight` mark has the lowest of its corrected levels, and the
first setup that gave that level. The benchmark keeps its stated level, and the last setup. `levels`
shows each sight's own level. If a mark is really higher than its lowest level, the pipe is set high
by as much, so take a `--backsight` on the benchmark or on a mark whose sights agree.

List the pegs downstream, with the last at the tank. Cover is only known at the pegs, so put one in
every hollow. Check that the house's outlet isn't below the first peg's invert. The pipe's tilt
isn't counted against its cover, so measured plumb, a 110 mm pipe is taller than is allowed for, by
0.03 mm at 1:40 and by 2 mm at 1:5.

## What's proved
These hold for every book. The proofs start once its lines have been split into keywords and words,
and stop at the figures that are to be printed. They take the corrected levels as the true ones, so
any error that's left in the survey has to come out of your `tolerance`.

**The survey**
- A figure in meters is never read if it has any character but a digit, a point or a sign.
- Each reading of the book is in the loop once, in order, with its own point and figure. The loop
  starts and ends on the book's benchmark, and each setup begins where the last one ended.
- The corrections cancel the closing error exactly, so the loop returns to the benchmark's level.
  No setup's correction is more than a millimeter from another's.
- A backsight has the level of the foresight before it, or for the first, of the benchmark.
- A loop is reduced to levels if, and only if, its closing error and that of each check, on any
  point, are within the book's limit. There's no plan unless they are.

**The pipe**
- The plan uses the book's own inlet, slope limits, cover, pipe size and tolerance. It has a peg for
  each `peg` line, in order and at its distance, whose ground is that point's lowest corrected
  level, or the benchmark's stated one. The pegs go downstream, and no two have the same name.
- Every section stays within the slope limits, and so runs downhill, with any setting error up to
  the tolerance at each end.
- Every peg has its full cover by every sight on it (for the benchmark, by its stated level), even
  with the pipe set high by the whole tolerance. The least cover that's reported is exact.
- The pipe ends at the inlet's level.
- Once the book and any `--backsight` are accepted, a pipe is chosen whenever one fits in whole
  millimeters, and no other is shallower at any peg.
- For a given length and fall, the worst slopes never look better than they are, are less than a
  tenth out, and never look as if they broke a limit. That each row uses its own is only tested.

**The readings**
- The readings to aim for put the pipe at its planned level. They're from the line of sight of the
  first setup that gave the peg's level (the last, for the benchmark), whose number they're given
  with. With `--backsight`, the line of sight is that reading above the point's level, which is
  chosen as a peg's is. Any point that was sighted has a level.
- A peg has readings if, and only if, its ground isn't above that line of sight. None is negative.
- Without `--backsight`, every peg has readings, and the one on top of the pipe is more than your
  own reading on that peg from that setup (the closing one, for the benchmark) by at least the cover
  and the tolerance.

**The refusals**
- An excessive error is reported with its real size and the book's limit. It's the loop's own if
  that is over the limit, and otherwise the book's first bad check, with its point and its setup.
- If a section is refused, its pegs are neighbors, and no fall between them keeps the slope.
- If the inlet is refused, the peg that's named is short of cover by exactly the stated amount, with
  the best pipe that keeps its slopes. A pipe could end at the stated level, and at none higher.

## What's only tested
- Splitting the book into lines, comments, keywords and words, and reading the command line.
- That a plain figure in meters gets the value that it spells. The proofs take that from Stet's
  library, and a test compares it with a slow reader.
- That `levels` refuses an exponent in a figure that only `plan` reads.
- That a well-formed book is accepted, that a design that contradicts itself is refused, and the
  line and the message that a mistake gets.
- Where along the loop the odd millimeters of the correction go.
- Putting each figure in its column or its sentence, the figures that are only worked out for
  printing (an invert's depth, and a section's length and fall), and the exit codes.

Two tests survey made-up sites. One lays a pipe by the printed readings, and inspects it against the
true ground. The other compares the figures in every table and every refusal of a plan with a slow
model's, on sites with varied designs, intermediate sights, pegs on the benchmark, good and bad
checks on every kind of point, and a moved tripod.

## What's checked as it runs
Arithmetic that would overflow, or an index that's out of range, stops the program before it prints
anything. It isn't proved that those never happen, but a script tries the largest figures and a book
of 100,000 pegs.
