# Drain Level Book

`drain-levels` reduces a loop of level readings, checks that it closes, and spreads the closing
error over the setups. It then chooses the shallowest pipe that reaches the tank's inlet within your
slope limits and soil cover, and prints the staff reading to aim for at each peg.

    stet release -o out/drain-levels    # builds it

    out/drain-levels levels examples/murphy.book
    out/drain-levels plan examples/murphy.book
    out/drain-levels plan examples/murphy.book --backsight TBM 1.500

`levels` prints each point's corrected level. `plan` prints a table like this one, and then each
section's fall and worst slopes. The invert is the bottom of the pipe's bore.

                                     Invert  Least         Staff on  Staff on
    Peg    Distance  Ground  Invert   depth  cover  Setup    invert  pipe top
    HOUSE     0.000  50.113  49.222   0.891  0.779      1     2.201     2.094
    P1        6.000  49.961  49.082   0.879  0.767      1     2.341     2.234

Those readings are for the setup that each peg was surveyed from. **Once the tripod has moved,**
read the staff on any surveyed point, and give that with `--backsight` to get new ones.

The exit code is 1 if the loop doesn't close or no pipe fits, 2 for a mistake in the book or the
command line, and 3 if the output couldn't be written.

## The book
A book is a text file, such as [examples/murphy.book](examples/murphy.book), or `-` for standard
input. `#` starts a comment. Readings, levels and distances are in meters, and other lengths need
`mm` or `m`. Nothing has a default, but `levels` needs only the first five kinds of line.

| Line | Meaning |
|-|-|
| `benchmark TBM 50.000` | The starting mark, and its level |
| `closing-limit 10mm` | The largest closing error that you accept |
| `bs TBM 1.425` | A backsight, which begins a setup, on the benchmark or the last `fs` |
| `is P1 1.462` | An intermediate sight. A setup can have any number |
| `fs CP1 1.980` | A foresight, which ends a setup. The last is on the benchmark |
| `steepest 1:40`, `flattest 1:60` | The slope limits |
| `cover 600mm` | The soil that's required over the top of the pipe |
| `pipe-diameter 110mm`, `pipe-wall 3mm` | The outside diameter, and the wall, rounded down |
| `tolerance 5mm` | How far too high or too low you might set the pipe at a peg |
| `inlet 48.700` | The level of the invert of the tank's inlet |
| `peg P1 6` | A point where the staff stood on the ground, and its level distance along the run |

List the pegs downstream, with the last at the tank. Cover is only known at the pegs, so put one in
every hollow. Check that the house's outlet isn't below the first peg's invert.

## What's proved
These hold for every input, from the figures that were read to the figures that are to be printed.
- The corrections cancel the closing error exactly, so the loop returns to the benchmark's level.
  No setup's correction is more than a millimeter from another's.
- Readings are reduced to levels if, and only if, the closing error is within the limit.
- Every section of a plan stays within the slope limits, and so runs downhill, with any setting
  error up to the tolerance at each end.
- Every peg has its full cover, even with the pipe set high by the whole tolerance. The least cover
  that's reported is exact.
- The pipe ends at the inlet's level.
- A pipe is chosen whenever one fits in whole millimeters, and no other is shallower at any peg.
- Given a setup's line of sight, the readings to aim for put the pipe at its planned level.

Only tested: reading the book's figures, looking up each peg's ground level and line of sight
(including for `--backsight`), printing the tables, and the advice in a refusal. One test surveys
made-up sites, lays a pipe by the printed readings, and inspects it against the true ground.
