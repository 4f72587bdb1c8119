# Murphy's, from the house to the new tank. Readings, levels and distances are in meters.

benchmark TBM 50.000   # the nail in the gate pier
closing-limit 10mm

bs TBM   1.425
is HOUSE 1.310
is P1    1.462
fs CP1   1.980

bs CP1   1.210
is P2    0.935
is P3    0.940
is TANK  1.105
fs CP2   1.655

bs CP2   2.105
fs TBM   1.100

steepest 1:40
flattest 1:60
cover 600mm
pipe-diameter 110mm
pipe-wall 3mm
tolerance 5mm
inlet 48.700

peg HOUSE  0
peg P1     6
peg P2    12
peg P3    18
peg TANK  22.5
