# Murphy's, from the house to the new tank. Readings, levels and distances are in meters.

benchmark TBM 50.000   # the nail in the gate pier
closing-limit 10mm

bs TBM   1.425
is HOUSE 1.310
is P1    1.462
fs CP1   1.980

bs CP1   1.210
is P2    0.935
is P3    0.940
is TANK  1.105
fs CP2   1.655

bs CP2   2.105
fs TBM   1.100
