# A sloping site, where the pipe steps down in two chambers.

benchmark TBM 50.000
closing-limit 10mm

bs TBM   0.820
is HOUSE 0.700
is DRIVE 0.640
is P1    1.190
fs MH1   1.650

bs MH1   0.610
is P2    1.480
is P3    1.890
is TANK  1.840
fs CP1   0.420

bs CP1   1.985
fs TBM   1.349

steepest 1:40
flattest 1:60
cover 600mm
max-depth 2m
pipe-diameter 110mm
pipe-wall 3mm
tolerance 5mm
outlet 49.450
inlet 47.000

peg HOUSE  0
peg DRIVE  8
peg P1    14
peg MH1   20
peg P2    26
peg P3    32
peg TANK  36

cover-at HOUSE 300mm
cover-at DRIVE 750mm
backdrop MH1 300mm 1.2m
backdrop DRIVE 0mm 900mm
