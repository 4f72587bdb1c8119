#!/bin/sh
# Runs books of 100,000 setups and pegs, and one of the largest figures, through both commands.
set -eu

# The ground falls 120 mm to each peg. The first 1,000 backsights are a millimeter too large.
awk 'BEGIN {
  print "benchmark P0 12000\nclosing-limit 1m\nsteepest 1:40\nflattest 1:60\ncover 600mm"
  print "pipe-diameter 110mm\npipe-wall 3mm\ntolerance 5mm\ninlet -1"
  for (i = 1; i <= 100000; i++) {
    printf "bs P%d %s\nfs P%d 1.120\npeg P%d %d\n", i - 1, i <= 1000 ? "1.001" : "1", i, i, 6 * i
  }
  print "bs P100000 12001\nfs P0 1"
}' > long.book

"$PROGRAM" levels long.book > out
grep -qF 'Closing error +1000 mm over 100,001 setups' out
"$PROGRAM" plan long.book > out
grep -qE '^P100000 +600000.000 +0.000 +-1.000 ' out

# Every setup on the way out sights the gate too. Those checks are out by as much as 999 mm.
awk '{ print } $1 == "bs" && ++n <= 100000 { printf "is GATE %.3f\n", 12001.12 - 0.12 * n }' \
  long.book > checked.book
"$PROGRAM" plan checked.book > checked.out
cmp out checked.out

sed 's/^is GATE 1.120$/is GATE 1.118/' checked.book > slipped.book
if "$PROGRAM" levels slipped.book 2> err; then exit 1; fi
grep -qF "setup 100000's check on GATE is +1001 mm" err

# The last of the names is the first one, in another case.
if sed 's/^fs P0 /fs p0 /' long.book | "$PROGRAM" levels - 2> err; then exit 1; fi
grep -qF 'line 300011: p0 differs only in case from P0' err

# With a deep inlet, the pipe is as steep as it may be, so one level lowers all those upstream.
{ sed 's/^inlet .*/inlet -3000/' long.book; echo 'invert-at P99999 -2999.890'; } > moved.book
"$PROGRAM" plan moved.book > out
test "$(grep -cE '^P[0-9]+ +0.030$' out)" = 99998

# Every peg has a backdrop and its own cover, and the ground falls 500 mm to each.
awk 'BEGIN {
  print "benchmark P0 50000\nclosing-limit 0m\nsteepest 1:40\nflattest 1:60\ncover 600mm"
  print "pipe-diameter 110mm\npipe-wall 3mm\ntolerance 5mm\noutlet 49999\ninlet -1\nmax-depth 2m"
  for (i = 1; i <= 100000; i++) {
    printf "backdrop P%d 300mm 1.2m\ncover-at P%d 300mm\n", 100001 - i, i
    printf "bs P%d 1\nfs P%d 1.5\npeg P%d %d\n", i - 1, i, i, 6 * i
  }
  print "bs P100000 50001\nfs P0 1"
}' > stepped.book

"$PROGRAM" plan stepped.book > out
grep -qE '^P1 in +6.000 +49999.500 +49999.000 ' out
grep -qE '^P100000 out +600000.000 +0.000 +-1.000 ' out
grep -qE '^P100000 +0.588 +0.578 +0.598$' out
if sed 's/^inlet .*/inlet -2/' stepped.book | "$PROGRAM" plan - 2> err; then exit 1; fi
grep -qF 'from -1.995 to -0.722' err

# Every peg is given a level too, 1 m below its ground.
awk '{ print } $1 == "peg" { printf "invert-at %s %.1f\n", $2, 49999 - ++n / 2 }' \
  stepped.book > given.book
"$PROGRAM" plan given.book > out
test "$(awk '$2 == "out" && $6 == "1.000" { n++ } END { print n }' out)" = 100000
grep -qE '^P100000 +0.390 +0.380 +0.400$' out
if sed 's/ P100000 -1.0$/ P100000 0/' given.book | "$PROGRAM" plan - 2> err; then exit 1; fi
grep -qF 'no higher than -0.920' err
grep -qE 'the invert at P100000 can go from -1.000 to -1.000.$' err

# A reader that stops early ends the program quietly, but not as a success.
{ "$PROGRAM" levels long.book 2> err || echo $? > code; } | head -n 1 > out
test "$(cat code)" = 141
test ! -s err

cat > extreme.book <<'END'
benchmark A 1000000
closing-limit 1000000m
bs A 1000000
is B 0
fs A 0
steepest 1:1
flattest 1:1000000000
cover 1000000m
pipe-diameter 1000000m
pipe-wall 0mm
tolerance 0mm
inlet -1000000
peg A 0
peg B 1000000
END

"$PROGRAM" levels extreme.book > out
grep -qF 'Closing error +1000000000 mm' out
if "$PROGRAM" plan extreme.book 2> err; then exit 1; fi
grep -qF 'the cover at A is 1 mm short' err
sed 's/^cover .*/cover 999999.999m/' extreme.book | "$PROGRAM" plan - > out
grep -qF '1:1000000000.0' out

if { cat extreme.book; echo 'invert-at A 1000000'; } | "$PROGRAM" plan - 2> err; then exit 1; fi
grep -qF 'no higher than -1000000.000' err
if { cat extreme.book; printf 'cover-at A 0mm\ninvert-at A 1000000\n'; } | "$PROGRAM" plan - 2> err
then exit 1; fi
grep -qF 'the invert at A can go from -999999.999 to 0.000' err

cat >> extreme.book <<'END'
outlet 0
max-depth 1000000m
cover-at A 0mm
backdrop A 1000000m 1000000m
END

if "$PROGRAM" plan extreme.book 2> err; then exit 1; fi
grep -qF 'A is 1000000000 mm too deep' err
