#!/bin/sh
# Tests the output and exit codes of the built program, $PROGRAM. It runs in an empty folder.
set -eu

# Runs a command, saves what it prints in the files out and err, and checks its exit code.
expect_exit() {
  expected_code=$1
  shift
  code=0
  "$@" > out 2> err || code=$?
  if [ "$code" != "$expected_code" ]; then
    echo "$*: expected exit code $expected_code, but got $code: $(cat err)"
    exit 1
  fi
}

expect_text() {
  grep -qF -- "$2" "$1" || { echo "expected '$2' in $1, but got: $(cat "$1")"; exit 1; }
}

cat > site.book <<'END'
benchmark A 50
closing-limit 5mm
bs A 1.500
fs B 2.000
bs B 1.904
fs A 1.400
steepest 1:40
flattest 1:60
cover 600mm
pipe-diameter 110mm
pipe-wall 3mm
tolerance 5mm
inlet 48.7
peg A 0
peg B 6
END

expect_exit 0 "$PROGRAM" levels site.book
expect_text out 'Closing error +4 mm over 2 setups'

expect_exit 0 "$PROGRAM" plan site.book
expect_text out 'B       6.000  49.498  48.700   0.798  0.686      1     2.798     2.691'

sed 's/1.904/1.906/' site.book > bad.book
expect_exit 1 "$PROGRAM" plan - < bad.book
expect_text err 'over the limit of 5 mm'
test ! -s out

expect_exit 2 "$PROGRAM" levels missing
expect_text err 'no such file or folder'

# A sheet that was cut short mustn't pass for a whole one. Not every system has /dev/full.
if [ -c /dev/full ]; then
  expect_exit 3 sh -c '"$PROGRAM" plan site.book > /dev/full'
  expect_text err 'the output is incomplete'
fi

expect_exit 0 "$PROGRAM" --help
expect_text out usage
