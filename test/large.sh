#!/bin/sh
# Runs the built program, $PROGRAM, on large networks. It runs in an empty folder.
set -eu

# Prints a square grid with a valve on every pipe, a customer at every junction, a source near one
# corner and a hospital near the other. The damaged pipe is h<middle>_<middle>, and it starts a row of
# pipes whose valves are stuck.
grid() {
  awk -v size="$1" -v stuck="$2" '
    function pipe(name, from, to, is_stuck) {
      print "pipe", name, from, to
      print "valve", "V" name, name, from, is_stuck ? "stuck" : ""
    }
    BEGIN {
      middle = size / 2
      for (y = 0; y < size; y++) for (x = 0; x < size; x++) {
        here = x "_" y
        print "junction", here
        print "customer", "c" here, here
        is_stuck = y == middle && x >= middle && x < middle + stuck
        if (x + 1 < size) pipe("h" here, here, (x + 1) "_" y, is_stuck)
        if (y + 1 < size) pipe("v" here, here, x "_" (y + 1), 0)
      }
      print "source gate 5_5"
      print "customer hospital", (size - 5) "_" (size - 5), "protected"
    }'
}

expect_line() {
  grep -qxF -- "$1" out || { echo "expected '$1', but got: $(head out)"; exit 1; }
}

# Half a million pipes. Four valves would shut off the source, but the hospital needs it.
grid 500 2 > city
"$PROGRAM" city h250_250 > out
expect_line 'Close 8 valves:'
expect_line '3 customers lose service:'

echo 'customer clinic 252_250 protected' >> city
code=0
"$PROGRAM" city h250_250 > out || code=$?
[ "$code" = 1 ]
expect_line 'Repairing 1 stuck valve would make a shutoff possible:'

# With 64 valves around the damage, the search would take far too long to finish.
grid 100 30 > hard
code=0
"$PROGRAM" hard h50_50 --time-limit 1s > out || code=$?
[ "$code" = 4 ]
expect_line 'Close 64 valves:'
