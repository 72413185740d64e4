#!/bin/sh
# Runs the built program, $PROGRAM, on large networks. It runs in an empty folder.
set -eu
. "$(dirname "$0")/helpers.sh"

# Prints a square grid with a valve on every pipe, a customer at every junction, a source near one
# corner and a hospital near the other. The damaged pipe is h<middle>_<middle>, and it starts a row of
# pipes whose valves are stuck.
grid() {
  awk -v size="$1" -v stuck="$2" '
    function pipe(name, from, to, is_stuck) {
      print "pipe", name, from, to
      print "valve", "V" name, name, from, is_stuck ? "stuck" : ""
    }
    BEGIN {
      middle = size / 2
      for (y = 0; y < size; y++) for (x = 0; x < size; x++) {
        here = x "_" y
        print "junction", here
        print "customer", "c" here, here
        is_stuck = y == middle && x >= middle && x < middle + stuck
        if (x + 1 < size) pipe("h" here, here, (x + 1) "_" y, is_stuck)
        if (y + 1 < size) pipe("v" here, here, x "_" (y + 1), 0)
      }
      print "source gate 5_5"
      print "customer hospital", (size - 5) "_" (size - 5), "protected"
    }'
}

# The grid without its source, its hospital and every other north-south pipe, so that its streets meet
# in T-junctions.
tees() {
  grid "$@" | grep -v 'hospital\|^source' |
    awk -F '[ _]' '!/^(pipe |valve V)v/ { print; next } { x = $2; gsub(/[Vv]/, "", x) } (x + $3) % 2 == 0'
}

# Half a million pipes. Four valves would shut off the source, but the hospital needs it.
grid 500 2 > city
expect_exit 0 "$PROGRAM" city h250_250
expect_line 'Close 8 valves:'
expect_line '3 customers lose service:'

# Four named valves cut off one more customer, and 2,000 others cut off nobody.
named=$(awk 'BEGIN { for (y = 10; y < 20; y++) for (x = 10; x < 210; x++) print "--close Vh" x "_" y }')
expect_exit 0 "$PROGRAM" city h250_250 $named \
  --close Vh99_99 --close Vv99_99 --close Vh98_99 --close Vv99_98
expect_line 'Close 2,012 valves:'
expect_line '4 customers lose service:'

# The four valves around the source cut off the hospital.
expect_exit 1 "$PROGRAM" city h250_250 --close Vh5_5 --close Vv5_5 --close Vh4_5 --close Vv5_4
expect_line '  protected customer hospital has no supply once the named valves are closed'

echo 'customer clinic 252_250 protected' >> city
expect_exit 1 "$PROGRAM" city h250_250
expect_line 'Repairing 1 stuck valve would make a shutoff possible:'

# With 64 valves around the damage, the search would take far too long to finish.
grid 100 30 > hard
expect_exit 4 "$PROGRAM" hard h50_50 --time-limit 1s
expect_line 'Close 64 valves:'

# The least outage takes no search there, and nor does a number of valves that allows it.
expect_exit 0 "$PROGRAM" hard h50_50 --max-valves 64
expect_line 'Close 64 valves:'

# With one valve fewer and nobody protected, time runs out, but with a plan that's within the number.
grep -v hospital hard > open
expect_exit 4 "$PROGRAM" open h50_50 --max-valves 63 --time-limit 1s
expect_line 'The smallest possible outage is 31 meters (see --least-outage).'
[ "$(grep -c '^  V' out)" -le 63 ]

# Sparing the farm takes all 64 valves, and the search for a way to do with fewer runs out of time. The
# fewest valves take about a second to find, so that's the plan.
grid 100 30 | grep -v ^customer > farm
echo 'customer hospital 8_8 protected' >> farm
echo 'customer farm 95_95' >> farm
for most in 40 60; do
  expect_exit 4 "$PROGRAM" farm h50_50 --max-valves $most --time-limit 10s
  expect_line 'Close 16 valves:'
done

# 100,000 pipes with nobody protected, where the fewest valves cut off everyone.
grid 224 2 | grep -v hospital > suburb
expect_exit 0 "$PROGRAM" suburb h112_112
expect_line 'Close 4 valves:'
expect_line 'The smallest possible outage is 3 meters (see --least-outage).'
expect_exit 0 "$PROGRAM" suburb h112_112 --least-outage --time-limit 30s
expect_line 'Close 8 valves:'
expect_line '3 customers lose service:'

# 600 pipes. It takes 18 valves to surround the damage, and 17 keep gas in 8 by 9 of the 324 junctions.
grid 18 7 | grep -v hospital > village
expect_exit 0 "$PROGRAM" village h9_9 --max-valves 17 --time-limit 30s
expect_line 'Close 17 valves:'
expect_line '252 customers lose service:'

# 5,310 pipes, which take seconds to search in any order of the lines.
tees 60 26 > written
echo 'source gate 59_57' >> written
echo 'customer hospital 1_1 protected' >> written
echo 'customer clinic 25_18 protected' >> written
tac written > reversed
awk 'BEGIN { srand(1) } { print rand(), $0 }' written | sort -n | cut -d ' ' -f 2- > shuffled
for order in written reversed shuffled; do
  expect_exit 0 "$PROGRAM" $order h30_30 --time-limit 30s
  expect_line 'Close 29 valves:'
  expect_line '27 customers lose service:'
done
