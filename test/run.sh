#!/bin/sh
# Tests the output and exit codes of the built program, $PROGRAM. It runs in an empty folder.
set -eu
. "$(dirname "$0")/helpers.sh"

printf 'junction a b\npipe main a b\nvalve v1 main a\nsource gate a\n' > street
expect_exit 0 "$PROGRAM" street main
expect_text out 'v1 (on main at a)'

echo 'customer clinic b protected' >> street
expect_exit 1 "$PROGRAM" - main < street
expect_text out 'protected customer clinic'

# The examples in README.md.
town=$(dirname "$0")/../examples/town.txt
expect_exit 0 "$PROGRAM" "$town" east
expect_text out 'Close 2 valves:'
expect_exit 1 "$PROGRAM" "$town" west
expect_text out 'V6 (on west at nw)'

expect_exit 2 "$PROGRAM" missing main
expect_text err 'no such file or folder'

expect_exit 0 "$PROGRAM" --help
expect_text out usage
expect_text out '--close VALVE'
