#!/bin/sh
# Tests the output and exit codes of the built program, $PROGRAM. It runs in an empty folder.
set -eu
. "$(dirname "$0")/helpers.sh"

examples=$(dirname "$0")/../examples

expect_exit 1 "$PROGRAM" check "$examples/river.json" "$examples/plan.json"
diff "$examples/decisions.txt" out

expect_exit 2 "$PROGRAM" check "$examples/river.json" missing
expect_text err 'no such file or folder'

expect_exit 0 "$PROGRAM" --help
expect_text out usage

to_full_disk() { "$@" > /dev/full; }

expect_exit 3 to_full_disk "$PROGRAM" sites "$examples/river.json" "$examples/plan.json" \
  RB-2 2027-04-01 2027-05-31
expect_text err 'the output is incomplete'

expect_exit 3 to_full_disk "$PROGRAM" --help
expect_text err 'the output is incomplete'
