#!/bin/sh
# Runs large mixes on a branching river of 100,000 reaches with no barriers. Each run takes a few
# seconds, and would take minutes if every reach looked at every source's certificates.
set -eu
. "$(dirname "$0")/helpers.sh"

six='{"certificates": ["d0", "d1", "d2", "d3", "d4", "d5"]}'

# Writes the river, with cutthroat in its last reach. The argument says who asks for certificates.
write_tree() { write_river shape=tree_into_r0 cutthroat_in=99999-99999 "$1"; }

# Writes a plan whose mix M has this many lots of fertile rainbows. Each has six year-long
# certificates, issued on scattered days of 2027. None of those is later than December 28. The mix
# has 20 releases, on the year's last day.
write_plan() {
  awk -v lots="$1" 'BEGIN {
    printf "{\"lots\": ["
    for (i = 0; i < lots; i++) {
      printf "%s\n{\"name\": \"L%d\", \"strain\": \"rainbow\", ", (i ? "," : ""), i
      printf "\"fertility\": \"fertile\", \"certificates\": ["
      for (d = 0; d < 6; d++) {
        at = (i * 6 + d) * 101 % 336
        day = sprintf("%02d-%02d", 1 + int(at / 28), 1 + at % 28)
        printf "%s{\"disease\": \"d%d\", ", (d ? ", " : ""), d
        printf "\"issued\": \"2027-%s\", \"expires\": \"2028-%s\"}", day, day
      }
      printf "]}"
    }
    printf "],\n\"mixes\": [{\"name\": \"M\", \"of\": ["
    for (i = 0; i < lots; i++) printf "%s\"L%d\"", (i ? ", " : ""), i
    printf "]}],\n\"releases\": ["
    for (i = 0; i < 20; i++) {
      printf "%s\n{\"lot\": \"M\", \"reach\": \"r%d\", \"date\": \"2027-12-31\"}", (i ? "," : ""), i
    }
    print "]}"
  }' > plan.json
}

# Runs the command, which has to refuse the mix in good time. If it doesn't, timeout exits with 124.
expect_refusal() { expect_exit 1 timeout 30 "$PROGRAM" "$@"; }

# Each site objects until the last certificate is issued, and after that only the cutthroat do.
write_tree conditions="$six"
write_plan 60
expect_refusal sites river.json plan.json M 2027-01-01 2027-12-31
expect_count 199999 '^REFUSED: M '
expect_count 99999 ' from 2027-01-01 through 2027-12-27$'
expect_count 100000 '^  Deciding reach: r99999, at normal level$'
expect_count 0 '^  To clear'

# Ten times the lots are no trouble either, whoever asks for the certificates, and whether the mix
# lacks them or has them. Some certificate starts or ends on nearly every day of each window.
write_plan 600
for asker in conditions="$six" redband="$six"; do
  write_tree "$asker"

  expect_refusal sites river.json plan.json M 2027-01-01 2027-01-31
  expect_count 100000 '^REFUSED: M .* from 2027-01-01 through 2027-01-31$'
  expect_count 1 '^  Deciding reach: r99999,'

  expect_refusal sites river.json plan.json M 2027-12-01 2027-12-31
  expect_count 99999 '^REFUSED: M .* from 2027-12-28 through 2027-12-31$'
  expect_count 100000 '^  Deciding reach: r99999,'

  expect_refusal check river.json plan.json --lines 2
  expect_count 20 '^REFUSED: M '
  expect_count 20 '^  Deciding reach: r99999,'
done
