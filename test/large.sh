#!/bin/sh
# Runs `check` and `waters` on a river of 100,000 reaches in one chain, so that paths are as long as
# they can be. The top half is protected, and only a flood lets fish into it.
set -eu
. "$(dirname "$0")/helpers.sh"

write_river shape=chain_from_r0 cutthroat_in=0-49999 \
  barrier='{"name": "Weir", "upstream": "flood_only"}' barrier_at=50000

# Each mix holds the one before it twice, so the last has 2^200 ways down to the fertile lot.
awk 'BEGIN {
  printf "{\"lots\": ["
  printf "{\"name\": \"s\", \"strain\": \"brown\", \"fertility\": \"sterile\", \"certificates\": []},"
  printf "{\"name\": \"m0\", \"strain\": \"brown\", \"fertility\": \"fertile\", \"certificates\": []}"
  printf "],\n\"mixes\": ["
  for (i = 200; i > 0; i--) {
    printf "{\"name\": \"m%d\", \"of\": [\"s\", \"m%d\", \"m%d\"]}%s\n", i, i - 1, i - 1, (i > 1 ? "," : "")
  }
  printf "],\n\"releases\": [{\"lot\": \"m200\", \"reach\": \"r99999\", \"date\": \"2027-04-15\"}"
  for (i = 0; i < 200; i++) {
    printf ",\n{\"lot\": \"s\", \"reach\": \"r%d\", \"date\": \"2027-04-15\"}", i
  }
  print "]}"
}' > plan.json

expect_exit 1 "$PROGRAM" check river.json plan.json
expect_count 1 '^CONDITIONAL: m200 '
expect_count 200 '^ALLOWED: s '
expect_count 50000 '^    upstream'
expect_count 1 '^  Not met: m0 '
expect_count 49999 '^  Also objecting'
expect_count 1 '^  Screen first: from r50000 upstream past Weir'

expect_exit 1 "$PROGRAM" check river.json plan.json --lines 1000
expect_count 200 '^ALLOWED: s '
expect_count 997 '^    upstream'
expect_count 1 '^  \.\.\. and 99003 more lines$'
expect_count 1 '^  Screen first: from r50000 upstream past Weir'

expect_exit 0 "$PROGRAM" waters river.json r99999
expect_count 100000 '^  r'
