#!/bin/sh
# Runs both commands on a river of 100,000 reaches in one chain, so that paths are as long as they
# can be. The top half is protected, and only a flood lets fish into it.
set -eu

awk 'BEGIN {
  n = 100000
  printf "{\"reaches\": [{\"name\": \"r0\"}"
  for (i = 1; i < n; i++) printf ",\n{\"name\": \"r%d\"}", i
  printf "],\n\"connections\": ["
  for (i = 1; i < n; i++) {
    printf "%s\n{\"from\": \"r%d\", \"to\": \"r%d\"", (i > 1 ? "," : ""), i - 1, i
    if (i == n / 2) printf ", \"barrier\": {\"name\": \"Weir\", \"upstream\": \"flood_only\"}"
    printf "}"
  }
  printf "],\n\"populations\": [{\"name\": \"Natives\", \"strain\": \"cutthroat\", "
  printf "\"reaches\": [\"r0\""
  for (i = 1; i < n / 2; i++) printf ", \"r%d\"", i
  print "]}]}"
}' > river.json

# Each mix holds the one before it twice, so the last has 2^200 ways down to the fertile lot.
awk 'BEGIN {
  printf "{\"lots\": ["
  printf "{\"name\": \"s\", \"strain\": \"brown\", \"fertility\": \"sterile\", \"certificates\": []},"
  printf "{\"name\": \"m0\", \"strain\": \"brown\", \"fertility\": \"fertile\", \"certificates\": []}"
  printf "],\n\"mixes\": ["
  for (i = 200; i > 0; i--) {
    printf "{\"name\": \"m%d\", \"of\": [\"s\", \"m%d\", \"m%d\"]}%s\n", i, i - 1, i - 1, (i > 1 ? "," : "")
  }
  printf "],\n\"releases\": [{\"lot\": \"m200\", \"reach\": \"r99999\", \"date\": \"2027-04-15\"}"
  for (i = 0; i < 200; i++) {
    printf ",\n{\"lot\": \"s\", \"reach\": \"r%d\", \"date\": \"2027-04-15\"}", i
  }
  print "]}"
}' > plan.json

expect_count() {
  count=$(grep -c -- "$2" out || true)
  [ "$count" = "$1" ] || { echo "expected $1 lines that match '$2', but got $count"; exit 1; }
}

code=0
"$PROGRAM" check river.json plan.json > out || code=$?
[ "$code" = 1 ] || { echo "expected exit code 1, but got $code"; exit 1; }
expect_count 1 '^CONDITIONAL: m200 '
expect_count 200 '^ALLOWED: s '
expect_count 50000 '^    upstream'
expect_count 1 '^  Not met: m0 '
expect_count 49999 '^  Also objecting'
expect_count 1 '^  Screen first: from r50000 upstream past Weir'

code=0
"$PROGRAM" check river.json plan.json --lines 1000 > out || code=$?
[ "$code" = 1 ] || { echo "expected exit code 1 with --lines, but got $code"; exit 1; }
expect_count 200 '^ALLOWED: s '
expect_count 997 '^    upstream'
expect_count 1 '^  \.\.\. and 99003 more lines$'
expect_count 1 '^  Screen first: from r50000 upstream past Weir'

"$PROGRAM" waters river.json r99999 > out
expect_count 100000 '^  r'
