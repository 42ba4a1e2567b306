#!/bin/sh
# Runs `sites` on rivers of 100,000 reaches, where a search from each site would take many minutes.
set -eu

# Writes a river. Its arguments are awk expressions, for the conditions of reach i and for the rest
# of the connection that comes from it.
write_river() {
  awk 'BEGIN {
    n = 100000
    printf "{\"populations\": [], \"reaches\": ["
    for (i = 0; i < n; i++) {
      printf "%s\n{\"name\": \"r%d\", \"conditions\": {%s}}", (i ? "," : ""), i, '"$1"'
    }
    printf "],\n\"connections\": ["
    for (i = 1; i < n; i++) printf "%s\n{\"from\": \"r%d\", %s}", (i > 1 ? "," : ""), i, '"$2"'
    print "]}"
  }' > river.json
}

# Writes a plan whose lot A has this many certificates. The other arguments are awk expressions, for
# the disease and the two dates of certificate i.
write_plan() {
  awk 'BEGIN {
    printf "{\"releases\": [], \"lots\": [{\"name\": \"A\", \"strain\": \"brown\", "
    printf "\"fertility\": \"sterile\", \"certificates\": ["
    for (i = 0; i < '"$1"'; i++) {
      printf "%s\n{\"disease\": \"%s\", ", (i ? "," : ""), '"$2"'
      printf "\"issued\": \"%s\", \"expires\": \"%s\"}", '"$3"', '"$4"'
    }
    print "]}]}"
  }' > plan.json
}

# Takes the window, and then the counts of allowed periods, refused periods, "To clear" lines and
# reaches that are ever allowed. The output is counted as it comes, since it's hundreds of megabytes.
expect_sites() {
  counts=$(timeout 60 "$PROGRAM" sites river.json plan.json A "$1" "$2" | awk '
    { count[$1]++; last = $0 }
    END { print count["ALLOWED:"] + 0, count["REFUSED:"] + 0, count["To"] + 0, last }')
  expected="$3 $4 $5 Reaches allowed on at least one day: $6 of 100000"
  [ "$counts" = "$expected" ] || { echo "expected '$expected', but got '$counts'"; exit 1; }
}

# One chain with no barriers, whose far end asks about six diseases. The six certificates start and
# end in different months, so each site has 13 periods, and is allowed in the middle one.
six='"\"certificates\": [\"d0\", \"d1\", \"d2\", \"d3\", \"d4\", \"d5\"]"'
write_river "(i ? \"\" : $six)" '"\"to\": \"r" (i - 1) "\""'
write_plan 6 '"d" i' 'sprintf("2027-%02d-15", i + 1)' 'sprintf("2027-%02d-15", i + 7)'
expect_sites 2027-01-01 2027-12-31 100000 1200000 4200000 100000

# The same six are each renewed 1,000 times, in the longest window that there is.
write_plan 6000 '"d" i % 6' '(2000 + int(i / 6)) "-01-01"' '(2000 + int(i / 6)) "-12-31"'
expect_sites 0000-01-01 9999-12-31 100000 200000 1200000 100000

# Each reach asks about a disease of its own. Fish can get from r0 to all of the others, but not back.
own='"\"certificates\": [\"e" i "\"]"'
falls='\"barrier\": {\"name\": \"Falls\", \"upstream\": \"passable\", \"downstream\": \"blocked\"}'
write_river "$own" "\"\\\"to\\\": \\\"r0\\\", $falls\""
write_plan 0 0 0 0
expect_sites 2027-01-01 2027-12-31 0 100000 199999 0
