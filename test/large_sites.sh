#!/bin/sh
# Runs `sites` on rivers of 100,000 reaches, where a search from each site would take many minutes.
set -eu
. "$(dirname "$0")/helpers.sh"

# Writes a plan whose lot A has a certificate for each line of the input: DISEASE ISSUED EXPIRES.
write_plan() {
  {
    echo '{"releases": [], "lots": [{"name": "A", "strain": "brown", "fertility": "sterile",'
    echo '"certificates": ['
    comma=
    while read -r disease issued expires; do
      printf '%s{"disease": "%s", "issued": "%s", "expires": "%s"}\n' \
        "$comma" "$disease" "$issued" "$expires"
      comma=,
    done
    echo ']}]}'
  } > plan.json
}

# Takes the window, and then the counts of allowed periods, refused periods, "To clear" lines and
# reaches that are ever allowed. The output is counted as it comes, since it's hundreds of megabytes.
expect_sites() {
  counts=$(timeout 60 "$PROGRAM" sites river.json plan.json A "$1" "$2" | awk '
    { count[$1]++; last = $0 }
    END { print count["ALLOWED:"] + 0, count["REFUSED:"] + 0, count["To"] + 0, last }')
  expected="$3 $4 $5 Reaches allowed on at least one day: $6 of 100000"
  [ "$counts" = "$expected" ] || { echo "expected '$expected', but got '$counts'"; exit 1; }
}

# One chain with no barriers, whose far end asks about six diseases. The six certificates start and
# end in different months, so each site has 13 periods, and is allowed in the middle one.
write_river shape=chain_into_r0 \
  conditions='{"certificates": ["d0", "d1", "d2", "d3", "d4", "d5"]}' conditions_in=0
for n in 0 1 2 3 4 5; do
  printf 'd%d 2027-%02d-15 2027-%02d-15\n' "$n" $((n + 1)) $((n + 7))
done | write_plan
expect_sites 2027-01-01 2027-12-31 100000 1200000 4200000 100000

# The same six are each renewed 1,000 times, in the longest window that there is.
for year in $(seq 2000 2999); do
  for n in 0 1 2 3 4 5; do echo "d$n $year-01-01 $year-12-31"; done
done | write_plan
expect_sites 0000-01-01 9999-12-31 100000 200000 1200000 100000

# Each reach asks about a disease of its own. Fish can get from r0 to all of the others, but not back.
write_river shape=star_into_r0 conditions='{"certificates": ["e#"]}' \
  barrier='{"name": "Falls", "upstream": "passable", "downstream": "blocked"}'
write_plan < /dev/null
expect_sites 2027-01-01 2027-12-31 0 100000 199999 0
