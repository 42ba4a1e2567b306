#!/bin/sh
# Adds the library to a new project, as a user would, and calls it from there.
set -eu

library=$(cd "$(dirname "$0")/.." && pwd)

# It can't be inside this project, or it would be a part of it.
project=$(mktemp -d)
trap 'rm -rf "$project"' EXIT
cd "$project"
stet new . tool empty > /dev/null
stet add "$library" hatchery/clearance

cp "$library/examples/river.json" "$library/examples/plan.json" src/
cat > src/user.stet <<'STET'
import hatchery/clearance { Plan, River, decide }

const river_json: Str = embed "river.json"
const plan_json: Str = embed "plan.json"

test "another project can decide a release" {
  river = River.from_json(river_json)
  schedule = Plan.from_json(plan_json).resolve(river)
  expect decide(river, schedule.release(1)).verdict == :conditional
}
STET

stet test src/user.stet
