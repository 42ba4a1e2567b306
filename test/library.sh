#!/bin/sh
# Adds the library to a new project, as a user would, and uses all that the README offers.
set -eu

library=$(cd "$(dirname "$0")/.." && pwd)

# It can't be inside this project, or it would be a part of it.
project=$(mktemp -d)
trap 'rm -rf "$project"' EXIT
cd "$project"
stet new . tool empty > /dev/null
stet add "$library" hatchery/clearance

cp "$library/examples/river.json" "$library/examples/plan.json" src/
sed -n '/^```stet$/,/^```$/p' "$library/README.md" | grep -v '^```' > src/user.stet
cat > src/user.tests <<'STET'
import sim
import tasks
import time { Date }
import hatchery/clearance as library

const river_json: Str = embed "river.json"
const plan_json: Str = embed "plan.json"

test "the README's example decides each release" {
  expect verdicts(river_json, plan_json) == [:allowed, :conditional, :refused]
}

test "a slip in either file can be told apart" {
  expect verdicts(river_json.replace(`"to": "Reservoir"`, `"to": "Lake"`), plan_json)
    fails library.RiverError.unknown_reach("Lake")
  expect verdicts(river_json, plan_json.replace(`"lot": "RB-1"`, `"lot": "RB-9"`))
    fails library.PlanError.unknown_lot("RB-9")
}

test "a decision can be kept short, within the limits that the command has" {
  river = River.from_json(river_json)
  release = Plan.from_json(plan_json).resolve(river).release(1)
  expect library.describe_short_decision(river, release, decide(river, release), 2) == """
    CONDITIONAL: RB-2 into Reservoir on 2027-04-15
      Deciding reach: Spring Creek, in a flood
      ... and 4 more lines
      Screen first: from Mill Pool upstream past Mill Weir (flood only) to Spring Creek

    """
  expect library.LineLimit.of(each(1, 1001)) is none and library.LineLimit.of(1000) == 1000
}

test "a release gets no verdict and no report where its reach has moved" {
  river = River.from_json(river_json)
  release = Plan.from_json(plan_json).resolve(river).release(1)
  pool = `{"name": "Mill Pool"}`
  moved = River.from_json(river_json.replace(pool, pool + `, {"name": "Ditch"}`))
  expect release.fits(river) and not release.fits(moved)

  sim.allow_panics(1)
  call = each("decide", "whole", "short")
  expect tasks.isolated(() => match call {
    "decide" => _ = decide(moved, release)
    "whole" => _ = library.describe_decision(moved, release, decide(river, release))
    else => _ = library.describe_short_decision(moved, release, decide(river, release), 2)
  }) fails tasks.StopReport { reason: :panic, .. }
}

test "a lot's sites come as data and as text" {
  river = River.from_json(river_json)
  lot = Plan.from_json(plan_json).resolve(river).lot("RB-1")
  date = Date.parse("2028-01-01") else panic("it's a real date")
  days = library.Window { first: date, last: date }
  sites = library.find_sites(river, lot, days)

  reach = river.find("Reservoir")
  needs = ["IPN", "whirling disease"].map(disease => library.Need { source: "RB-1", disease })
  outlook = library.Outlook { verdict: :refused, deciding_reach: reach, to_clear: Frozen.of(needs) }
  expect sites[reach] == library.Site { reach, periods: [library.Period { days, outlook }] }
  expect library.count_ever_allowed(sites) == 2

  var text = ""
  library.write_sites(river, lot, sites, piece => text.add(piece))
  expect text == library.describe_sites(river, lot, sites) and text.ends_with("day: 2 of 7\n")
}

test "a release can be made, decided and reported without JSON" {
  weir = library.Barrier { name: "Weir", upstream: :flood_only }
  conditions = library.Conditions { certificates: ["IPN"] }
  river = River.new(library.Survey {
    reaches: [library.SurveyedReach { name: "Top" }, library.SurveyedReach { name: "Pool" }],
    connections: [library.SurveyedConnection { from: "Top", to: "Pool", barrier: weir }],
    populations: [
      library.SurveyedPopulation { name: "Natives", strain: "bull", reaches: ["Top"], conditions },
    ],
  })

  date = Date.parse("2027-04-15") else panic("it's a real date")
  certificates = [library.Certificate { disease: "IPN", issued: date, expires: date }]
  source = library.Source { name: "A", strain: "brown", fertility: :fertile, certificates }
  lot = library.Lot.mix("Raceway", [library.Lot.of(source)])
  release = library.Release { lot: Frozen.of(lot), site: river.find("Pool"), site_name: "Pool", date }

  decision = decide(river, release)
  expect decision.path == [library.Step { from: 1, to: 0, connection: 0, direction: :upstream }]
  expect decision.screens == decision.path
  expect decision.breaches
    == [library.Breach { source: "A", population: "Natives", fault: :could_interbreed }]
  expect library.Spread.new(river.network, release.site, :flood).reaches == [1, 0]
  expect library.describe_decision(river, release, decision).starts_with("CONDITIONAL: Raceway")
  expect library.describe_waters(river, 0).contains("Pool, from Top downstream past Weir")
}

// Each text is a strain or a disease: first the water's, then the natives', and then the lot's.
fn verdict_from(texts: [Str; 5]) -> Verdict {
  conditions = library.Conditions { strains: [texts[0]], certificates: [texts[1]] }
  river = River.new(library.Survey {
    reaches: [library.SurveyedReach { name: "Top", conditions }],
    connections: [],
    populations: [library.SurveyedPopulation { name: "N", strain: texts[2], reaches: ["Top"] }],
  })

  date = Date.parse("2027-04-15") else panic("it's a real date")
  certificates = [library.Certificate { disease: texts[3], issued: date, expires: date }]
  source = library.Source { name: "A", strain: texts[4], fertility: :fertile, certificates }
  lot = Frozen.of(library.Lot.of(source))
  decide(river, library.Release { lot, site: 0, site_name: "Top", date }).verdict
}

test "without JSON, a blank strain or disease is a panic, and Name.of finds it first" {
  var texts: [Str; 5] = ["bull", "IPN", "bull", "IPN", "bull"]
  expect verdict_from(texts) == :allowed

  blank = each("", " \t\r\n", "\u{a0}")
  texts[each(0..5)] = blank
  sim.allow_panics(1)
  expect tasks.isolated(() => verdict_from(texts)) fails tasks.StopReport { reason: :panic, .. }
  expect library.Name.of(blank) is none and library.Name.of(" bull") == " bull"
}
STET

stet test src/user.stet
