// Compares the library with a slow model of the spec, on small random rivers. The model works on
// names, as they're written in the files, and calls none of the library's functions.
import json
import random { Rng }
import time { Date }
import ./clearance { Decision, Verdict, decide }
import ./conditions { Breach, Conditions, Fault }
import ./lots { Certificate, Fertility, Source }
import ./names { Name }
import ./needs { Need }
import ./network { Barrier, Level, Passage, ReachId, Step }
import ./plan { Mix, Plan, Proposal }
import ./river { River, Survey, SurveyedConnection, SurveyedPopulation, SurveyedReach }
import ./samples { day, panics }
import ./sites { Outlook, Period, Site, find_sites }
import ./text_report { describe_decision, describe_short_decision, describe_sites, describe_waters }
import ./windows { Window }

// The fewest connections between the site and each reach that fish can get to.
fn distances(survey: Survey, site: Str, level: Level) -> Map<Text, Int> {
  var found = Map<Text, Int>()
  found[site] = 0
  for distance in 1..survey.reaches.size {
    before = copy found
    for link in survey.connections {
      if before.has(link.from) and is_crossed(link.barrier?.downstream, level) {
        _ = found.get_or_insert(link.to, distance)
      }

      if before.has(link.to) and is_crossed(link.barrier?.upstream, level) {
        _ = found.get_or_insert(link.from, distance)
      }
    }
  }

  found
}

// Every way that fish can swim from the site without coming back to a reach, as the positions of
// the connections on it. The shortest come first, and then those whose connections are listed
// first.
fn routes(survey: Survey, site: Str, level: Level) -> List<Route> {
  var found: List<Route> = [Route { connections: [], reaches: [site] }], next = 0
  while next < found.size {
    route = copy found[next]
    for index, link in survey.connections {
      ways = [
        (link.from, link.to, link.barrier?.downstream),
        (link.to, link.from, link.barrier?.upstream),
      ]
      for (from, to, passage) in ways {
        if from == route.end() and is_crossed(passage, level) and not route.reaches.has(to) {
          found.push(Route {
            connections: route.connections + [index],
            reaches: route.reaches + [to],
          })
        }
      }
    }

    next += 1
  }

  found.sorted_by(route => (route.connections.size, route.connections[..]))
}

data Route { connections: List<Size>, reaches: List<Text> }

fn Route.end(self) -> Str { @reaches[@reaches.size - 1] }

fn is_crossed(passage: Passage?, level: Level) -> Bool {
  passage != :blocked and (passage != :flood_only or level == :flood)
}

fn sources_of(plan: Plan, lot: Str) -> List<Source> {
  mix = plan.mixes.first_where(each => each.name == lot)
    else return plan.lots.filter(each => each.name == lot)
  mix.of.flat_map(part => sources_of(plan, part))
}

fn breaches(survey: Survey, plan: Plan, proposal: Proposal, reach: Str) -> Set<Breach> {
  var found = Set<Breach>()
  for source in sources_of(plan, proposal.lot) {
    for each in survey.reaches.filter(each => each.name == reach) {
      for fault in faults(source, each.conditions, proposal.date) {
        found.add(Breach { source: source.name, population: none, fault })
      }
    }

    for natives in survey.populations.filter(each => each.reaches.has(reach)) {
      var all = faults(source, natives.conditions, proposal.date)
      if source.fertility == :fertile and source.strain != natives.strain {
        all.push(:could_interbreed)
      }

      for fault in all {
        found.add(Breach { source: source.name, population: natives.name, fault })
      }
    }
  }

  found
}

fn faults(source: Source, conditions: Conditions, date: Date) -> List<Fault> {
  current = source.certificates.filter(each => each.issued.through(each.expires).has(date))
  var found = conditions.certificates
    .filter(disease => not current.any(each => each.disease == disease))
    .map(disease => Fault.not_certified(disease))
  if conditions.sterile_only and source.fertility != :sterile { found.push(:not_sterile) }
  if conditions.strains is some(listed) and not listed.has(source.strain) {
    found.push(:strain_not_permitted)
  }

  found
}

fn has_conditions(survey: Survey, reach: Str) -> Bool {
  survey.populations.any(each => each.reaches.has(reach))
    or survey.reaches.any(each => each.name == reach and each.conditions != Conditions {})
}

fn objectors(survey: Survey, plan: Plan, proposal: Proposal, level: Level) -> List<Text> {
  distances(survey, proposal.reach, level)
    .keys()
    .filter(reach => not breaches(survey, plan, proposal, reach).is_empty())
}

fn model_verdict(survey: Survey, plan: Plan, proposal: Proposal) -> Verdict {
  if not objectors(survey, plan, proposal, :normal).is_empty() { return :refused }
  if objectors(survey, plan, proposal, :flood).is_empty() { :allowed } else { :conditional }
}

// The route to the deciding reach, and the level at which fish take it.
fn deciding_route(survey: Survey, plan: Plan, proposal: Proposal) -> (Route, Level) {
  is_allowed = model_verdict(survey, plan, proposal) == :allowed
  for level in [Level.normal, :flood] {
    for route in routes(survey, proposal.reach, level) {
      if is_allowed and has_conditions(survey, route.end()) { return (route, level) }
      if not breaches(survey, plan, proposal, route.end()).is_empty() { return (route, level) }
    }
  }

  (Route { connections: [], reaches: [proposal.reach] }, :normal)
}

fn screened(take survey: Survey, screens: [Step]) -> Survey {
  for step in screens {
    edit barrier = survey.connections[step.connection].barrier else panic("a screen has a barrier")
    match step.direction {
      :upstream => barrier.upstream = :blocked
      :downstream => barrier.downstream = :blocked
    }
  }

  survey
}

fn expect_shortest_real_path(survey: Survey, site: Str, decision: Decision) {
  var at: Text = site
  for step in decision.path {
    link = survey.connections[step.connection]
    (from, to, passage) = match step.direction {
      :downstream => (link.from, link.to, link.barrier?.downstream)
      :upstream => (link.to, link.from, link.barrier?.upstream)
    }

    expect from == at and to == survey.reaches[step.to].name
    expect is_crossed(passage, decision.level)
    at = to
  }

  expect at == survey.reaches[decision.deciding_reach].name
  expect distances(survey, site, decision.level).get(at) == decision.path.size
}

fn expect_all_objectors_nearest_first(
  survey: Survey,
  plan: Plan,
  proposal: Proposal,
  decision: Decision,
) {
  names = ([decision.deciding_reach] + decision.other_objectors).map(id => survey.reaches[id].name)
  expect names.sorted() == objectors(survey, plan, proposal, decision.level).sorted()
  reached = distances(survey, proposal.reach, decision.level)
  expect names.map(name => reached.get(name) else panic("an objector is reached")).is_sorted()
}

fn expect_screens_are_enough_and_all_needed(
  survey: Survey,
  plan: Plan,
  proposal: Proposal,
  screens: [Step],
) {
  expect model_verdict(screened(survey, screens), plan, proposal) == :allowed
  expect Set.of(screens).size == screens.size
  for left_out in screens {
    rest = screens.filter(step => step != left_out)
    expect model_verdict(screened(survey, rest), plan, proposal) == :conditional
  }
}

fn expect_as_modeled(survey: Survey, plan: Plan, proposal: Proposal, decision: Decision) {
  expect decision.verdict == model_verdict(survey, plan, proposal)
  expect_shortest_real_path(survey, proposal.reach, decision)

  (route, level) = deciding_route(survey, plan, proposal)
  expect decision.path.map(step => step.connection) == route.connections and decision.level == level
  expected_breaches = breaches(survey, plan, proposal, route.end())
  expect Set.of(decision.breaches) == expected_breaches
  expect decision.breaches.size == expected_breaches.size
  expect decision.breaches.is_empty() == (decision.verdict == :allowed)

  if decision.verdict == :allowed {
    expect decision.other_objectors == []
  } else {
    expect_all_objectors_nearest_first(survey, plan, proposal, decision)
  }

  if decision.verdict == :conditional {
    expect_screens_are_enough_and_all_needed(survey, plan, proposal, decision.screens)
  } else {
    expect decision.screens == []
  }
}

// For example, "upstream past dam 3 (flood only)".
fn crossing(link: SurveyedConnection, from: Str) -> Text {
  direction = if from == link.from { "downstream" } else { "upstream" }
  barrier = link.barrier else return direction
  passage = if from == link.from { barrier.downstream } else { barrier.upstream }
  "{direction} past {barrier.name}" + if passage == :flood_only { " (flood only)" } else { "" }
}

fn breach_line(breach: Breach) -> Text {
  var line = "  Not met: {breach.source} "
  line.add(match breach.fault {
    :strain_not_permitted => "isn't of a permitted strain"
    :not_sterile => "isn't sterile"
    :not_certified(disease) => "has no current certificate for {disease}"
    :could_interbreed => "is fertile and not of the native strain"
  })

  if breach.population is some(name) { line.add(" (protecting {name})") }
  line
}

// What should be printed for a decision that has matched the model.
fn expected_report(survey: Survey, proposal: Proposal, decision: Decision) -> Text {
  names = survey.reaches.map(reach => reach.name)
  verdict = decision.verdict.name.upper_ascii()
  level = if decision.level == :flood { "in a flood" } else { "at normal level" }
  var lines: List<Text> = [
    "{verdict}: {proposal.lot} into {proposal.reach} on {proposal.date}",
    "  Deciding reach: {names[decision.deciding_reach]}, {level}",
    "  Path: {proposal.reach}",
  ]

  for Step { from, to, connection, .. } in decision.path {
    lines.push("    {crossing(survey.connections[connection], names[from])} to {names[to]}")
  }

  lines.append(decision.breaches.map(breach_line))
  lines.append(decision.other_objectors.map(id => "  Also objecting: {names[id]}"))
  ways = decision.screens.map(step => {
    way = crossing(survey.connections[step.connection], names[step.from])
    as_printed("from {names[step.from]} {way} to {names[step.to]}")
  })

  for at, way in ways {
    position = "connection {decision.screens[at].connection + 1}, "
    is_alike = ways.count(other => other == way) > 1
    lines.push("  Screen first: " + (if is_alike { position } else { "" }) + way)
  }

  lines.map(as_printed).join("\n") + "\n"
}

// These are the only control characters in the names that are drawn here.
fn as_printed(text: Str) -> Text { text.replace("\u{1}", "\u{fffd}").replace("\t", "\u{fffd}") }

// What should be printed in place of a whole report, when it's limited to so many lines.
fn expected_short_report(whole: Str, limit: Int) -> Text {
  var first = "", screens = "", left_out = 0
  for at, line in whole.lines() {
    if at < limit {
      first.add("{line}\n")
    } else if line.starts_with("  Screen first:") {
      screens.add("{line}\n")
    } else {
      left_out += 1
    }
  }

  if left_out == 1 { first.add("  ... and 1 more line\n") }
  if left_out > 1 { first.add("  ... and {left_out} more lines\n") }
  first + screens
}

// What the waters command should print.
fn expected_waters(survey: Survey, site: Str) -> Text {
  var lines = List<Text>(), listed = Set<Text>()
  for (level, heading) in [(Level.normal, "At normal level:"), (:flood, "Only in a flood:")] {
    for route in routes(survey, site, level) {
      if not listed.add(route.end()) { continue }
      lines.push_unique(heading)
      var line = "  {route.end()}"
      for natives in survey.populations {
        if natives.reaches.has(route.end()) { line.add(" ({natives.name})") }
      }

      if route.connections.last() is some(last) {
        from = route.reaches[route.reaches.size - 2]
        line.add(", from {from} {crossing(survey.connections[last], from)}")
      }

      lines.push(line)
    }
  }

  lines.join("\n") + "\n"
}

fn compare_on_random_river(edit rng: Rng) -> List<Decision> {
  survey = random_survey(edit rng)
  plan = random_plan(edit rng)
  river = River.from_json(json.encode(survey))
  schedule = Plan.from_json(json.encode(plan)).resolve(river)
  releases = List.filled_by(schedule.size(), index => schedule.release(index))
  expect releases.size == plan.releases.size

  decisions = releases.map(release => decide(river, release))
  for index, proposal in plan.releases {
    expect_as_modeled(survey, plan, proposal, decisions[index])
    whole = expected_report(survey, proposal, decisions[index])
    expect describe_decision(river, releases[index], decisions[index]) == whole
    for limit in 2..=whole.lines().size + 1 {
      expect describe_short_decision(river, releases[index], decisions[index], limit)
        == expected_short_report(whole, limit)
    }

    expect describe_waters(river, releases[index].site) == expected_waters(survey, proposal.reach)
  }

  decisions
}

test "decisions match the model, and each kind comes up often" {
  var rng = random.new(1), decisions = List<Decision>()
  for _ in 0..2000 { decisions.append(compare_on_random_river(edit rng)) }

  expect Verdict.all.all(verdict => decisions.count(each => each.verdict == verdict) >= 100)
  expect decisions.count(each => each.verdict == :allowed and each.level == :flood) >= 100
  expect decisions.count(each => each.screens.size > 1) >= 50
  expect decisions.count(each => each.breaches.size > 2) >= 50
  expect decisions.count(each => each.other_objectors.size > 1) >= 50
}

// With `stet test --for`, this goes on to rivers that the fixed seed never makes.
test "decisions match the model, from any seed" (seed: u64) {
  var rng = random.new(seed)
  _ = compare_on_random_river(edit rng)
}

// Names that are printed alike, and names that run together with the words around them.
const lookalikes: List<Name> = ["x", "x\u{1}", "x\t1", "x\u{1}1", "x (flood only) to x"]

// Each reach but the site is closed, and only a flood opens any of the weirs that lead to them.
fn survey_of_lookalikes(edit rng: Rng) -> Survey {
  closed = lookalikes.map(name => SurveyedReach { name, conditions: Conditions { strains: [] } })
  connections = List.filled_by(1 + rng.below(15), _ => SurveyedConnection {
    from: pick(edit rng, lookalikes),
    to: "site",
    barrier: Barrier { name: pick(edit rng, lookalikes), upstream: :flood_only },
  })

  Survey { reaches: closed + [SurveyedReach { name: "site" }], connections, populations: [] }
}

test "no two screens are printed alike, whatever their reaches and barriers are called" {
  var rng = random.new(1), numbered = 0, plain = 0
  for _ in 0..500 {
    survey = survey_of_lookalikes(edit rng)
    proposal = Proposal { lot: "lot 1", reach: "site", date: dates[0] }
    river = River.new(survey)
    release = Plan { ..random_plan(edit rng), releases: [proposal] }.resolve(river).release(0)
    decision = decide(river, release)
    whole = describe_decision(river, release, decision)

    screens = whole.lines().filter(line => line.starts_with("  Screen first: "))
    expect Set.of(screens.map(line => copy line)).size == survey.connections.size
    expect whole == expected_report(survey, proposal, decision)
    for limit in 2..=whole.lines().size {
      expect describe_short_decision(river, release, decision, limit)
        == expected_short_report(whole, limit)
    }

    numbered += whole.count("Screen first: connection")
    plain += whole.count("Screen first: from")
  }

  expect numbered >= 500 and plain >= 500
}

// The later survey has its own conditions and barriers, and may move, drop or rename any reach.
test "with any later survey, a release gets its own reach's verdict or none" (seed: u64) {
  var rng = random.new(seed)
  plan = random_plan(edit rng)
  proposal = plan.releases[0]
  first_river = River.new(random_survey(edit rng))
  release = plan.resolve(first_river).release(0)

  var later = random_survey(edit rng)
  later.reaches.swap(release.site, each(0..reach_names.size))
  if each(false, true) {
    later.reaches.truncate(rng.below(reach_names.size))
    later.reaches.push(SurveyedReach { name: "{proposal.reach} lower" })
    later = Survey { ..later, connections: [], populations: [] }
  }

  river = River.new(later)
  if later.reaches.get(release.site)?.name == proposal.reach {
    decision = decide(river, release)
    expect_as_modeled(later, plan, proposal, decision)
    expect describe_decision(river, release, decision) == expected_report(later, proposal, decision)
  } else {
    earlier = decide(first_river, release)
    expect panics(() => _ = decide(river, release))
    expect panics(() => _ = describe_decision(river, release, earlier))
    expect panics(() => _ = describe_short_decision(river, release, earlier, 2))
  }
}

fn model_needs(survey: Survey, plan: Plan, proposal: Proposal) -> List<Need> {
  var needs = List<Need>()
  for reach, _ in distances(survey, proposal.reach, :flood) {
    for breach in breaches(survey, plan, proposal, reach) {
      :not_certified(disease) = breach.fault else return []
      needs.push_unique(Need { source: breach.source, disease })
    }
  }

  plan.lots.flat_map(lot => {
    needs.filter(need => need.source == lot.name).sorted_by(need => need.disease.bytes)
  })
}

fn with_certificates(take plan: Plan, needs: [Need], date: Date) -> Plan {
  for Need { source, disease } in needs {
    edit lot = plan.lots.first_where(each => each.name == source) else panic("a need names a lot")
    lot.certificates.push(Certificate { disease, issued: date, expires: date })
  }

  plan
}

fn expect_needs_are_enough_and_all_needed(
  survey: Survey,
  plan: Plan,
  proposal: Proposal,
  needs: [Need],
) {
  expect model_verdict(survey, with_certificates(plan, needs, proposal.date), proposal) == :allowed
  for left_out in needs {
    rest = needs.filter(need => need != left_out)
    expect model_verdict(survey, with_certificates(plan, rest, proposal.date), proposal) != :allowed
  }
}

fn model_outlook(survey: Survey, plan: Plan, proposal: Proposal) -> Outlook {
  verdict = model_verdict(survey, plan, proposal)
  if verdict == :allowed {
    return Outlook { verdict, deciding_reach: none, to_clear: Frozen.of([]) }
  }

  (route, _) = deciding_route(survey, plan, proposal)
  deciding_reach = survey.reaches.find_where(reach => reach.name == route.end())
  to_clear = model_needs(survey, plan, proposal)
  if not to_clear.is_empty() {
    expect_needs_are_enough_and_all_needed(survey, plan, proposal, to_clear)
  }

  Outlook {
    verdict,
    deciding_reach: deciding_reach.map(id => ReachId(id)),
    to_clear: Frozen.of(to_clear),
  }
}

// Proposes each day in turn.
fn model_periods(
  survey: Survey,
  plan: Plan,
  lot: Name,
  reach: Name,
  window: Window,
) -> List<Period> {
  var periods = List<Period>()
  for date in window.first.through(window.last) {
    outlook = model_outlook(survey, plan, Proposal { lot, reach, date })
    var first = date
    if periods.last()?.outlook == outlook { first = periods.remove(periods.size - 1).days.first }
    periods.push(Period { days: Window { first, last: date }, outlook })
  }

  periods
}

// What should be printed for sites that have matched the model.
fn expected_sites(survey: Survey, lot: Str, sites: [Site]) -> Text {
  var lines = List<Text>(), allowed = Set<Text>()
  for at, reach in survey.reaches {
    for Period { days, outlook } in sites[at].periods {
      verdict = outlook.verdict.name.upper_ascii()
      lines.push("{verdict}: {lot} into {reach.name} from {days.first} through {days.last}")
      if outlook.verdict == :allowed { allowed.add(reach.name) }
      level = if outlook.verdict == :conditional { "in a flood" } else { "at normal level" }
      if outlook.deciding_reach is some(id) {
        lines.push("  Deciding reach: {survey.reaches[id].name}, {level}")
      }

      lines.append(
        outlook.to_clear.map(need => "  To clear: certify {need.source} for {need.disease}")
      )
    }
  }

  lines.push("Reaches allowed on at least one day: {allowed.size} of {survey.reaches.size}")
  lines.join("\n") + "\n"
}

fn compare_sites_on_random_river(edit rng: Rng) -> List<Site> {
  // Only certificates make one day differ from the next, so more reaches ask for them here.
  var survey = random_survey(edit rng)
  for edit reach in survey.reaches {
    if rng.below(3) == 0 {
      reach.conditions.certificates.append(some_of(edit rng, diseases))
    }
  }

  plan = random_plan(edit rng)
  name = plan.releases[0].lot
  window = Window {
    first: pick(edit rng, [day("2027-03-31"), dates[0], dates[1]]),
    last: pick(edit rng, [dates[1], dates[2], day("2027-04-04")]),
  }

  river = River.new(survey)
  lot = plan.resolve(river).lot(name)
  sites = find_sites(river, lot, window)
  expect sites == List.filled_by(survey.reaches.size, reach => Site {
    reach,
    periods: model_periods(survey, plan, name, survey.reaches[reach].name, window),
  })

  expect describe_sites(river, lot, sites) == expected_sites(survey, name, sites)
  sites
}

test "sites match the model, and each kind of period comes up often" {
  var rng = random.new(1), sites = List<Site>()
  for _ in 0..1000 { sites.append(compare_sites_on_random_river(edit rng)) }

  outlooks = sites.flat_map(site => site.periods.map(period => period.outlook))
  expect Verdict.all.all(verdict => outlooks.count(each => each.verdict == verdict) >= 100)
  expect sites.count(site => site.periods.size > 2) >= 100
  expect outlooks.count(each => each.to_clear.size > 2) >= 100
  expect outlooks.count(each => each.verdict == :conditional and each.to_clear.size > 0) >= 100
  expect outlooks.count(each => each.verdict != :allowed and each.to_clear.size == 0) >= 100
}

test "sites match the model, from any seed" (seed: u64) {
  var rng = random.new(seed)
  _ = compare_sites_on_random_river(edit rng)
}

// There are few of each thing, so that they often overlap.
const reach_names: List<Text> = ["a", "b", "c", "d", "e", "f", "g"]
const strains: List<Name> = ["rainbow", "cutthroat"]
const diseases: List<Name> = ["IPN", "VHS"]
const dates: List<Date> = [day("2027-04-01"), day("2027-04-02"), day("2027-04-03")]

fn pick<T: Copy + Owned>(edit rng: Rng, choices: [T]) -> T { choices[rng.below(choices.size)] }

fn some_of(edit rng: Rng, choices: [Name]) -> List<Name> { choices.filter(_ => rng.below(2) == 0) }

fn random_conditions(edit rng: Rng) -> Conditions {
  var conditions = Conditions { sterile_only: rng.below(20) == 0 }
  if rng.below(20) == 0 { conditions.strains = some_of(edit rng, strains) }
  if rng.below(10) == 0 { conditions.certificates = some_of(edit rng, diseases) }
  conditions
}

fn random_connection(edit rng: Rng, number: Int) -> SurveyedConnection {
  from = pick(edit rng, reach_names)
  to = pick(edit rng, reach_names.filter(name => name != from))
  if rng.below(6) == 0 { return SurveyedConnection { from, to } }

  upstream = pick(edit rng, Passage.all)
  downstream = pick(edit rng, Passage.all)
  SurveyedConnection { from, to, barrier: Barrier { name: "dam {number}", upstream, downstream } }
}

fn random_survey(edit rng: Rng) -> Survey {
  reaches = reach_names.map(name => SurveyedReach { name, conditions: random_conditions(edit rng) })
  connections = List.filled_by(rng.below(12), number => random_connection(edit rng, number))
  populations = List.filled_by(rng.below(3), number => SurveyedPopulation {
    name: "natives {number}",
    strain: pick(edit rng, strains),
    reaches: List.filled_by(1 + rng.below(4), _ => pick(edit rng, reach_names)),
    conditions: random_conditions(edit rng),
  })

  Survey { reaches, connections, populations }
}

fn random_certificate(edit rng: Rng) -> Certificate {
  one = pick(edit rng, dates)
  other = pick(edit rng, dates)
  Certificate {
    disease: pick(edit rng, diseases),
    issued: min(one, other),
    expires: max(one, other),
  }
}

fn random_plan(edit rng: Rng) -> Plan {
  names: List<Name> = ["lot 1", "lot 2", "lot 3", "lot 4", "mix 1", "mix 2", "mix 3"]
  lots = names[..4].map(name => Source {
    name,
    strain: pick(edit rng, strains),
    fertility: pick(edit rng, Fertility.all),
    certificates: List.filled_by(rng.below(5), _ => random_certificate(edit rng)),
  })

  // A mix is made of lots that come before it in `names`, so there's no cycle.
  var mixes = List<Mix>()
  for at in 4..names.size {
    of = List.filled_by(1 + rng.below(5), _ => pick(edit rng, names[..at]))
    mixes.push(Mix { name: names[at], of })
  }

  rng.shuffle(edit mixes)
  releases = List.filled_by(1 + rng.below(3), _ => Proposal {
    lot: pick(edit rng, names),
    reach: pick(edit rng, reach_names),
    date: pick(edit rng, dates),
  })

  Plan { lots, mixes, releases }
}
