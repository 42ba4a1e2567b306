// A slow model of the spec, which the tests in this folder compare the library with. It works on
// names, as they're written in the files, and calls none of the library's functions.
import time { Date }
import ../conditions { Breach, Conditions, Fault }
import ../decisions { Verdict }
import ../lots { Certificate, Source }
import ../names { Name }
import ../needs { Need }
import ../network { Level, Passage, ReachId }
import ../plan { Plan, Proposal }
import ../river { Survey }
import ../sites { Outlook, Period }
import ../windows { Window }

pub data Route { connections: List<Size>, reaches: List<Text> }

pub fn Route.end(self) -> Str { @reaches[@reaches.size - 1] }

pub fn is_crossed(passage: Passage?, level: Level) -> Bool {
  passage != :blocked and (passage != :flood_only or level == :flood)
}

// The fewest connections between the site and each reach that fish can get to.
pub fn distances(survey: Survey, site: Str, level: Level) -> Map<Text, Int> {
  var found = Map<Text, Int>()
  found[site] = 0
  for distance in 1..survey.reaches.size {
    before = copy found
    for link in survey.connections {
      if before.has(link.from) and is_crossed(link.barrier?.downstream, level) {
        _ = found.get_or_insert(link.to, distance)
      }

      if before.has(link.to) and is_crossed(link.barrier?.upstream, level) {
        _ = found.get_or_insert(link.from, distance)
      }
    }
  }

  found
}

// Every way that fish can swim from the site without coming back to a reach, as the positions of
// the connections on it. The shortest come first, and then those whose connections are listed
// first.
pub fn routes(survey: Survey, site: Str, level: Level) -> List<Route> {
  var found: List<Route> = [Route { connections: [], reaches: [site] }], next = 0
  while next < found.size {
    route = copy found[next]
    for index, link in survey.connections {
      ways = [
        (link.from, link.to, link.barrier?.downstream),
        (link.to, link.from, link.barrier?.upstream),
      ]
      for (from, to, passage) in ways {
        if from == route.end() and is_crossed(passage, level) and not route.reaches.has(to) {
          found.push(Route {
            connections: route.connections + [index],
            reaches: route.reaches + [to],
          })
        }
      }
    }

    next += 1
  }

  found.sorted_by(route => (route.connections.size, route.connections[..]))
}

fn sources_of(plan: Plan, lot: Str) -> List<Source> {
  mix = plan.mixes.first_where(each => each.name == lot)
    else return plan.lots.filter(each => each.name == lot)
  mix.of.flat_map(part => sources_of(plan, part))
}

pub fn breaches(survey: Survey, plan: Plan, proposal: Proposal, reach: Str) -> Set<Breach> {
  var found = Set<Breach>()
  for source in sources_of(plan, proposal.lot) {
    for each in survey.reaches.filter(each => each.name == reach) {
      for fault in faults(source, each.conditions, proposal.date) {
        found.add(Breach { source: source.name, population: none, fault })
      }
    }

    for natives in survey.populations.filter(each => each.reaches.has(reach)) {
      var all = faults(source, natives.conditions, proposal.date)
      if source.fertility == :fertile and source.strain != natives.strain {
        all.push(:could_interbreed)
      }

      for fault in all {
        found.add(Breach { source: source.name, population: natives.name, fault })
      }
    }
  }

  found
}

fn faults(source: Source, conditions: Conditions, date: Date) -> List<Fault> {
  current = source.certificates.filter(each => each.issued.through(each.expires).has(date))
  var found = conditions.certificates
    .filter(disease => not current.any(each => each.disease == disease))
    .map(disease => Fault.not_certified(disease))
  if conditions.sterile_only and source.fertility != :sterile { found.push(:not_sterile) }
  if conditions.strains is some(listed) and not listed.has(source.strain) {
    found.push(:strain_not_permitted)
  }

  found
}

fn has_conditions(survey: Survey, reach: Str) -> Bool {
  survey.populations.any(each => each.reaches.has(reach))
    or survey.reaches.any(each => each.name == reach and each.conditions != Conditions {})
}

pub fn objectors(survey: Survey, plan: Plan, proposal: Proposal, level: Level) -> List<Text> {
  distances(survey, proposal.reach, level)
    .keys()
    .filter(reach => not breaches(survey, plan, proposal, reach).is_empty())
}

pub fn model_verdict(survey: Survey, plan: Plan, proposal: Proposal) -> Verdict {
  if not objectors(survey, plan, proposal, :normal).is_empty() { return :refused }
  if objectors(survey, plan, proposal, :flood).is_empty() { :allowed } else { :conditional }
}

// The route to the deciding reach, and the level at which fish take it.
pub fn deciding_route(survey: Survey, plan: Plan, proposal: Proposal) -> (Route, Level) {
  is_allowed = model_verdict(survey, plan, proposal) == :allowed
  for level in [Level.normal, :flood] {
    for route in routes(survey, proposal.reach, level) {
      if is_allowed and has_conditions(survey, route.end()) { return (route, level) }
      if not breaches(survey, plan, proposal, route.end()).is_empty() { return (route, level) }
    }
  }

  (Route { connections: [], reaches: [proposal.reach] }, :normal)
}

// Proposes each day in turn.
pub fn model_periods(
  survey: Survey,
  plan: Plan,
  lot: Name,
  reach: Name,
  window: Window,
) -> List<Period> {
  var periods = List<Period>()
  for date in window.first.through(window.last) {
    outlook = model_outlook(survey, plan, Proposal { lot, reach, date })
    var first = date
    if periods.last()?.outlook == outlook { first = periods.remove(periods.size - 1).days.first }
    periods.push(Period { days: Window { first, last: date }, outlook })
  }

  periods
}

fn model_outlook(survey: Survey, plan: Plan, proposal: Proposal) -> Outlook {
  verdict = model_verdict(survey, plan, proposal)
  if verdict == :allowed {
    return Outlook { verdict, deciding_reach: none, to_clear: Frozen.of([]) }
  }

  (route, _) = deciding_route(survey, plan, proposal)
  deciding_reach = survey.reaches.find_where(reach => reach.name == route.end())
  to_clear = model_needs(survey, plan, proposal)
  if not to_clear.is_empty() {
    expect_needs_are_enough_and_all_needed(survey, plan, proposal, to_clear)
  }

  Outlook {
    verdict,
    deciding_reach: deciding_reach.map(id => ReachId(id)),
    to_clear: Frozen.of(to_clear),
  }
}

fn model_needs(survey: Survey, plan: Plan, proposal: Proposal) -> List<Need> {
  var needs = List<Need>()
  for reach, _ in distances(survey, proposal.reach, :flood) {
    for breach in breaches(survey, plan, proposal, reach) {
      :not_certified(disease) = breach.fault else return []
      needs.push_unique(Need { source: breach.source, disease })
    }
  }

  plan.lots.flat_map(lot => {
    needs.filter(need => need.source == lot.name).sorted_by(need => need.disease.bytes)
  })
}

fn expect_needs_are_enough_and_all_needed(
  survey: Survey,
  plan: Plan,
  proposal: Proposal,
  needs: [Need],
) {
  expect model_verdict(survey, with_certificates(plan, needs, proposal.date), proposal) == :allowed
  for left_out in needs {
    rest = needs.filter(need => need != left_out)
    expect model_verdict(survey, with_certificates(plan, rest, proposal.date), proposal) != :allowed
  }
}

fn with_certificates(take plan: Plan, needs: [Need], date: Date) -> Plan {
  for Need { source, disease } in needs {
    edit lot = plan.lots.first_where(each => each.name == source) else panic("a need names a lot")
    lot.certificates.push(Certificate { disease, issued: date, expires: date })
  }

  plan
}
