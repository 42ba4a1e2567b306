// Compares the library with a slow model of the spec, on small random rivers. The model works on
// names, as they're written in the files, and calls none of the library's functions.
import json
import random { Rng }
import time { Date }
import ./clearance { Decision, Verdict, decide }
import ./conditions { Conditions }
import ./lots { Certificate, Fertility, Source }
import ./network { Barrier, Level, Passage, Step }
import ./plan { Mix, Plan, Proposal }
import ./river { River, Survey, SurveyedConnection, SurveyedPopulation, SurveyedReach }
import ./samples { day }

// The fewest connections between the site and each reach that fish can get to.
fn distances(survey: Survey, site: Str, level: Level) -> Map<Text, Int> {
  var found = Map<Text, Int>()
  found[site] = 0
  for distance in 1..survey.reaches.size {
    before = copy found
    for link in survey.connections {
      if before.has(link.from) and is_crossed(link.barrier?.downstream, level) {
        _ = found.get_or_insert(link.to, distance)
      }

      if before.has(link.to) and is_crossed(link.barrier?.upstream, level) {
        _ = found.get_or_insert(link.from, distance)
      }
    }
  }

  found
}

fn is_crossed(passage: Passage?, level: Level) -> Bool {
  passage != :blocked and (passage != :flood_only or level == :flood)
}

fn lot_qualifies(survey: Survey, plan: Plan, lot: Str, reach: SurveyedReach) -> Bool {
  if plan.mixes.first_where(mix => mix.name == lot) is some(mix) {
    return mix.of.all(part => lot_qualifies(survey, plan, part, reach))
  }

  source = plan.lots.first_where(each => each.name == lot) else panic("the lot is in the plan")
  natives = survey.populations.filter(population => population.reaches.has(reach.name))
  date = plan.releases[0].date
  satisfies(source, reach.conditions, date)
    and natives.all(each => satisfies(source, each.conditions, date))
    and not natives.any(each => source.fertility == :fertile and source.strain != each.strain)
}

fn satisfies(source: Source, conditions: Conditions, date: Date) -> Bool {
  if conditions.sterile_only and source.fertility != :sterile { return false }
  if conditions.strains is some(listed) and not listed.has(source.strain) { return false }
  current = source.certificates.filter(each => each.issued.through(each.expires).has(date))
  conditions.certificates.all(disease => current.any(each => each.disease == disease))
}

// The reaches that object to the plan's one release.
fn objectors(survey: Survey, plan: Plan, level: Level) -> List<Text> {
  Proposal { lot, reach: site, .. } = plan.releases[0]
  reached = distances(survey, site, level)
  survey.reaches
    .filter(reach => reached.has(reach.name) and not lot_qualifies(survey, plan, lot, reach))
    .map(reach => reach.name)
}

fn model_verdict(survey: Survey, plan: Plan) -> Verdict {
  if not objectors(survey, plan, :normal).is_empty() { return :refused }
  if objectors(survey, plan, :flood).is_empty() { :allowed } else { :conditional }
}

fn screened(take survey: Survey, screens: [Step]) -> Survey {
  for step in screens {
    edit barrier = survey.connections[step.connection].barrier else panic("a screen has a barrier")
    match step.direction {
      :upstream => barrier.upstream = :blocked
      :downstream => barrier.downstream = :blocked
    }
  }

  survey
}

fn expect_shortest_real_path(survey: Survey, site: Str, decision: Decision) {
  var at: Text = site
  for step in decision.path {
    link = survey.connections[step.connection]
    (from, to, passage) = match step.direction {
      :downstream => (link.from, link.to, link.barrier?.downstream)
      :upstream => (link.to, link.from, link.barrier?.upstream)
    }

    expect from == at and to == survey.reaches[step.to].name
    expect is_crossed(passage, decision.level)
    at = to
  }

  expect at == survey.reaches[decision.deciding_reach].name
  expect distances(survey, site, decision.level).get(at) == decision.path.size
}

fn expect_all_objectors_nearest_first(survey: Survey, plan: Plan, decision: Decision) {
  names = ([decision.deciding_reach] + decision.other_objectors).map(id => survey.reaches[id].name)
  expect names.sorted() == objectors(survey, plan, decision.level).sorted()
  reached = distances(survey, plan.releases[0].reach, decision.level)
  expect names.map(name => reached.get(name) else panic("an objector is reached")).is_sorted()
}

fn expect_screens_are_enough_and_all_needed(survey: Survey, plan: Plan, screens: [Step]) {
  expect model_verdict(screened(survey, screens), plan) == :allowed
  for left_out in screens {
    rest = screens.filter(step => step != left_out)
    expect model_verdict(screened(survey, rest), plan) == :conditional
  }
}

fn compare_on_random_river(edit rng: Rng) -> Verdict {
  survey = random_survey(edit rng)
  plan = random_plan(edit rng)
  river = River.from_json(json.encode(survey))
  decision = decide(river, Plan.from_json(json.encode(plan)).resolve(river)[0])

  expect decision.verdict == model_verdict(survey, plan)
  expect_shortest_real_path(survey, plan.releases[0].reach, decision)
  expect decision.breaches.is_empty() == (decision.verdict == :allowed)
  if decision.verdict != :allowed { expect_all_objectors_nearest_first(survey, plan, decision) }
  if decision.verdict == :conditional {
    expect_screens_are_enough_and_all_needed(survey, plan, decision.screens)
  } else {
    expect decision.screens == []
  }

  decision.verdict
}

test "decisions match the model, and each verdict comes up often" {
  var rng = random.new(1), counts = Map<Verdict, Int>()
  for _ in 0..2000 { counts.increment(compare_on_random_river(edit rng)) }
  expect Verdict.all.all(verdict => counts.get(verdict) is some(count) and count >= 100)
}

// There are few of each thing, so that they often overlap.
const reach_names: List<Text> = ["a", "b", "c", "d", "e", "f", "g"]
const strains: List<Text> = ["rainbow", "cutthroat"]
const diseases: List<Text> = ["IPN", "VHS"]
const dates: List<Date> = [day("2027-04-01"), day("2027-04-02"), day("2027-04-03")]

fn pick<T: Copy + Owned>(edit rng: Rng, choices: [T]) -> T { choices[rng.below(choices.size)] }

fn some_of(edit rng: Rng, choices: [Text]) -> List<Text> { choices.filter(_ => rng.below(2) == 0) }

fn random_conditions(edit rng: Rng) -> Conditions {
  var conditions = Conditions { sterile_only: rng.below(20) == 0 }
  if rng.below(20) == 0 { conditions.strains = some_of(edit rng, strains) }
  if rng.below(10) == 0 { conditions.certificates = some_of(edit rng, diseases) }
  conditions
}

fn random_connection(edit rng: Rng) -> SurveyedConnection {
  from = pick(edit rng, reach_names)
  to = pick(edit rng, reach_names.filter(name => name != from))
  if rng.below(6) == 0 { return SurveyedConnection { from, to } }

  upstream = pick(edit rng, Passage.all)
  downstream = pick(edit rng, Passage.all)
  SurveyedConnection { from, to, barrier: Barrier { name: "dam", upstream, downstream } }
}

fn random_survey(edit rng: Rng) -> Survey {
  reaches = reach_names.map(name => SurveyedReach { name, conditions: random_conditions(edit rng) })
  connections = List.filled_by(rng.below(12), _ => random_connection(edit rng))
  populations = List.filled_by(rng.below(3), number => SurveyedPopulation {
    name: "natives {number}",
    strain: pick(edit rng, strains),
    reaches: List.filled_by(1 + rng.below(2), _ => pick(edit rng, reach_names)),
    conditions: random_conditions(edit rng),
  })

  Survey { reaches, connections, populations }
}

fn random_certificate(edit rng: Rng) -> Certificate {
  one = pick(edit rng, dates)
  other = pick(edit rng, dates)
  Certificate {
    disease: pick(edit rng, diseases),
    issued: min(one, other),
    expires: max(one, other),
  }
}

fn random_plan(edit rng: Rng) -> Plan {
  names: List<Text> = ["lot 1", "lot 2", "lot 3", "mix 1", "mix 2"]
  lots = names[..3].map(name => Source {
    name,
    strain: pick(edit rng, strains),
    fertility: pick(edit rng, Fertility.all),
    certificates: List.filled_by(rng.below(5), _ => random_certificate(edit rng)),
  })

  // A mix is made of lots that come before it in `names`, so there's no cycle.
  var mixes = List<Mix>()
  for at in 3..names.size {
    mixes.push(Mix { name: names[at], of: List.filled_by(2, _ => pick(edit rng, names[..at])) })
  }

  rng.shuffle(edit mixes)
  lot = pick(edit rng, names)
  reach = pick(edit rng, reach_names)
  Plan { lots, mixes, releases: [Proposal { lot, reach, date: pick(edit rng, dates) }] }
}
