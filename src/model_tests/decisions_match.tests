// Compares decisions, their reports and the list of waters with the model.
import json
import random { Rng }
import ../decisions { Decision, Verdict, decide }
import ../network { Step }
import ../plan { Plan, Proposal }
import ../reports/decision_report { describe_decision, describe_short_decision }
import ../reports/waters_report { describe_waters }
import ../river { River, Survey, SurveyedReach }
import ../samples { panics }
import ./expected_reports { expected_report, expected_short_report, expected_waters }
import ./generators { dates, random_plan, random_survey, reach_names, survey_of_lookalikes }
import ./model { breaches, deciding_route, distances, is_crossed, model_verdict, objectors }

fn compare_on_random_river(edit rng: Rng) -> List<Decision> {
  survey = random_survey(edit rng)
  plan = random_plan(edit rng)
  river = River.from_json(json.encode(survey))
  schedule = Plan.from_json(json.encode(plan)).resolve(river)
  releases = List.filled_by(schedule.size(), index => schedule.release(index))
  expect releases.size == plan.releases.size

  decisions = releases.map(release => decide(river, release))
  for index, proposal in plan.releases {
    expect_as_modeled(survey, plan, proposal, decisions[index])
    whole = expected_report(survey, proposal, decisions[index])
    expect describe_decision(river, releases[index], decisions[index]) == whole
    for limit in 2..=whole.lines().size + 1 {
      expect describe_short_decision(river, releases[index], decisions[index], limit)
        == expected_short_report(whole, limit)
    }

    expect describe_waters(river, releases[index].site) == expected_waters(survey, proposal.reach)
  }

  decisions
}

fn expect_as_modeled(survey: Survey, plan: Plan, proposal: Proposal, decision: Decision) {
  expect decision.verdict == model_verdict(survey, plan, proposal)
  expect_shortest_real_path(survey, proposal.reach, decision)

  (route, level) = deciding_route(survey, plan, proposal)
  expect decision.path.map(step => step.connection) == route.connections and decision.level == level
  expected_breaches = breaches(survey, plan, proposal, route.end())
  expect Set.of(decision.breaches) == expected_breaches
  expect decision.breaches.size == expected_breaches.size
  expect decision.breaches.is_empty() == (decision.verdict == :allowed)

  if decision.verdict == :allowed {
    expect decision.other_objectors == []
  } else {
    expect_all_objectors_nearest_first(survey, plan, proposal, decision)
  }

  if decision.verdict == :conditional {
    expect_screens_are_enough_and_all_needed(survey, plan, proposal, decision.screens)
  } else {
    expect decision.screens == []
  }
}

fn expect_shortest_real_path(survey: Survey, site: Str, decision: Decision) {
  var at: Text = site
  for step in decision.path {
    link = survey.connections[step.connection]
    (from, to, passage) = match step.direction {
      :downstream => (link.from, link.to, link.barrier?.downstream)
      :upstream => (link.to, link.from, link.barrier?.upstream)
    }

    expect from == at and to == survey.reaches[step.to].name
    expect is_crossed(passage, decision.level)
    at = to
  }

  expect at == survey.reaches[decision.deciding_reach].name
  expect distances(survey, site, decision.level).get(at) == decision.path.size
}

fn expect_all_objectors_nearest_first(
  survey: Survey,
  plan: Plan,
  proposal: Proposal,
  decision: Decision,
) {
  names = ([decision.deciding_reach] + decision.other_objectors).map(id => survey.reaches[id].name)
  expect names.sorted() == objectors(survey, plan, proposal, decision.level).sorted()
  reached = distances(survey, proposal.reach, decision.level)
  expect names.map(name => reached.get(name) else panic("an objector is reached")).is_sorted()
}

fn expect_screens_are_enough_and_all_needed(
  survey: Survey,
  plan: Plan,
  proposal: Proposal,
  screens: [Step],
) {
  expect model_verdict(screened(survey, screens), plan, proposal) == :allowed
  expect Set.of(screens).size == screens.size
  for left_out in screens {
    rest = screens.filter(step => step != left_out)
    expect model_verdict(screened(survey, rest), plan, proposal) == :conditional
  }
}

fn screened(take survey: Survey, screens: [Step]) -> Survey {
  for step in screens {
    edit barrier = survey.connections[step.connection].barrier else panic("a screen has a barrier")
    match step.direction {
      :upstream => barrier.upstream = :blocked
      :downstream => barrier.downstream = :blocked
    }
  }

  survey
}

test "decisions match the model, and each kind comes up often" {
  var rng = random.new(1), decisions = List<Decision>()
  for _ in 0..2000 { decisions.append(compare_on_random_river(edit rng)) }

  expect Verdict.all.all(verdict => decisions.count(each => each.verdict == verdict) >= 100)
  expect decisions.count(each => each.verdict == :allowed and each.level == :flood) >= 100
  expect decisions.count(each => each.screens.size > 1) >= 50
  expect decisions.count(each => each.breaches.size > 2) >= 50
  expect decisions.count(each => each.other_objectors.size > 1) >= 50
}

// With `stet test --for`, this goes on to rivers that the fixed seed never makes.
test "decisions match the model, from any seed" (seed: u64) {
  var rng = random.new(seed)
  _ = compare_on_random_river(edit rng)
}

test "no two screens are printed alike, whatever their reaches and barriers are called" {
  var rng = random.new(1), numbered = 0, plain = 0
  for _ in 0..500 {
    survey = survey_of_lookalikes(edit rng)
    proposal = Proposal { lot: "lot 1", reach: "site", date: dates[0] }
    river = River.new(survey)
    release = Plan { ..random_plan(edit rng), releases: [proposal] }.resolve(river).release(0)
    decision = decide(river, release)
    whole = describe_decision(river, release, decision)

    screens = whole.lines().filter(line => line.starts_with("  Screen first: "))
    expect Set.of(screens.map(line => copy line)).size == survey.connections.size
    expect whole == expected_report(survey, proposal, decision)
    for limit in 2..=whole.lines().size {
      expect describe_short_decision(river, release, decision, limit)
        == expected_short_report(whole, limit)
    }

    numbered += whole.count("Screen first: connection")
    plain += whole.count("Screen first: from")
  }

  expect numbered >= 500 and plain >= 500
}

// The later survey has its own conditions and barriers, and may move, drop or rename any reach.
test "with any later survey, a release gets its own reach's verdict or none" (seed: u64) {
  var rng = random.new(seed)
  plan = random_plan(edit rng)
  proposal = plan.releases[0]
  first_river = River.new(random_survey(edit rng))
  release = plan.resolve(first_river).release(0)

  var later = random_survey(edit rng)
  later.reaches.swap(release.site, each(0..reach_names.size))
  if each(false, true) {
    later.reaches.truncate(rng.below(reach_names.size))
    later.reaches.push(SurveyedReach { name: "{proposal.reach} lower" })
    later = Survey { ..later, connections: [], populations: [] }
  }

  river = River.new(later)
  if later.reaches.get(release.site)?.name == proposal.reach {
    decision = decide(river, release)
    expect_as_modeled(later, plan, proposal, decision)
    expect describe_decision(river, release, decision) == expected_report(later, proposal, decision)
  } else {
    earlier = decide(first_river, release)
    expect panics(() => _ = decide(river, release))
    expect panics(() => _ = describe_decision(river, release, earlier))
    expect panics(() => _ = describe_short_decision(river, release, earlier, 2))
  }
}
