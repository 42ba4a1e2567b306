import ./conditions { Conditions }
import ./decisions { decide }
import ./river { RiverError, Survey, SurveyedReach }
import ./samples { day, panics }

const plan = `
  {
    "lots": [
      {"name": "A", "strain": "rainbow", "fertility": "sterile", "certificates": []},
      {
        "name": "B", "strain": "brown", "fertility": "fertile",
        "certificates": [{"disease": "IPN", "issued": "2027-01-01", "expires": "2027-06-30"}]
      }
    ],
    "mixes": [{"name": "Outer", "of": ["A", "Inner"]}, {"name": "Inner", "of": ["B"]}],
    "releases": [{"lot": "Outer", "reach": "Lake", "date": "2027-04-15"}]
  }
  `

fn schedule_of(text: Str) -> Schedule {
  survey = `{"reaches": [{"name": "Top"}, {"name": "Lake"}], "connections": [], "populations": []}`
  Plan.from_json(text).resolve(River.from_json(survey))
}

fn resolve(text: Str) -> List<Release> {
  schedule = schedule_of(text)
  List.filled_by(schedule.size(), index => schedule.release(index))
}

fn resolve_with(before: Str, after: Str) -> List<Release> { resolve(plan.replace(before, after)) }

test "a mix has the sources of a mix that's listed after it" {
  [release] = resolve(plan) else panic("the plan has one release")
  expect release.lot.name == "Outer" and release.site == 1 and release.date == day("2027-04-15")
  expect release.lot.sources.map(source => source.name) == ["A", "B"]
}

test "a lot that's asked for by name has its sources in the order of the plan's lots" {
  schedule = schedule_of(plan.replace(`["A", "Inner"]`, `["Inner", "B", "A"]`))
  expect schedule.lot("Outer").sources.map(source => source.name) == ["A", "B"]
  expect schedule.lot("Inner").sources.map(source => source.name) == ["B"]
  expect schedule.lot("A").sources.map(source => source.name) == ["A"]
  expect schedule.lot("Inner").name == "Inner"
  expect schedule.lot("C") fails PlanError.unknown_lot("C")

  // A release keeps the order of the mix, which its "Not met" lines follow.
  expect schedule.release(0).lot.sources.map(source => source.name) == ["B", "A"]
}

test "a plan with no releases gives an empty schedule" {
  expect resolve_with(`{"lot": "Outer", "reach": "Lake", "date": "2027-04-15"}`, "") == []
}

test "a slip in a name is refused" {
  expect resolve_with(`"name": "B"`, `"name": "A"`) fails PlanError.duplicate_lot("A")
  expect resolve_with(`"name": "Inner"`, `"name": "B"`) fails PlanError.duplicate_lot("B")
  expect resolve_with(`["B"]`, `["B", "C"]`) fails PlanError.unknown_lot("C")
  expect resolve_with(`"lot": "Outer"`, `"lot": "Out"`) fails PlanError.unknown_lot("Out")
  expect resolve_with("Lake", "Loch") fails RiverError.unknown_reach("Loch")
}

test "a mix can't be empty, or contain itself" {
  expect resolve_with(`["B"]`, "[]") fails PlanError.empty_mix("Inner")
  expect resolve_with(`["B"]`, `["B", "Inner"]`) fails PlanError.mix_contains_itself("Inner")
  expect resolve_with(`["B"]`, `["Outer"]`) fails PlanError.mix_contains_itself(_)
}

fn is_part_of(mixes: [Mix], inner: Str, outer: Str, depth: Int) -> Bool {
  depth > 0 and mixes.any(mix => {
    mix.name == outer
      and mix.of.any(part => part == inner or is_part_of(mixes, inner, part, depth - 1))
  })
}

test "of all plans with three mixes, just those with a mix that contains itself are refused" {
  names: List<Name> = ["X", "Y", "Z"]
  mixes = names.map(name => Mix { name, of: names.filter(_ => each(true, false)) + ["A"] })
  text = json.encode(Plan { ..Plan.from_json(plan), mixes, releases: [] })

  on_cycle = names.filter(name => is_part_of(mixes, name, name, names.size))
  _ = resolve(text) catch PlanError.mix_contains_itself(name) {
    expect on_cycle.has(name)
    return
  }

  expect on_cycle == []
}

test "a slip in a mix is refused, even if no release uses the mix" {
  unused = `"mixes": [{"name": "Spare", "of": ["A", "B", "C"]}, `
  expect resolve_with(`"mixes": [`, unused) fails PlanError.unknown_lot("C")
}

test "a field that the plan doesn't have is refused, at any depth" {
  field = each(`"lots"`, `"strain"`, `"disease"`, `"of"`, `"reach"`)
  expect resolve_with(field, `"note": 1, ` + field) fails json.Error { .. }
}

test "a lot has to say whether it's fertile" {
  expect resolve_with(`"fertility": "sterile",`, "") fails json.Error { .. }
}

test "an impossible date or certificate is refused" {
  expect resolve_with("2027-04-15", "2027-02-30") fails json.Error { .. }
  expect resolve_with("2027-06-30", "2026-12-31") fails json.Error { .. }
}

test "a release gets no verdict from a survey that lists its reach somewhere else" {
  sanctuary = SurveyedReach { name: "Sanctuary", conditions: Conditions { strains: [] } }
  pond = SurveyedReach { name: "Pond" }
  survey = Survey { reaches: [sanctuary, pond], connections: [], populations: [] }
  river = River.new(survey)
  release = Plan.from_json(plan.replace("Lake", "Sanctuary")).resolve(river).release(0)
  expect decide(river, release).verdict == :refused

  reordered = River.new(Survey { ..survey, reaches: [pond, sanctuary] })
  expect panics(() => _ = decide(reordered, release))
}
