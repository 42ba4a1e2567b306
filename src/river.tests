const survey = `
  {
    "reaches": [{"name": "Top"}, {"name": "Pool", "conditions": {"sterile_only": true}}],
    "connections": [
      {"from": "Top", "to": "Pool", "barrier": {"name": "Falls", "upstream": "blocked"}}
    ],
    "populations": [{"name": "Natives", "strain": "greenback", "reaches": ["Top"]}]
  }
  `

fn read_with(before: Str, after: Str) -> River { River.from_json(survey.replace(before, after)) }

test "a survey's names become reaches, connections and populations" {
  river = River.from_json(survey)
  natives = Frozen.of(Population { name: "Natives", strain: "greenback" })
  expect river.reaches == [
    Reach { name: "Top", populations: [natives] },
    Reach { name: "Pool", conditions: Conditions { sterile_only: true } },
  ]
  barrier = Barrier { name: "Falls", upstream: :blocked, downstream: :passable }
  expect river.network.connections == [Connection { upstream: 0, downstream: 1, barrier }]
  expect river.find("Pool") == 1
}

test "a population lives once in each reach that it lists" {
  river = read_with(`["Top"]`, `["Top", "Pool", "Top"]`)
  expect river.reaches.map(reach => reach.populations.size) == [1, 1]
}

test "a slip in a name is refused" {
  expect read_with(`"name": "Pool"`, `"name": "Top"`) fails RiverError.duplicate_reach("Top")
  expect read_with(`"from": "Top"`, `"from": "top"`) fails RiverError.unknown_reach("top")
  expect read_with(`"to": "Pool"`, `"to": "Pol"`) fails RiverError.unknown_reach("Pol")
  expect read_with(`"to": "Pool"`, `"to": "Top"`) fails RiverError.flows_into_itself("Top")
  expect read_with(`["Top"]`, `["Top", "Tip"]`) fails RiverError.unknown_reach("Tip")
  expect read_with(`["Top"]`, "[]") fails RiverError.population_has_no_reach("Natives")
}

fn river_of(names: [Name]) -> River {
  reaches = names.map(name => SurveyedReach { name })
  River.new(Survey { reaches, connections: [], populations: [] })
}

test "any blanks before, between or after the same words make a twin" {
  blank = each(" ", "\u{a0}", "\t", "\r", "\n")
  twin = each("{blank}Mill Pool", "Mill{blank}{blank}Pool", "Mill {blank}Pool", "Mill Pool{blank}")
  expect river_of(["Mill Pool", "Lake", twin]) fails RiverError.twin_reaches("Mill Pool", twin)
  expect river_of([twin, "Mill Pool"]) fails RiverError.twin_reaches(twin, "Mill Pool")
}

test "no other difference between names makes a twin" {
  other =
    each("MillPool", "Pool Mill", "Mil lPool", "mill Pool", "Mill\u{c}Pool", "Mill\u{202f}Pool")
  expect river_of(["Mill Pool", other]).find(other) == 1
}

test "a misspelled field or word is refused" {
  word = each("populations", "conditions", "sterile_only", "barrier", "upstream", "blocked")
  expect read_with(word, "x{word}") fails json.Error { .. }
}

test "a field that's given twice is refused" {
  expect read_with("true", `true, "sterile_only": false`) fails json.Error { .. }
}

test "a survey has to list its populations, even if there are none" {
  expect River.from_json(`{"reaches": [], "connections": []}`) fails json.Error { .. }
  expect River.from_json(`{"reaches": [], "connections": [], "populations": []}`).reaches == []
}
