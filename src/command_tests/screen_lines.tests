// The "Screen first" lines of a conditional decision.
import server/scenarios { CommandResult }
import ../main {
  into_lake, leaky_lake, plan_json, plan_of_releases, river_with_low_falls, run_on, with_tool,
}

// A survey whose three reaches are joined by these connections.
fn mill_with(connections: [Str]) -> Text {
  `
    {
      "reaches": [{"name": "Reservoir"}, {"name": "Mill Pool"}, {"name": "Spring Creek"}],
      "connections": [LIST],
      "populations": [{"name": "Alder cutthroat", "strain": "cutthroat", "reaches": ["Spring Creek"]}]
    }
    `.replace("LIST", connections.join(", "))
}

const into_reservoir = plan_of_releases([("RB-2", "Reservoir")])
const mill_race = `{"from": "Mill Pool", "to": "Reservoir"}`

const mill_weir = `
  {"from": "Spring Creek", "to": "Mill Pool", "barrier": {"name": "Mill Weir", "upstream": "flood_only"}}
  `

const mill_decision = """
  CONDITIONAL: RB-2 into Reservoir on 2027-04-15
    Deciding reach: Spring Creek, in a flood
    Path: Reservoir
      upstream to Mill Pool
      upstream past Mill Weir (flood only) to Spring Creek
    Not met: RB-2 is fertile and not of the native strain (protecting Alder cutthroat)

  """

test "every crossing to screen is printed, even one that's off the path" with scenarios {
  with_tool(() => {
    report = run_on(river_with_low_falls, plan_json).stdout
    expect report.split_text("\n\n").get(1) == """
      CONDITIONAL: RB-2 into Reservoir on 2027-04-15
        Deciding reach: Spring Creek, in a flood
        Path: Reservoir
          upstream to Mill Pool
          upstream past Mill Weir (flood only) to Spring Creek
        Not met: RB-2 is fertile and not of the native strain (protecting Alder cutthroat)
        Also objecting: Alder Headwaters
        Screen first: from Mill Pool upstream past Mill Weir (flood only) to Spring Creek
        Screen first: from Upper Alder upstream past Alder Falls (flood only) to Alder Headwaters
      """
  })
}

test "screens go at the edge of the normal waters, and only on the ways to an objector"
    with scenarios {
  with_tool(() => {
    expect run_on(leaky_lake, into_lake) == CommandResult {
      exit_code: 1,
      stdout: """
        CONDITIONAL: A into Lake on 2027-04-15
          Deciding reach: Refuge, in a flood
          Path: Lake
            downstream past Spillway (flood only) to Canal
            downstream past Gate (flood only) to Refuge
          Not met: A isn't of a permitted strain
          Screen first: from Lake downstream past Spillway (flood only) to Canal
          Screen first: from Lake upstream past Culvert (flood only) to Ditch

        """,
    }
  })
}

test "two channels over one weir are told apart by their positions" with scenarios {
  with_tool(() => {
    expect run_on(mill_with([mill_race, mill_weir, mill_weir]), into_reservoir) == CommandResult {
      exit_code: 1,
      stdout: mill_decision + """
          Screen first: connection 2, from Mill Pool upstream past Mill Weir (flood only) to Spring Creek
          Screen first: connection 3, from Mill Pool upstream past Mill Weir (flood only) to Spring Creek

        """,
    }
  })
}

test "only the screens that would read alike have positions, with --lines too" with scenarios {
  with_tool(() => {
    sluice = mill_weir.replace("Mill Weir", "Side Sluice")
    survey = mill_with([mill_weir, mill_race, mill_weir, sluice])
    expect run_on(survey, into_reservoir, "check --lines 2 river plan") == CommandResult {
      exit_code: 1,
      stdout: """
        CONDITIONAL: RB-2 into Reservoir on 2027-04-15
          Deciding reach: Spring Creek, in a flood
          ... and 4 more lines
          Screen first: connection 1, from Mill Pool upstream past Mill Weir (flood only) to Spring Creek
          Screen first: connection 3, from Mill Pool upstream past Mill Weir (flood only) to Spring Creek
          Screen first: from Mill Pool upstream past Side Sluice (flood only) to Spring Creek

        """,
    }
  })
}

test "a screen has no position if the channel beside it needs none" with scenarios {
  with_tool(() => {
    screen = "  Screen first: from Mill Pool upstream past Mill Weir (flood only) to Spring Creek\n"
    survey = mill_with([mill_race, mill_weir.replace("flood_only", "blocked"), mill_weir])
    expect run_on(survey, into_reservoir)
      == CommandResult { exit_code: 1, stdout: mill_decision + screen }
  })
}
