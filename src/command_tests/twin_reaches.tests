// Reaches whose names have the same words, and those that only look as if they might.
import server/scenarios { CommandResult }
import ../main { plan_json, plan_of_releases, rejection, river_json, run_on, with_tool }

test "a stray space can't hide a population in a twin of its reach" with scenarios {
  with_tool(() => {
    survey = river_json
      .replace(`{"name": "Tailwater"}`, `{"name": "Tailwater"}, {"name": "Spring Creek "}`)
      .replace(`"Spring Creek"]`, `"Spring Creek "]`)
    command = each(
      "check river plan",
      "waters river Reservoir",
      "sites river plan RB-2 2027-04-01 2027-04-30",
    )
    expect run_on(survey, plan_json, command) == rejection(
      `river: the reaches "Spring Creek" and "Spring Creek " have the same words in their names`
    )
  })
}

test "a twin is refused whichever blanks it has, and even if nothing uses it" with scenarios {
  with_tool(() => {
    (twin, word) = each((`Spring\u00a0Creek`, "Creek"), (" Mill  Pool", "Pool"))
    survey = river_json.replace(`"reaches": [` + "\n", `"reaches": [{"name": "` + twin + `"},`)
    result = run_on(survey, plan_json)
    expect result.exit_code == 2 and result.stdout == "" and result.stderr.contains(word)
  })
}

test "names with other words are other reaches, and are printed as written" with scenarios {
  survey = `
    {
      "reaches": [
        {"name": "Trib 1 12"}, {"name": "Trib 11 2"}, {"name": "trib 1 12"}, {"name": "Pond "}
      ],
      "connections": [{"from": "Trib 1 12", "to": "Pond "}],
      "populations": [{"name": "Alder cutthroat", "strain": "cutthroat", "reaches": ["Trib 1 12"]}]
    }
    `

  with_tool(() => {
    plan = plan_of_releases([("RB-2", "Pond "), ("RB-2", "Trib 11 2"), ("RB-2", "trib 1 12")])
    expect run_on(survey, plan) == CommandResult {
      exit_code: 1,
      stdout: """
        REFUSED: RB-2 into Pond  on 2027-04-15
          Deciding reach: Trib 1 12, at normal level
          Path: Pond\u{20}
            upstream to Trib 1 12
          Not met: RB-2 is fertile and not of the native strain (protecting Alder cutthroat)

        ALLOWED: RB-2 into Trib 11 2 on 2027-04-15
          Deciding reach: Trib 11 2, at normal level
          Path: Trib 11 2

        ALLOWED: RB-2 into trib 1 12 on 2027-04-15
          Deciding reach: trib 1 12, at normal level
          Path: trib 1 12

        """,
    }

    expect run_on(survey, plan_of_releases([("RB-2", "Pond")]))
      == rejection("plan: no reach is named Pond")
  })
}
