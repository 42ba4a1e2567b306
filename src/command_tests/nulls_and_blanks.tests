// Fields that were left unfilled. ../empty_fields.tests tries every field, through the library.
import server/scenarios { CommandResult }
import ../main { rejection, run_on, with_tool }

// Creek flows into Pool, and nothing keeps the fertile rainbows out of either.
const open_creek = `
  {
    "reaches": [{"name": "Pool"}, {"name": "Creek"}],
    "connections": [{"from": "Creek", "to": "Pool"}],
    "populations": []
  }
  `

const rainbows = `
  {
    "lots": [{"name": "RB-1", "strain": "rainbow", "fertility": "fertile", "certificates": []}],
    "releases": [{"lot": "RB-1", "reach": "Pool", "date": "2027-04-15"}]
  }
  `

fn creek_with_strains(strains: Str) -> Text {
  open_creek.replace(`"Creek"}]`, `"Creek", "conditions": {"strains": ` + strains + "}}]")
}

fn creek_with_natives(fields: Str) -> Text {
  open_creek.replace("[]", `[{"name": "Natives", "reaches": ["Creek"], ` + fields + "}]")
}

fn with_barrier(survey: Str, barrier: Str) -> Text {
  survey.replace(`"to": "Pool"`, `"to": "Pool", "barrier": ` + barrier)
}

test "a null list of strains is bad input, in a reach or a population" with scenarios {
  with_tool(() => {
    command = each("check river plan", "waters river Pool")
    expect run_on(creek_with_strains("null"), rainbows, command)
      == rejection(`river: "reaches[1].conditions.strains": is null`)
    survey = creek_with_natives(`"strain": "cutthroat", "conditions": {"strains": null}`)
    expect run_on(survey, rainbows, command)
      == rejection(`river: "populations[0].conditions.strains": is null`)
  })
}

test "no list of strains permits any, and an empty list permits none" with scenarios {
  with_tool(() => {
    expect run_on(open_creek, rainbows).exit_code == 0
    expect run_on(creek_with_strains("[]"), rainbows).stdout.starts_with("REFUSED: RB-1")
  })
}

test "a blank strain isn't native, and isn't permitted" with scenarios {
  with_tool(() => {
    expect run_on(creek_with_natives(`"strain": ""`), rainbows.replace("rainbow", ""))
      == rejection(`river: "populations[0].strain": can't be blank`)
    expect run_on(creek_with_strains(`["rainbow", " "]`), rainbows)
      == rejection(`river: "reaches[1].conditions.strains[1]": can't be blank`)
  })
}

test "a no-break space is blank, so two of them aren't one strain" with scenarios {
  with_tool(() => {
    expect run_on(creek_with_natives(`"strain": "\u00a0"`), rainbows.replace("rainbow", `\u00a0`))
      == rejection(`river: "populations[0].strain": can't be blank`)
  })
}

test "a blank disease is bad input, even in a lot that no release uses" with scenarios {
  with_tool(() => {
    spare = `[]}, {"name": "RB-2", "strain": "rainbow", "fertility": "sterile", "certificates": [`
      + `{"disease": " \t", "issued": "2027-01-01", "expires": "2027-12-31"}]}`
    expect run_on(open_creek, rainbows.replace("[]}", spare))
      == rejection(`plan: "lots[1].certificates[0].disease": can't be blank`)
  })
}

test "a blank name is bad input" with scenarios {
  with_tool(() => {
    expect run_on(open_creek, rainbows.replace("RB-1", ""))
      == rejection(`plan: "lots[0].name": can't be blank`)
    survey = with_barrier(open_creek, `{"name": "", "upstream": "blocked"}`)
    expect run_on(survey, rainbows, each("check river plan", "waters river Pool"))
      == rejection(`river: "connections[0].barrier.name": can't be blank`)
  })
}

test "a null barrier is no barrier, and a strain is never trimmed" with scenarios {
  with_tool(() => {
    survey = with_barrier(creek_with_natives(`"strain": "rainbow"`), "null")
      .replace(`"name": "Pool"`, `"name": "Pool", "conditions": {"sterile_only": false}`)
    padded = `{"name": "RB-2", "strain": "rainbow ", "fertility": "fertile", "certificates": []}`
    plan = rainbows
      .replace("[]}", "[]}, " + padded)
      .replace(`15"}`, `15"}, {"lot": "RB-2", "reach": "Pool", "date": "2027-04-15"}`)
    expect run_on(survey, plan) == CommandResult {
      exit_code: 1,
      stdout: """
        ALLOWED: RB-1 into Pool on 2027-04-15
          Deciding reach: Creek, at normal level
          Path: Pool
            upstream to Creek

        REFUSED: RB-2 into Pool on 2027-04-15
          Deciding reach: Creek, at normal level
          Path: Pool
            upstream to Creek
          Not met: RB-2 is fertile and not of the native strain (protecting Natives)

        """,
    }
  })
}
