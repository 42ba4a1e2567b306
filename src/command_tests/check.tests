// The decisions that `check` prints, and its exit code.
import server/scenarios { CommandResult, run_command }
import ../main { plan_json, river_json, run_on, spring_above_weir, with_tool }

const decisions: Str = embed "../../examples/decisions.txt"

test "the example has a release of each kind" with scenarios {
  with_tool(() => {
    expect run_command("check river plan") == CommandResult { exit_code: 1, stdout: decisions }
  })
}

test "the exit code is 0 only if every release is allowed" with scenarios {
  with_tool(() => {
    one_conditional = plan_json.replace(`"lot": "Raceway 4"`, `"lot": "RB-1"`)
    expect run_on(river_json, one_conditional).exit_code == 1
    all_allowed = plan_json.replace(`"fertile"`, `"sterile"`).replace("05-15", "04-30")
    expect run_on(river_json, all_allowed).exit_code == 0
  })
}

test "every breach at the deciding reach is worded, and other objectors are named" with scenarios {
  with_tool(() => {
    strict = `"Upper Alder", "conditions": {"strains": ["brown"], "sterile_only": true}},`
    expect run_on(river_json.replace(`"Upper Alder"},`, strict), plan_json).stdout.ends_with("""
      REFUSED: Raceway 4 into Upper Alder on 2027-05-15
        Deciding reach: Upper Alder, at normal level
        Path: Upper Alder
        Not met: RB-1 isn't of a permitted strain
        Not met: RB-2 isn't of a permitted strain
        Not met: RB-2 isn't sterile
        Also objecting: Reservoir

      """)
  })
}

test "breaches follow the mix's sources, with the reach's own before its population's"
    with scenarios {
  survey = `
    {
      "reaches": [
        {"name": "Pool"},
        {"name": "East", "conditions": {"sterile_only": true}},
        {
          "name": "West",
          "conditions": {"strains": ["brown"], "sterile_only": true, "certificates": ["IPN"]}
        }
      ],
      "connections": [{"from": "West", "to": "Pool"}, {"from": "East", "to": "Pool"}],
      "populations": [{
        "name": "Natives", "strain": "cutthroat", "reaches": ["West"],
        "conditions": {"certificates": ["VHS"]}
      }]
    }
    `

  plan = `
    {
      "lots": [
        {"name": "A", "strain": "rainbow", "fertility": "fertile", "certificates": []},
        {"name": "B", "strain": "brown", "fertility": "sterile", "certificates": [
          {"disease": "IPN", "issued": "2027-01-01", "expires": "2027-12-31"}
        ]}
      ],
      "mixes": [{"name": "Truck", "of": ["B", "A"]}],
      "releases": [{"lot": "Truck", "reach": "Pool", "date": "2027-04-15"}]
    }
    `

  with_tool(() => {
    expect run_on(survey, plan) == CommandResult {
      exit_code: 1,
      stdout: """
        REFUSED: Truck into Pool on 2027-04-15
          Deciding reach: West, at normal level
          Path: Pool
            upstream to West
          Not met: B has no current certificate for VHS (protecting Natives)
          Not met: A isn't of a permitted strain
          Not met: A isn't sterile
          Not met: A has no current certificate for IPN
          Not met: A has no current certificate for VHS (protecting Natives)
          Not met: A is fertile and not of the native strain (protecting Natives)
          Also objecting: East

        """,
    }
  })
}

test "a release is allowed on a certificate's first day, and on its last" with scenarios {
  plan = `
    {
      "lots": [{"name": "A", "strain": "rainbow", "fertility": "fertile", "certificates": [
        {"disease": "IPN", "issued": "2027-04-01", "expires": "2027-04-30"}
      ]}],
      "releases": [
        {"lot": "A", "reach": "Pool", "date": "2027-04-01"},
        {"lot": "A", "reach": "Spring", "date": "2027-04-30"}
      ]
    }
    `

  with_tool(() => {
    expect run_on(spring_above_weir, plan) == CommandResult {
      stdout: """
        ALLOWED: A into Pool on 2027-04-01
          Deciding reach: Spring, in a flood
          Path: Pool
            upstream past Weir (flood only) to Spring

        ALLOWED: A into Spring on 2027-04-30
          Deciding reach: Spring, at normal level
          Path: Spring

        """,
    }
  })
}

test "one fertile lot holds back a mix, wherever it's listed" with scenarios {
  with_tool(() => {
    parts = each(`"RB-2", "RB-1", "RB-1"`, `"RB-1", "RB-2", "RB-1"`, `"RB-1", "RB-1", "RB-2"`)
    plan = plan_json.replace(`"RB-1", "RB-2"`, parts).replace("05-15", "04-15")
    report = run_on(river_json, plan).stdout
    expect report.lines().has("CONDITIONAL: Raceway 4 into Upper Alder on 2027-04-15")
  })
}

test "a name can't forge a line of the report" with scenarios {
  with_tool(() => {
    report = run_on(river_json, plan_json.replace("Raceway 4", `x\nALLOWED: y`)).stdout
    expect report.lines().count(line => line.starts_with("ALLOWED")) == 1
  })
}

test "a line break in a name is printed as a replacement character" with scenarios {
  plan = `
    {
      "lots": [
        {"name": "A\nALLOWED: B", "strain": "rainbow", "fertility": "fertile", "certificates": []}
      ],
      "releases": [{"lot": "A\nALLOWED: B", "reach": "Spring", "date": "2027-04-15"}]
    }
    `

  with_tool(() => {
    expect run_on(spring_above_weir, plan) == CommandResult {
      exit_code: 1,
      stdout: """
        REFUSED: A\u{fffd}ALLOWED: B into Spring on 2027-04-15
          Deciding reach: Spring, at normal level
          Path: Spring
          Not met: A\u{fffd}ALLOWED: B has no current certificate for IPN

        """,
    }
  })
}
