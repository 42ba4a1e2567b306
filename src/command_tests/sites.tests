// The periods that `sites` lists, and the input that it refuses.
import clearance { Plan, Source }
import json
import server/scenarios { CommandResult, run_command }
import ../main { plan_json, rejection, river_json, run_on, with_tool }
import ../samples { certified, fish }

// A plan with no releases, whose lot A has a certificate for each (disease, issued, expires).
fn plan_of_one_lot(held: [(Str, Str, Str)]) -> Text {
  var source = Source { ..fish("rainbow", :sterile), name: "A" }
  for (disease, issued, expires) in held { source = certified(source, disease, issued, expires) }
  json.encode(Plan { lots: [source], releases: [] })
}

const pond = `
  {
    "reaches": [{"name": "Pond", "conditions": {"certificates": ["IPN"]}}],
    "connections": [],
    "populations": []
  }
  `

const certified_for_good = plan_of_one_lot([("IPN", "2027-01-01", "9999-12-31")])

test "sites lists the periods of every reach" with scenarios {
  with_tool(() => {
    expect run_command("sites river plan RB-2 2027-04-01 2027-05-31") == CommandResult {
      stdout: """
        REFUSED: RB-2 into Alder Headwaters from 2027-04-01 through 2027-05-31
          Deciding reach: Alder Headwaters, at normal level
        CONDITIONAL: RB-2 into Upper Alder from 2027-04-01 through 2027-04-30
          Deciding reach: Spring Creek, in a flood
        REFUSED: RB-2 into Upper Alder from 2027-05-01 through 2027-05-31
          Deciding reach: Reservoir, at normal level
        REFUSED: RB-2 into Spring Creek from 2027-04-01 through 2027-05-31
          Deciding reach: Spring Creek, at normal level
        CONDITIONAL: RB-2 into Mill Pool from 2027-04-01 through 2027-04-30
          Deciding reach: Spring Creek, in a flood
        REFUSED: RB-2 into Mill Pool from 2027-05-01 through 2027-05-31
          Deciding reach: Reservoir, at normal level
        CONDITIONAL: RB-2 into Reservoir from 2027-04-01 through 2027-04-30
          Deciding reach: Spring Creek, in a flood
        REFUSED: RB-2 into Reservoir from 2027-05-01 through 2027-05-31
          Deciding reach: Reservoir, at normal level
        ALLOWED: RB-2 into Tailwater from 2027-04-01 through 2027-05-31
        ALLOWED: RB-2 into Quarry Pond from 2027-04-01 through 2027-05-31
        Reaches allowed on at least one day: 2 of 7

        """,
    }
  })
}

test "a renewal on the next day leaves no break, but a missed leap day does" with scenarios {
  survey = `
    {
      "reaches": [
        {"name": "Top"}, {"name": "Lake", "conditions": {"certificates": ["IPN"]}}, {"name": "Outlet"}
      ],
      "connections": [
        {"from": "Top", "to": "Lake", "barrier": {"name": "Falls", "upstream": "blocked"}},
        {"from": "Lake", "to": "Outlet", "barrier": {"name": "Dam", "upstream": "blocked"}}
      ],
      "populations": []
    }
    `

  plan = plan_of_one_lot([
    ("IPN", "2028-02-01", "2028-02-28"),
    ("IPN", "2027-06-01", "2028-01-31"),
    ("IPN", "2028-03-01", "2028-12-31"),
    ("BKD", "2028-01-20", "2028-02-10"),
  ])

  with_tool(() => {
    expect run_on(survey, plan, "sites river plan A 2028-01-15 2028-03-15") == CommandResult {
      stdout: """
        ALLOWED: A into Top from 2028-01-15 through 2028-02-28
        REFUSED: A into Top from 2028-02-29 through 2028-02-29
          Deciding reach: Lake, at normal level
          To clear: certify A for IPN
        ALLOWED: A into Top from 2028-03-01 through 2028-03-15
        ALLOWED: A into Lake from 2028-01-15 through 2028-02-28
        REFUSED: A into Lake from 2028-02-29 through 2028-02-29
          Deciding reach: Lake, at normal level
          To clear: certify A for IPN
        ALLOWED: A into Lake from 2028-03-01 through 2028-03-15
        ALLOWED: A into Outlet from 2028-01-15 through 2028-03-15
        Reaches allowed on at least one day: 3 of 3

        """,
    }
  })
}

test "what's to clear follows the plan's lots and the diseases' bytes, and counts floods"
    with scenarios {
  survey = `
    {
      "reaches": [
        {"name": "Pool", "conditions": {"certificates": ["whirling disease", "IPN"]}},
        {"name": "Creek"}
      ],
      "connections": [
        {"from": "Creek", "to": "Pool", "barrier": {"name": "Weir", "upstream": "flood_only"}}
      ],
      "populations": [{
        "name": "Creek cutthroat", "strain": "cutthroat", "reaches": ["Creek"],
        "conditions": {"certificates": ["IPN", "VHS", "furunculosis"]}
      }]
    }
    `

  plan = `
    {
      "lots": [
        {"name": "Z", "strain": "rainbow", "fertility": "sterile", "certificates": [
          {"disease": "IPN", "issued": "2027-01-01", "expires": "2027-12-31"},
          {"disease": "furunculosis", "issued": "2027-01-01", "expires": "2027-12-31"},
          {"disease": "whirling disease", "issued": "2027-04-10", "expires": "2027-12-31"}
        ]},
        {"name": "B", "strain": "cutthroat", "fertility": "fertile", "certificates": [
          {"disease": "whirling disease", "issued": "2027-01-01", "expires": "2027-12-31"},
          {"disease": "IPN", "issued": "2027-04-20", "expires": "2027-12-31"}
        ]}
      ],
      "mixes": [{"name": "Truck", "of": ["B", "Pen"]}, {"name": "Pen", "of": ["B", "Z"]}],
      "releases": []
    }
    `

  with_tool(() => {
    expect run_on(survey, plan, "sites river plan Truck 2027-04-01 2027-04-30") == CommandResult {
      exit_code: 1,
      stdout: """
        REFUSED: Truck into Pool from 2027-04-01 through 2027-04-09
          Deciding reach: Pool, at normal level
          To clear: certify Z for VHS
          To clear: certify Z for whirling disease
          To clear: certify B for IPN
          To clear: certify B for VHS
          To clear: certify B for furunculosis
        REFUSED: Truck into Pool from 2027-04-10 through 2027-04-19
          Deciding reach: Pool, at normal level
          To clear: certify Z for VHS
          To clear: certify B for IPN
          To clear: certify B for VHS
          To clear: certify B for furunculosis
        CONDITIONAL: Truck into Pool from 2027-04-20 through 2027-04-30
          Deciding reach: Creek, in a flood
          To clear: certify Z for VHS
          To clear: certify B for VHS
          To clear: certify B for furunculosis
        REFUSED: Truck into Creek from 2027-04-01 through 2027-04-09
          Deciding reach: Creek, at normal level
          To clear: certify Z for VHS
          To clear: certify Z for whirling disease
          To clear: certify B for IPN
          To clear: certify B for VHS
          To clear: certify B for furunculosis
        REFUSED: Truck into Creek from 2027-04-10 through 2027-04-19
          Deciding reach: Creek, at normal level
          To clear: certify Z for VHS
          To clear: certify B for IPN
          To clear: certify B for VHS
          To clear: certify B for furunculosis
        REFUSED: Truck into Creek from 2027-04-20 through 2027-04-30
          Deciding reach: Creek, at normal level
          To clear: certify Z for VHS
          To clear: certify B for VHS
          To clear: certify B for furunculosis
        Reaches allowed on at least one day: 0 of 2

        """,
    }
  })
}

test "a new deciding reach starts a period, and a water that's closed leaves nothing to clear"
    with scenarios {
  survey = `
    {
      "reaches": [
        {"name": "West", "conditions": {"certificates": ["BKD"]}},
        {"name": "East", "conditions": {"certificates": ["IPN"]}},
        {"name": "Fork"},
        {"name": "Refuge", "conditions": {"strains": []}}
      ],
      "connections": [
        {"from": "Fork", "to": "East", "barrier": {"name": "East Drop", "upstream": "blocked"}},
        {"from": "Fork", "to": "West", "barrier": {"name": "West Drop", "upstream": "blocked"}},
        {"from": "Refuge", "to": "West", "barrier": {"name": "Sill", "upstream": "flood_only"}}
      ],
      "populations": []
    }
    `

  plan = plan_of_one_lot([("IPN", "2027-06-11", "2027-12-31"), ("BKD", "2027-06-21", "2027-12-31")])
    .replace("rainbow", "brown")
    .replace(`"releases":[]`, `"releases":[{"lot": "A", "reach": "East", "date": "2027-01-01"}]`)
  expect plan.contains("East")

  with_tool(() => {
    expect run_on(survey, plan, "sites river plan A 2027-06-01 2027-06-30") == CommandResult {
      stdout: """
        REFUSED: A into West from 2027-06-01 through 2027-06-20
          Deciding reach: West, at normal level
        CONDITIONAL: A into West from 2027-06-21 through 2027-06-30
          Deciding reach: Refuge, in a flood
        REFUSED: A into East from 2027-06-01 through 2027-06-10
          Deciding reach: East, at normal level
          To clear: certify A for IPN
        ALLOWED: A into East from 2027-06-11 through 2027-06-30
        REFUSED: A into Fork from 2027-06-01 through 2027-06-10
          Deciding reach: East, at normal level
        REFUSED: A into Fork from 2027-06-11 through 2027-06-20
          Deciding reach: West, at normal level
        CONDITIONAL: A into Fork from 2027-06-21 through 2027-06-30
          Deciding reach: Refuge, in a flood
        REFUSED: A into Refuge from 2027-06-01 through 2027-06-30
          Deciding reach: Refuge, at normal level
        Reaches allowed on at least one day: 1 of 4

        """,
    }
  })
}

test "a window can be thousands of years long" with scenarios {
  with_tool(() => {
    expect run_on(pond, certified_for_good, "sites river plan A 0001-01-01 9999-12-31")
      == CommandResult {
        stdout: """
          REFUSED: A into Pond from 0001-01-01 through 2026-12-31
            Deciding reach: Pond, at normal level
            To clear: certify A for IPN
          ALLOWED: A into Pond from 2027-01-01 through 9999-12-31
          Reaches allowed on at least one day: 1 of 1

          """,
      }
  })
}

test "a river with no reaches has no site that's allowed" with scenarios {
  with_tool(() => {
    survey = `{"reaches": [], "connections": [], "populations": []}`
    expect run_on(survey, certified_for_good, "sites river plan A 2027-04-01 2027-04-01")
      == CommandResult { exit_code: 1, stdout: "Reaches allowed on at least one day: 0 of 0\n" }
  })
}

test "a name can't forge a line of the list of sites" with scenarios {
  with_tool(() => {
    name = each("Pond", "IPN", "A")
    forged = `"x\nALLOWED:"`
    lot = if name == "A" { "x\nALLOWED:" } else { "A" }
    report = run_on(
      pond.replace("\"{name}\"", forged),
      certified_for_good.replace("\"{name}\"", forged),
      "sites river plan '{lot}' 2026-12-31 2026-12-31",
    )

    expect report.exit_code == 1 and report.stdout.lines().size == 4
  })
}

test "sites refuses an unknown lot, an impossible date and a window that runs backward"
    with scenarios {
  with_tool(() => {
    expect run_on(pond, certified_for_good, "sites river plan A 2027-05-01 2027-04-30")
      == rejection("the last day, 2027-04-30, is before the first, 2027-05-01")
    expect run_command("sites river plan RB-9 2027-05-01 2027-05-01")
      == rejection("plan: no lot is named RB-9")
    for days in ["2027-02-29 2027-05-01", "2027-04-01 2027-04-31", "2027-04-01"] {
      expect run_command("sites river plan A {days}")
        is CommandResult { exit_code: 2, stdout: "", .. }
    }
  })
}

test "sites refuses the files as check does, even for a slip in a release" with scenarios {
  with_tool(() => {
    (before, after) = each(
      (`"lot": "Raceway 4"`, `"lot": "Raceway 5"`),
      (`"reach": "Reservoir"`, `"reach": "Lake"`),
      ("2027-05-15", "2027-02-30"),
      (`["RB-1", "RB-2"]`, `["Raceway 4"]`),
      (`"to": "Reservoir"`, `"to": "Lake"`),
    )

    checked = run_on(river_json.replace(before, after), plan_json.replace(before, after))
    expect checked.exit_code == 2
    expect run_command("sites river plan RB-1 2027-04-01 2027-04-30") == checked
  })
}
