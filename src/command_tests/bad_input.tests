// Slips in the files, and the message that each one gets.
import server/scenarios { run_command, write_file }
import ../main {
  plan_json, plan_of_releases, rejection, river_json, run_on, spring_above_weir, with_tool,
}

test "bad input decides nothing, and the message names the file" with scenarios {
  with_tool(() => {
    expect run_command("check river x") == rejection("x: no such file or folder")

    write_file("edited", river_json.replace(`"to": "Reservoir"`, `"to": "Lake"`))
    expect run_command("check edited plan") == rejection("edited: no reach is named Lake")

    write_file("edited", plan_json.replace(`"lot": "Raceway 4"`, `"lot": "Raceway 5"`))
    expect run_command("check river edited") == rejection(`edited: no lot is named "Raceway 5"`)

    write_file("edited", river_json.replace("downstream", "down_stream"))
    expect run_command("check edited plan") == rejection(
      `edited: "connections[5].barrier": line 28: down_stream isn't allowed here. `
        + "Did you mean downstream?"
    )
    expect run_command("check river").exit_code == 2
  })
}

test "each slip in the files has its own message" with scenarios {
  with_tool(() => {
    expect run_on(river_json.replace(`"name": "Tailwater"`, `"name": "Reservoir"`), plan_json)
      == rejection("river: two reaches are named Reservoir")
    expect run_on(river_json.replace(`"to": "Tailwater"`, `"to": "Reservoir"`), plan_json)
      == rejection("river: the reach Reservoir is connected to itself")
    expect run_on(river_json.replace(`["Alder Headwaters", "Spring Creek"]`, "[]"), plan_json)
      == rejection(`river: the population "Alder cutthroat" has no reaches`)
    expect run_on(river_json, plan_json.replace(`"name": "RB-2"`, `"name": "RB-1"`))
      == rejection("plan: two lots are named RB-1")
    expect run_on(river_json, plan_json.replace(`["RB-1", "RB-2"]`, "[]"))
      == rejection(`plan: the mix "Raceway 4" has no sources`)
    expect run_on(river_json, plan_json.replace(`["RB-1", "RB-2"]`, `["RB-1", "Raceway 4"]`))
      == rejection(`plan: the mix "Raceway 4" contains itself`)
  })
}

test "two mixes that contain each other are bad input, even if neither is released" with scenarios {
  plan = `
    {
      "lots": [{"name": "A", "strain": "rainbow", "fertility": "fertile", "certificates": [
        {"disease": "IPN", "issued": "2027-04-01", "expires": "2027-04-30"}
      ]}],
      "mixes": [{"name": "Pen", "of": ["A", "Truck"]}, {"name": "Truck", "of": ["Pen"]}],
      "releases": [{"lot": "A", "reach": "Pool", "date": "2027-04-15"}]
    }
    `

  with_tool(() => {
    expect run_on(spring_above_weir, plan) == rejection("plan: the mix Pen contains itself")
  })
}

test "a misspelled condition is bad input, and doesn't open the reach" with scenarios {
  survey = spring_above_weir.replace("certificates", "certificats")
  with_tool(() => {
    expect run_on(survey, plan_of_releases([("RB-2", "Spring")])) == rejection(
      `river: "reaches[1].conditions": line 2: certificats isn't allowed here. `
        + "Did you mean certificates?"
    )
  })
}

test "a plan with no releases is bad input" with scenarios {
  with_tool(() => {
    expect run_on(river_json, each(plan_of_releases([]), `{"lots": [], "releases": []}`))
      == rejection("plan: the plan has no releases")
  })
}
