// The reaches that `waters` lists.
import server/scenarios { CommandResult, run_command }
import ../main { plan_json, rejection, river_json, run_on, with_tool }

test "waters lists what's in reach at each level" with scenarios {
  with_tool(() => {
    expect run_command("waters river Reservoir") == CommandResult {
      stdout: """
        At normal level:
          Reservoir
          Mill Pool, from Reservoir upstream
          Tailwater, from Reservoir downstream past High Dam
          Upper Alder, from Mill Pool upstream
        Only in a flood:
          Spring Creek (Alder cutthroat), from Mill Pool upstream past Mill Weir (flood only)

        """,
    }

    expect run_command("waters river Tailwater").stdout == "At normal level:\n  Tailwater\n"
    expect run_command("waters river Lake") == rejection("river: no reach is named Lake")
  })
}

test "waters names each population of a reach, and each barrier that fish pass" with scenarios {
  survey = `
    {
      "reaches": [
        {"name": "Head"}, {"name": "Fork"}, {"name": "Side"}, {"name": "Lake"}, {"name": "Sea"},
        {"name": "Pond"}
      ],
      "connections": [
        {"from": "Head", "to": "Fork", "barrier": {"name": "Falls", "upstream": "blocked"}},
        {"from": "Side", "to": "Fork", "barrier": {"name": "Weir", "upstream": "flood_only"}},
        {"from": "Fork", "to": "Lake", "barrier": {"name": "Old Dam", "upstream": "passable"}},
        {
          "from": "Lake", "to": "Sea",
          "barrier": {"name": "Spillway", "upstream": "blocked", "downstream": "flood_only"}
        }
      ],
      "populations": [
        {"name": "Redband", "strain": "redband", "reaches": ["Fork", "Side"]},
        {"name": "Bull trout", "strain": "bull", "reaches": ["Side", "Head"]}
      ]
    }
    `

  with_tool(() => {
    expect run_on(survey, plan_json, "waters river Lake") == CommandResult {
      stdout: """
        At normal level:
          Lake
          Fork (Redband), from Lake upstream past Old Dam
        Only in a flood:
          Sea, from Lake downstream past Spillway (flood only)
          Side (Redband) (Bull trout), from Fork upstream past Weir (flood only)

        """,
    }
  })
}

test "a name can't forge a line of the list of waters" with scenarios {
  with_tool(() => {
    name = each("Mill Pool", "Mill Weir", "Alder cutthroat")
    plain = run_command("waters river Reservoir")
    forged =
      run_on(river_json.replace(name, `x\n  Quarry Pond`), plan_json, "waters river Reservoir")
    expect forged.stdout.lines().size == plain.stdout.lines().size
  })
}
