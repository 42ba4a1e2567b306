// The reaches that `waters` lists.
import server/scenarios { CommandResult, run_command }
import ../main { plan_json, rejection, river_json, run_on, with_tool }

test "waters lists what's in reach at each level" with scenarios {
  with_tool(() => {
    expect run_command("waters river Reservoir") == CommandResult {
      stdout: """
        At normal level:
          Reservoir
          Mill Pool, from Reservoir upstream
          Tailwater, from Reservoir downstream past High Dam
          Upper Alder, from Mill Pool upstream
        Only in a flood:
          Spring Creek (Alder cutthroat), from Mill Pool upstream past Mill Weir (flood only)

        """,
    }

    expect run_command("waters river Tailwater").stdout == "At normal level:\n  Tailwater\n"
    expect run_command("waters river Lake") == rejection("river: no reach is named Lake")
  })
}

test "a name can't forge a line of the list of waters" with scenarios {
  with_tool(() => {
    name = each("Mill Pool", "Mill Weir", "Alder cutthroat")
    plain = run_command("waters river Reservoir")
    forged =
      run_on(river_json.replace(name, `x\n  Quarry Pond`), plan_json, "waters river Reservoir")
    expect forged.stdout.lines().size == plain.stdout.lines().size
  })
}
