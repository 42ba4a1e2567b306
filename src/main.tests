// Runs the real main on a simulated machine. Help and lost output are tested here. Each other
// subject has its own file in command_tests/, and those share these helpers.
import clearance { Proposal, Source }
import json
import tasks
import server/scenarios { CommandResult, run_command, start_command, write_file }
import ./samples { day, fish, healthy_fish }

pub const river_json: Str = embed "../examples/river.json"
pub const plan_json: Str = embed "../examples/plan.json"

// The example, except that a flood also lets fish past Alder Falls.
pub const river_with_low_falls =
  river_json.replace(`Falls", "upstream": "blocked"`, `Falls", "upstream": "flood_only"`)

// Spring requires a certificate for IPN, and only a flood lets fish into it from Pool.
pub const spring_above_weir = `
  {
    "reaches": [{"name": "Pool"}, {"name": "Spring", "conditions": {"certificates": ["IPN"]}}],
    "connections": [
      {"from": "Spring", "to": "Pool", "barrier": {"name": "Weir", "upstream": "flood_only"}}
    ],
    "populations": []
  }
  `

// A flood opens three ways out of Lake. Two of them lead on to Refuge, which is closed to all fish.
pub const leaky_lake = `
  {
    "reaches": [
      {"name": "Lake"}, {"name": "Canal"}, {"name": "Meadow"}, {"name": "Ditch"},
      {"name": "Refuge", "conditions": {"strains": []}}
    ],
    "connections": [
      {
        "from": "Lake", "to": "Canal",
        "barrier": {"name": "Spillway", "upstream": "blocked", "downstream": "flood_only"}
      },
      {
        "from": "Canal", "to": "Refuge",
        "barrier": {"name": "Gate", "upstream": "blocked", "downstream": "flood_only"}
      },
      {
        "from": "Lake", "to": "Meadow",
        "barrier": {"name": "Bank", "upstream": "blocked", "downstream": "flood_only"}
      },
      {"from": "Ditch", "to": "Lake", "barrier": {"name": "Culvert", "upstream": "flood_only"}},
      {"from": "Ditch", "to": "Refuge"}
    ],
    "populations": []
  }
  `

pub const into_lake = `
  {
    "lots": [{"name": "A", "strain": "rainbow", "fertility": "sterile", "certificates": []}],
    "releases": [{"lot": "A", "reach": "Lake", "date": "2027-04-15"}]
  }
  `

// A plan with a release for each (lot, reach). RB-1 is sterile and certified, and RB-2 is neither.
pub fn plan_of_releases(releases: [(Str, Str)]) -> Text {
  json.encode(Plan {
    lots: [healthy_fish("RB-1"), Source { ..fish("rainbow", :fertile), name: "RB-2" }],
    releases: releases.map(((lot, reach)) => Proposal { lot, reach, date: day("2027-04-15") }),
  })
}

// The machine has the example's files, named river and plan.
pub fn with_tool(scene: fn()) {
  scenarios.run(main, autostart: false, files: [("river", river_json), ("plan", plan_json)], scene)
}

// The machine has no files, and the tool is stopped if it goes past the limits.
pub fn with_limited_tool(limits: tasks.Limits, scene: fn()) {
  scenarios.run(() => tasks.isolated(limits, f: main), autostart: false, scene)
}

// Replaces both files, and then runs the command.
pub fn run_on(survey: Str, plan: Str, command: Str = "check river plan") -> CommandResult {
  write_file("river", survey)
  write_file("plan", plan)
  run_command(command)
}

pub fn rejection(message: Str) -> CommandResult {
  CommandResult { exit_code: 2, stderr: "clearance: {message}\n" }
}

test "help is printed in full" with scenarios {
  with_tool(() => {
    expect run_command("check --help") == CommandResult {
      stdout: """
        usage: clearance check [options] RIVER PLAN
        decide each release in a plan
          --lines N  print each decision's screens and first N lines (2 to 1000) (can be repeated)
          -h, --help

        """,
    }
  })
}

test "output that's lost ends the tool with 3" with scenarios {
  with_tool(() => {
    process = start_command(
      each(
        "check river plan",
        "check river plan --lines 2",
        "waters river Reservoir",
        "sites river plan RB-2 2027-04-01 2027-05-31",
        "--help",
        "-h",
        "help",
        "help check",
        "check --help",
        "waters -h",
      )
    )

    process.close_output()
    expect process.wait_for_exit(1m) == 3
  })
}
