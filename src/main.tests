// These tests run the real main on a simulated machine.
import clearance { Mix, Proposal, Source, describe_sites }
import json
import random
import tasks
import server/scenarios { CommandResult, run_command, start_command, write_file }
import ./samples { certified, day, fish, healthy_fish }

const river_json: Str = embed "../examples/river.json"
const plan_json: Str = embed "../examples/plan.json"
const decisions: Str = embed "../examples/decisions.txt"

// The example, except that a flood also lets fish past Alder Falls.
const river_with_low_falls =
  river_json.replace(`Falls", "upstream": "blocked"`, `Falls", "upstream": "flood_only"`)

fn with_tool(scene: fn()) {
  scenarios.run(main, autostart: false, files: [("river", river_json), ("plan", plan_json)], scene)
}

// Replaces both files, and then runs the command.
fn run_on(survey: Str, plan: Str, command: Str = "check river plan") -> CommandResult {
  write_file("river", survey)
  write_file("plan", plan)
  run_command(command)
}

fn rejection(message: Str) -> CommandResult {
  CommandResult { exit_code: 2, stderr: "clearance: {message}\n" }
}

test "the example has a release of each kind" with scenarios {
  with_tool(() => {
    expect run_command("check river plan") == CommandResult { exit_code: 1, stdout: decisions }
  })
}

test "the exit code is 0 only if every release is allowed" with scenarios {
  with_tool(() => {
    one_conditional = plan_json.replace(`"lot": "Raceway 4"`, `"lot": "RB-1"`)
    expect run_on(river_json, one_conditional).exit_code == 1
    all_allowed = plan_json.replace(`"fertile"`, `"sterile"`).replace("05-15", "04-30")
    expect run_on(river_json, all_allowed).exit_code == 0
  })
}

test "every breach at the deciding reach is worded, and other objectors are named" with scenarios {
  with_tool(() => {
    strict = `"Upper Alder", "conditions": {"strains": ["brown"], "sterile_only": true}},`
    expect run_on(river_json.replace(`"Upper Alder"},`, strict), plan_json).stdout.ends_with("""
      REFUSED: Raceway 4 into Upper Alder on 2027-05-15
        Deciding reach: Upper Alder, at normal level
        Path: Upper Alder
        Not met: RB-1 isn't of a permitted strain
        Not met: RB-2 isn't of a permitted strain
        Not met: RB-2 isn't sterile
        Also objecting: Reservoir

      """)
  })
}

test "one fertile lot holds back a mix, wherever it's listed" with scenarios {
  with_tool(() => {
    parts = each(`"RB-2", "RB-1", "RB-1"`, `"RB-1", "RB-2", "RB-1"`, `"RB-1", "RB-1", "RB-2"`)
    plan = plan_json.replace(`"RB-1", "RB-2"`, parts).replace("05-15", "04-15")
    report = run_on(river_json, plan).stdout
    expect report.lines().has("CONDITIONAL: Raceway 4 into Upper Alder on 2027-04-15")
  })
}

test "every crossing to screen is printed, even one that's off the path" with scenarios {
  with_tool(() => {
    report = run_on(river_with_low_falls, plan_json).stdout
    expect report.split_text("\n\n").get(1) == """
      CONDITIONAL: RB-2 into Reservoir on 2027-04-15
        Deciding reach: Spring Creek, in a flood
        Path: Reservoir
          upstream to Mill Pool
          upstream past Mill Weir (flood only) to Spring Creek
        Not met: RB-2 is fertile and not of the native strain (protecting Alder cutthroat)
        Also objecting: Alder Headwaters
        Screen first: from Mill Pool upstream past Mill Weir (flood only) to Spring Creek
        Screen first: from Upper Alder upstream past Alder Falls (flood only) to Alder Headwaters
      """
  })
}

test "a name can't forge a line of the report" with scenarios {
  with_tool(() => {
    report = run_on(river_json, plan_json.replace("Raceway 4", `x\nALLOWED: y`)).stdout
    expect report.lines().count(line => line.starts_with("ALLOWED")) == 1
  })
}

test "a name can't forge a line of the list of waters" with scenarios {
  with_tool(() => {
    name = each("Mill Pool", "Mill Weir", "Alder cutthroat")
    plain = run_command("waters river Reservoir")
    forged =
      run_on(river_json.replace(name, `x\n  Quarry Pond`), plan_json, "waters river Reservoir")
    expect forged.stdout.lines().size == plain.stdout.lines().size
  })
}

test "bad input decides nothing, and the message names the file" with scenarios {
  with_tool(() => {
    expect run_command("check river x") == rejection("x: no such file or folder")

    write_file("edited", river_json.replace(`"to": "Reservoir"`, `"to": "Lake"`))
    expect run_command("check edited plan") == rejection("edited: no reach is named Lake")

    write_file("edited", plan_json.replace(`"lot": "Raceway 4"`, `"lot": "Raceway 5"`))
    expect run_command("check river edited") == rejection(`edited: no lot is named "Raceway 5"`)

    write_file("edited", river_json.replace("downstream", "down_stream"))
    expect run_command("check edited plan") == rejection(
      `edited: "connections[5].barrier": line 28: down_stream isn't allowed here. `
        + "Did you mean downstream?"
    )
    expect run_command("check river").exit_code == 2
  })
}

test "each slip in the files has its own message" with scenarios {
  with_tool(() => {
    expect run_on(river_json.replace(`"name": "Tailwater"`, `"name": "Reservoir"`), plan_json)
      == rejection("river: two reaches are named Reservoir")
    expect run_on(river_json.replace(`"to": "Tailwater"`, `"to": "Reservoir"`), plan_json)
      == rejection("river: the reach Reservoir is connected to itself")
    expect run_on(river_json.replace(`["Alder Headwaters", "Spring Creek"]`, "[]"), plan_json)
      == rejection(`river: the population "Alder cutthroat" has no reaches`)
    expect run_on(river_json, plan_json.replace(`"name": "RB-2"`, `"name": "RB-1"`))
      == rejection("plan: two lots are named RB-1")
    expect run_on(river_json, plan_json.replace(`["RB-1", "RB-2"]`, "[]"))
      == rejection(`plan: the mix "Raceway 4" has no sources`)
    expect run_on(river_json, plan_json.replace(`["RB-1", "RB-2"]`, `["RB-1", "Raceway 4"]`))
      == rejection(`plan: the mix "Raceway 4" contains itself`)
  })
}

// Creek flows into Pool, and nothing keeps the fertile rainbows out of either.
const open_creek = `
  {
    "reaches": [{"name": "Pool"}, {"name": "Creek"}],
    "connections": [{"from": "Creek", "to": "Pool"}],
    "populations": []
  }
  `

const rainbows = `
  {
    "lots": [{"name": "RB-1", "strain": "rainbow", "fertility": "fertile", "certificates": []}],
    "releases": [{"lot": "RB-1", "reach": "Pool", "date": "2027-04-15"}]
  }
  `

fn creek_with_strains(strains: Str) -> Text {
  open_creek.replace(`"Creek"}]`, `"Creek", "conditions": {"strains": ` + strains + "}}]")
}

fn creek_with_natives(fields: Str) -> Text {
  open_creek.replace("[]", `[{"name": "Natives", "reaches": ["Creek"], ` + fields + "}]")
}

test "a null list of strains is bad input, in a reach or a population" with scenarios {
  with_tool(() => {
    command = each("check river plan", "waters river Pool")
    expect run_on(creek_with_strains("null"), rainbows, command)
      == rejection(`river: "reaches[1].conditions.strains": is null`)
    survey = creek_with_natives(`"strain": "cutthroat", "conditions": {"strains": null}`)
    expect run_on(survey, rainbows, command)
      == rejection(`river: "populations[0].conditions.strains": is null`)
  })
}

test "no list of strains permits any, and an empty list permits none" with scenarios {
  with_tool(() => {
    expect run_on(open_creek, rainbows).exit_code == 0
    expect run_on(creek_with_strains("[]"), rainbows).stdout.starts_with("REFUSED: RB-1")
  })
}

test "a blank strain isn't native, and isn't permitted" with scenarios {
  with_tool(() => {
    expect run_on(creek_with_natives(`"strain": ""`), rainbows.replace("rainbow", ""))
      == rejection(`river: "populations[0].strain": can't be blank`)
    expect run_on(creek_with_strains(`["rainbow", " "]`), rainbows)
      == rejection(`river: "reaches[1].conditions.strains[1]": can't be blank`)
  })
}

test "a no-break space is blank, so two of them aren't one strain" with scenarios {
  with_tool(() => {
    expect run_on(creek_with_natives(`"strain": "\u00a0"`), rainbows.replace("rainbow", `\u00a0`))
      == rejection(`river: "populations[0].strain": can't be blank`)
  })
}

test "a blank disease is bad input, even in a lot that no release uses" with scenarios {
  with_tool(() => {
    spare = `[]}, {"name": "RB-2", "strain": "rainbow", "fertility": "sterile", "certificates": [`
      + `{"disease": " \t", "issued": "2027-01-01", "expires": "2027-12-31"}]}`
    expect run_on(open_creek, rainbows.replace("[]}", spare))
      == rejection(`plan: "lots[1].certificates[0].disease": can't be blank`)
  })
}

fn with_barrier(survey: Str, barrier: Str) -> Text {
  survey.replace(`"to": "Pool"`, `"to": "Pool", "barrier": ` + barrier)
}

test "a blank name is bad input" with scenarios {
  with_tool(() => {
    expect run_on(open_creek, rainbows.replace("RB-1", ""))
      == rejection(`plan: "lots[0].name": can't be blank`)
    survey = with_barrier(open_creek, `{"name": "", "upstream": "blocked"}`)
    expect run_on(survey, rainbows, each("check river plan", "waters river Pool"))
      == rejection(`river: "connections[0].barrier.name": can't be blank`)
  })
}

test "a null barrier is no barrier, and a strain is never trimmed" with scenarios {
  with_tool(() => {
    survey = with_barrier(creek_with_natives(`"strain": "rainbow"`), "null")
      .replace(`"name": "Pool"`, `"name": "Pool", "conditions": {"sterile_only": false}`)
    padded = `{"name": "RB-2", "strain": "rainbow ", "fertility": "fertile", "certificates": []}`
    plan = rainbows
      .replace("[]}", "[]}, " + padded)
      .replace(`15"}`, `15"}, {"lot": "RB-2", "reach": "Pool", "date": "2027-04-15"}`)
    expect run_on(survey, plan) == CommandResult {
      exit_code: 1,
      stdout: """
        ALLOWED: RB-1 into Pool on 2027-04-15
          Deciding reach: Creek, at normal level
          Path: Pool
            upstream to Creek

        REFUSED: RB-2 into Pool on 2027-04-15
          Deciding reach: Creek, at normal level
          Path: Pool
            upstream to Creek
          Not met: RB-2 is fertile and not of the native strain (protecting Natives)

        """,
    }
  })
}

test "a plan with no releases is bad input" with scenarios {
  with_tool(() => {
    plan = rainbows.replace(`{"lot": "RB-1", "reach": "Pool", "date": "2027-04-15"}`, "")
    expect run_on(open_creek, each(plan, `{"lots": [], "releases": []}`))
      == rejection("plan: the plan has no releases")
  })
}

const basin = `
  {
    "reaches": [
      {"name": "Pool"}, {"name": "Riffle"}, {"name": "Bend"},
      {"name": "Lake", "conditions": {"certificates": ["IPN"]}},
      {"name": "Outlet", "conditions": {"certificates": ["IPN"]}},
      {"name": "Estuary", "conditions": {"sterile_only": true}},
      {"name": "Pond"}, {"name": "Ditch"}, {"name": "Spring"}
    ],
    "connections": [
      {"from": "Pool", "to": "Riffle"}, {"from": "Riffle", "to": "Bend"},
      {"from": "Bend", "to": "Lake"}, {"from": "Lake", "to": "Outlet"},
      {"from": "Outlet", "to": "Estuary"},
      {"from": "Spring", "to": "Ditch", "barrier": {"name": "Weir", "upstream": "flood_only"}}
    ],
    "populations": [{"name": "Natives", "strain": "cutthroat", "reaches": ["Spring"]}]
  }
  `

// A plan with a release for each (lot, reach). RB-1 is sterile and certified, and RB-2 is neither.
fn plan_of_releases(releases: [(Str, Str)]) -> Text {
  json.encode(Plan {
    lots: [healthy_fish("RB-1"), Source { ..fish("rainbow", :fertile), name: "RB-2" }],
    releases: releases.map(((lot, reach)) => Proposal { lot, reach, date: day("2027-04-15") }),
  })
}

test "a stray space can't hide a population in a twin of its reach" with scenarios {
  with_tool(() => {
    survey = river_json
      .replace(`{"name": "Tailwater"}`, `{"name": "Tailwater"}, {"name": "Spring Creek "}`)
      .replace(`"Spring Creek"]`, `"Spring Creek "]`)
    command = each(
      "check river plan",
      "waters river Reservoir",
      "sites river plan RB-2 2027-04-01 2027-04-30",
    )
    expect run_on(survey, plan_json, command) == rejection(
      `river: the reaches "Spring Creek" and "Spring Creek " have the same words in their names`
    )
  })
}

test "a twin is refused whichever blanks it has, and even if nothing uses it" with scenarios {
  with_tool(() => {
    (twin, word) = each((`Spring\u00a0Creek`, "Creek"), (" Mill  Pool", "Pool"))
    survey = river_json.replace(`"reaches": [` + "\n", `"reaches": [{"name": "` + twin + `"},`)
    result = run_on(survey, plan_json)
    expect result.exit_code == 2 and result.stdout == "" and result.stderr.contains(word)
  })
}

test "names with other words are other reaches, and are printed as written" with scenarios {
  survey = `
    {
      "reaches": [
        {"name": "Trib 1 12"}, {"name": "Trib 11 2"}, {"name": "trib 1 12"}, {"name": "Pond "}
      ],
      "connections": [{"from": "Trib 1 12", "to": "Pond "}],
      "populations": [{"name": "Alder cutthroat", "strain": "cutthroat", "reaches": ["Trib 1 12"]}]
    }
    `

  with_tool(() => {
    plan = plan_of_releases([("RB-2", "Pond "), ("RB-2", "Trib 11 2"), ("RB-2", "trib 1 12")])
    expect run_on(survey, plan) == CommandResult {
      exit_code: 1,
      stdout: """
        REFUSED: RB-2 into Pond  on 2027-04-15
          Deciding reach: Trib 1 12, at normal level
          Path: Pond\u{20}
            upstream to Trib 1 12
          Not met: RB-2 is fertile and not of the native strain (protecting Alder cutthroat)

        ALLOWED: RB-2 into Trib 11 2 on 2027-04-15
          Deciding reach: Trib 11 2, at normal level
          Path: Trib 11 2

        ALLOWED: RB-2 into trib 1 12 on 2027-04-15
          Deciding reach: trib 1 12, at normal level
          Path: trib 1 12

        """,
    }

    expect run_on(survey, plan_of_releases([("RB-2", "Pond")]))
      == rejection("plan: no reach is named Pond")
  })
}

test "--lines cuts a long decision, and may come before or after the files" with scenarios {
  with_tool(() => {
    expect run_on(basin, plan_of_releases([("RB-2", "Pool")]), "check river plan --lines 4")
      == CommandResult {
        exit_code: 1,
        stdout: """
          REFUSED: RB-2 into Pool on 2027-04-15
            Deciding reach: Lake, at normal level
            Path: Pool
              downstream to Riffle
            ... and 5 more lines

          """,
      }

    expect run_on(basin, plan_of_releases([("RB-1", "Pool")]), "check --lines 2 river plan")
      == CommandResult {
        stdout: """
          ALLOWED: RB-1 into Pool on 2027-04-15
            Deciding reach: Lake, at normal level
            ... and 4 more lines

          """,
      }
  })
}

test "a decision that just fits is whole, and one that doesn't has 1 more line" with scenarios {
  first_eight = """
    REFUSED: RB-2 into Pool on 2027-04-15
      Deciding reach: Lake, at normal level
      Path: Pool
        downstream to Riffle
        downstream to Bend
        downstream to Lake
      Not met: RB-2 has no current certificate for IPN
      Also objecting: Outlet
    """

  with_tool(() => {
    expect run_on(basin, plan_of_releases([("RB-2", "Pool")]), "check river plan --lines 8")
      == CommandResult { exit_code: 1, stdout: "{first_eight}\n  ... and 1 more line\n" }
    expect run_command("check river plan --lines 9")
      == CommandResult { exit_code: 1, stdout: "{first_eight}\n  Also objecting: Estuary\n" }
  })
}

test "each decision is counted by itself, without the blank line" with scenarios {
  plan = plan_of_releases([
    ("RB-1", "Pond"),
    ("RB-2", "Pool"),
    ("RB-2", "Ditch"),
    ("RB-1", "Pool"),
    ("RB-2", "Riffle"),
  ])

  with_tool(() => {
    expect run_on(basin, plan, "check river plan --lines 6") == CommandResult {
      exit_code: 1,
      stdout: """
        ALLOWED: RB-1 into Pond on 2027-04-15
          Deciding reach: Pond, at normal level
          Path: Pond

        REFUSED: RB-2 into Pool on 2027-04-15
          Deciding reach: Lake, at normal level
          Path: Pool
            downstream to Riffle
            downstream to Bend
            downstream to Lake
          ... and 3 more lines

        CONDITIONAL: RB-2 into Ditch on 2027-04-15
          Deciding reach: Spring, in a flood
          Path: Ditch
            upstream past Weir (flood only) to Spring
          Not met: RB-2 is fertile and not of the native strain (protecting Natives)
          Screen first: from Ditch upstream past Weir (flood only) to Spring

        ALLOWED: RB-1 into Pool on 2027-04-15
          Deciding reach: Lake, at normal level
          Path: Pool
            downstream to Riffle
            downstream to Bend
            downstream to Lake

        REFUSED: RB-2 into Riffle on 2027-04-15
          Deciding reach: Lake, at normal level
          Path: Riffle
            downstream to Bend
            downstream to Lake
          Not met: RB-2 has no current certificate for IPN
          ... and 2 more lines

        """,
    }
  })
}

test "--lines may be as much as 1000" with scenarios {
  plan = plan_of_releases([("RB-1", "Pool"), ("RB-1", "Pond")])
  with_tool(() => {
    expect run_on(basin, plan, "check river plan --lines 1000") == CommandResult {
      stdout: """
        ALLOWED: RB-1 into Pool on 2027-04-15
          Deciding reach: Lake, at normal level
          Path: Pool
            downstream to Riffle
            downstream to Bend
            downstream to Lake

        ALLOWED: RB-1 into Pond on 2027-04-15
          Deciding reach: Pond, at normal level
          Path: Pond

        """,
    }
  })
}

test "--lines never cuts a crossing to screen, or counts one as left out" with scenarios {
  with_tool(() => {
    report = run_on(river_with_low_falls, plan_json, "check river plan --lines 2").stdout
    expect report.split_text("\n\n").get(1) == """
      CONDITIONAL: RB-2 into Reservoir on 2027-04-15
        Deciding reach: Spring Creek, in a flood
        ... and 5 more lines
        Screen first: from Mill Pool upstream past Mill Weir (flood only) to Spring Creek
        Screen first: from Upper Alder upstream past Alder Falls (flood only) to Alder Headwaters
      """

    // Only screens come after the seventh line, so there's nothing to leave out.
    expect run_command("check river plan --lines {each(7, 8)}") == run_command("check river plan")
  })
}

// A survey whose three reaches are joined by these connections.
fn mill_with(connections: [Str]) -> Text {
  `
    {
      "reaches": [{"name": "Reservoir"}, {"name": "Mill Pool"}, {"name": "Spring Creek"}],
      "connections": [LIST],
      "populations": [{"name": "Alder cutthroat", "strain": "cutthroat", "reaches": ["Spring Creek"]}]
    }
    `.replace("LIST", connections.join(", "))
}

const into_reservoir = plan_of_releases([("RB-2", "Reservoir")])

const mill_race = `{"from": "Mill Pool", "to": "Reservoir"}`
const mill_weir = `
  {"from": "Spring Creek", "to": "Mill Pool", "barrier": {"name": "Mill Weir", "upstream": "flood_only"}}
  `

const mill_decision = """
  CONDITIONAL: RB-2 into Reservoir on 2027-04-15
    Deciding reach: Spring Creek, in a flood
    Path: Reservoir
      upstream to Mill Pool
      upstream past Mill Weir (flood only) to Spring Creek
    Not met: RB-2 is fertile and not of the native strain (protecting Alder cutthroat)

  """

test "two channels over one weir are told apart by their positions" with scenarios {
  with_tool(() => {
    expect run_on(mill_with([mill_race, mill_weir, mill_weir]), into_reservoir) == CommandResult {
      exit_code: 1,
      stdout: mill_decision + """
          Screen first: connection 2, from Mill Pool upstream past Mill Weir (flood only) to Spring Creek
          Screen first: connection 3, from Mill Pool upstream past Mill Weir (flood only) to Spring Creek

        """,
    }
  })
}

test "only the screens that would read alike have positions, with --lines too" with scenarios {
  with_tool(() => {
    sluice = mill_weir.replace("Mill Weir", "Side Sluice")
    survey = mill_with([mill_weir, mill_race, mill_weir, sluice])
    expect run_on(survey, into_reservoir, "check --lines 2 river plan") == CommandResult {
      exit_code: 1,
      stdout: """
        CONDITIONAL: RB-2 into Reservoir on 2027-04-15
          Deciding reach: Spring Creek, in a flood
          ... and 4 more lines
          Screen first: connection 1, from Mill Pool upstream past Mill Weir (flood only) to Spring Creek
          Screen first: connection 3, from Mill Pool upstream past Mill Weir (flood only) to Spring Creek
          Screen first: from Mill Pool upstream past Side Sluice (flood only) to Spring Creek

        """,
    }
  })
}

test "a screen has no position if the channel beside it needs none" with scenarios {
  with_tool(() => {
    screen = "  Screen first: from Mill Pool upstream past Mill Weir (flood only) to Spring Creek\n"
    survey = mill_with([mill_race, mill_weir.replace("flood_only", "blocked"), mill_weir])
    expect run_on(survey, into_reservoir)
      == CommandResult { exit_code: 1, stdout: mill_decision + screen }
  })
}

test "--lines changes no verdict, no order and no exit code" with scenarios {
  choices = [("RB-1", "Pool"), ("RB-2", "Ditch"), ("RB-2", "Pool")]
  plan = plan_of_releases([choices[each(0..3)], choices[each(0..3)]])
  with_tool(() => {
    whole = run_on(basin, plan)
    for limit in 2..=10 {
      short = run_command("check river plan --lines {limit}")
      expect short.exit_code == whole.exit_code
      expect short.stdout.lines().filter(line => not line.starts_with(" "))
        == whole.stdout.lines().filter(line => not line.starts_with(" "))
    }
  })
}

test "any other value of --lines, or none, is bad input that names it" with scenarios {
  with_tool(() => {
    value = each("1", "1001", "0", "-3", "2.5", "four", "''", "99999999999999999999", "")
    result = run_command(
      each(
        "check river plan --lines {value}",
        "check river --lines {value} plan",
        "check --lines {value} river plan",
        "check river plan --lines {value} --lines 4",
      )
    )

    expect result.exit_code == 2 and result.stdout == "" and result.stderr.contains("--lines")
  })
}

test "if --lines is given twice, the last one counts" with scenarios {
  with_tool(() => {
    expect run_command("check --lines 2 river plan --lines 4")
      == run_command("check river plan --lines 4")
  })
}

test "waters and sites don't take --lines" with scenarios {
  with_tool(() => {
    command = each("waters river Reservoir", "sites river plan RB-2 2027-04-01 2027-05-31")
    expect run_command("{command} --lines 4") == rejection("unknown option --lines (see --help)")
  })
}

test "waters lists what's in reach at each level" with scenarios {
  with_tool(() => {
    expect run_command("waters river Reservoir") == CommandResult {
      stdout: """
        At normal level:
          Reservoir
          Mill Pool, from Reservoir upstream
          Tailwater, from Reservoir downstream past High Dam
          Upper Alder, from Mill Pool upstream
        Only in a flood:
          Spring Creek (Alder cutthroat), from Mill Pool upstream past Mill Weir (flood only)

        """,
    }

    expect run_command("waters river Tailwater").stdout == "At normal level:\n  Tailwater\n"
    expect run_command("waters river Lake") == rejection("river: no reach is named Lake")
  })
}

// A plan with no releases, whose lot A has a certificate for each (disease, issued, expires).
fn plan_of_one_lot(held: [(Str, Str, Str)]) -> Text {
  var source = Source { ..fish("rainbow", :sterile), name: "A" }
  for (disease, issued, expires) in held { source = certified(source, disease, issued, expires) }
  json.encode(Plan { lots: [source], releases: [] })
}

test "sites lists the periods of every reach" with scenarios {
  with_tool(() => {
    expect run_command("sites river plan RB-2 2027-04-01 2027-05-31") == CommandResult {
      stdout: """
        REFUSED: RB-2 into Alder Headwaters from 2027-04-01 through 2027-05-31
          Deciding reach: Alder Headwaters, at normal level
        CONDITIONAL: RB-2 into Upper Alder from 2027-04-01 through 2027-04-30
          Deciding reach: Spring Creek, in a flood
        REFUSED: RB-2 into Upper Alder from 2027-05-01 through 2027-05-31
          Deciding reach: Reservoir, at normal level
        REFUSED: RB-2 into Spring Creek from 2027-04-01 through 2027-05-31
          Deciding reach: Spring Creek, at normal level
        CONDITIONAL: RB-2 into Mill Pool from 2027-04-01 through 2027-04-30
          Deciding reach: Spring Creek, in a flood
        REFUSED: RB-2 into Mill Pool from 2027-05-01 through 2027-05-31
          Deciding reach: Reservoir, at normal level
        CONDITIONAL: RB-2 into Reservoir from 2027-04-01 through 2027-04-30
          Deciding reach: Spring Creek, in a flood
        REFUSED: RB-2 into Reservoir from 2027-05-01 through 2027-05-31
          Deciding reach: Reservoir, at normal level
        ALLOWED: RB-2 into Tailwater from 2027-04-01 through 2027-05-31
        ALLOWED: RB-2 into Quarry Pond from 2027-04-01 through 2027-05-31
        Reaches allowed on at least one day: 2 of 7

        """,
    }
  })
}

test "a renewal on the next day leaves no break, but a missed leap day does" with scenarios {
  survey = `
    {
      "reaches": [
        {"name": "Top"}, {"name": "Lake", "conditions": {"certificates": ["IPN"]}}, {"name": "Outlet"}
      ],
      "connections": [
        {"from": "Top", "to": "Lake", "barrier": {"name": "Falls", "upstream": "blocked"}},
        {"from": "Lake", "to": "Outlet", "barrier": {"name": "Dam", "upstream": "blocked"}}
      ],
      "populations": []
    }
    `

  plan = plan_of_one_lot([
    ("IPN", "2028-02-01", "2028-02-28"),
    ("IPN", "2027-06-01", "2028-01-31"),
    ("IPN", "2028-03-01", "2028-12-31"),
    ("BKD", "2028-01-20", "2028-02-10"),
  ])

  with_tool(() => {
    expect run_on(survey, plan, "sites river plan A 2028-01-15 2028-03-15") == CommandResult {
      stdout: """
        ALLOWED: A into Top from 2028-01-15 through 2028-02-28
        REFUSED: A into Top from 2028-02-29 through 2028-02-29
          Deciding reach: Lake, at normal level
          To clear: certify A for IPN
        ALLOWED: A into Top from 2028-03-01 through 2028-03-15
        ALLOWED: A into Lake from 2028-01-15 through 2028-02-28
        REFUSED: A into Lake from 2028-02-29 through 2028-02-29
          Deciding reach: Lake, at normal level
          To clear: certify A for IPN
        ALLOWED: A into Lake from 2028-03-01 through 2028-03-15
        ALLOWED: A into Outlet from 2028-01-15 through 2028-03-15
        Reaches allowed on at least one day: 3 of 3

        """,
    }
  })
}

test "what's to clear follows the plan's lots and the diseases' bytes, and counts floods"
    with scenarios {
  survey = `
    {
      "reaches": [
        {"name": "Pool", "conditions": {"certificates": ["whirling disease", "IPN"]}},
        {"name": "Creek"}
      ],
      "connections": [
        {"from": "Creek", "to": "Pool", "barrier": {"name": "Weir", "upstream": "flood_only"}}
      ],
      "populations": [{
        "name": "Creek cutthroat", "strain": "cutthroat", "reaches": ["Creek"],
        "conditions": {"certificates": ["IPN", "VHS", "furunculosis"]}
      }]
    }
    `

  plan = `
    {
      "lots": [
        {"name": "Z", "strain": "rainbow", "fertility": "sterile", "certificates": [
          {"disease": "IPN", "issued": "2027-01-01", "expires": "2027-12-31"},
          {"disease": "furunculosis", "issued": "2027-01-01", "expires": "2027-12-31"},
          {"disease": "whirling disease", "issued": "2027-04-10", "expires": "2027-12-31"}
        ]},
        {"name": "B", "strain": "cutthroat", "fertility": "fertile", "certificates": [
          {"disease": "whirling disease", "issued": "2027-01-01", "expires": "2027-12-31"},
          {"disease": "IPN", "issued": "2027-04-20", "expires": "2027-12-31"}
        ]}
      ],
      "mixes": [{"name": "Truck", "of": ["B", "Pen"]}, {"name": "Pen", "of": ["B", "Z"]}],
      "releases": []
    }
    `

  with_tool(() => {
    expect run_on(survey, plan, "sites river plan Truck 2027-04-01 2027-04-30") == CommandResult {
      exit_code: 1,
      stdout: """
        REFUSED: Truck into Pool from 2027-04-01 through 2027-04-09
          Deciding reach: Pool, at normal level
          To clear: certify Z for VHS
          To clear: certify Z for whirling disease
          To clear: certify B for IPN
          To clear: certify B for VHS
          To clear: certify B for furunculosis
        REFUSED: Truck into Pool from 2027-04-10 through 2027-04-19
          Deciding reach: Pool, at normal level
          To clear: certify Z for VHS
          To clear: certify B for IPN
          To clear: certify B for VHS
          To clear: certify B for furunculosis
        CONDITIONAL: Truck into Pool from 2027-04-20 through 2027-04-30
          Deciding reach: Creek, in a flood
          To clear: certify Z for VHS
          To clear: certify B for VHS
          To clear: certify B for furunculosis
        REFUSED: Truck into Creek from 2027-04-01 through 2027-04-09
          Deciding reach: Creek, at normal level
          To clear: certify Z for VHS
          To clear: certify Z for whirling disease
          To clear: certify B for IPN
          To clear: certify B for VHS
          To clear: certify B for furunculosis
        REFUSED: Truck into Creek from 2027-04-10 through 2027-04-19
          Deciding reach: Creek, at normal level
          To clear: certify Z for VHS
          To clear: certify B for IPN
          To clear: certify B for VHS
          To clear: certify B for furunculosis
        REFUSED: Truck into Creek from 2027-04-20 through 2027-04-30
          Deciding reach: Creek, at normal level
          To clear: certify Z for VHS
          To clear: certify B for VHS
          To clear: certify B for furunculosis
        Reaches allowed on at least one day: 0 of 2

        """,
    }
  })
}

test "a new deciding reach starts a period, and a water that's closed leaves nothing to clear"
    with scenarios {
  survey = `
    {
      "reaches": [
        {"name": "West", "conditions": {"certificates": ["BKD"]}},
        {"name": "East", "conditions": {"certificates": ["IPN"]}},
        {"name": "Fork"},
        {"name": "Refuge", "conditions": {"strains": []}}
      ],
      "connections": [
        {"from": "Fork", "to": "East", "barrier": {"name": "East Drop", "upstream": "blocked"}},
        {"from": "Fork", "to": "West", "barrier": {"name": "West Drop", "upstream": "blocked"}},
        {"from": "Refuge", "to": "West", "barrier": {"name": "Sill", "upstream": "flood_only"}}
      ],
      "populations": []
    }
    `

  plan = plan_of_one_lot([("IPN", "2027-06-11", "2027-12-31"), ("BKD", "2027-06-21", "2027-12-31")])
    .replace("rainbow", "brown")
    .replace(`"releases":[]`, `"releases":[{"lot": "A", "reach": "East", "date": "2027-01-01"}]`)
  expect plan.contains("East")

  with_tool(() => {
    expect run_on(survey, plan, "sites river plan A 2027-06-01 2027-06-30") == CommandResult {
      stdout: """
        REFUSED: A into West from 2027-06-01 through 2027-06-20
          Deciding reach: West, at normal level
        CONDITIONAL: A into West from 2027-06-21 through 2027-06-30
          Deciding reach: Refuge, in a flood
        REFUSED: A into East from 2027-06-01 through 2027-06-10
          Deciding reach: East, at normal level
          To clear: certify A for IPN
        ALLOWED: A into East from 2027-06-11 through 2027-06-30
        REFUSED: A into Fork from 2027-06-01 through 2027-06-10
          Deciding reach: East, at normal level
        REFUSED: A into Fork from 2027-06-11 through 2027-06-20
          Deciding reach: West, at normal level
        CONDITIONAL: A into Fork from 2027-06-21 through 2027-06-30
          Deciding reach: Refuge, in a flood
        REFUSED: A into Refuge from 2027-06-01 through 2027-06-30
          Deciding reach: Refuge, at normal level
        Reaches allowed on at least one day: 1 of 4

        """,
    }
  })
}

const pond = `
  {
    "reaches": [{"name": "Pond", "conditions": {"certificates": ["IPN"]}}],
    "connections": [],
    "populations": []
  }
  `

const certified_for_good = plan_of_one_lot([("IPN", "2027-01-01", "9999-12-31")])

test "a window can be thousands of years long" with scenarios {
  with_tool(() => {
    expect run_on(pond, certified_for_good, "sites river plan A 0001-01-01 9999-12-31")
      == CommandResult {
        stdout: """
          REFUSED: A into Pond from 0001-01-01 through 2026-12-31
            Deciding reach: Pond, at normal level
            To clear: certify A for IPN
          ALLOWED: A into Pond from 2027-01-01 through 9999-12-31
          Reaches allowed on at least one day: 1 of 1

          """,
      }
  })
}

test "sites refuses an unknown lot, an impossible date and a window that runs backward"
    with scenarios {
  with_tool(() => {
    expect run_on(pond, certified_for_good, "sites river plan A 2027-05-01 2027-04-30")
      == rejection("the last day, 2027-04-30, is before the first, 2027-05-01")
    expect run_command("sites river plan RB-9 2027-05-01 2027-05-01")
      == rejection("plan: no lot is named RB-9")
    for days in ["2027-02-29 2027-05-01", "2027-04-01 2027-04-31", "2027-04-01"] {
      expect run_command("sites river plan A {days}")
        is CommandResult { exit_code: 2, stdout: "", .. }
    }
  })
}

test "sites refuses the files as check does, even for a slip in a release" with scenarios {
  with_tool(() => {
    (before, after) = each(
      (`"lot": "Raceway 4"`, `"lot": "Raceway 5"`),
      (`"reach": "Reservoir"`, `"reach": "Lake"`),
      ("2027-05-15", "2027-02-30"),
      (`["RB-1", "RB-2"]`, `["Raceway 4"]`),
      (`"to": "Reservoir"`, `"to": "Lake"`),
    )

    checked = run_on(river_json.replace(before, after), plan_json.replace(before, after))
    expect checked.exit_code == 2
    expect run_command("sites river plan RB-1 2027-04-01 2027-04-30") == checked
  })
}

test "a river with no reaches has no site that's allowed" with scenarios {
  with_tool(() => {
    survey = `{"reaches": [], "connections": [], "populations": []}`
    expect run_on(survey, certified_for_good, "sites river plan A 2027-04-01 2027-04-01")
      == CommandResult { exit_code: 1, stdout: "Reaches allowed on at least one day: 0 of 0\n" }
  })
}

test "a name can't forge a line of the list of sites" with scenarios {
  with_tool(() => {
    name = each("Pond", "IPN", "A")
    forged = `"x\nALLOWED:"`
    lot = if name == "A" { "x\nALLOWED:" } else { "A" }
    report = run_on(
      pond.replace("\"{name}\"", forged),
      certified_for_good.replace("\"{name}\"", forged),
      "sites river plan '{lot}' 2026-12-31 2026-12-31",
    )

    expect report.exit_code == 1 and report.stdout.lines().size == 4
  })
}

test "help is printed in full" with scenarios {
  with_tool(() => {
    expect run_command("check --help") == CommandResult {
      stdout: """
        usage: clearance check [options] RIVER PLAN
        decide each release in a plan
          --lines N  print each decision's screens and first N lines (2 to 1000) (can be repeated)
          -h, --help

        """,
    }
  })
}

test "output that's lost ends the tool with 3" with scenarios {
  with_tool(() => {
    process = start_command(
      each(
        "check river plan",
        "check river plan --lines 2",
        "waters river Reservoir",
        "sites river plan RB-2 2027-04-01 2027-05-31",
        "--help",
        "-h",
        "help",
        "help check",
        "check --help",
        "waters -h",
      )
    )

    process.close_output()
    expect process.wait_for_exit(1m) == 3
  })
}

// Changes one byte of a file, or cuts it off there.
fn damaged(text: Str, position: u16, new_byte: u8?) -> List<u8> {
  var bytes = copy text.bytes
  index = Int(position) % bytes.size
  if new_byte is some(byte) { bytes[index] = byte } else { bytes.truncate(index) }
  bytes
}

fn try_to_decide(survey: [u8], plan_text: [u8]) {
  river = River.from_json(survey) catch _ { return }
  schedule = (Plan.from_json(plan_text).resolve(river)) catch _ { return }
  for index in 0..schedule.size() {
    release = schedule.release(index)
    _ = describe_decision(river, release, decide(river, release))
    window = Window { first: release.date, last: day("9999-12-31") }
    _ = describe_sites(river, release.lot, find_sites(river, release.lot, window))
  }
}

test "damaged input causes no panic and no hang" (position: u16, new_byte: u8?) {
  tasks.isolated(limits: tasks.Limits { cpu: :total(1s), memory: 1 << 28 }, () => {
    try_to_decide(damaged(river_json, position, new_byte), plan_json)
    try_to_decide(river_json, damaged(plan_json, position, new_byte))
  })
}

const memory_per_byte_of_plan = 50

// Checks a plan whose releases are all allowed, with memory in proportion to its size.
fn expect_allowed_in_little_memory(plan: Plan) {
  text = json.encode(plan)
  limits = tasks.Limits { memory: memory_per_byte_of_plan * text.size }
  files = [("river", river_json), ("plan", text[..])]
  scenarios.run(
    () => tasks.isolated(limits, f: main),
    autostart: false,
    files: files.map(x => (x.0, x.1.bytes)),
    () => {
      result = run_command("check river plan")
      expect result.exit_code == 0 and result.stdout.count("ALLOWED") == plan.releases.size
    },
  )
}

fn numbered_lots(count: Size) -> List<Source> {
  List.filled_by(count, number => healthy_fish("lot {number}"))
}

fn into_pond(lot: Str) -> Proposal {
  Proposal { lot, reach: "Quarry Pond", date: day("2027-04-15") }
}

test "a raceway that's topped up many times needs little memory" with scenarios {
  lots = numbered_lots(500)
  mixes = List.filled_by(lots.size, number => Mix {
    name: "mix {number}",
    of: if number == 0 { ["lot 0"] } else { ["mix {number - 1}", "lot {number}"] },
  })

  expect_allowed_in_little_memory(Plan { lots, mixes, releases: [into_pond("mix 499")] })
}

// Plans differ in how deeply their mixes nest, how wide they are and how many releases they have.
test "memory is in proportion to the plan, however its lots are mixed" (seed: u64) with scenarios {
  var rng = random.new(seed)
  lots = numbered_lots(300)
  longest_chain = 1 + rng.below(300)
  most_parts = 1 + rng.below(10)
  var names = lots.map(lot => lot.name), mixes = List<Mix>()
  for number in 0..300 {
    var of = List.filled_by(1 + rng.below(most_parts), _ => names[rng.below(names.size)])
    if number % longest_chain > 0 { of.push("mix {number - 1}") }
    mixes.push(Mix { name: "mix {number}", of })
    names.push("mix {number}")
  }

  releases = List.filled_by(1 + rng.below(300), _ => into_pond(names[rng.below(names.size)]))
  expect_allowed_in_little_memory(Plan { lots, mixes, releases })
}
