// `check --lines`, which keeps each decision short.
import server/scenarios { CommandResult, run_command }
import ../main {
  into_lake, leaky_lake, plan_json, plan_of_releases, rejection, river_with_low_falls, run_on,
  with_tool,
}

const basin = `
  {
    "reaches": [
      {"name": "Pool"}, {"name": "Riffle"}, {"name": "Bend"},
      {"name": "Lake", "conditions": {"certificates": ["IPN"]}},
      {"name": "Outlet", "conditions": {"certificates": ["IPN"]}},
      {"name": "Estuary", "conditions": {"sterile_only": true}},
      {"name": "Pond"}, {"name": "Ditch"}, {"name": "Spring"}
    ],
    "connections": [
      {"from": "Pool", "to": "Riffle"}, {"from": "Riffle", "to": "Bend"},
      {"from": "Bend", "to": "Lake"}, {"from": "Lake", "to": "Outlet"},
      {"from": "Outlet", "to": "Estuary"},
      {"from": "Spring", "to": "Ditch", "barrier": {"name": "Weir", "upstream": "flood_only"}}
    ],
    "populations": [{"name": "Natives", "strain": "cutthroat", "reaches": ["Spring"]}]
  }
  `

test "--lines cuts a long decision, and may come before or after the files" with scenarios {
  with_tool(() => {
    expect run_on(basin, plan_of_releases([("RB-2", "Pool")]), "check river plan --lines 4")
      == CommandResult {
        exit_code: 1,
        stdout: """
          REFUSED: RB-2 into Pool on 2027-04-15
            Deciding reach: Lake, at normal level
            Path: Pool
              downstream to Riffle
            ... and 5 more lines

          """,
      }

    expect run_on(basin, plan_of_releases([("RB-1", "Pool")]), "check --lines 2 river plan")
      == CommandResult {
        stdout: """
          ALLOWED: RB-1 into Pool on 2027-04-15
            Deciding reach: Lake, at normal level
            ... and 4 more lines

          """,
      }
  })
}

test "a decision that just fits is whole, and one that doesn't has 1 more line" with scenarios {
  first_eight = """
    REFUSED: RB-2 into Pool on 2027-04-15
      Deciding reach: Lake, at normal level
      Path: Pool
        downstream to Riffle
        downstream to Bend
        downstream to Lake
      Not met: RB-2 has no current certificate for IPN
      Also objecting: Outlet
    """

  with_tool(() => {
    expect run_on(basin, plan_of_releases([("RB-2", "Pool")]), "check river plan --lines 8")
      == CommandResult { exit_code: 1, stdout: "{first_eight}\n  ... and 1 more line\n" }
    expect run_command("check river plan --lines 9")
      == CommandResult { exit_code: 1, stdout: "{first_eight}\n  Also objecting: Estuary\n" }
  })
}

test "each decision is counted by itself, without the blank line" with scenarios {
  plan = plan_of_releases([
    ("RB-1", "Pond"),
    ("RB-2", "Pool"),
    ("RB-2", "Ditch"),
    ("RB-1", "Pool"),
    ("RB-2", "Riffle"),
  ])

  with_tool(() => {
    expect run_on(basin, plan, "check river plan --lines 6") == CommandResult {
      exit_code: 1,
      stdout: """
        ALLOWED: RB-1 into Pond on 2027-04-15
          Deciding reach: Pond, at normal level
          Path: Pond

        REFUSED: RB-2 into Pool on 2027-04-15
          Deciding reach: Lake, at normal level
          Path: Pool
            downstream to Riffle
            downstream to Bend
            downstream to Lake
          ... and 3 more lines

        CONDITIONAL: RB-2 into Ditch on 2027-04-15
          Deciding reach: Spring, in a flood
          Path: Ditch
            upstream past Weir (flood only) to Spring
          Not met: RB-2 is fertile and not of the native strain (protecting Natives)
          Screen first: from Ditch upstream past Weir (flood only) to Spring

        ALLOWED: RB-1 into Pool on 2027-04-15
          Deciding reach: Lake, at normal level
          Path: Pool
            downstream to Riffle
            downstream to Bend
            downstream to Lake

        REFUSED: RB-2 into Riffle on 2027-04-15
          Deciding reach: Lake, at normal level
          Path: Riffle
            downstream to Bend
            downstream to Lake
          Not met: RB-2 has no current certificate for IPN
          ... and 2 more lines

        """,
    }
  })
}

test "--lines may be as much as 1000" with scenarios {
  plan = plan_of_releases([("RB-1", "Pool"), ("RB-1", "Pond")])
  with_tool(() => {
    expect run_on(basin, plan, "check river plan --lines 1000") == CommandResult {
      stdout: """
        ALLOWED: RB-1 into Pool on 2027-04-15
          Deciding reach: Lake, at normal level
          Path: Pool
            downstream to Riffle
            downstream to Bend
            downstream to Lake

        ALLOWED: RB-1 into Pond on 2027-04-15
          Deciding reach: Pond, at normal level
          Path: Pond

        """,
    }
  })
}

test "--lines never cuts a crossing to screen, or counts one as left out" with scenarios {
  with_tool(() => {
    report = run_on(river_with_low_falls, plan_json, "check river plan --lines 2").stdout
    expect report.split_text("\n\n").get(1) == """
      CONDITIONAL: RB-2 into Reservoir on 2027-04-15
        Deciding reach: Spring Creek, in a flood
        ... and 5 more lines
        Screen first: from Mill Pool upstream past Mill Weir (flood only) to Spring Creek
        Screen first: from Upper Alder upstream past Alder Falls (flood only) to Alder Headwaters
      """

    // Only screens come after the seventh line, so there's nothing to leave out.
    expect run_command("check river plan --lines {each(7, 8)}") == run_command("check river plan")
  })
}

test "--lines changes no verdict, no order and no exit code" with scenarios {
  choices = [("RB-1", "Pool"), ("RB-2", "Ditch"), ("RB-2", "Pool")]
  plan = plan_of_releases([choices[each(0..3)], choices[each(0..3)]])
  with_tool(() => {
    whole = run_on(basin, plan)
    for limit in 2..=10 {
      short = run_command("check river plan --lines {limit}")
      expect short.exit_code == whole.exit_code
      expect short.stdout.lines().filter(line => not line.starts_with(" "))
        == whole.stdout.lines().filter(line => not line.starts_with(" "))
    }
  })
}

test "any other value of --lines, or none, is bad input that names it" with scenarios {
  with_tool(() => {
    value = each("1", "1001", "0", "-3", "2.5", "four", "''", "99999999999999999999", "")
    result = run_command(
      each(
        "check river plan --lines {value}",
        "check river --lines {value} plan",
        "check --lines {value} river plan",
        "check river plan --lines {value} --lines 4",
      )
    )

    expect result.exit_code == 2 and result.stdout == "" and result.stderr.contains("--lines")
  })
}

test "if --lines is given twice, the last one counts" with scenarios {
  with_tool(() => {
    expect run_command("check --lines 2 river plan --lines 4")
      == run_command("check river plan --lines 4")
  })
}

test "the last --lines may cut a path in the middle, and still keeps the screens" with scenarios {
  with_tool(() => {
    expect run_on(leaky_lake, into_lake, "check --lines 2 river plan --lines 4") == CommandResult {
      exit_code: 1,
      stdout: """
        CONDITIONAL: A into Lake on 2027-04-15
          Deciding reach: Refuge, in a flood
          Path: Lake
            downstream past Spillway (flood only) to Canal
          ... and 2 more lines
          Screen first: from Lake downstream past Spillway (flood only) to Canal
          Screen first: from Lake upstream past Culvert (flood only) to Ditch

        """,
    }
  })
}

test "waters and sites don't take --lines" with scenarios {
  with_tool(() => {
    command = each("waters river Reservoir", "sites river plan RB-2 2027-04-01 2027-05-31")
    expect run_command("{command} --lines 4") == rejection("unknown option --lines (see --help)")
  })
}
