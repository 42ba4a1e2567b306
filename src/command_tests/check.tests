// The decisions that `check` prints, and its exit code.
import server/scenarios { CommandResult, run_command }
import ../main { plan_json, river_json, run_on, with_tool }

const decisions: Str = embed "../../examples/decisions.txt"

test "the example has a release of each kind" with scenarios {
  with_tool(() => {
    expect run_command("check river plan") == CommandResult { exit_code: 1, stdout: decisions }
  })
}

test "the exit code is 0 only if every release is allowed" with scenarios {
  with_tool(() => {
    one_conditional = plan_json.replace(`"lot": "Raceway 4"`, `"lot": "RB-1"`)
    expect run_on(river_json, one_conditional).exit_code == 1
    all_allowed = plan_json.replace(`"fertile"`, `"sterile"`).replace("05-15", "04-30")
    expect run_on(river_json, all_allowed).exit_code == 0
  })
}

test "every breach at the deciding reach is worded, and other objectors are named" with scenarios {
  with_tool(() => {
    strict = `"Upper Alder", "conditions": {"strains": ["brown"], "sterile_only": true}},`
    expect run_on(river_json.replace(`"Upper Alder"},`, strict), plan_json).stdout.ends_with("""
      REFUSED: Raceway 4 into Upper Alder on 2027-05-15
        Deciding reach: Upper Alder, at normal level
        Path: Upper Alder
        Not met: RB-1 isn't of a permitted strain
        Not met: RB-2 isn't of a permitted strain
        Not met: RB-2 isn't sterile
        Also objecting: Reservoir

      """)
  })
}

test "one fertile lot holds back a mix, wherever it's listed" with scenarios {
  with_tool(() => {
    parts = each(`"RB-2", "RB-1", "RB-1"`, `"RB-1", "RB-2", "RB-1"`, `"RB-1", "RB-1", "RB-2"`)
    plan = plan_json.replace(`"RB-1", "RB-2"`, parts).replace("05-15", "04-15")
    report = run_on(river_json, plan).stdout
    expect report.lines().has("CONDITIONAL: Raceway 4 into Upper Alder on 2027-04-15")
  })
}

test "a name can't forge a line of the report" with scenarios {
  with_tool(() => {
    report = run_on(river_json, plan_json.replace("Raceway 4", `x\nALLOWED: y`)).stdout
    expect report.lines().count(line => line.starts_with("ALLOWED")) == 1
  })
}
