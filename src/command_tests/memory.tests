// How much memory `check` needs for plans whose mixes share many sources.
import clearance { Mix, Plan, Proposal, Source }
import json
import random
import tasks
import server/scenarios
import ../main { river_json, run_on, with_limited_tool }
import ../samples { day, healthy_fish }

const memory_per_byte_of_plan = 50

// Checks a plan whose releases are all allowed, with memory in proportion to its size.
fn expect_allowed_in_little_memory(plan: Plan) {
  text = json.encode(plan)
  limits = tasks.Limits { memory: memory_per_byte_of_plan * text.size }
  with_limited_tool(limits, () => {
    result = run_on(river_json, text)
    expect result.exit_code == 0 and result.stdout.count("ALLOWED") == plan.releases.size
  })
}

fn numbered_lots(count: Size) -> List<Source> {
  List.filled_by(count, number => healthy_fish("lot {number}"))
}

fn into_pond(lot: Str) -> Proposal {
  Proposal { lot, reach: "Quarry Pond", date: day("2027-04-15") }
}

test "a raceway that's topped up many times needs little memory" with scenarios {
  lots = numbered_lots(500)
  mixes = List.filled_by(lots.size, number => Mix {
    name: "mix {number}",
    of: if number == 0 { ["lot 0"] } else { ["mix {number - 1}", "lot {number}"] },
  })

  expect_allowed_in_little_memory(Plan { lots, mixes, releases: [into_pond("mix 499")] })
}

// Plans differ in how deeply their mixes nest, how wide they are and how many releases they have.
test "memory is in proportion to the plan, however its lots are mixed" (seed: u64) with scenarios {
  var rng = random.new(seed)
  lots = numbered_lots(300)
  longest_chain = 1 + rng.below(300)
  most_parts = 1 + rng.below(10)
  var names = lots.map(lot => lot.name), mixes = List<Mix>()
  for number in 0..300 {
    var of = List.filled_by(1 + rng.below(most_parts), _ => names[rng.below(names.size)])
    if number % longest_chain > 0 { of.push("mix {number - 1}") }
    mixes.push(Mix { name: "mix {number}", of })
    names.push("mix {number}")
  }

  releases = List.filled_by(1 + rng.below(300), _ => into_pond(names[rng.below(names.size)]))
  expect_allowed_in_little_memory(Plan { lots, mixes, releases })
}
