// The command that drives the library. Only this module reads files or prints.
import clearance {
  LineLimit, Plan, River, Schedule, Window, count_ever_allowed, decide, describe_decision,
  describe_short_decision, describe_waters, find_sites, write_sites,
}
import cli
import io
import system
import time { Date }

// Decides which hatchery fish may be released into which waters.
type Command =
  | check(river: cli.File, plan: cli.File, CheckOptions)  // decide each release in a plan
  | waters(river: cli.File, reach: Text)  // list the waters that fish can get to from a reach
  // show where and when a lot may go
  | sites(river: cli.File, plan: cli.File, lot: Text, first: Date, last: Date)

// `lines` is a list so that each value is checked, though only the last one counts.
data CheckOptions {
  lines: List<LineLimit>,  // print each decision's screens and first N lines
}

Command is cli.Cli
CheckOptions is cli.Cli { lines as "--lines N" }

table Outcome | exit_code: u8 {
  done        | 0
  not_cleared | 1
  bad_input   | 2
  output_lost | 3
}

data Failure { outcome: Outcome, message: Text }

fn main() -> u8 {
  // Console can't report that its output was lost, so all output has to go through `print`.
  claim Console.print never called and Console.line never called

  command = cli.read<Command>("clearance", prints_help: false) catch e {
    if e.reason is not :help { return cli.report(with_lines_named(e)) }
    print(e.help.map(line => "{line}\n").join("")) catch failure { return report(failure) }
    return Outcome.done.exit_code
  }

  outcome = run(command) catch failure { return report(failure) }
  outcome.exit_code
}

// If --lines has no number, it takes the file after it, and cli only reports that a file is
// missing.
fn with_lines_named(e: cli.Error) -> cli.Error {
  if e.reason is :too_few and e.command == "check" and Env.args().has("--lines") {
    return cli.invalid("clearance", "too few arguments: expected --lines N RIVER PLAN")
  }

  e
}

fn report(failure: Failure) -> u8 {
  io.report(failure.outcome.exit_code, "clearance: {system.unquoted_line(failure.message)}")
}

fn run(command: Command) -> Outcome {
  // A check is done only if it had a release to decide, and allowed them all.
  claim if succeeds and command is :check(_, _, _) and result is :done {
    any check_releases(_, schedule, _) returned :done { schedule.size() > 0 }
  }

  match command {
    :check(river_file, plan_file, options) => {
      river = read_river(river_file)
      schedule = read_schedule(plan_file, river)
      if schedule.size() == 0 { fail bad_input("{plan_file}: the plan has no releases") }
      check_releases(river, schedule, options.lines.last())
    }
    :waters(river_file, reach) => {
      river = read_river(river_file)
      site = river.find(reach) catch e { fail bad_input("{river_file}: {e}") }
      print(describe_waters(river, site))
      :done
    }
    :sites(river_file, plan_file, name, first, last) => {
      if last < first {
        fail bad_input("the last day, {last}, is before the first, {first}")
      }

      river = read_river(river_file)
      schedule = read_schedule(plan_file, river)
      lot = schedule.lot(name) catch e { fail bad_input("{plan_file}: {e}") }
      sites = find_sites(river, lot, Window { first, last })
      write_sites(river, lot, sites, text => print(text))
      if count_ever_allowed(sites) > 0 { :done } else { :not_cleared }
    }
  }
}

fn check_releases(river: River, schedule: Schedule, lines: LineLimit?) -> Outcome {
  claim if succeeds {
    (result is :done) == every index in 0..schedule.size() {
      decide(river, schedule.release(index)).verdict is :allowed
    }
  }

  var outcome = Outcome.done
  for index in 0..schedule.size() {
    release = schedule.release(index)
    decision = decide(river, release)
    if decision.verdict is not :allowed { outcome = :not_cleared }
    if index > 0 { print("\n") }
    if lines is some(limit) {
      print(describe_short_decision(river, release, decision, limit))
    } else {
      print(describe_decision(river, release, decision))
    }
  }

  outcome
}

fn read_river(file: cli.File) -> River {
  text = read_file(file)
  River.from_json(text) catch e { fail bad_input("{file}: {e}") }
}

fn read_schedule(file: cli.File, river: River) -> Schedule {
  text = read_file(file)
  (Plan.from_json(text).resolve(river)) catch e { fail bad_input("{file}: {e}") }
}

fn read_file(file: cli.File) -> List<u8> {
  io.reader(file.path()).read_all() catch e { fail bad_input(e.unquoted()) }
}

fn bad_input(message: Str) -> Failure { Failure { outcome: :bad_input, message } }

fn print(text: Str) {
  io.write_stdout(text) catch e {
    fail Failure { outcome: :output_lost, message: "the output is incomplete: {e}" }
  }
}
