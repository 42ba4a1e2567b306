// What each report should say. Like the model, this calls none of the library's functions.
import ../conditions { Breach }
import ../decisions { Decision }
import ../network { Level, Step }
import ../plan { Proposal }
import ../river { Survey, SurveyedConnection }
import ../sites { Period, Site }
import ./model { routes }

// What should be printed for a decision that has matched the model.
pub fn expected_report(survey: Survey, proposal: Proposal, decision: Decision) -> Text {
  names = survey.reaches.map(reach => reach.name)
  verdict = decision.verdict.name.upper_ascii()
  level = if decision.level == :flood { "in a flood" } else { "at normal level" }
  var lines: List<Text> = [
    "{verdict}: {proposal.lot} into {proposal.reach} on {proposal.date}",
    "  Deciding reach: {names[decision.deciding_reach]}, {level}",
    "  Path: {proposal.reach}",
  ]

  for Step { from, to, connection, .. } in decision.path {
    lines.push("    {crossing(survey.connections[connection], names[from])} to {names[to]}")
  }

  lines.append(decision.breaches.map(breach_line))
  lines.append(decision.other_objectors.map(id => "  Also objecting: {names[id]}"))
  ways = decision.screens.map(step => {
    way = crossing(survey.connections[step.connection], names[step.from])
    as_printed("from {names[step.from]} {way} to {names[step.to]}")
  })

  for at, way in ways {
    position = "connection {decision.screens[at].connection + 1}, "
    is_alike = ways.count(other => other == way) > 1
    lines.push("  Screen first: " + (if is_alike { position } else { "" }) + way)
  }

  lines.map(as_printed).join("\n") + "\n"
}

fn breach_line(breach: Breach) -> Text {
  var line = "  Not met: {breach.source} "
  line.add(match breach.fault {
    :strain_not_permitted => "isn't of a permitted strain"
    :not_sterile => "isn't sterile"
    :not_certified(disease) => "has no current certificate for {disease}"
    :could_interbreed => "is fertile and not of the native strain"
  })

  if breach.population is some(name) { line.add(" (protecting {name})") }
  line
}

// What should be printed in place of a whole report, when it's limited to so many lines.
pub fn expected_short_report(whole: Str, limit: Int) -> Text {
  var first = "", screens = "", left_out = 0
  for at, line in whole.lines() {
    if at < limit {
      first.add("{line}\n")
    } else if line.starts_with("  Screen first:") {
      screens.add("{line}\n")
    } else {
      left_out += 1
    }
  }

  if left_out == 1 { first.add("  ... and 1 more line\n") }
  if left_out > 1 { first.add("  ... and {left_out} more lines\n") }
  first + screens
}

// What the waters command should print.
pub fn expected_waters(survey: Survey, site: Str) -> Text {
  var lines = List<Text>(), listed = Set<Text>()
  for (level, heading) in [(Level.normal, "At normal level:"), (:flood, "Only in a flood:")] {
    for route in routes(survey, site, level) {
      if not listed.add(route.end()) { continue }
      lines.push_unique(heading)
      var line = "  {route.end()}"
      for natives in survey.populations {
        if natives.reaches.has(route.end()) { line.add(" ({natives.name})") }
      }

      if route.connections.last() is some(last) {
        from = route.reaches[route.reaches.size - 2]
        line.add(", from {from} {crossing(survey.connections[last], from)}")
      }

      lines.push(line)
    }
  }

  lines.join("\n") + "\n"
}

// What should be printed for sites that have matched the model.
pub fn expected_sites(survey: Survey, lot: Str, sites: [Site]) -> Text {
  var lines = List<Text>(), allowed = Set<Text>()
  for at, reach in survey.reaches {
    for Period { days, outlook } in sites[at].periods {
      verdict = outlook.verdict.name.upper_ascii()
      lines.push("{verdict}: {lot} into {reach.name} from {days.first} through {days.last}")
      if outlook.verdict == :allowed { allowed.add(reach.name) }
      level = if outlook.verdict == :conditional { "in a flood" } else { "at normal level" }
      if outlook.deciding_reach is some(id) {
        lines.push("  Deciding reach: {survey.reaches[id].name}, {level}")
      }

      lines.append(
        outlook.to_clear.map(need => "  To clear: certify {need.source} for {need.disease}")
      )
    }
  }

  lines.push("Reaches allowed on at least one day: {allowed.size} of {survey.reaches.size}")
  lines.join("\n") + "\n"
}

// For example, "upstream past dam 3 (flood only)".
fn crossing(link: SurveyedConnection, from: Str) -> Text {
  direction = if from == link.from { "downstream" } else { "upstream" }
  barrier = link.barrier else return direction
  passage = if from == link.from { barrier.downstream } else { barrier.upstream }
  "{direction} past {barrier.name}" + if passage == :flood_only { " (flood only)" } else { "" }
}

// These are the only control characters in the names that are drawn here.
fn as_printed(text: Str) -> Text { text.replace("\u{1}", "\u{fffd}").replace("\t", "\u{fffd}") }
