// Words the library's answers for a person to read.
import printf
import ./conditions { Breach }
import ./decisions { Decision, Release }
import ./lots { Lot }
import ./network { Level, ReachId, Step }
import ./river { River }
import ./sites { Period, Site, count_ever_allowed }
import ./spread { Spread }

// How many of a decision's first lines to show. Two are enough for the verdict and deciding reach.
pub type LineLimit = Int where 2 <= it <= 1000

pub fn describe_decision(river: River, release: Release, decision: Decision) -> Text {
  require release.fits(river)

  spec printed = result.parts('\n')

  // Nothing is left out, and no name adds a line. The last part is the empty one after the last
  // line.
  claim printed.size
    == 4
      + decision.path.size
      + decision.breaches.size
      + decision.other_objectors.size
      + decision.screens.size
  claim every line in screen_lines(river, decision.screens) {
    printed.has(printf.replace_control_chars(line))
  }

  // This lets a proof compare the short text with this one.
  claim result == join_lines(decision_lines(river, release, decision))

  join_lines(decision_lines(river, release, decision))
}

// Gives a decision's first lines, and counts those that it leaves out. It never leaves out a
// screen, since the release would then look safe with that crossing still open.
pub fn describe_short_decision(
  river: River,
  release: Release,
  decision: Decision,
  limit: LineLimit,
) -> Text {
  require release.fits(river)

  spec printed = result.parts('\n')
  spec left_out = lines_before_screens(decision) - limit

  // One run of the whole text's lines is replaced by its count, if there's any to leave out.
  claim if describe_decision(river, release, decision) returns whole {
    if left_out <= 0 {
      result == whole
    } else {
      printed.size == whole.parts('\n').size - left_out + 1
        and printed[..limit] == whole.parts('\n')[..limit]
        and printed[limit] == printf.replace_control_chars(left_out_line(left_out))
        and printed[limit + 1..] == whole.parts('\n')[limit + left_out..]
    }
  }

  // Whoever has only this text still knows of every crossing to screen.
  claim every line in screen_lines(river, decision.screens) {
    printed.has(printf.replace_control_chars(line))
  }

  lines = decision_lines(river, release, decision)
  first_screen = lines.size - decision.screens.size
  if first_screen <= limit { return join_lines(lines) }

  short = lines[..limit] + [left_out_line(first_screen - limit)] + lines[first_screen..]
  prove every at, line in screen_lines(river, decision.screens) { short[limit + 1 + at] == line }
  join_lines(short)
}

fn left_out_line(count: Int) -> Text {
  if count == 1 { "  ... and 1 more line" } else { "  ... and {count} more lines" }
}

spec fn lines_before_screens(decision: Decision) -> Int {
  3 + decision.path.size + decision.breaches.size + decision.other_objectors.size
}

fn decision_lines(river: River, release: Release, decision: Decision) -> List<Text> {
  spec first_screen = lines_before_screens(decision)

  // The screens come last.
  claim result.size == first_screen + decision.screens.size
  claim every at, line in screen_lines(river, decision.screens) {
    result[first_screen + at] == line
  }

  verdict = decision.verdict.name.upper_ascii()
  site = river.name_of(release.site)
  var lines: List<Text> = [
    "{verdict}: {release.lot.name} into {site} on {release.date}",
    deciding_line(river, decision.deciding_reach, decision.level),
    "  Path: {site}",
  ]

  for step in decision.path { lines.push("    {describe_step(river, step)}") }
  for breach in decision.breaches { lines.push("  Not met: {describe_breach(breach)}") }
  for id in decision.other_objectors { lines.push("  Also objecting: {river.name_of(id)}") }
  lines.append(screen_lines(river, decision.screens))

  lines
}

// Lists the reaches that fish can get to from a site, nearest first, and how they come to each.
pub fn describe_waters(river: River, site: ReachId) -> Text {
  normal = Spread.new(river.network, site, :normal)
  flood = Spread.new(river.network, site, :flood)
  flood_only = flood.reaches.filter(id => not normal.has(id))

  var lines: List<Text> = ["At normal level:"]
  for id in normal.reaches { lines.push("  {describe_arrival(river, normal, id)}") }
  if not flood_only.is_empty() { lines.push("Only in a flood:") }
  for id in flood_only { lines.push("  {describe_arrival(river, flood, id)}") }
  join_lines(lines)
}

// Lists each site's periods, and then how many of the sites are ever allowed.
pub fn describe_sites(river: River, lot: Lot, sites: [Site]) -> Text {
  var text = ""
  write_sites(river, lot, sites, piece => text.add(piece))
  text
}

// Passes the same text to `add`, a site at a time, since it can be far larger than the sites are.
pub fn write_sites<E>(river: River, lot: Lot, sites: [Site], add: fn(Str) fails E) {
  for site in sites {
    add(site.periods.map(period => describe_period(river, lot, site.reach, period)).join(""))
  }

  add("Reaches allowed on at least one day: {count_ever_allowed(sites)} of {sites.size}\n")
}

fn describe_period(river: River, lot: Lot, site: ReachId, period: Period) -> Text {
  spec printed = result.parts('\n')

  // No certificate is left out, and no name adds a line.
  claim printed.size
    == period.outlook.to_clear.size + if period.outlook.deciding_reach is none { 2 } else { 3 }

  Period { days, outlook } = period
  verdict = outlook.verdict.name.upper_ascii()
  var lines: List<Text> = [
    "{verdict}: {lot.name} into {river.name_of(site)} from {days.first} through {days.last}",
  ]

  if outlook.deciding_reach is some(id) {
    lines.push(deciding_line(river, id, if outlook.verdict is :refused { :normal } else { :flood }))
  }

  for need in outlook.to_clear {
    lines.push("  To clear: certify {need.source} for {need.disease}")
  }

  join_lines(lines)
}

fn deciding_line(river: River, id: ReachId, level: Level) -> Text {
  "  Deciding reach: {river.name_of(id)}, {describe_level(level)}"
}

// For example, "Spring Creek (Alder cutthroat), from Mill Pool upstream past Mill Weir".
fn describe_arrival(river: River, spread: Spread, id: ReachId) -> Text {
  reach = river.reaches[id]
  var text = reach.name
  for population in reach.populations { text.add(" ({population.name})") }
  step = spread.step_into(id) else return text
  "{text}, from {river.name_of(step.from)} {describe_crossing(river, step)}"
}

table describe_level(level: Level) -> Str {
  :normal => "at normal level"
  :flood  => "in a flood"
}

// A line for each screen. Those that would be printed alike give their connections' positions, or a
// crew could take one for a repeat. Even lines with different names can be printed alike.
fn screen_lines(river: River, screens: [Step]) -> List<Text> {
  claim result.size == screens.size
  claim every at, screen in screens {
    result[at] == screen_line(river, screen) or result[at] == numbered_screen_line(river, screen)
  }

  printed = screens.map(step => printf.replace_control_chars(screen_line(river, step)))
  var counts = Map<Text, Int>()
  for line in printed { counts.increment(line) }

  List.filled_by(screens.size, at => {
    is_unique = counts.get(printed[at]) == 1
    if is_unique {
      screen_line(river, screens[at])
    } else {
      numbered_screen_line(river, screens[at])
    }
  })
}

fn screen_line(river: River, step: Step) -> Text {
  "  Screen first: {describe_screen(river, step)}"
}

fn numbered_screen_line(river: River, step: Step) -> Text {
  "  Screen first: connection {step.connection + 1}, {describe_screen(river, step)}"
}

fn describe_screen(river: River, step: Step) -> Text {
  "from {river.name_of(step.from)} {describe_step(river, step)}"
}

fn describe_step(river: River, step: Step) -> Text {
  "{describe_crossing(river, step)} to {river.name_of(step.to)}"
}

// For example, "upstream past Mill Weir (flood only)".
fn describe_crossing(river: River, step: Step) -> Text {
  var text = "{step.direction.name}"
  if river.network.barrier_on(step) is some(barrier) { text.add(" past {barrier.name}") }
  if not river.network.is_open(step, :normal) { text.add(" (flood only)") }
  text
}

fn describe_breach(breach: Breach) -> Text {
  problem = match breach.fault {
    :strain_not_permitted => "isn't of a permitted strain"
    :not_sterile => "isn't sterile"
    :not_certified(disease) => "has no current certificate for {disease}"
    :could_interbreed => "is fertile and not of the native strain"
  }

  protecting = if breach.population is some(name) { " (protecting {name})" } else { "" }
  "{breach.source} {problem}{protecting}"
}

// A name could hold a line break or an escape, and so pass for a verdict of its own.
fn join_lines(lines: [Text]) -> Text {
  claim result.parts('\n').size == lines.size + 1
  claim result.parts('\n')[lines.size].is_empty()
  claim every at, line in lines { result.parts('\n')[at] == printf.replace_control_chars(line) }

  var text = ""
  for line in lines {
    safe = printf.replace_control_chars(line)
    proof line_is_added(text, safe)
    text.add(safe)
    text.push('\n')
  }

  text
}

// A line with no break in it, added to whole lines, reads back as one more line.
proof fn line_is_added(text: [u8], line: [u8]) {
  require not line.has('\n') and (text.size == 0 or text[text.size - 1] == '\n')
  claim (text + line + ['\n']).parts('\n')
    == text.parts('\n')[..text.parts('\n').size - 1] + [line, []]
}
