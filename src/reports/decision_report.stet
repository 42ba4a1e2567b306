// Words a decision for a person to read, whole or kept short.
import printf
import ../conditions { Breach }
import ../decisions { Decision, Release }
import ../network { Step }
import ../river { River }
import ./wording { deciding_line, describe_crossing, join_lines }

// How many of a decision's first lines to show. Two are enough for the verdict and deciding reach.
pub type LineLimit = Int where 2 <= it <= 1000

pub fn describe_decision(river: River, release: Release, decision: Decision) -> Text {
  require release.fits(river)

  spec printed = result.parts('\n')

  // Nothing is left out, and no name adds a line. The last part is the empty one after the last
  // line.
  claim printed.size == lines_before_screens(decision) + decision.screens.size + 1
  claim every line in screen_lines(river, decision.screens) {
    printed.has(printf.replace_control_chars(line))
  }

  // This lets a proof compare the short text with this one.
  claim result == join_lines(decision_lines(river, release, decision))

  join_lines(decision_lines(river, release, decision))
}

// Gives a decision's first lines, and counts those that it leaves out. It never leaves out a
// screen, since the release would then look safe with that crossing still open.
pub fn describe_short_decision(
  river: River,
  release: Release,
  decision: Decision,
  limit: LineLimit,
) -> Text {
  require release.fits(river)

  spec printed = result.parts('\n')
  spec left_out = lines_before_screens(decision) - limit

  // One run of the whole text's lines is replaced by its count, if there's any to leave out.
  claim if describe_decision(river, release, decision) returns whole {
    if left_out <= 0 {
      result == whole
    } else {
      printed.size == whole.parts('\n').size - left_out + 1
        and printed[..limit] == whole.parts('\n')[..limit]
        and printed[limit] == printf.replace_control_chars(left_out_line(left_out))
        and printed[limit + 1..] == whole.parts('\n')[limit + left_out..]
    }
  }

  // Whoever has only this text still knows of every crossing to screen.
  claim every line in screen_lines(river, decision.screens) {
    printed.has(printf.replace_control_chars(line))
  }

  lines = decision_lines(river, release, decision)
  first_screen = lines.size - decision.screens.size
  if first_screen <= limit { return join_lines(lines) }

  short = lines[..limit] + [left_out_line(first_screen - limit)] + lines[first_screen..]
  prove every at, line in screen_lines(river, decision.screens) { short[limit + 1 + at] == line }
  join_lines(short)
}

fn left_out_line(count: Int) -> Text {
  if count == 1 { "  ... and 1 more line" } else { "  ... and {count} more lines" }
}

// The verdict, the deciding reach and the site take three lines.
spec fn lines_before_screens(decision: Decision) -> Int {
  3 + decision.path.size + decision.breaches.size + decision.other_objectors.size
}

fn decision_lines(river: River, release: Release, decision: Decision) -> List<Text> {
  spec first_screen = lines_before_screens(decision)

  // The screens come last.
  claim result.size == first_screen + decision.screens.size
  claim every at, line in screen_lines(river, decision.screens) {
    result[first_screen + at] == line
  }

  verdict = decision.verdict.name.upper_ascii()
  site = river.name_of(release.site)
  var lines: List<Text> = [
    "{verdict}: {release.lot.name} into {site} on {release.date}",
    deciding_line(river, decision.deciding_reach, decision.level),
    "  Path: {site}",
  ]

  for step in decision.path { lines.push("    {describe_step(river, step)}") }
  for breach in decision.breaches { lines.push("  Not met: {describe_breach(breach)}") }
  for id in decision.other_objectors { lines.push("  Also objecting: {river.name_of(id)}") }
  lines.append(screen_lines(river, decision.screens))

  lines
}

fn describe_step(river: River, step: Step) -> Text {
  "{describe_crossing(river, step)} to {river.name_of(step.to)}"
}

fn describe_breach(breach: Breach) -> Text {
  problem = match breach.fault {
    :strain_not_permitted => "isn't of a permitted strain"
    :not_sterile => "isn't sterile"
    :not_certified(disease) => "has no current certificate for {disease}"
    :could_interbreed => "is fertile and not of the native strain"
  }

  protecting = if breach.population is some(name) { " (protecting {name})" } else { "" }
  "{breach.source} {problem}{protecting}"
}

// A line for each screen. Those that would be printed alike give their connections' positions, or a
// crew could take one for a repeat.
fn screen_lines(river: River, screens: [Step]) -> List<Text> {
  claim result.size == screens.size
  claim every at, screen in screens {
    any is_numbered: Bool {
      result[at] == screen_line(screen, locate(river, screen), is_numbered)
    }
  }

  places = screens.map(screen => locate(river, screen))
  has_lookalike = find_lookalikes(places)
  List.filled_by(screens.size, at => screen_line(screens[at], places[at], has_lookalike[at]))
}

fn screen_line(screen: Step, place: Str, is_numbered: Bool) -> Text {
  number = if is_numbered { "connection {screen.connection + 1}, " } else { "" }
  "  Screen first: {number}{place}"
}

// For example, "from Mill Pool upstream past Mill Weir (flood only) to Spring Creek".
fn locate(river: River, step: Step) -> Text {
  "from {river.name_of(step.from)} {describe_step(river, step)}"
}

// For each text, whether another one would be printed the same. Even different texts can be, since
// all control characters are printed alike.
fn find_lookalikes(texts: [Text]) -> List<Bool> {
  printed = texts.map(text => printf.replace_control_chars(text))
  var counts = Map<Text, Int>()
  for text in printed { counts.increment(text) }
  printed.map(text => counts.get(text) != 1)
}
