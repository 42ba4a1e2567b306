// The words that the reports share, and how they all put their lines together.
import printf
import ../network { Level, ReachId, Step }
import ../river { River }

internal fn deciding_line(river: River, id: ReachId, level: Level) -> Text {
  "  Deciding reach: {river.name_of(id)}, {describe_level(level)}"
}

table describe_level(level: Level) -> Str {
  :normal => "at normal level"
  :flood  => "in a flood"
}

// For example, "upstream past Mill Weir (flood only)".
internal fn describe_crossing(river: River, step: Step) -> Text {
  var text = "{step.direction.name}"
  if river.network.barrier_on(step) is some(barrier) { text.add(" past {barrier.name}") }
  if not river.network.is_open(step, :normal) { text.add(" (flood only)") }
  text
}

// A name could hold a line break or an escape, and so pass for a verdict of its own.
internal fn join_lines(lines: [Text]) -> Text {
  claim result.parts('\n').size == lines.size + 1
  claim result.parts('\n')[lines.size].is_empty()
  claim every at, line in lines { result.parts('\n')[at] == printf.replace_control_chars(line) }

  var text = ""
  for line in lines {
    safe = printf.replace_control_chars(line)
    proof line_is_added(text, safe)
    text.add(safe)
    text.push('\n')
  }

  text
}

// A line with no break in it, added to whole lines, reads back as one more line.
proof fn line_is_added(text: [u8], line: [u8]) {
  require not line.has('\n') and (text.size == 0 or text[text.size - 1] == '\n')
  claim (text + line + ['\n']).parts('\n')
    == text.parts('\n')[..text.parts('\n').size - 1] + [line, []]
}
