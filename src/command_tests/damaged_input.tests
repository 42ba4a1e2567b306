// The example's files with a byte changed or cut off, given to the calls that the command makes.
import clearance { Plan, River, Window, decide, describe_decision, describe_sites, find_sites }
import tasks
import ../main { plan_json, river_json }
import ../samples { day }

// Changes one byte of a file, or cuts it off there.
fn damaged(text: Str, position: u16, new_byte: u8?) -> List<u8> {
  var bytes = copy text.bytes
  index = Int(position) % bytes.size
  if new_byte is some(byte) { bytes[index] = byte } else { bytes.truncate(index) }
  bytes
}

fn try_to_decide(survey: [u8], plan_text: [u8]) {
  river = River.from_json(survey) catch _ { return }
  schedule = (Plan.from_json(plan_text).resolve(river)) catch _ { return }
  for index in 0..schedule.size() {
    release = schedule.release(index)
    _ = describe_decision(river, release, decide(river, release))
    window = Window { first: release.date, last: day("9999-12-31") }
    _ = describe_sites(river, release.lot, find_sites(river, release.lot, window))
  }
}

test "damaged input causes no panic and no hang" (position: u16, new_byte: u8?) {
  tasks.isolated(limits: tasks.Limits { cpu: :total(1s), memory: 1 << 28 }, () => {
    try_to_decide(damaged(river_json, position, new_byte), plan_json)
    try_to_decide(river_json, damaged(plan_json, position, new_byte))
  })
}
