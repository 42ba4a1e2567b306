// Words the waters that fish can get to, for a person to read.
import ../network { ReachId }
import ../river { River }
import ../spread { Spread }
import ./wording { describe_crossing, join_lines }

// Lists the reaches that fish can get to from a site, nearest first, and how they come to each.
pub fn describe_waters(river: River, site: ReachId) -> Text {
  normal = Spread.new(river.network, site, :normal)
  flood = Spread.new(river.network, site, :flood)
  flood_only = flood.reaches.filter(id => not normal.has(id))

  var lines: List<Text> = ["At normal level:"]
  for id in normal.reaches { lines.push("  {describe_arrival(river, normal, id)}") }
  if not flood_only.is_empty() { lines.push("Only in a flood:") }
  for id in flood_only { lines.push("  {describe_arrival(river, flood, id)}") }
  join_lines(lines)
}

// For example, "Spring Creek (Alder cutthroat), from Mill Pool upstream past Mill Weir".
fn describe_arrival(river: River, spread: Spread, id: ReachId) -> Text {
  reach = river.reaches[id]
  var text = reach.name
  for population in reach.populations { text.add(" ({population.name})") }
  step = spread.step_into(id) else return text
  "{text}, from {river.name_of(step.from)} {describe_crossing(river, step)}"
}
