// Words a lot's sites and their periods, for a person to read.
import ../lots { Lot }
import ../network { ReachId }
import ../river { River }
import ../sites { Period, Site, count_ever_allowed }
import ./wording { deciding_line, join_lines }

// Lists each site's periods, and then how many of the sites are ever allowed.
pub fn describe_sites(river: River, lot: Lot, sites: [Site]) -> Text {
  var text = ""
  write_sites(river, lot, sites, piece => text.add(piece))
  text
}

// Passes the same text to `add`, a site at a time, since it can be far larger than the sites are.
pub fn write_sites<E>(river: River, lot: Lot, sites: [Site], add: fn(Str) fails E) {
  for site in sites {
    add(site.periods.map(period => describe_period(river, lot, site.reach, period)).join(""))
  }

  add("Reaches allowed on at least one day: {count_ever_allowed(sites)} of {sites.size}\n")
}

fn describe_period(river: River, lot: Lot, site: ReachId, period: Period) -> Text {
  spec printed = result.parts('\n')

  // No certificate is left out, and no name adds a line.
  claim printed.size
    == period.outlook.to_clear.size + if period.outlook.deciding_reach is none { 2 } else { 3 }

  Period { days, outlook } = period
  verdict = outlook.verdict.name.upper_ascii()
  var lines: List<Text> = [
    "{verdict}: {lot.name} into {river.name_of(site)} from {days.first} through {days.last}",
  ]

  if outlook.deciding_reach is some(id) {
    lines.push(deciding_line(river, id, if outlook.verdict is :refused { :normal } else { :flood }))
  }

  for need in outlook.to_clear {
    lines.push("  To clear: certify {need.source} for {need.disease}")
  }

  join_lines(lines)
}
