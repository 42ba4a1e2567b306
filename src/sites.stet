// Where and when a lot may go: what `decide` would say of every site, on every day of a window.
import time { Date }
import ./clearance { Verdict }
import ./lots { Lot }
import ./names { Name }
import ./nearest { nearest_goals }
import ./needs { Need, diseases_to_certify, needs_by_site }
import ./network { ReachId }
import ./river { River }
import ./windows { Window }

// What holds for one release.
pub data Outlook {
  verdict: Verdict,
  // The nearest reach that objects: at normal level if the release is refused, and in a flood if
  // it's conditional. An allowed release has none.
  deciding_reach: ReachId?,
  // The certificates that would make it allowed, in the order of the lot's sources and then of the
  // diseases' bytes. There are none if it's allowed already, or if certificates alone wouldn't do.
  to_clear: Frozen<List<Need>>,
}

// A longest run of days on which a site has the same outlook.
pub data Period { days: Window, outlook: Outlook }

// A reach as a release site. Its periods divide the window, earliest first.
pub data Site { reach: ReachId, periods: List<Period> }

// Takes every reach as a release site, in the river's order.
pub fn find_sites(river: River, lot: Lot, window: Window) -> List<Site> {
  diseases = diseases_to_certify(river, lot)
  var sites = List.filled_by(river.reaches.size, reach => Site { reach, periods: [] })
  for days in window.steady_parts(lot) {
    for reach, outlook in outlooks_on(river, lot, diseases, days.first) {
      extend(edit sites[reach].periods, Period { days, outlook })
    }
  }

  sites
}

// How many of the sites are allowed on at least one day.
pub fn count_ever_allowed(sites: [Site]) -> Int {
  sites.count(site => site.periods.any(period => period.outlook.verdict is :allowed))
}

// The outlook of every site on one day, given each site's diseases to certify.
fn outlooks_on(river: River, lot: Lot, diseases: [List<Name>], date: Date) -> List<Outlook> {
  objects = river.reaches.map(reach => not reach.breaches(lot, date).is_empty())
  normal = nearest_goals(river.network, :normal, objects)
  flood = nearest_goals(river.network, :flood, objects)
  needs = needs_by_site(lot, diseases, date)
  List.filled_by(river.reaches.size, site => Outlook {
    verdict: verdict_given(normal[site] is not none, flood[site] is not none),
    deciding_reach: normal[site] else flood[site],
    to_clear: needs[site],
  })
}

table verdict_given(objects_normally: Bool, objects_in_flood: Bool) -> Verdict {
  true  | _     => :refused
  false | true  => :conditional
  false | false => :allowed
}

// Adds the days that follow a site's last period, as part of that period if nothing has changed.
fn extend(edit periods: List<Period>, take next: Period) {
  if edit periods.last() is some(last) and last.outlook == next.outlook {
    last.days.last = next.days.last
  } else {
    periods.push(next)
  }
}
