// Where and when a lot may go: what `decide` would say of every site, on every day of a window.
part proofs/sites_lemmas

import time { Date }
import ./conditions { lots_take_just_certificates, qualifies }
import ./decisions { Verdict }
import ./lots { Lot }
import ./names { Name }
import ./nearest { nearest_goals }
import ./needs { Need, diseases_to_certify, is_lacking, is_to_certify, needs_by_site }
import ./network { Level, ReachId }
import ./objections { Bars }
import ./paths { can_get_to }
import ./river { River }
import ./windows { Window, holds_the_same, is_day_before, is_division }

// What holds for one release.
pub data Outlook {
  verdict: Verdict,
  // The nearest reach that objects: at normal level if the release is refused, and in a flood if
  // it's conditional. An allowed release has none.
  deciding_reach: ReachId?,
  // The certificates that would make it allowed, in the order of the lot's sources and then of the
  // diseases' bytes. There are none if it's allowed already, or if certificates alone wouldn't do.
  to_clear: Frozen<List<Need>>,
}

// A longest run of days on which a site has the same outlook.
pub data Period { days: Window, outlook: Outlook }

// A reach as a release site. Its periods divide the window, earliest first.
pub data Site { reach: ReachId, periods: List<Period> }

// Takes every reach as a release site, in the river's order.
pub fn find_sites(river: River, lot: Lot, window: Window) -> List<Site> {
  claim result.size == river.reaches.size
  claim every reach, site in result {
    site.reach == reach
      and are_longest_runs(site.periods, window.first, window.last)
      and every period in site.periods { period.is_for(river, lot, reach) }
  }

  prospects = Prospects.new(river, lot)
  parts = window.steady_parts(lot)
  var sites = List.filled_by(river.reaches.size, reach => Site { reach, periods: [] })
  for done, days in parts {
    for reach, outlook in prospects.outlooks_on(days.first) {
      invariant sites.size == river.reaches.size
      invariant every id, site in sites {
        site.reach == id
          and is_done(site.periods, river, lot, id, parts, if id < reach { done + 1 } else { done })
      }

      spec next = Period { days, outlook }
      spec before = sites[reach].periods
      proof outlook_lasts(river, lot, reach, next)
      extend(edit sites[reach].periods, Period { days, outlook })
      proof one_more_is_done(before, sites[reach].periods, next, river, lot, reach, parts, done)
    }
  }

  sites
}

// How many of the sites are allowed on at least one day.
pub fn count_ever_allowed(sites: [Site]) -> Int {
  sites.count(site => site.periods.any(period => period.outlook.verdict is :allowed))
}

// What a river holds for a lot whatever the date: its bars, and each site's diseases to certify.
type Prospects { bars: Bars, diseases: List<List<Name>> }
  claim @diseases.size == @bars.river.reaches.size
  claim every site, listed in @diseases {
    every disease: Name {
      listed.has(disease) == is_to_certify(@bars.river, @bars.lot, site, disease)
    }
  }

fn Prospects.new(river: River, lot: Lot) -> Prospects {
  claim identical(result.bars.river, river) and identical(result.bars.lot, lot)

  bars = Bars.new(river, lot)
  diseases = diseases_to_certify(bars)
  Prospects { bars, diseases }
}

// The outlook of every site on one day.
fn Prospects.outlooks_on(self, date: Date) -> List<Outlook> {
  claim result.size == @bars.river.reaches.size
  claim every site, outlook in result { outlook.is_for(@bars.river, @bars.lot, site, date) }

  objects = @bars.objections_on(date)
  normal = nearest_goals(@bars.river.network, :normal, objects)
  flood = nearest_goals(@bars.river.network, :flood, objects)
  needs = needs_by_site(@bars.lot, @diseases, date)
  List.filled_by(objects.size, site => Outlook {
    verdict: verdict_given(normal[site] is not none, flood[site] is not none),
    deciding_reach: normal[site] else flood[site],
    to_clear: needs[site],
  })
}

table verdict_given(objects_normally: Bool, objects_in_flood: Bool) -> Verdict {
  true  | _     => :refused
  false | true  => :conditional
  false | false => :allowed
}

// Adds the days that follow a site's last period, as part of that period if nothing has changed.
fn extend(edit periods: List<Period>, take next: Period) {
  proved require if periods.last() is some(last) { is_day_before(last.days.last, next.days.first) }
  claim is_extended(old periods, periods, old next)

  if edit periods.last() is some(last) and last.outlook == next.outlook {
    last.days.last = next.days.last
  } else {
    periods.push(next)
  }
}

// The rest of this file defines the terms that the claims above use.

// Whether fish can get from the site to this reach, and the lot doesn't qualify for it.
pub spec fn is_objector(
  river: River,
  lot: Lot,
  site: ReachId,
  date: Date,
  level: Level,
  id: ReachId,
) -> Bool {
  id < river.reaches.size
    and can_get_to(river.network, level, site, id)
    and not qualifies(lot, river.reaches[id], date)
}

pub spec fn has_objector(river: River, lot: Lot, site: ReachId, date: Date, level: Level) -> Bool {
  any id in 0..river.reaches.size { is_objector(river, lot, site, date, level, id) }
}

// Whether this is the outlook for releasing the lot at that site on that date.
pub spec fn Outlook.is_for(self, river: River, lot: Lot, site: ReachId, date: Date) -> Bool {
  opaque

  is_clear_normally = not has_objector(river, lot, site, date, :normal)
  is_verdict_right = match @verdict {
    :allowed => is_clear_normally
      and not has_objector(river, lot, site, date, :flood)
      and @deciding_reach is none
    :conditional => is_clear_normally
      and @deciding_reach is some(id)
      and is_objector(river, lot, site, date, :flood, id)
    :refused => @deciding_reach is some(id) and is_objector(river, lot, site, date, :normal, id)
  }

  is_verdict_right and every need: Need {
    @to_clear.has(need)
      == (is_to_certify(river, lot, site, need.disease) and is_lacking(lot, need, date))
  }
}

pub spec fn Period.is_for(self, river: River, lot: Lot, site: ReachId) -> Bool {
  every date: Date {
    if @days.has(date) { @outlook.is_for(river, lot, site, date) }
  }
}

// Whether the periods run from `first` through `last`, and none could be joined to the next.
pub spec fn are_longest_runs(periods: [Period], first: Date, last: Date) -> Bool {
  is_division(periods.map(period => period.days), first, last)
    and every at in 1..periods.size { periods[at - 1].outlook != periods[at].outlook }
}
