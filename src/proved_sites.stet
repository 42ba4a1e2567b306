// What `find_sites` promises a manager, in terms of what `decide` would say of each release.
import time { Date }
import ./conditions { lots_take_just_certificates, qualifies }
import ./decisions { Release, decide, is_harmless }
import ./lots { Lot, Source }
import ./names { Name }
import ./needs { Need, is_barred_at, is_lacking, is_required_at }
import ./network { Level, Network, ReachId, Step }
import ./paths { can_get_to }
import ./river { River }
import ./sites { Period, Site, find_sites, has_objector }
import ./spread { Swim, is_path }
import ./windows { Window, each_day_is_in_one_part }

// A site's periods have each day of the window exactly once, and no other day.
pub proof fn each_day_has_one_period(
  river: River,
  lot: Lot,
  window: Window,
  site: Site,
  date: Date,
) {
  require find_sites(river, lot, window).has(site)
  claim site.periods.count(period => period.days.has(date)) == if window.has(date) { 1 } else { 0 }

  each_day_is_in_one_part(site.periods.map(period => period.days), window.first, window.last, date)
}

// On each of its days, a period has the verdict that the release would get. The two lots may list
// their sources in different orders, as those from `Schedule.lot` and `Schedule.release` do.
pub proof fn verdict_is_as_decided(
  river: River,
  lot: Lot,
  window: Window,
  period: Period,
  release: Release,
) {
  require release.fits(river) and period.days.has(release.date)
  require find_sites(river, lot, window)[release.site].periods.has(period)
  require every source: Source { release.lot.sources.has(source) == lot.sources.has(source) }
  claim if decide(river, release) returns decision { period.outlook.verdict == decision.verdict }

  prove period.outlook.is_for(river, lot, release.site, release.date)
  prove every reach in river.reaches {
    qualifies(lot, reach, release.date) == qualifies(release.lot, reach, release.date)
  }

  prove has_objector(river, lot, release.site, release.date, :normal)
    == has_objector(river, release.lot, release.site, release.date, :normal)
  prove has_objector(river, lot, release.site, release.date, :flood)
    == has_objector(river, release.lot, release.site, release.date, :flood)

  harm_takes_an_objector(river, release, :normal)
  harm_takes_an_objector(river, release, :flood)
}

// Whether these are the same fish, and on that date they've gained just these certificates.
pub spec fn source_has_gained(after: Source, before: Source, gained: [Need], date: Date) -> Bool {
  after.strain == before.strain and after.fertility == before.fertility and every disease: Name {
    after.holds(disease, date)
      == (before.holds(disease, date) or gained.has(Need { source: before.name, disease }))
  }
}

pub spec fn has_gained(after: Lot, before: Lot, gained: [Need], date: Date) -> Bool {
  (every source in after.sources {
    any earlier in before.sources { source_has_gained(source, earlier, gained, date) }
  })
    and every earlier in before.sources {
      any source in after.sources { source_has_gained(source, earlier, gained, date) }
    }
}

// Whichever certificates a lot gains, a release that wasn't allowed becomes so exactly when it has
// some to clear, and they're all among those.
pub proof fn to_clear_is_just_what_it_takes(
  river: River,
  lot: Lot,
  window: Window,
  period: Period,
  retested: Release,
  gained: [Need],
) {
  require retested.fits(river) and period.days.has(retested.date)
  require find_sites(river, lot, window)[retested.site].periods.has(period)
  require has_gained(retested.lot, lot, gained, retested.date)

  spec needs = period.outlook.to_clear
  claim if period.outlook.verdict is :allowed { needs.is_empty() }
  claim if period.outlook.verdict is not :allowed and decide(river, retested) returns decision {
    (decision.verdict is :allowed)
      == (not needs.is_empty() and every need in needs { gained.has(need) })
  }

  spec site = retested.site
  spec date = retested.date
  prove period.outlook.is_for(river, lot, site, date)
  harm_takes_an_objector(river, retested, :flood)
  flood_keeps_objectors(river, retested.lot, site, date)
  objector_takes_a_bar_or_a_need(river, lot, site, date)
  objector_takes_a_bar_or_a_need(river, retested.lot, site, date)
  gains_leave_the_rest(river, lot, retested.lot, gained, site, date)
  prove (period.outlook.verdict is :allowed) == not has_objector(river, lot, site, date, :flood)
  prove every need: Need {
    needs.has(need)
      == (not is_barred_at(river, lot, site) and is_needed(river, lot, site, date, need))
  }

  prove if needs.first() is some(need) {
    is_needed(river, lot, site, date, need) and not is_barred_at(river, lot, site)
  }

  prove if period.outlook.verdict is not :allowed {
    has_objector(river, retested.lot, site, date, :flood)
      == (needs.is_empty() or any need in needs { not gained.has(need) })
  }
}

proof fn harm_takes_an_objector(river: River, release: Release, level: Level) {
  claim is_harmless(river, release, level)
    == not has_objector(river, release.lot, release.site, release.date, level)
}

proof fn flood_keeps_objectors(river: River, lot: Lot, site: ReachId, date: Date) {
  claim if has_objector(river, lot, site, date, :normal) {
    has_objector(river, lot, site, date, :flood)
  }

  prove every swim: Swim {
    if is_path(river.network, :normal, site, swim.steps, swim.end) {
      can_get_to(river.network, :flood, site, swim.end)
    }
  } by {
    flood_keeps_path(river.network, site, swim.steps, swim.end)
  }
}

proof fn flood_keeps_path(network: Network, site: ReachId, steps: [Step], end: ReachId) {
  require is_path(network, :normal, site, steps, end)
  claim is_path(network, :flood, site, steps, end)

  if steps.last() is some(last) {
    flood_keeps_path(network, site, steps[..steps.size - 1], last.from)
  }
}

spec fn is_needed(river: River, lot: Lot, site: ReachId, date: Date, need: Need) -> Bool {
  is_required_at(river, site, need.disease) and is_lacking(lot, need, date)
}

spec fn lacks_any(river: River, lot: Lot, site: ReachId, date: Date) -> Bool {
  any source in lot.sources {
    any disease: Name {
      is_required_at(river, site, disease) and not source.holds(disease, date)
    }
  }
}

proof fn objector_takes_a_bar_or_a_need(river: River, lot: Lot, site: ReachId, date: Date) {
  claim has_objector(river, lot, site, date, :flood)
    == (is_barred_at(river, lot, site) or lacks_any(river, lot, site, date))

  lots_take_just_certificates(lot, river.reaches, date)
}

proof fn gains_leave_the_rest(
  river: River,
  before: Lot,
  after: Lot,
  gained: [Need],
  site: ReachId,
  date: Date,
) {
  require has_gained(after, before, gained, date)
  claim is_barred_at(river, after, site) == is_barred_at(river, before, site)
  claim lacks_any(river, before, site, date)
    == any need: Need { is_needed(river, before, site, date, need) }
  claim lacks_any(river, after, site, date) == any need: Need {
    is_needed(river, before, site, date, need) and not gained.has(need)
  }

  prove every source in before.sources {
    every disease: Name {
      if is_required_at(river, site, disease) and not source.holds(disease, date) {
        is_needed(river, before, site, date, Need { source: source.name, disease })
      }
    }
  }
}
