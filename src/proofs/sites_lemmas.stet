// What the proofs need, to follow a site's periods as the window's parts are added to them.
part of sites

spec fn is_extended(before: [Period], after: [Period], next: Period) -> Bool {
  opaque

  if before.last() is some(last) and last.outlook == next.outlook {
    after.size == before.size
      and after[..after.size - 1] == before[..before.size - 1]
      and after[after.size - 1].outlook == next.outlook
      and after[after.size - 1].days.first == last.days.first
      and after[after.size - 1].days.last == next.days.last
  } else {
    after == before + [next]
  }
}

// What holds of a site's periods once this many of the window's parts have been added.
spec fn is_done(
  periods: [Period],
  river: River,
  lot: Lot,
  site: ReachId,
  parts: [Window],
  count: Int,
) -> Bool {
  opaque

  if not (0 < count <= parts.size) { return periods.is_empty() }
  are_longest_runs(periods, parts[0].first, parts[count - 1].last)
    and every period in periods { period.is_for(river, lot, site) }
}

proof fn one_more_is_done(
  before: [Period],
  after: [Period],
  next: Period,
  river: River,
  lot: Lot,
  site: ReachId,
  parts: [Window],
  count: Size,
) {
  require count < parts.size and next.days == parts[count] and next.is_for(river, lot, site)
  require count == 0 or is_day_before(parts[count - 1].last, next.days.first)
  require is_done(before, river, lot, site, parts, count) and is_extended(before, after, next)
  claim is_done(after, river, lot, site, parts, count + 1)

  prove are_longest_runs(after, parts[0].first, next.days.last)
  prove after[after.size - 1].is_for(river, lot, site)
  prove every period in after { period.is_for(river, lot, site) }
}

// What's right on the first of some steady days is right on all of them.
proof fn outlook_lasts(river: River, lot: Lot, site: ReachId, period: Period) {
  require period.days.is_steady(lot) and period.outlook.is_for(river, lot, site, period.days.first)
  claim period.is_for(river, lot, site)

  prove every date: Date {
    if period.days.has(date) { period.outlook.is_for(river, lot, site, date) }
  } by {
    outlook_is_the_same(river, lot, site, period.outlook, period.days.first, date)
  }
}

proof fn outlook_is_the_same(
  river: River,
  lot: Lot,
  site: ReachId,
  outlook: Outlook,
  one: Date,
  other: Date,
) {
  require holds_the_same(lot, one, other) and outlook.is_for(river, lot, site, one)
  claim outlook.is_for(river, lot, site, other)

  // On either day, a welcome depends on the date only through the certificates that are held.
  lots_take_just_certificates(lot, river.reaches, one)
  lots_take_just_certificates(lot, river.reaches, other)
  prove every reach in river.reaches { qualifies(lot, reach, one) == qualifies(lot, reach, other) }
}
