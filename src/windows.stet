// Runs of days, and where a lot's certificates divide them.
import time { Date }
import ./lots { Lot }

// The days from `first` through `last`.
pub data Window { first: Date, last: Date } where first <= last, "the last day is before the first"

pub spec fn Window.has(self, date: Date) -> Bool { @first <= date and date <= @last }

pub spec fn is_day_before(earlier: Date, later: Date) -> Bool {
  earlier < later and every date: Date { date <= earlier or later <= date }
}

// Whether the parts run from `first` through `last`, each starting the day after the one before.
pub spec fn is_division(parts: [Window], first: Date, last: Date) -> Bool {
  parts.size > 0
    and parts[0].first == first
    and parts[parts.size - 1].last == last
    and every at in 1..parts.size { is_day_before(parts[at - 1].last, parts[at].first) }
}

pub spec fn holds_the_same(lot: Lot, one: Date, other: Date) -> Bool {
  every source in lot.sources {
    every disease: Text { source.holds(disease, one) == source.holds(disease, other) }
  }
}

pub spec fn Window.is_steady(self, lot: Lot) -> Bool {
  every date: Date {
    if @has(date) { holds_the_same(lot, @first, date) }
  }
}

// Divides the window wherever a source starts or stops being certified for a disease. The parts are
// earliest first, and a release gets the same answer on every day of one.
pub fn Window.steady_parts(self, lot: Lot) -> List<Window> {
  claim is_division(result, @first, @last)
  claim every part in result { part.is_steady(lot) }

  var parts = List<Window>(), first = @first
  loop {
    invariant if parts.last() is some(part) {
      is_division(parts, @first, part.last) and is_day_before(part.last, first)
    } else {
      first == @first
    }

    invariant every part in parts { part.is_steady(lot) }

    last = last_steady_day(lot, first, @last)
    if edit parts.last() is some(part) and is_certified_alike(lot, part.last, first) {
      part.last = last
    } else {
      parts.push(Window { first, last })
    }

    if last == @last { return parts }
    first = day_after(last)
  }
}

// The last day, up to the limit, until which the lot has just the certificates that it has at
// first.
fn last_steady_day(lot: Lot, first: Date, limit: Date) -> Date {
  proved require first <= limit
  claim first <= result <= limit
  claim every source in lot.sources {
    every held in source.certificates {
      not (first < held.issued <= result) and not (first <= held.expires < result)
    }
  }

  var last = limit
  for source in lot.sources {
    for held in source.certificates {
      if first < held.issued <= last { last = day_before(held.issued) }
      if first <= held.expires < last { last = held.expires }
    }
  }

  last
}

// Whether each source is certified for the same diseases on both days, as it is across a renewal.
fn is_certified_alike(lot: Lot, one: Date, other: Date) -> Bool {
  claim if result { holds_the_same(lot, one, other) }

  lot.sources.all(source => source.certificates.all(held => {
    held.counts_on(one) == held.counts_on(other)
      or source.is_certified(held.disease, one) == source.is_certified(held.disease, other)
  }))
}

fn day_after(date: Date) -> Date {
  claim is_day_before(date, result)

  date.plus_days(1) else panic("a later day is known")
}

fn day_before(date: Date) -> Date {
  claim is_day_before(result, date)

  date.plus_days(-1) else panic("an earlier day is known")
}

// A division has each day of its window in exactly one part, and has no other day.
pub proof fn each_day_is_in_one_part(parts: [Window], first: Date, last: Date, date: Date) {
  require is_division(parts, first, last)
  claim first <= last
  claim parts.count(part => part.has(date)) == if first <= date <= last { 1 } else { 0 }

  if parts.size > 1 {
    each_day_is_in_one_part(parts[..parts.size - 1], first, parts[parts.size - 2].last, date)
  }
}
