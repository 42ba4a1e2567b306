// Runs of days, and where a lot's certificates divide them.
import time { Date }
import ./lots { Lot }

// The days from `first` through `last`.
pub data Window { first: Date, last: Date } where first <= last, "the last day is before the first"

// Divides the window wherever a source starts or stops being certified for a disease. The parts are
// earliest first, and a release gets the same answer on every day of one.
pub fn Window.steady_parts(self, lot: Lot) -> List<Window> {
  var parts = List<Window>(), first = @first
  loop {
    last = last_steady_day(lot, first, @last)
    if edit parts.last() is some(part) and is_certified_alike(lot, part.last, first) {
      part.last = last
    } else {
      parts.push(Window { first, last })
    }

    if last == @last { return parts }
    first = day_after(last)
  }
}

// The last day, up to the limit, until which the lot has just the certificates that it has at
// first.
fn last_steady_day(lot: Lot, first: Date, limit: Date) -> Date {
  var last = limit
  for source in lot.sources {
    for held in source.certificates {
      if first < held.issued <= last { last = day_before(held.issued) }
      if first <= held.expires < last { last = held.expires }
    }
  }

  last
}

// Whether each source is certified for the same diseases on both days, as it is across a renewal.
fn is_certified_alike(lot: Lot, one: Date, other: Date) -> Bool {
  lot.sources.all(source => source.certificates.all(held => {
    held.counts_on(one) == held.counts_on(other)
      or source.is_certified(held.disease, one) == source.is_certified(held.disease, other)
  }))
}

fn day_after(date: Date) -> Date { date.plus_days(1) else panic("a later day is known") }

fn day_before(date: Date) -> Date { date.plus_days(-1) else panic("an earlier day is known") }
