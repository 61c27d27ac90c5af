// What a report says, and the periods that one can be asked for. Durations are in milliseconds.

import time { Date }
import ./entries { Stranding }
import ./readings { Time }

// A date on the building's calendar. Any numbers may be passed, so that an impossible date is
// refused and doesn't stop the logger.
pub data LocalDate { year: Int, month: Int, day: Int }

// Why a report was refused. With `reversed`, the last date is before the first.
pub type BadPeriod = bad_date | reversed

// Both dates are included.
pub data Period { first: Date, last: Date }

pub fn check_period(first: LocalDate, last: LocalDate) -> Period fails BadPeriod {
  period = Period { first: check_date(first), last: check_date(last) }
  if period.last.is_before(period.first) { fail :reversed }
  period
}

fn check_date(date: LocalDate) -> Date fails BadPeriod {
  Date.of(date.year, date.month, date.day) else fail :bad_date
}

pub fn Period.has(self, date: Date) -> Bool {
  not date.is_before(@first) and not date.is_after(@last)
}

pub data Report {
  // The part of the period that the diary covers, and its length. If there's none, all three are 0.
  from: Time,
  until: Time,
  covered: Int,

  // The sums of those days' summaries.
  trips: Int,
  strandings: Int,
  breakdowns: Int,
  moving: Int,
  idle: Int,
  suspected: Int,
  unknown: Int,

  // The stops between floors that those days count, oldest first.
  stops: List<Stranding>,

  // A final report never changes while its days are kept.
  is_final: Bool,
}
