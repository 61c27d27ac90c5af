// What a report says, and the periods that one can be asked for. Durations are in milliseconds.

import time { Date }
import ./entries { Place, Stranding }
import ./readings { Time }

// A date on the building's calendar. Any numbers may be passed, so that an impossible date is
// refused and doesn't stop the logger.
pub data LocalDate { year: Int, month: Int, day: Int }

spec fn LocalDate.names(self, date: Date) -> Bool {
  @year == date.year and @month == date.month and @day == date.day
}

// Why a report was refused. With `reversed`, the last date is before the first.
pub type BadPeriod = bad_date | reversed

// Both dates are included.
pub data Period { first: Date, last: Date }

pub fn check_period(first: LocalDate, last: LocalDate) -> Period fails BadPeriod {
  claim if succeeds { first.names(result.first) and last.names(result.last) }

  period = Period { first: check_date(first), last: check_date(last) }
  if period.last.is_before(period.first) { fail :reversed }
  period
}

fn check_date(date: LocalDate) -> Date fails BadPeriod {
  Date.of(date.year, date.month, date.day) else fail :bad_date
}

pub fn Period.has(self, date: Date) -> Bool {
  not date.is_before(@first) and not date.is_after(@last)
}

// How an outage ended. It's `unseen` if unknown time cut off its last piece.
pub type Ending = trip | ongoing | unseen

// One counted breakdown with all its pieces, from the first one's `still_since` to the last one's
// end. `place` is the first one's.
pub data Outage {
  from: Time,
  until: Time,
  place: Place,

  // These add up to the time from `from` to `until`.
  unknown: Int = 0,
  standing: Int = 0,

  // The part of the standing time that's in the pieces.
  suspected: Int = 0,
  ending: Ending = :unseen,
}

pub data Report {
  // The part of the period that the diary covers, and its length. If there's none, all three are 0.
  from: Time,
  until: Time,
  covered: Int,

  // The sums of those days' summaries.
  trips: Int,
  strandings: Int,
  breakdowns: Int,
  moving: Int,
  idle: Int,
  suspected: Int,
  unknown: Int,

  // The standing time of outages that's inside the covered time.
  standing: Int,

  // Each outage that overlaps the covered time, whole, oldest first.
  outages: List<Outage>,

  // The stops between floors that those days count, oldest first.
  stops: List<Stranding>,

  // A final report never changes while its days are kept.
  is_final: Bool,
}
