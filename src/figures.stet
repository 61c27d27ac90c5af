// What a report has to say, going by the entries. None of this is built.

import ./entries { Day, Entry }
import ./reports { LocalDate, Period, Report }

pub spec fn is_real(date: LocalDate) -> Bool {
  is_leap = date.year % 4 == 0 and (date.year % 100 != 0 or date.year % 400 == 0)
  length = match date.month {
    2 => if is_leap { 29 } else { 28 }
    4 | 6 | 9 | 11 => 30
    else => 31
  }

  0 <= date.year <= 9999 and 1 <= date.month <= 12 and 1 <= date.day <= length
}

// The totals that a report takes from the summaries, which is all but its standing time.
pub type Figure = covered | trips | strandings | breakdowns | moving | idle | suspected | unknown

pub spec fn reported(report: Report, figure: Figure) -> Int {
  match figure {
    :covered => report.covered
    :trips => report.trips
    :strandings => report.strandings
    :breakdowns => report.breakdowns
    :moving => report.moving
    :idle => report.idle
    :suspected => report.suspected
    :unknown => report.unknown
  }
}

pub spec fn summarized(day: Day, figure: Figure) -> Int {
  match figure {
    :covered => day.until - day.from
    :trips => day.trips
    :strandings => day.strandings
    :breakdowns => day.breakdowns
    :moving => day.moving
    :idle => day.idle
    :suspected => day.suspected
    :unknown => day.unknown
  }
}

pub spec fn is_in(day: Day, period: Period) -> Bool {
  period.first.day_number() <= day.date.day_number() <= period.last.day_number()
}

pub spec fn sum_of(days: [Day], period: Period, figure: Figure) -> Int {
  days.sum(day => if is_in(day, period) { summarized(day, figure) } else { 0 })
}

pub spec fn summaries_in(entries: [Entry]) -> [Day] {
  entries.flat_map(entry => if entry is :day(day) { [day] } else { [] })
}

pub spec fn latest(days: [Day]) -> [Day] { days[max(0, days.size - 801)..] }

// `later` begins on the day after `earlier` ends, and `both` is the two together.
pub spec fn adjoin(earlier: Period, later: Period, both: Period) -> Bool {
  later.first.day_number() == earlier.last.day_number() + 1
    and both == Period { first: earlier.first, last: later.last }
    and earlier.first.day_number() <= earlier.last.day_number()
    and later.first.day_number() <= later.last.day_number()
}
