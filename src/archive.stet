// Keeps what reports need of the entries, for the latest days.

import bytes { Bytes }
import ./entries { Day, Entry, Stranding }
import ./readings { Time }
import ./reports { Period, Report }

// That's 800 whole days, even if the latest has only just begun.
const max_days = 801

data KeptDay { summary: Day, stops: List<Stranding> }

// Where the archive begins. For an older save that's a midnight, which it may not have reached yet.
type Start = at(Time) | after_day_of(Time)

pub type Archive {
  start: Start,
  days: List<KeptDay> = [],
  pub readonly last_departure: Time? = none,

  // The stops between floors that the next summary will count.
  stops_today: List<Stranding> = [],
}

pub Archive is Bytes

pub fn Archive.new(start: Time) -> Archive { Archive { start: :at(start) } }

// Begins an archive in a diary that's under way, for the days after the one that has `reached`.
pub fn Archive.after_day_of(reached: Time, last_departure: Time?) -> Archive {
  Archive { start: :after_day_of(reached), last_departure }
}

// Adds the ledger's next entries.
pub fn Archive.add(edit self, entries: [Entry]) {
  for entry in entries {
    match entry {
      :trip(trip) => @last_departure = trip.departed
      :stranding(stop) => @stops_today.push(stop)
      :breakdown(_) | :unknown(_) => {}
      :day(summary) => @end_day(summary)
    }
  }

  if @days.size > max_days { @days.remove_range(0, @days.size - max_days) }
}

fn Archive.end_day(edit self, summary: Day) {
  kept = KeptDay { summary, stops: replace(edit @stops_today, []) }
  match @start {
    :at(_) => @days.push(kept)
    :after_day_of(reached) => if reached < summary.until { @start = :at(summary.until) }
  }
}

// Reports on the days that have had their summaries.
pub fn Archive.report(self, period: Period, is_final: Bool) -> Report {
  days = @days.filter(day => period.has(day.summary.date))
  Report {
    from: days.first()?.summary.from else 0,
    until: days.last()?.summary.until else 0,
    covered: days.sum(day => day.summary.until - day.summary.from),
    trips: days.sum(day => day.summary.trips),
    strandings: days.sum(day => day.summary.strandings),
    breakdowns: days.sum(day => day.summary.breakdowns),
    moving: days.sum(day => day.summary.moving),
    idle: days.sum(day => day.summary.idle),
    suspected: days.sum(day => day.summary.suspected),
    unknown: days.sum(day => day.summary.unknown),
    stops: days.flat_map(day => day.stops),
    is_final,
  }
}
