// What a day's summary has to say, going by the other entries. None of this is built.

import ./entries { Day, Entry }
import ./readings { Time }
import ./rules { Stretch }

pub type Total = trips | breakdowns | moving | suspected | unknown

pub spec fn stated(day: Day, total: Total) -> Int {
  match total {
    :trips => day.trips
    :breakdowns => day.breakdowns
    :moving => day.moving
    :suspected => day.suspected
    :unknown => day.unknown
  }
}

// Returns what an entry adds to one of a period's totals.
pub spec fn share(entry: Entry, total: Total, period: Stretch) -> Int {
  match (total, entry) {
    (:trips, :trip(trip)) if period.has(trip.departed) => 1
    (:breakdowns, :breakdown(part)) if part.is_new and period.has(part.from) => 1
    (:moving, :trip(trip)) => overlap(period, trip.departed, trip.arrived)
    (:suspected, :breakdown(part)) => overlap(period, part.from, part.until)
    (:unknown, :unknown(part)) => overlap(period, part.from, part.until)
    else => 0
  }
}

pub spec fn overlap(period: Stretch, from: Time, until: Time) -> Int {
  max(0, min(until, period.until) - max(from, period.from))
}

pub spec fn tally(entries: [Entry], total: Total, period: Stretch) -> Int {
  entries.sum(entry => share(entry, total, period))
}

// Each summary's totals are those of all the entries, whether they come before it or after.
pub spec fn totals_match(entries: [Entry]) -> Bool {
  every entry in entries {
    if entry is :day(day) {
      every total: Total {
        stated(day, total) == tally(entries, total, Stretch { from: day.from, until: day.until })
      }
    }
  }
}

// Any summary of just this period has the right total, and has ended by `end`.
pub spec fn is_summed_up(entries: [Entry], total: Total, period: Stretch, end: Time) -> Bool {
  every entry in entries {
    if entry is :day(day) and day.from == period.from and day.until == period.until {
      day.until <= end and stated(day, total) == tally(entries, total, period)
    }
  }
}

// Returns how many stops between floors come after the last summary. `start` is the answer for
// whatever came before these entries.
pub spec fn uncounted_stops(start: Int, entries: [Entry]) -> Int {
  last = entries.last() else return start
  earlier = uncounted_stops(start, entries[..entries.size - 1])
  match last {
    :stranding(_) => earlier + 1
    :day(_) => 0
    else => earlier
  }
}

// Each summary counts the stops between floors that were written since the previous one.
pub spec fn stops_match(start: Int, entries: [Entry]) -> Bool {
  last = entries.last() else return true
  earlier = entries[..entries.size - 1]
  stops_match(start, earlier)
    and if last is :day(day) { day.strandings == uncounted_stops(start, earlier) }
}

pub spec fn counts_stops(start: Int, entries: [Entry], end: Int) -> Bool {
  stops_match(start, entries) and uncounted_stops(start, entries) == end
}

pub proof fn counts_on(start: Int, earlier: [Entry], count: Int, later: [Entry]) {
  require counts_stops(start, earlier, count), stops_match(count, later)
  claim counts_stops(start, earlier + later, uncounted_stops(count, later))
}

// Returns how many summaries cover the moment.
pub spec fn days_at(entries: [Entry], moment: Time) -> Int {
  entries.count(entry => entry is :day(day) and day.from <= moment < day.until)
}

// The summaries cover each moment between these times once, and no other.
pub spec fn days_cover(from: Time, entries: [Entry], until: Time) -> Bool {
  from <= until and every moment: Time {
    days_at(entries, moment) == if from <= moment < until { 1 } else { 0 }
  }
}
