// The diary's rules, as the claims state them. None of this is built.

import ./entries { Day, Entry, Place, Trip }
import ./readings { Band, Reading, Time }

// Returns where the last trip ended, unless the recording has been broken since. `start` is the
// answer for whatever came before these entries.
pub spec fn last_stop(start: Place?, entries: [Entry]) -> Place? {
  last = entries.last() else return start
  match last {
    :trip(trip) => trip.to
    :unknown(unknown) if unknown.reason == :no_readings => none
    else => last_stop(start, entries[..entries.size - 1])
  }
}

// Within an unbroken recording, each trip starts where the previous one ended.
pub spec fn trips_join(start: Place?, entries: [Entry]) -> Bool {
  last = entries.last() else return true
  earlier = entries[..entries.size - 1]
  trips_join(start, earlier)
    and if last is :trip(trip) and last_stop(start, earlier) is some(stop) { trip.from == stop }
}

// The trips join up, on the way from `start` to `end`.
pub spec fn leads(start: Place?, entries: [Entry], end: Place?) -> Bool {
  trips_join(start, entries) and last_stop(start, entries) == end
}

pub proof fn leads_on(start: Place?, earlier: [Entry], stop: Place?, later: [Entry]) {
  require leads(start, earlier, stop), trips_join(stop, later)
  claim leads(start, earlier + later, last_stop(stop, later))
}

// Every moment of the day is in exactly one of its totals.
pub spec fn adds_up(day: Day) -> Bool {
  day.moving >= 0
    and day.idle >= 0
    and day.suspected >= 0
    and day.unknown >= 0
    and day.moving + day.idle + day.suspected + day.unknown == day.until - day.from
}

pub spec fn days_add_up(entries: [Entry]) -> Bool {
  every entry in entries {
    if entry is :day(day) { adds_up(day) }
  }
}

// A stretch in which, and for ten seconds after which, the accelerometer stays within a band.
pub data Lull { stretch: Stretch, band: Band } where band.high - band.low <= 150

pub spec fn Lull.allows(self, from: Time, until: Time, acceleration: Int) -> Bool {
  if @stretch.from <= from and until <= @stretch.until + 10_000 { @band.has(acceleration) }
}

pub spec fn Lull.fits(self, reading: Reading) -> Bool {
  @allows(reading.time, reading.time, reading.acceleration)
}

pub spec fn has_trip_in(entries: [Entry], stretch: Stretch) -> Bool {
  any entry in entries {
    entry is :trip(trip) and stretch.holds(trip.departed, trip.arrived)
  }
}

pub spec fn has_breakdown_at(entries: [Entry], moment: Time) -> Bool {
  any entry in entries {
    entry is :breakdown(breakdown) and breakdown.from <= moment < breakdown.until
  }
}

// The moment is between two readings in a row, and those are at most a second apart.
pub spec fn is_recorded(moment: Time, previous: Time, next: Time) -> Bool {
  previous <= moment <= next and next - previous <= 1000
}

pub data Stretch { from: Time, until: Time }

// The time between two readings in a row is a silence if it's over a second.
pub spec fn Stretch.is_silence(self) -> Bool { @until - @from > 1000 }

pub spec fn Stretch.has(self, moment: Time) -> Bool { @from <= moment < @until }

pub spec fn Stretch.holds(self, from: Time, until: Time) -> Bool {
  @from <= from and until <= @until
}

pub spec fn Stretch.is_within(self, from: Time, until: Time) -> Bool {
  from <= @from < @until <= until
}

// One "no readings" entry covers the whole stretch.
pub spec fn has_break_over(entries: [Entry], stretch: Stretch) -> Bool {
  any entry in entries {
    entry is :unknown(part)
      and part.reason == :no_readings
      and stretch.is_within(part.from, part.until)
  }
}

// The whole of some "no readings" entry is inside the stretch.
pub spec fn has_break_in(entries: [Entry], stretch: Stretch) -> Bool {
  any entry in entries {
    entry is :unknown(part) and part.reason == :no_readings and stretch.holds(part.from, part.until)
  }
}

pub spec fn stretch_of(entry: Entry) -> Stretch? {
  match entry {
    :trip(trip) => Stretch { from: trip.departed, until: trip.arrived }
    :breakdown(part) => Stretch { from: part.from, until: part.until }
    :unknown(part) => Stretch { from: part.from, until: part.until }
    :stranding(_) | :day(_) => none
  }
}

// Each trip, breakdown and unknown stretch takes some time, and ends before any later one begins.
pub spec fn are_in_order(entries: [Entry]) -> Bool {
  every at, entry in entries {
    if stretch_of(entry) is some(later) {
      later.from < later.until and every before in 0..at {
        if stretch_of(entries[before]) is some(earlier) { earlier.until <= later.from }
      }
    }
  }
}

// They're in order, and all of them are between these times.
pub spec fn fit_between(from: Time, entries: [Entry], until: Time) -> Bool {
  from <= until and are_in_order(entries) and every entry in entries {
    if stretch_of(entry) is some(part) { part.is_within(from, until) }
  }
}

pub spec fn last_trip(entries: [Entry]) -> Trip? {
  last = try entries.last()
  if last is :trip(trip) { trip } else { last_trip(entries[..entries.size - 1]) }
}

// Returns the time between the entry at `at` and the trip before it, if that entry is a trip which
// starts somewhere else than the other ended.
pub spec fn leap_before(entries: [Entry], at: Int) -> Stretch? {
  :trip(trip) = try entries.get(at) else return none
  previous = try last_trip(entries[..at])
  if trip.from == previous.to { return none }
  Stretch { from: previous.arrived, until: trip.departed }
}

pub proof fn leaps_need_breaks(entries: [Entry], at: Int) {
  require trips_join(none, entries), are_in_order(entries)
  claim if leap_before(entries, at) is some(leap) { has_break_in(entries, leap) }

  if 0 <= at < entries.size { stop_is_kept(entries[..at]) }
}

// Only a later "no readings" entry makes the diary forget where the last trip ended.
proof fn stop_is_kept(entries: [Entry]) {
  require are_in_order(entries)
  claim if last_trip(entries) is some(trip) {
    entries.has(:trip(trip))
      and (last_stop(none, entries) == trip.to or any entry in entries {
        entry is :unknown(part) and part.reason == :no_readings and trip.arrived <= part.from
      })
  }

  if not entries.is_empty() { stop_is_kept(entries[..entries.size - 1]) }
}
