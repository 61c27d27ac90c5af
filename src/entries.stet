// What the diary says. Durations are in milliseconds, and a stretch doesn't include its `until`.

import time { Date }
import ./readings { Time }
import ./spans { Millimeters, Reason }

// The floors under and over a car that's at neither.
pub data Neighbors { below: Int, above: Int }

// Where the car stood. `between` holds none if the recording showed that the car was between
// floors, but not which. It's `unplaced` if the recording couldn't show even that.
pub type Place = floor(Int) | between(Neighbors?) | unplaced

// One run of the car, from rest to rest. `rise` is as measured, and is negative on the way down.
pub data Trip { departed: Time, arrived: Time, from: Place, to: Place, rise: Millimeters }

// A stretch of suspected breakdown, from when the car's stillness became unusual. Midnight or
// unknown time cuts one breakdown into several of these, and only the first `is_new`.
pub data Breakdown { from: Time, until: Time, still_since: Time, place: Place, is_new: Bool }

// A stretch about which the diary says nothing, good or bad.
pub data Unknown { from: Time, until: Time, reason: Reason }

// The car came to rest between two landings. `floors` is none if it isn't known which.
pub data Stranding { at: Time, floors: Neighbors? }

// The totals for a local date. The first and the latest may cover only part of it.
pub data Day {
  date: Date,
  from: Time,
  until: Time,

  // A trip, and the stop that ends it, count on the day that it departs. A stop between floors
  // whose trip wasn't seen counts on the day that it's found.
  trips: Int = 0,
  strandings: Int = 0,

  // The suspected breakdowns that began on this day.
  breakdowns: Int = 0,

  // These add up to the time from `from` to `until`.
  moving: Int = 0,
  idle: Int = 0,
  suspected: Int = 0,
  unknown: Int = 0,
}

pub type Entry =
  | trip(Trip)
  | stranding(Stranding)
  | breakdown(Breakdown)
  | unknown(Unknown)
  | day(Day)
