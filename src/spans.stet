// What the car did, before any of it is tied to a floor.

import ./readings { Time }
import ./rules { Stretch }

pub type Millimeters = Int

// Why nothing is known about a stretch of time. With `no_readings` the recording was broken. With
// `unreadable` it went on, but its readings showed neither a rest nor a trip.
pub type Reason = no_readings | unreadable

// `shift` is how far the car rose meanwhile, if the air pressure can still tell. Up to `weather` of
// it may only be the weather. With `had_ride`, one sensor was stuck and the other showed a ride.
pub data Lapse {
  reason: Reason,
  shift: Millimeters?,
  weather: Millimeters = 0,
  had_ride: Bool = false,
}

// A ride holds how far the car rose, which is negative on the way down.
pub type Activity = still | ride(Millimeters) | unknown(Lapse)

pub data Span { from: Time, until: Time, activity: Activity }

pub spec fn Span.is_still_at(self, moment: Time) -> Bool {
  @activity is :still and @from <= moment < @until
}

pub spec fn Span.is_break(self) -> Bool {
  @activity is :unknown(lapse) and lapse.reason == :no_readings
}

pub spec fn Span.is_break_over(self, stretch: Stretch) -> Bool {
  @is_break() and stretch.is_within(@from, @until)
}

pub spec fn Span.is_break_in(self, stretch: Stretch) -> Bool {
  @is_break() and stretch.holds(@from, @until)
}

pub spec fn Span.is_instant_ride(self) -> Bool { @activity is :ride(_) and @until <= @from }

pub spec fn Span.is_ride_in(self, stretch: Stretch) -> Bool {
  @activity is :ride(_) and stretch.holds(@from, @until)
}
