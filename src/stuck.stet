// Recognizes a ride by one sensor alone, when the other is stuck. Such a ride isn't a trip, but it
// shows that the car works.

import ./frames { Frame }
import ./readings { Time }
import ./rests { max_gust, pressure_changes, rest_frames, rest_tolerance }

// A push that left the car with this speed, if it was the start of a ride.
pub data Launch { at: Time, speed: Int }

// Returns true if the accelerometer is stuck, and the pressure changes at a car's steady pace. A
// gust is over within a frame or two.
pub fn is_unfelt_ride(frames: [Frame]) -> Bool {
  if frames.size < rest_frames
      or frames.any(frame => frame.acceleration != frames[0].acceleration) {
    return false
  }

  way = (frames[frames.size - 1].pressure - frames[0].pressure).sign()
  changes = pressure_changes(frames).map(change => way * change)
  changes.all(change => change < max_gust / 2)
    and changes.count(change => change <= rest_tolerance / 2) <= 1
}
