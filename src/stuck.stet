// Recognizes a ride by one sensor alone, when the other is stuck. Such a ride isn't a trip, but it
// shows that the car works.

import ./frames { Frame }
import ./readings { Time }
import ./rests { max_gust, pressure_changes, rest_frames, rest_tolerance }
import ./shaft { min_storey }
import ./track { Pace }

// A push isn't taken for the brake of one that was longer ago than this.
const max_cruise = 120_000

// A push that left the car with this speed, if it was the start of a ride.
pub data Launch { at: Time, speed: Int }

// Returns true if the accelerometer is stuck, and the pressure changes at a car's steady pace. A
// gust is over within a frame or two.
pub fn is_unfelt_ride(frames: [Frame]) -> Bool {
  if frames.size < rest_frames
      or frames.any(frame => frame.acceleration != frames[0].acceleration) {
    return false
  }

  way = (frames[frames.size - 1].pressure - frames[0].pressure).sign()
  changes = pressure_changes(frames).map(change => way * change)
  changes.all(change => change < max_gust / 2)
    and changes.count(change => change <= rest_tolerance / 2) <= 1
}

// Returns true if the accelerometer alone shows that the car started, covered a storey and has now
// braked. A knock does only one of those. `push` is the move that lasted until `until`, and it's
// kept as the `launch` if it may only have been a start.
pub fn ends_felt_ride(edit launch: Launch?, push: Launch, pace: Pace, until: Time) -> Bool {
  earlier = launch.take()

  // A move that lost most of its speed again had both a start and a brake.
  if 2 * pace.speed < pace.top_speed {
    return pace.top_speed * (until - push.at) / 1000 >= min_storey
  }

  if earlier is some(start)
      and until - start.at <= max_cruise
      and 2 * (start.speed + push.speed).abs() < start.speed.abs() {
    return start.speed.abs() * (until - start.at) / 1000 >= min_storey
  }

  launch = push
  false
}
