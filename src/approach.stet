// Follows a two-speed car, which brakes to 0.25 m/s and then approaches its landing at that speed.
// Its first brake looks much like a stop.

import ./frames { Frame }
import ./rests { mean_pressure, pressure_changes, pressure_gain, rest_tolerance }
import ./track { Track, min_speed }

// The readings miss part of each push, so an approach at 250 mm/s can be felt as far slower. It's
// still felt as faster than this, and nearly always as over twice this.
const min_approach_speed = 65

// If the pressure changes by more than this from one frame to the next, that's a draft.
const max_approach_step = 6500

// Returns true if both sensors show that the car has only slowed, and is still on its way in the
// `calm` frames. `interval` is the time between the latest two readings.
pub fn is_approaching(
  track: Track,
  calm: [Frame],
  has_braked: Bool,
  start_pressure: Int,
  interval: Int,
) -> Bool {
  // Noise in a long ride can hide so low a speed, so this goes by the pushes alone.
  speeds = track.pushed_speeds()
  fastest = speeds.max_by(speed => speed.abs()) else panic("a track has frames")
  speed_left = speeds[speeds.size - 1] * fastest.sign()

  // With fewer than ten readings a second, more of a push can fall between them.
  least = min_approach_speed * max(interval, 100) / 100
  has_slowed = fastest.abs() >= 2 * min_speed and least < speed_left < 2 * min_speed
  if not has_slowed { return false }
  if pressure_changes(calm).any(change => change.abs() > max_approach_step) { return false }

  // How far the pressure has gone on in the ride's direction.
  progress = (mean_pressure(calm) - start_pressure).sign() * pressure_gain(calm)

  // The few frames after a brake are too noisy to show an approach. So if one was plainly felt,
  // it's enough that they don't show the car going back.
  is_plainly_felt = has_braked and speed_left > 2 * least
  if is_plainly_felt { progress > -rest_tolerance / 4 } else { progress > rest_tolerance / 2 }
}

// Returns the frames since the car seemed to begin an approach, at the position `slowed_at`, unless
// it has braked or sped up in them.
pub fn steady_frames(track: Track, slowed_at: Int) -> List<Frame>? {
  frames = track.frames[slowed_at..]
  for at in 0..frames.size {
    gained = frames[at..].first_items(3).sum(frame => track.speed_gained(frame))
    if gained.abs() > 2 * min_approach_speed { return none }
  }

  frames
}
