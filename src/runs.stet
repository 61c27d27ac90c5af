// Follows a move that's under way, until it's sure that the car has stopped.

import ./approach { is_approaching, steady_frames }
import ./drafts { median }
import ./frames { Frame }
import ./rests {
  Baseline, is_push, is_rest, level_frames, mean_pressure, pressure_change, pressure_changes,
  rest_frames, rest_tolerance,
}
import ./scale { rise_between }
import ./spans { Millimeters }
import ./track { Pace, Track, min_speed, speed_noise }

// Once the brake has brought the car under this speed, this many calm frames make a pause.
const braked_speed = 150
const braked_frames = 4

// If no brake was felt, the pressure mustn't change by more than this in any two frames of a rest.
const max_swing = 3500

// No car takes this long to speed up and brake again.
const max_push = 15_000

// A move that hasn't ended yet. Speeds are in mm/s, and track.stet says how they're summed.
pub data Run {
  gravity: Baseline,
  start_pressure: Int,
  speed: Int = 0,
  top_speed: Int = 0,

  // Where in the track the car would have stopped, if it hadn't seemed to begin an approach.
  slowed_at: Int? = none,
}

// The latest frames of a move, when they're calm enough to be its end.
data Pause { frames: [Frame], has_braked: Bool }

// How a move ended.
pub data Halt {
  // The car stood in this many of the latest frames, and came to rest at this pressure.
  calm_frames: Int,
  pressure: Int,

  // This leaves out sudden drafts.
  rise: Millimeters,
  pace: Pace,
  was_felt: Bool,
  is_barometer_stuck: Bool,
}

pub fn Run.feel(edit self, frame: Frame) {
  @speed += (frame.acceleration - @gravity.value()) * (frame.until - frame.from) / 1000
  @top_speed = max(@top_speed, @speed.abs())
}

// Returns how the move ended, if it has by the last of the `recent` frames. `interval` is the time
// between the latest two readings, and `jitter` the usual change of pressure in a standing car.
pub fn Run.find_halt(
  edit self,
  track: Track,
  recent: [Frame],
  interval: Int,
  jitter: Int,
) -> Halt? {
  latest = recent[recent.size - 1]
  duration = latest.until - track.began
  steady = if @slowed_at is some(at) { steady_frames(track, at) } else { none }

  // A draft can keep a stop from looking like a rest, so steady frames make a pause too.
  pause = try @find_pause(recent, duration, (steady?.size else 0) >= rest_frames)

  // With a stuck barometer, only time tells a long push from a tilt.
  if is_push(latest, @gravity) and duration < max_push and track.is_barometer_stuck() {
    return none
  }

  pace = track.pace()
  if pause.is_in_ride(pace) { return none }
  if is_approaching(track, pause.frames, pause.has_braked, @start_pressure, interval) {
    if pause.has_braked { @slowed_at = track.frames.size - braked_frames }
    return none
  }

  // An approach ends with a brake. If none was felt, the car had stopped and the air moved.
  resting = if steady is some(frames) { frames[..] } else { pause.frames }
  pressure = mean_pressure(resting.first_items(level_frames))
  drafts = track.draft_rise(resting.size, rise_between(@start_pressure + jitter, @start_pressure))
  Halt {
    calm_frames: pause.frames.size,
    pressure,
    rise: rise_between(@start_pressure, pressure) - drafts,
    pace,
    was_felt: track.was_felt(),
    is_barometer_stuck: track.is_barometer_stuck(),
  }
}

// The same, for a move that was under way in a save from before there were tracks. It's taken at
// face value, since nothing can show an approach, a draft, a tilt or a stuck barometer in it.
pub fn Run.find_untracked_halt(self, recent: [Frame], duration: Int) -> Halt? {
  pause = try @find_pause(recent, duration, is_steady: false)
  pace = Pace { speed: @speed.abs(), top_speed: @top_speed }
  if pause.is_in_ride(pace) { return none }

  pressure = mean_pressure(pause.frames.first_items(level_frames))
  Halt {
    calm_frames: pause.frames.size,
    pressure,
    rise: rise_between(@start_pressure, pressure),
    pace,
    was_felt: true,
    is_barometer_stuck: false,
  }
}

fn Run.find_pause(self, recent: [Frame], duration: Int, is_steady: Bool) -> Pause? {
  if @has_braked(recent, duration) {
    return Pause { frames: recent.last_items(braked_frames), has_braked: true }
  }

  if is_steady or is_rest(recent) { Pause { frames: recent, has_braked: false } } else { none }
}

// Returns true if a push has just canceled the car's speed. That finds a short stop even while the
// doors disturb the pressure.
fn Run.has_braked(self, frames: [Frame], duration: Int) -> Bool {
  // The limit grows with the noise in a long ride, but a bump mustn't end a slow cruise.
  limit = min(braked_speed + speed_noise * duration / 1000, max(braked_speed, @top_speed / 2))
  frames.size > braked_frames
    and is_push(frames[frames.size - braked_frames - 1], @gravity)
    and not frames.last_items(braked_frames).any(frame => is_push(frame, @gravity))
    and @speed.abs() < limit
}

// Returns true if the pause only seems to end the move. A slow ride shows little on either sensor,
// and a draft can cancel what a faster one does to the pressure.
fn Pause.is_in_ride(self, pace: Pace) -> Bool {
  is_slow = min_speed <= pace.top_speed < 2 * min_speed
  if @has_braked { return is_slow and pace.speed >= braked_speed }
  if is_slow and pressure_change(@frames) > rest_tolerance / 2 { return true }

  changes = pressure_changes(@frames)
  is_unbraked = 2 * pace.speed >= pace.top_speed
  has_swung = any at in 1..changes.size { (changes[at - 1] + changes[at]).abs() > max_swing }
  pace.speed >= min_speed
    and (median(changes).abs() > rest_tolerance / 2 or (is_unbraked and has_swung))
}
