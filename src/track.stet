// The frames of one move, and what they show of the car's speed.
//
// A speed is a sum of accelerations, and no one sum suits every question:
// - `Run.speed`, in runs.stet, is kept up with each frame, to notice a brake. It adds trimmed
//   accelerations, so it's cheap and ignores jolts, but misses much of a short push.
// - The sums here add what was trimmed off too, and begin early enough to catch the first push's
//   edge. They differ in what they do about the noise that builds up while the car coasts. `pace`
//   allows for the most that it could be, `pushed_speeds` leaves those frames out, and `draft_rise`
//   can ignore it, since it only compares steps that are close together.

import ./drafts { Step, jumps }
import ./frames { Frame }
import ./readings { Time }
import ./rests { Baseline, is_push, level_frames, min_push }
import ./scale { rise_between }
import ./spans { Millimeters }

// A passenger's bounce stays under this speed, in mm/s, and any elevator passes it.
pub const min_speed = 250

// A shorter move is the car leveling itself at a landing.
pub const min_rise = 500

// Noise can add this much to a speed in each second.
pub const speed_noise = 10

// The frame before the first push, which may have the edge of it.
const onset = level_frames - 1

// `frames` has the `level_frames` of rest before the move `began`, and then all those since.
pub data Track { frames: [Frame], gravity: Baseline, began: Time }

pub fn Track.speed_gained(self, frame: Frame) -> Int {
  (frame.acceleration + frame.trimmed_off - @gravity.value()) * (frame.until - frame.from) / 1000
}

// Returns the speed after each frame, from the frames at the positions that are counted.
fn Track.speeds(self, is_counted: fn(Int) -> Bool) -> List<Int> {
  var speeds = List.filled(@frames.size, 0), speed = 0
  for at, frame in @frames {
    if is_counted(at) { speed += @speed_gained(frame) }
    speeds[at] = speed
  }

  speeds
}

fn Track.is_near_push(self, at: Int) -> Bool {
  @frames[at - 1..].first_items(3).any(near => is_push(near, @gravity))
}

// Returns the speed after each frame, going by the pushes alone.
pub fn Track.pushed_speeds(self) -> List<Int> { @speeds(at => at >= onset and @is_near_push(at)) }

// The car's speed, without its sign, and the most that it has been in this move.
pub data Pace { speed: Int = 0, top_speed: Int = 0 }

// Returns the least that those speeds can be, whatever noise added while the car coasted.
pub fn Track.pace(self) -> Pace {
  speeds = @speeds(at => at >= onset)
  var pace = Pace {}, coasted = 0
  for at in onset..@frames.size {
    if not @is_near_push(at) { coasted += @frames[at].until - @frames[at].from }
    pace.speed = speeds[at].abs() - speed_noise * coasted / 1000
    pace.top_speed = max(pace.top_speed, pace.speed)
  }

  pace
}

// Returns true if both sensors agree that the car traveled. A bounce that happens during a gust
// is far too slow to explain the rise that the barometer shows.
pub fn Pace.is_ride(self, rise: Millimeters, duration: Int) -> Bool {
  reach = @top_speed * duration / 1000
  @top_speed >= min_speed and min_rise <= rise.abs() <= 2 * reach
}

// A bounce leaves the car with no speed, and never gives it much.
pub fn Pace.is_beyond_bounce(self) -> Bool { @speed >= min_speed or @top_speed >= 2 * min_speed }

// Returns how much of the move's rise was sudden drafts. The car stood in its last `resting`
// frames, and `jitter` is the usual step of a standing car.
pub fn Track.draft_rise(self, resting: Int, jitter: Millimeters) -> Millimeters {
  speeds = @speeds(_ => true)
  steps = List.filled_by(@frames.size - 1, at => {
    (before, after) = (@frames[at], @frames[at + 1])
    Step {
      measured: rise_between(before.pressure, after.pressure),
      felt: speeds[at] * (after.until - before.from) / 2000,
    }
  })

  // How far the drafts had shifted each frame.
  var shifts: List<Millimeters> = [0]
  for at, jump in jumps(steps, jitter) { shifts.push(shifts[at] + jump) }

  at_end = shifts.last_items(resting).first_items(level_frames)
  (at_end.sum() - shifts.first_items(level_frames).sum()) / level_frames
}

// Returns true if the pressure was just the same all through the move, and around it.
pub fn Track.is_barometer_stuck(self) -> Bool {
  @frames.all(frame => frame.pressure == @frames[0].pressure)
}

// Returns true if some push wore off, in the move or the rest after it. One that never does is only
// a new reading of gravity, from a logger that was tilted.
pub fn Track.was_felt(self) -> Bool {
  frames = @frames.filter(frame => frame.from >= @began)
  gravity = @gravity.value()
  for at, frame in frames {
    for later in frames[at + 1..] {
      if is_peak(gravity, frame.acceleration, later.acceleration) { return true }
    }
  }

  false
}

fn is_peak(before: Int, peak: Int, after: Int) -> Bool {
  peak - max(before, after) > min_push or min(before, after) - peak > min_push
}
