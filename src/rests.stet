// What the sensors read in a standing car, and what counts as a change from that.

import ./frames { Frame }

// The least acceleration that counts as the motor or the brake, in mm/s².
pub const min_push = 150

// A cruising car feels the same as a standing one. So a rest takes this many frames, in which the
// pressure changes by no more than this many millipascals.
pub const rest_frames = 6
pub const rest_tolerance = 3000

// The pressure at each end of a ride is the mean of this many frames.
pub const level_frames = 3

// A sudden change of this many millipascals, about 5 m, is more than weather. The car has probably
// traveled without being felt, so it mustn't be reported as standing.
pub const max_gust = 60_000

// A slow average, which follows a sensor's gradual changes over some 16 seconds.
pub data Baseline { total: Int }

const baseline_frames = 32

pub fn Baseline.new(value: Int) -> Baseline { Baseline { total: value * baseline_frames } }
pub fn Baseline.value(self) -> Int { @total.floor_div(baseline_frames) }
pub fn Baseline.follow(edit self, value: Int) { @total += value - @value() }

pub fn is_push(frame: Frame, gravity: Baseline) -> Bool {
  (frame.acceleration - gravity.value()).abs() > min_push
}

pub fn is_rest(frames: [Frame]) -> Bool {
  if frames.size < rest_frames { return false }

  gravity = Baseline(mean_acceleration(frames))
  not frames.any(frame => is_push(frame, gravity)) and pressure_change(frames) <= rest_tolerance
}

pub fn pressure_change(frames: [Frame]) -> Int { pressure_gain(frames).abs() }

pub fn pressure_gain(frames: [Frame]) -> Int {
  half = frames.size / 2
  mean_pressure(frames[half..]) - mean_pressure(frames[..half])
}

pub fn pressure_changes(frames: [Frame]) -> List<Int> {
  List.filled_by(frames.size - 1, at => frames[at + 1].pressure - frames[at].pressure)
}

pub fn mean_pressure(frames: [Frame]) -> Int { frames.sum(frame => frame.pressure) / frames.size }

pub fn mean_acceleration(frames: [Frame]) -> Int {
  frames.sum(frame => frame.acceleration) / frames.size
}
