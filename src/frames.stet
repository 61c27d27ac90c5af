// Reduces samples at any rate to a frame about every half second. A frame has a trimmed mean of
// each sensor, which drops a slammed door or a glitch but keeps a steady push.

import ./readings { Acceleration, Band, Pressure, Sample, Time }
import ./rules { Lull }

const frame_length = 500

// A sample that's this far from the rest of its frame, in mm/s², is a jolt and not the motor.
const min_jolt = 1500

pub data Frame {
  from: Time,
  until: Time,
  pressure: Pressure,
  acceleration: Acceleration,

  // What trimming took off the acceleration, unless that was a jolt. It's much of a short push.
  trimmed_off: Int = 0,
}

// The samples of the frame that's being filled.
pub data Framer { samples: List<Sample> = [] }

// The frame has ended by `now`, and was calm if it was in the lull.
pub spec fn Frame.is_calm(self, lull: Lull, now: Time) -> Bool {
  @until <= now and lull.allows(@from, @until, @acceleration)
}

// The samples are from the half second up to `now`, and those in the lull were calm.
pub spec fn Framer.is_calm(self, lull: Lull, now: Time) -> Bool {
  first = @samples.first() else return true
  now - first.time < frame_length and every sample in @samples {
    first.time <= sample.time <= now and lull.allows(sample.time, sample.time, sample.acceleration)
  }
}

// Adds a sample, and returns the frame that ends at it, if one does.
pub fn Framer.add(edit self, sample: Sample) -> Frame? {
  spec start = (old @samples).first()?.time else sample.time
  claim @samples.first()?.time == if result is none { start } else { sample.time }
  claim if result is some(done) { done.from == start }
  claim every lull: Lull, previous: Time {
    if (old self).is_calm(lull, previous)
        and previous <= sample.time
        and lull.allows(sample.time, sample.time, sample.acceleration) {
      @is_calm(lull, sample.time) and if result is some(done) { done.is_calm(lull, sample.time) }
    }
  }

  var frame: Frame? = none
  if @samples.first() is some(first) and sample.time - first.time >= frame_length {
    accelerations: List<Int> = @samples.map(each => each.acceleration)
    acceleration = trimmed_mean(accelerations)
    frame = Frame {
      from: first.time,
      until: sample.time,
      pressure: trimmed_mean(@samples.map(each => each.pressure)),
      acceleration,
      trimmed_off: mean_excess(accelerations, acceleration),
    }

    @samples.clear()
  }

  @samples.push(sample)
  frame
}

fn mean_excess(accelerations: [Int], base: Int) -> Int {
  if accelerations.any(each => (each - base).abs() >= min_jolt) { return 0 }
  accelerations.sum(each => each - base) / accelerations.size
}

// Returns the mean of the middle half of the values. A median would turn a fast bounce into a push.
fn trimmed_mean(values: [Int]) -> Int {
  require not values.is_empty()
  claim every band: Band {
    if every value in values { band.has(value) } { band.has(result) }
  }

  trim = (values.size + 1) / 4
  sorted = values.sorted()
  middle = sorted[trim..sorted.size - trim]
  middle.sum() / middle.size
}
