// Reduces samples at any rate to a frame about every half second. A frame has a trimmed mean of
// each sensor, which drops a slammed door or a glitch but keeps a steady push.

import ./readings { Acceleration, Band, Pressure, Sample, Time }

const frame_length = 500

// A sample that's this far from the rest of its frame, in mm/s², is a jolt and not the motor.
const min_jolt = 1500

pub data Frame {
  from: Time,
  until: Time,
  pressure: Pressure,
  acceleration: Acceleration,

  // What trimming took off the acceleration, unless that was a jolt. It's much of a short push.
  trimmed_off: Int = 0,
}

// The samples of the frame that's being filled.
pub data Framer { samples: List<Sample> = [] }

pub spec fn Framer.is_within(self, band: Band) -> Bool {
  every sample in @samples { band.has(sample.acceleration) }
}

// Adds a sample, and returns the frame that ends at it, if one does.
pub fn Framer.add(edit self, sample: Sample) -> Frame? {
  claim every band: Band {
    if (old self).is_within(band) and band.has(sample.acceleration) {
      @is_within(band) and if result is some(done) { band.has(done.acceleration) }
    }
  }

  var frame: Frame? = none
  if @samples.first() is some(first) and sample.time - first.time >= frame_length {
    accelerations: List<Int> = @samples.map(each => each.acceleration)
    acceleration = trimmed_mean(accelerations)
    frame = Frame {
      from: first.time,
      until: sample.time,
      pressure: trimmed_mean(@samples.map(each => each.pressure)),
      acceleration,
      trimmed_off: mean_excess(accelerations, acceleration),
    }

    @samples.clear()
  }

  @samples.push(sample)
  frame
}

fn mean_excess(accelerations: [Int], base: Int) -> Int {
  if accelerations.any(each => (each - base).abs() >= min_jolt) { return 0 }
  accelerations.sum(each => each - base) / accelerations.size
}

// Returns the mean of the middle half of the values. A median would turn a fast bounce into a push.
fn trimmed_mean(values: [Int]) -> Int {
  require not values.is_empty()
  claim every band: Band {
    if every value in values { band.has(value) } { band.has(result) }
  }

  trim = (values.size + 1) / 4
  sorted = values.sorted()
  middle = sorted[trim..sorted.size - trim]
  middle.sum() / middle.size
}
