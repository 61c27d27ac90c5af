// Reduces samples at any rate to a frame about every half second. A frame has the median of each
// sensor, which drops a slammed door or a glitch but keeps a steady push.

import ./readings { Acceleration, Pressure, Sample, Time }

const frame_length = 500

pub data Frame { from: Time, until: Time, pressure: Pressure, acceleration: Acceleration }

// The samples of the frame that's being filled.
pub data Framer { samples: List<Sample> = [] }

// Adds a sample, and returns the frame that ends at it, if one does.
pub fn Framer.add(edit self, sample: Sample) -> Frame? {
  var frame: Frame? = none
  if @samples.first() is some(first) and sample.time - first.time >= frame_length {
    frame = Frame {
      from: first.time,
      until: sample.time,
      pressure: median(@samples.map(each => each.pressure)),
      acceleration: median(@samples.map(each => each.acceleration)),
    }

    @samples.clear()
  }

  @samples.push(sample)
  frame
}

fn median(take values: List<Int>) -> Int {
  require not values.is_empty()

  sorted = values.sorted()
  (sorted[(sorted.size - 1) / 2] + sorted[sorted.size / 2]) / 2
}
