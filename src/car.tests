// A simulated elevator car with noisy sensors, for the other tests. Its units are meters, seconds
// and pascals, apart from `now` and `period`, which are in milliseconds.

import random
import ./readings { Reading }

// Monday 4 January 2027, at midnight UTC.
pub const monday = 1_799_020_800_000

// In milliseconds.
pub const minute = 60_000
pub const hour = 60 * minute
pub const day_length = 24 * hour

pub type Sensor = barometer | accelerometer

pub data Car {
  rng: random.Rng = random.new(1),
  now: Int = monday,
  period: Int = 100,
  height: F64 = 0.0,
  top_speed: F64 = 1.0,
  thrust: F64 = 0.8,

  // What the accelerometer reads at rest, and how much of the car's acceleration it feels.
  gravity: F64 = 9.81,
  gain: F64 = 1.0,
  vibration: F64 = 0.03,

  ground_pressure: F64 = 100_800.0,
  weather_per_hour: F64 = 0.0,
  celsius: F64 = 20.0,
  readings: List<Reading> = [],
}

// Records one reading, and moves on to the time of the next.
pub fn Car.sense(edit self, acceleration: F64) {
  pressure = @ground_pressure * (-@height / (29.27 * (273.15 + @celsius))).exp()
  @readings.push(Reading {
    time: @now,
    pressure: thousandths(pressure + 1.5 * @rng.normal()),
    acceleration: thousandths(@gravity + @gain * acceleration + @vibration * @rng.normal()),
  })

  @skip(@period)
}

// Lets some milliseconds pass with no readings.
pub fn Car.skip(edit self, duration: Int) {
  @now += duration
  @ground_pressure += @weather_per_hour * F64(duration) / 3_600_000.0
}

pub fn Car.wait(edit self, seconds: Int) {
  for _ in 0..seconds * 1000 / @period { @sense(0.0) }
}

// Speeds up, cruises and brakes to a stop at `target`.
pub fn Car.ride_to(edit self, target: F64) {
  (start, distance, way) = (@height, (target - @height).abs(), (target - @height).sign())
  if distance == 0.0 { return }

  speed = min(@top_speed, (distance * @thrust).sqrt())
  ramp = speed / @thrust
  duration = distance / speed + ramp

  var elapsed = 0.0
  while elapsed < duration {
    left = duration - elapsed
    (covered, acceleration) = if elapsed < ramp {
      (@thrust * elapsed * elapsed / 2.0, @thrust)
    } else if left < ramp {
      (distance - @thrust * left * left / 2.0, -@thrust)
    } else {
      (speed * (elapsed - ramp / 2.0), 0.0)
    }

    @height = start + way * covered
    @sense(way * acceleration)
    elapsed += F64(@period) / 1000.0
  }

  @height = target
}

// Rides to each height in turn, and stands there for eight seconds.
pub fn Car.visit(edit self, heights: [F64]) {
  for height in heights {
    @ride_to(height)
    @wait(8)
  }
}

// Has a sensor repeat its value in the reading `at`, in all those that were taken since.
pub fn Car.stick(edit self, sensor: Sensor, at: Int) {
  last = @readings[at]
  for edit reading in @readings[at..] {
    match sensor {
      :barometer => reading.pressure = last.pressure
      :accelerometer => reading.acceleration = last.acceleration
    }
  }
}

// Removes and returns the readings so far.
pub fn Car.take_readings(edit self) -> List<Reading> { replace(edit @readings, []) }

fn thousandths(value: F64) -> Int { (value * 1000.0).round().to_int() else panic("not finite") }
