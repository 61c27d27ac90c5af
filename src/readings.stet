// What the logger's sensors give, and which of it could be real.

// Milliseconds since 1970 began, in UTC.
pub type Time = Int

// One sample of both sensors. Any numbers may be passed, so that a glitch is refused and doesn't
// stop the logger.
pub data Reading {
  time: Time,

  // The air pressure, in millipascals.
  pressure: Int,

  // The vertical acceleration, in mm/s². It may include gravity, and either way may be up.
  acceleration: Int,
}

// Why a reading was refused.
pub type Refusal = bad_time | out_of_order | bad_pressure | bad_acceleration

Refusal is Shown {
  fn text(self) -> Text {
    match self {
      :bad_time => "the time isn't between 1970 and 2200"
      :out_of_order => "the time isn't after the previous reading's"
      :bad_pressure => "the pressure isn't between 300 and 1250 hPa"
      :bad_acceleration => "the acceleration is over 16 g"
    }
  }
}

// The start of 2200. A later time is in the wrong unit, and would fill memory with empty days.
const end_of_time = 7_258_118_400_000

// These are the widest ranges that common barometers and accelerometers measure.
pub type Pressure = Int where 30_000_000 <= it <= 125_000_000
pub type Acceleration = Int where -157_000 <= it <= 157_000

// A reading whose values are possible.
pub data Sample { time: Time, pressure: Pressure, acceleration: Acceleration }

pub fn is_possible_time(time: Time) -> Bool { 0 <= time < end_of_time }

// Checks a reading that follows one at `previous`.
pub fn check_reading(reading: Reading, previous: Time) -> Sample fails Refusal {
  if not is_possible_time(reading.time) { fail :bad_time }
  if reading.time <= previous { fail :out_of_order }

  pressure = Pressure.of(reading.pressure) else fail :bad_pressure
  acceleration = Acceleration.of(reading.acceleration) else fail :bad_acceleration
  Sample { time: reading.time, pressure, acceleration }
}

// A range of accelerometer readings, for claims.
pub data Band { low: Acceleration, high: Acceleration }

pub spec fn Band.has(self, acceleration: Int) -> Bool { @low <= acceleration <= @high }
