import random
import ./car { Car, monday }
import ./readings { check_reading }

// Returns the spans of a recording, without the still ones and the empty ones.
fn events(car: Car) -> List<Span> {
  var detector = Detector.new(monday), spans = List<Span>(), clock = monday
  for reading in car.readings {
    span = detector.add(check_reading(reading, detector.last_reading)) else continue
    expect span.from == clock and span.from <= span.until <= reading.time
    clock = span.until
    if span.activity is not :still and span.until > span.from { spans.push(span) }
  }

  spans
}

fn is_ride(span: Span, rise: Int) -> Bool {
  span.activity is :ride(measured) and (measured - rise).abs() <= 400
}

fn standing_car() -> Car {
  var car = Car {}
  car.wait(10)
  car
}

test "a ride has its height, and its times to within a second" {
  var car = standing_car()
  car.ride_to(28.0)
  arrived = car.now
  car.wait(10)

  [ride] = events(car) else panic("not one ride")
  expect is_ride(ride, 28_000)
  expect (ride.from - monday - 10_000).abs() <= 1000 and (ride.until - arrived).abs() <= 1000
}

test "rides are found at any speed and rate, however the sensor is mounted" {
  var car = Car { top_speed: each(0.4, 1.0, 4.0), period: each(20, 100, 200) }
  (car.gravity, car.gain) = each((9.81, 1.0), (-9.7, -1.0), (0.0, 1.0))
  car.wait(10)
  car.visit([2.8, 58.8, 0.0])

  [short, long, down] = events(car) else panic("not three rides")
  expect is_ride(short, 2800) and is_ride(long, 56_000) and is_ride(down, -58_800)
}

test "a storm, and gusts from the doors, aren't rides" (seed: u8) {
  var car = Car { rng: random.new(seed), weather_per_hour: -1500.0 }
  for gust in [0.0, 40.0, -40.0, 15.0, -15.0] {
    car.ground_pressure += gust
    car.wait(40)
  }

  expect events(car).is_empty()
}

test "a bounce and a slam aren't a ride, even in a gust" {
  var car = standing_car()
  cycle = each(2, 4, 6)
  for _ in 0..each(0..5) { car.sense(0.0) }
  for tick in 0..20 {
    car.sense(if tick % cycle < cycle / 2 { 0.6 } else { -0.6 })
  }

  car.sense(9.0)
  car.ground_pressure += 20.0
  car.wait(10)
  expect events(car).is_empty()
}

test "a stop of three seconds is found while the doors disturb the pressure" {
  var car = standing_car()
  car.ride_to(5.6)
  car.wait(2)
  car.ground_pressure += 25.0
  car.wait(2)
  car.visit([11.2])

  expect events(car).count(span => span.activity is :ride(_)) == 2
}

test "a short stop is found in a slight draft, though its brake didn't cancel the felt speed" {
  var car = Car { top_speed: 2.5, thrust: 1.0 }
  car.wait(60)
  car.gravity += 0.03
  car.ride_to(29.9)
  for _ in 0..5 { car.sense(0.0) }
  car.ground_pressure += 6.0
  for _ in 0..25 { car.sense(0.0) }
  car.visit([0.0])
  expect events(car).count(span => span.activity is :ride(_)) == 2
}

test "an emergency stop, too sharp to be felt, still ends a ride" {
  var car = standing_car()
  car.ride_to(20.0)
  car.readings.truncate(200)
  (car.now, car.height) = (monday + 20_000, 9.375)
  car.wait(10)

  [ride] = events(car) else panic("not one ride")
  expect is_ride(ride, 9375)
}

test "a logger that's knocked askew goes on finding rides" {
  var car = standing_car()
  car.gravity = 9.0
  car.wait(10)
  car.visit([8.4])

  [ride] = events(car) else panic("not one ride")
  expect is_ride(ride, 8400)
}

test "a gust isn't a ride, though the logger was tilted just too little to notice" (seed: u8) {
  var car = Car { rng: random.new(seed), vibration: 0.005 }
  car.wait(10)
  car.visit([8.4])
  car.gravity += 0.135
  car.wait(2)

  // The accelerometer barely changes, but it's now over 0.15 m/s² from what it read at rest.
  car.gravity += 0.06
  car.wait(1)
  car.ground_pressure += each(7.0, -7.0, 12.0)
  car.wait(20)
  expect events(car) is [ride] and is_ride(ride, 8400)
}

test "a gust isn't a ride, though the logger was knocked askew as it came" {
  var car = standing_car()
  car.wait(10)
  for _ in 0..2 { car.sense(0.0) }
  car.gravity -= 0.8
  car.wait(1)
  car.ground_pressure += 10.0
  car.wait(20)
  expect events(car).is_empty()
}

// Tips the logger, at once or over up to three seconds, and returns when that began.
fn Car.tip(edit self) -> Int {
  (start, ticks) = (@now, if @rng.chance(0.5) { 1 } else { @rng.between(2, 30) })
  tilt = (0.1 + 3.0 * @rng.float().powi(2)) * if @rng.chance(0.5) { 1.0 } else { -1.0 }
  for _ in 0..ticks {
    @gravity += tilt / F64(ticks)
    @sense(0.0)
  }

  start
}

test "a parked car makes no ride, however the logger is tipped in a draft" (seed: u16) {
  var rng = random.new(seed)
  for _ in 0..20 {
    var car = Car { rng: random.new(rng.next()), vibration: 0.02 }
    for _ in 0..rng.between(200, 204) { car.sense(0.0) }
    from = car.tip() + rng.between(-2000, 4000)
    car.wait(30)
    draft = rng.between(-50_000, 50_000)
    for edit reading in car.readings {
      if reading.time >= from { reading.pressure += draft }
    }

    expect events(car).is_empty()
  }
}

test "a ride is still found if the logger is tipped on the way" {
  var car = standing_car()
  rise = each(2800, -2800, 14_000, -14_000)
  car.visit([F64(rise) / 1000.0])
  tilt = each(300, -300, 2000, -2000)
  for edit reading in car.readings[each(120, 125)..] { reading.acceleration += tilt }
  expect events(car) is [ride] and is_ride(ride, rise)
}

test "a silence is unknown, and only a short one says how far the car moved" {
  (silence, height, shift) =
    each((5000, 0.0, some(0)), (60_000, 14.0, some(14)), (3_600_000, 0.0, none))
  var car = standing_car()
  car.skip(silence)
  car.height = height
  car.wait(10)

  [span] = events(car) else panic("not one lapse")
  :unknown(lapse) = span.activity else panic("not a lapse")
  expect monday + 9000 <= span.from <= monday + 9900 and span.until == monday + 10_000 + silence
  expect lapse.reason == :no_readings and lapse.shift.map(rise => (rise + 500) / 1000) == shift
}

test "a ride that was partly missed is unknown from end to end" {
  var car = standing_car()
  car.visit([28.0])
  car.readings.remove_range(150, 200)

  [span] = events(car) else panic("not one lapse")
  expect span.activity is :unknown(_) and span.from <= monday + 10_000
  expect span.until >= monday + 38_000
}

test "travel that the accelerometer misses is neither a ride nor stillness" {
  var car = Car { gain: 0.0 }
  car.wait(10)
  car.visit([28.0])
  expect events(car).map(span => span.activity)
    == [:unknown(Lapse { reason: :unreadable, shift: none })]
}

test "travel that's only felt as a bump isn't stillness" {
  var car = Car { gain: 0.0 }
  car.wait(10)
  car.visit([28.0])
  for at in 110..115 { car.readings[at].acceleration += 300 }
  expect events(car).map(span => span.activity)
    == [:unknown(Lapse { reason: :unreadable, shift: none })]
}

test "travel that the barometer misses isn't stillness, at any speed" {
  var car = Car { top_speed: each(0.35, 1.0, 4.0) }
  car.wait(10)
  car.visit([each(2.8, 28.0)])
  for edit reading in car.readings { reading.pressure = 100_000_000 }
  expect events(car)[0].activity is :unknown(Lapse { reason: :unreadable, shift: none, .. })
}

test "a bounce is still only a bounce to a barometer with no noise" {
  var car = standing_car()
  for tick in 0..10 {
    car.sense(if tick < 5 { 0.6 } else { -0.6 })
  }

  car.wait(10)
  for edit reading in car.readings { reading.pressure = 100_000_000 }
  expect events(car).is_empty()
}

test "a jump in the pressure during a bounce is neither a ride nor stillness" {
  var car = standing_car()
  for tick in 0..10 {
    car.sense(if tick < 5 { 0.3 } else { -0.3 })
  }

  car.ground_pressure += each(70.0, -70.0)
  car.wait(10)

  expect events(car) is [span]
    and span.activity == :unknown(Lapse { reason: :unreadable, shift: none })
    and span.from == monday + 10_000
}

test "ten minutes of shaking are unknown" {
  var car = standing_car()
  for tick in 0..6100 {
    car.sense(if tick % 20 < 10 { 1.0 } else { -1.0 })
  }

  expect events(car).map(span => span.activity)
    == [:unknown(Lapse { reason: :unreadable, shift: none })]
}

test "a long ride is measured before the doors let in a draft" (seed: u8) {
  var car = Car { rng: random.new(seed), top_speed: 1.6 }
  car.wait(30)
  car.ride_to(56.0)
  car.wait(2)
  car.ground_pressure += 15.0
  car.wait(8)

  [ride] = events(car) else panic("not one ride")
  expect is_ride(ride, 56_000)
}

test "a bump doesn't end a slow cruise" {
  var car = Car { top_speed: 0.4 }
  car.wait(30)
  car.visit([28.0])
  for at in 700..710 {
    car.readings[at].acceleration += if at < 705 { 300 } else { -300 }
  }

  [ride] = events(car) else panic("not one ride")
  expect is_ride(ride, 28_000)
}

test "a two-speed elevator's approach to the landing is part of its ride" {
  var car = standing_car()
  for (ticks, from, to) in [
    (10, 0.0, 1.0),
    (each(20, 400), 1.0, 1.0),
    (10, 1.0, 0.25),
    (20, 0.25, 0.25),
    (4, 0.25, 0.0),
  ] {
    for tick in 0..ticks {
      car.height += (from + (to - from) * (F64(tick) + 0.5) / F64(ticks)) / 10.0
      car.sense((to - from) * 10.0 / F64(ticks))
    }
  }

  car.wait(10)
  [ride] = events(car) else panic("not one ride")
  expect is_ride(ride, (car.height * 1000.0).to_int() else panic("not finite"))
}

fn check_slow_moves(seed: u16) {
  var rng = random.new(seed)
  for _ in 0..10 {
    // The sensor's noise decides the speeds between these.
    is_fast = rng.chance(0.5)
    speed = if is_fast { rng.between(300, 400) } else { rng.between(100, 200) }
    ramp = 100 * rng.between(3, speed / 20) - 1
    var car = Car {
      rng: random.new(rng.next()),
      vibration: 0.02,
      top_speed: F64(speed) / 1000.0,
      thrust: F64(speed) / F64(ramp),
    }

    rise = rng.between(1000, 3000) * if rng.chance(0.5) { 1 } else { -1 }
    car.wait(60)
    for _ in 0..rng.below(5) { car.sense(0.0) }
    car.visit([F64(rise) / 1000.0])
    expect events(car).map(span => is_ride(span, rise)) == if is_fast { [true] } else { [] }
  }
}

test "a move is a ride if it reaches 0.25 m/s, wherever in a frame it starts" (seed: u16) {
  check_slow_moves(seed)
}

test "a gentle start, a gentle brake or a very short push doesn't spoil a slow ride" {
  check_slow_moves(each(509, 944, 2413, 10_759))
}

test "a sudden draft isn't counted in a ride's rise" (seed: u16) {
  var car = Car { rng: random.new(seed) }
  (rise, start) = (car.rng.between(3000, 9000), car.rng.between(500, 700))
  draft = car.rng.between(12_000, 40_000) * each(1, -1)
  car.wait(60)
  car.ride_to(F64(rise) / 1000.0)
  car.wait(30)
  for at in start..start + 150 { car.readings[at].pressure += draft }
  expect events(car) is [ride] and is_ride(ride, rise)
}

fn check_cruises(seed: u16) {
  var rng = random.new(seed)
  for _ in 0..10 {
    var car = Car { rng: random.new(rng.next()), top_speed: F64(rng.between(800, 2000)) / 1000.0 }
    way = if rng.chance(0.5) { 1 } else { -1 }
    car.wait(10)
    car.ride_to(F64(way) * 28.0)
    arrived = car.now
    car.wait(10)

    (start, draft) = (rng.between(140, 190), way * rng.between(10_000, 45_000))
    for at, edit reading in car.readings {
      if at >= 100 { reading.pressure += rng.between(-4500, 4500) }
      if at >= start { reading.pressure += draft }
    }

    expect events(car) is [ride] and ride.activity is :ride(_) and ride.until >= arrived - 1000
  }
}

test "no sudden draft ends a cruise, even with a barometer that's twice as noisy" (seed: u16) {
  check_cruises(seed)
}

fn check_emergency_stop(seed: u16) {
  var car = Car { rng: random.new(seed) }
  car.wait(60)
  speed = F64(car.rng.between(500, 2500)) / each(1000.0, -1000.0)
  for (ticks, from, to) in [
    (25, 0.0, speed),
    (car.rng.between(10, 60), speed, speed),
    (car.rng.between(1, 10), speed, 0.0),
  ] {
    for tick in 0..ticks {
      car.height += (from + (to - from) * (F64(tick) + 0.5) / F64(ticks)) / 10.0
      car.sense((to - from) * 10.0 / F64(ticks))
    }
  }

  car.wait(10)

  // After a brake that wasn't felt, the rest may begin a frame early. That has to stay within a
  // landing's margin.
  expect events(car) is [ride]
    and ride.activity is :ride(rise)
    and (F64(rise) - car.height * 1000.0).abs() <= 500.0
}

test "an emergency stop isn't taken for a draft" (seed: u16) { check_emergency_stop(seed) }

test "an emergency stop that falls inside one frame, or is only half felt, isn't a draft" {
  check_emergency_stop(each(1197, 5318, 35_903, 63_713))
}

// Changes speed steadily for some seconds. `lag` is how far into that the first reading comes, and
// the result is the same for whatever follows.
fn Car.glide(edit self, from: F64, to: F64, seconds: F64, lag: F64) -> F64 {
  var elapsed = lag
  start = @height
  while elapsed < seconds {
    @height = start + (from + (to - from) * elapsed / seconds / 2.0) * elapsed
    @sense((to - from) / seconds)
    elapsed += F64(@period) / 1000.0
  }

  @height = start + (from + to) / 2.0 * seconds
  elapsed - seconds
}

// Returns a car that has just come to rest.
fn draw_two_speed_ride(edit rng: random.Rng) -> Car {
  var car = Car { rng: random.new(rng.next()), vibration: 0.02 }
  way = if rng.chance(0.5) { 1.0 } else { -1.0 }
  (fast, slow) = (way * (0.6 + rng.float()), way * 0.25)
  car.wait(60)
  for _ in 0..rng.below(5) { car.sense(0.0) }

  var lag = 0.1 * rng.float()
  for (from, to, seconds) in [
    (0.0, fast, fast.abs() / 0.7),
    (fast, fast, 40.0 * rng.float()),
    (fast, slow, (fast - slow).abs() / 0.7),
    (slow, slow, 6.0 * rng.float()),
    (slow, 0.0, 0.25),
  ] {
    lag = car.glide(from, to, seconds, lag)
  }

  car
}

fn check_approaches(seed: u16) {
  var rng = random.new(seed)
  for _ in 0..10 {
    var car = draw_two_speed_ride(edit rng)
    arrived = car.now
    car.wait(10)

    // The ride has to end within a landing's margin of where the car did.
    expect events(car) is [ride]
      and ride.activity is :ride(rise)
      and (F64(rise) - car.height * 1000.0).abs() <= 500.0
      and (ride.until - arrived).abs() <= 2500
  }
}

test "a ride ends where the car comes to rest, after up to six seconds of creep" (seed: u16) {
  check_approaches(seed)
}

test "a two-speed ride is whole if the readings miss much of its start, and none of its brake" {
  check_approaches(175)
}

// README.md gives this limit. In one of these rides, both sensors show the approach too faintly.
test "a two-speed ride that's cut short is still one ride, and only lacks its approach" {
  var rng = random.new(24_623)
  for _ in 0..10 {
    var car = draw_two_speed_ride(edit rng)
    car.wait(10)
    expect events(car) is [ride]
      and ride.activity is :ride(rise)
      and (F64(rise) - car.height * 1000.0).abs() <= 6.0 * 250.0
  }
}

test "a draft from the doors isn't taken for an approach, though the brake seemed to leave some speed" {
  var car = Car { rng: random.new(each(0..20)), vibration: 0.02 }
  car.wait(60)
  car.ride_to(20.0)
  for edit reading in car.readings[600..610] { reading.acceleration += 150 }
  for _ in 0..20 { car.sense(0.0) }
  car.ground_pressure -= 5.5
  car.wait(10)
  expect events(car) is [ride] and ride.activity is :ride(rise) and (rise - 20_000).abs() <= 250
}
