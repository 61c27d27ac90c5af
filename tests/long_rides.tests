// Long stops at the end of a long ride. slow/tall_shaft.sh counts how often these come out right.

import random
import /elevator { Diary }
import /src/car { Car, monday }
import /src/entries { Entry, Place }
import ./block { above, expect_breakdowns, expect_stops, push_all, stand_at, wind_to }

// A car that starts at floor 0, and where it has stopped since.
data Lift { car: Car, heights: List<F64>, stops: List<Place> = [] }

fn Lift.stand(edit self, height: F64, place: Place, seconds: Int) {
  stand_at(edit @car, height, seconds)
  @stops.push(place)
}

fn Lift.call(edit self, floor: Int, seconds: Int = 10) {
  @stand(@heights[floor], :floor(floor), seconds)
}

// A round is a ride from floor 0 to each of the others, and back each time.
fn Lift.make_rounds(edit self, count: Int) {
  for _ in 0..count {
    for floor in 1..@heights.size {
      @call(floor)
      @call(0)
    }
  }
}

fn surveyed_lift(seed: u8, heights: [F64], top_speed: F64, thrust: F64) -> Lift {
  car = Car { rng: random.new(seed), top_speed, thrust, vibration: 0.02, celsius: 16.85 }
  var lift = Lift { car, heights }
  lift.car.wait(10)
  lift.make_rounds(3)
  lift
}

// Ends an incident, and expects every stop to be where the car stood.
fn Lift.check(edit self, breakdowns: [Int], rounds: Int = 1) {
  @call(0)
  @make_rounds(rounds)
  var diary = Diary.new(List.filled_by(@heights.size, floor => floor), "UTC0", monday)
  entries: List<Entry> = push_all(edit diary, @car.readings) + diary.preview()
  expect_stops(entries, @stops)
  expect_breakdowns(entries, breakdowns)
}

const forty_floors: List<F64> =
  List.filled_by(40, floor => if floor == 0 { 0.0 } else { 1.2 + 2.7 * F64(floor) })

test "a jam above floor 37 is kept in rising pressure, however the car is freed" {
  set_time_limit(120s)
  var lift = surveyed_lift(u8(each(0..3)), forty_floors, 2.5, 1.0)
  lift.car.drift_per_hour = 200.0
  lift.stand(102.3, above(37), 3600)
  is_lowered = each(false, true)
  if is_lowered {
    wind_to(edit lift.car, 101.1, 0.15, 0.3)
    lift.car.wait(60)
  }

  lift.check([if is_lowered { 59 * 60 + 8 } else { 58 * 60 }])
}

test "an hour at floor 37 isn't a jam in changing weather, even in a slow car" {
  set_time_limit(120s)
  (top_speed, thrust) = each((2.5, 1.0), (1.0, 0.7))
  var lift = surveyed_lift(1, forty_floors, top_speed, thrust)
  lift.car.drift_per_hour = each(280.0, -280.0)
  lift.call(37, 3600)
  lift.check([])
}

// Returns a lift that runs express from floor 1 to floor 2, and then has three storeys of 2.7 m. It
// takes about `seconds` to reach the top.
fn express_lift(seed: u8, seconds: Int) -> Lift {
  var rng = random.new(seed)
  low = F64(rng.between(50, 150))
  top = low + 8.1
  heights = [0.0, 4.0, low, low + 2.7, low + 5.4, top]
  surveyed_lift(seed, heights, top / F64(seconds - 5), 1.0)
}

fn check_high_jam(seed: u8) {
  var lift = express_lift(seed, 30 + Int(seed) % 21)
  floor = lift.car.rng.between(2, 4)
  lift.stand(lift.heights[floor] + 1.2 + 0.3 * lift.car.rng.float(), above(floor), 300)
  jammed = lift.car.now - 180_000
  if lift.car.rng.chance(0.5) {
    wind_to(edit lift.car, lift.heights[floor + lift.car.rng.below(2)], 0.15, 0.3)
    lift.car.wait(60)
  }

  lift.check([(lift.car.now - jammed) / 1000], rounds: 3)
}

test "a jam is kept after any ride of up to 50 seconds, however far that went" (seed: u8) {
  check_high_jam(seed)
}

fn check_high_landing(seed: u8) {
  var lift = express_lift(seed, 30 + Int(seed) % 71)
  lift.car.drift_per_hour = F64(lift.car.rng.between(-280, 280))
  lift.call(lift.car.rng.between(2, 5), 300)
  lift.check([], rounds: 3)
}

test "a landing isn't a jam after a ride of any length, in any weather" (seed: u8) {
  check_high_landing(seed)
}
