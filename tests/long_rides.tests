// Long stops at the end of a long ride. slow/tall_shaft.sh counts how often these come out right.

import random
import /src/car { Car }
import ./story { Story }

// A round is a ride from floor 0 to each of the others, and back each time.
fn Story.make_rounds(edit self, count: Int) {
  for _ in 0..count {
    for floor in 1..@heights.size { @tour([floor, 0], 1) }
  }
}

fn surveyed_story(seed: u8, heights: [F64], top_speed: F64, thrust: F64) -> Story {
  car = Car { rng: random.new(seed), top_speed, thrust, vibration: 0.02, celsius: 16.85 }
  var story = Story { car, heights }
  story.car.wait(10)
  story.make_rounds(3)
  story
}

// Ends an incident, and expects every stop and breakdown to be where the car stood.
fn Story.check_after_rounds(edit self, count: Int) {
  @call(0)
  @make_rounds(count)
  @check()
}

const forty_floors: List<F64> =
  List.filled_by(40, floor => if floor == 0 { 0.0 } else { 1.2 + 2.7 * F64(floor) })

test "a jam above floor 37 is kept in rising pressure, however the car is freed" {
  set_time_limit(120s)
  var story = surveyed_story(u8(each(0..3)), forty_floors, 2.5, 1.0)
  story.car.weather_per_hour = 200.0
  story.jam(102.3, 3600)
  is_lowered = each(false, true)
  if is_lowered { story.rescue(37) }
  story.check_after_rounds(1)
  expect story.breakdowns == [if is_lowered { 59 * 60 + 8 } else { 58 * 60 }]
}

test "an hour at floor 37 isn't a jam in changing weather, even in a slow car" {
  set_time_limit(120s)
  (top_speed, thrust) = each((2.5, 1.0), (1.0, 0.7))
  var story = surveyed_story(1, forty_floors, top_speed, thrust)
  story.car.weather_per_hour = each(280.0, -280.0)
  story.call(37, 3600)
  story.check_after_rounds(1)
}

// The car runs express from floor 1 to floor 2, and then has three storeys of 2.7 m. It takes
// about `seconds` to reach the top.
fn express_story(seed: u8, seconds: Int) -> Story {
  var rng = random.new(seed)
  low = F64(rng.between(50, 150))
  top = low + 8.1
  heights = [0.0, 4.0, low, low + 2.7, low + 5.4, top]
  surveyed_story(seed, heights, top / F64(seconds - 5), 1.0)
}

fn check_high_jam(seed: u8) {
  var story = express_story(seed, 30 + Int(seed) % 21)
  floor = story.car.rng.between(2, 4)
  story.jam(story.heights[floor] + 1.2 + 0.3 * story.car.rng.float(), 300)
  if story.car.rng.chance(0.5) { story.rescue(floor + story.car.rng.below(2)) }
  story.check_after_rounds(3)
}

test "a jam is kept after any ride of up to 50 seconds, however far that went" (seed: u8) {
  check_high_jam(seed)
}

fn check_high_landing(seed: u8) {
  var story = express_story(seed, 30 + Int(seed) % 71)
  story.car.weather_per_hour = F64(story.car.rng.between(-280, 280))
  story.call(story.car.rng.between(2, 5), 300)
  story.check_after_rounds(3)
}

test "a landing isn't a jam after a ride of any length, in any weather" (seed: u8) {
  check_high_landing(seed)
}
