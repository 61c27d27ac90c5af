// Which landings a diary keeps, when the car stops 2 m or more from all of them.

import random
import /elevator { Diary }
import /src/car { Car, monday }
import /src/entries { Entry, Place }
import /src/picks { trips_of }
import ./block { above, expect_breakdowns, expect_stops, push_all, stand_at, wind_to }

// A block with floors -1 to 5, whose car starts at floor 0.
data Block { car: Car, heights: List<F64>, stops: List<Place> = [], breakdowns: List<Int> = [] }

const tall_lobby = [-3.0, 0.0, 5.0, 8.0, 11.0, 14.0, 17.0]
const every_floor = [1, 2, 3, 4, 5, -1, 0]
const no_basement = [1, 2, 3, 4, 5, 0]

fn new_block(seed: u8, heights: [F64] = tall_lobby) -> Block {
  var car = Car { rng: random.new(seed), thrust: 0.7, vibration: 0.02, celsius: 16.85 }
  car.wait(10)
  Block { car, heights }
}

fn Block.call(edit self, floor: Int, seconds: Int = 10) {
  stand_at(edit @car, @heights[floor + 1], seconds)
  @stops.push(:floor(floor))
}

fn Block.tour(edit self, floors: [Int], count: Int) {
  for _ in 0..count {
    for floor in floors { @call(floor) }
  }
}

fn Block.jam(edit self, height: F64, seconds: Int) {
  stand_at(edit @car, height, seconds)
  @stops.push(above(@heights.count(landing => landing < height) - 2))
  if seconds > 120 { @breakdowns.push(seconds - 120) }
}

// Winds a jammed car to a landing, too slowly for a trip.
fn Block.rescue(edit self, floor: Int) {
  start = @car.now
  wind_to(edit @car, @heights[floor + 1], 0.15, 0.3)
  @car.wait(60)
  @breakdowns[@breakdowns.size - 1] += (@car.now - start) / 1000
}

// Returns what a new diary wrote of the block's readings, and then the diary.
fn Block.record(self) -> (List<Entry>, Diary) {
  var diary = Diary.new([-1, 0, 1, 2, 3, 4, 5], "UTC0", monday)
  written = push_all(edit diary, @car.readings)
  (written, diary)
}

fn Block.expect_landings(self, diary: Diary) {
  expect diary.landings().size == @heights.size
  for at, landing in diary.landings() {
    height = @heights[at] - @heights[0]
    expect (F64(landing.height) / 1000.0 - height).abs() <= 0.4 + height / 50.0
  }
}

// Expects the true landings, and every stop and breakdown to be where the car stood.
fn Block.check(self) {
  (written, diary) = @record()
  @expect_landings(diary)
  entries: List<Entry> = written + diary.preview()
  expect_stops(entries, @stops)
  expect_breakdowns(entries, @breakdowns)
}

test "two jams in a tall lobby don't cost the diary its landings" {
  var block = new_block(u8(each(0..5)))
  block.tour(every_floor, 4)
  for height in [2.5, 2.5, 9.5] {
    block.jam(height, 1800)
    block.call(0)
    block.tour(no_basement, 10)
  }

  expect block.stops.size == 214
  block.check()
}

// One storey is tall, and one floor is never used after the set-up. So the spot where the car keeps
// jamming would make up the number of landings.
fn check_many_jams(seed: u8) {
  var rng = random.new(seed), heights = [-3.0, 0.0, 3.0, 6.0, 9.0, 12.0, 15.0]
  (tall, extra) = (rng.between(1, 6), 1.5 + 20.0 * rng.float().powi(3))
  for at in tall..heights.size { heights[at] += extra }

  var block = new_block(seed, heights.map(height => height - heights[1]))
  block.tour(every_floor, 4)
  unused = rng.choice([-1, 1, 2, 3, 4, 5]) else panic("no floors")
  used = every_floor.filter(floor => floor != unused)
  height = block.heights[tall - 1] + 2.2 + (extra - 1.4) * rng.float()
  for _ in 0..rng.between(2, 8) {
    block.jam(height, rng.between(125, 300))
    if rng.chance(0.3) {
      block.rescue(tall - rng.between(1, 2))
      block.call(if tall > 3 { 0 } else { used[3] })
    }

    block.tour(used, rng.between(1, 3))
  }

  block.tour(used, 4)
  block.check()

  // Nothing is left waiting for another survey.
  (_, diary) = block.record()
  expect not diary.preview().any(entry => entry is :trip(_))
}

test "no number of jams costs the diary its landings, in a storey of any height" (seed: u8) {
  set_time_limit(120s)
  check_many_jams(seed)
}

test "a car that jams again on every other trip has all of its stops placed" {
  var block = new_block(1)
  block.tour(every_floor, 4)
  for _ in 0..8 {
    block.jam(2.5, 300)
    block.call(0)
  }

  block.tour(no_basement, 4)
  block.check()
}

// The jams are a few trips apart, and anywhere in one storey.
fn check_relapses(seed: u8) {
  var block = new_block(seed), rng = random.new(seed)
  block.tour(every_floor, 4)
  below = rng.between(1, 5)
  (low, high) = (block.heights[below], block.heights[below + 1])
  for _ in 0..rng.between(3, 10) {
    block.jam(low + 1.1 + (high - low - 2.2) * rng.float(), rng.between(125, 200))
    for floor in rng.sample(no_basement, rng.between(1, 3)) { block.call(floor) }
  }

  block.call(-1)
  block.tour(no_basement, 4)
  block.check()
}

test "every stop is where the car stood, however soon it jams in that storey again" (seed: u8) {
  check_relapses(seed)
}

test "two jams that are too short for a breakdown don't cost the landings either" (seed: u8) {
  var block = new_block(seed)
  block.tour(every_floor, 4)
  for _ in 0..2 {
    block.jam(2.5, block.car.rng.between(5, 110))
    block.tour(no_basement, block.car.rng.between(1, 4))
  }

  block.tour(no_basement, 4)
  block.check()
}

test "a jam that's like a landing doesn't become one while the shaft is rechecked" {
  var block = new_block(u8(each(0..5)))
  block.tour(every_floor, 4)
  for seconds in [20, 20, 300, 300, 300, 300] {
    block.jam(2.5, seconds)
    block.tour(no_basement, 3)
  }

  block.check()
}

// The set-up misses a floor, and has a stop in its place that's no landing.
fn check_wrong_survey(seed: u8) {
  var block = new_block(seed)
  missed = block.car.rng.choice([-1, 2, 3, 4, 5]) else panic("no floors")
  for _ in 0..4 {
    block.jam(2.5, 10)
    block.tour(every_floor.filter(floor => floor != missed), 1)
  }

  expect block.record().1.landings().size == 7
  seconds = if block.car.rng.chance(0.5) { 10 } else { 150 }
  for _ in 0..8 {
    for floor in every_floor {
      // Between the landings that are known, a long stop is a jam.
      is_short = floor == 0 or (floor == missed and 0 < floor < 5)
      block.call(floor, if is_short { 10 } else { seconds })
    }
  }

  // The stops are right from the second visit to the floor that was missed.
  (written, diary) = block.record()
  block.expect_landings(diary)
  places = trips_of(written).map(trip => trip.to)
  expect places.size == block.stops.size and places.last_items(42) == block.stops.last_items(42)
}

test "a survey that was wrong is replaced" (seed: u8) { check_wrong_survey(seed) }

test "its misses aren't taken for a cold spell and a run of jams" {
  check_wrong_survey(each(92, 223))
}
