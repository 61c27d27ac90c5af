// Which landings a diary keeps, when the car stops 2 m or more from all of them.

import random
import /elevator { Diary }
import /src/car { Car }
import /src/picks { trips_of }
import ./story { Story }

const tall_lobby = [-3.0, 0.0, 5.0, 8.0, 11.0, 14.0, 17.0]
const every_floor = [1, 2, 3, 4, 5, -1, 0]
const no_basement = [1, 2, 3, 4, 5, 0]

// The block has floors -1 to 5, and its car starts at floor 0.
fn new_story(seed: u8, heights: [F64] = tall_lobby) -> Story {
  var car = Car { rng: random.new(seed), thrust: 0.7, vibration: 0.02, celsius: 16.85 }
  car.wait(10)
  Story { car, heights, lowest_floor: -1 }
}

fn Story.expect_landings(self, diary: Diary) {
  expect diary.landings().size == @heights.size
  for at, landing in diary.landings() {
    height = @heights[at] - @heights[0]
    expect (F64(landing.height) / 1000.0 - height).abs() <= 0.4 + height / 50.0
  }
}

// Expects the true landings, and every stop and breakdown to be where the car stood.
fn Story.check_with_landings(self) {
  (written, diary) = @record()
  @expect_landings(diary)
  @expect_told(written + diary.preview())
}

test "two jams in a tall lobby don't cost the diary its landings" {
  var story = new_story(u8(each(0..5)))
  story.tour(every_floor, 4)
  for height in [2.5, 2.5, 9.5] {
    story.jam(height, 1800)
    story.call(0)
    story.tour(no_basement, 10)
  }

  expect story.stops.size == 214
  story.check_with_landings()
}

// One storey is tall, and one floor is never used after the set-up. So the spot where the car keeps
// jamming would make up the number of landings.
fn check_many_jams(seed: u8) {
  var rng = random.new(seed), heights = [-3.0, 0.0, 3.0, 6.0, 9.0, 12.0, 15.0]
  (tall, extra) = (rng.between(1, 6), 1.5 + 20.0 * rng.float().powi(3))
  for at in tall..heights.size { heights[at] += extra }

  var story = new_story(seed, heights.map(height => height - heights[1]))
  story.tour(every_floor, 4)
  unused = rng.choice([-1, 1, 2, 3, 4, 5]) else panic("no floors")
  used = every_floor.filter(floor => floor != unused)
  height = story.heights[tall - 1] + 2.2 + (extra - 1.4) * rng.float()
  for _ in 0..rng.between(2, 8) {
    story.jam(height, rng.between(125, 300))
    if rng.chance(0.3) {
      story.rescue(tall - rng.between(1, 2))
      story.call(if tall > 3 { 0 } else { used[3] })
    }

    story.tour(used, rng.between(1, 3))
  }

  story.tour(used, 4)
  story.check_with_landings()

  // Nothing is left waiting for another survey.
  (_, diary) = story.record()
  expect not diary.preview().any(entry => entry is :trip(_))
}

test "no number of jams costs the diary its landings, in a storey of any height" (seed: u8) {
  set_time_limit(120s)
  check_many_jams(seed)
}

test "a car that jams again on every other trip has all of its stops placed" {
  var story = new_story(1)
  story.tour(every_floor, 4)
  for _ in 0..8 {
    story.jam(2.5, 300)
    story.call(0)
  }

  story.tour(no_basement, 4)
  story.check_with_landings()
}

// The jams are a few trips apart, and anywhere in one storey.
fn check_relapses(seed: u8) {
  var story = new_story(seed), rng = random.new(seed)
  story.tour(every_floor, 4)
  below = rng.between(1, 5)
  (low, high) = (story.heights[below], story.heights[below + 1])
  for _ in 0..rng.between(3, 10) {
    story.jam(low + 1.1 + (high - low - 2.2) * rng.float(), rng.between(125, 200))
    for floor in rng.sample(no_basement, rng.between(1, 3)) { story.call(floor) }
  }

  story.call(-1)
  story.tour(no_basement, 4)
  story.check_with_landings()
}

test "every stop is where the car stood, however soon it jams in that storey again" (seed: u8) {
  check_relapses(seed)
}

test "two jams that are too short for a breakdown don't cost the landings" (seed: u8) {
  var story = new_story(seed)
  story.tour(every_floor, 4)
  for _ in 0..2 {
    story.jam(2.5, story.car.rng.between(5, 110))
    story.tour(no_basement, story.car.rng.between(1, 4))
  }

  story.tour(no_basement, 4)
  story.check_with_landings()
}

test "a jam that's like a landing doesn't become one while the shaft is rechecked" {
  var story = new_story(u8(each(0..5)))
  story.tour(every_floor, 4)
  for seconds in [20, 20, 300, 300, 300, 300] {
    story.jam(2.5, seconds)
    story.tour(no_basement, 3)
  }

  story.check_with_landings()
}

// The set-up misses a floor, and has a stop in its place that's no landing.
fn check_wrong_survey(seed: u8) {
  var story = new_story(seed)
  missed = story.car.rng.choice([-1, 2, 3, 4, 5]) else panic("no floors")
  for _ in 0..4 {
    story.jam(2.5, 10)
    story.tour(every_floor.filter(floor => floor != missed), 1)
  }

  expect story.record().1.landings().size == 7
  seconds = if story.car.rng.chance(0.5) { 10 } else { 150 }
  for _ in 0..8 {
    for floor in every_floor {
      // Between the landings that are known, a long stop is a jam.
      is_short = floor == 0 or (floor == missed and 0 < floor < 5)
      story.call(floor, if is_short { 10 } else { seconds })
    }
  }

  // The stops are right from the second visit to the floor that was missed.
  (written, diary) = story.record()
  story.expect_landings(diary)
  places = trips_of(written).map(trip => trip.to)
  expect places.size == story.stops.size and places.last_items(42) == story.stops.last_items(42)
}

test "a survey that was wrong is replaced" (seed: u8) { check_wrong_survey(seed) }

test "a wrong survey's misses aren't taken for a cold spell and a run of jams" {
  check_wrong_survey(each(92, 223))
}
