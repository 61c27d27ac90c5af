// Jams while nothing shows which floors the car is among. It only serves floors 1 to 3, which are
// as far apart as 2 to 4, and 3 to 5.

import random
import /src/car { Car }
import /src/picks { trips_of }
import ./story { Story }

// Returns the heights of floors 0 to 5.
fn heights_over(lobby: F64) -> List<F64> {
  List.filled_by(6, floor => if floor == 0 { 0.0 } else { lobby + 3.0 * F64(floor - 1) })
}

fn Story.switch_off(edit self) {
  @car.skip(@car.rng.between(130_000, 3_600_000))
  @car.height = @height_of(@car.rng.between(1, 3))
  @car.wait(@car.rng.between(10, 200))
}

fn lost_story(seed: u16) -> Story {
  car = Car { rng: random.new(seed), thrust: 0.7, vibration: 0.02 }
  var story = Story { car, heights: heights_over(each(3.0, 4.0)) }
  story.car.wait(10)
  for stop in 1..=24 { story.call(stop % 6) }

  story.car.weather_per_hour = F64(story.car.rng.between(-100, 100))
  story.switch_off()
  story
}

// Some of the stops last over two minutes.
fn Story.serve(edit self, trips: Int) {
  for _ in 0..trips {
    others = [1, 2, 3].filter(floor => (@height_of(floor) - @car.height).abs() > 2.0)
    floor = others[@car.rng.below(others.size)]
    @call(floor, if @car.rng.chance(0.3) { 150 } else { 10 })
  }
}

fn Story.jam_anywhere(edit self) {
  floor = @car.rng.between(1, 2)
  @jam(@height_of(floor) + 1.2 + 0.6 * @car.rng.float(), @car.rng.between(130, 600))
}

// Expects that just the jams are between floors, that each is a stop and a breakdown, and that no
// floor is made up.
fn Story.check_jams(self) {
  entries = @entries()
  said = trips_of(entries).map(trip => trip.to)
  expect said.map(place => place is :between(_)) == @stops.map(place => place is :between(_))
  for at, place in said {
    expect place is :unplaced | :between(none) or place == @stops[at]
  }

  jams = @stops.count(place => place is :between(_))
  expect entries.count(entry => entry is :stranding(_)) == jams
  expect entries.count(entry => entry is :breakdown(part) and part.is_new) == jams
}

fn check_lost_jam(seed: u16) {
  var story = lost_story(seed)
  before = story.car.rng.below(if story.car.rng.chance(0.5) { 3 } else { 40 })
  story.serve(before)
  story.jam_anywhere()

  after = story.car.rng.below(if story.car.rng.chance(0.5) { 3 } else { 40 })
  if before > 0 and story.car.rng.chance(0.3) { story.rescue(2) }

  // It takes a trip between two landings to show which stop was at none. If the ride to the jam may
  // have been one from a taller lobby, it takes more.
  needed = if story.height_of(1) == 3.0 { 1 } else { 4 }
  story.serve(if before < needed { after + needed + 1 } else { after })
  if story.car.rng.chance(0.5) { story.switch_off() }
  story.check_jams()
}

test "a lost car's jam is kept, however soon a break comes before it or after" (seed: u16) {
  set_time_limit(120s)
  check_lost_jam(seed)
}

test "a lost car that works has no jam" (seed: u16) {
  set_time_limit(120s)
  var story = lost_story(seed)
  story.serve(story.car.rng.below(40))
  story.check_jams()
}

test "a jam that the car is found in after a break is kept" (seed: u16) {
  var story = lost_story(seed)
  story.car.skip(180_000)
  story.car.height = story.height_of(2) + 1.5
  story.car.wait(300)
  story.serve(story.car.rng.between(5, 20))

  entries = story.entries()
  expect entries.count(entry => entry is :stranding(_)) == 1
  expect entries.filter(entry => entry is :breakdown(_)) is [:breakdown(part)]
    and part.place is :between(_)
    and (part.until - part.from - 180_000).abs() <= 5000
}

// Returns a story in a new diary, whose survey can't end.
fn unsurveyed_story(seed: u16) -> Story {
  var story = Story { car: Car { rng: random.new(seed), height: 3.0 }, heights: heights_over(3.0) }
  story.car.weather_per_hour = F64(story.car.rng.between(-100, 100))
  story.car.wait(10)
  for stop in 1..=9 { story.call(1 + stop % 3) }
  story
}

test "a jam between two floors that are in use is kept, though the others never are" (seed: u16) {
  set_time_limit(120s)
  var story = unsurveyed_story(seed)
  story.serve(story.car.rng.below(20))
  story.jam_anywhere()
  story.serve(story.car.rng.below(20))
  if story.car.rng.chance(0.5) { story.switch_off() }
  story.check_jams()
}

test "a landing that a survey hasn't seen yet isn't a jam, however low its storey" (seed: u16) {
  var story = unsurveyed_story(seed)
  for height in [15.0, 9.0, 15.0, 6.0, 15.0, 3.0, 11.0 + 2.0 * story.car.rng.float()] {
    story.stop_at(height, :unplaced, 150)
  }

  story.serve(story.car.rng.below(5))
  story.check_jams()
}
