import random
import /elevator { Diary }
import /src/car { Car }
import /src/picks { trips_of }
import ./block {
  above, blow, entries_of, expect_breakdowns, expect_incident, heights, new_diary, push_all,
  resume_service, stand_at, tour_floors, tour_stops, toured_car, wind_to,
}
import ./story { Story }

// Returns a car that was jammed at 8.3 m for an hour, and stood for half an hour where it was
// freed.
fn freed_car(height: F64, speed: F64, thrust: F64) -> Car {
  var car = toured_car(u8(each(0..5)))
  stand_at(edit car, 8.3, 3600)
  wind_to(edit car, height, speed, thrust)
  car.wait(1800)
  resume_service(edit car)
  car
}

test "a jam stays in the diary when the car is lowered slowly" {
  entries = entries_of(freed_car(7.0, 0.15, 0.3))
  expect_incident(entries, [above(2)])
  expect_breakdowns(entries, [88 * 60 + 9])
}

test "a jam stays in the diary when the car is wound up by hand" {
  entries = entries_of(freed_car(10.0, 0.02, 0.05))
  expect_incident(entries, [above(2)])
  expect_breakdowns(entries, [89 * 60 + 25])
}

test "a jam of five minutes stays in the diary when the car is lowered at 0.2 m/s" {
  var car = toured_car(u8(each(0..10)))
  stand_at(edit car, 11.5, 300)
  wind_to(edit car, 10.0, 0.2, 0.4)
  car.wait(60)
  resume_service(edit car)

  entries = entries_of(car)
  expect_incident(entries, [above(3)])
  expect_breakdowns(entries, [4 * 60 + 8])
}

test "a jam stays in a diary that's saved and restored in the middle of it" {
  readings = freed_car(7.0, 0.15, 0.3).readings
  var diary = new_diary()
  var entries = push_all(edit diary, readings[..22_000])
  diary = Diary.restore(diary.save()) else panic("damaged")
  entries.append(push_all(edit diary, readings[22_000..]))
  entries.append(diary.preview())
  expect_incident(entries, [above(2)])
  expect_breakdowns(entries, [88 * 60 + 9])
}

fn Story.far_floor(edit self) -> Int {
  @car.rng.choice([1, 2, 3, 4, 5].filter(floor => (@heights[floor] - @car.height).abs() > 2.0))
    else panic("no such floor")
}

fn Story.call_anywhere(edit self) {
  floor = @far_floor()
  seconds = if @car.rng.chance(0.5) { @car.rng.between(5, 40) } else { @car.rng.between(100, 400) }
  @call(floor, seconds)
}

// Jams the car, and frees it toward either landing, at anything from 1 mm/s to a ride.
fn Story.jam_anywhere(edit self) {
  floor = @far_floor()
  (low, high) = (@heights[floor - 1], @heights[floor])
  @jam(low + 1.0 + (high - low - 2.0) * @car.rng.float(), 0)
  @car.wait(@car.rng.between(125, 600))
  if @car.rng.chance(0.8) {
    landing = if @car.rng.chance(0.5) { floor - 1 } else { floor }
    @rescue(landing, 0, speed: 0.2 * 0.005.pow(@car.rng.float()))
    @car.wait(@car.rng.between(5, 200))
  }
}

// Parks the car, and then takes it to another landing too slowly for a trip.
fn Story.slip(edit self) {
  @call_anywhere()
  @car.wait(@car.rng.between(150, 300))
  speed = 0.2 * 0.25.pow(@car.rng.float())
  landing = @far_floor()
  @rescue(landing, 0, speed)
  @car.wait(@car.rng.between(60, 200))
}

fn Story.finish(edit self) {
  @call_anywhere()
  @call(0)
  @tour(tour_floors, 3)
}

fn new_story(seed: u16) -> Story {
  var story = Story { car: toured_car(u8.wrap(seed)), heights, stops: tour_stops(4) }
  story.car.rng = random.new(seed)
  story.car.weather_per_hour = F64(story.car.rng.between(-300, 300))
  for _ in 0..story.car.rng.below(3) { story.call_anywhere() }
  story
}

fn check_jam(seed: u16) {
  var story = new_story(seed)
  story.jam_anywhere()
  story.finish()
  story.check()
}

test "every stop is where the car stood, however a jam is ended" (seed: u16) { check_jam(seed) }

test "fast weather doesn't hide a jam that's ended too slowly to see" {
  check_jam(each(572, 11_833))
}

fn check_slip(seed: u16) {
  var story = new_story(seed)

  // A stop between floors leaves the car's place in doubt for the next few trips.
  if story.car.rng.chance(0.5) { story.jam(2.0, 10) }

  story.slip()
  for _ in 0..story.car.rng.below(4) { story.call_anywhere() }
  story.finish()
  story.check()
}

test "every stop is where the car stood, after it was wound from landing to landing" (seed: u16) {
  check_slip(seed)
}

test "winding a car to another landing doesn't make a jam of a stop at the edge of its margin" {
  check_slip(each(9, 1317, 1904, 13_564, 23_865))
}

test "a jam isn't lost because the long stop before it was measured a little off" {
  check_jam(each(26_661, 35_208, 56_157))
}

// Adds a draft that takes six seconds to swell and six to fade, so that it makes no jump.
fn Story.swell(edit self, from: Int, way: Int) {
  for second in 0..7 {
    blow(edit @car, from + second * 1000, 15 - 2 * second, 2 * way)
  }
}

// Returns a story whose last stop but one is long, and has a gentle draft at each end.
fn gentle_drafts(seed: u16) -> Story {
  var story = new_story(seed), rng = random.new(seed)
  story.car.wait(15)
  from = story.car.now + rng.between(-15_000, 15_000)
  story.call_anywhere()
  story.car.wait(130)
  (way, leaves) = (each(1, -1), story.car.now)
  story.call_anywhere()
  story.swell(from, way)
  story.swell(leaves - 10_000, way)
  story
}

// The long stop may be written as a jam beside its landing, and only then may a long one after it.
// All else has to be right.
fn check_limit_of_gentle_drafts(seed: u16) {
  var story = gentle_drafts(seed)
  long = story.stops.size - 2
  story.finish()
  entries = story.entries()
  trips = trips_of(entries)
  for at in long..=long + 1 {
    :floor(floor) = story.stops[at] else panic("it was at a landing")
    [arrival, departure, ..] = trips[at..] else panic("a trip is missing")
    suspected = (departure.departed - arrival.arrived) / 1000 - 120
    if suspected < 0 or not [above(floor - 1), above(floor)].has(arrival.to) { break }

    story.stops[at] = arrival.to
    story.breakdowns.push(suspected)
  }

  story.expect_told(entries)
}

test "gentle drafts at both ends of a long stop spoil at worst it and the next" (seed: u16) {
  check_limit_of_gentle_drafts(seed)
}

test "gentle drafts that do make a jam of a long stop spoil at worst it and the next" {
  check_limit_of_gentle_drafts(
    each(11_225, 15_125, 22_254, 22_329, 33_584, 35_310, 37_617, 49_912, 51_379, 53_472, 53_527)
  )
}

fn check_gentle_drafts(seed: u16) {
  var story = gentle_drafts(seed)
  story.finish()
  story.check()
}

test "gentle drafts at both ends of a long stop hardly ever make it a jam" {
  set_time_limit(120s)
  check_gentle_drafts(u16(each(0..500)))
}

test "gentle drafts make no jam of a stop that just misses its landing, or seems outside the shaft" {
  check_gentle_drafts(each(19, 776, 65_535, 59_999))
}

test "gentle drafts make no jam of a long stop if the one before was measured a little off" {
  check_gentle_drafts(each(425, 443, 1790))
}
