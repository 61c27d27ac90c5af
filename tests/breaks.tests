// The logger is off for a little while, as for a change of battery.

import random
import /elevator { Diary }
import /src/car { Car }
import /src/entries { Entry, Place }
import /src/picks { trips_of }
import ./block {
  above, call_at, entries_of, heights, new_diary, push_all, resume_service, stand_at, tour,
  tour_stops, toured_car, wind_to,
}

// Returns all that a diary says of a car that was parked at floor 2, and was at `height` after a
// restart that took 110 seconds.
fn restarted(seed: u8, weather: F64, height: F64) -> List<Entry> {
  var car = Car { ..toured_car(seed), weather_per_hour: weather }, diary = new_diary()
  call_at(edit car, [2], 30)
  before = push_all(edit diary, car.take_readings())
  diary = Diary.restore(diary.save()) else panic("damaged")
  car.skip(110_000)
  car.height = height
  car.wait(3600)
  resume_service(edit car)
  before + push_all(edit diary, car.readings) + diary.preview()
}

// Expects that the car rode to floor 2, was at `resumed` after the break, and made these stops
// before floor 0 and some tours. Each one between floors has to be a breakdown, and nothing else
// may be.
fn expect_resumed(entries: [Entry], resumed: Place, stops: [Place] = [], tours: Int = 3) {
  before = tour_stops(4) + [Place.floor(2)]
  after = stops + [Place.floor(0)] + tour_stops(tours)
  trips = trips_of(entries)
  expect trips[before.size].from == resumed
  expect trips.map(trip => trip.to) == before + after

  jams = (stops + [resumed]).count(stop => stop is :between(_))
  expect entries.count(entry => entry is :stranding(_)) == jams
  expect entries.last() is some(:day(day)) and day.breakdowns == jams
}

test "rising pressure doesn't move a parked car off its landing during a restart" {
  entries = restarted(u8(each(0..40)), each(200.0, 280.0), 7.0)
  expect_resumed(entries, :floor(2))
  expect entries.count(entry => entry is :unknown(_)) == 1
}

test "a car that's plainly between floors after a restart has jammed" {
  entries = restarted(u8(each(0..5)), 0.0, 11.5)
  expect_resumed(entries, above(3))
  expect entries.count(entry => entry is :unknown(_)) == 1
  expect entries.last() is some(:day(day)) and (day.suspected - 58 * 60_000).abs() <= 5000
}

// Most of the weather is near the limit of 300 Pa an hour.
fn Car.draw_weather(edit self) {
  @weather_per_hour = (299.0 - 200.0 * @rng.float().powi(2))
    * if @rng.chance(0.5) { 1.0 } else { -1.0 }
}

fn parked_car(seed: u16) -> Car {
  var car = Car { ..toured_car(u8.wrap(seed)), rng: random.new(seed) }
  car.draw_weather()
  call_at(edit car, [2], car.rng.between(10, 300))
  car
}

// Switches the logger off, in weather that has nothing to do with that before or after.
fn Car.miss_weather(edit self, seconds: Int) {
  @draw_weather()
  @skip(seconds * 1000)
  @draw_weather()
}

fn check_parked_car(seed: u16) {
  var car = parked_car(seed)
  for _ in 0..car.rng.between(1, 4) {
    car.miss_weather(
      if car.rng.chance(0.8) { car.rng.between(60, 120) } else { car.rng.between(2, 3600) }
    )
    car.wait(car.rng.between(5, 300))
  }

  resume_service(edit car)
  expect_resumed(entries_of(car), :floor(2))
}

test "a parked car stays at its landing through any breaks, in any weather" (seed: u16) {
  check_parked_car(seed)
}

test "weather that seems to creep a parked car a floor doesn't make a jam of the next break" {
  check_parked_car(15_466)
}

test "a car that went to another landing in a break is at that landing" (seed: u16) {
  var car = parked_car(seed)
  floor = car.rng.between(1, 5)
  car.miss_weather(car.rng.between(60, 120))
  car.height = heights[floor]
  car.wait(car.rng.between(5, 300))
  resume_service(edit car)
  expect_resumed(entries_of(car), :floor(floor))
}

// The pressure falls by this much for each meter that the car rises.
const pascals_per_meter = 11.75

// The jam has to be kept, unless the weather carried it into the widest margin of a landing.
fn check_jam_in_break(seed: u16) {
  var car = parked_car(seed)
  (floor, pressure) = (car.rng.between(1, 4), car.ground_pressure)
  car.skip(car.rng.between(2000, 120_000))
  carried = (pressure - car.ground_pressure) / pascals_per_meter
  car.height = heights[floor] + 1.5
  car.wait(300)
  resume_service(edit car)

  entries = entries_of(car)
  if 1.5 - carried.abs() <= 0.8 and not has_jam(entries) {
    expect_resumed(entries, :floor(if carried > 0.0 { floor + 1 } else { floor }))
  } else {
    expect_resumed(entries, above(floor))
  }
}

fn has_jam(entries: [Entry]) -> Bool { entries.any(entry => entry is :stranding(_)) }

test "a car that jammed in a break has jammed, unless it measures as at a landing" (seed: u16) {
  check_jam_in_break(seed)
}

test "the weather in a break in which the car jammed isn't taken for a change of temperature" {
  check_jam_in_break(each(7684, 33_557, 42_792))
}

test "if a jam in a break measures as at a landing, every other stop is still right" {
  check_jam_in_break(each(17_111, 19_236, 19_616, 47_752, 54_577))
}

// Returns all that a diary says of a jam on the first trip after a break, and whether its rescue
// was fast enough to be seen.
fn jam_after_break(seed: u16) -> (List<Entry>, Bool) {
  var car = parked_car(seed)
  car.skip(car.rng.between(60_000, 115_000))
  car.wait(car.rng.between(5, 300))
  stand_at(edit car, 11.5, 300)
  is_seen = car.rng.chance(0.5)
  wind_to(edit car, 10.0, if is_seen { 0.15 } else { 0.005 }, 0.1)
  car.wait(60)
  call_at(edit car, [0])
  tour(edit car, tours_after(is_seen))
  (entries_of(car), is_seen)
}

// A rescue that isn't seen can take many trips to work out.
fn tours_after(is_seen: Bool) -> Int {
  if is_seen { 3 } else { 12 }
}

test "a jam on the trip after a break is only lost if its rescue isn't seen" (seed: u16) {
  (entries, is_seen) = jam_after_break(seed)
  stop = if is_seen or has_jam(entries) { above(3) } else { Place.floor(3) }
  expect_resumed(entries, :floor(2), [stop], tours_after(is_seen))
}

fn check_jam_after_break(seed: u16) {
  (entries, is_seen) = jam_after_break(seed)
  expect_resumed(entries, :floor(2), [above(3)], tours_after(is_seen))
}

test "a jam on the trip after a break is seldom lost, however it's freed" {
  check_jam_after_break(u16(each(0..200)))
}

test "sightings from before a break neither hide the next trip's jam nor misplace later stops" {
  check_jam_after_break(each(6430, 7680, 12_276, 18_071, 19_937, 44_624, 54_927, 61_818))
}
