// A block with floors 0 to 5, in which the other tests stage their incidents.

import random
import /elevator { Diary }
import /src/car { Car, monday }
import /src/entries { Entry, Neighbors, Place }
import /src/picks { breakdowns_of, days_of, strandings_of, trips_of }
import /src/readings { Reading }
import /src/reports { LocalDate }

pub const heights = [0.0, 4.0, 7.0, 10.0, 13.0, 16.0]
pub const tour_floors = [1, 2, 3, 4, 5, 0]

// Returns a car that has shown a diary its landings, and is at floor 0.
pub fn toured_car(seed: u8) -> Car {
  var car = Car { rng: random.new(seed), thrust: 0.7, vibration: 0.02 }
  car.wait(10)

  // Each seed puts the moves at another point in their frames.
  for _ in 0..seed % 5 { car.sense(0.0) }
  tour(edit car, 4)
  car
}

pub fn call_at(edit car: Car, floors: [Int], seconds: Int = 10) {
  for floor in floors {
    car.ride_to(heights[floor])
    car.wait(seconds)
  }
}

pub fn tour(edit car: Car, count: Int) {
  for _ in 0..count { call_at(edit car, tour_floors) }
}

pub fn stand_at(edit car: Car, height: F64, seconds: Int) {
  car.ride_to(height)
  car.wait(seconds)
}

// Moves the car at a rescuer's pace.
pub fn wind_to(edit car: Car, height: F64, speed: F64, thrust: F64) {
  usual = (car.top_speed, car.thrust)
  (car.top_speed, car.thrust) = (speed, thrust)
  car.ride_to(height)
  (car.top_speed, car.thrust) = usual
}

// Adds a draft to the readings that were taken in these seconds.
pub fn blow(edit car: Car, from: Int, seconds: Int, pascals: Int) {
  for edit reading in car.readings {
    if from <= reading.time < from + seconds * 1000 { reading.pressure += pascals * 1000 }
  }
}

// Ends an incident, with a ride to floor 0 and three tours.
pub fn resume_service(edit car: Car) {
  call_at(edit car, [0])
  tour(edit car, 3)
}

pub fn new_diary() -> Diary { Diary.new([0, 1, 2, 3, 4, 5], "UTC0", monday) }

pub fn january(day: Int) -> LocalDate { LocalDate { year: 2027, month: 1, day } }

pub fn push_all(edit diary: Diary, readings: [Reading]) -> List<Entry> {
  var entries = List<Entry>()
  for reading in readings { entries.append(diary.push(reading)) }
  entries
}

// Returns all that a new diary says of the car's readings.
pub fn entries_of(car: Car) -> List<Entry> {
  var diary = new_diary()
  written = push_all(edit diary, car.readings)
  written + diary.preview()
}

pub fn above(floor: Int) -> Place { :between(Neighbors { below: floor, above: floor + 1 }) }

pub fn tour_stops(count: Int) -> List<Place> {
  List.filled_by(count * 6, at => Place.floor(tour_floors[at % 6]))
}

// Expects a chain of trips from floor 0 to just these stops, and that each stop between floors is
// written once and counted once.
pub fn expect_stops(entries: [Entry], stops: [Place]) {
  trips = trips_of(entries)
  for at, trip in trips { expect (at, some(trip.to)) == (at, stops.get(at)) }
  expect trips.map(trip => trip.from) == [Place.floor(0)] + stops[..stops.size - 1]

  stranded = stops.filter_map(stop => if stop is :between(floors) { floors } else { none })
  expect strandings_of(entries).filter_map(stop => stop.floors) == stranded
  expect days_of(entries).sum(day => day.strandings) == stranded.size
}

// The same, for the stops from `toured_car` to `resume_service`.
pub fn expect_incident(entries: [Entry], stops: [Place]) {
  expect_stops(entries, tour_stops(4) + stops + [Place.floor(0)] + tour_stops(3))
}

// Expects breakdowns of these lengths, to within five seconds, and no unknown time.
pub fn expect_breakdowns(entries: [Entry], seconds: [Int]) {
  found = breakdowns_of(entries)
  expect found.size == seconds.size and not entries.any(entry => entry is :unknown(_))
  expect days_of(entries).sum(day => day.breakdowns) == seconds.size
  for at, part in found {
    expect part.place is :between(_) and part.from == part.still_since + 120_000
    expect (part.until - part.from - seconds[at] * 1000).abs() <= 5000
  }
}
