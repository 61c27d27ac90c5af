// A car in a block of any shape, which notes as it goes what its diary should say.

import /elevator { Diary }
import /src/car { Car, monday }
import /src/entries { Entry, Place }
import ./block { above, expect_breakdowns, expect_stops, push_all, wind_to }

pub data Story {
  car: Car,

  // The landings from the bottom up, which are numbered on from `lowest_floor`.
  heights: List<F64>,
  lowest_floor: Int = 0,

  // Where each trip ended, and when the latest did.
  stops: List<Place> = [],
  arrived: Int = 0,

  // For how many seconds each jam that the car has left was suspect.
  breakdowns: List<Int> = [],
}

pub fn Story.height_of(self, floor: Int) -> F64 { @heights[floor - @lowest_floor] }

// Makes a trip that should end at `place`, and then stands for some seconds.
pub fn Story.stop_at(edit self, height: F64, place: Place, seconds: Int) {
  suspected = (@car.now - @arrived) / 1000 - 120
  if @stops.last() is some(:between(_)) and suspected > 0 { @breakdowns.push(suspected) }

  @car.ride_to(height)
  @stops.push(place)
  @arrived = @car.now
  @car.wait(seconds)
}

pub fn Story.call(edit self, floor: Int, seconds: Int = 10) {
  @stop_at(@height_of(floor), :floor(floor), seconds)
}

pub fn Story.tour(edit self, floors: [Int], count: Int) {
  for _ in 0..count {
    for floor in floors { @call(floor) }
  }
}

pub fn Story.jam(edit self, height: F64, seconds: Int) {
  below = @lowest_floor + @heights.count(landing => landing < height) - 1
  @stop_at(height, above(below), seconds)
}

// Winds the car to a landing, too slowly for a trip, and then stands there for some seconds.
pub fn Story.rescue(edit self, floor: Int, seconds: Int = 60, speed: F64 = 0.15) {
  wind_to(edit @car, @height_of(floor), speed, 2.0 * speed)
  @car.wait(seconds)
}

// Returns what a new diary wrote of the car's readings, and then the diary.
pub fn Story.record(self) -> (List<Entry>, Diary) {
  var diary = Diary.new(List.filled_by(@heights.size, at => @lowest_floor + at), "UTC0", monday)
  written = push_all(edit diary, @car.readings)
  (written, diary)
}

// Returns all that a new diary says of the car's readings.
pub fn Story.entries(self) -> List<Entry> {
  (written, diary) = @record()
  written + diary.preview()
}

// Expects every stop and breakdown to be where the car stood, after a start at floor 0.
pub fn Story.expect_told(self, entries: [Entry]) {
  expect_stops(entries, @stops)
  expect_breakdowns(entries, @breakdowns)
}

pub fn Story.check(self) { @expect_told(@entries()) }
