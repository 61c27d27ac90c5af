// The logger is off for a little while, as for a change of battery.

import /elevator { Diary }
import /src/car { Car }
import /src/entries { Entry, Place }
import ./block { above, call_at, new_diary, push_all, resume_service, tour_stops, toured_car }

// Returns all that a diary says of a car that was parked at floor 2, and was at `height` after a
// restart that took 110 seconds.
fn restarted(seed: u8, weather: F64, height: F64) -> List<Entry> {
  var car = Car { ..toured_car(seed), drift_per_hour: weather }, diary = new_diary()
  call_at(edit car, [2], 30)
  before = push_all(edit diary, car.take_readings())
  diary = Diary.restore(diary.save()) else panic("damaged")
  car.skip(110_000)
  car.height = height
  car.wait(3600)
  resume_service(edit car)
  before + push_all(edit diary, car.readings) + diary.preview()
}

// Expects that the car rode to floor 2, was at `resumed` after the break, and made these stops
// before `resume_service`. Each one between floors has to be a breakdown, and nothing else may be.
fn expect_resumed(entries: [Entry], resumed: Place, stops: [Place] = []) {
  before = tour_stops(4) + [Place.floor(2)]
  after = stops + [Place.floor(0)] + tour_stops(3)
  trips = entries.filter_map(entry => if entry is :trip(trip) { trip } else { none })
  expect trips[before.size].from == resumed
  expect trips.map(trip => trip.to) == before + after

  jams = (stops + [resumed]).count(stop => stop is :between(_))
  expect entries.count(entry => entry is :stranding(_)) == jams
  expect entries.last() is some(:day(day)) and day.breakdowns == jams
}

test "rising pressure doesn't move a parked car off its landing during a restart" {
  entries = restarted(u8(each(0..40)), each(200.0, 280.0), 7.0)
  expect_resumed(entries, :floor(2))
  expect entries.count(entry => entry is :unknown(_)) == 1
}

test "a car that's plainly between floors after a restart has jammed" {
  entries = restarted(u8(each(0..5)), 0.0, 11.5)
  expect_resumed(entries, above(3))
  expect entries.count(entry => entry is :unknown(_)) == 1
  expect entries.last() is some(:day(day)) and (day.suspected - 58 * 60_000).abs() <= 5000
}
