// Jams that come together with other trouble, and stops that could be taken for one.

import /src/car { Car }
import /src/entries { Place }
import ./block {
  above, blow, call_at, entries_of, expect_breakdowns, expect_incident, expect_stops,
  resume_service, stand_at, tour, tour_stops, toured_car, wind_to,
}

// Jams the car for five minutes, takes one to wind it to `landing`, and stands there for another.
fn jam(edit car: Car, height: F64, landing: F64) {
  stand_at(edit car, height, 300)
  wind_to(edit car, landing, (landing - height).abs() / 60.0, 0.1)
  car.wait(60)
}

test "jams in quick succession are all kept" {
  var car = toured_car(u8(each(0..5)))
  jam(edit car, 8.3, 7.0)
  jam(edit car, 11.5, 13.0)
  call_at(edit car, [1])
  jam(edit car, 14.4, 13.0)
  resume_service(edit car)

  entries = entries_of(car)
  expect_incident(entries, [above(2), above(3), :floor(1), above(4)])
  expect_breakdowns(entries, [300, 300, 300])
}

test "the trip out of a jam has its floor before any other trip confirms it" {
  var car = toured_car(1)
  jam(edit car, 8.3, each(7.0, 10.0))
  call_at(edit car, [4])
  expect_stops(entries_of(car), tour_stops(4) + [above(2), :floor(4)])
}

test "a jam is kept when the car is lowered past several floors" {
  var car = toured_car(1)
  jam(edit car, 8.3, 0.0)
  call_at(edit car, [3])
  resume_service(edit car)
  expect_incident(entries_of(car), [above(2), :floor(3)])
}

test "a jam is kept when a sudden draft makes it measure as a landing" {
  var car = toured_car(1)
  set_off = car.now
  jam(edit car, 8.3, 7.0)
  blow(edit car, set_off + each(-8000, 9800), 8, each(15, -20))
  resume_service(edit car)
  expect_incident(entries_of(car), [above(2)])
}

test "a jam is kept, and counts once, when the logger restarts in it" {
  var car = toured_car(1)
  off = car.readings.size + each(400, 2000)
  jam(edit car, 8.3, 10.0)
  car.readings.remove_range(off, off + 300)
  resume_service(edit car)

  entries = entries_of(car)
  expect_incident(entries, [above(2)])
  expect entries.last() is some(:day(day)) and day.breakdowns == 1
}

test "a jam is kept when it comes before the landings are known" {
  var car = Car {}
  car.wait(10)
  tour(edit car, 2)
  jam(edit car, 8.3, each(7.0, 10.0))
  resume_service(edit car)
  expect_stops(entries_of(car), tour_stops(2) + [above(2), :floor(0)] + tour_stops(3))
}

test "a jam of a minute that's ended slowly is put at its landing" {
  var car = toured_car(1)
  stand_at(edit car, 8.3, 60)
  wind_to(edit car, 7.0, 0.15, 0.3)
  car.wait(600)
  resume_service(edit car)
  expect_incident(entries_of(car), [Place.floor(2)])
}

test "a car that was wound from one landing to another isn't jammed at its next stop" {
  var car = toured_car(1)
  call_at(edit car, [2], 200)
  wind_to(edit car, 4.0, 0.1, 0.1)
  car.wait(100)
  call_at(edit car, [0], 600)
  tour(edit car, 3)
  expect_incident(entries_of(car), [Place.floor(2)])
}

test "a car that was wound from one landing to another isn't a floor out at its later stops" {
  var car = toured_car(1)
  call_at(edit car, [3], 200)
  wind_to(edit car, 7.0, 0.15, 0.3)
  car.wait(100)
  call_at(edit car, [4, 1, 3])
  call_at(edit car, [0], 600)
  tour(edit car, 3)
  expect_incident(entries_of(car), [Place.floor(3), :floor(4), :floor(1), :floor(3)])
}

test "a sudden change of weather isn't taken for a creep from one landing to another" {
  var car = toured_car(1)
  call_at(edit car, [3], 200)
  car.ground_pressure += each(35.0, -35.0, 55.0)
  car.wait(200)
  call_at(edit car, [4, 1, 3])
  resume_service(edit car)
  expect_incident(entries_of(car), [Place.floor(3), :floor(4), :floor(1), :floor(3)])
}

test "a warm spell doesn't make a jam of a long stop" {
  var car = toured_car(1)
  car.celsius += 15.0
  call_at(edit car, [5], 600)
  resume_service(edit car)
  expect_incident(entries_of(car), [Place.floor(5)])
}

test "a car that sets off from a little way off its landing isn't jammed at its next stop" {
  var car = toured_car(u8(each(0..10)))
  stand_at(edit car, 6.65, 200)
  wind_to(edit car, each(6.4, 5.8), 0.05, 0.1)
  car.wait(100)
  call_at(edit car, [4], 600)
  resume_service(edit car)
  expect_incident(entries_of(car), [Place.floor(2), :floor(4)])
}

test "a squall that ends with a ride doesn't make a jam of the stop after it" {
  var car = toured_car(u8(each(0..10)))
  car.weather_per_hour = 2000.0
  car.wait(100)
  car.ride_to(13.0)
  car.weather_per_hour = 0.0
  car.wait(600)
  resume_service(edit car)
  expect_incident(entries_of(car), [Place.floor(4)])
}
