import random
import /src/entries { Place }
import ./block {
  blow, call_at, entries_of, expect_breakdowns, expect_incident, resume_service, toured_car,
}

test "a draft at either end of a ride doesn't move an hour's stop off its landing" {
  var car = toured_car(1)
  set_off = car.now
  car.ride_to(7.0)
  arrived = car.now
  car.wait(3600)
  blow(edit car, each(set_off - 8000, arrived, car.now - 8000), 8, each(15, -15))
  resume_service(edit car)

  entries = entries_of(car)
  expect_incident(entries, [Place.floor(2)])
  expect_breakdowns(entries, [])
}

test "falling pressure doesn't move an hour's stop off its landing" {
  var car = toured_car(1)
  car.ride_to(7.0)
  car.weather_per_hour = -200.0
  car.wait(3600)
  car.weather_per_hour = 0.0
  resume_service(edit car)

  entries = entries_of(car)
  expect_incident(entries, [Place.floor(2)])
  expect_breakdowns(entries, [])
}

test "a draft that fills a short stop doesn't move it off its landing" {
  var car = toured_car(1)
  call_at(edit car, [2])
  blow(edit car, car.now - 10_000, 10, 15)
  resume_service(edit car)
  expect_incident(entries_of(car), [Place.floor(2)])
}

fn check_sudden_draft(seed: u16) {
  var rng = random.new(seed), car = toured_car(u8.wrap(seed))
  floors = rng.sample([1, 2, 3, 4, 5], 2)
  start = car.now
  call_at(edit car, floors, rng.between(5, 12))
  from = rng.between(start, car.now)
  resume_service(edit car)
  blow(
    edit car,
    from,
    rng.between(5, 15),
    rng.between(12, 40) * if rng.chance(0.5) { 1 } else { -1 },
  )
  expect_incident(entries_of(car), floors.map(floor => Place.floor(floor)))
}

test "a stop stays at its landing, wherever a sudden draft falls" (seed: u16) {
  check_sudden_draft(seed)
}

test "a draft that cancels a ride's change of pressure doesn't end it" {
  check_sudden_draft(25_434)
}

test "a draft in a short stop isn't taken for an approach, which would hide the stop" {
  check_sudden_draft(47)
}
