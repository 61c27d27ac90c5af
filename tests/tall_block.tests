// A new diary's first three days in a tall block, whose shaft warms and cools each day.

import math { tau }
import /elevator { Diary }
import /src/car { Car, monday }
import /src/entries { Entry, Place }
import ./block { above, expect_breakdowns, expect_stops, push_all, wind_to }

data Tower {
  swing: F64,
  diary: Diary,
  car: Car = Car { top_speed: 1.6, thrust: 0.9, vibration: 0.02 },
  entries: List<Entry> = [],
  stops: List<Place> = [],
}

fn height_of(floor: Int) -> F64 {
  if floor == 0 { 0.0 } else { 1.2 + 2.7 * F64(floor) }
}

fn Tower.wait_until(edit self, time: Int) {
  while @car.now < time {
    @car.celsius = 16.85 + @swing * (tau * F64(@car.now - monday) / 86_400_000.0).sin()
    @car.wait(1)
  }

  @entries.append(push_all(edit @diary, @car.take_readings()))
}

fn Tower.call(edit self, floor: Int, seconds: Int) {
  @car.ride_to(height_of(floor))
  @stops.push(:floor(floor))
  @wait_until(@car.now + seconds * 1000)
}

fn Tower.jam(edit self) {
  @car.ride_to(29.5)
  @stops.push(above(10))
  @wait_until(@car.now + 1_800_000)
  wind_to(edit @car, height_of(10), 0.15, 0.3)
  @wait_until(@car.now + 60_000)
}

// Runs an errand every ten minutes, and expects every stop to be where the car stood.
fn check_errands(floors: Int, swing: F64, has_jam: Bool = false) {
  var tower = Tower { swing, diary: Diary.new(List.filled_by(floors, at => at), "UTC0", monday) }
  for errand in 1..=432 {
    if has_jam and 37 <= errand <= 39 { continue }

    tower.wait_until(monday + errand * 600_000)
    if has_jam and errand == 36 {
      tower.jam()
    } else {
      tower.call(1 + 7 * errand % (floors - 1), 300)
    }

    tower.call(0, 10)
  }

  entries = tower.entries + tower.diary.preview()
  expect_stops(entries, tower.stops)
  expect_breakdowns(entries, if has_jam { [29 * 60 + 9] } else { [] })
}

test "40 floors are learned while the shaft warms and cools" {
  set_time_limit(300s)
  check_errands(40, each(3.0, 2.0))
}

test "30 floors are learned whichever way the temperature goes" {
  set_time_limit(300s)
  check_errands(30, each(3.0, -3.0, 0.0))
}

test "a jam on a tall block's first morning is the only one in its diary" {
  set_time_limit(300s)
  check_errands(30, 3.0, has_jam: true)
}
