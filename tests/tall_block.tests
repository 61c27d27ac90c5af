// A new diary's first three days in a tall block, whose shaft warms and cools each day.

import math { tau }
import /src/car { Car, day_length, minute, monday }
import ./story { Story }

// Stands until `time`, in a shaft whose temperature swings this many degrees each way in a day.
fn Car.wait_until(edit self, time: Int, swing: F64) {
  while @now < time {
    @celsius = 16.85 + swing * (tau * F64(@now - monday) / F64(day_length)).sin()
    @wait(1)
  }
}

// Runs an errand every ten minutes, and expects every stop to be where the car stood.
fn check_errands(floors: Int, swing: F64, has_jam: Bool = false) {
  var story = Story {
    car: Car { top_speed: 1.6, thrust: 0.9, vibration: 0.02 },
    heights: List.filled_by(floors, floor => if floor == 0 { 0.0 } else { 1.2 + 2.7 * F64(floor) }),
  }

  for errand in 1..=432 {
    if has_jam and 37 <= errand <= 39 { continue }

    story.car.wait_until(monday + errand * 10 * minute, swing)
    if has_jam and errand == 36 {
      story.jam(29.5, 0)
      story.car.wait_until(story.car.now + 30 * minute, swing)
      story.rescue(10, 0)
      story.car.wait_until(story.car.now + minute, swing)
    } else {
      story.call(1 + 7 * errand % (floors - 1), 0)
      story.car.wait_until(story.car.now + 5 * minute, swing)
    }

    story.call(0, 0)
    story.car.wait_until(story.car.now + 10_000, swing)
  }

  expect story.breakdowns == if has_jam { [29 * 60 + 9] } else { [] }
  story.check()
}

test "40 floors are learned while the shaft warms and cools" {
  set_time_limit(300s)
  check_errands(40, each(3.0, 2.0))
}

test "30 floors are learned whichever way the temperature goes" {
  set_time_limit(300s)
  check_errands(30, each(3.0, -3.0, 0.0))
}

test "a jam on a tall block's first morning is the only one in its diary" {
  set_time_limit(300s)
  check_errands(30, 3.0, has_jam: true)
}
