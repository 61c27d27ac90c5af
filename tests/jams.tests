import /elevator { Diary }
import /src/car { Car }
import ./block {
  above, entries_of, expect_breakdowns, expect_incident, new_diary, push_all, resume_service,
  stand_at, toured_car, wind_to,
}

// Returns a car that was jammed at 8.3 m for an hour, and stood for half an hour where it was
// freed.
fn freed_car(height: F64, speed: F64, thrust: F64) -> Car {
  var car = toured_car(u8(each(0..5)))
  stand_at(edit car, 8.3, 3600)
  wind_to(edit car, height, speed, thrust)
  car.wait(1800)
  resume_service(edit car)
  car
}

test "a jam stays in the diary when the car is lowered slowly" {
  entries = entries_of(freed_car(7.0, 0.15, 0.3))
  expect_incident(entries, [above(2)])
  expect_breakdowns(entries, [88 * 60 + 9])
}

test "a jam stays in the diary when the car is wound up by hand" {
  entries = entries_of(freed_car(10.0, 0.02, 0.05))
  expect_incident(entries, [above(2)])
  expect_breakdowns(entries, [89 * 60 + 25])
}

test "a jam of five minutes stays in the diary when the car is lowered at 0.2 m/s" {
  var car = toured_car(u8(each(0..10)))
  stand_at(edit car, 11.5, 300)
  wind_to(edit car, 10.0, 0.2, 0.4)
  car.wait(60)
  resume_service(edit car)

  entries = entries_of(car)
  expect_incident(entries, [above(3)])
  expect_breakdowns(entries, [4 * 60 + 8])
}

test "a jam stays in a diary that's saved and restored in the middle of it" {
  readings = freed_car(7.0, 0.15, 0.3).readings
  var diary = new_diary()
  var entries = push_all(edit diary, readings[..22_000])
  diary = Diary.restore(diary.save()) else panic("damaged")
  entries.append(push_all(edit diary, readings[22_000..]))
  entries.append(diary.preview())
  expect_incident(entries, [above(2)])
  expect_breakdowns(entries, [88 * 60 + 9])
}
