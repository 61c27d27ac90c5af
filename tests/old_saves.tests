// The files in old_saves/ were written by the library's earlier versions, from these cars'
// readings.

import /elevator { Diary }
import /src/car { Car, monday }
import /src/entries { Place }
import ./block {
  above, call_at, expect_breakdowns, january, push_all, resume_service, stand_at, tour, tour_stops,
  toured_car, wind_to, expect_stops,
}

const in_jam: [u8] = embed "old_saves/in_jam.bin"
const in_outage: [u8] = embed "old_saves/in_outage.bin"
const in_ride: [u8] = embed "old_saves/in_ride.bin"
const in_survey: [u8] = embed "old_saves/in_survey.bin"

// These don't have their latest trip's date. Both began in UTC0. The first had a trip at 23:30 on
// Monday, and then moved to CET-1. The second moved to EST5 at 01:00 on Tuesday, and then had one.
const moved_east: [u8] = embed "old_saves/moved_east.bin"
const moved_west: [u8] = embed "old_saves/moved_west.bin"

test "a jam in an older save stays when the car is then lowered slowly" {
  var car = toured_car(1)
  stand_at(edit car, 8.3, 600)
  wind_to(edit car, 7.0, 0.15, 0.3)
  car.wait(60)
  resume_service(edit car)

  var diary = Diary.restore(in_jam) else panic("not restored")
  entries = push_all(edit diary, car.readings[5000..]) + diary.preview()
  expect_stops(entries, [above(2), Place.floor(0)][..] + tour_stops(3))
  expect_breakdowns(entries, [549])
}

test "an older save goes on from the middle of a ride, and of a search" {
  var car = toured_car(1)
  stand_at(edit car, 8.3, 600)
  call_at(edit car, [0, 3, 5])
  resume_service(edit car)

  var diary = Diary.restore(in_ride) else panic("not restored")
  entries = push_all(edit diary, car.readings[10_450..]) + diary.preview()
  expect_stops(entries, [above(2), :floor(0), :floor(3), :floor(5), :floor(0)][..] + tour_stops(3))
  expect_breakdowns(entries, [480])
}

test "an older save finishes its survey, though its moves have no times" {
  var car = Car {}
  car.wait(10)
  tour(edit car, 2)
  call_at(edit car, [2], 200)
  car.skip(60_000)
  car.wait(10)
  car.readings.clear()
  resume_service(edit car)

  var diary = Diary.restore(in_survey) else panic("not restored")
  entries = push_all(edit diary, car.readings) + diary.preview()
  expect_stops(entries, tour_stops(2) + [Place.floor(2), :floor(0)] + tour_stops(3))
}

test "an older save's reports cover the days after that of its last reading" {
  var diary = Diary.restore(in_jam) else panic("not restored")
  expect diary.report(january(1), january(31)).covered == 0
  expect diary.report(january(1), january(3)).is_final

  var car = Car { now: monday + 86_400_000 + 60_000 }
  car.wait(10)
  tour(edit car, 3)
  _ = push_all(edit diary, car.readings)

  report = diary.report(january(1), january(31))
  expect (report.from, report.trips, report.unknown) == (monday + 86_400_000, 18, 60_000)
  expect report.stops.is_empty()
}

// Returns a car that jammed just before 23:40 on Monday, and whose logger was off from then until
// 23:50. The save was made a minute later, with the jam's first piece written.
fn car_in_outage() -> Car {
  var car = Car { now: monday + 86_400_000 - 1_800_000 }
  car.wait(10)
  tour(edit car, 4)
  stand_at(edit car, 8.3, 180)
  car.now = monday + 86_400_000 - 600_000
  car.wait(60)
  car
}

test "an outage that was under way in an older save is listed from the next midnight" {
  var car = car_in_outage()
  car.readings.clear()
  car.wait(540 + 600)
  resume_service(edit car)

  var diary = Diary.restore(in_outage) else panic("not restored")
  _ = push_all(edit diary, car.readings)
  report = diary.report(january(4), january(5))
  [outage] = report.outages else panic("not one outage")
  expect (outage.from, outage.place, outage.ending) == (monday + 86_400_000, above(2), :trip)
  expect (outage.standing - 600_000).abs() <= 1000 and outage.unknown == 0
  expect (report.from, report.breakdowns) == (outage.from, 0)
  expect [report.standing, report.suspected, outage.suspected].all(time => time == outage.standing)
}

test "an older save's latest trip still counts on its date, though the zone has been changed" {
  east = Diary.restore(moved_east) else panic("not restored")
  expect east.report(january(3), january(3)).is_final
  expect not east.report(january(4), january(4)).is_final

  west = Diary.restore(moved_west) else panic("not restored")
  expect west.report(january(4), january(4)).is_final
  expect not west.report(january(5), january(5)).is_final
}
