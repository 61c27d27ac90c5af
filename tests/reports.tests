// Asks whole diaries for reports. tests/report_cases.c has the cases that take days of readings.

import /elevator { Diary }
import /src/car { Car, day_length, monday }
import /src/entries { Entry }
import /src/reports { LocalDate }
import ./block { call_at, january, new_diary, push_all, resume_service, stand_at, toured_car }

fn follow(edit diary: Diary, edit car: Car) -> List<Entry> {
  push_all(edit diary, car.take_readings())
}

test "a report counts what's still owed, and lists a stop however short" {
  var diary = new_diary(), car = toured_car(1)
  stand_at(edit car, 8.3, 5)
  call_at(edit car, [0])
  _ = follow(edit diary, edit car)
  [:trip(_), :stranding(stop), :trip(_), :day(day)] = diary.preview() else panic("none is owed")

  report = diary.report(january(1), january(31))
  expect (report.from, report.until, report.covered) == (monday, day.until, day.until - monday)
  expect (report.trips, report.strandings, report.stops) == (26, 1, [stop])
  expect (report.moving, report.idle) == (day.moving, day.idle)
  expect Diary.restore(diary.save())?.report(january(1), january(31)) == report
}

test "time before the diary began, or still to come, isn't covered" {
  var diary = new_diary(), car = toured_car(1)
  _ = follow(edit diary, edit car)

  (date, is_final) = each((january(3), true), (january(5), false))
  report = diary.report(date, date)
  expect (report.covered, report.trips, report.unknown, report.is_final) == (0, 0, 0, is_final)
  expect new_diary().report(january(1), january(31)).covered == 0
}

test "a report is final once a later trip is handed out, and not while that's owed" {
  var diary = new_diary(), car = toured_car(1)
  car.skip(day_length)
  car.wait(10)
  call_at(edit car, [1])
  _ = follow(edit diary, edit car)
  expect diary.report(january(5), january(5)).trips == 1
  expect not diary.report(january(4), january(4)).is_final

  resume_service(edit car)
  _ = follow(edit diary, edit car)
  expect diary.report(january(4), january(4)).is_final
  expect not diary.report(january(4), january(5)).is_final
}

test "the latest 800 days are kept, with today, whether their summaries are written or owed" {
  var diary = new_diary(), car = toured_car(1)
  car.skip(each(800, 801, 2000) * day_length)
  car.wait(10)
  _ = follow(edit diary, edit car)

  report = diary.report(january(1), LocalDate { year: 9999, month: 12, day: 31 })
  expect report.from == (car.now / day_length - 800) * day_length
  expect report.covered == report.until - report.from and car.now - report.until < 1000
}

test "an impossible date is refused, and so is a last date before the first" {
  (year, month, day) =
    each((2027, 2, 29), (2027, 13, 1), (2027, 1, 0), (-1, 1, 1), (Int.max_value(), 1, 1))
  expect new_diary().report(january(1), LocalDate { year, month, day }) fails :bad_date
  expect new_diary().report(LocalDate { year, month, day }, january(1)) fails :bad_date
  expect new_diary().report(january(7), january(6)) fails :reversed
}
