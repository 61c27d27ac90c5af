// Changes the zones of whole diaries.

import /elevator { Diary }
import /src/car { Car, hour, minute, monday }
import /src/entries { Entry }
import /src/picks { days_of }
import ./block { call_at, entries_of, january, new_diary, push_all, stand_at, tour }

const berlin = "CET-1CEST,M3.5.0,M10.5.0/3"

// A diary, with all that it has returned, and its car.
data Scene { diary: Diary, car: Car, written: List<Entry> = [] }

// Returns a scene whose last reading is at this time after Monday began, and comes after some
// tours. After two of them the landings aren't known, so all the entries are still owed.
fn scene_at(time: Int, tours: Int? = none) -> Scene {
  var scene = Scene { diary: new_diary(), car: Car { now: monday + time - 10 * minute } }
  scene.car.wait(10)
  tour(edit scene.car, tours else each(2, 4))
  while scene.car.now <= monday + time { scene.car.sense(0.0) }
  scene.follow()
  scene
}

fn Scene.follow(edit self) { @written.append(push_all(edit @diary, @car.take_readings())) }

// Has the car make three tours, from this time after Monday began.
fn Scene.resume_at(edit self, time: Int) {
  @car.now = monday + time
  @car.wait(10)
  tour(edit @car, 3)
  @follow()
}

// Returns each summary's day of the month, and the minute after Monday began at which it begins.
fn Scene.days(self) -> List<(Int, Int)> {
  days_of(@written + @diary.preview()).map(day => (Int(day.date.day), (day.from - monday) / minute))
}

test "the day that's under way ends at the new zone's midnight, or at once if that has passed" {
  (time, zone, tuesday, wednesday) = each(
    (12 * hour, berlin, 23 * 60, 47 * 60),
    (12 * hour, "EST5", 29 * 60, 53 * 60),
    (12 * hour, "IST-5:30", 18 * 60 + 30, 42 * 60 + 30),
    (23 * hour + 30 * minute, berlin, 23 * 60 + 30, 47 * 60),
    (23 * hour, berlin, 23 * 60, 47 * 60),
  )

  var scene = scene_at(time)
  scene.diary.set_zone(zone)
  if each(false, true) {
    scene.diary = Diary.restore(scene.diary.save()) else panic("damaged")
  }

  expect scene.diary.zone() == zone

  scene.resume_at(60 * hour)
  expect scene.days() == [(4, 0), (5, tuesday), (6, wednesday)]
  expect scene.diary.zone() == zone
}

test "a date that has ended doesn't come again, and its report stays as it was" {
  var scene = scene_at(each(24, 26) * hour)
  before = scene.diary.report(january(4), january(4))
  scene.diary.set_zone("EST5")
  scene.resume_at(27 * hour)

  after = scene.diary.report(january(4), january(4))
  expect after.is_final and (after.until, after.trips) == (monday + 24 * hour, before.trips)
  scene.resume_at(60 * hour)
  expect scene.days() == [(4, 0), (5, 24 * 60), (6, 53 * 60)]
}

test "a change of zone neither makes a report final nor stops it from being final" {
  (time, zone, is_final) = each((26 * hour, "EST5", true), (23 * hour + 30 * minute, berlin, false))
  var scene = scene_at(time, 4)
  expect scene.diary.report(january(4), january(4)).is_final == is_final

  for next in [zone, "UTC0"] {
    scene.diary.set_zone(next)
    scene.car.wait(10)
    scene.follow()
    expect scene.diary.report(january(4), january(4)).is_final == is_final
  }
}

test "each of several changes counts, even with no reading between them" {
  var scene = scene_at(23 * hour + 30 * minute)
  scene.diary.set_zone(berlin)
  scene.car.wait(each(0, 60))
  scene.follow()
  scene.diary.set_zone("EST5")
  scene.resume_at(60 * hour)
  expect scene.days() == [(4, 0), (5, 23 * 60 + 30), (6, 53 * 60)]
}

test "a date that's skipped, or left with no time, has no summary" {
  minutes = each(23 * 60 + 30, 24 * 60)
  var scene = scene_at(minutes * minute)
  scene.diary.set_zone("AAA-24:45")
  scene.resume_at(30 * hour)
  expect scene.days() == [(4, 0), (6, minutes)]
}

test "a diary with no readings becomes just like one that began in the new zone" {
  (zone, start) = (each(berlin, "EST5"), monday + each(0, 23 * hour + 30 * minute))
  var diary = Diary.new([0, 1], "UTC0", start)
  diary.set_zone("JST-9")
  diary.set_zone(zone)
  expect diary == Diary.new([0, 1], zone, start)
}

test "a refused zone changes nothing, and nor does the diary's own" {
  var scene = scene_at(12 * hour)
  zone = each("UTC0", berlin)
  scene.diary.set_zone(zone)

  before = copy scene.diary
  for bad in ["Europe/Berlin", "CET", ""] { expect scene.diary.set_zone(bad) fails :bad_zone }
  scene.diary.set_zone(zone)
  expect scene.diary == before
}

fn without_days(entries: [Entry]) -> List<Entry> { entries.filter(entry => entry is not :day(_)) }

test "changes at any moment, even in a ride or a jam, alter nothing but the days" (seed: u8) {
  var car = Car { now: monday + 23 * hour + 30 * minute }
  car.wait(10)
  tour(edit car, 4)
  stand_at(edit car, 8.3, 60)
  call_at(edit car, [0])

  var diary = new_diary(), entries = List<Entry>()
  for at, reading in car.readings {
    entries.append(diary.push(reading))
    if at % 256 == seed { diary.set_zone(["EST5", berlin, "IST-5:30"][at / 256 % 3]) }
  }

  expect without_days(entries + diary.preview()) == without_days(entries_of(car))
  expect diary.landings().size == 6
}

// Its clocks go back from 01:00 on 6 January to 23:00 on the 5th.
const over_midnight = "AAA0BBB-2,J2/1,J6/1"

test "a zone's own clocks repeat no date by going back over midnight" {
  var scene = Scene { diary: Diary.new([0, 1, 2, 3, 4, 5], over_midnight, monday), car: Car {} }
  scene.resume_at(46 * hour + 30 * minute)
  scene.resume_at(46 * hour + 40 * minute)
  before = scene.diary.report(january(5), january(5))
  scene.resume_at(47 * hour + 30 * minute)
  expect scene.diary.report(january(5), january(5)) == before

  scene.resume_at(100 * hour)

  expect scene.days() == [(4, 0), (5, 22 * 60), (6, 46 * 60), (7, 72 * 60), (8, 96 * 60)]
  expect before.is_final and scene.diary.report(january(5), january(5)) == before
}
