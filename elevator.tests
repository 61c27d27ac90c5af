import random
import ./proved { ZoneChange, three_reports, whole_diary, whole_report }
import ./src/car { Car, Sensor, day_length, minute, monday }
import ./src/entries { Day, Neighbors, Place, Stranding }
import ./src/picks { breakdowns_of, days_of, trips_of }
import ./src/plain_report { plain_report }

const floors = [-1, 0, 1, 2, 4]
const heights = [0.0, 3.2, 7.7, 10.5, 16.1]

fn new_diary() -> Diary { Diary.new(floors, "UTC0", monday) }

fn Car.tour(edit self, count: Int) {
  for _ in 0..count { @visit(heights) }
}

// Returns a diary that knows the shaft, and its car, which is at the top.
fn surveyed() -> (Diary, Car) {
  var diary = new_diary(), car = Car {}
  car.tour(3)
  _ = diary.follow(edit car)
  (diary, car)
}

// Pushes the car's new readings, and returns the entries that came out.
fn Diary.follow(edit self, edit car: Car) -> List<Entry> {
  var entries = List<Entry>()
  for reading in car.take_readings() { entries.append(@push(reading)) }
  entries
}

test "readings become trips and unknown stretches" {
  var diary = new_diary(), car = Car {}
  car.visit([0.0, 6.0])
  car.skip(30_000)
  car.wait(5)
  expect diary.follow(edit car).is_empty()
  expect diary.preview() is [:trip(trip), :unknown(_), :day(_)] and trip.to == :unplaced
}

test "the landings are learned in a storm, and every trip gets its floors" {
  var diary = new_diary(), car = Car { weather_per_hour: each(-600.0, 600.0) }
  car.tour(5)

  found = trips_of(diary.follow(edit car))
  expect found.map(trip => trip.from) == List.filled_by(24, at => Place.floor(floors[at % 5]))
  expect found.map(trip => trip.to) == List.filled_by(24, at => Place.floor(floors[(at + 1) % 5]))
  expect diary.landings().map(landing => landing.floor) == floors
  for at, landing in diary.landings() {
    expect (F64(landing.height) / 1000.0 - heights[at]).abs() < 0.4
  }
}

test "a stop between floors is written, and the next trip starts there" {
  var (diary, car) = surveyed()
  car.visit([9.1])
  car.tour(3)

  stuck = Place.between(Neighbors { below: 1, above: 2 })
  [:trip(into), :stranding(stop), :trip(out), ..] = diary.follow(edit car) else panic("no stop")
  expect into.from == :floor(4) and into.to == stuck and stop.at == into.arrived
  expect out.from == stuck and out.to == :floor(-1)
}

test "after a long break the car is found again, whatever it and the weather did" {
  var (diary, car) = surveyed()
  car.skip(7_200_000)
  (car.height, car.ground_pressure, car.celsius) = (7.7, 98_500.0, 8.0)
  car.wait(10)
  car.tour(3)

  [:unknown(_), :trip(trip), ..] = diary.follow(edit car) else panic("no trip")
  expect trip.from == :floor(1) and trip.to == :floor(-1)
}

test "a refused reading changes nothing" {
  var diary = new_diary(), car = Car {}
  car.wait(5)
  _ = diary.follow(edit car)

  before = copy diary
  expect diary.push(Reading {
    time: car.now + 9000,
    pressure: 0,
    acceleration: 0,
  }) fails :bad_pressure

  expect diary.push(Reading {
    time: monday,
    pressure: 100_000_000,
    acceleration: 0,
  }) fails :out_of_order

  expect diary == before
}

expect fault_in(Reading { time: 0, pressure: 101_325_000, acceleration: 9810 }) is none
expect fault_in(Reading { time: 0, pressure: 0, acceleration: 0 }) == :bad_pressure
expect fault_in(Reading { time: -1, pressure: 101_325_000, acceleration: 0 }) == :bad_time

test "a diary knows the time of its last accepted reading, also once it's restored" {
  var diary = new_diary()
  expect diary.push(Reading { time: monday, pressure: 0, acceleration: 9810 }) fails :bad_pressure
  expect diary.last_reading() is none

  _ = diary.push(Reading { time: monday, pressure: 101_325_000, acceleration: 9810 })
  expect Diary.restore(diary.save())?.last_reading() == monday
}

test "a diary that's saved and restored at any moment goes on just the same" {
  var diary = new_diary(), car = Car {}
  car.tour(3)
  car.visit([9.1, 0.0])
  for at, reading in car.readings {
    _ = diary.push(reading)
    if at % 37 == 0 { expect Diary.restore(diary.save()) == diary }
  }
}

test "damaged or cut-off bytes aren't restored" (position: u16, flips: u8) {
  var saved = new_diary().save()
  at = Int(position) % saved.size
  expect Diary.restore(saved[..at]) is none

  saved[at] ^= flips
  expect (Diary.restore(saved) is none) == (flips != 0)
}

fn total(stretches: [Stretch], day: Day) -> Int {
  stretches.sum(part => max(0, min(part.until, day.until) - max(part.from, day.from)))
}

// Checks a whole diary against the times of its readings, by the rules in NOTES.md.
fn check_rules(entries: [Entry], times: [Int]) {
  var moving = List<Stretch>(), suspected = List<Stretch>(), unknown = List<Stretch>()
  var silent = List<Stretch>(), days = List<Day>()
  for entry in entries {
    match entry {
      :trip(trip) => moving.push(Stretch { from: trip.departed, until: trip.arrived })
      :breakdown(part) => suspected.push(Stretch { from: part.from, until: part.until })
      :unknown(part) => unknown.push(Stretch { from: part.from, until: part.until })
      :day(day) => days.push(day)
      :stranding(_) => {}
    }
  }

  for at, time in times {
    previous = times.get(at - 1) else monday
    if time - previous > 1000 { silent.push(Stretch { from: previous, until: time }) }
  }

  check_silences(entries, silent)

  all = (moving + suspected + unknown).sorted_by(part => part.from)
  expect every at in 1..all.size { all[at - 1].until <= all[at].from }

  found = trips_of(entries)
  for at in 1..found.size {
    (before, after) = (found[at - 1], found[at])
    is_broken = silent.any(gap => before.arrived <= gap.from < after.departed)
    expect is_broken or after.from == before.to
  }

  for at, day in days {
    expect day.from == if at == 0 { monday } else { days[at - 1].until }
    expect day.moving == total(moving, day) and day.unknown == total(unknown, day)
    expect day.suspected == total(suspected, day)
    expect day.trips == found.count(trip => day.from <= trip.departed < day.until)
  }

  check_faults(entries, days)
}

// Each silence is inside a "no readings" entry, and each of those has a silence inside it.
fn check_silences(entries: [Entry], silent: [Stretch]) {
  reported = entries.filter_map(
    entry => if entry is :unknown(part) and part.reason == :no_readings { part } else { none }
  )

  for gap in silent {
    expect reported.any(part => part.from <= gap.from and gap.until <= part.until)
  }

  for part in reported {
    expect silent.any(gap => part.from <= gap.from and gap.until <= part.until)
  }
}

// Each fault counts once until a ride is seen, and on the day that it began. A ride that only one
// sensor shows ends a fault too, but its entry looks like any other unreadable time. So this suits
// recordings with no such ride between two faults, and tests/stuck_sensors.tests has the others.
fn check_faults(entries: [Entry], days: [Day]) {
  var strandings = List<Int>(), breakdowns = List<Int>()
  var has_stranded = false, has_broken_down = false
  for at, entry in entries {
    match entry {
      :trip(trip) => {
        (has_stranded, has_broken_down) = (false, false)
        if trip.to is :between(neighbors) {
          expect entries[at + 1] == :stranding(Stranding { at: trip.arrived, floors: neighbors })
        }
      }
      :stranding(stop) => {
        expect not has_stranded
        has_stranded = true
        strandings.push(if entries[at - 1] is :trip(trip) { trip.departed } else { stop.at })
      }
      :breakdown(part) => {
        expect part.is_new != has_broken_down
        has_broken_down = true
        if part.is_new { breakdowns.push(part.from) }
      }
      :unknown(_) | :day(_) => {}
    }
  }

  for day in days {
    expect day.strandings == strandings.count(time => day.from <= time < day.until)
    expect day.breakdowns == breakdowns.count(time => day.from <= time < day.until)
  }
}

type Mishap =
  | ride(u8)
  | tours
  | jam
  | jam_while_off
  | wind(u8)
  | blink(u8)
  | switch_off
  | pause(u8)
  | stall
  | shake
  | cut_ride(u8)
  | gust(i8)
  | knock
  | garbage

type Mishaps = List<Mishap> where it.size <= 12

fn Car.suffer(edit self, mishap: Mishap) {
  match mishap {
    :ride(landing) => @visit([heights[landing % 5]])
    :tours => @tour(2)
    :jam => {
      @ride_to(9.1)
      @wait(150)
    }
    :jam_while_off => {
      @skip(300_000)
      @height = 9.1
      @wait(150)
    }
    :wind(landing) => {
      usual = replace(edit @top_speed, 0.15)
      @visit([heights[landing % 5]])
      @top_speed = usual
    }
    :blink(tenths) => @skip(Int(tenths) * 100)
    :switch_off => @skip(86_000_000)
    :pause(length) => @skip(Int(length) * 10_000)
    :stall => @wait(1500)
    :shake => for tick in 0..6100 {
      @sense(if tick % 20 < 10 { 1.0 } else { -1.0 })
    }
    :cut_ride(count) => {
      @ride_to(if @height < 8.0 { 16.1 } else { 0.0 })
      @readings.truncate(@readings.size - Int(count) % 80)
    }
    :gust(pascals) => @ground_pressure += F64(Int(pascals))
    :knock => @gravity -= 0.5
    :garbage => for _ in 0..50 {
      (pressure, acceleration) =
        (@rng.between(30_000_000, 125_000_000), @rng.between(-157_000, 157_000))
      @readings.push(Reading { time: @now, pressure, acceleration })
      @skip(@rng.between(1, 1000))
    }
  }
}

// Returns all that a new diary says of the car's readings, once that has been checked.
fn checked_entries(car: Car, changes: [ZoneChange] = []) -> List<Entry> {
  entries = whole_diary(floors, "UTC0", monday, car.readings, changes)
  check_rules(entries, car.readings.map(reading => reading.time))
  entries
}

test "the rules hold through any run of mishaps" (mishaps: Mishaps, seed: u8) {
  set_time_limit(120s)
  var car = Car { rng: random.new(seed) }
  car.tour(3)
  for mishap in mishaps { car.suffer(mishap) }
  car.wait(each(1, 10))
  _ = checked_entries(car)
}

test "the rules hold if the zone is changed after each mishap" (mishaps: Mishaps, seed: u8) {
  set_time_limit(120s)
  var car = Car { rng: random.new(seed), now: monday + 85_000_000 }, changes = List<ZoneChange>()
  car.tour(3)
  for mishap in mishaps {
    car.suffer(mishap)
    zone = ["CET-1", "EST5", "NPT-5:45", "AAA-14"][car.rng.below(4)]
    changes.push(ZoneChange { after: car.readings.size, zone })
  }

  car.wait(10)
  expect trips_of(checked_entries(car, changes)) == trips_of(checked_entries(car))
}

test "reports agree with the entries through any run of mishaps" (mishaps: Mishaps, seed: u8) {
  set_time_limit(120s)
  var diary = new_diary(), car = Car { rng: random.new(seed), now: monday + 86_000_000 }
  car.tour(3)
  var written = diary.follow(edit car)
  for mishap in mishaps {
    car.suffer(mishap)
    written.append(diary.follow(edit car))
    diary = Diary.restore(diary.save()) else panic("not restored")
    for (first, last) in [(4, 4), (5, 5), (1, 31)] {
      (from, to) = (
        LocalDate { year: 2027, month: 1, day: first },
        LocalDate { year: 2027, month: 1, day: last },
      )
      expect diary.report(from, to)
        == plain_report(written, diary.preview(), check_period(from, to), monday)
    }
  }
}

test "the reports on two days add up to the one on both, though a jam runs over midnight" {
  var car = Car { now: monday + 86_000_000 }, diary = new_diary()
  car.tour(3)
  for _ in 0..2 { car.suffer(:jam) }
  car.tour(3)

  (first, second) =
    (LocalDate { year: 2027, month: 1, day: 4 }, LocalDate { year: 2027, month: 1, day: 5 })
  (_, whole) = whole_report(floors, "UTC0", monday, car.readings, first, second)
  _ = diary.follow(edit car)
  (earlier, later, both) = three_reports(diary, first, first, second, second)
  expect both == whole and earlier.outages == both.outages and later.outages == both.outages
  expect earlier.standing > 0 and later.standing > 0
  expect both.outages is [outage] and earlier.standing + later.standing == outage.standing
}

// Returns a car that was used 24 times in the last hour of Monday and of Tuesday, so that half an
// hour's stillness is suspect then. It has just made a tour, some minutes before Wednesday ends.
fn car_with_habits(seed: u8, minutes_left: Int) -> Car {
  var car = Car { rng: random.new(seed), period: 200 }
  for day in 1..=2 {
    car.now = monday + day * day_length - 60 * minute
    for use in 1..=24 {
      next = car.now + 130_000
      car.wait(10)
      car.ride_to(heights[use % 5])
      car.wait((next - car.now) / 1000)
    }
  }

  (car.now, car.period) = (monday + 3 * day_length - minutes_left * minute, 100)
  car.wait(10)
  car.tour(2)
  car
}

test "the rules hold through mishaps around a breakdown at a landing" (mishaps: Mishaps, seed: u8) {
  set_time_limit(300s)
  var car = car_with_habits(seed, 35 + Int(seed) % 25)
  car.wait(1830)
  for mishap in mishaps { car.suffer(mishap) }
  expect checked_entries(car).any(entry => entry is :breakdown(part) and part.place == :floor(4))
}

test "a breakdown at a landing counts once, though a break and midnight cut it up" {
  var car = car_with_habits(1, 40)
  for mishap in [Mishap.stall, :blink(100), :stall, :blink(100), :stall] { car.suffer(mishap) }

  entries = checked_entries(car)
  parts = breakdowns_of(entries)
  expect parts.map(part => part.is_new) == [true, false, false]
  expect (parts[0].from - parts[0].still_since - 30 * minute - 10_000).abs() <= 1000
  expect days_of(entries).map(day => day.breakdowns) == [0, 0, 1, 0]
}

fn suspected_time(car: Car) -> Int { days_of(checked_entries(car)).sum(day => day.suspected) }

test "a breakdown at a landing goes on after a short break, though the weather has changed" {
  var car = car_with_habits(1, 50)
  car.wait(1930)
  car.skip(110_000)
  car.ground_pressure += 8.0
  car.wait(3600)
  expect (suspected_time(car) - (135 + 3600) * 1000).abs() <= 10_000
}

test "the weather in short breaks never changes a dead car's breakdown" (seed: u16) {
  set_time_limit(300s)
  var calm = Car { ..car_with_habits(1, 55), rng: random.new(seed) }, rng = random.new(seed)
  var stormy = Car { ..calm, weather_per_hour: F64(rng.between(-299, 299)) }
  for _ in 0..4 {
    (seconds, off) = (rng.between(450, 700), rng.between(2000, 115_000))
    calm.wait(seconds)
    calm.skip(off)
    stormy.wait(seconds)
    stormy.skip(off)
  }

  calm.wait(100)
  stormy.wait(100)
  expected = suspected_time(calm)
  expect expected > 0 and (suspected_time(stormy) - expected).abs() <= 5000
}

fn has_breakdown(entries: [Entry]) -> Bool { entries.any(entry => entry is :breakdown(_)) }

test "a working elevator isn't accused when the barometer sticks" {
  var car = car_with_habits(1, 50)
  stuck_at = car.readings.size
  car.tour(30)
  car.stick(:barometer, stuck_at)
  expect not has_breakdown(checked_entries(car))
}

fn check_stuck_sensor(seed: u16) {
  var car = Car { ..car_with_habits(1, 50), rng: random.new(seed) }
  stuck_at = car.readings.size + car.rng.below(600)
  sensor = each(Sensor.all)

  // To the barometer alone, a slower ride is the same as weather.
  slowest = if sensor == :accelerometer { 500 } else { 350 }
  car.top_speed = F64(car.rng.between(slowest, 2500)) / 1000.0
  while car.now < monday + 3 * day_length {
    car.visit([heights[car.rng.below(5)]])
    car.wait(car.rng.below(90))
  }

  last = car.readings[stuck_at]
  car.stick(sensor, stuck_at)

  // A barometer that sticks during a ride cuts that ride short, which is just like a jam. The
  // three seconds that pass for its rest may begin before that.
  entries = checked_entries(car)
  cut_short = trips_of(entries)
    .first_where(trip => sensor == :barometer and trip.departed <= last.time <= trip.arrived + 3000)

  for entry in entries {
    if entry is :breakdown(part) {
      expect part.place is :between(_) and part.still_since == cut_short?.arrived
    }
  }
}

test "a working elevator isn't accused, whichever sensor sticks and whenever" (seed: u16) {
  set_time_limit(300s)
  check_stuck_sensor(seed)
}

test "only the ride in which the barometer sticks can seem to end in a jam" {
  check_stuck_sensor(each(980, 2617))
}

test "a jam is suspect after two minutes, but not while the logger is off" {
  var (diary, car) = surveyed()
  car.suffer(:jam)
  car.skip(3_600_000)
  car.wait(10)

  expect diary.follow(edit car) + diary.preview()
      is [:trip(trip), :stranding(_), :breakdown(jam), :unknown(off), :day(day)]
    and jam.from == trip.arrived + 120_000
    and jam.until == off.from
    and 28_000 <= day.suspected <= 31_000
}

test "a car that's found between floors counts on that day, and not when the logger went off" {
  var diary = new_diary(), car = Car { now: monday + 86_400_000 - 300_000 }
  car.wait(10)
  car.tour(3)
  car.skip(each(300_000, 3_600_000))
  car.height = 9.1
  car.wait(10)
  car.tour(3)

  entries = diary.follow(edit car) + diary.preview()
  expect entries.filter(entry => entry is :day(_)) is [:day(first), :day(second)]
    and first.strandings == 0
    and second.strandings == 1
}

test "a preview reports a silence, though the car hasn't rested since" {
  var (diary, car) = surveyed()
  last = car.now - car.period
  car.skip(each(901, 300_000))
  resumed = car.now
  car.wait(1)

  expect diary.follow(edit car) + diary.preview() is [:unknown(off), :day(day)]
    and off.reason == :no_readings
    and off.from <= last
    and off.until == resumed + 900
    and day.unknown == off.until - off.from
}

test "a diary that's begun during a ride has readings, though it can't read them" {
  var car = Car {}
  car.visit([16.1])
  car.readings.remove_range(0, 30)
  var diary = Diary.new(floors, "UTC0", car.readings[0].time)
  expect diary.follow(edit car) + diary.preview() is [:unknown(first), :day(_)]
    and first.reason == :unreadable
}

expect Diary.new(floors, "UTC0", -1) fails :bad_start
expect Diary.new([0], "UTC0", monday) fails :bad_floors
expect Diary.new([0, 1, 1], "UTC0", monday) fails :bad_floors
expect Diary.new(floors, "London", monday) fails :bad_zone
