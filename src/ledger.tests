import random
import time { Date }
import ./car { minute, monday }
import ./entries { Neighbors }
import ./picks { breakdowns_of, days_of }
import ./spans { Activity, Reason }

const hour = car.hour  // An import of that name would clash with the ledger's field.

fn new_ledger(start: Time = monday) -> Ledger {
  Ledger.new(Calendar.of("GMT0BST,M3.5.0/1,M10.5.0") else panic("refused"), start)
}

fn Ledger.spend(edit self, duration: Int, activity: Activity, place: Place?) -> List<Entry> {
  @record_all([Placed { span: Span { from: @clock, until: @clock + duration, activity }, place }])
}

fn Ledger.ride_to(edit self, place: Place) -> List<Entry> { @spend(20_000, :ride(3000), place) }

fn lapse(reason: Reason, shift: Int? = none) -> Activity { :unknown(Lapse { reason, shift }) }

test "a trip starts where the last one ended, unless the recording was broken" {
  (reason, from) = each((Reason.unreadable, 3), (Reason.no_readings, 7))
  var ledger = new_ledger()
  _ = ledger.ride_to(:floor(3))
  expect ledger.spend(minute, lapse(reason), :floor(7))
    == [:unknown(Unknown { from: monday + 20_000, until: monday + 80_000, reason })]

  expect ledger.ride_to(:floor(8)) is [:trip(trip)]
    and trip.from == :floor(from)
    and trip.to == :floor(8)
}

test "a lapse of no length says where the car is, and isn't written" {
  var ledger = new_ledger()
  expect ledger.spend(0, lapse(:no_readings), :floor(2)).is_empty()
  expect ledger.ride_to(:floor(0)) is [:trip(trip)] and trip.from == :floor(2)
}

const gap = Neighbors { below: 4, above: 5 }

test "a stop between floors is written once, even if the logger restarts there" {
  var ledger = new_ledger()
  expect ledger.ride_to(:between(gap)) is [:trip(_), :stranding(stop)]
    and stop == Stranding { at: monday + 20_000, floors: gap }

  expect ledger.spend(minute, lapse(:no_readings), :between(gap)) is [:unknown(_)]
  expect ledger.ride_to(:between(gap)) is [:trip(_), :stranding(_)]
}

test "a car that's found between floors after a break has stopped there" {
  var ledger = new_ledger()
  expect ledger.spend(minute, lapse(:no_readings), :between(gap)) is [:unknown(_), :stranding(_)]
}

test "a trip over midnight counts once, and its time goes to both days" {
  var ledger = new_ledger(monday + 23 * hour)
  expect ledger.spend(hour - 5000, :still, none).is_empty()
  expect days_of(ledger.ride_to(:between(gap))) == [
    Day {
      date: Date { year: 2027, month: 1, day: 4 },
      from: monday + 23 * hour,
      until: monday + 24 * hour,
      trips: 1,
      strandings: 1,
      moving: 5000,
      idle: hour - 5000,
    },
  ]

  expect ledger.close() is [:day(day)] and day.trips == 0 and day.moving == 15_000
}

test "each day without readings is unknown for all its length, as the clocks change" {
  var ledger = new_ledger()
  year = days_of(ledger.spend(365 * 24 * hour, lapse(:no_readings), :unplaced))
  expect year.size == 365 and year.all(day => day.unknown == day.until - day.from)
  expect year.filter(day => day.unknown != 24 * hour).map(day => "{day.date} {day.unknown / hour}")
    == ["2027-03-28 23", "2027-10-31 25"]

  expect ledger.close().is_empty()
}

// Runs a trip every three minutes from 07:00 to 22:00, until this many hours after Monday began.
fn Ledger.work_until(edit self, hours: Int) -> List<Entry> {
  var entries = List<Entry>()
  while @clock < monday + hours * hour {
    if 7 <= @hour.number < 22 {
      entries.append(@ride_to(:floor(0)))
      entries.append(@spend(160_000, :still, none))
    } else {
      entries.append(@spend(hour, :still, none))
    }
  }

  entries
}

// Returns a ledger at Wednesday noon, whose car is used 20 times an hour by day.
fn busy_ledger() -> Ledger {
  var ledger = new_ledger()
  expect breakdowns_of(ledger.work_until(60)).is_empty()
  ledger
}

test "stillness is suspect at noon, and lasts until the next trip" {
  var ledger = busy_ledger()
  expect ledger.spend(3 * hour, :still, none).is_empty()
  expect ledger.ride_to(:floor(1)) is [:breakdown(breakdown), :trip(_)]
    and breakdown == Breakdown {
      from: monday + 60 * hour - 160_000 + 36 * minute,
      until: monday + 63 * hour,
      still_since: monday + 60 * hour - 160_000,
      place: :floor(0),
      is_new: true,
    }
}

test "a failure in the night is only counted from the morning rush" {
  var ledger = busy_ledger()
  _ = ledger.work_until(70)
  expect breakdowns_of(ledger.spend(12 * hour, :still, none)).is_empty()
  expect ledger.close() is [:breakdown(breakdown), :day(day)]
    and monday + 79 * hour < breakdown.from <= monday + 79 * hour + 36 * minute
    and day.suspected == breakdown.until - breakdown.from
}

test "a long breakdown counts once, and isn't learned as a habit" {
  var ledger = busy_ledger()
  entries = ledger.spend(21 * 24 * hour, :still, none)
  expect days_of(entries).sum(day => day.breakdowns) == 1
  expect days_of(entries)[1..].all(day => day.suspected == 24 * hour)
  expect breakdowns_of(entries).map(breakdown => breakdown.is_new)
    == [true] + List.filled(20, false)

  _ = ledger.ride_to(:floor(1))
  _ = ledger.spend(hour, :still, none)
  expect ledger.close() is [:breakdown(next), :day(_)] and next.is_new
}

test "a break in the recording is cut out of a breakdown, and doesn't double it" {
  (shift, place, wait) = each<(Int?, Place?, Int)>((0, none, 0), (none, :floor(0), 36 * minute))
  var ledger = busy_ledger()
  _ = ledger.spend(hour, :still, none)
  expect ledger.spend(minute, lapse(:no_readings, shift), place) is [:breakdown(first), :unknown(_)]
    and first.until == monday + 61 * hour

  _ = ledger.spend(hour, :still, none)
  expect ledger.close() is [:breakdown(second), :day(day)]
    and second.from == monday + 61 * hour + minute + wait
    and day.breakdowns == 1
    and day.unknown == minute
}

test "a busy day without readings isn't a breakdown, and nor is the pause after it" {
  var ledger = busy_ledger()
  entries = ledger.spend(24 * hour, lapse(:no_readings), :floor(0))
    + ledger.spend(30 * minute, :still, none)
  expect breakdowns_of(entries + ledger.close()).is_empty()
}

test "a car that dies on the first evening is suspect after 24 hours, and from then on" {
  var ledger = new_ledger()
  _ = ledger.work_until(22)
  parts = breakdowns_of(ledger.spend(6 * 24 * hour, :still, none) + ledger.close())
  expect parts[0].from == monday + 46 * hour - 160_000
  expect parts.map(part => part.is_new) == [true] + List.filled(5, false)
  expect parts.sum(part => part.until - part.from) == 5 * 24 * hour + 160_000
}

test "a car isn't suspect before the diary has seen a trip, nor after just 24 hours" {
  var ledger = new_ledger()
  entries = ledger.spend(6 * 24 * hour, :still, none)
    + ledger.ride_to(:floor(1))
    + ledger.spend(24 * hour, :still, none)
  expect breakdowns_of(entries + ledger.close()).is_empty()
}

test "the 24 hours leave out a short break, and begin again if the car is lost or moves in it" {
  (shift, place, hours_left) = each<(Int?, Place?, Int)>(
    (0, none, 4),
    (600, :floor(1), 4),
    (none, :floor(1), 24),
    (3000, :floor(2), 24),
  )

  var ledger = new_ledger()
  _ = ledger.ride_to(:floor(1))
  _ = ledger.spend(20 * hour, :still, none)
  _ = ledger.spend(minute, lapse(:no_readings, shift), place)
  resumed = ledger.clock
  parts = breakdowns_of(ledger.spend(25 * hour, :still, none) + ledger.close())
  expect parts[0].from == resumed + hours_left * hour
}

// Changes the zone at the ledger's clock.
fn Ledger.move_to(edit self, zone: Str) {
  @change_zone(Calendar.of(zone) else panic("refused"), @clock)
}

// Runs a trip every three minutes from 07:00 to 22:00 on weekdays, by the tenants' own clock.
fn Ledger.commute_until(edit self, hours: Int, zone: Str) -> List<Entry> {
  tenants = Calendar.of(zone) else panic("refused")
  var entries = List<Entry>()
  while @clock < monday + hours * hour {
    local = tenants.hour_at(@clock)
    if 7 <= local.number < 22 and not local.is_weekend() {
      entries.append(@ride_to(:floor(0)))
      entries.append(@spend(160_000, :still, none))
    } else {
      entries.append(@spend(local.until - @clock, :still, none))
    }
  }

  entries
}

// Returns the breakdowns that habits are to blame for, and not the rule of 24 hours.
fn accusations(entries: [Entry]) -> List<Breakdown> {
  breakdowns_of(entries).filter(part => part.from - part.still_since < 24 * hour)
}

test "a working car isn't accused once its zone is corrected, by night or on the weekend" {
  zone = each("CET-1", "AAA1", "EST5", "NST3:30", "NPT-5:45", "AEST-10", "NZDT-13", "HST10")
  var ledger = new_ledger()
  _ = ledger.commute_until(24 * each(9, 11) + 12, zone)
  ledger.move_to(zone)
  _ = ledger.commute_until((ledger.clock - monday) / hour + 1, zone)
  expect accusations(ledger.commute_until(24 * 21, zone) + ledger.close()).is_empty()
}

test "a working car isn't accused if its zone is corrected just after the clocks went back" {
  zone = "CET-1CEST,M3.5.0,M10.5.0/3"
  var ledger = Ledger(Calendar.of("UTC0") else panic("refused"), monday + 287 * 24 * hour)
  _ = ledger.commute_until(301 * 24, zone)
  expect not accusations((copy ledger).commute_until(303 * 24, zone)).is_empty()

  ledger.move_to(zone)
  expect accusations(ledger.commute_until(308 * 24, zone)).is_empty()
}

test "a dead morning is suspect as soon after a change by whole hours as without it" {
  var ledger = new_ledger()
  _ = ledger.commute_until(31, "UTC0")
  _ = ledger.spend(30 * minute, :still, none)
  var changed = copy ledger
  for zone in each<List<Text>>(["CET-1"], ["EST5"], ["AAA-23:30", "UTC0"]) { changed.move_to(zone) }

  expected = dead_wednesday(ledger)
  expect expected.size == 1 and dead_wednesday(changed) == expected
}

fn dead_wednesday(take ledger: Ledger) -> List<Breakdown> {
  _ = ledger.commute_until(55, "UTC0")
  breakdowns_of(ledger.spend(3 * hour, :still, none) + ledger.close())
}

const errands_by_hour = [
  2, 1, 0, 0, 0, 2, 8, 30, 40, 15, 10, 10, 14, 12, 10, 16, 22, 32, 30, 18, 12, 9, 6, 3,
]

test "ten weeks of random errands aren't accused, however busy the block is" {
  var ledger = new_ledger(), rng = random.new(each(1, 2)), entries = List<Entry>()
  busyness = each(0.1, 0.5, 2.0)
  for _ in 0..70 * 24 * 60 {
    lie_in = if ledger.hour.is_weekend() { 3 } else { 0 }
    errands = F64(errands_by_hour[(ledger.hour.number - lie_in).floor_mod(24)]) * busyness
    is_used = rng.chance(1.0 - (-errands / 60.0).exp())
    if is_used { entries.append(ledger.ride_to(:floor(0))) }
    entries.append(ledger.spend(if is_used { 40_000 } else { minute }, :still, none))
  }

  expect breakdowns_of(entries).is_empty()
}

// Uses the car at even intervals, until this many days after Monday began. `routine` has the uses
// in each weekday hour, and then in each weekend hour.
fn Ledger.follow_until(edit self, routine: [Int], days: Int) -> List<Entry> {
  var entries = List<Entry>()
  while @clock < monday + days * 24 * hour {
    uses = routine[@hour.number + if @hour.is_weekend() { 24 } else { 0 }]
    if uses == 0 { entries.append(@spend(hour, :still, none)) }
    for _ in 0..uses {
      entries.append(@ride_to(:floor(0)))
      entries.append(@spend(hour / uses - 20_000, :still, none))
    }
  }

  entries
}

// The car is always used at 08:00 and 16:00, so it never stands for a whole day.
fn draw_routine(edit rng: random.Rng) -> List<Int> {
  rates = [0, 0, 0, 1, 6, 15, 24]
  List.filled_by(48, slot => if slot % 24 is 8 | 16 { 2 } else { rates[rng.below(rates.size)] })
}

test "any new routine is learned within four weeks" (seed: u16) {
  set_time_limit(120s)
  var ledger = new_ledger(), rng = random.new(seed)
  changed = rng.between(1, 28)
  _ = ledger.follow_until(draw_routine(edit rng), changed)

  routine = draw_routine(edit rng)
  _ = ledger.follow_until(routine, changed + 28)
  later = breakdowns_of(ledger.follow_until(routine, changed + 35) + ledger.close())
  expect not later.any(part => part.is_new)
}

// Returns the usual uses in each hour of a Monday, and then of a Saturday.
fn Ledger.usual_routine(self) -> List<Int> {
  List.filled_by(48, slot => {
    @habits.usual_uses(@calendar.hour_at(monday + (slot + slot / 24 * 4 * 24) * hour))
  })
}

test "a car that's dead for days teaches nothing, however often and with any breaks" (seed: u16) {
  set_time_limit(120s)
  var ledger = new_ledger(), rng = random.new(seed)
  routine = draw_routine(edit rng)
  _ = ledger.follow_until(routine, 7)

  var day = 7
  while day < 60 {
    for _ in 0..rng.between(2, 9) {
      off = if rng.chance(0.5) { 3 * minute } else { 0 }
      if off > 0 { _ = ledger.spend(off, lapse(:no_readings), :floor(0)) }
      _ = ledger.spend(24 * hour - off, :still, none)
      day += 1
    }

    day += 1
    _ = ledger.follow_until(routine, day)
    expect every slot, uses in ledger.usual_routine() { uses == routine[slot] }
  }
}

test "a fault at the same hour is taken for a routine on the fifth weekday, unless it's a jam" {
  (place, counts) = each((Place.floor(0), [1, 1, 1, 1, 0]), (Place.between(gap), [1, 1, 1, 1, 1]))
  var ledger = new_ledger(), entries = List<Entry>()
  for day in 14..19 {
    entries.append(ledger.work_until(day * 24 + 9))
    entries.append(ledger.ride_to(place))
    entries.append(ledger.spend(5 * hour - 20_000, :still, none))
  }

  expect days_of(entries + (copy ledger).close())[14..].map(day => day.breakdowns) == counts
  expect ledger.usual_routine()[11] == if place == :floor(0) { 0 } else { 20 }
}
