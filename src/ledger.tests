import time { Date }
import ./car { monday }
import ./entries { Neighbors }
import ./spans { Activity, Lapse, Reason }

const minute = 60_000
const hour = 60 * minute

fn new_ledger(start: Time = monday) -> Ledger {
  Ledger.new(Calendar.of("GMT0BST,M3.5.0/1,M10.5.0") else panic("refused"), start)
}

fn days(entries: [Entry]) -> List<Day> {
  entries.filter_map(entry => if entry is :day(day) { day } else { none })
}

fn Ledger.spend(edit self, duration: Int, activity: Activity, place: Place?) -> List<Entry> {
  @record_all([Placed { span: Span { from: @clock, until: @clock + duration, activity }, place }])
}

fn Ledger.ride_to(edit self, place: Place) -> List<Entry> { @spend(20_000, :ride(3000), place) }

fn lapse(reason: Reason, shift: Int? = none) -> Activity { :unknown(Lapse { reason, shift }) }

test "a trip starts where the last one ended, unless the recording was broken" {
  (reason, from) = each((Reason.unreadable, 3), (Reason.no_readings, 7))
  var ledger = new_ledger()
  _ = ledger.ride_to(:floor(3))
  expect ledger.spend(minute, lapse(reason), :floor(7))
    == [:unknown(Unknown { from: monday + 20_000, until: monday + 80_000, reason })]

  expect ledger.ride_to(:floor(8)) is [:trip(trip)]
    and trip.from == :floor(from)
    and trip.to == :floor(8)
}

test "a lapse of no length says where the car is, and isn't written" {
  var ledger = new_ledger()
  expect ledger.spend(0, lapse(:no_readings), :floor(2)).is_empty()
  expect ledger.ride_to(:floor(0)) is [:trip(trip)] and trip.from == :floor(2)
}

const gap = Neighbors { below: 4, above: 5 }

test "a stop between floors is written once, even if the logger restarts there" {
  var ledger = new_ledger()
  expect ledger.ride_to(:between(gap)) is [:trip(_), :stranding(stop)]
    and stop == Stranding { at: monday + 20_000, floors: gap }

  expect ledger.spend(minute, lapse(:no_readings), :between(gap)) is [:unknown(_)]
  expect ledger.ride_to(:between(gap)) is [:trip(_), :stranding(_)]
}

test "a car that's found between floors after a break has stopped there" {
  var ledger = new_ledger()
  expect ledger.spend(minute, lapse(:no_readings), :between(gap)) is [:unknown(_), :stranding(_)]
}

test "a trip over midnight counts once, and its time goes to both days" {
  var ledger = new_ledger(monday + 23 * hour)
  expect ledger.spend(hour - 5000, :still, none).is_empty()
  expect days(ledger.ride_to(:between(gap))) == [
    Day {
      date: Date { year: 2027, month: 1, day: 4 },
      from: monday + 23 * hour,
      until: monday + 24 * hour,
      trips: 1,
      strandings: 1,
      moving: 5000,
      idle: hour - 5000,
    },
  ]

  expect ledger.closing_entries() is [:day(day)] and day.trips == 0 and day.moving == 15_000
}

test "each day without readings is unknown for all its length, as the clocks change" {
  var ledger = new_ledger()
  year = days(ledger.spend(365 * 24 * hour, lapse(:no_readings), :unplaced))
  expect year.size == 365 and year.all(day => day.unknown == day.until - day.from)
  expect year.filter(day => day.unknown != 24 * hour).map(day => "{day.date} {day.unknown / hour}")
    == ["2027-03-28 23", "2027-10-31 25"]

  expect ledger.closing_entries().is_empty()
}
