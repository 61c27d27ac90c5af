import ./car { monday }
import ./entries { Neighbors }
import ./spans { Activity, Lapse, Reason }

const minute = 60_000

fn new_ledger() -> Ledger { Ledger.new(monday) }

fn Ledger.spend(edit self, duration: Int, activity: Activity, place: Place?) -> List<Entry> {
  @record(Span { from: @clock, until: @clock + duration, activity }, place)
}

fn Ledger.ride_to(edit self, place: Place) -> List<Entry> { @spend(20_000, :ride(3000), place) }

fn lapse(reason: Reason, shift: Int? = none) -> Activity { :unknown(Lapse { reason, shift }) }

test "a trip starts where the last one ended, unless the recording was broken" {
  (reason, from) = each((Reason.unreadable, 3), (Reason.no_readings, 7))
  var ledger = new_ledger()
  _ = ledger.ride_to(:floor(3))
  expect ledger.spend(minute, lapse(reason), :floor(7))
    == [:unknown(Unknown { from: monday + 20_000, until: monday + 80_000, reason })]

  expect ledger.ride_to(:floor(8)) is [:trip(trip)]
    and trip.from == :floor(from)
    and trip.to == :floor(8)
}

test "a lapse of no length says where the car is, and isn't written" {
  var ledger = new_ledger()
  expect ledger.spend(0, lapse(:no_readings), :floor(2)).is_empty()
  expect ledger.ride_to(:floor(0)) is [:trip(trip)] and trip.from == :floor(2)
}

const gap = Neighbors { below: 4, above: 5 }

test "a stop between floors is written once, even if the logger restarts there" {
  var ledger = new_ledger()
  expect ledger.ride_to(:between(gap)) is [:trip(_), :stranding(stop)]
    and stop == Stranding { at: monday + 20_000, floors: gap }

  expect ledger.spend(minute, lapse(:no_readings), :between(gap)) is [:unknown(_)]
  expect ledger.ride_to(:between(gap)) is [:trip(_), :stranding(_)]
}

test "a car that's found between floors after a break has stopped there" {
  var ledger = new_ledger()
  expect ledger.spend(minute, lapse(:no_readings), :between(gap)) is [:unknown(_), :stranding(_)]
}
