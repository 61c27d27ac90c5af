import ./car { monday }
import ./spans { Activity, Lapse, Reason }

const minute = 60_000

fn new_ledger() -> Ledger { Ledger.new(monday) }

fn Ledger.spend(edit self, duration: Int, activity: Activity, place: Place?) -> List<Entry> {
  @record(Span { from: @clock, until: @clock + duration, activity }, place)
}

fn Ledger.ride_to(edit self, place: Place) -> List<Entry> { @spend(20_000, :ride(3000), place) }

fn lapse(reason: Reason, shift: Int? = none) -> Activity { :unknown(Lapse { reason, shift }) }

test "a trip starts where the last one ended, unless the recording was broken" {
  (reason, from) = each((Reason.unreadable, 3), (Reason.no_readings, 7))
  var ledger = new_ledger()
  _ = ledger.ride_to(:floor(3))
  expect ledger.spend(minute, lapse(reason), :floor(7))
    == [:unknown(Unknown { from: monday + 20_000, until: monday + 80_000, reason })]

  expect ledger.ride_to(:floor(8)) is [:trip(trip)]
    and trip.from == :floor(from)
    and trip.to == :floor(8)
}

test "a lapse of no length says where the car is, and isn't written" {
  var ledger = new_ledger()
  expect ledger.spend(0, lapse(:no_readings), :floor(2)).is_empty()
  expect ledger.ride_to(:floor(0)) is [:trip(trip)] and trip.from == :floor(2)
}
