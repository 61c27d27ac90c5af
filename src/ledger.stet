// Writes the diary's entries, from spans whose places are settled.

import ./backlog { Placed }
import ./entries { Entry, Place, Stranding, Trip, Unknown }
import ./readings { Time }
import ./spans { Span }

pub type Ledger {
  // All the time before this has been accounted for.
  pub readonly clock: Time,

  // Where the last trip ended, unless the recording has been broken since.
  pub readonly last_arrival: Place? = none,
  here: Place = :unplaced,

  // This is only cleared by a trip, so that a break in the recording doesn't double a fault.
  has_stranded: Bool = false,
}

pub fn Ledger.new(start: Time) -> Ledger { Ledger { clock: start } }

pub fn Ledger.record_all(edit self, items: [Placed]) -> List<Entry> {
  var entries = List<Entry>()
  for item in items { entries.append(@record(item.span, item.place)) }
  entries
}

// Accounts for the next span. `place` is where it left the car, or none if the car stayed put.
fn Ledger.record(edit self, span: Span, place: Place?) -> List<Entry> {
  require @clock == span.from <= span.until

  var entries = List<Entry>()
  to = place else @here
  match span.activity {
    :still => {}
    :ride(rise) => {
      from = @last_arrival else @here
      entries.push(:trip(Trip { departed: span.from, arrived: span.until, from, to, rise }))
      @last_arrival = to
      @has_stranded = false
    }
    :unknown(lapse) => if span.from < span.until {
      entries.push(:unknown(Unknown { from: span.from, until: span.until, reason: lapse.reason }))
      if lapse.reason is :no_readings { @last_arrival = none }
    }
  }

  if to is :between(floors) and not @has_stranded {
    entries.push(:stranding(Stranding { at: span.until, floors }))
    @has_stranded = true
  }

  @here = to
  @clock = span.until
  entries
}
