// Writes the diary's entries, from spans whose places are settled.

import ./backlog { Placed }
import ./calendar { Calendar, Hour }
import ./entries { Day, Entry, Place, Stranding, Trip, Unknown }
import ./readings { Time }
import ./spans { Activity, Span }

pub type Ledger {
  calendar: Calendar,
  hour: Hour,

  // All the time before this has been accounted for.
  pub readonly clock: Time,
  today: Day,

  // Where the last trip ended, unless the recording has been broken since.
  pub readonly last_arrival: Place? = none,
  here: Place = :unplaced,

  // This is only cleared by a trip, so that a break in the recording doesn't double a fault.
  has_stranded: Bool = false,
}

pub fn Ledger.new(calendar: Calendar, start: Time) -> Ledger {
  hour = calendar.hour_at(start)
  Ledger { calendar, hour, clock: start, today: Day { date: hour.date, from: start, until: start } }
}

pub fn Ledger.record_all(edit self, items: [Placed]) -> List<Entry> {
  var entries = List<Entry>()
  for item in items { @record(item.span, item.place, edit entries) }
  entries
}

// Returns what's left to write if the recording ends here.
pub fn Ledger.closing_entries(self) -> List<Entry> {
  if @today.from < @today.until { [:day(@today)] } else { [] }
}

// Accounts for the next span. `place` is where it left the car, or none if the car stayed put.
fn Ledger.record(edit self, span: Span, place: Place?, edit entries: List<Entry>) {
  require @clock == span.from <= span.until

  to = place else @here
  match span.activity {
    :still => {}
    :ride(rise) => {
      from = @last_arrival else @here
      entries.push(:trip(Trip { departed: span.from, arrived: span.until, from, to, rise }))
      @last_arrival = to
      @has_stranded = false
      @today.trips += 1
    }
    :unknown(lapse) => if span.from < span.until {
      entries.push(:unknown(Unknown { from: span.from, until: span.until, reason: lapse.reason }))
      if lapse.reason is :no_readings { @last_arrival = none }
    }
  }

  if to is :between(floors) and not @has_stranded {
    entries.push(:stranding(Stranding { at: span.until, floors }))
    @has_stranded = true
    @today.strandings += 1
  }

  @here = to
  while @clock < span.until {
    @pass_time(span.activity, min(span.until, @hour.until))
    if @clock == @hour.until { @turn_hour(edit entries) }
  }
}

// Moves the clock on, to no later than the end of this hour.
fn Ledger.pass_time(edit self, activity: Activity, until: Time) {
  duration = until - @clock
  match activity {
    :still => @today.idle += duration
    :ride(_) => @today.moving += duration
    :unknown(_) => @today.unknown += duration
  }

  @today.until = until
  @clock = until
}

fn Ledger.turn_hour(edit self, edit entries: List<Entry>) {
  @hour = @calendar.hour_at(@clock)
  if @hour.date != @today.date {
    entries.push(:day(@today))
    @today = Day { date: @hour.date, from: @clock, until: @clock }
  }
}
