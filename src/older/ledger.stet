// A ledger as it was saved when its latest trip's date could be missing.

part of ledger

pub type LedgerV1 {
  calendar: CalendarV1,
  changes: List<ZoneChange> = [],

  // Without a date, the trip goes by the calendar that it departed by. That's `trip_calendar` if
  // the zone has been changed since.
  trip_date: Date? = none,
  trip_calendar: CalendarV1? = none,
  hour: Hour,
  pub readonly habits: Habits = Habits(),
  clock: Time,
  pub readonly today: Day,
  last_arrival: Place? = none,
  here: Place = :unplaced,
  stillness: Stillness,
  breakdown: Breakdown? = none,
  has_stranded: Bool = false,
  has_broken_down: Bool = false,
}

pub LedgerV1 is Bytes

// `departed` is when its latest trip did, which only the archive knew.
pub fn LedgerV1.upgraded(take self, departed: Time?) -> Ledger {
  var trip_date = @trip_date
  if trip_date is none and departed is some(at) {
    trip_date = (@trip_calendar else @calendar).date_at(at)
  }

  Ledger {
    calendar: @calendar.upgraded(),
    changes: @changes,
    trip_date,
    hour: @hour,
    habits: @habits,
    clock: @clock,
    today: @today,
    last_arrival: @last_arrival,
    here: @here,
    stillness: @stillness,
    breakdown: @breakdown,
    has_stranded: @has_stranded,
    has_broken_down: @has_broken_down,
  }
}
