// Writes the diary's entries, from spans whose places are settled.

part older/ledger

import bytes { Bytes }
import time { Date }
import ./backlog { Placed, has_ride_in, has_stillness_at, rides_take_time }
import ./calendar { Calendar, CalendarV1, Hour }
import ./entries { Breakdown, Day, Entry, Place, Stranding, Trip, Unknown }
import ./habits { Habits, memory }
import ./readings { Time }
import ./rules {
  Stretch, adds_up, days_add_up, fit_between, has_break_in, has_break_over, has_breakdown_at,
  has_trip_in, leads,
}
import ./spans { Activity, Lapse, Span }
import ./stillness { Stillness }
import ./totals { Total, counts_stops, days_cover, is_summed_up, overlap, share, stated, tally }

data ZoneChange { at: Time, calendar: Calendar }

pub type Ledger {
  // The calendar at the clock, and the changes to it that the clock has yet to reach.
  calendar: Calendar,
  changes: List<ZoneChange> = [],
  hour: Hour,
  pub readonly habits: Habits = Habits(),

  // All the time before this has been accounted for.
  pub readonly clock: Time,
  pub readonly today: Day,

  // The date that the latest trip counts on. The reports on all earlier dates are final.
  trip_date: Date? = none,

  // Where the last trip ended, unless the recording has been broken since.
  pub readonly last_arrival: Place? = none,
  here: Place = :unplaced,
  pub readonly stillness: Stillness,

  // The stretch that has run up to the clock, and hasn't been written yet.
  breakdown: Breakdown? = none,

  // These are only cleared by a ride, so that a break in the recording doesn't double a fault.
  has_stranded: Bool = false,
  has_broken_down: Bool = false,
}

pub Ledger is Bytes { removed = ["trip_calendar"] }

// Today's totals run up to the clock, and so does any breakdown that hasn't been written.
pub spec fn Ledger.is_balanced(self) -> Bool {
  adds_up(@today)
    and @today.until == @clock
    and @clock < @hour.until
    and if @breakdown is some(ongoing) {
      @today.from <= ongoing.from < ongoing.until
        and ongoing.until == @clock
        and @stillness.is_suspect()
    }
}

// No entry that's still to be written begins before this.
pub spec fn Ledger.written_until(self) -> Time { @breakdown?.from else @clock }

// The moment is in the breakdown that hasn't been written yet, or could be as that grows.
pub spec fn Ledger.suspects(self, moment: Time) -> Bool {
  @breakdown is some(ongoing) and ongoing.from <= moment < max(ongoing.until, @clock)
}

// One total of a period agrees with the entries so far, whether that's a past day, today or a day
// to come.
pub spec fn Ledger.agrees_with(self, entries: [Entry], total: Total, period: Stretch) -> Bool {
  @agrees_during(Span { from: @clock, until: @clock, activity: :still }, entries, total, period)
}

// The same, partway through a span whose entry has been written.
spec fn Ledger.agrees_during(
  self,
  span: Span,
  entries: [Entry],
  total: Total,
  period: Stretch,
) -> Bool {
  unwritten = if @breakdown is some(ongoing) {
    share(:breakdown(ongoing), total, period)
  } else {
    0
  }

  is_ahead = (total, span.activity) is (:moving, :ride(_)) | (:unknown, :unknown(_))
  ahead = if is_ahead { overlap(period, @clock, span.until) } else { 0 }
  so_far = tally(entries, total, period) + unwritten - ahead

  // Today doesn't end before this.
  soonest = if @clock == span.from and @clock < span.until { @clock + 1 } else { @clock }
  is_summed_up(entries, total, period, @today.from)
    and (if period.from == @today.from and period.until >= soonest {
      so_far == stated(@today, total)
    })
    and (if period.from >= soonest { so_far == 0 })
}

// It has accounted for the same time in the same way, whatever its calendar now says.
pub spec fn Ledger.has_record_of(self, before: Ledger) -> Bool {
  (@clock, @last_arrival, @here) == (before.clock, before.last_arrival, before.here)
    and (@stillness, @breakdown) == (before.stillness, before.breakdown)
    and @today == Day { ..before.today, date: @today.date }
    and if before.clock < before.hour.until { @clock < @hour.until }
}

pub fn Ledger.new(calendar: Calendar, start: Time) -> Ledger {
  claim result.is_balanced()

  hour = calendar.hour_at(start)
  today = Day { date: hour.date, from: start, until: start }
  stillness = Stillness { since: start }
  Ledger { calendar, hour, habits: Habits(start), clock: start, today, stillness }
}

// Returns the latest zone that it was given, even if the clock hasn't reached that change.
pub fn Ledger.zone(self) -> Str {
  if @changes.last() is some(change) { change.calendar.rule } else { @calendar.rule }
}

// Changes the calendar once the clock reaches `at`. Spans can be held back for days, and those from
// before the change still go by the old one.
pub fn Ledger.change_zone(edit self, take calendar: Calendar, at: Time) {
  @changes.push(ZoneChange { at, calendar })
}

// Changes the calendar of a ledger that has had no spans, as if it had begun with this one.
pub fn Ledger.begin_in(edit self, take calendar: Calendar) {
  require @changes.is_empty()

  @calendar = calendar
  @hour = @calendar.hour_at(@clock)
  @today.date = @hour.date
}

// Returns true if a report that ends on this date is final, since a later trip has been written.
pub fn Ledger.is_final(self, last: Date) -> Bool {
  @trip_date is some(date) and date.is_after(last)
}

pub fn Ledger.record_all(edit self, items: [Placed]) -> List<Entry> {
  claim leads(old @last_arrival, result, @last_arrival)
  claim if (old self).is_balanced() { @is_balanced() and days_add_up(result) }
  claim if (old self).is_balanced() and rides_take_time(items) {
    fit_between((old self).written_until(), result, @written_until())
  }

  claim every earlier: List<Entry>, total: Total, period: Stretch {
    if (old self).is_balanced()
        and rides_take_time(items)
        and (old self).agrees_with(earlier, total, period) {
      @agrees_with(earlier + result, total, period)
    }
  }

  // A date that came again could change a final report.
  claim not @today.date.is_before(old @today.date)

  claim counts_stops(old @today.strandings, result, @today.strandings)
  claim if (old self).is_balanced() { days_cover(old @today.from, result, @today.from) }
  claim @clock == (items.last()?.span.until else old @clock)
  claim every stretch: Stretch {
    if has_trip_in(result, stretch) { has_ride_in(items, stretch) }
  }

  claim every moment: Time {
    if not (old self).suspects(moment) and not has_stillness_at(items, moment) {
      not @suspects(moment) and not has_breakdown_at(result, moment)
    }
  }

  claim every stretch: Stretch {
    if any item in items { item.span.is_break_over(stretch) } { has_break_over(result, stretch) }
  }

  claim every stretch: Stretch {
    if has_break_in(result, stretch) {
      any item in items { item.span.is_break_in(stretch) }
    }
  }

  var entries = List<Entry>()
  @turn(edit entries)  // The zone may have been changed just where the last span ended.
  for item in items { @record(item.span, item.place, edit entries) }

  entries
}

// Returns what's left to write if the recording ends after these items.
pub fn Ledger.close(take self, items: [Placed] = []) -> List<Entry> {
  var entries = @record_all(items)
  @end_breakdown(edit entries)
  if @today.from < @today.until { entries.push(:day(@today)) }
  entries
}

// Accounts for the next span. `place` is where it left the car, or none if the car stayed put.
fn Ledger.record(edit self, span: Span, place: Place?, edit entries: List<Entry>) {
  require @clock == span.from <= span.until
  proved require @clock < @next_turn()
  claim every stretch: Stretch {
    if has_trip_in(entries, stretch) {
      has_trip_in(old entries, stretch) or span.is_ride_in(stretch)
    }
  }

  claim every moment: Time {
    if not (old self).suspects(moment)
        and not has_breakdown_at(old entries, moment)
        and not span.is_still_at(moment) {
      not @suspects(moment) and not has_breakdown_at(entries, moment)
    }
  }

  claim every stretch: Stretch {
    if has_break_over(old entries, stretch) or span.is_break_over(stretch) {
      has_break_over(entries, stretch)
    }
  }

  claim every stretch: Stretch {
    if has_break_in(entries, stretch) {
      has_break_in(old entries, stretch) or span.is_break_in(stretch)
    }
  }

  claim every start: Place? {
    if leads(start, old entries, old @last_arrival) { leads(start, entries, @last_arrival) }
  }

  claim if (old self).is_balanced() {
    @is_balanced() and if days_add_up(old entries) { days_add_up(entries) }
  }

  claim every start: Time {
    if (old self).is_balanced()
        and not span.is_instant_ride()
        and fit_between(start, old entries, (old self).written_until()) {
      fit_between(start, entries, @written_until())
    }
  }

  claim every earlier: List<Entry>, total: Total, period: Stretch {
    if (old self).is_balanced()
        and not span.is_instant_ride()
        and (old self).agrees_with(earlier + old entries, total, period) {
      @agrees_with(earlier + entries, total, period)
    }
  }

  claim every start: Int {
    if counts_stops(start, old entries, old @today.strandings) {
      counts_stops(start, entries, @today.strandings)
    }
  }

  claim every start: Time {
    if (old self).is_balanced() and days_cover(start, old entries, old @today.from) {
      days_cover(start, entries, @today.from)
    }
  }

  claim @clock == span.until and @clock < @next_turn()
  claim not @today.date.is_before(old @today.date)

  if span.activity is not :still { @end_breakdown(edit entries) }

  to = place else @here
  match span.activity {
    :still => {}
    :ride(rise) => {
      from = @last_arrival else @here
      entries.push(:trip(Trip { departed: span.from, arrived: span.until, from, to, rise }))
      (@last_arrival, @trip_date) = (to, @today.date)
      @today.trips += 1
      @end_fault()
      @habits.learn_quiet_hours(span.from, span.until)
      @habits.count_use(span.from)
      if place is not none { @arrive(to, span.until, edit entries) }
    }
    :unknown(lapse) => if span.from < span.until {
      entries.push(:unknown(Unknown { from: span.from, until: span.until, reason: lapse.reason }))
      if lapse.reason is :no_readings { @last_arrival = none }
      if lapse.had_ride {
        @end_fault()
        @habits.learn_quiet_hours(span.from, span.until)
      }
    }
  }

  while @clock < span.until {
    invariant span.from <= @clock and (span.activity is :still or @breakdown is none)
    invariant @clock <= span.until and @clock < @next_turn()
    invariant if (old self).is_balanced() { @is_balanced() }
    invariant every start: Time {
      if (old self).is_balanced()
          and not span.is_instant_ride()
          and fit_between(start, old entries, (old self).written_until()) {
        fit_between(
          start,
          entries,
          if span.activity is :still { @written_until() } else { span.until },
        )
      }
    }

    invariant every earlier: List<Entry>, total: Total, period: Stretch {
      if (old self).is_balanced()
          and not span.is_instant_ride()
          and (old self).agrees_with(earlier + old entries, total, period) {
        @agrees_during(span, earlier + entries, total, period)
      }
    }

    @pass_time(span.activity, min(span.until, @next_turn()))
    @turn(edit entries)
  }

  // A stop that's found after unknown time counts on the day that this ends.
  if place is not none and span.activity is :unknown(lapse) and not @has_stayed(lapse, to) {
    @arrive(to, span.until, edit entries)
  }
}

// Notes that the car was seen to ride, so that a later fault counts anew.
fn Ledger.end_fault(edit self) { (@has_stranded, @has_broken_down) = (false, false) }

// Returns true if the car was followed through the lapse, and is at the same landing. What shifted
// was then only the air.
fn Ledger.has_stayed(self, lapse: Lapse, place: Place) -> Bool {
  lapse.shift is not none and place is :floor(_) and place == @here
}

fn Ledger.arrive(edit self, place: Place, at: Time, edit entries: List<Entry>) {
  (@here, @stillness) = (place, Stillness { since: at })
  if place is :between(floors) and not @has_stranded {
    entries.push(:stranding(Stranding { at, floors }))
    @has_stranded = true
    @today.strandings += 1
  }
}

// Moves the clock on, to no later than the end of this hour.
fn Ledger.pass_time(edit self, activity: Activity, until: Time) {
  require @clock <= until

  duration = until - @clock
  match activity {
    :still => @stand(until)
    :ride(_) => {
      @today.moving += duration
      @habits.add_watched(duration)
    }
    :unknown(_) => {
      @today.unknown += duration
      @stillness.unknown += duration
    }
  }

  @today.until = until
  @clock = until
}

// Shares out the time up to `until` between idleness and a suspected breakdown.
fn Ledger.stand(edit self, until: Time) {
  (is_stranded, has_seen_trip) = (@here is :between(_), @habits.last_use is not none)
  onset = @stillness.watch(@clock, until, @habits.usual_uses(@hour), is_stranded, has_seen_trip)
  @today.idle += onset - @clock

  // Suspicion at a landing may only come from a habit that's out of date.
  @habits.add_watched((if is_stranded { onset } else { until }) - @clock)
  if onset == until { return }

  @today.suspected += until - onset
  if edit @breakdown is some(ongoing) {
    ongoing.until = until
    return
  }

  is_new = not @has_broken_down
  @breakdown = Breakdown { from: onset, until, still_since: @stillness.since, place: @here, is_new }
  @has_broken_down = true
  if is_new { @today.breakdowns += 1 }
}

fn Ledger.end_breakdown(edit self, edit entries: List<Entry>) {
  if @breakdown.take() is some(breakdown) { entries.push(:breakdown(breakdown)) }
}

// Returns when the hour ends or the zone changes, whichever is sooner.
fn Ledger.next_turn(self) -> Time {
  if @changes.first() is some(change) { min(change.at, @hour.until) } else { @hour.until }
}

// Goes on to the next hour or zone if it's time to, and ends the day if its date has passed.
fn Ledger.turn(edit self, edit entries: List<Entry>) {
  if @clock < @next_turn() { return }

  date = @turn_calendar()
  if date != @today.date and @today.from < @clock {
    @end_breakdown(edit entries)
    entries.push(:day(@today))
    @today = Day { date, from: @clock, until: @clock }
  }

  // A change of zone can end a day that has had no time, which needs no summary.
  @today.date = date
}

// Returns the date from the clock on.
fn Ledger.turn_calendar(edit self) -> Date {
  claim @clock < @next_turn()
  claim not result.is_before(old @today.date) and @today == old @today

  var date = @today.date
  if @clock == @hour.until {
    @habits.end_hour(@hour)
    date = @date_from(date)
  }

  if @is_change_due() { date = @make_changes(date) }
  @hour = @calendar.hour_at(@clock)
  date
}

// Returns the local date, but never one before the one that's been `reached`, since a date that
// came again could change a final report. So if the clocks go back over midnight, or a new zone is
// still on the day before, the day goes on until its own date ends.
fn Ledger.date_from(self, reached: Date) -> Date {
  local = @calendar.hour_at(@clock).date
  if local.is_after(reached) { local } else { reached }
}

fn Ledger.is_change_due(self) -> Bool { @changes.first() is some(change) and change.at <= @clock }

// Makes the changes of zone that the clock has reached, on this date. Returns the date after them.
fn Ledger.make_changes(edit self, reached: Date) -> Date {
  claim not @is_change_due()
  claim not result.is_before(reached)

  before = @calendar
  var date = reached
  due = @changes.find_where(change => change.at > @clock) else @changes.size
  for change in @changes[..due] {
    @calendar = change.calendar
    date = @date_from(date)
  }

  @changes.remove_range(0, due)

  // The tenants keep to their own hours. The two clocks may not have been this far apart for long.
  @habits.shift([@clock, @clock - memory].map(at => @calendar.offset_at(at) - before.offset_at(at)))
  date
}
