// Turns air pressure and motion readings from inside an elevator into a diary of its service.

part src/older/diary

import bytes { Bytes }
import crc
import ./src/archive { Archive, ArchiveV1 }
import ./src/backlog { Backlog, Placed, has_ride_in, has_stillness_at, rides_take_time }
import ./src/calendar { Calendar }
import ./src/entries { Day, Entry, Place }
import ./src/figures { Figure, is_real, latest, reported, sum_of, summaries_in }
import ./src/ledger { Ledger, LedgerV1 }
import ./src/motion { Detector }
import ./src/readings { Reading, Refusal, Time, check_reading, is_possible_time }
import ./src/reports { BadPeriod, LocalDate, Report, check_period }
import ./src/rules {
  Lull, Stretch, days_add_up, fit_between, has_break_in, has_break_over, has_breakdown_at,
  has_trip_in, is_recorded, leads, trips_join,
}
import ./src/shaft { Landing }
import ./src/totals { Total, counts_stops, days_at, days_cover, stops_match, totals_match }

// Why a diary couldn't be begun.
pub type BadSetup = bad_floors | bad_zone | bad_start

// One elevator's diary, with all that it has learned so far.
pub type Diary { detector: Detector, backlog: Backlog, ledger: Ledger, archive: Archive }

pub spec fn Diary.heard_until(self) -> Time { @detector.heard_until() }
pub spec fn Diary.last_arrival(self) -> Place? { @ledger.last_arrival }
pub spec fn Diary.is_surveyed(self) -> Bool { @backlog.navigator.is_surveyed() }
pub spec fn Diary.today(self) -> Day { @ledger.today }
pub spec fn Diary.written_until(self) -> Time { @ledger.written_until() }

// All the time so far is in the ledger's totals or the backlog, but for ten minutes at most.
pub spec fn Diary.is_balanced(self) -> Bool {
  @ledger.is_balanced()
    and rides_take_time(@backlog.held)
    and (@backlog.held.last()?.span.until else @ledger.clock) == @detector.clock
    and @heard_until() - @detector.clock <= 600_000
}

// Every day's totals agree with these entries, which are all that the diary has returned.
pub spec fn Diary.agrees_with(self, entries: [Entry]) -> Bool {
  every total: Total, period: Stretch { @ledger.agrees_with(entries, total, period) }
}

// Nothing that the diary holds could make a trip in the lull.
pub spec fn Diary.is_calm(self, lull: Lull) -> Bool {
  @detector.is_calm(lull) and not has_ride_in(@backlog.held, lull.stretch)
}

// Nothing that the diary holds could put this moment in a breakdown.
pub spec fn Diary.is_blind_at(self, moment: Time) -> Bool {
  @detector.is_blind_at(moment)
    and not has_stillness_at(@backlog.held, moment)
    and not @ledger.suspects(moment)
}

// A "no readings" entry that covers the stretch is still to be written.
pub spec fn Diary.owes_break_over(self, stretch: Stretch) -> Bool {
  @detector.owes_break_over(stretch)
    or any item in @backlog.held { item.span.is_break_over(stretch) }
}

// What the diary holds could become a "no readings" entry inside the stretch.
pub spec fn Diary.may_owe_break_in(self, stretch: Stretch) -> Bool {
  @detector.may_owe_break_in(stretch)
    or any item in @backlog.held { item.span.is_break_in(stretch) }
}

// The archive has the latest summaries in these entries, which are all that the diary has returned.
pub spec fn Diary.keeps(self, entries: [Entry]) -> Bool {
  @archive.has_begun() and @archive.summaries() == latest(summaries_in(entries))
}

// The archive as it would be if the recording ended here.
pub spec fn Diary.closed_archive(self) -> Archive { @archive.closed(@preview(), @ledger.stillness) }

// All that the diary has seen, learned and still owes is as it was, whatever its calendar now says.
pub spec fn Diary.has_record_of(self, before: Diary) -> Bool {
  identical(@detector, before.detector)
    and identical(@backlog, before.backlog)
    and @ledger.has_record_of(before.ledger)
    and if before.archive.has_begun() { identical(@archive, before.archive) }
}

// Begins a diary that accounts for all time from `start` on. `floors` has the number of each
// landing that the car stops at, in rising order, and there have to be at least two. `zone` is
// the building's time zone as a POSIX TZ string, such as "GMT0BST,M3.5.0/1,M10.5.0".
export fn Diary.new(floors: [Int], zone: Str, start: Time) -> Diary fails BadSetup {
  claim if succeeds {
    result.detector.last_reading < start
      and result.heard_until() == start
      and result.last_reading() is none
  }

  claim if succeeds {
    result.last_arrival() is none
      and result.is_balanced()
      and result.agrees_with([])
      and result.today().from == start
      and result.today().strandings == 0
  }

  claim if succeeds {
    every moment: Time { result.is_blind_at(moment) }
  }

  claim if succeeds {
    every lull: Lull { result.is_calm(lull) }
  }

  claim if succeeds {
    every stretch: Stretch { not result.may_owe_break_in(stretch) }
  }

  claim if succeeds { result.keeps([]) }

  if floors.size < 2 or any at in 1..floors.size { floors[at - 1] >= floors[at] } {
    fail :bad_floors
  }

  calendar = Calendar.of(zone) else fail :bad_zone
  if not is_possible_time(start) { fail :bad_start }
  Diary {
    detector: Detector(start),
    backlog: Backlog(floors),
    ledger: Ledger(calendar, start),
    archive: Archive(start),
  }
}

// Returns why any diary would refuse this reading, or none if it could be real.
export fn fault_in(reading: Reading) -> Refusal? {
  claim (result is none)
    == (0 <= reading.time < 7_258_118_400_000
      and 30_000_000 <= reading.pressure <= 125_000_000
      and -157_000 <= reading.acceleration <= 157_000)

  _ = check_reading(reading, -1) catch refusal { return refusal }
  none
}

// Adds the next reading, and returns the entries that have become final, oldest first. There are
// usually none. Take at least five readings a second. A refused reading changes nothing.
export fn Diary.push(edit self, reading: Reading) -> List<Entry> fails Refusal {
  // **A bad reading spoils nothing,** and no good one is refused.
  claim if fails { identical(self, old self) }
  claim succeeds
    == (reading.time > old @detector.last_reading
      and 0 <= reading.time < 7_258_118_400_000
      and 30_000_000 <= reading.pressure <= 125_000_000
      and -157_000 <= reading.acceleration <= 157_000)
  claim if succeeds {
    @detector.last_reading == reading.time
      and @heard_until() == reading.time
      and @last_reading() == reading.time
  }

  // **Trips join up,** within this call's entries and from one call to the next.
  claim if succeeds {
    leads(old @ledger.last_arrival, result, @ledger.last_arrival)
  }

  // **Weather isn't travel.** A new diary is calm in every lull, whatever rides come before it.
  // Only a reading that doesn't fit the lull changes this.
  claim every lull: Lull {
    if succeeds and (old self).is_calm(lull) and lull.fits(reading) {
      @is_calm(lull) and not has_trip_in(result, lull.stretch)
    }
  }

  // **Silence isn't a breakdown.** A new diary is blind to every moment, and only a recording of
  // that moment changes this.
  claim every moment: Time {
    if succeeds
        and (old self).is_blind_at(moment)
        and moment != reading.time
        and not is_recorded(moment, (old self).heard_until(), reading.time) {
      @is_blind_at(moment) and not has_breakdown_at(result, moment)
    }
  }

  // **Silence is reported,** or else owed until it is, and nothing else is reported as one.
  spec gap = Stretch { from: (old self).heard_until(), until: reading.time }
  claim every silence: Stretch {
    if succeeds and ((old self).owes_break_over(silence) or (silence == gap and gap.is_silence())) {
      @owes_break_over(silence) or has_break_over(result, silence)
    }
  }

  claim every stretch: Stretch {
    if succeeds and (@may_owe_break_in(stretch) or has_break_in(result, stretch)) {
      (old self).may_owe_break_in(stretch)
        or (gap.is_silence() and stretch.holds(gap.from, gap.until))
    }
  }

  // **Every moment counts once** in its day's totals, and no entries overlap.
  claim if succeeds and (old self).is_balanced() {
    @is_balanced()
      and days_add_up(result)
      and days_cover((old self).today().from, result, @today().from)
      and fit_between((old self).written_until(), result, @written_until())
  }

  // **A day's totals match its entries.**
  claim every earlier: List<Entry> {
    if succeeds and (old self).is_balanced() and (old self).agrees_with(earlier) {
      @agrees_with(earlier + result)
    }
  }

  claim if succeeds {
    counts_stops((old self).today().strandings, result, @today().strandings)
  }

  // **The latest summaries are kept,** for reports.
  claim every earlier: List<Entry> {
    if succeeds and (old self).keeps(earlier) { @keeps(earlier + result) }
  }

  // **Landings are never forgotten,** though a new survey may replace them.
  claim if (old self).is_surveyed() { @is_surveyed() }

  sample = check_reading(reading, @detector.last_reading)
  span = @detector.add(sample) else return []
  stillness = @ledger.stillness
  entries = @ledger.record_all(@backlog.add(span, @detector.rest_pressure()))
  @archive.add(entries, stillness)
  entries
}

// Returns the entries that `push` still owes, as they'd be if the recording ended here. If it goes
// on, `push` returns their final versions.
export fn Diary.preview(self) -> List<Entry> {
  claim trips_join(@ledger.last_arrival, result)
  claim every lull: Lull {
    if @is_calm(lull) { not has_trip_in(result, lull.stretch) }
  }

  claim every moment: Time {
    if @is_blind_at(moment) { not has_breakdown_at(result, moment) }
  }

  claim every stretch: Stretch {
    if @owes_break_over(stretch) { has_break_over(result, stretch) }
  }

  claim every stretch: Stretch {
    if has_break_in(result, stretch) { @may_owe_break_in(stretch) }
  }

  claim if @is_balanced() {
    days_add_up(result) and fit_between(@written_until(), result, Int.max_value())
  }

  claim every earlier: List<Entry> {
    if @is_balanced() and @agrees_with(earlier) { totals_match(earlier + result) }
  }

  claim stops_match(@today().strandings, result)
  claim every moment: Time {
    if @is_balanced() {
      days_at(result, moment) <= (if @today().from <= moment < @heard_until() { 1 } else { 0 })
        and if @today().from <= moment < @heard_until() - 600_000 { days_at(result, moment) == 1 }
    }
  }

  var owed = copy @backlog.held
  if @detector.open_break() is some(span) { owed.push(Placed { span, place: none }) }
  (copy @ledger).close(owed)
}

// Reports on the local dates from `first` to `last`, both included. Entries that are still owed
// count as `preview` gives them.
export fn Diary.report(self, first: LocalDate, last: LocalDate) -> Report fails BadPeriod {
  claim succeeds
    == (is_real(first)
      and is_real(last)
      and (first.year, first.month, first.day) <= (last.year, last.month, last.day))

  // **Reports agree with the entries,** and all that a diary gives are sums over the same days.
  claim if succeeds {
    (closed, period) = (@closed_archive(), check_period(first, last))
    result.standing == closed.standing_in(period) and every figure: Figure {
      reported(result, figure) == sum_of(closed.summaries(), period, figure)
    }
  }

  claim every earlier: List<Entry>, figure: Figure {
    if succeeds and @keeps(earlier) {
      reported(result, figure)
        == sum_of(latest(summaries_in(earlier + @preview())), check_period(first, last), figure)
    }
  }

  @archive.report(check_period(first, last), @ledger, @preview())
}

// Returns the time of the latest reading that was accepted, if any was.
export fn Diary.last_reading(self) -> Time? {
  if @detector.last_reading < @detector.clock { none } else { @detector.last_reading }
}

// Returns the time zone that the diary was last given, by `new` or `set_zone`.
export fn Diary.zone(self) -> Str { @ledger.zone() }

// Changes the time zone, from the last reading on, or from the start if there hasn't been one.
// `zone` is written as for `new`. A refused zone changes nothing, and nor does the one that the
// diary already has.
export fn Diary.set_zone(edit self, zone: Str) fails BadSetup {
  // **A refused zone changes nothing,** and no good one is refused.
  claim succeeds == (Calendar.of(zone) is not none)
  claim if fails or zone == (old self).zone() { identical(self, old self) }
  claim if succeeds { @zone() == zone }

  // **Changing the zone loses nothing.**
  claim @has_record_of(old self)

  calendar = Calendar.of(zone) else fail :bad_zone
  if zone == @zone() { return }

  at = @last_reading() else return @ledger.begin_in(calendar)
  @ledger.change_zone(calendar, at)
  @archive.note_zone_change(at)
}

// Returns the landings from the bottom up, or an empty list until all of them have been found.
export fn Diary.landings(self) -> List<Landing> {
  claim result.is_empty() == not @is_surveyed()

  @backlog.navigator.landings()
}

// Returns the whole diary as bytes, for the logger to keep. They end with a checksum.
export fn Diary.save(self) -> List<u8> {
  var saved = bytes.encode(self)
  saved.put_le32(crc.crc32(0, saved))
  saved
}

// Returns the diary that `save` gave these bytes for, or none if they're damaged. The time from its
// last reading to the next will be reported as unknown.
export fn Diary.restore(saved: [u8]) -> Diary? {
  checksum = try saved.le32(saved.size - 4)
  body = saved[..saved.size - 4]
  if crc.crc32(0, body) != checksum { return none }
  bytes.try_decode<Diary>(body)
}
