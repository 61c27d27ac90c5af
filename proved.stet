// The rules of NOTES.md, proved of a whole diary and in terms of its readings alone. The library's
// own claims are each about one call, and this shows that they fit together. Only tests run it.

import ./elevator { Diary }
import ./src/archive { totals_add_up }
import ./src/entries { Entry }
import ./src/figures { Figure, adjoin, latest, reported, sum_of, summaries_in }
import ./src/readings { Reading, Time }
import ./src/reports { LocalDate, Report, check_period }
import ./src/rules {
  Lull, Stretch, are_in_order, days_add_up, fit_between, has_break_in, has_break_over,
  has_breakdown_at, has_trip_in, is_recorded, leads, leads_on, leap_before, leaps_need_breaks,
}
import ./src/totals { counts_on, counts_stops, days_at, days_cover, stops_match, totals_match }

// The caller sets this zone once it has pushed this many readings.
pub data ZoneChange { after: Int, zone: Text }

// Returns all that a logger is told, if it pushes these readings and then takes a preview.
pub fn whole_diary(
  floors: [Int],
  zone: Str,
  start: Time,
  readings: [Reading],
  changes: [ZoneChange] = [],
) -> List<Entry> {
  // **Trips join up,** unless there was a silence between them.
  claim if succeeds {
    every at in 0..result.size {
      if leap_before(result, at) is some(leap) { has_silence_in(start, readings, leap) }
    }
  }

  // **Weather isn't travel,** at any time in the diary.
  claim every lull: Lull {
    if succeeds and readings.all(reading => lull.fits(reading)) {
      not has_trip_in(result, lull.stretch)
    }
  }

  // **Each silence is reported,** inside one "no readings" entry.
  claim every silence: Stretch {
    if succeeds and was_silent(start, readings, silence) { has_break_over(result, silence) }
  }

  // **Nothing else is,** since any stretch that holds such an entry holds a silence.
  claim every stretch: Stretch {
    if succeeds and has_break_in(result, stretch) { has_silence_in(start, readings, stretch) }
  }

  // **Silence isn't a breakdown.**
  claim every moment: Time {
    if succeeds and has_breakdown_at(result, moment) { was_recorded(start, readings, moment) }
  }

  // **Every moment counts once,** in one total of one day. The last ten minutes may not count yet.
  spec end = time_before(start, readings, readings.size)
  claim if succeeds { days_add_up(result) }
  claim every moment: Time {
    if succeeds {
      days_at(result, moment) <= (if start <= moment < end { 1 } else { 0 })
        and if start <= moment < end - 600_000 { days_at(result, moment) == 1 }
    }
  }

  // **No entries overlap.**
  claim if succeeds { are_in_order(result) }

  // **A day's totals match its entries.**
  claim if succeeds { totals_match(result) and stops_match(0, result) }

  var diary = Diary.new(floors, zone, start), entries = List<Entry>()
  for at, reading in readings {
    invariant diary.heard_until() == time_before(start, readings, at)
    invariant leads(none, entries, diary.last_arrival())
    invariant diary.is_balanced() and days_add_up(entries)
    invariant fit_between(start, entries, diary.written_until())
    invariant diary.agrees_with(entries) and counts_stops(0, entries, diary.today().strandings)
    invariant days_cover(start, entries, diary.today().from)
    invariant every moment: Time {
      was_recorded(start, readings[..at], moment)
        or (diary.is_blind_at(moment) and not has_breakdown_at(entries, moment))
    }

    invariant every silence: Stretch {
      if was_silent(start, readings[..at], silence) {
        diary.owes_break_over(silence) or has_break_over(entries, silence)
      }
    }

    invariant every stretch: Stretch {
      if diary.may_owe_break_in(stretch) or has_break_in(entries, stretch) {
        has_silence_in(start, readings[..at], stretch)
      }
    }

    invariant every lull: Lull {
      if readings[..at].all(each => lull.fits(each)) {
        diary.is_calm(lull) and not has_trip_in(entries, lull.stretch)
      }
    }

    set_zones(edit diary, changes, at)
    spec before = diary
    written = diary.push(reading)
    proof leads_on(none, entries, before.last_arrival(), written)
    proof counts_on(0, entries, before.today().strandings, written)
    entries.append(written)
  }

  set_zones(edit diary, changes, readings.size)
  owed = diary.preview()
  proof leads_on(none, entries, diary.last_arrival(), owed)
  proof counts_on(0, entries, diary.today().strandings, owed)
  entries.append(owed)
  prove every at in 0..entries.size {
    if leap_before(entries, at) is some(leap) { has_break_in(entries, leap) }
  } by {
    leaps_need_breaks(entries, at)
  }

  entries
}

fn set_zones(edit diary: Diary, changes: [ZoneChange], pushed: Int) {
  claim diary.has_record_of(old diary)

  for change in changes {
    invariant diary.has_record_of(old diary)

    if change.after == pushed { diary.set_zone(change.zone) }
  }
}

// Returns the same, and then a report.
pub fn whole_report(
  floors: [Int],
  zone: Str,
  start: Time,
  readings: [Reading],
  first: LocalDate,
  last: LocalDate,
  changes: [ZoneChange] = [],
) -> (List<Entry>, Report) {
  // **Reports agree with the entries,** over the latest 801 days.
  claim every figure: Figure {
    if succeeds {
      reported(result.1, figure)
        == sum_of(latest(summaries_in(result.0)), check_period(first, last), figure)
    }
  }

  var diary = Diary.new(floors, zone, start), entries = List<Entry>()
  for at, reading in readings {
    invariant diary.keeps(entries)

    set_zones(edit diary, changes, at)
    entries.append(diary.push(reading))
  }

  set_zones(edit diary, changes, readings.size)
  (entries + diary.preview(), diary.report(first, last))
}

// Returns the reports from `first` to `last`, from `next` to `end`, and from `first` to `end`.
pub fn three_reports(
  diary: Diary,
  first: LocalDate,
  last: LocalDate,
  next: LocalDate,
  end: LocalDate,
) -> (Report, Report, Report) {
  // **The totals of adjoining periods add up,** in any diary.
  claim if succeeds
      and adjoin(check_period(first, last), check_period(next, end), check_period(first, end)) {
    result.0.standing + result.1.standing == result.2.standing and every figure: Figure {
      reported(result.0, figure) + reported(result.1, figure) == reported(result.2, figure)
    }
  }

  reports = (diary.report(first, last), diary.report(next, end), diary.report(first, end))
  spec (earlier, later, both) =
    (check_period(first, last), check_period(next, end), check_period(first, end))
  proof if adjoin(earlier, later, both) {
    totals_add_up(diary.closed_archive(), earlier, later, both)
  }

  reports
}

// A restart from a save changes nothing, so those rules hold across it.
pub proof fn a_save_restores(diary: Diary) {
  claim Diary.restore(diary.save()) is some(restored) and identical(restored, diary)
}

// Returns the time of the reading before the one at `at`, or else the diary's start.
spec fn time_before(start: Time, readings: [Reading], at: Int) -> Time {
  if 0 < at <= readings.size { readings[at - 1].time } else { start }
}

spec fn was_recorded(start: Time, readings: [Reading], moment: Time) -> Bool {
  any at, reading in readings {
    moment == reading.time or is_recorded(moment, time_before(start, readings, at), reading.time)
  }
}

// The stretch runs from one reading, or the diary's start, to the next, and is over a second long.
spec fn was_silent(start: Time, readings: [Reading], stretch: Stretch) -> Bool {
  stretch.is_silence() and any at, reading in readings {
    stretch.from == time_before(start, readings, at) and stretch.until == reading.time
  }
}

spec fn has_silence_in(start: Time, readings: [Reading], stretch: Stretch) -> Bool {
  any at, reading in readings {
    gap = Stretch { from: time_before(start, readings, at), until: reading.time }
    gap.is_silence() and stretch.holds(gap.from, gap.until)
  }
}
