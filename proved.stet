// The rules of NOTES.md, proved of a whole diary and in terms of its readings alone. The library's
// own claims are each about one call, and this shows that they fit together. None of it is built.

import ./elevator { Diary }
import ./src/entries { Entry }
import ./src/readings { Reading, Time }
import ./src/rules { days_add_up, has_breakdown_at, is_recorded, leads, leads_on, trips_join }

// Returns all that a logger is told, if it pushes these readings and then takes a preview.
pub fn whole_diary(floors: [Int], zone: Str, start: Time, readings: [Reading]) -> List<Entry> {
  // **Trips join up,** unless a "no readings" entry lies between them.
  claim if succeeds { trips_join(none, result) }

  // **Silence isn't a breakdown.**
  claim every moment: Time {
    if succeeds and has_breakdown_at(result, moment) { was_recorded(start, readings, moment) }
  }

  // **Every moment counts once** in its day's totals.
  claim if succeeds { days_add_up(result) }

  var diary = Diary.new(floors, zone, start), entries = List<Entry>()
  for at, reading in readings {
    invariant diary.heard_until() == time_before(start, readings, at)
    invariant leads(none, entries, diary.last_arrival())
    invariant diary.is_balanced() and days_add_up(entries)
    invariant every moment: Time {
      was_recorded(start, readings[..at], moment)
        or (diary.is_blind_at(moment) and not has_breakdown_at(entries, moment))
    }

    spec stop = diary.last_arrival()
    written = diary.push(reading)
    proof leads_on(none, entries, stop, written)
    entries.append(written)
  }

  owed = diary.preview()
  proof leads_on(none, entries, diary.last_arrival(), owed)
  entries + owed
}

// Returns the time of the reading before the one at `at`, or else the diary's start.
spec fn time_before(start: Time, readings: [Reading], at: Int) -> Time {
  if 0 < at <= readings.size { readings[at - 1].time } else { start }
}

spec fn was_recorded(start: Time, readings: [Reading], moment: Time) -> Bool {
  any at, reading in readings {
    moment == reading.time or is_recorded(moment, time_before(start, readings, at), reading.time)
  }
}
