// Works out a report from all of a diary's entries, slowly and as the rules are worded, for the
// other tests to compare with.

import time { Date }
import zone
import ./entries { Breakdown, Day, Entry, Stranding }
import ./readings { Time }
import ./reports { Ending, Outage, Period, Report }

// `written` is all that was handed out, and `owed` is a preview. Only the days that begin from
// `start` on are covered, and an outage that was under way then is listed from the first of them.
pub fn plain_report(written: [Entry], owed: [Entry], period: Period, start: Time) -> Report {
  entries = written + owed
  all_days = days_of(entries)
  kept = all_days.last_items(801).filter(day => day.from >= start)
  days = kept.filter(
    day => period.first.day_number() <= day.date.day_number() <= period.last.day_number()
  )
  (from, until) = (days.first()?.from else 0, days.last()?.until else 0)
  first_covered = all_days.first_where(day => day.from >= start)?.from else start
  outages =
    outages_of(entries, first_covered).filter(outage => outage.from < until and from < outage.until)

  later = all_days.first_where(day => day.date.day_number() > period.last.day_number())
  Report {
    from,
    until,
    covered: until - from,
    trips: days.sum(day => day.trips),
    strandings: days.sum(day => day.strandings),
    breakdowns: days.sum(day => day.breakdowns),
    moving: days.sum(day => day.moving),
    idle: days.sum(day => day.idle),
    suspected: days.sum(day => day.suspected),
    unknown: unknown_between(entries, from, until),
    standing: outages.sum(
      outage => watched_between(entries, max(from, outage.from), min(until, outage.until))
    ),
    outages,
    stops: stops_between(entries, from, until),
    is_final: later is some(next)
      and written.any(entry => entry is :trip(trip) and trip.departed >= next.from),
  }
}

fn days_of(entries: [Entry]) -> List<Day> {
  entries.filter_map(entry => if entry is :day(day) { day } else { none })
}

fn unknown_between(entries: [Entry], from: Time, until: Time) -> Int {
  parts = entries.filter_map(entry => if entry is :unknown(part) { part } else { none })
  parts.sum(part => max(0, min(until, part.until) - max(from, part.from)))
}

fn watched_between(entries: [Entry], from: Time, until: Time) -> Int {
  until - from - unknown_between(entries, from, until)
}

// Each summary counts the next so many stops.
fn stops_between(entries: [Entry], from: Time, until: Time) -> List<Stranding> {
  stops = entries.filter_map(entry => if entry is :stranding(stop) { stop } else { none })
  copy stops[stops_before(entries, from)..stops_before(entries, until)]
}

fn stops_before(entries: [Entry], time: Time) -> Int {
  days_of(entries).filter(day => day.until <= time).sum(day => day.strandings)
}

fn outages_of(entries: [Entry], start: Time) -> List<Outage> {
  var breakdowns = List<List<Breakdown>>()
  for entry in entries {
    :breakdown(piece) = entry else continue
    if piece.is_new { breakdowns.push([]) }
    if piece.from >= start { breakdowns[breakdowns.size - 1].push(piece) }
  }

  breakdowns.filter_map(pieces => {
    (first, last) = (try pieces.first(), try pieces.last())
    (from, until) = (if first.is_new { max(start, first.still_since) } else { start }, last.until)
    Outage {
      from,
      until,
      place: first.place,
      unknown: unknown_between(entries, from, until),
      standing: watched_between(entries, from, until),
      suspected: pieces.sum(piece => piece.until - piece.from),
      ending: ending_at(entries, until),
    }
  })
}

fn ending_at(entries: [Entry], until: Time) -> Ending {
  if entries.any(entry => entry is :trip(trip) and trip.departed == until) { return :trip }
  if days_of(entries).last()?.until == until { :ongoing } else { :unseen }
}

// Returns the date and the start of each day before `end`. `zones` has each zone that the diary was
// given, and when, beginning with its start. A day ends as soon as the date is later in the zone of
// the moment.
pub fn plain_days(zones: [(Time, Text)], end: Time) -> List<(Date, Time)> {
  var days = List<(Date, Time)>()
  for at, (from, rule) in zones {
    local = zone.parse_posix(rule) else panic("refused")
    until = zones.get(at + 1)?.0 else end
    var now = from
    while now <= until {
      date = local.to_local(Moment.from_ms(now)).date
      if days.all(day => day.0 < date) { days.push((date, now)) }

      // Every zone's date turns on a quarter of an hour.
      now += 900_000 - now % 900_000
    }
  }

  days.filter(day => day.1 < end and not days.any(other => other.1 == day.1 and other.0 > day.0))
}
