// Keeps what reports need of the entries, for the latest days, and joins breakdowns into outages.

part older/archive

import bytes { Bytes }
import ./entries { Breakdown, Day, Entry, Stranding }
import ./figures { Figure, adjoin, is_in, latest, reported, sum_of, summaries_in, summarized }
import ./ledger { Ledger }
import ./readings { Time }
import ./reports { Ending, Outage, Period, Report }
import ./stillness { Stillness }

// That's 800 whole days, even if the latest has only just begun.
const max_days = 801

data KeptDay { summary: Day, standing: Int, stops: List<Stranding> }

// The day whose summary comes next. An unknown stretch is written before the summaries that it's
// in, so `unknown` can run on into later days until then.
data Today { from: Time, unknown: Int = 0, standing: Int = 0, stops: List<Stranding> = [] }

// Where the archive begins. For an older save that's a midnight, which it may not have reached yet.
type Start = at(Time) | after_day_of(Time)

pub type Archive {
  start: Start,
  days: List<KeptDay> = [],
  today: Today,

  // The outages that a trip or another outage has come after, and the one that may yet have more
  // pieces.
  outages: List<Outage> = [],
  open: Outage? = none,

  // The unknown time since the latest piece of a breakdown, or else since the start.
  unknown_since_piece: Int = 0,
}

pub Archive is Bytes { removed = ["last_departure"] }

pub spec fn Archive.has_begun(self) -> Bool { @start is :at(_) }
pub spec fn Archive.summaries(self) -> [Day] { @days.map(day => day.summary) }

pub spec fn Archive.standing_in(self, period: Period) -> Int {
  @days.sum(day => if is_in(day.summary, period) { day.standing } else { 0 })
}

pub proof fn totals_add_up(archive: Archive, earlier: Period, later: Period, both: Period) {
  require adjoin(earlier, later, both)
  claim archive.standing_in(earlier) + archive.standing_in(later) == archive.standing_in(both)
  claim every figure: Figure {
    days = archive.summaries()
    sum_of(days, earlier, figure) + sum_of(days, later, figure) == sum_of(days, both, figure)
  }
}

pub fn Archive.new(start: Time) -> Archive {
  Archive { start: :at(start), today: Today { from: start } }
}

// A change of zone can end the day just at an older save's last reading. That reading then counts
// as the ended day's, or the whole of the next day would be left out too.
pub fn Archive.note_zone_change(edit self, at: Time) {
  if @start == :after_day_of(at) { @start = :after_day_of(at - 1) }
}

// Adds the ledger's next entries. `stillness` is the ledger's from before it wrote them.
pub fn Archive.add(edit self, entries: [Entry], stillness: Stillness) {
  claim if (old self).has_begun() {
    @has_begun() and @summaries() == latest((old self).summaries() + summaries_in(entries))
  }

  for at, entry in entries {
    invariant if (old self).has_begun() {
      @has_begun() and @summaries() == (old self).summaries() + summaries_in(entries[..at])
    }

    match entry {
      :trip(trip) => @depart(trip.departed)
      :stranding(stop) => @today.stops.push(stop)
      :breakdown(piece) => @add_piece(piece, entries[..at], stillness)
      :unknown(part) => {
        @today.unknown += part.until - part.from
        @unknown_since_piece += part.until - part.from
      }
      :day(summary) => @end_day(summary)
    }
  }

  if @days.size > max_days { @forget_old_days() }
}

fn Archive.depart(edit self, departed: Time) {
  var outage = @open.take() else return
  if outage.until == departed { outage.ending = :trip }
  @outages.push(outage)
}

// `earlier` has the entries that came between `stillness` and this piece.
fn Archive.add_piece(edit self, piece: Breakdown, earlier: [Entry], stillness: Stillness) {
  :at(start) = @start else return

  // A ride that only one sensor showed has ended the last outage, though it wasn't a trip.
  if piece.is_new and @open.take() is some(ended) { @outages.push(ended) }

  // The first piece of an outage that was under way at the start is taken to reach back to then.
  is_first = piece.is_new and piece.still_since >= start
  from = if is_first { piece.still_since } else { start }
  unknown = if is_first { unknown_before(piece, earlier, stillness) } else { @unknown_since_piece }
  var outage = @open else Outage { from, until: from, place: piece.place }

  standing = piece.until - outage.until - unknown
  outage.until = piece.until
  outage.unknown += unknown
  outage.standing += standing
  outage.suspected += piece.until - piece.from
  (@open, @unknown_since_piece) = (outage, 0)
  @share_out(standing, piece.until)
}

// Returns the unknown time between a piece's `still_since` and the piece itself.
fn unknown_before(piece: Breakdown, earlier: [Entry], stillness: Stillness) -> Int {
  var unknown = if stillness.since == piece.still_since { stillness.unknown } else { 0 }
  for entry in earlier {
    if entry is :unknown(part) and part.from >= piece.still_since {
      unknown += part.until - part.from
    }
  }

  unknown
}

// Gives standing time to the days that it's in. It's the latest time before `until` that isn't
// unknown, so it fills today and then each day before.
fn Archive.share_out(edit self, standing: Int, until: Time) {
  claim @summaries() == (old self).summaries()

  share_today = min(standing, until - @today.from - @today.unknown)
  @today.standing += share_today

  var left = standing - share_today
  for edit day in reverse @days {
    share = min(left, day.summary.until - day.summary.from - day.summary.unknown)
    day.standing += share
    left -= share
  }
}

fn Archive.end_day(edit self, summary: Day) {
  next = Today { from: summary.until, unknown: @today.unknown - summary.unknown }
  ended = replace(edit @today, next)
  match @start {
    :at(_) => @days.push(KeptDay { summary, standing: ended.standing, stops: ended.stops })
    :after_day_of(reached) => if reached < summary.until {
      (@start, @unknown_since_piece) = (:at(summary.until), @today.unknown)
    }
  }
}

fn Archive.forget_old_days(edit self) {
  @days.remove_range(0, @days.size - max_days)
  oldest = @days[0].summary.from
  @outages.retain(outage => outage.until > oldest)
}

// Returns the outages that overlap these times.
fn Archive.outages_between(self, from: Time, until: Time) -> List<Outage> {
  var outages = copy @outages
  if @open is some(outage) {
    ending: Ending = if outage.until == @today.from { :ongoing } else { :unseen }
    outages.push(Outage { ..outage, ending })
  }

  outages.filter(outage => max(from, outage.from) < min(until, outage.until))
}

// Reports on a period. `owed` has the entries that would close the ledger.
pub fn Archive.report(self, period: Period, ledger: Ledger, owed: [Entry]) -> Report {
  @closed(owed, ledger.stillness).sum_up(period, ledger.is_final(period.last))
}

// Returns the archive as it would be once the owed entries were added.
pub fn Archive.closed(take self, owed: [Entry], stillness: Stillness) -> Archive {
  @add(owed, stillness)
  self
}

fn Archive.sum_up(self, period: Period, is_final: Bool) -> Report {
  claim result.standing == @standing_in(period)
  claim every figure: Figure {
    reported(result, figure) == sum_of(@summaries(), period, figure)
  }

  days = @days.filter(day => period.has(day.summary.date))

  // Dealing with the filter once, for all the figures, makes the proof much quicker.
  prove every figure: Figure {
    sum_of(@summaries(), period, figure) == days.sum(day => summarized(day.summary, figure))
  }

  (from, until) = (days.first()?.summary.from else 0, days.last()?.summary.until else 0)
  Report {
    from,
    until,
    covered: days.sum(day => day.summary.until - day.summary.from),
    trips: days.sum(day => day.summary.trips),
    strandings: days.sum(day => day.summary.strandings),
    breakdowns: days.sum(day => day.summary.breakdowns),
    moving: days.sum(day => day.summary.moving),
    idle: days.sum(day => day.summary.idle),
    suspected: days.sum(day => day.summary.suspected),
    unknown: days.sum(day => day.summary.unknown),
    standing: days.sum(day => day.standing),
    outages: @outages_between(from, until),
    stops: days.flat_map(day => day.stops),
    is_final,
  }
}
