import random
import time { Date }
import ./backlog { Placed }
import ./calendar { Calendar }
import ./car { day_length, hour, minute, monday }
import ./entries { Neighbors, Place }
import ./picks { days_of }
import ./plain_report { plain_days, plain_report }
import ./spans { Activity, Lapse, Span }

const jam = Place.between(Neighbors { below: 2, above: 3 })

// A ledger and its archive, which are given spans as a diary's are. `held` has those still owed.
data Book {
  ledger: Ledger,
  archive: Archive,
  held: List<Placed> = [],
  written: List<Entry> = [],

  // Each zone that it was given, and when.
  zones: List<(Time, Text)>,
}

fn Book.new(start: Time = monday) -> Book {
  calendar = Calendar.of("GMT0BST,M3.5.0/1,M10.5.0") else panic("refused")
  Book { ledger: Ledger(calendar, start), archive: Archive(start), zones: [(start, calendar.rule)] }
}

fn Book.now(self) -> Time { @held.last()?.span.until else @ledger.clock }

fn Book.spend(edit self, duration: Int, activity: Activity, place: Place?) {
  span = Span { from: @now(), until: @now() + duration, activity }
  @held.push(Placed { span, place })
}

fn Book.ride_to(edit self, place: Place) { @spend(minute, :ride(3000), place) }
fn Book.stand(edit self, duration: Int) { @spend(duration, :still, none) }

// `found` is where the car is afterward, or none if it was followed and stayed put.
fn Book.switch_off(edit self, duration: Int, found: Place?) {
  lapse = Lapse { reason: :no_readings, shift: if found is none { 0 } else { none } }
  @spend(duration, :unknown(lapse), found)
}

fn Book.set_zone(edit self, rule: Str) {
  @ledger.change_zone(Calendar.of(rule) else panic("refused"), @now())
  @archive.note_zone_change(@now())
  @zones.push((@now(), rule))
}

fn Book.release(edit self) {
  stillness = @ledger.stillness
  entries = @ledger.record_all(replace(edit @held, []))
  @archive.add(entries, stillness)
  @written.append(entries)
}

fn Book.preview(self) -> List<Entry> { (copy @ledger).close(@held) }

// Returns the period of these days, of which `monday` is 0.
fn period_of(first: Int, last: Int) -> Period {
  Period {
    first: Date.from_day_number(monday / day_length + first),
    last: Date.from_day_number(monday / day_length + last),
  }
}

fn Book.report(self, first: Int, last: Int) -> Report {
  @archive.report(period_of(first, last), @ledger, @preview())
}

// Returns a book whose car has just come to rest at this place, at 22:00 on Monday.
fn stopped_at(place: Place) -> Book {
  var book = Book(monday + 22 * hour - minute)
  book.ride_to(place)
  book
}

test "an outage is listed whole on each of its days, and they share its standing time" {
  var book = stopped_at(:floor(1))
  book.stand(33 * hour)
  book.ride_to(:floor(0))
  if each(false, true) { book.release() }

  outage = Outage {
    from: monday + 22 * hour,
    until: monday + 55 * hour,
    place: :floor(1),
    standing: 33 * hour,
    suspected: 9 * hour,
    ending: :trip,
  }

  for at, (breakdowns, hours) in [(0, 2), (1, 24), (0, 7)] {
    report = book.report(at, at)
    expect (report.outages, report.breakdowns, report.standing)
      == ([outage], breakdowns, hours * hour)
  }

  expect book.report(3, 3).outages.is_empty()
}

test "stillness is only an outage once it's suspect, and then from when it began" {
  var book = stopped_at(:floor(1))
  book.stand(24 * hour)
  book.release()
  expect book.report(0, 1).outages.is_empty() and book.report(0, 1).standing == 0

  book.stand(1)
  expect book.report(0, 0).standing == 2 * hour
  expect book.report(0, 0).outages is [Outage { suspected: 1, ending: :ongoing, .. }]
}

test "a short break before suspicion is unknown time in the outage, and one before the stop isn't" {
  var book = Book(monday)
  book.switch_off(22 * hour - minute, :floor(0))
  book.ride_to(:floor(1))
  book.stand(2 * hour - 20_000)
  if each(false, true) { book.release() }
  book.switch_off(minute, none)
  if each(false, true) { book.release() }
  book.stand(25 * hour)

  expect book.report(0, 0).outages is [outage] and outage.unknown == minute
  expect book.report(0, 0).standing == 2 * hour - 20_000
  expect book.report(1, 1).standing == 24 * hour - 40_000
}

test "an outage's end wasn't seen if unknown time cut it off, unless another piece follows" {
  var book = stopped_at(jam)
  book.stand(hour)
  book.switch_off(2 * day_length, :floor(0))
  book.stand(hour)
  expect book.report(0, 0).outages is [cut] and (cut.ending, cut.unknown) == (:unseen, 0)
  expect book.report(1, 2).outages.is_empty()

  var mended = copy book
  mended.ride_to(:floor(1))
  expect mended.report(0, 9).outages == book.report(0, 9).outages

  book.stand(24 * hour)
  book.ride_to(:floor(1))
  expect book.report(1, 1).standing == 0
  expect book.report(1, 1).outages is [whole]
    and (whole.place, whole.ending) == (jam, :trip)
    and (whole.unknown, whole.standing) == (48 * hour, 26 * hour)
}

test "an outage is forgotten with the last of its days, and is whole until then" {
  var book = stopped_at(jam)
  book.stand(3 * hour)
  book.ride_to(:floor(0))
  before = book.report(1, 1).outages

  book.switch_off(800 * day_length, :floor(0))
  book.release()
  expect book.report(0, 0).covered == 0 and book.report(0, 1).outages == before
  expect book.report(0, 1).standing == hour

  book.switch_off(2 * day_length, :floor(0))
  book.release()
  expect book.report(0, 1).outages.is_empty() and book.archive.outages.is_empty()
}

// Lives through some days of rides, jams, stillness and breaks. Some end just at midnight.
fn Book.suffer(edit self, edit rng: random.Rng) {
  to_midnight = (-@now()).floor_mod(day_length)
  lengths = [
    0,
    5000,
    3 * minute,
    hour,
    23 * hour,
    30 * hour,
    to_midnight,
    max(0, to_midnight - 5000),
  ]
  length = lengths[rng.below(lengths.size)]
  match rng.below(11) {
    0 => @ride_to(:floor(0))
    1 => @ride_to(jam)
    2 => @switch_off(min(length, 2 * minute), none)
    3 => @switch_off(length, if rng.chance(0.5) { jam } else { :unplaced })
    4 | 5 => @release()
    6 => @spend(minute, :unknown(Lapse { reason: :unreadable, shift: none, had_ride: true }), jam)
    else => @stand(length)
  }
}

// The clocks go forward on day 83.
const eve_of_summer = 81

fn Book.expect_plain_reports(self, start: Time) {
  for first in eve_of_summer - 1..eve_of_summer + 7 {
    for last in [first, first + 1, first + 30] {
      expect @report(first, last)
        == plain_report(@written, @preview(), period_of(first, last), start)
    }
  }
}

fn new_book(edit rng: random.Rng) -> Book {
  Book(monday + eve_of_summer * day_length + rng.below(24) * hour)
}

test "reports agree with the entries, whatever happens and whenever it's handed out" (seed: u32) {
  var rng = random.new(seed), book = new_book(edit rng)
  for _ in 0..4 {
    for _ in 0..8 { book.suffer(edit rng) }
    book.expect_plain_reports(monday)
  }
}

test "an archive that's begun at any moment agrees with the entries from the next day" (seed: u32) {
  var rng = random.new(seed), book = new_book(edit rng)
  for _ in 0..rng.below(20) { book.suffer(edit rng) }

  reached = book.now()
  book.archive = ArchiveV1.after_day_of(reached, book.ledger.today, none).upgraded()
  for _ in 0..3 {
    for _ in 0..8 { book.suffer(edit rng) }
    book.expect_plain_reports(reached + 1)
  }
}

test "a final report never changes, and no unknown time is standing or suspected" (seed: u32) {
  var rng = random.new(seed), book = new_book(edit rng), finals = Map<Int, Report>()
  for _ in 0..40 {
    book.suffer(edit rng)
    for day in eve_of_summer..eve_of_summer + 6 {
      report = book.report(day, day)
      expect 0 <= report.suspected <= report.standing <= report.idle + report.suspected
      if finals.get(day) is some(final) { expect report == final }
      if report.is_final { finals[day] = report }
    }
  }
}

const zones = [
  "UTC0",
  "GMT0BST,M3.5.0/1,M10.5.0",
  "CET-1CEST,M3.5.0,M10.5.0/3",
  "EST5",
  "NPT-5:45",
  "AAA-14",
  "AAA12",

  // These go back over midnight, on days 82 and 83.
  "AAA0BBB-2,J2/1,J86/1",
  "AAA3BBB-9,J2/1,J87/5",
]

test "through any changes of zone, days end as they should and final reports stay" (seed: u32) {
  var rng = random.new(seed), book = new_book(edit rng), finals = Map<Int, Report>()
  for _ in 0..30 {
    book.suffer(edit rng)
    while rng.chance(0.3) { book.set_zone(zones[rng.below(zones.size)]) }

    for day in eve_of_summer - 1..eve_of_summer + 6 {
      report = book.report(day, day)
      expect report == plain_report(book.written, book.preview(), period_of(day, day), monday)
      if finals.get(day) is some(final) { expect report == final }
      if report.is_final { finals[day] = report }
    }
  }

  expect days_of(book.written + book.preview()).map(day => (day.date, day.from))
    == plain_days(book.zones, book.now())
}

test "an archive that's begun just as a change of zone ends the day covers the next one" {
  var book = stopped_at(:floor(1))
  book.stand(90 * minute)
  if each(false, true) { book.release() }
  book.archive = ArchiveV1.after_day_of(book.now(), book.ledger.today, none).upgraded()
  book.set_zone("CET-1")
  book.ride_to(:floor(0))

  report = book.report(0, 1)
  expect (report.from, report.trips) == (monday + 23 * hour + 30 * minute, 1)
}
