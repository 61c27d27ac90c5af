import ./car { hour }
import ./spans { Activity, Lapse }

data Run { backlog: Backlog = Backlog([0, 1, 2]), clock: Int = 0, released: List<Placed> = [] }

fn Run.spend(edit self, duration: Int, activity: Activity) {
  @released.append(@backlog.add(Span { from: @clock, until: @clock + duration, activity }))
  @clock += duration
}

fn Run.lapse(edit self, shift: Int?) {
  @spend(5000, :unknown(Lapse { reason: :no_readings, shift }))
}

fn Run.tour(edit self, count: Int) {
  for _ in 0..count {
    for rise in [3000, 3000, -6000] {
      @spend(10_000, :ride(rise))
      @spend(500, :still)
    }
  }
}

fn Run.places(self) -> List<Place> { @released.filter_map(item => item.place) }

fn surveyed() -> Run {
  var run = Run {}
  run.lapse(none)
  run.tour(4)
  run
}

test "spans wait for the survey, and then leave with their floors" {
  var run = Run {}
  run.lapse(none)
  run.tour(2)
  expect run.released.is_empty()

  run.tour(2)
  expect run.places() == List.filled_by(13, at => Place.floor(at % 3))
}

test "a stop between floors leaves after a day, or at a long break, if no trip follows" {
  var run = surveyed()
  run.spend(10_000, :ride(4500))
  run.spend(23 * hour, :still)
  expect run.places().last() == :floor(0)

  if each(true, false) { run.spend(hour, :still) } else { run.lapse(none) }
  expect run.places().last() is some(:between(_))
}

test "an unfinished survey holds spans for a day, or a week if they seem to include a jam" {
  (rise, days) = each((3000, 1), (4500, 7))
  var run = Run {}
  run.tour(2)
  run.spend(10_000, :ride(rise))
  run.spend((24 * days - 1) * hour, :still)
  expect run.released.is_empty()

  run.spend(hour, :still)
  expect run.backlog.held.is_empty()
}

test "a recheck holds spans for a day, though their places are settled" {
  var run = Run {}
  for _ in 0..4 {
    for rise in [7000, 3000, -10_000] { run.spend(10_000, :ride(rise)) }
  }

  // The car twice stops in the tall storey, and doesn't go to the top again.
  for _ in 0..2 {
    for rise in [2500, -2500] { run.spend(10_000, :ride(rise)) }
    for _ in 0..6 {
      for rise in [7000, -7000] { run.spend(10_000, :ride(rise)) }
    }
  }

  run.spend(23 * hour, :still)
  expect run.backlog.navigator.is_rechecking() and run.backlog.held.size > 12

  run.spend(hour, :still)
  expect run.backlog.held.is_empty() and run.places().last() == :floor(0)
}

test "a ride of over 50 seconds has a wider margin" {
  var run = Run {}
  for _ in 0..4 {
    for rise in [120_000, 3000, -123_000] { run.spend(45_000, :ride(rise)) }
  }

  (duration, is_at_floor) = each((50_000, false), (50_001, true))
  run.spend(duration, :ride(121_000))
  run.lapse(none)
  expect (run.places().last() == :floor(1)) == is_at_floor
}

test "a short break doesn't lose the car" {
  var run = surveyed()
  run.lapse(0)
  run.lapse(3100)
  expect run.backlog.held.is_empty() and run.places().last() == :floor(1)
}

type Step = stand | stand_for_hours | up | down | lurch | blink | vanish

test "every moment leaves once and in order, and every ride with a place" (steps: List<Step>) {
  var run = surveyed()
  for step in steps {
    match step {
      :stand => run.spend(500, :still)
      :stand_for_hours => run.spend(13 * hour, :still)
      :up => run.spend(9000, :ride(3000))
      :down => run.spend(9000, :ride(-3000))
      :lurch => run.spend(4000, :ride(1500))
      :blink => run.lapse(0)
      :vanish => run.lapse(none)
    }
  }

  var clock = 0
  for item in run.released + run.backlog.held {
    expect item.span.from == clock
    expect item.span.activity is not :ride(_) or item.place is not none
    clock = item.span.until
  }

  expect clock == run.clock
  expect run.backlog.held.all(item => run.clock - item.span.until < 24 * hour)
}
