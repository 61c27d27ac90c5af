// Watches the pressure while the car stands. When a stop has lasted two minutes, it measures that
// stop again, clear of drafts and weather. From then on it adds up how far the car creeps.

import bytes { Bytes }
import ./calendar { hour_length }
import ./motion { rise_between }
import ./readings { Time }
import ./spans { Millimeters }
import ./stays { Sighting, Stay, trail_length }
import ./stillness { max_stranding }

// A draft of 15 seconds spoils two marks at most, so the median of five is clear of it.
const mark_interval = 8000
const level_marks = 5

// A stop has at least the two marks of its arrival and its departure.
const max_marks = 2 * trail_length

// The air is steady if the middle of a stop is this close to the line between its ends.
const max_bend = 250

// A line that climbs more than this in an hour may be the car, unless it began before the ride.
const max_trend = 36_000

// This much of that slope may be a passing ripple, so it isn't taken to have run during the ride.
const max_ripple = 8000

// Weather doesn't stray this far from its trend between two levels. That's about 1 cm/s.
const min_creep = 300

// The trend follows the weather over about this long.
const trend_time = 320_000

// `height` is by the pressure alone, so it includes the weather.
data Mark { time: Time, height: Millimeters, stops_ago: Int = 0 }

// `trend` is how far the weather seems to lift the car in an hour.
data Drift { level: Mark, trend: Millimeters, next_level: Time, creep: Millimeters = 0 }

pub type Altimeter {
  // The latest marks of earlier stops, and those of this one. Both have the oldest first.
  earlier: List<Mark> = [],
  marks: List<Mark> = [],
  pressure: Int? = none,

  // This is none until the stop has lasted two minutes.
  drift: Drift? = none,
}

pub Altimeter is Bytes

pub fn Altimeter.new() -> Altimeter { Altimeter {} }

// Notes that the car left its stop at this time. Returns how far it had crept there.
pub fn Altimeter.leave(edit self, time: Time) -> Millimeters {
  if @pressure.take() is some(pressure) {
    if @marks.size > 1 and not @is_mark_due(time) { _ = @marks.pop() }
    @marks.push(Mark(time, pressure))
  }

  creep = if @drift.take() is some(drift) { drift.creep_at(@level()) } else { 0 }
  @earlier.append(replace(edit @marks, []))
  @earlier =
    @earlier.last_items(max_marks).map(mark => Mark { ..mark, stops_ago: mark.stops_ago + 1 })
  creep
}

// Notes the pressure in the standing car. As the stop reaches two minutes, returns its stay, which
// has no sightings if the air hasn't been steady.
pub fn Altimeter.stand(edit self, time: Time, pressure: Int) -> Stay? {
  @pressure = pressure
  if @is_mark_due(time) { @marks.push(Mark(time, pressure)) }

  if @drift is some(drift) {
    if time >= drift.next_level {
      @drift = drift.after(@level(), time)
      @marks = copy @marks.last_items(max_marks)
    }

    return none
  }

  if time - @marks[0].time < max_stranding or @marks.size < 2 * level_marks { return none }
  @sight(time)
}

// Draws the weather's line through the stop, and measures from it to each earlier mark.
fn Altimeter.sight(edit self, time: Time) -> Stay {
  third = @marks.size / 3
  first = median_mark(@marks[..third])
  middle = median_mark(@marks[third..2 * third])
  last = median_mark(@marks[2 * third..3 * third])
  trend = (last.height - first.height) * hour_length / (last.time - first.time)
  is_straight = middle.height_over(first, trend).abs() <= max_bend
  @drift = Drift {
    level: last,
    trend: if is_straight { trend } else { 0 },
    next_level: time + level_marks * mark_interval,
  }

  ride_time = if @earlier.last() is some(start) { @marks[0].time - start.time } else { 0 }
  weather = (middle.height - first.height).abs() * ride_time / (middle.time - first.time)
  if not is_straight or (trend.abs() > max_trend and not @had_trend(trend)) {
    return Stay { sightings: [], weather }
  }

  lasting = trend - trend.clamp(-max_ripple, max_ripple)
  sightings = @earlier.reversed()
    .map(mark => Sighting { stops_ago: mark.stops_ago, rise: first.height_over(mark, lasting) })
  Stay { sightings, weather }
}

// Returns true if the earlier stops fit this trend better than still air.
fn Altimeter.had_trend(self, trend: Millimeters) -> Bool {
  var gain = 0
  for at in 1..@earlier.size {
    (before, after) = (@earlier[at - 1], @earlier[at])
    if before.stops_ago == after.stops_ago {
      gain += after.height_over(before, 0).abs() - after.height_over(before, trend).abs()
    }
  }

  gain > 0
}

fn Altimeter.is_mark_due(self, time: Time) -> Bool {
  last = @marks.last() else return true
  time - last.time >= mark_interval
}

fn Altimeter.level(self) -> Mark { median_mark(@marks.last_items(level_marks)) }

fn median_mark(marks: [Mark]) -> Mark { marks.sorted_by(mark => mark.height)[marks.size / 2] }

const sea_level_pressure = 101_325_000

fn Mark.new(time: Time, pressure: Int) -> Mark {
  Mark { time, height: rise_between(sea_level_pressure, pressure) }
}

// Returns how far this mark is above another, apart from the weather between them.
fn Mark.height_over(self, other: Mark, trend: Millimeters) -> Millimeters {
  @height - other.height - trend * (@time - other.time) / hour_length
}

fn Drift.creep_at(self, level: Mark) -> Millimeters {
  step = level.height_over(@level, @trend)
  if step.abs() >= min_creep { @creep + step } else { @creep }
}

fn Drift.after(self, level: Mark, time: Time) -> Drift {
  // A creep only sways the trend as much as weather could.
  sway = level.height_over(@level, @trend).clamp(-min_creep, min_creep)
  Drift {
    level,
    trend: @trend + sway * hour_length / trend_time,
    next_level: time + level_marks * mark_interval,
    creep: @creep_at(level),
  }
}
