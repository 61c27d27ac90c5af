// Watches the pressure while the car stands. When a stop has lasted two minutes, it measures that
// stop again, clear of drafts and weather. From then on it adds up how far the car creeps.

import bytes { Bytes }
import ./calendar { hour_length }
import ./drafts { median }
import ./readings { Time }
import ./scale { rise_between }
import ./spans { Millimeters }
import ./stays { Sighting, Stay, trail_length }
import ./stillness { max_stranding }

// A draft of 15 seconds spoils two marks at most, so the median of five is clear of it.
const mark_interval = 8000
const level_marks = 5

// A smaller change from one mark to the next may be noise.
const min_draft = 400

// A stop has at least the two marks of its arrival and its departure.
const max_marks = 2 * trail_length

// The air is steady if the middle of a stop is this close to the line between its ends.
const max_bend = 250

// A line that climbs more than this in an hour may be the car, unless it began before the ride.
const max_trend = 36_000

// This much of a trend may be noise or a ripple, so it isn't taken to have run during the ride.
const max_ripple = 6000

// Weather doesn't stray this far from its trend in two steps between levels, or about 1 cm/s.
const min_creep = 650

// The trend follows the weather over about this long.
const trend_time = 320_000

// `height` is by the pressure alone, so it includes the weather.
data Mark { time: Time, height: Millimeters, stops_ago: Int = 0 }

// Adds up how far the car creeps, by comparing each level of the pressure with the last.
data CreepMeter {
  level: Mark,
  next_level: Time,

  // How far the weather seems to lift the car in an hour.
  trend: Millimeters,
  creep: Millimeters = 0,
  is_creeping: Bool = false,

  // The latest step, unless that's in `creep`.
  uncounted: Millimeters = 0,
}

pub type Altimeter {
  // The latest marks of earlier stops, and those of this one. Both have the oldest first.
  earlier: List<Mark> = [],
  marks: List<Mark> = [],
  pressure: Int? = none,

  // This is none until the stop has lasted two minutes.
  meter: CreepMeter? = none,
}

pub Altimeter is Bytes { meter as "drift" }

pub fn Altimeter.new() -> Altimeter { Altimeter {} }

// Notes that the car left its stop at this time. Returns how far it had crept there.
pub fn Altimeter.leave(edit self, time: Time) -> Millimeters {
  if @pressure.take() is some(pressure) {
    if @marks.size > 1 and not @is_mark_due(time) { _ = @marks.pop() }
    @marks.push(Mark(time, pressure))
  }

  creep = if @meter.take() is some(meter) { meter.after(@level(), time).creep } else { 0 }
  @earlier.append(replace(edit @marks, []))
  @earlier =
    @earlier.last_items(max_marks).map(mark => Mark { ..mark, stops_ago: mark.stops_ago + 1 })
  creep
}

// Notes the pressure in the standing car. As the stop reaches two minutes, returns its stay, which
// has no sightings if the air hasn't been steady.
pub fn Altimeter.stand(edit self, time: Time, pressure: Int) -> Stay? {
  @pressure = pressure
  if @is_mark_due(time) { @marks.push(Mark(time, pressure)) }

  if @meter is some(meter) {
    if time >= meter.next_level {
      @meter = meter.after(@level(), time)
      @marks = copy @marks.last_items(max_marks)
    }

    return none
  }

  if time - @marks[0].time < max_stranding or @marks.size < 2 * level_marks { return none }
  @sight(time)
}

// Draws the weather's line through the stop, and measures from it to each earlier mark.
fn Altimeter.sight(edit self, time: Time) -> Stay {
  third = @marks.size / 3
  first = median_mark(@marks[..third])
  middle = median_mark(@marks[third..2 * third])
  last = median_mark(@marks[2 * third..3 * third])
  trend = first.trend_to(last)
  is_straight = middle.height_over(first, trend).abs() <= max_bend
  @meter = CreepMeter {
    level: last,
    trend: if is_straight { trend } else { 0 },
    next_level: time + level_marks * mark_interval,
  }

  ride_time = if @earlier.last() is some(start) { @marks[0].time - start.time } else { 0 }
  earlier_trend = @earlier_trend()
  weather = max(earlier_trend.abs(), first.trend_to(middle).abs()) * ride_time / hour_length
  weather_rise = trend * ride_time / hour_length
  is_weather = trend.abs() <= max_trend or (trend - earlier_trend).abs() < earlier_trend.abs()
  if not is_straight or not is_weather { return Stay { sightings: [], weather, weather_rise } }

  // Each side's trend is carried to the middle of the ride.
  midway = @marks[0].time - ride_time / 2
  here = Mark {
    time: midway,
    height: first.height_over(Mark { time: midway, height: 0 }, lasting(trend)),
  }

  sightings = @earlier.reversed().map(mark => Sighting {
    stops_ago: mark.stops_ago,
    rise: here.height_over(mark, lasting(earlier_trend)),
  })

  had_draft = has_draft(@earlier.last_items(3), earlier_trend) or has_draft(@marks[..3], trend)
  Stay { sightings, weather, weather_rise, had_draft }
}

fn has_draft(marks: [Mark], trend: Millimeters) -> Bool {
  any at in 1..marks.size {
    marks[at].stops_ago == marks[at - 1].stops_ago
      and marks[at].height_over(marks[at - 1], trend).abs() >= min_draft
  }
}

fn lasting(trend: Millimeters) -> Millimeters { trend - trend.clamp(-max_ripple, max_ripple) }

// Returns the weather's trend in the earlier stops.
fn Altimeter.earlier_trend(self) -> Millimeters {
  var trends: List<Millimeters> = [0]
  for at in 1..@earlier.size {
    (before, after) = (@earlier[at - 1], @earlier[at])
    if before.stops_ago == after.stops_ago and before.time < after.time {
      trends.push(before.trend_to(after))
    }
  }

  median(trends)
}

fn Altimeter.is_mark_due(self, time: Time) -> Bool {
  last = @marks.last() else return true
  time - last.time >= mark_interval
}

fn Altimeter.level(self) -> Mark { median_mark(@marks.last_items(level_marks)) }

fn median_mark(marks: [Mark]) -> Mark { marks.sorted_by(mark => mark.height)[marks.size / 2] }

const sea_level_pressure = 101_325_000

fn Mark.new(time: Time, pressure: Int) -> Mark {
  Mark { time, height: rise_between(sea_level_pressure, pressure) }
}

fn Mark.trend_to(self, later: Mark) -> Millimeters {
  (later.height - @height) * hour_length / (later.time - @time)
}

// Returns how far this mark is above another, apart from the weather between them.
fn Mark.height_over(self, other: Mark, trend: Millimeters) -> Millimeters {
  @height - other.height - trend * (@time - other.time) / hour_length
}

// A creep spreads over several levels, so the steps on each side of a large one count too.
fn CreepMeter.after(take self, level: Mark, time: Time) -> CreepMeter {
  step = level.height_over(@level, @trend)
  is_creeping = (@uncounted + step).abs() >= min_creep
  if is_creeping or @is_creeping {
    (@creep, @uncounted) = (@creep + @uncounted + step, 0)
  } else {
    @uncounted = step
  }

  @trend += step.clamp(-max_bend, max_bend) * hour_length / trend_time
  (@level, @next_level, @is_creeping) = (level, time + level_marks * mark_interval, is_creeping)
  self
}
