// Follows the car from one stop to the next, for a search that knows what came after each.

import ./scale { Scale, scaled }
import ./shaft { Shaft, Stop, min_storey }
import ./spans { Millimeters }
import ./stays { Stay, Trail }

// A jam is at least this far from a landing, so a shorter creep isn't its rescue.
const min_rescue = 500

// Noise doesn't add more than this to a rise.
const max_noise = 250

// A longer ride has too much weather in it to be held to a narrow margin.
pub const max_brief_ride = 50_000

pub data Move {
  rise: Millimeters,

  // This is none unless the car then stood for two minutes or more.
  stay: Stay? = none,

  // How much of the rise may be weather, if the move was in a break in the readings.
  weather: Millimeters = 0,

  // The time since the previous move. An older save lacks it, and gets that of light traffic.
  interval: Int = 600_000,

  // It was a ride that took no longer than `max_brief_ride`. An older save doesn't say.
  is_brief: Bool = false,
}

// Returns where the move ends by its own measurement, if it begins at the height `from`.
pub fn Move.stop(self, shaft: Shaft, scale: Scale, from: Millimeters) -> Stop {
  shaft.stop_after(from, scaled(@rise, scale), @is_brief)
}

pub fn Move.is_watched(self) -> Bool { @weather == 0 }

// Returns true if the weather in a break could account for this much of the rise.
pub fn Move.could_be_weather(self, part: Millimeters) -> Bool { part.abs() <= @weather + max_noise }

// Returns how far off the rise may be, if the scale is off by `doubt`.
pub fn Move.blur(self, doubt: Scale) -> Millimeters { scaled(@rise.abs(), doubt) }

pub fn Move.creep(self) -> Millimeters { @stay?.creep else 0 }

// A stay between floors. `error` is by how much its sightings overruled its ride.
pub data Jam { error: Millimeters, is_seen_freed: Bool }

pub data Visit {
  stop: Stop,
  jam: Jam? = none,
  creep: Millimeters = 0,

  // Where the next move starts. Only after a jam can that be away from the stop.
  exit: Millimeters,

  // How far off `exit` may be, if the car came to a jam in a break.
  slack: Millimeters = 0,

  // The stops before this one.
  trail: Trail,
}

pub fn Visit.new(stop: Stop, trail: Trail, creep: Millimeters = 0) -> Visit {
  Visit { stop, creep, exit: stop.height, trail }
}

pub fn Visit.is_jam(self) -> Bool { @jam is not none }
pub fn Visit.is_seen_freed(self) -> Bool { @jam is some(jam) and jam.is_seen_freed }

// Returns where the first of `moves` ends.
pub fn Visit.after(self, shaft: Shaft, scale: Scale, moves: [Move]) -> Visit {
  var trail = @trail
  if @stop.place is :floor(_) {
    trail.add_landing(@exit, @stop.offset(), @creep)
  } else {
    trail.add(if @is_jam() { @exit } else { none })
  }

  var from = @exit
  if @slack > 0 and from == @stop.height {
    from -= shaft.stop_after(from, scaled(moves[0].rise, scale)).miss.clamp(-@slack, @slack)
  }

  var visit = judge_stay(shaft, scale, from, moves[0], trail)
    else Visit(judge_by_next(shaft, scale, from, moves), trail, moves[0].creep())
  if visit.stop.place is :between(_) { visit.slack = moves[0].weather }
  visit
}

// Returns where the first of `moves` ended, going by where the second fits.
fn judge_by_next(shaft: Shaft, scale: Scale, from: Millimeters, moves: [Move]) -> Stop {
  rise = scaled(moves[0].rise, scale)
  next = scaled((moves.get(1) else return moves[0].stop(shaft, scale, from)).rise, scale)
  stop = shaft.stop_in_hindsight(from, rise, next, moves[0].is_brief)
  if moves[0].is_watched() or not moves[0].could_be_weather(stop.miss) { return stop }

  landing = shaft.landing_beside(shaft.stop_after(from, rise))
  if shaft.stop_after(landing.height, next).place is :floor(_) { landing } else { stop }
}

// Returns where a move ended that seemed to miss its landing, if its stay shows that. Where the
// sightings don't, it was a jam if the car was then seen to creep to a landing. A miss that the
// weather could explain is never a jam.
pub fn judge_stay(
  shaft: Shaft,
  scale: Scale,
  from: Millimeters,
  move: Move,
  trail: Trail,
) -> Visit? {
  stay = try move.stay
  measured = move.stop(shaft, scale, from)
  if measured.place is :floor(_) { return none }

  sighted = stay.sighted_stop(shaft, scale, trail, measured.height, move.is_brief)
  stop = sighted else measured
  error = measured.height - stop.height
  if stop.place is :floor(_) {
    return Visit(Stop { ..stop, miss: error }, trail, stay.creep)
  }

  if measured.miss.abs() <= max(stay.weather, move.weather) + measured.tolerance / 2 { return none }

  creep = scaled(stay.creep, scale)
  jam = jam_at(shaft, measured, 0, creep, trail)

  // Sightings from before a break include its weather. If they only move a jam within its gap, they
  // don't count against it, and don't move it at all if its rescue fits the ride.
  is_same_gap = stop.place == measured.place
  if error.abs() > measured.tolerance and not (is_same_gap and jam.is_seen_freed()) {
    return jam_at(shaft, stop, if is_same_gap { 0 } else { error.abs() }, creep, trail)
  }

  if measured.place is :between(_) and (sighted is not none or jam.is_seen_freed()) {
    jam
  } else {
    none
  }
}

fn jam_at(shaft: Shaft, stop: Stop, error: Millimeters, creep: Millimeters, trail: Trail) -> Visit {
  exit = shaft.stop_after(stop.height, creep)

  // If the stop only just missed its landing, a long creep that fits from there is no sign of a
  // jam.
  from_landing = shaft.stop_after(shaft.landing_beside(stop).height, creep)
  could_be_slip = stop.miss.abs() <= stop.tolerance + max_noise
    and creep.abs() >= min_storey
    and from_landing.place is :floor(_)
  is_seen_freed = exit.place is :floor(_) and creep.abs() >= min_rescue and not could_be_slip
  Visit { stop, jam: Jam { error, is_seen_freed }, exit: exit.height, trail }
}
