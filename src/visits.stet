// Follows the car from one stop to the next, for a search that knows what came after each.

import ./scale { Scale, scaled }
import ./shaft { Shaft, Stop }
import ./spans { Millimeters }
import ./stays { Stay, Trail }

// A jam is at least this far from a landing, so a shorter creep isn't its rescue.
const min_rescue = 500

// A move has a `stay` if the car then stood for two minutes or more.
pub data Move { rise: Millimeters, stay: Stay? = none }

pub fn Move.creep(self) -> Millimeters { @stay?.creep else 0 }

// A stay between floors. `error` is by how much its sightings overruled its ride.
pub data Jam { error: Millimeters, is_seen_freed: Bool }

pub data Visit {
  stop: Stop,
  jam: Jam? = none,
  creep: Millimeters = 0,

  // Where the next move starts. Only after a jam can that be away from the stop.
  exit: Millimeters,

  // The stops before this one.
  trail: Trail,
}

pub fn Visit.new(stop: Stop, trail: Trail, creep: Millimeters = 0) -> Visit {
  Visit { stop, creep, exit: stop.height, trail }
}

pub fn Visit.is_jam(self) -> Bool { @jam is not none }
pub fn Visit.is_seen_freed(self) -> Bool { @jam is some(jam) and jam.is_seen_freed }

// Returns where the first of `moves` ends.
pub fn Visit.after(self, shaft: Shaft, scale: Scale, moves: [Move]) -> Visit {
  var trail = @trail
  if @stop.place is :floor(_) {
    trail.add_landing(@exit, @stop.is_level(), @creep)
  } else {
    trail.add(if @is_jam() { @exit } else { none })
  }

  if judge_stay(shaft, scale, @exit, moves[0], trail) is some(visit) { return visit }

  rise = scaled(moves[0].rise, scale)
  stop = if moves.get(1) is some(next) {
    shaft.stop_in_hindsight(@exit, rise, scaled(next.rise, scale))
  } else {
    shaft.stop_after(@exit, rise)
  }

  Visit(stop, trail, moves[0].creep())
}

// Returns where a move ended that seemed to miss its landing, if its stay shows that. Where the
// sightings don't, it was a jam if the car was then seen to creep to a landing. A miss that the
// weather could explain is never a jam.
pub fn judge_stay(
  shaft: Shaft,
  scale: Scale,
  from: Millimeters,
  move: Move,
  trail: Trail,
) -> Visit? {
  stay = try move.stay
  measured = shaft.stop_after(from, scaled(move.rise, scale))
  if measured.place is :floor(_) { return none }

  sighted = stay.sighted_stop(shaft, scale, trail, measured.height)
  stop = sighted else measured
  error = measured.height - stop.height
  if stop.place is :floor(_) {
    return Visit(Stop { ..stop, miss: error }, trail, stay.creep)
  }

  if measured.miss.abs() <= stay.weather + measured.tolerance / 2 { return none }

  creep = scaled(stay.creep, scale)
  if error.abs() > measured.tolerance { return jam_at(shaft, stop, error.abs(), creep, trail) }

  jam = jam_at(shaft, measured, 0, creep, trail)
  if measured.place is :between(_) and (sighted is not none or jam.is_seen_freed()) {
    jam
  } else {
    none
  }
}

fn jam_at(shaft: Shaft, stop: Stop, error: Millimeters, creep: Millimeters, trail: Trail) -> Visit {
  exit = shaft.stop_after(stop.height, creep)
  Visit {
    stop,
    jam: Jam { error, is_seen_freed: exit.place is :floor(_) and creep.abs() >= min_rescue },
    exit: exit.height,
    trail,
  }
}
