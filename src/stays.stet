// What a stop of two minutes or more shows of its own place. It can't be judged by the next ride,
// as a short stop is, since the car may have been moved meanwhile, too slowly for a ride.

import bytes { Bytes }
import ./scale { Scale, scaled }
import ./shaft { Shaft, Stop, min_storey }
import ./spans { Millimeters }

// One draft spoils two sightings at most, so a place needs all the others.
const used_sightings = 7
const min_agreeing = 5

// A sighting goes back this many stops at most.
pub const trail_length = 6

// How far the car is above where it was at one moment of an earlier stop.
pub data Sighting { stops_ago: Int, rise: Millimeters }

pub data Stay {
  // These have the latest first.
  sightings: List<Sighting>,

  // How far off the ride was, if the weather then changed as fast as just before or after it.
  weather: Millimeters,

  // How much of the rise was weather, if that kept to the stay's own trend.
  weather_rise: Millimeters = 0,

  // A draft was seen just before the ride or just after it.
  had_draft: Bool = false,

  // How far the car was seen to rise before it left. A very slow creep isn't seen, and a sudden
  // change of weather can pass for one.
  creep: Millimeters = 0,
}

pub Stay is Bytes { weather_rise as "drift" }

// The stops that the car has left.
pub data Trail {
  // These have the latest first, and are none where the car's height is in doubt.
  heights: [Millimeters?; trail_length] = [none; trail_length],

  // How far above each of those the car may really have been.
  offsets: [Millimeters; trail_length] = [0; trail_length],

  // A creep may have taken the car from one landing to another, so that all of those are off.
  may_have_slipped: Bool = false,
}

pub fn Trail.add(edit self, height: Millimeters?, offset: Millimeters = 0) {
  for at in reverse 1..trail_length {
    (@heights[at], @offsets[at]) = (@heights[at - 1], @offsets[at - 1])
  }

  (@heights[0], @offsets[0]) = (height, offset)
}

// Adds a stop at a floor. If the car may not have left from level with it, the next ride can miss
// its landing with no jam.
pub fn Trail.add_landing(edit self, height: Millimeters, offset: Millimeters, creep: Millimeters) {
  @add(if creep == 0 { height } else { none }, offset)
  if creep.abs() >= min_storey { @may_have_slipped = true }
}

// Returns where the car stood, if the sightings agree on a floor or on the gap between two. Its
// ride had seemed to end at the height `measured`, away from any landing. If that ride
// `was_brief`, the sightings are held to its narrow margin too.
pub fn Stay.sighted_stop(
  self,
  shaft: Shaft,
  scale: Scale,
  trail: Trail,
  measured: Millimeters,
  was_brief: Bool,
) -> Stop? {
  var stops = List<Stop>()
  for sighting in @sightings {
    if stops.size < used_sightings
        and trail.heights.get(sighting.stops_ago - 1) is some(some(from)) {
      rise = scaled(sighting.rise, scale)
      stop = shaft.stop_after(from, rise, was_brief)

      // It only shows a jam if it does so whether or not the car had been level with its landing.
      shifted = shaft.stop_after(from + trail.offsets[sighting.stops_ago - 1], rise, was_brief)
      if stop.place is not :floor(_) and shifted.place != stop.place { continue }

      // A sighting at the edge of a landing's margin may be far nearer to the ride's end.
      backs_ride = not @had_draft and 2 * (from + rise - measured).abs() < stop.miss.abs()
      stops.push(if backs_ride { shaft.stop_after(measured, 0) } else { stop })
    }
  }

  stops.sort_by(stop => stop.height)
  place = (try stops.get(stops.size / 2)).place

  // With a draft, the ride is no witness to a jam, so no sighting may speak against one.
  is_disputed = @had_draft and stops.any(stop => stop.place is :floor(_))
  stops.retain(stop => stop.place == place)
  if stops.size < min_agreeing { return none }

  // Sightings are no more exact than a ride with no draft, so they only overrule that if they're
  // far nearer to the landing than to it.
  middle = stops[stops.size / 2]
  correction = middle.height + middle.miss - measured
  match place {
    :floor(_) if @had_draft or 2 * middle.miss.abs() < correction.abs() => middle
    :between(_) if not is_disputed and not trail.may_have_slipped => middle
    else => none
  }
}
