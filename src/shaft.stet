// The heights of the landings, and which of them a stop belongs to.

import ./entries { Neighbors, Place }
import ./spans { Millimeters }

// `height` is above the lowest landing, and is the mean of `visits` measurements.
pub data Landing { floor: Int, height: Millimeters, visits: Int }

// `landings` are from the bottom up, and `noise` is how far a stop usually misses its landing.
pub data Shaft { landings: List<Landing>, noise: Millimeters = 0 } where landings.size >= 2

// Where a move ended. A stop beyond either end of the shaft is unplaced.
pub data Stop {
  place: Place,

  // At a floor this is the landing's height, so that errors don't build up from trip to trip.
  height: Millimeters,

  // How far the measured height was above the nearest landing, and how far it could have been.
  miss: Millimeters,
  tolerance: Millimeters,
}

// Returns how far off its landing the car may really be, if the stop only just counts as at it.
pub fn Stop.offset(self) -> Millimeters {
  if @tolerance / 2 < @miss.abs() <= @tolerance { @miss } else { 0 }
}

// Returns the stop's place, unless it could be another if the rise was off by `error`.
pub fn Stop.place_despite(self, error: Millimeters) -> Place {
  is_sure = if @place is :floor(_) {
    @miss.abs() + error < min_storey
  } else {
    @miss.abs() > error + @tolerance / 2
  }

  if is_sure { @place } else { :unplaced }
}

// A person has to fit between two landings.
pub const min_storey = 2000

// A stop may miss its landing by several times the noise, within these limits. With more than the
// upper one, even a stop halfway between floors would be taken for a landing.
const min_slack = 500
const max_slack = 800
const slack_per_noise = 6

// A brief ride has too little weather in it to need more than this, however far it goes.
const max_brief_tolerance = 900

// A stop that misses by more than this could as well belong to the next landing.
pub const max_error = 1500

// The noise is averaged over about this many stops.
const noise_stops = 32

// Returns how far a measured rise may be off. A long ride has more weather and temperature in it.
fn Shaft.tolerance_for(self, rise: Millimeters, is_brief: Bool) -> Millimeters {
  tolerance = (@noise * slack_per_noise).clamp(min_slack, max_slack) + rise.abs() / 200
  if is_brief { min(tolerance, max_brief_tolerance) } else { tolerance }
}

// Returns the stop that a car reaches by rising from the height `from`, perhaps in a brief ride.
pub fn Shaft.stop_after(
  self,
  from: Millimeters,
  rise: Millimeters,
  is_brief: Bool = false,
) -> Stop {
  claim if is_brief and result.place is :floor(_) { (from + rise - result.height).abs() <= 900 }

  (height, tolerance) = (from + rise, @tolerance_for(rise, is_brief))
  above = @landings.partition_point(landing => landing.height < height)
  nearest = @landings[@nearer(above, height)]
  miss = height - nearest.height
  if miss.abs() <= tolerance {
    return Stop { place: :floor(nearest.floor), height: nearest.height, miss, tolerance }
  }

  if above == 0 or above == @landings.size {
    return Stop { place: :unplaced, height, miss, tolerance }
  }

  neighbors = Neighbors { below: @landings[above - 1].floor, above: @landings[above].floor }
  Stop { place: :between(neighbors), height, miss, tolerance }
}

// The same, but knowing the move that came next. If that fits better from the nearest landing, the
// car was there all along, and this move was badly measured.
pub fn Shaft.stop_in_hindsight(
  self,
  from: Millimeters,
  rise: Millimeters,
  next: Millimeters,
  is_brief: Bool = false,
) -> Stop {
  stop = @stop_after(from, rise, is_brief)
  if stop.place is :floor(_) or stop.miss.abs() > max_error { return stop }

  landing = @landing_beside(stop)
  is_mismeasured =
    @stop_after(landing.height, next).miss.abs() < @stop_after(stop.height, next).miss.abs()
  if is_mismeasured {
    Stop { ..stop, place: landing.place, height: landing.height }
  } else {
    stop
  }
}

// Returns a stop at the landing that this one missed.
pub fn Shaft.landing_beside(self, stop: Stop) -> Stop { @stop_after(stop.height - stop.miss, 0) }

// Returns the height of the landing that a car seems to have crept to, from another at `from`.
pub fn Shaft.slip(self, from: Millimeters, creep: Millimeters) -> Millimeters? {
  stop = @stop_after(from, creep)
  if creep.abs() < min_storey or stop.place is :unplaced { return none }
  @landing_beside(stop).height
}

// Returns `above` or the index before it, whichever has the landing that's nearer to `height`.
fn Shaft.nearer(self, above: Int, height: Millimeters) -> Int {
  if above == 0 { return 0 }
  if above == @landings.size { return above - 1 }

  is_lower_nearer = height - @landings[above - 1].height <= @landings[above].height - height
  if is_lower_nearer { above - 1 } else { above }
}

pub fn Shaft.top(self) -> Millimeters { @landings[@landings.size - 1].height }

pub fn Shaft.height_of(self, floor: Int) -> Millimeters {
  landing = @landings.first_where(each => each.floor == floor) else panic("no such floor")
  landing.height
}

// Averages in another measurement of a floor, which was `miss` above its landing.
pub fn Shaft.refine(edit self, floor: Int, miss: Millimeters) {
  @noise += (miss.abs() - @noise) / noise_stops
  for edit landing in @landings {
    if landing.floor == floor { landing.add_visit(miss) }
  }

  base = @landings[0].height
  for edit landing in @landings { landing.height -= base }
}

fn Landing.add_visit(edit self, miss: Millimeters) {
  @visits += 1
  @height += miss / @visits
}
