// The heights of the landings, and which of them a stop belongs to.

import ./entries { Neighbors, Place }
import ./spans { Millimeters }

// `height` is above the lowest landing, and is the mean of `visits` measurements.
pub data Landing { floor: Int, height: Millimeters, visits: Int }

// The landings, from the bottom up.
pub data Shaft { landings: List<Landing> } where landings.size >= 2

// Where a move ended. A stop beyond either end of the shaft is unplaced.
pub data Stop {
  place: Place,

  // At a floor this is the landing's height, so that errors don't build up from trip to trip.
  height: Millimeters,

  // How far the measured height was above the nearest landing, and how far it could have been.
  miss: Millimeters,
  tolerance: Millimeters,
}

// Returns how far a measured rise may be off. Half a meter is for noise and the doors' gusts, and
// the rest is for the weather and temperature along a long ride.
pub fn tolerance_for(rise: Millimeters) -> Millimeters { 500 + rise.abs() / 200 }

// Returns the stop that a car reaches by rising from the height `from`.
pub fn Shaft.stop_after(self, from: Millimeters, rise: Millimeters) -> Stop {
  (height, tolerance) = (from + rise, tolerance_for(rise))
  above = @landings.partition_point(landing => landing.height < height)
  nearest = @landings[@nearer(above, height)]
  miss = height - nearest.height
  if miss.abs() <= tolerance {
    return Stop { place: :floor(nearest.floor), height: nearest.height, miss, tolerance }
  }

  if above == 0 or above == @landings.size {
    return Stop { place: :unplaced, height, miss, tolerance }
  }

  neighbors = Neighbors { below: @landings[above - 1].floor, above: @landings[above].floor }
  Stop { place: :between(neighbors), height, miss, tolerance }
}

// Returns `above` or the index before it, whichever has the landing that's nearer to `height`.
fn Shaft.nearer(self, above: Int, height: Millimeters) -> Int {
  if above == 0 { return 0 }
  if above == @landings.size { return above - 1 }

  is_lower_nearer = height - @landings[above - 1].height <= @landings[above].height - height
  if is_lower_nearer { above - 1 } else { above }
}

pub fn Shaft.height_of(self, floor: Int) -> Millimeters {
  landing = @landings.first_where(each => each.floor == floor) else panic("no such floor")
  landing.height
}

// Averages in another measurement of a floor, which was `miss` above its landing.
pub fn Shaft.refine(edit self, floor: Int, miss: Millimeters) {
  for edit landing in @landings {
    if landing.floor == floor { landing.add_visit(miss) }
  }

  base = @landings[0].height
  for edit landing in @landings { landing.height -= base }
}

fn Landing.add_visit(edit self, miss: Millimeters) {
  @visits += 1
  @height += miss / @visits
}
