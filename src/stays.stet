// What a stop of two minutes or more shows of its own place. It can't be judged by the next ride, as
// a short stop is, since the car may have been moved meanwhile, too slowly for a ride.

import ./spans { Millimeters }

// How far the car is above where it was at one moment of an earlier stop.
pub data Sighting { stops_ago: Int, rise: Millimeters }

// A sighting goes back this many stops at most.
pub const trail_length = 6
