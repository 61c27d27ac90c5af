// Finds the landings in a run of moves, without being told where the car began.

import ./scale { scale_error, scaled, unit_scale }
import ./shaft { Landing, Shaft, max_error }
import ./spans { Millimeters }

// Stops that are this close are taken for the same spot.
const spot_radius = 1000

// A person has to fit between two landings.
pub const min_storey = 2000

// A fault seldom stops the car in the same spot this often.
const min_visits = 3

// `misses` is the total by which the visits were off, and `first` and `last` count stops.
data Spot { height: Millimeters, first: Int, last: Int, visits: Int = 1, misses: Millimeters = 0 }

// Returns the shaft, if these moves have shown exactly one landing for each of `floors`.
pub fn survey(floors: [Int], rises: [Millimeters]) -> Shaft? {
  require floors.size >= 2

  spots = likely_landings(visited_spots(rises))
  if spots.size != floors.size or spots.any(spot => spot.visits < min_visits) { return none }

  // If a bad move shifted the car by a floor, the shaft seems a floor taller. But then one of its
  // ends is only seen before that move, and another only after it.
  if spots.any(one => spots.any(other => one.last < other.first)) { return none }

  Shaft {
    landings: List.filled_by(floors.size, at => Landing {
      floor: floors[at],
      height: spots[at].height - spots[0].height,
      visits: spots[at].visits,
    }),
    noise: spots.sum(spot => spot.misses) / spots.sum(spot => spot.visits - 1),
  }
}

// Follows the moves from a height of 0. Each return to a spot refines it, and goes on from there.
fn visited_spots(rises: [Millimeters]) -> List<Spot> {
  var spots: List<Spot> = [Spot { height: 0, first: 0, last: 0 }], height = 0, scale = unit_scale
  for at, rise in rises {
    height += scaled(rise, scale)
    if rises.get(at + 1) is some(next) { height = corrected(spots, height, scaled(next, scale)) }

    if busiest_near(spots, height, spot_radius) is some(index) {
      edit spot = spots[index]
      scale -= scale_error(rise, height - spot.height)
      spot.visits += 1
      spot.last = at + 1
      spot.misses += (height - spot.height).abs()
      spot.height += (height - spot.height) / spot.visits
      height = spot.height
    } else {
      spots.push(Spot { height, first: at + 1, last: at + 1 })
    }
  }

  spots
}

// One badly measured move would shift all the later stops, and show a second set of landings. So a
// stop is moved to a busy spot beside it, if the next move then ends somewhere busier.
fn corrected(spots: [Spot], height: Millimeters, next: Millimeters) -> Millimeters {
  neighbor = spots[busiest_near(spots, height, max_error) else return height].height
  if (neighbor - height).abs() <= spot_radius { return height }
  if visits_at(spots, neighbor + next) > visits_at(spots, height + next) {
    neighbor
  } else {
    height
  }
}

fn visits_at(spots: [Spot], height: Millimeters) -> Int {
  if busiest_near(spots, height, spot_radius) is some(index) { spots[index].visits } else { 0 }
}

// Returns the index of the most visited spot that's within `radius`.
fn busiest_near(spots: [Spot], height: Millimeters, radius: Millimeters) -> Int? {
  index = try spots.find_max_by(spot => if (spot.height - height).abs() <= radius {
    spot.visits
  } else {
    0
  })

  if (spots[index].height - height).abs() <= radius { index } else { none }
}

// Returns the spots that the car came back to, from the bottom up, without any that's too close to
// a busier one.
fn likely_landings(spots: [Spot]) -> List<Spot> {
  var landings = List<Spot>()
  for spot in spots.sorted_by(spot => -spot.visits) {
    has_room = landings.all(other => (other.height - spot.height).abs() >= min_storey)
    if spot.visits > 1 and has_room { landings.push(spot) }
  }

  landings.sorted_by(spot => spot.height)
}
