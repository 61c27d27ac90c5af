// Finds the landings in a run of moves, without being told where the car began.

import ./shaft { Landing, Shaft }
import ./spans { Millimeters }

// Stops that are this close are taken for the same spot.
const spot_radius = 1000

// A person has to fit between two landings.
const min_storey = 2000

// A fault seldom stops the car in the same spot this often.
const min_visits = 3

data Spot { height: Millimeters, visits: Int }

// Returns the shaft, if these moves have shown exactly one landing for each of `floors`.
pub fn survey(floors: [Int], rises: [Millimeters]) -> Shaft? {
  require floors.size >= 2

  spots = likely_landings(visited_spots(rises))
  if spots.size != floors.size or spots.any(spot => spot.visits < min_visits) { return none }

  Shaft {
    landings: List.filled_by(floors.size, at => Landing {
      floor: floors[at],
      height: spots[at].height - spots[0].height,
      visits: spots[at].visits,
    }),
  }
}

// Follows the moves from a height of 0. Each return to a spot refines it, and goes on from there.
fn visited_spots(rises: [Millimeters]) -> List<Spot> {
  var spots: List<Spot> = [Spot { height: 0, visits: 1 }], height = 0
  for rise in rises {
    height += rise
    if edit spots.min_by(spot => (spot.height - height).abs()) is some(spot)
        and (spot.height - height).abs() <= spot_radius {
      spot.visits += 1
      spot.height += (height - spot.height) / spot.visits
      height = spot.height
    } else {
      spots.push(Spot { height, visits: 1 })
    }
  }

  spots
}

// Returns the spots that the car came back to, from the bottom up, without any that's too close to
// a busier one.
fn likely_landings(spots: [Spot]) -> List<Spot> {
  var landings = List<Spot>()
  for spot in spots.sorted_by(spot => -spot.visits) {
    has_room = landings.all(other => (other.height - spot.height).abs() >= min_storey)
    if spot.visits > 1 and has_room { landings.push(spot) }
  }

  landings.sorted_by(spot => spot.height)
}
