import ./entries { Neighbors, Place }
import ./shaft { Landing }

// Floors 0 to 20, which are all 3 m apart, so that only the shaft's ends tell them apart.
fn even_shaft() -> Shaft {
  Shaft {
    landings: List.filled_by(21, floor => Landing { floor, height: floor * 3000, visits: 3 }),
  }
}

// Locates a car that stops at each of these heights, in meters, when rises measure `stretch` times
// their length.
fn places(heights: [F64], hint: Hint? = none, stretch: F64 = 1.0) -> List<Place>? {
  rises = List.filled_by(heights.size - 1, at => {
    ((heights[at + 1] - heights[at]) * 1000.0 * stretch).to_int() else panic("not finite")
  })

  moves = rises.map(rise => Move { rise, interval: 20_000 })
  :found(route) = locate(even_shaft(), unit_scale, moves, hint) else return none
  route.stops.map(stop => stop.place)
}

fn floors(numbers: [Int]) -> List<Place> { numbers.map(number => Place.floor(number)) }

const errands = [0.0, 30.0, 0.0, 9.0, 45.0, 0.0, 21.0, 0.0, 36.0]
const errand_floors = [0, 10, 0, 3, 15, 0, 7, 0, 12]

test "evenly spaced floors aren't named until the car has been to both ends" {
  expect places(errands) is none
  expect places(errands + [60.0, 0.0]) == floors(errand_floors + [20, 0])
}

test "the car is found after a change of season" {
  expect places(errands + [60.0, 0.0], stretch: each(0.935, 1.065))
    == floors(errand_floors + [20, 0])
}

test "a stop is between floors if the next moves only fit from there" {
  // After one round, a change of temperature could still explain it.
  hint = Hint { from: 0, move: Move { rise: 43_500 } }
  expect places([43.5] + errands, hint) is none
  expect places([43.5] + errands + errands, hint)
    == [Place.between(Neighbors { below: 14, above: 15 })]
      + floors(errand_floors[..] + errand_floors)
}

test "a stop that was only measured badly is at its floor" {
  expect places([42.0] + errands, Hint { from: 0, move: Move { rise: 42_900 } })
    == floors([14] + errand_floors)
}

test "a wrong belief doesn't name the floors" {
  expect places([42.0] + errands + [60.0, 0.0], Hint { from: 3000, move: Move { rise: 42_000 } })
    is none
  expect places([42.0] + errands + [60.0, 0.0, 60.0, 0.0], Hint {
    from: 3000,
    move: Move { rise: 42_000 },
  }) == floors([14] + errand_floors + [20, 0, 20, 0])
}

test "moves that don't fit the shaft aren't placed" {
  expect places([0.0, 4.4, 0.0, 11.1, 7.0, 22.3, 0.0, 59.0, 1.7, 40.2, 0.0]) is none
}

test "after a quiet night, a long ride that fits two floors waits for more rides" {
  shaft = Shaft {
    landings: List.filled_by(40, floor => Landing { floor, height: floor * 2700, visits: 3 }),
  }

  // These leave no doubt of where the car is, or of the temperature.
  var moves = List<Move>()
  for floor in [39, 7, 11, 17, 20, 23, 29] {
    for way in [1, -1] {
      moves.push(Move { rise: way * floor * 2700, interval: 20_000 })
    }
  }

  expect locate(shaft, unit_scale, moves, none) is :found(_)

  // The shaft has cooled by 4 °C, so 37 storeys measure as 37.5.
  moves.push(Move { rise: 37 * 2736, interval: 8 * 3_600_000 })
  moves.push(Move { rise: -37 * 2736, interval: 20_000 })
  expect locate(shaft, unit_scale, moves, none) is :undecided

  for storeys in [20, -20, 15, -15] { moves.push(Move { rise: storeys * 2736, interval: 20_000 }) }
  expect locate(shaft, unit_scale, moves, none) is :found(route)
    and route.stops.last_items(6).map(stop => stop.place) == floors([37, 0, 20, 0, 15, 0])
}
