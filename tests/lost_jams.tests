// Jams while nothing shows which floors the car is among. It only serves floors 1 to 3, which are
// as far apart as 2 to 4, and 3 to 5.

import random
import /src/car { Car }
import /src/entries { Entry, Place }
import ./block { above, call_at, entries_of, heights, stand_at, toured_car, wind_to }

// A car, and where its trips have ended since `began`.
data Scene { car: Car, began: Int, stops: List<Place> = [] }

fn Scene.switch_off(edit self) {
  @car.skip(@car.rng.between(130_000, 3_600_000))
  @car.height = heights[@car.rng.between(1, 3)]
  @car.wait(@car.rng.between(10, 200))
}

fn lost_scene(seed: u16) -> Scene {
  car = Car { ..toured_car(u8.wrap(seed)), rng: random.new(seed) }
  var scene = Scene { car, began: car.now }
  scene.car.drift_per_hour = F64(scene.car.rng.between(-100, 100))
  scene.switch_off()
  scene
}

// Some of the stops last over two minutes.
fn Scene.serve(edit self, trips: Int) {
  for _ in 0..trips {
    others = [1, 2, 3].filter(floor => (heights[floor] - @car.height).abs() > 2.0)
    floor = others[@car.rng.below(others.size)]
    call_at(edit @car, [floor], if @car.rng.chance(0.3) { 150 } else { 10 })
    @stops.push(:floor(floor))
  }
}

fn Scene.jam(edit self) {
  floor = @car.rng.between(1, 2)
  stand_at(edit @car, heights[floor] + 1.2 + 0.6 * @car.rng.float(), @car.rng.between(130, 600))
  @stops.push(above(floor))
}

// Expects that just the jams are between floors, and that each is a stop and a breakdown.
fn Scene.check(self) {
  entries = entries_of(@car)
  said = entries.filter_map(entry => if entry is :trip(trip) and trip.departed > @began {
    trip.to
  } else {
    none
  })

  expect said.map(place => place is :between(_)) == @stops.map(place => place is :between(_))
  jams = @stops.count(place => place is :between(_))
  expect entries.count(entry => entry is :stranding(_)) == jams
  expect entries.count(entry => entry is :breakdown(part) and part.is_new) == jams
}

// It takes one trip between two landings to show which of the stops were at none.
fn check_lost_jam(seed: u16) {
  var scene = lost_scene(seed)
  before = scene.car.rng.below(if scene.car.rng.chance(0.5) { 3 } else { 40 })
  scene.serve(before)
  scene.jam()

  after = scene.car.rng.below(if scene.car.rng.chance(0.5) { 3 } else { 40 })
  if before > 0 and scene.car.rng.chance(0.3) {
    wind_to(edit scene.car, heights[2], 0.15, 0.3)
    scene.car.wait(60)
  }

  scene.serve(if before == 0 { after + 2 } else { after })
  if scene.car.rng.chance(0.5) { scene.switch_off() }
  scene.check()
}

test "a lost car's jam is kept, however soon a break comes before it or after" (seed: u16) {
  set_time_limit(120s)
  check_lost_jam(seed)
}

test "a lost car that works has no jam" (seed: u16) {
  set_time_limit(120s)
  var scene = lost_scene(seed)
  scene.serve(scene.car.rng.below(40))
  scene.check()
}
