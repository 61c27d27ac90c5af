// Jams while nothing shows which floors the car is among. It only serves floors 1 to 3, which are
// as far apart as 2 to 4, and 3 to 5.

import random
import /src/car { Car }
import /src/entries { Entry, Place }
import /src/picks { trips_of }
import ./block { above, entries_of, stand_at, wind_to }

// A car, and where its trips have ended since `began`.
data Scene { car: Car, lobby: F64, began: Int = 0, stops: List<Place> = [] }

fn Scene.height_of(self, floor: Int) -> F64 {
  if floor == 0 { 0.0 } else { @lobby + 3.0 * F64(floor - 1) }
}

fn Scene.switch_off(edit self) {
  @car.skip(@car.rng.between(130_000, 3_600_000))
  @car.height = @height_of(@car.rng.between(1, 3))
  @car.wait(@car.rng.between(10, 200))
}

fn lost_scene(seed: u16) -> Scene {
  car = Car { rng: random.new(seed), thrust: 0.7, vibration: 0.02 }
  var scene = Scene { car, lobby: each(3.0, 4.0) }
  scene.car.wait(10)
  for stop in 1..=24 { stand_at(edit scene.car, scene.height_of(stop % 6), 10) }

  scene.began = scene.car.now
  scene.car.drift_per_hour = F64(scene.car.rng.between(-100, 100))
  scene.switch_off()
  scene
}

// Some of the stops last over two minutes.
fn Scene.serve(edit self, trips: Int) {
  for _ in 0..trips {
    others = [1, 2, 3].filter(floor => (@height_of(floor) - @car.height).abs() > 2.0)
    floor = others[@car.rng.below(others.size)]
    stand_at(edit @car, @height_of(floor), if @car.rng.chance(0.3) { 150 } else { 10 })
    @stops.push(:floor(floor))
  }
}

fn Scene.jam(edit self) {
  floor = @car.rng.between(1, 2)
  stand_at(edit @car, @height_of(floor) + 1.2 + 0.6 * @car.rng.float(), @car.rng.between(130, 600))
  @stops.push(above(floor))
}

// Expects that just the jams are between floors, that each is a stop and a breakdown, and that no
// floor is made up.
fn Scene.check(self) {
  entries = entries_of(@car)
  said = trips_of(entries).filter(trip => trip.departed > @began).map(trip => trip.to)
  expect said.map(place => place is :between(_)) == @stops.map(place => place is :between(_))
  for at, place in said {
    expect place is :unplaced | :between(none) or place == @stops[at]
  }

  jams = @stops.count(place => place is :between(_))
  expect entries.count(entry => entry is :stranding(_)) == jams
  expect entries.count(entry => entry is :breakdown(part) and part.is_new) == jams
}

fn check_lost_jam(seed: u16) {
  var scene = lost_scene(seed)
  before = scene.car.rng.below(if scene.car.rng.chance(0.5) { 3 } else { 40 })
  scene.serve(before)
  scene.jam()

  after = scene.car.rng.below(if scene.car.rng.chance(0.5) { 3 } else { 40 })
  if before > 0 and scene.car.rng.chance(0.3) {
    wind_to(edit scene.car, scene.height_of(2), 0.15, 0.3)
    scene.car.wait(60)
  }

  // It takes a trip between two landings to show which stop was at none. If the ride to the jam may
  // have been one from a taller lobby, it takes more.
  needed = if scene.lobby == 3.0 { 1 } else { 4 }
  scene.serve(if before < needed { after + needed + 1 } else { after })
  if scene.car.rng.chance(0.5) { scene.switch_off() }
  scene.check()
}

test "a lost car's jam is kept, however soon a break comes before it or after" (seed: u16) {
  set_time_limit(120s)
  check_lost_jam(seed)
}

test "a lost car that works has no jam" (seed: u16) {
  set_time_limit(120s)
  var scene = lost_scene(seed)
  scene.serve(scene.car.rng.below(40))
  scene.check()
}

test "a jam that the car is found in after a break is kept" (seed: u16) {
  var scene = lost_scene(seed)
  scene.car.skip(180_000)
  scene.car.height = scene.height_of(2) + 1.5
  scene.car.wait(300)
  scene.serve(scene.car.rng.between(5, 20))

  entries = entries_of(scene.car)
  expect entries.count(entry => entry is :stranding(_)) == 1
  expect entries.filter(entry => entry is :breakdown(_)) is [:breakdown(part)]
    and part.place is :between(_)
    and (part.until - part.from - 180_000).abs() <= 5000
}

// Returns a scene in a new diary, whose survey can't end.
fn unsurveyed_scene(seed: u16) -> Scene {
  var scene = Scene { car: Car { rng: random.new(seed), height: 3.0 }, lobby: 3.0 }
  scene.car.drift_per_hour = F64(scene.car.rng.between(-100, 100))
  scene.car.wait(10)
  for stop in 1..=9 {
    stand_at(edit scene.car, scene.height_of(1 + stop % 3), 10)
    scene.stops.push(:floor(1 + stop % 3))
  }

  scene
}

test "a jam between two floors that are in use is kept, though the others never are" (seed: u16) {
  set_time_limit(120s)
  var scene = unsurveyed_scene(seed)
  scene.serve(scene.car.rng.below(20))
  scene.jam()
  scene.serve(scene.car.rng.below(20))
  if scene.car.rng.chance(0.5) { scene.switch_off() }
  scene.check()
}

test "a landing that a survey hasn't seen yet isn't a jam, however low its storey" (seed: u16) {
  var scene = unsurveyed_scene(seed)
  for height in [15.0, 9.0, 15.0, 6.0, 15.0, 3.0, 11.0 + 2.0 * scene.car.rng.float()] {
    stand_at(edit scene.car, height, 150)
    scene.stops.push(:unplaced)
  }

  scene.serve(scene.car.rng.below(5))
  scene.check()
}
