import random
import ./entries { Neighbors }
import ./stays { Sighting }

// A car in a block of floors 0 to 12, and the latest word on each of its stops.
data Block {
  rng: random.Rng,
  lobby: Int,
  navigator: Navigator = Navigator(List.filled_by(13, floor => floor)),
  height: Int = 0,
  stretch: F64 = 1.0,
  truth: List<Place> = [:floor(0)],
  said: List<Place> = [:unplaced],
}

// The lobby is either like the other storeys, or taller.
fn new_block(seed: u8) -> Block { Block { rng: random.new(seed), lobby: each(2800, 4500) } }

fn Block.height_of(self, floor: Int) -> Int {
  if floor == 0 { 0 } else { @lobby + (floor - 1) * 2800 }
}

fn Block.move_to(edit self, height: Int, place: Place, error: Int = 0) {
  measured = F64(height - @height) * @stretch + 100.0 * @rng.normal()
  rise = (measured.to_int() else panic("not finite")) + error
  @height = height
  @truth.push(place)
  @said.push(:unplaced)
  places = @navigator.travel(Move { rise, interval: 20_000 }).places()
  for at, each_place in places { @said[@said.size - places.size + at] = each_place }
}

fn Block.go_to(edit self, floor: Int, error: Int = 0) {
  @move_to(@height_of(floor), :floor(floor), error)
}

// Takes each floor's tenants up from the lobby and down again, in some order.
fn Block.serve(edit self, rounds: Int) {
  var floors = List.filled_by(12, at => at + 1)
  for _ in 0..rounds {
    @rng.shuffle(edit floors)
    for floor in floors {
      @go_to(floor)
      @go_to(0)
    }
  }
}

test "the stops that taught the heights get their floors too" (seed: u8) {
  var block = new_block(seed)
  block.serve(2)
  expect block.navigator.landings().is_empty() and block.said.all(place => place == :unplaced)

  block.serve(8)
  expect block.said == block.truth
  for landing in block.navigator.landings() {
    expect (landing.height - block.height_of(landing.floor)).abs() <= 300
  }
}

test "a stop between floors is guessed at once, and then confirmed" (seed: u8) {
  var block = new_block(seed)
  block.serve(4)
  block.move_to(block.height_of(7) + 1300, :between(Neighbors { below: 7, above: 8 }))
  expect block.said == block.truth

  block.serve(2)
  expect block.said == block.truth and block.navigator.position is :known(_)
}

test "a gust at a landing isn't a stop between floors" (seed: u8) {
  var block = new_block(seed)
  block.serve(4)
  block.go_to(5, each(-1400, 900))
  block.serve(2)
  expect block.said == block.truth
}

test "the floors stay right as the seasons turn" (seed: u8) {
  var block = new_block(seed)
  for _ in 0..30 {
    block.serve(1)
    block.stretch += 0.003
  }

  block.serve(1)
  expect block.said == block.truth
}

test "a sudden cold spell isn't a stop between floors" (seed: u8) {
  var block = new_block(seed)
  block.serve(4)
  block.stretch = 1.04
  block.go_to(12)
  block.go_to(0)
  block.serve(2)
  expect block.said == block.truth
}

test "a lost car is found again" (seed: u8) {
  var block = new_block(seed)
  block.serve(4)
  block.navigator.lose()
  block.height = block.height_of(6)
  block.truth.push(:floor(6))
  block.said.push(:unplaced)
  block.go_to(0)
  block.serve(2)
  expect block.said == block.truth
}

test "after a move that nobody saw, the floors come right again" (seed: u8) {
  var block = new_block(seed)
  block.serve(4)
  block.height = block.height_of(3)
  block.serve(4)
  expect block.said.last_items(48) == block.truth.last_items(48)
  expect not block.said.any(place => place is :between(_))
}

test "a survey with a false landing in place of a real one is done again" (seed: u8) {
  set_time_limit(120s)
  var block = new_block(seed)
  for _ in 0..3 {
    for floor in [-1, 0, 1, 2, 3, 4, 5, 6, 8, 9, 10, 11, 12, 0] {
      block.move_to(if floor < 0 { -2800 } else { block.height_of(floor) }, :unplaced)
    }
  }

  expect block.navigator.landings().size == 13
  block.serve(7)
  expect block.said.last_items(96) == block.truth.last_items(96)
}

test "a recheck that finds no other shaft ends after 1,000 moves" {
  var block = Block { rng: random.new(1), lobby: 6000 }
  block.serve(4)
  for _ in 0..2 {
    expect not block.navigator.is_rechecking()
    block.move_to(3000, :between(Neighbors { below: 0, above: 1 }))
    for _ in 0..6 {
      for floor in [0, 12, 5] { block.go_to(floor) }
    }
  }

  for _ in 0..485 {
    block.go_to(0)
    block.go_to(7)
  }

  expect block.navigator.is_rechecking()
  for _ in 0..4 {
    for floor in [0, 12, 5] { block.go_to(floor) }
  }

  expect not block.navigator.is_rechecking() and block.navigator.landings().size == 13
  expect block.said == block.truth
}

test "a second bad measurement during a search doesn't strand the stops after it" (seed: u8) {
  var block = new_block(seed)
  block.serve(4)
  block.go_to(5, 900)
  block.go_to(0)
  block.go_to(9, 900)
  block.go_to(2)
  block.serve(2)
  expect block.said == block.truth
}

test "weather that's worth over 2 m in a break, as it is in thin air, doesn't lose the car" {
  var block = new_block(1)
  block.serve(4)
  for _ in 0..3 {
    _ = block.navigator.travel(Move { rise: -2200, weather: 2500 })
    block.serve(4)
  }

  expect block.said.last_items(48) == block.truth.last_items(48)
}

type Upset = ride | overshoot | weather | stay | loss
type Upsets = List<Upset> where it.size <= 12

test "no run of upsets stops the navigator from finding the car again" (upsets: Upsets, seed: u8) {
  set_time_limit(300s)
  var block = new_block(seed), has_unlisted_floor = false
  block.serve(4)
  for upset in upsets {
    match upset {
      :ride => block.go_to(block.rng.below(13))
      :overshoot => {
        block.move_to(block.rng.between(-4000, -1000), :unplaced)
        if block.height <= -min_storey { has_unlisted_floor = true }
      }
      :weather => {
        move = Move { rise: 700 * block.rng.between(-4, 4), weather: 2900 }
        if not block.navigator.dismisses(move) { _ = block.navigator.travel(move) }
      }
      :stay => _ = block.navigator.stay(Stay { sightings: [], weather: 0 })
      :loss => block.navigator.lose()
    }

    if block.rng.chance(0.7) { block.serve(1) }
  }

  // README.md promises no floors if the car stops at one that isn't in the list.
  block.serve(8)
  expect has_unlisted_floor or block.said.last_items(24) == block.truth.last_items(24)
}

fn check_jam_after_rough_stop(seed: u8) {
  var block = new_block(seed)
  block.serve(6)
  floor = block.rng.between(1, 5)
  block.move_to(block.height_of(floor) + block.rng.between(-450, 450), :floor(floor))
  if block.navigator.position is not :known(_) { return }

  jam = block.height_of(7) + 1400
  sighting = Sighting { stops_ago: 1, rise: jam - block.height }
  block.move_to(jam, :between(Neighbors { below: 7, above: 8 }))
  _ = block.navigator.stay(Stay { sightings: List.filled(12, sighting), weather: 0 })
  block.height = block.height_of(block.rng.between(7, 8))
  block.go_to(0)
  block.serve(4)
  expect block.said == block.truth
}

test "a jam that's freed unseen is kept, wherever in its margin the stop before was" (seed: u8) {
  set_time_limit(120s)
  check_jam_after_rough_stop(seed)
}
