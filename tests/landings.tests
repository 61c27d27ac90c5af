// Which landings a diary keeps, when the car stops 2 m or more from all of them.

import random
import /elevator { Diary }
import /src/car { Car, monday }
import /src/entries { Entry, Place }
import ./block { above, expect_breakdowns, expect_stops, push_all, stand_at }

// A block with floors -1 to 5, whose car starts at floor 0.
data Block { car: Car, heights: List<F64>, stops: List<Place> = [], breakdowns: List<Int> = [] }

const tall_lobby = [-3.0, 0.0, 5.0, 8.0, 11.0, 14.0, 17.0]
const every_floor = [1, 2, 3, 4, 5, -1, 0]
const no_basement = [1, 2, 3, 4, 5, 0]

fn new_block(seed: u8, heights: [F64] = tall_lobby) -> Block {
  var car = Car { rng: random.new(seed), thrust: 0.7, vibration: 0.02, celsius: 16.85 }
  car.wait(10)
  Block { car, heights }
}

fn Block.call(edit self, floor: Int, seconds: Int = 10) {
  stand_at(edit @car, @heights[floor + 1], seconds)
  @stops.push(:floor(floor))
}

fn Block.tour(edit self, floors: [Int], count: Int) {
  for _ in 0..count {
    for floor in floors { @call(floor) }
  }
}

fn Block.jam(edit self, height: F64, seconds: Int) {
  stand_at(edit @car, height, seconds)
  @stops.push(above(@heights.count(landing => landing < height) - 2))
  if seconds > 120 { @breakdowns.push(seconds - 120) }
}

// Returns what a new diary wrote of the block's readings, and then the diary.
fn Block.record(self) -> (List<Entry>, Diary) {
  var diary = Diary.new([-1, 0, 1, 2, 3, 4, 5], "UTC0", monday)
  written = push_all(edit diary, @car.readings)
  (written, diary)
}

fn Block.expect_landings(self, diary: Diary) {
  expect diary.landings().size == @heights.size
  for at, landing in diary.landings() {
    height = @heights[at] - @heights[0]
    expect (F64(landing.height) / 1000.0 - height).abs() <= 0.4 + height / 50.0
  }
}

// Expects the true landings, and every stop and breakdown to be where the car stood.
fn Block.check(self) {
  (written, diary) = @record()
  @expect_landings(diary)
  entries: List<Entry> = written + diary.preview()
  expect_stops(entries, @stops)
  expect_breakdowns(entries, @breakdowns)
}

test "two jams in a tall lobby don't cost the diary its landings" {
  var block = new_block(u8(each(0..5)))
  block.tour(every_floor, 4)
  for height in [2.5, 2.5, 9.5] {
    block.jam(height, 1800)
    block.call(0)
    block.tour(no_basement, 10)
  }

  expect block.stops.size == 214
  block.check()
}
