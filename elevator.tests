import ./src/car { Car, monday }

fn new_diary() -> Diary { Diary.new(monday) }

// Pushes the car's new readings, and returns the entries that came out.
fn Diary.follow(edit self, edit car: Car) -> List<Entry> {
  var entries = List<Entry>()
  for reading in car.take_readings() { entries.append(@push(reading)) }
  entries
}

test "readings become trips and unknown stretches" {
  var diary = new_diary(), car = Car {}
  car.visit([0.0, 6.0])
  car.skip(30_000)
  car.wait(5)
  expect diary.follow(edit car) is [:trip(_), :unknown(_)]
}

test "a refused reading changes nothing" {
  var diary = new_diary(), car = Car {}
  car.wait(5)
  _ = diary.follow(edit car)

  before = copy diary
  expect diary.push(Reading {
    time: car.now + 9000,
    pressure: 0,
    acceleration: 0,
  }) fails :bad_pressure

  expect diary.push(Reading {
    time: monday,
    pressure: 100_000_000,
    acceleration: 0,
  }) fails :out_of_order

  expect diary == before
}

expect Diary.new(-1) fails :bad_start
