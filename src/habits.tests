import time { Date }

// Returns 09:00 on a day of January 2027, in which the 4th is a Monday.
fn nine_on(day: Int) -> Hour {
  Hour { date: Date { year: 2027, month: 1, day }, number: 9, until: 0 }
}

fn Habits.watch(edit self, day: Int, uses: Int, watched: Int = hour_length) {
  for index in 0..uses {
    // The car is called, and then carries its passenger.
    for delay in [0, 40_000] {
      @count_use(day * 24 * hour_length + index * use_length + delay)
    }
  }

  @add_watched(watched)
  @end_hour(nine_on(day))
}

fn usual_after(counts: [Int]) -> Int {
  var habits = Habits {}
  for at, uses in counts { habits.watch(4 + at / 5 * 7 + at % 5, uses) }
  habits.usual_uses(nine_on(4))
}

test usual_after {
  []                                       => 0
  [20]                                     => 0
  [20, 16]                                 => 16
  [1, 30, 0]                               => 1
  [25, 25, 25, 25, 25, 25, 25, 3, 3, 3]    => 25
  [25, 25, 25, 25, 25, 25, 25, 3, 3, 3, 3] => 3
}

test "weekends have their own habits" {
  var habits = Habits {}
  for day in 4..=8 { habits.watch(day, 20) }
  expect habits.usual_uses(nine_on(9)) == 0

  for day in 9..=10 { habits.watch(day, 4) }
  expect [15, 16, 17, 18].map(day => habits.usual_uses(nine_on(day))) == [20, 4, 4, 20]
}

test "an hour that was largely missed teaches nothing" {
  var habits = Habits {}
  for day in 4..=5 { habits.watch(day, 20) }
  for day in 6..=8 { habits.watch(day, 0, hour_length / 2) }
  expect habits.usual_uses(nine_on(11)) == 20
}

// Returns the usual uses in each hour of a Monday, after a shift of habits in which those are the
// hour's own number, plus one.
fn usual_after_shift(minutes: [Int]) -> List<Int> {
  var habits = Habits { history: List.filled_by(48, slot => [slot + 1, slot + 1]) }
  habits.shift(minutes.map(each => each * 60_000))
  [0, 1, 9, 22, 23].map(number => habits.usual_uses(Hour { ..nine_on(4), number }))
}

test usual_after_shift {
  [0]       => [1, 2, 10, 23, 24]
  [60]      => [0, 1, 9, 22, 23]
  [-60]     => [2, 3, 11, 24, 0]
  [30]      => [0, 1, 9, 22, 23]
  [-30]     => [1, 2, 10, 23, 0]
  [60, 120] => [0, 0, 8, 21, 22]
  [1440]    => [0, 0, 0, 0, 0]
}
