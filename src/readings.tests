const good = Reading { time: 5000, pressure: 101_325_000, acceleration: 9810 }

test "a possible reading is passed on unchanged" {
  expect check_reading(good, 4999)
    == Sample { time: 5000, pressure: 101_325_000, acceleration: 9810 }
  expect check_reading(Reading { ..good, pressure: each(30_000_000, 125_000_000) }, 0) succeeds
  expect check_reading(Reading { ..good, acceleration: each(-157_000, 0, 157_000) }, 0) succeeds
}

test "an impossible reading is refused, with the reason" {
  expect check_reading(good, each(5000, 5001)) fails :out_of_order
  expect check_reading(
    Reading { ..good, time: each(-1, 1_800_000_000_000_000) },
    -9,
  ) fails :bad_time
  expect check_reading(
    Reading { ..good, pressure: each(101_325, 125_000_001) },
    0,
  ) fails :bad_pressure
  expect check_reading(Reading { ..good, acceleration: -157_001 }, 0) fails :bad_acceleration
}
