fn jumps_in(measured: [Int], felt: Int, jitter: Int = 60) -> List<Int> {
  jumps(measured.map(each => Step { measured: each, felt }), jitter)
}

test "a jump is found in one step or two, whichever way is up" {
  felt = each(500, -500)
  expect jumps_in([500, 500, 1700, 500, 500, 500, 500], felt) == [0, 0, 1200, 0, 0, 0, 0]
  expect jumps_in([500, 500, 500, 100, 100, 500, 500], felt) == [0, 0, 0, -400, -400, 0, 0]
}

test "a stop that wasn't felt isn't a jump" {
  expect jumps_in([900, 900, 900, 900, 400, 0, 0, 0, 0], 900).all(jump => jump == 0)
}

test "a noisy barometer takes a larger jump" {
  expect jumps_in([0, 0, 0, 1200, 0, 0, 0], 0, jitter: 200).all(jump => jump == 0)
}
