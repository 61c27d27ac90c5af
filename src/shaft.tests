fn shaft() -> Shaft {
  Shaft {
    landings: [
      Landing { floor: -1, height: 0, visits: 3 },
      Landing { floor: 0, height: 3000, visits: 3 },
      Landing { floor: 14, height: 63_000, visits: 3 },
    ],
  }
}

fn place_after(from: Int, rise: Int) -> Place { shaft().stop_after(from, rise).place }

test place_after {
  3000, -3515 => :floor(-1)
  3000, -3520 => :unplaced
  0, 2490     => :floor(0)
  0, 2480     => :between(Neighbors { below: -1, above: 0 })
  0, 3600     => :between(Neighbors { below: 0, above: 14 })
  0, 63_800   => :floor(14)
  0, 63_900   => :unplaced
}

test "a brief ride's margin is at most 0.9 m" {
  noisy = Shaft { ..shaft(), noise: 200 }
  expect noisy.stop_after(0, 62_100, is_brief: true).place == :floor(14)
  expect noisy.stop_after(0, 62_099, is_brief: true).place is :between(_)
  expect noisy.stop_after(0, 62_099).place == :floor(14)
  expect shaft().stop_after(0, 2480, is_brief: true).place is :between(_)
}

test "only a stop at a floor takes the landing's height" {
  expect shaft().stop_after(0, 3200).height == 3000
  expect shaft().stop_after(0, 1500).height == 1500
}

test "heights are means, measured from the lowest landing" {
  var refined = shaft()
  refined.refine(0, 400)
  refined.refine(-1, -200)
  expect refined.landings.map(landing => landing.height) == [0, 3150, 63_050]
}

test "a noisy shaft gets more slack, but a stop halfway between floors is still seen" {
  var noisy = shaft()
  for visit in 0..100 {
    noisy.refine(14, if visit % 2 == 0 { 400 } else { -400 })
  }

  expect noisy.stop_after(0, 2200).place == :floor(0)
  expect noisy.stop_after(0, 1500).place is :between(_)
}

test "the next move shows whether a stop was between floors or badly measured" {
  expect shaft().stop_in_hindsight(0, 1900, -1900).place is :between(_)
  expect shaft().stop_in_hindsight(0, 1900, -3000).place == :floor(0)
}
