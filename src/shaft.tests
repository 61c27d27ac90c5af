fn shaft() -> Shaft {
  Shaft {
    landings: [
      Landing { floor: -1, height: 0, visits: 3 },
      Landing { floor: 0, height: 3000, visits: 3 },
      Landing { floor: 14, height: 63_000, visits: 3 },
    ],
  }
}

fn place_after(from: Int, rise: Int) -> Place { shaft().stop_after(from, rise).place }

test place_after {
  3000, -3515 => :floor(-1)
  3000, -3520 => :unplaced
  0, 2490     => :floor(0)
  0, 2480     => :between(Neighbors { below: -1, above: 0 })
  0, 3600     => :between(Neighbors { below: 0, above: 14 })
  0, 63_800   => :floor(14)
  0, 63_900   => :unplaced
}

test "only a stop at a floor takes the landing's height" {
  expect shaft().stop_after(0, 3200).height == 3000
  expect shaft().stop_after(0, 1500).height == 1500
}

test "heights are means, measured from the lowest landing" {
  var refined = shaft()
  refined.refine(0, 400)
  refined.refine(-1, -200)
  expect refined.landings.map(landing => landing.height) == [0, 3150, 63_050]
}
