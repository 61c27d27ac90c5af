import ./entries { Place }
import ./scale { unit_scale }
import ./shaft { Landing }
import ./stays { Sighting }

// Judges a stay after a ride that measured `rise`, among landings at 0, 3 and 6 m.
fn place(
  sighted: [Int],
  weather: Int = 0,
  creep: Int = 0,
  had_draft: Bool = false,
  rise: Int = 4200,
) -> Place? {
  landings = List.filled_by(3, floor => Landing { floor, height: floor * 3000, visits: 3 })
  stay = Stay {
    sightings: sighted.map(seen => Sighting { stops_ago: 1, rise: seen }),
    weather,
    had_draft,
    creep,
  }

  var trail = Trail {}
  trail.add(0)
  judge_stay(Shaft { landings }, unit_scale, 0, Move { rise, stay }, trail)
    .map(visit => visit.stop.place)
}

test "five of seven sightings decide" {
  expect place([3000, 3000, 4200, 4200, 4200, 4200, 4200]) is some(:between(_))
  expect place([4200, 4200, 3000, 3000, 3000, 3000, 3000]) == :floor(1)
  expect place([3000, 3000, 3000, 4200, 4200, 4200, 4200]) is none
}

test "after a draft, one sighting at a landing leaves a jam in doubt" {
  expect place([4200; 7], had_draft: true) is some(:between(_))
  expect place([3400, 4200, 4200, 4200, 4200, 4200, 4200], had_draft: true) is none
}

test "a creep to a landing shows a jam, unless the sightings rule that out" {
  expect place([], creep: each(-1200, 1800)) is some(:between(_))
  expect place([3000; 7], creep: -1200) == :floor(1)
}

test "a long creep that also fits from the landing only shows a jam that was well away from it" {
  expect place([], creep: 2600, rise: 3700) is none
  expect place([], creep: 2520, rise: 3950) is some(:between(_))
}

test "a miss that the weather could explain isn't a jam" {
  expect place([4200; 7], weather: 1000, creep: -1200) is none
}
