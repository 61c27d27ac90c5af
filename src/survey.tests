const floors = [0, 1, 2, 3]
const tour = [4500, 7300, 10_100, 0]

// Returns the learned heights, for a car that stops at each of these.
fn heights_from(stops: [Int], numbers: [Int] = floors) -> List<Int>? {
  rises = List.filled_by(stops.size - 1, at => stops[at + 1] - stops[at])
  survey(numbers, moves(rises)).map(shaft => shaft.landings.map(landing => landing.height))
}

fn moves(rises: [Int]) -> List<Move> { rises.map(rise => Move { rise, interval: 60_000 }) }

fn tours(count: Int) -> List<Int> { List.filled_by(count * 4, at => tour[at % 4]) }

test "every landing has to be visited three times" {
  expect heights_from(tours(3)) == [0, 4500, 7300, 10_100]
  expect heights_from(tours(3)[1..]) is none
}

test "a stop between floors isn't a landing, even if it's the first or comes again" {
  expect heights_from([2200, 5900, 0, 5900, 0, 5900] + tours(4)) == [0, 4500, 7300, 10_100]
}

test "a shaft with more or fewer landings than the logger listed isn't numbered" {
  expect heights_from(tours(5), [0, 1, 2]) is none
  expect heights_from(tours(5), [0, 1, 2, 3, 4]) is none
}

test "a steady error in each rise doesn't build up" {
  stops = tours(50)
  rises = List.filled_by(stops.size - 1, at => stops[at + 1] - stops[at] + 50)
  shaft = survey(floors, moves(rises)) else panic("no shaft")
  expect (shaft.landings[3].height - 10_100).abs() <= 200
}

test "one badly measured move doesn't show a second set of landings" {
  stops = tours(6)
  var rises = List.filled_by(stops.size - 1, at => stops[at + 1] - stops[at])
  rises[9] += 1200
  expect survey(floors, moves(rises)) is some(shaft)
    and shaft.landings.map(landing => (landing.height, landing.visits))
      == [(0, 6), (4500, 6), (7300, 6), (10_100, 6)]
}

test "a move that's off by a floor doesn't make up for a landing that nobody uses" {
  round = [3000, 6000, 9000, 0]
  stops = List.filled_by(32, at => round[at % 4] + if at < 16 { 0 } else { 3000 })
  expect heights_from(stops, [0, 1, 2, 3, 4]) is none
}

test "the shaft may warm up while it's being surveyed" {
  round = [20_000, 40_000, 60_000, 0]
  rises = List.filled_by(200, at => (round[(at + 1) % 4] - round[at % 4]) * (4000 - at) / 4000)
  expect survey(floors, moves(rises)) is some(shaft)
    and shaft.landings.all(landing => landing.visits >= 50)
}

test "a stop near its own landing isn't moved to the busier one below" {
  stops = [3000, 0, 3000, 0, 3000, 5800, 8600, 0]
  rises = List.filled_by(7, at => stops[at + 1] - stops[at]) + [5000, -2800]
  expect walk(4, moves(rises)) is some(walked)
    and walked.spots.map(spot => spot.visits) == [4, 3, 2, 1]
}
