// Finds the landings in a run of moves, without being told where the car began.

import ./calendar { hour_length }
import ./chart { Chart }
import ./shaft { Landing, Shaft, max_error, min_storey }
import ./spans { Millimeters }
import ./visits { Move }

// Stops that are this close are taken for the same spot, unless the temperature leaves a doubt.
const spot_radius = 1000

// A stop that's this close to a spot needs no other move to show that it's there.
const level_radius = 800

// A stop that's this far from a busy spot is neither level with it nor at the next landing.
const min_cramped = 500
const max_cramped = 1650

// A fault seldom stops the car in the same spot this often.
pub const min_visits = 3

// `misses` is the total by which the visits were off, and `first` and `last` count stops. `time` is
// that of the last visit.
data Spot {
  height: Millimeters,
  first: Int,
  last: Int,
  visits: Int = 1,
  misses: Millimeters = 0,
  time: Int = 0,
}

// Returns the shaft, if these moves have shown exactly one landing for each of `floors`.
pub fn survey(floors: [Int], moves: [Move]) -> Shaft? {
  require floors.size >= 2

  if moves.size + 1 < min_visits * floors.size { return none }

  spots = likely_landings((try walk(floors.size, moves)).spots)
  if spots.size != floors.size or spots.any(spot => spot.visits < min_visits) { return none }

  // If a bad move shifted the car by a floor, the shaft seems a floor taller. But then one of its
  // ends is only seen before that move, and another only after it.
  ends = [spots[0], spots[spots.size - 1]]
  if ends.any(end => spots.any(other => end.last < other.first or other.last < end.first)) {
    return none
  }

  shaft_of(floors, spots)
}

// What an unfinished survey has shown. The shaft may lack any number of landings, so its floors are
// only numbered in order. `cramped` has the stops that left no room to be one of those it lacks.
pub data Sketch { shaft: Shaft, cramped: List<Int> }

// Returns none unless nearly all the stops were at landings that the moves have shown.
pub fn sketch(floor_count: Int, moves: [Move]) -> Sketch? {
  walked = try walk(floor_count, moves)
  spots = likely_landings(walked.spots).filter(spot => spot.visits >= min_visits)
  if spots.size < 2 or 8 * spots.sum(spot => spot.visits) < 7 * moves.size { return none }
  Sketch { shaft: shaft_of(List.filled_by(spots.size, at => at), spots), cramped: walked.cramped }
}

fn shaft_of(floors: [Int], spots: [Spot]) -> Shaft {
  Shaft {
    landings: List.filled_by(floors.size, at => Landing {
      floor: floors[at],
      height: spots[at].height - spots[0].height,
      visits: spots[at].visits,
    }),
    noise: spots.sum(spot => spot.misses) / spots.sum(spot => spot.visits - 1),
  }
}

// Returns true if the car seems to have stood between floors, though the moves may not show which.
pub fn suggests_jam(floors: [Int], moves: [Move]) -> Bool {
  if moves.any(move => move.creep() != 0) { return true }

  walked = walk(floors.size, moves) else return false
  crowded = walked.spots.filter(
    spot => spot.visits == 1
      and walked.spots.count(other => (other.height - spot.height).abs() < min_storey) > 1
  )

  // The latest stop may yet become a stay.
  (walked.missed + crowded.map(spot => spot.last)).any(
    stop => stop == moves.size or moves.get(stop - 1)?.stay is not none
  )
}

data Walk {
  chart: Chart = Chart(),

  // These are in the chart's order.
  spots: List<Spot> = [Spot { height: 0, first: 0, last: 0 }],

  // The stops that were put at a spot which they had missed.
  missed: List<Int> = [],

  // The stops that were off the busiest spot near them, by too little for another landing.
  cramped: List<Int> = [],
}

// Follows the moves from a height of 0. Each stop is a new spot, until it's sure to be another.
fn walk(floor_count: Int, moves: [Move]) -> Walk? {
  var walked = Walk {}
  for at, move in moves {
    walked.add(at + 1, move, moves.get(at + 1)?.rise)

    // Moves with this many spots show no shaft, and each spot makes the chart slower.
    if walked.spots.size > 3 * floor_count + 30 { return none }
  }

  walked
}

fn Walk.add(edit self, stop: Int, move: Move, next: Millimeters?) {
  time = @spots[@here()].time + move.interval
  @chart.add(@here(), move)
  latest = @spots.size
  height = @chart.height(latest)
  missed = if next is some(rise) { missed_spot(@spots, height, rise) } else { none }
  if is_cramped(@spots, height) { @cramped.push(stop) }
  @spots.push(Spot { height, first: stop, last: stop, time })
  if missed is some(spot) and @doubt(spot, latest) <= spot_radius {
    @missed.push(stop)
    @join(spot, latest)
  }

  while @twins() is some((kept, other)) { @join(kept, other) }
}

fn Walk.here(self) -> Int {
  @spots.find_max_by(spot => spot.last) else panic("there's always a spot")
}

// Returns how far the temperature may have put off the distance between two spots.
fn Walk.doubt(self, one: Int, other: Int) -> Millimeters {
  if (@spots[one].time - @spots[other].time).abs() < hour_length {
    0
  } else {
    @chart.doubt(one, other)
  }
}

// Returns two spots that are too close to be two landings, whatever the temperature did between
// their visits. The busier is first.
fn Walk.twins(self) -> (Int, Int)? {
  var order = List.filled_by(@spots.size, at => (@spots[at].height, at))
  order.sort_by_int(((height, _)) => height)

  var best: (Int, Int)? = none, least = max_error
  for rank, (height, one) in order {
    for (higher, other) in order[rank + 1..] {
      if higher - height > spot_radius { break }

      widest = higher - height + @doubt(one, other)
      if widest < least { (best, least) = ((min(one, other), max(one, other)), widest) }
    }
  }

  (older, newer) = try best
  if @spots[newer].visits > @spots[older].visits { (newer, older) } else { (older, newer) }
}

fn Walk.join(edit self, kept: Int, other: Int) {
  (spot, twin) = (@spots[kept], @spots[other])
  @spots[kept] = Spot {
    height: spot.height,
    first: min(spot.first, twin.first),
    last: max(spot.last, twin.last),
    time: max(spot.time, twin.time),
    visits: spot.visits + twin.visits,
    misses: spot.misses + twin.misses + (spot.height - twin.height).abs(),
  }

  _ = @spots.remove(other)
  @chart.join(kept, other)
  for at in 0..@spots.size { @spots[at].height = @chart.height(at) }
}

// One badly measured move would shift all the later stops, and show a second set of landings. So a
// stop that's level with no spot belongs to one beside it, if the next move then ends somewhere
// busier. The further off that spot is, the more it takes.
fn missed_spot(spots: [Spot], height: Millimeters, next: Millimeters) -> Int? {
  if visits_at(spots, height) > 0 { return none }

  onward = visits_at(spots, height + next)
  odds = spots.map(spot => {
    miss = (spot.height - height).abs()
    if miss >= min_storey { return 0 }

    visits = visits_at(spots, spot.height + next)
    is_lobby =
      spot.visits >= min_visits and spots.count(other => 2 * other.visits > spot.visits) == 1
    is_better = miss <= spot_radius
      or (miss <= max_error and visits > onward)
      or (onward == 0 and (visits > 0 or is_lobby))
    if is_better { spot.visits * (visits + 1) * min_storey.pow(3) / miss.pow(3) } else { 0 }
  })

  best = try odds.find_max_by(each => each)
  if odds[best] > 0 { best } else { none }
}

fn is_cramped(spots: [Spot], height: Millimeters) -> Bool {
  near = spots.filter(spot => (spot.height - height).abs() <= max_cramped)
  near.max_by(spot => spot.visits) is some(spot) and (spot.height - height).abs() > min_cramped
}

fn visits_at(spots: [Spot], height: Millimeters) -> Int {
  spots.sum(spot => if (spot.height - height).abs() <= level_radius { spot.visits } else { 0 })
}

// Returns the spots that the car came back to, from the bottom up, without any that's too close to
// a busier one.
fn likely_landings(spots: [Spot]) -> List<Spot> {
  var landings = List<Spot>()
  for spot in spots.sorted_by(spot => -spot.visits) {
    has_room = landings.all(other => (other.height - spot.height).abs() >= min_storey)
    if spot.visits > 1 and has_room { landings.push(spot) }
  }

  landings.sorted_by(spot => spot.height)
}
