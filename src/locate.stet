// Works out where in a known shaft a run of moves took place, by trying every starting height at
// every plausible air temperature.

import ./scale { Scale, scaled, unit_scale }
import ./shaft { Shaft, Stop, max_error }
import ./spans { Millimeters }

const percent = unit_scale / 100

// The most that the scale can have changed while the car was lost, in percent.
const max_scale_change = 8

const start_step = 250

// Fewer moves than this can't tell a stop between floors from a change of temperature.
pub const min_moves = 8

// A trial gets a strike for each stop between floors, and more for one outside the shaft. The best
// has to beat any that ends elsewhere by `min_lead` strikes.
const out_of_shaft_strikes = 2
const min_lead = 2

// A trial is let off some strikes if it begins this close to where the car was thought to be.
// That's too few for a wrong belief to win by them.
const hint_radius = 1000
const hint_strikes = 2

// Among trials that agree on the end, the closest fit wins. A stop away from any floor costs this
// much, and one that's within tolerance costs less. A bad measurement costs 1 for each millimeter.
const misfit_cost = 1000
const cost_per_percent = 50

// The move that led to the first stop, from a landing that the car was sure of.
pub data Hint { from: Millimeters, rise: Millimeters }

// `stops` has where the car began, and then where each move ended.
pub data Route { scale: Scale, stops: List<Stop> }

// More moves may settle what's `undecided`. With `no_fit`, either the moves or the shaft are wrong.
pub type Outcome = found(Route) | undecided | no_fit

data Trial {
  scale: Scale,
  start: Stop,
  end: Stop,
  misfits: Int = 0,
  strikes: Int = 0,
  cost: Int = 0,
}

// Finds the route, if one fits the moves clearly better than any that ends somewhere else.
pub fn locate(shaft: Shaft, scale: Scale, rises: [Millimeters], hint: Hint?) -> Outcome {
  if rises.size < min_moves { return :undecided }

  trials = run_trials(shaft, scale, rises, hint)
  if trials.all(trial => trial.misfits > max_misfits(rises)) { return :no_fit }

  leader = trials.min_by(trial => trial.strikes) else panic("some trial fits")
  end = leader.end.place
  has_rival =
    trials.any(other => other.end.place != end and other.strikes < leader.strikes + min_lead)
  if has_rival or end is not :floor(_) { return :undecided }

  // Strikes have no say here, since the hint would side with a badly measured move.
  agreeing = trials.filter(trial => trial.end.place == end)
  best = agreeing.min_by(trial => trial.cost) else panic("the leader agrees with itself")
  if best.misfits > max_misfits(rises) { return :undecided }

  var stops: List<Stop> = [best.start]
  for at in 0..rises.size {
    stops.push(follow_move(shaft, best.scale, stops[at], rises[at..]))
  }

  :found(Route { scale: best.scale, stops })
}

fn run_trials(shaft: Shaft, scale: Scale, rises: [Millimeters], hint: Hint?) -> List<Trial> {
  var trials = List<Trial>()
  top = shaft.landings[shaft.landings.size - 1].height
  for change in -max_scale_change..=max_scale_change {
    for start in 0..=top by start_step {
      var trial = run_trial(shaft, scale + change * percent, start, rises) else continue
      trial.cost += change.abs() * cost_per_percent
      if hint is some(known) { trial.weigh(known) }
      trials.push(trial)
    }
  }

  trials
}

// With more stops than this away from a floor, it's the route that's at fault and not the elevator.
fn max_misfits(rises: [Millimeters]) -> Int { 1 + rises.size / 8 }

// Follows the moves from `start`. Returns none as soon as they fit too badly even for a rival.
fn run_trial(shaft: Shaft, scale: Scale, start: Millimeters, rises: [Millimeters]) -> Trial? {
  first = shaft.stop_after(start, 0)
  var trial = Trial { scale, start: first, end: first }
  trial.reach(first)
  for at in 0..rises.size {
    trial.reach(follow_move(shaft, scale, trial.end, rises[at..]))
    if trial.misfits > max_misfits(rises) + min_lead + hint_strikes { return none }
  }

  trial
}

// Returns where the first of `rises` ends.
fn follow_move(shaft: Shaft, scale: Scale, from: Stop, rises: [Millimeters]) -> Stop {
  rise = scaled(rises[0], scale)
  next = rises.get(1) else return shaft.stop_after(from.height, rise)
  shaft.stop_in_hindsight(from.height, rise, scaled(next, scale))
}

fn Trial.reach(edit self, stop: Stop) {
  @end = stop
  if stop.miss.abs() <= stop.tolerance {
    @cost += misfit_cost * stop.miss.pow(2) / stop.tolerance.pow(2)
  } else {
    @cost += if stop.place is :floor(_) { stop.miss.abs() } else { misfit_cost }
    @misfits += 1
    @strikes += if stop.place is :unplaced { out_of_shaft_strikes } else { 1 }
  }
}

fn Trial.weigh(edit self, hint: Hint) {
  error = (hint.from + scaled(hint.rise, @scale) - @start.height).abs()
  @cost += min(error, max_error)
  if error <= hint_radius { @strikes -= hint_strikes }
}
