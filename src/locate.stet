// Works out where in a known shaft a run of moves took place, by trying every starting height at
// every plausible air temperature.

import ./shaft { Shaft, Stop }
import ./spans { Millimeters }

// What to multiply a measured rise by, in 100,000ths. Warm air is thin, so the same ride measures
// 1% shorter for every 3 °C that the shaft has warmed since it was surveyed.
pub type Scale = Int

pub const unit_scale = 100_000
const percent = unit_scale / 100

// The most that the scale can have changed while the car was lost, in percent.
const max_scale_change = 8

const start_step = 250

// Fewer moves than this can't tell a stop between floors from a change of temperature.
pub const min_moves = 8

// What counts against a trial. A stop at a floor costs less than `off_floor_cost`, by how well it
// fits. The best trial has to beat any that ends elsewhere by `min_lead`.
const off_floor_cost = 1000
const out_of_shaft_cost = 2000
const cost_per_percent = 50
const min_lead = 1500

// A trial gets a head start if it begins this close to where the car was thought to be. That's
// small enough for a wrong belief not to win by it.
const hint_radius = 1000
const hint_bonus = 2000

// The move that led to the first stop, from a landing that the car was sure of.
pub data Hint { from: Millimeters, rise: Millimeters }

// `stops` has where the car began, and then where each move ended.
pub data Route { scale: Scale, stops: List<Stop> }

data Trial { scale: Scale, start: Millimeters, end: Stop, cost: Int, misfits: Int }

pub fn scaled(rise: Millimeters, scale: Scale) -> Millimeters { rise * scale / unit_scale }

// Returns the route, if one fits the moves clearly better than any that ends somewhere else.
pub fn locate(shaft: Shaft, scale: Scale, rises: [Millimeters], hint: Hint?) -> Route? {
  if rises.size < min_moves { return none }

  var trials = List<Trial>()
  top = shaft.landings[shaft.landings.size - 1].height
  for change in -max_scale_change..=max_scale_change {
    for start in 0..=top by start_step {
      var trial = run_trial(shaft, scale + change * percent, start, rises) else continue
      trial.cost += change.abs() * cost_per_percent
      if hint is some(known) and trial.follows(known) { trial.cost -= hint_bonus }
      trials.push(trial)
    }
  }

  best = try trials.min_by(trial => trial.cost)
  has_rival =
    trials.any(other => other.end.place != best.end.place and other.cost < best.cost + min_lead)
  if has_rival or best.end.place is not :floor(_) or best.misfits > max_misfits(rises) {
    return none
  }

  var stops: List<Stop> = [shaft.stop_after(best.start, 0)]
  for at, rise in rises {
    stops.push(shaft.stop_after(stops[at].height, scaled(rise, best.scale)))
  }

  Route { scale: best.scale, stops }
}

// With more stops than this away from a floor, it's the route that's at fault and not the elevator.
fn max_misfits(rises: [Millimeters]) -> Int { 1 + rises.size / 8 }

// Follows the moves from `start`. Returns none as soon as they fit too badly even for a rival.
fn run_trial(shaft: Shaft, scale: Scale, start: Millimeters, rises: [Millimeters]) -> Trial? {
  first = shaft.stop_after(start, 0)
  var trial = Trial { scale, start, end: first, cost: 0, misfits: 0 }
  trial.reach(first)
  for rise in rises {
    trial.reach(shaft.stop_after(trial.end.height, scaled(rise, scale)))
    if trial.misfits > max_misfits(rises) + 2 { return none }
  }

  trial
}

fn Trial.reach(edit self, stop: Stop) {
  @end = stop
  if stop.place is not :floor(_) { @misfits += 1 }
  @cost += match stop.place {
    :floor(_) => off_floor_cost * stop.miss.pow(2) / stop.tolerance.pow(2)
    :between(_) => off_floor_cost
    :unplaced => out_of_shaft_cost
  }
}

fn Trial.follows(self, hint: Hint) -> Bool {
  (hint.from + scaled(hint.rise, @scale) - @start).abs() <= hint_radius
}
