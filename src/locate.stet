// Works out where in a known shaft a run of moves took place, by trying every starting height at
// every plausible air temperature.

part older/hint

import bytes { Bytes }
import ./entries { Place }
import ./scale { Scale, doubt_after, drift_in, max_blur, max_drift, scaled, unit_scale }
import ./shaft { Shaft, Stop, max_error, min_storey }
import ./spans { Millimeters }
import ./stays { Stay, Trail }
import ./visits { Move, Visit, judge_stay }

const percent = unit_scale / 100

// The most that the scale can have changed while the car was lost, in percent.
const max_scale_change = 8

const start_step = 250

// As time passes, the scale may drift by steps of this size.
const drift_step = percent / 4
const drift_cost = 50

// Fewer moves than this can't tell a stop between floors from a change of temperature.
pub const min_moves = 8

// A trial gets a strike for each stop between floors, and more for one outside the shaft. The best
// has to beat any that ends elsewhere by `min_lead` strikes.
const out_of_shaft_strikes = 2
const min_lead = 2

// A trial is let off some strikes if it begins this close to where the car was thought to be.
// That's too few for a wrong belief to win by them.
const hint_radius = 1000
const hint_strikes = 2

// Among trials that agree on the end, the closest fit wins. A stop away from any floor costs this
// much, and one that's within tolerance costs less. A bad measurement costs 1 for each millimeter.
const misfit_cost = 1000
const cost_per_percent = 50

// That a jammed car was moved unseen is likelier than that it jammed again at its next stop, or
// that the scale drifted away and back.
const rescue_cost = 500

// The best has to cost this much less than any that differs on whether the first stop was a jam,
// or on a late stop's floor.
const min_cost_lead = 500

// The move that led to the first stop, from a landing that the car was sure of.
pub data Hint {
  from: Millimeters,
  move: Move,
  trail: Trail = Trail {},

  // How far the scale may have drifted by then.
  doubt: Scale = 0,
}

// Returns where the move ends by its own measurement.
pub fn Hint.stop(self, shaft: Shaft, scale: Scale) -> Stop { @move.stop(shaft, scale, @from) }

// Returns the height that it was measured to end at, whether or not there's a landing near.
pub fn Hint.height(self, scale: Scale) -> Millimeters { @from + scaled(@move.rise, scale) }

// Returns how far off the temperature may have put that.
pub fn Hint.blur(self) -> Millimeters { @move.blur(@doubt) }

fn Hint.could_be_drift(self, shaft: Shaft, scale: Scale) -> Bool {
  stop = @stop(shaft, scale)
  stop.miss.abs() <= @blur() + stop.tolerance / 2
}

// `stops` has where the car began, and then where each move ended. `doubt` is how far off the final
// scale may be.
pub data Route { scale: Scale, doubt: Scale, stops: List<Stop>, trail: Trail }

// More moves may settle what's `undecided`. With `no_fit`, either the moves or the shaft are wrong.
pub type Outcome = found(Route) | undecided | no_fit

// A guess that the car set off on the move `at` from the height `exit`, and at this scale.
data Guess { at: Int, exit: Millimeters, scale: Scale }

data Trial {
  scale: Scale,
  start: Visit,
  end: Visit,
  guesses: List<Guess>,
  misfits: Int = 0,
  strikes: Int = 0,
  cost: Int = 0,
  last_jam: Place? = none,

  // It takes more of a change of temperature than a day's swing.
  is_sudden: Bool = false,
}

// Finds the route, if one fits the moves clearly better than any that ends somewhere else.
pub fn locate(shaft: Shaft, scale: Scale, moves: [Move], hint: Hint?) -> Outcome {
  if moves.size < min_moves { return :undecided }

  trials = run_trials(shaft, scale, moves, hint)
  if trials.all(trial => trial.misfits > max_misfits(moves)) { return :no_fit }

  leader = trials.min_by(trial => trial.strikes) else panic("some trial fits")
  end = leader.end.stop.place
  has_rival =
    trials.any(other => other.end.stop.place != end and other.strikes < leader.strikes + min_lead)
  if has_rival or end is not :floor(_) { return :undecided }

  // Strikes have no say here, since the hint would side with a badly measured move.
  agreeing = trials.filter(trial => trial.end.stop.place == end)
  best = agreeing.min_by(trial => trial.cost) else panic("the leader agrees with itself")
  if best.misfits > max_misfits(moves) { return :undecided }

  is_jam_in_doubt = agreeing.any(
    other => (other.scale - best.scale).abs() >= percent
      and other.start.is_jam() != best.start.is_jam()
      and other.start.stop.place != best.start.stop.place
      and other.cost < best.cost + min_cost_lead
  )
  if is_jam_in_doubt { return :undecided }

  // After a quiet spell, a long ride may fit two floors until more rides show the temperature.
  drift = min((hint?.doubt else 0) + moves.sum(move => drift_in(move.interval)), max_drift)
  is_floor_in_doubt = agreeing.any(other => {
    change = (other.scale - best.scale).abs()
    other.cost < best.cost + min_cost_lead
      and change <= 2 * drift
      and moves.last_items(min_moves).any(move => move.blur(change) >= min_storey)
  })

  if is_floor_in_doubt { return :undecided }

  :found(best.route(shaft, moves))
}

// Whether a stop was between floors.
pub type Verdict = yes | perhaps | no

// Judges where the car began, and then where each move ended, by all the routes that fit the moves.
// Those needn't agree on the floors. Returns none if no route fits.
pub fn find_gaps(
  shaft: Shaft,
  scale: Scale,
  moves: [Move],
  hint: Hint?,
  is_sketch: Bool,
) -> List<Verdict>? {
  if shaft.landings.any(landing => stays_level(shaft, scale, landing.height, moves)) {
    return List.filled(moves.size + 1, Verdict.no)
  }

  trials = run_trials(shaft, scale, moves, hint)
  best = try trials.min_by(trial => trial.cost)

  // However few the moves are, they may include two jams. But a sketch of the shaft may be wrong,
  // so it has to fit every stop but one.
  if best.misfits > if is_sketch { 1 } else { max_misfits(moves) + 1 } { return none }

  // A route that's behind by a whole stop away from a floor has no say.
  rivals = trials.filter(trial => trial.cost < best.cost + misfit_cost).map(trial => Rival {
    stops: trial.route(shaft, moves).stops,
    is_close: trial.cost < best.cost + min_cost_lead,
  })

  List.filled_by(moves.size + 1, at => {
    if not rivals.any(rival => rival.is_between(at)) { return Verdict.no }

    is_sure = rivals.any(rival => rival.is_close and rival.is_between(at))
      and not rivals.any(rival => rival.is_close and rival.could_be_at_floor(at, moves))
    if is_sure { :yes } else { :perhaps }
  })
}

// A route that fits the moves. If it `is_close`, it fits about as well as the best one.
data Rival { stops: List<Stop>, is_close: Bool }

fn Rival.is_between(self, at: Int) -> Bool { @stops[at].place is :between(_) }

fn Rival.could_be_at_floor(self, at: Int, moves: [Move]) -> Bool {
  @stops[at].place is :floor(_)
    or (moves.get(at - 1) is some(move) and move.could_be_weather(@stops[at].miss))
}

// Returns true if each of the moves ends at a floor, when the first begins at the height `start`.
fn stays_level(shaft: Shaft, scale: Scale, start: Millimeters, moves: [Move]) -> Bool {
  var from = start
  for move in moves {
    stop = move.stop(shaft, scale, from)
    if stop.place is not :floor(_) { return false }
    from = stop.height
  }

  true
}

// Returns true if another survey may only show this shaft, with jams as some of its `doubtful`
// floors.
pub fn could_be_jams(shaft: Shaft, scale: Scale, other: Shaft, doubtful: [Int]) -> Bool {
  for change in changes(percent, max_scale_change * percent) {
    for start in 0..=shaft.top() by start_step {
      if fits_with_jams(shaft, scale + change, start, other, doubtful) { return true }
    }
  }

  false
}

// The same, at one scale, and with the other's lowest landing at the height `start`.
fn fits_with_jams(
  shaft: Shaft,
  scale: Scale,
  start: Millimeters,
  other: Shaft,
  doubtful: [Int],
) -> Bool {
  var from = start, below = 0, has_jam = false
  for landing in other.landings {
    stop = shaft.stop_after(from, scaled(landing.height - below, scale))
    match stop.place {
      :floor(_) => {}
      :between(_) if doubtful.has(landing.floor) => has_jam = true
      else => return false
    }

    (from, below) = (stop.height, landing.height)
  }

  has_jam
}

// Tries the likeliest temperatures first, so that trials at the others can be dropped early.
fn run_trials(shaft: Shaft, scale: Scale, moves: [Move], hint: Hint?) -> List<Trial> {
  // In a low shaft, no drift is enough to matter.
  is_tall = scaled(shaft.top(), max_drift) > max_blur
  steady = List.filled(moves.size, 0)
  drifting = if is_tall { drift_steps(moves, hint) } else { List.filled(moves.size, 0) }
  doubt = if is_tall { hint?.doubt else 0 } else { 0 }
  var gradual = changes(drift_step, doubt).flat_map(change => begin(shaft, scale, change, hint))

  // A jam is as likely as a sudden change of temperature, until later moves tell them apart.
  if hint is some(known) and not known.could_be_drift(shaft, scale) {
    for edit trial in gradual {
      if trial.start.is_jam() {
        (trial.cost, trial.strikes) = (trial.cost - misfit_cost, trial.strikes - 1)
      }
    }
  }

  var trials = follow(shaft, gradual, moves, drifting, none)

  // A sudden change has to last. If it could drift back, it would explain away any long jam.
  steps = if hint is none { drifting } else { steady }
  for change in changes(percent, max_scale_change * percent).filter(each => each.abs() > doubt) {
    fewest_strikes = trials.map(trial => trial.strikes).min()
    trials.append(follow(shaft, begin(shaft, scale, change, hint), moves, steps, fewest_strikes))
  }

  trials
}

// Returns how many steps the scale may drift before each move.
fn drift_steps(moves: [Move], hint: Hint?) -> List<Int> {
  var steps = List<Int>(), drift = 0
  for at, move in moves {
    drift += drift_in(move.interval)

    // With no hint, there's a trial at every percent already.
    if at == 0 and hint is none { drift = min(drift, percent / 2) }
    steps.push(drift / drift_step)
    drift %= drift_step
  }

  steps
}

// Returns the multiples of `step` up to `limit` each way, the smallest first.
fn changes(step: Scale, limit: Scale) -> List<Scale> {
  count = limit / step
  List.filled_by(2 * count + 1, at => (at - count) * step).sorted_by(each => each.abs())
}

fn begin(shaft: Shaft, scale: Scale, change: Scale, hint: Hint?) -> List<Trial> {
  var trials = starts(shaft, scale + change, hint)
  for edit trial in trials {
    trial.cost += change.abs() * cost_per_percent / percent
    trial.is_sudden = change.abs() > max_drift
    if hint is some(known) { trial.weigh(known) }
  }

  // A start that the hint doesn't back is only tried at each whole percent.
  if change % percent != 0 { trials.retain(trial => trial.strikes < 0) }
  trials
}

// With more stops than this away from a floor, it's the route that's at fault and not the elevator.
fn max_misfits(moves: [Move]) -> Int { 1 + moves.size / 8 }

// Follows the moves from each start, and drops those that fit too badly even for a rival.
fn follow(
  shaft: Shaft,
  take trials: List<Trial>,
  moves: [Move],
  steps: [Int],
  fewest_strikes: Int?,
) -> List<Trial> {
  for at in 0..moves.size {
    // Most starts have met at the landings after two moves, and so do most rescues.
    rescues = unseen_rescues(shaft, trials, at) + slips(shaft, trials, at)
    if at == 2 or not rescues.is_empty() { trials = without_repeats(trials + rescues) }

    for _ in 0..steps[at] { trials = with_drifts(trials, at) }

    for edit trial in trials {
      trial.reach(trial.end.after(shaft, trial.scale, moves[at..]))
    }

    margin = min_lead + hint_strikes
    trials.retain(trial => trial.misfits <= max_misfits(moves) + margin)
    if fewest_strikes is some(fewest) { trials.retain(trial => trial.strikes <= fewest + margin) }
  }

  trials
}

// Returns a trial for each place where the first stop could have been. A jam that the hint shows is
// the only one, since no later move can tell against it.
fn starts(shaft: Shaft, scale: Scale, hint: Hint?) -> List<Trial> {
  if hint is some(known)
      and judge_stay(shaft, scale, known.from, known.move, known.trail) is some(visit)
      and visit.is_jam() {
    return [Trial(scale, Visit { ..visit, slack: known.move.weather })]
  }

  creep = hint?.move.creep() else 0
  List.filled_by(
    shaft.top() / start_step + 1,
    at => Trial(scale, Visit(shaft.stop_after(at * start_step, 0), Trail {}, creep)),
  )
}

// A jammed car may have been moved too slowly to be seen, so it may set off on the move `at` from
// either landing. In case its creep was misjudged, the likeliest jam is also left from where it
// was, and the one that began the search from every landing.
fn unseen_rescues(shaft: Shaft, trials: [Trial], at: Int) -> List<Trial> {
  jammed = trials.filter(trial => trial.end.is_jam())
  best = jammed.min_by(trial => (trial.strikes, trial.cost)) else return []
  var others: List<Millimeters> = [best.end.stop.height]
  if at == 0 { others.append(shaft.landings.map(landing => landing.height)) }
  var rescues = others.map(exit => best.rescued_to(exit, at, min_lead))

  for trial in jammed {
    :between(some(floors)) = trial.end.stop.place else panic("a jam is between floors")
    exits = [shaft.height_of(floors.below), shaft.height_of(floors.above)]
    strikes = if exits.has(trial.end.exit) { min_lead } else { 1 }
    for exit in exits { rescues.push(trial.rescued_to(exit, at, strikes)) }
  }

  rescues
}

// A car that seemed to creep from one landing to another may set off on the move `at` from either.
fn slips(shaft: Shaft, trials: [Trial], at: Int) -> List<Trial> {
  trials.filter_map(trial => {
    if trial.end.stop.place is not :floor(_) { return none }
    exit = try shaft.slip(trial.end.exit, scaled(trial.end.creep, trial.scale))
    trial.moved_to(exit, at)
  })
}

// Lets the scale of each leading trial go either way, and drops the trials that are far behind.
fn with_drifts(take trials: List<Trial>, at: Int) -> List<Trial> {
  fewest = trials.map(trial => trial.strikes).min() else return []
  trials.retain(trial => trial.strikes <= fewest + min_lead + hint_strikes)
  var drifted = List<Trial>()
  for trial in trials {
    lead = if trial.end.stop.place is :floor(_) or trial.end.is_jam() { min_lead } else { 1 }
    if trial.strikes > fewest + lead { continue }
    for step in [-drift_step, drift_step] { drifted.push(trial.drifted(step, at)) }
  }

  trials.append(drifted)
  without_repeats(trials)
}

// Drops each trial that goes on from the same height and scale as a better one.
fn without_repeats(take trials: List<Trial>) -> List<Trial> {
  trials.sort_by(trial => (trial.end.exit, trial.scale, trial.strikes, trial.cost))
  var kept = List<Trial>()
  for trial in take trials {
    is_repeat = kept.last() is some(last)
      and last.end.exit == trial.end.exit
      and last.scale == trial.scale
      and last.cost <= trial.cost
    if not is_repeat { kept.push(trial) }
  }

  kept
}

fn Trial.new(scale: Scale, start: Visit) -> Trial {
  var trial = Trial {
    scale,
    start,
    end: start,
    guesses: [Guess { at: 0, exit: start.exit, scale }],
  }

  trial.reach(start)
  trial
}

fn Trial.moved_to(take self, exit: Millimeters, at: Int) -> Trial {
  @end.exit = exit
  @guesses.push(Guess { at, exit, scale: @scale })
  self
}

fn Trial.rescued_to(take self, exit: Millimeters, at: Int, strikes: Int) -> Trial {
  @strikes += strikes
  @cost += rescue_cost
  @moved_to(exit, at)
}

fn Trial.drifted(take self, step: Scale, at: Int) -> Trial {
  @scale += step
  @guesses.push(Guess { at, exit: @end.exit, scale: @scale })
  @cost += drift_cost
  self
}

fn Trial.route(self, shaft: Shaft, moves: [Move]) -> Route {
  var visit = @start, stops: List<Stop> = [@start.stop], scale = @scale, doubt = max_drift
  for at, move in moves {
    if @guesses.last_where(guess => guess.at == at) is some(guess) {
      (visit.exit, scale) = (guess.exit, guess.scale)
    }

    visit = visit.after(shaft, scale, moves[at..])
    stops.push(visit.stop)
    doubt = doubt_after(min(doubt + drift_in(move.interval), max_drift), move.rise)
  }

  Route { scale, doubt, stops, trail: visit.trail }
}

fn Trial.reach(edit self, visit: Visit) {
  @end = visit
  is_relapse = visit.is_jam() and @last_jam == visit.stop.place
  if visit.jam is some(jam) {
    @cost += jam.error
    @last_jam = visit.stop.place

    // A creep that ends at a landing fits the shaft as well as a ride that does.
    if jam.is_seen_freed { return }
  }

  stop = visit.stop
  if stop.miss.abs() <= stop.tolerance {
    @cost += misfit_cost * stop.miss.pow(2) / stop.tolerance.pow(2)
  } else {
    @cost += if stop.place is :floor(_) { stop.miss.abs() } else { misfit_cost }

    // A fault that has stopped the car in this storey is likely to do it again. But with a sudden
    // change of temperature too, that could make a wrong survey fit.
    if is_relapse and not @is_sudden { return }

    @misfits += 1
    @strikes += if stop.place is :unplaced { out_of_shaft_strikes } else { 1 }
  }
}

fn Trial.weigh(edit self, hint: Hint) {
  error = (hint.height(@scale) - @start.stop.height).abs()

  // If the weather in a break had a cost, a wrong temperature could win by explaining it.
  @cost += (error - hint.move.weather).clamp(0, max_error)
  if error <= hint_radius { @strikes -= hint_strikes }
}
