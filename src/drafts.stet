// Finds the sudden drafts in a ride. A car can't jump, so a jump in its measured height is the air.

import ./spans { Millimeters }

// A smaller jump leaves a stop within reach of its landing.
const min_jump = 500

// Noise alone doesn't make a jump of this many times its usual step.
const jump_per_jitter = 9

// The sensors have to agree this well over some steps on each side of a jump. They don't after a
// stop that was too sharp to feel.
const context = 3
const max_disagreement = 250

// The felt speed is off after a brake that changes a step by more than this, or about 2 m/s².
const max_braking = 500

// The way from one frame to the next, by the barometer and by the accelerometer.
pub data Step { measured: Millimeters, felt: Millimeters }

// Returns how much of each step was a jump. `jitter` is the usual step of a standing car.
pub fn jumps(steps: [Step], jitter: Millimeters) -> List<Millimeters> {
  require not steps.is_empty()

  // The car stands before the first step and after the last, whatever speed is still felt.
  before = List.filled(context, Step { measured: 0, felt: 0 })
  after = List.filled(context, Step { measured: 0, felt: steps[steps.size - 1].felt })
  misses = unfelt(before + steps + after)
  least = max(min_jump, jump_per_jitter * jitter)

  // A jump inside a frame is shared by the two steps beside it.
  var is_jump = List.filled(misses.size, false)
  for at in context..misses.size - context - 1 {
    if (steps[at - context + 1].felt - steps[at - context].felt).abs() > max_braking { break }
    if stands_out(misses[..at], misses[at] + misses[at + 1], misses[at + 2..], least) {
      (is_jump[at], is_jump[at + 1]) = (true, true)
    }
  }

  // Half of the step next to a jump goes with it, which averages out some noise.
  List.filled_by(steps.size, step => {
    at = context + step
    if is_jump[at] { return misses[at] }
    if is_jump[at - 1] or is_jump[at + 1] { misses[at] / 2 } else { 0 }
  })
}

fn stands_out(
  before: [Millimeters],
  pair: Millimeters,
  after: [Millimeters],
  least: Millimeters,
) -> Bool {
  if pair.abs() <= least { return false }

  sides = [median(before.last_items(context)), median(after.first_items(context))]
  sides.all(side => side.abs() <= max_disagreement and (pair - 2 * side).abs() > least)
    and (before[before.size - 1] + after[0]).abs() < pair.abs() / 2
}

// Returns what the accelerometer doesn't account for in each step. Either way may be up for it.
fn unfelt(steps: [Step]) -> List<Millimeters> {
  upright = steps.map(step => step.measured - step.felt)
  inverted = steps.map(step => step.measured + step.felt)
  if upright.sum(miss => miss.abs()) <= inverted.sum(miss => miss.abs()) {
    upright
  } else {
    inverted
  }
}

pub fn median(values: [Int]) -> Int {
  require not values.is_empty()

  values.sorted()[values.size / 2]
}
