// The heights of the spots where a car has stopped, from rides that were measured at different
// temperatures. It's a Kalman filter: a return to a spot shows how far the scale has drifted, and
// that corrects each height that was measured meanwhile.

import ./calendar { hour_length }
import ./spans { Millimeters }
import ./visits { Move }

// The standard deviation of the scale's change in an hour. It builds up for a day.
const hourly_wander = 0.003

// Chance doesn't put a height off by this many standard deviations.
const max_deviations = 3.0

// A smaller miss is never taken for a bad measurement.
const min_bad_miss = 1000.0

// The noise is averaged over about this many stops, and no barometer has less than `min_noise`.
const noise_stops = 32.0
const min_noise = 50.0

pub type Chart {
  // The scale, and then the height of each spot. `covariances` is in the same order.
  means: List<F64> = [1.0, 0.0],
  covariances: List<List<F64>> = [[0.0, 0.0], [0.0, 0.0]],

  // The standard deviation of a rise, in millimeters.
  noise: F64 = 70.0,
}

// Returns a chart with one spot.
pub fn Chart.new() -> Chart { Chart {} }

// Returns a spot's height, as it would measure at the latest temperature.
pub fn Chart.height(self, spot: Int) -> Millimeters { rounded(@means[spot + 1] / @means[0]) }

// Returns how far off the distance between two spots may be, beyond the noise of a ride to each.
pub fn Chart.doubt(self, one: Int, other: Int) -> Millimeters {
  excess = max(0.0, @variance(one + 1, other + 1) - 2.0 * @noise.powi(2))
  rounded(max_deviations * excess.sqrt())
}

// Adds a spot, where this move from the spot `from` ends.
pub fn Chart.add(edit self, from: Int, move: Move) {
  // The first move sets the scale.
  if @means.size > 2 {
    @covariances[0][0] += hourly_wander.powi(2) * min(F64(move.interval) / F64(hour_length), 24.0)
  }

  rise = F64(move.rise)
  var added = @covariances.map(row => row[from + 1] + rise * row[0])
  for at, covariance in added { @covariances[at].push(covariance) }

  noise = @noise + F64(move.weather) / (2.0 * max_deviations)
  added.push(added[from + 1] + rise * added[0] + noise.powi(2))
  @covariances.push(added)
  @means.push(@means[from + 1] + rise * @means[0])
}

// Learns that two spots are one, and removes `other`.
pub fn Chart.join(edit self, kept: Int, other: Int) {
  (a, b) = (kept + 1, other + 1)
  miss = @means[a] - @means[b]
  @noise += (max(miss.abs(), min_noise) - @noise) / noise_stops

  // A large miss teaches less, and a bad measurement nothing.
  variance = @variance(a, b)
  is_bad = miss.abs() > max(min_bad_miss, max_deviations * variance.sqrt())
  links = @covariances.map(row => row[a] - row[b])
  for at, link in links {
    gain = if is_bad { 0.0 } else { link / max(variance, miss.powi(2) / 4.0) }
    @means[at] -= gain * miss
    edit row = @covariances[at]
    for column, each in links { row[column] -= gain * each }
    _ = row.remove(b)
  }

  _ = @covariances.remove(b)
  _ = @means.remove(b)
}

// Returns the variance of the difference between two of the means.
fn Chart.variance(self, a: Int, b: Int) -> F64 {
  @covariances[a][a] + @covariances[b][b] - 2.0 * @covariances[a][b]
}

fn rounded(length: F64) -> Millimeters { length.round().to_int() else panic("a length is finite") }
