// Decides when a standing car has stood for too long.

import ./calendar { hour_length }
import ./readings { Time }

// If uses came at random, a working car would miss this many in a row once in 160,000 times.
const max_missed_uses = 12
const patience = max_missed_uses * hour_length

// No hour makes it usual to stand between floors for this long.
pub const max_stranding = 120_000

// Nor does any habit make it usual to stand for a whole day.
pub const max_standing = 24 * hour_length

// `missed` is the number of uses that were expected since `since`, times the length of an hour.
// `unknown` is the time since then that went in short breaks, which the car was followed through.
pub data Stillness { since: Time, missed: Int = 0, unknown: Int = 0 }

pub spec fn Stillness.is_suspect(self) -> Bool { @missed >= patience }

// Watches the car stand from `from` to `until`, in an hour that usually has `usual_uses`. Returns
// the time from which that's suspect, which is `until` if none of it is.
pub fn Stillness.watch(
  edit self,
  from: Time,
  until: Time,
  usual_uses: Int,
  is_stranded: Bool,
  has_seen_trip: Bool = false,
) -> Time {
  require from <= until
  claim from <= result <= until

  // Two minutes between floors are suspect, and so are 24 hours anywhere once a trip has been seen.
  // At a landing it takes those or 12 missed uses, so never a quiet night.
  spec day_ends = (old @since) + (old @unknown) + 86_400_000
  claim if is_stranded { result <= max(from, @since + 120_000) }
  claim if has_seen_trip { result <= max(from, day_ends) }
  claim if result < until and not is_stranded {
    old @missed + usual_uses * (result - from) >= 12 * 3_600_000
      or (has_seen_trip and result >= day_ends)
  }

  if @missed >= patience { return from }

  var onset = until
  if usual_uses > 0 {
    onset = min(onset, from + (patience - @missed).ceil_div(usual_uses))
  }

  if is_stranded { onset = min(onset, max(from, @since + max_stranding)) }
  if has_seen_trip {
    onset = min(onset, max(from, @since + @unknown + max_standing))
  }

  @missed = if onset < until { patience } else { @missed + usual_uses * (until - from) }
  onset
}
