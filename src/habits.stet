// Learns how busy the elevator usually is in each hour, on weekdays and on weekends.

import bytes { Bytes }
import ./calendar { Hour, hour_length }
import ./readings { Time }

// One errand takes several trips, so those within this time of the first count as one use.
const use_length = 120_000

// An hour teaches nothing unless the car was seen, and not under suspicion, for this much of it.
const min_watched = hour_length * 3 / 4

// An hour's habit is judged from the latest days on which it was watched.
const min_days = 2
const max_days = 8

pub type Habits {
  // For each weekday hour and then each weekend hour, the number of uses on each of those days.
  history: List<List<Int>> = List.filled(48, List<Int>()),

  // The hour so far.
  uses: Int = 0,
  watched: Int = 0,
  pub readonly last_use: Time? = none,
} where history.size == 48

pub Habits is Bytes

pub fn Habits.new() -> Habits { Habits {} }

pub fn Habits.add_trip(edit self, departed: Time) {
  if @last_use is some(last) and departed - last < use_length { return }
  @last_use = departed
  @uses += 1
}

pub fn Habits.add_watched(edit self, duration: Int) { @watched += duration }

pub fn Habits.end_hour(edit self, hour: Hour) {
  if @watched >= min_watched {
    edit days = @history[slot_of(hour)]
    if days.size >= max_days { _ = days.remove(0) }
    days.push(@uses)
  }

  (@uses, @watched) = (0, 0)
}

// Returns how many uses this hour usually has, or 0 if that isn't known yet. It's the lower median,
// so that neither a party nor a busy Saturday makes the next quiet day look like a breakdown.
pub fn Habits.usual_uses(self, hour: Hour) -> Int {
  days = @history[slot_of(hour)].sorted()
  if days.size < min_days { 0 } else { days[(days.size - 1) / 2] }
}

fn slot_of(hour: Hour) -> Int {
  hour.number + if hour.is_weekend() { 24 } else { 0 }
}
