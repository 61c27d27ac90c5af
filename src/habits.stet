// Learns how busy the elevator usually is in each hour, on weekdays and on weekends.

import bytes { Bytes }
import ./calendar { Hour, hour_length }
import ./readings { Time }
import ./stillness { max_standing }

// One errand takes several trips, so those within this time of the first count as one use.
const use_length = 120_000

// An hour teaches nothing unless the car was seen, and not jammed, for this much of it.
const min_watched = hour_length * 3 / 4

// An hour's habit is judged from the latest days on which it was watched.
const min_days = 2
const max_days = 8

// That many weekend days reach back this far.
pub const memory = max_days / 2 * 7 * 24 * hour_length

pub type Habits {
  // For each weekday hour and then each weekend hour, the number of uses on each of those days.
  history: List<List<Int>> = List.filled(48, List<Int>()),

  // The hour so far.
  uses: Int = 0,
  watched: Int = 0,
  pub readonly last_use: Time? = none,

  // When the car's latest ride ended, or else when the diary began. An older save doesn't say.
  last_ride: Time = 0,

  // The slots of the hours since then that had no use. The next ride shows if they were just quiet.
  unused: List<Int> = [],
} where history.size == 48

pub Habits is Bytes

pub fn Habits.new(start: Time = 0) -> Habits { Habits { last_ride: start } }

// Ends a standstill with a ride, which needn't have been a trip. The hours that the car had stood
// for are learned as quiet, even if they were under suspicion, unless it had stood for over a day.
pub fn Habits.learn_quiet_hours(edit self, from: Time, until: Time) {
  unused = replace(edit @unused, [])
  if from - @last_ride <= max_standing {
    for slot in unused { @learn(slot, 0) }
  } else {
    @watched = 0
  }

  @last_ride = until
}

// Counts a trip toward this hour's uses, unless it's part of the last one.
pub fn Habits.count_use(edit self, departed: Time) {
  if @last_use is some(last) and departed - last < use_length { return }
  @last_use = departed
  @uses += 1
}

pub fn Habits.add_watched(edit self, duration: Int) { @watched += duration }

pub fn Habits.end_hour(edit self, hour: Hour) {
  if @watched >= min_watched {
    if @uses > 0 {
      @learn(slot_of(hour), @uses)
    } else if hour.until - @last_ride <= max_standing {
      @unused.push(slot_of(hour))
    }
  }

  (@uses, @watched) = (0, 0)
}

fn Habits.learn(edit self, slot: Int, uses: Int) {
  edit days = @history[slot]
  if days.size >= max_days { _ = days.remove(0) }
  days.push(uses)
}

// Moves the habits to a clock that's ahead of the one they were learned by. `shifts` has each time
// that it was ahead by while they were learned.
pub fn Habits.shift(edit self, shifts: [Int]) {
  @history = List.filled_by(48, slot => @shifted_days(slot, shifts))
  @unused.clear()  // Their slots are the old clock's.

  // The hour so far would no longer be an hour long.
  if shifts.any(shift => shift % hour_length != 0) { (@uses, @watched) = (0, 0) }
}

// Returns the days of the quietest old hour that a new one overlaps, so that it doesn't expect
// uses which never came then. An old hour on another date mixes weekdays with weekend days, and
// teaches nothing.
fn Habits.shifted_days(self, slot: Int, shifts: [Int]) -> List<Int> {
  require 0 <= slot < 48

  // The hour expects no more uses than the old clock did at any moment of it.
  claim every shift in shifts, elapsed in 0..3_600_000 {
    offset = (elapsed - shift).floor_div(3_600_000)
    result.is_empty()
      or (0 <= slot % 24 + offset < 24 and usual(result) <= usual(@history[slot + offset]))
  }

  number = slot % 24
  moves = shifts.flat_map(shift => [shift.floor_div(hour_length), shift.ceil_div(hour_length)])
  if moves.any(move => not 0 <= number - move < 24) { return [] }

  quietest = moves.min_by(move => usual(@history[slot - move])) else return []
  @history[slot - quietest]
}

// Returns how many uses this hour usually has, or 0 if that isn't known yet.
pub fn Habits.usual_uses(self, hour: Hour) -> Int { usual(@history[slot_of(hour)]) }

// It's the lower median, so that neither a party nor a busy Saturday makes the next quiet day look
// like a breakdown.
fn usual(days: [Int]) -> Int {
  if days.size < min_days { 0 } else { days.sorted()[(days.size - 1) / 2] }
}

fn slot_of(hour: Hour) -> Int {
  hour.number + if hour.is_weekend() { 24 } else { 0 }
}
