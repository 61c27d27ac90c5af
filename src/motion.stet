// Cuts a recording into spans of stillness, rides and unknown time.
//
// The accelerometer says when the car travels, and the barometer says how far. Pressure is only
// compared across one ride, so nothing that it does while the car stands makes a ride.

import bytes { Bytes }
import ./calendar { hour_length }
import ./drafts { Step, jumps, median }
import ./frames { Frame, Framer }
import ./readings { Sample, Time }
import ./rests {
  Baseline, is_push, is_rest, level_frames, max_gust, mean_acceleration, mean_pressure, min_push,
  pressure_change, pressure_changes, pressure_gain, rest_frames, rest_tolerance,
}
import ./rules { Lull, Stretch, is_recorded }
import ./scale { rise_between }
import ./shaft { min_storey }
import ./spans { Activity, Lapse, Millimeters, Reason, Span }
import ./stuck { Launch, is_unfelt_ride }

// A longer silence could hide the whole of a start, so it breaks the recording.
const max_silence = 1000

// A passenger's bounce stays under this speed, in mm/s, and any elevator passes it.
const min_speed = 250

// A shorter move is the car leveling itself at a landing.
const min_rise = 500

// If no brake was felt, it also mustn't change by more than this in any two frames.
const max_swing = 3500

// Once the brake has brought the car under this speed, this many calm frames are enough. Noise adds
// up in the measured speed, so the limit grows with each second of the ride.
const braked_speed = 150
const speed_drift = 10
const braked_frames = 4

// A two-speed elevator slows to 0.25 m/s, and creeps into its landing. Its brake then takes off
// more than this much less speed than its start gave it, and nearly always over twice as much.
const min_creep_speed = 65

// If the pressure changes by more than this from one frame to the next, it's a draft and no creep.
const max_creep_step = 6500

// Over a longer lapse, the weather could be mistaken for part of a floor.
const max_bridge = 120_000

// The weather may change the pressure by this many millipascals in an hour.
const max_weather = 300_000

// Each frame of a rest moves the jitter by this much, so that it settles on the median.
const jitter_step = 5

// No car takes this long to speed up and brake again.
const max_push = 15_000

// No ride lasts this long.
const max_unrest = 600_000

// What the sensors read in a standing car.
data Rest { gravity: Baseline, pressure: Baseline }

// A move that hasn't ended yet. Speeds are in mm/s, from the accelerometer alone.
data Run {
  gravity: Baseline,
  start_pressure: Int,
  speed: Int = 0,
  top_speed: Int = 0,

  // Where in the track the car would have stopped, if it hadn't seemed to creep on.
  slowed_at: Int? = none,
}

// The wait for a first rest, after a lapse that began at `start_pressure`.
data Wait { reason: Reason, start_pressure: Int?, had_ride: Bool = false }

type State = waiting(Wait) | resting(Rest) | running(Run)

pub type Detector {
  // The spans that have been returned cover the time up to here.
  pub readonly clock: Time,
  pub readonly last_reading: Time,
  state: State = :waiting(Wait { reason: :no_readings, start_pressure: none }),
  framer: Framer = Framer {},

  // The latest frames, up to `rest_frames` of them.
  recent: List<Frame> = [],

  // The frames of the latest move, after the `level_frames` before it. An older save lacks them.
  track: List<Frame>? = none,

  // The usual change of pressure from one frame to the next in a standing car, in millipascals.
  jitter: Int = 1000,

  // With a stuck barometer a cruise passes for a rest, so its start has to wait for its brake.
  launch: Launch? = none,
}

pub Detector is Bytes

// All that the detector remembers of the lull is calm, and its recent frames really are recent.
pub spec fn Detector.is_calm(self, lull: Lull) -> Bool {
  @framer.is_calm(lull, @last_reading)
    and (@framer.samples.is_empty() or @clock <= @last_reading)
    and every at, frame in @recent {
      frame.is_calm(lull, @last_reading)
        and @framer.samples.first() is some(first)
        and first.time - frame.from <= 1500 * (@recent.size - at)
    }
    and @recent.size <= rest_frames
    and match @track {
      some(frames) => every frame in frames { frame.is_calm(lull, @last_reading) }
      none => @state is not :running(_)
    }
}

// No reading so far can make the detector say that the car stood still at this moment.
pub spec fn Detector.is_blind_at(self, moment: Time) -> Bool {
  moment < @clock
    or moment > @last_reading
    or (@state is :waiting(_)
      and every frame in @recent { moment < frame.from }
      and every sample in @framer.samples { moment < sample.time })
}

// The recording was broken, and the car hasn't rested since.
spec fn Detector.is_in_break(self) -> Bool {
  @state is :waiting(wait) and wait.reason == :no_readings
}

// No rest that's still to be found can begin before this time.
spec fn Detector.resumes_from(self, time: Int) -> Bool {
  time <= @last_reading
    and every frame in @recent { time <= frame.from }
    and every sample in @framer.samples { time <= sample.time }
}

// The next span will be a break that covers the stretch.
pub spec fn Detector.owes_break_over(self, stretch: Stretch) -> Bool {
  @is_in_break() and @clock <= stretch.from < stretch.until and @resumes_from(stretch.until)
}

// The next span could be a break that's inside the stretch.
pub spec fn Detector.may_owe_break_in(self, stretch: Stretch) -> Bool {
  @is_in_break() and stretch.from <= @clock and not @resumes_from(stretch.until + 1)
}

pub fn Detector.new(start: Time) -> Detector {
  wait = Wait { reason: :unreadable, start_pressure: none }
  Detector { clock: start, last_reading: start - 1, state: :waiting(wait) }
}

// Returns the time of the latest reading, or the start if there hasn't been one.
pub fn Detector.heard_until(self) -> Time { max(@clock, @last_reading) }

// Returns the unknown time so far, if the car hasn't rested since a silence.
pub fn Detector.open_break(self) -> Span? {
  if @state is not :waiting(Wait { reason: :no_readings, .. }) { return none }

  lapse = Lapse { reason: :no_readings, shift: none }
  Span { from: @clock, until: @heard_until(), activity: :unknown(lapse) }
}

// Adds a sample, and returns the next span if that's now known.
pub fn Detector.add(edit self, sample: Sample) -> Span? {
  require sample.time > @last_reading, sample.time >= @clock
  claim @clock <= @last_reading and @last_reading == sample.time
  claim if result is some(span) { not span.is_instant_ride() }
  claim @clock == (result?.until else old @clock) and sample.time - @clock <= max_unrest
  claim every moment: Time {
    if (old self).is_blind_at(moment)
        and moment != sample.time
        and not is_recorded(moment, (old self).heard_until(), sample.time) {
      @is_blind_at(moment) and if result is some(span) { not span.is_still_at(moment) }
    }
  }

  spec gap = Stretch { from: (old self).heard_until(), until: sample.time }
  claim every silence: Stretch {
    if (old self).owes_break_over(silence) or (silence == gap and gap.is_silence()) {
      @owes_break_over(silence) or (result is some(span) and span.is_break_over(silence))
    }
  }

  claim every stretch: Stretch {
    if @may_owe_break_in(stretch) or (result is some(span) and span.is_break_in(stretch)) {
      (old self).may_owe_break_in(stretch)
        or (gap.is_silence() and stretch.holds(gap.from, gap.until))
    }
  }

  claim every lull: Lull {
    if (old self).is_calm(lull) and lull.allows(sample.time, sample.time, sample.acceleration) {
      @is_calm(lull) and if result is some(span) { not span.is_ride_in(lull.stretch) }
    }
  }

  interval = sample.time - @heard_until()
  if interval > max_silence { @start_waiting(:no_readings, @rest_pressure()) }
  @last_reading = sample.time

  if sample.time - @clock > max_unrest {
    span = @give_up(sample.time)
    _ = @framer.add(sample)
    return span
  }

  frame = try @framer.add(sample)
  if @recent.size >= rest_frames { _ = @recent.remove(0) }
  @recent.push(frame)

  match @state {
    :waiting(wait) => @settle(wait)
    :resting(rest) => @stand(rest, frame)
    :running(run) => @travel(run, frame, interval)
  }
}

// Returns the time up to `until` as unknown, and waits for the car to rest.
fn Detector.give_up(edit self, until: Time) -> Span {
  reason = if @state is :waiting(wait) { wait.reason } else { Reason.unreadable }
  @start_waiting(:unreadable, none)
  @advance(until, :unknown(Lapse { reason, shift: none }))
}

fn Detector.start_waiting(edit self, reason: Reason, start_pressure: Int?) {
  @state = :waiting(Wait { reason, start_pressure })
  @framer = Framer {}
  @recent.clear()
}

// Returns the pressure at the car's latest rest, if that's known.
pub fn Detector.rest_pressure(self) -> Int? {
  match @state {
    :waiting(wait) => wait.start_pressure
    :resting(_) => mean_pressure(@recent.last_items(level_frames))
    :running(run) => run.start_pressure
  }
}

fn Detector.advance(edit self, until: Time, activity: Activity) -> Span {
  require @clock <= until <= @last_reading

  span = Span { from: @clock, until, activity }
  @clock = until
  span
}

// Ends a lapse, once the car is seen to rest.
fn Detector.settle(edit self, wait: Wait) -> Span? {
  if not is_rest(@recent) { return none }

  until = @recent[0].from
  pressure = mean_pressure(@recent)
  var lapse = Lapse { reason: wait.reason, shift: none, had_ride: wait.had_ride }
  if wait.start_pressure is some(before) and until - @clock <= max_bridge {
    rise = rise_between(before, pressure)
    lapse.shift = if rise.abs() < min_rise { 0 } else { rise }
    lapse.weather = rise_between(before + max_weather * (until - @clock) / hour_length, before)
  }

  gravity = Baseline(mean_acceleration(@recent))
  @state = :resting(Rest { gravity, pressure: Baseline(pressure) })
  @advance(until, :unknown(lapse))
}

// Extends a rest by a frame, unless that's the start of a move.
fn Detector.stand(edit self, take rest: Rest, frame: Frame) -> Span? {
  if is_push(frame, rest.gravity) {
    before = @recent[..@recent.size - 1].last_items(level_frames)
    var run = Run { gravity: rest.gravity, start_pressure: mean_pressure(before) }
    run.feel(frame)
    @state = :running(run)
    @track = before + [frame]
    @recent = [frame]
    return @advance(frame.from, :still)
  }

  if (frame.pressure - rest.pressure.value()).abs() > max_gust {
    had_ride = is_unfelt_ride(@recent)
    @state = :waiting(Wait { reason: :unreadable, start_pressure: none, had_ride })
    @recent = [frame]
    return none
  }

  change = (frame.pressure - @recent[@recent.size - 2].pressure).abs()
  @jitter += jitter_step * (change - @jitter).sign()
  rest.gravity.follow(frame.acceleration)
  rest.pressure.follow(frame.pressure)
  @state = :resting(rest)
  @advance(frame.until, :still)
}

// Extends a move by a frame, and ends it if the car has stopped. `interval` is the time between
// the latest two readings.
fn Detector.travel(edit self, take run: Run, frame: Frame, interval: Int) -> Span? {
  run.feel(frame)
  @state = :running(run)
  if edit @track is some(track) { track.push(frame) }

  has_braked = run.has_braked(@recent, frame.until - @clock)
  slowed = @frames_since_slowing(run)
  may_have_stopped = has_braked or (slowed is some(frames) and frames.size >= rest_frames)
  if not may_have_stopped and not is_rest(@recent) { return none }

  // With a stuck barometer, only time tells a long push from a tilt.
  is_tilted = is_push(frame, run.gravity)
  if is_tilted and frame.until - @clock < max_push and @is_barometer_stuck() { return none }

  pace = @pace(run)
  if pace.rides_on(has_braked, @recent) { return none }
  if @creeps_on(run, has_braked, interval) {
    if has_braked {
      run.slowed_at = @track.map(track => track.size - braked_frames)
    }

    @state = :running(run)
    return none
  }

  if has_braked { @recent.remove_range(0, @recent.size - braked_frames) }

  // If the logger was knocked askew, gravity has a new reading from now on.
  gravity = if is_tilted { Baseline(mean_acceleration(@recent)) } else { run.gravity }

  // A creep ends with a brake. If none was felt, the car had stopped and it was the air that moved.
  resting = slowed else @recent
  pressure = mean_pressure(resting.first_items(level_frames))
  @state = :resting(Rest { gravity, pressure: Baseline(pressure) })

  rise = rise_between(run.start_pressure, pressure) - @draft_rise(run, resting.size)
  until = @recent[0].from
  if pace.is_ride(rise, until - @clock) and @was_felt(run) { return @advance(until, :ride(rise)) }

  was_unfelt = (pressure - run.start_pressure).abs() > max_gust
  was_unmeasured = pace.is_beyond_bounce() and @is_barometer_stuck()
  if not was_unfelt and not was_unmeasured { return @advance(until, :still) }

  had_ride = was_unmeasured and not is_tilted and @ends_felt_ride(run, pace, until)
  @advance(until, :unknown(Lapse { reason: :unreadable, shift: none, had_ride }))
}

// Returns true if the accelerometer alone shows that the car started, covered a storey and has now
// braked. A knock does only one of those.
fn Detector.ends_felt_ride(edit self, run: Run, pace: Pace, until: Time) -> Bool {
  launch = @launch.take()
  if 2 * pace.speed < pace.top_speed {
    return pace.top_speed * (until - @clock) / 1000 >= min_storey
  }

  if launch is some(start)
      and until - start.at <= max_bridge
      and 2 * (start.speed + run.speed).abs() < start.speed.abs() {
    return start.speed.abs() * (until - start.at) / 1000 >= min_storey
  }

  @launch = Launch { at: @clock, speed: run.speed }
  false
}

// Returns true if the car has only slowed, and both sensors show that it's still on its way. Noise
// in a long ride can hide such a speed, so this goes by the pushes alone.
fn Detector.creeps_on(self, run: Run, has_braked: Bool, interval: Int) -> Bool {
  frames = @track else return false
  var speed = 0, fastest = 0
  for at in level_frames - 1..frames.size {
    if is_near_push(frames, at, run.gravity) { speed += speed_gained(frames[at], run.gravity) }
    if speed.abs() > fastest.abs() { fastest = speed }
  }

  // With fewer than ten readings a second, more of a push can fall between them.
  (left, least) = (speed * fastest.sign(), min_creep_speed * max(interval, 100) / 100)
  if not least < left < 2 * min_speed <= fastest.abs() { return false }

  // The few frames after a brake are too noisy to insist on a creep that was plainly felt.
  calm = if has_braked { @recent.last_items(braked_frames) } else { @recent[..] }
  if pressure_changes(calm).any(change => change.abs() > max_creep_step) { return false }

  way = (mean_pressure(calm) - run.start_pressure).sign()
  way * pressure_gain(calm)
    > if has_braked and left > 2 * least { -rest_tolerance / 4 } else { rest_tolerance / 2 }
}

// Returns the frames since the car seemed to slow to a creep, unless its speed has changed in them.
fn Detector.frames_since_slowing(self, run: Run) -> List<Frame>? {
  frames = (try @track)[(try run.slowed_at)..]
  for at in 0..frames.size {
    gained = frames[at..].first_items(3).sum(frame => speed_gained(frame, run.gravity))
    if gained.abs() > 2 * min_creep_speed { return none }
  }

  frames
}

// Returns true if the pressure was just the same all through the move, and around it.
fn Detector.is_barometer_stuck(self) -> Bool {
  @track is some(frames) and frames.all(frame => frame.pressure == frames[0].pressure)
}

// Returns true if some push wore off, in the move or the rest after it. One that never does is only
// a new reading of gravity, from a logger that was tilted.
fn Detector.was_felt(self, run: Run) -> Bool {
  frames = (@track else return true).filter(frame => frame.from >= @clock)
  gravity = run.gravity.value()
  for at, frame in frames {
    for later in frames[at + 1..] {
      if is_peak(gravity, frame.acceleration, later.acceleration) { return true }
    }
  }

  false
}

fn is_peak(before: Int, peak: Int, after: Int) -> Bool {
  peak - max(before, after) > min_push or min(before, after) - peak > min_push
}

// The car's speed, without its sign, and the most that it has been in this move.
data Pace { speed: Int = 0, top_speed: Int = 0 }

// Returns the speeds more exactly than the run has them. This counts the edges of each push, and
// leaves out what noise could have added while the car coasted.
fn Detector.pace(self, run: Run) -> Pace {
  frames = @track else return Pace { speed: run.speed.abs(), top_speed: run.top_speed }
  var pace = Pace {}, speed = 0, coasted = 0
  for at in level_frames - 1..frames.size {
    frame = frames[at]
    speed += speed_gained(frame, run.gravity)
    if not is_near_push(frames, at, run.gravity) { coasted += frame.until - frame.from }

    pace.speed = speed.abs() - speed_drift * coasted / 1000
    pace.top_speed = max(pace.top_speed, pace.speed)
  }

  pace
}

// Returns true if both sensors agree that the car traveled. A bounce that happens during a gust
// is far too slow to explain the rise that the barometer shows.
fn Pace.is_ride(self, rise: Millimeters, duration: Int) -> Bool {
  reach = @top_speed * duration / 1000
  @top_speed >= min_speed and min_rise <= rise.abs() <= 2 * reach
}

// A bounce leaves the car with no speed, and never gives it much.
fn Pace.is_beyond_bounce(self) -> Bool { @speed >= min_speed or @top_speed >= 2 * min_speed }

// Returns true if these frames only seem to end the move. A slow ride shows little on either
// sensor, and a draft can cancel what a faster one does to the pressure.
fn Pace.rides_on(self, has_braked: Bool, frames: [Frame]) -> Bool {
  is_slow = min_speed <= @top_speed < 2 * min_speed
  if has_braked { return is_slow and @speed >= braked_speed }
  if is_slow and pressure_change(frames) > rest_tolerance / 2 { return true }

  changes = pressure_changes(frames)
  is_unbraked = 2 * @speed >= @top_speed
  has_swung = any at in 1..changes.size { (changes[at - 1] + changes[at]).abs() > max_swing }
  @speed >= min_speed
    and (median(changes).abs() > rest_tolerance / 2 or (is_unbraked and has_swung))
}

// Returns how much of the move's rise was sudden drafts. The car stood in its last `resting`
// frames.
fn Detector.draft_rise(self, run: Run, resting: Int) -> Millimeters {
  frames = @track else return 0
  var steps = List<Step>(), speed = 0
  for at in 1..frames.size {
    (before, after) = (frames[at - 1], frames[at])
    speed += speed_gained(before, run.gravity)
    steps.push(Step {
      measured: rise_between(before.pressure, after.pressure),
      felt: speed * (after.until - before.from) / 2000,
    })
  }

  // How far the drafts had shifted each frame.
  var shifts: List<Millimeters> = [0]
  jitter = rise_between(run.start_pressure + @jitter, run.start_pressure)
  for at, jump in jumps(steps, jitter) { shifts.push(shifts[at] + jump) }

  at_end = shifts.last_items(resting).first_items(level_frames)
  (at_end.sum() - shifts.first_items(level_frames).sum()) / level_frames
}

fn speed_gained(frame: Frame, gravity: Baseline) -> Int {
  (frame.acceleration + frame.trimmed_off - gravity.value()) * (frame.until - frame.from) / 1000
}

fn Run.feel(edit self, frame: Frame) {
  @speed += (frame.acceleration - @gravity.value()) * (frame.until - frame.from) / 1000
  @top_speed = max(@top_speed, @speed.abs())
}

// Returns true if a push has just canceled the car's speed. That finds a short stop even while the
// doors disturb the pressure.
fn Run.has_braked(self, frames: [Frame], duration: Int) -> Bool {
  // A bump mustn't end a slow cruise.
  limit = min(braked_speed + speed_drift * duration / 1000, max(braked_speed, @top_speed / 2))
  frames.size > braked_frames
    and is_push(frames[frames.size - braked_frames - 1], @gravity)
    and not frames.last_items(braked_frames).any(frame => is_push(frame, @gravity))
    and @speed.abs() < limit
}

fn is_near_push(frames: [Frame], at: Int, gravity: Baseline) -> Bool {
  frames[at - 1..].first_items(3).any(near => is_push(near, gravity))
}
