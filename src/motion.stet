// Cuts a recording into spans of stillness, rides and unknown time.
//
// The accelerometer says when the car travels, and the barometer says how far. Pressure is only
// compared across one ride, so nothing that it does while the car stands makes a ride.

import bytes { Bytes }
import ./calendar { hour_length }
import ./frames { Frame, Framer }
import ./readings { Sample, Time }
import ./rests {
  Baseline, is_push, is_rest, level_frames, max_gust, mean_acceleration, mean_pressure, rest_frames,
}
import ./rules { Lull, Stretch, is_recorded }
import ./runs { Halt, Run }
import ./scale { rise_between }
import ./spans { Activity, Lapse, Reason, Span }
import ./stuck { Launch, ends_felt_ride, is_unfelt_ride }
import ./track { Track, min_rise }

// A longer silence could hide the whole of a start, so it breaks the recording.
const max_silence = 1000

// Over a longer lapse, the weather could be mistaken for part of a floor.
const max_bridge = 120_000

// The weather may change the pressure by this many millipascals in an hour.
const max_weather = 300_000

// Each frame of a rest moves the jitter by this much, so that it settles on the median.
const jitter_step = 5

// No ride lasts this long.
const max_unrest = 600_000

// What the sensors read in a standing car.
data Rest { gravity: Baseline, pressure: Baseline }

// The wait for a first rest, after a lapse that began at `start_pressure`.
data Wait { reason: Reason, start_pressure: Int?, had_ride: Bool = false }

type State = waiting(Wait) | resting(Rest) | running(Run)

pub type Detector {
  // The spans that have been returned cover the time up to here.
  pub readonly clock: Time,
  pub readonly last_reading: Time,
  state: State = :waiting(Wait { reason: :no_readings, start_pressure: none }),
  framer: Framer = Framer {},

  // The latest frames, up to `rest_frames` of them.
  recent: List<Frame> = [],

  // The frames of the latest move's track. An older save lacks them until its next move.
  track: List<Frame>? = none,

  // The usual change of pressure from one frame to the next in a standing car, in millipascals.
  jitter: Int = 1000,

  // With a stuck barometer a cruise passes for a rest, so its start has to wait for its brake.
  launch: Launch? = none,
}

pub Detector is Bytes

// All that the detector remembers of the lull is calm, and its recent frames really are recent.
pub spec fn Detector.is_calm(self, lull: Lull) -> Bool {
  @framer.is_calm(lull, @last_reading)
    and (@framer.samples.is_empty() or @clock <= @last_reading)
    and every at, frame in @recent {
      frame.is_calm(lull, @last_reading)
        and @framer.samples.first() is some(first)
        and first.time - frame.from <= 1500 * (@recent.size - at)
    }
    and @recent.size <= rest_frames
    and match @track {
      some(frames) => every frame in frames { frame.is_calm(lull, @last_reading) }
      none => @state is not :running(_)
    }
}

// No reading so far can make the detector say that the car stood still at this moment.
pub spec fn Detector.is_blind_at(self, moment: Time) -> Bool {
  moment < @clock
    or moment > @last_reading
    or (@state is :waiting(_)
      and every frame in @recent { moment < frame.from }
      and every sample in @framer.samples { moment < sample.time })
}

// The recording was broken, and the car hasn't rested since.
spec fn Detector.is_in_break(self) -> Bool {
  @state is :waiting(wait) and wait.reason == :no_readings
}

// No rest that's still to be found can begin before this time.
spec fn Detector.resumes_from(self, time: Int) -> Bool {
  time <= @last_reading
    and every frame in @recent { time <= frame.from }
    and every sample in @framer.samples { time <= sample.time }
}

// The next span will be a break that covers the stretch.
pub spec fn Detector.owes_break_over(self, stretch: Stretch) -> Bool {
  @is_in_break() and @clock <= stretch.from < stretch.until and @resumes_from(stretch.until)
}

// The next span could be a break that's inside the stretch.
pub spec fn Detector.may_owe_break_in(self, stretch: Stretch) -> Bool {
  @is_in_break() and stretch.from <= @clock and not @resumes_from(stretch.until + 1)
}

pub fn Detector.new(start: Time) -> Detector {
  wait = Wait { reason: :unreadable, start_pressure: none }
  Detector { clock: start, last_reading: start - 1, state: :waiting(wait) }
}

// Returns the time of the latest reading, or the start if there hasn't been one.
pub fn Detector.heard_until(self) -> Time { max(@clock, @last_reading) }

// Returns the unknown time so far, if the car hasn't rested since a silence.
pub fn Detector.open_break(self) -> Span? {
  if @state is not :waiting(Wait { reason: :no_readings, .. }) { return none }

  lapse = Lapse { reason: :no_readings, shift: none }
  Span { from: @clock, until: @heard_until(), activity: :unknown(lapse) }
}

// Adds a sample, and returns the next span if that's now known.
pub fn Detector.add(edit self, sample: Sample) -> Span? {
  require sample.time > @last_reading, sample.time >= @clock
  claim @clock <= @last_reading and @last_reading == sample.time
  claim if result is some(span) { not span.is_instant_ride() }
  claim @clock == (result?.until else old @clock) and sample.time - @clock <= max_unrest
  claim every moment: Time {
    if (old self).is_blind_at(moment)
        and moment != sample.time
        and not is_recorded(moment, (old self).heard_until(), sample.time) {
      @is_blind_at(moment) and if result is some(span) { not span.is_still_at(moment) }
    }
  }

  spec gap = Stretch { from: (old self).heard_until(), until: sample.time }
  claim every silence: Stretch {
    if (old self).owes_break_over(silence) or (silence == gap and gap.is_silence()) {
      @owes_break_over(silence) or (result is some(span) and span.is_break_over(silence))
    }
  }

  claim every stretch: Stretch {
    if @may_owe_break_in(stretch) or (result is some(span) and span.is_break_in(stretch)) {
      (old self).may_owe_break_in(stretch)
        or (gap.is_silence() and stretch.holds(gap.from, gap.until))
    }
  }

  claim every lull: Lull {
    if (old self).is_calm(lull) and lull.allows(sample.time, sample.time, sample.acceleration) {
      @is_calm(lull) and if result is some(span) { not span.is_ride_in(lull.stretch) }
    }
  }

  interval = sample.time - @heard_until()
  if interval > max_silence { @start_waiting(:no_readings, @rest_pressure()) }
  @last_reading = sample.time

  if sample.time - @clock > max_unrest {
    span = @give_up(sample.time)
    _ = @framer.add(sample)
    return span
  }

  frame = try @framer.add(sample)
  if @recent.size >= rest_frames { _ = @recent.remove(0) }
  @recent.push(frame)

  match @state {
    :waiting(wait) => @settle(wait)
    :resting(rest) => @stand(rest, frame)
    :running(run) => @travel(run, frame, interval)
  }
}

// Returns the time up to `until` as unknown, and waits for the car to rest.
fn Detector.give_up(edit self, until: Time) -> Span {
  reason = if @state is :waiting(wait) { wait.reason } else { Reason.unreadable }
  @start_waiting(:unreadable, none)
  @advance(until, :unknown(Lapse { reason, shift: none }))
}

fn Detector.start_waiting(edit self, reason: Reason, start_pressure: Int?) {
  @state = :waiting(Wait { reason, start_pressure })
  @framer = Framer {}
  @recent.clear()
}

// Returns the pressure at the car's latest rest, if that's known.
pub fn Detector.rest_pressure(self) -> Int? {
  match @state {
    :waiting(wait) => wait.start_pressure
    :resting(_) => mean_pressure(@recent.last_items(level_frames))
    :running(run) => run.start_pressure
  }
}

fn Detector.advance(edit self, until: Time, activity: Activity) -> Span {
  require @clock <= until <= @last_reading

  span = Span { from: @clock, until, activity }
  @clock = until
  span
}

// Ends a lapse, once the car is seen to rest.
fn Detector.settle(edit self, wait: Wait) -> Span? {
  if not is_rest(@recent) { return none }

  until = @recent[0].from
  pressure = mean_pressure(@recent)
  var lapse = Lapse { reason: wait.reason, shift: none, had_ride: wait.had_ride }
  if wait.start_pressure is some(before) and until - @clock <= max_bridge {
    rise = rise_between(before, pressure)
    lapse.shift = if rise.abs() < min_rise { 0 } else { rise }
    lapse.weather = rise_between(before + max_weather * (until - @clock) / hour_length, before)
  }

  gravity = Baseline(mean_acceleration(@recent))
  @state = :resting(Rest { gravity, pressure: Baseline(pressure) })
  @advance(until, :unknown(lapse))
}

// Extends a rest by a frame, unless that's the start of a move.
fn Detector.stand(edit self, take rest: Rest, frame: Frame) -> Span? {
  if is_push(frame, rest.gravity) {
    before = @recent[..@recent.size - 1].last_items(level_frames)
    var run = Run { gravity: rest.gravity, start_pressure: mean_pressure(before) }
    run.feel(frame)
    @state = :running(run)
    @track = before + [frame]
    @recent = [frame]
    return @advance(frame.from, :still)
  }

  if (frame.pressure - rest.pressure.value()).abs() > max_gust {
    had_ride = is_unfelt_ride(@recent)
    @state = :waiting(Wait { reason: :unreadable, start_pressure: none, had_ride })
    @recent = [frame]
    return none
  }

  change = (frame.pressure - @recent[@recent.size - 2].pressure).abs()
  @jitter += jitter_step * (change - @jitter).sign()
  rest.gravity.follow(frame.acceleration)
  rest.pressure.follow(frame.pressure)
  @state = :resting(rest)
  @advance(frame.until, :still)
}

// Extends a move by a frame, and ends it if the car has stopped. `interval` is the time between
// the latest two readings.
fn Detector.travel(edit self, take run: Run, frame: Frame, interval: Int) -> Span? {
  run.feel(frame)
  halt = if edit @track is some(frames) {
    frames.push(frame)
    run.find_halt(Track { frames, gravity: run.gravity, began: @clock }, @recent, interval, @jitter)
  } else {
    run.find_untracked_halt(@recent, frame.until - @clock)
  }

  @state = :running(run)
  @end_move(run, try halt, is_tilted: is_push(frame, run.gravity))
}

// Begins the rest after a move, and returns the move as a ride, stillness or unknown time.
fn Detector.end_move(edit self, run: Run, halt: Halt, is_tilted: Bool) -> Span {
  @recent.remove_range(0, @recent.size - halt.calm_frames)

  // If the logger was knocked askew, gravity has a new reading from now on.
  gravity = if is_tilted { Baseline(mean_acceleration(@recent)) } else { run.gravity }
  @state = :resting(Rest { gravity, pressure: Baseline(halt.pressure) })

  until = @recent[0].from
  if halt.was_felt and halt.pace.is_ride(halt.rise, until - @clock) {
    return @advance(until, :ride(halt.rise))
  }

  // If only one sensor shows travel, the car can't be said to have stood.
  was_unfelt = (halt.pressure - run.start_pressure).abs() > max_gust
  was_unmeasured = halt.pace.is_beyond_bounce() and halt.is_barometer_stuck
  if not was_unfelt and not was_unmeasured { return @advance(until, :still) }

  had_ride = was_unmeasured
    and not is_tilted
    and ends_felt_ride(edit @launch, Launch { at: @clock, speed: run.speed }, halt.pace, until)
  @advance(until, :unknown(Lapse { reason: :unreadable, shift: none, had_ride }))
}
