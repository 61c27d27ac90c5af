// Holds spans back while the car's place is in doubt, so that they leave in order and with floors.

import bytes { Bytes }
import ./altimeter { Altimeter }
import ./entries { Place }
import ./navigator { Fix, Navigator }
import ./readings { Time }
import ./rules { Stretch }
import ./spans { Span }
import ./visits { Move, max_brief_ride }

// Evidence isn't held back for longer than this. It then leaves with the best guess so far.
const max_hold = 24 * 3_600_000

// A jam would be lost if it left before the moves could show it, or the shaft had been surveyed.
const max_jam_hold = 7 * max_hold

// `place` is where the span left the car, or none if the car stayed put.
pub data Placed { span: Span, place: Place? }

pub spec fn has_ride_in(items: [Placed], stretch: Stretch) -> Bool {
  any item in items { item.span.is_ride_in(stretch) }
}

pub spec fn has_stillness_at(items: [Placed], moment: Time) -> Bool {
  any item in items { item.span.is_still_at(moment) }
}

pub spec fn has_span(items: [Placed], span: Span) -> Bool {
  any item in items { item.span == span }
}

pub spec fn rides_take_time(items: [Placed]) -> Bool {
  every item in items { not item.span.is_instant_ride() }
}

pub type Backlog {
  pub readonly navigator: Navigator,
  pub readonly held: List<Placed> = [],
  altimeter: Altimeter = Altimeter(),
  last_move: Time = 0,
}

pub Backlog is Bytes { is_saved = true }

pub fn Backlog.new(floors: [Int]) -> Backlog { Backlog { navigator: Navigator(floors) } }

// Adds the next span, and returns those that have nothing more to wait for. `pressure` is what
// the barometer read in the standing car as the span ended.
pub fn Backlog.add(edit self, span: Span, pressure: Int? = none) -> List<Placed> {
  claim every moment: Time {
    if not has_stillness_at(old @held, moment) and not span.is_still_at(moment) {
      not has_stillness_at(@held, moment) and not has_stillness_at(result, moment)
    }
  }

  claim if (old @navigator).is_surveyed() { @navigator.is_surveyed() }
  claim (@held.last() else result.last())?.span.until == span.until

  // Every ride and lapse is passed on as it came, and none is made up.
  claim every other: Span {
    if other.activity is not :still {
      (has_span(@held, other) or has_span(result, other))
        == (has_span(old @held, other) or other == span)
    }
  }

  var fix: Fix? = match span.activity {
    :still => none
    :ride(rise) => @travel(span, Move { rise, is_brief: span.until - span.from <= max_brief_ride })
    :unknown(lapse) => {
      rise = lapse.shift else return @start_over(span)
      move = Move { rise, weather: lapse.weather }
      if @navigator.dismisses(move) { none } else { @travel(span, move) }
    }
  }

  has_moved = fix is not none
  if has_moved { @held.push(Placed { span, place: :unplaced }) } else { @hold_stay(span) }

  // A stay takes two minutes, so it never comes with a move.
  stay = if pressure is some(level) { @altimeter.stand(span.until, level) } else { none }
  if stay is some(seen) { fix = @navigator.stay(seen) }
  if fix is some(found) {
    @revise(found.places(), (_, place) => place)
    if found is :settled(_) and not @navigator.is_rechecking() { return replace(edit @held, []) }
  }

  if has_moved or stay is not none { @revise(@navigator.review_stays(), marked) }

  hold = if @navigator.suspects_jam() { max_jam_hold } else { max_hold }
  is_waiting_at = @held.find_where(item => item.is_waiting(span.until, hold)) else @held.size
  ready = copy @held[..is_waiting_at]
  @held.remove_range(0, is_waiting_at)
  ready
}

fn Backlog.travel(edit self, span: Span, take move: Move) -> Fix {
  move.interval = span.until - @last_move
  @last_move = span.until
  creep = @altimeter.leave(span.from)
  @navigator.travel(move, creep)
}

fn Placed.is_waiting(self, now: Time, hold: Int) -> Bool {
  @place is not none and now - @span.until < hold
}

// No later move can show where the car was before it was lost, so all that's held has to leave.
fn Backlog.start_over(edit self, span: Span) -> List<Placed> {
  @navigator.lose()
  @altimeter = Altimeter()
  replace(edit @held, [Placed { span, place: :unplaced }])
}

fn Backlog.hold_stay(edit self, span: Span) {
  require if @held.last() is some(last) { last.span.until == span.from }

  if span.activity is :still and edit @held.last() is some(last) and last.span.activity is :still {
    last.span.until = span.until
  } else {
    @held.push(Placed { span, place: none })
  }
}

// Revises the places of the latest stops, each by its own finding. Some of those stops may have
// left already.
fn Backlog.revise<Finding>(edit self, findings: [Finding], revised: fn(Place, Finding) -> Place) {
  claim @held.size == old @held.size
    and every at in 0..@held.size { @held[at].span == (old @held)[at].span }

  var left = findings.size
  for at in reverse 0..@held.size {
    if left == 0 { break }
    if @held[at].place is some(place) {
      left -= 1
      @held[at].place = revised(place, findings[left])
    }
  }
}

// Says whether a stop was a jam, unless it already has floors.
fn marked(place: Place, is_jam: Bool) -> Place {
  if place is not (:unplaced | :between(none)) { return place }
  if is_jam { :between(none) } else { :unplaced }
}
