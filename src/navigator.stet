// Keeps track of where the car is. While each move ends at a landing, that's just a sum. After any
// surprise, it collects moves until they show where the car has been, and surveys the shaft if need
// be.

part older/search

import bytes { Bytes }
import ./entries { Place }
import ./locate { Hint, Outcome, Route, Verdict, could_be_jams, find_gaps, locate, min_moves }
import ./scale {
  Scale, doubt_after, drift_in, max_blur, max_drift, scale_error, scaled, unit_scale,
}
import ./shaft { Landing, Shaft, Stop, min_storey }
import ./spans { Millimeters }
import ./stays { Stay, Trail }
import ./survey { min_visits, sketch, suggests_jam, survey }
import ./visits { Move }

// A search forgets older moves than this, which bounds its time and memory.
const max_moves = 1000

// A stay that has no place yet is judged again until this many moves have followed it, and by as
// many before it.
const judging_moves = 16

// A stray is a stop with room for a landing that the survey lacks, unless it's a jam. After this
// many, the shaft is rechecked.
const max_strays = 2

// `settled` has the places of the latest stops, ending with this one. A `guessed` place may be
// replaced by a later fix.
pub type Fix = settled(List<Place>) | guessed(Place)

pub fn Fix.places(self) -> List<Place> {
  match self {
    :settled(places) => places
    :guessed(place) => [place]
  }
}

// What it would take to show whether a stop was a jam, when it seems to have been.
type Suspicion = needs_survey | needs_moves

data Search {
  moves: List<Move> = [],
  hint: Hint? = none,

  // Where the car is if the hint was right.
  reckoned: Millimeters? = none,
  suspicion: Suspicion? = none,

  // The car stood for two minutes where it was found, after it had been lost.
  began_with_stay: Bool = false,
}

// Returns the place for the latest stop's stay, unless the car was lost on its way there.
fn Search.latest_stay(self) -> edit Stay?? {
  if @moves.is_empty() { (try @hint).move.stay } else { @moves[@moves.size - 1].stay }
}

// Returns the move to the latest stop, unless the car was lost on its way there.
fn Search.latest_move(self) -> read Move? {
  if @moves.is_empty() { (try @hint).move } else { @moves[@moves.size - 1] }
}

fn Search.note_stay(edit self, stay: Stay) {
  if edit @latest_stay() is some(latest) { latest = stay } else { @began_with_stay = true }
}

// Returns whether the first stop lasted two minutes, and then whether that of each move did. One
// beyond the shaft is left out, since a route can't begin there and would put it between floors.
fn Search.stays(self, shaft: Shaft?, scale: Scale) -> List<Bool> {
  is_first = @began_with_stay
    or (@hint is some(hint)
      and hint.move.stay is not none
      and shaft is some(known)
      and hint.stop(known, scale).place is not :unplaced)
  [is_first][..] + @moves.map(move => move.stay is not none)
}

// Returns whether the moves show a jam at each of the latest stops, ending with this one, even if
// they don't show where. Only a stay can be one. It's empty if they say nothing.
fn Search.judge_stays(self, floor_count: Int, surveyed: Shaft?, scale: Scale) -> List<Verdict> {
  var judged: List<Bool> = @stays(surveyed, scale).last_items(judging_moves + 1)
  if @moves.is_empty() or not judged.has(true) { return [] }

  // Before a survey, a stop may be at a landing that hasn't been seen, if it leaves room for one.
  shaft = surveyed else {
    sketched = sketch(floor_count, @moves) else return []
    first = @moves.size + 1 - judged.size
    judged = List.filled_by(judged.size, at => judged[at] and sketched.cramped.has(first + at))
    if not judged.has(true) { return [] }
    sketched.shaft
  }

  moves = @moves.last_items(2 * judging_moves)
  hint = if moves.size == @moves.size { @hint } else { none }
  gaps = find_gaps(shaft, scale, moves, hint, is_sketch: surveyed is none) else return []
  verdicts = gaps.last_items(judged.size)
  List.filled_by(judged.size, at => if judged[at] { verdicts[at] } else { Verdict.no })
}

// Ends the latest stop, in which the car had risen by `creep`.
fn Search.note_creep(edit self, creep: Millimeters) {
  if edit @latest_stay() is some(some(stay)) { stay.creep = creep }
}

// Returns how many of the search's stops were strays. A route can't begin outside the shaft, so the
// first is judged as it was measured.
fn Search.count_strays(self, shaft: Shaft, scale: Scale, route: Route) -> Int {
  var count = 0
  if @hint is some(hint) and hint.blur() <= max_blur {
    if is_stray(hint.stop(shaft, scale), hint.move.stay) { count += 1 }
  }

  for at, move in @moves.last_items(route.stops.size - 1) {
    if is_stray(route.stops[at + 1], move.stay) { count += 1 }
  }

  count
}

fn is_stray(stop: Stop, stay: Stay?) -> Bool {
  is_jam = stop.place is :between(_) and stay is not none
  stop.miss.abs() >= min_storey and not is_jam
}

// Returns where the latest stop was measured to be, if that was away from any landing.
fn Search.missed_stop(self, shaft: Shaft, scale: Scale) -> Stop? {
  height = if @moves.is_empty() { (try @hint).height(scale) } else { try @reckoned }
  stop = shaft.stop_after(height, 0)
  if stop.place is :floor(_) { none } else { stop }
}

// Returns where the car was parked, if the search is only for a break that could have been weather.
fn Search.parked_height(self) -> Millimeters? {
  hint = try @hint
  if @moves.is_empty() and hint.move.could_be_weather(hint.move.rise) { hint.from } else { none }
}

// Returns where the latest stop's stay shows that the car is, if its move had seemed to miss a
// landing.
fn Search.corrected_stop(
  self,
  stay: Stay,
  shaft: Shaft,
  scale: Scale,
  doubt: Scale,
  trail: Trail,
) -> Stop? {
  missed = try @missed_stop(shaft, scale)

  // If all that moved may have been the air in a break, the stay's own weather can confirm that.
  if @parked_height() is some(height) {
    steadied = shaft.stop_after(missed.height, -stay.weather_rise)
    return if steadied.height == height { steadied } else { none }
  }

  // Only the next trip can show that a miss which may be weather was a jam.
  move = try @latest_move()
  if move.could_be_weather(missed.miss) { return none }

  // The temperature puts the sightings off as much as the ride, so they have to allow for it too.
  stop = try stay.sighted_stop(shaft, scale, trail, missed.height, move.is_brief)
  blur = move.blur(doubt)
  is_blurred =
    stop.place_despite(blur) is :unplaced or (stop.place is :floor(_) and blur > max_blur)
  if is_blurred { none } else { stop }
}

type Position = known(Millimeters) | searching(Search)

pub type Navigator {
  floors: List<Int>,
  shaft: Shaft? = none,
  strays: Int = 0,
  scale: Scale = unit_scale,
  position: Position = :searching(Search {}),
  trail: Trail = Trail {},

  // How far off its landing the latest stop may be, if it's at one.
  offset: Millimeters = 0,

  // How far the temperature may have taken the true scale from `scale`.
  doubt: Scale = max_drift,

  // The moves since strays put the shaft in doubt. It stays in use until they show another.
  recheck: Search? = none,
} where floors.size >= 2

pub Navigator is Bytes {
  is_saved = true
  removed = ["is_level"]
}

pub fn Navigator.new(floors: [Int]) -> Navigator {
  require floors.size >= 2

  Navigator { floors }
}

pub spec fn Navigator.is_surveyed(self) -> Bool { @shaft is not none }

pub fn Navigator.landings(self) -> List<Landing> {
  claim result.is_empty() == not @is_surveyed()

  if @shaft is some(shaft) { shaft.landings } else { [] }
}

// Returns true if a stop seems to have been a jam, and only more moves can show that.
pub fn Navigator.suspects_jam(self) -> Bool {
  @position is :searching(search) and search.suspicion is not none
}

// Judges the latest stays again after a move or a stay, and notes whether any is still in doubt.
// Returns which of the latest stops were jams, ending with this one.
pub fn Navigator.review_stays(edit self) -> List<Bool> {
  :searching(search) = edit @position else return []
  verdicts = search.judge_stays(@floors.size, @shaft, @scale)
  if search.suspicion is not some(:needs_survey) {
    search.suspicion = if verdicts.has(:perhaps) { :needs_moves } else { none }
  }

  verdicts.map(verdict => verdict == :yes)
}

// Returns true if a new survey may yet replace even the places that are settled.
pub fn Navigator.is_rechecking(self) -> Bool { @recheck is not none }

// Forgets where the car is.
pub fn Navigator.lose(edit self) { (@position, @recheck) = (:searching(Search {}), none) }

// Notes that the latest stop has lasted two minutes. Returns a better fix, if its stay gives one.
pub fn Navigator.stay(edit self, stay: Stay) -> Fix? {
  if edit @recheck is some(recheck) { recheck.note_stay(stay) }

  // Outside a search the car is sure to be at its landing, so a stay has nothing to add.
  :searching(search) = edit @position else return none
  search.note_stay(stay)

  shaft = try @shaft
  stop = try search.corrected_stop(stay, shaft, @scale, @doubt, @trail)

  // Only later trips can confirm a jam, or the places of the search's earlier stops.
  if stop.place is :between(_) or not search.moves.is_empty() {
    search.reckoned = stop.height
    return :guessed(stop.place)
  }

  @position = :known(stop.height)
  :settled([stop.place])
}

// Returns true if a move in a break is taken for none at all. One that could be weather is only
// looked into if the car's place was certain.
pub fn Navigator.dismisses(self, move: Move) -> Bool {
  move.rise == 0 or (move.could_be_weather(move.rise) and @position is :searching(_))
}

// Follows a move, from a stop in which the car had risen by `creep`. One that wasn't watched may
// include some weather, so it teaches nothing.
pub fn Navigator.travel(edit self, move: Move, creep: Millimeters = 0) -> Fix {
  claim if (old self).is_surveyed() { @is_surveyed() }

  if @extend_recheck(move, creep) is some(fix) { return fix }

  // It takes both a stay and a ride to show that what could have been weather was a move.
  if @shaft is not none
      and @position is :searching(search)
      and (search.hint?.move.stay is none or not move.is_watched())
      and search.parked_height() is some(height) {
    @position = :known(height)
  }

  @doubt = min(@doubt + drift_in(move.interval), max_drift)
  match @position {
    :known(height) => {
      @trail.add_landing(height, @offset, creep)
      if not move.is_watched() or not @has_slipped(height, creep) { return @reckon(height, move) }

      // Only later trips can show whether that was the car or a sudden change of weather.
      parked = Move { rise: 0, stay: Stay { sightings: [], weather: 0, creep } }
      hint = Hint { from: height, move: parked, doubt: @doubt }
      @extend_search(Search { hint }, move)
    }
    :searching(search) => {
      left = @leave(search, creep)
      @extend_search(left, move)
    }
  }
}

fn Navigator.has_slipped(self, from: Millimeters, creep: Millimeters) -> Bool {
  @shaft?.slip(from, scaled(creep, @scale)) is not none
}

// Ends a stop during a search. If the car crept from between floors to a landing, it's reckoned
// from there.
fn Navigator.leave(edit self, take search: Search, creep: Millimeters) -> Search {
  search.note_creep(creep)
  if @shaft is some(shaft) and search.reckoned is some(height) {
    if shaft.stop_after(height, 0).place is :floor(_) {
      @trail.add_landing(height, @offset, creep)
      if @has_slipped(height, creep) { search.reckoned = none }
      return search
    }

    exit = shaft.stop_after(height, scaled(creep, @scale))
    if exit.place is :floor(_) {
      search.reckoned = exit.height
      @trail.add(exit.height)
      return search
    }
  }

  @trail.add(none)
  search
}

fn Navigator.reckon(edit self, from: Millimeters, move: Move) -> Fix {
  blur = move.blur(@doubt)
  edit shaft = @shaft else panic("a position is only known in a surveyed shaft")
  stop = move.stop(shaft, @scale, from)
  if not move.could_be_weather(move.rise) { @offset = stop.offset() }
  if stop.place is :floor(floor) and blur <= max_blur {
    if move.is_watched() {
      shaft.refine(floor, stop.miss)
      @scale -= scale_error(move.rise, stop.miss)
      @doubt = doubt_after(@doubt, move.rise)
    }

    @position = :known(shaft.height_of(floor))
    return :settled([stop.place])
  }

  guess = if move.could_be_weather(stop.miss) { shaft.landing_beside(stop) } else { stop }
  place = guess.place_despite(blur)
  hint = Hint { from, move, trail: @trail, doubt: @doubt }
  reckoned = if place is :unplaced { none } else { some(guess.height) }
  @position = :searching(Search { hint, reckoned })
  :guessed(if move.is_watched() or place is :floor(_) { place } else { :unplaced })
}

// Returns the places of the recheck's stops, if this move completes a new survey.
fn Navigator.extend_recheck(edit self, move: Move, creep: Millimeters) -> Fix? {
  var recheck = try @recheck.take()
  recheck.note_creep(creep)
  recheck.moves.push(move)
  if @find_route(recheck, is_recheck: true) is some(route) { return @accept(route, recheck) }

  if recheck.moves.size < max_moves { @recheck = recheck } else { @strays = 0 }
  none
}

// Ends a search at the end of its route.
fn Navigator.accept(edit self, route: Route, search: Search) -> Fix {
  (@scale, @doubt) = (route.scale, route.doubt)
  end = route.stops[route.stops.size - 1]
  (@position, @offset) = (:known(end.height), end.offset())
  @trail = Trail { ..route.trail, may_have_slipped: false }

  // A route that begins at a stay only shows where the car left it from.
  begins_at_stay =
    search.moves.get(search.moves.size - route.stops.size) is some(first) and first.stay is not none
  :settled(route.stops[if begins_at_stay { 1 } else { 0 }..].map(stop => stop.place))
}

fn Navigator.extend_search(edit self, take search: Search, move: Move) -> Fix {
  search.moves.push(move)
  if search.moves.size > max_moves {
    _ = search.moves.remove(0)
    search.hint = none
  }

  if @find_route(search) is some(route) {
    if @strays >= max_strays and @recheck is none { @recheck = search }
    return @accept(route, search)
  }

  // A second stop away from a floor may only repeat the first one's error, so it isn't guessed.
  var guess = Place.unplaced
  if @shaft is some(shaft) and search.reckoned is some(from) {
    stop = move.stop(shaft, @scale, from)
    (search.reckoned, @offset) = (stop.height, stop.offset())
    if stop.place is :floor(_) {
      guess = stop.place_despite(move.blur(@doubt))
      if guess is :unplaced { search.reckoned = none }
    }
  }

  is_early_jam = @shaft is none and suggests_jam(@floors, search.moves)
  search.suspicion = if is_early_jam { :needs_survey } else { none }
  @position = :searching(search)
  :guessed(guess)
}

// Tries all the moves, and if they don't fit, ever fewer of the latest, since one bad move spoils
// any run that it's in. If they show a whole shaft before they settle in this one, it's replaced.
// A recheck only looks for a whole shaft.
fn Navigator.find_route(edit self, search: Search, is_recheck: Bool = false) -> Route? {
  var count = search.moves.size, hint = search.hint
  while count >= min_moves {
    moves = search.moves.last_items(count)
    var outcome = Outcome.no_fit
    if not is_recheck and @shaft is some(shaft) {
      outcome = locate(shaft, @scale, moves, hint)
      if outcome is :found(route) {
        @strays += search.count_strays(shaft, @scale, route)
        return route
      }
    }

    if @resurvey(moves, hint) is some((shaft, route)) {
      (@shaft, @strays, @recheck) = (shaft, 0, none)

      // What spoiled the survey may have been a jam, which the earlier moves can now show.
      if count < search.moves.size
          and locate(shaft, unit_scale, search.moves, none) is :found(whole)
          and whole.stops.last()?.place == route.stops.last()?.place {
        return whole
      }

      return route
    }

    if outcome is :undecided { return none }
    (count, hint) = (count / 2, none)
  }

  none
}

// Returns the shaft that these moves show, and their route in it.
fn Navigator.resurvey(self, moves: [Move], hint: Hint?) -> (Shaft, Route)? {
  // A creep may only be weather, so it's left out unless the rides don't add up without it.
  var found = survey(@floors, moves)
  if found is none and moves.any(move => move.creep() != 0) {
    found = survey(@floors, moves.map(move => Move { ..move, rise: move.rise + move.creep() }))
  }

  // The hint is from the old survey. It's only kept for a jam's sake, and if it starts at a landing
  // of this one.
  shaft = try found
  is_kept = hint is some(known)
    and known.move.stay is not none
    and shaft.stop_after(known.from, 0).place is :floor(_)
  :found(route) =
    locate(shaft, unit_scale, moves, if is_kept { hint } else { none }) else return none

  // A landing that the route never stops at came from a run of moves that the survey had shifted.
  places = route.stops.map(stop => stop.place)
  if not @floors.all(floor => places.has(:floor(floor))) { return none }

  // If a landing isn't used, a spot where the car keeps jamming makes up the number.
  doubtful = @floors.filter(floor => count_calls(:floor(floor), places, moves) < min_visits)
  if @shaft is some(known) and could_be_jams(known, @scale, shaft, doubtful) { return none }
  (shaft, route)
}

// Returns how often the car was seen to ride to this place, and to ride off within two minutes.
// `places` has where it began, and then where each move ended.
fn count_calls(place: Place, places: [Place], moves: [Move]) -> Int {
  var count = 0
  for at in 1..moves.size {
    (arrival, departure) = (moves[at - 1], moves[at])
    is_call = arrival.is_watched() and arrival.stay is none and departure.is_watched()
    if is_call and places[at] == place { count += 1 }
  }

  count
}
