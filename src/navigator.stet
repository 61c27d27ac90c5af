// Keeps track of where the car is. While each move ends at a landing, that's just a sum. After any
// surprise, it collects moves until they show where the car has been, and surveys the shaft if need
// be.

import bytes { Bytes }
import ./entries { Place }
import ./locate { Hint, Outcome, Route, locate, min_moves }
import ./scale { Scale, scale_error, scaled, unit_scale }
import ./shaft { Landing, Shaft, Stop }
import ./spans { Millimeters }
import ./survey { min_storey, survey }

// A search forgets older moves than this, which bounds its time and memory.
const max_moves = 1000

// A stray is a stop with room for a landing that the survey lacks. After this many, it's done
// again.
const max_strays = 2

// `settled` has the places of the latest stops, ending with this one. A `guessed` place may be
// replaced by a later fix.
pub type Fix = settled(List<Place>) | guessed(Place)

data Search {
  rises: List<Millimeters> = [],
  hint: Hint? = none,

  // Where the car is if the hint was right.
  reckoned: Millimeters? = none,
}

type Position = known(Millimeters) | searching(Search)

pub type Navigator {
  floors: List<Int>,
  shaft: Shaft? = none,
  strays: Int = 0,
  scale: Scale = unit_scale,
  position: Position = :searching(Search {}),
} where floors.size >= 2

pub Navigator is Bytes

pub fn Navigator.new(floors: [Int]) -> Navigator {
  require floors.size >= 2

  Navigator { floors }
}

pub fn Navigator.landings(self) -> List<Landing> {
  if @shaft is some(shaft) { shaft.landings } else { [] }
}

// Forgets where the car is.
pub fn Navigator.lose(edit self) { @position = :searching(Search {}) }

// Follows a move. One that wasn't `is_watched` may include some weather, so it teaches nothing.
pub fn Navigator.travel(edit self, rise: Millimeters, is_watched: Bool) -> Fix {
  match @position {
    :known(height) => @reckon(height, rise, is_watched)
    :searching(search) => @extend_search(search, rise)
  }
}

fn Navigator.reckon(edit self, from: Millimeters, rise: Millimeters, is_watched: Bool) -> Fix {
  edit shaft = @shaft else panic("a position is only known in a surveyed shaft")
  stop = shaft.stop_after(from, scaled(rise, @scale))
  if stop.place is :floor(floor) {
    if is_watched {
      shaft.refine(floor, stop.miss)
      @scale -= scale_error(rise, stop.miss)
    }

    @position = :known(shaft.height_of(floor))
    return :settled([stop.place])
  }

  @count_strays([stop])
  reckoned = if stop.place is :between(_) { some(stop.height) } else { none }
  @position = :searching(Search { hint: Hint { from, rise }, reckoned })
  :guessed(if is_watched { stop.place } else { :unplaced })
}

// Forgets the shaft if these stops show that it lacks a landing.
fn Navigator.count_strays(edit self, stops: [Stop]) {
  @strays += stops.count(stop => stop.miss.abs() >= min_storey)
  if @strays >= max_strays { (@shaft, @strays) = (none, 0) }
}

fn Navigator.extend_search(edit self, take search: Search, rise: Millimeters) -> Fix {
  search.rises.push(rise)
  if search.rises.size > max_moves {
    _ = search.rises.remove(0)
    search.hint = none
  }

  if @find_route(search) is some(route) {
    @scale = route.scale
    @position = :known(route.stops[route.stops.size - 1].height)
    return :settled(route.stops.map(stop => stop.place))
  }

  // A second stop away from a floor may only repeat the first one's error, so it isn't guessed.
  var guess = Place.unplaced
  if @shaft is some(shaft) and search.reckoned is some(from) {
    stop = shaft.stop_after(from, scaled(rise, @scale))
    search.reckoned = stop.height
    if stop.place is :floor(_) { guess = stop.place }
  }

  @position = :searching(search)
  :guessed(guess)
}

// Tries all the moves, and if they don't fit, ever fewer of the latest, since one bad move spoils
// any run that it's in. If they show a whole shaft before they settle in this one, it's replaced.
fn Navigator.find_route(edit self, search: Search) -> Route? {
  var count = search.rises.size, hint = search.hint
  while count >= min_moves {
    rises = search.rises.last_items(count)
    outcome = if @shaft is some(shaft) {
      locate(shaft, @scale, rises, hint)
    } else {
      Outcome.no_fit
    }

    if outcome is :found(route) {
      @count_strays(route.stops[1..])
      if @shaft is not none { return route }
    }

    if survey(@floors, rises) is some(shaft)
        and locate(shaft, unit_scale, rises, none) is :found(route) {
      (@shaft, @strays) = (shaft, 0)
      return route
    }

    if outcome is :undecided { return none }
    (count, hint) = (count / 2, none)
  }

  none
}
