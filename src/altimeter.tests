// A car with an exact barometer. Heights are in millimeters, and the weather is in mm/s.
data Watch {
  weather: Int,
  altimeter: Altimeter = Altimeter(),
  now: Int = 0,
  height: Int = 0,
  sightings: List<Sighting>? = none,
}

fn Watch.stand(edit self, seconds: Int, speed: Int = 0, draft: Int = 0) {
  for _ in 0..seconds {
    apparent = @height + draft + @weather * @now / 1000
    pressure = (1e8 * (F64(-apparent) / 8_581_000.0).exp()).to_int() else panic("not finite")
    if @altimeter.stand(@now, pressure) is some(found) { @sightings = found.sightings }
    @now += 1000
    @height += speed
  }
}

fn Watch.ride(edit self, rise: Int) {
  expect @altimeter.leave(@now - 1000) == 0
  @now += 10_000
  @height += rise
}

// Returns a car that has just stopped at 8.3 m.
fn stopped(weather: Int) -> Watch {
  var watch = Watch { weather }
  watch.stand(60)
  watch.ride(4000)
  watch.stand(10)
  watch.ride(4300)
  watch
}

test "a stop is sighted after two minutes, whenever a draft comes" {
  var watch = stopped(0)
  before = each(0..105)
  watch.stand(before)
  watch.stand(15, draft: 2000)
  watch.stand(105 - before)
  expect watch.sightings is none

  watch.stand(1)
  sightings = watch.sightings else panic("not sighted")
  expect sightings.first_items(3).map(one => one.stops_ago) == [1, 1, 2]
  for one in sightings {
    expect (one.rise - if one.stops_ago == 1 { 4300 } else { 8300 }).abs() <= 10
  }
}

test "most of the weather is taken out of a sighting" {
  var watch = stopped(each(8, -8, 20, -20))
  watch.stand(121)
  expect watch.sightings is some([latest, ..]) and (latest.rise - 4300).abs() <= 70
}

test "a creep that fills the two minutes isn't taken for weather" {
  var watch = stopped(0)
  watch.stand(121, speed: each(15, -15))
  expect watch.sightings is some([])
}

test "a stop isn't sighted if the car or the air shifts in the middle of it" {
  var watch = stopped(each(0, 20, -20))
  watch.stand(60)
  watch.stand(9, speed: -150)
  watch.stand(60)
  expect watch.sightings is some([])
}

test "a creep is told from the weather, and from a draft" {
  var watch = stopped(each(0, 20, -20))
  speed = each(20, -20, 200, -200)
  watch.stand(600)
  watch.stand(15, draft: 2000)
  watch.stand(2000 / speed.abs(), speed)
  watch.stand(30)
  expect (watch.altimeter.leave(watch.now) - 2000 * speed.sign()).abs() <= 500
}
