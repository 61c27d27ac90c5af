// A car is jammed, then one of its sensors is stuck for a while, and afterward it's jammed still,
// or again.

import random
import /src/car { Car, Sensor }
import /src/reports { Report }
import ./block { blow, call_at, january, new_diary, push_all, resume_service, stand_at, toured_car }

fn jammed_car(seed: u16) -> Car {
  var car = Car { ..toured_car(u8.wrap(seed)), rng: random.new(seed) }
  stand_at(edit car, 8.3, 200)
  car
}

// Has any such sensor repeat its value from the reading `from` until now, and then ends the jam.
fn report_after(take car: Car, stuck: Sensor?, from: Int) -> Report {
  if stuck is some(sensor) { car.stick(sensor, from - 1) }
  car.wait(200)
  resume_service(edit car)
  var diary = new_diary()
  _ = push_all(edit diary, car.readings)
  diary.report(january(4), january(4))
}

fn check_errand(seed: u16) {
  var car = jammed_car(seed)
  from = car.readings.size
  car.top_speed = 0.5 + 2.0 * car.rng.float()
  seconds = car.rng.between(5, 60)
  call_at(edit car, [0, 5], seconds)
  at_top = car.now - 1000 * seconds
  stand_at(edit car, 8.3, 10)

  report = report_after(car, some(each(Sensor.all)), from)
  expect (report.breakdowns, report.strandings) == (2, 2)
  [first, second] = report.outages else panic("not two outages")
  expect first.until < at_top and second.from > at_top - 5000
  expect report.standing == first.standing + second.standing
}

test "an errand that only one sensor shows ends an outage, and the next counts anew" (seed: u16) {
  check_errand(seed)
}

test "a fast car's long push isn't taken for a tilt" { check_errand(9) }

fn Car.disturb(edit self) {
  force = (0.3 + 1.2 * @rng.float()) * if @rng.chance(0.5) { 1.0 } else { -1.0 }
  match @rng.below(4) {
    0 => @gravity += force
    1 => @sense(8.0 * force)
    2 => for tick in 0..10 {
      @sense(if tick < 5 { force } else { -force })
    }
    else => {
      (from, seconds) = (@now, @rng.between(1, 30))
      @wait(seconds)
      blow(edit self, from, seconds, @rng.between(-150, 150))
    }
  }
}

test "no gusts, tilts, knocks or bounces split an outage, whichever sensor is stuck" (seed: u16) {
  var car = jammed_car(seed)
  from = car.readings.size
  for _ in 0..car.rng.between(1, 4) {
    car.disturb()
    car.wait(car.rng.between(10, 60))
  }

  report = report_after(car, each<Sensor?>(none, :barometer, :accelerometer), from)
  expect (report.breakdowns, report.strandings, report.outages.size) == (1, 1, 1)
}
