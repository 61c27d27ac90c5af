import ./block {
  above, entries_of, expect_breakdowns, expect_incident, resume_service, stand_at, toured_car,
  wind_to,
}

test "a jammed car that's lowered at 0.3 m/s makes a trip" {
  var car = toured_car(u8(each(0..10)))
  stand_at(edit car, 8.3, 3600)
  wind_to(edit car, 7.0, 0.3, 0.4)
  car.wait(1800)
  resume_service(edit car)

  entries = entries_of(car)
  expect_incident(entries, [above(2), :floor(2)])
  expect_breakdowns(entries, [58 * 60])
}
