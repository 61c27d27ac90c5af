import ./car { monday }

test "an hour ends on the local clock" {
  india = Calendar.of("IST-5:30") else panic("refused")
  expect india.hour_at(monday)
    == Hour { date: Date { year: 2027, month: 1, day: 4 }, number: 5, until: monday + 1_800_000 }
}

expect Calendar.of("") is none
expect Calendar.of("Europe/London") is none
