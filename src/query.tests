fn needed(earliest: Str, ran_at: Str) -> History {
  first_day = time.Date.parse(earliest) else panic("not a date")
  history_needed(first_day, time.parse(ran_at) else panic("not a time"))
}

expect history_needed(none, Moment.epoch()) == :all
expect needed("2027-01-01", "2027-04-05T00:00:00Z") == :days(94)
expect needed("9999-12-31", "2027-04-05T00:00:00Z") == :days(0)
expect needed("0000-01-01", "9999-12-31T00:00:00Z") == :days(3_652_424)

test "a day ends at midnight in Sydney, in summer and in winter" {
  expect needed("2027-01-10", "2027-01-10T12:59:59Z") == :days(0)
  expect needed("2027-01-10", "2027-01-10T13:00:00Z") == :days(1)
  expect needed("2027-07-10", "2027-07-10T13:59:59Z") == :days(0)
  expect needed("2027-07-10", "2027-07-10T14:00:00Z") == :days(1)
}
