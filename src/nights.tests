fn night(moment: Str, time_zone: Str) -> Text {
  "{night_at(time.parse(moment) else panic("that's a time"), time_zone)}"
}

test "a night runs until six in the morning, city time" {
  expect night("2027-03-01T23:59:00+09:00", "Asia/Tokyo") == "2027-03-01"
  expect night("2027-03-02T05:59:59+09:00", "Asia/Tokyo") == "2027-03-01"
  expect night("2027-03-02T06:00:00+09:00", "Asia/Tokyo") == "2027-03-02"
  expect night("2028-01-01T02:00:00-08:00", "America/Los_Angeles") == "2027-12-31"
}

test "a night still ends at six when the clocks change" {
  expect night("2027-03-28T05:59:00+02:00", "Europe/Berlin") == "2027-03-27"
  expect night("2027-03-28T06:00:00+02:00", "Europe/Berlin") == "2027-03-28"
  expect night("2027-10-31T05:59:00+01:00", "Europe/Berlin") == "2027-10-30"
  expect night("2027-10-31T06:00:00+01:00", "Europe/Berlin") == "2027-10-31"
}
