fn night(date: Str, latitude: Latitude = 0, longitude: Longitude = 0) -> Night {
  Night.at(Site { latitude, longitude }, Date.parse(date) else panic("that isn't a date"))
}

test "the moon is new at eclipses of the sun, and full at its own" {
  for date in ["1919-05-29", "1999-08-11", "2024-04-08", "2027-02-06", "2045-08-12"] {
    expect night(date).moon == 0
  }

  for date in ["2000-01-20", "2018-07-27", "2027-02-20", "2028-12-31"] {
    expect night(date).moon == 100
  }
}

test "the moon matches Meeus's worked example, for the start of April 12, 1992" {
  expect night("1992-04-11").moon == 68
  expect night("1992-04-11").is_waxing
  expect not night("1992-04-22").is_waxing
}

test "midnight comes later in the west, so a waxing moon is fuller there" {
  expect night("2027-02-13", longitude: -155).moon > night("2027-02-13", longitude: 149).moon + 5
}

test "a night is dark under a quarter moon, and bright over three quarters" {
  moons: List<Percent> = [24, 25, 75, 76]
  classes = moons.map(moon => Night { ..night("2027-02-01"), moon }.darkness())
  expect classes == [:dark, :half_lit, :half_lit, :bright]
}

test "at an equinox on the equator, each twilight takes 72 minutes of the 12 hours" {
  expect night("2027-03-20").hours == 9.6
}

test "June's nights are short in the north and long in the south" {
  expect night("2027-06-21", latitude: 32).hours == 6.4
  expect night("2027-06-21", latitude: -32).hours == 11.0
}

test "London has no full darkness at midsummer, and the South Pole has nothing else" {
  expect night("2027-06-21", latitude: 51.5).hours == 0
  expect not night("2027-06-21", latitude: 51.5).is_long_enough()
  expect night("2027-06-21", latitude: -90).hours == 24
}
