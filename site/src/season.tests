test "a season has every date of its six months" {
  expect Season { year: 2027, half: :a }.dates().size == 181
  expect Season { year: 2028, half: :a }.dates().size == 182
  expect Season { year: 2027, half: :b }.dates().size == 184
}

test "each season begins the day after the last one ends" (season: Season) {
  if season.next() is some(next) {
    expect season.last_date().plus_days(1) == next.first_date()
  } else {
    expect season.name() == "2200B"
  }
}

test "the season to plan is the next one to begin" {
  expect Season.after(Date { year: 2027, month: 1, day: 31 })?.name() == "2027A"
  expect Season.after(Date { year: 2027, month: 2, day: 1 })?.name() == "2027B"
  expect Season.after(Date { year: 2027, month: 7, day: 31 })?.name() == "2027B"
  expect Season.after(Date { year: 2027, month: 8, day: 1 })?.name() == "2028A"
}
