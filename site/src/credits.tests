import ./fixtures { night }

test "a night costs its hours times the price of its darkness, to the nearest tenth" {
  prices = Prices { dark: 3.0, half_lit: 1.5, bright: 0.7 }
  expect prices.cost(night(1, :dark, hours: 9.3)) == 27.9
  expect prices.cost(night(1, :half_lit, hours: 9.3)) == 14.0
  expect prices.cost(night(1, :bright, hours: 9.3)) == 6.5
}

test "setting one price leaves the others alone" (darkness: Darkness, price: Price) {
  var prices = Prices {}
  prices.set(darkness, price)
  for other in Darkness.all {
    expect prices.of(other) == if other == darkness { price } else { Prices {}.of(other) }
  }
}
