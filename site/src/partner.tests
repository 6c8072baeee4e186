import ./fixtures { march, member, night }

test "a wish covers just its own month and darkness" {
  var partner = member(1, 1)
  partner.wishes.set(3, :dark, :needed)
  partner.wishes.set(3, :bright, :unusable)
  partner.wishes.set(4, :half_lit, :unusable)
  wishes = Darkness.all.map(darkness => partner.wish_for(night(1, darkness)))
  expect wishes == [:needed, :usable, :unusable]
}

test "an unusable date overrides a need" {
  var partner = member(1, 1)
  partner.wishes.set(3, :dark, :needed)
  partner.unusable_dates.add(march(2))
  expect partner.can_use(night(1, :dark))
  expect not partner.can_use(night(2, :dark))
}

test "nobody can use a night of under an hour" {
  expect member(1, 1).can_use(night(1, :dark, hours: 1.0))
  expect not member(1, 1).can_use(night(1, :dark, hours: 0.9))
}
