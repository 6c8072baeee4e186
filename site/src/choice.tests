import ./fixtures { march, member, night }
import ./sky { Darkness }

fn slots_of(classes: [Darkness]) -> List<Slot> {
  List.filled_by(classes.size, i => Slot { night: night(i + 1, classes[i]), cost: 10 })
}

test "a partner takes the darkest night, then the longer, then the earlier" {
  var slots = slots_of([:bright, :dark, :half_lit, :dark])
  expect best_night(member(1, 1), 0, 0, slots) == 1
  slots[3].night.hours = 10.1
  expect best_night(member(1, 1), 0, 0, slots) == 3
}

test "a run matters more than darkness, but only to a partner that prefers runs" {
  var slots = slots_of([:dark, :bright, :bright])
  slots[2].owner = :partner(0)
  expect best_night(member(1, 1), 0, 0, slots) == 1
  expect best_night(member(1, 1), 0, 0, slots.reversed()) == 1
  expect best_night(Partner { ..member(1, 1), prefers_runs: false }, 0, 0, slots) == 0
  expect best_night(member(2, 1), 1, 0, slots) == 0
}

test "a need matters more than a run" {
  var slots = slots_of([:dark, :dark, :bright]), partner = member(1, 1)
  slots[0].owner = :partner(0)
  partner.wishes.set(3, :bright, :needed)
  expect best_night(partner, 0, 0, slots) == 2
}

test "nights that are taken, held or unusable can't be chosen" {
  var slots = slots_of([:dark, :dark, :dark, :dark]), partner = member(1, 1)
  slots[0].owner = :partner(1)
  slots[1].owner = :maintenance
  slots[2].hold = :empty
  partner.unusable_dates.add(march(4))
  expect best_night(partner, 0, 0, slots) is none
}

test "a partner that passes takes only what it needs once it's ahead, and zero isn't ahead" {
  slots = slots_of([:dark, :bright])
  var partner = Partner { ..member(1, 1), passes_when_ahead: true }
  expect best_night(partner, 0, 0, slots) == 0
  expect best_night(partner, 0, -0.1, slots) is none
  expect best_night(member(1, 1), 0, -0.1, slots) == 0
  partner.wishes.set(3, :bright, :needed)
  expect best_night(partner, 0, -0.1, slots) == 1
}
