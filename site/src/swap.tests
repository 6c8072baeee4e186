// Swaps, with the figures that the owner gave for them. Dates are written as (month, day).
import time { Month }
import ./amendments { count_open }
import ./fixtures { member, roster_of, spring }
import ./plan { Plan }
import ./sample_plans {
  amendment_lines, balances, mer, new_owners, nights_in, published, published_example, tas, val,
}
import ./sky { Site }
import ./slot { Hold }

type MonthDay = (Month, Int)

fn position(day: MonthDay) -> Size {
  spring.dates().find_where(date => (date.month, date.day) == day) else panic("it's in the season")
}

fn swap_of(first: MonthDay, other: MonthDay, size: Size) -> Swap {
  Swap { first: position(first), other: position(other), size }
}

fn owners_from(plan: Plan, first: MonthDay, size: Size) -> List<Owner> {
  plan.schedule().owners()[position(first)..position(first) + size]
}

fn hold_on(plan: Plan, day: MonthDay) -> Hold? { plan.holds.get(spring.dates()[position(day)]) }

test "two stretches exchange owners, and the same swap brings them back" {
  var plan = published_example()
  expect plan.swap(swap_of((2, 3), (3, 8), 3)) == SwapOutcome { changed: 6 }
  expect amendment_lines(plan) == [
    "2027-02-03 2027-02-05 3 Tasman Deep Survey > Meridian University 45.8",
    "2027-03-08 2027-03-10 3 Meridian University > Tasman Deep Survey 53.0",
  ]
  expect balances(plan) == [2.1, 3.6, -2.5, -2.9, -0.3]
    and plan.roster == published_example().roster
  expect plan.swap(swap_of((2, 3), (3, 8), 3)) == SwapOutcome { changed: 6 }
  expect amendment_lines(plan).is_empty() and balances(plan) == [-5.1, 3.6, -2.5, 4.3, -0.3]
}

test "a withdrawal keeps the nights that were swapped, and a draft can't swap" {
  var plan = published_example()
  plan.swap(swap_of((2, 3), (3, 8), 3))
  plan.withdraw()
  expect owners_from(plan, (2, 3), 3) == List.filled(3, Owner.partner(0))
  expect owners_from(plan, (3, 8), 3) == List.filled(3, Owner.partner(3))
  expect balances(plan) == [2.6, 4.1, -1.8, -0.5, -4.4]
  before = copy plan
  expect plan.swap(swap_of((2, 3), (3, 8), 3)) == SwapOutcome {} and plan == before
}

test "a stretch may have several owners, and nights with the same one stay as they are" {
  var plan = published_example()
  expect plan.swap(swap_of((2, 25), (2, 14), 4)) == SwapOutcome { changed: 6 }
  expect amendment_lines(plan) == [
    "2027-02-14 2027-02-14 1 Valle Alto College > Meridian University 11.2",
    "2027-02-16 2027-02-17 2 Exoplanet Alliance > Valle Alto College 16.2",
    "2027-02-25 2027-02-25 1 Meridian University > Valle Alto College 11.8",
    "2027-02-27 2027-02-28 2 Valle Alto College > Exoplanet Alliance 23.8",
  ]
  expect balances(plan) == [-4.5, 3.6, -10.1, 4.3, 6.7]
  expect hold_on(plan, (2, 15)) is none and hold_on(plan, (2, 26)) is none
}

test "maintenance moves, and stays there after a withdrawal" {
  var plan = published_example()
  plan.swap(swap_of((4, 18), (5, 17), 4))
  expect balances(plan) == [-5.9, 3.0, -0.6, 4.1, -0.6]
  for _ in 0..2 {
    expect owners_from(plan, (4, 18), 4) == List.filled(4, Owner.partner(2))
    expect owners_from(plan, (5, 17), 4) == List.filled(4, Owner.maintenance)
    plan.withdraw()
  }

  expect balances(plan) == [2.5, -6.8, 0.8, 4.1, -0.6]
}

test "a night that goes to nobody is kept empty only if the other one was" {
  var plan = published_example()
  is_kept_empty = each(false, true)
  night = nights_in(plan, 4, 1, 1)
  if is_kept_empty { plan.hold(night, :empty) } else { plan.mark_dates(tas, night, true) }
  expect plan.swap(swap_of((4, 1), (3, 2), 1)) == SwapOutcome { changed: 2 }
  expect new_owners(published_example(), plan) == ["2/3 nobody", "1/4 MER"]
  expect balances(plan) == [-12.6, -0.9, -6.0, 21.5, -2.0]
  expect (hold_on(plan, (3, 2)) is some(:empty)) == is_kept_empty
  expect count_open(plan.schedule()) == if is_kept_empty { 0 } else { 1 }
}

test "a stretch can't overlap the selection, or run past the season's end" {
  others = choices(position((3, 8)), 3, 181).map(swap => swap.other)
  allowed: List<MonthDay> = [(2, 1), (3, 5), (3, 11), (7, 29)]
  refused: List<MonthDay> = [(3, 6), (3, 7), (3, 8), (3, 9), (3, 10), (7, 30), (7, 31)]
  expect allowed.all(day => others.has(position(day))) and others.size == 181 - refused.size
  expect choices(0, 91, 181).is_empty() and choices(0, 90, 181).map(swap => swap.other) == [90, 91]
  for day in refused {
    var plan = published_example()
    expect not others.has(position(day))
    expect plan.swap(swap_of((3, 8), day, 3)) == SwapOutcome {} and plan == published_example()
  }
}

test "a pair is skipped if a partner has ruled out the night that it would get" {
  // TAS can't use 16 February, which is bright. It makes no difference which stretch is selected.
  var plan = published_example()
  outcome = plan.swap(each(swap_of((2, 3), (2, 14), 3), swap_of((2, 14), (2, 3), 3)))
  expect outcome == SwapOutcome { changed: 4, skipped: 1, unable: Set.of([Owner.partner(3)]) }
  expect new_owners(published_example(), plan) == ["3/2 VAL", "4/2 VAL", "14/2 TAS", "15/2 TAS"]
  expect hold_on(plan, (2, 5)) is none and hold_on(plan, (2, 16)) is none
}

test "a night that's too short can go to maintenance, but not to a partner" {
  var plan = published(Plan(spring, Site { latitude: 60, longitude: 0 }, roster_of([member(1, 1)])))
  before = copy plan
  expect plan.swap(swap_of((2, 1), (6, 21), 1)).skipped == 1 and plan == before
  plan.hold(nights_in(plan, 2, 1, 1), :maintenance)
  plan.swap(swap_of((2, 1), (6, 21), 1))
  expect new_owners(before, plan) == ["1/2 nobody", "21/6 maintenance"]
}

test "a night that goes to nobody loses its reservation, and doesn't inherit one" {
  var plan = published_example()
  plan.hold(nights_in(plan, 3, 2, 2), :reserved(mer))
  plan.hold(nights_in(plan, 4, 1, 1), :reserved(val))
  plan.mark_dates(val, nights_in(plan, 4, 1, 1), true)
  plan.swap(swap_of((4, 1), (3, 2), 1))
  expect hold_on(plan, (3, 2)) is none and hold_on(plan, (4, 1)) == :reserved(mer)
}

test "an open night and one that's kept empty are both nobody's, so they stay as they are" {
  var plan = published_example()
  plan.hold(nights_in(plan, 3, 2, 2), :empty)
  plan.mark_dates(tas, nights_in(plan, 4, 1, 1), true)
  before = copy plan
  expect plan.swap(swap_of((4, 1), (3, 2), 1)) == SwapOutcome {} and plan == before
}
