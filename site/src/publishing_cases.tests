// Published seasons, with the figures that the owner gave for them.
import time { Date }
import ./amendments { amendments_of, balance_moves, count_open }
import ./example { example_plan }
import ./fixtures { member, spring }
import ./observatory { Observatory }
import ./partner { Partner }
import ./plan { SeasonIsPublished }
import ./runs { runs_of }
import ./sample_plans {
  amended_example, amendment_lines, balances, bright_left_to_val, exo, mer, new_owners, nights_in,
  published, published_example, tas, val,
}
import ./season { Season }
import ./slot { Owner }

test "publishing keeps every owner and balance" {
  plan = published_example()
  expect plan.is_published() and plan.version() == 1 and plan.next_version() is none
  expect new_owners(example_plan(spring), plan).is_empty() and amendment_lines(plan).is_empty()
  expect balance_moves(plan) == [0, 0, 0, 0, 0]
  expect balances(plan) == [-5.1, 3.6, -2.5, 4.3, -0.3]
}

test "the prices, site, season, shares and partners can't change" {
  var plan = published_example()
  plan.set_price(:dark, 3)
  plan.choose_site(Observatory.hanle.site())
  plan.choose_season(Season { year: 2030, half: :b })
  reshared = Partner { ..plan.roster.partners[0], share: 1 }
  expect plan.update_partner(reshared) fails SeasonIsPublished {}
  expect plan.add_partner(member(9, 1)) fails SeasonIsPublished {}
  expect plan.remove_partner(val) fails SeasonIsPublished {}
  plan.publish()
  expect plan == published_example()
}

test "maintenance takes just its nights, and a close files the season as it stands" {
  var plan = amended_example()
  expect new_owners(example_plan(spring), plan) == ["8/3 maintenance", "9/3 maintenance"]
  expect balances(plan) == [18.9, -5.6, -9.6, 0.1, -3.8]
  expect amendment_lines(plan) == ["2027-03-08 2027-03-09 2 Meridian University > Maintenance 35.2"]
  expect balance_moves(plan) == [24.0, -9.2, -7.1, -4.2, -3.5]
  runs = runs_of(plan.schedule())
  plan.close_season()
  expect plan.past[0].statements.map(row => row.balance) == [18.9, -5.6, -9.6, 0.1, -3.8]
  expect plan.past[0].runs == runs
  expect not plan.is_published() and plan.next_version() == 1
  expect balances(plan) == [0.7, -1.2, 2.3, 0.7, -2.5]
}

test "a withdrawal keeps the nights that were decided, and the count of versions" {
  var plan = published(amended_example())
  expect plan.version() == 2 and plan.next_version() is none and amendment_lines(plan).is_empty()
  plan.hold(nights_in(plan, 3, 8, 8), :reserved(mer))
  expect new_owners(amended_example(), plan) == ["8/3 MER"]
  expect amendment_lines(plan) == ["2027-03-08 2027-03-08 1 Maintenance > Meridian University 17.6"]
  expect balances(plan) == [6.9, -1.0, -6.1, 2.3, -2.1]
  before = copy plan
  plan.withdraw()
  expect new_owners(before, plan).size == 44
  expect plan.schedule().owners()[35..37] == [Owner.partner(0), :maintenance]
  expect balances(plan) == [-1.6, -2.1, 4.6, 1.3, -2.2]
  expect published(plan).version() == 3
}

test "marked nights are given back, and clearing the marks moves nothing" {
  var plan = published_example()
  for is_unusable in [true, false] {
    given_back = plan.mark_dates(tas, nights_in(plan, 4, 1, 4), is_unusable)
    expect given_back == if is_unusable { 4 } else { 0 }
    expect new_owners(example_plan(spring), plan) == [1, 2, 3, 4].map(day => "{day}/4 nobody")
    expect balances(plan) == [-29.8, -16.5, -18.0, 72.3, -8.0]
    expect amendment_lines(plan) == ["2027-04-01 2027-04-04 4 Tasman Deep Survey > Nobody 77.2"]
    expect count_open(plan.schedule()) == 4
  }
}

test "whoever picks shares out just the selected nights, and only once" {
  var plan = published_example()
  plan.mark_dates(tas, nights_in(plan, 4, 1, 4), true)
  plan.hold(nights_in(plan, 4, 1, 4), none)
  expect new_owners(example_plan(spring), plan) == ["1/4 MER", "2/4 EXO", "3/4 COR", "4/4 VAL"]
  expect balances(plan) == [-24.3, -15.8, -21.7, 81.5, -19.7]
  expect amendments_of(plan).map(row => row.from) == List.filled(4, "Tasman Deep Survey")
  expect count_open(plan.schedule()) == 0
  var moved = balance_moves(plan)
  before = copy plan
  plan.record_debt(mer, val, 100)
  expect new_owners(before, plan).is_empty()
  expect balances(plan) == [-124.3, -15.8, -21.7, 81.5, 80.3]
  moved[0] -= 100
  moved[4] += 100
  expect balance_moves(plan) == moved
}

test "nights that a partner can't use are skipped, and stay their owner's" {
  var plan = published_example()
  expect plan.hold(nights_in(plan, 2, 14, 17), :reserved(tas)) == 2
  expect new_owners(example_plan(spring), plan) == ["14/2 TAS", "15/2 TAS"]
  expect not plan.holds.has(Date { year: 2027, month: 2, day: 16 })
  expect balances(plan) == [-5.1, 3.6, -2.5, -18.1, 22.1]
  expect amendment_lines(plan)
    == ["2027-02-14 2027-02-15 2 Valle Alto College > Tasman Deep Survey 22.4"]
  plan.hold(nights_in(plan, 2, 14, 15), :reserved(val))
  expect amendment_lines(plan).is_empty() and plan.next_version() is none
  expect balances(plan) == [-5.1, 3.6, -2.5, 4.3, -0.3]
}

test "ruling out a month's darkness gives those nights back" {
  var plan = published_example()
  var partner = copy plan.roster.partners[exo - 1]
  partner.wishes.set(7, :bright, :unusable)
  expect plan.update_partner(partner) == 9
  expect new_owners(example_plan(spring), plan) == List.filled_by(9, i => "{13 + i}/7 nobody")
  expect balances(plan) == [-36.1, -21.6, 75.0, -7.3, -10.0]
  expect amendment_lines(plan) == ["2027-07-13 2027-07-21 9 Exoplanet Alliance > Nobody 97.0"]
  expect count_open(plan.schedule()) == 9
}

test "a partner that falls behind picks only when it's asked, and still passes" {
  var plan = published(bright_left_to_val(true))
  expect count_open(plan.schedule()) == 55
  plan.hold(nights_in(plan, 2, 11, 12), :maintenance)
  expect new_owners(bright_left_to_val(true), plan) == ["11/2 maintenance", "12/2 maintenance"]
  expect balances(plan)[4] == 12.2 and count_open(plan.schedule()) == 55
  before = copy plan
  plan.hold(nights_in(plan, 5, 15, 24), none)
  expect new_owners(before, plan) == ["23/5 VAL", "24/5 VAL"] and count_open(plan.schedule()) == 53
  expect balances(plan) == [6.5, -0.3, 4.0, -2.9, -7.3]
}

test "a reserved night that was given back stays nobody's until it's given again, or withdrawn" {
  var plan = published_example()
  night = nights_in(plan, 3, 8, 8)
  plan.hold(night, :reserved(val))
  for is_unusable in [true, false] { plan.mark_dates(val, night, is_unusable) }
  expect new_owners(example_plan(spring), plan) == ["8/3 nobody"]
  if each(true, false) { plan.withdraw() } else { plan.hold(night, :reserved(val)) }
  expect plan.schedule().owners()[35] == :partner(4)
}

test "nights share a row only if they're consecutive, and have the same from and to" {
  var plan = published_example()
  for day in [18, 20, 21] { plan.hold(nights_in(plan, 4, day, day), :empty) }
  plan.hold(nights_in(plan, 4, 17, 17), :empty)
  expect amendments_of(plan).map(row => (row.first.day, row.last.day))
    == [(17, 17), (18, 18), (20, 21)]
  expect amendments_of(plan).all(row => row.cost > 0) and count_open(plan.schedule()) == 0
}

test "each season counts its own versions" {
  var plan = published(amended_example())
  plan.withdraw()
  plan.choose_season(Season { year: 2030, half: :b })
  expect plan.next_version() == 1
  plan.choose_season(spring)
  expect plan.next_version() == 3
}
