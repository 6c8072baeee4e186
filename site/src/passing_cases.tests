// Whole seasons in which a partner passes on nights, with the figures that the owner gave for them.
import time { Date }
import ./partner { Partner }
import ./passing { count_passed_on }
import ./plan { Plan }
import ./sample_plans { balances, bright_left_to_val, example_with, plan_for, uniform }
import ./statement { statements }

// How many dark, half-lit and bright nights the partner at `position` has.
fn tally(plan: Plan, position: Size) -> (Int, Int, Int) {
  row = statements(plan.schedule())[position]
  (row.dark, row.half_lit, row.bright)
}

// In these plans, every night that goes to nobody was passed on.
fn passed_on(plan: Plan) -> Int {
  schedule = plan.schedule()
  expect count_passed_on(schedule) == schedule.nights_of(:nobody).size
  count_passed_on(schedule)
}

test "with no switch on, a partner takes all the nights that only it can use" {
  plan = bright_left_to_val(false)
  expect tally(plan, 4) == (0, 16, 55) and passed_on(plan) == 0
  expect balances(plan) == [183.3, 143.4, 114.6, 63.3, -504.6]
}

test "with its switch on, it passes on them, and nobody pays" {
  plan = bright_left_to_val(true)
  expect tally(plan, 4) == (0, 16, 0) and passed_on(plan) == 55
  expect balances(plan) == [6.7, -0.1, 4.1, -2.9, -7.8]
  expect plan.schedule().nights_of(:nobody)[0].date == Date { year: 2027, month: 2, day: 16 }
}

test "the switch is still on in the next season" {
  var plan = bright_left_to_val(true)
  plan.close_season()
  expect plan.roster.partners.map(partner => partner.passes_when_ahead)
    == [false, false, false, false, true]
  expect tally(plan, 4) == (0, 16, 1) and passed_on(plan) == 58
  expect balances(plan) == [-0.2, 2.9, 1.5, 1.2, -5.4]
}

test "a partner that passes keeps a reserved night, and pays for it" {
  var plan = bright_left_to_val(true)
  reserved = plan.nights().filter(night => night.date == Date { year: 2027, month: 2, day: 20 })
  plan.hold(reserved, :reserved(plan.roster.partners[4].id))
  expect plan.schedule().nights_of(:partner(4)).has(reserved[0])
  expect tally(plan, 4) == (0, 15, 1) and passed_on(plan) == 54
  expect balances(plan) == [-4.7, 2.0, 5.8, -1.9, -1.2]
}

test "a partner never passes on nights that it needs" {
  plan = example_with(["MER", "COR", "VAL"], if each(false, true) { ["EXO"] } else { [] })
  expect tally(plan, 2).2 == 55 and passed_on(plan) == 0
  expect balances(plan) == [14.9, 14.3, -33.2, 4.3, -0.3]
}

test "a lone partner is never ahead, so it never passes" {
  plan = plan_for([uniform("A", :usable, passes: true)])
  expect plan.schedule().nights_of(:partner(0)).size == 181
  expect balances(plan) == [0]
}

test "a partner picks while it's level, and passes from then on if nobody else spends" {
  plan = plan_for([uniform("A", :usable, passes: true), uniform("B", :unusable)])
  schedule = plan.schedule()
  expect schedule.nights_of(:partner(0)).map(night => night.date)
    == [Date { year: 2027, month: 6, day: 4 }]
  expect schedule.spent == [21.8, 0] and passed_on(plan) == 180
  expect balances(plan) == [-10.9, 10.9]
}

test "a partner picks again each time that another's spending brings it back" {
  partners = [uniform("A", :usable, passes: true), uniform("B", :usable), uniform("C", :unusable)]
  plan = plan_for(partners.map(partner => Partner { ..partner, prefers_runs: false }))
  expect tally(plan, 0) == (21, 20, 19) and passed_on(plan) == 0
  expect plan.schedule().nights_of(:partner(1)).size == 121
  expect balances(plan) == [-0.2, -877.8, 878.0]
}
