// What the page shows when a partner passes on nights.
import csv
import json
import test_tabs { BrowserTab, css }
import ../fixtures { night }
import ../partner { Partner }
import ../plan { Plan }
import ../sample_plans { bright_left_to_val, plan_for, uniform }
import ./controls { choose_from_menu }
import ./pages { balances, open_example, open_plan, outcome_of, pass_switch, six_tags, small_plan }

with test_tabs

const taking_all = "+183.3 +143.4 +114.6 +63.3 −504.6"
const passing = "+6.7 −0.1 +4.1 −2.9 −7.8"

fn is_switch_on(tab: BrowserTab, opener: Str) -> Bool {
  tab.click(opener)
  is_on = tab.is_checked(pass_switch)
  tab.click("Cancel")
  is_on
}

test "the switch is off in the example, and for a new partner" {
  tab = open_example()
  for name in tab.texts(css(".partner strong")) { expect not is_switch_on(tab, "Edit {name}") }
  expect not is_switch_on(tab, "Add partner")
}

test "a plan that the browser kept before there was a switch opens with it off" {
  earlier = json.encode(bright_left_to_val(true))
    .replace(`,"passes_when_ahead":true`, "")
    .replace(`,"passes_when_ahead":false`, "")
  tab = open_example()
  tab.store(:unsent, "plan", earlier)
  tab.reload()
  expect balances(tab) == taking_all
}

test "the switch is taken back by Undo, and kept by a reload and into the next season" {
  tab = open_plan(bright_left_to_val(false))
  for button in ["Edit Valle Alto College", pass_switch, "Save"] { tab.click(button) }
  expect balances(tab) == passing
  tab.click("Undo")
  expect balances(tab) == taking_all and not is_switch_on(tab, "Edit Valle Alto College")
  tab.click("Redo")
  tab.reload()
  expect balances(tab) == passing
  for button in ["Carry into 2027B", "Close the season"] { tab.click(button) }
  expect balances(tab) == "−0.2 +2.9 +1.5 +1.2 −5.4"
    and is_switch_on(tab, "Edit Valle Alto College")
}

test "the CSV gives a night that was passed on to nobody, for nothing" {
  tab = open_plan(bright_left_to_val(true))
  choose_from_menu(tab, "Download the calendar as CSV")
  idle = csv.rows(tab.downloads()[0].text(), ',').filter(row => row[1] == "Nobody")
  expect idle.size == 55 and idle[0][0] == "2027-02-16" and idle.all(row => row[5] == "0.0")
}

test "What if follows the switch at every price" {
  tab = open_plan(bright_left_to_val(true))
  tab.click("What if")
  expect tab.texts(css(".all_nights .now")).last() == "VAL 16"
  line = tab.attribute(css(".all_nights .series:last-of-type polyline"), "points")

  // The current price's point comes from the schedule, and the others from samples.
  tab.type("Dark price", "4")
  expect tab.attribute(css(".all_nights .series:last-of-type polyline"), "points") == line
}

fn passed_on(tab: BrowserTab) -> List<Text> { tab.texts(css(".passed-on")) }

test "the schedule counts the nights that were passed on, and each names who passed" {
  tab = open_plan(bright_left_to_val(false))
  expect passed_on(tab).is_empty()
  for button in ["Edit Valle Alto College", pass_switch, "Save"] { tab.click(button) }
  expect passed_on(tab) == ["55 nights were passed on."]
  tab.click(css("#night-2027-02-16"))
  expect tab.is_visible("Valle Alto College passed, since it's ahead and doesn't need it.")
  tab.click("Undo")
  expect passed_on(tab).is_empty()
}

// Partner 2 takes the two dark nights and the half-lit one, and passes on the three bright ones.
// Partner 1 can use no night.
fn small_plan_with_passes() -> Plan {
  var plan = small_plan()
  plan.mark_dates(1, plan.nights(), true)
  var partner = Partner { ..plan.roster.partners[1], passes_when_ahead: true }
  partner.wishes.set(3, :dark, :needed)
  partner.wishes.set(3, :half_lit, :needed)
  plan.update_partner(partner)
  plan
}

test "a night that's kept empty or that nobody can use wasn't passed on, but a lapsed reservation was" {
  var plan = small_plan_with_passes()
  plan.hold([night(21, :bright)], :empty)
  plan.hold([night(22, :bright)], :maintenance)
  plan.mark_dates(1, [night(23, :bright)], false)
  plan.hold([night(23, :bright)], :reserved(1))
  plan.mark_dates(1, [night(23, :bright)], true)
  tab = open_plan(plan)
  expect passed_on(tab) == ["1 night was passed on."]
  expect outcome_of(tab, 9) == "No partner can use it."
  expect outcome_of(tab, 21) == "Kept empty by the scheduler."
  expect outcome_of(tab, 23)
    == "Partner 1 can't use it, so its reservation is passed over. "
      + "Partner 2 passed, since it's ahead and doesn't need it."
}

test "a night names everyone who passed on it, and nobody who can't use it" {
  partners = [
    uniform("A", :usable, passes: true),
    uniform("B", :unusable, passes: true),
    uniform("C", :usable, passes: true),
  ]
  expect outcome_of(open_plan(plan_for(partners)), 22)
    == "A and C passed, since they're ahead and don't need it."
}

test "no night has been passed on until a replay ends" {
  tab = open_plan(small_plan_with_passes())
  tab.type("Picks made", "2")
  expect six_tags(tab) == "P2 P2 – – – –"
  expect outcome_of(tab, 21) == "Not picked yet." and passed_on(tab).is_empty()
  tab.click("Skip to the end")
  expect six_tags(tab) == "P2 P2 P2 – – –"
  expect outcome_of(tab, 21) == "Partner 2 passed, since it's ahead and doesn't need it."
  expect passed_on(tab) == ["3 nights were passed on."]
}

test "paper has the count too" {
  set_time_limit(120s)
  tab = open_plan(small_plan_with_passes())
  tab.set_printing(true)
  expect tab.is_visible("3 nights were passed on.")
}

// The shares are equal, and Partner 3 can use no night. Partner 1 takes the 7th and Partner 2 the
// 8th, which leaves each 6.4 ahead. The next turn would be Partner 1's, since it's listed first.
test "a pick's reason names a partner that passed the turn, on the night and in the replay" {
  var plan = small_plan()
  plan.update_partner(Partner { ..plan.roster.partners[0], share: 1, passes_when_ahead: true })
  plan.add_partner(uniform("Partner 3", :unusable))
  tab = open_plan(plan)
  reason =
    "6.4 credits ahead, since Partner 1 passed and the others behind it had no usable nights left"
  expect outcome_of(tab, 14) == "Partner 2 took it with pick 3, when it was {reason}."
  tab.type("Picks made", "2")
  expect tab.is_visible("Pick 3: Partner 2 is {reason}, and takes Sun 14 Mar.")
  for button in ["Edit Partner 1", pass_switch, "Save"] { tab.click(button) }
  expect outcome_of(tab, 14)
    == "Partner 1 took it with pick 3, when it was 6.4 credits ahead, since those behind had no usable nights left."
}

test "on a wide screen, the calendar stays put when a replay hides the count" {
  set_time_limit(120s)
  tab = open_plan(small_plan_with_passes())
  tab.resize(1280, 900)
  before = tab.bounding_box(css(".months"))
  tab.type("Picks made", "1")
  expect passed_on(tab).is_empty() and tab.bounding_box(css(".months")) == before
}
