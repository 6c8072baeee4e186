// What the page shows when a partner passes on nights.
import csv
import json
import test_tabs { BrowserTab, css }
import ../passing_cases { bright_left_to_val }
import ./pages { balances, open_example, open_plan, pass_switch }

with test_tabs

const taking_all = "+183.3 +143.4 +114.6 +63.3 −504.6"
const passing = "+6.7 −0.1 +4.1 −2.9 −7.8"

fn is_switch_on(tab: BrowserTab, opener: Str) -> Bool {
  tab.click(opener)
  is_on = tab.is_checked(pass_switch)
  tab.click("Cancel")
  is_on
}

test "the switch is off in the example, and for a new partner" {
  tab = open_example()
  for name in tab.texts(css(".partner strong")) { expect not is_switch_on(tab, "Edit {name}") }
  expect not is_switch_on(tab, "Add partner")
}

test "a plan that the browser kept before there was a switch opens with it off" {
  earlier = json.encode(bright_left_to_val(true))
    .replace(`,"passes_when_ahead":true`, "")
    .replace(`,"passes_when_ahead":false`, "")
  tab = open_example()
  tab.store(:unsent, "plan", earlier)
  tab.reload()
  expect balances(tab) == taking_all
}

test "the switch is taken back by Undo, and kept by a reload and into the next season" {
  tab = open_plan(bright_left_to_val(false))
  for button in ["Edit Valle Alto College", pass_switch, "Save"] { tab.click(button) }
  expect balances(tab) == passing
  tab.click("Undo")
  expect balances(tab) == taking_all and not is_switch_on(tab, "Edit Valle Alto College")
  tab.click("Redo")
  tab.reload()
  expect balances(tab) == passing
  for button in ["Carry into 2027B", "Close the season"] { tab.click(button) }
  expect balances(tab) == "−0.2 +2.9 +1.5 +1.2 −5.4"
    and is_switch_on(tab, "Edit Valle Alto College")
}

test "the CSV gives a night that was passed on to nobody, for nothing" {
  tab = open_plan(bright_left_to_val(true))
  for button in ["More", "Download the calendar as CSV"] { tab.click(button) }
  idle = csv.rows(tab.downloads()[0].text(), ',').filter(row => row[1] == "Nobody")
  expect idle.size == 55 and idle[0][0] == "2027-02-16" and idle.all(row => row[5] == "0.0")
}

test "What if follows the switch at every price" {
  tab = open_plan(bright_left_to_val(true))
  tab.click("What if")
  expect tab.texts(css(".all_nights .now")).last() == "VAL 16"
  line = tab.attribute(css(".all_nights .series:last-of-type polyline"), "points")

  // The current price's point comes from the schedule, and the others from samples.
  tab.type("Dark price", "4")
  expect tab.attribute(css(".all_nights .series:last-of-type polyline"), "points") == line
}
