import test_tabs { css }
import ./controls { select }
import ./pages { balances, cell, open_example, open_plan, outcome_of, six_tags, small_plan, tags }

with test_tabs

test "maintenance takes a run of nights, and can give them back" {
  tab = open_plan(small_plan())
  tab.click(cell(21))
  tab.type("Through", "Tue 23 Mar")
  tab.click("Maintenance")
  expect tab.texts(css(".totals")) == ["181 nights: 3 to partners, 3 to maintenance, 175 to nobody"]
  expect balances(tab) == "+6.3 −6.3"
  expect tab.attribute("Maintenance", "aria-pressed") == "true"
  tab.type("Through", "Wed 24 Mar")
  expect tab.attribute("Maintenance", "aria-pressed") == "false"
  tab.click("Whoever picks")
  expect balances(tab) == "−0.9 +0.9"
}

test "a night can be kept empty, and doing that twice is one step for Undo" {
  tab = open_plan(small_plan())
  tab.click(cell(7))
  for _ in 0..2 { tab.click("Nobody") }
  expect six_tags(tab) == "– P1 P2 P1 P1 P1"
  expect outcome_of(tab, 7) == "Kept empty by the scheduler."
  tab.click("Undo")
  expect six_tags(tab) == "P1 P2 P1 P1 P1 P1"
}

test "a reservation is charged, and skips the nights that the partner can't use" {
  tab = open_plan(small_plan())
  tab.click(cell(7))
  tab.type("Through", "Tue 9 Mar")
  tab.click("Reserve for Partner 2")
  expect tab.is_visible("Skipped 1 night that Partner 2 can't use.")
  expect six_tags(tab) == "P2 P2 P1 P1 P1 P1"
  expect balances(tab) == "+18.3 −18.3"
  expect tab.texts(css(".night.held .day")) == ["7", "8"]
  expect outcome_of(tab, 7) == "Reserved for Partner 2."
  expect outcome_of(tab, 9) == "No partner can use it."
}

test "a night that was skipped isn't reserved, even once the partner can use it" {
  set_time_limit(120s)
  tab = open_example()
  select(tab, "02-14", "Wed 17 Feb")
  tab.click("Reserve for Tasman Deep Survey")
  expect tab.is_visible("Skipped 2 nights that Tasman Deep Survey can't use.")
  for button in ["Edit Tasman Deep Survey", "February, bright: unusable", "Save"] {
    tab.click(button)
  }

  expect tab.texts(css(".night.held .day")) == ["14", "15"]
  expect tags(tab, ["02-14", "02-15", "02-16", "02-17"]) == "TAS TAS EXO EXO"
  expect balances(tab) == "+2.4 +3.6 −2.5 +3.2 −6.7"
}
