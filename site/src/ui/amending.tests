// What the page shows as a published season is amended.
import test_tabs { css }
import ../sample_plans { bright_left_to_val, published, published_example }
import ./controls { select }
import ./pages {
  balances, cell, changed, kept_plan, open_nights, open_plan, open_published, outcome_of, six_tags,
  small_plan,
}

with test_tabs

test "marked nights are given back and counted as open, until whoever picks takes them" {
  set_time_limit(120s)
  tab = open_published()
  select(tab, "04-01", "Sun 4 Apr")
  tab.click("Unusable for Tasman Deep Survey")
  expect tab.is_visible("4 nights were given back by Tasman Deep Survey.")
  expect open_nights(tab) == ["4 nights are open."] and changed(tab) == "1 – 2 – 3 – 4 –"
  tab.click("Unusable for Tasman Deep Survey")
  expect balances(tab) == "−29.8 −16.5 −18.0 +72.3 −8.0" and changed(tab) == "1 – 2 – 3 – 4 –"
  for button in ["Undo", "Whoever picks"] { tab.click(button) }
  expect open_nights(tab) == ["0 nights are open."] and changed(tab) == "1 MER 2 EXO 3 COR 4 VAL"
  expect balances(tab) == "−24.3 −15.8 −21.7 +81.5 −19.7"
}

test "nights that a partner can't use are skipped, and a night that returns isn't marked" {
  tab = open_published()
  select(tab, "02-14", "Wed 17 Feb")
  tab.click("Reserve for Tasman Deep Survey")
  expect tab.is_visible("Skipped 2 nights that Tasman Deep Survey can't use.")
  expect changed(tab) == "14 TAS 15 TAS" and balances(tab) == "−5.1 +3.6 −2.5 −18.1 +22.1"
  select(tab, "02-14", "Mon 15 Feb")
  tab.click("Reserve for Valle Alto College")
  expect changed(tab) == "" and tab.is_disabled("Publish again")
}

test "a wish gives nights back, and one Undo restores the wish and the nights" {
  tab = open_published()
  for button in ["Edit Exoplanet Alliance", "July, bright: needed", "Save"] { tab.click(button) }
  expect tab.is_visible("9 nights were given back by Exoplanet Alliance.")
  expect open_nights(tab) == ["9 nights are open."]
  expect balances(tab) == "−36.1 −21.6 +75.0 −7.3 −10.0"
  tab.click("Undo")
  expect kept_plan(tab) == published_example()
}

test "open nights are counted in place of those that were passed on" {
  tab = open_plan(bright_left_to_val(true))
  expect open_nights(tab).is_empty() and tab.count(css(".passed-on")) == 1
  tab.click("Publish")
  expect open_nights(tab) == ["55 nights are open."] and tab.count(css(".passed-on")) == 0
}

test "a night says whose it was in the latest version, and whose it is now" {
  tab = open_plan(published(small_plan()))
  for button in [cell(7), "Nobody", cell(8), "Unusable for Partner 2", cell(14), "Maintenance"] {
    tab.click(button)
  }

  expect outcome_of(tab, 7) == "In version 1: Partner 1. Now: Nobody. Kept empty by the scheduler."
  expect outcome_of(tab, 8) == "In version 1: Partner 2. Now: Nobody. It's open."
  expect outcome_of(tab, 9) == "In version 1: Nobody. Now: Nobody. No partner can use it."
  expect outcome_of(tab, 14) == "In version 1: Partner 1. Now: Maintenance."
  expect tab.attribute(cell(14), "aria-label") == "Sun 14 Mar, half-lit: Maintenance, changed"
  tab.click("Publish again")
  expect outcome_of(tab, 14) == "In version 2: Maintenance. Now: Maintenance."
  expect changed(tab) == ""
}

test "a reserved night that was given back can be given again" {
  tab = open_plan(published(small_plan()))
  for button in [cell(7), "Reserve for Partner 2"] { tab.click(button) }
  for _ in 0..2 { tab.click("Unusable for Partner 2") }
  expect six_tags(tab) == "– P2 P1 P1 P1 P1"
  expect tab.attribute("Reserve for Partner 2", "aria-pressed") == "false"
  tab.click("Reserve for Partner 2")
  expect six_tags(tab) == "P2 P2 P1 P1 P1 P1"
  expect tab.attribute("Reserve for Partner 2", "aria-pressed") == "true"
}

test "a draft gives nothing back, even if a mark leaves a night idle" {
  tab = open_plan(small_plan())
  for button in [cell(7), "Unusable for Partner 1", "Unusable for Partner 2"] { tab.click(button) }
  expect six_tags(tab).starts_with("–") and tab.count(css(".toast")) == 0
}
