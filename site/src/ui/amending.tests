// What the page shows as a published season is amended.
import test_tabs { css }
import ../sample_plans { bright_left_to_val, published, published_example }
import ./controls { fill_in, select }
import ./pages {
  balances, cell, change_rows, changed, kept_plan, open_example, open_nights, open_plan,
  open_published, outcome_of, six_tags, small_plan, status,
}

with test_tabs

test "marked nights are given back and counted as open, until whoever picks takes them" {
  set_time_limit(120s)
  tab = open_published()
  select(tab, "04-01", "Sun 4 Apr")
  tab.click("Unusable for Tasman Deep Survey")
  expect tab.is_visible("4 nights were given back by Tasman Deep Survey.")
  expect open_nights(tab) == ["4 nights are open."] and changed(tab) == "1 – 2 – 3 – 4 –"
  tab.click("Unusable for Tasman Deep Survey")
  expect balances(tab) == "−29.8 −16.5 −18.0 +72.3 −8.0" and changed(tab) == "1 – 2 – 3 – 4 –"
  for button in ["Undo", "Whoever picks"] { tab.click(button) }
  expect open_nights(tab) == ["0 nights are open."] and changed(tab) == "1 MER 2 EXO 3 COR 4 VAL"
  expect balances(tab) == "−24.3 −15.8 −21.7 +81.5 −19.7"
}

test "nights that a partner can't use are skipped, and a night that returns isn't marked" {
  tab = open_published()
  select(tab, "02-14", "Wed 17 Feb")
  tab.click("Reserve for Tasman Deep Survey")
  expect tab.is_visible("Skipped 2 nights that Tasman Deep Survey can't use.")
  expect changed(tab) == "14 TAS 15 TAS" and balances(tab) == "−5.1 +3.6 −2.5 −18.1 +22.1"
  select(tab, "02-14", "Mon 15 Feb")
  tab.click("Reserve for Valle Alto College")
  expect changed(tab) == "" and tab.is_disabled("Publish again")
}

test "a wish gives nights back, and one Undo restores the wish and the nights" {
  tab = open_published()
  for button in ["Edit Exoplanet Alliance", "July, bright: needed", "Save"] { tab.click(button) }
  expect tab.is_visible("9 nights were given back by Exoplanet Alliance.")
  expect open_nights(tab) == ["9 nights are open."]
  expect balances(tab) == "−36.1 −21.6 +75.0 −7.3 −10.0"
  tab.click("Undo")
  expect kept_plan(tab) == published_example()
}

test "open nights are counted in place of those that were passed on" {
  tab = open_plan(bright_left_to_val(true))
  expect open_nights(tab).is_empty() and tab.count(css(".passed-on")) == 1
  tab.click("Publish")
  expect open_nights(tab) == ["55 nights are open."] and tab.count(css(".passed-on")) == 0
}

test "a night says whose it was in the latest version, and whose it is now" {
  tab = open_plan(published(small_plan()))
  for button in [cell(7), "Nobody", cell(8), "Unusable for Partner 2", cell(14), "Maintenance"] {
    tab.click(button)
  }

  expect outcome_of(tab, 7) == "In version 1: Partner 1. Now: Nobody. Kept empty by the scheduler."
  expect outcome_of(tab, 8) == "In version 1: Partner 2. Now: Nobody. It's open."
  expect outcome_of(tab, 9) == "In version 1: Nobody. Now: Nobody. No partner can use it."
  expect outcome_of(tab, 14) == "In version 1: Partner 1. Now: Maintenance."
  expect tab.attribute(cell(14), "aria-label") == "Sun 14 Mar, half-lit: Maintenance, changed"
  tab.click("Publish again")
  expect outcome_of(tab, 14) == "In version 2: Maintenance. Now: Maintenance."
  expect changed(tab) == ""
}

test "a reserved night that was given back can be given again" {
  tab = open_plan(published(small_plan()))
  for button in [cell(7), "Reserve for Partner 2"] { tab.click(button) }
  for _ in 0..2 { tab.click("Unusable for Partner 2") }
  expect six_tags(tab) == "– P2 P1 P1 P1 P1"
  expect tab.attribute("Reserve for Partner 2", "aria-pressed") == "false"
  tab.click("Reserve for Partner 2")
  expect six_tags(tab) == "P2 P2 P1 P1 P1 P1"
  expect tab.attribute("Reserve for Partner 2", "aria-pressed") == "true"
}

test "a draft gives nothing back, even if a mark leaves a night idle" {
  tab = open_plan(small_plan())
  for button in [cell(7), "Unusable for Partner 1", "Unusable for Partner 2"] { tab.click(button) }
  expect six_tags(tab).starts_with("–") and tab.count(css(".toast")) == 0
}

test "a night that's kept empty isn't open, nor passed on once the season is withdrawn" {
  set_time_limit(120s)
  tab = open_plan(bright_left_to_val(true))
  unmoved = "+6.7 −0.1 +4.1 −2.9 −7.8"
  expect tab.is_visible("55 nights were passed on.") and balances(tab) == unmoved
  tab.click("Publish")
  expect open_nights(tab) == ["55 nights are open."] and balances(tab) == unmoved
  for button in [css("#night-2027-02-16"), "Nobody"] { tab.click(button) }
  expect open_nights(tab) == ["54 nights are open."] and balances(tab) == unmoved
  expect tab.is_visible("In version 1: Nobody. Now: Nobody. Kept empty by the scheduler.")
  expect status(tab) == "Version 1 is published. 0 nights have changed since."
  for button in ["Withdraw", "Withdraw the season"] { tab.click(button) }
  expect tab.is_visible("54 nights were passed on.") and balances(tab) == unmoved
}

test "a night that's too short isn't passed on or open, and can't be given to a partner" {
  set_time_limit(120s)
  tab = open_example()
  fill_in(tab, css(".settings"), "Latitude, ° north", "60")
  tab.click("Save")
  expect tab.is_visible("181 nights: 76 to partners, 4 to maintenance, 101 to nobody")
  expect tab.count(css(".passed-on")) == 0 and balances(tab) == "−0.8 −1.1 +2.5 −5.6 +5.0"
  for button in ["Publish", css("#night-2027-06-21")] { tab.click(button) }
  expect open_nights(tab) == ["0 nights are open."]
  expect tab.is_visible("In version 1: Nobody. Now: Nobody. The sky is dark for less than an hour.")
  tab.click("Reserve for Meridian University")
  expect tab.is_visible("Skipped 1 night that Meridian University can't use.")
  expect status(tab) == "Version 1 is published. 0 nights have changed since."
}

test "an edit that renames a partner gives nights back under its new name, in one step" {
  set_time_limit(120s)
  tab = open_published()
  fill_in(tab, "Edit Tasman Deep Survey", "Name", "Tasman Survey")
  for button in ["February, dark: needed", "Save"] { tab.click(button) }
  expect tab.is_visible("3 nights were given back by Tasman Survey.")
  expect balances(tab) == "−19.7 −8.3 −11.7 +44.6 −4.9"
  tab.click("Changes")
  expect change_rows(tab) == ["Wed 3 Feb | Fri 5 Feb | 3 | Tasman Survey | Nobody | 45.8"]
  tab.click("Undo")
  expect kept_plan(tab) == published_example()
}
