// Several tabs share one plan, and none of them may erase what another has done.
import json
import test_tabs { css, open_tab }
import ../fixtures { march, member, night }
import ../observatory { Observatory }
import ../sample_plans { nights_in, tas }
import ../season { Season }
import ./button_changes { ButtonChange, begin }
import ./controls { fill_in }
import ./pages { balances, cell, kept_plan, open_example, open_plan, small_plan, status }

with test_tabs

test "a tab that was asleep can't erase what another tab has marked unusable" {
  var plan = small_plan()
  tab = open_plan(plan)
  plan.mark_dates(2, [night(8, :dark)], true)
  tab.store(:unsent, "plan", json.encode(plan), is_heard: false)
  tab.click(cell(21))
  tab.click("Maintenance")
  expect kept_plan(tab).roster.partners[1].unusable_dates.has(march(8))
}

test "no change is saved over a plan that the tab hasn't seen" {
  set_time_limit(120s)
  tab = open_plan(small_plan())
  button = begin(tab, ButtonChange.all[each(0..ButtonChange.all.size)])
  var theirs = small_plan()
  theirs.add_partner(member(3, 1))
  tab.store(:unsent, "plan", json.encode(theirs), is_heard: false)
  tab.click(button)
  expect kept_plan(tab) == theirs
  expect tab.count(css(".partner")) == 3
  expect tab.count(css(".toast")) == 1 and tab.has_text(css(".toast"), "in another tab")

  // A form stays open, with what was typed in it.
  if button is "Save" | "Record" { expect tab.is_visible(button) }
}

test "removing a partner that has already left doesn't remove the newcomer that has its id" {
  first = open_plan(small_plan())
  second = open_tab("/")
  button = begin(first, :leave)
  for change in [ButtonChange.leave, :join] { second.click(begin(second, change)) }
  first.click(button)
  expect first.texts(css(".partner .tag")) == ["P1", "LEI"]
}

test "a dialog that was left open changes only what it was opened and edited for" {
  set_time_limit(120s)
  change = each(ButtonChange.move_season, :move_site, :owe, :reshare, :leave, :close)
  first = open_plan(small_plan())
  second = open_tab("/")
  button = begin(first, change)
  for other in [ButtonChange.leave, :join, :move_site] { second.click(begin(second, other)) }
  fill_in(second, css(".settings"), "Half", "B: Aug to Jan")
  second.type("Latitude, ° north", "10")
  second.click("Save")

  // The partner or the season that the rest were about has gone, so they have nothing to change.
  var expected = kept_plan(second)
  if change == :move_season { expected.choose_season(Season { year: 2030, half: :b }) }
  if change == :move_site { expected.choose_site(Observatory.hanle.site()) }
  first.click(button)
  expect kept_plan(first) == expected
}

test "a dialog that was left open can't change what another tab has since published" {
  set_time_limit(120s)
  change = each(ButtonChange.join, :reshare, :leave, :move_site, :move_season)
  first = open_plan(small_plan())
  second = open_tab("/")
  button = begin(first, change)
  second.click("Publish")
  expected = kept_plan(second)
  if change is :move_site | :move_season {
    expect first.is_disabled(button)
  } else {
    first.click(button)
  }

  expect kept_plan(first) == expected and first.has_text(css("dialog"), "season is published")
  expect first.count(css(".toast")) == 0
}

test "a slider joins a change that its tab hasn't seen, and none of that drag can be undone" {
  set_time_limit(120s)
  tab = open_example()
  var plan = kept_plan(tab)
  plan.mark_dates(tas, nights_in(plan, 2, 3, 3), true)
  tab.store(:unsent, "plan", json.encode(plan), is_heard: false)
  if each(false, true) { tab.type("Dark price", "2.5") }
  tab.type("Dark price", "3")
  plan.set_price(:dark, 3)
  expect kept_plan(tab) == plan and balances(tab) == "+2.6 −2.4 −3.8 −0.7 +4.3"
  expect tab.count(css(".toast")) == 0 and tab.is_disabled("Undo")
}

test "a tab that was asleep can't reprice a published season, or undo its publishing" {
  var plan = small_plan()
  tab = open_plan(plan)
  plan.publish()
  tab.store(:unsent, "plan", json.encode(plan), is_heard: false)
  tab.type("Dark price", "3")
  expect kept_plan(tab) == plan and tab.has_text(css(".toast"), "in another tab")
  expect tab.is_disabled("Undo") and tab.value("Dark price") == "2"
}

test "a withdrawal that was left open doesn't withdraw the next season" {
  first = open_plan(small_plan())
  second = open_tab("/")
  button = begin(first, :withdraw)
  for change in [ButtonChange.close, :publish] { second.click(begin(second, change)) }
  first.click(button)
  expect status(first) == "Version 1 is published. 0 nights have changed since."
}
