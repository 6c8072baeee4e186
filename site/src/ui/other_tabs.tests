// Several tabs share one plan, and none of them may erase what another has done.
import json
import test_tabs { BrowserTab, css, open_tab }
import ../fixtures { march, member, night }
import ../observatory { Observatory }
import ../season { Season }
import ./pages { cell, kept_plan, open_plan, small_plan, status }

with test_tabs

test "a tab that was asleep can't erase what another tab has marked unusable" {
  var plan = small_plan()
  tab = open_plan(plan)
  plan.mark_dates(2, [night(8, :dark)], true)
  tab.store(:unsent, "plan", json.encode(plan), is_heard: false)
  tab.click(cell(21))
  tab.click("Maintenance")
  expect kept_plan(tab).roster.partners[1].unusable_dates.has(march(8))
}

// Every way to change the plan with a button.
pub type Change =
  | hold
  | reserve
  | mark
  | swap
  | join
  | reshare
  | leave
  | owe
  | move_site
  | move_season
  | close
  | publish
  | withdraw
  | start_again
  | undo
  | redo

// Takes all but the last step of a change, and returns the button that would finish it.
pub fn begin(tab: BrowserTab, change: Change) -> Text {
  match change {
    :hold | :reserve | :mark => tab.click(cell(21))
    :swap => {
      tab.click("Publish")
      fill_in(tab, cell(7), "Swap with", "Mon 8 Mar")
    }
    :join => fill_in(tab, "Add partner", "Name", "Leiden")
    :reshare => fill_in(tab, "Edit Partner 2", "Shares", "7")
    :leave => for button in ["Edit Partner 2", "Remove…"] { tab.click(button) }
    :owe => fill_in(tab, "Record a debt", "Credits", "5")
    :move_site => fill_in(tab, css(".settings"), "Observatory", "Hanle, India")
    :move_season => fill_in(tab, css(".settings"), "Year", "2030")
    :close => tab.click("Carry into 2027B")
    :publish => {}
    :withdraw => for button in ["Publish", "Withdraw"] { tab.click(button) }
    :start_again => for button in ["More", "Start again with no partners"] { tab.click(button) }
    :undo | :redo => for button in [cell(22), "Nobody", "Maintenance", "Undo"] { tab.click(button) }
  }

  last_button(change)
}

table last_button(change: Change) -> Str {
  :hold        => "Maintenance"
  :reserve     => "Reserve for Partner 2"
  :mark        => "Unusable for Partner 2"
  :swap        => "Swap"
  :join or :reshare or :move_site or :move_season => "Save"
  :leave       => "Remove"
  :owe         => "Record"
  :close       => "Close the season"
  :publish     => "Publish"
  :withdraw    => "Withdraw the season"
  :start_again => "Replace"
  :undo        => "Undo"
  :redo        => "Redo"
}

fn fill_in(tab: BrowserTab, button: Str, field: Str, text: Str) {
  tab.click(button)
  tab.type(field, text)
}

test "no change is saved over a plan that the tab hasn't seen" {
  set_time_limit(120s)
  tab = open_plan(small_plan())
  button = begin(tab, Change.all[each(0..Change.all.size)])
  var theirs = small_plan()
  theirs.add_partner(member(3, 1))
  tab.store(:unsent, "plan", json.encode(theirs), is_heard: false)
  tab.click(button)
  expect kept_plan(tab) == theirs
  expect tab.count(css(".partner")) == 3
  expect tab.count(css(".toast")) == 1 and tab.has_text(css(".toast"), "in another tab")

  // A form stays open, with what was typed in it.
  if button is "Save" | "Record" { expect tab.is_visible(button) }
}

test "removing a partner that has already left doesn't remove the newcomer that has its id" {
  first = open_plan(small_plan())
  second = open_tab("/")
  button = begin(first, :leave)
  for change in [Change.leave, :join] { second.click(begin(second, change)) }
  first.click(button)
  expect first.texts(css(".partner .tag")) == ["P1", "LEI"]
}

test "a dialog that was left open changes only what it was opened and edited for" {
  set_time_limit(120s)
  change = each(Change.move_season, :move_site, :owe, :reshare, :leave, :close)
  first = open_plan(small_plan())
  second = open_tab("/")
  button = begin(first, change)
  for other in [Change.leave, :join, :move_site] { second.click(begin(second, other)) }
  fill_in(second, css(".settings"), "Half", "B: Aug to Jan")
  second.type("Latitude, ° north", "10")
  second.click("Save")

  // The partner or the season that the rest were about has gone, so they have nothing to change.
  var expected = kept_plan(second)
  if change == :move_season { expected.choose_season(Season { year: 2030, half: :b }) }
  if change == :move_site { expected.choose_site(Observatory.hanle.site()) }
  first.click(button)
  expect kept_plan(first) == expected
}

test "a dialog that was left open can't change what another tab has since published" {
  set_time_limit(120s)
  change = each(Change.join, :reshare, :leave, :move_site, :move_season)
  first = open_plan(small_plan())
  second = open_tab("/")
  button = begin(first, change)
  second.click("Publish")
  expected = kept_plan(second)
  if change is :move_site | :move_season {
    expect first.is_disabled(button)
  } else {
    first.click(button)
  }

  expect kept_plan(first) == expected and first.has_text(css("dialog"), "season is published")
  expect first.count(css(".toast")) == 0
}

test "a tab that was asleep can't reprice a published season, or undo its publishing" {
  var plan = small_plan()
  tab = open_plan(plan)
  plan.publish()
  tab.store(:unsent, "plan", json.encode(plan), is_heard: false)
  tab.type("Dark price", "3")
  expect kept_plan(tab) == plan and tab.has_text(css(".toast"), "in another tab")
  expect tab.is_disabled("Undo") and tab.value("Dark price") == "2"
}

test "a withdrawal that was left open doesn't withdraw the next season" {
  first = open_plan(small_plan())
  second = open_tab("/")
  button = begin(first, :withdraw)
  for change in [Change.close, :publish] { second.click(begin(second, change)) }
  first.click(button)
  expect status(first) == "Version 1 is published. 0 nights have changed since."
}
