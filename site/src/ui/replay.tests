import test_tabs { css, open_tab, wait }
import ./pages { balances, open_plan, outcome_of, six_tags, small_plan }

with test_tabs

test "the slider shows the calendar and the balances partway through" {
  tab = open_plan(small_plan())
  tab.type("Picks made", "1")
  expect six_tags(tab) == "P1 – – – – –"
  expect balances(tab) == "−4.8 +4.8"
  expect tab.is_visible("Pick 2: Partner 2 is 4.8 credits behind its share, and takes Mon 8 Mar.")
  expect tab.texts(css(".night.next .day")) == ["8"]
  expect outcome_of(tab, 8) == "Not picked yet."
}

test "a replay can be paused, goes on to the end, and can be watched again" {
  tab = open_plan(small_plan())
  tab.click("Watch them pick")
  wait(3200ms)
  tab.click("Pause")
  wait(10s)
  expect six_tags(tab) == "P1 P2 – – – –"
  tab.click("Go on")
  wait(10s)
  expect balances(tab) == "−0.9 +0.9"
  tab.click("Watch them pick")
  expect six_tags(tab) == "– – – – – –"
  tab.click("Skip to the end")
  expect six_tags(tab) == "P1 P2 P1 P1 P1 P1"
}

test "changing the plan ends a replay" {
  tab = open_plan(small_plan())
  tab.click("Watch them pick")
  tab.type("Half-lit price", "1")
  expect six_tags(tab) == "P1 P2 P1 P1 P1 P1"
  tab.type("Picks made", "2")
  wait(10s)
  expect six_tags(tab) == "P1 P2 – – – –"
  tab.click("Undo")
  expect balances(tab) == "−0.9 +0.9"
}

test "another tab's change ends a replay too" {
  first = open_plan(small_plan())
  first.type("Picks made", "1")
  open_tab("/").type("Half-lit price", "1")
  expect six_tags(first) == "P1 P2 P1 P1 P1 P1"
}

test "what the browser's own command prints is the finished schedule, or says that it isn't" {
  set_time_limit(120s)
  tab = open_plan(small_plan())
  finished = six_tags(tab)
  for picks in 0..=6 {
    tab.type("Picks made", "{picks}")
    tab.set_printing(true)
    warning = "This schedule is unfinished. It shows {picks} of 6 picks."
    expect tab.is_visible(warning) == (six_tags(tab) != finished)
    tab.set_printing(false)
  }
}
