import test_tabs { css, open_tab }
import ./pages { balances, cell, open_plan, run_rows, small_plan, statement_rows }

with test_tabs

test "closing a season brings its balances into the next, and Undo reopens it" {
  tab = open_plan(small_plan())
  tab.click(cell(7))
  tab.click("Carry into 2027B")
  tab.click("Close the season")
  expect tab.is_visible("August 2027 to January 2028")
  expect statement_rows(tab).map(row => row.split_text(" | ").list()[6]) == ["−0.9", "+0.9"]
  expect tab.count(css(".night-panel")) == 0
  tab.click("Undo")
  expect tab.is_visible("February to July 2027")
  expect balances(tab) == "−0.9 +0.9"
}

test "a closed season's results stay as they were, whatever changes later" {
  tab = open_plan(small_plan())
  before = statement_rows(tab)
  for next in ["2027B", "2028A"] {
    tab.click("Carry into {next}")
    tab.click("Close the season")
    tab.type("Dark price", "4")
  }

  tab.click("Past seasons")
  expect tab.is_visible("An hour cost 4.0 dark, 1.4 half-lit and 1.0 bright.")
  tab.click("2027A")
  expect statement_rows(tab) == before
  expect run_rows(tab)[1] == "Partner 1 | Sun 7 Mar | Sun 7 Mar | 1 | 1 | 9.6 | 19.2"
}

test "a season isn't closed if the question is declined, or during a replay" {
  tab = open_plan(small_plan())
  tab.click("Carry into 2027B")
  tab.click("Cancel")
  tab.type("Picks made", "1")
  expect tab.is_disabled("Carry into 2027B")
  tab.click("Past seasons")
  expect tab.is_visible("When you carry a season's balances forward, its results are kept here.")
}

test "two tabs that close a season together close just one" {
  first = open_plan(small_plan())
  second = open_tab("/")
  for tab in [first, second] { tab.click("Carry into 2027B") }
  for tab in [first, second] { tab.click("Close the season") }
  expect second.is_visible("August 2027 to January 2028")
}
