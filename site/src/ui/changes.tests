import csv
import test_tabs { css, open_tab }
import ../example { example_plan }
import ../fixtures { spring }
import ../partner { Partner }
import ../sample_plans { amended_example, published, published_example }
import ./controls { choose_from_menu }
import ./pages { balance_moves_shown, balances, cell, change_rows, open_plan, run_rows, small_plan }

with test_tabs

const two_nights = "Mon 8 Mar | Tue 9 Mar | 2 | Meridian University | Maintenance | 35.2"

test "a draft has no changes, and nor has a season that's just been published" {
  tab = open_plan(small_plan())
  tab.click("Changes")
  expect tab.has_text(css(".report"), "This season is a draft.")
  tab.click("Publish")
  expect tab.is_visible("No night has changed.") and balance_moves_shown(tab) == "0.0 0.0"
  expect tab.is_disabled("Download as CSV")
}

test "the rows and the balances' moves are the same after a reload, and in another tab" {
  set_time_limit(120s)
  tab = open_plan(example_plan(spring))
  other = open_tab("/")
  for button in ["Publish", cell(8)] { tab.click(button) }
  tab.type("Through", "Tue 9 Mar")
  tab.click("Maintenance")
  tab.reload()
  for one in [tab, other] {
    expect balances(one) == "+18.9 −5.6 −9.6 +0.1 −3.8"
    one.click("Changes")
    expect change_rows(one) == [two_nights]
      and balance_moves_shown(one) == "+24.0 −9.2 −7.1 −4.2 −3.5"
  }
}

test "a debt moves balances but no night, so there's nothing to publish again" {
  var plan = small_plan()
  plan.record_debt(2, 1, 7)
  plan.publish()
  plan.record_debt(1, 2, 100)
  tab = open_plan(plan)
  tab.click("Changes")
  expect balance_moves_shown(tab) == "−100.0 +100.0" and tab.is_disabled("Publish again")
  for button in [cell(7), "Nobody", "Publish again"] { tab.click(button) }
  expect tab.is_visible("Changes since version 2") and balance_moves_shown(tab) == "0.0 0.0"
}

test "the rows download as CSV, under the names that the partners have now" {
  var plan = amended_example()
  plan.update_partner(Partner { ..plan.roster.partners[0], name: "Meridian, \"North\"" })
  tab = open_plan(plan)
  for button in ["Changes", "Download as CSV"] { tab.click(button) }
  file = tab.downloads()[0]
  rows = csv.rows(file.text(), ',')
  expect file.name == "2027A-changes-since-version-1.csv" and rows.size == 2
  expect rows[0][1..] == ["Last night", "Nights", "From", "To", "Credits"]
  expect rows[1] == ["2027-03-08", "2027-03-09", "2", "Meridian, \"North\"", "Maintenance", "35.2"]
}

test "the runs and the calendar's CSV follow the amendments" {
  tab = open_plan(published(small_plan()))
  for button in [cell(7), "Reserve for Partner 2", "Runs"] { tab.click(button) }
  choose_from_menu(tab, "Download the calendar as CSV")
  expect run_rows(tab)[1] == "Partner 2 | Sun 7 Mar | Mon 8 Mar | 2 | 2 | 19.2 | 38.4"
  expect csv.rows(tab.downloads()[0].text(), ',')[35][..2] == ["2027-03-07", "Partner 2"]
}

test "every row is printed once, whichever tab is shown, even with a row for each night" {
  set_time_limit(120s)
  var plan = published_example()
  for at, night in plan.nights() {
    is_maintained = at % 2 == 0 and not plan.holds.has(night.date)
    plan.hold([night], if is_maintained { :maintenance } else { :empty })
  }

  tab = open_plan(plan)
  expect change_rows(tab).is_empty()
  tab.click(each("Balances", "Changes"))
  tab.set_printing(true)

  // The four nights that were already maintenance share a row.
  expect change_rows(tab).size == 178
}
