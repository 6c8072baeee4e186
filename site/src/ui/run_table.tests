import test_tabs
import ../fixtures { night }
import ./pages { open_plan, run_rows, small_plan }

with test_tabs

test "nights in a row with one owner are listed as a run, and only a partner's are charged" {
  var plan = small_plan()
  for day in 9..=13 { plan.hold([night(day, :dark)], :maintenance) }
  tab = open_plan(plan)
  tab.type("Picks made", "1")  // A replay makes no difference to the list.
  tab.click("Runs")
  rows = run_rows(tab)
  expect rows.size == 8
  expect rows[0].starts_with("Nobody | Mon 1 Feb | Sat 6 Mar | 34 |")
  expect rows[1..7] == [
    "Partner 1 | Sun 7 Mar | Sun 7 Mar | 1 | 1 | 9.6 | 19.2",
    "Partner 2 | Mon 8 Mar | Mon 8 Mar | 1 | 1 | 9.6 | 19.2",
    "Maintenance | Tue 9 Mar | Sat 13 Mar | 5 | 4 | 48.0 | 0.0",
    "Partner 1 | Sun 14 Mar | Sun 14 Mar | 1 | 0 | 9.6 | 13.4",
    "Nobody | Mon 15 Mar | Sat 20 Mar | 6 | 0 | 57.6 | 0.0",
    "Partner 1 | Sun 21 Mar | Tue 23 Mar | 3 | 0 | 28.8 | 28.8",
  ]
  expect rows[7].starts_with("Nobody | Wed 24 Mar | Sat 31 Jul | 130 |")
}
