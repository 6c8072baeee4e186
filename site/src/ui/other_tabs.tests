// Several tabs share one plan, and none of them may erase what another has done.
import json
import test_tabs
import ../fixtures { march, night }
import ./pages { cell, kept_plan, open_plan, small_plan }

with test_tabs

test "a tab that was asleep can't erase what another tab has marked unusable" {
  var plan = small_plan()
  tab = open_plan(plan)
  plan.mark_dates(2, [night(8, :dark)], true)
  tab.store(:unsent, "plan", json.encode(plan), is_heard: false)
  tab.click(cell(21))
  tab.click("Maintenance")
  expect kept_plan(tab).roster.partners[1].unusable_dates.has(march(8))
}
