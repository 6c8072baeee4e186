import test_tabs { css }
import ../fixtures { member }
import ./pages { open_plan, small_plan }

with test_tabs

test "a season's close, a debt or a departure is refused if a balance would pass its limit" {
  var plan = small_plan()
  plan.add_partner(member(3, 1))
  plan.mark_dates(2, plan.nights(), true)
  plan.record_debt(1, 2, 1_000_000_000)
  plan.add_partner(member(4, 1))
  plan.record_debt(3, 4, 50)
  tab = open_plan(plan)
  match each("close", "debt", "departure") {
    "close" => for button in ["Carry into 2027B", "Close the season"] { tab.click(button) }
    "debt" => {
      tab.click("Record a debt")
      tab.type("Credits", "0.1")
      tab.click("Record")
    }
    else => for button in ["Edit Partner 4", "Remove…", "Remove"] { tab.click(button) }
  }

  expect tab.count(css(".toast")) == 1
  expect tab.is_visible("Nothing was changed, since a balance would pass 1,000,000,000 credits.")
  expect tab.is_disabled("Undo")
}
