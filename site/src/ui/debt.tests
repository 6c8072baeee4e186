import test_tabs
import ./pages { balances, open_plan, six_tags, small_plan }

with test_tabs

test "a debt is repaid in nights" {
  tab = open_plan(small_plan())
  tab.click("Record a debt")
  tab.type("Owed by", "Partner 2")
  tab.type("Owed to", "Partner 1")
  tab.type("Credits", "30.1")
  tab.click("Record")
  expect six_tags(tab) == "P1 P1 P1 P1 P1 P1"
  expect balances(tab) == "+10.0 −10.0"
}

test "a debt needs two partners and a positive amount" {
  tab = open_plan(small_plan())
  tab.click("Record a debt")
  for amount in ["", "0", "-4", "lots"] {
    tab.type("Credits", amount)
    tab.click("Record")
  }

  tab.type("Owed to", "Partner 1")
  expect tab.is_visible("Choose two different partners.") and tab.is_disabled("Record")
  tab.click("Cancel")
  expect tab.is_disabled("Undo")
}
