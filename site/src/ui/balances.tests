import test_tabs { css }
import ./pages { open_plan, small_plan, statement_rows }

with test_tabs

test "the table has each partner's nights and account" {
  tab = open_plan(small_plan())
  expect statement_rows(tab) == [
    "P1 Partner 1 | 75.0% | 1 | 1 | 3 | 48.0 | 0.0 | 60.5 | 61.4 | −0.9",
    "P2 Partner 2 | 25.0% | 1 | 0 | 0 | 9.6 | 0.0 | 20.1 | 19.2 | +0.9",
  ]
  expect tab.has_text(
    css(".zero-sum"),
    "owe 0.9 credits, and those behind (+) are owed 0.9, so the balances add up to 0.0.",
  )
}

test "a debt that's too large to repay is carried on, with a bar to each side" {
  var plan = small_plan()
  plan.record_debt(2, 1, 30.1)
  tab = open_plan(plan)
  expect statement_rows(tab) == [
    "P1 Partner 1 | 75.0% | 2 | 1 | 3 | 57.6 | +30.1 | 60.5 | 80.6 | +10.0",
    "P2 Partner 2 | 25.0% | 0 | 0 | 0 | 0.0 | −30.1 | 20.1 | 0.0 | −10.0",
  ]
  expect tab.texts(css(".balance:has(.owing)")) == ["−10.0"]
  expect tab.attribute(css(".bar.owing"), "style")?.contains("25%") == true
}
