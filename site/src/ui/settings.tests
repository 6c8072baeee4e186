import test_tabs { css }
import ./pages { balances, open_plan, small_plan }

with test_tabs

test "the site decides how long the nights are" {
  tab = open_plan(small_plan())
  tab.click(css(".settings"))
  tab.type("Observatory", "Kitt Peak, Arizona")
  expect tab.value("Latitude, ° north") == "31.96"
  tab.click("Save")
  expect tab.texts(css(".settings")) == ["2027A · Kitt Peak, Arizona"]
  expect tab.texts(css("[aria-label=June] h3 small")) == ["6.6–6.5 h"]
}

test "looking at another season loses nothing that was marked in this one" {
  tab = open_plan(small_plan())
  for (year, nights) in [("2028", 182), ("2027", 181)] {
    tab.click(css(".settings"))
    tab.type("Year", year)
    tab.click("Save")
    expect tab.count(css(".night")) == nights
  }

  expect balances(tab) == "−0.9 +0.9"
}

test "a place that's half filled in, or off the globe, isn't saved" {
  tab = open_plan(small_plan())
  tab.click(css(".settings"))
  for latitude in ["", "91", "-45.5"] {
    tab.type("Latitude, ° north", latitude)
    tab.click("Save")
  }

  expect tab.texts(css(".settings")) == ["2027A · 45.50° S, 0.00° E"]
}

test "a closed season can't be chosen again, to be charged twice" {
  var plan = small_plan()
  plan.close_season()
  tab = open_plan(plan)
  tab.click(css(".settings"))
  expect tab.is_disabled("Year") and tab.is_disabled("Half")
}
