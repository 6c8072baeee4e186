import test_tabs { css }
import ../sky { Site }
import ./pages { cell, open_plan, outcome_of, small_plan }

with test_tabs

test "a night says what it costs, and why it went where it did" {
  tab = open_plan(small_plan())
  expect outcome_of(tab, 7) == "Partner 1 took it with pick 1, when it was level with its share."
  expect tab.texts(css(".facts")) == ["Dark, moon 0% · 9.6 hours at 2.0 = 19.2 credits"]
  expect outcome_of(tab, 8)
    == "Partner 2 took it with pick 2, when it was 4.8 credits behind its share."
  expect outcome_of(tab, 9) == "No partner can use it."
}

test "a night with no darkness says so" {
  var plan = small_plan()
  plan.choose_site(Site { ..plan.site, latitude: 89 })
  expect outcome_of(open_plan(plan), 7) == "The sky is dark for less than an hour."
}

test "Shift selects a run, backward too" {
  tab = open_plan(small_plan())
  tab.click(cell(23))
  tab.key_down("shift")
  tab.click(cell(21))
  tab.key_up("shift")
  expect tab.is_visible("Sun 21 Mar to Tue 23 Mar")
  expect tab.texts(css(".facts")) == ["3 nights · 28.8 hours · 28.8 credits"]
  tab.type("Through", "Mon 22 Mar")
  expect tab.texts(css(".night[aria-pressed=true] .day")) == ["21", "22"]
}

test "the arrow keys move by nights and rows, and stop at the season's ends" {
  tab = open_plan(small_plan())
  tab.click(cell(1))
  for key in ["up", "up", "left", "shift+right"] { tab.press(key) }
  expect tab.is_visible("Mon 1 Feb to Tue 2 Feb")
  tab.resize(390, 800)
  tab.press("down")
  expect tab.texts(css(".night-panel h2")) == ["Tue 9 Feb"]
  tab.press("escape")
  expect tab.count(css(".night-panel")) == 0
  expect tab.is_focused(css("#night-2027-02-09"))
}
