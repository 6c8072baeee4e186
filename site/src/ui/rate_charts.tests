import test_tabs { css }
import ./pages { open_plan, small_plan }

with test_tabs

test "the charts show how many nights each price would give" {
  tab = open_plan(small_plan())
  tab.click("What if")
  expect tab.texts(css(".all_nights .now")) == ["P1 5", "P2 1"]
  expect tab.texts(css(".dark_nights .now")) == ["P1 1", "P2 1"]
  expect tab.texts(css(".all_nights text"))[..6] == ["0", "5", "10", "15", "20", "0.5"]

  // The scale runs to 20, so one night is at 152 and two are at 144. P2 gets a second night if a
  // dark one costs under 16.3, which is half of the half-lit night and two bright ones.
  tab.type("Dark price", "1.6")
  line = "0,144 45,144 90,144 99,144 135,152 180,152 225,152 270,152 315,152 360,152 405,152"
  expect tab.attribute(css(".all_nights .series:last-of-type polyline"), "points") == line
  expect tab.attribute(css(".all_nights .series:last-of-type circle"), "cx") == "99"
  expect tab.attribute(css(".dark_nights .series:last-of-type circle"), "cy") == "152"
  expect tab.texts(css(".all_nights .now")) == ["P1 4", "P2 2"]
}
