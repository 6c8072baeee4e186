import test_tabs { BrowserTab, css, open_tab }
import ./pages { balances, open_example, open_plan, six_tags, small_plan, status }

with test_tabs

test "a cheaper dark night leaves the small partner room for a bright one" {
  tab = open_plan(small_plan())
  expect tab.texts(css(".rate")) == ["1 dark hour = 2.00 bright hours"]
  tab.type("Dark price", "0.5")
  tab.type("Bright price", "1.5")
  expect tab.texts(css(".rate")) == ["1 dark hour = 0.33 bright hours"]
  expect tab.texts(css(".price b")) == ["0.5", "1.4", "1.5"]

  // P2 spends 4.8 and 14.4, and is due a quarter of 66.2.
  expect six_tags(tab) == "P1 P2 P1 P1 P1 P2"
  expect balances(tab) == "+2.7 −2.7"
  tab.reload()
  expect balances(tab) == "+2.7 −2.7"
}

test "Undo takes back one slider's whole drag, and Redo restores it" {
  tab = open_plan(small_plan())
  expect tab.is_disabled("Undo")
  for price in ["2.1", "2.5", "3"] { tab.type("Dark price", price) }
  tab.type("Half-lit price", "2")
  tab.click("Undo")
  expect tab.texts(css(".price b")) == ["3.0", "1.4", "1.0"]
  tab.press("ctrl+z")
  expect tab.texts(css(".price b")) == ["2.0", "1.4", "1.0"]
  expect tab.is_disabled("Undo")
  tab.press("ctrl+shift+z")
  expect tab.texts(css(".price b")) == ["3.0", "1.4", "1.0"]
}

fn drag(tab: BrowserTab, slider: Str, x: F64) {
  tab.point_at(slider, x, 5.0)
  tab.pointer_down()
  tab.point_at(slider, x + 10.0, 5.0)
  tab.pointer_up()
}

test "Undo takes back only the last of two drags of one slider" {
  set_time_limit(120s)
  tab = open_plan(small_plan())
  drag(tab, "Dark price", 100.0)
  agreed = tab.texts(css(".price b"))
  drag(tab, "Dark price", 20.0)
  tab.click("Undo")
  expect tab.texts(css(".price b")) == agreed
}

test "Undo stops at every price that a slider was left at, by the pointer or by keys" {
  set_time_limit(120s)
  tab = open_plan(small_plan())
  var stops = List<List<Text>>()

  // Each way of moving the slider follows both itself and the other.
  for turn, is_drag in [false, false, true, true, false] {
    stops.push(tab.texts(css(".price b")))
    if is_drag {
      drag(tab, "Bright price", 30.0 * F64(turn))
    } else {
      for key in ["right", "right", "tab"] { tab.press_in("Bright price", key) }
    }
  }

  for stop in reverse stops {
    tab.press("ctrl+z")
    expect tab.texts(css(".price b")) == stop
  }
}

test "a drag that follows an Undo is a step of its own" {
  tab = open_plan(small_plan())
  tab.type("Dark price", "3")
  tab.click("Undo")
  tab.type("Dark price", "4")
  expect tab.is_disabled("Redo")
  tab.click("Undo")
  expect tab.texts(css(".price b"))[0] == "2.0"
}

test "a new price and publishing are a step each, for Undo and for Redo" {
  set_time_limit(120s)
  tab = open_example()
  tab.type("Dark price", "3")
  for button in ["Publish", "Undo"] { tab.click(button) }
  expect status(tab) == "Draft" and tab.value("Dark price") == "3"
  tab.click("Undo")
  expect tab.value("Dark price") == "2" and balances(tab) == "−5.1 +3.6 −2.5 +4.3 −0.3"
  for _ in 0..2 { tab.click("Redo") }
  expect status(tab).starts_with("Version 1 ") and tab.value("Dark price") == "3"
  expect balances(tab) == "+2.6 −2.4 −3.8 −0.7 +4.3"
}

test "two tabs share the plan, and neither can undo the other's work" {
  first = open_plan(small_plan())
  second = open_tab("/")
  first.type("Dark price", "3")
  second.type("Bright price", "0.5")
  expect first.texts(css(".price b")) == ["3.0", "1.4", "0.5"]
  expect first.is_disabled("Undo")
}
