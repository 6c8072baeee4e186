import test_tabs { css, open_tab, role }
import ./example { example_plan }
import ./season { Season }
import ./ui/controls { choose_from_menu, fill_in, select }
import ./ui/pages { balances, cell, change_rows, open_example, open_plan, status }

with test_tabs

test "a first visit shows a whole season that has been shared out" {
  tab = open_tab("/")
  expect tab.count(css(".night")) >= 181
  expect tab.count(css(".night .nobody")) == 0
}

// A first visit shows the coming season, so the later start stands for a visit in another year.
test "README.md's example runs as it's shown, whichever season the page begins with" {
  set_time_limit(120s)
  tab = if each(true, false) {
    open_tab("/")
  } else {
    open_plan(example_plan(Season { year: 2040, half: :b }))
  }

  fill_in(tab, css(".settings"), "Year", "2027")
  tab.type("Half", "A: Feb to Jul")
  tab.click("Save")
  choose_from_menu(tab, "Start again from the example")
  tab.click("Replace")
  expect balances(tab) == "−5.1 +3.6 −2.5 +4.3 −0.3"

  tab.type("Dark price", "3")
  expect balances(tab) == "+2.6 −2.4 −3.8 −0.7 +4.3"
  for button in ["Undo", "Publish"] { tab.click(button) }
  expect status(tab).starts_with("Version 1 ") and balances(tab) == "−5.1 +3.6 −2.5 +4.3 −0.3"

  select(tab, "03-08", "Tue 9 Mar")
  for button in ["Maintenance", "Changes"] { tab.click(button) }
  expect change_rows(tab)
    == ["Mon 8 Mar | Tue 9 Mar | 2 | Meridian University | Maintenance | 35.2"]
  for button in ["Publish again", "Balances"] { tab.click(button) }
  expect status(tab).starts_with("Version 2 ") and balances(tab) == "+18.9 −5.6 −9.6 +0.1 −3.8"

  for button in ["Carry into 2027B", "Close the season"] { tab.click(button) }
  expect status(tab) == "Draft" and balances(tab) == "+0.7 −1.2 +2.3 +0.7 −2.5"
}

test "nothing is cut off, and the panel doesn't cover the night that it describes" {
  set_time_limit(120s)
  tab = open_example()
  tab.resize(each(360, 800, 1000, 1280), 720)
  expect not tab.overflows_horizontally(css("html"))
  expect not tab.overflows_horizontally(css(".statements"))
  night = css("#night-2027-07-20")
  tab.click(night)
  expect not tab.bounding_box(night).overlaps(tab.bounding_box(css(".night-panel")))
}

test "clicking and typing at random breaks nothing" {
  set_time_limit(120s)
  tab = open_example()
  tab.click(cell(7))
  tab.click(each("What if", "Edit Meridian University", "Watch them pick"))
  tab.run_random_steps(30)
}

test "a stray click beside a form doesn't lose what was typed in it" {
  set_time_limit(120s)
  tab = open_example()
  forms: List<(Text, Text)> = [
    ("Add partner", "Name"), ("Record a debt", "Credits"), (css(".settings"), "Year"),
  ]
  for (button, field) in forms {
    tab.click(button)
    tab.type(field, "2030")
    tab.point_at(css("dialog"), -40.0, 40.0)
    tab.pointer_down()
    tab.pointer_up()
    expect tab.count(role(:dialog)) == 1 and tab.value(field) == "2030"
    tab.press("escape")
    expect tab.count(role(:dialog)) == 0
  }
}
