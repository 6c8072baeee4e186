import test_tabs { css, open_tab, role }
import ./ui/pages { cell, open_example }

with test_tabs

test "a first visit shows a whole season that has been shared out" {
  tab = open_tab("/")
  expect tab.count(css(".night")) >= 181
  expect tab.count(css(".night .nobody")) == 0
}

test "nothing is cut off, and the panel doesn't cover the night that it describes" {
  set_time_limit(120s)
  tab = open_example()
  tab.resize(each(360, 800, 1000, 1280), 720)
  expect not tab.overflows_horizontally(css("html"))
  expect not tab.overflows_horizontally(css(".statements"))
  night = css("#night-2027-07-20")
  tab.click(night)
  expect not tab.bounding_box(night).overlaps(tab.bounding_box(css(".night-panel")))
}

test "clicking and typing at random breaks nothing" {
  set_time_limit(120s)
  tab = open_example()
  tab.click(cell(7))
  tab.click(each("What if", "Edit Meridian University", "Watch them pick"))
  tab.run_random_steps(30)
}

test "a stray click beside a form doesn't lose what was typed in it" {
  set_time_limit(120s)
  tab = open_example()
  forms: List<(Text, Text)> = [
    ("Add partner", "Name"), ("Record a debt", "Credits"), (css(".settings"), "Year"),
  ]
  for (button, field) in forms {
    tab.click(button)
    tab.type(field, "2030")
    tab.point_at(css("dialog"), -40.0, 40.0)
    tab.pointer_down()
    tab.pointer_up()
    expect tab.count(role(:dialog)) == 1 and tab.value(field) == "2030"
    tab.press("escape")
    expect tab.count(role(:dialog)) == 0
  }
}
