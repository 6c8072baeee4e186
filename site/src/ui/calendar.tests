import test_tabs { css }
import ../example { example_plan }
import ../fixtures { spring }
import ../generated { random_plan }
import ./pages { balances, open_example, open_plan, six_tags, small_plan, tags_of }

with test_tabs

test "the calendar shows whose each night is" {
  tab = open_plan(small_plan())
  expect six_tags(tab) == "P1 P2 P1 P1 P1 P1"
  expect tab.texts(css(".totals")) == ["181 nights: 6 to partners, 0 to maintenance, 175 to nobody"]
  expect tab.attribute(css("#night-2027-03-14"), "aria-label") == "Sun 14 Mar, half-lit: Partner 1"
  expect tab.attribute(css("#night-2027-03-09"), "aria-label") == "Tue 9 Mar, dark: Nobody"
}

test "every night of the example has one tag, which is the schedule's" {
  tab = open_example()
  expect tab.texts(css(".night .tag")) == tags_of(example_plan(spring).schedule())
  expect tab.texts(css(".partner .tag")) == ["MER", "COR", "EXO", "TAS", "VAL"]
  expect tab.count(css(".night .maintenance")) == 4
  expect tab.count(css(".night.sky-dark .color-mint")) > 0
  expect tab.count(css(".night.sky-bright .color-mint")) == 0
}

test "each month knows its first weekday, for the phone's layout" {
  tab = open_example()
  expect tab.attribute(css(".month[aria-label=April]"), "style")?.contains("--first-weekday: 4")
    == true
}

test "the legend counts the nights that are drawn with each darkness" {
  tab = open_example()
  counts = ["dark", "half_lit", "bright"].map(name => tab.count(css(".night.sky-{name}")))
  expect counts.sum() == 181
  expect tab.texts(css(".legend li"))
    == ["{counts[0]} dark", "{counts[1]} half-lit", "{counts[2]} bright"]
}

test "a waxing moon is lit on the right in the north, and on the left in the south" {
  waxing_on_left = css("#night-2027-03-14 .mirrored")
  north = open_plan(small_plan())
  expect north.count(waxing_on_left) == 0
  expect north.attribute(css("#night-2027-03-07 path"), "d")
    == "M0 -50A50 50 0 0 1 0 50A50 50 0 0 0 0 -50"
  expect north.attribute(css("#night-2027-03-21 path"), "d")
    == "M0 -50A50 50 0 0 1 0 50A50 50 0 0 1 0 -50"
  expect open_example().count(waxing_on_left) == 1
}

// The page runs a different build of the rules from the one that the other tests call.
test "the page comes to the same schedule as the rules do" {
  set_time_limit(120s)
  plan = random_plan(each(1..=10))
  schedule = plan.schedule()
  tab = open_plan(plan)
  expect tab.texts(css(".night .tag")) == tags_of(schedule)
  expect balances(tab)
    == schedule.accounts().map(account => words.signed(account.balance)).join(" ")
}
