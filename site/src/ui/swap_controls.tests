// What the page shows as nights are swapped.
import test_tabs { css, wait }
import ../example { example_plan }
import ../sample_plans { published, published_example }
import ../season { Season }
import ../swap { Swap }
import ./controls { select, swap_with }
import ./pages {
  balance_moves_shown, balances, change_rows, changed, kept_plan, open_nights, open_plan,
  open_published, status, tags,
}

with test_tabs

test "a swap is listed and kept, and the same swap brings the nights back" {
  set_time_limit(120s)
  tab = open_published()
  select(tab, "02-03", "Fri 5 Feb")
  swap_with(tab, "Mon 8 Mar")
  expect tab.is_visible("6 nights changed hands.") and tab.count(css(".toast")) == 1
  expect balances(tab) == "+2.1 +3.6 −2.5 −2.9 −0.3"
  tab.reload()
  expect balances(tab) == "+2.1 +3.6 −2.5 −2.9 −0.3"
  tab.click("Changes")
  expect change_rows(tab) == [
    "Wed 3 Feb | Fri 5 Feb | 3 | Tasman Deep Survey | Meridian University | 45.8",
    "Mon 8 Mar | Wed 10 Mar | 3 | Meridian University | Tasman Deep Survey | 53.0",
  ]
  select(tab, "02-03", "Fri 5 Feb")
  swap_with(tab, "Mon 8 Mar")
  expect tab.is_visible("No night has changed.")
  tab.click("Balances")
  expect balances(tab) == "−5.1 +3.6 −2.5 +4.3 −0.3"
}

test "swapping back after publishing again is a change from the new version" {
  set_time_limit(120s)
  tab = open_published()
  select(tab, "02-03", "Fri 5 Feb")
  swap_with(tab, "Mon 8 Mar")
  tab.click("Publish again")
  swap_with(tab, "Mon 8 Mar")
  expect status(tab) == "Version 2 is published. 6 nights have changed since."
  for button in ["Changes", css("#night-2027-02-03")] { tab.click(button) }
  expect balance_moves_shown(tab) == "−7.2 0.0 0.0 +7.2 0.0"
  expect tab.is_visible("In version 2: Meridian University. Now: Tasman Deep Survey.")
}

test "a withdrawal keeps a swap, and the draft has no Swap" {
  set_time_limit(120s)
  tab = open_published()
  select(tab, "02-03", "Fri 5 Feb")
  swap_with(tab, "Mon 8 Mar")
  for button in ["Withdraw", "Withdraw the season"] { tab.click(button) }
  expect tags(tab, ["02-03", "02-04", "02-05", "03-08", "03-09", "03-10"])
    == "MER MER MER TAS TAS TAS"
  expect balances(tab) == "+2.6 +4.1 −1.8 −0.5 −4.4"
  expect tab.is_visible("Through")
    and not tab.is_visible("Swap")
    and not tab.is_visible("Swap with")
}

test "only nights that change hands are counted, and one Undo takes them all back" {
  tab = open_published()
  select(tab, "02-25", "Sun 28 Feb")
  swap_with(tab, "Sun 14 Feb")
  expect tab.is_visible("6 nights changed hands.")
  expect changed(tab) == "14 MER 16 VAL 17 VAL 25 VAL 27 EXO 28 EXO"
  expect balances(tab) == "−4.5 +3.6 −10.1 +4.3 +6.7"
  tab.click("Undo")
  expect status(tab) == "Version 1 is published. 0 nights have changed since."
  expect kept_plan(tab) == published_example()
}

test "maintenance is swapped like a partner" {
  tab = open_published()
  select(tab, "04-18", "Wed 21 Apr")
  swap_with(tab, "Mon 17 May")
  expect tab.is_visible("8 nights changed hands.") and balances(tab) == "−5.9 +3.0 −0.6 +4.1 −0.6"
  expect tab.attribute(css("#night-2027-05-20"), "aria-label")?.contains("Maintenance") == true
}

test "the count of open nights follows a swap" {
  set_time_limit(120s)
  (button, open) =
    each(("Unusable for Tasman Deep Survey", "1 night is open."), ("Nobody", "0 nights are open."))
  tab = open_published()
  tab.click(css("#night-2027-04-01"))
  tab.click(button)
  swap_with(tab, "Tue 2 Mar")
  expect changed(tab) == "2 – 1 MER" and open_nights(tab) == [open]
  expect balances(tab) == "−12.6 −0.9 −6.0 +21.5 −2.0"
}

test "only stretches that fit are offered, and Swap is unavailable if none does" {
  tab = open_published()
  select(tab, "03-08", "Wed 10 Mar")
  offered = tab.texts(css(".swap option"))
  expect offered[32..34] == ["Fri 5 Mar", "Thu 11 Mar"]
  expect offered.size == 174 and offered.last() == "Thu 29 Jul"
  select(tab, "02-01", "Sun 2 May")
  expect tab.is_disabled("Swap") and tab.is_disabled("Swap with")
  tab.type("Through", "Sat 1 May")
  expect tab.texts(css(".swap option")) == ["Sun 2 May", "Mon 3 May"]
    and not tab.is_disabled("Swap")
}

test "a double click on Swap is one press, and a later press swaps back" {
  set_time_limit(120s)
  tab = open_published()
  select(tab, "02-03", "Fri 5 Feb")
  tab.type("Swap with", "Mon 8 Mar")
  tab.double_click("Swap")
  expect tab.is_visible("6 nights changed hands.") and tab.count(css(".toast")) == 1
  expect balances(tab) == "+2.1 +3.6 −2.5 −2.9 −0.3"
  wait(2s)
  match each("undo", "mouse", "enter") {
    "undo" => {
      tab.click("Undo")
      expect kept_plan(tab) == published_example() and tab.is_disabled("Undo")
    }
    "mouse" => tab.click("Swap")
    else => tab.press_in("Swap", "enter")
  }

  expect status(tab) == "Version 1 is published. 0 nights have changed since."
  expect balances(tab) == "−5.1 +3.6 −2.5 +4.3 −0.3"
}

test "a choice is kept while it fits the selection, and Swap takes the one that's shown" {
  tab = open_published()
  select(tab, "02-03", "Wed 3 Feb")
  tab.type("Swap with", "Fri 30 Jul")
  tab.type("Through", "Thu 4 Feb")
  expect tab.value("Swap with") == "2027-07-30"
  tab.type("Through", "Fri 5 Feb")
  expect tab.value("Swap with") == "2027-02-06"
  tab.click("Swap")
  expect kept_plan(tab).holds.keys().filter(date => date.month != 4).map(date => date.day).sorted()
    == [3, 4, 5, 6, 7, 8]
}

test "the page says whose marks kept a pair from being swapped" {
  set_time_limit(120s)
  tab = open_published()
  select(tab, "02-03", "Fri 5 Feb")
  swap_with(tab, "Sun 14 Feb")
  expect tab.is_visible("4 nights changed hands.") and changed(tab) == "3 VAL 4 VAL 14 TAS 15 TAS"
  expect tab.is_visible(
    "Skipped 1 pair of nights, since Tasman Deep Survey can't use what it would get."
  )
  tab.click("Undo")
  tab.click("Unusable for Valle Alto College")
  tab.click("Swap")
  expect tab.is_visible(
    "Skipped 3 pairs of nights, since Valle Alto College and Tasman Deep Survey can't use what they would get."
  )
  expect tab.is_visible("0 nights changed hands.") and changed(tab) == ""
}

test "half of the longest season can be swapped with the other half" {
  set_time_limit(120s)
  var plan = published(example_plan(Season { year: 2027, half: :b }))
  tab = open_plan(plan)
  select(tab, "08-01", "Sun 31 Oct")
  expect tab.texts(css(".swap option")) == ["Mon 1 Nov"]
  tab.click("Swap")
  expect plan.swap(Swap { first: 0, other: 92, size: 92 }).changed > 100 and kept_plan(tab) == plan
}

test "the panel still fits, and doesn't cover the night that it describes" {
  set_time_limit(120s)
  tab = open_published()
  tab.resize(each(320, 360, 800, 1000, 1280), 720)
  night = css("#night-2027-07-20")
  tab.click(night)
  expect not tab.overflows_horizontally(css("html"))
  expect not tab.bounding_box(night).overlaps(tab.bounding_box(css(".night-panel")))
}

test "How it works explains swapping" {
  tab = open_published()
  tab.click("How do I swap nights?")
  expect tab.has_text(css("details[open]"), "They exchange owners night for night")
}
