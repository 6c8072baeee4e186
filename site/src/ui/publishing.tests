import test_tabs { css, open_tab }
import ../sample_plans { amended_example, published }
import ./pages { balances, cell, open_example, open_plan, six_tags, small_plan, status }

with test_tabs

test "publishing keeps every owner and balance, and Undo makes it a draft again" {
  tab = open_example()
  tags = tab.texts(css(".night .tag"))
  expect status(tab) == "Draft"
  tab.click("Publish")
  expect status(tab) == "Version 1 is published. 0 nights have changed since."
  expect tab.texts(css(".night .tag")) == tags and balances(tab) == "−5.1 +3.6 −2.5 +4.3 −0.3"
  expect tab.is_disabled("Publish again")
  tab.click("Undo")
  expect status(tab) == "Draft" and tab.count(css(".fixed")) == 0
  tab.click("Publish")
  expect status(tab).starts_with("Version 1 ")
}

test "a replay can't be published, and another tab's publishing ends it" {
  tab = open_plan(small_plan())
  tab.type("Picks made", "2")
  expect tab.is_disabled("Publish")
  open_tab("/").click("Publish")
  expect six_tags(tab) == "P1 P2 P1 P1 P1 P1" and status(tab).starts_with("Version 1 ")
}

test "what can't change is switched off, and the page says why" {
  tab = open_plan(published(small_plan()))
  for control in [
    "Dark price", "Half-lit price", "Bright price", "Add partner", "Watch them pick", "Picks made",
  ] {
    expect tab.is_disabled(control)
  }

  expect tab.texts(css(".fixed")) == [
    "The prices can't change while the season is published.",
    "The shares and who the partners are can't change while the season is published.",
  ]
  expect tab.has_text(css(".commentary"), "The replay is off while the season is published")
  tab.click("What if")
  expect tab.is_visible(
    "What if is off while the season is published, since its prices can't change."
  )
  tab.click(css(".settings"))
  for control in ["Year", "Half", "Observatory", "Latitude, ° north", "Longitude, ° east", "Save"] {
    expect tab.is_disabled(control)
  }

  expect tab.is_visible("The season and the site can't change while the season is published.")
  for button in ["Cancel", "Edit Partner 2"] { tab.click(button) }
  expect tab.is_disabled("Shares") and tab.is_disabled("Remove…")
  tab.type("Tag", "TWO")
  tab.click("Save")
  expect six_tags(tab) == "P1 TWO P1 P1 P1 P1"
}

test "publishing again and withdrawing go through the versions, and Undo takes back each step" {
  tab = open_plan(amended_example())
  expect status(tab) == "Version 1 is published. 2 nights have changed since."
  for button in [
    "Publish again",
    cell(8),
    "Reserve for Meridian University",
    "Withdraw",
    "Cancel",
  ] {
    tab.click(button)
  }

  expect status(tab) == "Version 2 is published. 1 night has changed since."
  expect balances(tab) == "+6.9 −1.0 −6.1 +2.3 −2.1"
  for button in ["Withdraw", "Withdraw the season"] { tab.click(button) }
  expect status(tab) == "Draft" and balances(tab) == "−1.6 −2.1 +4.6 +1.3 −2.2"
  tab.click("Publish")
  expect status(tab).starts_with("Version 3 ")
  for earlier in [
    "Draft",
    "Version 2 is published. 1",
    "Version 2 is published. 0",
    "Version 1 is published. 2",
  ] {
    tab.click("Undo")
    expect status(tab).starts_with(earlier)
  }
}

test "closing carries the amended balances into a draft" {
  tab = open_plan(amended_example())
  for button in ["Carry into 2027B", "Close the season"] { tab.click(button) }
  expect status(tab) == "Draft" and balances(tab) == "+0.7 −1.2 +2.3 +0.7 −2.5"
  tab.click("Past seasons")
  expect balances(tab) == "+18.9 −5.6 −9.6 +0.1 −3.8"
  tab.click("Publish")
  expect status(tab).starts_with("Version 1 ")
}

test "paper says whether it's a draft or which version it is" {
  set_time_limit(120s)
  tab = open_plan(small_plan())
  tab.set_printing(true)
  expect tab.is_visible("Draft") and not tab.is_visible("Publish")
  tab.set_printing(false)
  for button in ["Publish", cell(7), "Nobody"] { tab.click(button) }
  tab.set_printing(true)
  expect tab.is_visible("Version 1 is published. 1 night has changed since.")
}

test "nothing of a published season is cut off on a phone" {
  set_time_limit(120s)
  tab = open_plan(amended_example())
  tab.resize(360, 720)
  tab.click("Changes")
  expect not tab.overflows_horizontally(css("html"))
  expect not tab.overflows_horizontally(css("[role=tablist]"))
}
