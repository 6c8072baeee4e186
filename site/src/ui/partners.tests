import test_tabs { css, open_tab }
import ../fixtures { night }
import ../runs { runs_of }
import ./pages { balances, open_plan, six_tags, small_plan, tags_of }

with test_tabs

test "a partner that needs bright nights picks those first" {
  tab = open_plan(small_plan())
  tab.click("Edit Partner 2")
  tab.click("March, bright: usable")
  tab.click("Save")
  expect six_tags(tab) == "P1 P1 P1 P1 P2 P2"
  expect tab.texts(css(".partner small"))
    == ["75.0% · 4 nights, 0 first-choice", "25.0% · 2 nights, 2 first-choice"]
  expect tab.count(css(".thumbnail .needed:nth-child(14)")) == 1
}

test "a heading marks a whole darkness or month as unusable" {
  tab = open_plan(small_plan())
  tab.click("Edit Partner 1")
  for _ in 0..2 { tab.click("This season, all bright") }
  tab.click("Save")
  expect six_tags(tab) == "P1 P2 P1 P2 P2 P2"
  tab.click("Edit Partner 2")
  for _ in 0..2 { tab.click("All of March") }
  tab.click("Save")
  expect six_tags(tab) == "P1 P1 P1 – – –"
  expect balances(tab) == "−12.9 +12.9"
}

test "a new partner gets a tag from its name, a color of its own and its share" {
  tab = open_plan(small_plan())
  tab.click("Add partner")
  tab.type("Name", " Leiden ")
  tab.type("Shares", "4")
  expect tab.texts(css(".share-hint")) == ["4 of 8 shares is 50.0%"]
  tab.click("Save")
  expect tab.texts(css(".partner .color-sky")) == ["LEI"]
  expect tab.texts(css(".partner small"))[2].starts_with("50.0%")
  expect tab.count(css(".night .nobody")) == 0
}

test "a partner isn't saved without its own name and tag, and a share" {
  tab = open_plan(small_plan())
  tab.click("Add partner")
  tab.click("Save")
  expect tab.is_visible("Give the partner a name.")
  tab.type("Name", "partner 1")
  expect tab.is_visible("Another partner has that name.")
  tab.type("Name", "Leiden")
  tab.type("Tag", "p2")
  tab.click("Save")
  expect tab.is_visible("Partner 2 already has the tag P2.")
  tab.type("Tag", "L")
  for share in ["", "0", "2.5"] {
    tab.type("Shares", share)
    tab.click("Save")
  }

  tab.click("Cancel")
  expect tab.count(css(".partner")) == 2
}

test "a partner can't be named Maintenance" {
  tab = open_plan(small_plan())
  tab.click("Add partner")
  tab.type("Name", "Maintenance")
  tab.click("Save")
  expect tab.count(css(".partner")) == 2
}

// Texts that a reader would take for `text`. Pasting from a document often makes them.
fn lookalikes(text: Str) -> List<Text> {
  [
    text.upper_ascii(),
    text.replace(" ", "  "),
    text.replace(" ", "\u{a0}"),
    "{text}\u{200b}",
    "\u{ad}{text}",
  ]
}

test "no name or tag is accepted that looks blank, or like that of any owner of a night" {
  set_time_limit(120s)
  var plan = small_plan()
  plan.hold([night(9, :dark)], :maintenance)
  (field, shown) = each(
    ("Name", runs_of(plan.schedule()).map(run => run.owner)),
    ("Tag", tags_of(plan.schedule())),
  )
  tab = open_plan(plan)
  tab.click("Add partner")
  for label in ["Name", "Tag"] { tab.type(label, "New") }
  for text in Set.of(shown.flat_map(lookalikes)) {
    if text.is_empty() { continue }  // An empty tag is filled in from the name.
    tab.type(field, text)
    tab.click("Save")
    expect tab.count(css(".partner")) == 2 and tab.count(css("dialog .alert")) == 1
  }

  tab.type(field, "P1b")
  tab.click("Save")
  expect tab.count(css(".partner")) == 3
}

test "an edit that's abandoned leaves nothing behind" {
  tab = open_plan(small_plan())
  tab.click("Edit Partner 1")
  tab.type("Name", "Oops")
  tab.click("All of March")
  tab.press("escape")
  expect tab.is_disabled("Undo")
  tab.click("Edit Partner 1")
  expect tab.value("Name") == "Partner 1"
  expect tab.is_visible("March, dark: usable")
}

test "a partner that leaves hands on its balance, and a newcomer doesn't get its reservations" {
  var plan = small_plan()
  plan.record_debt(2, 1, 5)
  plan.hold([night(7, :dark)], :reserved(2))
  tab = open_plan(plan)
  tab.click("Edit Partner 2")
  tab.click("Remove…")
  expect tab.has_text(css("dialog.confirm"), "take over the −5.0 credits")
  tab.click("Remove")
  expect balances(tab) == "0.0"
  tab.click("Add partner")
  tab.type("Name", "Leiden")
  tab.click("Save")
  expect six_tags(tab).starts_with("P1")
}

test "an open editor can't erase what another tab has marked unusable" {
  first = open_plan(small_plan())
  second = open_tab("/")
  for tab in [first, second] { tab.click("Edit Partner 2") }
  for _ in 0..2 { second.click("All of March") }
  for tab in [second, first] { tab.click("Save") }
  expect first.is_visible("This partner has changed in another tab. Cancel, and open it again.")
  expect six_tags(second) == "P1 P1 P1 P1 P1 P1"
}
