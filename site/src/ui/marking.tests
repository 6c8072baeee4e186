// Marking dates unusable. A date's own mark is apart from its month's wish.
import json
import random
import test_tabs { BrowserTab, css }
import time { Date }
import ../fixtures { march }
import ../sky { Darkness }
import ../words
import ./controls { select }
import ./pages {
  balances, cell, kept_plan, open_example, open_plan, open_published, outcome_of, six_tags,
  small_plan, tags,
}

with test_tabs

const for_tasman = "Unusable for Tasman Deep Survey"

fn pressed(tab: BrowserTab) -> Text? { tab.attribute(for_tasman, "aria-pressed") }
fn wish_note(tab: BrowserTab) -> List<Text> { tab.texts(css(".ruled-out")) }

fn step_february_dark(tab: BrowserTab, from: [Str]) {
  tab.click("Edit Tasman Deep Survey")
  for wish in from { tab.click("February, dark: {wish}") }
  tab.click("Save")
}

fn rule_out_february(tab: BrowserTab) { step_february_dark(tab, ["needed"]) }
fn need_february(tab: BrowserTab) { step_february_dark(tab, ["unusable", "usable"]) }

test "marking a night unusable takes it away, even if it was reserved" {
  tab = open_plan(small_plan())
  tab.click(cell(7))
  tab.click("Reserve for Partner 2")
  tab.click("Unusable for Partner 2")
  expect six_tags(tab) == "P1 P2 P1 P1 P1 P1"
  expect outcome_of(tab, 7)
    .starts_with("Partner 2 can't use it, so its reservation is passed over. Partner 1 took it")
  tab.click("Unusable for Partner 2")
  expect outcome_of(tab, 7) == "Reserved for Partner 2."
}

test "a partner that's ahead picks only what those behind can't use" {
  tab = open_plan(small_plan())
  tab.click(cell(21))
  tab.click("Unusable for Partner 1")
  expect outcome_of(tab, 21)
    == "Partner 2 took it with pick 6, when it was 1.5 credits ahead, since those behind had no usable nights left."
}

test "the calendar flags a marked date, and can't unmark what a partner's grid rules out" {
  tab = open_example()
  tab.click(cell(22))
  tab.click("Unusable for Exoplanet Alliance")
  expect tab.texts(css(".night.marked .day")) == ["22"]
  for _ in 0..2 { tab.click("Unusable for Tasman Deep Survey") }
  expect tab.texts(css(".ruled-out")) == ["The month's wish rules out this night for TAS."]
  expect tab.has_text(css(".toast"), "Edit the partner to change that.")
}

test "a date can be marked while a wish rules it out, and stays marked once that's lifted" {
  set_time_limit(120s)
  tab = open_example()
  rule_out_february(tab)
  select(tab, "02-03", "Wed 3 Feb")
  expect pressed(tab) == "false"
  expect wish_note(tab) == ["The month's wish rules out this night for TAS."]
  tab.click(for_tasman)
  expect pressed(tab) == "true" and tab.count(css(".toast")) == 0
  need_february(tab)
  for _ in 0..2 {
    expect pressed(tab) == "true" and wish_note(tab).is_empty()
    expect tags(tab, ["02-02", "02-03", "02-04", "02-05"]) == "TAS MER TAS TAS"
    tab.reload()
    select(tab, "02-03", "Wed 3 Feb")
  }
}

test "clearing a mark that a wish still covers says both things" {
  set_time_limit(120s)
  tab = open_example()
  select(tab, "02-03", "Wed 3 Feb")
  tab.click(for_tasman)
  rule_out_february(tab)
  tab.type("Through", "Fri 5 Feb")
  expect pressed(tab) == "mixed"
  tab.type("Through", "Wed 3 Feb")
  tab.click(for_tasman)
  expect pressed(tab) == "false"
  expect tab.is_visible(
    "The mark is gone, but Tasman Deep Survey's wish for the month still rules out this night. "
      + "Edit the partner to change that."
  )
  need_february(tab)
  expect tags(tab, ["02-03", "02-04", "02-05"]) == "TAS TAS TAS"
}

test "a published night that was marked under a wish is skipped once the wish is lifted" {
  set_time_limit(120s)
  tab = open_published()
  rule_out_february(tab)
  expect tab.is_visible("3 nights were given back by Tasman Deep Survey.")
  select(tab, "02-03", "Wed 3 Feb")
  tab.click(for_tasman)
  need_february(tab)
  tab.type("Through", "Fri 5 Feb")
  tab.click("Reserve for Tasman Deep Survey")
  expect tab.is_visible("Skipped 1 night that Tasman Deep Survey can't use.")
  expect tags(tab, ["02-03", "02-04", "02-05"]) == "– TAS TAS"
  expect balances(tab) == "−9.9 −0.4 −5.6 +17.7 −1.8"
}

test "the panel says how many of the selected nights each partner's wish rules out" {
  var plan = small_plan()
  for (id, darkness) in [(1, Darkness.bright), (2, :bright), (2, :half_lit)] {
    var partner = copy plan.roster.partners[id - 1]
    partner.wishes.set(3, darkness, :unusable)
    plan.update_partner(partner)
  }

  tab = open_plan(plan)
  select(tab, "03-21", "Tue 23 Mar")
  expect wish_note(tab) == ["The month's wish rules out these nights for P1 and P2."]
  select(tab, "03-11", "Fri 19 Mar")
  expect wish_note(tab)
    == ["The month's wish rules out 2 of these nights for P1; 7 of these nights for P2."]
  for _ in 0..2 { tab.click("Unusable for Partner 2") }
  expect tab.has_text(css(".toast"), "The marks are gone, but Partner 2's wish")
    and tab.has_text(css(".toast"), "still rules out 7 of these nights.")
}

test "a tab that has missed another's change doesn't say that a mark is gone" {
  tab = open_example()
  select(tab, "03-22", "Mon 22 Mar")
  tab.click(for_tasman)
  var theirs = kept_plan(tab)
  theirs.set_price(:dark, 3)
  tab.store(:unsent, "plan", json.encode(theirs), is_heard: false)
  tab.click(for_tasman)
  expect pressed(tab) == "true"
  expect tab.count(css(".toast")) == 1 and tab.has_text(css(".toast"), "in another tab")
}

// The model is just the dates that were marked, and knows nothing of wishes. From 10 to 19 March,
// there are nights of each darkness.
test "whatever the wishes, the button shows the marks, and only a press changes them" {
  set_time_limit(300s)
  seed = each(1..=2)
  tab = if seed == 1 { open_example() } else { open_published() }
  var rng = random.new(seed), marked = Set<Date>()
  for _ in 0..12 {
    first = 10 + rng.below(8)
    dates = march(first).through(march(first + rng.below(3)))
    select(tab, "03-{first}", words.day(dates[dates.size - 1]))
    for step in ["wish", "press", "press"][..2 + rng.below(2)] {
      if step == "wish" {
        darkness = Darkness.all[rng.below(3)].label.lower_ascii()
        for button in ["Edit Tasman Deep Survey", "This season, all {darkness}", "Save"] {
          tab.click(button)
        }
      } else {
        tab.click(for_tasman)
        were_all_marked = dates.all(date => marked.has(date))
        for date in dates {
          if were_all_marked { marked.swap_remove(date) } else { marked.add(date) }
        }
      }

      count = dates.count(date => marked.has(date))
      expect pressed(tab)
        == if count == dates.size { "true" } else if count > 0 { "mixed" } else { "false" }
      expect kept_plan(tab).roster.partners[3].unusable_dates == marked
    }
  }
}
